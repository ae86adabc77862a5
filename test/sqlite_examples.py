#!/usr/bin/env python3
"""Runs worked examples on a real SQLite, each with the table that it should leave."""
import math
import sqlite3

from support.plans import make_plan, run_plan
from support.runner import run_tests

MEMBER = "id integer primary key, name text not null unique, created integer not null"
MEMBERS = [(1, "Anna", 2027), (2, "Bo", 2027), (2, "Bob", 2028)]


class Table:
    """A table for one example. A record is a tuple of its columns, with ... for one it omits."""

    def __init__(self, columns, rows):
        self.database = sqlite3.connect(":memory:")
        self.database.execute(f"create table t ({columns})")
        self.names = [column[1] for column in self.database.execute("pragma table_info(t)")]
        marks = ", ".join("?" * len(self.names))
        self.database.executemany(f"insert into t values ({marks})", rows)

    def write(self, action, rows, **rules):
        """Returns the table's rows afterward. Its key is its first column."""
        records = [{n: v for n, v in zip(self.names, row) if v is not ...} for row in rows]
        plan = make_plan(action, "t", self.names[:1], records, 999, 10_000, **rules)
        run_plan(self.database, plan)
        return self.database.execute("select * from t order by 1, 2").fetchall()


def test_made_keys():
    """SQLite makes an id for a record that has none, which mustn't be one that another gives."""
    for action, no_id in [("upsert", {"id": None}), ("insert", {"id": None}), ("insert", {})]:
        database = sqlite3.connect(":memory:")
        database.execute("create table member (id integer primary key, name, city)")
        records = [
            {**no_id, "name": "Ann"},
            {"id": 2, "name": "Bo", "city": "Oslo"},
            {**no_id, "name": "Cy"},
        ]
        plan = make_plan(action, "member", ["id"], records, 999, 10_000)
        run_plan(database, plan)

        found = database.execute("select name, id = 2 from member order by name").fetchall()
        assert found == [("Ann", False), ("Bo", True), ("Cy", False)], (action, found)


def test_nan_key():
    for action in ["upsert", "insert"]:
        table = Table("k integer primary key, v", [])
        assert table.write(action, [(math.nan, "new"), (1.0, "one")]) == [(1, "one"), (2, "new")]


def test_attached_database():
    add = {"n": "add"}
    for action, columns, n in [("update", {}, 2), ("update", add, 7), ("upsert", add, 7)]:
        database = sqlite3.connect(":memory:")
        database.execute("attach ':memory:' as shop")
        for schema, row in [("main", (9, 9)), ("shop", (1, 5))]:
            database.execute(f"create table {schema}.t (k integer primary key, n integer)")
            database.execute(f"insert into {schema}.t values (?, ?)", row)

        records, options = [{"k": 1, "n": 2}], dict(schema="shop", columns=columns)
        plan = make_plan(action, "t", ["k"], records, 32_766, 4_000_000, **options)
        run_plan(database, plan)
        assert database.execute("select * from shop.t").fetchall() == [(1, n)]
        assert database.execute("select * from main.t").fetchall() == [(9, 9)]


def test_skip():
    table = Table(MEMBER, [(1, "Ann", 2020)])
    for _ in range(2):
        assert table.write("upsert", MEMBERS, skip=True) == [(1, "Ann", 2020), (2, "Bo", 2027)]

    try:
        table.write("upsert", [(3, "Ann", 2027)], skip=True)
    except sqlite3.IntegrityError as error:
        assert "t.name" in str(error)
    else:
        assert False, "a clash on another unique column was skipped"


def test_skip_after_too_large():
    database = sqlite3.connect(":memory:")
    database.execute("create table t (k int primary key, name text)")
    records = [{"k": 1, "name": name} for name in ["a" * 1000, "Ann", "Anna"]]
    plan = make_plan("upsert", "t", ["k"], records, 32_766, 500, skip=True)
    assert plan["too_large"] == [0]
    assert [made["rows"] for made in plan["statements"]] == [[1], [2]]
    run_plan(database, plan)
    assert database.execute("select * from t").fetchall() == [(1, "Ann")]


def test_column_rules():
    table = Table(MEMBER, [(1, "Ann", 2020)])
    found = table.write("upsert", MEMBERS, columns={"created": "keep"})
    assert found == [(1, "Anna", 2020), (2, "Bob", 2027)]

    columns = "id integer primary key, hits integer default 100, note text"
    table = Table(columns, [(1, 5, None), (2, None, None), (3, 7, None)])
    records = [(1, 2), (1, -3), (2, 4), (3, None), (4, ..., "new"), (4, 1), (5, 1)]
    found = table.write("upsert", records, columns={"hits": "add"})
    assert [row[:2] for row in found] == [(1, 4), (2, 4), (3, 7), (4, 101), (5, 1)]

    for action in ["upsert", "update"]:
        columns = "id integer primary key, low integer, high integer, city text"
        table = Table(columns, [(1, 5, 9, None), (2, None, None, "Oslo")])
        records = [(1, 7, "10", "Rome"), (1, None, None, "Bern"), (2, 3, 3, None)]
        rules = dict(low="least", high="greatest", city="fill")
        found = table.write(action, records, columns=rules)
        assert found == [(1, 5, 10, "Rome"), (2, 3, 3, "Oslo")]


def test_subtracting():
    """An upsert's record has to be fit to be a new row, while an update's doesn't."""
    table = Table("id integer primary key, stock integer check (stock >= 0)", [(1, 10)])
    try:
        table.write("upsert", [(1, -3)], columns={"stock": "add"})
    except sqlite3.IntegrityError as error:
        assert "CHECK constraint failed" in str(error)
    else:
        assert False, "an upsert added an amount that a new row couldn't hold"

    assert table.database.execute("select * from t").fetchall() == [(1, 10)]
    assert table.write("update", [(1, -3)], columns={"stock": "add"}) == [(1, 7)]


def test_versions():
    columns = "id integer primary key, price integer, stock integer, version integer"
    records = [(1, 11, 1, 9), (1, 12, 2, "10"), (2, ..., 3, 1), (1, 13, 4, 8), (3, 30, 7, 1)]
    for action, added in [("upsert", [(3, 30, 7, 1)]), ("update", [])]:
        table = Table(columns, [(1, 10, 5, 9), (2, 20, 5, None)])
        for _ in range(2):
            found = table.write(action, records, version="version", columns={"stock": "add"})
            assert found == [(1, 12, 7, 10), (2, 20, 8, 1), *added]

    for columns in [{}, {"note": "greatest"}]:
        rows = [("a", 1, "x"), ("a", 5, "x")]
        table = Table("team text, version integer, note text", rows)
        found = table.write("update", [("a", 3, "y")], version="version", columns=columns)
        assert found == [("a", 3, "y"), ("a", 5, "x")]


def test_parent_total():
    for records in [[(1, ..., 5), (2, ..., 1)], [(2, ..., 1), (1, ..., 5)]]:
        table = Table("k integer primary key, parent, n", [(1, 2, 0), (2, None, 0)])
        table.database.execute(
            "create trigger r after update of n on t "
            "begin update t set n = n + new.n - old.n where k = new.parent; end"
        )
        assert table.write("update", records, columns={"n": "add"}) == [(1, 2, 5), (2, None, 6)]


def test_moved_row():
    """A row that a trigger has given another key no longer matches, so it keeps its values."""
    table = Table("k, n, note", [(1, 0, "old"), (2, 0, "old")])
    table.database.execute(
        "create trigger r after update of n on t begin update t set k = 3 where k = 2; end"
    )
    found = table.write("update", [(1, 5, "new"), (2, 5, "new")], columns={"n": "add"})
    assert found == [(1, 5, "new"), (3, 0, "old")]


def test_view():
    for columns, n in [({}, 2), ({"n": "add"}, 7)]:
        table = Table("k, n, v", [(1, 5, None), (2, 5, 9)])
        table.database.executescript(
            "alter table t rename to base; create view t as select * from base; "
            "create trigger r instead of update on t "
            "begin update base set n = new.n, v = new.v where k = old.k; end"
        )
        found = table.write("update", [(1, 2, 3), (2, 2, 3)], columns=columns, version="v")
        assert found == [(1, n, 3), (2, 5, 9)]


def test_needless():
    table = Table("id integer primary key, name", [])
    records = [(1, "Ann"), (2, "Bo"), (1, "Anna"), (1, "Annie")]
    assert table.write("upsert", records, leave_out=True) == [(1, "Annie"), (2, "Bo")]

    table = Table("id primary key, name, city", [(1, "Al", "Bern"), (2, "Bo", "Rome")])
    records = [(1, "Ann"), (1, "Anna", None), (2, "Bob", "Oslo"), (2, "Bobby")]
    found = table.write("update", records, leave_out=True)
    assert found == [(1, "Anna", None), (2, "Bobby", "Oslo")]

    table = Table("id integer primary key, name check (name > 'b'), city, age", [])
    records = [(1, "a"), (1, "b"), (1, "c", "Oslo"), (1, "d", ..., 30)]
    assert table.write("upsert", records, leave_out=True) == [(1, "d", "Oslo", 30)]

    for collation, rows in [("nocase", [("a", 3)]), ("binary", [("A", 2), ("a", 3)])]:
        table = Table(f"id text collate {collation} primary key, n", [])
        assert table.write("upsert", [("a", 1), ("A", 2), ("a", 3)], leave_out=True) == rows


run_tests(globals())

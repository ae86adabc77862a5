#!/usr/bin/env python3
"""Runs plans on a real SQLite, and compares each table with one written a record at a time."""
import math
import random
import sqlite3

from support.plans import make_plan, run_plan
from support.runner import run_tests

# The names are the ones that the statements use as aliases, or that need quoting.
TABLES = ["item", "excluded", "source", "target", 'odd "?" name']
OPTIONAL = ["order", "column1", 'say "$1?"']
KEY = ["shop", "id"]


def quoted(name):
    return '"' + name.replace('"', '""') + '"'


def new_database(name, existing_ids):
    database = sqlite3.connect(":memory:")
    optional = ", ".join(f"{quoted(column)} default 'default'" for column in OPTIONAL)
    database.execute(
        f"create table {quoted(name)} "
        f"(shop text collate nocase, id integer, {optional}, primary key (shop, id))"
    )
    database.executemany(
        f"insert into {quoted(name)} values (?, ?, 'old', 'old', 'old')",
        [(shop, n) for shop in ("a", "7") for n in existing_ids],
    )
    return database


def write_one(database, action, name, record):
    """Uses plain single-row SQL, with neither `on conflict` nor `update from`."""
    if action != "insert":
        changed = [column for column in record if column not in KEY]
        changes = ", ".join(f"{quoted(column)} = ?" for column in changed) or "id = id"
        found = database.execute(
            f"update {quoted(name)} set {changes} where shop = ? and id = ?",
            [record[column] for column in changed + KEY],
        ).rowcount
        if found or action == "update":
            return

    names, marks = ", ".join(map(quoted, record)), ", ".join("?" * len(record))
    database.execute(f"insert into {quoted(name)} ({names}) values ({marks})", [*record.values()])


def check(action, name, records, existing_ids, max_parameters, max_bytes, **options):
    """Returns how many statements there were, and the rows that were too large."""
    plan = make_plan(action, name, KEY, records, max_parameters, max_bytes, **options)
    statements, too_large = plan["statements"], plan["too_large"]
    written = sorted(row for made in statements for row in made["rows"] + made["replaces"])
    assert sorted(written + too_large) == list(range(len(records)))
    for statement in statements:
        text, values = statement["text"], statement["values"]
        assert len(values) <= max_parameters
        assert sum(len(str(part).encode()) for part in [text, *values]) <= max_bytes

    bulk, plain = new_database(name, existing_ids), new_database(name, existing_ids)
    run_plan(bulk, plan)
    for row in written:
        write_one(plain, action, name, records[row])

    query = f"select * from {quoted(name)} order by shop, id"
    assert bulk.execute(query).fetchall() == plain.execute(query).fetchall(), (action, name)
    return len(statements), too_large


def random_record(rng, action, shop, number):
    chosen = rng.sample(OPTIONAL, rng.randint(1 if action == "update" else 0, len(OPTIONAL)))
    values = [None, rng.randrange(1 << 62), rng.random(), "'); --", "é" * rng.randrange(100)]
    return {"id": number, **{column: rng.choice(values) for column in chosen}, "shop": shop}


def test_small_loads():
    rng = random.Random(1)
    for name in TABLES:
        for limits in [(4, 10_000), (12, 10_000), (999, 450), (999, 100_000)]:
            records = [random_record(rng, "insert", "b", n) for n in range(80)]
            check("insert", name, records, range(3), *limits)

            # Keys repeat often, and in several spellings.
            for action in ["upsert", "update"]:
                shops = rng.choices(["a", "A", "7", 7], k=80)
                ids = [rng.choice([int, float, str])(rng.randrange(5)) for _ in shops]
                records = [random_record(rng, action, *key) for key in zip(shops, ids)]
                check(action, name, records, range(3), *limits)
                check(action, name, records, range(3), *limits, leave_out=True)


def test_made_keys():
    """SQLite makes an id for a record that has none, which mustn't be one that another gives."""
    for action, no_id in [("upsert", {"id": None}), ("insert", {"id": None}), ("insert", {})]:
        database = sqlite3.connect(":memory:")
        database.execute("create table member (id integer primary key, name, city)")
        records = [
            {**no_id, "name": "Ann"},
            {"id": 2, "name": "Bo", "city": "Oslo"},
            {**no_id, "name": "Cy"},
        ]
        plan = make_plan(action, "member", ["id"], records, 999, 10_000)
        run_plan(database, plan)

        found = database.execute("select name, id = 2 from member order by name").fetchall()
        assert found == [("Ann", False), ("Bo", True), ("Cy", False)], (action, found)


def test_large_loads():
    rng = random.Random(2)
    size, limits = 50_000, (32_766, 1_000_000)
    for action in ["insert", "upsert", "update"]:
        ids = range(size, 2 * size) if action == "insert" else rng.choices(range(size), k=size)
        records = [random_record(rng, action, "a", n) for n in ids]
        records[123]["order"] = "x" * 1_000_000
        count, too_large = check(action, "item", records, range(0, size, 2), *limits)
        assert count < 100 and too_large == [123], (action, count, too_large)

    one_key = [random_record(rng, "upsert", "a", 1) for _ in range(size)]
    assert check("upsert", "item", one_key, [], *limits) == (size, [])
    count, _ = check("upsert", "item", one_key, [], *limits, leave_out=True)
    assert count <= 2 ** len(OPTIONAL), count


class Table:
    """A table for one example. A record is a tuple of its columns, with ... for one it omits."""

    def __init__(self, columns, rows):
        self.database = sqlite3.connect(":memory:")
        self.database.execute(f"create table t ({columns})")
        self.names = [column[1] for column in self.database.execute("pragma table_info(t)")]
        marks = ", ".join("?" * len(self.names))
        self.database.executemany(f"insert into t values ({marks})", rows)

    def write(self, action, rows, **rules):
        """Returns the table's rows afterward. Its key is its first column."""
        records = [{n: v for n, v in zip(self.names, row) if v is not ...} for row in rows]
        plan = make_plan(action, "t", self.names[:1], records, 999, 10_000, **rules)
        run_plan(self.database, plan)
        return self.database.execute("select * from t order by 1, 2").fetchall()


def test_nan_key():
    for action in ["upsert", "insert"]:
        table = Table("k integer primary key, v", [])
        assert table.write(action, [(math.nan, "new"), (1.0, "one")]) == [(1, "one"), (2, "new")]


MEMBER = "id integer primary key, name text not null unique, created integer not null"
MEMBERS = [(1, "Anna", 2027), (2, "Bo", 2027), (2, "Bob", 2028)]


def test_skip():
    table = Table(MEMBER, [(1, "Ann", 2020)])
    for _ in range(2):
        assert table.write("upsert", MEMBERS, skip=True) == [(1, "Ann", 2020), (2, "Bo", 2027)]

    try:
        table.write("upsert", [(3, "Ann", 2027)], skip=True)
    except sqlite3.IntegrityError as error:
        assert "t.name" in str(error)
    else:
        assert False, "a clash on another unique column was skipped"


def test_skip_after_too_large():
    database = sqlite3.connect(":memory:")
    database.execute("create table t (k int primary key, name text)")
    records = [{"k": 1, "name": name} for name in ["a" * 1000, "Ann", "Anna"]]
    plan = make_plan("upsert", "t", ["k"], records, 32_766, 500, skip=True)
    assert plan["too_large"] == [0]
    assert [made["rows"] for made in plan["statements"]] == [[1], [2]]
    run_plan(database, plan)
    assert database.execute("select * from t").fetchall() == [(1, "Ann")]


def test_attached_database():
    add = {"n": "add"}
    for action, columns, n in [("update", {}, 2), ("update", add, 7), ("upsert", add, 7)]:
        database = sqlite3.connect(":memory:")
        database.execute("attach ':memory:' as shop")
        for schema, row in [("main", (9, 9)), ("shop", (1, 5))]:
            database.execute(f"create table {schema}.t (k integer primary key, n integer)")
            database.execute(f"insert into {schema}.t values (?, ?)", row)

        records, options = [{"k": 1, "n": 2}], dict(schema="shop", columns=columns)
        plan = make_plan(action, "t", ["k"], records, 32_766, 4_000_000, **options)
        run_plan(database, plan)
        assert database.execute("select * from shop.t").fetchall() == [(1, n)]
        assert database.execute("select * from main.t").fetchall() == [(9, 9)]


def test_column_rules():
    table = Table(MEMBER, [(1, "Ann", 2020)])
    found = table.write("upsert", MEMBERS, columns={"created": "keep"})
    assert found == [(1, "Anna", 2020), (2, "Bob", 2027)]

    columns = "id integer primary key, hits integer default 100, note text"
    table = Table(columns, [(1, 5, None), (2, None, None), (3, 7, None)])
    records = [(1, 2), (1, -3), (2, 4), (3, None), (4, ..., "new"), (4, 1), (5, 1)]
    found = table.write("upsert", records, columns={"hits": "add"})
    assert [row[:2] for row in found] == [(1, 4), (2, 4), (3, 7), (4, 101), (5, 1)]

    for action in ["upsert", "update"]:
        columns = "id integer primary key, low integer, high integer, city text"
        table = Table(columns, [(1, 5, 9, None), (2, None, None, "Oslo")])
        records = [(1, 7, "10", "Rome"), (1, None, None, "Bern"), (2, 3, 3, None)]
        rules = dict(low="least", high="greatest", city="fill")
        found = table.write(action, records, columns=rules)
        assert found == [(1, 5, 10, "Rome"), (2, 3, 3, "Oslo")]


def test_subtracting():
    """An upsert's record has to be fit to be a new row, while an update's doesn't."""
    table = Table("id integer primary key, stock integer check (stock >= 0)", [(1, 10)])
    try:
        table.write("upsert", [(1, -3)], columns={"stock": "add"})
    except sqlite3.IntegrityError as error:
        assert "CHECK constraint failed" in str(error)
    else:
        assert False, "an upsert added an amount that a new row couldn't hold"

    assert table.database.execute("select * from t").fetchall() == [(1, 10)]
    assert table.write("update", [(1, -3)], columns={"stock": "add"}) == [(1, 7)]


def test_parent_total():
    for records in [[(1, ..., 5), (2, ..., 1)], [(2, ..., 1), (1, ..., 5)]]:
        table = Table("k integer primary key, parent, n", [(1, 2, 0), (2, None, 0)])
        table.database.execute(
            "create trigger r after update of n on t "
            "begin update t set n = n + new.n - old.n where k = new.parent; end"
        )
        assert table.write("update", records, columns={"n": "add"}) == [(1, 2, 5), (2, None, 6)]


def test_moved_row():
    """A row that a trigger has given another key no longer matches, so it keeps its values."""
    table = Table("k, n, note", [(1, 0, "old"), (2, 0, "old")])
    table.database.execute(
        "create trigger r after update of n on t begin update t set k = 3 where k = 2; end"
    )
    found = table.write("update", [(1, 5, "new"), (2, 5, "new")], columns={"n": "add"})
    assert found == [(1, 5, "new"), (3, 0, "old")]


def test_view():
    for columns, n in [({}, 2), ({"n": "add"}, 7)]:
        table = Table("k, n, v", [(1, 5, None), (2, 5, 9)])
        table.database.executescript(
            "alter table t rename to base; create view t as select * from base; "
            "create trigger r instead of update on t "
            "begin update base set n = new.n, v = new.v where k = old.k; end"
        )
        found = table.write("update", [(1, 2, 3), (2, 2, 3)], columns=columns, version="v")
        assert found == [(1, n, 3), (2, 5, 9)]


def test_versions():
    columns = "id integer primary key, price integer, stock integer, version integer"
    records = [(1, 11, 1, 9), (1, 12, 2, "10"), (2, ..., 3, 1), (1, 13, 4, 8), (3, 30, 7, 1)]
    for action, added in [("upsert", [(3, 30, 7, 1)]), ("update", [])]:
        table = Table(columns, [(1, 10, 5, 9), (2, 20, 5, None)])
        for _ in range(2):
            found = table.write(action, records, version="version", columns={"stock": "add"})
            assert found == [(1, 12, 7, 10), (2, 20, 8, 1), *added]

    for columns in [{}, {"note": "greatest"}]:
        rows = [("a", 1, "x"), ("a", 5, "x")]
        table = Table("team text, version integer, note text", rows)
        found = table.write("update", [("a", 3, "y")], version="version", columns=columns)
        assert found == [("a", 3, "y"), ("a", 5, "x")]


def test_needless():
    table = Table("id integer primary key, name", [])
    records = [(1, "Ann"), (2, "Bo"), (1, "Anna"), (1, "Annie")]
    assert table.write("upsert", records, leave_out=True) == [(1, "Annie"), (2, "Bo")]

    table = Table("id primary key, name, city", [(1, "Al", "Bern"), (2, "Bo", "Rome")])
    records = [(1, "Ann"), (1, "Anna", None), (2, "Bob", "Oslo"), (2, "Bobby")]
    found = table.write("update", records, leave_out=True)
    assert found == [(1, "Anna", None), (2, "Bobby", "Oslo")]

    table = Table("id integer primary key, name check (name > 'b'), city, age", [])
    records = [(1, "a"), (1, "b"), (1, "c", "Oslo"), (1, "d", ..., 30)]
    assert table.write("upsert", records, leave_out=True) == [(1, "d", "Oslo", 30)]

    for collation, rows in [("nocase", [("a", 3)]), ("binary", [("A", 2), ("a", 3)])]:
        table = Table(f"id text collate {collation} primary key, n", [])
        assert table.write("upsert", [("a", 1), ("A", 2), ("a", 3)], leave_out=True) == rows


NUMBERS = [-3, 2, 9, 10, "9", "10", 11.0]

# Each column's type, how it converts a value, how it orders them, and some values to give it.
TYPED = {
    "order": ("integer", int, int, NUMBERS),
    "column1": ("real", float, float, NUMBERS + [9.5]),
    "given": ("text", str, str, [9, 10, "9", "10", "B", "a"]),
    'say "$1?"': ("text collate nocase", str, str.lower, ["a", "A", "b", "B"]),
}


def merged(rule, order, stored, given):
    if rule is None:
        return given
    if rule == "keep":
        return stored
    if stored is None or given is None:
        return given if stored is None else stored
    if rule == "fill":
        return stored
    if rule == "add":
        return stored + given
    return {"greatest": max, "least": min}[rule](stored, given, key=order)


def model_write(rows, action, record, columns={}, version=None, skip=False):
    """Follows the rules with no SQL. Returns the columns that it may write in an existing row."""
    given = {n: v if v is None else TYPED[n][1](v) for n, v in record.items() if n != "id"}
    row = rows.get(int(record["id"]))
    if row is None and action == "upsert":
        rows[int(record["id"])] = {n: given.get(n, TYPED[n][1](5)) for n in TYPED}
    if row is None or skip:
        return []
    if version and row[version] is not None:
        order = TYPED[version][2]
        if order(given[version]) <= order(row[version]):
            return []

    for name, value in given.items():
        row[name] = merged(columns.get(name), TYPED[name][2], row[name], value)
    return [(int(record["id"]), name) for name in given if columns.get(name) != "keep"]


def random_rules(rng, action):
    if action == "upsert" and rng.randrange(8) == 0:
        return dict(skip=True)

    version, columns = rng.choice([None, rng.choice([*TYPED])]), {}
    for name, (_, kind, _, _) in TYPED.items():
        rule = rng.choice([None, "keep", "fill", "greatest", "least"] + ["add"] * (kind is not str))
        if rule and name != version:
            columns[name] = rule
    return dict(columns=columns, version=version)


def typed_records(rng, action, count, keys, columns={}, version=None, skip=False):
    records = []
    while len(records) < count:
        record = {n: rng.choice([None, *TYPED[n][3]]) for n in TYPED if rng.randrange(4)}
        if version:
            record[version] = rng.choice(TYPED[version][3])
        if action == "upsert" or any(columns.get(name) != "keep" for name in record):
            records.append({"id": rng.choice([int, str])(rng.randrange(keys)), **record})
    return records


def check_rules(rng, action, name, rules, count, keys, max_parameters, leave_out=False):
    """Triggers record each column that's set, so that even a write of the same value is seen.

    Returns how many records were replaced. The table ends as if they'd been run, but no trigger
    sees them.
    """
    database, rows = sqlite3.connect(":memory:"), {}
    # SQLite converts a row's values at another step if its key is the rowid.
    key = rng.choice(["integer", "int"])
    columns = ", ".join(f"{quoted(n)} {TYPED[n][0]} default 5" for n in TYPED)
    database.execute(f"create table {quoted(name)} (id {key} primary key, {columns})")
    database.execute("create table touched (id, name)")
    for at, column in enumerate(TYPED):
        database.execute(
            f"create trigger touch_{at} after update of {quoted(column)} on {quoted(name)} "
            f"begin insert into touched values (new.id, '{column}'); end"
        )

    touched, rows_if_sent = [], {}
    for step, given, size in [("upsert", {}, keys), (action, rules, count)]:
        records = typed_records(rng, step, size, keys, **given)
        limits = max_parameters, 1_000_000
        plan = make_plan(step, name, ["id"], records, *limits, leave_out=leave_out, **given)
        run_plan(database, plan)

        replaced = {row for statement in plan["statements"] for row in statement["replaces"]}
        assert leave_out or not replaced
        for row, record in enumerate(records):
            model_write(rows, step, record, **given)
            if row not in replaced:
                touched += model_write(rows_if_sent, step, record, **given)

    found = database.execute(f"select * from {quoted(name)} order by id").fetchall()
    assert found == [(n, *rows[n].values()) for n in sorted(rows)], (action, name, rules)
    assert sorted(database.execute("select * from touched")) == sorted(touched), (action, rules)
    return len(replaced)


def test_any_rules():
    rng = random.Random(3)
    for action in ["upsert", "update"]:
        for name in TABLES:
            for max_parameters in [5, 15, 999] * 8:
                rules = random_rules(rng, action)
                check_rules(rng, action, name, rules, 40, 10, max_parameters)

        columns = {"order": "add", "given": "greatest", 'say "$1?"': "keep"}
        rules = dict(columns=columns, version="column1")
        check_rules(rng, action, "item", rules, 50_000, 30_000, 32_766)


# The key is always (shop, id). The last table has two rows for each key.
KEYED_TABLES = [
    ("(shop, id integer primary key, n, m, v)", 1),
    ("(shop text, id int, n, m, v, primary key (shop, id)) without rowid", 1),
    ("(shop text collate nocase, id integer, n, m, v)", 2),
]


def check_stored_value_is_fresh(rng, action, rule, definition, copies):
    """Each write makes a trigger change all the other rows, so any value read earlier is stale."""
    name, size = rng.choice(TABLES), rng.choice([2, 10, 150])
    database = sqlite3.connect(":memory:")
    database.execute(f"create table {quoted(name)} {definition}")
    rows = [(n, rng.choice([None, rng.randrange(9)])) for n in range(size)] * copies
    database.executemany(f"insert into {quoted(name)} values ('7', ?, ?, 0, 1)", rows)
    database.execute("create table written (id, before, after, m)")
    database.execute(
        f"create trigger stir after update of n on {quoted(name)} begin "
        "insert into written values (new.id, old.n, new.n, new.m); "
        f"update {quoted(name)} set n = nullif(coalesce(n + 1, 0), 9) where id != new.id; end"
    )

    given = {n: rng.choice([None, rng.randrange(9)]) for n in rng.sample(range(size), size)}
    records = [{"shop": "7", "id": str(n), "n": given[n], "m": n, "v": 2} for n in given]
    key = ["id"] if "integer primary key" in definition else KEY
    rules = dict(columns={"n": rule}, version=rng.choice([None, "v"]))
    run_plan(database, make_plan(action, name, key, records, 999, 100_000, **rules))

    written = database.execute("select * from written").fetchall()
    assert sorted(row[0] for row in written) == sorted([*given] * copies)
    for n, before, after, m in written:
        assert (after, m) == (merged(rule, int, before, given[n]), n), (action, rule, definition)


def test_any_triggers():
    rng = random.Random(6)
    for rule in ["fill", "add", "greatest", "least"] * 5:
        for definition, copies in KEYED_TABLES:
            for action in ["upsert", "update"] if copies == 1 else ["update"]:
                check_stored_value_is_fresh(rng, action, rule, definition, copies)


def test_needless_with_rules():
    rng = random.Random(4)
    for action in ["upsert", "update"]:
        for _ in range(40):
            rules = random_rules(rng, action)
            check_rules(rng, action, "item", rules, 100, 20, 15, leave_out=True)

        # With just one rule, many records don't give its column, and so can be replaced.
        for rule in ["keep", "fill", "add", "greatest", "least"]:
            rules = dict(columns={"order": rule})
            assert check_rules(rng, action, "item", rules, 5000, 1000, 999, leave_out=True)


def test_many_shapes():
    """Each record is for one row, and gives 20 of 40 columns, so none overwrites another.

    Comparing their names two at a time would take minutes, and go over `make_plan`'s time limit.
    """
    rng = random.Random(5)
    names = [f"c{n}" for n in range(40)]
    shapes = {tuple(sorted(rng.sample(names, 20))): None for _ in range(50_000)}
    records = [{"id": 1, **dict.fromkeys(shape)} for shape in shapes]
    plan = make_plan("upsert", "t", ["id"], records, 999, 10_000, leave_out=True)
    assert [made["rows"] for made in plan["statements"]] == [[n] for n in range(len(shapes))]


run_tests(globals())

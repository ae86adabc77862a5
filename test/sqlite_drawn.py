#!/usr/bin/env python3
"""Runs drawn loads on a real SQLite, and compares each table with a model's."""
import random
import sqlite3

from support.models import KEY, TYPED, merged, model_write, quoted, write_one
from support.plans import make_plan, run_plan
from support.runner import run_tests

# The names are the ones that the statements use as aliases, or that need quoting.
TABLES = ["item", "excluded", "source", "target", 'odd "?" name']
OPTIONAL = ["order", "column1", 'say "$1?"']


# Loads with no rules, against single-row SQL.


def new_database(name, existing_ids):
    database = sqlite3.connect(":memory:")
    optional = ", ".join(f"{quoted(column)} default 'default'" for column in OPTIONAL)
    database.execute(
        f"create table {quoted(name)} "
        f"(shop text collate nocase, id integer, {optional}, primary key (shop, id))"
    )
    database.executemany(
        f"insert into {quoted(name)} values (?, ?, 'old', 'old', 'old')",
        [(shop, n) for shop in ("a", "7") for n in existing_ids],
    )
    return database


def random_record(rng, action, shop, number):
    chosen = rng.sample(OPTIONAL, rng.randint(1 if action == "update" else 0, len(OPTIONAL)))
    values = [None, rng.randrange(1 << 62), rng.random(), "'); --", "é" * rng.randrange(100)]
    return {"id": number, **{column: rng.choice(values) for column in chosen}, "shop": shop}


def check_load(action, name, records, existing_ids, max_parameters, max_bytes, **options):
    """Returns how many statements there were, and the rows that were too large."""
    plan = make_plan(action, name, KEY, records, max_parameters, max_bytes, **options)
    statements, too_large = plan["statements"], plan["too_large"]
    written = sorted(row for made in statements for row in made["rows"] + made["replaces"])
    assert sorted(written + too_large) == list(range(len(records)))
    for statement in statements:
        text, values = statement["text"], statement["values"]
        assert len(values) <= max_parameters
        assert sum(len(str(part).encode()) for part in [text, *values]) <= max_bytes

    bulk, plain = new_database(name, existing_ids), new_database(name, existing_ids)
    run_plan(bulk, plan)
    for row in written:
        write_one(plain, action, name, records[row])

    query = f"select * from {quoted(name)} order by shop, id"
    assert bulk.execute(query).fetchall() == plain.execute(query).fetchall(), (action, name)
    return len(statements), too_large


def test_small_loads():
    rng = random.Random(1)
    for name in TABLES:
        for limits in [(4, 10_000), (12, 10_000), (999, 450), (999, 100_000)]:
            records = [random_record(rng, "insert", "b", n) for n in range(80)]
            check_load("insert", name, records, range(3), *limits)

            # Keys repeat often, and in several spellings.
            for action in ["upsert", "update"]:
                shops = rng.choices(["a", "A", "7", 7], k=80)
                ids = [rng.choice([int, float, str])(rng.randrange(5)) for _ in shops]
                records = [random_record(rng, action, *key) for key in zip(shops, ids)]
                check_load(action, name, records, range(3), *limits)
                check_load(action, name, records, range(3), *limits, leave_out=True)


def test_large_loads():
    rng = random.Random(2)
    size, limits = 50_000, (32_766, 1_000_000)
    for action in ["insert", "upsert", "update"]:
        ids = range(size, 2 * size) if action == "insert" else rng.choices(range(size), k=size)
        records = [random_record(rng, action, "a", n) for n in ids]
        records[123]["order"] = "x" * 1_000_000
        count, too_large = check_load(action, "item", records, range(0, size, 2), *limits)
        assert count < 100 and too_large == [123], (action, count, too_large)

    one_key = [random_record(rng, "upsert", "a", 1) for _ in range(size)]
    assert check_load("upsert", "item", one_key, [], *limits) == (size, [])
    count, _ = check_load("upsert", "item", one_key, [], *limits, leave_out=True)
    assert count <= 2 ** len(OPTIONAL), count


def test_many_shapes():
    """Each record is for one row, and gives 20 of 40 columns, so none overwrites another.

    Comparing their names two at a time would take minutes, and go over `make_plan`'s time limit.
    """
    rng = random.Random(5)
    names = [f"c{n}" for n in range(40)]
    shapes = {tuple(sorted(rng.sample(names, 20))): None for _ in range(50_000)}
    records = [{"id": 1, **dict.fromkeys(shape)} for shape in shapes]
    plan = make_plan("upsert", "t", ["id"], records, 999, 10_000, leave_out=True)
    assert [made["rows"] for made in plan["statements"]] == [[n] for n in range(len(shapes))]


# Loads with rules, against the model of the rules.


def random_rules(rng, action):
    if action == "upsert" and rng.randrange(8) == 0:
        return dict(skip=True)

    version, columns = rng.choice([None, rng.choice([*TYPED])]), {}
    for name, (_, kind, _, _) in TYPED.items():
        rule = rng.choice([None, "keep", "fill", "greatest", "least"] + ["add"] * (kind is not str))
        if rule and name != version:
            columns[name] = rule
    return dict(columns=columns, version=version)


def typed_records(rng, action, count, keys, columns={}, version=None, skip=False):
    records = []
    while len(records) < count:
        record = {n: rng.choice([None, *TYPED[n][3]]) for n in TYPED if rng.randrange(4)}
        if version:
            record[version] = rng.choice(TYPED[version][3])
        if action == "upsert" or any(columns.get(name) != "keep" for name in record):
            records.append({"id": rng.choice([int, str])(rng.randrange(keys)), **record})
    return records


def check_rules(rng, action, name, rules, count, keys, max_parameters, leave_out=False):
    """Triggers record each column that's set, so that even a write of the same value is seen.

    Returns how many records were replaced. The table ends as if they'd been run, but no trigger
    sees them.
    """
    database, rows = sqlite3.connect(":memory:"), {}
    # SQLite converts a row's values at another step if its key is the rowid.
    key = rng.choice(["integer", "int"])
    columns = ", ".join(f"{quoted(n)} {TYPED[n][0]} default 5" for n in TYPED)
    database.execute(f"create table {quoted(name)} (id {key} primary key, {columns})")
    database.execute("create table touched (id, name)")
    for at, column in enumerate(TYPED):
        database.execute(
            f"create trigger touch_{at} after update of {quoted(column)} on {quoted(name)} "
            f"begin insert into touched values (new.id, '{column}'); end"
        )

    touched, rows_if_sent = [], {}
    for step, given, size in [("upsert", {}, keys), (action, rules, count)]:
        records = typed_records(rng, step, size, keys, **given)
        limits = max_parameters, 1_000_000
        plan = make_plan(step, name, ["id"], records, *limits, leave_out=leave_out, **given)
        run_plan(database, plan)

        replaced = {row for statement in plan["statements"] for row in statement["replaces"]}
        assert leave_out or not replaced
        for row, record in enumerate(records):
            model_write(rows, step, record, **given)
            if row not in replaced:
                touched += model_write(rows_if_sent, step, record, **given)

    found = database.execute(f"select * from {quoted(name)} order by id").fetchall()
    assert found == [(n, *rows[n].values()) for n in sorted(rows)], (action, name, rules)
    assert sorted(database.execute("select * from touched")) == sorted(touched), (action, rules)
    return len(replaced)


def test_any_rules():
    rng = random.Random(3)
    for action in ["upsert", "update"]:
        for name in TABLES:
            for max_parameters in [5, 15, 999] * 8:
                rules = random_rules(rng, action)
                check_rules(rng, action, name, rules, 40, 10, max_parameters)

        columns = {"order": "add", "given": "greatest", 'say "$1?"': "keep"}
        rules = dict(columns=columns, version="column1")
        check_rules(rng, action, "item", rules, 50_000, 30_000, 32_766)


def test_needless_with_rules():
    rng = random.Random(4)
    for action in ["upsert", "update"]:
        for _ in range(40):
            rules = random_rules(rng, action)
            check_rules(rng, action, "item", rules, 100, 20, 15, leave_out=True)

        # With just one rule, many records don't give its column, and so can be replaced.
        for rule in ["keep", "fill", "add", "greatest", "least"]:
            rules = dict(columns={"order": rule})
            assert check_rules(rng, action, "item", rules, 5000, 1000, 999, leave_out=True)


# Rules under a trigger that changes the other rows.


# The key is always (shop, id). The last table has two rows for each key.
KEYED_TABLES = [
    ("(shop, id integer primary key, n, m, v)", 1),
    ("(shop text, id int, n, m, v, primary key (shop, id)) without rowid", 1),
    ("(shop text collate nocase, id integer, n, m, v)", 2),
]


def check_stored_value_is_fresh(rng, action, rule, definition, copies):
    """Each write makes a trigger change all the other rows, so any value read earlier is stale."""
    name, size = rng.choice(TABLES), rng.choice([2, 10, 150])
    database = sqlite3.connect(":memory:")
    database.execute(f"create table {quoted(name)} {definition}")
    rows = [(n, rng.choice([None, rng.randrange(9)])) for n in range(size)] * copies
    database.executemany(f"insert into {quoted(name)} values ('7', ?, ?, 0, 1)", rows)
    database.execute("create table written (id, before, after, m)")
    database.execute(
        f"create trigger stir after update of n on {quoted(name)} begin "
        "insert into written values (new.id, old.n, new.n, new.m); "
        f"update {quoted(name)} set n = nullif(coalesce(n + 1, 0), 9) where id != new.id; end"
    )

    given = {n: rng.choice([None, rng.randrange(9)]) for n in rng.sample(range(size), size)}
    records = [{"shop": "7", "id": str(n), "n": given[n], "m": n, "v": 2} for n in given]
    key = ["id"] if "integer primary key" in definition else KEY
    rules = dict(columns={"n": rule}, version=rng.choice([None, "v"]))
    run_plan(database, make_plan(action, name, key, records, 999, 100_000, **rules))

    written = database.execute("select * from written").fetchall()
    assert sorted(row[0] for row in written) == sorted([*given] * copies)
    for n, before, after, m in written:
        assert (after, m) == (merged(rule, int, before, given[n]), n), (action, rule, definition)


def test_any_triggers():
    rng = random.Random(6)
    for rule in ["fill", "add", "greatest", "least"] * 5:
        for definition, copies in KEYED_TABLES:
            for action in ["upsert", "update"] if copies == 1 else ["update"]:
                check_stored_value_is_fresh(rng, action, rule, definition, copies)


run_tests(globals())

#!/usr/bin/env python3
"""Runs large updates on a real SQLite, and bounds the work that it does for them."""
import itertools
import random
import sqlite3
import time

from support.plans import make_plan, run_plan
from support.runner import run_tests


def check_cost(table_size, count, limits, columns, has_trigger=False):
    """Updates `count` rows, with an index and without. Returns the longer time, in seconds.

    SQLite stops if it takes over 200 steps for each row, which is the same on any machine. Reading
    the table once for each record takes thousands.
    """
    records = [{"k": n, "a": n + 1} for n in range(count)]
    plan = make_plan("update", "t", ["k"], records, *limits, columns=columns)

    times = []
    for key in ["integer primary key", "integer"]:
        database = sqlite3.connect(":memory:")
        database.execute(f"create table t (k {key}, a)")
        database.executemany("insert into t values (?, 0)", [(n,) for n in range(table_size)])

        # With a trigger, SQLite finds all the rows before it writes any, and plans differently.
        if has_trigger:
            database.execute("create trigger r after update on t begin select 1; end")

        turns = iter(range(200 * table_size // 1000))
        database.set_progress_handler(lambda: next(turns, None) is None, 1000)
        start = time.process_time()
        try:
            run_plan(database, plan)
        except sqlite3.OperationalError as error:
            assert False, (error, key, count, limits, columns)

        times.append(time.process_time() - start)
        database.set_progress_handler(None, 0)
        assert database.execute("select count(*) from t where a = k + 1").fetchone() == (count,)
    return max(times)


def test_large_updates():
    loads = [(50_000, count, (65_535, 4_000_000)) for count in [50_000, 32_600, 32_767]]
    for load in loads + [(98_304, 98_304, (250_000, 100_000_000))]:
        for columns in [{}, {"a": "add"}]:
            seconds = check_cost(*load, columns)
            assert seconds < 2, (seconds, load, columns)


def test_any_size():
    """Tries sizes all through what SQLite allows, and those at which a count could overflow."""
    rng = random.Random(6)
    edges = [2**power + step for power in [8, 14, 15, 16] for step in [-100, 0, 1]]
    for count in edges + [rng.randrange(n, n + 12_000) for n in range(100, 113_000, 12_000)]:
        columns, limits = rng.choice([{}, {"a": "add"}]), (2 * count, 100_000_000)
        check_cost(max(count, 20_000), count, limits, columns, rng.choice([False, True]))


def test_index_is_used():
    """A small update searches by the whole key, whatever its types, and doesn't read the table."""
    for types in itertools.product(["integer", "text", ""], repeat=2):
        database = sqlite3.connect(":memory:")
        database.execute("create table t (j %s, k %s, a, v, primary key (j, k))" % types)
        database.executemany("insert into t values (1, ?, 0, 0)", [(n,) for n in range(5000)])

        # This makes a statement fail if it takes 2,000 steps.
        database.set_progress_handler(lambda: True, 2000)
        for key in [["j", "k"], ["k", "j"]]:
            for rules in [dict(columns={"a": "add"}), dict(columns={"a": "add"}, version="v"), {}]:
                records = [{"j": 1, "k": 7, "a": 1, "v": 1}]
                plan = make_plan("update", "t", key, records, 999, 10_000, **rules)
                assert len(plan["statements"]) == 1
                run_plan(database, plan)


run_tests(globals())

"""Gets plans from test/driver/main.stet, and runs them on a real SQLite."""
import functools
import json
import math
import os
import subprocess
import tempfile

# Python removes this folder when the script ends.
BUILD_FOLDER = tempfile.TemporaryDirectory()


@functools.cache
def built_driver():
    program = os.path.join(BUILD_FOLDER.name, "driver")
    subprocess.check_call(["stet", "build", "test/driver/main.stet", "-o", program])
    return program


def to_cell(value):
    if value is None:
        return "null"
    if value != value:
        return "nan"
    return {{int: "int", float: "float", str: "text"}[type(value)]: value}


def from_cell(cell):
    if cell == "null":
        return None
    if cell == "nan":
        return math.nan
    [(kind, value)] = cell.items()
    return float(value) if kind == "float" else value


def make_plan(action, name, key, records, max_parameters, max_bytes, **options):
    """`options` are the other fields of the driver's `Load`."""
    load = dict(
        **options,
        action=action,
        name=name,
        key=key,
        max_parameters=max_parameters,
        max_bytes=max_bytes,
        records=[{column: to_cell(value) for column, value in each.items()} for each in records],
    )
    printed = subprocess.check_output(built_driver(), input=json.dumps(load).encode(), timeout=60)
    plan = json.loads(printed)
    for statement in plan["statements"]:
        statement["values"] = [from_cell(cell) for cell in statement["values"]]
    return plan


def run_plan(database, plan):
    for statement in plan["statements"]:
        database.execute(statement["text"], statement["values"])

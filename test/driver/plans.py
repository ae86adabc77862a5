"""Gets plans from main.stet, for the scripts that run them on a real SQLite."""
import contextlib
import json
import math
import os
import subprocess
import tempfile


@contextlib.contextmanager
def built_driver():
    with tempfile.TemporaryDirectory() as folder:
        program = os.path.join(folder, "driver")
        subprocess.check_call(["stet", "build", "test/driver/main.stet", "-o", program])
        yield program


def to_cell(value):
    if value is None:
        return "null"
    if value != value:
        return "nan"
    return {{int: "int", float: "float", str: "text"}[type(value)]: value}


def from_cell(cell):
    if cell == "null":
        return None
    if cell == "nan":
        return math.nan
    [(kind, value)] = cell.items()
    return float(value) if kind == "float" else value


def make_plan(driver, action, name, key, records, max_parameters, max_bytes, **rules):
    load = dict(
        **rules,
        action=action,
        name=name,
        key=key,
        max_parameters=max_parameters,
        max_bytes=max_bytes,
        records=[{column: to_cell(value) for column, value in each.items()} for each in records],
    )
    return json.loads(subprocess.check_output(driver, input=json.dumps(load).encode(), timeout=60))

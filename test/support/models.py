"""Two plain models of what a plan should do, which each write one record at a time.

The first uses single-row SQL, and has no rules. The second follows the rules, and uses no SQL.
"""

# The key of the first model's tables.
KEY = ["shop", "id"]

NUMBERS = [-3, 2, 9, 10, "9", "10", 11.0]

# Each column's type, how it converts a value, how it orders them, and some values to give it.
TYPED = {
    "order": ("integer", int, int, NUMBERS),
    "column1": ("real", float, float, NUMBERS + [9.5]),
    "given": ("text", str, str, [9, 10, "9", "10", "B", "a"]),
    'say "$1?"': ("text collate nocase", str, str.lower, ["a", "A", "b", "B"]),
}


def quoted(name):
    return '"' + name.replace('"', '""') + '"'


def write_one(database, action, name, record):
    """Uses plain single-row SQL, with neither `on conflict` nor `update from`."""
    if action != "insert":
        changed = [column for column in record if column not in KEY]
        changes = ", ".join(f"{quoted(column)} = ?" for column in changed) or "id = id"
        found = database.execute(
            f"update {quoted(name)} set {changes} where shop = ? and id = ?",
            [record[column] for column in changed + KEY],
        ).rowcount
        if found or action == "update":
            return

    names, marks = ", ".join(map(quoted, record)), ", ".join("?" * len(record))
    database.execute(f"insert into {quoted(name)} ({names}) values ({marks})", [*record.values()])


def merged(rule, order, stored, given):
    if rule is None:
        return given
    if rule == "keep":
        return stored
    if stored is None or given is None:
        return given if stored is None else stored
    if rule == "fill":
        return stored
    if rule == "add":
        return stored + given
    return {"greatest": max, "least": min}[rule](stored, given, key=order)


def model_write(rows, action, record, columns={}, version=None, skip=False):
    """Follows the rules with no SQL. Returns the columns that it may write in an existing row."""
    given = {n: v if v is None else TYPED[n][1](v) for n, v in record.items() if n != "id"}
    row = rows.get(int(record["id"]))
    if row is None and action == "upsert":
        rows[int(record["id"])] = {n: given.get(n, TYPED[n][1](5)) for n in TYPED}
    if row is None or skip:
        return []
    if version and row[version] is not None:
        order = TYPED[version][2]
        if order(given[version]) <= order(row[version]):
            return []

    for name, value in given.items():
        row[name] = merged(columns.get(name), TYPED[name][2], row[name], value)
    return [(int(record["id"]), name) for name in given if columns.get(name) != "keep"]

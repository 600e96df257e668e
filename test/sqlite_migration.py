#!/usr/bin/env python3
"""Replaces a column of a real SQLite table that's in use, killing the server after every order."""
import sqlite3

from support.routes import confirm, define, heartbeat, register_with_agent, report, show, steer
from support.service import APP, call, running

db = sqlite3.connect(":memory:")
db.execute("create table orders (id integer primary key, total integer)")
expected = {key: 7 for key in [-(2**63), *range(0, 7000, 7), 2**63 - 1]}
db.executemany("insert into orders values (?, ?)", expected.items())


def columns():
    return [f"orders.{row[1]}" for row in db.execute("pragma table_info(orders)")]


def run_application(turn):
    """Does as it's told, adds one row and edits another, and checks every value that it reads."""
    [told] = call(APP, "GET", "/tenants/acme/instructions")["instructions"]
    report("acme", "web-1", turn, told["reads"], told["writes"])
    db.execute("insert into orders (id) values (?)", [10_000 + turn])
    for key in [7 * turn, 10_000 + turn]:
        expected[key] = 100 + turn
        for column in told["writes"]:
            db.execute(f"update orders set {column.split('.')[1]} = ? where id = ?", [100 + turn, key])
    assert dict(db.execute(f"select id, {told['reads'][0]} from orders")) == expected


def carry_out(order):
    """Returns the outcome and its range, or None if the next heartbeat shows what was done."""
    plan, action = order["plan"], order["action"]
    table, old, new = plan["table"], plan["old_column"], plan["new_column"]
    if action == "add_column":
        db.execute(f"alter table {table} add column {new} {plan['column_type']}")
        return None
    if action == "drop_column":
        db.execute(f"alter table {table} drop column {old}")
        return None
    if action == "measure":
        return "measured", db.execute(f"select min(id), max(id) from {table}").fetchone()

    first, last = order["range"]["first"], order["range"]["last"]
    nth_key = f"select id from {table} where id between ? and ? order by id limit 1 offset ?"
    [end] = db.execute(nth_key, [first, last, order["max_rows"] - 1]).fetchone() or [last]
    batch = (first, end)
    if action == "copy":
        db.execute(f"update {table} set {new} = {old} where id between ? and ?", batch)
        return "copied", batch
    differing = f"select 1 from {table} where id between ? and ? and {new} is not {old}"
    return "mismatch" if db.execute(differing, batch).fetchone() else "verified", batch


def run_agent():
    for order in heartbeat("acme", columns(), load=20):
        if done := carry_out(order):
            outcome, (first, last) = done
            confirm("acme", outcome, first, last, order["round"], order["migration"])


with running():
    register_with_agent("acme", batch_rows=300)
    define("to-cents", "total", "cents", table="orders", column_type="bigint")
    steer("start", migration="to-cents")

for turn in range(16):
    with running():
        run_application(turn)
        run_agent()

with running():
    assert show("/migrations/to-cents")["stages"] == {"done": 1}
assert columns() == ["orders.id", "orders.cents"]

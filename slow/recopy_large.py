#!/usr/bin/env python3
"""Recopies a full fleet in one request, including tenants with the most gaps that are allowed.

After `stet build`, run it as `PROGRAM=$PWD/tmp/main PORT=8099 slow/recopy_large.py`.
"""
import json
import os
import pathlib
import sys
import tempfile
from concurrent.futures import ThreadPoolExecutor
from itertools import product
from string import ascii_lowercase

sys.path.insert(0, str(pathlib.Path(__file__).resolve().parent.parent / "test"))
from support.service import ENGINEER, call, running

# These names are short enough for one body to list them all.
tenants = ["".join(letters) for letters in product(ascii_lowercase, repeat=3)][:10_000]
at_quota, over_quota = tenants[:2]
gap_counts = {at_quota: 999, over_quota: 1_000}
lowest, highest = -(2**63), 2**63 - 1
plan = dict(table="t", old_column="old", new_column="new", column_type="text")
agent_keys = {}


def heartbeat(tenant, columns=("t.old", "t.new")):
    seen = {"columns": columns, "load": 0}
    return call(agent_keys[tenant], "POST", f"/tenants/{tenant}/heartbeat", seen)["orders"]


def confirm(tenant, outcome, first, last, round=1):
    body = {"round": round, "outcome": outcome, "range": {"first": first, "last": last}}
    call(agent_keys[tenant], "POST", f"/tenants/{tenant}/migrations/m/outcomes", body, 204)


def register(tenant):
    call(ENGINEER, "PUT", f"/tenants/{tenant}", {}, 201)
    agent_keys[tenant] = call(ENGINEER, "POST", f"/tenants/{tenant}/agent-key", status=201)["key"]


def find_mismatch(tenant):
    heartbeat(tenant, ["t.old"])
    heartbeat(tenant)
    heartbeat(tenant)
    confirm(tenant, "measured", lowest, highest)
    confirm(tenant, "copied", lowest, highest)
    heartbeat(tenant)
    if tenant in gap_counts:
        confirm(tenant, "verified", lowest, 0)
        for i in range(1, gap_counts[tenant]):
            confirm(tenant, "verified", 2 * i, 2 * i)
    confirm(tenant, "mismatch", lowest, -1)


folder = tempfile.TemporaryDirectory()
os.chdir(folder.name)

with running(), ThreadPoolExecutor(16) as pool:
    list(pool.map(register, tenants))
    call(ENGINEER, "PUT", "/migrations/m", plan, 201)
    call(ENGINEER, "POST", "/migrations/m/start", {"all": True})
    list(pool.map(find_mismatch, tenants))
    policy = {"waves": [tenants], "max_copying": 10_000, "halt_at_mismatches": 2}
    call(ENGINEER, "PUT", "/migrations/m/policy", policy)

with running():
    selection = json.dumps({"tenants": tenants}, separators=(",", ":"))
    reply = call(ENGINEER, "POST", "/migrations/m/recopy", selection)
    assert reply["skipped"] == [{"tenant": over_quota, "reason": "cannot_recopy"}]

with running():
    stages = call(ENGINEER, "GET", "/migrations/m")["stages"]
    assert stages == {"awaiting_writers": 1, "copying": 9_999}
    confirm(at_quota, "copied", lowest, -1, round=2)
    [order] = heartbeat(at_quota)
    assert (order["action"], order["range"]) == ("verify", {"first": lowest, "last": -1})
    status = call(ENGINEER, "GET", f"/tenants/{at_quota}/migrations/m")
    assert len(status["progress"]["gaps"]) == 1_000

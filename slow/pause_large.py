#!/usr/bin/env python3
"""Pauses and resumes full fleets, with many instances or with the most gaps that are allowed.

The server takes about 7 GB.
After `stet build`, run it as `PROGRAM=$PWD/tmp/main PORT=8099 slow/pause_large.py`.
"""
import os
import pathlib
import shutil
import subprocess
import sys
import tempfile
import time
from concurrent.futures import ThreadPoolExecutor

project = pathlib.Path(__file__).resolve().parent.parent
sys.path.insert(0, str(project / "test"))
from support.service import ENGINEER, call, running

tenants = [f"t{i:04}" for i in range(10_000)]
plan = dict(table="t", old_column="a", new_column="b", column_type="text")
filler = project / "tmp" / "fill_fleet"
agent_keys = {}


def for_each_tenant(work):
    with ThreadPoolExecutor(16) as pool:
        return list(pool.map(work, tenants))


def actions(tenant, columns=("t.a", "t.b")):
    seen = {"columns": columns, "load": 0}
    orders = call(agent_keys[tenant], "POST", f"/tenants/{tenant}/heartbeat", seen)["orders"]
    return [order["action"] for order in orders]


def confirm(tenant, outcome):
    body = {"round": 1, "outcome": outcome, "range": {"first": 1, "last": 2**63 - 1}}
    call(agent_keys[tenant], "POST", f"/tenants/{tenant}/migrations/m/outcomes", body, 204)


def register(tenant):
    call(ENGINEER, "PUT", f"/tenants/{tenant}", {}, 201)
    agent_keys[tenant] = call(ENGINEER, "POST", f"/tenants/{tenant}/agent-key", status=201)["key"]


def work_until(tenant, order):
    outcomes = {"measure": "measured", "copy": "copied", "verify": "verified"}
    given = actions(tenant, ["t.a"])
    while given != [order]:
        if given and given[0] in outcomes:
            confirm(tenant, outcomes[given[0]])
        given = actions(tenant)


def steer_all(action):
    began = time.monotonic()
    reply = call(ENGINEER, "POST", f"/migrations/m/{action}", {"all": True})
    print(f"{action} took {time.monotonic() - began:.1f} s", flush=True)
    return reply


def check(order, filling, count):
    with running():
        for_each_tenant(register)
        call(ENGINEER, "PUT", "/migrations/m", plan, 201)
        steer_all("start")
        for_each_tenant(lambda tenant: work_until(tenant, order))

    subprocess.run([filler, filling, str(count)], env={**os.environ, "DATA": "data"}, check=True)

    with running():
        if filling == "gaps":
            status = call(ENGINEER, "GET", f"/tenants/{tenants[-1]}/migrations/m")
            assert len(status["progress"]["gaps"]) == count
        else:
            assert call(ENGINEER, "GET", f"/instances/web-{count - 1}")["tenants"] == tenants

        assert steer_all("pause") == {"changed": tenants, "skipped": []}
        assert not any(for_each_tenant(actions))

    with running():
        assert not any(for_each_tenant(actions))
        assert steer_all("resume") == {"changed": tenants, "skipped": []}
        assert all(given == [order] for given in for_each_tenant(actions))

        # Every other route that takes everyone has to answer too.
        for action in ["start", "approve-drop", "free-name", "cancel"]:
            reply = steer_all(action)
            assert len(reply["changed"] + reply["skipped"]) == len(tenants)


# The filler is built in a copy, so that it isn't one of the programs that the project releases.
with tempfile.TemporaryDirectory() as folder:
    for name in ["src", "saved"]:
        shutil.copytree(project / name, f"{folder}/{name}")
    shutil.copy(project / "package.stet", folder)
    shutil.copy(project / "slow" / "fill_fleet.stet.in", f"{folder}/fill_fleet.stet")
    subprocess.run(["stet", "build", "fill_fleet.stet", "-o", filler], cwd=folder, check=True)

# A fast machine can get through 400 instances a tenant in one change, but not 1,500.
for fleet in [
    ("drop_column", "instances", 400),
    ("drop_column", "instances", 1_500),
    ("verify", "gaps", 1_000),
]:
    with tempfile.TemporaryDirectory() as folder:
        os.chdir(folder)
        check(*fleet)

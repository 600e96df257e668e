#!/usr/bin/env python3
"""Sets the largest policies on a full fleet, and checks that the routes still answer."""
from concurrent.futures import ThreadPoolExecutor

from support.service import ENGINEER, call, running

tenants = [f"{i:0128}" for i in range(10_000)]
limits = {"max_copying": 1, "halt_at_mismatches": 1, "approve_drops": True}
plan = dict(table="t", old_column="old", new_column="new", column_type="text")


def set_waves(waves):
    policy = {"waves": waves, **limits}
    assert call(ENGINEER, "PUT", "/migrations/m/policy", policy) == policy


def steer_all(action):
    return call(ENGINEER, "POST", f"/migrations/m/{action}", {"all": True})


def orders_for(tenant):
    key = call(ENGINEER, "POST", f"/tenants/{tenant}/agent-key", status=201)["key"]
    seen = {"columns": ["t.old"], "load": 0}
    return call(key, "POST", f"/tenants/{tenant}/heartbeat", seen)["orders"]


def current_wave():
    return call(ENGINEER, "GET", "/migrations/m")["current_wave"]


with running():
    with ThreadPoolExecutor(16) as pool:
        list(pool.map(lambda name: call(ENGINEER, "PUT", f"/tenants/{name}", {}, 201), tenants))
    call(ENGINEER, "PUT", "/migrations/m", plan, 201)

    set_waves([tenants[::-1]])
    assert current_wave() == {"number": 1, "remaining": tenants}

    set_waves([[tenant] for tenant in tenants])
    for action in ["start", "pause", "resume"]:
        assert len(steer_all(action)["changed"]) == 10_000
    assert len(steer_all("approve-drop")["skipped"]) == 10_000

with running():
    assert current_wave() == {"number": 1, "remaining": tenants[:1]}
    page = call(ENGINEER, "GET", "/migrations/m/tenants?limit=200")["items"]
    assert [item["waiting_for"] for item in page] == ["agent"] + ["earlier_wave"] * 199
    assert len(orders_for(tenants[0])) == 1 and orders_for(tenants[-1]) == []

    set_waves([[tenant] for tenant in reversed(tenants)])
    assert len(orders_for(tenants[-1])) == 1

#!/usr/bin/env python3
"""Sets the largest policies on a full fleet, and checks that the routes still answer."""
from support.routes import (
    define, for_each, heartbeat, issue_agent_key, register, set_policy, show, steer,
)
from support.service import running

tenants = [f"{i:0128}" for i in range(10_000)]
limits = {"max_copying": 1, "halt_at_mismatches": 1, "approve_drops": True}


def set_waves(waves):
    set_policy({"waves": waves, **limits})


def current_wave():
    return show("/migrations/m")["current_wave"]


with running():
    for_each(tenants, register)
    for tenant in [tenants[0], tenants[-1]]:
        issue_agent_key(tenant)
    define()

    set_waves([tenants[::-1]])
    assert current_wave() == {"number": 1, "remaining": tenants}

    set_waves([[tenant] for tenant in tenants])
    for action in ["start", "pause", "resume"]:
        assert len(steer(action)["changed"]) == 10_000
    assert len(steer("approve-drop")["skipped"]) == 10_000

with running():
    assert current_wave() == {"number": 1, "remaining": tenants[:1]}
    page = show("/migrations/m/tenants?limit=200")["items"]
    assert [item["waiting_for"] for item in page] == ["agent"] + ["earlier_wave"] * 199
    assert len(heartbeat(tenants[0], ["t.a"])) == 1 and heartbeat(tenants[-1], ["t.a"]) == []

    set_waves([[tenant] for tenant in reversed(tenants)])
    assert len(heartbeat(tenants[-1], ["t.a"])) == 1

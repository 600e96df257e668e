#!/usr/bin/env python3
"""Recopies a full fleet in one request, including tenants with the most gaps that are allowed.

After `stet build`, run it as `PROGRAM=$PWD/tmp/main PORT=8099 slow/recopy_large.py`.
"""
import os
import pathlib
import sys
import tempfile
from itertools import product
from string import ascii_lowercase

sys.path.insert(0, str(pathlib.Path(__file__).resolve().parent.parent / "test"))
from support.routes import (
    confirm, define, for_each, heartbeat, register_with_agent, set_policy, show, status_of, steer,
    work_until,
)
from support.service import running

# These names are short enough for one body to list them all.
tenants = ["".join(letters) for letters in product(ascii_lowercase, repeat=3)][:10_000]
at_quota, over_quota = tenants[:2]
gap_counts = {at_quota: 999, over_quota: 1_000}
lowest, highest = -(2**63), 2**63 - 1


def find_mismatch(tenant):
    work_until(tenant, "verify", lowest, highest)
    if tenant in gap_counts:
        confirm(tenant, "verified", lowest, 0)
        for i in range(1, gap_counts[tenant]):
            confirm(tenant, "verified", 2 * i, 2 * i)
    confirm(tenant, "mismatch", lowest, -1)


folder = tempfile.TemporaryDirectory()
os.chdir(folder.name)

with running():
    for_each(tenants, register_with_agent)
    define()
    steer("start")
    for_each(tenants, find_mismatch)
    set_policy({"waves": [tenants], "max_copying": 10_000, "halt_at_mismatches": 2})

with running():
    reply = steer("recopy", tenants)
    assert reply["skipped"] == [{"tenant": over_quota, "reason": "cannot_recopy"}]

with running():
    stages = show("/migrations/m")["stages"]
    assert stages == {"awaiting_writers": 1, "copying": 9_999}
    confirm(at_quota, "copied", lowest, -1, round=2)
    [order] = heartbeat(at_quota)
    assert (order["action"], order["range"]) == ("verify", {"first": lowest, "last": -1})
    assert len(status_of(at_quota)["progress"]["gaps"]) == 1_000

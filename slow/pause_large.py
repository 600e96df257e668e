#!/usr/bin/env python3
"""Pauses and resumes full fleets, with many instances or with the most gaps that are allowed.

The server takes about 7 GB.
After `stet build`, run it as `PROGRAM=$PWD/tmp/main PORT=8099 slow/pause_large.py`.
"""
import os
import pathlib
import shutil
import subprocess
import sys
import tempfile
import time

project = pathlib.Path(__file__).resolve().parent.parent
sys.path.insert(0, str(project / "test"))
from support.routes import (
    actions, define, for_each, register_with_agent, show, status_of, steer, work_until,
)
from support.service import running

tenants = [f"t{i:04}" for i in range(10_000)]
filler = project / "tmp" / "fill_fleet"


def steer_and_time(action):
    began = time.monotonic()
    reply = steer(action)
    print(f"{action} took {time.monotonic() - began:.1f} s", flush=True)
    return reply


def check(order, filling, count):
    with running():
        for_each(tenants, register_with_agent)
        define()
        steer_and_time("start")
        for_each(tenants, lambda tenant: work_until(tenant, order, 1, 2**63 - 1))

    subprocess.run([filler, filling, str(count)], env={**os.environ, "DATA": "data"}, check=True)

    with running():
        if filling == "gaps":
            assert len(status_of(tenants[-1])["progress"]["gaps"]) == count
        else:
            assert show(f"/instances/web-{count - 1}")["tenants"] == tenants

        assert steer_and_time("pause") == {"changed": tenants, "skipped": []}
        assert not any(for_each(tenants, actions))

    with running():
        assert not any(for_each(tenants, actions))
        assert steer_and_time("resume") == {"changed": tenants, "skipped": []}
        assert all(given == [order] for given in for_each(tenants, actions))

        # Every other route that takes everyone has to answer too.
        for action in ["start", "approve-drop", "free-name", "cancel"]:
            reply = steer_and_time(action)
            assert len(reply["changed"] + reply["skipped"]) == len(tenants)


# The filler is built in a copy, so that it isn't one of the programs that the project releases.
with tempfile.TemporaryDirectory() as folder:
    for name in ["src", "saved"]:
        shutil.copytree(project / name, f"{folder}/{name}")
    shutil.copy(project / "package.stet", folder)
    shutil.copy(project / "slow" / "fill_fleet.stet.in", f"{folder}/fill_fleet.stet")
    subprocess.run(["stet", "build", "fill_fleet.stet", "-o", filler], cwd=folder, check=True)

# A fast machine can get through 400 instances a tenant in one change, but not 1,500.
for fleet in [
    ("drop_column", "instances", 400),
    ("drop_column", "instances", 1_500),
    ("verify", "gaps", 1_000),
]:
    with tempfile.TemporaryDirectory() as folder:
        os.chdir(folder)
        check(*fleet)

#!/usr/bin/env python3
"""Saves holds with the last release that kept the first apart, and goes on with this build.

It builds that release from the project's history.
After `stet build`, run it as `PROGRAM=$PWD/tmp/main PORT=8099 slow/upgrade_holds.py`.
"""
import os
import pathlib
import subprocess
import sys
import tempfile

project = pathlib.Path(__file__).resolve().parent.parent
sys.path.insert(0, str(project / "test"))
from support.routes import (
    actions, confirm, define, register_with_agent, set_policy, show, status_of, steer, work_until,
)
from support.service import running

earlier_release = "3174f3b"


def standing():
    return status_of("x"), status_of("y"), show("/migrations/m")["halted_by"]


with tempfile.TemporaryDirectory() as folder:
    os.chdir(folder)
    subprocess.run(["git", "clone", "-q", project, "earlier"], check=True)
    subprocess.run(["git", "checkout", "-q", earlier_release], cwd="earlier", check=True)
    subprocess.run(["stet", "build"], cwd="earlier", check=True)

    with running("earlier/tmp/main"):
        define()
        set_policy({"halt_at_mismatches": 1, "approve_drops": True})
        for tenant in ["x", "y"]:
            register_with_agent(tenant)
            steer("start", [tenant])
            work_until(tenant, "verify", 1, 100)

        confirm("y", "verified", 1, 100)
        while status_of("y")["stage"] != "releasing_writers":
            actions("y")
        assert steer("approve-drop")["changed"] == ["y"]

        confirm("x", "verified", 1, 60)
        confirm("x", "mismatch", 61, 70)
        confirm("x", "mismatch", 21, 30)
        steer("pause", ["x"])
        before = standing()

    with running():
        assert standing() == before and actions("y") == []
        assert steer("recopy", ["x"])["changed"] == ["x"]
        x = status_of("x")
        assert (x["stage"], x["hold"], x["later_holds"]) == ("copying", "paused", [])
        assert (x["progress"]["copied_percent"], x["progress"]["verified_percent"]) == (80, 50)
        assert actions("y") == ["drop_column"]

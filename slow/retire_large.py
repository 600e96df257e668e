#!/usr/bin/env python3
"""Retires an instance that has sent the largest report to 400 tenants. The server takes about 3 GB.

After `stet build`, run it as `PROGRAM=$PWD/tmp/main PORT=8099 slow/retire_large.py`.
"""
import os
import pathlib
import sys
import tempfile

sys.path.insert(0, str(pathlib.Path(__file__).resolve().parent.parent / "test"))
from support.service import APP, ENGINEER, call, running

largest = {"revision": 1, "reads": [f"t.c{i}" for i in range(87_000)], "writes": []}

with tempfile.TemporaryDirectory() as folder:
    os.chdir(folder)
    with running():
        for i in range(400):
            call(ENGINEER, "PUT", f"/tenants/t{i}", {}, 201)
            call(APP, "PUT", f"/tenants/t{i}/instances/web-1", largest)
        call(APP, "POST", "/instances/web-1/retire", status=204)
        assert call(ENGINEER, "GET", "/instances/web-1")["tenants"] == []

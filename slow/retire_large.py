#!/usr/bin/env python3
"""Retires an instance that has sent the largest report to 400 tenants. The server takes about 3 GB.

After `stet build`, run it as `PROGRAM=$PWD/tmp/main PORT=8099 slow/retire_large.py`.
"""
import os
import pathlib
import sys
import tempfile

sys.path.insert(0, str(pathlib.Path(__file__).resolve().parent.parent / "test"))
from support.routes import register, report, retire, show
from support.service import running

most_columns = [f"t.c{i}" for i in range(87_000)]

with tempfile.TemporaryDirectory() as folder:
    os.chdir(folder)
    with running():
        for i in range(400):
            register(f"t{i}")
            report(f"t{i}", "web-1", 1, reads=most_columns)
        retire("web-1")
        assert show("/instances/web-1")["tenants"] == []

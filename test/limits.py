#!/usr/bin/env python3
"""Fills each quota, sends the largest bodies, and checks that the routes still answer."""
from concurrent.futures import ThreadPoolExecutor

from support.routes import (
    define, for_each, heartbeat, issue_agent_key, register, report, retire, show, status_of, steer,
)
from support.service import running

old_columns = [f"t.old{i}" for i in range(20)]
new_columns = [f"t.new{i}" for i in range(20)]
nearly_a_mebibyte = [f"t.c{i}" for i in range(87_000)]

with running():
    for_each(range(10_000), lambda i: register(f"t{i}"))
    register("one-more", status=409)
    for_each(range(10_000), lambda i: define(f"m{i}", f"old{i}", f"new{i}"))
    define("one-more", "old0", "new0", status=409)

    for action in ["start", "pause", "resume"]:
        assert len(steer(action, migration="m0")["changed"]) == 10_000

    # A resume of everyone that has reached the first tenant doesn't undo a new pause of the last.
    steer("pause", migration="m0")
    with ThreadPoolExecutor(1) as pool:
        resumed = pool.submit(steer, "resume", migration="m0")
        while "hold" in status_of("t0", "m0") and not resumed.done():
            pass
        assert steer("pause", ["t9999"], "m0")["changed"] == ["t9999"]
        assert len(resumed.result()["changed"]) == 10_000
    assert status_of("t9999", "m0")["hold"] == "paused"

    for i in range(1, 20):
        assert steer("start", ["t0"], f"m{i}")["changed"] == ["t0"]
    [skipped] = steer("start", ["t0"], "m20")["skipped"]
    assert skipped["reason"] == "too_many_migrations"

    # Every instance blocks every migration.
    for_each(range(5_000), lambda i: report("t0", f"web-{i}", 1, writes=old_columns))
    report("t0", "one-more", 1, writes=old_columns, status=409)
    report("t0", "web-0", 2, writes=old_columns + nearly_a_mebibyte)
    issue_agent_key("t0")
    for added, order_count in [([], 20), (new_columns, 0), (new_columns, 0)]:
        seen = old_columns + added + nearly_a_mebibyte
        assert len(heartbeat("t0", seen)) == order_count

with running():
    for path in ["/tenants/t0/migrations", "/migrations/m0/tenants"]:
        assert len(show(f"{path}?limit=200")["items"][0]["blockers"]) == 5_000
    for path in ["/tenants", "/migrations"]:
        assert len(show(f"{path}?limit=200")["items"]) == 200

    # One heartbeat then lets all of them begin to copy.
    for_each(range(5_000), lambda i: report("t0", f"web-{i}", 3, writes=old_columns + new_columns))
    assert len(heartbeat("t0", seen)) == 20
    assert len(show("/tenants/t0/migrations?limit=200")["items"]) == 20

    # One instance serves every tenant, and retires from all of them at once.
    for_each(range(10_000), lambda i: report(f"t{i}", "web-0", 4))
    assert len(show("/instances/web-0")["tenants"]) == 10_000
    retire("web-0")
    assert len(steer("cancel", migration="m0")["changed"]) == 10_000

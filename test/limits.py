#!/usr/bin/env python3
"""Fills each quota, sends the largest bodies, and checks that the routes still answer."""
from concurrent.futures import ThreadPoolExecutor

from support.service import APP, ENGINEER, call, running


def for_each(count, request):
    with ThreadPoolExecutor(16) as pool:
        list(pool.map(request, range(count)))


def plan(i):
    return dict(table="t", old_column=f"old{i}", new_column=f"new{i}", column_type="text")


def steer(migration, action, selection):
    return call(ENGINEER, "POST", f"/migrations/{migration}/{action}", selection)


def report(instance, revision, used, status=200):
    usage = {"revision": revision, "reads": [], "writes": used}
    return call(APP, "PUT", f"/tenants/t0/instances/{instance}", usage, status)


old_columns = [f"t.old{i}" for i in range(20)]
new_columns = [f"t.new{i}" for i in range(20)]
nearly_a_mebibyte = [f"t.c{i}" for i in range(87_000)]

with running():
    for_each(10_000, lambda i: call(ENGINEER, "PUT", f"/tenants/t{i}", {}, 201))
    call(ENGINEER, "PUT", "/tenants/one-more", {}, 409)
    for_each(10_000, lambda i: call(ENGINEER, "PUT", f"/migrations/m{i}", plan(i), 201))
    call(ENGINEER, "PUT", "/migrations/one-more", plan(0), 409)

    for action in ["start", "pause", "resume"]:
        assert len(steer("m0", action, {"all": True})["changed"]) == 10_000

    # A resume of everyone that has reached the first tenant doesn't undo a new pause of the last.
    steer("m0", "pause", {"all": True})
    with ThreadPoolExecutor(1) as pool:
        resumed = pool.submit(steer, "m0", "resume", {"all": True})
        while "hold" in call(ENGINEER, "GET", "/tenants/t0/migrations/m0") and not resumed.done():
            pass
        assert steer("m0", "pause", {"tenants": ["t9999"]})["changed"] == ["t9999"]
        assert len(resumed.result()["changed"]) == 10_000
    assert call(ENGINEER, "GET", "/tenants/t9999/migrations/m0")["hold"] == "paused"

    for i in range(1, 20):
        assert steer(f"m{i}", "start", {"tenants": ["t0"]})["changed"] == ["t0"]
    [skipped] = steer("m20", "start", {"tenants": ["t0"]})["skipped"]
    assert skipped["reason"] == "too_many_migrations"

    # Every instance blocks every migration.
    for_each(5_000, lambda i: report(f"web-{i}", 1, old_columns))
    report("one-more", 1, old_columns, 409)
    report("web-0", 2, old_columns + nearly_a_mebibyte)
    key = call(ENGINEER, "POST", "/tenants/t0/agent-key", status=201)["key"]
    for added, order_count in [([], 20), (new_columns, 0), (new_columns, 0)]:
        seen = {"columns": old_columns + added + nearly_a_mebibyte, "load": 0}
        assert len(call(key, "POST", "/tenants/t0/heartbeat", seen)["orders"]) == order_count

with running():
    for path in ["/tenants/t0/migrations", "/migrations/m0/tenants"]:
        assert len(call(ENGINEER, "GET", f"{path}?limit=200")["items"][0]["blockers"]) == 5_000
    for path in ["/tenants", "/migrations"]:
        assert len(call(ENGINEER, "GET", f"{path}?limit=200")["items"]) == 200

    # One heartbeat then lets all of them begin to copy.
    for_each(5_000, lambda i: report(f"web-{i}", 3, old_columns + new_columns))
    assert len(call(key, "POST", "/tenants/t0/heartbeat", seen)["orders"]) == 20
    assert len(call(ENGINEER, "GET", "/tenants/t0/migrations?limit=200")["items"]) == 20

    # One instance serves every tenant, and retires from all of them at once.
    idle = {"revision": 4, "reads": [], "writes": []}
    for_each(10_000, lambda i: call(APP, "PUT", f"/tenants/t{i}/instances/web-0", idle))
    assert len(call(ENGINEER, "GET", "/instances/web-0")["tenants"]) == 10_000
    call(APP, "POST", "/instances/web-0/retire", status=204)
    assert len(steer("m0", "cancel", {"all": True})["changed"]) == 10_000

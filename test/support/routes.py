"""The requests that the scripts send. Each checks its reply's status, and returns its JSON."""
import json
from concurrent.futures import ThreadPoolExecutor

from .service import APP, ENGINEER, call

agent_keys = {}


def for_each(items, work):
    with ThreadPoolExecutor(16) as pool:
        return list(pool.map(work, items))


def register(tenant, status=201, **pace):
    call(ENGINEER, "PUT", f"/tenants/{tenant}", pace, status)


def issue_agent_key(tenant):
    agent_keys[tenant] = call(ENGINEER, "POST", f"/tenants/{tenant}/agent-key", status=201)["key"]


def register_with_agent(tenant, **pace):
    register(tenant, **pace)
    issue_agent_key(tenant)


def define(migration="m", old="a", new="b", table="t", column_type="text", status=201):
    plan = dict(table=table, old_column=old, new_column=new, column_type=column_type)
    call(ENGINEER, "PUT", f"/migrations/{migration}", plan, status)


def set_policy(policy):
    assert call(ENGINEER, "PUT", "/migrations/m/policy", policy) == policy


def steer(action, tenants=None, migration="m"):
    """Acts on everyone unless tenants are named. The body has no spaces, so that the most fit."""
    selection = {"all": True} if tenants is None else {"tenants": tenants}
    body = json.dumps(selection, separators=(",", ":"))
    return call(ENGINEER, "POST", f"/migrations/{migration}/{action}", body)


def show(path):
    return call(ENGINEER, "GET", path)


def status_of(tenant, migration="m"):
    return show(f"/tenants/{tenant}/migrations/{migration}")


def report(tenant, instance, revision, reads=(), writes=(), status=200):
    usage = {"revision": revision, "reads": reads, "writes": writes}
    call(APP, "PUT", f"/tenants/{tenant}/instances/{instance}", usage, status)


def retire(instance):
    call(APP, "POST", f"/instances/{instance}/retire", status=204)


def heartbeat(tenant, columns=("t.a", "t.b"), load=0):
    """Returns the orders."""
    seen = {"columns": columns, "load": load}
    return call(agent_keys[tenant], "POST", f"/tenants/{tenant}/heartbeat", seen)["orders"]


def actions(tenant, columns=("t.a", "t.b")):
    return [order["action"] for order in heartbeat(tenant, columns)]


def confirm(tenant, outcome, first, last, round=1, migration="m"):
    body = {"round": round, "outcome": outcome, "range": {"first": first, "last": last}}
    path = f"/tenants/{tenant}/migrations/{migration}/outcomes"
    call(agent_keys[tenant], "POST", path, body, 204)


def work_until(tenant, order, first, last):
    """Carries out each order of "m" before this one, on a table with these keys."""
    outcomes = {"measure": "measured", "copy": "copied", "verify": "verified"}
    given = actions(tenant, ["t.a"])
    while given != [order]:
        if given and given[0] in outcomes:
            confirm(tenant, outcomes[given[0]], first, last)
        given = actions(tenant)

// Instances' reports, and their retirement.
import tasks
import server/scenarios { wait }
import ./agent { add_tenant, begin_migration }
import ./requests {
  engineer, instructions_for, listed_user, report, restart_after_power_loss, retire, shop, steer,
  usage_json, with_key, with_server,
}

with scenarios

test "a delayed report can't replace a newer one" {
  with_server(() => {
    _ = begin_migration()
    expect report("web-1", 2, "total", "total").text_at("instructions.0.reads.0") == "orders.total"
    expect report("web-1", 2, "total", "total").status() == 200
    expect report("web-1", 2, "", "").text_at("error") == "stale_revision"
    expect report("web-1", 1, "", "").text_at("error") == "stale_revision"
    expect report("web-1", 3, "", "").status() == 200
  })
}

test "a report has to name its tenant and its columns exactly" {
  with_server(() => {
    _ = add_tenant("acme")
    expect report("web-1", 1, "total", "", tenant: "Acme").status() == 404
    expect instructions_for("Acme").status() == 404
    expect report("web-1", 1, "*", "").status() == 400
    expect shop().put("/tenants/acme/instances/web-1", `{"revision":1,"reads":[]}`).status() == 400
  })
}

test "an instance belongs to its application, and retires for good" {
  with_server(() => {
    (agent, billing) = (add_tenant("acme"), listed_user("billing"))
    _ = report("web-1", 1, "total", "total")
    for client in [billing, agent.client] {
      expect client.put("/tenants/acme/instances/web-1", usage_json(2, "", "")).status() == 403
      expect client.post("/instances/web-1/retire", "").status() == 403
    }

    expect engineer().post("/instances/web-1/retire", "").status() == 204
    retire("web-1")
    expect report("web-1", 2, "total", "total").text_at("error") == "retired"
  })
}

test "a silent instance blocks the drop until it's retired, and only on its own tenants" {
  with_server(() => {
    (acme, globex, initech) = (begin_migration(), add_tenant("globex"), add_tenant("initech"))
    _ = steer("start")
    for agent in [acme, globex, initech] { agent.work_until("releasing_writers") }
    for tenant in ["acme", "globex"] { _ = report("cron-1", 1, "", "total cents", tenant) }

    wait(24h * 30)
    expect [acme, globex, initech].map(agent => agent.next_action())
      == ["wait", "wait", "drop_column"]
    retire("cron-1")
    expect [acme, globex].all(agent => agent.next_action() == "drop_column")
  })
}

test "whatever fails, a retirement is acknowledged only when it's complete, and a repeat completes it" {
  set_time_limit(5m)
  with_server(() => {
    for i in 0..51 {
      _ = engineer().put("/tenants/t{i}", `{}`)
      _ = report("web-1", 1, "total", "total", tenant: "t{i}")
    }

    callers = [with_key(shop(), "k"), engineer()]
    replies =
      simulate(() => tasks.map_index(2, i => callers[i].post("/instances/web-1/retire", "")))
    restart_after_power_loss()
    if not replies.any(reply => reply.end is :status(204)) {
      expect callers[0].post("/instances/web-1/retire", "").status() == 204
    }

    expect engineer().get("/instances/web-1").json_at("tenants") == "[]"
    expect report("web-1", 2, "total", "total", tenant: "t0").text_at("error") == "retired"
  })
}

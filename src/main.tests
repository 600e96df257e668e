// These tests run the real server on a simulated network, disk and clock.
import tasks
import server/scenarios { wait }
import ./scenes/agent { TestAgent, add_tenant, begin_migration }
import ./scenes/requests {
  define, engineer, instructed, instructions_for, listed_user, report, restart,
  restart_after_power_loss, retire, shop, stage_of, steer, usage_json, with_key, with_server,
}

with scenarios

test "a tenant is registered once, and survives a crash" {
  with_server(() => {
    agent = add_tenant("acme")
    restart()
    expect engineer().put("/tenants/acme", `{"max_load":50}`).status() == 200
    expect engineer().put("/tenants/acme", `{"max_load":101}`).status() == 400
    expect agent.heartbeat().status() == 200
  })
}

test "a migration's plan is fixed, and names two columns" {
  with_server(() => {
    expect define("to-cents", "total", "cents").status() == 201
    expect define("to-cents", "total", "cents").status() == 200
    expect define("to-cents", "total", "pence").text_at("error") == "name_taken"
    expect define("other", "total", "TOTAL").text_at("error") == "same_column"
    expect define("other", "total", "a; drop").status() == 400
  })
}

test "a migration starts on chosen tenants, and then on the rest" {
  with_server(() => {
    _ = (add_tenant("acme"), add_tenant("globex"))
    expect steer("start").status() == 404
    _ = define("to-cents", "total", "cents")
    expect steer("start", `{}`).text_at("error") == "bad_selection"
    expect steer("start", `{"tenants":["acme"],"all":true}`).text_at("error") == "bad_selection"
    expect steer("start", `{"tenants":["acme","nobody"]}`).text_at("error") == "unknown_tenant"
    expect steer("start", `{"tenants":["acme","acme"]}`).body == `{"changed":["acme"],"skipped":[]}`
    expect steer("start").body
      == `{"changed":["globex"],"skipped":[{"tenant":"acme","reason":"already_started"}]}`
  })
}

test "two unfinished migrations never share a column" {
  (old_column, new_column) = each(("Total", "x"), ("cents", "x"), ("x", "total"), ("x", "cents"))
  with_server(() => {
    _ = begin_migration()
    _ = define("other", old_column, new_column)
    expect steer("start", migration: "other").text_at("skipped.0.reason")
      == "column_in_another_migration"
  })
}

test "a delayed report can't replace a newer one" {
  with_server(() => {
    _ = begin_migration()
    expect report("web-1", 2, "total", "total").text_at("instructions.0.reads.0") == "orders.total"
    expect report("web-1", 2, "total", "total").status() == 200
    expect report("web-1", 2, "", "").text_at("error") == "stale_revision"
    expect report("web-1", 1, "", "").text_at("error") == "stale_revision"
    expect report("web-1", 3, "", "").status() == 200
  })
}

test "a report has to name its tenant and its columns exactly" {
  with_server(() => {
    _ = add_tenant("acme")
    expect report("web-1", 1, "total", "", tenant: "Acme").status() == 404
    expect instructions_for("Acme").status() == 404
    expect report("web-1", 1, "*", "").status() == 400
    expect shop().put("/tenants/acme/instances/web-1", `{"revision":1,"reads":[]}`).status() == 400
  })
}

test "an instance belongs to its application, and retires for good" {
  with_server(() => {
    (agent, billing) = (add_tenant("acme"), listed_user("billing"))
    _ = report("web-1", 1, "total", "total")
    for client in [billing, agent.client] {
      expect client.put("/tenants/acme/instances/web-1", usage_json(2, "", "")).status() == 403
      expect client.post("/instances/web-1/retire", "").status() == 403
    }

    expect engineer().post("/instances/web-1/retire", "").status() == 204
    retire("web-1")
    expect report("web-1", 2, "total", "total").text_at("error") == "retired"
  })
}

test "a column is replaced, with each step waiting for the instance" {
  with_server(() => {
    agent = begin_migration()
    _ = report("web-1", 1, "id Total", "TOTAL")
    expect agent.heartbeat("total").json_at("orders.0.plan")
      == `{"table":"orders","old_column":"total","new_column":"cents","column_type":"bigint"}`

    for _ in 0..3 { expect agent.next_action() == "wait" }
    expect instructions_for("acme").json_at("instructions.0.writes")
      == `["orders.total","orders.cents"]`

    _ = report("web-1", 2, "total", "total cents")
    expect agent.next_action() == "measure"
    _ = (
      agent.confirm("measured", 1, 100),
      agent.confirm("copied", 1, 40),
      agent.confirm("copied", 42, 100),
    )
    order = agent.heartbeat()
    expect order.text_at("orders.0.action") == "copy"
      and order.int_at("orders.0.max_rows") == 10_000
    expect order.json_at("orders.0.range") == `{"first":41,"last":41}`

    _ = agent.confirm("copied", 41, 41)
    expect agent.next_action() == "verify"
    expect report("web-1", 2, "total", "total cents").json_at("instructions.0.reads")
      == `["orders.total"]`

    _ = agent.confirm("verified", 1, 100)
    for _ in 0..3 { expect agent.next_action() == "wait" }
    expect report("web-1", 3, "cents", "total cents").json_at("instructions.0")
      == `{"migration":"to-cents","stage":"switching_readers","reads":["orders.cents"],"writes":["orders.total","orders.cents"]}`

    for _ in 0..3 { expect agent.next_action() == "wait" }
    expect report("web-1", 4, "cents", "cents").json_at("instructions.0.writes")
      == `["orders.cents"]`
    expect agent.next_action() == "drop_column"
    expect agent.next_action("cents") == "wait" and stage_of() == "done"
  })
}

test "a silent instance blocks the drop until it's retired, and only on its own tenants" {
  with_server(() => {
    (acme, globex, initech) = (begin_migration(), add_tenant("globex"), add_tenant("initech"))
    _ = steer("start")
    for agent in [acme, globex, initech] { agent.work_until("releasing_writers") }
    for tenant in ["acme", "globex"] { _ = report("cron-1", 1, "", "total cents", tenant) }

    wait(24h * 30)
    expect [acme, globex, initech].map(agent => agent.next_action())
      == ["wait", "wait", "drop_column"]
    retire("cron-1")
    expect [acme, globex].all(agent => agent.next_action() == "drop_column")
  })
}

test "an instance that turns up after the drop was ordered is refused, and the order is withheld" {
  with_server(() => {
    agent = begin_migration()
    agent.work_until("releasing_writers")
    repeater = TestAgent { ..agent, client: with_key(agent.client, "k") }
    expect repeater.next_action() == "drop_column"

    refusal = report("web-1", 1, "total", "")
    expect refusal.status() == 409 and refusal.json_at("refused_by") == `["to-cents"]`
    expect agent.next_action() == "wait" and not repeater.heartbeat().contains("drop_column")
    expect report("web-1", 2, "cents", "").status() == 200
    expect agent.next_action() == "drop_column"
  })
}

test "an old writer that comes and goes between two heartbeats still restarts the copy" {
  with_server(() => {
    agent = begin_migration()
    agent.work_until("verifying")
    expect report("web-1", 1, "total", "total").status() == 200
    retire("web-1")
    expect agent.confirm("verified", 1, 100).text_at("error") == "stale_order"
    expect agent.next_action() == "measure" and agent.heartbeat().int_at("orders.0.round") == 2
  })
}

test "orders wait while the load is over the tenant's limit" {
  with_server(() => {
    agent = begin_migration()
    agent.work_until("copying")
    expect agent.next_action(load: 81) == "wait" and agent.next_action(load: 80) == "copy"
    _ = engineer().put("/tenants/acme", `{"max_load":95,"batch_rows":5}`)
    expect agent.heartbeat(load: 95).int_at("orders.0.max_rows") == 5
  })
}

test "a table is empty only if its agent says so" {
  with_server(() => {
    agent = begin_migration()
    agent.work_until("measuring")
    expect agent.send_outcome(`{"round":1,"outcome":"measured"}`).text_at("error") == "bad_range"
    expect agent.confirm("measured", 1, 0).status() == 400
    expect agent.send_outcome(`{"round":1,"outcome":"found_empty"}`).status() == 204
    for _ in 0..2 { expect agent.next_action() == "wait" }
    expect stage_of() == "switching_readers"
  })
}

test "a later fault doesn't hide a mismatch that still has to be repaired" {
  is_another_mismatch = each(false, true)
  with_server(() => {
    agent = begin_migration()
    agent.work_until("releasing_writers")
    _ = agent.confirm("mismatch", 5, 9)
    _ = if is_another_mismatch {
      agent.confirm("mismatch", 50, 59)
    } else {
      agent.heartbeat("cents")
    }

    restart()
    expect agent.status().json_at("hold") == `{"mismatch":{"first":5,"last":9}}`
    for then in ["wait", "drop_column"] {
      _ = agent.steer("resume")
      expect agent.next_action() == then
    }
  })
}

test "a mismatch doesn't strand a reader that has already switched" {
  stage = each("awaiting_writers", "measuring", "copying", "verifying")
  with_server(() => {
    agent = begin_migration()
    agent.work_until("switching_readers")
    expect report("reader", 1, "cents", "total cents").status() == 200
    expect agent.confirm("mismatch", 5, 9).status() == 204
    restart()
    _ = agent.steer("resume")
    agent.work_until(stage)

    expect steer("cancel").text_at("skipped.0.reason") == "readers_switched"
    expect report("writer", 1, "total", "total").text_at("error") == "unsafe_usage"
    expect report("writer", 2, "total", "total cents").status() == 200
    agent.work_until("switching_readers")
  })
}

test "a new column that vanishes isn't added again, empty, under a reader that has switched" {
  with_server(() => {
    agent = begin_migration()
    agent.work_until("switching_readers")
    expect report("reader", 1, "cents", "total cents").status() == 200
    for _ in 0..2 {
      _ = agent.steer("resume")
      expect agent.next_action("total") == "wait"
    }

    expect agent.blockers() == ["reader reads_only_new"]
    expect report("writer", 1, "total", "total").text_at("error") == "unsafe_usage"

    expect report("reader", 2, "total", "total cents").status() == 200
    expect agent.next_action("total") == "wait" and stage_of() == "adding"
    expect report("writer", 1, "total", "total").status() == 200
    expect steer("cancel").text_at("skipped.0.reason") == "readers_switched"
    _ = agent.steer("resume")
    expect agent.next_action("total") == "add_column"
  })
}

test "a new column that vanishes along with the old one is copied again before any drop" {
  with_server(() => {
    agent = begin_migration()
    agent.work_until("switching_readers")
    expect agent.next_action("") == "wait"

    // The table comes back from a backup, whose new column was still empty.
    for _ in 0..2 { _ = agent.steer("resume") }
    expect instructed().0 == "total"
    for then in ["wait", "measure"] { expect agent.next_action() == then }
  })
}

test "a migration doesn't get under way beside an instance that already relies on the new column" {
  (reads, writes, reason) =
    each(("cents", "total cents", "reads_only_new"), ("", "cents", "writes_only_new"))
  (present, first_order) = each(("total", "add_column"), ("total cents", "wait"))
  with_server(() => {
    agent = begin_migration()
    expect report("early", 1, reads, writes).status() == 200
    for _ in 0..2 {
      expect agent.next_action(present) == "wait"
      _ = agent.steer("resume")
    }

    expect stage_of() == "pending" and agent.blockers() == ["early {reason}"]
    retire("early")
    expect agent.next_action(present) == first_order and stage_of() != "pending"
  })
}

test "resuming after a clashing column was moved away doesn't approve the next one by that name" {
  with_server(() => {
    agent = begin_migration()
    _ = (agent.heartbeat(), agent.steer("resume"))
    expect agent.next_action("total", load: 99) == "wait"

    for _ in 0..3 { expect agent.next_action() == "wait" }
    expect agent.status().text_at("hold") == "new_column_exists"
  })
}

test "engineers see exactly who blocks each step" {
  with_server(() => {
    (agent, _) = (begin_migration(), add_tenant("globex"))
    _ = report("reader", 1, "total", "id")
    _ = report("writer", 1, "", "total")
    _ = report("bystander", 1, "id", "id")
    _ = report("elsewhere", 1, "total", "total", tenant: "globex")
    agent.work_until("awaiting_writers")
    expect agent.blockers() == ["writer writes_only_old"]
    expect agent.status().text_at("blockers.0.owner") == "app:shop"
    expect agent.status().text_at("waiting_for") == "instances"

    _ = report("writer", 2, "", "total cents")
    agent.work_until("switching_readers")
    expect agent.blockers() == ["reader still_reads_old"]

    retire("reader")
    agent.work_until("releasing_writers")
    expect agent.blockers() == ["writer still_writes_old"]
    expect engineer().get("/instances/reader").text_at("retired.by") == "app:shop"
    expect engineer().get("/instances/writer").json_at("tenants") == `["acme"]`
  })
}

test "a refused report doesn't hide the one before it" {
  with_server(() => {
    agent = begin_migration()
    agent.work_until("switching_readers")
    _ = report("web-1", 1, "total", "total cents")

    // Another migration refuses the report in which it stops reading the old column.
    _ = (agent.on("other").define_and_start("a", "b"), agent.heartbeat("total cents a"))
    expect report("web-1", 2, "cents b", "total cents").json_at("refused_by") == `["other"]`
    _ = agent.heartbeat("total cents a")
    expect agent.blockers() == ["web-1 still_reads_old"]
    expect agent.status().json_at("blockers.0.was_refused") == "true"
    expect agent.status().text_at("stage") == "switching_readers"
  })
}

test "engineers see a copy's progress, and what else it's waiting for" {
  with_server(() => {
    agent = begin_migration()
    agent.work_until("copying")
    _ = agent.confirm("copied", 1, 40)
    expect agent.status().int_at("progress.copied_percent") == 40
    expect agent.status().json_at("progress.gaps") == `[{"first":41,"last":100}]`
    expect agent.status().text_at("waiting_for") == "agent"

    _ = agent.heartbeat(load: 99)
    expect agent.status().text_at("waiting_for") == "lower_load"

    agent.work_until("verifying")
    _ = agent.confirm("mismatch", 5, 9)
    expect agent.status().text_at("waiting_for") == "engineer"
    expect agent.status().json_at("hold") == `{"mismatch":{"first":5,"last":9}}`
  })
}

test "tenants are counted and listed by stage, a page at a time" {
  with_server(() => {
    begin_migration().work_until("copying")
    _ = (add_tenant("globex"), add_tenant("initech"), steer("start"))
    expect engineer().get("/migrations/to-cents").json_at("stages") == `{"pending":2,"copying":1}`
    expect engineer().get("/migrations").text_at("items.0.migration") == "to-cents"
    expect engineer().get("/migrations/to-cents/tenants").int_at("items.size") == 3
    expect engineer().get("/tenants").int_at("items.size") == 3
    expect engineer().get("/tenants/acme").int_at("last_heartbeat.load") == 10
    expect engineer().get("/tenants/acme/migrations").text_at("items.0.stage") == "copying"

    path = "/migrations/to-cents/tenants?stage=pending&limit=1"
    first = engineer().get(path)
    expect first.text_at("items.0.tenant") == "globex"
    expect engineer().get("{path}&from={first.text_at("next")}").text_at("items.0.tenant")
      == "initech"
  })
}

test "when a report races a drop, exactly one of them goes ahead" {
  with_server(() => {
    agent = begin_migration()
    agent.work_until("releasing_writers")
    went_ahead = simulate(only: [], () => tasks.map_index(2, i => {
      if i == 0 { return agent.next_action() == "drop_column" }
      report("web-1", 1, "cents", "total cents").status() == 200
    }))

    expect went_ahead[0] != went_ahead[1]
  })
}

test "whatever fails, an accepted report blocks the drop, and an ordered drop refuses the report" {
  with_server(() => {
    agent = begin_migration()
    agent.work_until("releasing_writers")
    replies = simulate(() => tasks.map_index(2, i => {
      if i == 0 { agent.heartbeat() } else { report("web-1", 1, "cents", "total cents") }
    }))

    restart_after_power_loss()
    if replies[0].end is :status(200) and replies[0].contains("drop_column") {
      expect report("web-2", 1, "cents", "total cents").status() == 409
    }

    if replies[1].end is :status(200) { expect agent.next_action() == "wait" }
  })
}

test "whatever fails, batches that were acknowledged side by side are all kept" {
  with_server(() => {
    agent = begin_migration()
    agent.work_until("copying")
    replies =
      simulate(() => tasks.map_index(3, i => agent.confirm("copied", 30 * i + 1, 30 * i + 30)))
    restart_after_power_loss()
    for i, reply in replies {
      if reply.end is :status(204) { continue }
      expect agent.confirm("copied", 30 * i + 1, 30 * i + 30).status() == 204
    }

    expect agent.status().json_at("progress.gaps") == `[{"first":91,"last":100}]`
  })
}

test "whatever fails, a retirement is acknowledged only when it's complete, and a repeat completes it" {
  set_time_limit(5m)
  with_server(() => {
    for i in 0..51 {
      _ = engineer().put("/tenants/t{i}", `{}`)
      _ = report("web-1", 1, "total", "total", tenant: "t{i}")
    }

    callers = [with_key(shop(), "k"), engineer()]
    replies =
      simulate(() => tasks.map_index(2, i => callers[i].post("/instances/web-1/retire", "")))
    restart_after_power_loss()
    if not replies.any(reply => reply.end is :status(204)) {
      expect callers[0].post("/instances/web-1/retire", "").status() == 204
    }

    expect engineer().get("/instances/web-1").json_at("tenants") == "[]"
    expect report("web-1", 2, "total", "total", tenant: "t0").text_at("error") == "retired"
  })
}

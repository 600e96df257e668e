// A migration on its way to `done`, and what each step waits for.
import tasks
import server/scenarios
import ./agent { TestAgent, begin_migration }
import ./requests {
  engineer, instructions_for, report, restart_after_power_loss, retire, stage_of, with_key,
  with_server,
}

with scenarios

test "a column is replaced, with each step waiting for the instance" {
  with_server(() => {
    agent = begin_migration()
    _ = report("web-1", 1, "id Total", "TOTAL")
    expect agent.heartbeat("total").json_at("orders.0.plan")
      == `{"table":"orders","old_column":"total","new_column":"cents","column_type":"bigint"}`

    for _ in 0..3 { expect agent.next_action() == "wait" }
    expect instructions_for("acme").json_at("instructions.0.writes")
      == `["orders.total","orders.cents"]`

    _ = report("web-1", 2, "total", "total cents")
    expect agent.next_action() == "measure"
    _ = (
      agent.confirm("measured", 1, 100),
      agent.confirm("copied", 1, 40),
      agent.confirm("copied", 42, 100),
    )
    order = agent.heartbeat()
    expect order.text_at("orders.0.action") == "copy"
      and order.int_at("orders.0.max_rows") == 10_000
    expect order.json_at("orders.0.range") == `{"first":41,"last":41}`

    _ = agent.confirm("copied", 41, 41)
    expect agent.next_action() == "verify"
    expect report("web-1", 2, "total", "total cents").json_at("instructions.0.reads")
      == `["orders.total"]`

    _ = agent.confirm("verified", 1, 100)
    for _ in 0..3 { expect agent.next_action() == "wait" }
    expect report("web-1", 3, "cents", "total cents").json_at("instructions.0")
      == `{"migration":"to-cents","stage":"switching_readers","reads":["orders.cents"],"writes":["orders.total","orders.cents"]}`

    for _ in 0..3 { expect agent.next_action() == "wait" }
    expect report("web-1", 4, "cents", "cents").json_at("instructions.0.writes")
      == `["orders.cents"]`
    expect agent.next_action() == "drop_column"
    expect agent.next_action("cents") == "wait" and stage_of() == "done"
  })
}

test "a migration doesn't get under way beside an instance that already relies on the new column" {
  (reads, writes, reason) =
    each(("cents", "total cents", "reads_only_new"), ("", "cents", "writes_only_new"))
  (present, first_order) = each(("total", "add_column"), ("total cents", "wait"))
  with_server(() => {
    agent = begin_migration()
    expect report("early", 1, reads, writes).status() == 200
    for _ in 0..2 {
      expect agent.next_action(present) == "wait"
      _ = agent.steer("resume")
    }

    expect stage_of() == "pending" and agent.blockers() == ["early {reason}"]
    retire("early")
    expect agent.next_action(present) == first_order and stage_of() != "pending"
  })
}

test "an old writer that comes and goes between two heartbeats still restarts the copy" {
  with_server(() => {
    agent = begin_migration()
    agent.work_until("verifying")
    expect report("web-1", 1, "total", "total").status() == 200
    retire("web-1")
    expect agent.confirm("verified", 1, 100).text_at("error") == "stale_order"
    expect agent.next_action() == "measure" and agent.heartbeat().int_at("orders.0.round") == 2
  })
}

test "orders wait while the load is over the tenant's limit" {
  with_server(() => {
    agent = begin_migration()
    agent.work_until("copying")
    expect agent.next_action(load: 81) == "wait" and agent.next_action(load: 80) == "copy"
    _ = engineer().put("/tenants/acme", `{"max_load":95,"batch_rows":5}`)
    expect agent.heartbeat(load: 95).int_at("orders.0.max_rows") == 5
  })
}

test "a table is empty only if its agent says so" {
  with_server(() => {
    agent = begin_migration()
    agent.work_until("measuring")
    expect agent.send_outcome(`{"round":1,"outcome":"measured"}`).text_at("error") == "bad_range"
    expect agent.confirm("measured", 1, 0).status() == 400
    expect agent.send_outcome(`{"round":1,"outcome":"found_empty"}`).status() == 204
    for _ in 0..2 { expect agent.next_action() == "wait" }
    expect stage_of() == "switching_readers"
  })
}

test "whatever fails, batches that were acknowledged side by side are all kept" {
  with_server(() => {
    agent = begin_migration()
    agent.work_until("copying")
    replies =
      simulate(() => tasks.map_index(3, i => agent.confirm("copied", 30 * i + 1, 30 * i + 30)))
    restart_after_power_loss()
    for i, reply in replies {
      if reply.end is :status(204) { continue }
      expect agent.confirm("copied", 30 * i + 1, 30 * i + 30).status() == 204
    }

    expect agent.status().json_at("progress.gaps") == `[{"first":91,"last":100}]`
  })
}

test "an instance that turns up after the drop was ordered is refused, and the order is withheld" {
  with_server(() => {
    agent = begin_migration()
    agent.work_until("releasing_writers")
    repeater = TestAgent { ..agent, client: with_key(agent.client, "k") }
    expect repeater.next_action() == "drop_column"

    refusal = report("web-1", 1, "total", "")
    expect refusal.status() == 409 and refusal.json_at("refused_by") == `["to-cents"]`
    expect agent.next_action() == "wait" and not repeater.heartbeat().contains("drop_column")
    expect report("web-1", 2, "cents", "").status() == 200
    expect agent.next_action() == "drop_column"
  })
}

test "when a report races a drop, exactly one of them goes ahead" {
  with_server(() => {
    agent = begin_migration()
    agent.work_until("releasing_writers")
    went_ahead = simulate(only: [], () => tasks.map_index(2, i => {
      if i == 0 { return agent.next_action() == "drop_column" }
      report("web-1", 1, "cents", "total cents").status() == 200
    }))

    expect went_ahead[0] != went_ahead[1]
  })
}

test "whatever fails, an accepted report blocks the drop, and an ordered drop refuses the report" {
  with_server(() => {
    agent = begin_migration()
    agent.work_until("releasing_writers")
    replies = simulate(() => tasks.map_index(2, i => {
      if i == 0 { agent.heartbeat() } else { report("web-1", 1, "cents", "total cents") }
    }))

    restart_after_power_loss()
    if replies[0].end is :status(200) and replies[0].contains("drop_column") {
      expect report("web-2", 1, "cents", "total cents").status() == 409
    }

    if replies[1].end is :status(200) { expect agent.next_action() == "wait" }
  })
}

// These tests run the real server on a simulated network, disk and clock.
import json
import tasks
import server/scenarios { count_writes_containing, Reply, anonymous, wait }
import ./stage { Stage }
import ./scenes/agent {
  Standing, TestAgent, add_tenant, begin_fleet, begin_migration, cancel_half_copied,
}
import ./scenes/requests {
  define, engineer, instructed, instructions_for, listed_user, overview, report, restart,
  restart_after_power_loss, retire, set_policy, shop, stage_of, steer, usage_json, with_key,
  with_server,
}

with scenarios

test "a tenant is registered once, and survives a crash" {
  with_server(() => {
    agent = add_tenant("acme")
    restart()
    expect engineer().put("/tenants/acme", `{"max_load":50}`).status() == 200
    expect engineer().put("/tenants/acme", `{"max_load":101}`).status() == 400
    expect agent.heartbeat().status() == 200
  })
}

test "a migration's plan is fixed, and names two columns" {
  with_server(() => {
    expect define("to-cents", "total", "cents").status() == 201
    expect define("to-cents", "total", "cents").status() == 200
    expect define("to-cents", "total", "pence").text_at("error") == "name_taken"
    expect define("other", "total", "TOTAL").text_at("error") == "same_column"
    expect define("other", "total", "a; drop").status() == 400
  })
}

test "a migration starts on chosen tenants, and then on the rest" {
  with_server(() => {
    _ = (add_tenant("acme"), add_tenant("globex"))
    expect steer("start").status() == 404
    _ = define("to-cents", "total", "cents")
    expect steer("start", `{}`).text_at("error") == "bad_selection"
    expect steer("start", `{"tenants":["acme"],"all":true}`).text_at("error") == "bad_selection"
    expect steer("start", `{"tenants":["acme","nobody"]}`).text_at("error") == "unknown_tenant"
    expect steer("start", `{"tenants":["acme","acme"]}`).body == `{"changed":["acme"],"skipped":[]}`
    expect steer("start").body
      == `{"changed":["globex"],"skipped":[{"tenant":"acme","reason":"already_started"}]}`
  })
}

test "two unfinished migrations never share a column" {
  (old_column, new_column) = each(("Total", "x"), ("cents", "x"), ("x", "total"), ("x", "cents"))
  with_server(() => {
    _ = begin_migration()
    _ = define("other", old_column, new_column)
    expect steer("start", migration: "other").text_at("skipped.0.reason")
      == "column_in_another_migration"
  })
}

test "a delayed report can't replace a newer one" {
  with_server(() => {
    _ = begin_migration()
    expect report("web-1", 2, "total", "total").text_at("instructions.0.reads.0") == "orders.total"
    expect report("web-1", 2, "total", "total").status() == 200
    expect report("web-1", 2, "", "").text_at("error") == "stale_revision"
    expect report("web-1", 1, "", "").text_at("error") == "stale_revision"
    expect report("web-1", 3, "", "").status() == 200
  })
}

test "a report has to name its tenant and its columns exactly" {
  with_server(() => {
    _ = add_tenant("acme")
    expect report("web-1", 1, "total", "", tenant: "Acme").status() == 404
    expect instructions_for("Acme").status() == 404
    expect report("web-1", 1, "*", "").status() == 400
    expect shop().put("/tenants/acme/instances/web-1", `{"revision":1,"reads":[]}`).status() == 400
  })
}

test "an instance belongs to its application, and retires for good" {
  with_server(() => {
    (agent, billing) = (add_tenant("acme"), listed_user("billing"))
    _ = report("web-1", 1, "total", "total")
    for client in [billing, agent.client] {
      expect client.put("/tenants/acme/instances/web-1", usage_json(2, "", "")).status() == 403
      expect client.post("/instances/web-1/retire", "").status() == 403
    }

    expect engineer().post("/instances/web-1/retire", "").status() == 204
    retire("web-1")
    expect report("web-1", 2, "total", "total").text_at("error") == "retired"
  })
}

test "a column is replaced, with each step waiting for the instance" {
  with_server(() => {
    agent = begin_migration()
    _ = report("web-1", 1, "id Total", "TOTAL")
    expect agent.heartbeat("total").json_at("orders.0.plan")
      == `{"table":"orders","old_column":"total","new_column":"cents","column_type":"bigint"}`

    for _ in 0..3 { expect agent.next_action() == "wait" }
    expect instructions_for("acme").json_at("instructions.0.writes")
      == `["orders.total","orders.cents"]`

    _ = report("web-1", 2, "total", "total cents")
    expect agent.next_action() == "measure"
    _ = (
      agent.confirm("measured", 1, 100),
      agent.confirm("copied", 1, 40),
      agent.confirm("copied", 42, 100),
    )
    order = agent.heartbeat()
    expect order.text_at("orders.0.action") == "copy"
      and order.int_at("orders.0.max_rows") == 10_000
    expect order.json_at("orders.0.range") == `{"first":41,"last":41}`

    _ = agent.confirm("copied", 41, 41)
    expect agent.next_action() == "verify"
    expect report("web-1", 2, "total", "total cents").json_at("instructions.0.reads")
      == `["orders.total"]`

    _ = agent.confirm("verified", 1, 100)
    for _ in 0..3 { expect agent.next_action() == "wait" }
    expect report("web-1", 3, "cents", "total cents").json_at("instructions.0")
      == `{"migration":"to-cents","stage":"switching_readers","reads":["orders.cents"],"writes":["orders.total","orders.cents"]}`

    for _ in 0..3 { expect agent.next_action() == "wait" }
    expect report("web-1", 4, "cents", "cents").json_at("instructions.0.writes")
      == `["orders.cents"]`
    expect agent.next_action() == "drop_column"
    expect agent.next_action("cents") == "wait" and stage_of() == "done"
  })
}

test "a silent instance blocks the drop until it's retired, and only on its own tenants" {
  with_server(() => {
    (acme, globex, initech) = (begin_migration(), add_tenant("globex"), add_tenant("initech"))
    _ = steer("start")
    for agent in [acme, globex, initech] { agent.work_until("releasing_writers") }
    for tenant in ["acme", "globex"] { _ = report("cron-1", 1, "", "total cents", tenant) }

    wait(24h * 30)
    expect [acme, globex, initech].map(agent => agent.next_action())
      == ["wait", "wait", "drop_column"]
    retire("cron-1")
    expect [acme, globex].all(agent => agent.next_action() == "drop_column")
  })
}

test "an instance that turns up after the drop was ordered is refused, and the order is withheld" {
  with_server(() => {
    agent = begin_migration()
    agent.work_until("releasing_writers")
    repeater = TestAgent { ..agent, client: with_key(agent.client, "k") }
    expect repeater.next_action() == "drop_column"

    refusal = report("web-1", 1, "total", "")
    expect refusal.status() == 409 and refusal.json_at("refused_by") == `["to-cents"]`
    expect agent.next_action() == "wait" and not repeater.heartbeat().contains("drop_column")
    expect report("web-1", 2, "cents", "").status() == 200
    expect agent.next_action() == "drop_column"
  })
}

test "a dropped column can't be used until the database has one by that name again" {
  with_server(() => {
    agent = begin_migration()
    agent.work_until("done")
    expect report("web-1", 1, "cents", "total cents").text_at("error") == "unsafe_usage"

    _ = agent.on("back").define_and_start("cents", "total")
    expect agent.next_action("cents") == "add_column"
    _ = agent.heartbeat("total cents")
    expect report("web-1", 1, "cents", "total cents").status() == 200
  })
}

test "a delayed heartbeat doesn't bring a dropped column back into use" {
  has_way_back = each(false, true)
  with_server(() => {
    agent = begin_migration()
    agent.work_until("done")
    if has_way_back { _ = agent.on("back").define_and_start("cents", "total") }

    for revision in 1..=3 {
      expect agent.next_action("total cents") == "wait"
      restart()
      expect report("web-1", revision, "total", "total").json_at("refused_by") == `["to-cents"]`
    }

    _ = (steer("cancel", migration: "back"), define("again", "total", "pence"))
    expect steer("start", migration: "again").text_at("skipped.0.reason") == "old_column_dropped"
  })
}

test "an engineer frees a dropped name, on a tenant whose database lists it again" {
  with_server(() => {
    (acme, globex) = (begin_migration(), add_tenant("globex"))
    _ = steer("start")
    expect steer("free-name").text_at("skipped.0.reason") == "name_not_barred"
    for agent in [acme, globex] { agent.work_until("done") }

    _ = acme.heartbeat("total cents")
    expect steer("free-name").body
      == `{"changed":["acme"],"skipped":[{"tenant":"globex","reason":"column_not_listed"}]}`
    expect report("web-1", 1, "total", "total").status() == 200
    expect report("web-1", 1, "total", "total", tenant: "globex").status() == 409

    _ = define("again", "total", "pence")
    expect steer("start", migration: "again").json_at("changed") == `["acme"]`
  })
}

test "a later migration supersedes the instruction of a finished one" {
  (ending, from, to) =
    each(("canceled", "total", "cents"), ("done", "cents", "total"), ("done", "cents", "pence"))
  name = each("a-sorts-first", "z-sorts-last")
  with_server(() => {
    first = begin_migration()
    if ending == "done" { first.work_until("done") } else { _ = steer("cancel") }
    second = first.on(name)
    _ = second.define_and_start(from, to)
    for step, stage in ["pending", "adding", "copying", "switching_readers", "dropping", "done"] {
      second.work_until(stage, from, to)
      (reads, writes) = instructed()
      expect reads == if step < 3 { from } else { to }
      expect report("web-{stage}", 1, reads, writes).status() == 200
      retire("web-{stage}")
    }

    expect instructions_for("acme")
      .contains("\"stage\":\"{ending}\",\"reads\":[],\"writes\":[],\"superseded_by\":\"{name}\"")
  })
}

test "a finished migration's instruction stands if a later one only reuses the name that it dropped" {
  with_server(() => {
    first = begin_migration()
    first.work_until("done")
    _ = first.on("rename").define_and_start("sum", "total")
    first.on("rename").work_until("done", "cents sum", "cents total")
    expect instructed() == ("cents total", "cents total")
    expect report("web-1", 1, "cents total", "cents total").status() == 200
  })
}

test "a customer whose database never had the old column isn't told to use it" {
  present = each("cents", "pence")
  with_server(() => {
    agent = add_tenant("acme")
    _ = (agent.heartbeat(present), define("to-cents", "total", "cents"), steer("start"))
    expect instructed() == ("", "")
    _ = agent.heartbeat(present)
    expect instructed() == ("", "") and agent.status().text_at("hold") == "old_column_missing"
    _ = steer("cancel")
    expect report("web-1", 1, present, present).body == `{"instructions":[]}`

    _ = agent.heartbeat("total")
    expect instructed() == ("total", "total")
  })
}

// Finishes the migration, and then restores a backup from before it.
fn restore_after_done() -> TestAgent {
  agent = begin_migration()
  agent.work_until("done")
  expect agent.next_action("total") == "wait"
  agent
}

test "a restored customer isn't sent to the column that it lost, and engineers see why" {
  with_server(() => {
    agent = restore_after_done()
    expect instructions_for("acme").body == `{"instructions":[]}`
    shown = agent.status()
    expect shown.text_at("stage") == "done" and shown.text_at("drift") == "new_column_missing"
    expect shown.text_at("waiting_for") == "engineer" and not shown.contains(`"hold"`)
    for path in ["/tenants/acme/migrations", "/migrations/to-cents/tenants?stage=done"] {
      expect engineer().get(path).json_at("items.0") == shown.body
    }

    expect report("web-1", 1, "total", "total").status() == 409
    expect report("web-2", 1, "cents", "cents").status() == 200

    _ = agent.heartbeat("cents")
    expect instructed() == ("cents", "cents")
    expect not agent.status().contains("drift") and not agent.status().contains("waiting_for")
  })
}

// Returns the status's `drift`, or "none". Just one that has drift waits for an engineer.
fn TestAgent.drift(self) -> Text {
  shown = json.parse(@status().body)
  drift = shown.at("drift").opt_text()
  expect shown.at("waiting_for").opt_text() == drift.map(_ => "engineer")
  drift else "none"
}

test "a dropped column that comes back is shown, and changes nothing else" {
  with_server(() => {
    agent = begin_migration()
    agent.work_until("done")
    expect agent.next_action("total cents") == "wait" and agent.drift() == "old_column_present"
    expect stage_of() == "done" and agent.holds().is_empty() and instructed() == ("cents", "cents")
    expect report("web-1", 1, "total", "total").status() == 409
    expect report("web-2", 1, "cents", "cents").status() == 200

    for (present, drift) in [
      ("cents", "none"),
      ("total", "new_column_missing"),
      ("total cents", "old_column_present"),
    ] {
      _ = agent.heartbeat(present)
      expect agent.drift() == drift
    }

    expect agent.steer("free-name") == "changed" and agent.drift() == "none"
  })
}

test "a dropped column that another migration is adding again isn't drift" {
  with_server(() => {
    agent = begin_migration()
    agent.work_until("done")
    _ = (
      agent.on("back").define_and_start("cents", "total"),
      agent.heartbeat("cents"),
      agent.on("back").steer("pause"),
    )
    expect agent.next_action("total cents") == "wait" and agent.drift() == "none"
    expect agent.on("back").steer("cancel") == "changed" and agent.drift() == "old_column_present"
  })
}

test "a canceled migration doesn't hide a restore from before the one that's done" {
  with_server(() => {
    agent = begin_migration()
    agent.work_until("done")
    onward = agent.on("on")
    _ = onward.define_and_start("cents", "amount")
    onward.work_until("awaiting_writers", "cents", "amount")
    expect onward.steer("cancel") == "changed" and agent.drift() == "none"

    _ = agent.heartbeat("total")
    expect agent.drift() == "new_column_missing" and onward.drift() == "none"
    expect instructions_for("acme").body == `{"instructions":[]}`

    expect agent.steer("free-name") == "changed"
      and agent.on("again").define_and_start("total", "cents") == "changed"
    expect agent.next_action("total") == "add_column" and agent.drift() == "none"
  })
}

test "of two migrations that are done, only the later shows a restore from before both" {
  with_server(() => {
    agent = begin_migration()
    agent.work_until("done")
    onward = agent.on("on")
    _ = onward.define_and_start("cents", "amount")
    onward.work_until("done", "cents", "amount")
    _ = agent.heartbeat("total")
    expect agent.drift() == "none" and onward.drift() == "new_column_missing"
  })
}

test "a migration that isn't done has no drift, even without its new column" {
  stage = each("pending", "adding", "copying", "dropping", "canceled")
  with_server(() => {
    agent = if stage == "canceled" { cancel_half_copied() } else { begin_migration() }
    agent.work_until(stage)
    _ = agent.heartbeat("total")
    expect not agent.status().contains("drift")
  })
}

test "a column that a later migration replaced isn't taken to be lost" {
  with_server(() => {
    first = begin_migration()
    first.work_until("done")
    _ = first.on("on").define_and_start("cents", "amount")
    first.on("on").work_until("done", "cents", "amount")
    expect not engineer().get("/tenants/acme/migrations").contains("drift")
    expect instructions_for("acme").text_at("instructions.1.superseded_by") == "on"
  })
}

test "a restored customer is migrated again without being sent to the empty column" {
  with_server(() => {
    agent = restore_after_done()
    again = agent.on("again")
    expect agent.steer("free-name") == "changed"
      and report("web-1", 1, "total", "total").status() == 200
    expect again.define_and_start("total", "cents") == "changed"
    expect again.next_action("total") == "add_column" and again.steer("pause") == "changed"
    for present in ["total", "total cents"] {
      _ = again.heartbeat(present)
      told = instructions_for("acme")
      expect told.json_at("instructions.0")
        == `{"migration":"again","stage":"adding","reads":["orders.total"],"writes":["orders.total"]}`
      expect told.json_at("instructions.1")
        == `{"migration":"to-cents","stage":"done","reads":[],"writes":[],"superseded_by":"again"}`
      expect not agent.status().contains("drift")
    }

    retire("web-1")
    _ = again.steer("resume")
    again.work_until("done")
    expect instructed() == ("cents", "cents")
  })
}

test "a canceled migration doesn't send instances to a column that a later one adds, or bars" {
  with_server(() => {
    agent = add_tenant("acme")
    _ = (agent.on("on").define_and_start("cents", "amount"), agent.on("on").steer("cancel"))
    _ = agent.define_and_start("total", "cents")
    expect agent.next_action("total") == "add_column"
    expect agent.next_action("total cents", load: 99) == "wait"
    expect instructed() == ("total", "total")
    expect agent.steer("cancel") == "changed" and instructed() == ("total", "total")
  })
}

test "a customer that's restored from before two migrations goes through each again" {
  with_server(() => {
    agent = begin_migration()
    agent.work_until("done")
    _ = agent.on("on").define_and_start("cents", "amount")
    agent.on("on").work_until("done", "cents", "amount")
    _ = agent.heartbeat("total")

    expect agent.steer("free-name") == "changed"
    for (migration, from, to) in [("again", "total", "cents"), ("on-again", "cents", "amount")] {
      expect agent.on(migration).define_and_start(from, to) == "changed"
      agent.on(migration).work_until("done", from, to)
      expect instructed() == (to, to)
    }

    expect not engineer().get("/tenants/acme/migrations").contains("drift")
  })
}

type Letter = a | b | c | d
type Cancelable = pending | adding | awaiting_writers | verifying

// The live column is replaced with another, or a migration from it is canceled in some stage.
type Attempt = finished(Letter) | canceled(Cancelable)
type Attempts = List<Attempt> where it.size <= 8

data Replaced { agent: TestAgent, from: Text, to: Text }

// Begins with column "a", and returns just the migrations that are done.
fn attempt_in_turn(agent: TestAgent, attempts: [Attempt]) -> List<Replaced> {
  var history = List<Replaced>(), from = "a"
  for i, attempt in attempts {
    (to, stage) = match attempt {
      :finished(column) => (Text(column.name), "done")
      :canceled(reached) => ("unwanted{i}", reached.name)
    }

    if to == from { continue }
    step = Replaced { agent: agent.on("m{i}"), from, to }
    expect step.agent.define_and_start(from, to) == "changed"
    step.agent.work_until(stage, from, to)
    if attempt is :canceled(_) {
      expect step.agent.steer("cancel") == "changed"
    } else {
      history.push(step)
      from = to
    }
  }

  history
}

// This is a plain model of drift, for the migration at this place in the history. It knows
// nothing of those that were canceled.
fn expected_drift(history: [Replaced], at: Int, listed: [Text]) -> Text {
  (step, later) = (history[at], history[at + 1..])
  if not listed.has(step.to) {
    return if later.is_empty() { "new_column_missing" } else { "none" }
  }

  is_name_reused = later.any(other => other.to == step.from)
  if listed.has(step.from) and not is_name_reused { "old_column_present" } else { "none" }
}

test "whatever a database lists after any migrations, drift is what a plain model says" (
  attempts: Attempts,
) {
  set_time_limit(5m)
  with_server(() => {
    agent = add_tenant("acme")
    history = attempt_in_turn(agent, attempts)
    for bits in 0..16 {
      listed = Letter.all.filter(letter => (bits >> Int(letter)) % 2 == 1).map(it => Text(it.name))
      expect agent.next_action(listed.join(" ")) == "wait"
      told = instructions_for("acme")
      for at, step in history {
        drift = expected_drift(history, at, listed)
        expect step.agent.drift() == drift
        expect told.body.contains("\"migration\":\"{step.agent.migration}\"")
          == (drift != "new_column_missing")
      }
    }
  })
}

test "engineers are shown a restore from before or during any migration, if no name was reused" {
  columns: List<Letter> = each([:b], [:b, :c], [:b, :c, :d])
  cancels = List.filled(each(0, 1, 3), Attempt.canceled(:awaiting_writers))
  with_server(() => {
    agent = add_tenant("acme")
    history =
      attempt_in_turn(agent, columns.flat_map(column => [Attempt.finished(column)] + cancels))
    for step in history {
      for backup in [step.from, "{step.from} {step.to}"] {
        _ = agent.heartbeat(backup)
        expect history.any(other => other.agent.drift() != "none")
      }
    }
  })
}

test "an old writer that comes and goes between two heartbeats still restarts the copy" {
  with_server(() => {
    agent = begin_migration()
    agent.work_until("verifying")
    expect report("web-1", 1, "total", "total").status() == 200
    retire("web-1")
    expect agent.confirm("verified", 1, 100).text_at("error") == "stale_order"
    expect agent.next_action() == "measure" and agent.heartbeat().int_at("orders.0.round") == 2
  })
}

test "orders wait while the load is over the tenant's limit" {
  with_server(() => {
    agent = begin_migration()
    agent.work_until("copying")
    expect agent.next_action(load: 81) == "wait" and agent.next_action(load: 80) == "copy"
    _ = engineer().put("/tenants/acme", `{"max_load":95,"batch_rows":5}`)
    expect agent.heartbeat(load: 95).int_at("orders.0.max_rows") == 5
  })
}

test "a table is empty only if its agent says so" {
  with_server(() => {
    agent = begin_migration()
    agent.work_until("measuring")
    expect agent.send_outcome(`{"round":1,"outcome":"measured"}`).text_at("error") == "bad_range"
    expect agent.confirm("measured", 1, 0).status() == 400
    expect agent.send_outcome(`{"round":1,"outcome":"found_empty"}`).status() == 204
    for _ in 0..2 { expect agent.next_action() == "wait" }
    expect stage_of() == "switching_readers"
  })
}

test "resuming everyone ends a pause, but a mismatch has to be resumed by name" {
  with_server(() => {
    (acme, globex) = (begin_migration(), add_tenant("globex"))
    _ = steer("start")
    for agent in [acme, globex] { agent.work_until("verifying") }
    expect acme.confirm("mismatch", 5, 9).status() == 204
    expect steer("pause").json_at("changed") == `["acme","globex"]`
    expect globex.next_action() == "wait"

    expect steer("resume").json_at("changed") == `["acme","globex"]`
    expect steer("resume").json_at("skipped")
      == `[{"tenant":"acme","reason":"held_by_fault"},{"tenant":"globex","reason":"not_held"}]`
    expect acme.next_action() == "wait" and globex.next_action() == "verify"
    _ = acme.steer("resume")
    expect acme.next_action() == "measure"
  })
}

test "a later fault doesn't hide a mismatch that still has to be repaired" {
  is_another_mismatch = each(false, true)
  with_server(() => {
    agent = begin_migration()
    agent.work_until("releasing_writers")
    _ = agent.confirm("mismatch", 5, 9)
    _ = if is_another_mismatch {
      agent.confirm("mismatch", 50, 59)
    } else {
      agent.heartbeat("cents")
    }

    restart()
    expect agent.status().json_at("hold") == `{"mismatch":{"first":5,"last":9}}`
    for then in ["wait", "drop_column"] {
      _ = agent.steer("resume")
      expect agent.next_action() == then
    }
  })
}

test "ending a pause doesn't clear a fault that came during it" {
  stage = each("pending", "releasing_writers")
  selection = each(`{"tenants":["acme"]}`, `{"all":true}`)
  with_server(() => {
    agent = begin_migration()
    agent.work_until(stage)
    _ = steer("pause")
    _ = if stage == "pending" { agent.heartbeat() } else { agent.confirm("mismatch", 5, 9) }
    expect agent.status().int_at("later_holds.size") == 1
    _ = steer("resume", selection)
    for _ in 0..3 { expect agent.next_action() == "wait" }
    expect stage_of() == stage and agent.status().text_at("waiting_for") == "engineer"
  })
}

test "a migration can be canceled until readers are told to switch" {
  with_server(() => {
    (acme, globex) = (begin_migration(), add_tenant("globex"))
    _ = steer("start")
    acme.work_until("verifying")
    globex.work_until("switching_readers")
    expect steer("cancel").json_at("skipped") == `[{"tenant":"globex","reason":"readers_switched"}]`
    expect acme.next_action() == "wait" and stage_of("acme") == "canceled"

    _ = define("again", "total", "cents")
    expect steer("start", migration: "again").json_at("changed") == `["acme"]`
  })
}

test "a half-copied column can be used only beside the old one after a cancel" {
  with_server(() => {
    _ = cancel_half_copied()
    for _ in 0..2 {
      for refusal in [report("reader", 1, "cents", ""), report("writer", 1, "total", "cents")] {
        expect refusal.status() == 409 and refusal.text_at("error") == "unsafe_usage"
        expect refusal.json_at("refused_by") == `["to-cents"]`
      }

      expect report("writes-both", 1, "total", "total cents").status() == 200
      expect report("reads-both", 1, "total cents", "total").status() == 200
      restart()
    }
  })
}

test "no migration starts from a half-copied column until an engineer frees it" {
  with_server(() => {
    agent = cancel_half_copied()
    expect agent.on("on").define_and_start("cents", "amount") == "old_column_incomplete"

    _ = agent.heartbeat("total")
    expect agent.steer("free-name") == "column_not_listed"
    expect report("reader", 1, "cents", "").status() == 409

    _ = agent.heartbeat("total cents")
    expect agent.steer("free-name") == "changed"
    expect report("reader", 1, "cents", "").status() == 200
      and agent.on("on").steer("start") == "changed"
    expect agent.steer("free-name") == "name_not_barred"
  })
}

test "a migration that's canceled while pending bars nothing" {
  with_server(() => {
    agent = begin_migration()
    _ = agent.heartbeat("total cents")
    expect agent.status().text_at("hold") == "new_column_exists"
      and agent.steer("cancel") == "changed"
    expect report("reader", 1, "cents", "").status() == 200
    expect agent.on("on").define_and_start("cents", "amount") == "changed"
  })
}

test "a second attempt takes a half-copied column over, and ends its bar" {
  with_server(() => {
    agent = cancel_half_copied()
    again = agent.on("again")
    expect again.define_and_start("total", "cents") == "changed" and again.next_action() == "wait"
    expect again.status().text_at("hold") == "new_column_exists"
    expect again.steer("resume") == "changed"
    for stage in Stage.all.filter(stage => stage is not :adding | :canceled) {
      again.work_until(stage.name)
      (reads, writes) = instructed()
      expect report("web-1", Int(stage), reads, writes).status() == 200
    }

    expect instructed() == ("cents", "cents") and agent.steer("free-name") == "name_not_barred"
  })
}

test "canceling a second attempt too leaves the column barred" {
  (stage, refused_by) = each(
    ("pending", `["to-cents"]`),
    ("adding", `["again","to-cents"]`),
    ("awaiting_writers", `["again"]`),
  )

  with_server(() => {
    agent = cancel_half_copied()
    again = agent.on("again")
    _ = again.define_and_start("total", "cents")
    again.work_until(stage)
    expect again.steer("cancel") == "changed"
    expect report("reader", 1, "cents", "").json_at("refused_by") == refused_by
    expect agent.on("on").define_and_start("cents", "amount") == "old_column_incomplete"
  })
}

test "a canceled migration's bar outlasts its being superseded" {
  with_server(() => {
    agent = cancel_half_copied()
    other = agent.on("other")
    _ = other.define_and_start("total", "sum")
    other.work_until("done", "total cents", "sum cents")
    refusal = report("reader", 1, "cents", "")
    expect refusal.text_at("instructions.1.superseded_by") == "other"
    expect refusal.status() == 409 and refusal.json_at("refused_by") == `["to-cents"]`
  })
}

test "a name that was dropped, and then added by a canceled migration, is freed from each" {
  with_server(() => {
    agent = begin_migration()
    agent.work_until("done")
    _ = agent.on("back").define_and_start("cents", "total")
    expect agent.next_action("cents") == "add_column"
      and agent.on("back").steer("cancel") == "changed"
    _ = agent.heartbeat("total cents")

    expect agent.on("other").define_and_start("total", "sum") == "old_column_dropped"
    expect agent.steer("free-name") == "changed"
      and agent.on("other").steer("start") == "old_column_incomplete"
    expect agent.on("back").steer("free-name") == "changed"
      and agent.on("other").steer("start") == "changed"
  })
}

test "a mismatch doesn't strand a reader that has already switched" {
  stage = each("awaiting_writers", "measuring", "copying", "verifying")
  with_server(() => {
    agent = begin_migration()
    agent.work_until("switching_readers")
    expect report("reader", 1, "cents", "total cents").status() == 200
    expect agent.confirm("mismatch", 5, 9).status() == 204
    restart()
    _ = agent.steer("resume")
    agent.work_until(stage)

    expect steer("cancel").text_at("skipped.0.reason") == "readers_switched"
    expect report("writer", 1, "total", "total").text_at("error") == "unsafe_usage"
    expect report("writer", 2, "total", "total cents").status() == 200
    agent.work_until("switching_readers")
  })
}

test "a new column that vanishes isn't added again, empty, under a reader that has switched" {
  with_server(() => {
    agent = begin_migration()
    agent.work_until("switching_readers")
    expect report("reader", 1, "cents", "total cents").status() == 200
    for _ in 0..2 {
      _ = agent.steer("resume")
      expect agent.next_action("total") == "wait"
    }

    expect agent.blockers() == ["reader reads_only_new"]
    expect report("writer", 1, "total", "total").text_at("error") == "unsafe_usage"

    expect report("reader", 2, "total", "total cents").status() == 200
    expect agent.next_action("total") == "wait" and stage_of() == "adding"
    expect report("writer", 1, "total", "total").status() == 200
    expect steer("cancel").text_at("skipped.0.reason") == "readers_switched"
    _ = agent.steer("resume")
    expect agent.next_action("total") == "add_column"
  })
}

test "a new column that vanishes along with the old one is copied again before any drop" {
  with_server(() => {
    agent = begin_migration()
    agent.work_until("switching_readers")
    expect agent.next_action("") == "wait"

    // The table comes back from a backup, whose new column was still empty.
    for _ in 0..2 { _ = agent.steer("resume") }
    expect instructed().0 == "total"
    for then in ["wait", "measure"] { expect agent.next_action() == then }
  })
}

test "a migration doesn't get under way beside an instance that already relies on the new column" {
  (reads, writes, reason) =
    each(("cents", "total cents", "reads_only_new"), ("", "cents", "writes_only_new"))
  (present, first_order) = each(("total", "add_column"), ("total cents", "wait"))
  with_server(() => {
    agent = begin_migration()
    expect report("early", 1, reads, writes).status() == 200
    for _ in 0..2 {
      expect agent.next_action(present) == "wait"
      _ = agent.steer("resume")
    }

    expect stage_of() == "pending" and agent.blockers() == ["early {reason}"]
    retire("early")
    expect agent.next_action(present) == first_order and stage_of() != "pending"
  })
}

test "resuming after a clashing column was moved away doesn't approve the next one by that name" {
  with_server(() => {
    agent = begin_migration()
    _ = (agent.heartbeat(), agent.steer("resume"))
    expect agent.next_action("total", load: 99) == "wait"

    for _ in 0..3 { expect agent.next_action() == "wait" }
    expect agent.status().text_at("hold") == "new_column_exists"
  })
}

test "engineers see exactly who blocks each step" {
  with_server(() => {
    (agent, _) = (begin_migration(), add_tenant("globex"))
    _ = report("reader", 1, "total", "id")
    _ = report("writer", 1, "", "total")
    _ = report("bystander", 1, "id", "id")
    _ = report("elsewhere", 1, "total", "total", tenant: "globex")
    agent.work_until("awaiting_writers")
    expect agent.blockers() == ["writer writes_only_old"]
    expect agent.status().text_at("blockers.0.owner") == "app:shop"
    expect agent.status().text_at("waiting_for") == "instances"

    _ = report("writer", 2, "", "total cents")
    agent.work_until("switching_readers")
    expect agent.blockers() == ["reader still_reads_old"]

    retire("reader")
    agent.work_until("releasing_writers")
    expect agent.blockers() == ["writer still_writes_old"]
    expect engineer().get("/instances/reader").text_at("retired.by") == "app:shop"
    expect engineer().get("/instances/writer").json_at("tenants") == `["acme"]`
  })
}

test "a refused report doesn't hide the one before it" {
  with_server(() => {
    agent = begin_migration()
    agent.work_until("switching_readers")
    _ = report("web-1", 1, "total", "total cents")

    // Another migration refuses the report in which it stops reading the old column.
    _ = (agent.on("other").define_and_start("a", "b"), agent.heartbeat("total cents a"))
    expect report("web-1", 2, "cents b", "total cents").json_at("refused_by") == `["other"]`
    _ = agent.heartbeat("total cents a")
    expect agent.blockers() == ["web-1 still_reads_old"]
    expect agent.status().json_at("blockers.0.was_refused") == "true"
    expect agent.status().text_at("stage") == "switching_readers"
  })
}

test "engineers see a copy's progress, and what else it's waiting for" {
  with_server(() => {
    agent = begin_migration()
    agent.work_until("copying")
    _ = agent.confirm("copied", 1, 40)
    expect agent.status().int_at("progress.copied_percent") == 40
    expect agent.status().json_at("progress.gaps") == `[{"first":41,"last":100}]`
    expect agent.status().text_at("waiting_for") == "agent"

    _ = agent.heartbeat(load: 99)
    expect agent.status().text_at("waiting_for") == "lower_load"

    agent.work_until("verifying")
    _ = agent.confirm("mismatch", 5, 9)
    expect agent.status().text_at("waiting_for") == "engineer"
    expect agent.status().json_at("hold") == `{"mismatch":{"first":5,"last":9}}`
  })
}

test "tenants are counted and listed by stage, a page at a time" {
  with_server(() => {
    begin_migration().work_until("copying")
    _ = (add_tenant("globex"), add_tenant("initech"), steer("start"))
    expect engineer().get("/migrations/to-cents").json_at("stages") == `{"pending":2,"copying":1}`
    expect engineer().get("/migrations").text_at("items.0.migration") == "to-cents"
    expect engineer().get("/migrations/to-cents/tenants").int_at("items.size") == 3
    expect engineer().get("/tenants").int_at("items.size") == 3
    expect engineer().get("/tenants/acme").int_at("last_heartbeat.load") == 10
    expect engineer().get("/tenants/acme/migrations").text_at("items.0.stage") == "copying"

    path = "/migrations/to-cents/tenants?stage=pending&limit=1"
    first = engineer().get(path)
    expect first.text_at("items.0.tenant") == "globex"
    expect engineer().get("{path}&from={first.text_at("next")}").text_at("items.0.tenant")
      == "initech"
  })
}

test "when a report races a drop, exactly one of them goes ahead" {
  with_server(() => {
    agent = begin_migration()
    agent.work_until("releasing_writers")
    went_ahead = simulate(only: [], () => tasks.map_index(2, i => {
      if i == 0 { return agent.next_action() == "drop_column" }
      report("web-1", 1, "cents", "total cents").status() == 200
    }))

    expect went_ahead[0] != went_ahead[1]
  })
}

test "when a cancel races the order to add a column, the column is barred just if that was given" {
  with_server(() => {
    agent = begin_migration()
    answers = simulate(only: [], () => tasks.map_index(2, i => {
      if i == 0 { agent.next_action("total") } else { agent.steer("cancel") }
    }))

    expect answers[1] == "changed"
    expect report("reader", 1, "cents", "").status()
      == if answers[0] == "add_column" { 409 } else { 200 }
  })
}

test "whatever fails, an accepted report blocks the drop, and an ordered drop refuses the report" {
  with_server(() => {
    agent = begin_migration()
    agent.work_until("releasing_writers")
    replies = simulate(() => tasks.map_index(2, i => {
      if i == 0 { agent.heartbeat() } else { report("web-1", 1, "cents", "total cents") }
    }))

    restart_after_power_loss()
    if replies[0].end is :status(200) and replies[0].contains("drop_column") {
      expect report("web-2", 1, "cents", "total cents").status() == 409
    }

    if replies[1].end is :status(200) { expect agent.next_action() == "wait" }
  })
}

test "whatever fails, batches that were acknowledged side by side are all kept" {
  with_server(() => {
    agent = begin_migration()
    agent.work_until("copying")
    replies =
      simulate(() => tasks.map_index(3, i => agent.confirm("copied", 30 * i + 1, 30 * i + 30)))
    restart_after_power_loss()
    for i, reply in replies {
      if reply.end is :status(204) { continue }
      expect agent.confirm("copied", 30 * i + 1, 30 * i + 30).status() == 204
    }

    expect agent.status().json_at("progress.gaps") == `[{"first":91,"last":100}]`
  })
}

test "whatever fails, a retirement is acknowledged only when it's complete, and a repeat completes it" {
  set_time_limit(5m)
  with_server(() => {
    for i in 0..51 {
      _ = engineer().put("/tenants/t{i}", `{}`)
      _ = report("web-1", 1, "total", "total", tenant: "t{i}")
    }

    callers = [with_key(shop(), "k"), engineer()]
    replies =
      simulate(() => tasks.map_index(2, i => callers[i].post("/instances/web-1/retire", "")))
    restart_after_power_loss()
    if not replies.any(reply => reply.end is :status(204)) {
      expect callers[0].post("/instances/web-1/retire", "").status() == 204
    }

    expect engineer().get("/instances/web-1").json_at("tenants") == "[]"
    expect report("web-1", 2, "total", "total", tenant: "t0").text_at("error") == "retired"
  })
}

fn TestAgent.expect_no_recopy(self) {
  before = @status().body
  expect @steer("recopy") == "cannot_recopy" and @status().body == before
}

test "a recopy repeats just the mismatched rows, and then verifies the rest" {
  with_server(() => {
    (a, _, _) = begin_fleet()
    a.find_mismatches([(61, 70)])
    expect stage_of("a") == "awaiting_writers" and a.stalls_on() == "engineer"
    expect not a.status().contains("progress")
    restart()

    expect steer("recopy", `{"tenants":["a"]}`).body == `{"changed":["a"],"skipped":[]}`
    shown = a.status()
    expect shown.text_at("stage") == "copying" and shown.int_at("round") == 2
    expect not shown.contains(`"hold"`)
    expect shown.json_at("progress")
      == `{"range":{"first":1,"last":100},"copied_percent":90,"verified_percent":60,"gaps":[{"first":61,"last":70}]}`
    stale = a.confirm("copied", 61, 70, round: 1)
    expect stale.status() == 409 and stale.text_at("error") == "stale_order"

    expect a.next_batch() == "copy 61 to 70 in round 2"
    _ = a.confirm("copied", 61, 70, round: 2)
    expect a.next_batch() == "verify 61 to 100 in round 2"
    _ = a.confirm("verified", 61, 100, round: 2)
    expect a.next_action() == "wait" and stage_of("a") == "switching_readers"
  })
}

test "mismatched rows that had been verified are verified again, and a recopy can follow another" {
  with_server(() => {
    (a, _, _) = begin_fleet()
    a.find_mismatches([(21, 30)])
    expect a.steer("recopy") == "changed"
    expect a.status().int_at("progress.copied_percent") == 90
    expect a.status().int_at("progress.verified_percent") == 50
    expect a.next_batch() == "copy 21 to 30 in round 2"
    _ = a.confirm("copied", 21, 30, round: 2)
    expect a.next_batch() == "verify 21 to 30 in round 2"
    expect a.status().json_at("progress.gaps") == `[{"first":21,"last":30},{"first":61,"last":100}]`

    _ = (a.confirm("verified", 21, 30, round: 2), a.confirm("mismatch", 91, 100, round: 2))
    expect a.steer("recopy") == "changed" and a.next_batch() == "copy 91 to 100 in round 3"
    _ = a.confirm("copied", 91, 100, round: 3)
    expect a.next_batch() == "verify 61 to 100 in round 3"
  })
}

test "a resume still starts the whole copy over, and no recopy can follow it" {
  with_server(() => {
    (a, _, _) = begin_fleet()
    a.find_mismatches([(61, 70)])
    expect a.steer("resume") == "changed"
    a.expect_no_recopy()
    order = a.heartbeat()
    expect order.text_at("orders.0.action") == "measure" and order.int_at("orders.0.round") == 2
  })
}

test "a mismatch that came during a pause can be recopied once the pause has ended" {
  with_server(() => {
    (a, _, _) = begin_fleet()
    a.verify_most()
    _ = (a.steer("pause"), a.confirm("mismatch", 61, 70))
    a.expect_no_recopy()
    expect a.steer("resume") == "changed" and a.steer("recopy") == "changed"
    a.expect_no_recopy()
    expect a.next_batch() == "copy 61 to 70 in round 2"
  })
}

test "a mismatch that's recopied no longer counts toward a halt" {
  with_server(() => {
    (a, b, _) = begin_fleet(`{"halt_at_mismatches":1}`)
    b.work_until("copying")
    a.find_mismatches([(61, 70)])
    expect b.stalls_on() == "halt"
    expect steer("recopy", `{"tenants":["a","b"]}`).body
      == `{"changed":["a"],"skipped":[{"tenant":"b","reason":"cannot_recopy"}]}`
    expect not overview().contains("halted_by") and b.next_batch() == "copy 1 to 100 in round 1"
  })
}

test "a recopy gets no orders while another tenant's mismatch halts the migration" {
  with_server(() => {
    (a, b, _) = begin_fleet()
    for agent in [a, b] { agent.find_mismatches([(61, 70)]) }
    set_policy(`{"halt_at_mismatches":1}`)
    expect a.steer("recopy") == "changed" and a.stalls_on() == "halt"
    expect b.steer("cancel") == "changed" and a.next_batch() == "copy 61 to 70 in round 2"
    b.expect_no_recopy()
  })
}

test "there's no recopy outside the measured keys, after verifying, or before a start" {
  (first, last) = each((91, 110), (0, 10), (100, 101))
  with_server(() => {
    (a, b, _) = (add_tenant("a"), add_tenant("b"), add_tenant("c"))
    _ = (define("to-cents", "total", "cents"), steer("start", `{"tenants":["a","b"]}`))
    a.find_mismatches([(first, last)])
    b.work_until("switching_readers")
    _ = b.confirm("mismatch", 61, 70)

    before = [a, b].map(agent => agent.status().body)
    reply = steer("recopy", `{"tenants":["a","b","c"]}`)
    for i in 0..3 {
      expect reply.text_at("skipped.{i}.reason") == "cannot_recopy"
    }

    expect [a, b].map(agent => agent.status().body) == before
    expect [a, b].map(agent => agent.status().int_at("hold.mismatch.last")) == [last, 70]
  })
}

test "a recopy that's refused changes nothing" {
  with_server(() => {
    (a, _, _) = begin_fleet()
    a.find_mismatches([(61, 70)])
    for (selection, status, code) in [
      (`{"all":true}`, 400, "bad_selection"),
      (`{"tenants":["a"],"all":true}`, 400, "bad_selection"),
      (`{}`, 400, "bad_selection"),
      (`{"tenants":["a","nobody"]}`, 404, "unknown_tenant"),
    ] {
      refusal = steer("recopy", selection)
      expect refusal.status() == status and refusal.text_at("error") == code
    }

    expect steer("recopy", `{"tenants":["a"]}`, "unknown").status() == 404
    for (client, status) in [(anonymous(), 401), (shop(), 403), (a.client, 403)] {
      expect client.post("/migrations/to-cents/recopy", `{"tenants":["a"]}`).status() == status
    }

    expect a.status().json_at("hold") == `{"mismatch":{"first":61,"last":70}}`
  })
}

test "a writer of one column rules out a recopy, even if it was refused or has gone" {
  (writes, has_gone) = (each("", "total", "cents", "total cents"), each(false, true))
  with_server(() => {
    agent = begin_migration()
    agent.find_mismatches([(61, 70)])
    _ = report("web-1", 1, "total", writes)
    if has_gone { retire("web-1") }
    restart()
    if writes is "total" | "cents" {
      agent.expect_no_recopy()
    } else {
      expect agent.steer("recopy") == "changed"
    }
  })
}

test "a column that vanishes after a mismatch rules out a recopy, even if it comes back" {
  present = each("", "total", "cents")
  with_server(() => {
    agent = begin_migration()
    agent.find_mismatches([(61, 70)])
    _ = (agent.heartbeat(present), agent.heartbeat())
    while agent.waiting_for() == "engineer" {
      agent.expect_no_recopy()
      expect agent.steer("resume") == "changed"
    }
  })
}

test "a recopy needs a copy slot, and can be sent again once one is free" {
  with_server(() => {
    (a, b, _) = begin_fleet(`{"max_copying":1}`)
    for agent in [a, b] { agent.find_mismatches([(61, 70)]) }
    expect steer("recopy", `{"tenants":["b","a"]}`).body
      == `{"changed":["b"],"skipped":[{"tenant":"a","reason":"cannot_recopy"}]}`
    a.expect_no_recopy()

    b.work_until("switching_readers")
    expect a.steer("recopy") == "changed" and a.next_batch() == "copy 61 to 70 in round 2"
  })
}

test "when a recopy races a heartbeat for the last copy slot, exactly one gets it" {
  with_server(() => {
    (a, b, _) = begin_fleet(`{"max_copying":1}`)
    a.find_mismatches([(61, 70)])
    b.work_until("awaiting_writers")
    answers = simulate(only: [], () => tasks.map_index(2, i => {
      if i == 0 { a.steer("recopy") } else { b.next_action() }
    }))

    expect answers is ["changed", "wait"] | ["cannot_recopy", "measure"]
  })
}

test "whatever fails, of two recopies and a resume, just one ends the hold" {
  with_server(() => {
    agent = begin_migration()
    agent.find_mismatches([(61, 70)])
    actions = ["recopy", "recopy", "resume"]
    replies = simulate(() => tasks.map_index(3, i => steer(actions[i], `{"tenants":["acme"]}`)))
    restart_after_power_loss()
    winners = [0, 1, 2].filter(i => {
      replies[i].end is :status(200) and replies[i].int_at("changed.size") == 1
    })

    expect winners.size <= 1
    if winners.is_empty() { _ = agent.steer("recopy") }
    order = agent.heartbeat()
    expect order.int_at("orders.0.round") == 2
    for i in winners {
      expect order.text_at("orders.0.action")
        == if actions[i] == "recopy" { "copy" } else { "measure" }
    }
  })
}

fn TestAgent.percentages(self) -> (Int, Int) {
  shown = @status()
  (shown.int_at("progress.copied_percent"), shown.int_at("progress.verified_percent"))
}

test "a second mismatch waits behind the first, and a recopy redoes both" {
  with_server(() => {
    agent = begin_migration()
    agent.find_mismatches([(61, 70), (21, 30), (21, 30)])
    expect agent.holds() == ["61 to 70", "21 to 30"]
    restart()

    expect agent.steer("recopy") == "changed" and agent.holds().is_empty()
    expect stage_of() == "copying" and agent.percentages() == (80, 50)
    expect agent.status().json_at("progress.gaps")
      == `[{"first":21,"last":30},{"first":61,"last":70}]`
    for first in [21, 61] {
      expect agent.next_batch() == "copy {first} to {first + 9} in round 2"
      _ = agent.confirm("copied", first, first + 9, round: 2)
    }

    expect agent.next_batch() == "verify 21 to 30 in round 2"
    expect agent.status().json_at("progress.gaps")
      == `[{"first":21,"last":30},{"first":61,"last":100}]`
    stale = agent.confirm("mismatch", 41, 50, round: 1)
    expect stale.status() == 409 and stale.text_at("error") == "stale_order"
  })
}

test "later mismatches are joined, and a recopy ends them all, but a resume just one" {
  action = each("recopy", "resume")
  with_server(() => {
    agent = begin_migration()
    agent.find_mismatches([(61, 70), (21, 30), (41, 50)])
    expect agent.holds() == ["61 to 70", "21 to 50"] and agent.steer(action) == "changed"
    if action == "recopy" {
      expect agent.holds().is_empty() and agent.percentages() == (60, 30)
      return
    }

    expect agent.holds() == ["21 to 50"]
    agent.expect_no_recopy()
    expect agent.steer("resume") == "changed" and agent.next_action() == "measure"
    expect agent.round() == 2
  })
}

test "mismatches that are sent side by side are all redone, unless a recopy got there first" {
  with_server(() => {
    agent = begin_migration()
    agent.find_mismatches([(61, 70)])
    went_ahead = simulate(only: [], () => tasks.map_index(3, i => {
      if i == 2 { return agent.steer("recopy") == "changed" }
      agent.confirm("mismatch", 10 * i + 1, 10 * i + 10).status() == 204
    }))

    redone = 10 * went_ahead.count(has_gone_ahead => has_gone_ahead)
    expect agent.holds().is_empty() and agent.percentages() == (100 - redone, 70 - redone)
  })
}

test "a later mismatch outside the measured keys rules out a recopy" {
  with_server(() => {
    agent = begin_migration()
    agent.find_mismatches([(61, 70), (21, 30), (91, 110)])
    agent.expect_no_recopy()
    expect agent.holds() == ["61 to 70", "21 to 110"]
  })
}

test "pausing everyone also holds a tenant that has a fault, once that's resumed" {
  with_server(() => {
    (x, y) = (begin_migration(), add_tenant("globex"))
    _ = steer("start")
    x.work_until("releasing_writers")
    y.work_until("copying")
    _ = x.confirm("mismatch", 5, 9)
    expect steer("pause").body == `{"changed":["acme","globex"],"skipped":[]}`
    expect steer("pause").body
      == `{"changed":[],"skipped":[{"tenant":"acme","reason":"already_held"},{"tenant":"globex","reason":"already_held"}]}`
    expect x.holds() == ["5 to 9", "paused"]

    expect x.steer("resume") == "changed" and x.holds() == ["paused"] and x.next_action() == "wait"
    expect steer("resume").int_at("changed.size") == 2 and x.next_action() == "drop_column"
  })
}

test "a pause behind a mismatch ends when everyone is resumed, and outlasts a recopy" {
  with_server(() => {
    agent = begin_migration()
    agent.find_mismatches([(61, 70)])
    expect agent.steer("pause") == "changed"
    expect steer("resume").json_at("changed") == `["acme"]` and agent.holds() == ["61 to 70"]
    expect steer("resume").text_at("skipped.0.reason") == "held_by_fault"

    expect agent.steer("pause") == "changed" and agent.steer("recopy") == "changed"
    expect stage_of() == "copying" and agent.round() == 2
    expect agent.holds() == ["paused"] and agent.next_action() == "wait"
    expect agent.steer("resume") == "changed" and agent.next_batch() == "copy 61 to 70 in round 2"
  })
}

test "when a pause races the end of a mismatch, the tenant is left paused" {
  action = each("resume", "recopy")
  with_server(() => {
    agent = begin_migration()
    agent.find_mismatches([(61, 70)])
    answers = simulate(
      only: [],
      () => tasks.map_index(2, i => agent.steer(if i == 0 { action } else { "pause" })),
    )
    expect answers == ["changed", "changed"] and agent.holds() == ["paused"]
  })
}

type Trouble = mismatch | lose_old | lose_new | pause | pause_all | resume | resume_all | recopy
type Troubles = List<Trouble> where it.size <= 12
type Busy = pending | adding | measuring | copying | verifying | releasing_writers | dropping

test "whatever else holds a tenant, it gets no order from a pause until that pause is resumed" (
  stage: Busy,
  troubles: Troubles,
) {
  set_time_limit(5m)
  with_server(() => {
    agent = begin_migration()
    agent.work_until(stage.name)
    var is_paused = false
    for trouble in troubles {
      before = agent.holds()
      match trouble {
        :mismatch => _ = agent.confirm("mismatch", 5, 9, agent.round())
        :lose_old => _ = agent.heartbeat(if stage == :dropping { "" } else { "cents" })
        :lose_new => _ = agent.heartbeat("total")
        :recopy => _ = agent.steer("recopy")
        :pause | :pause_all => {
          reply = if trouble == :pause {
            steer("pause", `{"tenants":["acme"]}`)
          } else {
            steer("pause")
          }

          expect reply.int_at("changed.size") == if is_paused { 0 } else { 1 }
          expect agent.holds() == if is_paused { before } else { before + ["paused"] }
          is_paused = true
        }
        :resume => {
          _ = agent.steer("resume")
          if before is ["paused", ..] { is_paused = false }
        }
        :resume_all => {
          expect steer("resume").int_at("changed.size") == if is_paused { 1 } else { 0 }
          expect agent.holds() == before.filter(hold => hold != "paused")
          is_paused = false
        }
      }

      expect agent.holds().has("paused") == is_paused
      if is_paused { expect agent.next_action() == "wait" }
    }
  })
}

// Starts the migration on "t0" and so on, and then on "z", which comes last and is in `dropping`.
fn begin_crowd(size: Int) -> TestAgent {
  for i in 0..size - 1 { _ = engineer().put("/tenants/t{i}", `{}`) }
  last = add_tenant("z")
  _ = (define("to-cents", "total", "cents"), steer("start"))
  last.work_until("dropping")
  last
}

fn count_paused() -> Int {
  page = engineer().get("/migrations/to-cents/tenants?limit=200")
  json.decode<List<Standing>>(page.json_at("items"))
    .count(standing => standing.hold is some(:paused))
}

fn steer_all_once(action: Str, key: Str) -> Reply {
  with_key(engineer(), key).post("/migrations/to-cents/{action}", `{"all":true}`)
}

// One change has a limit on its time and its size, so it mustn't grow with the fleet.
test "everyone is paused and resumed, with a write for every 100 tenants at least" {
  size = each(1, 100, 101, 200)
  with_server(() => {
    _ = begin_crowd(size)
    for (action, paused) in [("pause", size), ("resume", 0)] {
      writes_before = count_writes_containing("to-cents")
      expect steer(action).int_at("changed.size") == size and count_paused() == paused
      expect count_writes_containing("to-cents") - writes_before >= size.ceil_div(100)
    }
  })
}

test "a pause or a resume of everyone that repeats its idempotency key isn't done again" {
  with_server(() => {
    _ = begin_crowd(101)
    (pause, resume) = (steer_all_once("pause", "p"), steer_all_once("resume", "r"))
    expect steer_all_once("pause", "p").body == pause.body and count_paused() == 0
    expect steer_all_once("pause", "r").text_at("error") == "key_reused" and count_paused() == 0
    _ = steer("pause")
    expect steer_all_once("resume", "r").body == resume.body and count_paused() == 101
  })
}

test "whatever fails, everyone is paused or resumed by a 200, and a repeat completes the rest" {
  set_time_limit(5m)
  action = each("pause", "resume")
  with_server(() => {
    last = begin_crowd(101)
    if action == "resume" { _ = steer("pause") }
    reply = simulate(() => steer_all_once(action, "k"))
    restart_after_power_loss()
    if reply.end is not :status(200) { expect steer_all_once(action, "k").status() == 200 }
    expect count_paused() == if action == "pause" { 101 } else { 0 }
    expect last.next_action() == if action == "pause" { "wait" } else { "drop_column" }
  })
}

test "when a pause races a resume of everyone, one of them comes wholly after the other" {
  set_time_limit(5m)
  with_server(() => {
    _ = (begin_crowd(101), steer("pause"))
    replies = simulate(only: [], () => tasks.map_index(2, i => steer(["resume", "pause"][i])))
    paused = replies[1].int_at("changed.size")
    expect replies[0].int_at("changed.size") == 101
      and paused is 0 | 101
      and count_paused() == paused
  })
}

test "a resume of everyone that's under way doesn't undo a pause that's sent after it" {
  set_time_limit(5m)
  with_server(() => {
    last = begin_crowd(101)
    _ = steer("pause")
    has_paused = simulate(only: [], () => tasks.map_index(2, i => {
      if i == 0 { return steer("resume").status() == 200 }
      has_begun = not engineer().get("/tenants/t0/migrations/to-cents").contains("paused")
      has_begun and steer("pause", `{"tenants":["z"]}`).status() == 200
    }))

    expect last.next_action() == if has_paused[1] { "wait" } else { "drop_column" }
  })
}

// These tests run the real server on a simulated network, disk and clock.
import json
import tasks
import server/scenarios { wait }
import ./stage { Stage }
import ./scenes/agent { TestAgent, add_tenant, begin_migration, cancel_half_copied }
import ./scenes/requests {
  define, engineer, instructed, instructions_for, listed_user, report, restart,
  restart_after_power_loss, retire, shop, stage_of, steer, usage_json, with_key, with_server,
}

with scenarios

test "a tenant is registered once, and survives a crash" {
  with_server(() => {
    agent = add_tenant("acme")
    restart()
    expect engineer().put("/tenants/acme", `{"max_load":50}`).status() == 200
    expect engineer().put("/tenants/acme", `{"max_load":101}`).status() == 400
    expect agent.heartbeat().status() == 200
  })
}

test "a migration's plan is fixed, and names two columns" {
  with_server(() => {
    expect define("to-cents", "total", "cents").status() == 201
    expect define("to-cents", "total", "cents").status() == 200
    expect define("to-cents", "total", "pence").text_at("error") == "name_taken"
    expect define("other", "total", "TOTAL").text_at("error") == "same_column"
    expect define("other", "total", "a; drop").status() == 400
  })
}

test "a migration starts on chosen tenants, and then on the rest" {
  with_server(() => {
    _ = (add_tenant("acme"), add_tenant("globex"))
    expect steer("start").status() == 404
    _ = define("to-cents", "total", "cents")
    expect steer("start", `{}`).text_at("error") == "bad_selection"
    expect steer("start", `{"tenants":["acme"],"all":true}`).text_at("error") == "bad_selection"
    expect steer("start", `{"tenants":["acme","nobody"]}`).text_at("error") == "unknown_tenant"
    expect steer("start", `{"tenants":["acme","acme"]}`).body == `{"changed":["acme"],"skipped":[]}`
    expect steer("start").body
      == `{"changed":["globex"],"skipped":[{"tenant":"acme","reason":"already_started"}]}`
  })
}

test "two unfinished migrations never share a column" {
  (old_column, new_column) = each(("Total", "x"), ("cents", "x"), ("x", "total"), ("x", "cents"))
  with_server(() => {
    _ = begin_migration()
    _ = define("other", old_column, new_column)
    expect steer("start", migration: "other").text_at("skipped.0.reason")
      == "column_in_another_migration"
  })
}

test "a delayed report can't replace a newer one" {
  with_server(() => {
    _ = begin_migration()
    expect report("web-1", 2, "total", "total").text_at("instructions.0.reads.0") == "orders.total"
    expect report("web-1", 2, "total", "total").status() == 200
    expect report("web-1", 2, "", "").text_at("error") == "stale_revision"
    expect report("web-1", 1, "", "").text_at("error") == "stale_revision"
    expect report("web-1", 3, "", "").status() == 200
  })
}

test "a report has to name its tenant and its columns exactly" {
  with_server(() => {
    _ = add_tenant("acme")
    expect report("web-1", 1, "total", "", tenant: "Acme").status() == 404
    expect instructions_for("Acme").status() == 404
    expect report("web-1", 1, "*", "").status() == 400
    expect shop().put("/tenants/acme/instances/web-1", `{"revision":1,"reads":[]}`).status() == 400
  })
}

test "an instance belongs to its application, and retires for good" {
  with_server(() => {
    (agent, billing) = (add_tenant("acme"), listed_user("billing"))
    _ = report("web-1", 1, "total", "total")
    for client in [billing, agent.client] {
      expect client.put("/tenants/acme/instances/web-1", usage_json(2, "", "")).status() == 403
      expect client.post("/instances/web-1/retire", "").status() == 403
    }

    expect engineer().post("/instances/web-1/retire", "").status() == 204
    retire("web-1")
    expect report("web-1", 2, "total", "total").text_at("error") == "retired"
  })
}

test "a column is replaced, with each step waiting for the instance" {
  with_server(() => {
    agent = begin_migration()
    _ = report("web-1", 1, "id Total", "TOTAL")
    expect agent.heartbeat("total").json_at("orders.0.plan")
      == `{"table":"orders","old_column":"total","new_column":"cents","column_type":"bigint"}`

    for _ in 0..3 { expect agent.next_action() == "wait" }
    expect instructions_for("acme").json_at("instructions.0.writes")
      == `["orders.total","orders.cents"]`

    _ = report("web-1", 2, "total", "total cents")
    expect agent.next_action() == "measure"
    _ = (
      agent.confirm("measured", 1, 100),
      agent.confirm("copied", 1, 40),
      agent.confirm("copied", 42, 100),
    )
    order = agent.heartbeat()
    expect order.text_at("orders.0.action") == "copy"
      and order.int_at("orders.0.max_rows") == 10_000
    expect order.json_at("orders.0.range") == `{"first":41,"last":41}`

    _ = agent.confirm("copied", 41, 41)
    expect agent.next_action() == "verify"
    expect report("web-1", 2, "total", "total cents").json_at("instructions.0.reads")
      == `["orders.total"]`

    _ = agent.confirm("verified", 1, 100)
    for _ in 0..3 { expect agent.next_action() == "wait" }
    expect report("web-1", 3, "cents", "total cents").json_at("instructions.0")
      == `{"migration":"to-cents","stage":"switching_readers","reads":["orders.cents"],"writes":["orders.total","orders.cents"]}`

    for _ in 0..3 { expect agent.next_action() == "wait" }
    expect report("web-1", 4, "cents", "cents").json_at("instructions.0.writes")
      == `["orders.cents"]`
    expect agent.next_action() == "drop_column"
    expect agent.next_action("cents") == "wait" and stage_of() == "done"
  })
}

test "a silent instance blocks the drop until it's retired, and only on its own tenants" {
  with_server(() => {
    (acme, globex, initech) = (begin_migration(), add_tenant("globex"), add_tenant("initech"))
    _ = steer("start")
    for agent in [acme, globex, initech] { agent.work_until("releasing_writers") }
    for tenant in ["acme", "globex"] { _ = report("cron-1", 1, "", "total cents", tenant) }

    wait(24h * 30)
    expect [acme, globex, initech].map(agent => agent.next_action())
      == ["wait", "wait", "drop_column"]
    retire("cron-1")
    expect [acme, globex].all(agent => agent.next_action() == "drop_column")
  })
}

test "an instance that turns up after the drop was ordered is refused, and the order is withheld" {
  with_server(() => {
    agent = begin_migration()
    agent.work_until("releasing_writers")
    repeater = TestAgent { ..agent, client: with_key(agent.client, "k") }
    expect repeater.next_action() == "drop_column"

    refusal = report("web-1", 1, "total", "")
    expect refusal.status() == 409 and refusal.json_at("refused_by") == `["to-cents"]`
    expect agent.next_action() == "wait" and not repeater.heartbeat().contains("drop_column")
    expect report("web-1", 2, "cents", "").status() == 200
    expect agent.next_action() == "drop_column"
  })
}

test "a dropped column can't be used until the database has one by that name again" {
  with_server(() => {
    agent = begin_migration()
    agent.work_until("done")
    expect report("web-1", 1, "cents", "total cents").text_at("error") == "unsafe_usage"

    _ = agent.on("back").define_and_start("cents", "total")
    expect agent.next_action("cents") == "add_column"
    _ = agent.heartbeat("total cents")
    expect report("web-1", 1, "cents", "total cents").status() == 200
  })
}

test "a delayed heartbeat doesn't bring a dropped column back into use" {
  has_way_back = each(false, true)
  with_server(() => {
    agent = begin_migration()
    agent.work_until("done")
    if has_way_back { _ = agent.on("back").define_and_start("cents", "total") }

    for revision in 1..=3 {
      expect agent.next_action("total cents") == "wait"
      restart()
      expect report("web-1", revision, "total", "total").json_at("refused_by") == `["to-cents"]`
    }

    _ = (steer("cancel", migration: "back"), define("again", "total", "pence"))
    expect steer("start", migration: "again").text_at("skipped.0.reason") == "old_column_dropped"
  })
}

test "an engineer frees a dropped name, on a tenant whose database lists it again" {
  with_server(() => {
    (acme, globex) = (begin_migration(), add_tenant("globex"))
    _ = steer("start")
    expect steer("free-name").text_at("skipped.0.reason") == "name_not_barred"
    for agent in [acme, globex] { agent.work_until("done") }

    _ = acme.heartbeat("total cents")
    expect steer("free-name").body
      == `{"changed":["acme"],"skipped":[{"tenant":"globex","reason":"column_not_listed"}]}`
    expect report("web-1", 1, "total", "total").status() == 200
    expect report("web-1", 1, "total", "total", tenant: "globex").status() == 409

    _ = define("again", "total", "pence")
    expect steer("start", migration: "again").json_at("changed") == `["acme"]`
  })
}

test "a later migration supersedes the instruction of a finished one" {
  (ending, from, to) =
    each(("canceled", "total", "cents"), ("done", "cents", "total"), ("done", "cents", "pence"))
  name = each("a-sorts-first", "z-sorts-last")
  with_server(() => {
    first = begin_migration()
    if ending == "done" { first.work_until("done") } else { _ = steer("cancel") }
    second = first.on(name)
    _ = second.define_and_start(from, to)
    for step, stage in ["pending", "adding", "copying", "switching_readers", "dropping", "done"] {
      second.work_until(stage, from, to)
      (reads, writes) = instructed()
      expect reads == if step < 3 { from } else { to }
      expect report("web-{stage}", 1, reads, writes).status() == 200
      retire("web-{stage}")
    }

    expect instructions_for("acme")
      .contains("\"stage\":\"{ending}\",\"reads\":[],\"writes\":[],\"superseded_by\":\"{name}\"")
  })
}

test "a finished migration's instruction stands if a later one only reuses the name that it dropped" {
  with_server(() => {
    first = begin_migration()
    first.work_until("done")
    _ = first.on("rename").define_and_start("sum", "total")
    first.on("rename").work_until("done", "cents sum", "cents total")
    expect instructed() == ("cents total", "cents total")
    expect report("web-1", 1, "cents total", "cents total").status() == 200
  })
}

test "a customer whose database never had the old column isn't told to use it" {
  present = each("cents", "pence")
  with_server(() => {
    agent = add_tenant("acme")
    _ = (agent.heartbeat(present), define("to-cents", "total", "cents"), steer("start"))
    expect instructed() == ("", "")
    _ = agent.heartbeat(present)
    expect instructed() == ("", "") and agent.status().text_at("hold") == "old_column_missing"
    _ = steer("cancel")
    expect report("web-1", 1, present, present).body == `{"instructions":[]}`

    _ = agent.heartbeat("total")
    expect instructed() == ("total", "total")
  })
}

// Finishes the migration, and then restores a backup from before it.
fn restore_after_done() -> TestAgent {
  agent = begin_migration()
  agent.work_until("done")
  expect agent.next_action("total") == "wait"
  agent
}

test "a restored customer isn't sent to the column that it lost, and engineers see why" {
  with_server(() => {
    agent = restore_after_done()
    expect instructions_for("acme").body == `{"instructions":[]}`
    shown = agent.status()
    expect shown.text_at("stage") == "done" and shown.text_at("drift") == "new_column_missing"
    expect shown.text_at("waiting_for") == "engineer" and not shown.contains(`"hold"`)
    for path in ["/tenants/acme/migrations", "/migrations/to-cents/tenants?stage=done"] {
      expect engineer().get(path).json_at("items.0") == shown.body
    }

    expect report("web-1", 1, "total", "total").status() == 409
    expect report("web-2", 1, "cents", "cents").status() == 200

    _ = agent.heartbeat("cents")
    expect instructed() == ("cents", "cents")
    expect not agent.status().contains("drift") and not agent.status().contains("waiting_for")
  })
}

// Returns the status's `drift`, or "none". Just one that has drift waits for an engineer.
fn TestAgent.drift(self) -> Text {
  shown = json.parse(@status().body)
  drift = shown.at("drift").opt_text()
  expect shown.at("waiting_for").opt_text() == drift.map(_ => "engineer")
  drift else "none"
}

test "a dropped column that comes back is shown, and changes nothing else" {
  with_server(() => {
    agent = begin_migration()
    agent.work_until("done")
    expect agent.next_action("total cents") == "wait" and agent.drift() == "old_column_present"
    expect stage_of() == "done" and agent.holds().is_empty() and instructed() == ("cents", "cents")
    expect report("web-1", 1, "total", "total").status() == 409
    expect report("web-2", 1, "cents", "cents").status() == 200

    for (present, drift) in [
      ("cents", "none"),
      ("total", "new_column_missing"),
      ("total cents", "old_column_present"),
    ] {
      _ = agent.heartbeat(present)
      expect agent.drift() == drift
    }

    expect agent.steer("free-name") == "changed" and agent.drift() == "none"
  })
}

test "a dropped column that another migration is adding again isn't drift" {
  with_server(() => {
    agent = begin_migration()
    agent.work_until("done")
    _ = (
      agent.on("back").define_and_start("cents", "total"),
      agent.heartbeat("cents"),
      agent.on("back").steer("pause"),
    )
    expect agent.next_action("total cents") == "wait" and agent.drift() == "none"
    expect agent.on("back").steer("cancel") == "changed" and agent.drift() == "old_column_present"
  })
}

test "a canceled migration doesn't hide a restore from before the one that's done" {
  with_server(() => {
    agent = begin_migration()
    agent.work_until("done")
    onward = agent.on("on")
    _ = onward.define_and_start("cents", "amount")
    onward.work_until("awaiting_writers", "cents", "amount")
    expect onward.steer("cancel") == "changed" and agent.drift() == "none"

    _ = agent.heartbeat("total")
    expect agent.drift() == "new_column_missing" and onward.drift() == "none"
    expect instructions_for("acme").body == `{"instructions":[]}`

    expect agent.steer("free-name") == "changed"
      and agent.on("again").define_and_start("total", "cents") == "changed"
    expect agent.next_action("total") == "add_column" and agent.drift() == "none"
  })
}

test "of two migrations that are done, only the later shows a restore from before both" {
  with_server(() => {
    agent = begin_migration()
    agent.work_until("done")
    onward = agent.on("on")
    _ = onward.define_and_start("cents", "amount")
    onward.work_until("done", "cents", "amount")
    _ = agent.heartbeat("total")
    expect agent.drift() == "none" and onward.drift() == "new_column_missing"
  })
}

test "a migration that isn't done has no drift, even without its new column" {
  stage = each("pending", "adding", "copying", "dropping", "canceled")
  with_server(() => {
    agent = if stage == "canceled" { cancel_half_copied() } else { begin_migration() }
    agent.work_until(stage)
    _ = agent.heartbeat("total")
    expect not agent.status().contains("drift")
  })
}

test "a column that a later migration replaced isn't taken to be lost" {
  with_server(() => {
    first = begin_migration()
    first.work_until("done")
    _ = first.on("on").define_and_start("cents", "amount")
    first.on("on").work_until("done", "cents", "amount")
    expect not engineer().get("/tenants/acme/migrations").contains("drift")
    expect instructions_for("acme").text_at("instructions.1.superseded_by") == "on"
  })
}

test "a restored customer is migrated again without being sent to the empty column" {
  with_server(() => {
    agent = restore_after_done()
    again = agent.on("again")
    expect agent.steer("free-name") == "changed"
      and report("web-1", 1, "total", "total").status() == 200
    expect again.define_and_start("total", "cents") == "changed"
    expect again.next_action("total") == "add_column" and again.steer("pause") == "changed"
    for present in ["total", "total cents"] {
      _ = again.heartbeat(present)
      told = instructions_for("acme")
      expect told.json_at("instructions.0")
        == `{"migration":"again","stage":"adding","reads":["orders.total"],"writes":["orders.total"]}`
      expect told.json_at("instructions.1")
        == `{"migration":"to-cents","stage":"done","reads":[],"writes":[],"superseded_by":"again"}`
      expect not agent.status().contains("drift")
    }

    retire("web-1")
    _ = again.steer("resume")
    again.work_until("done")
    expect instructed() == ("cents", "cents")
  })
}

test "a canceled migration doesn't send instances to a column that a later one adds, or bars" {
  with_server(() => {
    agent = add_tenant("acme")
    _ = (agent.on("on").define_and_start("cents", "amount"), agent.on("on").steer("cancel"))
    _ = agent.define_and_start("total", "cents")
    expect agent.next_action("total") == "add_column"
    expect agent.next_action("total cents", load: 99) == "wait"
    expect instructed() == ("total", "total")
    expect agent.steer("cancel") == "changed" and instructed() == ("total", "total")
  })
}

test "a customer that's restored from before two migrations goes through each again" {
  with_server(() => {
    agent = begin_migration()
    agent.work_until("done")
    _ = agent.on("on").define_and_start("cents", "amount")
    agent.on("on").work_until("done", "cents", "amount")
    _ = agent.heartbeat("total")

    expect agent.steer("free-name") == "changed"
    for (migration, from, to) in [("again", "total", "cents"), ("on-again", "cents", "amount")] {
      expect agent.on(migration).define_and_start(from, to) == "changed"
      agent.on(migration).work_until("done", from, to)
      expect instructed() == (to, to)
    }

    expect not engineer().get("/tenants/acme/migrations").contains("drift")
  })
}

type Letter = a | b | c | d
type Cancelable = pending | adding | awaiting_writers | verifying

// The live column is replaced with another, or a migration from it is canceled in some stage.
type Attempt = finished(Letter) | canceled(Cancelable)
type Attempts = List<Attempt> where it.size <= 8

data Replaced { agent: TestAgent, from: Text, to: Text }

// Begins with column "a", and returns just the migrations that are done.
fn attempt_in_turn(agent: TestAgent, attempts: [Attempt]) -> List<Replaced> {
  var history = List<Replaced>(), from = "a"
  for i, attempt in attempts {
    (to, stage) = match attempt {
      :finished(column) => (Text(column.name), "done")
      :canceled(reached) => ("unwanted{i}", reached.name)
    }

    if to == from { continue }
    step = Replaced { agent: agent.on("m{i}"), from, to }
    expect step.agent.define_and_start(from, to) == "changed"
    step.agent.work_until(stage, from, to)
    if attempt is :canceled(_) {
      expect step.agent.steer("cancel") == "changed"
    } else {
      history.push(step)
      from = to
    }
  }

  history
}

// This is a plain model of drift, for the migration at this place in the history. It knows
// nothing of those that were canceled.
fn expected_drift(history: [Replaced], at: Int, listed: [Text]) -> Text {
  (step, later) = (history[at], history[at + 1..])
  if not listed.has(step.to) {
    return if later.is_empty() { "new_column_missing" } else { "none" }
  }

  is_name_reused = later.any(other => other.to == step.from)
  if listed.has(step.from) and not is_name_reused { "old_column_present" } else { "none" }
}

test "whatever a database lists after any migrations, drift is what a plain model says" (
  attempts: Attempts,
) {
  set_time_limit(5m)
  with_server(() => {
    agent = add_tenant("acme")
    history = attempt_in_turn(agent, attempts)
    for bits in 0..16 {
      listed = Letter.all.filter(letter => (bits >> Int(letter)) % 2 == 1).map(it => Text(it.name))
      expect agent.next_action(listed.join(" ")) == "wait"
      told = instructions_for("acme")
      for at, step in history {
        drift = expected_drift(history, at, listed)
        expect step.agent.drift() == drift
        expect told.body.contains("\"migration\":\"{step.agent.migration}\"")
          == (drift != "new_column_missing")
      }
    }
  })
}

test "engineers are shown a restore from before or during any migration, if no name was reused" {
  columns: List<Letter> = each([:b], [:b, :c], [:b, :c, :d])
  cancels = List.filled(each(0, 1, 3), Attempt.canceled(:awaiting_writers))
  with_server(() => {
    agent = add_tenant("acme")
    history =
      attempt_in_turn(agent, columns.flat_map(column => [Attempt.finished(column)] + cancels))
    for step in history {
      for backup in [step.from, "{step.from} {step.to}"] {
        _ = agent.heartbeat(backup)
        expect history.any(other => other.agent.drift() != "none")
      }
    }
  })
}

test "an old writer that comes and goes between two heartbeats still restarts the copy" {
  with_server(() => {
    agent = begin_migration()
    agent.work_until("verifying")
    expect report("web-1", 1, "total", "total").status() == 200
    retire("web-1")
    expect agent.confirm("verified", 1, 100).text_at("error") == "stale_order"
    expect agent.next_action() == "measure" and agent.heartbeat().int_at("orders.0.round") == 2
  })
}

test "orders wait while the load is over the tenant's limit" {
  with_server(() => {
    agent = begin_migration()
    agent.work_until("copying")
    expect agent.next_action(load: 81) == "wait" and agent.next_action(load: 80) == "copy"
    _ = engineer().put("/tenants/acme", `{"max_load":95,"batch_rows":5}`)
    expect agent.heartbeat(load: 95).int_at("orders.0.max_rows") == 5
  })
}

test "a table is empty only if its agent says so" {
  with_server(() => {
    agent = begin_migration()
    agent.work_until("measuring")
    expect agent.send_outcome(`{"round":1,"outcome":"measured"}`).text_at("error") == "bad_range"
    expect agent.confirm("measured", 1, 0).status() == 400
    expect agent.send_outcome(`{"round":1,"outcome":"found_empty"}`).status() == 204
    for _ in 0..2 { expect agent.next_action() == "wait" }
    expect stage_of() == "switching_readers"
  })
}

test "a later fault doesn't hide a mismatch that still has to be repaired" {
  is_another_mismatch = each(false, true)
  with_server(() => {
    agent = begin_migration()
    agent.work_until("releasing_writers")
    _ = agent.confirm("mismatch", 5, 9)
    _ = if is_another_mismatch {
      agent.confirm("mismatch", 50, 59)
    } else {
      agent.heartbeat("cents")
    }

    restart()
    expect agent.status().json_at("hold") == `{"mismatch":{"first":5,"last":9}}`
    for then in ["wait", "drop_column"] {
      _ = agent.steer("resume")
      expect agent.next_action() == then
    }
  })
}

test "a migration can be canceled until readers are told to switch" {
  with_server(() => {
    (acme, globex) = (begin_migration(), add_tenant("globex"))
    _ = steer("start")
    acme.work_until("verifying")
    globex.work_until("switching_readers")
    expect steer("cancel").json_at("skipped") == `[{"tenant":"globex","reason":"readers_switched"}]`
    expect acme.next_action() == "wait" and stage_of("acme") == "canceled"

    _ = define("again", "total", "cents")
    expect steer("start", migration: "again").json_at("changed") == `["acme"]`
  })
}

test "a half-copied column can be used only beside the old one after a cancel" {
  with_server(() => {
    _ = cancel_half_copied()
    for _ in 0..2 {
      for refusal in [report("reader", 1, "cents", ""), report("writer", 1, "total", "cents")] {
        expect refusal.status() == 409 and refusal.text_at("error") == "unsafe_usage"
        expect refusal.json_at("refused_by") == `["to-cents"]`
      }

      expect report("writes-both", 1, "total", "total cents").status() == 200
      expect report("reads-both", 1, "total cents", "total").status() == 200
      restart()
    }
  })
}

test "no migration starts from a half-copied column until an engineer frees it" {
  with_server(() => {
    agent = cancel_half_copied()
    expect agent.on("on").define_and_start("cents", "amount") == "old_column_incomplete"

    _ = agent.heartbeat("total")
    expect agent.steer("free-name") == "column_not_listed"
    expect report("reader", 1, "cents", "").status() == 409

    _ = agent.heartbeat("total cents")
    expect agent.steer("free-name") == "changed"
    expect report("reader", 1, "cents", "").status() == 200
      and agent.on("on").steer("start") == "changed"
    expect agent.steer("free-name") == "name_not_barred"
  })
}

test "a migration that's canceled while pending bars nothing" {
  with_server(() => {
    agent = begin_migration()
    _ = agent.heartbeat("total cents")
    expect agent.status().text_at("hold") == "new_column_exists"
      and agent.steer("cancel") == "changed"
    expect report("reader", 1, "cents", "").status() == 200
    expect agent.on("on").define_and_start("cents", "amount") == "changed"
  })
}

test "a second attempt takes a half-copied column over, and ends its bar" {
  with_server(() => {
    agent = cancel_half_copied()
    again = agent.on("again")
    expect again.define_and_start("total", "cents") == "changed" and again.next_action() == "wait"
    expect again.status().text_at("hold") == "new_column_exists"
    expect again.steer("resume") == "changed"
    for stage in Stage.all.filter(stage => stage is not :adding | :canceled) {
      again.work_until(stage.name)
      (reads, writes) = instructed()
      expect report("web-1", Int(stage), reads, writes).status() == 200
    }

    expect instructed() == ("cents", "cents") and agent.steer("free-name") == "name_not_barred"
  })
}

test "canceling a second attempt too leaves the column barred" {
  (stage, refused_by) = each(
    ("pending", `["to-cents"]`),
    ("adding", `["again","to-cents"]`),
    ("awaiting_writers", `["again"]`),
  )

  with_server(() => {
    agent = cancel_half_copied()
    again = agent.on("again")
    _ = again.define_and_start("total", "cents")
    again.work_until(stage)
    expect again.steer("cancel") == "changed"
    expect report("reader", 1, "cents", "").json_at("refused_by") == refused_by
    expect agent.on("on").define_and_start("cents", "amount") == "old_column_incomplete"
  })
}

test "a canceled migration's bar outlasts its being superseded" {
  with_server(() => {
    agent = cancel_half_copied()
    other = agent.on("other")
    _ = other.define_and_start("total", "sum")
    other.work_until("done", "total cents", "sum cents")
    refusal = report("reader", 1, "cents", "")
    expect refusal.text_at("instructions.1.superseded_by") == "other"
    expect refusal.status() == 409 and refusal.json_at("refused_by") == `["to-cents"]`
  })
}

test "a name that was dropped, and then added by a canceled migration, is freed from each" {
  with_server(() => {
    agent = begin_migration()
    agent.work_until("done")
    _ = agent.on("back").define_and_start("cents", "total")
    expect agent.next_action("cents") == "add_column"
      and agent.on("back").steer("cancel") == "changed"
    _ = agent.heartbeat("total cents")

    expect agent.on("other").define_and_start("total", "sum") == "old_column_dropped"
    expect agent.steer("free-name") == "changed"
      and agent.on("other").steer("start") == "old_column_incomplete"
    expect agent.on("back").steer("free-name") == "changed"
      and agent.on("other").steer("start") == "changed"
  })
}

test "a mismatch doesn't strand a reader that has already switched" {
  stage = each("awaiting_writers", "measuring", "copying", "verifying")
  with_server(() => {
    agent = begin_migration()
    agent.work_until("switching_readers")
    expect report("reader", 1, "cents", "total cents").status() == 200
    expect agent.confirm("mismatch", 5, 9).status() == 204
    restart()
    _ = agent.steer("resume")
    agent.work_until(stage)

    expect steer("cancel").text_at("skipped.0.reason") == "readers_switched"
    expect report("writer", 1, "total", "total").text_at("error") == "unsafe_usage"
    expect report("writer", 2, "total", "total cents").status() == 200
    agent.work_until("switching_readers")
  })
}

test "a new column that vanishes isn't added again, empty, under a reader that has switched" {
  with_server(() => {
    agent = begin_migration()
    agent.work_until("switching_readers")
    expect report("reader", 1, "cents", "total cents").status() == 200
    for _ in 0..2 {
      _ = agent.steer("resume")
      expect agent.next_action("total") == "wait"
    }

    expect agent.blockers() == ["reader reads_only_new"]
    expect report("writer", 1, "total", "total").text_at("error") == "unsafe_usage"

    expect report("reader", 2, "total", "total cents").status() == 200
    expect agent.next_action("total") == "wait" and stage_of() == "adding"
    expect report("writer", 1, "total", "total").status() == 200
    expect steer("cancel").text_at("skipped.0.reason") == "readers_switched"
    _ = agent.steer("resume")
    expect agent.next_action("total") == "add_column"
  })
}

test "a new column that vanishes along with the old one is copied again before any drop" {
  with_server(() => {
    agent = begin_migration()
    agent.work_until("switching_readers")
    expect agent.next_action("") == "wait"

    // The table comes back from a backup, whose new column was still empty.
    for _ in 0..2 { _ = agent.steer("resume") }
    expect instructed().0 == "total"
    for then in ["wait", "measure"] { expect agent.next_action() == then }
  })
}

test "a migration doesn't get under way beside an instance that already relies on the new column" {
  (reads, writes, reason) =
    each(("cents", "total cents", "reads_only_new"), ("", "cents", "writes_only_new"))
  (present, first_order) = each(("total", "add_column"), ("total cents", "wait"))
  with_server(() => {
    agent = begin_migration()
    expect report("early", 1, reads, writes).status() == 200
    for _ in 0..2 {
      expect agent.next_action(present) == "wait"
      _ = agent.steer("resume")
    }

    expect stage_of() == "pending" and agent.blockers() == ["early {reason}"]
    retire("early")
    expect agent.next_action(present) == first_order and stage_of() != "pending"
  })
}

test "resuming after a clashing column was moved away doesn't approve the next one by that name" {
  with_server(() => {
    agent = begin_migration()
    _ = (agent.heartbeat(), agent.steer("resume"))
    expect agent.next_action("total", load: 99) == "wait"

    for _ in 0..3 { expect agent.next_action() == "wait" }
    expect agent.status().text_at("hold") == "new_column_exists"
  })
}

test "engineers see exactly who blocks each step" {
  with_server(() => {
    (agent, _) = (begin_migration(), add_tenant("globex"))
    _ = report("reader", 1, "total", "id")
    _ = report("writer", 1, "", "total")
    _ = report("bystander", 1, "id", "id")
    _ = report("elsewhere", 1, "total", "total", tenant: "globex")
    agent.work_until("awaiting_writers")
    expect agent.blockers() == ["writer writes_only_old"]
    expect agent.status().text_at("blockers.0.owner") == "app:shop"
    expect agent.status().text_at("waiting_for") == "instances"

    _ = report("writer", 2, "", "total cents")
    agent.work_until("switching_readers")
    expect agent.blockers() == ["reader still_reads_old"]

    retire("reader")
    agent.work_until("releasing_writers")
    expect agent.blockers() == ["writer still_writes_old"]
    expect engineer().get("/instances/reader").text_at("retired.by") == "app:shop"
    expect engineer().get("/instances/writer").json_at("tenants") == `["acme"]`
  })
}

test "a refused report doesn't hide the one before it" {
  with_server(() => {
    agent = begin_migration()
    agent.work_until("switching_readers")
    _ = report("web-1", 1, "total", "total cents")

    // Another migration refuses the report in which it stops reading the old column.
    _ = (agent.on("other").define_and_start("a", "b"), agent.heartbeat("total cents a"))
    expect report("web-1", 2, "cents b", "total cents").json_at("refused_by") == `["other"]`
    _ = agent.heartbeat("total cents a")
    expect agent.blockers() == ["web-1 still_reads_old"]
    expect agent.status().json_at("blockers.0.was_refused") == "true"
    expect agent.status().text_at("stage") == "switching_readers"
  })
}

test "engineers see a copy's progress, and what else it's waiting for" {
  with_server(() => {
    agent = begin_migration()
    agent.work_until("copying")
    _ = agent.confirm("copied", 1, 40)
    expect agent.status().int_at("progress.copied_percent") == 40
    expect agent.status().json_at("progress.gaps") == `[{"first":41,"last":100}]`
    expect agent.status().text_at("waiting_for") == "agent"

    _ = agent.heartbeat(load: 99)
    expect agent.status().text_at("waiting_for") == "lower_load"

    agent.work_until("verifying")
    _ = agent.confirm("mismatch", 5, 9)
    expect agent.status().text_at("waiting_for") == "engineer"
    expect agent.status().json_at("hold") == `{"mismatch":{"first":5,"last":9}}`
  })
}

test "tenants are counted and listed by stage, a page at a time" {
  with_server(() => {
    begin_migration().work_until("copying")
    _ = (add_tenant("globex"), add_tenant("initech"), steer("start"))
    expect engineer().get("/migrations/to-cents").json_at("stages") == `{"pending":2,"copying":1}`
    expect engineer().get("/migrations").text_at("items.0.migration") == "to-cents"
    expect engineer().get("/migrations/to-cents/tenants").int_at("items.size") == 3
    expect engineer().get("/tenants").int_at("items.size") == 3
    expect engineer().get("/tenants/acme").int_at("last_heartbeat.load") == 10
    expect engineer().get("/tenants/acme/migrations").text_at("items.0.stage") == "copying"

    path = "/migrations/to-cents/tenants?stage=pending&limit=1"
    first = engineer().get(path)
    expect first.text_at("items.0.tenant") == "globex"
    expect engineer().get("{path}&from={first.text_at("next")}").text_at("items.0.tenant")
      == "initech"
  })
}

test "when a report races a drop, exactly one of them goes ahead" {
  with_server(() => {
    agent = begin_migration()
    agent.work_until("releasing_writers")
    went_ahead = simulate(only: [], () => tasks.map_index(2, i => {
      if i == 0 { return agent.next_action() == "drop_column" }
      report("web-1", 1, "cents", "total cents").status() == 200
    }))

    expect went_ahead[0] != went_ahead[1]
  })
}

test "when a cancel races the order to add a column, the column is barred just if that was given" {
  with_server(() => {
    agent = begin_migration()
    answers = simulate(only: [], () => tasks.map_index(2, i => {
      if i == 0 { agent.next_action("total") } else { agent.steer("cancel") }
    }))

    expect answers[1] == "changed"
    expect report("reader", 1, "cents", "").status()
      == if answers[0] == "add_column" { 409 } else { 200 }
  })
}

test "whatever fails, an accepted report blocks the drop, and an ordered drop refuses the report" {
  with_server(() => {
    agent = begin_migration()
    agent.work_until("releasing_writers")
    replies = simulate(() => tasks.map_index(2, i => {
      if i == 0 { agent.heartbeat() } else { report("web-1", 1, "cents", "total cents") }
    }))

    restart_after_power_loss()
    if replies[0].end is :status(200) and replies[0].contains("drop_column") {
      expect report("web-2", 1, "cents", "total cents").status() == 409
    }

    if replies[1].end is :status(200) { expect agent.next_action() == "wait" }
  })
}

test "whatever fails, batches that were acknowledged side by side are all kept" {
  with_server(() => {
    agent = begin_migration()
    agent.work_until("copying")
    replies =
      simulate(() => tasks.map_index(3, i => agent.confirm("copied", 30 * i + 1, 30 * i + 30)))
    restart_after_power_loss()
    for i, reply in replies {
      if reply.end is :status(204) { continue }
      expect agent.confirm("copied", 30 * i + 1, 30 * i + 30).status() == 204
    }

    expect agent.status().json_at("progress.gaps") == `[{"first":91,"last":100}]`
  })
}

test "whatever fails, a retirement is acknowledged only when it's complete, and a repeat completes it" {
  set_time_limit(5m)
  with_server(() => {
    for i in 0..51 {
      _ = engineer().put("/tenants/t{i}", `{}`)
      _ = report("web-1", 1, "total", "total", tenant: "t{i}")
    }

    callers = [with_key(shop(), "k"), engineer()]
    replies =
      simulate(() => tasks.map_index(2, i => callers[i].post("/instances/web-1/retire", "")))
    restart_after_power_loss()
    if not replies.any(reply => reply.end is :status(204)) {
      expect callers[0].post("/instances/web-1/retire", "").status() == 204
    }

    expect engineer().get("/instances/web-1").json_at("tenants") == "[]"
    expect report("web-1", 2, "total", "total", tenant: "t0").text_at("error") == "retired"
  })
}

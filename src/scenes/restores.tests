// A database that's restored from a backup, and the `drift` that shows it.
import json
import server/scenarios
import ./agent { TestAgent, add_tenant, begin_migration, cancel_half_copied }
import ./requests { engineer, instructed, instructions_for, report, retire, stage_of, with_server }

with scenarios

// Finishes the migration, and then restores a backup from before it.
fn restore_after_done() -> TestAgent {
  agent = begin_migration()
  agent.work_until("done")
  expect agent.next_action("total") == "wait"
  agent
}

// Returns the status's `drift`, or "none". Just one that has drift waits for an engineer.
fn TestAgent.drift(self) -> Text {
  shown = json.parse(@status().body)
  drift = shown.at("drift").opt_text()
  expect shown.at("waiting_for").opt_text() == drift.map(_ => "engineer")
  drift else "none"
}

test "a restored customer isn't sent to the column that it lost, and engineers see why" {
  with_server(() => {
    agent = restore_after_done()
    expect instructions_for("acme").body == `{"instructions":[]}`
    shown = agent.status()
    expect shown.text_at("stage") == "done" and shown.text_at("drift") == "new_column_missing"
    expect shown.text_at("waiting_for") == "engineer" and not shown.contains(`"hold"`)
    for path in ["/tenants/acme/migrations", "/migrations/to-cents/tenants?stage=done"] {
      expect engineer().get(path).json_at("items.0") == shown.body
    }

    expect report("web-1", 1, "total", "total").status() == 409
    expect report("web-2", 1, "cents", "cents").status() == 200

    _ = agent.heartbeat("cents")
    expect instructed() == ("cents", "cents")
    expect not agent.status().contains("drift") and not agent.status().contains("waiting_for")
  })
}

test "a dropped column that comes back is shown, and changes nothing else" {
  with_server(() => {
    agent = begin_migration()
    agent.work_until("done")
    expect agent.next_action("total cents") == "wait" and agent.drift() == "old_column_present"
    expect stage_of() == "done" and agent.holds().is_empty() and instructed() == ("cents", "cents")
    expect report("web-1", 1, "total", "total").status() == 409
    expect report("web-2", 1, "cents", "cents").status() == 200

    for (present, drift) in [
      ("cents", "none"),
      ("total", "new_column_missing"),
      ("total cents", "old_column_present"),
    ] {
      _ = agent.heartbeat(present)
      expect agent.drift() == drift
    }

    expect agent.steer("free-name") == "changed" and agent.drift() == "none"
  })
}

test "a dropped column that another migration is adding again isn't drift" {
  with_server(() => {
    agent = begin_migration()
    agent.work_until("done")
    _ = (
      agent.on("back").define_and_start("cents", "total"),
      agent.heartbeat("cents"),
      agent.on("back").steer("pause"),
    )
    expect agent.next_action("total cents") == "wait" and agent.drift() == "none"
    expect agent.on("back").steer("cancel") == "changed" and agent.drift() == "old_column_present"
  })
}

test "a canceled migration doesn't hide a restore from before the one that's done" {
  with_server(() => {
    agent = begin_migration()
    agent.work_until("done")
    onward = agent.on("on")
    _ = onward.define_and_start("cents", "amount")
    onward.work_until("awaiting_writers", "cents", "amount")
    expect onward.steer("cancel") == "changed" and agent.drift() == "none"

    _ = agent.heartbeat("total")
    expect agent.drift() == "new_column_missing" and onward.drift() == "none"
    expect instructions_for("acme").body == `{"instructions":[]}`

    expect agent.steer("free-name") == "changed"
      and agent.on("again").define_and_start("total", "cents") == "changed"
    expect agent.next_action("total") == "add_column" and agent.drift() == "none"
  })
}

test "after a restore, the earlier of two canceled migrations keeps its empty entry" {
  with_server(() => {
    agent = begin_migration()
    agent.work_until("done")
    for (migration, to) in [("m2", "amount"), ("m3", "sum")] {
      _ = agent.on(migration).define_and_start("cents", to)
      agent.on(migration).work_until("awaiting_writers", "cents", to)
      expect agent.on(migration).steer("cancel") == "changed"
    }

    _ = agent.heartbeat("total")
    expect agent.drift() == "new_column_missing"
    expect agent.on("m2").drift() == "none" and agent.on("m3").drift() == "none"
    expect instructions_for("acme").json_at("instructions")
      == `[{"migration":"m2","stage":"canceled","reads":[],"writes":[],"superseded_by":"m3"}]`
  })
}

test "of two migrations that are done, only the later shows a restore from before both" {
  with_server(() => {
    agent = begin_migration()
    agent.work_until("done")
    onward = agent.on("on")
    _ = onward.define_and_start("cents", "amount")
    onward.work_until("done", "cents", "amount")
    _ = agent.heartbeat("total")
    expect agent.drift() == "none" and onward.drift() == "new_column_missing"
  })
}

test "a migration that isn't done has no drift, even without its new column" {
  stage = each("pending", "adding", "copying", "dropping", "canceled")
  with_server(() => {
    agent = if stage == "canceled" { cancel_half_copied() } else { begin_migration() }
    agent.work_until(stage)
    _ = agent.heartbeat("total")
    expect not agent.status().contains("drift")
  })
}

test "a column that a later migration replaced isn't taken to be lost" {
  with_server(() => {
    first = begin_migration()
    first.work_until("done")
    _ = first.on("on").define_and_start("cents", "amount")
    first.on("on").work_until("done", "cents", "amount")
    expect not engineer().get("/tenants/acme/migrations").contains("drift")
    expect instructions_for("acme").text_at("instructions.1.superseded_by") == "on"
  })
}

test "a restored customer is migrated again without being sent to the empty column" {
  with_server(() => {
    agent = restore_after_done()
    again = agent.on("again")
    expect agent.steer("free-name") == "changed"
      and report("web-1", 1, "total", "total").status() == 200
    expect again.define_and_start("total", "cents") == "changed"
    expect again.next_action("total") == "add_column" and again.steer("pause") == "changed"
    for present in ["total", "total cents"] {
      _ = again.heartbeat(present)
      told = instructions_for("acme")
      expect told.json_at("instructions.0")
        == `{"migration":"again","stage":"adding","reads":["orders.total"],"writes":["orders.total"]}`
      expect told.json_at("instructions.1")
        == `{"migration":"to-cents","stage":"done","reads":[],"writes":[],"superseded_by":"again"}`
      expect not agent.status().contains("drift")
    }

    retire("web-1")
    _ = again.steer("resume")
    again.work_until("done")
    expect instructed() == ("cents", "cents")
  })
}

test "a customer that's restored from before two migrations goes through each again" {
  with_server(() => {
    agent = begin_migration()
    agent.work_until("done")
    _ = agent.on("on").define_and_start("cents", "amount")
    agent.on("on").work_until("done", "cents", "amount")
    _ = agent.heartbeat("total")

    expect agent.steer("free-name") == "changed"
    for (migration, from, to) in [("again", "total", "cents"), ("on-again", "cents", "amount")] {
      expect agent.on(migration).define_and_start(from, to) == "changed"
      agent.on(migration).work_until("done", from, to)
      expect instructed() == (to, to)
    }

    expect not engineer().get("/tenants/acme/migrations").contains("drift")
  })
}

type Letter = a | b | c | d
type Cancelable = pending | adding | awaiting_writers | verifying

// The live column is replaced with another, or a migration from it is canceled in some stage.
type Attempt = finished(Letter) | canceled(Cancelable)
type Attempts = List<Attempt> where it.size <= 8

data Replaced { agent: TestAgent, from: Text, to: Text }

// Begins with column "a", and returns just the migrations that are done.
fn attempt_in_turn(agent: TestAgent, attempts: [Attempt]) -> List<Replaced> {
  var history = List<Replaced>(), from = "a"
  for i, attempt in attempts {
    (to, stage) = match attempt {
      :finished(column) => (Text(column.name), "done")
      :canceled(reached) => ("unwanted{i}", reached.name)
    }

    if to == from { continue }
    step = Replaced { agent: agent.on("m{i}"), from, to }
    expect step.agent.define_and_start(from, to) == "changed"
    step.agent.work_until(stage, from, to)
    if attempt is :canceled(_) {
      expect step.agent.steer("cancel") == "changed"
    } else {
      history.push(step)
      from = to
    }
  }

  history
}

// This is a plain model of drift, for the migration at this place in the history. It knows
// nothing of those that were canceled.
fn expected_drift(history: [Replaced], at: Int, listed: [Text]) -> Text {
  (step, later) = (history[at], history[at + 1..])
  if not listed.has(step.to) {
    return if later.is_empty() { "new_column_missing" } else { "none" }
  }

  is_name_reused = later.any(other => other.to == step.from)
  if listed.has(step.from) and not is_name_reused { "old_column_present" } else { "none" }
}

test "whatever a database lists after any migrations, drift is what a plain model says" (
  attempts: Attempts,
) {
  set_time_limit(5m)
  with_server(() => {
    agent = add_tenant("acme")
    history = attempt_in_turn(agent, attempts)
    for bits in 0..16 {
      listed = Letter.all.filter(letter => (bits >> Int(letter)) % 2 == 1).map(it => Text(it.name))
      expect agent.next_action(listed.join(" ")) == "wait"
      told = instructions_for("acme")
      for at, step in history {
        drift = expected_drift(history, at, listed)
        expect step.agent.drift() == drift
        expect told.body.contains("\"migration\":\"{step.agent.migration}\"")
          == (drift != "new_column_missing")
      }
    }
  })
}

test "engineers are shown a restore from before or during any migration, if no name was reused" {
  columns: List<Letter> = each([:b], [:b, :c], [:b, :c, :d])
  cancels = List.filled(each(0, 1, 3), Attempt.canceled(:awaiting_writers))
  with_server(() => {
    agent = add_tenant("acme")
    history =
      attempt_in_turn(agent, columns.flat_map(column => [Attempt.finished(column)] + cancels))
    for step in history {
      for backup in [step.from, "{step.from} {step.to}"] {
        _ = agent.heartbeat(backup)
        expect history.any(other => other.agent.drift() != "none")
      }
    }
  })
}

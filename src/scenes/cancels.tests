// Canceling a migration, and the bar on the incomplete column that it leaves.
import tasks
import server/scenarios
import ../stage { Stage }
import ./agent { add_tenant, begin_migration, cancel_half_copied }
import ./requests { define, instructed, report, restart, stage_of, steer, with_server }

with scenarios

test "a migration can be canceled until readers are told to switch" {
  with_server(() => {
    (acme, globex) = (begin_migration(), add_tenant("globex"))
    _ = steer("start")
    acme.work_until("verifying")
    globex.work_until("switching_readers")
    expect steer("cancel").json_at("skipped") == `[{"tenant":"globex","reason":"readers_switched"}]`
    expect acme.next_action() == "wait" and stage_of("acme") == "canceled"

    _ = define("again", "total", "cents")
    expect steer("start", migration: "again").json_at("changed") == `["acme"]`
  })
}

test "a half-copied column can be used only beside the old one after a cancel" {
  with_server(() => {
    _ = cancel_half_copied()
    for _ in 0..2 {
      for refusal in [report("reader", 1, "cents", ""), report("writer", 1, "total", "cents")] {
        expect refusal.status() == 409 and refusal.text_at("error") == "unsafe_usage"
        expect refusal.json_at("refused_by") == `["to-cents"]`
      }

      expect report("writes-both", 1, "total", "total cents").status() == 200
      expect report("reads-both", 1, "total cents", "total").status() == 200
      restart()
    }
  })
}

test "no migration starts from a half-copied column until an engineer frees it" {
  with_server(() => {
    agent = cancel_half_copied()
    expect agent.on("on").define_and_start("cents", "amount") == "old_column_incomplete"

    _ = agent.heartbeat("total")
    expect agent.steer("free-name") == "column_not_listed"
    expect report("reader", 1, "cents", "").status() == 409

    _ = agent.heartbeat("total cents")
    expect agent.steer("free-name") == "changed"
    expect report("reader", 1, "cents", "").status() == 200
      and agent.on("on").steer("start") == "changed"
    expect agent.steer("free-name") == "name_not_barred"
  })
}

test "a migration that's canceled while pending bars nothing" {
  with_server(() => {
    agent = begin_migration()
    _ = agent.heartbeat("total cents")
    expect agent.status().text_at("hold") == "new_column_exists"
      and agent.steer("cancel") == "changed"
    expect report("reader", 1, "cents", "").status() == 200
    expect agent.on("on").define_and_start("cents", "amount") == "changed"
  })
}

test "a second attempt takes a half-copied column over, and ends its bar" {
  with_server(() => {
    agent = cancel_half_copied()
    again = agent.on("again")
    expect again.define_and_start("total", "cents") == "changed" and again.next_action() == "wait"
    expect again.status().text_at("hold") == "new_column_exists"
    expect again.steer("resume") == "changed"
    for stage in Stage.all.filter(stage => stage is not :adding | :canceled) {
      again.work_until(stage.name)
      (reads, writes) = instructed()
      expect report("web-1", Int(stage), reads, writes).status() == 200
    }

    expect instructed() == ("cents", "cents") and agent.steer("free-name") == "name_not_barred"
  })
}

test "canceling a second attempt too leaves the column barred" {
  (stage, refused_by) = each(
    ("pending", `["to-cents"]`),
    ("adding", `["again","to-cents"]`),
    ("awaiting_writers", `["again"]`),
  )

  with_server(() => {
    agent = cancel_half_copied()
    again = agent.on("again")
    _ = again.define_and_start("total", "cents")
    again.work_until(stage)
    expect again.steer("cancel") == "changed"
    expect report("reader", 1, "cents", "").json_at("refused_by") == refused_by
    expect agent.on("on").define_and_start("cents", "amount") == "old_column_incomplete"
  })
}

test "a canceled migration's bar outlasts its being superseded" {
  with_server(() => {
    agent = cancel_half_copied()
    other = agent.on("other")
    _ = other.define_and_start("total", "sum")
    other.work_until("done", "total cents", "sum cents")
    refusal = report("reader", 1, "cents", "")
    expect refusal.text_at("instructions.1.superseded_by") == "other"
    expect refusal.status() == 409 and refusal.json_at("refused_by") == `["to-cents"]`
  })
}

test "a name that was dropped, and then added by a canceled migration, is freed from each" {
  with_server(() => {
    agent = begin_migration()
    agent.work_until("done")
    _ = agent.on("back").define_and_start("cents", "total")
    expect agent.next_action("cents") == "add_column"
      and agent.on("back").steer("cancel") == "changed"
    _ = agent.heartbeat("total cents")

    expect agent.on("other").define_and_start("total", "sum") == "old_column_dropped"
    expect agent.steer("free-name") == "changed"
      and agent.on("other").steer("start") == "old_column_incomplete"
    expect agent.on("back").steer("free-name") == "changed"
      and agent.on("other").steer("start") == "changed"
  })
}

test "when a cancel races the order to add a column, the column is barred just if that was given" {
  with_server(() => {
    agent = begin_migration()
    answers = simulate(only: [], () => tasks.map_index(2, i => {
      if i == 0 { agent.next_action("total") } else { agent.steer("cancel") }
    }))

    expect answers[1] == "changed"
    expect report("reader", 1, "cents", "").status()
      == if answers[0] == "add_column" { 409 } else { 200 }
  })
}

// Mismatches and columns that come or go unasked, and the holds that they cause.
import server/scenarios
import ./agent { begin_migration }
import ./requests { engineer, instructed, report, restart, stage_of, steer, with_key, with_server }

with scenarios

test "a later fault doesn't hide a mismatch that still has to be repaired" {
  is_another_mismatch = each(false, true)
  with_server(() => {
    agent = begin_migration()
    agent.work_until("releasing_writers")
    _ = agent.confirm("mismatch", 5, 9)
    _ = if is_another_mismatch {
      agent.confirm("mismatch", 50, 59)
    } else {
      agent.heartbeat("cents")
    }

    restart()
    expect agent.status().json_at("hold") == `{"mismatch":{"first":5,"last":9}}`
    for then in ["wait", "drop_column"] {
      _ = agent.steer("resume")
      expect agent.next_action() == then
    }
  })
}

test "a mismatch doesn't strand a reader that has already switched" {
  stage = each("awaiting_writers", "measuring", "copying", "verifying")
  with_server(() => {
    agent = begin_migration()
    agent.work_until("switching_readers")
    expect report("reader", 1, "cents", "total cents").status() == 200
    expect agent.confirm("mismatch", 5, 9).status() == 204
    restart()
    _ = agent.steer("resume")
    agent.work_until(stage)

    expect steer("cancel").text_at("skipped.0.reason") == "readers_switched"
    expect report("writer", 1, "total", "total").text_at("error") == "unsafe_usage"
    expect report("writer", 2, "total", "total cents").status() == 200
    agent.work_until("switching_readers")
  })
}

test "a new column that vanishes isn't added again, empty, under a reader that has switched" {
  with_server(() => {
    agent = begin_migration()
    agent.work_until("switching_readers")
    expect report("reader", 1, "cents", "total cents").status() == 200
    for _ in 0..2 {
      _ = agent.steer("resume")
      expect agent.next_action("total") == "wait"
    }

    expect agent.blockers() == ["reader reads_only_new"]
    expect report("writer", 1, "total", "total").text_at("error") == "unsafe_usage"

    expect report("reader", 2, "total", "total cents").status() == 200
    expect agent.next_action("total") == "wait" and stage_of() == "adding"
    expect report("writer", 1, "total", "total").status() == 200
    expect steer("cancel").text_at("skipped.0.reason") == "readers_switched"
    _ = agent.steer("resume")
    expect agent.next_action("total") == "add_column"
  })
}

test "a new column that vanishes along with the old one is copied again before any drop" {
  with_server(() => {
    agent = begin_migration()
    agent.work_until("switching_readers")
    expect agent.next_action("") == "wait"

    // The table comes back from a backup, whose new column was still empty.
    for _ in 0..2 { _ = agent.steer("resume") }
    expect instructed().0 == "total"
    for then in ["wait", "measure"] { expect agent.next_action() == then }
  })
}

test "resuming after a clashing column was moved away doesn't approve the next one by that name" {
  with_server(() => {
    agent = begin_migration()
    _ = (agent.heartbeat(), agent.steer("resume"))
    expect agent.next_action("total", load: 99) == "wait"

    for _ in 0..3 { expect agent.next_action() == "wait" }
    expect agent.status().text_at("hold") == "new_column_exists"
  })
}

test "holds wait in the order that they came, and mismatches are joined only behind the first" {
  with_server(() => {
    agent = begin_migration()
    agent.work_until("releasing_writers")
    _ = (agent.confirm("mismatch", 5, 9), agent.confirm("mismatch", 50, 59))
    _ = (agent.steer("pause"), agent.heartbeat("cents"))
    _ = (agent.confirm("mismatch", 70, 79), agent.confirm("mismatch", 6, 7))
    expect agent.holds() == ["5 to 9", "50 to 79", "paused", "old_column_missing"]

    _ = steer("resume")
    expect agent.holds() == ["5 to 9", "50 to 79", "old_column_missing"]

    _ = (agent.steer("resume"), agent.confirm("mismatch", 1, 2))
    expect agent.holds() == ["50 to 79", "old_column_missing", "1 to 2"]
  })
}

test "a resume by name that repeats its idempotency key doesn't end the next hold" {
  with_server(() => {
    agent = begin_migration()
    agent.work_until("releasing_writers")
    _ = (agent.steer("pause"), agent.confirm("mismatch", 21, 30))
    for _ in 0..2 {
      reply = with_key(engineer(), "k").post("/migrations/to-cents/resume", `{"tenants":["acme"]}`)
      expect reply.status() == 200 and reply.body == `{"changed":["acme"],"skipped":[]}`
      restart()
    }

    expect agent.holds() == ["21 to 30"] and agent.next_action() == "wait"
  })
}

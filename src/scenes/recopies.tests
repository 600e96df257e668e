// Copying just a mismatch's rows again.
import tasks
import server/scenarios { anonymous }
import ./agent { TestAgent, add_tenant, begin_fleet, begin_migration }
import ./requests {
  define, overview, report, restart, restart_after_power_loss, retire, set_policy, shop, stage_of,
  steer, with_server,
}

with scenarios

fn TestAgent.expect_no_recopy(self) {
  before = @status().body
  expect @steer("recopy") == "cannot_recopy" and @status().body == before
}

fn TestAgent.percentages(self) -> (Int, Int) {
  shown = @status()
  (shown.int_at("progress.copied_percent"), shown.int_at("progress.verified_percent"))
}

test "a recopy repeats just the mismatched rows, and then verifies the rest" {
  with_server(() => {
    (a, _, _) = begin_fleet()
    a.find_mismatches([(61, 70)])
    expect stage_of("a") == "awaiting_writers" and a.stalls_on() == "engineer"
    expect not a.status().contains("progress")
    restart()

    expect steer("recopy", `{"tenants":["a"]}`).body == `{"changed":["a"],"skipped":[]}`
    shown = a.status()
    expect shown.text_at("stage") == "copying" and shown.int_at("round") == 2
    expect not shown.contains(`"hold"`)
    expect shown.json_at("progress")
      == `{"range":{"first":1,"last":100},"copied_percent":90,"verified_percent":60,"gaps":[{"first":61,"last":70}]}`
    stale = a.confirm("copied", 61, 70, round: 1)
    expect stale.status() == 409 and stale.text_at("error") == "stale_order"

    expect a.next_batch() == "copy 61 to 70 in round 2"
    _ = a.confirm("copied", 61, 70, round: 2)
    expect a.next_batch() == "verify 61 to 100 in round 2"
    _ = a.confirm("verified", 61, 100, round: 2)
    expect a.next_action() == "wait" and stage_of("a") == "switching_readers"
  })
}

test "mismatched rows that had been verified are verified again, and a recopy can follow another" {
  with_server(() => {
    (a, _, _) = begin_fleet()
    a.find_mismatches([(21, 30)])
    expect a.steer("recopy") == "changed"
    expect a.status().int_at("progress.copied_percent") == 90
    expect a.status().int_at("progress.verified_percent") == 50
    expect a.next_batch() == "copy 21 to 30 in round 2"
    _ = a.confirm("copied", 21, 30, round: 2)
    expect a.next_batch() == "verify 21 to 30 in round 2"
    expect a.status().json_at("progress.gaps") == `[{"first":21,"last":30},{"first":61,"last":100}]`

    _ = (a.confirm("verified", 21, 30, round: 2), a.confirm("mismatch", 91, 100, round: 2))
    expect a.steer("recopy") == "changed" and a.next_batch() == "copy 91 to 100 in round 3"
    _ = a.confirm("copied", 91, 100, round: 3)
    expect a.next_batch() == "verify 61 to 100 in round 3"
  })
}

test "a resume still starts the whole copy over, and no recopy can follow it" {
  with_server(() => {
    (a, _, _) = begin_fleet()
    a.find_mismatches([(61, 70)])
    expect a.steer("resume") == "changed"
    a.expect_no_recopy()
    order = a.heartbeat()
    expect order.text_at("orders.0.action") == "measure" and order.int_at("orders.0.round") == 2
  })
}

test "a mismatch that came during a pause can be recopied once the pause has ended" {
  with_server(() => {
    (a, _, _) = begin_fleet()
    a.verify_most()
    _ = (a.steer("pause"), a.confirm("mismatch", 61, 70))
    a.expect_no_recopy()
    expect a.steer("resume") == "changed" and a.steer("recopy") == "changed"
    a.expect_no_recopy()
    expect a.next_batch() == "copy 61 to 70 in round 2"
  })
}

test "a mismatch that's recopied no longer counts toward a halt" {
  with_server(() => {
    (a, b, _) = begin_fleet(`{"halt_at_mismatches":1}`)
    b.work_until("copying")
    a.find_mismatches([(61, 70)])
    expect b.stalls_on() == "halt"
    expect steer("recopy", `{"tenants":["a","b"]}`).body
      == `{"changed":["a"],"skipped":[{"tenant":"b","reason":"cannot_recopy"}]}`
    expect not overview().contains("halted_by") and b.next_batch() == "copy 1 to 100 in round 1"
  })
}

test "a recopy gets no orders while another tenant's mismatch halts the migration" {
  with_server(() => {
    (a, b, _) = begin_fleet()
    for agent in [a, b] { agent.find_mismatches([(61, 70)]) }
    set_policy(`{"halt_at_mismatches":1}`)
    expect a.steer("recopy") == "changed" and a.stalls_on() == "halt"
    expect b.steer("cancel") == "changed" and a.next_batch() == "copy 61 to 70 in round 2"
    b.expect_no_recopy()
  })
}

test "there's no recopy outside the measured keys, after verifying, or before a start" {
  (first, last) = each((91, 110), (0, 10), (100, 101))
  with_server(() => {
    (a, b, _) = (add_tenant("a"), add_tenant("b"), add_tenant("c"))
    _ = (define("to-cents", "total", "cents"), steer("start", `{"tenants":["a","b"]}`))
    a.find_mismatches([(first, last)])
    b.work_until("switching_readers")
    _ = b.confirm("mismatch", 61, 70)

    before = [a, b].map(agent => agent.status().body)
    reply = steer("recopy", `{"tenants":["a","b","c"]}`)
    for i in 0..3 {
      expect reply.text_at("skipped.{i}.reason") == "cannot_recopy"
    }

    expect [a, b].map(agent => agent.status().body) == before
    expect [a, b].map(agent => agent.status().int_at("hold.mismatch.last")) == [last, 70]
  })
}

test "a recopy that's refused changes nothing" {
  with_server(() => {
    (a, _, _) = begin_fleet()
    a.find_mismatches([(61, 70)])
    for (selection, status, code) in [
      (`{"all":true}`, 400, "bad_selection"),
      (`{"tenants":["a"],"all":true}`, 400, "bad_selection"),
      (`{}`, 400, "bad_selection"),
      (`{"tenants":["a","nobody"]}`, 404, "unknown_tenant"),
    ] {
      refusal = steer("recopy", selection)
      expect refusal.status() == status and refusal.text_at("error") == code
    }

    expect steer("recopy", `{"tenants":["a"]}`, "unknown").status() == 404
    for (client, status) in [(anonymous(), 401), (shop(), 403), (a.client, 403)] {
      expect client.post("/migrations/to-cents/recopy", `{"tenants":["a"]}`).status() == status
    }

    expect a.status().json_at("hold") == `{"mismatch":{"first":61,"last":70}}`
  })
}

test "a writer of one column rules out a recopy, even if it was refused or has gone" {
  (writes, has_gone) = (each("", "total", "cents", "total cents"), each(false, true))
  with_server(() => {
    agent = begin_migration()
    agent.find_mismatches([(61, 70)])
    _ = report("web-1", 1, "total", writes)
    if has_gone { retire("web-1") }
    restart()
    if writes is "total" | "cents" {
      agent.expect_no_recopy()
    } else {
      expect agent.steer("recopy") == "changed"
    }
  })
}

test "a column that vanishes after a mismatch rules out a recopy, even if it comes back" {
  present = each("", "total", "cents")
  with_server(() => {
    agent = begin_migration()
    agent.find_mismatches([(61, 70)])
    _ = (agent.heartbeat(present), agent.heartbeat())
    while agent.waiting_for() == "engineer" {
      agent.expect_no_recopy()
      expect agent.steer("resume") == "changed"
    }
  })
}

test "a recopy needs a copy slot, and can be sent again once one is free" {
  with_server(() => {
    (a, b, _) = begin_fleet(`{"max_copying":1}`)
    for agent in [a, b] { agent.find_mismatches([(61, 70)]) }
    expect steer("recopy", `{"tenants":["b","a"]}`).body
      == `{"changed":["b"],"skipped":[{"tenant":"a","reason":"cannot_recopy"}]}`
    a.expect_no_recopy()

    b.work_until("switching_readers")
    expect a.steer("recopy") == "changed" and a.next_batch() == "copy 61 to 70 in round 2"
  })
}

test "when a recopy races a heartbeat for the last copy slot, exactly one gets it" {
  with_server(() => {
    (a, b, _) = begin_fleet(`{"max_copying":1}`)
    a.find_mismatches([(61, 70)])
    b.work_until("awaiting_writers")
    answers = simulate(only: [], () => tasks.map_index(2, i => {
      if i == 0 { a.steer("recopy") } else { b.next_action() }
    }))

    expect answers is ["changed", "wait"] | ["cannot_recopy", "measure"]
  })
}

test "whatever fails, of two recopies and a resume, just one ends the hold" {
  with_server(() => {
    agent = begin_migration()
    agent.find_mismatches([(61, 70)])
    actions = ["recopy", "recopy", "resume"]
    replies = simulate(() => tasks.map_index(3, i => steer(actions[i], `{"tenants":["acme"]}`)))
    restart_after_power_loss()
    winners = [0, 1, 2].filter(i => {
      replies[i].end is :status(200) and replies[i].int_at("changed.size") == 1
    })

    expect winners.size <= 1
    if winners.is_empty() { _ = agent.steer("recopy") }
    order = agent.heartbeat()
    expect order.int_at("orders.0.round") == 2
    for i in winners {
      expect order.text_at("orders.0.action")
        == if actions[i] == "recopy" { "copy" } else { "measure" }
    }
  })
}

test "a second mismatch waits behind the first, and a recopy redoes both" {
  with_server(() => {
    agent = begin_migration()
    agent.find_mismatches([(61, 70), (21, 30), (21, 30)])
    expect agent.holds() == ["61 to 70", "21 to 30"]
    restart()

    expect agent.steer("recopy") == "changed" and agent.holds().is_empty()
    expect stage_of() == "copying" and agent.percentages() == (80, 50)
    expect agent.status().json_at("progress.gaps")
      == `[{"first":21,"last":30},{"first":61,"last":70}]`
    for first in [21, 61] {
      expect agent.next_batch() == "copy {first} to {first + 9} in round 2"
      _ = agent.confirm("copied", first, first + 9, round: 2)
    }

    expect agent.next_batch() == "verify 21 to 30 in round 2"
    expect agent.status().json_at("progress.gaps")
      == `[{"first":21,"last":30},{"first":61,"last":100}]`
    stale = agent.confirm("mismatch", 41, 50, round: 1)
    expect stale.status() == 409 and stale.text_at("error") == "stale_order"
  })
}

test "later mismatches are joined, and a recopy ends them all, but a resume just one" {
  action = each("recopy", "resume")
  with_server(() => {
    agent = begin_migration()
    agent.find_mismatches([(61, 70), (21, 30), (41, 50)])
    expect agent.holds() == ["61 to 70", "21 to 50"] and agent.steer(action) == "changed"
    if action == "recopy" {
      expect agent.holds().is_empty() and agent.percentages() == (60, 30)
      return
    }

    expect agent.holds() == ["21 to 50"]
    agent.expect_no_recopy()
    expect agent.steer("resume") == "changed" and agent.next_action() == "measure"
    expect agent.round() == 2
  })
}

test "mismatches that are sent side by side are all redone, unless a recopy got there first" {
  with_server(() => {
    agent = begin_migration()
    agent.find_mismatches([(61, 70)])
    went_ahead = simulate(only: [], () => tasks.map_index(3, i => {
      if i == 2 { return agent.steer("recopy") == "changed" }
      agent.confirm("mismatch", 10 * i + 1, 10 * i + 10).status() == 204
    }))

    redone = 10 * went_ahead.count(has_gone_ahead => has_gone_ahead)
    expect agent.holds().is_empty() and agent.percentages() == (100 - redone, 70 - redone)
  })
}

test "a later mismatch outside the measured keys rules out a recopy" {
  with_server(() => {
    agent = begin_migration()
    agent.find_mismatches([(61, 70), (21, 30), (91, 110)])
    agent.expect_no_recopy()
    expect agent.holds() == ["61 to 70", "21 to 110"]
  })
}

test "a mismatch is refused while a recopy is copying, and taken once it's verifying" {
  with_server(() => {
    agent = begin_migration()
    agent.find_mismatches([(61, 70)])
    expect agent.steer("recopy") == "changed"
    early = agent.confirm("mismatch", 21, 30, round: 2)
    expect early.status() == 409 and early.text_at("error") == "stale_order"
    expect agent.holds().is_empty()

    _ = agent.confirm("copied", 61, 70, round: 2)
    expect agent.next_batch() == "verify 61 to 100 in round 2"
    expect agent.confirm("mismatch", 21, 30, round: 2).status() == 204
    expect agent.steer("recopy") == "changed" and agent.next_batch() == "copy 21 to 30 in round 3"
  })
}

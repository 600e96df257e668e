// Rolling a migration out under a policy: its waves, copy slots, halts and approvals.
import tasks
import server/scenarios { anonymous }
import ./agent { add_tenant, begin_fleet, begin_migration }
import ./requests {
  define, engineer, overview, put_policy, report, restart, restart_after_power_loss, retire,
  set_policy, shop, stage_of, steer, with_server,
}

with scenarios

test "a policy is shown once it's set, and each one replaces the whole of the last" {
  with_server(() => {
    expect put_policy(`{}`).status() == 404
    _ = begin_migration()
    expect not overview().contains("policy")
    for policy in [`{"max_copying":5}`, `{}`] {
      set_policy(policy)
      restart()
      expect overview().json_at("policy") == policy
      expect not engineer().get("/migrations").contains("policy")
    }
  })
}

test "a policy that's refused changes nothing" {
  with_server(() => {
    (a, b, _) = begin_fleet(`{"waves":[["a"]]}`)
    for policy in [
      `{"max_copying":0}`,
      `{"halt_at_mismatches":0}`,
      `{"waves":[[]]}`,
      `{"waves":[["a"],["a"]]}`,
      `{"waves":[["b","b"]]}`,
      `{"approve_drop":true}`,
    ] {
      expect put_policy(policy).status() == 400
    }

    unknown = put_policy(`{"waves":[["nobody"]]}`)
    expect unknown.status() == 404 and unknown.text_at("error") == "unknown_tenant"
    for (client, status) in [(anonymous(), 401), (shop(), 403), (a.client, 403)] {
      expect client.put("/migrations/to-cents/policy", `{}`).status() == status
      expect client.post("/migrations/to-cents/approve-drop", `{"all":true}`).status() == status
    }

    expect b.stalls_on("total") == "earlier_wave"
    set_policy(`{}`)
    expect b.next_action("total") == "add_column"
  })
}

test "a halt is shown before the instances, and they before a wave, and that before the load" {
  with_server(() => {
    (a, b, _) = begin_fleet(`{"waves":[["a"]],"halt_at_mismatches":1}`)
    a.work_until("verifying")
    _ = (a.confirm("mismatch", 5, 9), report("early", 1, "cents", "", tenant: "b"))
    _ = b.heartbeat("total", load: 99)
    expect b.waiting_for() == "halt" and b.status().text_at("blockers.0.instance") == "early"
    expect a.steer("resume") == "changed" and b.waiting_for() == "instances"
    retire("early")
    expect b.waiting_for() == "earlier_wave" and b.status().json_at("blockers") == "[]"
    set_policy(`{}`)
    expect b.waiting_for() == "lower_load"
  })
}

test "a wave starts only while every tenant of the earlier ones has passed" {
  with_server(() => {
    (a, b, c) = begin_fleet(`{"waves":[["a"],["b"]]}`)
    for stage in ["pending", "switching_readers", "releasing_writers"] {
      a.work_until(stage)
      if stage == "releasing_writers" { expect a.steer("pause") == "changed" }
      expect [b, c].all(agent => agent.stalls_on("total") == "earlier_wave")
      expect overview().json_at("current_wave") == `{"number":1,"remaining":["a"]}`
    }

    expect a.steer("resume") == "changed"
    expect b.next_action("total") == "add_column" and c.stalls_on("total") == "earlier_wave"
    expect overview().json_at("current_wave") == `{"number":2,"remaining":["b"]}`
    b.work_until("releasing_writers")
    expect c.next_action("total") == "add_column" and not overview().contains("current_wave")
  })
}

test "a canceled tenant keeps later waves waiting until it's taken off the list" {
  with_server(() => {
    (a, b, c) = begin_fleet(`{"waves":[["a"],["b"]]}`)
    a.work_until("copying")
    expect a.steer("cancel") == "changed" and b.stalls_on("total") == "earlier_wave"

    expect c.stalls_on() == "engineer" and c.status().text_at("hold") == "new_column_exists"
    expect c.steer("resume") == "changed" and c.stalls_on() == "earlier_wave"
    expect stage_of("c") == "pending"

    set_policy(`{"waves":[["b"]]}`)
    expect b.next_action("total") == "add_column"
  })
}

test "waves that are set late count who has passed, wait for the unstarted, and move nobody back" {
  with_server(() => {
    (a, b, c) = begin_fleet()
    _ = (add_tenant("z"), add_tenant("z-2"))
    a.work_until("done")
    b.work_until("copying")
    set_policy(`{"waves":[["a"],["z-2","z"],["b"]]}`)
    expect overview().json_at("current_wave") == `{"number":2,"remaining":["z","z-2"]}`
    expect b.next_action() == "copy" and c.stalls_on("total") == "earlier_wave"
  })
}

test "a fault in a tenant that had passed stops later waves again" {
  is_mismatch = each(false, true)
  with_server(() => {
    (a, b, c) = begin_fleet(`{"waves":[["a"]]}`)
    a.work_until("dropping")
    expect b.next_action("total") == "add_column"
    _ = if is_mismatch { a.confirm("mismatch", 5, 9) } else { a.heartbeat("total") }
    expect b.next_action("total") == "add_column" and c.stalls_on("total") == "earlier_wave"
  })
}

test "a done tenant that shows drift has passed its wave" {
  with_server(() => {
    (a, b, _) = begin_fleet(`{"waves":[["a"]]}`)
    a.work_until("done")
    expect a.stalls_on("total") == "engineer" and a.status().contains("drift")
    expect not overview().contains("current_wave") and b.next_action("total") == "add_column"
  })
}

test "a paused tenant keeps its copy slot, and one whose copy is discarded needs another" {
  with_server(() => {
    (a, b, _) = begin_fleet(`{"max_copying":1}`)
    for agent in [a, b] { agent.work_until("awaiting_writers") }
    expect a.next_action() == "measure" and b.stalls_on() == "copy_slot"
    expect a.next_action(load: 99) == "wait" and b.stalls_on() == "copy_slot"
    expect a.steer("pause") == "changed" and b.stalls_on() == "copy_slot"

    expect a.steer("resume") == "changed"
    expect report("web-1", 1, "total", "total", tenant: "a").status() == 200
    expect b.next_action() == "measure" and a.stalls_on() == "instances"
    _ = report("web-1", 2, "total", "total cents", tenant: "a")
    expect a.stalls_on() == "copy_slot"

    b.work_until("switching_readers")
    order = a.heartbeat()
    expect order.text_at("orders.0.action") == "measure" and order.int_at("orders.0.round") == 2
  })
}

test "lowering the number of copy slots stops no copy that has begun" {
  with_server(() => {
    (a, b, c) = begin_fleet(`{"max_copying":2}`)
    for agent in [a, b] { agent.work_until("copying") }
    c.work_until("awaiting_writers")
    set_policy(`{"max_copying":1}`)
    for agent in [a, b] {
      expect agent.next_action() == "copy" and c.stalls_on() == "copy_slot"
      agent.work_until("verifying")
      expect c.stalls_on() == "copy_slot"
      agent.work_until("switching_readers")
    }

    expect c.next_action() == "measure"
  })
}

test "when twenty heartbeats race for three copy slots, exactly three get one" {
  set_time_limit(5m)
  with_server(() => {
    agents = List.filled_by(20, i => add_tenant("t{i}"))
    _ = (define("to-cents", "total", "cents"), steer("start"))
    set_policy(`{"max_copying":3}`)
    for agent in agents { _ = (agent.heartbeat("total"), agent.heartbeat()) }
    actions = simulate(only: [], () => tasks.map_index(20, i => agents[i].next_action()))
    expect actions.count(action => action == "measure") == 3
    expect overview().json_at("stages") == `{"awaiting_writers":17,"measuring":3}`
  })
}

test "whatever fails, a copy slot that was handed out stays taken" {
  with_server(() => {
    (a, b, c) = begin_fleet(`{"max_copying":1}`)
    agents = [a, b, c]
    for agent in agents { agent.work_until("awaiting_writers") }
    replies = simulate(() => tasks.map_index(3, i => agents[i].heartbeat()))
    restart_after_power_loss()
    actions = agents.map(agent => agent.next_action())
    expect actions.count(action => action == "measure") == 1
    for i, reply in replies {
      if reply.end is :status(200) {
        expect reply.contains("measure") == (actions[i] == "measure")
      }
    }
  })
}

test "a mismatch halts its migration on every tenant, and loses no progress" {
  with_server(() => {
    (a, b, c) = begin_fleet(`{"halt_at_mismatches":1}`)
    for (agent, stage) in [(a, "verifying"), (b, "copying"), (c, "dropping")] {
      agent.work_until(stage)
    }

    expect a.confirm("mismatch", 5, 9).status() == 204
    expect b.confirm("copied", 1, 50).status() == 204
    for _ in 0..2 {
      expect overview().json_at("halted_by") == `["a"]`
      expect [a, b, c].map(agent => agent.stalls_on()) == ["engineer", "halt", "halt"]
      restart()
      expect steer("resume").int_at("changed.size") == 0
    }

    expect b.on("other").define_and_start("x", "y") == "changed"
    orders = b.heartbeat("total cents x")
    expect orders.int_at("orders.size") == 1 and orders.text_at("orders.0.action") == "add_column"

    expect a.steer("resume") == "changed" and not overview().contains("halted_by")
    order = b.heartbeat()
    expect order.text_at("orders.0.action") == "copy" and order.int_at("orders.0.round") == 1
    expect order.json_at("orders.0.range") == `{"first":51,"last":100}`
    expect c.next_action() == "drop_column"
  })
}

test "a mismatch that came during a pause counts toward a halt" {
  with_server(() => {
    (a, b, c) = begin_fleet(`{"halt_at_mismatches":2}`)
    for (agent, stage) in [(a, "verifying"), (b, "verifying"), (c, "copying")] {
      agent.work_until(stage)
    }

    _ = a.confirm("mismatch", 5, 9)
    expect not overview().contains("halted_by") and c.next_action() == "copy"

    _ = (b.steer("pause"), b.confirm("mismatch", 5, 9))
    expect overview().json_at("halted_by") == `["a","b"]` and c.stalls_on() == "halt"
    expect b.steer("resume") == "changed"
    expect overview().json_at("halted_by") == `["a","b"]` and c.stalls_on() == "halt"
    expect a.steer("cancel") == "changed" and c.next_action() == "copy"
  })
}

test "a halted tenant's heartbeat moves nothing on but notices a fault, until a new policy" {
  with_server(() => {
    (a, b, c) = begin_fleet()
    for (agent, stage) in [(a, "releasing_writers"), (b, "copying"), (c, "dropping")] {
      agent.work_until(stage)
    }

    _ = (a.confirm("mismatch", 5, 9), a.confirm("mismatch", 50, 59))
    set_policy(`{"halt_at_mismatches":1}`)
    expect c.stalls_on("cents") == "halt"
    expect b.next_action("total") == "wait" and b.status().text_at("hold") == "new_column_missing"

    set_policy(`{"halt_at_mismatches":2}`)
    expect c.next_action("cents") == "wait" and stage_of("c") == "done"
  })
}

test "once a mismatch is acknowledged, no tenant that it holds up starts, whatever it raced" {
  with_server(() => {
    (a, b, c) = begin_fleet(each(`{"waves":[["a"]]}`, `{"halt_at_mismatches":1}`))
    a.work_until("releasing_writers")
    actions = simulate(only: [], () => tasks.map_index(2, i => {
      if i == 0 { return b.next_action("total") }
      expect a.confirm("mismatch", 5, 9).status() == 204
      c.next_action("total")
    }))

    expect stage_of("b") == if actions[0] == "add_column" { "adding" } else { "pending" }
    expect actions[1] == "wait" and stage_of("c") == "pending"
  })
}

test "a drop waits for an approval, and then still for the instances" {
  with_server(() => {
    (a, b, _) = begin_fleet(`{"approve_drops":true}`)
    a.work_until("releasing_writers")
    b.work_until("copying")
    expect a.stalls_on() == "approval"

    expect report("web-1", 1, "cents", "total cents", tenant: "a").status() == 200
    expect steer("approve-drop").body
      == `{"changed":["a"],"skipped":[{"tenant":"b","reason":"not_awaiting_approval"},{"tenant":"c","reason":"not_awaiting_approval"}]}`
    expect a.stalls_on() == "instances"
    _ = report("web-1", 2, "cents", "cents", tenant: "a")
    expect a.next_action() == "drop_column"

    b.work_until("releasing_writers")
    expect b.stalls_on() == "approval"
    for action in ["approve-drop", "pause", "resume"] { expect b.steer(action) == "changed" }
    expect b.stalls_on() == "approval" and b.steer("approve-drop") == "changed"
    restart()
    expect b.next_action() == "drop_column"
  })
}

test "a fault withdraws an approval, unless the drop has been ordered" {
  fault = each("mismatch", "total", "cents")
  with_server(() => {
    (a, b, _) = begin_fleet(`{"approve_drops":true}`)
    for agent in [a, b] { agent.work_until("releasing_writers") }
    expect steer("approve-drop").json_at("changed") == `["a","b"]`
    _ = if fault == "mismatch" { a.confirm("mismatch", 5, 9) } else { a.heartbeat(fault) }
    expect a.steer("approve-drop") == "not_awaiting_approval"
    expect a.steer("resume") == "changed" and a.stalls_on() == "approval"

    expect b.next_action() == "drop_column"
    _ = (b.confirm("mismatch", 5, 9), b.steer("resume"))
    expect b.next_action() == "drop_column"
  })
}

test "only a tenant that needs an approval gets one, and a new policy doesn't withdraw it" {
  with_server(() => {
    expect steer("approve-drop").status() == 404
    (a, b, _) = begin_fleet(`{"approve_drops":false}`)
    a.work_until("releasing_writers")
    b.work_until("dropping")
    expect a.steer("approve-drop") == "not_awaiting_approval"

    set_policy(`{"approve_drops":true}`)
    expect a.stalls_on() == "approval" and b.next_action() == "drop_column"
    expect a.steer("approve-drop") == "changed"
    for agent in [a, b, add_tenant("not-started")] {
      expect agent.steer("approve-drop") == "not_awaiting_approval"
    }

    for policy in [`{}`, `{"approve_drops":true}`] { set_policy(policy) }
    expect a.next_action() == "drop_column"
  })
}

test "when a pause races an approval and a heartbeat, no approval is left over" {
  with_server(() => {
    (a, _, _) = begin_fleet(`{"approve_drops":true}`)
    a.work_until("releasing_writers")
    answers = simulate(only: [], () => tasks.map_index(3, i => match i {
      0 => a.steer("approve-drop")
      1 => a.steer("pause")
      else => a.next_action()
    }))

    expect a.steer("resume") == "changed"
    if answers[2] == "drop_column" {
      expect answers[0] == "changed"
    } else {
      expect a.stalls_on() == "approval"
    }
  })
}

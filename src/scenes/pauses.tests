// Pausing and resuming, by name or for everyone.
import json
import tasks
import server/scenarios { count_writes_containing, Reply }
import ./agent { Standing, TestAgent, add_tenant, begin_migration }
import ./requests {
  define, engineer, restart_after_power_loss, stage_of, steer, with_key, with_server,
}

with scenarios

test "resuming everyone ends a pause, but a mismatch has to be resumed by name" {
  with_server(() => {
    (acme, globex) = (begin_migration(), add_tenant("globex"))
    _ = steer("start")
    for agent in [acme, globex] { agent.work_until("verifying") }
    expect acme.confirm("mismatch", 5, 9).status() == 204
    expect steer("pause").json_at("changed") == `["acme","globex"]`
    expect globex.next_action() == "wait"

    expect steer("resume").json_at("changed") == `["acme","globex"]`
    expect steer("resume").json_at("skipped")
      == `[{"tenant":"acme","reason":"held_by_fault"},{"tenant":"globex","reason":"not_held"}]`
    expect acme.next_action() == "wait" and globex.next_action() == "verify"
    _ = acme.steer("resume")
    expect acme.next_action() == "measure"
  })
}

test "ending a pause doesn't clear a fault that came during it" {
  stage = each("pending", "releasing_writers")
  selection = each(`{"tenants":["acme"]}`, `{"all":true}`)
  with_server(() => {
    agent = begin_migration()
    agent.work_until(stage)
    _ = steer("pause")
    _ = if stage == "pending" { agent.heartbeat() } else { agent.confirm("mismatch", 5, 9) }
    expect agent.status().int_at("later_holds.size") == 1
    _ = steer("resume", selection)
    for _ in 0..3 { expect agent.next_action() == "wait" }
    expect stage_of() == stage and agent.status().text_at("waiting_for") == "engineer"
  })
}

test "pausing everyone also holds a tenant that has a fault, once that's resumed" {
  with_server(() => {
    (x, y) = (begin_migration(), add_tenant("globex"))
    _ = steer("start")
    x.work_until("releasing_writers")
    y.work_until("copying")
    _ = x.confirm("mismatch", 5, 9)
    expect steer("pause").body == `{"changed":["acme","globex"],"skipped":[]}`
    expect steer("pause").body
      == `{"changed":[],"skipped":[{"tenant":"acme","reason":"already_held"},{"tenant":"globex","reason":"already_held"}]}`
    expect x.holds() == ["5 to 9", "paused"]

    expect x.steer("resume") == "changed" and x.holds() == ["paused"] and x.next_action() == "wait"
    expect steer("resume").int_at("changed.size") == 2 and x.next_action() == "drop_column"
  })
}

test "a pause behind a mismatch ends when everyone is resumed, and outlasts a recopy" {
  with_server(() => {
    agent = begin_migration()
    agent.find_mismatches([(61, 70)])
    expect agent.steer("pause") == "changed"
    expect steer("resume").json_at("changed") == `["acme"]` and agent.holds() == ["61 to 70"]
    expect steer("resume").text_at("skipped.0.reason") == "held_by_fault"

    expect agent.steer("pause") == "changed" and agent.steer("recopy") == "changed"
    expect stage_of() == "copying" and agent.round() == 2
    expect agent.holds() == ["paused"] and agent.next_action() == "wait"
    expect agent.steer("resume") == "changed" and agent.next_batch() == "copy 61 to 70 in round 2"
  })
}

test "when a pause races the end of a mismatch, the tenant is left paused" {
  action = each("resume", "recopy")
  with_server(() => {
    agent = begin_migration()
    agent.find_mismatches([(61, 70)])
    answers = simulate(
      only: [],
      () => tasks.map_index(2, i => agent.steer(if i == 0 { action } else { "pause" })),
    )
    expect answers == ["changed", "changed"] and agent.holds() == ["paused"]
  })
}

type Trouble = mismatch | lose_old | lose_new | pause | pause_all | resume | resume_all | recopy
type Troubles = List<Trouble> where it.size <= 12
type Busy = pending | adding | measuring | copying | verifying | releasing_writers | dropping

test "whatever else holds a tenant, it gets no order from a pause until that pause is resumed" (
  stage: Busy,
  troubles: Troubles,
) {
  set_time_limit(5m)
  with_server(() => {
    agent = begin_migration()
    agent.work_until(stage.name)
    var is_paused = false
    for trouble in troubles {
      before = agent.holds()
      match trouble {
        :mismatch => _ = agent.confirm("mismatch", 5, 9, agent.round())
        :lose_old => _ = agent.heartbeat(if stage == :dropping { "" } else { "cents" })
        :lose_new => _ = agent.heartbeat("total")
        :recopy => _ = agent.steer("recopy")
        :pause | :pause_all => {
          reply = if trouble == :pause {
            steer("pause", `{"tenants":["acme"]}`)
          } else {
            steer("pause")
          }

          expect reply.int_at("changed.size") == if is_paused { 0 } else { 1 }
          expect agent.holds() == if is_paused { before } else { before + ["paused"] }
          is_paused = true
        }
        :resume => {
          _ = agent.steer("resume")
          if before is ["paused", ..] { is_paused = false }
        }
        :resume_all => {
          expect steer("resume").int_at("changed.size") == if is_paused { 1 } else { 0 }
          expect agent.holds() == before.filter(hold => hold != "paused")
          is_paused = false
        }
      }

      expect agent.holds().has("paused") == is_paused
      if is_paused { expect agent.next_action() == "wait" }
    }
  })
}

// Starts the migration on "t0" and so on, and then on "z", which comes last and is in `dropping`.
fn begin_crowd(size: Int) -> TestAgent {
  for i in 0..size - 1 { _ = engineer().put("/tenants/t{i}", `{}`) }
  last = add_tenant("z")
  _ = (define("to-cents", "total", "cents"), steer("start"))
  last.work_until("dropping")
  last
}

fn count_paused() -> Int {
  page = engineer().get("/migrations/to-cents/tenants?limit=200")
  json.decode<List<Standing>>(page.json_at("items"))
    .count(standing => standing.hold is some(:paused))
}

fn steer_all_once(action: Str, key: Str) -> Reply {
  with_key(engineer(), key).post("/migrations/to-cents/{action}", `{"all":true}`)
}

// One change has a limit on its time and its size, so it mustn't grow with the fleet.
test "everyone is paused and resumed, with a write for every 100 tenants at least" {
  size = each(1, 100, 101, 200)
  with_server(() => {
    _ = begin_crowd(size)
    for (action, paused) in [("pause", size), ("resume", 0)] {
      writes_before = count_writes_containing("to-cents")
      expect steer(action).int_at("changed.size") == size and count_paused() == paused
      expect count_writes_containing("to-cents") - writes_before >= size.ceil_div(100)
    }
  })
}

test "a pause or a resume of everyone that repeats its idempotency key isn't done again" {
  with_server(() => {
    _ = begin_crowd(101)
    (pause, resume) = (steer_all_once("pause", "p"), steer_all_once("resume", "r"))
    expect steer_all_once("pause", "p").body == pause.body and count_paused() == 0
    expect steer_all_once("pause", "r").text_at("error") == "key_reused" and count_paused() == 0
    _ = steer("pause")
    expect steer_all_once("resume", "r").body == resume.body and count_paused() == 101
  })
}

test "whatever fails, everyone is paused or resumed by a 200, and a repeat completes the rest" {
  set_time_limit(5m)
  action = each("pause", "resume")
  with_server(() => {
    last = begin_crowd(101)
    if action == "resume" { _ = steer("pause") }
    reply = simulate(() => steer_all_once(action, "k"))
    restart_after_power_loss()
    if reply.end is not :status(200) { expect steer_all_once(action, "k").status() == 200 }
    expect count_paused() == if action == "pause" { 101 } else { 0 }
    expect last.next_action() == if action == "pause" { "wait" } else { "drop_column" }
  })
}

test "when a pause races a resume of everyone, one of them comes wholly after the other" {
  set_time_limit(5m)
  with_server(() => {
    _ = (begin_crowd(101), steer("pause"))
    replies = simulate(only: [], () => tasks.map_index(2, i => steer(["resume", "pause"][i])))
    paused = replies[1].int_at("changed.size")
    expect replies[0].int_at("changed.size") == 101
      and paused is 0 | 101
      and count_paused() == paused
  })
}

test "a resume of everyone that's under way doesn't undo a pause that's sent after it" {
  set_time_limit(5m)
  with_server(() => {
    last = begin_crowd(101)
    _ = steer("pause")
    has_paused = simulate(only: [], () => tasks.map_index(2, i => {
      if i == 0 { return steer("resume").status() == 200 }
      has_begun = not engineer().get("/tenants/t0/migrations/to-cents").contains("paused")
      has_begun and steer("pause", `{"tenants":["z"]}`).status() == 200
    }))

    expect last.next_action() == if has_paused[1] { "wait" } else { "drop_column" }
  })
}

// What a finished migration leaves: its instruction, and the bar on the name that it dropped.
import server/scenarios
import ./agent { add_tenant, begin_migration }
import ./requests {
  define, instructed, instructions_for, report, restart, retire, steer, with_server,
}

with scenarios

test "a dropped column can't be used until the database has one by that name again" {
  with_server(() => {
    agent = begin_migration()
    agent.work_until("done")
    expect report("web-1", 1, "cents", "total cents").text_at("error") == "unsafe_usage"

    _ = agent.on("back").define_and_start("cents", "total")
    expect agent.next_action("cents") == "add_column"
    _ = agent.heartbeat("total cents")
    expect report("web-1", 1, "cents", "total cents").status() == 200
  })
}

test "a delayed heartbeat doesn't bring a dropped column back into use" {
  has_way_back = each(false, true)
  with_server(() => {
    agent = begin_migration()
    agent.work_until("done")
    if has_way_back { _ = agent.on("back").define_and_start("cents", "total") }

    for revision in 1..=3 {
      expect agent.next_action("total cents") == "wait"
      restart()
      expect report("web-1", revision, "total", "total").json_at("refused_by") == `["to-cents"]`
    }

    _ = (steer("cancel", migration: "back"), define("again", "total", "pence"))
    expect steer("start", migration: "again").text_at("skipped.0.reason") == "old_column_dropped"
  })
}

test "an engineer frees a dropped name, on a tenant whose database lists it again" {
  with_server(() => {
    (acme, globex) = (begin_migration(), add_tenant("globex"))
    _ = steer("start")
    expect steer("free-name").text_at("skipped.0.reason") == "name_not_barred"
    for agent in [acme, globex] { agent.work_until("done") }

    _ = acme.heartbeat("total cents")
    expect steer("free-name").body
      == `{"changed":["acme"],"skipped":[{"tenant":"globex","reason":"column_not_listed"}]}`
    expect report("web-1", 1, "total", "total").status() == 200
    expect report("web-1", 1, "total", "total", tenant: "globex").status() == 409

    _ = define("again", "total", "pence")
    expect steer("start", migration: "again").json_at("changed") == `["acme"]`
  })
}

test "a later migration supersedes the instruction of a finished one" {
  (ending, from, to) =
    each(("canceled", "total", "cents"), ("done", "cents", "total"), ("done", "cents", "pence"))
  name = each("a-sorts-first", "z-sorts-last")
  with_server(() => {
    first = begin_migration()
    if ending == "done" { first.work_until("done") } else { _ = steer("cancel") }
    second = first.on(name)
    _ = second.define_and_start(from, to)
    for step, stage in ["pending", "adding", "copying", "switching_readers", "dropping", "done"] {
      second.work_until(stage, from, to)
      (reads, writes) = instructed()
      expect reads == if step < 3 { from } else { to }
      expect report("web-{stage}", 1, reads, writes).status() == 200
      retire("web-{stage}")
    }

    expect instructions_for("acme")
      .contains("\"stage\":\"{ending}\",\"reads\":[],\"writes\":[],\"superseded_by\":\"{name}\"")
  })
}

test "a finished migration's instruction stands if a later one only reuses the name that it dropped" {
  with_server(() => {
    first = begin_migration()
    first.work_until("done")
    _ = first.on("rename").define_and_start("sum", "total")
    first.on("rename").work_until("done", "cents sum", "cents total")
    expect instructed() == ("cents total", "cents total")
    expect report("web-1", 1, "cents total", "cents total").status() == 200
  })
}

test "a customer whose database never had the old column isn't told to use it" {
  present = each("cents", "pence")
  with_server(() => {
    agent = add_tenant("acme")
    _ = (agent.heartbeat(present), define("to-cents", "total", "cents"), steer("start"))
    expect instructed() == ("", "")
    _ = agent.heartbeat(present)
    expect instructed() == ("", "") and agent.status().text_at("hold") == "old_column_missing"
    _ = steer("cancel")
    expect report("web-1", 1, present, present).body == `{"instructions":[]}`

    _ = agent.heartbeat("total")
    expect instructed() == ("total", "total")
  })
}

test "a canceled migration doesn't send instances to a column that a later one adds, or bars" {
  with_server(() => {
    agent = add_tenant("acme")
    _ = (agent.on("on").define_and_start("cents", "amount"), agent.on("on").steer("cancel"))
    _ = agent.define_and_start("total", "cents")
    expect agent.next_action("total") == "add_column"
    expect agent.next_action("total cents", load: 99) == "wait"
    expect instructed() == ("total", "total")
    expect agent.steer("cancel") == "changed" and instructed() == ("total", "total")
  })
}

// What engineers see of each tenant.
import server/scenarios
import ./agent { add_tenant, begin_migration }
import ./requests { engineer, report, retire, steer, with_server }

with scenarios

test "engineers see exactly who blocks each step" {
  with_server(() => {
    (agent, _) = (begin_migration(), add_tenant("globex"))
    _ = report("reader", 1, "total", "id")
    _ = report("writer", 1, "", "total")
    _ = report("bystander", 1, "id", "id")
    _ = report("elsewhere", 1, "total", "total", tenant: "globex")
    agent.work_until("awaiting_writers")
    expect agent.blockers() == ["writer writes_only_old"]
    expect agent.status().text_at("blockers.0.owner") == "app:shop"
    expect agent.status().text_at("waiting_for") == "instances"

    _ = report("writer", 2, "", "total cents")
    agent.work_until("switching_readers")
    expect agent.blockers() == ["reader still_reads_old"]

    retire("reader")
    agent.work_until("releasing_writers")
    expect agent.blockers() == ["writer still_writes_old"]
    expect engineer().get("/instances/reader").text_at("retired.by") == "app:shop"
    expect engineer().get("/instances/writer").json_at("tenants") == `["acme"]`
  })
}

test "a refused report doesn't hide the one before it" {
  with_server(() => {
    agent = begin_migration()
    agent.work_until("switching_readers")
    _ = report("web-1", 1, "total", "total cents")

    // Another migration refuses the report in which it stops reading the old column.
    _ = (agent.on("other").define_and_start("a", "b"), agent.heartbeat("total cents a"))
    expect report("web-1", 2, "cents b", "total cents").json_at("refused_by") == `["other"]`
    _ = agent.heartbeat("total cents a")
    expect agent.blockers() == ["web-1 still_reads_old"]
    expect agent.status().json_at("blockers.0.was_refused") == "true"
    expect agent.status().text_at("stage") == "switching_readers"
  })
}

test "engineers see a copy's progress, and what else it's waiting for" {
  with_server(() => {
    agent = begin_migration()
    agent.work_until("copying")
    _ = agent.confirm("copied", 1, 40)
    expect agent.status().int_at("progress.copied_percent") == 40
    expect agent.status().json_at("progress.gaps") == `[{"first":41,"last":100}]`
    expect agent.status().text_at("waiting_for") == "agent"

    _ = agent.heartbeat(load: 99)
    expect agent.status().text_at("waiting_for") == "lower_load"

    agent.work_until("verifying")
    _ = agent.confirm("mismatch", 5, 9)
    expect agent.status().text_at("waiting_for") == "engineer"
    expect agent.status().json_at("hold") == `{"mismatch":{"first":5,"last":9}}`
  })
}

test "tenants are counted and listed by stage, a page at a time" {
  with_server(() => {
    begin_migration().work_until("copying")
    _ = (add_tenant("globex"), add_tenant("initech"), steer("start"))
    expect engineer().get("/migrations/to-cents").json_at("stages") == `{"pending":2,"copying":1}`
    expect engineer().get("/migrations").text_at("items.0.migration") == "to-cents"
    expect engineer().get("/migrations/to-cents/tenants").int_at("items.size") == 3
    expect engineer().get("/tenants").int_at("items.size") == 3
    expect engineer().get("/tenants/acme").int_at("last_heartbeat.load") == 10
    expect engineer().get("/tenants/acme/migrations").text_at("items.0.stage") == "copying"

    path = "/migrations/to-cents/tenants?stage=pending&limit=1"
    first = engineer().get(path)
    expect first.text_at("items.0.tenant") == "globex"
    expect engineer().get("{path}&from={first.text_at("next")}").text_at("items.0.tenant")
      == "initech"
  })
}

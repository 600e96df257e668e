// Registering tenants, defining and starting a migration, and how any action selects its tenants.
import server/scenarios
import ./agent { add_tenant, begin_migration }
import ./requests { define, engineer, restart, steer, with_server }

with scenarios

test "a tenant is registered once, and survives a crash" {
  with_server(() => {
    agent = add_tenant("acme")
    restart()
    expect engineer().put("/tenants/acme", `{"max_load":50}`).status() == 200
    expect engineer().put("/tenants/acme", `{"max_load":101}`).status() == 400
    expect agent.heartbeat().status() == 200
  })
}

test "a migration's plan is fixed, and names two columns" {
  with_server(() => {
    expect define("to-cents", "total", "cents").status() == 201
    expect define("to-cents", "total", "cents").status() == 200
    expect define("to-cents", "total", "pence").text_at("error") == "name_taken"
    expect define("other", "total", "TOTAL").text_at("error") == "same_column"
    expect define("other", "total", "a; drop").status() == 400
  })
}

test "a migration starts on chosen tenants, and then on the rest" {
  with_server(() => {
    _ = (add_tenant("acme"), add_tenant("globex"))
    expect steer("start").status() == 404
    _ = define("to-cents", "total", "cents")
    expect steer("start", `{}`).text_at("error") == "bad_selection"
    expect steer("start", `{"tenants":["acme"],"all":true}`).text_at("error") == "bad_selection"
    expect steer("start", `{"tenants":["acme","nobody"]}`).text_at("error") == "unknown_tenant"
    expect steer("start", `{"tenants":["acme","acme"]}`).body == `{"changed":["acme"],"skipped":[]}`
    expect steer("start").body
      == `{"changed":["globex"],"skipped":[{"tenant":"acme","reason":"already_started"}]}`
  })
}

test "two unfinished migrations never share a column" {
  (old_column, new_column) = each(("Total", "x"), ("cents", "x"), ("x", "total"), ("x", "cents"))
  with_server(() => {
    _ = begin_migration()
    _ = define("other", old_column, new_column)
    expect steer("start", migration: "other").text_at("skipped.0.reason")
      == "column_in_another_migration"
  })
}

test "every action reads its selection in the same way, and a bad or empty one changes nothing" {
  with_server(() => {
    agent = begin_migration()
    agent.work_until("copying")
    before = agent.status().body
    for action in ["start", "pause", "resume", "cancel", "recopy", "free-name", "approve-drop"] {
      for (migration, selection, status, code) in [
        ("unknown", `{}`, 404, "not_found"),
        ("to-cents", `{}`, 400, "bad_selection"),
        ("to-cents", `{"all":false}`, 400, "bad_selection"),
        ("to-cents", `{"tenants":["acme","nobody"]}`, 404, "unknown_tenant"),
      ] {
        refusal = steer(action, selection, migration)
        expect refusal.status() == status and refusal.text_at("error") == code
      }

      reply = steer(action, `{"tenants":[]}`)
      expect reply.status() == 200 and reply.body == `{"changed":[],"skipped":[]}`
    }

    expect agent.status().body == before
  })
}

test "each action says why it skips a tenant that's unstarted, done or canceled" {
  with_server(() => {
    (x, y, z) = (add_tenant("x"), add_tenant("y"), add_tenant("z"))
    _ = (define("to-cents", "total", "cents"), y.steer("start"), z.steer("start"))
    y.work_until("done")
    expect z.steer("cancel") == "changed"
    for (action, reasons) in [
      ("pause", "not_started finished finished"),
      ("resume", "not_started finished finished"),
      ("cancel", "not_started finished finished"),
      ("free-name", "not_started column_not_listed name_not_barred"),
      ("recopy", "cannot_recopy cannot_recopy cannot_recopy"),
      ("approve-drop", "not_awaiting_approval not_awaiting_approval not_awaiting_approval"),
    ] {
      expect [x, y, z].map(agent => agent.steer(action)).join(" ") == reasons
    }
  })
}

test "named tenants are taken once each in the order given, and everyone in the order of names" {
  with_server(() => {
    for tenant in ["z", "x", "y"] { _ = add_tenant(tenant) }
    _ = (define("to-cents", "total", "cents"), steer("start"))
    expect steer("pause", `{"tenants":["z","x","z"]}`).body == `{"changed":["z","x"],"skipped":[]}`
    expect steer("pause").body
      == `{"changed":["y"],"skipped":[{"tenant":"x","reason":"already_held"},{"tenant":"z","reason":"already_held"}]}`
    expect steer("resume", `{"all":false,"tenants":["y","x"]}`).json_at("changed") == `["y","x"]`
  })
}

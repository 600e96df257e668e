// Registering tenants, defining and starting a migration, and how any action selects its tenants.
import server/scenarios
import ./agent { add_tenant, begin_migration }
import ./requests { define, engineer, restart, steer, with_server }

with scenarios

test "a tenant is registered once, and survives a crash" {
  with_server(() => {
    agent = add_tenant("acme")
    restart()
    expect engineer().put("/tenants/acme", `{"max_load":50}`).status() == 200
    expect engineer().put("/tenants/acme", `{"max_load":101}`).status() == 400
    expect agent.heartbeat().status() == 200
  })
}

test "a migration's plan is fixed, and names two columns" {
  with_server(() => {
    expect define("to-cents", "total", "cents").status() == 201
    expect define("to-cents", "total", "cents").status() == 200
    expect define("to-cents", "total", "pence").text_at("error") == "name_taken"
    expect define("other", "total", "TOTAL").text_at("error") == "same_column"
    expect define("other", "total", "a; drop").status() == 400
  })
}

test "a migration starts on chosen tenants, and then on the rest" {
  with_server(() => {
    _ = (add_tenant("acme"), add_tenant("globex"))
    expect steer("start").status() == 404
    _ = define("to-cents", "total", "cents")
    expect steer("start", `{}`).text_at("error") == "bad_selection"
    expect steer("start", `{"tenants":["acme"],"all":true}`).text_at("error") == "bad_selection"
    expect steer("start", `{"tenants":["acme","nobody"]}`).text_at("error") == "unknown_tenant"
    expect steer("start", `{"tenants":["acme","acme"]}`).body == `{"changed":["acme"],"skipped":[]}`
    expect steer("start").body
      == `{"changed":["globex"],"skipped":[{"tenant":"acme","reason":"already_started"}]}`
  })
}

test "two unfinished migrations never share a column" {
  (old_column, new_column) = each(("Total", "x"), ("cents", "x"), ("x", "total"), ("x", "cents"))
  with_server(() => {
    _ = begin_migration()
    _ = define("other", old_column, new_column)
    expect steer("start", migration: "other").text_at("skipped.0.reason")
      == "column_in_another_migration"
  })
}

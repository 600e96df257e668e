// These tests run the real server on a simulated network, disk and clock.
import json
import server/scenarios { Reply, TestClient, anonymous, as_user, kill, start }

with scenarios

fn with_server(scene: fn()) {
  scenarios.run(
    main,
    settings: [
      "ENGINEER_TOKENS=eve:[REDACTED]eve",
      "APP_TOKENS=shop:[REDACTED]shop,billing:[REDACTED]billing",
    ],
    scene,
  )
}

fn listed_user(name: Str) -> TestClient {
  as_user(name).with_header("authorization", "Bearer [REDACTED]{name}")
}

fn engineer() -> TestClient { listed_user("eve") }
fn shop() -> TestClient { listed_user("shop") }

// Plays a database's agent.
data TestAgent { client: TestClient, tenant: Text }

fn add_tenant(tenant: Str) -> TestAgent {
  expect engineer().put("/tenants/{tenant}", `{}`).status() == 201
  new_agent(tenant)
}

fn new_agent(tenant: Str) -> TestAgent {
  key = engineer().post("/tenants/{tenant}/agent-key", "").text_at("key")
  TestAgent { client: as_user(tenant).with_header("authorization", "Bearer {key}"), tenant }
}

// Turns "id total" into those columns of the table "orders".
fn of_orders(words: Str) -> List<Text> { words.words().map(word => "orders.{word}") }

fn TestAgent.heartbeat(self, present: Str = "total cents", load: Int = 10) -> Reply {
  body = json.object().put("columns", of_orders(present)).put("load", load).finish()
  @client.post("/tenants/{@tenant}/heartbeat", body)
}

fn define(migration: Str, old_column: Str, new_column: Str) -> Reply {
  plan = json.object().put("table", "orders").put("column_type", "bigint")
  engineer().put(
    "/migrations/{migration}",
    plan.put("old_column", old_column).put("new_column", new_column).finish(),
  )
}

fn steer(action: Str, selection: Str = `{"all":true}`, migration: Str = "to-cents") -> Reply {
  engineer().post("/migrations/{migration}/{action}", selection)
}

// Registers "acme", and starts to replace its orders.total with orders.cents.
fn begin_migration() -> TestAgent {
  agent = add_tenant("acme")
  expect define("to-cents", "total", "cents").status() == 201
  expect steer("start").text_at("changed.0") == "acme"
  agent
}

fn usage_json(revision: Int, reads: Str, writes: Str) -> Text {
  json.object()
    .put("revision", revision)
    .put("reads", of_orders(reads))
    .put("writes", of_orders(writes))
    .finish()
}

fn report(instance: Str, revision: Int, reads: Str, writes: Str, tenant: Str = "acme") -> Reply {
  shop().put("/tenants/{tenant}/instances/{instance}", usage_json(revision, reads, writes))
}

fn retire(instance: Str) {
  expect shop().post("/instances/{instance}/retire", "").status() == 204
}

test "a tenant is registered once, and survives a crash" {
  with_server(() => {
    agent = add_tenant("acme")
    kill()
    start([])
    expect engineer().put("/tenants/acme", `{"max_load":50}`).status() == 200
    expect engineer().put("/tenants/acme", `{"max_load":101}`).status() == 400
    expect agent.heartbeat().status() == 204
  })
}

test "only an engineer registers tenants and issues keys" {
  with_server(() => {
    agent = add_tenant("acme")
    for (client, status) in [(anonymous(), 401), (shop(), 403), (agent.client, 403)] {
      expect client.put("/tenants/acme", `{}`).status() == status
      expect client.post("/tenants/acme/agent-key", "").status() == status
    }

    expect engineer().post("/tenants/nobody/agent-key", "").status() == 404
  })
}

test "only a tenant's latest key speaks for its database" {
  with_server(() => {
    (acme, globex) = (add_tenant("acme"), add_tenant("globex"))
    for client in [globex.client, shop(), engineer()] {
      expect TestAgent { client, tenant: "acme" }.heartbeat().status() == 403
    }

    expect new_agent("acme").heartbeat().status() == 204
    expect acme.heartbeat().status() == 401
  })
}

test "a migration's plan is fixed, and names two columns" {
  with_server(() => {
    expect define("to-cents", "total", "cents").status() == 201
    expect define("to-cents", "total", "cents").status() == 200
    expect define("to-cents", "total", "pence").text_at("error") == "name_taken"
    expect define("other", "total", "TOTAL").text_at("error") == "same_column"
    expect define("other", "total", "a; drop").status() == 400
  })
}

test "a migration starts on chosen tenants, and then on the rest" {
  with_server(() => {
    _ = (add_tenant("acme"), add_tenant("globex"))
    expect steer("start").status() == 404
    _ = define("to-cents", "total", "cents")
    expect steer("start", `{}`).text_at("error") == "bad_selection"
    expect steer("start", `{"tenants":["acme"],"all":true}`).text_at("error") == "bad_selection"
    expect steer("start", `{"tenants":["acme","nobody"]}`).text_at("error") == "unknown_tenant"
    expect steer("start", `{"tenants":["acme","acme"]}`).body == `{"changed":["acme"],"skipped":[]}`
    expect steer("start").body
      == `{"changed":["globex"],"skipped":[{"tenant":"acme","reason":"already_started"}]}`
  })
}

test "two unfinished migrations never share a column" {
  (old_column, new_column) = each(("Total", "x"), ("cents", "x"), ("x", "total"), ("x", "cents"))
  with_server(() => {
    _ = begin_migration()
    _ = define("other", old_column, new_column)
    expect steer("start", migration: "other").text_at("skipped.0.reason")
      == "column_in_another_migration"
  })
}

test "a delayed report can't replace a newer one" {
  with_server(() => {
    _ = begin_migration()
    expect report("web-1", 2, "total", "total").text_at("instructions.0.reads.0") == "orders.total"
    expect report("web-1", 2, "total", "total").status() == 200
    expect report("web-1", 2, "", "").text_at("error") == "stale_revision"
    expect report("web-1", 1, "", "").text_at("error") == "stale_revision"
    expect report("web-1", 3, "", "").status() == 200
  })
}

test "a report has to name its tenant and its columns exactly" {
  with_server(() => {
    _ = add_tenant("acme")
    expect report("web-1", 1, "total", "", tenant: "Acme").status() == 404
    expect shop().get("/tenants/Acme/instructions").status() == 404
    expect report("web-1", 1, "*", "").status() == 400
    expect shop().put("/tenants/acme/instances/web-1", `{"revision":1,"reads":[]}`).status() == 400
  })
}

test "an instance belongs to its application, and retires for good" {
  with_server(() => {
    (agent, billing) = (add_tenant("acme"), listed_user("billing"))
    _ = report("web-1", 1, "total", "total")
    for client in [billing, agent.client] {
      expect client.put("/tenants/acme/instances/web-1", usage_json(2, "", "")).status() == 403
      expect client.post("/instances/web-1/retire", "").status() == 403
    }

    expect engineer().post("/instances/web-1/retire", "").status() == 204
    retire("web-1")
    expect report("web-1", 2, "total", "total").text_at("error") == "retired"
  })
}

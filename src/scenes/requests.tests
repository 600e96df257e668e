// The tests in this folder run the real server on a simulated network, disk and clock, with a file
// for each subject. This one starts the server, and sends engineers' and applications' requests.
import json
import server/scenarios { Reply, TestClient, as_user, kill, power_loss, start }
import ../instructions { Instruction }
import ../main

pub fn with_server(scene: fn()) {
  scenarios.run(
    main.main,
    settings: [
      "ENGINEER_TOKENS=eve:[REDACTED]eve",
      "APP_TOKENS=shop:[REDACTED]shop,billing:[REDACTED]billing",
    ],
    scene,
  )
}

pub fn restart() {
  kill()
  start([])
}

pub fn restart_after_power_loss() {
  power_loss()
  start([])
}

pub fn listed_user(name: Str) -> TestClient {
  as_user(name).with_header("authorization", "Bearer [REDACTED]{name}")
}

pub fn engineer() -> TestClient { listed_user("eve") }
pub fn shop() -> TestClient { listed_user("shop") }

pub fn with_key(client: TestClient, key: Str) -> TestClient {
  client.with_header("idempotency-key", key)
}

// Turns "id total" into those columns of the table "orders".
pub fn of_orders(words: Str) -> List<Text> { words.words().map(word => "orders.{word}") }

fn words_of(named: [Text]) -> Text {
  Set.of(named).keys().sorted().join(" ").replace("orders.", "")
}

pub fn define(migration: Str, old_column: Str, new_column: Str) -> Reply {
  plan = json.object().put("table", "orders").put("column_type", "bigint")
  engineer().put(
    "/migrations/{migration}",
    plan.put("old_column", old_column).put("new_column", new_column).finish(),
  )
}

pub fn steer(action: Str, selection: Str = `{"all":true}`, migration: Str = "to-cents") -> Reply {
  engineer().post("/migrations/{migration}/{action}", selection)
}

pub fn put_policy(policy: Str) -> Reply { engineer().put("/migrations/to-cents/policy", policy) }

pub fn set_policy(policy: Str) {
  reply = put_policy(policy)
  expect reply.status() == 200 and reply.body == policy
}

pub fn overview() -> Reply { engineer().get("/migrations/to-cents") }

pub fn usage_json(revision: Int, reads: Str, writes: Str) -> Text {
  json.object()
    .put("revision", revision)
    .put("reads", of_orders(reads))
    .put("writes", of_orders(writes))
    .finish()
}

pub fn report(
  instance: Str,
  revision: Int,
  reads: Str,
  writes: Str,
  tenant: Str = "acme",
) -> Reply {
  shop().put("/tenants/{tenant}/instances/{instance}", usage_json(revision, reads, writes))
}

pub fn retire(instance: Str) {
  expect shop().post("/instances/{instance}/retire", "").status() == 204
}

pub fn instructions_for(tenant: Str) -> Reply { shop().get("/tenants/{tenant}/instructions") }

// The stage that the tenant's first instruction gives.
pub fn stage_of(tenant: Str = "acme") -> Text {
  instructions_for(tenant).text_at("instructions.0.stage")
}

// The columns that all of the instructions for "acme" together say to read, and to write.
pub fn instructed() -> (Text, Text) {
  told = json.decode<List<Instruction>>(instructions_for("acme").json_at("instructions"))
  (words_of(told.flat_map(entry => entry.reads)), words_of(told.flat_map(entry => entry.writes)))
}

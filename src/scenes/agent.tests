// Takes one tenant through a migration, for the scenes in this folder.
import json { Json }
import server/scenarios { Reply, TestClient, as_user }
import ../rollout { Hold }
import ../stage { Stage }
import ./requests { define, engineer, of_orders, set_policy, steer }

// Plays a database's agent, and an engineer who steers and watches one of its migrations.
pub data TestAgent { client: TestClient, tenant: Text, migration: Text = "to-cents" }

pub fn add_tenant(tenant: Str) -> TestAgent {
  expect engineer().put("/tenants/{tenant}", `{}`).status() == 201
  new_agent(tenant)
}

pub fn new_agent(tenant: Str) -> TestAgent {
  key = engineer().post("/tenants/{tenant}/agent-key", "").text_at("key")
  TestAgent { client: as_user(tenant).with_header("authorization", "Bearer {key}"), tenant }
}

// The same tenant, in another migration.
pub fn TestAgent.on(self, migration: Str) -> TestAgent { TestAgent { ..self, migration } }

// What the agent sends.

pub fn TestAgent.heartbeat(self, present: Str = "total cents", load: Int = 10) -> Reply {
  body = json.object().put("columns", of_orders(present)).put("load", load).finish()
  @client.post("/tenants/{@tenant}/heartbeat", body)
}

// Returns what a heartbeat's reply tells the agent to do.
pub fn action_in(reply: Reply) -> Text {
  if reply.int_at("orders.size") == 0 { "wait" } else { reply.text_at("orders.0.action") }
}

pub fn TestAgent.next_action(self, present: Str = "total cents", load: Int = 10) -> Text {
  action_in(@heartbeat(present, load))
}

// Sends a heartbeat, which must get an order with a range.
pub fn TestAgent.next_batch(self) -> Text {
  reply = @heartbeat()
  range = "{reply.int_at("orders.0.range.first")} to {reply.int_at("orders.0.range.last")}"
  "{reply.text_at("orders.0.action")} {range} in round {reply.int_at("orders.0.round")}"
}

// Sends a heartbeat, which must get no order and leave the stage alone. Returns what it waits for.
pub fn TestAgent.stalls_on(self, present: Str = "total cents") -> Text {
  stage = @status().text_at("stage")
  expect @next_action(present) == "wait" and @status().text_at("stage") == stage
  @waiting_for()
}

pub fn TestAgent.send_outcome(self, body: Str) -> Reply {
  @client.post("/tenants/{@tenant}/migrations/{@migration}/outcomes", body)
}

pub fn TestAgent.confirm(self, outcome: Str, first: Int, last: Int, round: Int = 1) -> Reply {
  range = json.object().put("first", first).put("last", last)
  @send_outcome(
    json.object().put("round", round).put("outcome", outcome).object("range", range).finish()
  )
}

// What an engineer does and sees.

// Steers just this tenant, and returns "changed" or why it was skipped.
pub fn TestAgent.steer(self, action: Str) -> Text {
  reply = steer(action, json.object().put("tenants", [@tenant]).finish(), @migration)
  if reply.int_at("changed.size") == 1 { "changed" } else { reply.text_at("skipped.0.reason") }
}

pub fn TestAgent.define_and_start(self, from: Str, to: Str) -> Text {
  _ = define(@migration, from, to)
  @steer("start")
}

pub fn TestAgent.status(self) -> Reply {
  engineer().get("/tenants/{@tenant}/migrations/{@migration}")
}

pub fn TestAgent.round(self) -> Int { @status().int_at("round") }
pub fn TestAgent.waiting_for(self) -> Text { @status().text_at("waiting_for") }

// Returns each blocker as "instance reason".
pub fn TestAgent.blockers(self) -> List<Text> {
  shown = @status()
  List.filled_by(shown.int_at("blockers.size"), i => {
    "{shown.text_at("blockers.{i}.instance")} {shown.text_at("blockers.{i}.reason")}"
  })
}

// Part of a status. A tenant that was never started has no stage.
pub data Standing { stage: Stage? = none, hold: Hold? = none, later_holds: List<Hold> = [] }
pub Standing is Json

// Returns the tenant's `hold`, and then its `later_holds`.
pub fn TestAgent.holds(self) -> List<Text> {
  standing = json.decode<Standing>(@status().body)
  first = standing.hold else return []
  ([first] + standing.later_holds).map(hold => match hold {
    :mismatch(rows) => "{rows.first} to {rows.last}"
    else => "{hold}"
  })
}

// Ways to get to where a scene begins.

// Registers "acme", and starts to replace its orders.total with orders.cents.
pub fn begin_migration() -> TestAgent {
  agent = add_tenant("acme")
  expect define("to-cents", "total", "cents").status() == 201
  expect steer("start").text_at("changed.0") == "acme"
  agent
}

// Starts to replace orders.total with orders.cents on the tenants "a", "b" and "c".
pub fn begin_fleet(policy: Str = `{}`) -> (TestAgent, TestAgent, TestAgent) {
  agents = (add_tenant("a"), add_tenant("b"), add_tenant("c"))
  expect define("to-cents", "total", "cents").status() == 201
  expect steer("start").int_at("changed.size") == 3
  set_policy(policy)
  agents
}

// Obeys each order until the stage is reached, on a table whose keys run from 1 to 100.
pub fn TestAgent.work_until(self, stage: Str, from: Str = "total", to: Str = "cents") {
  both = "{from} {to}"
  for _ in 0..12 {
    shown = @status()
    round = shown.int_at("round")
    _ = match shown.text_at("stage") {
      current if current == stage => return
      "pending" => @heartbeat(from)
      "measuring" => @confirm("measured", 1, 100, round)
      "copying" => @finish_with("copied", round, both)
      "verifying" => @finish_with("verified", round, both)
      "dropping" => @heartbeat(to)
      else => @heartbeat(both)
    }
  }

  expect @status().text_at("stage") == stage
}

fn TestAgent.finish_with(self, outcome: Str, round: Int, present: Str) -> Reply {
  expect @confirm(outcome, 1, 100, round).status() == 204
  @heartbeat(present)
}

// Takes the tenant to `verifying`, with 1 to 60 of its 100 keys verified.
pub fn TestAgent.verify_most(self) {
  @work_until("verifying")
  expect @confirm("verified", 1, 60).status() == 204
}

pub fn TestAgent.find_mismatches(self, ranges: [(Int, Int)]) {
  @verify_most()
  for (first, last) in ranges { expect @confirm("mismatch", first, last).status() == 204 }
}

pub fn cancel_half_copied() -> TestAgent {
  agent = begin_migration()
  agent.work_until("copying")
  expect agent.confirm("copied", 1, 50).status() == 204 and agent.steer("cancel") == "changed"
  agent
}

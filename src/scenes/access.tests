// Who may call each route, and what one customer can learn of another.
import json
import server/access_test { Customer }
import server/request_search
import server/scenarios { anonymous }
import server/two_worlds
import ./agent { TestAgent, add_tenant, new_agent }
import ./requests { define, engineer, put_policy, report, shop, steer, with_server }

with scenarios

test "only an engineer registers tenants and issues keys" {
  with_server(() => {
    agent = add_tenant("acme")
    for (client, status) in [(anonymous(), 401), (shop(), 403), (agent.client, 403)] {
      expect client.put("/tenants/acme", `{}`).status() == status
      expect client.post("/tenants/acme/agent-key", "").status() == status
    }

    expect engineer().post("/tenants/nobody/agent-key", "").status() == 404
  })
}

test "only a tenant's latest key speaks for its database" {
  with_server(() => {
    (acme, globex) = (add_tenant("acme"), add_tenant("globex"))
    for client in [globex.client, shop(), engineer()] {
      expect TestAgent { client, tenant: "acme" }.heartbeat().status() == 403
    }

    expect new_agent("acme").heartbeat().status() == 200
    expect acme.heartbeat().status() == 401
  })
}

fn by_name_and_not_all(tenants: List<Text>) -> Text {
  json.object().put("tenants", tenants).put("all", false).finish()
}

// Takes a migration of other columns to its end, so that freeing a name is among the requests.
fn TestAgent.finish_earlier_migration(self) {
  _ = (define("earlier", "x", "y"), steer("start", migration: "earlier"))
  @on("earlier").work_until("done", "x", "y")
}

fn TestAgent.send_other_forms_of_request(self) {
  _ = engineer().put("/tenants/{@tenant}-spare", `{}`)
  not_all = by_name_and_not_all([@tenant, "{@tenant}-spare"])
  _ = (define("spare", "c", "d"), define("empty", "e", "f"))
  for action in ["start", "pause", "resume", "cancel"] { _ = steer(action, not_all, "spare") }

  on_empty_table = @on("empty")
  _ = steer("start", not_all, "empty")
  policy =
    json.object().put("max_copying", 2).put("halt_at_mismatches", 2).put("approve_drops", true)
  waves: List<List<Text>> = [[@tenant, "{@tenant}-spare"], ["{@tenant}-last"]]
  _ = engineer().put("/tenants/{@tenant}-last", `{}`)
  _ = engineer().put("/migrations/empty/policy", policy.put("waves", waves).finish())
  on_empty_table.work_until("measuring", "e", "f")
  _ = on_empty_table.send_outcome(`{"round":1,"outcome":"found_empty"}`)
  on_empty_table.work_until("releasing_writers", "e", "f")
  _ = steer("approve-drop", not_all, "empty")
  on_empty_table.work_until("done", "e", "f")
  _ = (@heartbeat("e f"), steer("free-name", migration: "empty"))
}

// A customer's only caller is its agent. Engineers and applications serve every customer.
fn set_up_customer(name: Str) -> Customer {
  agent = add_tenant(name)
  agent.finish_earlier_migration()
  agent.send_other_forms_of_request()
  _ = (define("to-cents", "total", "cents"), define("unwanted", "a", "b"))
  only_this = by_name_and_not_all([name])
  _ = (agent.heartbeat("x y"), steer("free-name", only_this, "earlier"))
  for action in ["start", "pause", "resume"] { _ = steer(action, only_this) }
  for action in ["start", "pause", "resume", "cancel"] { _ = steer(action, migration: "unwanted") }
  _ = report("web-{name}", 1, "id total", "total cents", tenant: name)
  agent.work_until("verifying")
  with_spare = by_name_and_not_all([name, "{name}-spare"])
  _ = (agent.confirm("mismatch", 5, 9), steer("recopy", with_spare))
  agent.work_until("verifying")
  _ = agent.confirm("verified", 1, 50, round: 2)
  Customer {
    people: [agent.client],
    staff: [engineer(), shop()],
    staff_only: [
      "/migrations/*",
      "/instances/*",
      "/tenants",
      "/tenants/:tenant",
      "/tenants/:tenant/agent-key",
      "/tenants/:tenant/instances/*",
      "GET /tenants/:tenant/*",
    ],
  }
}

test "each route keeps customers apart" {
  set_time_limit(5m)
  access_test.run(with_server, set_up_customer)
}

test "an agent can't tell how another customer's migration stands" {
  set_time_limit(5m)
  secret = each("is_started", "has_blocker", "has_mismatch", "is_dropped")
  two_worlds.run(with_server, worlds => {
    (acme, globex) = (add_tenant("acme"), add_tenant("globex"))
    (only_acme, only_globex) = (`{"tenants":["acme"]}`, `{"tenants":["globex"]}`)
    _ = (define("to-cents", "total", "cents"), steer("start", only_globex))
    if secret != "is_started" {
      _ = steer("start", only_acme)
      acme.work_until(if secret == "is_dropped" { "dropping" } else { "verifying" })
    }

    _ = worlds.secretly(
      owner: engineer(),
      outsiders: [globex.client, anonymous()],
      () => match secret {
        "is_started" => steer("start", only_acme)
        "has_blocker" => report("web-1", 1, "total", "total")
        "has_mismatch" => acme.confirm("mismatch", 5, 9)
        else => acme.heartbeat("cents")
      },
    )

    // The outsider tries the other's routes, and then goes through its own migration.
    intruder = TestAgent { client: globex.client, tenant: "acme" }
    _ = (intruder.heartbeat(), intruder.confirm("verified", 1, 100), globex.confirm("copied", 1, 9))
    globex.work_until("done")
  })
}

// Leaves one tenant in the middle of its copy, and any other just short of its drop.
fn set_up_search(name: Str) -> Customer {
  agent = add_tenant(name)
  agent.finish_earlier_migration()
  _ = (define("to-cents", "total", "cents"), steer("start"), steer("pause"), steer("resume"))
  _ = put_policy(`{}`)  // The last customer's would hold this one up.
  _ = report("web-{name}", 1, "total", "total", tenant: name)
  _ = report("web-{name}", 2, "", "total cents", tenant: name)
  agent.find_mismatches([(1, 100)])
  expect agent.steer("recopy") == "changed"
  agent.work_until(if name == access_test.names[0] { "copying" } else { "releasing_writers" })
  _ = agent.heartbeat("total cents x y")
  if name == access_test.names[0] { _ = steer("free-name", migration: "earlier") }
  policy =
    json.object().put("max_copying", 1).put("halt_at_mismatches", 1).put("approve_drops", true)
  waves: List<List<Text>> = [[name]]
  _ = (put_policy(policy.put("waves", waves).finish()), steer("approve-drop"))
  Customer { people: [engineer(), shop(), agent.client] }
}

test "no sequence of requests breaks a rule" (seed: request_search.Seed) {
  set_time_limit(5m)
  request_search.run(with_server, seed, set_up_search)
}

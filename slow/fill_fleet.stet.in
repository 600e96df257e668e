// Gives each tenant in ./data what would take an hour to send by HTTP, for pause_large.py. It calls
// the functions that the routes do, and the server mustn't be running.
import server/rules
import server/saved_state
import /src/columns
import /src/coverage { KeyRange }
import /src/reports
import /src/state { database, Instance, State }
import /src/usage { Usage }

fn add_instances(edit state: State, tenant: Str, count: Int, now: Moment) {
  usage = Usage { reads: columns.keys(["t.b"]), writes: columns.keys(["t.b"]) }
  for i in 0..count {
    state.instances.put("web-{i}", Instance { owner: "app:shop", last_seen: now })
    _ = reports.save(edit state, tenant, "web-{i}", 1, usage)
  }
}

// Large keys take the most room in the store.
fn leave_gaps(edit state: State, tenant: Str, count: Int) {
  var rollout = state.rollouts.get((tenant, "m")) else panic("every tenant was started")
  for i in 1..count {
    _ = rollout.record(1, :verified(KeyRange { first: i << 52, last: i << 52 }))
  }

  state.save_rollout(tenant, "m", rollout)
}

fn main() {
  [filling, amount] = Env.args() else panic("it takes `instances` or `gaps`, and how many")
  count = amount.to_int() else panic("that isn't a number")
  wants_gaps = filling == "gaps"
  with saved_state.Store = database.open() {
    for tenant in database.state().tenants.all().keys() {
      database.change(rules.no_caller(), (state, tx) => {
        if wants_gaps {
          leave_gaps(edit state, tenant, count)
        } else {
          add_instances(edit state, tenant, count, tx.now)
        }
      })
    }
  }
}

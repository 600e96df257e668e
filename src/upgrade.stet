// Brings up to date the freed names and successors of the rollouts that earlier releases saved.
import server/rules
import ./state { database, State }
import ./succession

// This runs before any request is served, so it's safe to start again after a crash.
pub fn run_once() {
  if database.state().supersedes_at_adding { return }
  for tenant in database.state().tenants.all().keys() {
    database.change(rules.no_caller(), (state, _) => upgrade_tenant(edit state, tenant))
  }

  database.change(rules.no_caller(), (state, _) => {
    state.records_succession = true
    state.supersedes_at_adding = true
  })
}

fn upgrade_tenant(edit state: State, tenant: Str) {
  if state.records_succession {
    take_over_added_columns(edit state, tenant)
  } else {
    record_succession(edit state, tenant)
  }
}

// Earlier releases left this until `awaiting_writers`.
fn take_over_added_columns(edit state: State, tenant: Str) {
  for key in state.rollouts.all_with_key(it => it.unfinished_on, tenant).keys() {
    if state.rollouts.get(key)?.stage == :adding { succession.take_over(edit state, key) }
  }
}

// The first release recorded no freed names or successors at all.
fn record_succession(edit state: State, tenant: Str) {
  keys = state.rollouts.all().under(tenant).keys()

  // A name that the latest heartbeat lists was free under the earlier rule, and may be in use.
  for key in keys {
    var rollout = state.rollouts.get(key) else panic("the key was just listed")
    if state.heartbeat_has(tenant, rollout.pair.old_key) and rollout.free_dropped_name() {
      state.rollouts.put(key, rollout)
    }
  }

  // A migration from a dropped column would no longer be started.
  for key in keys {
    var rollout = state.rollouts.get(key) else panic("the key was just listed")
    if state.bars_dropped_name(tenant, rollout.pair.old_key) and rollout.cancel() {
      state.rollouts.put(key, rollout)
    }
  }

  // Their order wasn't saved. Working back from the live columns keeps two from naming each other.
  var waiting = keys
  while not waiting.is_empty() {
    // None is found if those left lead only to a name that a migration has yet to bring back.
    next = waiting.find_where(key => leads_to_live_column(state, key)) else 0
    succession.take_over(edit state, waiting.remove(next))
  }
}

fn leads_to_live_column(state: State, key: (Text, Text)) -> Bool {
  rollout = state.rollouts.get(key) else panic("the key was just listed")
  rollout.superseded_by is not none or not state.bars_dropped_name(key.0, rollout.pair.new_key)
}

// Brings up to date the freed names and successors of the rollouts that earlier releases saved.
import server/rules
import ./fleet_safety
import ./safety
import ./state { database, State }
import ./state_rules
import ./succession

// The data counts the steps that it has been through, so add a new one at the end, and never remove
// or reorder one. A crash makes a step run again on some tenants, so it has to be safe to repeat.
type Step = record_succession | take_over_added_columns

fn Step.run(self, edit state: State, tenant: Str) {
  claim keeps_rules(old state, state)

  match self {
    // The first release recorded no freed names or successors at all.
    :record_succession => {
      free_names_in_use(edit state, tenant)
      cancel_migrations_from_dropped_names(edit state, tenant)
      record_successors(edit state, tenant)
    }
    :take_over_added_columns => take_over_added_columns(edit state, tenant)
  }
}

// This is what State.rules needs of each step.
spec fn keeps_rules(before: State, after: State) -> Bool {
  identical(after, State { ..before, rollouts: after.rollouts })
    and (if safety.reports_are_safe(before) { safety.reports_are_safe(after) })
    and (if safety.rollouts_agree(before) { safety.rollouts_agree(after) })
    and (if fleet_safety.listings_are_current(before) { fleet_safety.listings_are_current(after) })
    and every id: (Text, Text) {
      state_rules.keeps_history(before.rollouts.row(id), after.rollouts.row(id))
    }
}

fn steps_done(state: State) -> Size {
  by_flags = if state.supersedes_at_adding { 2 } else if state.records_succession { 1 } else { 0 }
  max(state.upgrade_steps_done, by_flags)
}

// This runs before any request is served.
pub fn run_once() {
  if steps_done(database.state()) >= Step.all.size { return }
  for tenant in database.state().tenants.all().keys() {
    database.change(rules.no_caller(), (state, _) => upgrade_tenant(edit state, tenant))
  }

  database.change(rules.no_caller(), (state, _) => { state.upgrade_steps_done = Step.all.size })
}

fn upgrade_tenant(edit state: State, tenant: Str) {
  for step in Step.all[steps_done(state)..] { step.run(edit state, tenant) }
}

// A name that the latest heartbeat lists was free under the first release's rule, and may be in
// use.
fn free_names_in_use(edit state: State, tenant: Str) {
  claim keeps_rules(old state, state)

  for key in state.rollouts.all().under(tenant).keys() {
    var rollout = state.rollouts.get(key) else panic("the key was just listed")
    if state.heartbeat_has(tenant, rollout.pair.old_key) and rollout.free_dropped_name() {
      state.rollouts.put(key, rollout)
    }
  }
}

// Such a migration would no longer be started.
fn cancel_migrations_from_dropped_names(edit state: State, tenant: Str) {
  claim keeps_rules(old state, state)

  for key in state.rollouts.all().under(tenant).keys() {
    invariant keeps_rules(old state, state)

    var rollout = state.rollouts.get(key) else panic("the key was just listed")
    if state.bars_dropped_name(tenant, rollout.pair.old_key) and rollout.cancel() {
      state.rollouts.put(key, rollout)
    }
  }
}

// Their order wasn't saved. Working back from the live columns keeps two from naming each other.
fn record_successors(edit state: State, tenant: Str) {
  claim keeps_rules(old state, state)

  var waiting = state.rollouts.all().under(tenant).keys()
  while not waiting.is_empty() {
    // None is found if those left lead only to a name that a migration has yet to bring back.
    next = waiting.find_where(key => leads_to_live_column(state, key)) else 0
    succession.take_over(edit state, waiting.remove(next))
  }
}

fn leads_to_live_column(state: State, key: (Text, Text)) -> Bool {
  rollout = state.rollouts.get(key) else panic("the key was just listed")
  rollout.superseded_by is not none or not state.bars_dropped_name(key.0, rollout.pair.new_key)
}

// Earlier releases left this until `awaiting_writers`.
fn take_over_added_columns(edit state: State, tenant: Str) {
  claim keeps_rules(old state, state)

  for key in state.rollouts.all_with_key(it => it.unfinished_on, tenant).keys() {
    if state.rollouts.get(key)?.stage == :adding { succession.take_over(edit state, key) }
  }
}

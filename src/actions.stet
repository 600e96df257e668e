// What each of an engineer's actions does to one tenant's migration.
import ./fleet
import ./fleet_safety
import ./rollout { Rollout }
import ./state { State }

// `resume` ends the oldest hold, whatever it is, and `unpause` ends just a pause.
pub type Action = start | pause | resume | unpause | cancel | recopy | free_name | approve_drop

pub type SkipReason =
  | already_started
  | column_in_another_migration
  | old_column_dropped
  | old_column_incomplete
  | too_many_migrations
  | not_started
  | finished
  | already_held
  | not_held
  | held_by_fault
  | readers_switched
  | name_not_barred
  | column_not_listed
  | not_awaiting_approval
  | cannot_recopy

// Returns why the tenant was skipped, if it was.
pub fn Action.apply(self, edit state: State, tenant: Str, migration: Str) -> SkipReason? {
  // Skipping a tenant changes nothing, and acting on one changes no other's rollout.
  claim if result is not none { identical(state, old state) }
  claim state.rollouts.differs_only_at((old state).rollouts, (tenant, migration))
  claim if self == :recopy and result is none { fleet_safety.has_free_slot(old state, migration) }

  rollout = @next_rollout(state, tenant, migration) catch reason { return reason }
  state.save_rollout(tenant, migration, rollout)
  none
}

// Returns the rollout that this action leaves, or fails with the reason to skip the tenant.
fn Action.next_rollout(self, state: State, tenant: Str, migration: Str) -> Rollout {
  var rollout = if self == :start {
    new_rollout(state, tenant, migration)
  } else {
    state.rollouts.get((tenant, migration)) else fail reason_if_unstarted(self)
  }

  match self {
    :start => {}
    :pause | :resume | :unpause | :cancel if rollout.stage.is_finished() => fail SkipReason.finished
    :pause => if not rollout.pause() { fail SkipReason.already_held }
    :resume => if not rollout.resume() { fail SkipReason.not_held }
    :unpause if rollout.holds.is_empty() => fail SkipReason.not_held
    :unpause => if not rollout.unpause() { fail SkipReason.held_by_fault }
    :cancel => if not rollout.cancel() { fail SkipReason.readers_switched }
    :recopy => if not fleet.has_free_slot(state, migration) or not rollout.recopy() {
      fail SkipReason.cannot_recopy
    }
    :free_name => free_name(edit rollout, state, tenant)
    :approve_drop => if not fleet.asks_for_approval(state, migration)
        or not rollout.approve_drop() {
      fail SkipReason.not_awaiting_approval
    }
  }

  rollout
}

table reason_if_unstarted(action: Action) -> SkipReason {
  :recopy       => :cannot_recopy
  :approve_drop => :not_awaiting_approval
  else          => :not_started
}

// A heartbeat looks at every instance for each of these, while all other changes wait.
const max_unfinished_per_tenant = 20

fn new_rollout(state: State, tenant: Str, migration: Str) -> Rollout {
  if state.rollouts.has((tenant, migration)) { fail SkipReason.already_started }

  pair = state.plan_of(migration).pair()
  if state.is_migrating(tenant, pair.old_key) or state.is_migrating(tenant, pair.new_key) {
    fail SkipReason.column_in_another_migration
  }

  if state.bars_dropped_name(tenant, pair.old_key) { fail SkipReason.old_column_dropped }
  if state.bars_incomplete_column(tenant, pair.old_key) { fail SkipReason.old_column_incomplete }
  if state.rollouts.count_by(it => it.unfinished_on, tenant) >= max_unfinished_per_tenant {
    fail SkipReason.too_many_migrations
  }

  Rollout(pair)
}

// The engineer vouches that the database has a new column with the dropped one's name, or that the
// column which a cancel left behind is fit to use.
fn free_name(edit rollout: Rollout, state: State, tenant: Str) {
  freed = if rollout.free_dropped_name() {
    rollout.pair.old_key
  } else if rollout.free_incomplete_column() {
    rollout.pair.new_key
  } else {
    fail SkipReason.name_not_barred
  }

  if not state.heartbeat_has(tenant, freed) { fail SkipReason.column_not_listed }
}

// What a migration's policy makes each tenant wait for, given how the others stand.
import ./policy { Delay }
import ./rollout { Rollout }
import ./state { State }

// Returns why the policy keeps this rollout where it is, if it does. Every heartbeat asks, so this
// counts by index and never walks the tenants.
pub fn delay_of(state: State, key: (Text, Text), rollout: Rollout) -> Delay? {
  migration = key.1
  if is_halted(state, migration) { return :halt }
  match rollout.stage {
    :awaiting_writers if not has_free_slot(state, migration) => :copy_slot
    :releasing_writers if asks_for_approval(state, migration) and not rollout.is_drop_approved =>
      :approval
    else => none
  }
}

fn is_halted(state: State, migration: Str) -> Bool {
  limit = state.policies.read(migration, policy => policy.halt_at_mismatches) else none
  state.rollouts.count_by(it => it.mismatched, migration) >= (limit else return false)
}

fn has_free_slot(state: State, migration: Str) -> Bool {
  slots = state.policies.read(migration, policy => policy.max_copying) else none
  state.rollouts.count_by(it => it.mid_copy, migration) < (slots else return true)
}

pub fn asks_for_approval(state: State, migration: Str) -> Bool {
  state.policies.read(migration, policy => policy.approve_drops == true) == true
}

// While the migration is halted, returns the tenants that are held for a mismatch, by name.
pub fn halted_by(state: State, migration: Str) -> List<Text>? {
  if not is_halted(state, migration) { return none }
  state.rollouts.all_with_key(it => it.mismatched, migration).keys().map(key => copy key.0)
}

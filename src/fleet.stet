// What a migration's policy makes each tenant wait for, given how the others stand. Heartbeats ask
// this, so it counts by index and never walks the tenants.
import ./policy { Delay }
import ./rollout { Rollout }
import ./state { State }

// Returns why the policy keeps this rollout where it is, if it does.
pub fn delay_of(state: State, key: (Text, Text), rollout: Rollout) -> Delay? {
  migration = key.1
  match rollout.stage {
    :awaiting_writers if not has_free_slot(state, migration) => :copy_slot
    else => none
  }
}

fn has_free_slot(state: State, migration: Str) -> Bool {
  slots = state.policies.read(migration, policy => policy.max_copying) else none
  state.rollouts.count_by(it => it.mid_copy, migration) < (slots else return true)
}

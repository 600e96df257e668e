// What a migration's policy makes each tenant wait for, given how the others stand.
import ./policy { Delay, Policy, positions_in }
import ./rollout { Rollout }
import ./state { Listing, State }

pub fn set_policy(edit state: State, migration: Str, take policy: Policy) {
  positions = positions_in(policy.waves else []) else panic("no tenant is listed twice")
  _ = state.listings.remove_range(:under(migration))
  for tenant, wave in positions {
    has_passed = state.has_passed(tenant, migration)
    state.listings.put((migration, tenant), Listing { wave, has_passed })
  }

  state.policies.put(migration, policy)
}

// Returns why the policy keeps this rollout where it is, if it does. Every heartbeat asks, so this
// counts by index and never walks the tenants.
pub fn delay_of(state: State, key: (Text, Text), rollout: Rollout) -> Delay? {
  (tenant, migration) = key
  if is_halted(state, migration) { return :halt }
  match rollout.stage {
    :pending if waits_for_earlier_wave(state, tenant, migration) => :earlier_wave
    :awaiting_writers if not has_free_slot(state, migration) => :copy_slot
    :releasing_writers if asks_for_approval(state, migration) and not rollout.is_drop_approved =>
      :approval
    else => none
  }
}

fn is_halted(state: State, migration: Str) -> Bool {
  limit = state.policies.read(migration, policy => policy.halt_at_mismatches) else none
  state.rollouts.count_by(it => it.mismatched, migration) >= (limit else return false)
}

pub fn waits_for_earlier_wave(state: State, tenant: Str, migration: Str) -> Bool {
  remaining = state.listings.all_by(it => it.remaining).under(migration)
  match state.listings.get((migration, tenant)) {
    some(own) => remaining.before((migration, own.wave)).count() > 0
    none => remaining.count() > 0
  }
}

fn has_free_slot(state: State, migration: Str) -> Bool {
  slots = state.policies.read(migration, policy => policy.max_copying) else none
  state.rollouts.count_by(it => it.mid_copy, migration) < (slots else return true)
}

pub fn asks_for_approval(state: State, migration: Str) -> Bool {
  state.policies.read(migration, policy => policy.approve_drops == true) == true
}

// While the migration is halted, returns the tenants that are held for a mismatch, by name.
pub fn halted_by(state: State, migration: Str) -> List<Text>? {
  if not is_halted(state, migration) { return none }
  state.rollouts.all_with_key(it => it.mismatched, migration).keys().map(key => copy key.0)
}

// `number` counts from 1, and `remaining` has its tenants that haven't passed, by name.
pub data CurrentWave { number: Int, remaining: List<Text> }

// Returns the first wave that has a tenant that hasn't passed.
pub fn current_wave(state: State, migration: Str) -> CurrentWave? {
  firsts = state.listings.all_by(it => it.remaining).under(migration).limit(1).values()
  wave = (try firsts.first()).wave
  keys = state.listings.all_with_key(it => it.remaining, (migration, wave)).keys()
  CurrentWave { number: wave + 1, remaining: keys.map(key => copy key.1) }
}

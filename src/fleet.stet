// What a migration's policy makes each tenant wait for, given how the others stand.
import ./fleet_safety
import ./policy { Delay, Policy, positions_in }
import ./rollout { Rollout }
import ./state { Listing, State }

pub fn set_policy(edit state: State, migration: Str, take policy: Policy) {
  claim state.policies.row(migration) == policy
  claim identical(state, State { ..old state, policies: state.policies, listings: state.listings })
  claim if fleet_safety.listings_are_current(old state) { fleet_safety.listings_are_current(state) }

  positions = positions_in(policy.waves else []) else panic("no tenant is listed twice")
  _ = state.listings.remove_range(:under(migration))
  for tenant, wave in positions {
    invariant every id: (Text, Text) {
      if id.0 != migration {
        state.listings.row(id) == (old state).listings.row(id)
      } else if positions.get(id.1) is some(position) and not _rest.has(id.1) {
        state.listings.row(id)
          == Listing { wave: position, has_passed: state.has_passed(id.1, migration) }
      } else {
        state.listings.row(id) is none
      }
    }

    has_passed = state.has_passed(tenant, migration)
    state.listings.put((migration, tenant), Listing { wave, has_passed })
  }

  state.policies.put(migration, policy)
}

// Returns why the policy keeps this rollout where it is, if it does. Every heartbeat asks, so this
// counts by index and never walks the tenants.
pub fn delay_of(state: State, key: (Text, Text), rollout: Rollout) -> Delay? {
  claim (result is some(:halt)) == fleet_safety.is_halted(state, key.1)
  claim if result is not some(:halt) and fleet_safety.listings_are_current(state) {
    (result is some(:earlier_wave))
      == (rollout.stage == :pending
        and not fleet_safety.earlier_waves_have_passed(state, key.0, key.1))
  }

  claim if result is not some(:halt) {
    (result is some(:copy_slot))
        == (rollout.stage == :awaiting_writers and not fleet_safety.has_free_slot(state, key.1))
      and (result is some(:approval))
        == (rollout.stage == :releasing_writers
          and not fleet_safety.may_drop(state, key.1, rollout))
  }

  (tenant, migration) = key
  if is_halted(state, migration) { return :halt }
  match rollout.stage {
    :pending if waits_for_earlier_wave(state, tenant, migration) => :earlier_wave
    :awaiting_writers if not has_free_slot(state, migration) => :copy_slot
    :releasing_writers if asks_for_approval(state, migration) and not rollout.is_drop_approved =>
      :approval
    else => none
  }
}

fn is_halted(state: State, migration: Str) -> Bool {
  limit = state.policies.read(migration, policy => policy.halt_at_mismatches) else none
  state.rollouts.count_by(it => it.mismatched, migration) >= (limit else return false)
}

pub fn waits_for_earlier_wave(state: State, tenant: Str, migration: Str) -> Bool {
  claim if fleet_safety.listings_are_current(state) {
    result == not fleet_safety.earlier_waves_have_passed(state, tenant, migration)
  }

  first = first_remaining(state, migration) else return false
  own = state.listings.get((migration, tenant)) else return true
  first < own.wave
}

// Returns the position of the first wave that has a tenant that hasn't passed.
fn first_remaining(state: State, migration: Str) -> Int? {
  claim if result is some(wave) {
    any tenant: Text {
      state.listings.row((migration, tenant)) == Listing { wave, has_passed: false }
    }
  }

  claim every tenant: Text {
    if state.listings.row((migration, tenant)) is some(listing) and not listing.has_passed {
      result is some(wave) and wave <= listing.wave
    }
  }

  firsts = state.listings.all_by(it => it.remaining).under(migration).limit(1).to_list()
  (_, listing) = try firsts.first()
  listing.wave
}

pub fn has_free_slot(state: State, migration: Str) -> Bool {
  slots = state.policies.read(migration, policy => policy.max_copying) else none
  state.rollouts.count_by(it => it.mid_copy, migration) < (slots else return true)
}

pub fn asks_for_approval(state: State, migration: Str) -> Bool {
  state.policies.read(migration, policy => policy.approve_drops == true) == true
}

// While the migration is halted, returns the tenants that are held for a mismatch, by name.
pub fn halted_by(state: State, migration: Str) -> List<Text>? {
  if not is_halted(state, migration) { return none }
  state.rollouts.all_with_key(it => it.mismatched, migration).keys().map(key => copy key.0)
}

// `number` counts from 1, and `remaining` has its tenants that haven't passed, by name.
pub data CurrentWave { number: Int, remaining: List<Text> }

pub fn current_wave(state: State, migration: Str) -> CurrentWave? {
  wave = try first_remaining(state, migration)
  keys = state.listings.all_with_key(it => it.remaining, (migration, wave)).keys()
  CurrentWave { number: wave + 1, remaining: keys.map(key => copy key.1) }
}

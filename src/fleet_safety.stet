// What a policy asks for, in the words of the stored policies and rollouts. None of it runs.
import ./policy { Policy, position_in }
import ./rollout { Rollout }
import ./state { State }

// Returns the position of the wave that lists this tenant.
pub spec fn wave_of(saved: Policy?, tenant: Str) -> Int? {
  policy = try saved
  position_in(try policy.waves, tenant)
}

pub spec fn has_passed(saved: Rollout?) -> Bool {
  saved is some(rollout)
    and rollout.holds.is_empty()
    and rollout.stage is :releasing_writers | :dropping | :done
}

// The listings say just what the policies and the rollouts do.
pub spec fn listings_are_current(state: State) -> Bool {
  opaque
  every migration: Text {
    every tenant: Text {
      state.listings.row((migration, tenant))?.wave
          == wave_of(state.policies.row(migration), tenant)
        and if state.listings.row((migration, tenant)) is some(listing) {
          listing.has_passed == has_passed(state.rollouts.row((tenant, migration)))
        }
    }
  }
}

// That's also so of an earlier release's data, which has no policies or listings.
pub proof fn listings_start_current(state: State) {
  require state.policies.size() == 0, state.listings.size() == 0
  claim listings_are_current(state)
}

// A tenant that isn't listed comes after every wave.
pub spec fn earlier_waves_have_passed(state: State, tenant: Str, migration: Str) -> Bool {
  opaque
  policy = state.policies.row(migration)
  every other: Text {
    if wave_of(policy, other) is some(theirs)
        and not (wave_of(policy, tenant) is some(own) and own <= theirs) {
      has_passed(state.rollouts.row((other, migration)))
    }
  }
}

// The store counts no further than 1 << 50.
pub spec fn has_free_slot(state: State, migration: Str) -> Bool {
  opaque
  if state.policies.row(migration)?.max_copying is some(slots) {
    min(state.rollouts.rows_with(it => it.mid_copy, migration).size(), 1 << 50) < slots
  }
}

pub spec fn is_halted(state: State, migration: Str) -> Bool {
  opaque
  state.policies.row(migration)?.halt_at_mismatches is some(limit)
    and min(state.rollouts.rows_with(it => it.mismatched, migration).size(), 1 << 50) >= limit
}

pub spec fn may_drop(state: State, migration: Str, rollout: Rollout) -> Bool {
  if state.policies.row(migration)?.approve_drops == true { rollout.is_drop_approved }
}

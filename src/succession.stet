// How a column passes from a tenant's finished migrations to a later one.
import ./columns { ColumnKey }
import ./fleet_safety
import ./rollout { Rollout }
import ./safety
import ./state { State }

// Makes the tenant's other rollouts give way to the one at `key`.
pub fn take_over(edit state: State, key: (Text, Text)) {
  claim identical(state, State { ..old state, rollouts: state.rollouts })
  claim (old state).rollouts.row(key) is some(taker) and every id: (Text, Text) {
    gave_way_if(
      id.0 == key.0 and id != key,
      (old state).rollouts.row(id),
      state.rollouts.row(id),
      key.1,
      taker,
    )
  }

  claim if safety.rollouts_agree(old state) { safety.rollouts_agree(state) }
  claim if fleet_safety.listings_are_current(old state) { fleet_safety.listings_are_current(state) }

  later = state.rollouts.get(key) else panic("a rollout is never removed")
  others = state.rollouts.all().under(key.0).keys()
  for done, other in others {
    invariant every id: (Text, Text) {
      gave_way_if(
        others[..done].has(id) and id != key,
        (old state).rollouts.row(id),
        state.rollouts.row(id),
        key.1,
        later,
      )
    }

    if other == key { continue }
    before = state.rollouts.get(other) else panic("the key was just listed")
    after = before.giving_way_to(key.1, later)
    if after != before { state.rollouts.put(other, after) }
  }
}

spec fn gave_way_if(
  should: Bool,
  was: Rollout?,
  now: Rollout?,
  migration: Str,
  later: Rollout,
) -> Bool {
  if should and was is some(earlier) {
    now == earlier.giving_way_to(migration, later)
  } else {
    now == was
  }
}

// Whether the latest heartbeat lacks the column that a `done` migration made, and no migration that
// superseded it accounts for that.
pub fn is_lost(state: State, tenant: Str, column: ColumnKey, superseded_by: Text?) -> Bool {
  claim if result { state.heartbeat_lacks(tenant, column) }
  claim if superseded_by is none { result == state.heartbeat_lacks(tenant, column) }
  claim every cancels: Int {
    if has_heir(state, tenant, column, superseded_by, cancels) { not result }
  }

  if not state.heartbeat_lacks(tenant, column) { return false }

  // A canceled migration from the column left it in use, so what counts is who superseded that one.
  // Each of those finished after the one before it, so they can't form a ring.
  var successor = superseded_by
  spec var passed = 0
  while successor is some(migration) {
    invariant every cancels: Int {
      if has_heir(state, tenant, column, superseded_by, cancels) {
        has_heir(state, tenant, column, successor, cancels - passed)
      }
    }

    spec passed += 1
    later = state.rollouts.get((tenant, migration)) else panic("a rollout is never removed")
    if later.stage != :canceled or later.pair.old_key != column { return false }
    successor = later.superseded_by
  }

  true
}

// Whether this successor is anything but a canceled migration from the column, or leads to one
// that is, past no more than this many that are.
pub spec fn has_heir(
  state: State,
  tenant: Str,
  column: ColumnKey,
  successor: Text?,
  cancels: Int,
) -> Bool {
  migration = successor else return false
  if state.rollouts.row((tenant, migration)) is some(later)
      and later.stage == :canceled
      and later.pair.old_key == column {
    cancels > 0 and has_heir(state, tenant, column, later.superseded_by, cancels - 1)
  }
}

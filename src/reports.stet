// Accepts or refuses what an instance reports, and saves it.
import error
import ./fleet_safety
import ./rollout { Rollout }
import ./safety
import ./state { State }
import ./state_rules
import ./usage { Report, Usage }

// Returns the migrations that refuse this usage.
pub fn save(
  edit state: State,
  tenant: Str,
  instance: Str,
  revision: Int,
  usage: Usage,
) -> List<Text> {
  // Only a report that's out of date is turned away unread.
  claim fails
    == ((old state).reports.row((tenant, instance)) is some(last)
      and last.supersedes(revision, usage))

  // A usage is accepted just when every rollout admits it, and either way it's saved.
  claim if succeeds { result.is_empty() == all_admit(old state, tenant, usage) }
  claim if succeeds {
    state.reports.row((tenant, instance)) is some(saved)
      and if result.is_empty() {
        saved.accepted == usage and saved.refused is none
      } else {
        saved.refused == usage
          and saved.accepted
            == ((old state).reports.row((tenant, instance))?.accepted else Usage {})
      }
  }

  // These are what State.rules needs.
  claim if safety.reports_are_safe(old state) { safety.reports_are_safe(state) }
  claim if safety.rollouts_agree(old state) { safety.rollouts_agree(state) }
  claim if fleet_safety.listings_are_current(old state) { fleet_safety.listings_are_current(state) }
  claim every id: (Text, Text) {
    state_rules.keeps_history((old state).rollouts.row(id), state.rollouts.row(id))
  }

  previous = state.reports.get((tenant, instance))
  if previous is some(saved) and saved.supersedes(revision, usage) {
    fail error.conflict(
      "A new report needs a revision above {saved.revision}.",
      code: "stale_revision",
    )
  }

  refused_by = refusers_of(state, tenant, usage)
  show_to_rollouts(edit state, tenant, usage)
  next = if refused_by.is_empty() {
    Report { revision, accepted: usage }
  } else {
    Report { revision, accepted: previous?.accepted else Usage {}, refused: usage }
  }

  state.reports.put((tenant, instance), next)
  refused_by
}

fn refusers_of(state: State, tenant: Str, usage: Usage) -> List<Text> {
  claim result.is_empty() == all_admit(state, tenant, usage)

  var found = List<Text>()
  for row in state.rollouts.all().under(tenant) {
    invariant found.is_empty() == every migration: Text {
      _rest.rows_left().has((tenant, migration))
        or admits(state.rollouts.row((tenant, migration)), usage)
    }

    if not row.read(rollout => rollout.admits(usage.of_pair(rollout.pair))) {
      found.push(row.key().1)
    }
  }

  found
}

// Discards each copy that this usage could spoil.
fn show_to_rollouts(edit state: State, tenant: Str, usage: Usage) {
  claim identical(state, State { ..old state, rollouts: state.rollouts })
  claim every id: (Text, Text) {
    noticed_if(id.0 == tenant, (old state).rollouts.row(id), state.rollouts.row(id), usage)
  }

  keys = state.rollouts.all_with_key(it => it.unfinished_on, tenant).keys()
  for done, key in keys {
    invariant every id: (Text, Text) {
      noticed_if(keys[..done].has(id), (old state).rollouts.row(id), state.rollouts.row(id), usage)
    }

    before = state.rollouts.get(key) else panic("the key was just listed")
    after = noticing(before, usage)
    if after != before { state.rollouts.put(key, after) }
  }
}

fn noticing(before: Rollout, usage: Usage) -> Rollout {
  var rollout = copy before
  rollout.notice(usage.of_pair(before.pair))
  rollout
}

spec fn noticed_if(should: Bool, was: Rollout?, now: Rollout?, usage: Usage) -> Bool {
  if should and was is some(rollout) { now == noticing(rollout, usage) } else { now == was }
}

spec fn admits(saved: Rollout?, usage: Usage) -> Bool {
  if saved is some(rollout) { rollout.admits(usage.of_pair(rollout.pair)) }
}

spec fn all_admit(state: State, tenant: Str, usage: Usage) -> Bool {
  every migration: Text { admits(state.rollouts.row((tenant, migration)), usage) }
}

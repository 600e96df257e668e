// Finds the instances that a rollout is waiting for.
import ./rollout { Rollout }
import ./stage { Objection }
import ./state { State }
import ./usage { Report }

pub fn objection_to(report: Report, rollout: Rollout) -> Objection? {
  claim if rollout.stage is :releasing_writers | :dropping {
    (result is not none) == report.mentions(rollout.pair.old_key)
  }

  claim if rollout.stage is :awaiting_writers {
    (result is not none)
      == (report.writes_one_of(rollout.pair)
        or (rollout.hold is some(:new_column_missing) and report.reads_only_new(rollout.pair)))
  }

  [latest, accepted] = report.uses_of(rollout.pair)
  rollout.objection(latest) else rollout.objection(accepted)
}

pub data Blocker { instance: Text, objection: Objection, was_refused: Bool }

// They're in the order of their names.
pub fn find(state: State, tenant: Str, rollout: Rollout) -> List<Blocker> {
  claim every instance: Text {
    found_among(result, instance) == blocks(state.reports.row((tenant, instance)), rollout)
  }

  var found = List<Blocker>()
  for row in state.reports.all().under(tenant) {
    invariant every instance: Text {
      found_among(found, instance)
        == (blocks(state.reports.row((tenant, instance)), rollout)
          and not _rest.rows_left().has((tenant, instance)))
    }

    objection = row.read(report => objection_to(report, rollout)) else continue
    was_refused = row.read(report => report.refused is not none)
    found.push(Blocker { instance: row.key().1, objection, was_refused })
  }

  found
}

spec fn found_among(found: [Blocker], instance: Str) -> Bool {
  any blocker in found { blocker.instance == instance }
}

spec fn blocks(saved: Report?, rollout: Rollout) -> Bool {
  saved is some(report) and objection_to(report, rollout) is not none
}

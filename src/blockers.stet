// Finds the instances that a rollout is waiting for.
import ./rollout { Rollout }
import ./stage { Objection }
import ./state { State }
import ./usage { Report }

pub fn objection_to(report: Report, rollout: Rollout) -> Objection? {
  [latest, accepted] = report.uses_of(rollout.pair)
  rollout.stage.objection(latest) else rollout.stage.objection(accepted)
}

pub data Blocker { instance: Text, objection: Objection, was_refused: Bool }

// They're in the order of their names.
pub fn find(state: State, tenant: Str, rollout: Rollout) -> List<Blocker> {
  var found = List<Blocker>()
  for row in state.reports.all().under(tenant) {
    objection = row.read(report => objection_to(report, rollout)) else continue
    was_refused = row.read(report => report.refused is not none)
    found.push(Blocker { instance: row.key().1, objection, was_refused })
  }

  found
}

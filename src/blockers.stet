// Finds the instances that a rollout is waiting for.
import ./rollout { Rollout }
import ./stage { Objection }
import ./state { State }
import ./usage { ColumnPair, Report }

pub fn objection_to(report: Report, rollout: Rollout) -> Objection? {
  claim (result is not none) == is_in_the_way(report, rollout)
  claim if result is some(reason) { is_true_of(reason, report, rollout.pair) }

  [latest, accepted] = report.uses_of(rollout.pair)
  rollout.objection(latest) else rollout.objection(accepted)
}

spec fn is_in_the_way(report: Report, rollout: Rollout) -> Bool {
  pair = rollout.pair
  match rollout.stage {
    :pending => report.reads_only_new(pair) or report.writes_only(pair.new_key, pair.old_key)
    :adding | :done | :canceled => false
    :awaiting_writers => report.writes_one_of(pair)
      or (rollout.is_held_for(:new_column_missing) and report.reads_only_new(pair))
    :measuring | :copying | :verifying => report.writes_one_of(pair)
    :switching_readers => report.writes_one_of(pair) or report.reads(pair.old_key)
    :releasing_writers | :dropping => report.mentions(pair.old_key)
  }
}

spec fn is_true_of(reason: Objection, report: Report, pair: ColumnPair) -> Bool {
  match reason {
    :writes_only_old => report.writes_only(pair.old_key, pair.new_key)
    :writes_only_new => report.writes_only(pair.new_key, pair.old_key)
    :reads_only_new => report.reads_only_new(pair)
    :still_reads_old => report.reads(pair.old_key)
    :still_writes_old => report.writes(pair.old_key)
  }
}

pub data Blocker { instance: Text, objection: Objection, was_refused: Bool }

// They're in the order of their names.
pub fn find(state: State, tenant: Str, rollout: Rollout) -> List<Blocker> {
  claim every instance: Text {
    found_among(result, instance) == blocks(state.reports.row((tenant, instance)), rollout)
  }

  claim every blocker in result {
    is_accurate(blocker, state.reports.row((tenant, blocker.instance)), rollout)
  }

  var found = List<Blocker>()
  for row in state.reports.all().under(tenant) {
    invariant every instance: Text {
      found_among(found, instance)
        == (blocks(state.reports.row((tenant, instance)), rollout)
          and not _rest.rows_left().has((tenant, instance)))
    }

    invariant every blocker in found {
      is_accurate(blocker, state.reports.row((tenant, blocker.instance)), rollout)
    }

    objection = row.read(report => objection_to(report, rollout)) else continue
    was_refused = row.read(report => report.refused is not none)
    found.push(Blocker { instance: row.key().1, objection, was_refused })
  }

  found
}

spec fn is_accurate(blocker: Blocker, saved: Report?, rollout: Rollout) -> Bool {
  saved is some(report)
    and is_true_of(blocker.objection, report, rollout.pair)
    and blocker.was_refused == (report.refused is not none)
}

spec fn found_among(found: [Blocker], instance: Str) -> Bool {
  any blocker in found { blocker.instance == instance }
}

pub spec fn blocks(saved: Report?, rollout: Rollout) -> Bool {
  saved is some(report) and is_in_the_way(report, rollout)
}

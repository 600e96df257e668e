// What's proved of the stored data after every change, and what that rules out. None of it runs.
import ./columns { ColumnKey }
import ./rollout { Rollout }
import ./state { State }
import ./usage { Report, Usage }

// Every rollout can live with each usage that was accepted on its tenant, however long ago. During
// a copy, or while its progress is kept, no report writes just one column, not even a refused one.
pub spec fn reports_are_safe(state: State) -> Bool {
  every tenant: Text {
    every migration: Text {
      every instance: Text {
        if state.rollouts.row((tenant, migration)) is some(rollout)
            and state.reports.row((tenant, instance)) is some(report) {
          can_live_with(rollout, report)
        }
      }
    }
  }
}

pub spec fn can_live_with(rollout: Rollout, report: Report) -> Bool {
  needs_both_written =
    rollout.stage is :measuring | :copying | :verifying or rollout.kept_progress is not none
  rollout.tolerates(report.accepted.of_pair(rollout.pair))
    and not (needs_both_written and report.writes_one_of(rollout.pair))
}

// Each rollout has its plan's two columns, and doesn't contradict another on its tenant.
pub spec fn rollouts_agree(state: State) -> Bool {
  (every migration: Text {
    if state.plans.row(migration) is some(plan) { plan.pair().old_key != plan.pair().new_key }
  })
    and (every id: (Text, Text) {
      if state.rollouts.row(id) is some(rollout) {
        state.plans.row(id.1) is some(plan) and plan.pair() == rollout.pair
      }
    })
    and every id: (Text, Text) {
      every other: (Text, Text) {
        if id.0 == other.0
            and id != other
            and state.rollouts.row(id) is some(first)
            and state.rollouts.row(other) is some(second) {
          gets_along(first, second)
        }
      }
    }
}

pub spec fn gets_along(first: Rollout, second: Rollout) -> Bool {
  leaves_alone(first, second, first.pair.old_key)
    and leaves_alone(first, second, first.pair.new_key)
}

// Giving way to a later rollout makes no new clash between two others.
pub proof fn giving_way_keeps_the_peace(migration: Str, later: Rollout) {
  claim every first: Rollout {
    every second: Rollout {
      if gets_along(first, second) {
        gets_along(first.giving_way_to(migration, later), second.giving_way_to(migration, later))
      }
    }
  }
}

spec fn leaves_alone(first: Rollout, second: Rollout, column: ColumnKey) -> Bool {
  are_unfinished = not first.stage.is_finished() and not second.stage.is_finished()
  told = first.instructed_use()
  is_instructed =
    first.pair.includes(told.reads, column) or first.pair.includes(told.writes, column)
  not (are_unfinished and second.pair.has(column))
    and not (is_instructed and (second.governs(column) or is_unfilled(second, column)))
}

// The rollout is adding this column, or its cancel has barred it.
pub spec fn is_unfilled(rollout: Rollout, column: ColumnKey) -> Bool {
  column == rollout.pair.new_key and (rollout.stage == :adding or rollout.bars_incomplete_column)
}

pub proof fn a_new_store_is_safe() {
  claim reports_are_safe(State {}) and rollouts_agree(State {})
}

// The harms that this rules out, for two instances that may have been admitted in different stages.
pub proof fn running_instances_are_unharmed(
  state: State,
  tenant: Text,
  migration: Text,
  a: Text,
  b: Text,
) {
  require reports_are_safe(state)
  claim if state.rollouts.row((tenant, migration)) is some(rollout)
      and state.reports.row((tenant, a)) is some(first)
      and state.reports.row((tenant, b)) is some(second) {
    if rollout.stage is not :pending | :canceled | :done or rollout.bars_dropped_name() {
      sees_every_write(rollout, first.accepted, second.accepted)
        and relies_on_whole_column(rollout, first.accepted)
    }
  }
}

// An instance that reads both columns is taken to rely on the old one.
spec fn sees_every_write(rollout: Rollout, reader: Usage, writer: Usage) -> Bool {
  pair = rollout.pair
  relied_on = if reader.reads.has(pair.old_key) { pair.old_key } else { pair.new_key }
  is_writing = writer.writes.has(pair.old_key) or writer.writes.has(pair.new_key)
  if reader.reads.has(relied_on) and is_writing { writer.writes.has(relied_on) }
}

// The exception is a reader that had already switched when the copy was discarded.
spec fn relies_on_whole_column(rollout: Rollout, usage: Usage) -> Bool {
  (if rollout.stage is :dropping | :done { not usage.mentions(rollout.pair.old_key) })
    and if usage.reads_only_new(rollout.pair) {
      rollout.is_fully_verified()
        or (rollout.recall is some(:under_way) and rollout.stage != :adding)
    }
}

// No accepted report reads or writes a column that a cancel has barred, except beside the old one.
pub proof fn nobody_relies_on_a_barred_column(
  state: State,
  tenant: Text,
  migration: Text,
  instance: Text,
) {
  require reports_are_safe(state)
  claim if state.rollouts.row((tenant, migration)) is some(rollout)
      and rollout.bars_incomplete_column
      and state.reports.row((tenant, instance)) is some(report) {
    every used in [report.accepted.reads, report.accepted.writes] {
      if used.has(rollout.pair.new_key) { used.has(rollout.pair.old_key) }
    }
  }
}

// What a tenant's instances are told to do.
import json { Json }
import ./columns { ColumnKey }
import ./plan { Plan }
import ./rollout { Rollout }
import ./safety
import ./stage { Stage }
import ./state { State }
import ./succession
import ./usage { Usage }

// Which of a migration's two columns to read and to write. One that's superseded names neither.
pub data Instruction is Json {
  migration: Text,
  stage: Stage,
  reads: List<Text>,
  writes: List<Text>,
  superseded_by: Text?,
}

pub fn for_tenant(state: State, tenant: Str) -> List<Instruction> {
  // There's an entry for each rollout that applies to the tenant, and for nothing else.
  claim every entry in result { is_entry_of(state, tenant, entry) }
  claim every migration: Text {
    if applies(state, tenant, migration) {
      any entry in result { entry.migration == migration }
    }
  }

  // A migration that isn't under way sends nobody to a column that the database is known to lack.
  claim every entry in result {
    if entry.stage is :pending | :done | :canceled { names_nothing_missing(state, tenant, entry) }
  }

  var entries = List<Instruction>()
  for row in state.rollouts.all().under(tenant) {
    invariant every entry in entries { is_entry_of(state, tenant, entry) }
    invariant every migration: Text {
      _rest.rows_left().has((tenant, migration))
        or not applies(state, tenant, migration)
        or any entry in entries { entry.migration == migration }
    }

    name = row.key().1
    plan = state.plan_of(name)
    entry = row.read(rollout => instruction(name, plan, rollout))
    is_left_out = match entry.stage {
      :pending | :canceled =>
        entry.superseded_by is none and state.heartbeat_lacks(tenant, plan.pair().old_key)
      :done => succession.is_lost(state, tenant, plan.pair().new_key, entry.superseded_by)
      else => false
    }

    if not is_left_out { entries.push(entry) }
  }

  entries
}

// A `done` migration keeps its entry while its new column is there, or if its successor is anything
// but a canceled migration from that column. If it is such a one, the same is asked of the next.
spec fn applies(state: State, tenant: Str, migration: Str) -> Bool {
  rollout = state.rollouts.row((tenant, migration)) else return false
  present = state.structures.row(tenant) else return true
  plan = state.plans.row(migration) else return true
  match rollout.stage {
    :pending | :canceled => rollout.superseded_by is not none or present.has(plan.pair().old_key)
    :done => present.has(plan.pair().new_key) or any cancels: Int {
      succession.has_heir(state, tenant, plan.pair().new_key, rollout.superseded_by, cancels)
    }
    else => true
  }
}

spec fn is_entry_of(state: State, tenant: Str, entry: Instruction) -> Bool {
  state.rollouts.row((tenant, entry.migration)) is some(rollout)
    and state.plans.row(entry.migration) is some(plan)
    and describes(entry, plan, rollout)
}

spec fn names_nothing_missing(state: State, tenant: Str, entry: Instruction) -> Bool {
  if state.structures.row(tenant) is some(present) {
    every column: ColumnKey {
      if names_column(entry.reads, column) or names_column(entry.writes, column) {
        present.has(column)
      }
    }
  }
}

// The new column is named for reading only once every row has been copied and verified.
spec fn describes(entry: Instruction, plan: Plan, rollout: Rollout) -> Bool {
  (entry.reads.is_empty()
      or entry.reads == [plan.old_name()]
      or (entry.reads == [plan.new_name()] and rollout.is_fully_verified()))
    and every column: ColumnKey {
      names_column(entry.reads, column)
          == plan.pair().includes(rollout.instructed_use().reads, column)
        and names_column(entry.writes, column)
          == plan.pair().includes(rollout.instructed_use().writes, column)
    }
}

spec fn names_column(names: [Text], column: ColumnKey) -> Bool {
  any name in names { columns.key(name) == column }
}

fn instruction(migration: Str, plan: Plan, rollout: Rollout) -> Instruction {
  claim result.migration == migration and describes(result, plan, rollout)

  told = rollout.instructed_use()
  Instruction {
    migration,
    stage: rollout.stage,
    reads: plan.names(told.reads),
    writes: plan.names(told.writes),
    superseded_by: rollout.superseded_by,
  }
}

// An instance that uses just the columns that a tenant's instructions name is admitted by each of
// its rollouts, and blocks none that has a column to replace.
pub proof fn following_them_works(state: State, tenant: Text, usage: Usage, migration: Text) {
  require safety.rollouts_agree(state)
  require every column: ColumnKey {
    usage.reads.has(column)
      == any entry in for_tenant(state, tenant) { names_column(entry.reads, column) }
  }

  require every column: ColumnKey {
    usage.writes.has(column)
      == any entry in for_tenant(state, tenant) { names_column(entry.writes, column) }
  }

  claim if state.rollouts.row((tenant, migration)) is some(rollout) {
    rollout.admits(usage.of_pair(rollout.pair))
      and if applies(state, tenant, migration) {
        rollout.objection(usage.of_pair(rollout.pair)) is none
      }
  }
}

// No entry names a column that any of the tenant's migrations is adding, or has barred by a cancel.
pub proof fn none_names_an_unfilled_column(
  state: State,
  tenant: Text,
  migration: Text,
  column: ColumnKey,
) {
  require safety.rollouts_agree(state)
  require state.rollouts.row((tenant, migration)) is some(rollout)
    and safety.is_unfilled(rollout, column)
  claim every entry in for_tenant(state, tenant) {
    not names_column(entry.reads, column) and not names_column(entry.writes, column)
  }
}

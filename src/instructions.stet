// What a tenant's instances are told to do.
import json { Json }
import ./plan { Plan }
import ./rollout { Rollout }
import ./stage { Stage }
import ./state { State }

// Which of a migration's two columns to read and to write. One that's superseded names neither.
pub data Instruction is Json {
  migration: Text,
  stage: Stage,
  reads: List<Text>,
  writes: List<Text>,
  superseded_by: Text?,
}

pub fn for_tenant(state: State, tenant: Str) -> List<Instruction> {
  state.rollouts.all().under(tenant).map(row => {
    migration = row.key().1
    row.read(rollout => instruction(migration, state.plan_of(migration), rollout))
  })
}

fn instruction(migration: Str, plan: Plan, rollout: Rollout) -> Instruction {
  told = rollout.instructed_use()
  Instruction {
    migration,
    stage: rollout.stage,
    reads: plan.names(told.reads),
    writes: plan.names(told.writes),
    superseded_by: rollout.superseded_by,
  }
}

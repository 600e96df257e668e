// The routes that show engineers where each tenant stands.
import error
import json { Json }
import server/http { Request }
import server/verbs { Verbs }
import ./access { Engineer }
import ./blockers { Blocker }
import ./coverage { KeyRange }
import ./fleet { CurrentWave }
import ./names { Name }
import ./plan { Plan }
import ./policy { Delay, Policy }
import ./rollout { Hold, Rollout }
import ./stage { Objection, Stage }
import ./succession
import ./state { database, Contact, Pace, Retirement, State, Tenant }

pub fn add_routes(edit router: http.Router<Text>) {
  router.read("GET /tenants", list_tenants)
  router.read("GET /tenants/:tenant", show_tenant)
  router.read("GET /tenants/:tenant/migrations", list_rollouts_of_tenant)
  router.read("GET /tenants/:tenant/migrations/:migration", show_rollout)
  router.read("GET /migrations", list_migrations)
  router.read("GET /migrations/:migration", show_migration)
  router.read("GET /migrations/:migration/tenants", list_rollouts_of_migration)
  router.read("GET /instances/:instance", show_instance)
}

type PageSize = Int where 1 <= it <= 200
data Paging is http.Query { from: Text = "", limit: PageSize = 50 }
data Page<T> { items: List<T>, next: Text? }

Page<T: Json> is Json

data TenantView is Json { tenant: Text, pace: Pace, last_heartbeat: Contact? }

fn view_tenant(name: Str, tenant: Tenant) -> TenantView {
  TenantView { tenant: name, pace: tenant.pace, last_heartbeat: tenant.last_heartbeat }
}

fn list_tenants(_: Engineer, request: Request, paging: Paging) -> Page<TenantView> {
  database.read(request, state => {
    page =
      state.tenants.all().page(paging.from, paging.limit, (name, row) => view_tenant(name, row))
    Page { items: page.items, next: page.next }
  })
}

fn show_tenant(_: Engineer, request: Request, tenant: Name) -> TenantView {
  database.read(request, state => view_tenant(tenant, error.found(state.tenants.get(tenant))))
}

// `stages` has the number of tenants in each stage that has any. A list of migrations leaves out
// the fields after that.
data MigrationView is Json {
  migration: Text,
  plan: Plan,
  stages: Map<Text, Int>,
  policy: Policy? = none,
  halted_by: List<Text>? = none,
  current_wave: CurrentWave? = none,
}

fn view_migration(state: State, migration: Str, plan: Plan) -> MigrationView {
  var stages = Map<Text, Int>()
  for stage in Stage.all {
    count = state.rollouts.count_by(it => it.stage, (migration, stage.name))
    if count > 0 { stages[stage.name] = count }
  }

  MigrationView { migration, plan, stages }
}

fn list_migrations(_: Engineer, request: Request, paging: Paging) -> Page<MigrationView> {
  database.read(request, state => {
    page = state.plans.all()
      .page(paging.from, paging.limit, (name, plan) => view_migration(state, name, plan))
    Page { items: page.items, next: page.next }
  })
}

fn show_migration(_: Engineer, request: Request, migration: Name) -> MigrationView {
  database.read(request, state => {
    MigrationView {
      ..view_migration(state, migration, error.found(state.plans.get(migration))),
      policy: state.policies.get(migration),
      halted_by: fleet.halted_by(state, migration),
      current_wave: fleet.current_wave(state, migration),
    }
  })
}

type Party = engineer | halt | instances | earlier_wave | copy_slot | approval | lower_load | agent

// How the latest heartbeat differs from what a finished migration left, as after a restore.
type Drift = new_column_missing | old_column_present

data BlockerView {
  instance: Text,
  owner: Text,
  reason: Objection,
  was_refused: Bool,
  last_seen: Moment,
}

data ProgressView {
  range: KeyRange?,
  copied_percent: Int,
  verified_percent: Int,
  gaps: List<KeyRange>,
}

data RolloutView is Json {
  tenant: Text,
  migration: Text,
  stage: Stage,
  drift: Drift?,
  waiting_for: Party?,
  blockers: List<BlockerView>,
  hold: Hold?,
  later_holds: List<Hold>,
  round: Int,
  progress: ProgressView?,
  last_heartbeat: Contact?,
}

fn drift_of(state: State, tenant: Str, rollout: Rollout) -> Drift? {
  if rollout.stage != :done { return none }
  pair = rollout.pair
  if succession.is_lost(state, tenant, pair.new_key, rollout.superseded_by) {
    return :new_column_missing
  }

  is_back = rollout.bars_dropped_name()
    and state.heartbeat_has(tenant, pair.old_key)
    and state.heartbeat_has(tenant, pair.new_key)
    and not state.is_adding(tenant, pair.old_key)
  if is_back { :old_column_present } else { none }
}

fn waiting_for(
  rollout: Rollout,
  drift: Drift?,
  delay: Delay?,
  tenant: Tenant,
  blocking: [Blocker],
) -> Party? {
  if drift is not none { return :engineer }
  if rollout.stage.is_finished() { return none }
  if not rollout.holds.is_empty() { return :engineer }
  match delay {
    some(:halt) => :halt
    _ if not blocking.is_empty() => :instances
    some(:earlier_wave) => :earlier_wave
    some(:copy_slot) => :copy_slot
    some(:approval) => :approval
    none => if tenant.is_overloaded() { :lower_load } else { :agent }
  }
}

fn view_blocker(state: State, blocker: Blocker) -> BlockerView {
  instance = state.instances.get(blocker.instance) else panic("an instance is never removed")
  BlockerView {
    instance: blocker.instance,
    owner: instance.owner,
    reason: blocker.objection,
    was_refused: blocker.was_refused,
    last_seen: instance.last_seen,
  }
}

fn view_progress(rollout: Rollout) -> ProgressView? {
  rows = try rollout.progress
  ProgressView {
    range: rows.copied.whole,
    copied_percent: rows.copied.percent(),
    verified_percent: rows.verified.percent(),
    gaps: rollout.gaps(),
  }
}

fn view_rollout(state: State, key: (Text, Text), rollout: Rollout) -> RolloutView {
  (name, migration) = key
  tenant = state.tenants.get(name) else panic("a tenant is never removed")
  blocking = blockers.find(state, name, rollout)
  drift = drift_of(state, name, rollout)
  RolloutView {
    tenant: name,
    migration,
    stage: rollout.stage,
    drift,
    waiting_for: waiting_for(rollout, drift, fleet.delay_of(state, key, rollout), tenant, blocking),
    blockers: blocking.map(blocker => view_blocker(state, blocker)),
    hold: rollout.holds.first(),
    later_holds: if rollout.holds.is_empty() { [] } else { rollout.holds[1..] },
    round: rollout.round,
    progress: view_progress(rollout),
    last_heartbeat: tenant.last_heartbeat,
  }
}

fn show_rollout(_: Engineer, request: Request, tenant: Name, migration: Name) -> RolloutView {
  database.read(request, state => {
    view_rollout(state, (tenant, migration), error.found(state.rollouts.get((tenant, migration))))
  })
}

fn list_rollouts_of_tenant(
  _: Engineer,
  request: Request,
  tenant: Name,
  paging: Paging,
) -> Page<RolloutView> {
  database.read(request, state => {
    if not state.tenants.has(tenant) { fail error.not_found() }
    rows = state.rollouts.all().under(tenant)
    page = rows.page(paging.from, paging.limit, (key, row) => view_rollout(state, key, row))
    Page { items: page.items, next: page.next }
  })
}

data StageFilter is http.Query { stage: Stage? = none }

fn list_rollouts_of_migration(
  _: Engineer,
  request: Request,
  migration: Name,
  paging: Paging,
  filter: StageFilter,
) -> Page<RolloutView> {
  database.read(request, state => {
    if not state.plans.has(migration) { fail error.not_found() }
    rows = match filter.stage {
      some(stage) => state.rollouts.all_with_key(it => it.stage, (migration, stage.name))
      none => state.rollouts.all_with_key(it => it.migration, migration)
    }

    page = rows.page(paging.from, paging.limit, (key, row) => view_rollout(state, key, row))
    Page { items: page.items, next: page.next }
  })
}

data InstanceView is Json {
  owner: Text,
  last_seen: Moment,
  retired: Retirement?,
  tenants: List<Text>,
}

fn show_instance(_: Engineer, request: Request, instance: Name) -> InstanceView {
  database.read(request, state => {
    row = error.found(state.instances.get(instance))
    tenants = state.reports.all_with_key(it => it.instance, instance).keys().map(key => copy key.0)
    InstanceView { owner: row.owner, last_seen: row.last_seen, retired: row.retired, tenants }
  })
}

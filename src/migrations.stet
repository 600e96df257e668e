// The routes by which engineers define migrations and steer them.
import error
import json { Json }
import server/http { Request, Response }
import server/slots
import server/verbs { Verbs }
import ./access { Engineer }
import ./fleet
import ./fleet_safety
import ./names { Name }
import ./plan { Plan }
import ./policy { Policy }
import ./rollout { Rollout }
import ./state { database, State }
import ./usage { ColumnPair }

pub fn add_routes(edit router: http.Router<Text>) {
  // allow(mass-assignment): A plan is all chosen by the engineer.
  router.write("PUT /migrations/:migration", define)
  router.write("POST /migrations/:migration/start", start)
  router.write("POST /migrations/:migration/recopy", recopy)
  router.write("POST /migrations/:migration/cancel", cancel)
  router.write("POST /migrations/:migration/free-name", free_name)
  router.write("POST /migrations/:migration/approve-drop", approve_drop)

  // These may rewrite every tenant's rollout, behind other callers' changes.
  router.with(http.Options { time_limit: 10m }, group => {
    group.write("POST /migrations/:migration/pause", pause)
    group.write("POST /migrations/:migration/resume", resume)
  })

  // The waves may list every tenant, each with the longest name.
  router.with(http.Options { max_body: 2 << 20 }, group => {
    // allow(mass-assignment): A policy is all chosen by the engineer.
    group.write("PUT /migrations/:migration/policy", set_policy)
  })
}

// A plan never changes, since agents and instances may already have acted on it.
fn define(engineer: Engineer, request: Request, migration: Name, plan: Plan) -> Response {
  database.write(request, engineer, (state, _) => {
    pair = plan.pair()
    if pair.old_key == pair.new_key {
      fail error.bad_request("A column can't replace itself.", code: "same_column")
    }

    if state.plans.get(migration) is some(known) {
      if known != plan {
        fail error.conflict("Another plan has that name.", code: "name_taken")
      }

      return http.json_of(200, plan)
    }

    state.plans.insert(migration, plan)
    http.json_of(201, plan)
  })
}

fn set_policy(engineer: Engineer, request: Request, migration: Name, policy: Policy) -> Response {
  database.write(request, engineer, (state, _) => {
    if not state.plans.has(migration) { fail error.not_found() }
    for wave in policy.waves else [] { check_registered(state, wave) }
    fleet.set_policy(edit state, migration, policy)
    http.json_of(200, policy)
  })
}

fn check_registered(state: State, tenants: [Name]) {
  if not tenants.all(tenant => state.tenants.has(tenant)) {
    fail error.new(404, "One of those tenants isn't registered.", code: "unknown_tenant")
  }
}

data Selection is Json { tenants: List<Name>? = none, all: Bool = false }

const everyone = Selection { all: true }

fn Selection.names(self, state: State) -> List<Text> {
  match (@tenants, @all) {
    (none, true) => state.tenants.all().keys()
    (some(listed), false) => {
      check_registered(state, listed)
      Set<Text>.of(listed).keys()
    }
    else => fail error.bad_request("Send either tenants, or all as true.", code: "bad_selection")
  }
}

type SkipReason =
  | already_started
  | column_in_another_migration
  | old_column_dropped
  | old_column_incomplete
  | too_many_migrations
  | not_started
  | finished
  | already_held
  | not_held
  | held_by_fault
  | readers_switched
  | name_not_barred
  | column_not_listed
  | not_awaiting_approval
  | cannot_recopy

data Skipped { tenant: Text, reason: SkipReason }
data Steered is Json { changed: List<Text> = [], skipped: List<Skipped> = [] }

// Acts on each selected tenant. One that has to be skipped doesn't hold up the rest.
fn steer_each(
  edit state: State,
  tenants: [Text],
  act: fn(edit State, Str) -> SkipReason?,
) -> Steered {
  var steered = Steered {}
  for tenant in tenants {
    match act(edit state, tenant) {
      some(reason) => steered.skipped.push(Skipped { tenant, reason })
      none => steered.changed.push(tenant)
    }
  }

  steered
}

fn steer(
  edit state: State,
  selection: Selection,
  act: fn(edit State, Str) -> SkipReason?,
) -> Response {
  tenants = selection.names(state)
  http.json_of(200, steer_each(edit state, tenants, act))
}

fn start(engineer: Engineer, request: Request, migration: Name, selection: Selection) -> Response {
  database.write(request, engineer, (state, _) => {
    pair = error.found(state.plans.get(migration)).pair()
    steer(edit state, selection, (draft, tenant) => start_on(edit draft, tenant, migration, pair))
  })
}

// A heartbeat looks at every instance for each of these, while all other changes wait.
const max_unfinished_per_tenant = 20

fn start_on(edit state: State, tenant: Str, migration: Str, pair: ColumnPair) -> SkipReason? {
  if state.rollouts.has((tenant, migration)) { return :already_started }
  if state.is_migrating(tenant, pair.old_key) or state.is_migrating(tenant, pair.new_key) {
    return :column_in_another_migration
  }

  if state.bars_dropped_name(tenant, pair.old_key) { return :old_column_dropped }
  if state.bars_incomplete_column(tenant, pair.old_key) { return :old_column_incomplete }

  if state.rollouts.count_by(it => it.unfinished_on, tenant) >= max_unfinished_per_tenant {
    return :too_many_migrations
  }

  state.rollouts.insert((tenant, migration), Rollout(pair))
  none
}

fn pause(engineer: Engineer, request: Request, migration: Name, selection: Selection) -> Response {
  in_turn(migration, () => {
    if selection == everyone { return steer_everyone(engineer, request, migration, :pause) }
    steer_started(engineer, request, migration, selection, :pause)
  })
}

fn resume(engineer: Engineer, request: Request, migration: Name, selection: Selection) -> Response {
  in_turn(migration, () => {
    // A fault needs someone to look at it, so it's only cleared for a tenant that's named.
    if selection == everyone {
      return steer_everyone(engineer, request, migration, :unpause)
    }

    steer_started(engineer, request, migration, selection, :resume)
  })
}

// A migration's pauses and resumes run one at a time. Otherwise a resume of everyone that's still
// under way could undo a pause that was sent after it.
fn in_turn(migration: Str, work: fn() -> Response fails error.Error) -> Response {
  slots.run_when_free("holds of {migration}", () => 1, forever, work)
    else fail error.new(503, code: "busy")
}

fn cancel(engineer: Engineer, request: Request, migration: Name, selection: Selection) -> Response {
  steer_started(engineer, request, migration, selection, :cancel)
}

type Command = pause | resume | unpause | cancel

fn steer_started(
  engineer: Engineer,
  request: Request,
  migration: Str,
  selection: Selection,
  command: Command,
) -> Response {
  database.write(request, engineer, (state, _) => {
    if not state.plans.has(migration) { fail error.not_found() }
    steer(edit state, selection, (draft, tenant) => command.apply_on(edit draft, tenant, migration))
  })
}

// This many of the largest rollouts take under 5 MB, and a change may write 64.
const tenants_per_change = 100

// A failure may leave some tenants done, so the command has to be one that's safe to repeat.
fn steer_everyone(
  engineer: Engineer,
  request: Request,
  migration: Str,
  command: Command,
) -> Response {
  // Only a write can tell whether the idempotency key is used, and this one leaves it unused. It's
  // saved last, so that a request that failed partway is carried out when it's sent again.
  unused_key_status: u16 = 412
  earlier = database.write(request, engineer, (state, tx) => {
    if not state.plans.has(migration) { fail error.not_found() }
    tx.rollback()
    http.empty(unused_key_status)
  })

  if earlier.status != unused_key_status { return earlier }

  var steered = Steered {}
  tenants = database.state().tenants.all().keys()
  for batch in tenants.chunks(tenants_per_change) {
    part = database.change(engineer, (state, _) => {
      steer_each(
        edit state,
        batch,
        (draft, tenant) => command.apply_on(edit draft, tenant, migration),
      )
    })

    steered.changed.append(part.changed)
    steered.skipped.append(part.skipped)
  }

  database.write(request, engineer, (_, _) => http.json_of(200, steered))
}

fn Command.apply_on(self, edit state: State, tenant: Str, migration: Str) -> SkipReason? {
  var rollout = state.rollouts.get((tenant, migration)) else return :not_started
  skipped = @apply(edit rollout)
  if skipped is none { state.save_rollout(tenant, migration, rollout) }
  skipped
}

fn Command.apply(self, edit rollout: Rollout) -> SkipReason? {
  if rollout.stage.is_finished() { return :finished }
  match self {
    :pause => if not rollout.pause() { return :already_held }
    :resume => if not rollout.resume() { return :not_held }
    :unpause if rollout.holds.is_empty() => return :not_held
    :unpause => if not rollout.unpause() { return :held_by_fault }
    :cancel => if not rollout.cancel() { return :readers_switched }
  }

  none
}

fn recopy(engineer: Engineer, request: Request, migration: Name, selection: Selection) -> Response {
  database.write(request, engineer, (state, _) => {
    if not state.plans.has(migration) { fail error.not_found() }
    if selection.all or selection.tenants is none {
      fail error.bad_request("A recopy's tenants have to be named.", code: "bad_selection")
    }

    steer(edit state, selection, (draft, tenant) => recopy_on(edit draft, tenant, migration))
  })
}

fn recopy_on(edit state: State, tenant: Str, migration: Str) -> SkipReason? {
  // Skipping a tenant changes nothing, and recopying one changes no other's rollout.
  claim if result is not none { identical(state, old state) }
  claim state.rollouts.differs_only_at((old state).rollouts, (tenant, migration))
  claim if result is none { fleet_safety.has_free_slot(old state, migration) }

  var rollout = state.rollouts.get((tenant, migration)) else return :cannot_recopy
  if not fleet.has_free_slot(state, migration) or not rollout.recopy() { return :cannot_recopy }

  state.save_rollout(tenant, migration, rollout)
  none
}

// The engineer vouches that the database has a new column with the dropped one's name, or that the
// column which a cancel left behind is fit to use.
fn free_name(
  engineer: Engineer,
  request: Request,
  migration: Name,
  selection: Selection,
) -> Response {
  database.write(request, engineer, (state, _) => {
    if not state.plans.has(migration) { fail error.not_found() }
    steer(edit state, selection, (draft, tenant) => free_name_on(edit draft, tenant, migration))
  })
}

fn free_name_on(edit state: State, tenant: Str, migration: Str) -> SkipReason? {
  var rollout = state.rollouts.get((tenant, migration)) else return :not_started
  freed = if rollout.free_dropped_name() {
    rollout.pair.old_key
  } else if rollout.free_incomplete_column() {
    rollout.pair.new_key
  } else {
    return :name_not_barred
  }

  if not state.heartbeat_has(tenant, freed) { return :column_not_listed }

  state.rollouts.put((tenant, migration), rollout)
  none
}

fn approve_drop(
  engineer: Engineer,
  request: Request,
  migration: Name,
  selection: Selection,
) -> Response {
  database.write(request, engineer, (state, _) => {
    if not state.plans.has(migration) { fail error.not_found() }
    steer(edit state, selection, (draft, tenant) => approve_drop_on(edit draft, tenant, migration))
  })
}

fn approve_drop_on(edit state: State, tenant: Str, migration: Str) -> SkipReason? {
  var rollout = state.rollouts.get((tenant, migration)) else return :not_awaiting_approval
  if not fleet.asks_for_approval(state, migration) or not rollout.approve_drop() {
    return :not_awaiting_approval
  }

  state.rollouts.put((tenant, migration), rollout)
  none
}

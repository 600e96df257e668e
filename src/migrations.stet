// The routes by which engineers define migrations and act on their tenants.
import error
import json { Json }
import server/http { Request, Response }
import server/slots
import server/verbs { Verbs }
import ./access { Engineer }
import ./actions { Action, SkipReason }
import ./fleet
import ./idempotency
import ./names { Name }
import ./plan { Plan }
import ./policy { Policy }
import ./state { database, State }

pub fn add_routes(edit router: http.Router<Text>) {
  // allow(mass-assignment): A plan is all chosen by the engineer.
  router.write("PUT /migrations/:migration", define)
  router.write("POST /migrations/:migration/start", start)
  router.write("POST /migrations/:migration/recopy", recopy)
  router.write("POST /migrations/:migration/cancel", cancel)
  router.write("POST /migrations/:migration/free-name", free_name)
  router.write("POST /migrations/:migration/approve-drop", approve_drop)

  // These may rewrite every tenant's rollout, behind other callers' changes.
  router.with(http.Options { time_limit: 10m }, group => {
    group.write("POST /migrations/:migration/pause", pause)
    group.write("POST /migrations/:migration/resume", resume)
  })

  // The waves may list every tenant, each with the longest name.
  router.with(http.Options { max_body: 2 << 20 }, group => {
    // allow(mass-assignment): A policy is all chosen by the engineer.
    group.write("PUT /migrations/:migration/policy", set_policy)
  })
}

// A plan never changes, since agents and instances may already have acted on it.
fn define(engineer: Engineer, request: Request, migration: Name, plan: Plan) -> Response {
  database.write(request, engineer, (state, _) => {
    pair = plan.pair()
    if pair.old_key == pair.new_key {
      fail error.bad_request("A column can't replace itself.", code: "same_column")
    }

    if state.plans.get(migration) is some(known) {
      if known != plan {
        fail error.conflict("Another plan has that name.", code: "name_taken")
      }

      return http.json_of(200, plan)
    }

    state.plans.insert(migration, plan)
    http.json_of(201, plan)
  })
}

fn set_policy(engineer: Engineer, request: Request, migration: Name, policy: Policy) -> Response {
  database.write(request, engineer, (state, _) => {
    if not state.plans.has(migration) { fail error.not_found() }
    for wave in policy.waves else [] { check_registered(state, wave) }
    fleet.set_policy(edit state, migration, policy)
    http.json_of(200, policy)
  })
}

fn check_registered(state: State, tenants: [Name]) {
  if not tenants.all(tenant => state.tenants.has(tenant)) {
    fail error.new(404, "One of those tenants isn't registered.", code: "unknown_tenant")
  }
}

data Selection is Json { tenants: List<Name>? = none, all: Bool = false }

const everyone = Selection { all: true }

fn Selection.names(self, state: State) -> List<Text> {
  match (@tenants, @all) {
    (none, true) => state.tenants.all().keys()
    (some(listed), false) => {
      check_registered(state, listed)
      Set<Text>.of(listed).keys()
    }
    else => fail error.bad_request("Send either tenants, or all as true.", code: "bad_selection")
  }
}

data Skipped { tenant: Text, reason: SkipReason }
data Results is Json { changed: List<Text> = [], skipped: List<Skipped> = [] }

fn start(engineer: Engineer, request: Request, migration: Name, selection: Selection) -> Response {
  act_in_one_change(engineer, request, migration, selection, :start)
}

fn cancel(engineer: Engineer, request: Request, migration: Name, selection: Selection) -> Response {
  act_in_one_change(engineer, request, migration, selection, :cancel)
}

fn recopy(engineer: Engineer, request: Request, migration: Name, selection: Selection) -> Response {
  act_in_one_change(engineer, request, migration, selection, :recopy)
}

fn free_name(
  engineer: Engineer,
  request: Request,
  migration: Name,
  selection: Selection,
) -> Response {
  act_in_one_change(engineer, request, migration, selection, :free_name)
}

fn approve_drop(
  engineer: Engineer,
  request: Request,
  migration: Name,
  selection: Selection,
) -> Response {
  act_in_one_change(engineer, request, migration, selection, :approve_drop)
}

fn pause(engineer: Engineer, request: Request, migration: Name, selection: Selection) -> Response {
  in_turn(migration, () => {
    if selection == everyone {
      return act_on_all_in_batches(engineer, request, migration, :pause)
    }

    act_in_one_change(engineer, request, migration, selection, :pause)
  })
}

fn resume(engineer: Engineer, request: Request, migration: Name, selection: Selection) -> Response {
  in_turn(migration, () => {
    // A fault needs someone to look at it, so it's only cleared for a tenant that's named.
    if selection == everyone {
      return act_on_all_in_batches(engineer, request, migration, :unpause)
    }

    act_in_one_change(engineer, request, migration, selection, :resume)
  })
}

// A migration's pauses and resumes run one at a time. Otherwise a resume of everyone that's still
// under way could undo a pause that was sent after it.
fn in_turn(migration: Str, work: fn() -> Response fails error.Error) -> Response {
  slots.run_when_free("holds of {migration}", () => 1, forever, work)
    else fail error.new(503, code: "busy")
}

fn act_in_one_change(
  engineer: Engineer,
  request: Request,
  migration: Str,
  selection: Selection,
  action: Action,
) -> Response {
  database.write(request, engineer, (state, _) => {
    if not state.plans.has(migration) { fail error.not_found() }
    if action == :recopy and (selection.all or selection.tenants is none) {
      fail error.bad_request("A recopy's tenants have to be named.", code: "bad_selection")
    }

    tenants = selection.names(state)
    http.json_of(200, apply_to_each(edit state, tenants, migration, action))
  })
}

// This many of the largest rollouts take under 5 MB, and a change may write 64.
const tenants_per_change = 100

// A failure may leave some tenants done, so the action has to be one that's safe to repeat.
fn act_on_all_in_batches(
  engineer: Engineer,
  request: Request,
  migration: Str,
  action: Action,
) -> Response {
  idempotency.once_per_key(engineer, request, () => {
    if not database.state().plans.has(migration) { fail error.not_found() }

    var results = Results {}
    tenants = database.state().tenants.all().keys()
    for batch in tenants.chunks(tenants_per_change) {
      part =
        database.change(engineer, (state, _) => apply_to_each(edit state, batch, migration, action))
      results.changed.append(part.changed)
      results.skipped.append(part.skipped)
    }

    results
  })
}

// A tenant that has to be skipped doesn't hold up the rest.
fn apply_to_each(edit state: State, tenants: [Text], migration: Str, action: Action) -> Results {
  var results = Results {}
  for tenant in tenants {
    match action.apply(edit state, tenant, migration) {
      some(reason) => results.skipped.push(Skipped { tenant, reason })
      none => results.changed.push(tenant)
    }
  }

  results
}

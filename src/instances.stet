// The routes that application instances call.
import error
import json { Json }
import server/http { Request, Response }
import server/saved_state { Tx }
import server/verbs { Verbs }
import ./access { Application, EngineerOrApplication }
import ./columns { Column }
import ./instructions { Instruction }
import ./names { Name }
import ./reports
import ./state { database, Instance, Retirement, State }
import ./state_rules
import ./usage { Usage }

pub fn add_routes(edit router: http.Router<Text>) {
  router.read("GET /tenants/:tenant/instructions", show_instructions)
  router.write("POST /instances/:instance/retire", retire)
  router.with(http.Options { max_body: 1 << 20 }, group => {
    group.write("PUT /tenants/:tenant/instances/:instance", report)
  })
}

data Instructions is Json { instructions: List<Instruction> }

fn show_instructions(_: Application, request: Request, tenant: Name) -> Instructions {
  database.read(request, state => {
    if not state.tenants.has(tenant) { fail error.not_found() }
    Instructions { instructions: instructions.for_tenant(state, tenant) }
  })
}

data SentReport is Json { revision: Int, reads: List<Column>, writes: List<Column> }

data Refusal is Json {
  error: Text = "unsafe_usage",
  message: Text = "Don't use those columns. Follow the instructions, and report again.",
  refused_by: List<Text>,
  instructions: List<Instruction>,
}

// This isn't a `database.write`, which would discard a refused report. The revision keeps a delayed
// report from replacing a newer one.
fn report(app: Application, tenant: Name, instance: Name, sent: SentReport) -> Response {
  usage = Usage { reads: columns.keys(sent.reads), writes: columns.keys(sent.writes) }
  (refused_by, told) = database.change(app.caller, (state, tx) => {
    if not state.tenants.has(tenant) { fail error.not_found() }
    mark_seen(edit state, tx, instance)
    refusers = reports.save(edit state, tenant, instance, sent.revision, usage)
    (refusers, instructions.for_tenant(state, tenant))
  })

  if refused_by.is_empty() {
    return http.json_of(200, Instructions { instructions: told })
  }

  http.json(409, json.encode(Refusal { refused_by, instructions: told }))
}

fn mark_seen(edit state: State, tx: Tx, instance: Str) {
  if state.instances.get(instance) is some(known) {
    if known.owner != tx.user_id { fail error.forbidden() }
    if known.retired is not none {
      fail error.conflict("This instance is retired, and has to stop.", code: "retired")
    }
  }

  state.instances.put(instance, Instance { owner: tx.user_id, last_seen: tx.now })
}

// Retiring is final, so that a delayed report can't bring an instance back.
fn retire(by: EngineerOrApplication, request: Request, instance: Name) -> Response {
  reply = database.write(request, by.caller, (state, tx) => {
    var row = error.found(state.instances.get(instance))
    if tx.role != access.engineer_role and row.owner != tx.user_id { fail error.forbidden() }
    if row.retired is none { row.retired = Retirement { by: tx.user_id, at: tx.now } }

    state.instances.put(instance, row)
    remove_some_reports(edit state, instance)
    http.empty(204)
  })

  // If this is cut short, the reports that are left go on blocking until it's asked for again.
  while database.state().reports.count_by(it => it.instance, instance) > 0 {
    database.change(by.caller, (state, _) => remove_some_reports(edit state, instance))
  }

  reply
}

fn remove_some_reports(edit state: State, instance: Str) {
  require state.instances.get(instance)?.retired is not none

  of_instance = state.reports.all_with_key(it => it.instance, instance)
  for key in of_instance.limit(state_rules.max_removals_per_change).keys() {
    state.reports.remove(key)
  }
}

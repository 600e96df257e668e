// The routes that a database's agent calls.
import json { Json }
import server/http { Request, Response }
import server/verbs { Verbs }
import ./access { Agent }
import ./columns { Column }
import ./state { database, Contact, Percent }

pub fn add_routes(edit router: http.Router<Text>) {
  router.with(http.Options { max_body: 1 << 20 }, group => {
    group.write("POST /tenants/:tenant/heartbeat", heartbeat)
  })
}

data Heartbeat is Json { columns: List<Column>, load: Percent }

fn heartbeat(agent: Agent, request: Request, sent: Heartbeat) -> Response {
  structure = columns.keys(sent.columns)
  database.write(request, agent.caller, (state, tx) => {
    contact = Contact { load: sent.load, at: tx.now }
    _ = state.tenants.update(agent.tenant, row => { row.last_heartbeat = contact })

    // A structure is large and seldom changes, so it isn't written again with each heartbeat.
    if state.structures.read(agent.tenant, known => known == structure) != true {
      state.structures.put(agent.tenant, structure)
    }

    http.empty(204)
  })
}

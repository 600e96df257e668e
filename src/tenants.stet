// The routes by which engineers register customers' databases.
import codec
import error
import json
import server/auth
import server/http { Request, Response }
import server/verbs { Verbs }
import ./access { Engineer }
import ./names { Name }
import ./state { database, Pace, Tenant }

pub fn add_routes(edit router: http.Router<Text>) {
  router.write("PUT /tenants/:tenant", register)
  router.write("POST /tenants/:tenant/agent-key", issue_agent_key)
}

// Adds a tenant, or changes the pace of one that's there.
fn register(engineer: Engineer, request: Request, tenant: Name, pace: Pace) -> Response {
  database.write(request, engineer, (state, _) => {
    if state.tenants.update(tenant, row => { row.pace = pace }) { return http.json_of(200, pace) }
    state.tenants.insert(tenant, Tenant { pace })
    http.json_of(201, pace)
  })
}

// A tenant has one key, so this also revokes the one before.
fn issue_agent_key(engineer: Engineer, request: Request, tenant: Name) -> Response {
  database.write(request, engineer, (state, _) => {
    var row = error.found(state.tenants.get(tenant))
    token = auth.new_token()
    row.agent_key_hash = codec.hex(token.hash)
    state.tenants.put(tenant, row)
    http.json(201, json.object().put("tenant", tenant).finish()).with_token("key", token)
  })
}

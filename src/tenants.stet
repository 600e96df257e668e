// The routes by which engineers register customers' databases.
import server/http { Anyone, NoLimit, Request, Response }
import server/rules
import server/verbs { Verbs }
import ./names { Name }
import ./state { database, Pace, Tenant }

pub fn add_routes(edit router: http.Router<()>) { router.write("PUT /tenants/:tenant", register) }

// Adds a tenant, or changes the pace of one that's there.
fn register(_: Anyone<NoLimit>, request: Request, tenant: Name, pace: Pace) -> Response {
  database.write(request, rules.no_caller(), (state, _) => {
    if state.tenants.update(tenant, row => { row.pace = pace }) { return http.json_of(200, pace) }
    state.tenants.insert(tenant, Tenant { pace })
    http.json_of(201, pace)
  })
}

// Who is calling, and which routes they may use.
import codec
import error
import server/auth
import server/config
import server/http { SignedIn }
import server/verbs
import ./names { Name }
import ./state { database }

const agent_role = 0
const application_role = 1
pub const engineer_role = 2

pub type Credentials { engineers: config.Tokens, applications: config.Tokens }

pub fn Credentials.from_env() -> Credentials {
  Credentials {
    engineers: config.tokens_from_env("ENGINEER_TOKENS"),
    applications: config.tokens_from_env("APP_TOKENS"),
  }
}

// Each kind of caller has its own prefix, so that an application and a tenant may share a name.
pub fn sign_in(credentials: Credentials, request: http.SignInRequest) -> auth.SignIn<Text> {
  if auth.verify_token(request.bearer(), credentials.engineers) is some(token) {
    return auth.by_proof_lookup(token, owner => :found("engineer:{owner.id}", engineer_role))
  }

  if auth.verify_token(request.bearer(), credentials.applications) is some(token) {
    return auth.by_proof_lookup(token, owner => :found("app:{owner.id}", application_role))
  }

  auth.by_hash(request.bearer(), hash => {
    (tenant, _) =
      database.state().tenants.find(it => it.agent_key_hash, codec.hex(hash)) else return :unknown
    :found(agent_id(tenant), agent_role)
  })
}

fn agent_id(tenant: Str) -> Text { "agent:{tenant}" }

// Returns none if the caller isn't an agent.
pub fn tenant_served_by(user_id: Str) -> Str? { user_id.strip_prefix("agent:") }

pub type Engineer = http.Staff<Text>

// The agent of the tenant in the path.
pub check Agent { pub caller: SignedIn<Text>, pub tenant: Name }

data InTenant { tenant: Name }

pub Agent is verbs.Caller<Text> {
  checks = ["tenant's agent"]
  fn admit(take by: SignedIn<Text>, given: InTenant, edit _tx: verbs.NoDatabase) -> Agent {
    if by.id != agent_id(given.tenant) { fail error.forbidden() }
    Agent { caller: by, tenant: given.tenant }
  }
}

pub check Application { pub caller: SignedIn<Text> }

pub Application is verbs.Caller<Text> {
  checks = ["application"]
  fn admit(take by: SignedIn<Text>, _given: (), edit _tx: verbs.NoDatabase) -> Application {
    if by.role != application_role { fail error.forbidden() }
    Application { caller: by }
  }
}

pub type EngineerOrApplication = verbs.HasRole<Text, application_role>

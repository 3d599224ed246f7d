// Who is calling, and which routes they may use.
import codec
import error
import settings
import server/auth
import server/config
import server/http
import server/verbs
import ./state { database }

const partner_role = 1
const gateway_role = 2
pub const operator_role = 3

pub fn is_operator(role: Int) -> Bool { role == operator_role }

// Each kind of caller has a prefix on its id, so that two kinds can't share a name.
fn caller_id_of(partner: Str) -> Text { "partner:{partner}" }

// Whether this caller may read a partner's records, and ask for or give up its grants.
pub fn acts_for(caller_id: Str, role: Int, partner: Str) -> Bool {
  is_operator(role) or caller_id == caller_id_of(partner)
}

pub type Operator = http.Staff<Text>

// A gateway, or an operator.
pub type Gateway = verbs.HasRole<Text, gateway_role>

// The caller of a route under /partners/:partner, who is that partner or an operator.
pub check ForPartner { pub caller: http.SignedIn<Text>, pub partner: Text }

data InPath { partner: Text }

pub ForPartner is verbs.Caller<Text> {
  checks = ["partner or operator"]

  fn admit(take by: http.SignedIn<Text>, given: InPath, edit _tx: verbs.NoDatabase) -> ForPartner {
    // Another partner gets the same answer whether or not this one exists.
    if not acts_for(by.id, by.role, given.partner) { fail error.not_found() }
    database.state().require_partner(given.partner)
    ForPartner { caller: by, partner: given.partner }
  }
}

// The tokens that the service is started with.
pub type Tokens { operators: config.Tokens, gateways: config.Tokens }

pub fn Tokens.from_env() -> Tokens {
  operators = config.tokens_from_env("OPERATOR_TOKENS")
  gateways = config.tokens_from_env("GATEWAY_TOKENS")
  if gateways.overlaps(operators) {
    fail settings.invalid("GATEWAY_TOKENS", "it has a token that's also in OPERATOR_TOKENS")
  }

  Tokens { operators, gateways }
}

pub fn sign_in(tokens: Tokens, request: http.SignInRequest) -> auth.SignIn<Text> {
  if auth.verify_token(request.bearer(), tokens.operators) is some(operator) {
    return auth.by_proof_lookup(operator, known => :found("operator:{known.id}", operator_role))
  }

  if auth.verify_token(request.bearer(), tokens.gateways) is some(gateway) {
    return auth.by_proof_lookup(gateway, known => :found("gateway:{known.id}", gateway_role))
  }

  auth.by_hash(request.bearer(), hash => {
    ((partner, _), _) =
      database.state().keys.find(it => it.hash, codec.hex(hash)) else return :unknown
    :found(caller_id_of(partner), partner_role)
  })
}

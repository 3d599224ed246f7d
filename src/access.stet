// Who is calling, and which routes they may use.
import server/auth
import server/config
import server/http

pub const operator_role = 3

pub type Operator = http.Staff<Text>

// The tokens that the service is started with.
pub type Tokens { operators: config.Tokens }

pub fn Tokens.from_env() -> Tokens {
  Tokens { operators: config.tokens_from_env("OPERATOR_TOKENS") }
}

// Each kind of caller has a prefix on its id, so that two kinds can't share a name.
pub fn sign_in(tokens: Tokens, request: http.SignInRequest) -> auth.SignIn<Text> {
  operator = auth.verify_token(request.bearer(), tokens.operators)
  auth.by_proof_lookup(operator, known => :found("operator:{known.id}", operator_role))
}

// Who works at the plant, and how they sign in.
import settings
import server/auth
import server/config
import server/http

pub const operator_role = 0
pub const supervisor_role = 1

// There's one list of tokens, and no route issues more, so nobody can give themselves a second name
// to accept their own handover with.
pub type Roster { tokens: config.Tokens, supervisors: List<Text> }

pub fn read_roster() -> Roster {
  tokens = config.tokens_from_env("TOKENS")
  supervisors = config.list("SUPERVISORS")
  if supervisors.is_empty() or not supervisors.all(name => tokens.has(name)) {
    fail config.invalid("SUPERVISORS", "must list one or more of the names in TOKENS")
  }

  Roster { tokens, supervisors }
}

pub fn sign_in(request: http.SignInRequest) -> auth.SignIn<Text> {
  roster = settings.Given<Roster>.get()
  proof = auth.verify_token(request.bearer(), roster.tokens) else return :unknown
  role = if roster.supervisors.has(proof.id) { supervisor_role } else { operator_role }
  auth.by_proof(proof, role)
}

pub fn is_on_roster(name: Str) -> Bool { settings.Given<Roster>.get().tokens.has(name) }

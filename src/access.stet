// Who is calling. Staff send a bearer token, and subscribers send nothing.
import error
import settings
import server/auth
import server/config
import server/http { SignedIn }
import server/verbs

pub const analyst_role = 1
pub const officer_role = 2

pub type Roster { analysts: config.Tokens, officers: config.Tokens }

// Nobody has both roles, so it takes two people to publish a prediction.
pub fn read_roster() -> Roster {
  analysts = config.tokens_from_env("ANALYST_TOKENS")
  officers = config.tokens_from_env("OFFICER_TOKENS")
  if analysts.overlaps(officers) or analysts.names().any(name => officers.has(name)) {
    fail settings.invalid("OFFICER_TOKENS", "shares a name or a token with ANALYST_TOKENS")
  }

  Roster { analysts, officers }
}

pub fn Roster.sign_in(self, request: http.SignInRequest) -> auth.SignIn<Text> {
  if auth.verify_token(request.bearer(), @officers) is some(officer) {
    return auth.by_proof(officer, officer_role)
  }

  auth.by_proof(auth.verify_token(request.bearer(), @analysts), analyst_role)
}

pub type Officer = verbs.HasRole<Text, officer_role>

pub check Analyst { pub caller: SignedIn<Text> }

pub Analyst is verbs.Caller<Text> {
  checks = ["analyst"]

  fn admit(take by: SignedIn<Text>, _given: (), edit _tx: verbs.NoDatabase) -> Analyst {
    if by.role != analyst_role { fail error.forbidden("only an analyst can do that") }
    Analyst { caller: by }
  }
}

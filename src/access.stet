// Who may do what. The feed only writes, analysts only read, and managers read and also decide
// which flights are compared.
import error
import server/auth
import server/config
import server/http { SignedIn }
import server/verbs

pub const feed_role = 1
pub const analyst_role = 2
pub const manager_role = 3

// A higher role includes the lower ones, so a manager is an Analyst too.
pub type Analyst = verbs.HasRole<Text, analyst_role>
pub type Manager = verbs.HasRole<Text, manager_role>

// The feed's role isn't included in any other, since no person may change what was booked.
pub check Feed { pub caller: SignedIn<Text> }

pub Feed is verbs.Caller<Text> {
  checks = ["feed"]
  fn admit(take by: SignedIn<Text>, _given: (), edit _tx: verbs.NoDatabase) -> Feed {
    if by.role != feed_role {
      fail error.forbidden("only the reservation feed may do this")
    }

    Feed { caller: by }
  }
}

pub type Tokens { feed: config.Tokens, analysts: config.Tokens, managers: config.Tokens }

pub fn tokens_from_env() -> Tokens {
  tokens = Tokens {
    feed: config.tokens_from_env("FEED_TOKENS"),
    analysts: config.tokens_from_env("ANALYST_TOKENS"),
    managers: config.tokens_from_env("MANAGER_TOKENS"),
  }

  check_apart("FEED_TOKENS", tokens.feed, "ANALYST_TOKENS", tokens.analysts)
  check_apart("FEED_TOKENS", tokens.feed, "MANAGER_TOKENS", tokens.managers)
  check_apart("ANALYST_TOKENS", tokens.analysts, "MANAGER_TOKENS", tokens.managers)
  tokens
}

// A token that's in two lists would silently get just one of their roles.
fn check_apart(name: Literal, tokens: config.Tokens, other_name: Literal, others: config.Tokens) {
  if tokens.overlaps(others) {
    fail config.invalid(name, "it has a token that's also in {other_name}")
  }
}

pub fn Tokens.sign_in(self, request: http.SignInRequest) -> auth.SignIn<Text> {
  if auth.verify_token(request.bearer(), @analysts) is some(analyst) {
    return auth.by_proof(analyst, analyst_role)
  }

  if auth.verify_token(request.bearer(), @managers) is some(manager) {
    return auth.by_proof(manager, manager_role)
  }

  auth.by_proof(auth.verify_token(request.bearer(), @feed), feed_role)
}

// Who is calling, and what they may do.
import codec
import error
import keys { Keys }
import settings
import server/auth
import server/http
import server/verbs
import ./state { database, Role }

const admin_rank = 10  // above every account's

// Sets up the accounts and the catalog. They sign in with the token in ADMIN_TOKEN.
pub type Admin = verbs.HasRole<Text, admin_rank>

// A model or a planner.
pub check Forecaster { pub caller: http.SignedIn<Text> }

pub Forecaster is verbs.Caller<Text> {
  checks = ["model or planner"]

  fn admit(take by: http.SignedIn<Text>, _given: (), edit _tx: verbs.NoDatabase) -> Forecaster {
    if by.role != Role.model.rank and by.role != Role.planner.rank { fail error.forbidden() }
    Forecaster { caller: by }
  }
}

pub check SalesSystem { pub caller: http.SignedIn<Text> }

pub SalesSystem is verbs.Caller<Text> {
  checks = ["sales"]

  fn admit(take by: http.SignedIn<Text>, _given: (), edit _tx: verbs.NoDatabase) -> SalesSystem {
    if by.role != Role.sales.rank { fail error.forbidden() }
    SalesSystem { caller: by }
  }
}

pub fn read_admin_key() -> keys.Key {
  key = Keys.get("ADMIN_TOKEN") else fail settings.invalid("ADMIN_TOKEN", "is required")
  if not keys.has_min_size(key, 16) {
    fail settings.invalid("ADMIN_TOKEN", "must have at least 16 bytes")
  }

  key
}

pub fn sign_in(admin_key: keys.Key, request: http.SignInRequest) -> auth.SignIn<Text> {
  proof = auth.verify_key("ADMIN_TOKEN", request.bearer(), admin_key) catch e {
    return auth.key_unavailable(e)
  }

  if proof is not none { return auth.by_proof(proof, admin_rank) }

  auth.by_hash(request.bearer(), hash => {
    found = database.state().accounts.find(it => it.key_hash, codec.hex(hash))
    (name, account) = found else return :unknown
    :found(name, account.role.rank)
  })
}

// Who is calling, and what they may do.
import keys { Keys }
import settings
import server/auth
import server/http
import server/verbs
import ./state { database }

const admin_rank = 10  // above every account's

// Sets up the accounts and the catalog. They sign in with the token in ADMIN_TOKEN.
pub type Admin = verbs.HasRole<Text, admin_rank>

pub fn read_admin_key() -> keys.Key {
  key = Keys.get("ADMIN_TOKEN") else fail settings.invalid("ADMIN_TOKEN", "is required")
  if not keys.has_min_size(key, 16) {
    fail settings.invalid("ADMIN_TOKEN", "must have at least 16 bytes")
  }

  key
}

pub fn sign_in(admin_key: keys.Key, request: http.SignInRequest) -> auth.SignIn<Text> {
  proof = auth.verify_key("ADMIN_TOKEN", request.bearer(), admin_key) catch e {
    return auth.key_unavailable(e)
  }

  if proof is not none { return auth.by_proof(proof, admin_rank) }

  auth.by_hash(request.bearer(), hash => {
    (name, account) = database.state().accounts.find(it => it.key_hash, hash) else return :unknown
    :found(name, account.role.rank)
  })
}

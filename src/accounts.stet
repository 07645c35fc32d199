// The routes for the models, planners, sales systems and managers that call the service.
import codec
import error
import json { Json }
import server/auth
import server/http { Request, Response, SignedIn }
import server/verbs { Verbs }
import ./access { Admin }
import ./query { NoQuery }
import ./state { database, Account, AccountName, Role }

pub fn add_routes(edit router: http.Router<Text>) {
  router.read("GET /accounts", list)
  router.write("POST /accounts", create)
  router.write("POST /accounts/:id/key", replace_key)
  router.write("DELETE /accounts/:id/key", revoke_key)
}

data NewAccount is Json { name: AccountName, role: Role }
data AccountView is Json { name: Text, role: Role, has_key: Bool }
data AccountList is Json { accounts: List<AccountView> }

fn view(name: Str, account: Account) -> AccountView {
  AccountView { name, role: account.role, has_key: account.key_hash is not none }
}

fn list(_: SignedIn<Text>, request: Request, _: NoQuery) -> AccountList {
  database.read(request, state => {
    AccountList { accounts: state.accounts.all().to_list().map(((name, row)) => view(name, row)) }
  })
}

fn create(admin: Admin, request: Request, _: NoQuery, new: NewAccount) -> Response {
  database.write(request, admin.caller, (state, _) => {
    if state.accounts.has(new.name) { fail error.conflict("That name is in use.", code: "taken") }
    token = auth.new_token()
    account = Account { role: new.role, key_hash: codec.hex(token.hash) }
    state.accounts.insert(new.name, account)
    http.json_of(201, view(new.name, account)).with_token("key", token)
  })
}

fn replace_key(admin: Admin, request: Request, _: NoQuery, id: AccountName) -> Response {
  database.write(request, admin.caller, (state, _) => {
    token = auth.new_token()
    account = Account { ..error.found(state.accounts.get(id)), key_hash: codec.hex(token.hash) }
    state.accounts.put(id, account)
    http.json_of(201, view(id, account)).with_token("key", token)
  })
}

fn revoke_key(admin: Admin, request: Request, _: NoQuery, id: AccountName) -> Response {
  database.write(request, admin.caller, (state, tx) => {
    tx.allow_when_full()
    state.accounts.put(id, Account { ..error.found(state.accounts.get(id)), key_hash: none })
    http.empty(204)
  })
}

// Who is calling, and which rows they may reach. A statement takes each table from one of these
// functions, so a handler can't forget the rule.

import error
import json { Json }
import keys
import sql { Row }
import server/auth
import server/db { Tx }
import server/http { SignedIn, Staff }
import server/row
import server/tables
import server/verbs

// ## Callers

// The library knows a role by its position, and takes the last for its `Staff`.
pub table Role | has_branch: Bool {
  counter      | true
  baker        | true
  buyer        | false
  manager      | false
}

pub Role is Json
pub Role is Row

// A migration adds this account, which is a manager's.
const admin_id: Str = "1"

data Account is Row { id: Int, role: Role, branch_id: Int? }

// The admin's token is a setting. Every other is stored, as its hash.
pub fn sign_in(request: http.SignInRequest, admin_token: keys.Key) -> auth.SignIn<Text> {
  proof = auth.verify_key("ADMIN_TOKEN", request.bearer(), admin_token) catch e {
    return auth.key_unavailable(e)
  }

  if proof is not none {
    return auth.by_proof_lookup(proof, _ => :found(copy admin_id, Int(Role.manager)))
  }

  auth.by_hash(request.bearer(), hash => {
    account = Accounts.whole().find_by_token<Account>("token_hash", hash) else return :unknown
    :found("{account.id}", Int(account.role))
  })
}

pub type Manager = Staff<Text>

fn account_of(caller: SignedIn<Text>, edit tx: Tx) -> Account {
  id = caller.id.to_int() else panic("sign_in gives an account's id")
  row.required(tx.find<Account>(Accounts.rows(), id))
}

// A buyer, or a manager.
pub check Buyer { pub readonly account_id: Int }

pub Buyer is verbs.Caller<Text> {
  checks = ["buyer"]
  fn admit(take by: SignedIn<Text>, _given: (), edit tx: Tx) -> Buyer {
    account = account_of(by, edit tx)
    if account.role is not (:buyer | :manager) { fail error.forbidden() }
    Buyer { account_id: account.id }
  }
}

// ## Tables
// It's one business, so anyone who's signed in may read everything but the accounts.

pub type Writable<T> = sql.Writable<T, sql.Everyone>

pub type Accounts {}
Accounts is tables.Shared { name = "account" }

pub fn accounts(_: Manager) -> Writable<Accounts> { Accounts.rows() }

pub type Branches {}
Branches is tables.Shared { name = "branch" }

pub fn branches() -> sql.Rows<Branches> { Branches.rows().read_only() }
pub fn editable_branches(_: Manager) -> Writable<Branches> { Branches.rows() }

pub type Ingredients {}
Ingredients is tables.Shared { name = "ingredient" }

pub fn ingredients() -> sql.Rows<Ingredients> { Ingredients.rows().read_only() }
pub fn editable_ingredients(_: Buyer) -> Writable<Ingredients> { Ingredients.rows() }

pub type Declarations {}
Declarations is tables.Shared { name = "declaration" }

pub fn declarations() -> sql.Rows<Declarations> { Declarations.rows().read_only() }
pub fn editable_declarations(_: Buyer) -> Writable<Declarations> { Declarations.rows() }

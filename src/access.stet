// Who is calling, and which rows they may reach. A statement takes each table from one of these
// functions, so a handler can't forget the rule.

import error
import json { Json }
import keys
import sql { Row }
import server/auth
import server/db { Tx }
import server/http { SignedIn, Staff }
import server/row
import server/tables
import server/verbs

// ## Callers

// The library knows a role by its position, and takes the last for its `Staff`.
pub table Role | has_branch: Bool {
  counter      | true
  baker        | true
  buyer        | false
  manager      | false
}

pub Role is Json
pub Role is Row

// A migration adds this account, which is a manager's.
pub const admin_id = 1

data Account is Row { id: Int, role: Role, branch_id: Int? }

// The admin's token is a setting. Every other is stored, as its hash.
pub fn sign_in(request: http.SignInRequest, admin_token: keys.Key) -> auth.SignIn<Text> {
  proof = auth.verify_key("ADMIN_TOKEN", request.bearer(), admin_token) catch e {
    return auth.key_unavailable(e)
  }

  if proof is not none {
    return auth.by_proof_lookup(proof, _ => :found("{admin_id}", Int(Role.manager)))
  }

  auth.by_hash(request.bearer(), hash => {
    account = Accounts.whole().find_by_token<Account>("token_hash", hash) else return :unknown
    :found("{account.id}", Int(account.role))
  })
}

pub type Manager = Staff<Text>

fn account_of(caller: SignedIn<Text>, edit tx: Tx) -> Account {
  id = caller.id.to_int() else panic("sign_in gives an account's id")
  row.required(tx.find<Account>(Accounts.rows(), id))
}

// A `check` can't have claims, so each holds a permit that does.
type BuyingPermit { account: Account }
  claim @account.role is :buyer or @account.role is :manager

pub check Buyer { permit: BuyingPermit }

pub fn Buyer.account_id(self) -> Int { @permit.account.id }

pub Buyer is verbs.Caller<Text> {
  checks = ["buyer"]
  fn admit(take by: SignedIn<Text>, _given: (), edit tx: Tx) -> Buyer {
    account = account_of(by, edit tx)
    if account.role is not (:buyer | :manager) { fail error.forbidden() }
    Buyer { permit: BuyingPermit { account } }
  }
}

data InBranch { branch_id: Int }

// Lets in the branch's own staff in one of these roles, and any manager.
fn admit_at_branch(caller: SignedIn<Text>, edit tx: Tx, branch_id: Int, roles: [Role]) -> Account {
  _ = error.found(tx.one<Int>("select id from {branches()} where id = {branch_id}"))
  account = account_of(caller, edit tx)
  is_own = account.branch_id == branch_id and roles.has(account.role)
  if not is_own and account.role is not :manager { fail error.forbidden() }
  account
}

type BakingPermit { account: Account, branch_id: Int }
  claim @account.role is :manager or (@account.role is :baker and @account.branch_id == @branch_id)

// A baker of the branch in the path, or a manager.
pub check Baker { permit: BakingPermit }

pub fn Baker.account_id(self) -> Int { @permit.account.id }
pub fn Baker.branch_id(self) -> Int { @permit.branch_id }

pub Baker is verbs.Caller<Text> {
  checks = ["baker", "own branch"]
  fn admit(take by: SignedIn<Text>, given: InBranch, edit tx: Tx) -> Baker {
    account = admit_at_branch(by, edit tx, given.branch_id, [:baker])
    Baker { permit: BakingPermit { account, branch_id: given.branch_id } }
  }
}

type SellingPermit { account: Account, branch_id: Int }
  claim @account.role is :manager
    or (@account.role is (:baker | :counter) and @account.branch_id == @branch_id)

// A baker or counter staff of the branch in the path, or a manager.
pub check Seller { permit: SellingPermit }

pub fn Seller.branch_id(self) -> Int { @permit.branch_id }

pub Seller is verbs.Caller<Text> {
  checks = ["baker or counter", "own branch"]
  fn admit(take by: SignedIn<Text>, given: InBranch, edit tx: Tx) -> Seller {
    account = admit_at_branch(by, edit tx, given.branch_id, [:baker, :counter])
    Seller { permit: SellingPermit { account, branch_id: given.branch_id } }
  }
}

// ## Tables
// It's one business, so anyone who's signed in may read everything but the accounts.

pub type Writable<T> = sql.Writable<T, sql.Everyone>

pub type Accounts {}
Accounts is tables.Shared { name = "account" }

pub fn accounts(_: Manager) -> Writable<Accounts> { Accounts.rows() }

pub type Branches {}

// The days of a branch's batches were worked out in its time zone.
Branches is tables.Shared {
  name = "branch"
  fixed = ["time_zone"]
}

pub fn branches() -> sql.Rows<Branches> { Branches.rows().read_only() }
pub fn editable_branches(_: Manager) -> Writable<Branches> { Branches.rows() }

pub type Ingredients {}
Ingredients is tables.Shared { name = "ingredient" }

pub fn ingredients() -> sql.Rows<Ingredients> { Ingredients.rows().read_only() }
pub fn editable_ingredients(_: Buyer) -> Writable<Ingredients> { Ingredients.rows() }

pub type Declarations {}
Declarations is tables.Shared { name = "declaration" }

pub fn declarations() -> sql.Rows<Declarations> { Declarations.rows().read_only() }
pub fn editable_declarations(_: Buyer) -> Writable<Declarations> { Declarations.rows() }

pub type Equipment {}

Equipment is tables.Shared {
  name = "equipment"
  fixed = ["branch_id"]
}

pub fn equipment(branch_id: Int) -> sql.Rows<Equipment> {
  Equipment.rows().where("branch_id = {branch_id}").read_only()
}

pub fn editable_equipment(baker: Baker) -> Writable<Equipment> {
  Equipment.rows().restrict_to("branch_id = {baker.branch_id()}")
}

pub type Cleanings {}

Cleanings is tables.Shared {
  name = "cleaning"
  fixed = ["branch_id", "equipment_id", "kind", "finished_at"]
}

// This includes the ones that were retracted.
pub fn logged_cleanings(branch_id: Int) -> sql.Rows<Cleanings> {
  Cleanings.rows().where("branch_id = {branch_id}").read_only()
}

pub fn cleanings(branch_id: Int) -> sql.Rows<Cleanings> {
  logged_cleanings(branch_id).where("retracted_by is null")
}

pub fn editable_cleanings(baker: Baker) -> Writable<Cleanings> {
  Cleanings.rows().restrict_to("branch_id = {baker.branch_id()}")
}

pub type Products {}
Products is tables.Shared { name = "product" }

pub fn products() -> sql.Rows<Products> { Products.rows().read_only() }
pub fn editable_products(_: Manager) -> Writable<Products> { Products.rows() }

pub type Batches {}
Batches is tables.Shared { name = "batch" }

// This includes the ones that were retracted, as `logged_steps` and `logged_uses` include theirs.
pub fn logged_batches(branch_id: Int) -> sql.Rows<Batches> {
  Batches.rows().where("branch_id = {branch_id}").read_only()
}

pub fn batches(branch_id: Int) -> sql.Rows<Batches> {
  logged_batches(branch_id).where("retracted_by is null")
}

// Test against these with `not in`, for which Postgres hashes them once. With `not exists` it goes
// through them all for each step, whenever its statistics are behind.
fn retracted_batches(branch_id: Int) -> sql.Rows<Batches> {
  Batches.rows().where("branch_id = {branch_id} and retracted_by is not null").read_only()
}

pub fn editable_batches(baker: Baker) -> Writable<Batches> {
  Batches.rows().restrict_to("branch_id = {baker.branch_id()}")
}

pub fn batches_to_sell(seller: Seller) -> Writable<Batches> {
  Batches.rows().restrict_to("branch_id = {seller.branch_id()}")
}

pub type BatchIngredients {}
BatchIngredients is tables.Shared { name = "batch_ingredient" }

pub fn batch_ingredients(branch_id: Int) -> sql.Rows<BatchIngredients> {
  BatchIngredients.rows().where("branch_id = {branch_id}").read_only()
}

pub fn editable_batch_ingredients(baker: Baker) -> Writable<BatchIngredients> {
  BatchIngredients.rows().restrict_to("branch_id = {baker.branch_id()}")
}

pub type Steps {}
Steps is tables.Shared { name = "step" }

pub fn logged_steps(branch_id: Int) -> sql.Rows<Steps> {
  Steps.rows().where("branch_id = {branch_id}").read_only()
}

pub fn steps(branch_id: Int) -> sql.Rows<Steps> {
  logged_steps(branch_id)
    .where("batch_id not in (select batch.id from {retracted_batches(branch_id)})")
}

pub fn editable_steps(baker: Baker) -> Writable<Steps> {
  Steps.rows().restrict_to("branch_id = {baker.branch_id()}")
}

pub type Uses {}
Uses is tables.Shared { name = "batch_component" }

pub fn logged_uses(branch_id: Int) -> sql.Rows<Uses> {
  Uses.rows().where("branch_id = {branch_id}").read_only()
}

// This leaves out what went into a retracted batch. None of the rest has a retracted component.
pub fn uses(branch_id: Int) -> sql.Rows<Uses> {
  logged_uses(branch_id)
    .where("batch_id not in (select batch.id from {retracted_batches(branch_id)})")
}

pub fn editable_uses(baker: Baker) -> Writable<Uses> {
  Uses.rows().restrict_to("branch_id = {baker.branch_id()}")
}

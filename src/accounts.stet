// Managers add accounts, and hand out and revoke their tokens.
import error
import json { Json }
import sql { Row }
import server/auth
import server/db { Page, Tx }
import server/http { Created }
import server/row
import server/verbs { Verbs }
import ./access { Manager, Role }
import ./api { Added, Name, Paging }
import ./branches

pub fn add_routes(edit router: http.Router<Text>) {
  router.read("GET /accounts", list_accounts)
  router.change("POST /accounts", add_account)

  // A token is never stored, so a retry can't be sent the same one. It gets a new one.
  router.change("POST /accounts/:id/token", replace_token, key: :ignored)
  router.change("DELETE /accounts/:id/token", revoke_token)
}

data Account is Json, Row { id: Int, name: Text, role: Role, branch_id: Int? }

fn list_accounts(manager: Manager, paging: Paging) -> Page<Account> {
  db.page<Account>(access.accounts(manager), "id", paging.page())
}

data NewAccount is Json { name: Name, role: Role, branch_id: Int? }

fn add_account(manager: Manager, edit tx: Tx, new: NewAccount) -> Created<Added> {
  if new.role.has_branch != (new.branch_id is not none) {
    fail api.invalid("branch_id", "is needed for bakers and counter staff, and only for them")
  }

  if new.branch_id is some(id) {
    _ = error.check_field("branch_id", branches.find(edit tx, id), "isn't a branch")
  }

  Created(row.required(tx.execute_one<Added>("""
    insert into {access.accounts(manager)} (name, role, branch_id)
    values ({new.name}, {new.role}, {new.branch_id}) returning id
    """)))
}

// The account's last token stops working.
fn replace_token(manager: Manager, edit tx: Tx, id: Int) -> http.Response {
  refuse_admin(id)
  token = auth.new_token()
  tx.must_change("update {access.accounts(manager)} set token_hash = {token.hash} where id = {id}")
  http.json_with_token(201, "token", token)
}

fn revoke_token(manager: Manager, edit tx: Tx, id: Int) {
  refuse_admin(id)
  tx.must_change("update {access.accounts(manager)} set token_hash = null where id = {id}")
}

fn refuse_admin(id: Int) {
  if id == access.admin_id {
    fail error.conflict("The admin's token is the ADMIN_TOKEN setting. Change that, and restart.")
  }
}

// Who is calling, and which rows they may reach. A statement takes each table from one of these
// functions, so a handler can't forget the rule.

import keys
import sql
import server/auth
import server/http { Staff }
import server/tables

// ## Callers

pub type Role = counter | manager

pub fn sign_in(request: http.SignInRequest, admin_token: keys.Key) -> auth.SignIn<Text> {
  proof = auth.verify_key("ADMIN_TOKEN", request.bearer(), admin_token) catch e {
    return auth.key_unavailable(e)
  }

  auth.by_proof_lookup(proof, _ => :found("1", Int(Role.manager)))
}

pub type Manager = Staff<Text>

// ## Tables

pub type Writable<T> = sql.Writable<T, sql.Everyone>

pub type Branches {}
Branches is tables.Shared { name = "branch" }

pub fn editable_branches(_: Manager) -> Writable<Branches> { Branches.rows() }

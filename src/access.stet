// Who is calling, and which rows they may reach. A statement takes each table from one of these
// functions, and the library adds the owner's condition, so a handler can't forget it.

import json { Json }
import keys
import sql { Row }
import server/auth
import server/http { MaybeStaff, SignedIn, Staff }
import server/row_ids { Id }
import server/tables

// ## Callers
// A handler's first parameter is a SignedIn, a Staff or a MaybeStaff. For another check, such as a
// third role or a customer's own key, give a type a line for `verbs.Caller`
// (`stet doc ROUTES.own`).

// In order of rank, since the library knows a role by its number.
pub type Role = member | staff
pub Role is Json
pub Role is Row

// The first migration adds this account, which is staff.
const admin_id: Str = "1"

data TokenOwner is Row { id: Int, role: Role }

// The admin's token is a setting. Every other is stored, as its hash.
pub fn sign_in(request: http.SignInRequest, admin_token: keys.Key) -> auth.SignIn<Text> {
  proof = auth.verify_key("ADMIN_TOKEN", request.bearer(), admin_token) catch e {
    return auth.key_unavailable(e)
  }

  if proof is not none {
    return auth.by_proof_lookup(proof, _ => :found(copy admin_id, Int(Role.staff)))
  }

  auth.by_hash(request.bearer(), hash => {
    owner = Accounts.whole().find_by_token<TokenOwner>("token_hash", hash) else return :unknown
    :found("{owner.id}", Int(owner.role))
  })
}

// ## Tables
// Each has a line that says whose its rows are. Here that's one member's or nobody's. For an
// organization's, see `stet doc POSTGRES.tables`, and for several parties', `POSTGRES.several`.

pub type Accounts {}

Accounts is tables.OfMember {
  name = "account"
  member_column = "id"
}

pub fn accounts_for_staff(staff: Staff<Text>) -> sql.Writable<Accounts, sql.Everyone> {
  Accounts.whole().for_staff(staff)
}

pub type Schools {}
pub type SchoolId = Id<Schools>
Schools is tables.Shared { name = "school" }

pub Schools is row_ids.Table {
  Key = Int
  fn column() -> row_ids.Column { Schools.whole().ids_in("id") }
}

pub fn schools() -> sql.Rows<Schools> { Schools.rows().read_only() }
pub fn schools_to_edit(_: Staff<Text>) -> sql.Writable<Schools, sql.Everyone> { Schools.rows() }

// Who is calling, and which rows they may reach. A statement takes each table from one of these
// functions, so a handler can't forget to keep a teacher to their own school.

import error
import json { Json }
import keys
import sql { Row }
import server/auth
import server/db { Tx }
import server/http { SignedIn, Staff }
import server/row_ids { Id }
import server/tables
import server/verbs

// ## Callers
// A handler's first parameter is a User, who is anyone with an account, or an Office.

// In order of rank, since the library knows a role by its number.
pub type Role = teacher | office
pub Role is Json
pub Role is Row

// The first migration adds this account, which is in the office.
pub const admin_id = 1

// Whose token a request came with. The admin's is a setting, so it has no hash. Every other is
// stored, as its hash.
pub type Bearer { account_id: Int, token_hash: List<u8>? }

fn Bearer.account(self) -> Text { "{@account_id}" }

data TokenOwner is Row { id: Int, role: Role }

pub fn sign_in(request: http.SignInRequest, admin_token: keys.Key) -> auth.SignIn<Bearer> {
  proof = auth.verify_key("ADMIN_TOKEN", request.bearer(), admin_token) catch e {
    return auth.key_unavailable(e)
  }

  if proof is not none {
    admin = Bearer { account_id: admin_id, token_hash: none }
    return auth.by_proof_lookup_with_id(proof, _ => :found(admin, Int(Role.office)), Bearer.account)
  }

  auth.by_hash_with_id(request.bearer(), find_bearer, Bearer.account)
}

fn find_bearer(take hash: [u8; 32]) -> auth.LookupResult<Bearer> {
  owner = Accounts.whole().find_by_token<TokenOwner>("token_hash", hash) else return :unknown
  if owner.id == admin_id { return :unknown }  // An older build may have issued one.
  :found(Bearer { account_id: owner.id, token_hash: copy hash[..] }, Int(owner.role))
}

pub type Reach = district | school(SchoolId)
pub check User { pub id: Int, pub reach: Reach }

pub fn User.reaches(self, school_id: SchoolId) -> Bool {
  @reach == :district or @reach == :school(school_id)
}

data Posting is Row { id: Int, role: Role, school_id: SchoolId?, token_hash: List<u8>? }

// `sign_in` ran when the headers arrived, and the token may have ended since, during a slow body or
// a plan's search. So it's compared again here, in the request's own transaction.
fn find_user(edit tx: Tx, by: SignedIn<Bearer>) -> User {
  account =
    tx.one<Posting>("select * from {Accounts.readable(by.owner())}") else fail error.forbidden()
  if by.id.token_hash is some(hash) and account.token_hash != hash {
    fail error.new(401, code: "token_revoked")
  }

  reach: Reach = match account.role {
    :office => :district
    :teacher => :school(account.school_id else panic("a constraint gives each teacher a school"))
  }

  User { id: account.id, reach }
}

pub User is verbs.Caller<Bearer> {
  checks = ["account"]
  fn admit(take by: SignedIn<Bearer>, _given: (), edit tx: Tx) -> User { find_user(edit tx, by) }
}

pub check Office { pub user: User, staff: Staff<Bearer> }

pub Office is verbs.Caller<Bearer> {
  checks = ["account", "office"]
  fn admit(take by: Staff<Bearer>, _given: (), edit tx: Tx) -> Office {
    Office { user: find_user(edit tx, http.caller_of_staff(by)), staff: by }
  }
}

// Either of those callers.
pub trait Account: verbs.Caller<Bearer> { user(self) -> User }

pub User is Account {
  fn user(self) -> User { self }
}

pub Office is Account {
  fn user(self) -> User { @user }
}

// ## Tables

pub type Accounts {}

Accounts is tables.OfMember {
  name = "account"
  member_column = "id"
}

pub fn accounts(office: Office) -> sql.Writable<Accounts, sql.Everyone> {
  Accounts.whole().for_staff(office.staff)
}

pub type Schools {}
pub type SchoolId = Id<Schools>
Schools is tables.Shared { name = "school" }

pub Schools is row_ids.Table {
  Key = Int
  fn column() -> row_ids.Column { Schools.whole().ids_in("id") }
}

pub fn schools() -> sql.Rows<Schools> { Schools.rows().read_only() }
pub fn schools_to_edit(_: Office) -> sql.Writable<Schools, sql.Everyone> { Schools.rows() }

pub type Titles {}
pub type TitleId = Id<Titles>
Titles is tables.Shared { name = "title" }

pub Titles is row_ids.Table {
  Key = Int
  fn column() -> row_ids.Column { Titles.whole().ids_in("id") }
}

pub fn titles() -> sql.Rows<Titles> { Titles.rows().read_only() }
pub fn titles_to_edit(_: Office) -> sql.Writable<Titles, sql.Everyone> { Titles.rows() }

pub type Editions {}
pub type EditionId = Id<Editions>
Editions is tables.Shared { name = "edition" }

pub Editions is row_ids.Table {
  Key = Int
  fn column() -> row_ids.Column { Editions.whole().ids_in("id") }
}

pub fn editions() -> sql.Rows<Editions> { Editions.rows().read_only() }
pub fn editions_to_edit(_: Office) -> sql.Writable<Editions, sql.Everyone> { Editions.rows() }

pub type Classes {}
pub type ClassId = Id<Classes>

Classes is tables.Shared {
  name = "class"
  fixed = ["title_id", "year"]
}

pub Classes is row_ids.Table {
  Key = Int
  fn column() -> row_ids.Column { Classes.whole().ids_in("id") }
}

pub fn classes(user: User) -> sql.Writable<Classes, sql.Everyone> {
  match user.reach {
    :district => Classes.rows()
    :school(id) => Classes.rows().restrict_to("school_id = {id}")
  }
}

pub type RecordKeys {}
RecordKeys is tables.Shared { name = "record_key" }

pub fn record_keys(user: User) -> sql.Writable<RecordKeys, sql.Everyone> {
  RecordKeys.rows().restrict_to("account_id = {user.id}")
}

// package.stet lets only ledger.stet edit the tables below, so every change to a count is recorded.

pub type Shelves {}
Shelves is tables.Shared { name = "shelf" }

pub fn shelves(user: User) -> sql.Rows<Shelves> { shelves_to_edit(user).read_only() }

pub fn shelves_to_edit(user: User) -> sql.Writable<Shelves, sql.Everyone> {
  match user.reach {
    :district => Shelves.rows()
    :school(id) => Shelves.rows().restrict_to("school_id = {id}")
  }
}

pub type Loans {}
Loans is tables.Shared { name = "loan" }

pub fn loans(user: User) -> sql.Rows<Loans> { loans_to_edit(user).read_only() }

pub fn loans_to_edit(user: User) -> sql.Writable<Loans, sql.Everyone> {
  match user.reach {
    :district => Loans.rows()
    :school(id) => Loans.rows().restrict_to("school_id = {id}")
  }
}

pub type Movements {}
Movements is tables.Shared { name = "movement" }

pub fn movements(user: User) -> sql.Rows<Movements> { movements_to_edit(user).read_only() }

pub fn movements_to_edit(user: User) -> sql.Writable<Movements, sql.Everyone> {
  match user.reach {
    :district => Movements.rows()
    :school(id) => Movements.rows().restrict_to("(from_school_id = {id} or to_school_id = {id})")
  }
}

// Who is calling, and which rows they may reach. A statement takes each table from one of these
// functions, so a handler can't forget to keep a teacher to their own school.

import error
import json { Json }
import keys
import sql { Row }
import server/auth
import server/db { Tx }
import server/http { SignedIn, Staff }
import server/row_ids { Id }
import server/tables
import server/verbs

// ## Callers
// A handler's first parameter is a User, who is anyone with an account, or an Office.

// In order of rank, since the library knows a role by its number.
pub type Role = teacher | office
pub Role is Json
pub Role is Row

// The first migration adds this account, which is in the office.
const admin_id: Str = "1"

data TokenOwner is Row { id: Int, role: Role }

// The admin's token is a setting. Every other is stored, as its hash.
pub fn sign_in(request: http.SignInRequest, admin_token: keys.Key) -> auth.SignIn<Text> {
  proof = auth.verify_key("ADMIN_TOKEN", request.bearer(), admin_token) catch e {
    return auth.key_unavailable(e)
  }

  if proof is not none {
    return auth.by_proof_lookup(proof, _ => :found(copy admin_id, Int(Role.office)))
  }

  auth.by_hash(request.bearer(), hash => {
    owner = Accounts.whole().find_by_token<TokenOwner>("token_hash", hash) else return :unknown
    :found("{owner.id}", Int(owner.role))
  })
}

pub type Reach = district | school(SchoolId)
pub check User { pub id: Int, pub reach: Reach }

pub fn User.reaches(self, school_id: SchoolId) -> Bool {
  @reach == :district or @reach == :school(school_id)
}

data Posting is Row { id: Int, role: Role, school_id: SchoolId? }

fn find_user(edit tx: Tx, by: SignedIn<Text>) -> User {
  account =
    tx.one<Posting>("select * from {Accounts.readable(by.owner())}") else fail error.forbidden()
  reach: Reach = match account.role {
    :office => :district
    :teacher => :school(account.school_id else panic("a constraint gives each teacher a school"))
  }

  User { id: account.id, reach }
}

pub User is verbs.Caller<Text> {
  checks = ["account"]
  fn admit(take by: SignedIn<Text>, _given: (), edit tx: Tx) -> User { find_user(edit tx, by) }
}

pub check Office { pub user: User, staff: Staff<Text> }

pub Office is verbs.Caller<Text> {
  checks = ["account", "office"]
  fn admit(take by: Staff<Text>, _given: (), edit tx: Tx) -> Office {
    Office { user: find_user(edit tx, http.caller_of_staff(by)), staff: by }
  }
}

// ## Tables

pub type Accounts {}

Accounts is tables.OfMember {
  name = "account"
  member_column = "id"
}

pub fn accounts(office: Office) -> sql.Writable<Accounts, sql.Everyone> {
  Accounts.whole().for_staff(office.staff)
}

pub type Schools {}
pub type SchoolId = Id<Schools>
Schools is tables.Shared { name = "school" }

pub Schools is row_ids.Table {
  Key = Int
  fn column() -> row_ids.Column { Schools.whole().ids_in("id") }
}

pub fn schools() -> sql.Rows<Schools> { Schools.rows().read_only() }
pub fn schools_to_edit(_: Office) -> sql.Writable<Schools, sql.Everyone> { Schools.rows() }

pub type Titles {}
pub type TitleId = Id<Titles>
Titles is tables.Shared { name = "title" }

pub Titles is row_ids.Table {
  Key = Int
  fn column() -> row_ids.Column { Titles.whole().ids_in("id") }
}

pub fn titles() -> sql.Rows<Titles> { Titles.rows().read_only() }
pub fn titles_to_edit(_: Office) -> sql.Writable<Titles, sql.Everyone> { Titles.rows() }

pub type Editions {}
pub type EditionId = Id<Editions>
Editions is tables.Shared { name = "edition" }

pub Editions is row_ids.Table {
  Key = Int
  fn column() -> row_ids.Column { Editions.whole().ids_in("id") }
}

pub fn editions() -> sql.Rows<Editions> { Editions.rows().read_only() }
pub fn editions_to_edit(_: Office) -> sql.Writable<Editions, sql.Everyone> { Editions.rows() }

pub type Classes {}
pub type ClassId = Id<Classes>

Classes is tables.Shared {
  name = "class"
  fixed = ["school_id", "title_id", "year"]
}

pub Classes is row_ids.Table {
  Key = Int
  fn column() -> row_ids.Column { Classes.whole().ids_in("id") }
}

pub fn classes(user: User) -> sql.Writable<Classes, sql.Everyone> {
  match user.reach {
    :district => Classes.rows()
    :school(id) => Classes.rows().restrict_to("school_id = {id}")
  }
}

// package.stet lets only ledger.stet edit the tables below, so every change to a count is recorded.

pub type Shelves {}
Shelves is tables.Shared { name = "shelf" }

pub fn shelves(user: User) -> sql.Rows<Shelves> { shelves_to_edit(user).read_only() }

pub fn shelves_to_edit(user: User) -> sql.Writable<Shelves, sql.Everyone> {
  match user.reach {
    :district => Shelves.rows()
    :school(id) => Shelves.rows().restrict_to("school_id = {id}")
  }
}

pub type Loans {}
Loans is tables.Shared { name = "loan" }

pub fn loans(user: User) -> sql.Rows<Loans> { loans_to_edit(user).read_only() }

pub fn loans_to_edit(user: User) -> sql.Writable<Loans, sql.Everyone> {
  match user.reach {
    :district => Loans.rows()
    :school(id) => Loans.rows().restrict_to("school_id = {id}")
  }
}

pub type Movements {}
Movements is tables.Shared { name = "movement" }

pub fn movements(user: User) -> sql.Rows<Movements> { movements_to_edit(user).read_only() }

pub fn movements_to_edit(user: User) -> sql.Writable<Movements, sql.Everyone> {
  match user.reach {
    :district => Movements.rows()
    :school(id) => Movements.rows().restrict_to("(from_school_id = {id} or to_school_id = {id})")
  }
}

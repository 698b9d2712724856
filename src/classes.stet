// A class is the students who use one title together, at one school, for one year.
import error
import json { Json }
import sql { Row }
import server/db { Page, Tx }
import server/http { Created }
import server/verbs { Verbs }
import ./access { ClassId, EditionId, Office, SchoolId, TitleId, User }
import ./catalog
import ./schools
import ./values { Name, Paging, Students, Year }

pub fn add_routes(edit router: http.Router<access.Bearer>) {
  router.query("GET /classes", list_classes)
  router.change("POST /classes", add_class)
  router.change("PATCH /classes/:id", change_class)
  router.change("DELETE /classes/:id", delete_class)
}

pub data Class is Json, Row {
  id: ClassId,
  school_id: SchoolId,
  title_id: TitleId,
  year: Year,
  name: Name,
  students: Students,
  edition_id: EditionId?,  // While this is none, a plan is free to choose.
}

// Another school's class gets 404, as if it didn't exist.
pub fn find(edit tx: Tx, user: User, id: ClassId) -> Class {
  tx.find<Class>(access.classes(user), id) else fail error.not_found("There's no such class.")
}

data Filter is http.Query { school_id: SchoolId?, title_id: TitleId?, year: Year? }

fn list_classes(user: User, edit tx: Tx, filter: Filter, paging: Paging) -> Page<Class> {
  var rows = access.classes(user)
  if filter.school_id is some(id) { rows = rows.where("school_id = {id}") }
  if filter.title_id is some(id) { rows = rows.where("title_id = {id}") }
  if filter.year is some(year) { rows = rows.where("year = {year}") }
  tx.page<Class>(rows, "id", paging.page())
}

data NewClass is Json {
  school_id: SchoolId,
  title_id: TitleId,
  year: Year,
  name: Name,
  students: Students,
}

fn add_class(office: Office, edit tx: Tx, new: NewClass) -> Created<Class> {
  schools.check_exists(edit tx, new.school_id)
  title = catalog.find_title(edit tx, new.title_id)

  // Editions are never deleted, so this leaves a plan at least one to assign.
  if catalog.editions_newest_first(edit tx, title.id).is_empty() {
    fail error.conflict("Add an edition of that title first.", code: "no_edition")
  }

  added = tx.execute_one<Class>("""
    insert into {access.classes(office.user)} (school_id, title_id, year, name, students)
    values ({new.school_id}, {title.id}, {new.year}, {new.name}, {new.students})
    on conflict (school_id, year, title_id, name) do nothing returning *
    """)
    else fail error.conflict("That class has already been entered.", code: "name_taken")
  Created(added)
}

data Details is Json { school_id: SchoolId, name: Name, students: Students, edition_id: EditionId? }

fn change_class(office: Office, edit tx: Tx, id: ClassId, patch: http.Patch<Details>) -> Class {
  class = find(edit tx, office.user, id)
  Details { school_id, name, students, edition_id } = patch.applied_to(Details {
    school_id: class.school_id,
    name: class.name,
    students: class.students,
    edition_id: class.edition_id,
  })

  is_moving = school_id != class.school_id
  if is_moving { schools.check_exists(edit tx, school_id) }
  if edition_id is some(wanted) { check_title(edit tx, class, wanted) }

  // A move would transfer the books that the class has on loan, and with no record.
  if (is_moving or edition_id != class.edition_id) and holds_books(edit tx, office.user, id) {
    fail error.conflict("The class has to return its books first.", code: "books_on_loan")
  }

  changed = Class { ..copy class, school_id, name, students, edition_id }
  if is_moving or changed.name != class.name { check_name_is_free(edit tx, office.user, changed) }
  tx.save(access.classes(office.user), class, changed)
  changed
}

fn check_name_is_free(edit tx: Tx, user: User, class: Class) {
  namesake = tx.one<Int>("""
    select 1 from {access.classes(user)} where school_id = {class.school_id}
    and year = {class.year} and title_id = {class.title_id} and name = {class.name}
    """)
  if namesake is not none {
    fail error.conflict("The school already has a class of that name.", code: "name_taken")
  }
}

fn holds_books(edit tx: Tx, user: User, id: ClassId) -> Bool {
  tx.one<Int>("select 1 from {access.loans(user)} where class_id = {id} limit 1") is not none
}

// Gives the class this edition if it has none yet, and fails with 409 if it has another.
pub fn settle_edition(edit tx: Tx, user: User, class: Class, edition_id: EditionId) {
  if class.edition_id == edition_id { return }
  if class.edition_id is not none {
    fail error.conflict("The class uses another edition.", code: "other_edition")
  }

  check_title(edit tx, class, edition_id)
  tx.save(access.classes(user), class, Class { ..copy class, edition_id })
}

fn check_title(edit tx: Tx, class: Class, edition_id: EditionId) {
  if catalog.find_edition(edit tx, edition_id).title_id != class.title_id {
    fail error.conflict("That's an edition of another title.", code: "other_title")
  }
}

// Once a class has been handed books, the ledger refers to it, and the reply is a 409.
fn delete_class(office: Office, edit tx: Tx, id: ClassId) {
  tx.must_change("delete from {access.classes(office.user)} where id = {id}")
}

// The district's schools.
import error
import json { Json }
import sql { Row }
import server/db { Page, Tx }
import server/http { Created }
import server/verbs { Verbs }
import ./access { Office, SchoolId, User }
import ./values { Name, Paging }

pub fn add_routes(edit router: http.Router<access.Bearer>) {
  router.query("GET /schools", list_schools)
  router.change("POST /schools", add_school)
}

data School is Json, Row { id: SchoolId, name: Text }
data NewSchool is Json { name: Name }

fn list_schools(_: User, edit tx: Tx, paging: Paging) -> Page<School> {
  tx.page<School>(access.schools(), "id", paging.page())
}

fn add_school(office: Office, edit tx: Tx, new: NewSchool) -> Created<School> {
  added = tx.execute_one<School>("""
    insert into {access.schools_to_edit(office)} (name) values ({new.name})
    on conflict (name) do nothing returning *
    """)
    else fail error.conflict("A school already has that name.", code: "name_taken")
  Created(added)
}

pub fn check_exists(edit tx: Tx, id: SchoolId) {
  if tx.find<School>(access.schools(), id) is none {
    fail error.not_found("There's no such school.")
  }
}

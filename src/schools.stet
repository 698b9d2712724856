// The district's schools.
import error
import json { Json }
import sql { Row }
import server/db { Page, Tx }
import server/http { Created, SignedIn, Staff }
import server/verbs { Verbs }
import ./access { SchoolId }
import ./values { Name, Paging }

pub fn add_routes(edit router: http.Router<Text>) {
  router.query("GET /schools", list_schools)
  router.change("POST /schools", add_school)
}

data School is Json, Row { id: SchoolId, name: Text }
data NewSchool is Json { name: Name }

fn list_schools(_: SignedIn<Text>, edit tx: Tx, paging: Paging) -> Page<School> {
  tx.page<School>(access.schools(), "id", paging.page())
}

fn add_school(staff: Staff<Text>, edit tx: Tx, new: NewSchool) -> Created<School> {
  added = tx.execute_one<School>("""
    insert into {access.schools_to_edit(staff)} (name) values ({new.name})
    on conflict (name) do nothing returning *
    """)
    else fail error.conflict("A school already has that name.", code: "name_taken")
  Created(added)
}

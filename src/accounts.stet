// The office adds accounts, and hands out their tokens.
import error
import json { Json }
import sql { Row }
import server/auth
import server/db { Page, Tx }
import server/http { Created }
import server/row
import server/verbs { Verbs }
import ./access { Office, Role, SchoolId }
import ./schools
import ./values { Name, Paging }

pub fn add_routes(edit router: http.Router<access.Bearer>) {
  router.query("GET /accounts", list_accounts)
  router.change("POST /accounts", add_account)

  // A token is never stored, so a retry can't be sent the same one. It gets a new one.
  router.change("POST /accounts/:id/token", replace_token, key: :ignored)
  router.change("DELETE /accounts/:id/token", revoke_token)
}

data Account is Json, Row { id: Int, name: Text, role: Role, school_id: SchoolId? }

fn list_accounts(office: Office, edit tx: Tx, paging: Paging) -> Page<Account> {
  tx.page<Account>(access.accounts(office), "id", paging.page())
}

data NewAccount is Json { name: Name, role: Role, school_id: SchoolId? }
data Added is Json, Row { id: Int }

fn add_account(office: Office, edit tx: Tx, new: NewAccount) -> Created<Added> {
  if (new.role == :teacher) != (new.school_id is not none) {
    fail error.bad_request("A teacher needs a school_id, and the office has none.")
  }

  if new.school_id is some(id) { schools.check_exists(edit tx, id) }
  Created(row.required(tx.execute_one<Added>("""
    insert into {access.accounts(office)} (name, role, school_id)
    values ({new.name}, {new.role}, {new.school_id}) returning *
    """)))
}

// The account's last token stops working.
fn replace_token(office: Office, edit tx: Tx, id: Int) -> http.Response {
  refuse_admin(id)
  token = auth.new_token()
  tx.must_change("update {access.accounts(office)} set token_hash = {token.hash} where id = {id}")
  http.json_with_token(201, "token", token)
}

// This is for someone who has left. Their account stays, since the records name it.
fn revoke_token(office: Office, edit tx: Tx, id: Int) {
  refuse_admin(id)
  tx.must_change("update {access.accounts(office)} set token_hash = null where id = {id}")
}

fn refuse_admin(id: Int) {
  if id == access.admin_id {
    fail error.conflict("To end the admin's token, change ADMIN_TOKEN.", code: "admin_token")
  }
}

// Teachers add accounts, and hand out their tokens.
import error
import json { Json }
import sql { Row }
import server/auth
import server/db { Page, Tx }
import server/http { Created }
import server/owned
import server/row
import server/verbs { Verbs }
import ./access { AccountId, Role, Teacher }
import ./names

pub fn add_routes(edit router: http.Router<Text>) {
  router.change("POST /accounts", add_account)
  router.read("GET /accounts", list_accounts)
  router.change("DELETE /accounts/:id", delete_account)

  // A token is never stored, so a retry can't be sent the same one. It gets a new one.
  router.change("POST /accounts/:id/token", replace_token, key: :ignored)
}

data NewAccount is Json { name: Text, role: Role }
data Account is Json, Row { id: AccountId, name: Text, role: Role }

fn add_account(teacher: Teacher, edit tx: Tx, new: NewAccount) -> Created<Account> {
  name = names.checked_name("name", new.name)
  Created(row.required(tx.execute_one<Account>("""
    insert into {access.accounts(teacher)} (name, role) values ({name.shown}, {new.role})
    returning *
    """)))
}

fn list_accounts(teacher: Teacher, paging: owned.Wanted<200>) -> Page<Account> {
  db.page<Account>(access.accounts(teacher), "id", paging.page())
}

fn delete_account(teacher: Teacher, edit tx: Tx, id: Int) {
  refuse_admin(id)
  tx.must_change("delete from {access.accounts(teacher)} where id = {id}")
}

// The account's last token stops working.
fn replace_token(teacher: Teacher, edit tx: Tx, id: Int) -> http.Response {
  refuse_admin(id)
  token = auth.new_token()
  tx.must_change("update {access.accounts(teacher)} set token_hash = {token.hash} where id = {id}")
  http.json_with_token(201, "token", token)
}

// The admin's account always exists, and only the setting signs in to it.
fn refuse_admin(id: Int) {
  if id == access.admin_id {
    fail error.forbidden("The admin's account can't be changed.")
  }
}

// Administrators add accounts, and hand out their tokens.
import error
import json { Json }
import sql { Row }
import server/auth
import server/db { Page, Tx }
import server/http { Created }
import server/row
import server/row_ids { Id }
import server/verbs { Verbs }
import ./access { Accounts, Admin, Role }
import ./fields { Name, Paging }
import ./writes

pub fn add_routes(edit router: http.Router<Text>) {
  router.read("GET /accounts", list_accounts)
  writes.add(edit router, "POST /accounts", add_account)

  // A token is never stored, so a retry can't be sent the same one. It gets a new one.
  router.change("POST /accounts/:id/token", replace_token, key: :ignored)
}

data Account is Json, Row { id: Id<Accounts>, name: Text, role: Role }

fn list_accounts(admin: Admin, paging: Paging) -> Page<Account> {
  db.page<Account>(access.accounts(admin), "id", paging.page())
}

// Fails with 400 unless the request's `field` names an account that has this role.
pub fn check_role(admin: Admin, edit tx: Tx, field: Str, id: Int, role: Role) {
  found = tx.one<Int>("select id from {access.accounts(admin)} where id = {id} and role = {role}")
  _ = error.check_field(field, found, "must be the id of an account in that role")
}

data NewAccount is Json { name: Name, role: Role }

fn add_account(admin: Admin, edit tx: Tx, new: NewAccount) -> Created<Account> {
  Created(row.required(tx.execute_one<Account>("""
    insert into {access.accounts(admin)} (name, role) values ({new.name}, {new.role})
    returning *
    """)))
}

// The last token that this gave the account stops working. ADMIN_TOKEN is a setting, so it doesn't.
fn replace_token(admin: Admin, edit tx: Tx, id: Int, body: http.Body) -> http.Response {
  fields.check_empty(body)
  token = auth.new_token()
  tx.must_change("update {access.accounts(admin)} set token_hash = {token.hash} where id = {id}")
  http.json_with_token(201, "token", token)
}

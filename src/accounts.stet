// An admin adds accounts, and hands out their tokens.
import error
import json { Json }
import sql { Row }
import server/auth
import server/db { Tx }
import server/http { Created }
import server/row
import server/verbs { Verbs }
import ./access { Admin, Bearer, Role }
import ./terms { Code, Name }

pub fn add_routes(edit router: http.Router<Bearer>) {
  router.query("GET /accounts", list)
  router.change("POST /accounts", add_account)
  router.change("DELETE /accounts/:id/token", revoke_token)

  // A token is never stored, so a retry can't be sent the same one. It gets a new one.
  router.change("POST /accounts/:id/token", replace_token, key: :ignored)
}

data Account is Json, Row { id: Int, name: Name, role: Role, region: Code? }
data AccountList is Json { accounts: List<Account> }

fn list(admin: Admin, edit tx: Tx) -> AccountList {
  AccountList {
    accounts: tx.all<Account>("select * from {access.accounts_for_admin(admin)} order by id"),
  }
}

data NewAccount is Json { name: Name, role: Role, region: Code? }
data Added is Json, Row { id: Int }

fn add_account(admin: Admin, edit tx: Tx, new: NewAccount) -> Created<Added> {
  error.check(
    (new.role is :reporter) == (new.region is not none),
    "a reporter needs a region, and no other role has one",
  )

  Created(row.required(tx.execute_one<Added>("""
    insert into {access.accounts_for_admin(admin)} (name, role, region)
    values ({new.name}, {new.role}, {new.region}) returning *
    """)))
}

fn replace_token(admin: Admin, edit tx: Tx, id: Int) -> http.Response {
  token = auth.new_token()
  set_token(edit tx, admin, id, token.hash)
  http.json_with_token(201, "token", token)
}

fn revoke_token(admin: Admin, edit tx: Tx, id: Int) { set_token(edit tx, admin, id, none) }

// The account's last token stops working. `must_change` fails with 404 if no row matches.
fn set_token(edit tx: Tx, admin: Admin, id: Int, hash: [u8; 32]?) {
  if id == access.first_admin_id {
    fail error.conflict(
      "change ADMIN_TOKEN to end this account's token",
      code: "token_is_a_setting",
    )
  }

  tx.must_change(
    "update {access.accounts_for_admin(admin)} set token_hash = {hash} where id = {id}"
  )
}

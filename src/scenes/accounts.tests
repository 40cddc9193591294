// Accounts and their tokens.
import server/scenarios { anonymous }
import server/test_db
import ../access { Role }
import ../main { with_server }
import ./calls { add_account, new_account, register, status_if_token_ends }
import ./country { admin }

with main

test "a reporter has a region, and nobody else does" {
  with_server(() => {
    expect new_account("nia", "reporter").status() == 400
    expect new_account("ana", "analyst", "north").status() == 400
    expect new_account("nia", "reporter", "north").status() == 201
    expect admin().get("/accounts").json_at("accounts.1")
      == `{"id":2,"name":"nia","role":"reporter","region":"north"}`
  })
}

test "a revoked token stops working" {
  with_server(() => {
    analyst = add_account("ana", "analyst")
    expect analyst.get("/districts").status() == 200
    expect admin().delete("/accounts/2/token").status() == 204
    expect analyst.get("/districts").status() == 401
  })
}

test "only an admin hands out tokens, and a new token ends the last one" {
  with_server(() => {
    geographer = add_account("gia", "geographer")
    expect register(geographer, ["A"]).status() == 201
      and register(anonymous(), ["B"]).status() == 401
    expect geographer.post("/accounts/2/token", "").status() == 403
    expect admin().post("/accounts/2/token", "").status() == 201
    expect register(geographer, ["B"]).status() == 401
  })
}

test "for every account, its last token stops working just when the admin is told that it has" {
  with_server(() => {
    holders = [admin()] + Role.all.map(role => {
      add_account(role.name, role.name, if role is :reporter { "north" } else { none })
    })

    accounts = admin().get("/accounts")
    expect accounts.int_at("accounts.size") == holders.size
    ending = each("DELETE", "POST")
    for at, holder in holders {
      id = accounts.int_at("accounts.{at}.id")
      is_ended = admin().call(ending, "/accounts/{id}/token", "").status() < 300
      expect holder.get("/measures").status() == if is_ended { 401 } else { 200 }
    }
  })
}

test "ADMIN_TOKEN can't be revoked or replaced by a route, and the admin is told so" {
  with_server(() => {
    expect admin().call(each("DELETE", "POST"), "/accounts/1/token", "").status() == 409
    expect admin().get("/accounts").status() == 200
  })
}

test "an admin whose token is revoked can't get a new one by a request that they began earlier" {
  with_server(() => {
    eve = add_account("eve", "admin")
    expect status_if_token_ends(eve, 2, "DELETE", "POST", "/accounts/2/token") == 401
    expect test_db.rows("select id from account where token_hash is not null").is_empty()
  })
}

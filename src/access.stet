// Who is calling, and which rows they may reach. A statement takes each table from one of these
// functions, and each that allows a write asks for the caller who may make it.

import error
import json { Json }
import keys
import sql { Row }
import server/auth
import server/db { Tx }
import server/http { SignedIn, Staff }
import server/tables
import server/verbs
import ./terms { Code }
import ./turns { Turn }

// ## Callers

// The library knows a role by its position, and its `Staff` is the last one. The others aren't
// ranks: each may read the statistics, and may write only for its own job.
pub type Role = analyst | reporter | geographer | admin
pub Role is Json
pub Role is Row

// The first migration adds this account, which is an admin.
pub const first_admin_id = 1

// Who a request is from. `token_hash` is none for the admin's token that's a setting.
pub type Bearer { id: Int, token_hash: [u8; 32]? }

fn Bearer.account_id(self) -> Text { "{@id}" }

data Account is Row { id: Int, role: Role, region: Code? }

// The admin's token is a setting. Every other is stored, as its hash.
pub fn sign_in(request: http.SignInRequest, admin_token: keys.Key) -> auth.SignIn<Bearer> {
  proof = auth.verify_key("ADMIN_TOKEN", request.bearer(), admin_token) catch e {
    return auth.key_unavailable(e)
  }

  if proof is not none {
    first_admin = Bearer { id: first_admin_id, token_hash: none }
    return auth.by_proof_lookup_with_id(
      proof,
      _ => :found(first_admin, Int(Role.admin)),
      Bearer.account_id,
    )
  }

  auth.by_hash_with_id(request.bearer(), hash => {
    owner = Accounts.whole().find_by_token<Account>("token_hash", hash) else return :unknown
    :found(Bearer { id: owner.id, token_hash: hash }, Int(owner.role))
  }, Bearer.account_id)
}

// A request is signed in before its body has arrived, and its token may have ended since. So a
// write looks the token up again, in its own transaction.
pub fn current_account(edit tx: Tx, by: SignedIn<Bearer>) -> Account {
  hash = by.id.token_hash
  tx.one<Account>("""
    select * from {Accounts.readable(by.owner())} where {hash}::bytea is null or token_hash = {hash}
    """)
    else fail error.new(401, "the token was revoked or replaced", code: "token_ended")
}

// Each caller who may write waits for a turn before their handler reads anything. The token may
// also end during that wait.
fn take_turn(edit tx: Tx, by: SignedIn<Bearer>, turn: Turn) {
  claim if succeeds {
    turns.wait_for(_, turn) returned _ and current_account returned _
  }

  claim before current_account(_, _) { turns.wait_for returned _ }

  turns.wait_for(edit tx, turn)
  _ = current_account(edit tx, by)
}

pub check Admin { staff: Staff<Bearer> }

pub Admin is verbs.Caller<Bearer> {
  checks = ["admin"]
  fn admit(take by: Staff<Bearer>, _given: (), edit tx: Tx) -> Admin {
    take_turn(edit tx, http.caller_of_staff(by), :admin)
    Admin { staff: by }
  }
}

pub check Geographer {}

pub Geographer is verbs.Caller<Bearer> {
  checks = ["geographer"]
  fn admit(take by: SignedIn<Bearer>, _given: (), edit tx: Tx) -> Geographer {
    account = current_account(edit tx, by)
    if account.role != :geographer { fail error.forbidden("only a geographer may do that") }
    take_turn(edit tx, by, :edit_map)
    Geographer {}
  }
}

pub check Reporter { pub readonly id: Int, pub readonly region: Code }

pub Reporter is verbs.Caller<Bearer> {
  checks = ["reporter"]
  fn admit(take by: SignedIn<Bearer>, _given: (), edit tx: Tx) -> Reporter {
    account = current_account(edit tx, by)
    if account.role != :reporter { fail error.forbidden("only regional staff may do that") }
    take_turn(edit tx, by, :hold_map)
    Reporter {
      id: account.id,
      region: account.region else panic("a constraint gives a reporter a region"),
    }
  }
}

// ## Tables

pub type Accounts {}

Accounts is tables.OfMember {
  name = "account"
  member_column = "id"
}

pub fn accounts_for_admin(admin: Admin) -> sql.Writable<Accounts, sql.Everyone> {
  Accounts.whole().for_staff(admin.staff)
}

pub type Districts {}

Districts is tables.Shared {
  name = "district"
  fixed = ["code", "is_on_first_map"]
}

pub fn districts() -> sql.Rows<Districts> { Districts.rows().read_only() }

pub fn districts_to_edit(_: Geographer) -> sql.Writable<Districts, sql.Everyone> {
  Districts.rows()
}

pub type Changes {}
Changes is tables.Shared { name = "boundary_change" }

pub fn changes() -> sql.Rows<Changes> { Changes.rows().read_only() }

pub fn changes_to_edit(_: Geographer) -> sql.Writable<Changes, sql.Everyone> { Changes.rows() }

pub type Flows {}
Flows is tables.Shared { name = "flow" }

pub fn flows() -> sql.Rows<Flows> { Flows.rows().read_only() }

pub fn flows_to_edit(_: Geographer) -> sql.Writable<Flows, sql.Everyone> { Flows.rows() }

pub type Measures {}
Measures is tables.Shared { name = "measure" }

pub fn measures() -> sql.Rows<Measures> { Measures.rows().read_only() }

pub fn measures_to_edit(_: Admin) -> sql.Writable<Measures, sql.Everyone> { Measures.rows() }

pub type Reports {}
Reports is tables.Shared { name = "report" }

pub fn reports() -> sql.Rows<Reports> { Reports.rows().read_only() }

// Only the reports of the reporter's own region. A write of any other fails with 403.
pub fn reports_to_edit(reporter: Reporter) -> sql.Writable<Reports, sql.Everyone> {
  Reports.rows().restrict_to(
    "district in (select own.code from {Districts.rows()} own where own.region = {reporter.region})"
  )
}

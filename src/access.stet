// Who is calling, and which tables they may change. Everyone who is signed in may read the books.
// A statement takes each table from a function here, and one that writes has to show a caller of
// the right role.

import error
import json { Json }
import keys
import sql { Row }
import server/auth
import server/db { Tx }
import server/http { SignedIn, Staff }
import server/row_ids
import server/tables
import server/verbs

// ## Callers

// The library knows a role by its number, and only the last one counts as `Staff`.
pub type Role = brewer | dispatcher | accountant | admin
pub Role is Json
pub Role is Row

// The first migration adds this account.
const admin_id = 1

// Who sent a request, and with which token. ADMIN_TOKEN isn't stored, so it has no hash.
pub type Bearer { account_id: Int, token_hash: [u8; 32]? }

// The library keeps idempotency keys under this.
fn Bearer.name(self) -> Text { "{@account_id}" }

data TokenOwner is Row { id: Int, role: Role }

// The admin's token is a setting. Every other is stored, as its hash.
pub fn sign_in(request: http.SignInRequest, admin_token: keys.Key) -> auth.SignIn<Bearer> {
  proof = auth.verify_key("ADMIN_TOKEN", request.bearer(), admin_token) catch e {
    return auth.key_unavailable(e)
  }

  if proof is not none {
    admin = Bearer { account_id: admin_id, token_hash: none }
    return auth.by_proof_lookup_with_id(proof, _ => :found(admin, Int(Role.admin)), Bearer.name)
  }

  auth.by_hash_with_id(request.bearer(), hash => {
    owner = Accounts.whole().find_by_token<TokenOwner>("token_hash", hash) else return :unknown
    :found(Bearer { account_id: owner.id, token_hash: hash }, Int(owner.role))
  }, Bearer.name)
}

// Each account has one of these advisory locks. Its writes share that, and a replacement of its
// token takes it alone. Its row's lock isn't enough, since Postgres lets new sharers of a row pass
// a waiting update for as long as they keep coming.
const token_locks: Sql = "current_schema() || ' token'"

// `sign_in` only saw the request's headers. This fails if the token has since been replaced, and
// otherwise makes a replacement wait for the commit.
//
// Before the library refuses a body that's too large, it admits the caller in a read-only
// transaction. Postgres won't lock a row there, and nothing can be saved, so no lock is taken.
fn hold_token(edit tx: Tx, caller: SignedIn<Bearer>) {
  hash = caller.id.token_hash else return
  lock = tx.one<Text>("""
    select pg_advisory_xact_lock_shared(hashtextextended({token_locks}, {caller.id.account_id}))
    where current_setting('transaction_read_only') = 'off'
    """)

  // The snapshot is from before that wait, so a plain read would miss a replacement during it.
  own_row = Accounts.writable(caller.owner())
  found = if lock is not none {
    tx.one<Int>("select id from {own_row} where token_hash = {hash} for share")
  } else {
    tx.one<Int>("select id from {own_row} where token_hash = {hash}")
  }

  if found is none { fail error.new(401, "That token has been replaced.") }
}

// Waits for the account's writes that are under way, and holds up new ones until the commit.
pub fn pause_writes(edit tx: Tx, id: Int) {
  tx.execute("select pg_advisory_xact_lock(hashtextextended({token_locks}, {id}))")
}

// Roles aren't ranks, so nobody does another's job, not even the admin.
fn account_with(edit tx: Tx, role: Role, caller: SignedIn<Bearer>) -> Int {
  claim if succeeds { caller.role == Int(role) }

  hold_token(edit tx, caller)
  if caller.role != Int(role) { fail error.forbidden("Only the {role} role may do that.") }
  caller.id.account_id
}

pub check Brewer { pub id: Int }

pub Brewer is verbs.Caller<Bearer> {
  checks = ["brewer"]
  fn admit(take by: SignedIn<Bearer>, _: (), edit tx: Tx) -> Brewer {
    Brewer { id: account_with(edit tx, :brewer, by) }
  }
}

pub check Dispatcher { pub id: Int }

pub Dispatcher is verbs.Caller<Bearer> {
  checks = ["dispatcher"]
  fn admit(take by: SignedIn<Bearer>, _: (), edit tx: Tx) -> Dispatcher {
    Dispatcher { id: account_with(edit tx, :dispatcher, by) }
  }
}

pub check Accountant { pub id: Int }

pub Accountant is verbs.Caller<Bearer> {
  checks = ["accountant"]
  fn admit(take by: SignedIn<Bearer>, _: (), edit tx: Tx) -> Accountant {
    Accountant { id: account_with(edit tx, :accountant, by) }
  }
}

pub check Admin { staff: Staff<Bearer> }

pub Admin is verbs.Caller<Bearer> {
  checks = ["admin"]
  fn admit(take by: Staff<Bearer>, _: (), edit tx: Tx) -> Admin {
    _ = account_with(edit tx, :admin, http.caller_of_staff(by))
    Admin { staff: by }
  }
}

// ## Tables

pub type Writable<T> = sql.Writable<T, sql.Everyone>

pub type Accounts {}

Accounts is tables.OfMember {
  name = "account"
  member_column = "id"
}

pub fn accounts(staff: Staff<Bearer>) -> sql.Rows<Accounts> {
  Accounts.whole().for_staff(staff).read_only()
}

pub fn accounts_for(admin: Admin) -> Writable<Accounts> { Accounts.whole().for_staff(admin.staff) }

pub type Batches {}
Batches is tables.Shared { name = "batch" }

pub Batches is row_ids.Table {
  Key = Int
  fn column() -> row_ids.Column { Batches.whole().ids_in("id") }
}

pub fn batches() -> sql.Rows<Batches> { Batches.rows().read_only() }
pub fn batches_for(_: Brewer) -> Writable<Batches> { Batches.rows() }

pub type Tanks {}
Tanks is tables.Shared { name = "tank" }

pub Tanks is row_ids.Table {
  Key = Int
  fn column() -> row_ids.Column { Tanks.whole().ids_in("id") }
}

pub fn tanks() -> sql.Rows<Tanks> { Tanks.rows().read_only() }
pub fn tanks_for(_: Brewer) -> Writable<Tanks> { Tanks.rows() }

pub type TankLog {}
TankLog is tables.Shared { name = "tank_log" }

pub fn tank_log() -> sql.Rows<TankLog> { TankLog.rows().read_only() }
pub fn tank_log_for(_: Brewer) -> Writable<TankLog> { TankLog.rows() }

pub type Policy {}
Policy is tables.Shared { name = "policy" }

pub fn policy() -> sql.Rows<Policy> { Policy.rows().read_only() }
pub fn policy_for(_: Accountant) -> Writable<Policy> { Policy.rows() }

pub type Losses {}
Losses is tables.Shared { name = "loss" }

pub Losses is row_ids.Table {
  Key = Int
  fn column() -> row_ids.Column { Losses.whole().ids_in("id") }
}

pub fn losses() -> sql.Rows<Losses> { Losses.rows().read_only() }
pub fn losses_for(_: Brewer) -> Writable<Losses> { Losses.rows() }

pub type BlendParts {}
BlendParts is tables.Shared { name = "blend_part" }

pub fn blend_parts() -> sql.Rows<BlendParts> { BlendParts.rows().read_only() }
pub fn blend_parts_for(_: Brewer) -> Writable<BlendParts> { BlendParts.rows() }

pub type Lots {}
Lots is tables.Shared { name = "lot" }

pub Lots is row_ids.Table {
  Key = Int
  fn column() -> row_ids.Column { Lots.whole().ids_in("id") }
}

pub fn lots() -> sql.Rows<Lots> { Lots.rows().read_only() }
pub fn lots_for(_: Brewer) -> Writable<Lots> { Lots.rows() }

pub type RateBands {}
RateBands is tables.Shared { name = "rate_band" }

pub fn rate_bands() -> sql.Rows<RateBands> { RateBands.rows().read_only() }
pub fn rate_bands_for(_: Accountant) -> Writable<RateBands> { RateBands.rows() }
pub fn lots_to_dispatch(_: Dispatcher) -> Writable<Lots> { Lots.rows() }

pub type Shipments {}
Shipments is tables.Shared { name = "shipment" }

pub Shipments is row_ids.Table {
  Key = Int
  fn column() -> row_ids.Column { Shipments.whole().ids_in("id") }
}

pub fn shipments() -> sql.Rows<Shipments> { Shipments.rows().read_only() }
pub fn shipments_for(_: Dispatcher) -> Writable<Shipments> { Shipments.rows() }

pub type Removals {}
Removals is tables.Shared { name = "removal" }

pub Removals is row_ids.Table {
  Key = Int
  fn column() -> row_ids.Column { Removals.whole().ids_in("id") }
}

pub fn removals() -> sql.Rows<Removals> { Removals.rows().read_only() }

pub type Entries {}
Entries is tables.Shared { name = "duty_entry" }

pub fn entries() -> sql.Rows<Entries> { Entries.rows().read_only() }

pub type Corrections {}
Corrections is tables.Shared { name = "correction" }

pub Corrections is row_ids.Table {
  Key = Int
  fn column() -> row_ids.Column { Corrections.whole().ids_in("id") }
}

pub fn corrections() -> sql.Rows<Corrections> { Corrections.rows().read_only() }

pub type CorrectionEntries {}
CorrectionEntries is tables.Shared { name = "correction_entry" }

pub fn correction_entries() -> sql.Rows<CorrectionEntries> { CorrectionEntries.rows().read_only() }

// A removal, its entries and any correction to them change together. `account_id` is who is
// changing them.
pub data Ledger {
  account_id: Int,
  removals: Writable<Removals>,
  entries: Writable<Entries>,
  corrections: Writable<Corrections>,
  correction_entries: Writable<CorrectionEntries>,
}

fn ledger(account_id: Int) -> Ledger {
  Ledger {
    account_id,
    removals: Removals.rows(),
    entries: Entries.rows(),
    corrections: Corrections.rows(),
    correction_entries: CorrectionEntries.rows(),
  }
}

pub fn ledger_for(dispatcher: Dispatcher) -> Ledger { ledger(dispatcher.id) }
pub fn ledger_to_reprice(accountant: Accountant) -> Ledger { ledger(accountant.id) }

pub type DutyReturns {}
DutyReturns is tables.Shared { name = "duty_return" }

pub DutyReturns is row_ids.Table {
  Key = Int
  fn column() -> row_ids.Column { DutyReturns.whole().ids_in("id") }
}

pub fn duty_returns() -> sql.Rows<DutyReturns> { DutyReturns.rows().read_only() }
pub fn duty_returns_for(_: Accountant) -> Writable<DutyReturns> { DutyReturns.rows() }

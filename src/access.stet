// Which tables a statement can reach. It takes each from a function here. Everyone who is signed in
// may read the books, and a statement that writes has to show a caller of the right role.
import sql
import server/http { SignedIn, Staff }
import server/row_ids
import server/tables
import ./roles { Accountant, Admin, Brewer, Dispatcher }
import ./tokens { Bearer, TokenOwner }

pub type Writable<T> = sql.Writable<T, sql.Everyone>

pub type Accounts {}

Accounts is tables.OfMember {
  name = "account"
  member_column = "id"
}

pub fn owner_of_token(hash: [u8; 32]) -> TokenOwner? {
  Accounts.whole().find_by_token<TokenOwner>("token_hash", hash)
}

// It's writable only so that it can be locked.
pub fn own_account(caller: SignedIn<Bearer>) -> sql.Writable<Accounts> {
  Accounts.writable(caller.owner())
}

pub fn accounts(staff: Staff<Bearer>) -> sql.Rows<Accounts> {
  Accounts.whole().for_staff(staff).read_only()
}

pub fn accounts_for(admin: Admin) -> Writable<Accounts> { Accounts.whole().for_staff(admin.staff) }

pub type Batches {}
Batches is tables.Shared { name = "batch" }

pub Batches is row_ids.Table {
  Key = Int
  fn column() -> row_ids.Column { Batches.whole().ids_in("id") }
}

pub fn batches() -> sql.Rows<Batches> { Batches.rows().read_only() }
pub fn batches_for(_: Brewer) -> Writable<Batches> { Batches.rows() }

pub type Tanks {}
Tanks is tables.Shared { name = "tank" }

pub Tanks is row_ids.Table {
  Key = Int
  fn column() -> row_ids.Column { Tanks.whole().ids_in("id") }
}

pub fn tanks() -> sql.Rows<Tanks> { Tanks.rows().read_only() }
pub fn tanks_for(_: Brewer) -> Writable<Tanks> { Tanks.rows() }

pub type TankLog {}
TankLog is tables.Shared { name = "tank_log" }

pub fn tank_log() -> sql.Rows<TankLog> { TankLog.rows().read_only() }
pub fn tank_log_for(_: Brewer) -> Writable<TankLog> { TankLog.rows() }

pub type Policy {}
Policy is tables.Shared { name = "policy" }

pub fn policy() -> sql.Rows<Policy> { Policy.rows().read_only() }
pub fn policy_for(_: Accountant) -> Writable<Policy> { Policy.rows() }

pub type Losses {}
Losses is tables.Shared { name = "loss" }

pub Losses is row_ids.Table {
  Key = Int
  fn column() -> row_ids.Column { Losses.whole().ids_in("id") }
}

pub fn losses() -> sql.Rows<Losses> { Losses.rows().read_only() }
pub fn losses_for(_: Brewer) -> Writable<Losses> { Losses.rows() }

pub type BlendParts {}
BlendParts is tables.Shared { name = "blend_part" }

pub fn blend_parts() -> sql.Rows<BlendParts> { BlendParts.rows().read_only() }
pub fn blend_parts_for(_: Brewer) -> Writable<BlendParts> { BlendParts.rows() }

pub type Lots {}
Lots is tables.Shared { name = "lot" }

pub Lots is row_ids.Table {
  Key = Int
  fn column() -> row_ids.Column { Lots.whole().ids_in("id") }
}

pub fn lots() -> sql.Rows<Lots> { Lots.rows().read_only() }
pub fn lots_for(_: Brewer) -> Writable<Lots> { Lots.rows() }
pub fn lots_to_dispatch(_: Dispatcher) -> Writable<Lots> { Lots.rows() }

pub type RateBands {}
RateBands is tables.Shared { name = "rate_band" }

pub fn rate_bands() -> sql.Rows<RateBands> { RateBands.rows().read_only() }
pub fn rate_bands_for(_: Accountant) -> Writable<RateBands> { RateBands.rows() }

pub type Shipments {}
Shipments is tables.Shared { name = "shipment" }

pub Shipments is row_ids.Table {
  Key = Int
  fn column() -> row_ids.Column { Shipments.whole().ids_in("id") }
}

pub fn shipments() -> sql.Rows<Shipments> { Shipments.rows().read_only() }
pub fn shipments_for(_: Dispatcher) -> Writable<Shipments> { Shipments.rows() }

pub type Removals {}
Removals is tables.Shared { name = "removal" }

pub Removals is row_ids.Table {
  Key = Int
  fn column() -> row_ids.Column { Removals.whole().ids_in("id") }
}

pub fn removals() -> sql.Rows<Removals> { Removals.rows().read_only() }

pub type Entries {}
Entries is tables.Shared { name = "duty_entry" }

pub fn entries() -> sql.Rows<Entries> { Entries.rows().read_only() }

pub type Corrections {}
Corrections is tables.Shared { name = "correction" }

pub Corrections is row_ids.Table {
  Key = Int
  fn column() -> row_ids.Column { Corrections.whole().ids_in("id") }
}

pub fn corrections() -> sql.Rows<Corrections> { Corrections.rows().read_only() }

pub type CorrectionEntries {}
CorrectionEntries is tables.Shared { name = "correction_entry" }

pub fn correction_entries() -> sql.Rows<CorrectionEntries> { CorrectionEntries.rows().read_only() }

// A removal, its entries and any correction to them change together. `account_id` is who is
// changing them.
pub data Ledger {
  account_id: Int,
  removals: Writable<Removals>,
  entries: Writable<Entries>,
  corrections: Writable<Corrections>,
  correction_entries: Writable<CorrectionEntries>,
}

fn ledger(account_id: Int) -> Ledger {
  Ledger {
    account_id,
    removals: Removals.rows(),
    entries: Entries.rows(),
    corrections: Corrections.rows(),
    correction_entries: CorrectionEntries.rows(),
  }
}

pub fn ledger_for(dispatcher: Dispatcher) -> Ledger { ledger(dispatcher.id) }
pub fn ledger_to_reprice(accountant: Accountant) -> Ledger { ledger(accountant.id) }

pub type DutyReturns {}
DutyReturns is tables.Shared { name = "duty_return" }

pub DutyReturns is row_ids.Table {
  Key = Int
  fn column() -> row_ids.Column { DutyReturns.whole().ids_in("id") }
}

pub fn duty_returns() -> sql.Rows<DutyReturns> { DutyReturns.rows().read_only() }
pub fn duty_returns_for(_: Accountant) -> Writable<DutyReturns> { DutyReturns.rows() }

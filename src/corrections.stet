// The record of each write that changed a filed period. removals.stet writes its entries, and
// duty_returns.stet puts it on a return.
import format { Flat }
import json { Json }
import sql { Row }
import time { Date }
import server/db { Tx }
import server/row
import server/row_ids { Id }
import ./access { Corrections, Ledger, Shipments }
import ./rules/correction { Grounds }
import ./rules/days { Period }

pub type Kind = shipment | cancellation | proof | rate_table | withdrawal
pub Kind is Json
pub Kind is Row

// A rate table is named by `starts_on`, and the other kinds by `shipment_id`.
pub data Subject { kind: Kind, shipment_id: Id<Shipments>? = none, starts_on: Date? = none }
pub Subject is Json
pub Subject is Row

// The correction that a write is making. `follows` is the last filed day.
pub data Correction is Row { id: Id<Corrections>, follows: Date }

// Returns none, and saves nothing, for an ordinary write, which has no grounds.
pub fn record(
  edit tx: Tx,
  ledger: Ledger,
  recorded_by: Int,
  subject: Subject,
  grounds: Grounds?,
) -> Correction? {
  Grounds { reason, filed_through } = try grounds
  id = row.required(tx.execute_one<Id<Corrections>>("""
    insert into {ledger.corrections} (follows, reason, kind, shipment_id, starts_on, recorded_by)
    values ({filed_through}, {reason}, {subject.kind}, {subject.shipment_id}, {subject.starts_on},
      {recorded_by})
    returning id
    """))
  Correction { id, follows: filed_through }
}

pub data Recorded { id: Id<Corrections>, subject: Flat<Subject>, reason: Text, recorded_by: Int }
pub Recorded is Json
pub Recorded is Row

// The corrections made since the return before this period was filed. They're on this period's
// return wherever it ends, and the first period has none.
pub fn for_period(period: Period) -> sql.Rows<Corrections> {
  access.corrections().where("follows = {period.first_day}::date - 1")
}

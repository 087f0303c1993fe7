// The record of each write that changed a filed period. Every write that may do that takes the same
// three steps:
// 1. `days.grounds_for` says whether its `reason` is needed, and refuses it if that's missing.
// 2. `record` saves a `Correction` if there are grounds.
// 3. removals.stet is given that, and writes its entries.
//
// duty_returns.stet then shows the correction on the next return.
import json { Json }
import sql { Row }
import time { Date }
import server/db { Tx }
import server/row
import server/row_ids { Id }
import ./access { Corrections, Ledger, Shipments }
import ./rules/days { Grounds, Period }

pub type Kind = shipment | cancellation | proof | rate_table | withdrawal
pub Kind is Json
pub Kind is Row

// A rate table is named by `starts_on`, and the other kinds by `shipment_id`.
pub data Subject { kind: Kind, shipment_id: Id<Shipments>? = none, starts_on: Date? = none }
pub Subject is Json
pub Subject is Row

// `follows` is the last day that was filed when it was made.
pub data Correction is Row {
  id: Id<Corrections>,
  follows: Date,
  subject: Subject,
  reason: Text,
  recorded_by: Int,
}

// Returns none, and saves nothing, for an ordinary write, which has no grounds.
pub fn record(edit tx: Tx, ledger: Ledger, subject: Subject, grounds: Grounds?) -> Correction? {
  Grounds { reason, filed_through } = try grounds
  id = row.required(tx.execute_one<Id<Corrections>>("""
    insert into {ledger.corrections} (follows, reason, kind, shipment_id, starts_on, recorded_by)
    values ({filed_through}, {reason}, {subject.kind}, {subject.shipment_id}, {subject.starts_on},
      {ledger.account_id})
    returning id
    """))
  Correction { id, follows: filed_through, subject, reason, recorded_by: ledger.account_id }
}

// The corrections made since the return before this period was filed. They're on this period's
// return wherever it ends, and the first period has none.
pub fn for_period(period: Period) -> sql.Rows<Corrections> {
  access.corrections().where("follows = {period.first_day}::date - 1")
}

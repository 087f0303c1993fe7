// Filling kegs and cases from a tank.
import error
import json { Json }
import time { Date }
import server/db { Tx }
import server/http { Created }
import server/row
import server/row_ids { Id }
import server/verbs { Verbs }
import ./access { Batches, Tanks }
import ./calendar
import ./inputs { Lines, Name }
import ./losses { RecordedLoss }
import ./lots { Lot }
import ./roles { Brewer }
import ./rules/units { CaseCount, Percent, PositiveLiters }
import ./tanks { TankView }
import ./tokens { Bearer }

pub fn add_routes(edit router: http.Router<Bearer>) {
  router.change("POST /tanks/:id/packagings", package)
}

data KegFill { keg: Name, liters: PositiveLiters }
data CaseRun { liters_each: PositiveLiters, count: CaseCount }

// `liters` leave the tank, and whatever isn't in a keg or a case was lost.
data Packaging is Json {
  liters: PositiveLiters,
  kegs: Lines<KegFill> = [],
  cases: Lines<CaseRun> = [],
  day: Date?,
}

data Packaged is Json { tank: TankView, lots: List<Lot>, loss: RecordedLoss? }

// What all of one packaging's lots have in common.
data Source { batch_id: Id<Batches>, abv: Percent, day: Date }

fn package(brewer: Brewer, edit tx: Tx, id: Id<Tanks>, new: Packaging) -> Created<Packaged> {
  packed = new.kegs.sum(fill => fill.liters) + new.cases.sum(run => run.liters_each * run.count)
  if packed > new.liters {
    fail error.bad_request("More beer was packed than left the tank.")
  }

  day = calendar.open_day(edit tx, new.day)
  var tank = tanks.find(edit tx, id)
  batch_id = tank.required_batch()
  abv = tank.beer.abv()
    else fail error.conflict("Test the beer's strength first.", code: "untested")
  drawn = tank.beer.draw(new.liters)
  tanks.record(edit tx, brewer, tank, :packaging, drawn, day)

  source = Source { batch_id, abv, day }
  var added = List<Lot>()
  for fill in new.kegs {
    if lots.latest_in_keg(edit tx, fill.keg) is some(last) { last.stock.value.check_refill(day) }
    added.push(add_lot(edit tx, brewer, source, fill.liters, keg: fill.keg))
  }

  for run in new.cases {
    liters = run.liters_each * run.count
    added.push(add_lot(edit tx, brewer, source, liters, case_liters: run.liters_each))
  }

  loss = losses.record(edit tx, brewer, batch_id, :packaging, new.liters, new.liters - packed, day)
  Created(Packaged { tank: tank.view(), lots: added, loss })
}

fn add_lot(
  edit tx: Tx,
  brewer: Brewer,
  source: Source,
  liters: PositiveLiters,
  keg: Str? = none,
  case_liters: PositiveLiters? = none,
) -> Lot {
  row.required(tx.execute_one<Lot>("""
    insert into {access.lots_for(brewer)} (batch_id, abv, keg, case_liters, filled, on_site, since)
    values ({source.batch_id}, {source.abv}, {keg}, {case_liters}, {liters}, {liters}, {source.day})
    returning *
    """))
}

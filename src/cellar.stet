// The work that brewers do on beer in tanks.
import error
import json { Json }
import time { Date }
import server/db { Tx }
import server/http { Created }
import server/row_ids { Id }
import server/verbs { Verbs }
import ./access { Tanks }
import ./batches { Part }
import ./calendar
import ./inputs { Name }
import ./losses { RecordedLoss }
import ./roles { Brewer }
import ./rules/beer
import ./rules/units { Liters, Percent, PositiveLiters }
import ./tanks { TankView }
import ./tokens { Bearer }

pub fn add_routes(edit router: http.Router<Bearer>) {
  router.change("POST /tanks/:id/brews", brew)
  router.change("POST /tanks/:id/tests", record_test)
  router.change("POST /tanks/:id/transfers", transfer)
}

data Brew is Json { batch: Name, liters: PositiveLiters, abv: Percent?, day: Date? }

fn brew(brewer: Brewer, edit tx: Tx, id: Id<Tanks>, new: Brew) -> Created<TankView> {
  day = calendar.open_day(edit tx, new.day)
  var tank = tanks.find(edit tx, id)
  if tank.beer.liters > 0 {
    fail error.conflict("The tank isn't empty.", code: "tank_in_use")
  }

  tank.batch_id = batches.add_brew(edit tx, brewer, new.batch, day)
  tank.beer = beer.of_strength(new.liters, new.abv)
  tanks.record(edit tx, brewer, tank, :brew, tank.beer, day)
  Created(tank.view())
}

data StrengthTest is Json { abv: Percent, day: Date? }

// A test replaces the strength of what's in the tank, and not of beer that has already left it.
fn record_test(brewer: Brewer, edit tx: Tx, id: Id<Tanks>, new: StrengthTest) -> Created<TankView> {
  day = calendar.open_day(edit tx, new.day)
  var tank = tanks.find(edit tx, id)
  _ = tank.required_batch()

  tank.beer = beer.of_strength(tank.beer.liters, new.abv)
  tanks.record(edit tx, brewer, tank, :strength_test, tank.beer, day)
  Created(tank.view())
}

// `liters` leave the first tank, and all but `lost` of them reach the second.
data Transfer is Json {
  to_tank_id: Id<Tanks>,
  liters: PositiveLiters,
  lost: Liters = 0,
  day: Date?,
}

data Transferred is Json { from: TankView, to: TankView, loss: RecordedLoss? }

fn transfer(brewer: Brewer, edit tx: Tx, id: Id<Tanks>, new: Transfer) -> Created<Transferred> {
  if new.to_tank_id == id {
    fail error.bad_request("A transfer needs two different tanks.")
  }

  if new.lost >= new.liters { fail error.bad_request("Some of the beer has to arrive.") }

  day = calendar.open_day(edit tx, new.day)
  var source = tanks.find(edit tx, id), target = tanks.find(edit tx, new.to_tank_id)
  batch_id = source.required_batch()

  var moving = source.beer.draw(new.liters)
  tanks.record(edit tx, brewer, source, :transfer_out, moving, day)

  arriving = moving.draw(new.liters - new.lost)
  if target.batch() is some(resident) and resident != batch_id {
    parts = [
      Part { batch_id: resident, liters: target.beer.liters },
      Part { batch_id, liters: arriving.liters },
    ]
    target.batch_id = batches.add_blend(edit tx, brewer, parts, day)
  } else {
    target.batch_id = batch_id
  }

  target.beer.mix_in(arriving)
  tanks.record(edit tx, brewer, target, :transfer_in, arriving, day)

  loss = losses.record(edit tx, brewer, batch_id, :transfer, new.liters, new.lost, day)
  Created(Transferred { from: source.view(), to: target.view(), loss })
}

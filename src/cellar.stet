// The work that brewers do on beer in tanks.
import error
import json { Json }
import time { Date }
import server/db { Tx }
import server/http { Created }
import server/row_ids { Id }
import server/verbs { Verbs }
import ./access { Brewer, Tanks }
import ./batches
import ./calendar
import ./inputs { Name }
import ./losses { RecordedLoss }
import ./rules/beer
import ./rules/units { Percent, PositiveLiters }
import ./tanks { TankView }

pub fn add_routes(edit router: http.Router<Text>) {
  router.change("POST /tanks/:id/brews", brew)
  router.change("POST /tanks/:id/tests", record_test)
  router.change("POST /tanks/:id/write-offs", write_off)
}

data Brew is Json { batch: Name, liters: PositiveLiters, abv: Percent?, day: Date? }

fn brew(brewer: Brewer, edit tx: Tx, id: Id<Tanks>, new: Brew) -> Created<TankView> {
  day = calendar.open_day(new.day)
  var tank = tanks.find(edit tx, id)
  if tank.beer.liters > 0 {
    fail error.conflict("The tank isn't empty.", code: "tank_in_use")
  }

  tank.batch_id = batches.add_brew(edit tx, brewer, new.batch, day)
  tank.beer = beer.of_strength(new.liters, new.abv)
  tanks.record(edit tx, brewer, tank, :brew, tank.beer, day)
  Created(tank.view())
}

data StrengthTest is Json { abv: Percent, day: Date? }

// A test replaces the strength of what's in the tank, and not of beer that has already left it.
fn record_test(brewer: Brewer, edit tx: Tx, id: Id<Tanks>, new: StrengthTest) -> Created<TankView> {
  day = calendar.open_day(new.day)
  var tank = tanks.find(edit tx, id)
  _ = tank.required_batch()

  tank.beer = beer.of_strength(tank.beer.liters, new.abv)
  tanks.record(edit tx, brewer, tank, :strength_test, tank.beer, day)
  Created(tank.view())
}

data WriteOff is Json { liters: PositiveLiters, day: Date? }
data WrittenOff is Json { tank: TankView, loss: RecordedLoss? }

fn write_off(brewer: Brewer, edit tx: Tx, id: Id<Tanks>, new: WriteOff) -> Created<WrittenOff> {
  day = calendar.open_day(new.day)
  var tank = tanks.find(edit tx, id)
  batch_id = tank.required_batch()

  dumped = tank.beer.draw(new.liters)
  tanks.record(edit tx, brewer, tank, :write_off, dumped, day)
  loss = losses.record(edit tx, brewer, batch_id, :write_off, new.liters, new.liters, day)
  Created(WrittenOff { tank: tank.view(), loss })
}

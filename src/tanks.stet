// What each tank holds, and the log of how it came to.
import error
import json { Json }
import sql { Row }
import time { Date }
import server/db { Page, Tx }
import server/http { Created, SignedIn }
import server/row_ids { Id }
import server/verbs { Verbs }
import ./access { Batches, Tanks }
import ./inputs { Name, Paging }
import ./roles { Brewer }
import ./rules/beer { Beer }
import ./rules/days
import ./rules/units { Liters, Percent }
import ./tokens { Bearer }

pub fn add_routes(edit router: http.Router<Bearer>) {
  router.change("POST /tanks", add_tank)
  router.read("GET /tanks", list_tanks)
  router.query("GET /tanks/:id", show_tank)
  router.query("GET /tanks/:id/log", list_log)
}

// An empty tank keeps the id of its last batch.
pub data Tank { id: Id<Tanks>, name: Text, batch_id: Id<Batches>?, beer: Beer, changed_on: Date? }
pub Tank is Row

pub data TankView {
  id: Id<Tanks>,
  name: Text,
  batch_id: Id<Batches>?,
  liters: Liters,
  abv: Percent?,
}

pub TankView is Json

pub fn Tank.batch(self) -> Id<Batches>? {
  if @beer.liters == 0 { none } else { @batch_id }
}

pub fn Tank.required_batch(self) -> Id<Batches> {
  @batch() else fail error.conflict("The tank is empty.", code: "tank_empty")
}

pub fn Tank.view(self) -> TankView {
  TankView { id: @id, name: @name, batch_id: @batch(), liters: @beer.liters, abv: @beer.abv() }
}

pub fn find(edit tx: Tx, id: Id<Tanks>) -> Tank { error.found(tx.find<Tank>(access.tanks(), id)) }

pub type Work = brew | strength_test | write_off | transfer_out | transfer_in | packaging
pub Work is Json
pub Work is Row

// Saves the tank as the work left it, and logs the beer that was added, tested or taken.
pub fn record(edit tx: Tx, brewer: Brewer, tank: Tank, work: Work, handled: Beer, day: Date) {
  claim if succeeds and tank.changed_on is some(last) { day >= last }

  days.check_order(day, tank.changed_on)
  tx.must_change("""
    update {access.tanks_for(brewer)}
    set batch_id = {tank.batch_id}, liters = {tank.beer.liters}, alcohol = {tank.beer.alcohol},
      changed_on = {day}
    where id = {tank.id}
    """)
  tx.execute("""
    insert into {access.tank_log_for(brewer)} (tank_id, batch_id, work, liters, abv, day, recorded_by)
    values ({tank.id}, {tank.batch_id}, {work}, {handled.liters}, {handled.abv()}, {day}, {brewer.id})
    """)
}

data NewTank is Json { name: Name }

fn add_tank(brewer: Brewer, edit tx: Tx, new: NewTank) -> Created<TankView> {
  tank = tx.execute_one<Tank>("""
    insert into {access.tanks_for(brewer)} (name) values ({new.name})
    on conflict (name) do nothing returning *
    """)
    else fail error.conflict("Another tank has that name.", code: "name_taken")
  Created(tank.view())
}

fn list_tanks(_: SignedIn<Bearer>, paging: Paging) -> Page<TankView> {
  page = db.page<Tank>(access.tanks(), "id", paging.page())
  Page { items: page.items.map(tank => tank.view()), next: page.next }
}

fn show_tank(_: SignedIn<Bearer>, edit tx: Tx, id: Id<Tanks>) -> TankView {
  find(edit tx, id).view()
}

data Logged is Json, Row {
  id: Int,
  day: Date,
  work: Work,
  batch_id: Id<Batches>,
  liters: Liters,
  abv: Percent?,
  recorded_by: Int,
}

fn list_log(_: SignedIn<Bearer>, edit tx: Tx, id: Id<Tanks>, paging: Paging) -> Page<Logged> {
  tank = find(edit tx, id)
  tx.page<Logged>(access.tank_log().where("tank_id = {tank.id}"), "id", paging.page())
}

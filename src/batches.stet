// A batch is beer with one history. It's either a brew, which has a name, or a blend of two
// earlier batches.
import error
import json { Json }
import sql { Row }
import time { Date }
import server/db { Tx }
import server/http { SignedIn }
import server/row
import server/row_ids { Id }
import server/verbs { Verbs }
import ./access { Batches }
import ./roles { Brewer }
import ./rules/units { Liters }
import ./tokens { Bearer }

pub fn add_routes(edit router: http.Router<Bearer>) { router.query("GET /batches/:id", show_batch) }

pub fn add_brew(edit tx: Tx, brewer: Brewer, name: Str, day: Date) -> Id<Batches> {
  tx.execute_one<Id<Batches>>("""
    insert into {access.batches_for(brewer)} (name, day) values ({name}, {day})
    on conflict (name) do nothing returning id
    """)
    else fail error.conflict("Another batch has that name.", code: "name_taken")
}

pub data Part is Json, Row { batch_id: Id<Batches>, liters: Liters }

pub fn add_blend(edit tx: Tx, brewer: Brewer, parts: [Part], day: Date) -> Id<Batches> {
  id = row.required(
    tx.execute_one<Id<Batches>>(
      "insert into {access.batches_for(brewer)} (day) values ({day}) returning id"
    )
  )
  for part in parts {
    tx.execute("""
      insert into {access.blend_parts_for(brewer)} (blend_id, batch_id, liters)
      values ({id}, {part.batch_id}, {part.liters})
      """)
  }

  id
}

pub data Batch is Json, Row { id: Id<Batches>, name: Text?, day: Date }

// `brews` has each brew that the batch holds some of, however many blends ago it was added.
pub data Lineage is Json {
  id: Id<Batches>,
  name: Text?,
  day: Date,
  parts: List<Part>,
  brews: List<Batch>,
}

pub fn lineage(edit tx: Tx, id: Id<Batches>) -> Lineage {
  batch = error.found(tx.find<Batch>(access.batches(), id))
  parts =
    tx.all<Part>("select * from {access.blend_parts()} where blend_id = {id} order by batch_id")
  brews = tx.all<Batch>("""
    with recursive source (id) as (
      select {id}::bigint
      union
      select blend_part.batch_id from {access.blend_parts()} join source on blend_id = source.id)
    select batch.* from {access.batches()} join source using (id)
    where name is not null order by id
    """)
  Lineage { id, name: batch.name, day: batch.day, parts, brews }
}

fn show_batch(_: SignedIn<Bearer>, edit tx: Tx, id: Id<Batches>) -> Lineage { lineage(edit tx, id) }

// A batch is beer with one history.
import error
import time { Date }
import server/db { Tx }
import server/row_ids { Id }
import ./access { Batches, Brewer }

pub fn add_brew(edit tx: Tx, brewer: Brewer, name: Str, day: Date) -> Id<Batches> {
  tx.execute_one<Id<Batches>>("""
    insert into {access.batches_for(brewer)} (name, day) values ({name}, {day})
    on conflict (name) do nothing returning id
    """)
    else fail error.conflict("Another batch has that name.", code: "name_taken")
}

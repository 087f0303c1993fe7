// Follows a brewery's beer from tank to removal, and derives the duty owed. NOTES.md lists the
// rules that must always hold, and README.md says what keeps each of them. The decisions are pure
// functions in rules/, and the modules beside this one load rows, ask those and save the answers.

import cores
import error
import keys
import settings
import system
import tzdata
import zone { Zone }
import server/config
import server/db { Db }
import server/http
import ./accounts
import ./batches
import ./calendar
import ./cancellations
import ./cellar
import ./database
import ./duty_returns
import ./export_proofs
import ./keg_returns
import ./losses
import ./lots
import ./packaging
import ./policy
import ./rate_tables
import ./removals
import ./roles { Role }
import ./rules/days { is_filed }
import ./rules/duty { Removal }
import ./rules/rates
import ./rules/stock { Stock }
import ./shipments
import ./tanks
import ./tokens { Bearer }
import ./write_offs

// Whichever route makes a record, its day was found to be open in the same transaction.
claim before tanks.record(_, _, _, _, _, day) inside db.change {
  any calendar.open_day(_, _) returned open { open == day }
}

claim before losses.record(_, _, _, _, _, _, day, _) inside db.change {
  any calendar.open_day(_, _) returned open { open == day }
}

claim before packaging.add_lot(_, _, source, _, _, _) inside db.change {
  any calendar.open_day(_, _) returned open { open == source.day }
}

claim before Stock.write_off(_, _, day) inside db.change {
  any calendar.open_day(_, _) returned open { open == day }
}

claim before Stock.take_back(_, _, _, day) inside db.change {
  any calendar.open_day(_, _) returned open { open == day }
}

// A keg return is only undone if its day was found to be open in the same transaction.
claim before Stock.undo_return(_, _, _, _, filed_through) inside db.change {
  any calendar.filed_through(_) returned filed { filed == filed_through }
}

// It also has to be from the latest removal of its keg's latest lot.
claim before Stock.undo_return(_, removal, id, last_use, _) inside db.change {
  if last_use is :trip(last_id, _) and last_id == id {
    any removals.find(_, _) returned stored {
      stored.removal == removal
        and (any lots.latest_in_keg(_, _) returned lot { lot?.id == stored.lot_id })
        and any removals.latest_of(_, lot_id) returned latest {
          lot_id == stored.lot_id and latest?.id == stored.id
        }
    }
  }
}

// A loss is only deleted once its lot has taken the beer back, and only if its day was found to be
// open in the same transaction.
claim before losses.delete(_, _, id) inside db.change {
  any losses.find_undoable(_, asked) returned found {
    asked == id
      and any Stock.undo_write_off(_, undone, _, _) returned _ { undone == found.write_off }
  }
}

claim before Stock.undo_write_off(_, _, _, filed_through) inside db.change {
  any calendar.filed_through(_) returned filed { filed == filed_through }
}

// Whether a write is a correction goes by the last filed day that was read in its own transaction.
claim before days.grounds_for(_, filed_through, _) inside db.change {
  any calendar.filed_through(_) returned filed { filed == filed_through }
}

// Beer never leaves in the future. It leaves on a filed day only as a correction that has a reason,
// and that follows the latest return.
claim before Stock.ship(_, _, _, terms) inside db.change {
  (any calendar.today() returned today { terms.day <= today })
    and any days.grounds_for(day, _, _) returned _ { day == terms.day }
}

claim before removals.add(_, _, _, _, new, correction) inside db.change {
  (any calendar.today() returned today { new.shipped_on <= today })
    and any calendar.filed_through(_) returned filed {
      correction?.follows == if is_filed(new.shipped_on, filed) { filed } else { none }
    }
}

// Proof may have arrived in a filed period, but not in the future.
claim before Removal.accept_proof(_, day) inside db.change {
  any calendar.today() returned today { day <= today }
}

// `record` refuses a day before the tank's last work, and is told of that work as it was stored.
claim before tanks.record(_, _, tank, _, _, _) inside db.change {
  any tanks.find(_, _) returned found {
    found.id == tank.id and found.changed_on == tank.changed_on
  }
}

// A keg is only filled if its last lot is back and empty by that day.
claim before packaging.add_lot(_, _, source, _, keg, _) inside db.change {
  if keg is some(name) {
    any lots.latest_in_keg(_, asked) returned found {
      asked == name and if found is some(lot) { lot.stock.value.is_free_on(source.day) }
    }
  }
}

// A new removal has the rate for its strength, in the table that was looked up for the day it left.
claim before removals.add(_, _, _, _, new, _) inside db.change {
  any rate_tables.in_force(_, day) returned bands {
    day == new.shipped_on and rates.is_rate_for(bands, new.abv, new.rate)
  }
}

fn add_routes(edit router: http.Router<Bearer>) {
  accounts.add_routes(edit router)
  tanks.add_routes(edit router)
  cellar.add_routes(edit router)
  losses.add_routes(edit router)
  policy.add_routes(edit router)
  batches.add_routes(edit router)
  packaging.add_routes(edit router)
  lots.add_routes(edit router)
  write_offs.add_routes(edit router)
  rate_tables.add_routes(edit router)
  shipments.add_routes(edit router)
  export_proofs.add_routes(edit router)
  cancellations.add_routes(edit router)
  removals.add_routes(edit router)
  keg_returns.add_routes(edit router)
  duty_returns.add_routes(edit router)
  router.health("/healthz", () => true)
}

// Bad input is refused before it reaches a check in the database, so only a bug can break one.
fn show_error(request: http.Request, e: error.Error) -> http.Response {
  http.json_errors(request, if e.cause is :constraint(_) { error.new(500) } else { e })
}

// HOSTS lists the names that the server answers to, and DATABASE_URL names the database.
pub fn main() {
  system.private_file_modes()  // so that this machine's other users can't read what it saves
  host = settings.host("HOST") else "127.0.0.1"
  port = settings.port("PORT") else 8080
  admin_token = Keys.get("ADMIN_TOKEN") else fail config.invalid("ADMIN_TOKEN", "it isn't set")
  if not keys.has_min_size(admin_token, 16) {
    fail config.invalid("ADMIN_TOKEN", "it's under 16 bytes, so it could be guessed")
  }

  time_zone =
    settings.parsed("TIME_ZONE", tzdata.load, "a name such as Europe/London") else Zone.new_utc()
  given_zone = settings.give(time_zone)
  http_config = http.Config { max_body: 256 << 10, staff_role: Int(Role.admin) }

  // Check the settings first, since a migration can't be undone.
  http_config.validate(host)

  // Transactions behave as if they ran one at a time, across all copies of the server. So what a
  // handler has checked is still true when it commits.
  var opened = db.open_from_settings(db.all_serializable())

  // A write that keeps losing to others runs alone while they wait, if it takes less than this. The
  // usual 2 s is too short to reprice a period. A write only waits for half of its 30 s.
  opened.max_write_pause = 15s
  opened.migrate<database.Migrations>()

  cores.each(config.core_count(port), _ => {
    with Db = opened, settings.Given = given_zone {
      http.serve(
        host,
        port,
        http_config,
        request => tokens.sign_in(request, admin_token),
        show_error,
        add_routes,
      )
    }
  })
}

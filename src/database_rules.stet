// The rules that the database enforces today, beside the constraints in its tables' definitions.
//
// Each is a step that database.stet has run, so never edit one. To change a rule, add one here
// under a new name. Move the old one's text to its place in database.stet, and drop it there.
import server/db_rules

// ## Beer

// All that was brewed or blended is in a tank, in a later blend, in a lot, or recorded as lost.
// `lot_adds_up_as_corrected` follows a lot's beer from there.
pub const batch_adds_up = db_rules.always(
  "batch_adds_up",
  "batch",
  """
    (select coalesce(sum(liters), 0) from tank_log where batch_id = batch.id and work = 'brew')
      + (select coalesce(sum(liters), 0) from blend_part where blend_id = batch.id)
    = (select coalesce(sum(liters), 0) from tank where batch_id = batch.id)
      + (select coalesce(sum(liters), 0) from blend_part where batch_id = batch.id)
      + (select coalesce(sum(filled - written_off), 0) from lot where batch_id = batch.id)
      + (select coalesce(sum(lost), 0) from loss where batch_id = batch.id)
    """,
)

// All that a lot was filled with is in stock, written off or out.
pub const lot_adds_up_as_corrected = db_rules.always(
  "lot_adds_up_as_corrected",
  "lot",
  """
    filled = on_site + written_off + (
      select coalesce(sum(liters - returned), 0) from removal
      where lot_id = lot.id and not is_canceled)
    """,
)

// ## Removals

// A return takes each entry's strength from its removal.
pub const what_left_is_not_changed = db_rules.on_update(
  "what_left_is_not_changed",
  "removal",
  """
    (new.shipment_id, new.lot_id, new.liters, new.abv, new.shipped_on, new.proof_due)
      is not distinct from
      (old.shipment_id, old.lot_id, old.liters, old.abv, old.shipped_on, old.proof_due)
    """,
)

// Every table starts at 0, so the latest band that the beer reaches is in the table in force. Only
// a canceled removal may be on a day with no table. Without the `+ 0`, a new table's removals are
// checked once for each of its bands.
pub const removal_has_its_days_rate_or_is_canceled = db_rules.always(
  "removal_has_its_days_rate_or_is_canceled",
  "removal",
  """
    coalesce((price, per) = (
      select price, per from rate_band
      where starts_on <= removal.shipped_on and from_abv <= removal.abv + 0
      order by starts_on desc, from_abv desc limit 1), is_canceled)
    """,
)

// With its corrections counted, a removal is taxed on just the liters that stayed out.
pub const only_beer_that_stays_out_owes_duty = db_rules.always(
  "only_beer_that_stays_out_owes_duty",
  "removal",
  """
    (select coalesce(sum(case when kind = 'credit' then -liters else liters end), 0)
      from duty_entry where removal_id = removal.id)
    + (select coalesce(sum(case when kind = 'credit' then -liters else liters end), 0)
      from correction_entry where removal_id = removal.id)
    = case when proved_on is null and not is_canceled then liters - returned else 0 end
    """,
)

// Whatever was charged or credited at a rate that the removal no longer has is taken off again,
// to the cent. At its own rate, it's charged for its beer at most once.
pub const credit_is_within_its_corrected_charge = db_rules.always(
  "credit_is_within_its_corrected_charge",
  "removal",
  """
    not exists (
      select 1 from (
        select entry.price, entry.per,
          coalesce(sum(entry.liters) filter (where entry.kind <> 'credit'), 0) as charged_liters,
          coalesce(sum(entry.liters) filter (where entry.kind = 'credit'), 0) as credited_liters,
          coalesce(sum(entry.amount) filter (where entry.kind <> 'credit'), 0) as charged,
          coalesce(sum(entry.amount) filter (where entry.kind = 'credit'), 0) as credited,
          max(entry.day) filter (where entry.kind <> 'credit') as charged_on,
          min(entry.day) filter (where entry.kind = 'credit') as credited_on
        from (
          select kind, day, liters, price, per, amount from duty_entry
          where removal_id = removal.id
          union all
          select kind, day, liters, price, per, amount from correction_entry
          where removal_id = removal.id) entry
        group by entry.price, entry.per) net
      where net.credited not between 0 and net.charged
        or net.credited_liters not between 0 and net.charged_liters
        or net.credited_on < net.charged_on
        or net.charged_liters = 0 and net.charged <> 0
        or net.charged_liters > case
          when (net.price, net.per) = (removal.price, removal.per) then removal.liters else 0 end)
    """,
)

// ## Filed periods

const new_is_unfiled: Literal = "new.day > all (select last_day from duty_return)"
const old_is_unfiled: Literal = "old.day > all (select last_day from duty_return)"
const both_are_unfiled: Literal = "least(old.day, new.day) > all (select last_day from duty_return)"

pub const filed_entry_not_added =
  db_rules.on_insert("filed_entry_not_added", "duty_entry", new_is_unfiled)

pub const filed_entry_not_changed =
  db_rules.on_update("filed_entry_not_changed", "duty_entry", both_are_unfiled)

pub const filed_entry_not_deleted =
  db_rules.on_delete("filed_entry_not_deleted", "duty_entry", old_is_unfiled)

pub const filed_loss_not_added = db_rules.on_insert("filed_loss_not_added", "loss", new_is_unfiled)

pub const filed_loss_not_changed =
  db_rules.on_update("filed_loss_not_changed", "loss", both_are_unfiled)

pub const filed_loss_not_deleted =
  db_rules.on_delete("filed_loss_not_deleted", "loss", old_is_unfiled)

pub const filing_is_final = db_rules.on_update("filing_is_final", "duty_return", "false")

pub const filing_not_deleted = db_rules.on_delete("filing_not_deleted", "duty_return", "false")

// ## Corrections

pub const correction_is_for_the_next_return = db_rules.on_insert(
  "correction_is_for_the_next_return",
  "correction",
  "new.follows >= all (select last_day from duty_return)",
)

pub const correction_not_changed =
  db_rules.on_update("correction_not_changed", "correction", "false")

pub const correction_not_deleted =
  db_rules.on_delete("correction_not_deleted", "correction", "false")

pub const correction_entry_is_for_the_next_return = db_rules.on_insert(
  "correction_entry_is_for_the_next_return",
  "correction_entry",
  """
    exists (
      select 1 from correction
      where id = new.correction_id and new.day <= follows
        and follows >= all (select last_day from duty_return))
    """,
)

pub const correction_entry_not_changed =
  db_rules.on_update("correction_entry_not_changed", "correction_entry", "false")

pub const correction_entry_not_deleted =
  db_rules.on_delete("correction_entry_not_deleted", "correction_entry", "false")

// This also stops an older build that's still serving from filing over a correction.
pub const filing_lists_its_corrections = db_rules.on_insert(
  "filing_lists_its_corrections",
  "duty_return",
  """
    array(select id from correction where follows = new.first_day - 1 order by id)
    = array(
      select (listed ->> 'id')::bigint
      from json_array_elements(new.statement -> 'corrections') listed)
    """,
)

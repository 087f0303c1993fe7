// The migrations that make the tables. The rules that are in force are in database_rules.stet. Any
// that's written out here is dropped by a later step.
import sql
import server/db
import server/db_rules
import server/idempotency_sql
import ./database_rules as rules

pub type Migrations {}

// At startup the server runs any of these that it hasn't run before. To change a table, add a group
// of steps at the end, and never edit a step that has run. The tests of older books stop between
// two groups.
pub Migrations is db.Schema {
  steps = first_tables + finer_alcohol + statements_and_references + corrections + undoing
}

// Two shipments are on one delivery note if this is the same for both. It trims spaces, no-break
// spaces, tabs and line ends. `lower` would change more letters than A to Z.
pub const reference_key: Sql = """
  translate(btrim(reference, ' ' || chr(160) || chr(9) || chr(10) || chr(13)),
    'ABCDEFGHIJKLMNOPQRSTUVWXYZ', 'abcdefghijklmnopqrstuvwxyz')
  """

// The cellar, removals, duty and returns.
pub const first_tables: List<db.Step> = [
  db.app_id("269e5fbba10a17ad"),
  idempotency_sql.create_table,
  db.step(
    "create_account",
    """
      create table account (
        id bigserial primary key,
        name text not null,
        role text not null,
        token_hash bytea unique);
      insert into account (name, role) values ('admin', 'admin')
      """,
  ),
  db.step(
    "create_cellar",
    """
      create table batch (id bigserial primary key, name text unique, day date not null);
      create table tank (
        id bigserial primary key,
        name text not null unique,
        batch_id bigint references batch,
        liters numeric(10, 3) not null default 0 check (liters >= 0),
        alcohol bigint,
        changed_on date,
        constraint beer_has_batch check (liters = 0 or batch_id is not null));
      create table tank_log (
        id bigserial primary key,
        tank_id bigint not null references tank,
        batch_id bigint not null references batch,
        work text not null,
        liters numeric(10, 3) not null,
        abv numeric(5, 2),
        day date not null,
        recorded_by bigint not null references account,
        recorded_at timestamptz not null default now());
      create index tank_log_by_tank on tank_log (tank_id, id)
      """,
  ),
  db.step(
    "create_loss",
    """
      create table policy (
        is_only_row boolean primary key default true check (is_only_row),
        transfer_allowance numeric(5, 2) not null default 2,
        packaging_allowance numeric(5, 2) not null default 3);
      insert into policy default values;
      create table loss (
        id bigserial primary key,
        day date not null,
        batch_id bigint not null references batch,
        stage text not null,
        handled numeric(10, 3) not null,
        lost numeric(10, 3) not null check (lost > 0 and lost <= handled),
        allowance numeric(5, 2) not null,
        is_excessive boolean not null check (is_excessive = (lost * 100 > handled * allowance)),
        explanation text,
        explained_by bigint references account,
        recorded_by bigint not null references account,
        recorded_at timestamptz not null default now());
      create index excessive_loss_by_day on loss (day, id) where is_excessive
      """,
  ),
  db.step(
    "create_blend_part",
    """
      create table blend_part (
        blend_id bigint not null references batch,
        batch_id bigint not null references batch check (batch_id < blend_id),
        liters numeric(10, 3) not null check (liters > 0),
        primary key (blend_id, batch_id))
      """,
  ),
  db.step(
    "create_lot",
    """
      create table lot (
        id bigserial primary key,
        batch_id bigint not null references batch,
        abv numeric(5, 2) not null,
        keg text,
        case_liters numeric(10, 3),
        filled numeric(10, 3) not null,
        on_site numeric(10, 3) not null check (on_site >= 0),
        written_off numeric(10, 3) not null default 0 check (written_off >= 0),
        is_out boolean not null default false,
        since date not null,
        constraint keg_or_cases check ((keg is null) <> (case_liters is null)));
      create index lot_by_keg on lot (keg, id);
      create index lot_by_batch on lot (batch_id, id);
      create unique index keg_holds_one_lot on lot (keg) where on_site > 0 or is_out
      """,
  ),
  db.step(
    "create_rate_band",
    """
      create table rate_band (
        starts_on date not null,
        from_abv numeric(5, 2) not null,
        price numeric(12, 6) not null,
        per text not null,
        primary key (starts_on, from_abv))
      """,
  ),
  db.step(
    "create_removal",
    """
      create table shipment (
        id bigserial primary key,
        reference text not null unique,
        customer text not null,
        day date not null,
        recorded_by bigint not null references account,
        recorded_at timestamptz not null default now());
      create table removal (
        id bigserial primary key,
        shipment_id bigint not null references shipment,
        lot_id bigint not null references lot,
        liters numeric(10, 3) not null check (liters > 0),
        abv numeric(5, 2) not null,
        price numeric(12, 6) not null,
        per text not null,
        shipped_on date not null,
        proof_due date,
        proved_on date check (proved_on <= proof_due),
        returned_on date,
        returned numeric(10, 3) not null default 0 check (returned between 0 and liters));
      create index removal_by_shipment on removal (shipment_id, id);
      create index removal_by_lot on removal (lot_id, id);
      create index removal_by_day on removal (shipped_on);
      create table duty_entry (
        removal_id bigint not null references removal,
        kind text not null,
        day date not null,
        liters numeric(10, 3) not null check (liters > 0),
        price numeric(12, 6) not null,
        per text not null,
        amount numeric(14, 2) not null check (amount >= 0),
        primary key (removal_id, kind));
      create unique index charged_once on duty_entry (removal_id) where kind <> 'credit';
      create index duty_entry_by_day on duty_entry (day, removal_id, kind)
      """,
  ),
  db_rules.always(
    "lot_adds_up",
    "lot",
    """
      filled = on_site + written_off
        + (select coalesce(sum(liters - returned), 0) from removal where lot_id = lot.id)
      """,
  ),
  db_rules.always(
    "only_beer_that_stays_out_is_taxed",
    "removal",
    """
      (select coalesce(sum(case when kind = 'credit' then -liters else liters end), 0)
        from duty_entry where removal_id = removal.id)
      = case when proved_on is null then liters - returned else 0 end
      """,
  ),
  db.step(
    "add_export_proof",
    """
      alter table policy add proof_days integer not null default 90;
      alter table shipment add proof text, add proof_recorded_by bigint references account,
        add proof_recorded_at timestamptz
      """,
  ),
  db.step(
    "add_keg_return",
    """
      alter table removal add return_recorded_by bigint references account,
        add return_recorded_at timestamptz
      """,
  ),
  db_rules.always(
    "credit_is_within_its_charge",
    "duty_entry",
    """
      kind <> 'credit' or exists (
        select 1 from duty_entry charge
        where charge.removal_id = duty_entry.removal_id and charge.kind <> 'credit'
          and charge.price = duty_entry.price and charge.per = duty_entry.per
          and charge.amount >= duty_entry.amount and charge.day <= duty_entry.day)
      """,
  ),
  // Each period starts the day after another ends, except for the first.
  db.step(
    "create_duty_return",
    """
      create table duty_return (
        id bigserial primary key,
        first_day date unique,
        last_day date not null unique check (last_day >= first_day),
        follows date generated always as (first_day - 1) stored references duty_return (last_day),
        filed_by bigint not null references account,
        filed_at timestamptz not null default now());
      create unique index one_first_period on duty_return ((true)) where first_day is null
      """,
  ),
  rules.filed_entry_not_added,
  rules.filed_entry_not_changed,
  rules.filed_entry_not_deleted,
  rules.filed_loss_not_added,
  rules.filed_loss_not_changed,
  rules.filed_loss_not_deleted,
  db.step(
    "add_cancellation",
    """
      alter table shipment add canceled_by bigint references account, add canceled_at timestamptz,
        drop constraint shipment_reference_key;
      create unique index shipment_reference_key on shipment (reference) where canceled_by is null;
      create index shipment_by_reference on shipment (reference, id)
      """,
  ),
  db_rules.on_update("filing_not_changed", "duty_return", "false"),
  rules.filing_not_deleted,

  db_rules.always(
    "removal_has_its_days_rate",
    "removal",
    """
      (price, per) = (
        select price, per from rate_band
        where starts_on <= removal.shipped_on and from_abv <= removal.abv + 0
        order by starts_on desc, from_abv desc limit 1)
      """,
  ),
  db.step(
    "index_beer_by_batch",
    """
      create index brew_by_batch on tank_log (batch_id) where work = 'brew';
      create index tank_by_batch on tank (batch_id);
      create index loss_by_batch on loss (batch_id);
      create index blend_part_by_batch on blend_part (batch_id)
      """,
  ),
  rules.batch_adds_up,
  db.step(
    "check_write_offs",
    """
      alter table loss add constraint write_off_has_no_allowance
        check (stage <> 'write_off' or allowance = 0)
      """,
  ),
  rules.what_left_is_not_changed,
]

// A tank's alcohol gains a decimal place.
pub const finer_alcohol: List<db.Step> = [
  // This doesn't alter the column's type, since that can't be done while another build is
  // serving.
  db.step(
    "give_alcohol_a_decimal_place",
    """
      alter table tank rename alcohol to whole_alcohol;
      alter table tank add alcohol numeric(15, 1);
      update tank set alcohol = whole_alcohol;
      alter table tank drop whole_alcohol
      """,
  ),
]

// A filed return keeps its statement, and a reference is compared by `reference_key`.
pub const statements_and_references: List<db.Step> = [
  // Gives each return that's already filed the statement that it was shown with until now. The
  // rule that freezes a filing is lifted for that one step. `json` keeps its text exactly, and
  // json_strip_nulls takes out the spaces. An older build would work the returns out again.
  db_rules.drop("filing_not_changed"),
  db.step(
    "keep_statements",
    """
      alter table duty_return add statement json;
      update duty_return filed set statement = (
        with line as (
          select kind, entry.price, entry.per, sum(entry.liters) as liters,
            sum(entry.liters * abv * 0.01) as liters_of_alcohol, sum(amount) as amount
          from duty_entry entry join removal on removal.id = removal_id
          where day between coalesce(filed.first_day, '-infinity') and filed.last_day
          group by 1, 2, 3
        ), total as (
          select coalesce(sum(amount) filter (where kind <> 'credit'), 0.00) as charged,
            coalesce(sum(amount) filter (where kind = 'credit'), 0.00) as credited
          from line
        ), listed as (
          select id, day, batch_id, stage, handled, lost, allowance, is_excessive, explanation
          from loss
          where is_excessive
            and day between coalesce(filed.first_day, '-infinity') and filed.last_day
        )
        select json_strip_nulls(json_build_object(
          'charged', charged, 'credited', credited, 'due', charged - credited,
          'lines', array(
            select json_build_object(
              'kind', kind, 'rate', json_build_object('price', price, 'per', per),
              'liters', liters, 'liters_of_alcohol', liters_of_alcohol, 'amount', amount)
            from line order by kind = 'credit', kind, price, per),
          'excessive_losses', array(select to_json(listed) from listed order by day, id)))
        from total);
      alter table duty_return alter statement set not null
      """,
  ).block_rollback(),
  rules.filing_is_final,
  db.step(
    "index_allowed_loss_by_day",
    "create index allowed_loss_by_day on loss (day) where not is_excessive",
  ),

  // Older books can have several shipments standing on one key. All but the first are marked as
  // repeats, which the unique index leaves out. No new shipment is one.
  db.step(
    "index_reference_keys",
    """
      alter table shipment add is_repeat boolean not null default false;
      update shipment set is_repeat = true where id in (
        select unnest((array_agg(id order by id))[2:]) from shipment
        where canceled_by is null group by {reference_key});
      create unique index one_shipment_for_each_key on shipment ({reference_key})
        where canceled_by is null and not is_repeat;
      create index repeat_by_key on shipment ({reference_key}) where is_repeat;
      create index shipment_by_key on shipment ({reference_key}, id);
      drop index shipment_by_reference
      """,
  ),
]

// A filed period can be put right.
pub const corrections: List<db.Step> = [
  // A correction `follows` the last day that was filed when it was made, and belongs to the
  // return that starts the day after. Its entries say what it changed on filed days, so
  // duty_entry keeps those days as they were filed. An older build would leave corrections off
  // its returns.
  db.step(
    "create_correction",
    """
      create table correction (
        id bigserial primary key,
        follows date not null references duty_return (last_day),
        reason text not null,
        kind text not null,
        shipment_id bigint references shipment,
        starts_on date,
        recorded_by bigint not null references account,
        recorded_at timestamptz not null default now(),
        constraint shipment_or_table check ((shipment_id is null) <> (starts_on is null)));
      create index correction_by_return on correction (follows, id);
      create table correction_entry (
        correction_id bigint not null references correction,
        removal_id bigint not null references removal,
        kind text not null,
        day date not null,
        liters numeric(10, 3) not null check (liters <> 0),
        price numeric(12, 6) not null,
        per text not null,
        amount numeric(14, 2) not null check (amount * liters >= 0),
        primary key (correction_id, day, removal_id, kind, liters));
      create index correction_entry_by_removal on correction_entry (removal_id)
      """,
  ).block_rollback(),
  db.step(
    "add_canceled_removal",
    "alter table removal add is_canceled boolean not null default false",
  ),
  rules.correction_is_for_the_next_return,
  rules.correction_not_changed,
  rules.correction_not_deleted,
  rules.correction_entry_is_for_the_next_return,
  rules.correction_entry_not_changed,
  rules.correction_entry_not_deleted,
  rules.filing_lists_its_corrections,

  // These three take the place of rules that knew nothing of corrections.
  rules.lot_adds_up_as_corrected,
  rules.only_beer_that_stays_out_owes_duty,
  rules.credit_is_within_its_corrected_charge,
  db_rules.drop("lot_adds_up"),
  db_rules.drop("only_beer_that_stays_out_is_taxed"),
  db_rules.drop("credit_is_within_its_charge"),
]

// Keg returns and write-offs can be undone, and a filed table can be deleted.
pub const undoing: List<db.Step> = [
  db.step("add_since_before_keg_return", "alter table removal add since_before date"),
  db.step(
    "add_lot_to_write_off",
    """
      alter table loss add lot_id bigint references lot, add since_before date,
        add written_off_before numeric(10, 3),
        add constraint lot_loss_is_undoable check (lot_id is null
          or stage = 'write_off' and since_before is not null and written_off_before is not null)
      """,
  ),
  rules.removal_has_its_days_rate_or_is_canceled,
  db_rules.drop("removal_has_its_days_rate"),
]

// The tables. `stet test` checks every statement in the program against them.
import server/db
import server/db_rules
import server/idempotency_sql
import server/jobs_sql

pub type Migrations {}

// At startup the server runs any of these that it hasn't run before. To change a table, add a step
// at the end, and never edit one that has run. For a rule that spans rows, such as a total, add a
// step from server/db_rules (`stet doc SQL-RULES.checked`).
//
// Every rule here is in force today, except those marked "Dropped". If you drop another, mark it
// where it was added, and say what has taken its place.
pub Migrations is db.Schema {
  steps = [
    // Another app has another id, so neither starts on the other's database. Only change it if you
    // copy this project to begin a new app.
    db.app_id("8e0692c1dff956fd"),
    idempotency_sql.create_table,
    jobs_sql.create_calls_table,
    db.step(
      "create_account",
      """
        create table account (
          id bigserial primary key,
          name text not null,
          role text not null,
          token_hash bytea unique);
        insert into account (name, role) values ('admin', 'admin')
        """,
    ),
    db.step(
      "create_scene",
      """
        create table scene (
          id bigserial primary key,
          name text not null unique,
          taken_on date not null,
          unique (id, taken_on));
        create table picture (
          scene_id bigint not null,
          tile text not null,
          taken_on date not null,
          cloud int not null check (cloud between 0 and 100),
          sharpness int not null check (sharpness between 0 and 100),
          primary key (scene_id, tile),
          foreign key (scene_id, taken_on) references scene (id, taken_on));
        create index picture_by_tile on picture (tile, taken_on)
        """,
    ),
    db.step(
      "create_tariff",
      """
        create table tariff (
          is_only_row boolean primary key default true check (is_only_row),
          tile_cents bigint not null)
        """,
    ),
    db.step(
      "create_order",
      """
        create table customer_order (
          id bigserial primary key,
          customer_id bigint not null references account,
          reference text not null,
          placed_at timestamptz not null,
          unique (customer_id, id),
          unique (customer_id, reference));
        create index order_by_time on customer_order (customer_id, placed_at);
        create table line (
          id bigserial primary key,
          customer_id bigint not null,
          order_id bigint not null,
          tile_cents bigint not null check (tile_cents >= 0),
          first_day date not null,
          last_day date not null check (last_day >= first_day),
          max_cloud int not null,
          min_sharpness int not null,
          unique (customer_id, id),
          foreign key (customer_id, order_id) references customer_order (customer_id, id));
        create index line_by_order on line (order_id);
        create table slot (
          line_id bigint not null references line,
          tile text not null,
          state text not null default 'wanted',
          scene_id bigint,
          taken_on date,
          primary key (line_id, tile),
          foreign key (scene_id, taken_on) references scene (id, taken_on) match full,
          check ((state = 'delivered') = (scene_id is not null)))
        """,
    ),
    db.step(
      "create_note",
      """
        create table run (
          id bigserial primary key,
          started_at timestamptz not null,
          finished_at timestamptz,
          failed_lines bigint[] not null default array[]::bigint[]);
        create table note (
          id bigserial primary key,
          customer_id bigint not null,
          line_id bigint not null,
          run_id bigint not null references run,
          issued_at timestamptz not null,
          cents bigint not null,
          unique (line_id, id),
          foreign key (customer_id, line_id) references line (customer_id, id));
        create index note_by_customer on note (customer_id, id);
        create index note_by_run on note (run_id, id);
        create table delivery (
          note_id bigint not null,
          line_id bigint not null,
          tile text not null,
          scene_id bigint not null,
          taken_on date not null,
          cloud int not null,
          sharpness int not null,
          kind text not null,
          cents bigint not null,
          primary key (note_id, tile),
          foreign key (line_id, note_id) references note (line_id, id),
          foreign key (line_id, tile) references slot,
          foreign key (scene_id, tile) references picture,
          constraint only_first_is_billed check (kind = 'first' or cents = 0));
        create unique index billed_once on delivery (line_id, tile) where kind = 'first'
        """,
    ),

    // Dropped. `delivery_is_of_a_sound_picture` and `line_keeps_limits` have taken its place.
    db_rules.on_insert(
      "delivery_meets_limits",
      "delivery",
      """
        exists (
          select 1 from line, picture
          where line.id = new.line_id and picture.scene_id = new.scene_id and picture.tile = new.tile
            and picture.taken_on between line.first_day and line.last_day
            and picture.cloud <= line.max_cloud and picture.sharpness >= line.min_sharpness)
        """,
    ),

    // Dropped. `note_always_adds_up` has taken its place.
    db_rules.on_insert(
      "note_adds_up",
      "note",
      "new.cents = (select sum(cents) from delivery where note_id = new.id)",
    ),

    db.step(
      "add_spread",
      """
        alter table line add max_spread_days int check (max_spread_days >= 0);
        alter table slot
          add is_open boolean not null generated always as (state in ('wanted', 'reopened')) stored;
        create index open_slot on slot (line_id, tile) where is_open
        """,
    ),

    // Dropped. `line_keeps_spread_and_dates` has taken its place.
    db_rules.always(
      "line_keeps_spread",
      "line",
      """
        max_spread_days is null or max_spread_days >=
          (select coalesce(max(taken_on) - min(taken_on), 0) from slot where line_id = line.id)
        """,
    ),

    db.step(
      "add_exclusive_sales",
      """
        alter table tariff add exclusive_day_cents bigint not null default 0;
        alter table line add exclusive_days int not null default 0 check (exclusive_days >= 0);
        alter table note add exclusive_until timestamptz;
        create table sale (
          scene_id bigint not null references scene,
          note_id bigint not null references note,
          primary key (scene_id, note_id));
        insert into sale select distinct scene_id, note_id from delivery;
        alter table delivery add foreign key (scene_id, note_id) references sale
        """,
    ),

    // A scene isn't sold during another customer's exclusive period, and isn't sold exclusively
    // once another customer has had it.
    db_rules.on_insert(
      "sale_respects_exclusives",
      "sale",
      """
        not exists (
          select 1 from note ours, sale earlier, note theirs
          where ours.id = new.note_id and earlier.scene_id = new.scene_id
            and theirs.id = earlier.note_id and theirs.customer_id <> ours.customer_id
            and (theirs.exclusive_until > ours.issued_at or ours.exclusive_until is not null))
        """,
    ),
    db.step(
      "create_complaint",
      """
        create table complaint (
          id bigserial primary key,
          customer_id bigint not null,
          line_id bigint not null,
          scene_id bigint not null references scene,
          tiles text[] not null,
          reason text not null,
          status text not null default 'pending',
          foreign key (customer_id, line_id) references line (customer_id, id));
        create index complaint_by_customer on complaint (customer_id, id);
        create index complaint_by_line on complaint (line_id);
        create index complaint_by_status on complaint (status, id);
        alter table picture add is_withdrawn boolean not null default false
        """,
    ),

    // `sale_respects_exclusives` reads a note's period, so that has to be what its line paid for.
    db_rules.always(
      "note_has_its_lines_period",
      "note",
      """
        exclusive_until is not distinct from (
          select note.issued_at + nullif(line.exclusive_days, 0) * interval '24 hours'
          from line where line.id = note.line_id)
        """,
    ),
    db_rules.on_update("note_is_final", "note", "false"),
    db.step(
      "index_delivery_by_slot",
      "create index concurrently if not exists delivery_by_slot on delivery (line_id, tile, note_id)",
    ),

    // Dropped. `line_is_accounted_for` has taken its place.
    db_rules.always(
      "line_holds_what_was_sent",
      "line",
      """
        not exists (
          select slot.tile, slot.state, last.scene_id
          from slot left join lateral (
            select scene_id from delivery
            where delivery.line_id = line.id and delivery.tile = slot.tile
            order by note_id desc limit 1) last on true
          where slot.line_id = line.id
            and (slot.state = 'reopened' or slot.scene_id is distinct from last.scene_id)
          except
          select unnest(tiles), 'reopened', scene_id from complaint
          where complaint.line_id = line.id and status = 'upheld')
        and not exists (
          select tile, scene_id from slot where slot.line_id = line.id
          intersect
          select unnest(tiles), scene_id from complaint
          where complaint.line_id = line.id and status = 'upheld')
        """,
    ),

    db_rules.on_update("delivery_is_final", "delivery", "false"),
    db_rules.on_delete("delivery_is_kept", "delivery", "false"),
    db_rules.on_update(
      "canceled_tile_stays_canceled",
      "slot",
      "old.state <> 'canceled' or new.state = 'canceled'",
    ),
    db_rules.on_delete("slot_is_kept", "slot", "false"),

    // A tile's earliest delivery is its `first`, and costs the line's price.
    db_rules.always(
      "line_is_billed_at_its_price",
      "line",
      """
        not exists (
          select 1 from delivery where line_id = line.id
          group by tile
          having (array_agg(kind order by note_id))[1] <> 'first' or sum(cents) <> line.tile_cents)
        """,
    ),

    // A note costs what its deliveries do, even if one is added to it later.
    db_rules.always(
      "note_always_adds_up",
      "note",
      "cents = (select sum(cents) from delivery where note_id = note.id)",
    ),
    db_rules.drop("note_adds_up"),

    // A new delivery describes its picture as it is then, and that picture isn't withdrawn. This
    // reads one scene's rows and the next rule one line's. A single rule over both would have
    // orders and new scenes take turns with a run.
    db_rules.on_insert(
      "delivery_is_of_a_sound_picture",
      "delivery",
      """
        not exists (
          select 1 from delivery sent
          where sent.note_id = new.note_id and sent.scene_id = new.scene_id and (
            select not is_withdrawn
              and (taken_on, cloud, sharpness) = (sent.taken_on, sent.cloud, sent.sharpness)
            from picture where picture.scene_id = new.scene_id and picture.tile = sent.tile
          ) is not true)
        """,
    ),

    // Each delivery, as its note describes it, is within its line's dates, cloud and sharpness.
    db_rules.always(
      "line_keeps_limits",
      "line",
      """
        not exists (
          select 1 from delivery where line_id = line.id and not (
            taken_on between line.first_day and line.last_day
            and cloud <= line.max_cloud and sharpness >= line.min_sharpness))
        """,
    ),
    db_rules.drop("delivery_meets_limits"),
    db.step(
      "index_complaint_by_scene",
      "create index concurrently if not exists complaint_by_scene on complaint (scene_id)",
    ),

    // The pictures of an upheld complaint are withdrawn.
    db_rules.always(
      "upheld_complaint_withdraws",
      "complaint",
      """
        status <> 'upheld' or not exists (
          select 1 from picture
          where scene_id = complaint.scene_id and tile = any(complaint.tiles) and not is_withdrawn)
        """,
    ),
    db_rules.on_update("decision_is_final", "complaint", "old.status = 'pending'"),
    db_rules.on_delete("complaint_is_kept", "complaint", "false"),

    // Exclusive periods and bills go by this time. The slack is for older builds, which read their
    // own clocks.
    db_rules.on_insert(
      "note_is_issued_now",
      "note",
      "new.issued_at between now() - interval '1 minute' and now() + interval '1 minute'",
    ),

    // It's null while a line still has the terms that it was ordered with.
    db.step("add_ordered_terms", "alter table line add ordered_terms jsonb"),
    db_rules.on_update(
      "ordered_terms_are_final",
      "line",
      "old.ordered_terms is null or new.ordered_terms = old.ordered_terms",
    ),

    // An older build can't read a credited tile, and its bills would leave out the credit notes.
    db.step(
      "create_credit",
      """
        alter table line add is_closed boolean not null default false;
        create table credit (
          id bigserial primary key,
          customer_id bigint not null,
          line_id bigint not null,
          issued_at timestamptz not null default now(),
          tiles text[] not null check (cardinality(tiles) > 0),
          cents bigint not null,
          foreign key (customer_id, line_id) references line (customer_id, id));
        create index credit_by_customer on credit (customer_id, id);
        create index credit_by_line on credit (line_id, id)
        """,
    ).block_rollback(),

    // This has four parts, in this order:
    // 1. A slot holds the picture that was last delivered for it, unless the line's complaint
    //    about that picture was upheld and it's reopened or credited. So a wanted or canceled
    //    slot has had no delivery.
    // 2. No slot holds a picture once the line's complaint about it is upheld.
    // 3. The line's credit notes list each credited tile once, and no other.
    // 4. A closed line waits for nothing, and has paid for just what it holds.
    // They share one read of `slot`, since each mention of it in a rule slows every order and run.
    db_rules.always(
      "line_is_accounted_for",
      "line",
      """
        (with own as (
          select tile, state, scene_id, is_open, state in ('reopened', 'credited') as is_lost
          from slot where slot.line_id = line.id)
        select
          not exists (
            select own.tile, own.is_lost, last.scene_id
            from own left join lateral (
              select scene_id from delivery
              where delivery.line_id = line.id and delivery.tile = own.tile
              order by note_id desc limit 1) last on true
            where own.is_lost or own.scene_id is distinct from last.scene_id
            except
            select unnest(tiles), true, scene_id from complaint
            where complaint.line_id = line.id and status = 'upheld')
          and not exists (
            select own.tile, own.scene_id from own
            intersect
            select unnest(tiles), scene_id from complaint
            where complaint.line_id = line.id and status = 'upheld')
          and array(select own.tile from own where own.state = 'credited' order by 1)
            = array(select unnest(tiles) from credit where line_id = line.id order by 1)
          and (not line.is_closed or (
            not exists (select 1 from own where own.is_open)
            and line.tile_cents * (select count(*) from own where own.state = 'delivered')
              = (select coalesce(sum(cents), 0) from note where line_id = line.id)
                - (select coalesce(sum(cents), 0) from credit where line_id = line.id))))
        """,
    ),
    db_rules.drop("line_holds_what_was_sent"),
    db_rules.on_update("closed_line_stays_closed", "line", "new.is_closed or not old.is_closed"),
    db_rules.on_insert(
      "closed_line_is_sent_nothing",
      "note",
      "not (select is_closed from line where id = new.line_id)",
    ),
    db_rules.on_insert(
      "credit_is_at_a_closed_lines_price",
      "credit",
      """
        new.cents =
          cardinality(new.tiles) * (select tile_cents from line where id = new.line_id and is_closed)
        """,
    ),
    db_rules.on_insert("credit_is_issued_now", "credit", "new.issued_at = now()"),
    db_rules.on_update("credit_is_final", "credit", "false"),
    db_rules.on_delete("credit_is_kept", "credit", "false"),

    // The pictures that a line holds are within its dates and its spread. This goes by their dates
    // as corrected, while `line_keeps_limits` goes by the notes, which a correction leaves alone.
    db_rules.always(
      "line_keeps_spread_and_dates",
      "line",
      """
        (select min(taken_on) is null or (
            min(taken_on) >= line.first_day and max(taken_on) <= line.last_day
            and (line.max_spread_days is null or max(taken_on) - min(taken_on) <= line.max_spread_days))
          from slot where line_id = line.id)
        """,
    ),
    db_rules.drop("line_keeps_spread"),

    // A scene's pictures, and the tiles that hold them, follow its date when that's corrected. A
    // delivery has a date of its own, which stays.
    db.step(
      "index_slot_by_scene",
      "create index concurrently if not exists slot_by_scene on slot (scene_id) where scene_id is not null",
    ),
    db.step(
      "picture_follows_scene",
      """
        alter table picture drop constraint picture_scene_id_taken_on_fkey,
          add constraint picture_scene_id_taken_on_fkey foreign key (scene_id, taken_on)
            references scene (id, taken_on) on update cascade not valid
        """,
    ),
    db.step(
      "validate_picture_follows_scene",
      "alter table picture validate constraint picture_scene_id_taken_on_fkey",
    ),
    db.step(
      "slot_follows_scene",
      """
        alter table slot drop constraint slot_scene_id_taken_on_fkey,
          add constraint slot_scene_id_taken_on_fkey foreign key (scene_id, taken_on)
            references scene (id, taken_on) match full on update cascade not valid
        """,
    ),
    db.step(
      "validate_slot_follows_scene",
      "alter table slot validate constraint slot_scene_id_taken_on_fkey",
    ),

    // A run can't go by the date to see that a scene was corrected, since it may have been put
    // back.
    db.step(
      "count_corrections",
      """
        alter table scene add corrections bigint not null default 0;
        create index corrected_scene on scene (id) where corrections > 0
        """,
    ),

    // These find the scenes that are in an exclusive period, without reading every other sale.
    db.step(
      "index_note_by_period",
      "create index concurrently if not exists note_by_period on note (exclusive_until) where exclusive_until is not null",
    ),
    db.step(
      "index_sale_by_note",
      "create index concurrently if not exists sale_by_note on sale (note_id)",
    ),

    // A withdrawn picture stays withdrawn, whether or not it has had a complaint.
    db_rules.on_update(
      "withdrawal_is_final",
      "picture",
      "new.is_withdrawn or not old.is_withdrawn",
    ),
  ]
}

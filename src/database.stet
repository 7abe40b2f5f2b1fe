// The tables. `stet test` checks every statement in the program against them.
import server/db
import server/idempotency_sql
import server/jobs_sql

pub type Migrations {}

// At startup the server runs any of these that it hasn't run before. To change a table, add a step
// at the end, and never edit one that has run. For a rule that spans rows, such as a total, add a
// step from server/db_rules (`stet doc SQL-RULES.checked`).
pub Migrations is db.Schema {
  steps = [
    // Another app has another id, so neither starts on the other's database. Only change it if you
    // copy this project to begin a new app.
    db.app_id("8e0692c1dff956fd"),
    idempotency_sql.create_table,
    jobs_sql.create_calls_table,
    db.step(
      "create_account",
      """
        create table account (
          id bigserial primary key,
          name text not null,
          role text not null,
          token_hash bytea unique);
        insert into account (name, role) values ('admin', 'admin')
        """,
    ),
    db.step(
      "create_scene",
      """
        create table scene (
          id bigserial primary key,
          name text not null unique,
          taken_on date not null,
          unique (id, taken_on));
        create table picture (
          scene_id bigint not null,
          tile text not null,
          taken_on date not null,
          cloud int not null check (cloud between 0 and 100),
          sharpness int not null check (sharpness between 0 and 100),
          primary key (scene_id, tile),
          foreign key (scene_id, taken_on) references scene (id, taken_on));
        create index picture_by_tile on picture (tile, taken_on)
        """,
    ),
  ]
}

// The tables, and the constraints that keep the rules whichever route or program writes to them.
import server/db

pub type Migrations {}

// At startup the server runs any of these that it hasn't run before. To change a table, add a step
// at the end, and never edit one that has run.
pub Migrations is db.Schema {
  steps = [
    db.app_id("cf3fe3cd8a48747d"),
    // A foreign key to live_id can only name a live category, and stops that one being retired.
    db.step(
      "create_category",
      """
        create table category (
          id bigserial primary key,
          name text not null,
          name_key text not null,
          status text not null check (status in ('proposed', 'live', 'retired')),
          live_id bigint unique generated always as (case when status = 'live' then id end) stored);
        create unique index category_name on category (name_key, status) where status <> 'retired'
        """,
    ),
    db.step(
      "create_hotel_and_account",
      """
        create table hotel (
          id bigserial primary key,
          name text not null,
          name_key text not null unique);
        create table account (
          id bigserial primary key,
          name text not null,
          name_key text not null unique,
          role text not null check (role in ('hotel_controller', 'group_controller')),
          hotel_id bigint references hotel,
          token_hash bytea unique,
          check ((role = 'hotel_controller') = (hotel_id is not null)));
        insert into account (name, name_key, role) values ('admin', 'admin', 'group_controller')
        """,
    ),
  ]
}

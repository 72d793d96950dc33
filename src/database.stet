// The tables, and the constraints that keep the rules whichever route or program writes to them.
import server/db
import server/db_rules
import ./access

pub type Migrations {}

// At startup the server runs any of these that it hasn't run before. To change a table, add a step
// at the end, and never edit one that has run.
pub Migrations is db.Schema {
  plain = access.queue_functions
  steps = [
    db.app_id("cf3fe3cd8a48747d"),
    // A foreign key to live_id can only name a live category, and stops that one being retired.
    db.step(
      "create_category",
      """
        create table category (
          id bigserial primary key,
          name text not null,
          name_key text not null,
          status text not null check (status in ('proposed', 'live', 'retired')),
          live_id bigint unique generated always as (case when status = 'live' then id end) stored);
        create unique index category_name on category (name_key, status) where status <> 'retired'
        """,
    ),
    db.step(
      "create_hotel_and_account",
      """
        create table hotel (
          id bigserial primary key,
          name text not null,
          name_key text not null unique);
        create table account (
          id bigserial primary key,
          name text not null,
          name_key text not null unique,
          role text not null check (role in ('hotel_controller', 'group_controller')),
          hotel_id bigint references hotel,
          token_hash bytea unique,
          check ((role = 'hotel_controller') = (hotel_id is not null)));
        insert into account (name, name_key, role) values ('admin', 'admin', 'group_controller')
        """,
    ),
    // Keys to live_id are checked at the commit, so an activation may write in any order.
    db.step(
      "create_local_code",
      """
        create table local_code (
          hotel_id bigint not null references hotel,
          code text not null,
          name text not null,
          category_id bigint not null references category,
          is_active boolean not null,
          live_category_id bigint
            generated always as (case when is_active then category_id end) stored
            references category (live_id) deferrable initially deferred,
          primary key (hotel_id, code));
        create index on local_code (category_id, hotel_id);
        create index on local_code (live_category_id)
        """,
    ),
    db.step(
      "create_budget_line",
      """
        create table budget_line (
          hotel_id bigint not null references hotel,
          month text not null,
          category_id bigint not null references category (live_id) deferrable initially deferred,
          amount numeric(18, 2) not null check (amount >= 0),
          primary key (hotel_id, month, category_id));
        create index on budget_line (category_id, hotel_id)
        """,
    ),
    db.step(
      "create_supplier_default",
      """
        create table supplier_default (
          hotel_id bigint not null references hotel,
          supplier text not null,
          name text not null,
          category_id bigint not null references category (live_id) deferrable initially deferred,
          primary key (hotel_id, supplier));
        create index on supplier_default (category_id, hotel_id)
        """,
    ),
    db.step(
      "create_approval_rule",
      """
        create table approval_rule (
          hotel_id bigint not null references hotel,
          category_id bigint not null references category (live_id) deferrable initially deferred,
          threshold numeric(18, 2) not null check (threshold >= 0),
          approver text not null,
          primary key (hotel_id, category_id));
        create index on approval_rule (category_id)
        """,
    ),
    db.step(
      "create_change",
      """
        create table change (
          id bigserial primary key,
          kind text not null check (kind in ('merge', 'split')),
          status text not null check (status in ('draft', 'active')),
          proposed_at timestamptz not null,
          activated_at timestamptz,
          check ((status = 'active') = (activated_at is not null)));
        alter table category
          add made_by bigint references change on delete cascade,
          add replaced_by bigint references change on delete set null,
          add check (status <> 'proposed' or made_by is not null),
          add check (status <> 'retired' or replaced_by is not null);
        create index on category (made_by);
        create index on category (replaced_by)
        """,
    ),
    db.step(
      "create_answers",
      """
        create table placement_answer (
          change_id bigint not null references change on delete cascade,
          hotel_id bigint not null references hotel,
          about text not null check (about in ('code', 'supplier')),
          key text not null,
          category_id bigint not null references category on delete cascade,
          primary key (change_id, hotel_id, about, key));
        create index on placement_answer (category_id);
        create table share_answer (
          change_id bigint not null references change on delete cascade,
          hotel_id bigint not null references hotel,
          category_id bigint not null references category on delete cascade,
          weight bigint not null check (weight > 0),
          primary key (change_id, hotel_id, category_id));
        create index on share_answer (category_id);
        create table approver_answer (
          change_id bigint not null references change on delete cascade,
          hotel_id bigint not null references hotel,
          approver text not null,
          primary key (change_id, hotel_id))
        """,
    ),
    db.step(
      "create_applied_repair",
      """
        create table applied_repair (
          change_id bigint not null references change,
          hotel_id bigint not null references hotel,
          repairs jsonb not null,
          primary key (change_id, hotel_id))
        """,
    ),
    // An older build would follow an answer whatever its subject is called, so it mustn't start.
    db.step(
      "add_answer_name",
      """
        alter table placement_answer add name text;
        update placement_answer answer set name = case about
          when 'code' then
            (select name from local_code where hotel_id = answer.hotel_id and code = answer.key)
          else
            (select name from supplier_default where hotel_id = answer.hotel_id and supplier = answer.key)
          end;
        delete from placement_answer where name is null;
        alter table placement_answer alter name set not null
        """,
    ).block_rollback(),
    // A twin is a row whose name has come to count as the same as another's since it was stored
    // (`name_keys.refresh`). An older build would compare names in its own way.
    db.step(
      "allow_twin_names",
      """
        alter table category add is_twin boolean not null default false;
        drop index category_name;
        create unique index category_name on category (name_key, status)
          where status <> 'retired' and not is_twin;
        create index on category (name_key);
        alter table hotel add is_twin boolean not null default false, drop constraint hotel_name_key_key;
        create unique index hotel_name on hotel (name_key) where not is_twin;
        alter table account add is_twin boolean not null default false, drop constraint account_name_key_key;
        create unique index account_name on account (name_key) where not is_twin
        """,
    ).block_rollback(),
    // The admin signs in by ADMIN_TOKEN alone.
    db.step(
      "end_admin_stored_token",
      """
        update account set token_hash = null where id = 1;
        alter table account add check (id <> 1 or token_hash is null)
        """,
    ),
    // A closed month's lines leave budget_line, so that its key to live_id still holds for all the
    // others. An older build wouldn't show them, and would let their months be edited.
    db.step(
      "create_closed_months",
      """
        create table closed_months (
          is_only_row boolean primary key default true check (is_only_row),
          through text not null);
        create table closed_line (
          hotel_id bigint not null references hotel,
          month text not null,
          category_id bigint not null references category,
          amount numeric(18, 2) not null check (amount >= 0),
          primary key (hotel_id, month, category_id));
        create index on closed_line (category_id)
        """,
    ).block_rollback(),
    db_rules.on_update("closed_line_is_never_changed", "closed_line", "false"),
    db_rules.on_delete("closed_line_is_never_removed", "closed_line", "false"),
    db_rules.on_update("months_never_reopen", "closed_months", "new.through >= old.through"),
    db_rules.on_delete("closing_is_never_removed", "closed_months", "false"),
    db_rules.on_update("line_keeps_its_month", "budget_line", "new.month = old.month"),
    // This runs once for a statement. `db_rules.on_insert` runs for each row, which makes a large
    // split take half as long again.
    db.step(
      "refuse_lines_in_closed_months",
      """
        create function refuse_closed_months() returns trigger language plpgsql as $$
        begin
          if exists (select 1 from added where month between '2000-01' and (select through from closed_months)) then
            raise check_violation using message = 'a line was added to a closed month';
          end if;
          return null;
        end $$;
        create trigger refuse_closed_months after insert on budget_line
          referencing new table as added for each statement execute function refuse_closed_months()
        """,
    ),
    // share_answer has the general shares. An older build would use those for every month.
    db.step(
      "create_month_share_answer",
      """
        create table month_share_answer (
          change_id bigint not null references change on delete cascade,
          hotel_id bigint not null references hotel,
          month text not null,
          category_id bigint not null references category on delete cascade,
          weight bigint not null check (weight > 0),
          primary key (change_id, hotel_id, month, category_id));
        create index on month_share_answer (category_id)
        """,
    ).block_rollback(),
    // The writes that are waiting or under way. Nothing here is of use after a crash, so it isn't
    // synced. `copy_id` is the id of the instance that has the write. An older build's writes would
    // go ahead of these.
    db.step(
      "create_queued_write",
      """
        create unlogged table queued_write (
          id bigint primary key,
          number bigserial unique,
          copy_id bigint not null,
          backend_pid integer not null default pg_backend_pid())
        """,
    ).block_rollback(),
  ]
}

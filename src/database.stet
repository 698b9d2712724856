// The tables. `stet test` checks every statement in the program against them.
import sql
import server/db
import server/idempotency_sql

pub type Migrations {}

const hold_counts_to_ledger: Sql = embed "hold_counts_to_ledger.sql"
const check_reversal: Sql = embed "check_reversal.sql"

// At startup the server runs any of these that it hasn't run before. To change a table, add a step
// at the end, and never edit one that has run. For a rule that spans rows, such as a total, add a
// step from server/db_rules (`stet doc SQL-RULES.checked`).
pub Migrations is db.Schema {
  steps = [
    // Another app has another id, so neither starts on the other's database. Only change it if you
    // copy this project to begin a new app.
    db.app_id("0e4532cf6c1bb29c"),
    idempotency_sql.create_table,
    db.step(
      "create_account",
      """
        create table account (
          id bigserial primary key,
          name text not null,
          role text not null,
          token_hash bytea unique);
        insert into account (name, role) values ('admin', 'office')
        """,
    ),
    db.step(
      "create_school",
      """
        create table school (id bigserial primary key, name text not null unique)
        """,
    ),
    db.step(
      "place_teachers",
      """
        alter table account
          add school_id bigint references school,
          add constraint teacher_has_school check ((role = 'teacher') = (school_id is not null))
        """,
    ),
    db.step(
      "create_catalog",
      """
        create table title (id bigserial primary key, name text not null unique);
        create table edition (
          id bigserial primary key,
          title_id bigint not null references title,
          number bigint not null,
          price numeric(7, 2) not null check (price > 0),
          in_print boolean not null,
          unique (title_id, number))
        """,
    ),
    db.step(
      "create_class",
      """
        alter table edition add unique (title_id, id);
        create table class (
          id bigserial primary key,
          school_id bigint not null references school,
          title_id bigint not null references title,
          year bigint not null,
          name text not null,
          students bigint not null check (students >= 0),
          edition_id bigint,
          foreign key (title_id, edition_id) references edition (title_id, id),
          unique (school_id, year, title_id, name));
        create index class_by_year on class (year, title_id, id)
        """,
    ),
    db.step(
      "create_shelf",
      """
        create type wear as enum ('new', 'good', 'fair', 'poor');
        create table shelf (
          school_id bigint not null references school,
          edition_id bigint not null references edition,
          wear wear not null,
          copies bigint not null check (copies > 0),
          primary key (school_id, edition_id, wear));
        create index shelf_by_edition on shelf (edition_id)
        """,
    ),
    db.step(
      "create_movement",
      """
        create table movement (
          id bigserial primary key,
          kind text not null,
          edition_id bigint not null references edition,
          copies bigint not null check (copies > 0),
          from_school_id bigint references school,
          from_wear wear,
          to_school_id bigint references school,
          to_wear wear,
          recorded_by bigint not null references account,
          recorded_at timestamptz not null default now());
        create index movement_from_school on movement (from_school_id, id);
        create index movement_to_school on movement (to_school_id, id)
        """,
    ),
    // The foreign key keeps each class to one edition, whichever route or program writes.
    db.step(
      "create_loan",
      """
        alter table class add unique (id, school_id, edition_id);
        create table loan (
          class_id bigint not null,
          school_id bigint not null,
          edition_id bigint not null,
          wear wear not null,
          copies bigint not null check (copies > 0),
          primary key (class_id, wear),
          constraint one_edition_per_class foreign key (class_id, school_id, edition_id)
            references class (id, school_id, edition_id));
        create index loan_by_school on loan (school_id, class_id, wear);
        alter table movement
          add from_class_id bigint references class,
          add to_class_id bigint references class;
        create index movement_from_class on movement (from_class_id);
        create index movement_to_class on movement (to_class_id)
        """,
    ),
    // Older builds keep this rule too, so it's safe to go back to one.
    db.step("hold_counts_to_ledger", hold_counts_to_ledger).ignorable(),
    // Books only come from nowhere as a receipt, and only go nowhere as a write-off. Only a
    // transfer changes their school, and that's from one shelf to another.
    db.step(
      "check_movement_ends",
      """
        alter table movement add constraint ends_fit_kind check ((
          (from_school_id is null) = (from_wear is null)
          and (to_school_id is null) = (to_wear is null)
          and case kind
            when 'received' then num_nonnulls(from_school_id, from_class_id, to_class_id) = 0
              and to_school_id is not null
            when 'transferred' then num_nonnulls(from_class_id, to_class_id) = 0
              and from_school_id <> to_school_id and from_wear = to_wear
            when 'handed_out' then from_class_id is null and to_class_id is not null
              and from_school_id = to_school_id and from_wear = to_wear
            when 'returned' then from_class_id is not null and to_class_id is null
              and from_school_id = to_school_id
            else kind in ('worn_out', 'lost') and num_nonnulls(to_school_id, to_class_id) = 0
              and from_school_id is not null
          end) is true) not valid
        """,
    ).ignorable(),
    db.step("validate_movement_ends", "alter table movement validate constraint ends_fit_kind")
      .ignorable(),
    // An older build would count a cancelled record in its rates, so it mustn't start.
    db.step(
      "add_cancellations",
      """
        alter table movement
          add cancels_id bigint references movement,
          drop constraint ends_fit_kind,
          add constraint ends_fit_kind check ((
            (from_school_id is null) = (from_wear is null)
            and (to_school_id is null) = (to_wear is null)
            and (kind = 'cancelled') = (cancels_id is not null)
            and case kind
              when 'received' then num_nonnulls(from_school_id, from_class_id, to_class_id) = 0
                and to_school_id is not null
              when 'transferred' then num_nonnulls(from_class_id, to_class_id) = 0
                and from_school_id <> to_school_id and from_wear = to_wear
              when 'handed_out' then from_class_id is null and to_class_id is not null
                and from_school_id = to_school_id and from_wear = to_wear
              when 'returned' then from_class_id is not null and to_class_id is null
                and from_school_id = to_school_id
              when 'cancelled' then num_nonnulls(from_class_id, to_class_id) = 1
              else kind in ('worn_out', 'lost') and num_nonnulls(to_school_id, to_class_id) = 0
                and from_school_id is not null
            end) is true) not valid
        """,
    ).block_rollback(),
    db.step("validate_cancellations", "alter table movement validate constraint ends_fit_kind"),
    db.step(
      "cancel_only_once",
      """
        create unique index concurrently if not exists cancelled_once on movement (cancels_id)
        where cancels_id is not null
        """,
    ),
    db.step("check_reversal", check_reversal),
    db.step(
      "create_record_key",
      """
        create table record_key (
          account_id bigint not null references account,
          key_hash bytea not null,
          request_hash bytea not null,
          movement_id bigint not null references movement,
          primary key (account_id, key_hash))
        """,
    ),
    db.step(
      "add_pool_settings",
      """
        alter table title
          add pool_returns boolean not null default false,
          add margin_percent bigint not null default 2 check (margin_percent between 0 and 100)
        """,
    ),
  ]
}

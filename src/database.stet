// The tables.
import server/db
import server/idempotency_sql

pub type Migrations {}

// At startup the server runs any of these that it hasn't run before. To change a table, add a step
// at the end, and never edit one that has run.
pub Migrations is db.Schema {
  steps = [
    db.app_id("c147c6751345d987"),
    idempotency_sql.create_table,
    db.step(
      "create_coach",
      "create table coach (id bigserial primary key, name text not null, token_hash bytea unique)",
    ),
    db.step(
      "create_member",
      """
        create table qualification (
          id bigserial primary key,
          name text not null unique,
          level bigint not null unique);
        create table member (
          id bigserial primary key,
          name text not null,
          side text check (side in ('left', 'right', 'either')),
          weight_kg numeric(4, 1) not null check (weight_kg > 0),
          qualification_id bigint references qualification)
        """,
    ),
    db.step(
      "create_boat",
      """
        create table boat (
          id bigserial primary key,
          name text not null,
          seats text[] not null check (seats <@ array['left', 'right', 'cox']),
          steering_seat bigint not null check (steering_seat between 1 and cardinality(seats)),
          min_average_kg numeric(4, 1) not null check (min_average_kg > 0),
          max_average_kg numeric(4, 1) not null check (max_average_kg >= min_average_kg))
        """,
    ),
    // A status with no qualification is closed. The river has one row, and starts at its worst.
    db.step(
      "create_river",
      """
        create table river_rule (
          status text primary key,
          qualification_id bigint references qualification);
        insert into river_rule (status) values ('green'), ('amber'), ('red'), ('black');
        create table river (
          is_only_row boolean primary key default true check (is_only_row),
          status text not null references river_rule,
          posted_at timestamptz not null default now());
        insert into river (status) values ('black')
        """,
    ),
    // An empty seat has no row.
    db.step(
      "create_outing",
      """
        create table outing (
          id bigserial primary key,
          coach_id bigint not null references coach,
          boat_id bigint not null references boat,
          starts_at timestamptz not null,
          state text not null default 'draft' check (state in (
            'draft', 'requested', 'approved', 'withdrawn', 'declined', 'launched', 'canceled')),
          revision bigint not null default 1);
        create index outing_by_start on outing (starts_at, id);
        create index outing_by_state on outing (state, starts_at, id);
        create index outing_by_coach on outing (coach_id, starts_at, id);
        create index outing_by_boat on outing (boat_id);
        create table seat (
          outing_id bigint not null references outing,
          number bigint not null check (number >= 1),
          member_id bigint not null references member,
          primary key (outing_id, number),
          constraint seated_once unique (member_id, outing_id))
        """,
    ),
    db.step(
      "create_notice",
      """
        create table notice (
          id bigserial primary key,
          coach_id bigint not null references coach,
          outing_id bigint not null references outing,
          state text not null,
          river text not null references river_rule,
          problems jsonb not null,
          sent_at timestamptz not null default now());
        create index notice_by_coach on notice (coach_id, id)
        """,
    ),
  ]
}

// The tables, and the rules that the database itself keeps, release by release.
//
// The rules say the program's main ones again. Postgres checks them before each commit, so they
// also hold for a route that's added later, and for a statement that's typed by hand. No request
// should be able to break one, so doing that is a bug, and gets a 500.
//
// Every rule that's written out in this file is in force, and dropped_rules.stet has those that
// aren't. By subject, today's are:
// - Fitness: approved_seats_are_suited, approved_weight_fits, approved_steerer_is_qualified,
//   only_withdrawn_if_unfit_launched_if_fit
// - An outing's life: outing_begins_as_draft, state_moves_in_order, outing_steps_back_in_order,
//   outing_expires_in_order, times_are_recorded_once, outing_keeps_its_coach,
//   outing_is_never_deleted
// - Changing a crew: changed_outing_is_draft, changed_outing_is_revised,
//   changed_minutes_are_revised_or_extended, seat_is_filled_in_draft, seat_is_emptied_in_draft,
//   seat_is_never_updated, rigging_never_changes, and the trigger revise_when_reseated
// - Bookings: new_approval_has_no_clash, more_time_has_no_clash, new_launch_is_not_still_out
// - Recalls: launched_is_qualified_or_recalled, recalled_once_if_unqualified,
//   recall_notice_is_of_unqualified_crew
// - Notices: coach_is_told, coach_is_told_of_recall, notice_fits_its_outing,
//   notice_is_never_updated
//
// The SQL repeats because a step that has shipped can never change. So changing a rule means adding
// it again in full, under a new name, and dropping the old one. Nor can rules share a condition in
// a SQL function, since they may only call the built-in ones.
import server/db
import server/db_rules
import server/idempotency_sql
import ./dropped_rules

pub type Migrations {}

// At startup the server runs any of these that it hasn't run before. To change a table or a rule,
// add a release at the end of this file, and name it here. Never edit or reorder a step that has
// shipped.
pub Migrations is db.Schema { steps = release_6 }

// ## Release 1: the tables, and the main rules

pub const release_1: List<db.Step> = [
  db.app_id("c147c6751345d987"),
  idempotency_sql.create_table,
  db.step(
    "create_coach",
    "create table coach (id bigserial primary key, name text not null, token_hash bytea unique)",
  ),
  db.step(
    "create_member",
    """
      create table qualification (
        id bigserial primary key,
        name text not null unique,
        level bigint not null unique);
      create table member (
        id bigserial primary key,
        name text not null,
        side text check (side in ('left', 'right', 'either')),
        weight_kg numeric(4, 1) not null check (weight_kg > 0),
        qualification_id bigint references qualification)
      """,
  ),
  db.step(
    "create_boat",
    """
      create table boat (
        id bigserial primary key,
        name text not null,
        seats text[] not null check (seats <@ array['left', 'right', 'cox']),
        steering_seat bigint not null check (steering_seat between 1 and cardinality(seats)),
        min_average_kg numeric(4, 1) not null check (min_average_kg > 0),
        max_average_kg numeric(4, 1) not null check (max_average_kg >= min_average_kg))
      """,
  ),
  // A status with no qualification is closed. The river has one row, and starts at its worst.
  db.step(
    "create_river",
    """
      create table river_rule (
        status text primary key,
        qualification_id bigint references qualification);
      insert into river_rule (status) values ('green'), ('amber'), ('red'), ('black');
      create table river (
        is_only_row boolean primary key default true check (is_only_row),
        status text not null references river_rule,
        posted_at timestamptz not null default now());
      insert into river (status) values ('black')
      """,
  ),
  // An empty seat has no row.
  db.step(
    "create_outing",
    """
      create table outing (
        id bigserial primary key,
        coach_id bigint not null references coach,
        boat_id bigint not null references boat,
        starts_at timestamptz not null,
        state text not null default 'draft' check (state in (
          'draft', 'requested', 'approved', 'withdrawn', 'declined', 'launched', 'canceled')),
        revision bigint not null default 1);
      create index outing_by_start on outing (starts_at, id);
      create index outing_by_state on outing (state, starts_at, id);
      create index outing_by_coach on outing (coach_id, starts_at, id);
      create index outing_by_boat on outing (boat_id);
      create table seat (
        outing_id bigint not null references outing,
        number bigint not null check (number >= 1),
        member_id bigint not null references member,
        primary key (outing_id, number),
        constraint seated_once unique (member_id, outing_id))
      """,
  ),
  db.step(
    "create_notice",
    """
      create table notice (
        id bigserial primary key,
        coach_id bigint not null references coach,
        outing_id bigint not null references outing,
        state text not null,
        river text not null references river_rule,
        problems jsonb not null,
        sent_at timestamptz not null default now());
      create index notice_by_coach on notice (coach_id, id)
      """,
  ),

  db_rules.always(
    "approved_seats_are_suited",
    "outing",
    """
      state <> 'approved' or exists (
        select 1 from boat where boat.id = outing.boat_id and cardinality(boat.seats) = (
          select count(*) from seat join member on member.id = seat.member_id
          where seat.outing_id = outing.id and (
            boat.seats[seat.number] = 'cox' or boat.seats[seat.number] = member.side
            or (member.side = 'either' and boat.seats[seat.number] is not null))))
      """,
  ),
  db_rules.always(
    "approved_weight_fits",
    "outing",
    """
      state <> 'approved' or exists (
        select 1 from boat where boat.id = outing.boat_id and (
          select avg(member.weight_kg) from seat join member on member.id = seat.member_id
          where seat.outing_id = outing.id and boat.seats[seat.number] <> 'cox'
        ) between boat.min_average_kg and boat.max_average_kg)
      """,
  ),
  db_rules.always(
    "approved_steerer_is_qualified",
    "outing",
    """
      state <> 'approved' or (
        select held.level from seat
        join boat on boat.id = outing.boat_id and boat.steering_seat = seat.number
        join member on member.id = seat.member_id
        join qualification held on held.id = member.qualification_id
        where seat.outing_id = outing.id
      ) >= (
        select needed.level from river
        join river_rule on river_rule.status = river.status
        join qualification needed on needed.id = river_rule.qualification_id)
      """,
  ),
  dropped_rules.outing_moves_in_order,
  db_rules.on_insert("outing_begins_as_draft", "outing", "new.state = 'draft'"),
  db_rules.on_update(
    "changed_outing_is_draft",
    "outing",
    """
      new.state = 'draft' or (new.boat_id = old.boat_id and new.starts_at = old.starts_at)
      """,
  ),
  db_rules.on_insert(
    "seat_is_filled_in_draft",
    "seat",
    """
      exists (select 1 from outing where outing.id = new.outing_id and outing.state = 'draft')
      """,
  ),
  db_rules.on_delete(
    "seat_is_emptied_in_draft",
    "seat",
    """
      exists (select 1 from outing where outing.id = old.outing_id and outing.state = 'draft')
      """,
  ),
  db_rules.on_update("seat_is_never_updated", "seat", "false"),
]

// ## Release 2: revisions, withdrawals and notices are checked too

pub const release_2: List<db.Step> = release_1 + [
  // A revision stands for one boat, start and set of seats, so an approval that names it is of
  // the crew that was shown.
  db_rules.on_update(
    "changed_outing_is_revised",
    "outing",
    """
      (new.revision > old.revision and new.state = 'draft') or (
        new.revision = old.revision and new.boat_id = old.boat_id
        and new.starts_at = old.starts_at)
      """,
  ),
  // A rule about a seat can't see its outing's old revision, so seats take two triggers. One
  // notes which transaction last raised the revision. The other raises it if a seat is filled or
  // emptied by any other transaction.
  db.step(
    "note_when_revised",
    """
      alter table outing add column revised_in xid8;
      create function note_when_revised() returns trigger language plpgsql as $$
      begin
        if tg_op = 'INSERT' or new.revision > old.revision then
          new.revised_in := pg_current_xact_id();
        else
          new.revised_in := old.revised_in;
        end if;
        return new;
      end $$;
      create trigger note_when_revised before insert or update on outing
        for each row execute function note_when_revised()
      """,
  ),
  db.step(
    "revise_when_reseated",
    """
      create function revise_when_reseated() returns trigger language plpgsql as $$
      begin
        update outing set revision = revision + 1
        where id = coalesce(new.outing_id, old.outing_id)
          and revised_in is distinct from pg_current_xact_id();
        return null;
      end $$;
      create trigger revise_when_reseated after insert or delete on seat
        for each row execute function revise_when_reseated()
      """,
  ),
  db_rules.on_update(
    "rigging_never_changes",
    "boat",
    "new.seats = old.seats and new.steering_seat = old.steering_seat",
  ),

  dropped_rules.withdrawn_if_unfit_launched_if_fit,
  // No approval is lost by a step back that would pass for its coach's own doing.
  db_rules.on_update(
    "outing_steps_back_in_order",
    "outing",
    """
      new.state = old.state or (
        (new.state <> 'draft' or new.revision > old.revision)
        and (new.state <> 'requested' or old.state in ('draft', 'withdrawn', 'declined'))
        and (new.state <> 'declined' or old.state in ('requested', 'approved')))
      """,
  ),
  db_rules.on_delete("outing_is_never_deleted", "outing", "false"),

  // A withdrawal or a decline is committed with a notice to the outing's own coach. One that's
  // left from an earlier withdrawal won't do, so both rows note their transaction.
  db.step(
    "note_when_updated",
    """
      alter table outing add column updated_in xid8;
      create function note_when_updated() returns trigger language plpgsql as $$
      begin
        new.updated_in := pg_current_xact_id();
        return new;
      end $$;
      create trigger note_when_updated before update on outing
        for each row execute function note_when_updated()
      """,
  ),
  db.step(
    "note_when_sent",
    """
      alter table notice add column sent_in xid8;
      alter table notice alter column sent_in set default pg_current_xact_id()
      """,
  ),
  db.step(
    "index_notice_by_outing",
    "create index concurrently if not exists notice_by_outing on notice (outing_id)",
  ),
  db_rules.on_update(
    "coach_is_told",
    "outing",
    """
      new.state = old.state or new.state not in ('withdrawn', 'declined') or exists (
        select 1 from notice where notice.outing_id = new.id
          and notice.state = new.state and notice.sent_in = new.updated_in)
      """,
  ),
  db_rules.on_insert(
    "notice_fits_its_outing",
    "notice",
    """
      exists (
        select 1 from outing where outing.id = new.outing_id
          and outing.coach_id = new.coach_id and outing.state = new.state)
      """,
  ),
  db_rules.on_update("notice_is_never_updated", "notice", "false"),
  db_rules.on_update("outing_keeps_its_coach", "outing", "new.coach_id = old.coach_id"),
]

// ## Release 3: expiry

pub const release_3: List<db.Step> = release_2 + [
  // An older build can't read an expired outing, so it mustn't start.
  db.step(
    "allow_expired",
    """
      alter table outing drop constraint outing_state_check,
        add constraint outing_state_check check (state in (
          'draft', 'requested', 'approved', 'withdrawn', 'declined', 'launched', 'canceled',
          'expired')) not valid
      """,
  ).block_rollback(),
  db.step("validate_states", "alter table outing validate constraint outing_state_check"),
  db_rules.on_update(
    "outing_expires_in_order",
    "outing",
    "new.state <> 'expired' or old.state in ('requested', 'approved', 'expired')",
  ),
  // Earlier builds may have left more approvals than a request has time to save as expired. After
  // two days, an outing's day is over in any time zone.
  db.step(
    "expire_old_approvals",
    """
      update outing set state = 'expired'
      where state = 'approved' and starts_at < now() - interval '2 days'
      """,
  ),
]

// ## Release 4: slots, bookings, returns and recalls

pub const release_4: List<db.Step> = release_3 + [
  // An older build would take no notice of a slot's end, so it mustn't start.
  db.step(
    "add_minutes",
    """
      alter table outing add column minutes bigint not null default 90
        check (minutes between 15 and 720)
      """,
  ).block_rollback(),
  dropped_rules.changed_minutes_are_revised,

  // Nor can an older build read a returned outing.
  db.step(
    "allow_returned",
    """
      alter table outing add column launched_at timestamptz, add column returned_at timestamptz,
        drop constraint outing_state_check,
        add constraint outing_state_check check (state in (
          'draft', 'requested', 'approved', 'withdrawn', 'declined', 'launched', 'canceled',
          'expired', 'returned')) not valid
      """,
  ).block_rollback(),
  db.step("validate_returned", "alter table outing validate constraint outing_state_check"),
  db_rules.on_update(
    "state_moves_in_order",
    "outing",
    """
      case old.state
        when 'launched' then new.state in ('launched', 'returned')
        else old.state not in ('returned', 'canceled') and new.state <> 'returned'
          and (new.state <> 'approved' or old.state = 'requested')
          and (new.state not in ('launched', 'withdrawn') or old.state = 'approved')
      end
      """,
  ),
  db_rules.drop("outing_moves_in_order"),
  db_rules.on_update(
    "times_are_recorded_once",
    "outing",
    """
      (new.launched_at is not distinct from old.launched_at
        or (old.state = 'approved' and new.state = 'launched'))
      and (new.returned_at is not distinct from old.returned_at or new.state = 'returned')
      """,
  ),
  db.step(
    "return_old_launches",
    """
      update outing set state = 'returned'
      where state = 'launched' and starts_at + minutes * interval '1 minute' <= now()
      """,
  ),

  // Approvals that clashed before there were slots stand, so this is a rule about each new one.
  db_rules.on_update(
    "new_approval_has_no_clash",
    "outing",
    """
      new.state <> 'approved' or not exists (
        select 1 from outing other
        where other.state in ('approved', 'launched') and other.id <> new.id
          and other.starts_at > new.starts_at - interval '720 minutes'
          and other.starts_at < new.starts_at + new.minutes * interval '1 minute'
          and other.starts_at + other.minutes * interval '1 minute' > new.starts_at
          and (other.boat_id = new.boat_id or exists (
            select 1 from seat ours join seat theirs on theirs.member_id = ours.member_id
            where ours.outing_id = new.id and theirs.outing_id = other.id)))
      """,
  ),
  db_rules.on_update(
    "new_launch_is_not_still_out",
    "outing",
    """
      new.state <> 'launched' or old.state = 'launched' or not exists (
        select 1 from outing other
        where other.state = 'launched' and other.id <> new.id
          and (other.boat_id = new.boat_id or exists (
            select 1 from seat ours join seat theirs on theirs.member_id = ours.member_id
            where ours.outing_id = new.id and theirs.outing_id = other.id)))
      """,
  ),

  // Nor would an older build recall anyone.
  db.step(
    "add_is_recalled",
    "alter table outing add column is_recalled boolean not null default false",
  ).block_rollback(),
  // Only an unfit crew is withdrawn. Only a fit one launches, even if it was approved in the same
  // transaction, where the rules about approved crews never see it. A recall updates a launched
  // outing that's unfit, so that's let through.
  db_rules.on_update(
    "only_withdrawn_if_unfit_launched_if_fit",
    "outing",
    """
      new.state not in ('withdrawn', 'launched') or old.state = 'launched'
      or (new.state = 'launched') = exists (
        select 1 from boat where boat.id = new.boat_id
        and cardinality(boat.seats) = (
          select count(*) from seat join member on member.id = seat.member_id
          where seat.outing_id = new.id and (
            boat.seats[seat.number] = 'cox' or boat.seats[seat.number] = member.side
            or (member.side = 'either' and boat.seats[seat.number] is not null)))
        and (
          select avg(member.weight_kg) from seat join member on member.id = seat.member_id
          where seat.outing_id = new.id and boat.seats[seat.number] <> 'cox'
        ) between boat.min_average_kg and boat.max_average_kg
        and (
          select held.level from seat
          join member on member.id = seat.member_id
          join qualification held on held.id = member.qualification_id
          where seat.outing_id = new.id and seat.number = boat.steering_seat
        ) >= (
          select needed.level from river
          join river_rule on river_rule.status = river.status
          join qualification needed on needed.id = river_rule.qualification_id))
      """,
  ),
  db_rules.drop("withdrawn_if_unfit_launched_if_fit"),
  // A crew that an earlier build launched, with no time, may be unqualified already.
  db_rules.always(
    "launched_is_qualified_or_recalled",
    "outing",
    """
      state <> 'launched' or is_recalled or launched_at is null or (
        select held.level from seat
        join boat on boat.id = outing.boat_id and boat.steering_seat = seat.number
        join member on member.id = seat.member_id
        join qualification held on held.id = member.qualification_id
        where seat.outing_id = outing.id
      ) >= (
        select needed.level from river
        join river_rule on river_rule.status = river.status
        join qualification needed on needed.id = river_rule.qualification_id)
      """,
  ),
  // Despite its name, a crew may be recalled many times. It's `is_recalled` that's set once: only
  // on a launched crew that's unqualified, and never to be cleared.
  db_rules.on_update(
    "recalled_once_if_unqualified",
    "outing",
    """
      new.is_recalled = old.is_recalled or (
        new.is_recalled and old.state = 'launched' and ((
          select held.level from seat
          join boat on boat.id = new.boat_id and boat.steering_seat = seat.number
          join member on member.id = seat.member_id
          join qualification held on held.id = member.qualification_id
          where seat.outing_id = new.id
        ) >= (
          select needed.level from river
          join river_rule on river_rule.status = river.status
          join qualification needed on needed.id = river_rule.qualification_id)) is not true)
      """,
  ),
  db_rules.on_update(
    "coach_is_told_of_recall",
    "outing",
    """
      new.is_recalled = old.is_recalled or exists (
        select 1 from notice where notice.outing_id = new.id
          and notice.state = 'launched' and notice.sent_in = new.updated_in)
      """,
  ),
]

// ## Release 5: more time

pub const release_5: List<db.Step> = release_4 + [
  // More time is the one change of slot that isn't a change of crew.
  db_rules.on_update(
    "changed_minutes_are_revised_or_extended",
    "outing",
    """
      new.minutes = old.minutes or (new.revision > old.revision and new.state = 'draft') or (
        new.minutes > old.minutes and old.state = 'launched' and new.state = 'launched'
        and not new.is_recalled)
      """,
  ),
  db_rules.drop("changed_minutes_are_revised"),
  // Only the added time counts, since the slot may have clashed before there were slots.
  db_rules.on_update(
    "more_time_has_no_clash",
    "outing",
    """
      new.state <> 'launched' or new.minutes <= old.minutes or not exists (
        select 1 from outing other
        where other.state in ('approved', 'launched') and other.id <> new.id
          and other.starts_at > new.starts_at - interval '720 minutes'
          and other.starts_at < new.starts_at + new.minutes * interval '1 minute'
          and other.starts_at + other.minutes * interval '1 minute'
            > old.starts_at + old.minutes * interval '1 minute'
          and (other.boat_id = new.boat_id or exists (
            select 1 from seat ours join seat theirs on theirs.member_id = ours.member_id
            where ours.outing_id = new.id and theirs.outing_id = other.id)))
      """,
  ),
]

// ## Release 6: times in the order of their turns, and second recalls

pub const release_6: List<db.Step> = release_5 + [
  // The default was when the transaction began, which is before it had its turn.
  db.step("require_sent_at", "alter table notice alter column sent_at drop default")
    .block_rollback(),

  // A second recall leaves `is_recalled` as it is, so only its notice shows that it happened.
  db_rules.on_insert(
    "recall_notice_is_of_unqualified_crew",
    "notice",
    """
      new.state <> 'launched' or ((
        select held.level from outing
        join boat on boat.id = outing.boat_id
        join seat on seat.outing_id = outing.id and seat.number = boat.steering_seat
        join member on member.id = seat.member_id
        join qualification held on held.id = member.qualification_id
        where outing.id = new.outing_id
      ) >= (
        select needed.level from river
        join river_rule on river_rule.status = river.status
        join qualification needed on needed.id = river_rule.qualification_id)) is not true
      """,
  ),
]

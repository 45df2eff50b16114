// Loads and saves outings and their seats. package.stet lets no other module write them.
import error
import sql { Row }
import server/db { Tx }
import server/row
import server/row_ids { Id }
import ./access { Boats, Coach, Members, Outings }
import ./boats { Boat }
import ./bookings { Rival }
import ./calendar { Minutes, Now }
import ./fitness { Crew, Person, Requirement, Seat }
import ./lifecycle { Extension, Facts, Move, Recall, State }
import ./plans { Plan }

// Its `state` is the one that was last saved, which may have expired since. An Outing's is current.
pub data OutingRow is Row {
  id: Id<Outings>,
  coach_id: Int,
  boat_id: Id<Boats>,
  starts_at: Moment,
  minutes: Minutes,
  state: State,
  revision: Int,
  launched_at: Moment?,  // Earlier builds recorded neither of these.
  returned_at: Moment?,
  is_recalled: Bool,
}

pub fn OutingRow.ends_at(self) -> Moment {
  claim result == @starts_at + 1m * @minutes

  calendar.slot_end(@starts_at, @minutes)
}

pub data Occupant is Row { id: Id<Members>, name: Text, person: Person }

// An outing as it stands at the moment `now`. Only loading makes one, and every decision and reply
// is made from one.
pub type Outing {
  pub readonly row: OutingRow,
  pub readonly boat: Boat,
  pub readonly occupants: List<Occupant?>,  // one for each of the boat's seats
  pub readonly now: Now,
}
  // No outing is requested or approved once its slot or its day is over.
  claim if is_late(@row, @now) { @row.state is not :requested | :approved }

// For the claims, which share nothing with `Now.is_late`.
spec fn is_late(row: OutingRow, now: Now) -> Bool {
  row.starts_at < now.today.start or row.starts_at + 1m * row.minutes <= now.moment
}

pub fn Outing.crew(self) -> Crew {
  claim is_crew_of(result, self)

  boat = @boat.details.value
  Crew {
    seats: List.filled_by(boat.seats.size, at => Seat {
      kind: boat.seats[at],
      person: @occupants[at]?.person,
    }),
    steering_seat: boat.steering_seat,
    min_average: boat.min_average_kg,
    max_average: boat.max_average_kg,
  }
}

pub fn Outing.facts(self, required: Requirement) -> Facts {
  claim are_facts_of(result, self) and result.required == required

  Facts {
    outing_id: @row.id.value,
    coach_id: @row.coach_id,
    starts_at: @row.starts_at,
    ends_at: @row.ends_at(),
    state: @row.state,
    revision: @row.revision,
    is_recalled: @row.is_recalled,
    boat_id: @row.boat_id.value,
    people: @occupants.map(occupant => occupant?.id.value),
    crew: @crew(),
    required,
    now: @now,
  }
}

pub fn Outing.plan(self) -> Plan {
  claim result.boat_id == @row.boat_id and result.starts_at == @row.starts_at
  claim result.minutes == @row.minutes
  claim result.crew.size == @occupants.size
  claim every at, member in result.crew { member == @occupants[at]?.id }

  Plan {
    boat_id: @row.boat_id,
    starts_at: @row.starts_at,
    minutes: @row.minutes,
    crew: @occupants.map(occupant => occupant?.id),
  }
}

// The crew is in this outing's boat, and each of its seats has whoever sits there.
pub spec fn is_crew_of(crew: Crew, outing: Outing) -> Bool {
  boat = outing.boat.details.value
  crew.steering_seat == boat.steering_seat
    and crew.min_average == boat.min_average_kg
    and crew.max_average == boat.max_average_kg
    and crew.seats.size == boat.seats.size
    and every at, seat in crew.seats {
      seat.kind == boat.seats[at]
        and outing.occupants.get(at) is some(occupant)
        and seat.person == occupant?.person
    }
}

pub spec fn are_facts_of(facts: Facts, outing: Outing) -> Bool {
  facts.outing_id == outing.row.id.value
    and facts.coach_id == outing.row.coach_id
    and facts.starts_at == outing.row.starts_at
    and facts.ends_at == outing.row.starts_at + 1m * outing.row.minutes
    and facts.state == outing.row.state
    and facts.revision == outing.row.revision
    and facts.is_recalled == outing.row.is_recalled
    and facts.boat_id == outing.row.boat_id.value
    and facts.people.size == outing.occupants.size
    and (every at, person in facts.people { person == outing.occupants[at]?.id.value })
    and is_crew_of(facts.crew, outing)
    and facts.now == outing.now
}

// ## Loading

data Seated is Row { outing_id: Id<Outings>, number: Int, occupant: Occupant }

// How many outings to load at once from a list that has no limit, so that a long one neither runs
// out of memory nor holds up other requests.
pub const batch_size = 100

const slot_end: Sql = "outing.starts_at + outing.minutes * interval '1 minute'"

// `Now.is_late` in SQL. The two have to agree, or a list by state would show outings in another.
fn late(now: Now) -> sql.Where<Outings> {
  "starts_at < {now.today.start} or {slot_end} <= {now.moment}"
}

// Every late outing has started, and saying so lets an index find them.
fn saved_and_late(state: State, now: Now) -> sql.Where<Outings> {
  "state = {state} and starts_at < {now.moment} and ({late(now)})"
}

// The outings that are in this state at that moment, whichever one was last saved.
pub fn in_state(state: State, now: Now) -> sql.Rows<Outings> {
  match state {
    :requested | :approved => access.outings().where("state = {state} and not ({late(now)})")
    :expired => access.outings().where_any([
      "state = 'expired'",
      saved_and_late(:requested, now),
      saved_and_late(:approved, now),
    ])
    else => access.outings().where("state = {state}")
  }
}

// Fills in each outing's boat and crew, in two statements however many there are.
pub fn load_all(edit tx: Tx, rows: [OutingRow], now: Now) -> List<Outing> {
  // No outing is dropped, and none of the seats that were read is lost or goes to another crew.
  claim if succeeds {
    result.size == rows.size
      and every at, outing in result { is_loaded_from(outing, rows[at], now) }
  }

  claim if succeeds {
    any Tx.all<Seated>(_, _) returned seated {
      every outing in result { is_seated_as(outing, seated) }
    }
  }

  boats =
    tx.all<Boat>("select * from {access.boats()} where id = any({rows.map(each => each.boat_id)})")
  seated = tx.all<Seated>("""
    select seat.outing_id, seat.number, member.id, member.name, member.side,
      member.weight_kg as weight, qualification.level
    from {access.seats()}
    join {access.members()} on member.id = seat.member_id
    left join {access.qualifications()} on qualification.id = member.qualification_id
    where seat.outing_id = any({rows.map(each => each.id)})
    """)

  by_outing = seated.group_by(each => each.outing_id)
  rows.map(each => assemble(each, boats, by_outing.get(each.id) else [], now))
}

fn assemble(row: OutingRow, boats: [Boat], seated: [Seated], now: Now) -> Outing {
  proved require every each in seated { each.outing_id == row.id }
  claim is_loaded_from(result, row, now)
  claim result.boat.id == row.boat_id and boats.has(result.boat)
  claim result.occupants.size == result.boat.details.value.seats.size
  claim is_seated_as(result, seated)

  boat = boats.first_where(boat => boat.id == row.boat_id)
    else panic("a foreign key keeps an outing's boat")
  var occupants = List<Occupant?>.filled(boat.details.value.seats.size, none)
  for each in seated { occupants[each.number - 1] = each.occupant }
  state = lifecycle.state_at(now, row.state, row.starts_at, row.ends_at())
  Outing { row: OutingRow { ..row, state }, boat, occupants, now }
}

// It's just as it was saved, except that a request or an approval that's late has expired.
spec fn is_loaded_from(outing: Outing, saved: OutingRow, now: Now) -> Bool {
  has_expired = saved.state is :requested | :approved and is_late(saved, now)
  outing.now == now
    and outing.row == if has_expired { OutingRow { ..saved, state: :expired } } else { saved }
}

// A seat is empty only if no row names it, and otherwise has the person that a row puts there.
spec fn is_seated_as(outing: Outing, seated: [Seated]) -> Bool {
  every at, occupant in outing.occupants {
    match occupant {
      none => every each in seated { each.outing_id != outing.row.id or each.number != at + 1 }
      some(found) => any each in seated {
        each.outing_id == outing.row.id and each.number == at + 1 and each.occupant == found
      }
    }
  }
}

pub fn load(edit tx: Tx, id: Id<Outings>) -> Outing {
  row = error.found(tx.find<OutingRow>(access.outings(), id))
  load_all(edit tx, [row], calendar.now())[0]
}

// Finds the outings that could be in the way of any of these, in order of id. They have one of the
// same boats or people, and are launched, or were approved for part of one of the same slots.
// Each of those slots is taken to be longer by `extra`.
pub fn rivals_of(edit tx: Tx, outings: [Outing], extra: Duration = 0s) -> List<Rival> {
  boats = outings.map(outing => outing.row.boat_id)
  people = outings.flat_map(outing => outing.occupants.filter_map(occupant => occupant?.id))

  // With `id in` for `any(array(…))`, Postgres expects so many rows that it stops to compile this.
  tx.all<Rival>("""
    with slot as (
      select distinct starts_at, {slot_end} + {extra}::interval as ends_at from {access.outings()}
      where id = any({outings.map(outing => outing.row.id)})
    ), near as (
      select id, state, starts_at, minutes, boat_id,
        array(select member_id from {access.seats()} where seat.outing_id = outing.id) as people
      from {access.outings()} where id = any(array(
        select outing.id from slot join {access.outings()} on outing.state = 'approved'
          and outing.starts_at > slot.starts_at - {1m * calendar.max_minutes}::interval
          and outing.starts_at < slot.ends_at and {slot_end} > slot.starts_at
        union select id from {access.outings()} where state = 'launched')))
    select * from near where boat_id = any({boats}) or people && {people}::bigint[] order by id
    """)
}

// ## Saving

pub fn add(edit tx: Tx, coach: Coach, plan: Plan) -> Id<Outings> {
  plan.check(edit tx)
  id = row.required(tx.execute_one<Id<Outings>>("""
    insert into {access.outings_to_edit()} (coach_id, boat_id, starts_at, minutes)
    values ({coach.id}, {plan.boat_id}, {plan.starts_at}, {plan.minutes}) returning id
    """))

  add_seats(edit tx, id, plan)
  id
}

pub fn save(edit tx: Tx, move: Move) {
  proved require move.to is not :draft  // That takes a new revision, which `change_plan` gives it.

  var changes: sql.Assign<Outings, sql.Everyone> = "state = {move.to}"
  if move.to is :launched { changes.add("launched_at = {move.at}") }
  if move.to is :returned { changes.add("returned_at = {move.at}") }
  tx.must_change("update {access.outings_to_edit()} set {changes} where id = {move.outing_id}")
}

pub fn save_extension(edit tx: Tx, extension: Extension) {
  tx.must_change("""
    update {access.outings_to_edit()} set minutes = minutes + {extension.extra_minutes}
    where id = {extension.outing_id}
    """)
}

pub fn save_recall(edit tx: Tx, recall: Recall) {
  tx.must_change(
    "update {access.outings_to_edit()} set is_recalled = true where id = {recall.outing_id}"
  )
}

// The database doesn't know what time it is, and refuses any change that leaves an approved row
// unfit or approves one that clashes with it. So the approvals that have expired are saved as such
// before a recheck, an approval or an extension passes over them.
pub fn save_expired_approvals(edit tx: Tx, now: Now) {
  late = access.outings_to_edit().where(saved_and_late(:approved, now))
  tx.execute("update {late} set state = 'expired'")
}

pub fn change_plan(edit tx: Tx, move: Move, plan: Plan) {
  proved require move.to is :draft  // Changing a crew always means asking again.

  plan.check(edit tx)
  id = Id<Outings>(move.outing_id)
  tx.must_change("""
    update {access.outings_to_edit()}
    set state = {move.to}, revision = revision + 1, boat_id = {plan.boat_id},
      starts_at = {plan.starts_at}, minutes = {plan.minutes}
    where id = {id}
    """)

  tx.execute("delete from {access.seats_to_edit()} where outing_id = {id}")
  add_seats(edit tx, id, plan)
}

data SeatRow is Row { outing_id: Id<Outings>, number: Int, member_id: Id<Members> }

fn add_seats(edit tx: Tx, outing_id: Id<Outings>, plan: Plan) {
  var seats = List<SeatRow>()
  for at, member in plan.crew {
    if member is some(member_id) { seats.push(SeatRow { outing_id, number: at + 1, member_id }) }
  }

  _ = tx.insert_all(access.seats_to_edit(), seats)
}

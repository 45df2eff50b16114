// How an outing is shown.
import json { Json }
import server/row_ids { Id }
import ./access { Boats, Members, Outings }
import ./board { Occupant, Outing }
import ./boats { Boat }
import ./bookings { Rival }
import ./fitness { Problem, Requirement, SeatKind }
import ./lifecycle { Facts, State }

pub data BoatName is Json { id: Id<Boats>, name: Text }
pub data MemberName is Json { id: Id<Members>, name: Text }

pub data SeatView { number: Int, kind: SeatKind, steers: Bool, member: MemberName? }
pub SeatView is Json { writes_null = true }

pub data OutingView is Json {
  id: Id<Outings>,
  coach_id: Int,
  starts_at: Moment,
  minutes: Int,
  ends_at: Moment,
  state: State,
  revision: Int,
  boat: BoatName,
  seats: List<SeatView>,
  problems: List<Problem>?,  // what would stop an approval now, while it can still be changed
  launched_at: Moment?,
  returned_at: Moment?,
  overdue: Bool?,   // none unless it's launched
  recalled: Bool?,  // the same, except that once it's true it stays so
}

pub fn of_boat(boat: Boat) -> BoatName { BoatName { id: boat.id, name: boat.details.value.name } }

pub fn of_member(member: Occupant) -> MemberName { MemberName { id: member.id, name: member.name } }

fn problems_of(facts: Facts, rivals: [Rival]) -> List<Problem> {
  claim result.is_empty()
    == (fitness.is_fit(facts.crew, facts.required) and bookings.is_free(facts, rivals))

  facts.crew.problems(facts.required)
    + bookings.clashes(facts, rivals).map(clash => Problem.double_booked(clash))
}

pub fn of_outing(outing: Outing, required: Requirement, rivals: [Rival]) -> OutingView {
  // The captain is shown a revision beside the very boat, slot and people that it stands for.
  claim result.id == outing.row.id and result.state == outing.row.state
  claim result.revision == outing.row.revision
  claim result.boat.id == outing.boat.id and result.starts_at == outing.row.starts_at
  claim result.minutes == outing.row.minutes and result.ends_at == outing.row.ends_at()
  claim result.seats.size == outing.boat.details.value.seats.size
  claim every at, seat in result.seats {
    seat.number == at + 1
      and seat.kind == outing.boat.details.value.seats[at]
      and seat.steers == (seat.number == outing.boat.details.value.steering_seat)
      and seat.member?.id == outing.occupants[at]?.id
      and seat.member?.name == outing.occupants[at]?.name
  }

  claim (result.recalled == true) == outing.row.is_recalled

  // A crew is overdue from the end of its slot until it's back.
  claim result.launched_at == outing.row.launched_at
    and result.returned_at == outing.row.returned_at
  claim (result.overdue is not none) == (result.state is :launched)
  claim if result.overdue is some(is_overdue) {
    is_overdue == (outing.now.moment >= result.ends_at)
  }

  boat = outing.boat.details.value
  is_out = outing.row.state is :launched
  OutingView {
    id: outing.row.id,
    coach_id: outing.row.coach_id,
    starts_at: outing.row.starts_at,
    minutes: outing.row.minutes,
    ends_at: outing.row.ends_at(),
    state: outing.row.state,
    revision: outing.row.revision,
    boat: of_boat(outing.boat),
    seats: List.filled_by(boat.seats.size, at => SeatView {
      number: at + 1,
      kind: boat.seats[at],
      steers: at + 1 == boat.steering_seat,
      member: outing.occupants[at].map(member => of_member(member)),
    }),
    problems: if outing.row.state.can_be_changed() {
      problems_of(outing.facts(required), rivals)
    } else {
      none
    },
    launched_at: outing.row.launched_at,
    returned_at: outing.row.returned_at,
    overdue: if is_out { outing.now.is_slot_over(outing.row.ends_at()) } else { none },
    recalled: if is_out or outing.row.is_recalled { outing.row.is_recalled } else { none },
  }
}

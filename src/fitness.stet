// Whether a crew is fit to launch. These rules read no table and no clock.
import error { Sentence }
import json { Json }
import sql { Row }
import ./bookings { Clash }

pub type Kilograms = Decimal(1)
pub type Weight = Kilograms where 0 < it < 1000

// Where a rower can take an oar.
pub type Side = left | right | either
pub Side is Json
pub Side is Row

// A seat has an oar on the left or on the right, or else it's the cox's.
pub type SeatKind = left | right | cox
pub SeatKind is Json
pub SeatKind is Row

// A steering qualification's rank. A higher one covers all of those below it.
pub type Level = Int

pub data Person is Row {
  side: Side?,  // none for someone who only coxes
  weight: Weight,
  level: Level?,  // none for someone who has no steering qualification
}

pub data Seat { kind: SeatKind, person: Person? }

pub const max_seats = 64
pub type Seats = List<Seat> where it.size <= max_seats

// A boat and the people in it. Seats are numbered from 1.
pub data Crew { seats: Seats, steering_seat: Int, min_average: Weight, max_average: Weight }

// What the river asks of whoever steers.
pub type Requirement = at_least(Level) | closed

pub fn Requirement.is_no_harder_than(self, other: Requirement) -> Bool {
  :at_least(theirs) = other else return true
  self is :at_least(ours) and ours <= theirs
}

pub data InSeat { seat: Int }

pub type Problem =
  | empty_seat(InSeat)
  | wrong_side(InSeat)
  | too_light
  | too_heavy
  | steerer_unqualified
  | river_closed
  | double_booked(Clash)  // This one depends on other outings, so bookings.stet finds it.

pub Problem is Json { tag = :member("code") }

pub fn Problem.reason(self) -> Sentence {
  match self {
    :empty_seat(at) => "seat {at.seat} is empty"
    :wrong_side(at) => "the person in seat {at.seat} can't row on that side"
    :too_light => "the rowers are too light for the boat"
    :too_heavy => "the rowers are too heavy for the boat"
    :steerer_unqualified => "nobody who is qualified for the river is steering"
    :river_closed => "the river is closed"
    :double_booked(clash) => bookings.clash_reason(clash.outing_id)
  }
}

table suits(side: Side?, kind: SeatKind) -> Bool {
  _                             | :cox   => true
  some(:left) or some(:either)  | :left  => true
  some(:right) or some(:either) | :right => true
  _                             | _      => false
}

fn seat_problems(seats: [Seat]) -> List<Problem> {
  claim result.is_empty() == seats.all(seat => is_well_filled(seat))

  var found = List<Problem>()
  for at, seat in seats {
    here = InSeat { seat: at + 1 }
    match seat.person {
      none => found.push(:empty_seat(here))
      some(person) => if not suits(person.side, seat.kind) { found.push(:wrong_side(here)) }
    }
  }

  found
}

// Compares totals, so that no average is rounded. There's no average until every oar is taken.
fn Crew.weight_problem(self) -> Problem? {
  claim if @seats.all(seat => seat.person is not none) { (result is none) == weight_fits(self) }

  var total = 0, rowers = 0
  for seat in @seats {
    if seat.kind is :cox { continue }
    total += (try seat.person).weight.units
    rowers += 1
  }

  if total < @min_average.units * rowers { return :too_light }
  if total > @max_average.units * rowers { return :too_heavy }
  none
}

// Returns why the river keeps this crew ashore, or none if it doesn't.
pub fn Crew.steering_problem(self, required: Requirement) -> Problem? {
  claim (result is none) == is_well_steered(self, required)

  :at_least(least) = required else return :river_closed
  if @steerer()?.level is some(level) and level >= least { none } else { :steerer_unqualified }
}

fn Crew.steerer(self) -> Person? {
  if 1 <= @steering_seat <= @seats.size { @seats[@steering_seat - 1].person } else { none }
}

// Returns all that stops this crew from being approved.
pub fn Crew.problems(self, required: Requirement) -> List<Problem> {
  claim result.is_empty() == is_fit(self, required)

  var found = seat_problems(@seats)
  if @weight_problem() is some(problem) { found.push(problem) }
  if @steering_problem(required) is some(problem) { found.push(problem) }
  found
}

// ## The rule, in SPEC.md's words
// These share nothing with the code above, so that one slip can't change both.

pub spec fn is_fit(crew: Crew, required: Requirement) -> Bool {
  crew.seats.all(seat => is_well_filled(seat))
    and weight_fits(crew)
    and is_well_steered(crew, required)
}

spec fn is_well_filled(seat: Seat) -> Bool {
  person = seat.person else return false
  match seat.kind {
    :left => person.side is some(:left) or person.side is some(:either)
    :right => person.side is some(:right) or person.side is some(:either)
    :cox => true
  }
}

// In tenths of a kilogram.
spec fn rowing_weight(seat: Seat) -> Int {
  if seat.kind is not :cox and seat.person is some(person) { person.weight.units } else { 0 }
}

spec fn weight_fits(crew: Crew) -> Bool {
  rowers = crew.seats.count(seat => seat.kind is not :cox)
  total = crew.seats.sum(seat => rowing_weight(seat))
  crew.min_average.units * rowers <= total <= crew.max_average.units * rowers
}

pub spec fn is_well_steered(crew: Crew, required: Requirement) -> Bool {
  required is :at_least(least)
    and 1 <= crew.steering_seat <= crew.seats.size
    and crew.seats[crew.steering_seat - 1].person is some(person)
    and person.level is some(level)
    and level >= least
}

// ## Harm that must never be done

// No crew goes out on a closed river, a seat short, or with nobody aboard who has learned to steer.
pub proof fn no_unsafe_crew_passes(crew: Crew, required: Requirement) {
  claim if crew.problems(required).is_empty() {
    required is not :closed
      and crew.seats.all(seat => seat.person is not none)
      and crew.seats.any(seat => seat.person is some(person) and person.level is not none)
  }
}

// A crew that may go out on a harder river is never kept off an easier one.
pub proof fn an_easier_river_grounds_nobody(crew: Crew, easier: Requirement, harder: Requirement) {
  claim if easier.is_no_harder_than(harder) and crew.problems(harder).is_empty() {
    crew.problems(easier).is_empty()
  }
}

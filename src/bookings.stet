// Which outings want the same boat or the same people. These rules read no table and no clock.
import error { Sentence }
import json { Json }
import sql { Row }
import ./calendar { Minutes, Now }
import ./lifecycle { Facts, State }

// An outing that may be in the way. Its `state` is the one that was last saved.
pub data Rival is Row {
  id: Int,
  state: State,
  starts_at: Moment,
  minutes: Minutes,
  boat_id: Int,
  people: List<Int>,
}

// `seats` are those of the outing that has the problem, and not of the one that's named.
pub data Clash is Json { outing_id: Int, boat: Bool, seats: List<Int> }

// A clash with that outing, in words.
pub fn clash_reason(outing_id: Int) -> Sentence {
  "outing {outing_id} has booked the boat or someone in it"
}

// The numbers of the seats whose people are in the rival too, lowest first.
fn shared_seats(facts: Facts, rival: Rival) -> List<Int> {
  claim result.is_empty() == not shares_someone(facts, rival)
  claim are_shared_seats(result, facts, rival)

  var seats = List<Int>()
  for at, person in facts.people {
    if person is some(id) and rival.people.has(id) { seats.push(at + 1) }
  }

  seats
}

fn clash_with(facts: Facts, rival: Rival) -> Clash? {
  claim (result is not none) == is_booked_by(facts, rival)
  claim if result is some(clash) { describes(clash, facts, rival) }

  ends_at = calendar.slot_end(rival.starts_at, rival.minutes)
  state = lifecycle.state_at(facts.now, rival.state, rival.starts_at, ends_at)
  if rival.id == facts.outing_id or state is not :approved | :launched { return none }
  if ends_at <= facts.starts_at or facts.ends_at <= rival.starts_at { return none }

  (boat, seats) = (rival.boat_id == facts.boat_id, shared_seats(facts, rival))
  if boat or not seats.is_empty() { Clash { outing_id: rival.id, boat, seats } } else { none }
}

// Returns one for each rival that has booked the outing's boat or people for part of its slot.
pub fn clashes(facts: Facts, rivals: [Rival]) -> List<Clash> {
  claim result.is_empty() == is_free(facts, rivals)
  claim every rival in rivals {
    if is_booked_by(facts, rival) {
      any clash in result { describes(clash, facts, rival) }
    }
  }

  claim every clash in result {
    any rival in rivals {
      is_booked_by(facts, rival) and describes(clash, facts, rival)
    }
  }

  rivals.filter_map(rival => clash_with(facts, rival))
}

// Returns the id of a launched rival that has the outing's boat or any of its people, in any slot.
pub fn still_out(facts: Facts, rivals: [Rival]) -> Int? {
  claim (result is none) == is_all_ashore(facts, rivals)

  rivals.first_where(rival => {
    rival.state is :launched
      and (rival.boat_id == facts.boat_id or not shared_seats(facts, rival).is_empty())
  })?.id
}

// ## The rules, in README.md's and NOTES.md's words
// These share nothing with the code above, so that one slip can't change both.

pub spec fn is_free(facts: Facts, rivals: [Rival]) -> Bool {
  every rival in rivals { not is_booked_by(facts, rival) }
}

pub spec fn is_all_ashore(facts: Facts, rivals: [Rival]) -> Bool {
  every rival in rivals {
    if rival.state is :launched {
      rival.boat_id != facts.boat_id and not shares_someone(facts, rival)
    }
  }
}

spec fn is_booked_by(facts: Facts, rival: Rival) -> Bool {
  rival.id != facts.outing_id
    and has_booking(rival, facts.now)
    and facts.starts_at < rival.starts_at + 1m * rival.minutes
    and rival.starts_at < facts.ends_at
    and (rival.boat_id == facts.boat_id or shares_someone(facts, rival))
}

// It has launched, or has an approval that hasn't expired.
spec fn has_booking(rival: Rival, now: Now) -> Bool {
  rival.state is :launched
    or (rival.state is :approved
      and rival.starts_at >= now.today.start
      and now.moment < rival.starts_at + 1m * rival.minutes)
}

spec fn shares_someone(facts: Facts, rival: Rival) -> Bool {
  any person in facts.people { person is some(id) and rival.people.has(id) }
}

spec fn describes(clash: Clash, facts: Facts, rival: Rival) -> Bool {
  clash.outing_id == rival.id
    and clash.boat == (rival.boat_id == facts.boat_id)
    and are_shared_seats(clash.seats, facts, rival)
}

spec fn are_shared_seats(seats: [Int], facts: Facts, rival: Rival) -> Bool {
  seats.is_sorted()
    and (every seat in seats { 1 <= seat <= facts.people.size })
    and every at, person in facts.people {
      seats.has(at + 1) == (person is some(id) and rival.people.has(id))
    }
}

// ## For claims about harm

pub spec fn holds_at(rival: Rival, instant: Moment, now: Now) -> Bool {
  has_booking(rival, now) and rival.starts_at <= instant < rival.starts_at + 1m * rival.minutes
}

// They're in different boats, and nobody is in both.
pub spec fn is_apart(facts: Facts, rival: Rival) -> Bool {
  rival.boat_id != facts.boat_id and every id in rival.people { not facts.people.has(some(id)) }
}

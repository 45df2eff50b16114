// What a coach decides about an outing. To change any of it is to change the crew.
import error
import json { Json }
import server/db { Tx }
import server/row_ids { Id }
import ./access { Boats, Members }
import ./boats { Boat }
import ./calendar { Minutes }

pub data Plan is Json {
  boat_id: Id<Boats>,
  starts_at: Moment,
  minutes: Minutes = 90,
  crew: List<Id<Members>?>,  // one for each of the boat's seats, and none for one that's empty
}

// Fails with 400 if these people couldn't sit in this boat. Whether they suit it is only asked at
// approval, so that a coach can save a crew that's half done.
pub fn Plan.check(self, edit tx: Tx) {
  boat = tx.find<Boat>(access.boats(), @boat_id)
    else fail error.bad_request("there's no such boat", code: "unknown_boat")
  seats = boat.details.value.seats.size
  error.check(@crew.size == seats, "the crew needs {seats} entries", code: "wrong_crew_size")

  seated = @crew.filter_map(member => member)
  error.check(Set.of(seated).size == seated.size, "nobody can take two seats", code: "seated_twice")
  known = tx.all<Int>("select id from {access.members()} where id = any({seated})")
  error.check(known.size == seated.size, "there's no such member", code: "unknown_member")
}

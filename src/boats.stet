// The club's boats.
import error
import format { Flat }
import json { Json }
import sql { Row }
import server/db { Page, Tx }
import server/http { Created }
import server/row
import server/row_ids { Id }
import server/verbs { Verbs }
import ./access { Boats, Captain, Identity, Official }
import ./fitness { SeatKind, Weight }
import ./inputs { Name, Paging }
import ./stops

pub fn add_routes(edit router: http.Router<Identity>) {
  router.read("GET /boats", list_boats)
  router.read("GET /boats/:id", show_boat)
  router.change("POST /boats", add_boat)
  router.change("PATCH /boats/:id", change_boat)
}

type Rigging = List<SeatKind> where it.size <= fitness.max_seats

pub data Details is Json, Row {
  name: Name,
  seats: Rigging,  // numbered from 1
  steering_seat: Int,
  min_average_kg: Weight,
  max_average_kg: Weight,
}

pub data Boat is Json, Row { id: Id<Boats>, details: Flat<Details> }

fn Details.check(self) {
  error.check(@min_average_kg <= @max_average_kg, "the weight range is upside down")
  error.check(@seats.any(kind => kind is not :cox), "a boat needs a seat with an oar")
  error.check(1 <= @steering_seat <= @seats.size, "the steering seat isn't one of the boat's")
  for at, kind in @seats {
    if kind is :cox {
      error.check(at + 1 == @steering_seat, "a cox has to be the one who steers")
    }
  }
}

fn list_boats(_: Official, paging: Paging) -> Page<Boat> {
  db.page<Boat>(access.boats(), "id", paging.page())
}

fn show_boat(_: Official, id: Id<Boats>) -> Boat { error.found(db.find<Boat>(access.boats(), id)) }

fn add_boat(captain: Captain, edit tx: Tx, new: Details) -> Created<Boat> {
  new.check()
  Created(row.required(tx.execute_one<Boat>("""
    insert into {access.boats_to_edit(captain)}
      (name, seats, steering_seat, min_average_kg, max_average_kg)
    values (
      {new.name}, {new.seats}::text[], {new.steering_seat}, {new.min_average_kg},
      {new.max_average_kg})
    returning *
    """)))
}

// A boat recalls nobody, so its reply has no list of those.
data Changed is Json { boat: Flat<Boat>, withdrawn_outing_ids: List<Int> }

fn change_boat(
  captain: Captain,
  edit tx: Tx,
  id: Id<Boats>,
  patch: http.Patch<Details>,
) -> Changed {
  claim if succeeds {
    any stops.apply<Boat>(_, _, _) returned outcome {
      result.withdrawn_outing_ids == outcome.withdrawn_outing_ids
    }
  }

  before = error.found(tx.find<Boat>(access.boats(), id))
  was = before.details.value
  details = patch.applied_to(was)

  // Outings refer to seats by number, and past ones have to keep their meaning.
  error.check(
    details.seats == was.seats and details.steering_seat == was.steering_seat,
    "a boat's seats can't be changed, so add it again with its new rigging",
  )

  details.check()
  outcome = stops.apply(edit tx, :waiting, (edit open, _) => {
    after = Boat { id, details: Flat(details) }
    open.save(access.boats_to_edit(captain), before, after)
    after
  })

  Changed { boat: outcome.changed, withdrawn_outing_ids: outcome.withdrawn_outing_ids }
}

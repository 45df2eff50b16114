// The captain's question: which of today's crews would a status keep ashore? It changes nothing.
import json { Json }
import server/db { Tx }
import server/http
import server/row_ids { Id }
import server/verbs { Verbs }
import ./access { Captain, Identity, Outings }
import ./board { Outing, OutingRow }
import ./calendar
import ./lifecycle { State }
import ./river { Status }
import ./river_rules
import ./views { BoatName, MemberName }

pub fn add_routes(edit router: http.Router<Identity>) {
  router.query("GET /river/grounded", list_grounded)
}

data Question is http.Query { status: Status }

data Grounded {
  outing_id: Id<Outings>,
  coach_id: Int,
  starts_at: Moment,
  state: State,
  boat: BoatName,
  steerer: MemberName?,  // none if that seat is empty
}

Grounded is Json { writes_null = true }

data Answer is Json { status: Status, crews: List<Grounded> }

fn list_grounded(_: Captain, edit tx: Tx, question: Question) -> Answer {
  required = river_rules.requirement_at(edit tx, question.status)
  now = calendar.now()
  rows = tx.all<OutingRow>("""
    select * from {access.outings()}
    where starts_at >= {now.today.start} and starts_at < {now.today.end} order by starts_at, id
    """)

  var crews = List<Grounded>()
  for batch in rows.chunks(board.batch_size) {
    for outing in board.load_all(edit tx, batch, now) {
      if lifecycle.is_grounded(outing.facts(required)) { crews.push(show(outing)) }
    }
  }

  Answer { status: question.status, crews }
}

fn show(outing: Outing) -> Grounded {
  // The captain is given the name of whoever sits in that outing's steering seat.
  claim result.outing_id == outing.row.id
  claim outing.occupants.get(outing.boat.details.value.steering_seat - 1) is some(steerer)
    and result.steerer?.id == steerer?.id
    and result.steerer?.name == steerer?.name

  boat = outing.boat.details.value
  Grounded {
    outing_id: outing.row.id,
    coach_id: outing.row.coach_id,
    starts_at: outing.row.starts_at,
    state: outing.row.state,
    boat: views.of_boat(outing.boat),
    steerer: outing.occupants[boat.steering_seat - 1].map(member => views.of_member(member)),
  }
}

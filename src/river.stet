// The river's status, as the captain last posted it.
import json { Json }
import sql { Row }
import server/db { Tx }
import server/http
import server/row
import server/verbs { Verbs }
import ./access { Captain, Identity, Official }
import ./fitness { Requirement }
import ./river_rules
import ./stops { Outcome }

pub fn add_routes(edit router: http.Router<Identity>) {
  router.query("GET /river", show_river)
  router.change("PUT /river", post_status)
}

// From the best to the worst.
pub type Status = green | amber | red | black
pub Status is Json
pub Status is Row

pub data River is Json, Row { status: Status, posted_at: Moment }

pub fn current(edit tx: Tx) -> River {
  row.required(tx.one<River>("select status, posted_at from {access.river()}"))
}

pub fn requirement_now(edit tx: Tx) -> Requirement {
  claim if succeeds {
    any current(_) returned river { river_rules.requirement_at(_, river.status) returned result }
  }

  status = current(edit tx).status
  river_rules.requirement_at(edit tx, status)
}

fn show_river(_: Official, edit tx: Tx) -> River { current(edit tx) }

data NewStatus is Json { status: Status }

fn post_status(captain: Captain, edit tx: Tx, new: NewStatus) -> Outcome<River> {
  stops.apply(edit tx, :waiting_and_launched, (edit open, now) => {
    river = access.river_to_edit(captain)
    open.execute("update {river} set status = {new.status}, posted_at = {now.moment}")
    River { status: new.status, posted_at: now.moment }
  })
}

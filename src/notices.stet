// How a coach learns that a crew can't go, or has to come in. A notice is saved in the same
// transaction as what it reports, and stays in the coach's list until they dismiss it.
import json { AsText, Json }
import sql { Row }
import server/db { Page, Tx }
import server/http
import server/verbs { Verbs }
import ./access { Coach, Identity }
import ./fitness { Problem }
import ./inputs { Paging }
import ./lifecycle { Facts, Move, Recall, State }
import ./river { Status }

pub fn add_routes(edit router: http.Router<Identity>) {
  router.read("GET /notices", list_notices)
  router.change("DELETE /notices/:id", dismiss)
}

// All but its id are as they were when the notice was sent.
data Notice is Json, Row {
  id: Int,
  outing_id: Int,
  state: State,
  // true for a recall, which is the only notice of a launched outing, or else none
  recalled: Bool?,
  river: Status,
  problems: AsText<List<Problem>>,
  sent_at: Moment,
}

pub fn send(edit tx: Tx, facts: Facts, move: Move) {
  proved require facts.outing_id == move.outing_id  // So it goes to that outing's own coach.

  add(edit tx, facts, move.to)
}

pub fn send_recall(edit tx: Tx, facts: Facts, recall: Recall) {
  proved require facts.outing_id == recall.outing_id

  add(edit tx, facts, :launched)
}

fn add(edit tx: Tx, facts: Facts, state: State) {
  problems = AsText(facts.crew.problems(facts.required))
  tx.execute("""
    insert into {access.notices_to_send()} (coach_id, outing_id, state, river, problems, sent_at)
    values (
      {facts.coach_id}, {facts.outing_id}, {state}, (select status from {access.river()}),
      {problems}, {facts.now.moment})
    """)
}

// Changes take turns, so ids are in the order of sending. An earlier release's times may not be.
fn list_notices(coach: Coach, paging: Paging) -> Page<Notice> {
  rows: sql.Rows<Notice> =
    "select *, nullif(state = 'launched', false) as recalled from {access.own_notices(coach)}"
  db.page<Notice>(rows, "id desc", paging.page())
}

// Another coach's notice gets 404.
fn dismiss(coach: Coach, edit tx: Tx, id: Int) {
  tx.must_change("delete from {access.own_notices(coach)} where id = {id}")
}

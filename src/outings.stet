// The routes for outings.
import error
import time { Date }
import server/db { Page, Tx }
import server/http { Created }
import server/row_ids { Id }
import server/verbs { Verbs }
import ./access { Coach, Official, Outings }
import ./board { OutingRow }
import ./calendar
import ./inputs { Paging }
import ./lifecycle { State }
import ./plans { Plan }
import ./river
import ./views { OutingView }

pub fn add_routes(edit router: http.Router<Text>) {
  router.query("GET /outings", list_outings)
  router.query("GET /outings/:id", show_outing)
  router.change("POST /outings", add_outing)
}

data Filter is http.Query { day: Date?, state: State?, coach_id: Int? }

fn list_outings(_: Official, edit tx: Tx, filter: Filter, paging: Paging) -> Page<OutingView> {
  var rows = access.outings()
  if filter.state is some(state) { rows = rows.where("state = {state}") }
  if filter.coach_id is some(coach_id) { rows = rows.where("coach_id = {coach_id}") }
  if filter.day is some(date) {
    day = error.check_field("day", calendar.day_of(date), "is too late")
    rows = rows.where("starts_at >= {day.start} and starts_at < {day.end}")
  }

  page = tx.page<OutingRow>(rows, "starts_at, id", paging.page())
  required = river.requirement_now(edit tx)
  items = board.load_all(edit tx, page.items).map(outing => views.of_outing(outing, required))
  Page { items, next: page.next }
}

fn show_outing(_: Official, edit tx: Tx, id: Id<Outings>) -> OutingView { view(edit tx, id) }

fn add_outing(coach: Coach, edit tx: Tx, plan: Plan) -> Created<OutingView> {
  id = board.add(edit tx, coach, plan)
  Created(view(edit tx, id))
}

fn view(edit tx: Tx, id: Id<Outings>) -> OutingView {
  outing = board.load(edit tx, id)
  views.of_outing(outing, river.requirement_now(edit tx))
}

// The routes for outings.
import error
import json { Json }
import time { Date }
import server/db { Page, Tx }
import server/http { Created }
import server/row_ids { Id }
import server/verbs { Verbs }
import ./access { Captain, Coach, Identity, Official, Outings }
import ./board { Outing, OutingRow }
import ./bookings { Rival }
import ./calendar { ExtraMinutes }
import ./fitness { Requirement }
import ./inputs { Paging }
import ./lifecycle { Action, Actor, Facts, Move, Refusal, State }
import ./notices
import ./plans { Plan }
import ./river
import ./views { OutingView }

pub fn add_routes(edit router: http.Router<Identity>) {
  router.query("GET /outings", list_outings)
  router.query("GET /outings/:id", show_outing)
  router.change("POST /outings", add_outing)
  router.change("PATCH /outings/:id", change_outing)
  router.change("POST /outings/:id/ask", ask)
  router.change("POST /outings/:id/approve", approve)
  router.change("POST /outings/:id/decline", decline)
  router.change("POST /outings/:id/launch", launch)
  router.change("POST /outings/:id/extend", extend)
  router.change("POST /outings/:id/return", come_back)
  router.change("POST /outings/:id/cancel", cancel)
}

data Filter is http.Query { day: Date?, state: State?, coach_id: Int? }

fn list_outings(_: Official, edit tx: Tx, filter: Filter, paging: Paging) -> Page<OutingView> {
  now = calendar.now()
  var rows = if filter.state is some(state) { board.in_state(state, now) } else { access.outings() }
  if filter.coach_id is some(coach_id) { rows = rows.where("coach_id = {coach_id}") }
  if filter.day is some(date) {
    day = error.check_field("day", calendar.day_of(date), "is too late")
    rows = rows.where("starts_at >= {day.start} and starts_at < {day.end}")
  }

  page = tx.page<OutingRow>(rows, "starts_at, id", paging.page())
  required = river.requirement_now(edit tx)
  loaded = board.load_all(edit tx, page.items, now)
  rivals = board.rivals_of(edit tx, loaded)
  Page { items: loaded.map(outing => views.of_outing(outing, required, rivals)), next: page.next }
}

fn show_outing(_: Official, edit tx: Tx, id: Id<Outings>) -> OutingView { view(edit tx, id) }

fn add_outing(coach: Coach, edit tx: Tx, plan: Plan) -> Created<OutingView> {
  id = board.add(edit tx, coach, plan)
  Created(view(edit tx, id))
}

// A request that changes nothing leaves the approval standing.
fn change_outing(
  coach: Coach,
  edit tx: Tx,
  id: Id<Outings>,
  patch: http.Patch<Plan>,
) -> OutingView {
  claim before board.load(_, named) { named == id }

  // Every difference in the boat, the slot or a seat is saved as a change of crew, and nothing
  // else is.
  claim if succeeds {
    any http.Patch<Plan>.applied_to(_, was) returned wanted {
      Outing.plan(_) returned was
        and (wanted != was) == (board.change_plan(plan: wanted) returned _)
    }
  }

  loaded = load_alone(edit tx, id)
  move = decide(loaded.facts(), coach.actor(), :change, loaded.rivals)
  before = loaded.outing.plan()
  after = patch.applied_to(before)
  if after != before { board.change_plan(edit tx, move, after) }
  view(edit tx, id)
}

data MoreTime is Json { extra_minutes: ExtraMinutes }

fn extend(captain: Captain, edit tx: Tx, id: Id<Outings>, more: MoreTime) -> OutingView {
  // The time that was asked for is saved, for the outing that was named.
  claim before board.load(_, named) { named == id }
  claim if succeeds {
    any board.save_extension(_, saved) returned _ { saved.extra_minutes == more.extra_minutes }
  }

  // It isn't a change of crew, and nobody is told.
  claim never uses access.outings_to_edit except [
    board.save_extension,
    board.save_expired_approvals,
  ]
  claim never uses access.seats_to_edit
  claim never uses access.notices_to_send

  loaded = load(edit tx, id, extra: 1m * more.extra_minutes)
  facts = loaded.facts()
  actor = access.as_captain(captain)
  extension = lifecycle.extend(facts, actor, more.extra_minutes, loaded.rivals) catch refusal {
    fail as_error(refusal)
  }

  board.save_expired_approvals(edit tx, facts.now)
  board.save_extension(edit tx, extension)
  view(edit tx, id)
}

fn ask(coach: Coach, edit tx: Tx, id: Id<Outings>) -> OutingView {
  act(edit tx, id, coach.actor(), :ask)
}

data Approval is Json { revision: Int }

fn approve(captain: Captain, edit tx: Tx, id: Id<Outings>, approval: Approval) -> OutingView {
  act(edit tx, id, access.as_captain(captain), :approve(approval.revision))
}

fn decline(captain: Captain, edit tx: Tx, id: Id<Outings>) -> OutingView {
  act(edit tx, id, access.as_captain(captain), :decline)
}

fn launch(official: Official, edit tx: Tx, id: Id<Outings>) -> OutingView {
  act(edit tx, id, access.actor(official), :launch)
}

fn come_back(official: Official, edit tx: Tx, id: Id<Outings>) -> OutingView {
  act(edit tx, id, access.actor(official), :come_back)
}

fn cancel(official: Official, edit tx: Tx, id: Id<Outings>) -> OutingView {
  act(edit tx, id, access.actor(official), :cancel)
}

fn act(edit tx: Tx, id: Id<Outings>, actor: Actor, action: Action) -> OutingView {
  proved require action is not :change

  // The outing that was named is the one that's loaded, and whatever is decided of it is saved.
  claim before board.load(_, named) { named == id }
  claim after lifecycle.act(_, _, _, _) returned decided {
    fails or board.save(move: decided) returned _
  }

  // A coach gets a notice just when the captain declines or cancels.
  claim if succeeds {
    (notices.send returned _) == (actor is :captain and action is :decline | :cancel)
  }

  loaded = load(edit tx, id)
  facts = loaded.facts()
  move = decide(facts, actor, action, loaded.rivals)
  if move.to is :approved { board.save_expired_approvals(edit tx, facts.now) }
  board.save(edit tx, move)
  if actor is :captain and action is :decline | :cancel { notices.send(edit tx, facts, move) }
  view(edit tx, id)
}

fn decide(facts: Facts, actor: Actor, action: Action, rivals: [Rival]) -> Move {
  lifecycle.act(facts, actor, action, rivals) catch refusal { fail as_error(refusal) }
}

fn as_error(refusal: Refusal) -> error.Error {
  match refusal {
    :not_allowed => error.forbidden("that's another coach's outing", code: "not_allowed")
    :wrong_state(state) => error.conflict("the outing's state is {state}", code: "wrong_state")
    :crew_changed => error.conflict("the crew is at another revision", code: "crew_changed")
    :not_today => error.conflict("an outing only launches on its own day", code: "not_today")
    :too_early => error.conflict("the outing starts in over 30 minutes", code: "too_early")
    :day_over => error.conflict("the outing's day is over", code: "day_over")
    :slot_over => error.conflict("the outing's slot is over", code: "slot_over")
    :double_booked(id) => error.conflict(bookings.clash_reason(id), code: "double_booked")
    :still_out(id) =>
      error.conflict("outing {id} is still out with the boat or someone in it", code: "still_out")
    :recalled => error.conflict("the crew has been recalled", code: "recalled")
    :too_long =>
      error.conflict("the outing would last over {calendar.max_minutes} minutes", code: "too_long")
    :unfit(problem) => error.conflict("the crew isn't fit: {problem.reason()}", code: "unfit")
  }
}

// ## Loading and showing one outing

// All that a decision or a reply goes by.
data Loaded { outing: Outing, required: Requirement, rivals: List<Rival> = [] }

fn Loaded.facts(self) -> Facts { @outing.facts(@required) }

// Leaves out the search for rivals, which never stop a change of crew.
fn load_alone(edit tx: Tx, id: Id<Outings>) -> Loaded {
  outing = board.load(edit tx, id)
  Loaded { outing, required: river.requirement_now(edit tx) }
}

// Its rivals are those for a slot that's longer by `extra`.
fn load(edit tx: Tx, id: Id<Outings>, extra: Duration = 0s) -> Loaded {
  var loaded = load_alone(edit tx, id)
  loaded.rivals = board.rivals_of(edit tx, [loaded.outing], extra)
  loaded
}

fn view(edit tx: Tx, id: Id<Outings>) -> OutingView {
  loaded = load(edit tx, id)
  views.of_outing(loaded.outing, loaded.required, loaded.rivals)
}

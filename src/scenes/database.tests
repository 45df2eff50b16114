// These go round the routes, to show that the database refuses a bad write by itself.
import error
import sql
import server/scenarios
import ./club {
  act, approve, approved, at, captain, commit, drafted, eve, kite, launched, lea, mia, nora,
  notice_count, novice_pair, plan, post_river, refusal, requested, rob, state_of, swift, with_club,
}

with scenarios

// Returns "" if the statements are committed together, and otherwise the reason why they aren't.
fn outcome_of_all(statements: [sql.Statement]) -> Text {
  commit(statements) catch e { return e.operator_message() }
  ""
}

fn outcome(statement: sql.Statement) -> Text { outcome_of_all([statement]) }

fn expect_refused(statement: sql.Statement, rule: Str) { expect outcome(statement).contains(rule) }

test "the database never lets an approved crew be unfit" {
  with_club((ann, _) => {
    _ = approved(ann, novice_pair())
    expect_refused("update river set status = 'amber'", "approved_steerer_is_qualified")
    expect_refused("update river set status = 'black'", "approved_steerer_is_qualified")
    expect_refused("update river_rule set qualification_id = 3", "approved_steerer_is_qualified")
    expect_refused("update member set qualification_id = null", "approved_steerer_is_qualified")
    expect_refused("update member set side = 'left'", "approved_seats_are_suited")
    expect_refused("update member set side = null", "approved_seats_are_suited")
    expect_refused("update member set weight_kg = 80.1", "approved_weight_fits")
    expect_refused("update boat set min_average_kg = 75.8", "approved_weight_fits")
    expect outcome("update member set weight_kg = 80") == ""
  })
}

test "the database never lets a crew skip asking" {
  with_club((ann, _) => {
    waiting = approved(ann, novice_pair())
    draft = drafted(ann, novice_pair(at("12:00:00")))
    expect_refused(
      "update outing set state = 'approved' where id = {draft}",
      "state_moves_in_order",
    )
    expect_refused(
      "update outing set state = 'launched' where id = {draft}",
      "state_moves_in_order",
    )
    expect_refused(
      "insert into outing (coach_id, boat_id, starts_at, state) values (1, 1, now(), 'launched')",
      "outing_begins_as_draft",
    )

    expect outcome("update outing set state = 'requested' where id = {draft}") == ""
    expect_refused("update outing set boat_id = 2 where id = {draft}", "changed_outing_is_draft")
    expect_refused("insert into seat values ({draft}, 3, 3)", "seat_is_filled_in_draft")
    expect_refused("delete from seat where outing_id = {draft}", "seat_is_emptied_in_draft")
    expect_refused("update seat set member_id = 3 where number = 1", "seat_is_never_updated")
    expect state_of(waiting) == "approved"
  })
}

test "the database never lets a boat or a slot change under the same revision" {
  with_club((ann, _) => {
    _ = drafted(ann, plan([nora, none]))
    expect_refused("update outing set boat_id = 2", "changed_outing_is_revised")
    expect_refused("update outing set starts_at = now()", "changed_outing_is_revised")
    expect_refused("update outing set minutes = 60", "changed_minutes_are_revised_or_extended")
    expect_refused("update outing set minutes = 721, revision = 2", "outing_minutes_check")
    expect_refused("update outing set revision = 0", "changed_outing_is_revised")
    expect_refused("update outing set revision = 2, state = 'requested'", "outing_is_revised")
    expect_refused("update boat set steering_seat = 2 where id = 1", "rigging_never_changes")
    expect_refused("update boat set seats = array['right', 'left'] where id = 1", "rigging_never")
    expect outcome("update outing set revision = 2, starts_at = now()") == ""
  })
}

fn revision_after(statement: sql.Statement) -> Int {
  expect outcome(statement) == ""
  captain().get("/outings/1").int_at("revision")
}

test "the revision goes up once in each transaction that fills or empties a seat" {
  with_club((ann, _) => {
    for _ in 0..2 { _ = drafted(ann, plan([nora, none])) }
    expect revision_after("insert into seat values (2, 2, 5)") == 1
    expect revision_after("insert into seat values (1, 2, 5)") == 2
    expect revision_after("delete from seat") == 3
    expect revision_after("""
      with forged as (update outing set revised_in = pg_current_xact_id())
      insert into seat values (1, 1, 3)
      """)
      == 4

    _ = act(ann, 1, "ask")
    expect refusal(approve(1, revision: 3)) == "409 crew_changed"
    expect ann.patch("/outings/1", novice_pair()).int_at("revision") == 5
  })
}

fn move_to(state: Str) -> sql.Statement { "update outing set state = {state} where id = 1" }

fn notice_to(coach_id: Int, state: Str = "withdrawn", outing_id: Int = 1) -> sql.Statement {
  """
    insert into notice (coach_id, outing_id, state, river, problems, sent_at)
    values ({coach_id}, {outing_id}, {state}, 'amber', '[]', now())
    """
}

test "the database never withdraws a crew that's still fit" {
  with_club((ann, _) => {
    _ = approved(ann, plan([lea, rob, nora], kite))
    harmless: List<sql.Statement> = [
      "update river set status = 'green'",
      "update river_rule set qualification_id = null where status <> 'green'",
      "update boat set min_average_kg = 75, max_average_kg = 75",
      "update member set side = 'either'",
      "update member set side = null, weight_kg = 40 where id = {nora}",
    ]

    for change in harmless {
      refused = outcome_of_all([change, move_to("withdrawn"), notice_to(1)])
      expect refused.contains("only_withdrawn_if_unfit_launched_if_fit")
    }

    expect outcome(move_to("launched")) == ""
  })
}

test "the database never launches an unfit crew, even one that's approved in the same commit" {
  with_club((ann, _) => {
    _ = requested(ann, plan([lea, rob, nora], kite))
    harmful: List<sql.Statement> = [
      "update river set status = 'amber'",
      "update river set status = 'black'",
      "update boat set min_average_kg = 75.1",
      "update boat set max_average_kg = 74.9",
      "update member set side = 'left'",
      "update member set side = null",
      "update member set qualification_id = case when id = {lea} then 3 end",
    ]

    for change in harmful {
      refused = outcome_of_all([change, move_to("approved"), move_to("launched")])
      expect refused.contains("only_withdrawn_if_unfit_launched_if_fit")
    }

    expect outcome_of_all([move_to("approved"), move_to("launched")]) == ""
  })
}

test "the database never lets an approval be lost quietly" {
  with_club((ann, _) => {
    _ = approved(ann, novice_pair())
    expect_refused(move_to("draft"), "outing_steps_back_in_order")
    expect_refused(move_to("requested"), "outing_steps_back_in_order")

    empty = drafted(ann, plan([none, none]))
    decline: sql.Statement = "update outing set state = 'declined' where id = {empty}"
    expect outcome_of_all([decline, notice_to(1, "declined", empty)])
      .contains("steps_back_in_order")
    expect_refused("delete from outing where id = {empty}", "outing_is_never_deleted")
  })
}

test "the database only lets a request or an approval expire, and never lets it come back" {
  with_club((ann, _) => {
    id = drafted(ann, novice_pair())
    expect_refused(move_to("expired"), "outing_expires_in_order")
    _ = act(ann, id, "ask")
    expect outcome(move_to("expired")) == ""
    for state in ["requested", "approved", "launched"] {
      expect_refused(move_to(state), "_in_order")
    }
  })
}

test "the database never withdraws an approval without a new notice to the crew's own coach" {
  with_club((ann, _) => {
    id = approved(ann, novice_pair())
    _ = post_river("amber")  // This leaves Ann a notice of the same outing, at the same revision.
    _ = post_river("green")
    _ = act(ann, id, "ask")
    expect approve(id).status() == 200

    worsen: sql.Statement = "update river set status = 'amber'"
    withdraw = move_to("withdrawn")
    dismiss: sql.Statement = "delete from notice"
    expect outcome_of_all([worsen, withdraw]).contains("coach_is_told")
    expect outcome_of_all([worsen, withdraw, notice_to(1), dismiss]).contains("coach_is_told")
    expect outcome_of_all([worsen, withdraw, notice_to(2)]).contains("notice_fits_its_outing")
    expect_refused(move_to("declined"), "coach_is_told")
    expect_refused(notice_to(1), "notice_fits_its_outing")
    expect_refused("update notice set coach_id = 2", "notice_is_never_updated")

    expect outcome_of_all([worsen, withdraw, notice_to(1)]) == ""
    expect_refused("update outing set coach_id = 2, state = 'requested'", "outing_keeps_its_coach")
    expect notice_count(ann) == 2
  })
}

test "the database only lets a launched outing be returned, and keeps its times" {
  with_club((ann, _) => {
    id = approved(ann, novice_pair())
    expect_refused(move_to("returned"), "state_moves_in_order")
    expect_refused("update outing set state = 'canceled', launched_at = now()", "recorded_once")
    _ = act(ann, id, "launch")
    for state in ["approved", "canceled", "expired"] { expect_refused(move_to(state), "_in_order") }
    expect_refused("update outing set state = 'draft', revision = 2", "state_moves_in_order")
    expect_refused("update outing set launched_at = null", "times_are_recorded_once")
    expect_refused("update outing set returned_at = now()", "times_are_recorded_once")

    expect outcome(move_to("returned")) == ""
    for state in ["launched", "returned", "canceled"] {
      expect_refused(move_to(state), "_in_order")
    }
  })
}

test "the database never approves a crew whose boat or people are booked" {
  is_launched = each(false, true)
  with_club((ann, _) => {
    booked = approved(ann, novice_pair(at("07:15:00"), 720))
    if is_launched { _ = act(ann, booked, "launch") }
    for (body, is_free) in [
      (plan([mia, eve], swift, at("19:14:59")), false),
      (plan([lea, eve, nora], kite, at("07:00:00"), 16), false),
      (plan([lea, eve, nora], kite, at("07:00:00"), 15), true),
      (plan([lea, eve, mia], kite, at("12:00:00")), true),
      (novice_pair(at("19:15:00")), true),
    ] {
      found = outcome("update outing set state = 'approved' where id = {requested(ann, body)}")
      expect if is_free { found == "" } else { found.contains("new_approval_has_no_clash") }
    }
  })
}

test "the database never launches a boat or a person that's still out" {
  with_club((ann, _) => {
    _ = launched(ann, novice_pair())
    for (body, is_ashore) in [
      (plan([mia, eve], swift, at("12:00:00")), false),
      (plan([lea, eve, nora], kite, at("14:00:00")), false),
      (plan([lea, eve, mia], kite, at("16:00:00")), true),
    ] {
      found = outcome("update outing set state = 'launched' where id = {approved(ann, body)}")
      expect if is_ashore { found == "" } else { found.contains("new_launch_is_not_still_out") }
    }
  })
}

test "the database recalls just the crews that don't qualify, for good, and with a notice" {
  with_club((ann, _) => {
    _ = launched(ann, novice_pair())
    worsen: sql.Statement = "update river set status = 'amber'"
    recall: sql.Statement = "update outing set is_recalled = true"
    told = notice_to(1, "launched")
    expect_refused(worsen, "launched_is_qualified_or_recalled")
    expect_refused("update river_rule set qualification_id = null", "qualified_or_recalled")
    expect_refused("update member set qualification_id = null", "qualified_or_recalled")
    expect outcome_of_all([recall, told]).contains("recalled_once_if_unqualified")
    expect outcome_of_all([worsen, recall]).contains("coach_is_told_of_recall")

    expect outcome_of_all([worsen, recall, told]) == ""
    expect outcome_of_all([
      "update river set status = 'green'",
      "update outing set is_recalled = false",
      told,
    ]).contains("recalled_once_if_unqualified")
  })
}

test "the database only lets a crew be recalled again while it doesn't qualify" {
  with_club((ann, _) => {
    _ = launched(ann, novice_pair())
    for status in ["amber", "green"] { _ = post_river(status) }
    told = notice_to(1, "launched")
    expect_refused(told, "recall_notice_is_of_unqualified_crew")
    expect outcome_of_all(["update river set status = 'amber'", told]) == ""
  })
}

test "the database only gives more time to a crew that's out and hasn't been recalled" {
  with_club((ann, _) => {
    longer: sql.Statement = "update outing set minutes = minutes + 1"
    id = approved(ann, novice_pair())
    expect_refused("update outing set minutes = 91, state = 'launched'", "revised_or_extended")
    _ = act(ann, id, "launch")
    expect_refused("update outing set minutes = 89", "revised_or_extended")
    expect_refused("update outing set minutes = 91, state = 'returned'", "revised_or_extended")
    expect_refused("update outing set minutes = 721", "outing_minutes_check")
    expect_refused("update outing set minutes = 91, starts_at = now()", "changed_outing_is_draft")
    expect_refused("update outing set minutes = 91, boat_id = 2", "changed_outing_is_draft")
    expect_refused("update outing set minutes = 91, revision = 2", "changed_outing_is_revised")
    expect outcome(longer) == ""

    _ = post_river("amber")
    expect_refused(longer, "revised_or_extended")
  })
}

test "the database never gives more time for which the boat or a person is booked" {
  (next, is_free) = each(
    (plan([mia, eve], swift, at("08:45:00")), false),
    (plan([lea, eve, nora], kite, at("08:45:00")), false),
    (plan([lea, eve, mia], kite, at("08:45:00")), true),
  )

  with_club((ann, _) => {
    _ = launched(ann, novice_pair())
    _ = approved(ann, next)
    expect outcome("update outing set minutes = 105 where id = 1") == ""
    found = outcome("update outing set minutes = 106 where id = 1")
    expect if is_free { found == "" } else { found.contains("more_time_has_no_clash") }
  })
}

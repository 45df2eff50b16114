// These go round the routes, to show that the database refuses a bad write by itself.
import error
import sql
import server/db
import server/scenarios
import server/test_db
import ./club { approved, drafted, novice, plan, rob, state_of, with_club }

with scenarios

// Returns "" if the statement is committed, and otherwise the reason why it isn't.
fn outcome(statement: sql.Statement) -> Text {
  with db.Pool = db.new_pool(), db.Db = test_db.of_scene() {
    db.transaction(tx => tx.execute(statement)) catch e { return e.operator_message() }
  }

  ""
}

fn expect_refused(statement: sql.Statement, rule: Str) { expect outcome(statement).contains(rule) }

test "the database never lets an approved crew be unfit" {
  with_club(ann => {
    _ = approved(ann, plan([novice, rob]))
    expect_refused("update river set status = 'amber'", "approved_steerer_is_qualified")
    expect_refused("update river set status = 'black'", "approved_steerer_is_qualified")
    expect_refused("update river_rule set qualification_id = 3", "approved_steerer_is_qualified")
    expect_refused("update member set qualification_id = null", "approved_steerer_is_qualified")
    expect_refused("update member set side = 'left'", "approved_seats_are_suited")
    expect_refused("update member set side = null", "approved_seats_are_suited")
    expect_refused("update member set weight_kg = 80.1", "approved_weight_fits")
    expect_refused("update boat set min_average_kg = 77.6", "approved_weight_fits")
    expect outcome("update member set weight_kg = 80") == ""
  })
}

test "the database never lets a crew skip asking" {
  with_club(ann => {
    (waiting, draft) = (approved(ann, plan([novice, rob])), drafted(ann, plan([novice, rob])))
    expect_refused("update outing set state = 'approved' where id = {draft}", "moves_in_order")
    expect_refused("update outing set state = 'launched' where id = {draft}", "moves_in_order")
    expect_refused(
      "insert into outing (coach_id, boat_id, starts_at, state) values (1, 1, now(), 'launched')",
      "outing_begins_as_draft",
    )

    expect outcome("update outing set state = 'requested' where id = {draft}") == ""
    expect_refused("update outing set boat_id = 2 where id = {draft}", "changed_outing_is_draft")
    expect_refused("insert into seat values ({draft}, 3, 3)", "seat_is_filled_in_draft")
    expect_refused("delete from seat where outing_id = {draft}", "seat_is_emptied_in_draft")
    expect_refused("update seat set member_id = 3 where number = 1", "seat_is_never_updated")
    expect state_of(waiting) == "approved"
  })
}

// The rules that a release adds have to suit the rows that earlier ones left.
import sql
import server/db
import server/scenarios { TestClient, becomes_true, start }
import server/test_db
import ../database
import ../main
import ./club {
  act, ann_with_new_token, approve, at, captain, captain_token, clash, give, ids, listed,
  notice_count, plan, post_river, problems_of, refusal, set_clock, state_of,
}

with scenarios

const old_club: List<Sql> = [
  """
    insert into coach (name) values ('Ann');
    insert into qualification (name, level) values ('Novice', 1);
    update river_rule set qualification_id = 1 where status = 'green';
    update river set status = 'green';
    insert into member (name, side, weight_kg, qualification_id)
      values ('Ola', 'either', 75, 1), ('Ivy', 'either', 75, 1);
    insert into boat (name, seats, steering_seat, min_average_kg, max_average_kg)
      values ('Swift', array['left', 'right'], 1, 70, 80)
    """,
]

// Starts this build at that time, on a database that has run `steps` and then been given `rows`.
// The scene is given Ann.
fn with_upgrade(steps: [db.Step], rows: [Sql], now: Str? = none, scene: fn(TestClient)) {
  test_db.run(
    main.main,
    steps,
    autostart: false,
    settings: ["CAPTAIN_TOKEN={captain_token}", "CLUB_TIME_ZONE=Europe/London"],
    inserts: rows,
    () => {
      if now is some(time) { set_clock(time) }
      start([])
      expect becomes_true(10s, () => captain().get("/healthz").end is :status(200))
      scene(ann_with_new_token())
    },
  )
}

// Two approved crews.
const old_rows: List<Sql> = old_club + [
  """
    insert into outing (coach_id, boat_id, starts_at) values (1, 1, now()), (1, 1, now());
    insert into seat values (1, 1, 1), (1, 2, 2), (2, 1, 1), (2, 2, 2)
    """,
  "update outing set state = 'requested'",
  "update outing set state = 'approved'",
]

// The first still has a notice from an earlier withdrawal.
const old_notice: List<Sql> = [
  """
    insert into notice (coach_id, outing_id, state, river, problems)
    values (1, 1, 'withdrawn', 'black', '[]')
    """,
]

test "the first release's outings can still be changed, launched and withdrawn" {
  with_upgrade(database.release_1, old_rows + old_notice, ann => {
    set_clock("2027-03-01T09:15:00Z")
    expect ann.patch("/outings/2", plan([2, 1], starts_at: "2027-03-01T09:40:00Z"))
        .int_at("revision")
      == 2
    _ = act(ann, 2, "ask")
    expect approve(2, revision: 2).status() == 200
    expect act(ann, 2, "launch").status() == 200
    posted = post_river("amber")
    expect posted.json_at("withdrawn_outing_ids") == "[1]"
    expect posted.json_at("recalled_outing_ids") == "[2]"
    told = ann.get("/notices")
    expect ids(told) == [3, 2, 1] and told.text_at("items.0.state") == "launched"
  })
}

// The first is approved again, for 30 days ago, and the second for later today.
const left_over: List<Sql> = [
  """
    update outing set state = 'draft', revision = revision + 1,
      starts_at = now() + case id when 1 then interval '-30 days' else interval '9 hours' end
    """,
  "update outing set state = 'requested'",
  "update outing set state = 'approved'",
]

test "an approval that an earlier release left over has expired" {
  with_upgrade(database.release_2, old_rows + left_over, ann => {
    expect state_of(1) == "expired" and state_of(2) == "approved"

    // It was saved at startup, so the river's next post doesn't have to.
    expect test_db.rows("select state from outing order by id") == [["expired"], ["approved"]]
    expect post_river("amber").json_at("withdrawn_outing_ids") == "[2]"
    expect state_of(1) == "expired" and notice_count(ann) == 1
  })
}

// Four outings of the same pair. The first two have launched, and the others are approved.
const before_slots: List<Sql> = [
  """
    with added as (
      insert into outing (coach_id, boat_id, starts_at) values
        (1, 1, '2027-06-09 18:00+01'), (1, 1, '2027-06-10 04:50+01'),
        (1, 1, '2027-06-10 07:00+01'), (1, 1, '2027-06-10 07:00+01')
      returning id)
    insert into seat select added.id, member.id, member.id from added, member
    """,
  "update outing set state = 'requested'",
  "update outing set state = 'approved'",
  "update outing set state = 'launched' where id <= 2",
]

// Upgrades those at that time on 10 June.
fn with_upgrade_at(time_of_day: Str, then: List<Sql> = [], scene: fn(TestClient)) {
  with_upgrade(database.release_3, old_club + before_slots + then, at(time_of_day), scene)
}

test "old outings get 90 minutes, and a launched one is returned if those are over" {
  with_upgrade_at("05:00:00", ann => {
    for id in 1..=4 {
      outing = ann.get("/outings/{id}")
      expect outing.int_at("minutes") == 90 and outing.int_at("revision") == 1
      expect not outing.body.contains("launched_at") and not outing.body.contains("returned_at")
    }

    expect listed("returned") == [1] and listed("launched") == [2] and listed("approved") == [3, 4]
    back = act(ann, 2, "return").body
    expect back.contains("returned_at") and not back.contains("launched_at")
  })
}

test "an old launch is still out if the upgrade comes just before its end" {
  (time_of_day, state) = each(("06:19:50", "launched"), ("06:20:00", "returned"))
  with_upgrade_at(time_of_day, _ => { expect state_of(2) == state })
}

test "old approvals that clash stand, and show their clashes" {
  with_upgrade_at("05:00:00", ann => {
    expect problems_of(3) == "[{clash(4, true, [1, 2])}]"
    expect problems_of(4) == "[{clash(3, true, [1, 2])}]"
    expect post_river("green").json_at("withdrawn_outing_ids") == "[]"
    expect listed("approved") == [3, 4]

    // Only being out stops either from launching.
    set_clock(at("07:00:00"))
    for id in [3, 4] { expect refusal(act(ann, id, "launch")) == "409 still_out" }
    _ = act(ann, 2, "return")
    expect act(ann, 3, "launch").text_at("state") == "launched"
    expect refusal(act(ann, 4, "launch")) == "409 still_out"
  })
}

test "an old launch that's already unqualified is recalled when the river is next posted" {
  closed: List<Sql> = [
    "update outing set state = 'canceled' where state = 'approved'",
    "update river set status = 'black'",
  ]

  with_upgrade_at("05:00:00", closed, ann => {
    expect captain().patch("/members/1", `{"weight_kg":76}`).status() == 200
    expect captain().patch("/boats/1", `{"min_average_kg":71}`).status() == 200
    expect ann.get("/outings/2").json_at("recalled") == "false"
    expect post_river("black").json_at("recalled_outing_ids") == "[2]"
    expect notice_count(ann) == 1
  })
}

test "an old launch is given more time, and an old clash only stops the time that it covers" {
  with_upgrade_at("05:00:00", ann => {
    given = give(2, 40)
    expect given.int_at("minutes") == 130 and not given.body.contains("launched_at")
    expect refusal(give(2, 1)) == "409 double_booked"

    set_clock(at("07:00:00"))
    expect act(ann, 2, "return").status() == 200 and act(ann, 3, "launch").status() == 200
    expect give(3, 30).int_at("minutes") == 120 and state_of(4) == "approved"
  })
}

// Amber recalled the first outing and withdrew the second. An earlier decline of that has a later
// time, as it could in that release.
const recalled_once: List<Sql> = old_club + [
  """
    insert into outing (coach_id, boat_id, starts_at) values (1, 1, now()), (1, 1, now() + '9h');
    insert into seat values (1, 1, 1), (1, 2, 2), (2, 1, 1), (2, 2, 2)
    """,
  "insert into qualification (name, level) values ('Expert', 2)",
  "update river_rule set qualification_id = 2 where status = 'amber'",
  "update outing set state = 'requested'",
  """
    with declined as (update outing set state = 'declined' where id = 2)
    insert into notice (coach_id, outing_id, state, river, problems, sent_at)
    values (1, 2, 'declined', 'green', '[]', now() + '1s')
    """,
  "update outing set state = 'requested'",
  "update outing set state = 'approved'",
  "update outing set state = 'launched', launched_at = now() where id = 1",
  """
    with posted as (update river set status = 'amber'),
      withdrawn as (update outing set state = 'withdrawn' where id = 2),
      recalled as (update outing set is_recalled = true where id = 1)
    insert into notice (coach_id, outing_id, state, river, problems)
    values (1, 2, 'withdrawn', 'amber', '[]'), (1, 1, 'launched', 'amber', '[]')
    """,
]

test "an old recall is listed first, and its crew is recalled again like any other" {
  (then, status, recalled) =
    each(("amber", "amber", "[]"), ("amber", "black", "[1]"), ("green", "amber", "[1]"))

  posted: List<Sql> = if then == "green" { ["update river set status = 'green'"] } else { [] }
  with_upgrade(database.release_5, recalled_once + posted, ann => {
    told = ann.get("/notices")
    expect ids(told) == [3, 2, 1]
    expect told.text_at("items.2.sent_at") > told.text_at("items.0.sent_at")
    expect post_river(status).json_at("recalled_outing_ids") == recalled
  })
}

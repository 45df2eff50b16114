// These find each route by themselves, including any that's added later.
import json
import server/access_test { Customer }
import server/request_search
import server/scenarios
import server/test_db
import ./club {
  act, add_coach, approved, captain, drafted, expert, novice, plan, post_river, requested, rob,
  with_club,
}

with scenarios

// Ann's outing is there for the other coaches to leave alone.
fn with_server(scene: fn()) {
  with_club(ann => {
    _ = approved(ann, plan([expert, rob]))
    scene()
  })
}

// A coach who has a notice, and an outing in each state that a request can move it from.
fn set_up_coach(name: Str) -> Customer {
  coach = add_coach(name)
  _ = post_river("green")
  _ = approved(coach, plan([novice, rob]))
  _ = post_river("amber")
  _ = act(coach, approved(coach, plan([expert, rob])), "launch")
  _ = approved(coach, plan([expert, rob]))
  _ = requested(coach, plan([expert, rob]))
  draft = drafted(coach, plan([expert, none]))
  id = coach.patch("/outings/{draft}", plan([expert, rob])).int_at("coach_id")
  _ = coach.get("/notices")
  _ = captain()
    .post("/qualifications", json.object().put("name", "Q{id}").put("level", id).finish())
  _ = captain().put("/river/rules", `{"green":1,"amber":2,"red":3,"black":null}`)
  Customer {
    people: [coach],
    staff: [captain()],
    staff_only: ["/coaches/*", "/river/grounded", "/outings/:id/approve", "/outings/:id/decline"],
    never_changes: [
      ([coach], "select * from outing where coach_id <> {id}"),
      ([coach], "select seat.* from seat join outing on id = outing_id where coach_id <> {id}"),
    ],
    refused: [
      (coach, "POST PUT PATCH DELETE /* except /outings/* /notices/*"),
      (coach, "POST /outings/:id/approve"),
    ],
  }
}

test "a coach can't do the captain's work, or touch another coach's" {
  set_time_limit(10m)
  access_test.run(
    with_server,
    set_up_coach,
    [
      :shared("/qualifications"),
      :shared("/members/*"),
      :shared("/boats/*"),
      :shared("/river"),
      :shared("/river/rules"),
      :shared("GET /outings/*"),
      // Any coach may use any of the club's boats and members, whose small ids can't be told from
      // an outing's. `never_changes` checks that these two leave other coaches' outings alone.
      :shared("POST /outings"),
      :shared("PATCH /outings/:id"),
    ],
    read_rows: test_db.rows,
  )
}

test "no run of requests gets a 500" (seed: request_search.Seed) {
  set_time_limit(10m)
  request_search.run(with_server, seed, set_up_coach, requests: 200)
}

// These find each route by themselves, including any that's added later.
import json
import server/access_test { Customer }
import server/request_search
import server/scenarios
import server/test_db
import server/two_worlds
import ./club {
  act, add_boat, add_coach, approved, boat_body, captain, commit, drafted, eve, give, hugo, kite,
  launched, lea, mia, novice_pair, plan, post_river, put_rules, requested, rob, sam, set_up_club,
  swift, with_server,
}

with scenarios

// These scenes leave the clock where `with_server` starts it. Once that's been moved, the search
// gets few of the requests that it replays to work.
const soon: Str = "2027-03-01T09:15:00Z"
const noon: Str = "2027-03-01T12:00:00Z"

// The access test knows an id by its value alone. So each table's new ids are set far apart, and
// member 4 can't be mistaken for another coach's outing.
fn spread_ids() {
  commit([
    """
      select setval('coach_id_seq', 1000), setval('outing_id_seq', 2000),
        setval('notice_id_seq', 3000), setval('qualification_id_seq', 4000),
        setval('boat_id_seq', 5000), setval('member_id_seq', 6000)
      """,
  ])
}

const first_spare = hugo + 1

fn add_spare_masters() {
  commit([
    """
      insert into member (name, side, weight_kg, qualification_id)
      select 'Spare', 'either', 75, 3 from generate_series(1, 8)
      """,
  ])
}

// Ann's outing is there for the other coaches to leave alone.
fn with_spread_ids(scene: fn()) {
  with_server(() => {
    (ann, _) = set_up_club()
    add_spare_masters()
    spread_ids()
    _ = approved(ann, plan([mia, rob], swift, soon))
    scene()
  })
}

// Adds a boat with these seats and saves it again, so that both routes have been seen to take them.
// Returns its id.
fn add_and_patch_boat(seats: [Str]) -> Int {
  boat = boat_body(seats)
  captain().patch("/boats/{add_boat(boat)}", boat).int_at("id")
}

// A coach who has a notice, and an outing in each state that a request can move it from.
fn set_up_coach(name: Str) -> Customer {
  coach = add_coach(name)
  draft = drafted(coach, plan([mia, none], swift, soon, minutes: 60))
  id = coach.patch("/outings/{draft}", plan([mia, rob], swift, soon, minutes: 45))
    .int_at("coach_id")
  _ = post_river("green")
  _ = approved(coach, novice_pair(noon))
  _ = post_river("amber")

  // This crew is free again afterward, so these requests also work when they're replayed.
  back = launched(coach, plan([lea, sam, eve], kite, soon))
  _ = give(back, 5)
  _ = act(coach, back, "return")

  // Each coach has two of the spare Masters, and a boat for each, so they're in nobody's way.
  (afloat, afloat_boat) = (first_spare + 2 * (id - 1001), add_and_patch_boat(["left"]))
  (ashore, ashore_boat) = (afloat + 1, add_and_patch_boat(["right"]))
  _ = launched(coach, plan([afloat], afloat_boat, soon))
  _ = approved(coach, plan([ashore], ashore_boat, soon))
  _ = requested(coach, plan([ashore], ashore_boat, noon))
  _ = act(captain(), requested(coach, plan([mia, rob], swift, soon)), "decline")
  _ = coach.get("/notices")
  _ = captain()
    .post("/qualifications", json.object().put("name", "Q{id}").put("level", id).finish())
  _ = put_rules(`{"green":1,"amber":2,"red":3,"black":null}`)
  _ = add_and_patch_boat(["cox", "left"])
  _ = coach.get("/members?after={coach.get("/members?limit=1").text_at("next")}")
  Customer {
    people: [coach],
    staff: [captain()],
    staff_only: [
      "/coaches/*", "/river/grounded", "/outings/:id/approve", "/outings/:id/decline",
      "/outings/:id/extend",
    ],
    never_changes: [
      ([coach], "select * from outing where coach_id <> {id}"),
      ([coach], "select seat.* from seat join outing on id = outing_id where coach_id <> {id}"),
      ([coach], "select * from notice where coach_id <> {id}"),
    ],
    refused: [
      (coach, "POST PUT PATCH DELETE /* except /outings/* /notices/*"),
      (coach, "POST /outings/:id/approve"),
      (coach, "POST /outings/:id/extend"),
    ],
  }
}

test "a coach can't do the captain's work, or touch another coach's" {
  set_time_limit(10m)
  access_test.run(
    with_spread_ids,
    set_up_coach,
    [
      :shared("/qualifications"),
      :shared("/members/*"),
      :shared("/boats/*"),
      :shared("/river"),
      :shared("/river/rules"),
      :shared("GET /outings/*"),
      // Any coach may use any of the club's boats.
      :shared_input("POST /outings", "boat_id"),
      :shared_input("PATCH /outings/:id", "boat_id"),
    ],
    read_rows: test_db.rows,
  )
}

test "no run of requests gets a 500" (seed: request_search.Seed) {
  set_time_limit(10m)
  request_search.run(with_spread_ids, seed, set_up_coach, requests: 200)
}

// A withdrawal is on the board for all to see, but a coach's list of notices is their own.
test "nobody else can tell whether a coach has dismissed a notice" {
  set_time_limit(10m)
  two_worlds.run(with_spread_ids, worlds => {
    (cy, di) = (add_coach("Cy"), add_coach("Di"))
    _ = approved(cy, novice_pair(noon))
    _ = approved(di, novice_pair("2027-03-01T14:00:00Z"))
    _ = post_river("amber")
    notice = cy.get("/notices").int_at("items.0.id")
    _ = worlds.secretly(owner: cy, outsiders: [di, captain()], () => cy.delete("/notices/{notice}"))
    _ = di.delete("/notices/{notice}")
    worlds.also_get(["/notices?limit=1"])
  })
}

// Helpers for the tests that run the real server, beside an empty database, on a simulated network
// and a clock that starts on 2027-03-01 just after 09:00 UTC.
import json
import sql
import time
import server/db { Schema }
import server/scenarios { Reply, TestClient, as_user, kill, move_clock, start }
import server/test_db
import ../database
import ../fitness { Weight }
import ../main

pub const captain_token: Str = "the captain's token for tests"

pub fn with_server(scene: fn()) {
  test_db.run(
    main.main,
    database.Migrations.steps,
    settings: ["CAPTAIN_TOKEN={captain_token}"],
    scene,
  )
}

// Goes round the routes, and sends these straight to the database in one transaction.
pub fn commit(statements: [sql.Statement]) {
  with db.Pool = db.new_pool(), db.Db = test_db.of_scene() {
    db.transaction(tx => {
      for statement in statements { tx.execute(statement) }
    })
  }
}

pub fn with_token(name: Str, token: Str) -> TestClient {
  as_user(name).with_header("authorization", "Bearer {token}")
}

pub fn captain() -> TestClient { with_token("captain", captain_token) }

pub fn add_coach(name: Str) -> TestClient {
  added = captain().post("/coaches", json.object().put("name", name).finish())
  with_token(name, added.text_at("token"))
}

// Gives Ann, who is coach 1, a new token, and signs her in with it.
pub fn ann_with_new_token() -> TestClient {
  with_token("Ann", captain().post("/coaches/1/token", "").text_at("token"))
}

// The status and the error's code, as in "409 taken".
pub fn refusal(reply: Reply) -> Text { "{reply.status()} {reply.text_at("code")}" }

// Their ids are 1, 2 and 3, from the lowest to the highest.
pub fn add_qualifications() {
  for body in [
    `{"name":"Novice","level":10}`,
    `{"name":"Intermediate","level":20}`,
    `{"name":"Expert","level":30}`,
  ] {
    expect captain().post("/qualifications", body).status() == 201
  }
}

// Each of these two adds a record, and returns its id.
pub fn add_member(name: Str, side: Str?, weight_kg: Weight, qualification_id: Int? = none) -> Int {
  body = json.object()
    .put("name", name)
    .put("side", side)
    .put("weight_kg", weight_kg)
    .put("qualification_id", qualification_id)
  captain().post("/members", body.finish()).int_at("id")
}

pub fn add_boat(body: Str) -> Int { captain().post("/boats", body).int_at("id") }

pub fn boat_body(
  seats: [Str],
  steering_seat: Int = 1,
  min_average_kg: Int = 70,
  max_average_kg: Int = 80,
  name: Str = "Tern",
) -> Text {
  json.object()
    .put("name", name)
    .put("seats", seats)
    .put("steering_seat", steering_seat)
    .put("min_average_kg", min_average_kg)
    .put("max_average_kg", max_average_kg)
    .finish()
}

pub fn post_river(status: Str) -> Reply {
  captain().put("/river", json.object().put("status", status).finish())
}

// The ids of the members that `with_club` adds. All but Heavy weigh what both boats ask for.
pub const novice = 1  // These three take either side, and hold the qualification of their name.
pub const intermediate = 2
pub const expert = 3
pub const lea = 4    // left
pub const rob = 5    // right
pub const heavy = 6  // right

// The boat with id 1 is a pair, steered from seat 1, on the left. The other has a cox in seat 3.
pub const coxed_pair = 2

// Runs a scene at a club whose river is green. Green needs a novice, amber an intermediate and red
// an expert, and black is closed. The scene is given Ann, who is coach 1.
pub fn with_club(scene: fn(TestClient)) {
  with_server(() => {
    add_qualifications()
    for body in [
      `{"name":"Nora","side":"either","weight_kg":75,"qualification_id":1}`,
      `{"name":"Ivy","side":"either","weight_kg":75,"qualification_id":2}`,
      `{"name":"Eli","side":"either","weight_kg":75,"qualification_id":3}`,
      `{"name":"Lea","side":"left","weight_kg":70}`,
      `{"name":"Rob","side":"right","weight_kg":80}`,
      `{"name":"Heavy","side":"right","weight_kg":100}`,
    ] {
      expect captain().post("/members", body).status() == 201
    }

    for rigging in [
      `"name":"Swift","seats":["left","right"],"steering_seat":1`,
      `"name":"Heron","seats":["left","right","cox"],"steering_seat":3`,
    ] {
      body = `{"min_average_kg":70,"max_average_kg":80,` + rigging + `}`
      expect captain().post("/boats", body).status() == 201
    }

    rules = `{"green":1,"amber":2,"red":3,"black":null}`
    expect captain().put("/river/rules", rules).status() == 200
    expect post_river("green").status() == 200
    scene(add_coach("Ann"))
  })
}

// Moves the clock to that instant. It runs on from there, and a request takes about 50 ms.
pub fn set_clock(to: Str) {
  move_clock((time.parse(to) else panic("it's a time")) - Clock.now())
}

// A time on a day of June 2027 in London, which is then an hour ahead of UTC.
pub fn june(day: Int, time_of_day: Str) -> Text { "2027-06-{day.zero_pad(2)}T{time_of_day}+01:00" }

// The same club, in London, at 09:00 on 10 June.
pub fn with_london_club(scene: fn(TestClient)) {
  with_club(ann => {
    kill()
    set_clock(june(10, "09:00:00"))
    start(["CLUB_TIME_ZONE=Europe/London"])
    scene(ann)
  })
}

// Unless it's given another start, it's near enough to launch as soon as it's approved.
pub fn plan(
  crew: [Int?],
  boat_id: Int = 1,
  starts_at: Str = "2027-03-01T09:15:00Z",
  minutes: Int? = none,
) -> Text {
  var body = json.object().put("boat_id", boat_id).put("starts_at", starts_at).put("crew", crew)
  if minutes is some(given) { body = body.put("minutes", given) }
  body.finish()
}

// That hour of 1 March, which is the day that the clock starts on.
pub fn at_hour(hour: Int) -> Text { "2027-03-01T{hour.zero_pad(2)}:00:00Z" }

// A pair that a green river allows, and an amber one doesn't.
pub fn novices_at(starts_at: Str, minutes: Int? = none) -> Text {
  plan([novice, rob], starts_at: starts_at, minutes: minutes)
}

// From 18:00 on 10 June until 01:00, so that its day ends before its slot does.
pub fn overnight_novices() -> Text { novices_at(june(10, "18:00:00"), 420) }

// Each of these four returns the id of a new outing.
pub fn drafted(coach: TestClient, body: Str) -> Int { coach.post("/outings", body).int_at("id") }

pub fn requested(coach: TestClient, body: Str) -> Int {
  id = drafted(coach, body)
  expect act(coach, id, "ask").text_at("state") == "requested"
  id
}

pub fn approved(coach: TestClient, body: Str) -> Int {
  id = requested(coach, body)
  expect approve(id).text_at("state") == "approved"
  id
}

pub fn launched(coach: TestClient, body: Str) -> Int {
  id = approved(coach, body)
  expect act(coach, id, "launch").text_at("state") == "launched"
  id
}

pub fn act(client: TestClient, id: Int, action: Str) -> Reply {
  client.post("/outings/{id}/{action}", "")
}

pub fn approve(id: Int, revision: Int = 1) -> Reply {
  captain().post("/outings/{id}/approve", json.object().put("revision", revision).finish())
}

pub fn give(id: Int, extra_minutes: Int, sender: TestClient = captain()) -> Reply {
  sender.post("/outings/{id}/extend", json.object().put("extra_minutes", extra_minutes).finish())
}

pub fn minutes_of(id: Int) -> Int { captain().get("/outings/{id}").int_at("minutes") }

pub fn state_of(id: Int) -> Text { captain().get("/outings/{id}").text_at("state") }

pub fn grounded(status: Str) -> List<Int> {
  answer = captain().get("/river/grounded?status={status}")
  List.filled_by(answer.int_at("crews.size"), at => answer.int_at("crews.{at}.outing_id"))
}

pub fn listed(state: Str) -> List<Int> { ids(captain().get("/outings?state={state}")) }

pub fn problems_of(id: Int) -> Text { captain().get("/outings/{id}").json_at("problems") }

// One of an outing's problems, as JSON.
pub fn clash(outing_id: Int, boat: Bool, seats: [Int]) -> Text {
  json.object()
    .put("code", "double_booked")
    .put("outing_id", outing_id)
    .put("boat", boat)
    .put("seats", seats)
    .finish()
}

pub fn ids(page: Reply) -> List<Int> {
  List.filled_by(page.int_at("items.size"), at => page.int_at("items.{at}.id"))
}

pub fn notice_count(coach: TestClient) -> Int { coach.get("/notices").int_at("items.size") }

pub fn notice_pages(coach: TestClient, limit: Int = 100) -> List<Reply> {
  var pages: List<Reply> = [coach.get("/notices?limit={limit}")]
  while pages.last() is some(page) and page.body.contains(`"next":"`) {
    pages.push(coach.get("/notices?limit={limit}&after={page.text_at("next")}"))
  }

  pages
}

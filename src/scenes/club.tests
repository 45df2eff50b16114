// The club that the scenes share, and all of their common helpers. A scene runs the real server and
// Postgres, on a simulated network and clock.
import json
import sql
import time
import server/db { Schema }
import server/scenarios { Reply, TestClient, as_user, move_clock }
import server/test_db
import ../database
import ../fitness { Weight }
import ../main

// ## The server

pub const captain_token: Str = "the captain's token for tests"

// Its database is empty, and its clock starts on 1 March 2027 at 09:00 UTC.
pub fn with_server(settings: List<Text> = [], scene: fn()) {
  test_db.run(
    main.main,
    database.Migrations.steps,
    settings: settings + ["CAPTAIN_TOKEN={captain_token}"],
    scene,
  )
}

// Moves the clock to that instant. It runs on from there, and a request takes about 50 ms.
pub fn set_clock(to: Str) {
  move_clock((time.parse(to) else panic("it's a time")) - Clock.now())
}

// Goes round the routes, and sends these straight to the database in one transaction.
pub fn commit(statements: [sql.Statement]) {
  with db.Pool = db.new_pool(), db.Db = test_db.of_scene() {
    db.transaction(tx => {
      for statement in statements { tx.execute(statement) }
    })
  }
}

pub fn with_token(name: Str, token: Str) -> TestClient {
  as_user(name).with_header("authorization", "Bearer {token}")
}

pub fn captain() -> TestClient { with_token("captain", captain_token) }

pub fn add_coach(name: Str) -> TestClient {
  added = captain().post("/coaches", json.object().put("name", name).finish())
  with_token(name, added.text_at("token"))
}

// Gives Ann, who is coach 1, a new token, and signs her in with it.
pub fn ann_with_new_token() -> TestClient {
  with_token("Ann", captain().post("/coaches/1/token", "").text_at("token"))
}

// The status and the error's code, as in "409 taken".
pub fn refusal(reply: Reply) -> Text { "{reply.status()} {reply.text_at("code")}" }

// ## The captain's records

pub const novice = 1
pub const expert = 2
pub const master = 3

// No level is the same as an id, so that one can't pass for the other.
pub fn add_qualifications() {
  for body in [
    `{"name":"Novice","level":10}`,
    `{"name":"Expert","level":20}`,
    `{"name":"Master","level":30}`,
  ] {
    expect captain().post("/qualifications", body).status() == 201
  }
}

// Each of these two adds a record, and returns its id.
pub fn add_member(name: Str, side: Str?, weight_kg: Weight, qualification_id: Int? = none) -> Int {
  body = json.object()
    .put("name", name)
    .put("side", side)
    .put("weight_kg", weight_kg)
    .put("qualification_id", qualification_id)
  captain().post("/members", body.finish()).int_at("id")
}

pub fn add_boat(body: Str) -> Int { captain().post("/boats", body).int_at("id") }

pub fn boat_body(
  seats: [Str],
  steering_seat: Int = 1,
  min_average_kg: Int = 70,
  max_average_kg: Int = 80,
  name: Str = "Tern",
) -> Text {
  json.object()
    .put("name", name)
    .put("seats", seats)
    .put("steering_seat", steering_seat)
    .put("min_average_kg", min_average_kg)
    .put("max_average_kg", max_average_kg)
    .finish()
}

pub fn put_rules(body: Str) -> Reply { captain().put("/river/rules", body) }

pub fn post_river(status: Str) -> Reply {
  captain().put("/river", json.object().put("status", status).finish())
}

// ## The club
// It's README.md's example, with more people and boats.

pub const nora = 1
pub const rob = 2
pub const eve = 3
pub const sam = 4
pub const mia = 5
pub const lea = 6
pub const hugo = 7

pub const swift = 1
pub const heron = 2
pub const kite = 3

// The river is green, which needs a Novice. Amber and red need an Expert, and black is closed.
// Returns Ann and Bo, who are coaches 1 and 2.
pub fn set_up_club() -> (TestClient, TestClient) {
  add_qualifications()
  expect add_member("Nora", "left", 71.5, novice) == nora
  expect add_member("Rob", "either", 80) == rob
  expect add_member("Eve", "either", 72, expert) == eve
  expect add_member("Sam", "either", 75) == sam
  expect add_member("Mia", "either", 75, master) == mia
  expect add_member("Lea", "left", 70) == lea
  expect add_member("Hugo", "right", 100) == hugo

  expect add_boat(boat_body(["left", "right"], name: "Swift")) == swift
  expect add_boat(boat_body(["left", "right"], name: "Heron")) == heron
  expect add_boat(boat_body(["left", "right", "cox"], steering_seat: 3, name: "Kite")) == kite

  expect put_rules(`{"green":1,"amber":2,"red":2,"black":null}`).status() == 200
  expect post_river("green").status() == 200
  (add_coach("Ann"), add_coach("Bo"))
}

// Runs a scene at that club, in London, at 07:00 on 10 June 2027. The scene is given Ann and Bo.
pub fn with_club(scene: fn(TestClient, TestClient)) {
  with_server(["CLUB_TIME_ZONE=Europe/London"], () => {
    set_clock(at("07:00:00"))
    (ann, bo) = set_up_club()
    scene(ann, bo)
  })
}

// For a scene in which every status has to need more than the last.
pub fn require_master_at_red() {
  expect put_rules(`{"green":1,"amber":2,"red":3,"black":null}`).status() == 200
}

// A time on a day of June 2027 in London, which is then an hour ahead of UTC.
pub fn june(day: Int, time_of_day: Str) -> Text { "2027-06-{day.zero_pad(2)}T{time_of_day}+01:00" }

// A time on the day that `with_club` begins on.
pub fn at(time_of_day: Str) -> Text { june(10, time_of_day) }

// ## Outings

// Unless it's given another start, it can launch as soon as it's approved.
pub fn plan(
  crew: [Int?],
  boat_id: Int = swift,
  starts_at: Str = at("07:00:00"),
  minutes: Int? = none,
) -> Text {
  var body = json.object().put("boat_id", boat_id).put("starts_at", starts_at).put("crew", crew)
  if minutes is some(given) { body = body.put("minutes", given) }
  body.finish()
}

// A crew that a green river allows, and an amber one doesn't.
pub fn novice_pair(starts_at: Str = at("07:00:00"), minutes: Int? = none) -> Text {
  plan([nora, rob], swift, starts_at, minutes)
}

// From 18:00 until 01:00, so that its day ends before its slot does.
pub fn overnight_pair() -> Text { novice_pair(at("18:00:00"), 420) }

// Each of these four returns the id of a new outing.
pub fn drafted(coach: TestClient, body: Str) -> Int { coach.post("/outings", body).int_at("id") }

pub fn requested(coach: TestClient, body: Str) -> Int {
  id = drafted(coach, body)
  expect act(coach, id, "ask").text_at("state") == "requested"
  id
}

pub fn approved(coach: TestClient, body: Str) -> Int {
  id = requested(coach, body)
  expect approve(id).text_at("state") == "approved"
  id
}

pub fn launched(coach: TestClient, body: Str) -> Int {
  id = approved(coach, body)
  expect act(coach, id, "launch").text_at("state") == "launched"
  id
}

// Returns the ids of a Novice's launched outing, and of the same crew's approved one that evening.
pub fn out_and_waiting(ann: TestClient) -> (Int, Int) {
  (launched(ann, novice_pair()), approved(ann, novice_pair(at("18:00:00"))))
}

pub fn act(client: TestClient, id: Int, action: Str) -> Reply {
  client.post("/outings/{id}/{action}", "")
}

pub fn approve(id: Int, revision: Int = 1) -> Reply {
  captain().post("/outings/{id}/approve", json.object().put("revision", revision).finish())
}

pub fn give(id: Int, extra_minutes: Int, sender: TestClient = captain()) -> Reply {
  sender.post("/outings/{id}/extend", json.object().put("extra_minutes", extra_minutes).finish())
}

pub fn minutes_of(id: Int) -> Int { captain().get("/outings/{id}").int_at("minutes") }

pub fn state_of(id: Int) -> Text { captain().get("/outings/{id}").text_at("state") }

pub fn grounded(status: Str) -> List<Int> {
  answer = captain().get("/river/grounded?status={status}")
  List.filled_by(answer.int_at("crews.size"), at => answer.int_at("crews.{at}.outing_id"))
}

pub fn listed(state: Str) -> List<Int> { ids(captain().get("/outings?state={state}")) }

pub fn problems_of(id: Int) -> Text { captain().get("/outings/{id}").json_at("problems") }

// One of an outing's problems, as JSON.
pub fn clash(outing_id: Int, boat: Bool, seats: [Int]) -> Text {
  json.object()
    .put("code", "double_booked")
    .put("outing_id", outing_id)
    .put("boat", boat)
    .put("seats", seats)
    .finish()
}

pub fn ids(page: Reply) -> List<Int> {
  List.filled_by(page.int_at("items.size"), at => page.int_at("items.{at}.id"))
}

// ## Notices

pub fn notice_count(coach: TestClient) -> Int { coach.get("/notices").int_at("items.size") }

pub fn notice_pages(coach: TestClient, limit: Int = 100) -> List<Reply> {
  var pages: List<Reply> = [coach.get("/notices?limit={limit}")]
  while pages.last() is some(page) and page.body.contains(`"next":"`) {
    pages.push(coach.get("/notices?limit={limit}&after={page.text_at("next")}"))
  }

  pages
}

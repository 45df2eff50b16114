// Helpers for the tests that run the real server, beside an empty database, on a simulated network
// and a clock that starts on 2027-03-01 just after 09:00 UTC.
import json
import server/db { Schema }
import server/scenarios { Reply, TestClient, as_user }
import server/test_db
import ../database
import ../main

const captain_token: Str = "the captain's token for tests"

pub fn with_server(scene: fn()) {
  test_db.run(
    main.main,
    database.Migrations.steps,
    settings: ["CAPTAIN_TOKEN={captain_token}"],
    scene,
  )
}

pub fn with_token(name: Str, token: Str) -> TestClient {
  as_user(name).with_header("authorization", "Bearer {token}")
}

pub fn captain() -> TestClient { with_token("captain", captain_token) }

pub fn add_coach(name: Str) -> TestClient {
  added = captain().post("/coaches", json.object().put("name", name).finish())
  with_token(name, added.text_at("token"))
}

// The status and the error's code, as in "409 taken".
pub fn refusal(reply: Reply) -> Text { "{reply.status()} {reply.text_at("code")}" }

// Their ids are 1, 2 and 3, from the lowest to the highest.
pub fn add_qualifications() {
  for body in [
    `{"name":"Novice","level":10}`,
    `{"name":"Intermediate","level":20}`,
    `{"name":"Expert","level":30}`,
  ] {
    expect captain().post("/qualifications", body).status() == 201
  }
}

pub fn post_river(status: Str) -> Reply {
  captain().put("/river", json.object().put("status", status).finish())
}

// A club with two pairs and two coaches, for the tests of slots, bookings, returns and recalls.
// It's README.md's example, with Eve, Sam, Heron and Bo added.
import server/scenarios { TestClient, kill, start }
import ./club { add_coach, captain, june, plan, post_river, set_clock, with_server }

// Nora is a novice and Eve an expert. The others can't steer.
pub const nora = 1
pub const rob = 2
pub const eve = 3
pub const sam = 4

// Both are steered from seat 1.
pub const swift = 1
pub const heron = 2

// A time on 10 June 2027, in London.
pub fn at(time_of_day: Str) -> Text { june(10, time_of_day) }

pub fn plan_a(minutes: Int? = none) -> Text { plan([nora, rob], swift, at("07:00:00"), minutes) }

// Runs a scene at 05:00 that day, on a green river. The scene is given Ann and Bo.
pub fn with_pairs(scene: fn(TestClient, TestClient)) {
  with_server(() => {
    kill()
    set_clock(at("05:00:00"))
    start(["CLUB_TIME_ZONE=Europe/London"])

    pair = `"seats":["left","right"],"steering_seat":1,"min_average_kg":70,"max_average_kg":80}`
    for (path, body) in [
      ("/qualifications", `{"name":"Novice","level":1}`),
      ("/qualifications", `{"name":"Expert","level":2}`),
      ("/members", `{"name":"Nora","side":"left","weight_kg":71.5,"qualification_id":1}`),
      ("/members", `{"name":"Rob","side":"either","weight_kg":80}`),
      ("/members", `{"name":"Eve","side":"either","weight_kg":72,"qualification_id":2}`),
      ("/members", `{"name":"Sam","side":"either","weight_kg":75}`),
    ] {
      expect captain().post(path, body).status() == 201
    }

    for name in [`{"name":"Swift",`, `{"name":"Heron",`] {
      expect captain().post("/boats", name + pair).status() == 201
    }

    rules = `{"green":1,"amber":2,"red":2,"black":null}`
    expect captain().put("/river/rules", rules).status() == 200
    expect post_river("green").status() == 200
    ann = add_coach("Ann")
    scene(ann, add_coach("Bo"))
  })
}

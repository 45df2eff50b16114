// Writes that are sent again with the same Idempotency-Key.
import tasks
import server/scenarios { Reply, TestClient, kill, move_clock, served_routes, start }
import server/test_db
import ./club {
  act, ann_with_new_token, approve, boat_body, captain, give, launched, minutes_of, novice_pair,
  refusal, requested, with_club, with_token,
}

with scenarios

fn with_key(sender: TestClient, key: Str = "k") -> TestClient {
  sender.with_header("idempotency-key", key)
}

// ## Every route

data Write { method: Text, route: Text, body: Text, is_by_coach: Bool = false, id: Int = 1 }

fn by_captain(method: Str, route: Str, body: Str = "", id: Int = 1) -> Write {
  Write { method, route, body, id }
}

fn by_coach(method: Str, route: Str, body: Str = "", id: Int = 1) -> Write {
  Write { method, route, body, is_by_coach: true, id }
}

// Each of these works, in this order. Coach 3 is the one that they add.
fn writes() -> List<Write> {
  [
    by_captain("POST", "/coaches", `{"name":"Cy"}`),
    by_captain("POST", "/coaches/:id/token", id: 3),
    by_captain("DELETE", "/coaches/:id/token", id: 3),
    by_captain("POST", "/coaches/:id/token", id: 3),
    by_captain("POST", "/qualifications", `{"name":"Pilot","level":40}`),
    by_captain("POST", "/members", `{"name":"Cox","weight_kg":55}`),
    by_captain("PATCH", "/members/:id", `{"weight_kg":74}`),
    by_captain("PATCH", "/members/:id", `{"weight_kg":76}`),
    by_captain("POST", "/boats", boat_body(["left"])),
    by_captain("PATCH", "/boats/:id", `{"max_average_kg":85}`),
    by_captain("PATCH", "/boats/:id", `{"max_average_kg":90}`),
    by_coach("POST", "/outings", novice_pair()),
    by_coach("PATCH", "/outings/:id", `{"minutes":60}`),
    by_coach("POST", "/outings/:id/ask"),
    by_captain("POST", "/outings/:id/decline"),
    by_coach("DELETE", "/notices/:id"),
    by_coach("POST", "/outings/:id/ask"),
    by_captain("POST", "/outings/:id/approve", `{"revision":2}`),
    by_coach("POST", "/outings/:id/launch"),
    by_captain("POST", "/outings/:id/extend", `{"extra_minutes":10}`),
    by_captain("PUT", "/river/rules", `{"green":2,"amber":2,"red":3,"black":null}`),
    by_captain("PUT", "/river/rules", `{"green":1,"amber":2,"red":3,"black":null}`),
    by_captain("PUT", "/river", `{"status":"black"}`),
    by_captain("PUT", "/river", `{"status":"green"}`),
    by_coach("POST", "/outings/:id/return"),
    by_coach("POST", "/outings", novice_pair()),
    by_coach("POST", "/outings/:id/cancel", id: 2),
  ]
}

fn Write.send(self, coach: TestClient, key: Str) -> Reply {
  sender = if @is_by_coach { copy coach } else { captain() }
  with_key(sender, key).call(@method, @route.replace(":id", "{@id}"), @body)
}

// The rows of every table but the server library's own.
fn all_rows() -> List<List<Text?>> {
  test_db.rows("""
    select query_to_xml(format('select * from %I as t order by t::text', tablename), true, false, '')
    from pg_tables where schemaname = 'public' and tablename !~ '^st_' order by tablename
    """)
}

fn Write.expect_not_done_again(self, coach: TestClient, key: Str, first: Reply) {
  before = all_rows()
  repeat = @send(coach, key)
  if first.body.contains(`"token":`) {
    expect refusal(repeat) == "409 already_done"
  } else {
    expect repeat.status() == first.status() and repeat.body == first.body
  }

  expect all_rows() == before
}

test "no route does a write again, at once or after other writes and a restart" {
  with_club((ann, _) => {
    // A route that's added later has to be listed too.
    for (method, route) in served_routes() {
      expect method == "GET"
        or writes().any(write => (write.method, write.route) == (method, route))
    }

    var replies = List<Reply>()
    for place, write in writes() {
      before = all_rows()
      first = write.send(ann, "k{place}")
      expect first.status() < 300 and all_rows() != before
      write.expect_not_done_again(ann, "k{place}", first)
      replies.push(first)
    }

    kill()
    move_clock(23h)
    start([])
    for place, write in writes() { write.expect_not_done_again(ann, "k{place}", replies[place]) }
  })
}

// ## What a key covers

test "a key lasts for 24 hours" {
  with_club((_, _) => {
    retrying = with_key(captain())
    expect retrying.post("/coaches", `{"name":"Cy"}`).int_at("id") == 3
    move_clock(24h - 5s)
    expect refusal(retrying.post("/coaches", `{"name":"Cy"}`)) == "409 already_done"
    move_clock(10s)
    expect retrying.post("/coaches", `{"name":"Cy"}`).int_at("id") == 4
  })
}

test "a refused write doesn't use up its key" {
  with_club((ann, _) => {
    id = requested(ann, novice_pair())
    retrying = with_key(ann)
    expect refusal(act(retrying, id, "launch")) == "409 wrong_state"
    expect approve(id).status() == 200
    expect act(retrying, id, "launch").text_at("state") == "launched"
  })
}

test "a retry under a coach's new token isn't done twice, and each coach has keys of their own" {
  with_club((ann, bo) => {
    add = novice_pair()
    expect with_key(ann).post("/outings", add).int_at("id") == 1
    renewed = ann_with_new_token()
    expect with_key(renewed).post("/outings", add).int_at("id") == 1
    expect with_key(bo).post("/outings", add).int_at("id") == 2
  })
}

test "more time is given once for each key" {
  with_club((ann, _) => {
    id = launched(ann, novice_pair())
    given = give(id, 45, with_key(captain()))
    expect give(id, 45, with_key(captain())).body == given.body and minutes_of(id) == 135
  })
}

// ## Lost replies

test "a retry doesn't add an outing twice, even if a reply is lost" {
  set_time_limit(5m)
  with_club((ann, _) => {
    retrying = with_key(ann)
    _ = simulate(only: [:lost_reply], () => retrying.post("/outings", novice_pair()))
    expect retrying.post("/outings", novice_pair()).status() == 201
    expect ann.get("/outings").int_at("items.size") == 1
  })
}

test "a retry doesn't give more time twice, even if a reply is lost" {
  set_time_limit(5m)
  with_club((ann, _) => {
    id = launched(ann, novice_pair())
    retrying = with_key(captain())
    _ = simulate(only: [:lost_reply], () => give(id, 30, retrying))
    expect give(id, 30, retrying).status() == 200 and minutes_of(id) == 120
  })
}

// ## Repeating a request for a token

fn new_token(key: Str) -> Reply { with_key(captain(), key).post("/coaches/1/token", "") }

fn has_working_token(reply: Reply) -> Bool {
  expect reply.status() == 201
  with_token("Ann", reply.text_at("token")).get("/notices").status() == 200
}

test "a repeated request for a token neither replaces it nor undoes its revocation" {
  with_club((_, _) => {
    first = new_token("k")
    expect refusal(new_token("k")) == "409 already_done"
    kill()
    start([])
    expect refusal(new_token("k")) == "409 already_done" and has_working_token(first)

    expect captain().delete("/coaches/1/token").status() == 204
    expect refusal(new_token("k")) == "409 already_done"
    expect captain().get("/coaches").json_at("items.0.has_token") == "false"
    expect has_working_token(new_token("m"))

    earlier = captain().post("/coaches/1/token", "")
    later = captain().post("/coaches/1/token", "")
    expect not has_working_token(earlier) and has_working_token(later)
  })
}

test "of two requests for a token that are sent together with one key, just one is done" {
  set_time_limit(5m)
  with_club((_, _) => {
    (one, two) = simulate(only: [], () => { tasks.all(() => new_token("n"), () => new_token("n")) })
    (done, repeat) = if one.status() == 201 { (one, two) } else { (two, one) }
    expect refusal(repeat) == "409 already_done" and has_working_token(done)
  })
}

// Writes that are sent again with the same Idempotency-Key.
import server/scenarios { Reply, TestClient, kill, move_clock, served_routes, start }
import server/test_db
import ./club { act, approve, boat_body, captain, novice_pair, refusal, requested, with_club }

with scenarios

data Write { method: Text, route: Text, body: Text, is_by_coach: Bool = false, id: Int = 1 }

fn by_captain(method: Str, route: Str, body: Str = "", id: Int = 1) -> Write {
  Write { method, route, body, id }
}

fn by_coach(method: Str, route: Str, body: Str = "", id: Int = 1) -> Write {
  Write { method, route, body, is_by_coach: true, id }
}

// Each of these works, in this order. Coach 3 is the one that they add.
fn writes() -> List<Write> {
  [
    by_captain("POST", "/coaches", `{"name":"Cy"}`),
    by_captain("POST", "/coaches/:id/token", id: 3),
    by_captain("DELETE", "/coaches/:id/token", id: 3),
    by_captain("POST", "/coaches/:id/token", id: 3),
    by_captain("POST", "/qualifications", `{"name":"Pilot","level":40}`),
    by_captain("POST", "/members", `{"name":"Cox","weight_kg":55}`),
    by_captain("PATCH", "/members/:id", `{"weight_kg":74}`),
    by_captain("PATCH", "/members/:id", `{"weight_kg":76}`),
    by_captain("POST", "/boats", boat_body(["left"])),
    by_captain("PATCH", "/boats/:id", `{"max_average_kg":85}`),
    by_captain("PATCH", "/boats/:id", `{"max_average_kg":90}`),
    by_coach("POST", "/outings", novice_pair()),
    by_coach("PATCH", "/outings/:id", `{"minutes":60}`),
    by_coach("POST", "/outings/:id/ask"),
    by_captain("POST", "/outings/:id/decline"),
    by_coach("DELETE", "/notices/:id"),
    by_coach("POST", "/outings/:id/ask"),
    by_captain("POST", "/outings/:id/approve", `{"revision":2}`),
    by_coach("POST", "/outings/:id/launch"),
    by_captain("POST", "/outings/:id/extend", `{"extra_minutes":10}`),
    by_captain("PUT", "/river/rules", `{"green":2,"amber":2,"red":3,"black":null}`),
    by_captain("PUT", "/river/rules", `{"green":1,"amber":2,"red":3,"black":null}`),
    by_captain("PUT", "/river", `{"status":"black"}`),
    by_captain("PUT", "/river", `{"status":"green"}`),
    by_coach("POST", "/outings/:id/return"),
    by_coach("POST", "/outings", novice_pair()),
    by_coach("POST", "/outings/:id/cancel", id: 2),
  ]
}

fn Write.send(self, coach: TestClient, key: Str) -> Reply {
  sender = if @is_by_coach { copy coach } else { captain() }
  sender.with_header("idempotency-key", key).call(@method, @route.replace(":id", "{@id}"), @body)
}

// The rows of every table but the server library's own.
fn all_rows() -> List<List<Text?>> {
  test_db.rows("""
    select query_to_xml(format('select * from %I as t order by t::text', tablename), true, false, '')
    from pg_tables where schemaname = 'public' and tablename !~ '^st_' order by tablename
    """)
}

fn Write.expect_not_done_again(self, coach: TestClient, key: Str, first: Reply) {
  before = all_rows()
  repeat = @send(coach, key)
  if first.body.contains(`"token":`) {
    expect refusal(repeat) == "409 already_done"
  } else {
    expect repeat.status() == first.status() and repeat.body == first.body
  }

  expect all_rows() == before
}

test "no route does a write again, at once or after other writes and a restart" {
  with_club((ann, _) => {
    // A route that's added later has to be listed too.
    for (method, route) in served_routes() {
      expect method == "GET"
        or writes().any(write => (write.method, write.route) == (method, route))
    }

    var replies = List<Reply>()
    for place, write in writes() {
      before = all_rows()
      first = write.send(ann, "k{place}")
      expect first.status() < 300 and all_rows() != before
      write.expect_not_done_again(ann, "k{place}", first)
      replies.push(first)
    }

    kill()
    move_clock(23h)
    start([])
    for place, write in writes() { write.expect_not_done_again(ann, "k{place}", replies[place]) }
  })
}

test "a key lasts for 24 hours" {
  with_club((_, _) => {
    retrying = captain().with_header("idempotency-key", "k")
    expect retrying.post("/coaches", `{"name":"Cy"}`).int_at("id") == 3
    move_clock(24h - 5s)
    expect refusal(retrying.post("/coaches", `{"name":"Cy"}`)) == "409 already_done"
    move_clock(10s)
    expect retrying.post("/coaches", `{"name":"Cy"}`).int_at("id") == 4
  })
}

test "a refused write doesn't use up its key" {
  with_club((ann, _) => {
    id = requested(ann, novice_pair())
    retrying = ann.with_header("idempotency-key", "k")
    expect refusal(act(retrying, id, "launch")) == "409 wrong_state"
    expect approve(id).status() == 200
    expect act(retrying, id, "launch").text_at("state") == "launched"
  })
}

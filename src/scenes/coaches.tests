import tasks
import server/scenarios { Reply, anonymous, kill, start, wait }
import server/test_db
import ./club {
  add_coach, ann_with_new_token, approved, captain, eve, kite, launched, lea, mia, novice_pair,
  plan, post_river, refusal, rob, sam, state_of, with_club, with_server, with_token,
}

with scenarios

test "only the captain adds a coach" {
  with_server(() => {
    body = `{"name":"Bo"}`
    expect add_coach("Ann").post("/coaches", body).status() == 403
    expect anonymous().post("/coaches", body).status() == 401
    expect with_token("stranger", "a guess").post("/coaches", body).status() == 401
    expect captain().post("/coaches", `{"name":" "}`).status() == 400
    expect captain().post("/coaches", body).status() == 201
  })
}

test "a token stops working once it's replaced or revoked" {
  with_server(() => {
    ann = add_coach("Ann")
    expect ann.post("/coaches/1/token", "").status() == 403
    renewed = ann_with_new_token()
    expect ann.get("/coaches").status() == 401
    expect renewed.get("/coaches").status() == 403

    expect captain().delete("/coaches/1/token").status() == 204
    expect renewed.get("/coaches").status() == 401
    expect captain().get("/coaches").json_at("items") == `[{"id":1,"name":"Ann","has_token":false}]`
    expect captain().delete("/coaches/2/token").status() == 404
  })
}

test "a launch that's still being sent when its token is revoked doesn't go through" {
  with_club((ann, _) => {
    id = approved(ann, novice_pair())
    slow = ann.with_slow_body(2s)
    (launch, _) = tasks.all(
      () => slow.post("/outings/{id}/launch", "\{ }"),
      () => {
        wait(500ms)
        expect captain().delete("/coaches/1/token").status() == 204
      },
    )

    expect launch.status() == 401 and state_of(id) == "approved"
  })
}

fn coaches_rows() -> List<List<List<Text?>>> {
  [
    test_db.rows("select * from outing order by id"),
    test_db.rows("select * from seat order by outing_id, number"),
    test_db.rows("select * from notice order by id"),
  ]
}

test "once the captain is told that a token has ended, nothing more is saved with it" {
  set_time_limit(2m)
  ending = each("POST", "DELETE")  // replacing it, or revoking it
  (method, path, body) = each(
    ("POST", "/outings", plan([mia, rob])),
    ("PATCH", "/outings/2", novice_pair()),
    ("POST", "/outings/1/ask", "\{ }"),
    ("POST", "/outings/2/launch", "\{ }"),
    ("POST", "/outings/3/return", "\{ }"),
    ("POST", "/outings/2/cancel", "\{ }"),
    ("DELETE", "/notices/1", "\{ }"),
  )

  with_club((ann, _) => {
    _ = approved(ann, novice_pair())
    _ = post_river("amber")
    _ = approved(ann, plan([mia, rob]))
    _ = launched(ann, plan([lea, sam, eve], kite))
    before = coaches_rows()
    (late, _) = tasks.all(
      () => ann.with_slow_body(2s).call(method, path, body),
      () => {
        wait(500ms)
        expect captain().call(ending, "/coaches/1/token", "").status() < 300
      },
    )

    expect late.status() == 401 and coaches_rows() == before

    // It was only the token that stopped it.
    renewed = ann_with_new_token()
    expect renewed.with_slow_body(2s).call(method, path, body).status() < 300
  })
}

test "a retry under a coach's new token isn't done twice, and each coach has keys of their own" {
  with_club((ann, bo) => {
    add = novice_pair()
    expect ann.with_header("idempotency-key", "k").post("/outings", add).int_at("id") == 1
    renewed = ann_with_new_token()
    expect renewed.with_header("idempotency-key", "k").post("/outings", add).int_at("id") == 1
    expect bo.with_header("idempotency-key", "k").post("/outings", add).int_at("id") == 2
  })
}

// ## Repeating a request for a token

fn new_token(key: Str) -> Reply {
  captain().with_header("idempotency-key", key).post("/coaches/1/token", "")
}

fn has_working_token(reply: Reply) -> Bool {
  expect reply.status() == 201
  with_token("Ann", reply.text_at("token")).get("/notices").status() == 200
}

test "a repeated request for a token neither replaces it nor undoes its revocation" {
  with_club((_, _) => {
    first = new_token("k")
    expect refusal(new_token("k")) == "409 already_done"
    kill()
    start([])
    expect refusal(new_token("k")) == "409 already_done" and has_working_token(first)

    expect captain().delete("/coaches/1/token").status() == 204
    expect refusal(new_token("k")) == "409 already_done"
    expect captain().get("/coaches").json_at("items.0.has_token") == "false"
    expect has_working_token(new_token("m"))

    earlier = captain().post("/coaches/1/token", "")
    later = captain().post("/coaches/1/token", "")
    expect not has_working_token(earlier) and has_working_token(later)
  })
}

test "of two requests for a token that are sent together with one key, just one is done" {
  set_time_limit(5m)
  with_club((_, _) => {
    (one, two) = simulate(only: [], () => { tasks.all(() => new_token("n"), () => new_token("n")) })
    (done, repeat) = if one.status() == 201 { (one, two) } else { (two, one) }
    expect refusal(repeat) == "409 already_done" and has_working_token(done)
  })
}

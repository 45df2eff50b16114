import tasks
import server/scenarios { anonymous, wait }
import server/test_db
import ./club {
  add_coach, ann_with_new_token, approved, captain, eve, kite, launched, lea, mia, novice_pair,
  plan, post_river, rob, sam, state_of, with_club, with_server, with_token,
}

with scenarios

test "only the captain adds a coach" {
  with_server(() => {
    body = `{"name":"Bo"}`
    expect add_coach("Ann").post("/coaches", body).status() == 403
    expect anonymous().post("/coaches", body).status() == 401
    expect with_token("stranger", "a guess").post("/coaches", body).status() == 401
    expect captain().post("/coaches", `{"name":" "}`).status() == 400
    expect captain().post("/coaches", body).status() == 201
  })
}

test "a token stops working once it's replaced or revoked" {
  with_server(() => {
    ann = add_coach("Ann")
    expect ann.post("/coaches/1/token", "").status() == 403
    renewed = ann_with_new_token()
    expect ann.get("/coaches").status() == 401
    expect renewed.get("/coaches").status() == 403

    expect captain().delete("/coaches/1/token").status() == 204
    expect renewed.get("/coaches").status() == 401
    expect captain().get("/coaches").json_at("items") == `[{"id":1,"name":"Ann","has_token":false}]`
    expect captain().delete("/coaches/2/token").status() == 404
  })
}

test "a launch that's still being sent when its token is revoked doesn't go through" {
  with_club((ann, _) => {
    id = approved(ann, novice_pair())
    slow = ann.with_slow_body(2s)
    (launch, _) = tasks.all(
      () => slow.post("/outings/{id}/launch", "\{ }"),
      () => {
        wait(500ms)
        expect captain().delete("/coaches/1/token").status() == 204
      },
    )

    expect launch.status() == 401 and state_of(id) == "approved"
  })
}

fn coaches_rows() -> List<List<List<Text?>>> {
  [
    test_db.rows("select * from outing order by id"),
    test_db.rows("select * from seat order by outing_id, number"),
    test_db.rows("select * from notice order by id"),
  ]
}

test "once the captain is told that a token has ended, nothing more is saved with it" {
  set_time_limit(2m)
  ending = each("POST", "DELETE")  // replacing it, or revoking it
  (method, path, body) = each(
    ("POST", "/outings", plan([mia, rob])),
    ("PATCH", "/outings/2", novice_pair()),
    ("POST", "/outings/1/ask", "\{ }"),
    ("POST", "/outings/2/launch", "\{ }"),
    ("POST", "/outings/3/return", "\{ }"),
    ("POST", "/outings/2/cancel", "\{ }"),
    ("DELETE", "/notices/1", "\{ }"),
  )

  with_club((ann, _) => {
    _ = approved(ann, novice_pair())
    _ = post_river("amber")
    _ = approved(ann, plan([mia, rob]))
    _ = launched(ann, plan([lea, sam, eve], kite))
    before = coaches_rows()
    (late, _) = tasks.all(
      () => ann.with_slow_body(2s).call(method, path, body),
      () => {
        wait(500ms)
        expect captain().call(ending, "/coaches/1/token", "").status() < 300
      },
    )

    expect late.status() == 401 and coaches_rows() == before

    // It was only the token that stopped it.
    renewed = ann_with_new_token()
    expect renewed.with_slow_body(2s).call(method, path, body).status() < 300
  })
}

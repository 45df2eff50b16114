// Calling in the crews that are on the water.
import server/scenarios { Reply, TestClient, kill, start }
import ./club {
  act, approved, at, captain, eve, give, heron, june, launched, listed, nora, notice_count,
  novice_pair, plan, post_river, put_rules, refusal, sam, set_clock, state_of, with_club,
}

with scenarios

// Ann's Novice steers the first, and Bo's Expert the other. Returns their ids.
fn launch_both(ann: TestClient, bo: TestClient) -> (Int, Int) {
  (launched(ann, novice_pair()), launched(bo, plan([eve, sam], heron)))
}

fn recalled() -> List<Int> {
  listed("launched").filter(id => captain().get("/outings/{id}").json_at("recalled") == "true")
}

test "a worsening river recalls just the crews that no longer qualify" {
  with_club((ann, bo) => {
    (a, g) = launch_both(ann, bo)
    h = approved(ann, novice_pair(at("18:00:00")))
    expect captain().patch("/members/{sam}", `{"weight_kg":120}`).status() == 200
    expect ann.get("/outings/{a}").json_at("recalled") == "false" and recalled() == []

    amber = post_river("amber")
    expect amber.json_at("withdrawn_outing_ids") == "[{h}]"
    expect amber.json_at("recalled_outing_ids") == "[{a}]"

    expect post_river("green").json_at("recalled_outing_ids") == "[]" and recalled() == [a]
    expect post_river("black").json_at("recalled_outing_ids") == "[{a},{g}]"
    expect notice_count(bo) == 1 and notice_count(ann) == 3 and listed("launched") == [a, g]

    back = act(ann, a, "return")
    expect back.text_at("state") == "returned" and back.json_at("recalled") == "true"
  })
}

test "a change to the rules or a qualification recalls a crew, and no other record does" {
  (method, path, body, called) = each(
    ("PUT", "/river/rules", `{"green":2,"amber":2,"red":2,"black":null}`, "1"),
    ("PUT", "/river/rules", `{"green":null,"amber":null,"red":null,"black":null}`, "1,2"),
    ("PUT", "/river/rules", `{"green":1,"amber":null,"red":null,"black":null}`, ""),
    ("PATCH", "/members/1", `{"qualification_id":null}`, "1"),
    ("PATCH", "/members/3", `{"qualification_id":1}`, ""),
    ("PATCH", "/members/1", `{"side":null,"weight_kg":200}`, ""),
    ("PATCH", "/boats/1", `{"min_average_kg":80}`, ""),
  )

  with_club((ann, bo) => {
    (a, g) = launch_both(ann, bo)
    expect captain().call(method, path, body).status() == 200
    expect recalled().map(id => "{id}").join(",") == called
    expect notice_count(ann) + notice_count(bo) == recalled().size and listed("launched") == [a, g]
  })
}

test "a crew is recalled however overdue it is, but not once it's back" {
  with_club((ann, bo) => {
    (a, g) = launch_both(ann, bo)
    _ = act(ann, a, "return")
    set_clock(june(13, "12:00:00"))
    expect post_river("black").json_at("recalled_outing_ids") == "[{g}]"
    expect notice_count(ann) == 0 and notice_count(bo) == 1 and state_of(a) == "returned"
  })
}

// ## Recalling a crew again

fn recalled_by(reply: Reply) -> Text { reply.json_at("recalled_outing_ids") }

test "a crew that stayed out is recalled again when the river next worsens beyond it, or closes" {
  with_club((ann, bo) => {
    (a, g) = launch_both(ann, bo)
    for (status, called) in [
      ("amber", "{a}"),
      ("amber", ""),
      ("red", ""),
      ("green", ""),
      ("amber", "{a}"),
      ("black", "{a},{g}"),
      ("black", ""),
    ] {
      expect recalled_by(post_river(status)) == "[{called}]"
    }

    told = ann.get("/notices")
    expect notice_count(ann) == 3 and notice_count(bo) == 1
    for place, status in ["black", "amber", "amber"] {
      expect told.text_at("items.{place}.river") == status
      expect told.json_at("items.{place}.recalled") == "true"
    }

    expect recalled_by(post_river("green")) == "[]" and recalled() == [a, g]
    expect refusal(give(a, 30)) == "409 recalled"
    expect act(ann, a, "return").status() == 200
    expect recalled_by(post_river("black")) == "[{g}]"
  })
}

fn change_nora(body: Str) -> Reply { captain().patch("/members/{nora}", body) }

test "a crew is recalled again when its steerer loses a qualification again, or the rules close" {
  has_restarted = each(false, true)
  with_club((ann, _) => {
    a = launched(ann, novice_pair())
    expect recalled_by(change_nora(`{"qualification_id":null}`)) == "[{a}]"
    expect recalled_by(change_nora(`{"weight_kg":72}`)) == "[]"
    expect recalled_by(change_nora(`{"qualification_id":1}`)) == "[]"
    if has_restarted {
      kill()
      start([])
    }

    expect recalled_by(change_nora(`{"qualification_id":null}`)) == "[{a}]"

    closed = `{"green":null,"amber":null,"red":null,"black":null}`
    expect recalled_by(put_rules(closed)) == "[{a}]"
    expect recalled_by(put_rules(closed)) == "[]"
    expect recalled_by(post_river("black")) == "[]" and notice_count(ann) == 3
  })
}

test "a recalled crew that qualifies again is left alone, until it stops qualifying again" {
  with_club((ann, _) => {
    a = launched(ann, novice_pair())
    expect recalled_by(post_river("amber")) == "[{a}]"
    expect recalled_by(change_nora(`{"qualification_id":2}`)) == "[]" and recalled() == [a]
    expect recalled_by(post_river("red")) == "[]"
    expect recalled_by(change_nora(`{"qualification_id":1}`)) == "[{a}]"

    told = ann.get("/notices")
    expect notice_count(ann) == 2
    expect told.text_at("items.0.river") == "red" and told.text_at("items.1.river") == "amber"
  })
}

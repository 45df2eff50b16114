// A change by the captain that both withdraws and recalls, and what its reply says of them.
import server/scenarios { Reply, TestClient }
import ./club {
  approved, at, boat_body, captain, eve, heron, nora, notice_count, novice_pair, out_and_waiting,
  plan, post_river, problems_of, put_rules, refusal, sam, set_clock, state_of, swift, with_club,
}

with scenarios

// The ids that a reply names as withdrawn, and then as recalled.
fn stopped(reply: Reply) -> Text {
  "{reply.json_at("withdrawn_outing_ids")} {reply.json_at("recalled_outing_ids")}"
}

const heavy_and_unqualified: Str = `[{"code":"too_heavy"},{"code":"steerer_unqualified"}]`

test "one change to a member withdraws and recalls at the same instant, and the recall is on top" {
  with_club((ann, _) => {
    (a, h) = out_and_waiting(ann)
    river = ann.get("/river").body
    changed = captain().patch("/members/{nora}", `{"weight_kg":90,"qualification_id":null}`)
    expect stopped(changed) == "[{h}] [{a}]" and ann.get("/river").body == river

    told = ann.get("/notices")
    expect notice_count(ann) == 2
    expect told.int_at("items.0.outing_id") == a and told.json_at("items.0.recalled") == "true"
    expect told.int_at("items.1.outing_id") == h and told.text_at("items.1.state") == "withdrawn"
    expect told.text_at("items.0.sent_at") == told.text_at("items.1.sent_at")
    for item in ["items.0", "items.1"] {
      expect told.text_at("{item}.river") == "green"
      expect told.json_at("{item}.problems") == heavy_and_unqualified
    }
  })
}

test "a change that's refused partway saves nothing, and stops nobody" {
  with_club((ann, _) => {
    (a, h) = out_and_waiting(ann)
    (rules, member) = (ann.get("/river/rules").body, ann.get("/members/{nora}").body)

    // Each status is checked in full before the next is looked at.
    expect refusal(put_rules(`{"green":2,"amber":1}`)) == "400 rules_out_of_order"
    expect refusal(put_rules(`{"green":9,"amber":1}`)) == "400 unknown_qualification"
    incomplete = put_rules(`{"green":2,"red":9,"black":null}`)
    expect incomplete.status() == 400 and incomplete.text_at("field") == "amber"
    expect refusal(captain().patch("/members/{nora}", `{"weight_kg":90,"qualification_id":9}`))
      == "400 unknown_qualification"

    expect ann.get("/river/rules").body == rules and ann.get("/members/{nora}").body == member
    expect ann.get("/outings/{a}").json_at("recalled") == "false"
    expect state_of(h) == "approved" and notice_count(ann) == 0
  })
}

test "a boat's range withdraws but doesn't recall, though a later recall's notice gives it" {
  with_club((ann, _) => {
    (a, h) = out_and_waiting(ann)
    changed = captain().patch("/boats/{swift}", `{"max_average_kg":75}`)
    expect changed.json_at("withdrawn_outing_ids") == "[{h}]"
    expect not changed.body.contains("recalled_outing_ids")
    expect ann.get("/notices").json_at("items.0.problems") == `[{"code":"too_heavy"}]`
    expect ann.get("/outings/{a}").json_at("recalled") == "false"

    expect stopped(post_river("amber")) == "[] [{a}]"
    expect ann.get("/notices").json_at("items.0.problems") == heavy_and_unqualified
  })
}

test "a change passes over an approval whose slot has just ended" {
  with_club((ann, _) => {
    (a, h) = (approved(ann, novice_pair()), approved(ann, novice_pair(at("18:00:00"))))
    set_clock(at("08:30:00"))
    expect stopped(captain().patch("/members/{nora}", `{"qualification_id":null}`)) == "[{h}] []"
    expect state_of(a) == "expired" and problems_of(a) == `[{"code":"steerer_unqualified"}]`
    expect notice_count(ann) == 1 and ann.get("/notices").int_at("items.0.outing_id") == h
  })
}

test "the reply to new rules names the crews that they stop, even a revoked coach's" {
  with_club((ann, _) => {
    expect out_and_waiting(ann) == (1, 2)
    expect captain().delete("/coaches/1/token").status() == 204

    rules = `{"green":2,"amber":2,"red":2,"black":null`
    expect put_rules(rules + `}`).body
      == rules + `,"withdrawn_outing_ids":[2],"recalled_outing_ids":[1]}`
    expect put_rules(rules + `}`).body
      == rules + `,"withdrawn_outing_ids":[],"recalled_outing_ids":[]}`
    expect captain().get("/river/rules").body == rules + `}`
  })
}

test "the reply to a change of boat or member names the crews that it stops" {
  with_club((ann, bo) => {
    expect approved(bo, plan([eve, sam], heron)) == 1
    expect approved(ann, novice_pair(at("18:00:00"))) == 2

    for (least, withdrawn) in [("75.7", "[]"), ("75.8", "[2]")] {
      boat = `{"id":1,"name":"Swift","seats":["left","right"],"steering_seat":1,`
        + `"min_average_kg":`
        + least
        + `,"max_average_kg":80.0`
      expect captain().patch("/boats/{swift}", `{"min_average_kg":` + least + `}`).body
        == boat + `,"withdrawn_outing_ids":` + withdrawn + `}`
      expect captain().get("/boats/{swift}").body == boat + `}`
    }

    member = `{"id":4,"name":"Sam","side":"either","weight_kg":120.0,"qualification_id":null`
    expect captain().patch("/members/{sam}", `{"weight_kg":120}`).body
      == member + `,"withdrawn_outing_ids":[1],"recalled_outing_ids":[]}`
    expect captain().get("/members/{sam}").body == member + `}`
  })
}

test "adding or listing members and boats names no crews" {
  (path, body) =
    each(("/members", `{"name":"Cox","weight_kg":55}`), ("/boats", boat_body(["left"])))
  with_club((_, _) => {
    for reply in [captain().post(path, body), captain().get(path)] {
      expect reply.status() < 300 and not reply.body.contains("outing_ids")
    }
  })
}

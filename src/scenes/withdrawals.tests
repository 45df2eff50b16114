import server/scenarios
import ./club {
  act, add_coach, approve, approved, at_hour, captain, coxed_pair, expert, intermediate, launched,
  lea, notice_count, novice, plan, post_river, refusal, requested, rob, state_of, with_club,
}

with scenarios

test "a worsening river withdraws approval from just the waiting crews that no longer qualify" {
  with_club(ann => {
    novices = approved(ann, plan([novice, rob], starts_at: at_hour(12)))
    tomorrow = approved(ann, plan([novice, rob], starts_at: "2027-03-02T09:00:00Z"))
    expert_rows = approved(ann, plan([expert, rob, novice], coxed_pair, at_hour(14)))
    intermediates = approved(ann, plan([intermediate, rob], starts_at: at_hour(16)))
    experts = approved(ann, plan([lea, rob, expert], coxed_pair, at_hour(18)))
    asking = requested(ann, plan([novice, rob]))
    afloat = launched(ann, plan([novice, rob]))

    for (status, lost) in [
      ("green", ""),
      ("amber", "{novices},{tomorrow},{expert_rows}"),
      ("amber", ""),
      ("red", "{intermediates}"),
      ("green", ""),
      ("black", "{experts}"),
    ] {
      expect post_river(status).json_at("withdrawn_outing_ids") == "[{lost}]"
    }

    expect ann.get("/outings?state=withdrawn").int_at("items.size") == 5
    expect notice_count(ann) == 7  // Amber and black recalled the last.
    expect state_of(asking) == "requested" and state_of(afloat) == "launched"
  })
}

test "a withdrawn crew has to ask again, even once the river improves" {
  with_club(ann => {
    id = approved(ann, plan([novice, rob]))
    _ = post_river("amber")
    _ = post_river("green")
    expect refusal(act(ann, id, "launch")) == "409 wrong_state"
    expect refusal(approve(id)) == "409 wrong_state"
    _ = act(ann, id, "ask")
    expect approve(id).text_at("state") == "approved"
  })
}

test "a coach is told why, and nobody else sees or dismisses the notice" {
  with_club(ann => {
    (id, bo) = (approved(ann, plan([novice, rob])), add_coach("Bo"))
    _ = post_river("amber")
    _ = post_river("green")
    told = ann.get("/notices")
    expect told.int_at("items.0.outing_id") == id and told.text_at("items.0.state") == "withdrawn"
    expect told.text_at("items.0.river") == "amber"
    expect told.json_at("items.0.problems") == `[{"code":"steerer_unqualified"}]`

    expect notice_count(bo) == 0
    expect bo.delete("/notices/1").status() == 404
    expect ann.delete("/notices/1").status() == 204
    expect notice_count(ann) == 0
  })
}

test "a coach is told when the captain declines or cancels, and not of their own doing" {
  with_club(ann => {
    _ = act(ann, approved(ann, plan([novice, rob])), "cancel")
    id = approved(ann, plan([novice, rob]))
    _ = act(captain(), id, "decline")
    _ = act(captain(), id, "cancel")
    told = ann.get("/notices")
    expect told.int_at("items.size") == 2
    expect told.text_at("items.0.state") == "canceled"
      and told.text_at("items.1.state") == "declined"
  })
}

test "a change to the club's records withdraws just the approvals that it undermines" {
  (method, path, body, problem) = each(
    ("PATCH", "/members/1", `{"qualification_id":null}`, "steerer_unqualified"),
    ("PATCH", "/members/1", `{"side":"right"}`, "wrong_side"),
    ("PATCH", "/members/1", `{"weight_kg":80.1}`, "too_heavy"),
    ("PATCH", "/boats/1", `{"min_average_kg":77.6}`, "too_light"),
    ("PUT", "/river/rules", `{"green":2,"amber":2,"red":3,"black":null}`, "steerer_unqualified"),
  )

  with_club(ann => {
    undermined = approved(ann, plan([novice, rob]))
    other = approved(ann, plan([lea, rob, expert], coxed_pair, at_hour(12)))
    expect captain().patch("/members/1", `{"weight_kg":75.1}`).status() == 200
    expect state_of(undermined) == "approved"

    expect captain().call(method, path, body).status() == 200
    expect state_of(undermined) == "withdrawn" and state_of(other) == "approved"
    expect ann.get("/notices").text_at("items.0.problems.0.code") == problem
  })
}

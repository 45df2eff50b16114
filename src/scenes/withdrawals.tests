import server/scenarios
import ./club {
  act, approve, approved, at, captain, eve, june, kite, launched, lea, mia, nora, notice_count,
  novice_pair, plan, post_river, refusal, requested, require_master_at_red, rob, state_of, swift,
  with_club,
}

with scenarios

test "a worsening river withdraws approval from just the waiting crews that no longer qualify" {
  with_club((ann, _) => {
    require_master_at_red()
    novices = approved(ann, novice_pair(at("12:00:00")))
    tomorrow = approved(ann, novice_pair(june(11, "09:00:00")))
    master_rows = approved(ann, plan([mia, rob, nora], kite, at("14:00:00")))
    experts = approved(ann, plan([eve, rob], swift, at("16:00:00")))
    masters = approved(ann, plan([lea, rob, mia], kite, at("18:00:00")))
    asking = requested(ann, novice_pair())
    afloat = launched(ann, novice_pair())

    for (status, lost) in [
      ("green", ""),
      ("amber", "{novices},{tomorrow},{master_rows}"),
      ("amber", ""),
      ("red", "{experts}"),
      ("green", ""),
      ("black", "{masters}"),
    ] {
      expect post_river(status).json_at("withdrawn_outing_ids") == "[{lost}]"
    }

    expect ann.get("/outings?state=withdrawn").int_at("items.size") == 5
    expect notice_count(ann) == 7  // Amber and black recalled the last.
    expect state_of(asking) == "requested" and state_of(afloat) == "launched"
  })
}

test "a withdrawn crew has to ask again, even once the river improves" {
  with_club((ann, _) => {
    id = approved(ann, novice_pair())
    _ = post_river("amber")
    _ = post_river("green")
    expect refusal(act(ann, id, "launch")) == "409 wrong_state"
    expect refusal(approve(id)) == "409 wrong_state"
    _ = act(ann, id, "ask")
    expect approve(id).text_at("state") == "approved"
  })
}

test "a change to the club's records withdraws just the approvals that it undermines" {
  (method, path, body, problem) = each(
    ("PATCH", "/members/1", `{"qualification_id":null}`, "steerer_unqualified"),
    ("PATCH", "/members/1", `{"side":"right"}`, "wrong_side"),
    ("PATCH", "/members/1", `{"weight_kg":80.1}`, "too_heavy"),
    ("PATCH", "/boats/1", `{"min_average_kg":77.6}`, "too_light"),
    ("PUT", "/river/rules", `{"green":2,"amber":2,"red":3,"black":null}`, "steerer_unqualified"),
  )

  with_club((ann, _) => {
    undermined = approved(ann, novice_pair())
    other = approved(ann, plan([lea, rob, mia], kite, at("12:00:00")))
    expect captain().patch("/members/1", `{"weight_kg":75.1}`).status() == 200
    expect state_of(undermined) == "approved"

    expect captain().call(method, path, body).status() == 200
    expect state_of(undermined) == "withdrawn" and state_of(other) == "approved"
    expect ann.get("/notices").text_at("items.0.problems.0.code") == problem
  })
}

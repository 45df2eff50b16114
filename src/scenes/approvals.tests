import server/scenarios { move_clock }
import ./club {
  act, approve, approved, captain, drafted, hugo, june, kite, lea, mia, nora, novice_pair, plan,
  post_river, refusal, requested, rob, state_of, with_club,
}

with scenarios

test "a crew asks, the captain alone approves, and it launches" {
  with_club((ann, _) => {
    id = drafted(ann, novice_pair())
    expect refusal(approve(id)) == "409 wrong_state"
    expect act(ann, id, "ask").text_at("state") == "requested"
    expect refusal(act(ann, id, "launch")) == "409 wrong_state"
    expect ann.post("/outings/{id}/approve", `{"revision":1}`).status() == 403
    expect approve(id).text_at("state") == "approved"
    expect act(ann, id, "launch").text_at("state") == "launched"
    expect refusal(ann.patch("/outings/{id}", plan([mia, rob]))) == "409 wrong_state"
    expect refusal(act(ann, id, "cancel")) == "409 wrong_state"
  })
}

test "an unfit crew isn't approved, and the captain is told why" {
  with_club((ann, _) => {
    for (body, reason) in [
      (plan([nora, none]), "seat 2 is empty"),
      (plan([lea, rob, none], kite), "seat 3 is empty"),
      (plan([nora, lea]), "the person in seat 2 can't row on that side"),
      (plan([nora, hugo]), "the rowers are too heavy for the boat"),
      (plan([lea, mia]), "nobody who is qualified for the river is steering"),
    ] {
      refused = approve(requested(ann, body))
      expect refusal(refused) == "409 unfit"
      expect refused.text_at("error") == "the crew isn't fit: {reason}"
    }

    id = requested(ann, plan([mia, rob]))
    _ = post_river("black")
    expect refusal(approve(id)) == "409 unfit"
  })
}

test "any change to a crew means asking again" {
  with_club((ann, _) => {
    for change in [
      `{"crew":[5,2]}`,
      `{"crew":[1,null]}`,
      `{"crew":[5,1]}`,
      `{"starts_at":"2027-06-10T18:00:00+01:00"}`,
      `{"boat_id":3,"crew":[1,5,3]}`,
    ] {
      id = approved(ann, plan([nora, mia]))
      expect ann.patch("/outings/{id}", change).text_at("state") == "draft"
      expect ann.patch("/outings/{id}", plan([nora, mia])).text_at("state") == "draft"
      expect refusal(act(ann, id, "launch")) == "409 wrong_state"
      expect refusal(approve(id, revision: 3)) == "409 wrong_state"
    }
  })
}

test "a change that's refused, or changes nothing, leaves the approval" {
  with_club((ann, _) => {
    id = approved(ann, novice_pair())
    expect refusal(ann.patch("/outings/{id}", `{"boat_id":3}`)) == "400 wrong_crew_size"
    expect ann.patch("/outings/{id}", novice_pair()).text_at("state") == "approved"
  })
}

test "the captain doesn't approve a crew that changed after it was shown" {
  with_club((ann, _) => {
    id = requested(ann, plan([mia, rob]))
    seen = captain().get("/outings/{id}").int_at("revision")
    revision = ann.patch("/outings/{id}", novice_pair()).int_at("revision")
    _ = act(ann, id, "ask")
    expect refusal(approve(id, seen)) == "409 crew_changed"
    expect approve(id, revision).text_at("state") == "approved"
  })
}

test "a coach can't touch another's outing, and the captain can decline or cancel it" {
  with_club((ann, bo) => {
    id = approved(ann, novice_pair())
    expect bo.patch("/outings/{id}", plan([mia, rob])).status() == 403
    for action in ["ask", "decline", "launch", "cancel"] {
      expect act(bo, id, action).status() == 403
    }

    expect state_of(id) == "approved"
    expect act(captain(), id, "decline").text_at("state") == "declined"
    expect act(ann, id, "ask").text_at("state") == "requested"
    expect act(captain(), id, "cancel").text_at("state") == "canceled"
  })
}

test "an approval is only good on the outing's own day" {
  with_club((ann, _) => {
    today = approved(ann, novice_pair())
    tomorrow = approved(ann, novice_pair(june(11, "00:00:00"), 720))
    expect refusal(act(ann, tomorrow, "launch")) == "409 not_today"
    move_clock(24h)
    expect refusal(act(ann, today, "launch")) == "409 wrong_state"
    expect act(captain(), tomorrow, "launch").text_at("state") == "launched"
  })
}

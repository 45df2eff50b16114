import server/scenarios { move_clock }
import ./club {
  act, add_coach, approve, approved, captain, coxed_pair, drafted, expert, heavy, lea, novice, plan,
  post_river, refusal, requested, rob, state_of, with_club,
}

with scenarios

test "a crew asks, the captain alone approves, and it launches" {
  with_club(ann => {
    id = drafted(ann, plan([novice, rob]))
    expect refusal(approve(id)) == "409 wrong_state"
    expect act(ann, id, "ask").text_at("state") == "requested"
    expect refusal(act(ann, id, "launch")) == "409 wrong_state"
    expect ann.post("/outings/{id}/approve", `{"revision":1}`).status() == 403
    expect approve(id).text_at("state") == "approved"
    expect act(ann, id, "launch").text_at("state") == "launched"
    expect refusal(ann.patch("/outings/{id}", plan([expert, rob]))) == "409 wrong_state"
    expect refusal(act(ann, id, "cancel")) == "409 wrong_state"
  })
}

test "an unfit crew isn't approved, and the captain is told why" {
  with_club(ann => {
    for (body, reason) in [
      (plan([novice, none]), "seat 2 is empty"),
      (plan([lea, rob, none], coxed_pair), "seat 3 is empty"),
      (plan([novice, lea]), "the person in seat 2 can't row on that side"),
      (plan([novice, heavy]), "the rowers are too heavy for the boat"),
      (plan([lea, expert]), "nobody who is qualified for the river is steering"),
    ] {
      refused = approve(requested(ann, body))
      expect refusal(refused) == "409 unfit"
      expect refused.text_at("error") == "the crew isn't fit: {reason}"
    }

    id = requested(ann, plan([expert, rob]))
    _ = post_river("black")
    expect refusal(approve(id)) == "409 unfit"
  })
}

test "any change to a crew means asking again" {
  with_club(ann => {
    for change in [
      `{"crew":[3,5]}`,
      `{"crew":[1,null]}`,
      `{"crew":[3,1]}`,
      `{"starts_at":"2027-03-01T18:00:00Z"}`,
      `{"boat_id":2,"crew":[1,3,2]}`,
    ] {
      id = approved(ann, plan([novice, expert]))
      expect ann.patch("/outings/{id}", change).text_at("state") == "draft"
      expect ann.patch("/outings/{id}", plan([novice, expert])).text_at("state") == "draft"
      expect refusal(act(ann, id, "launch")) == "409 wrong_state"
      expect refusal(approve(id, revision: 3)) == "409 wrong_state"
    }
  })
}

test "a change that's refused, or changes nothing, leaves the approval" {
  with_club(ann => {
    id = approved(ann, plan([novice, rob]))
    expect refusal(ann.patch("/outings/{id}", `{"boat_id":2}`)) == "400 wrong_crew_size"
    expect ann.patch("/outings/{id}", plan([novice, rob])).text_at("state") == "approved"
  })
}

test "the captain doesn't approve a crew that changed after it was shown" {
  with_club(ann => {
    id = requested(ann, plan([expert, rob]))
    seen = captain().get("/outings/{id}").int_at("revision")
    revision = ann.patch("/outings/{id}", plan([novice, rob])).int_at("revision")
    _ = act(ann, id, "ask")
    expect refusal(approve(id, seen)) == "409 crew_changed"
    expect approve(id, revision).text_at("state") == "approved"
  })
}

test "a coach can't touch another's outing, and the captain can decline or cancel it" {
  with_club(ann => {
    (id, bo) = (approved(ann, plan([novice, rob])), add_coach("Bo"))
    expect bo.patch("/outings/{id}", plan([expert, rob])).status() == 403
    for action in ["ask", "decline", "launch", "cancel"] {
      expect act(bo, id, action).status() == 403
    }

    expect state_of(id) == "approved"
    expect act(captain(), id, "decline").text_at("state") == "declined"
    expect act(ann, id, "ask").text_at("state") == "requested"
    expect act(captain(), id, "cancel").text_at("state") == "canceled"
  })
}

test "an approval is only good on the outing's own day" {
  with_club(ann => {
    today = approved(ann, plan([novice, rob]))
    tomorrow = approved(ann, plan([novice, rob], starts_at: "2027-03-02T00:00:00Z", minutes: 720))
    expect refusal(act(ann, tomorrow, "launch")) == "409 not_today"
    move_clock(24h)
    expect refusal(act(ann, today, "launch")) == "409 wrong_state"
    expect act(captain(), tomorrow, "launch").text_at("state") == "launched"
  })
}

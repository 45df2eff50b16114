// When a launch may be recorded.
import server/scenarios
import ./club {
  act, approved, captain, june, novices_at, post_river, refusal, state_of, with_london_club,
}

with scenarios

test "an evening crew can't escape a worsening river by launching in the morning" {
  with_london_club(ann => {
    id = approved(ann, novices_at(june(10, "18:00:00")))
    for official in [ann, captain()] {
      launch = act(official, id, "launch")
      expect launch.status() == 409 and launch.text_at("code") == "too_early"
    }

    expect state_of(id) == "approved"
    expect captain().get("/river/grounded?status=amber").int_at("crews.0.outing_id") == id
    expect post_river("amber").json_at("withdrawn_outing_ids") == "[{id}]"
    expect ann.get("/notices").int_at("items.size") == 1
    expect refusal(act(ann, id, "launch")) == "409 wrong_state"
  })
}

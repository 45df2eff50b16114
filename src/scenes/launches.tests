// When a launch may be recorded.
import server/scenarios
import ./club {
  act, approved, at, captain, eve, june, kite, lea, mia, notice_count, novice_pair, plan,
  post_river, refusal, set_clock, state_of, with_club,
}

with scenarios

test "an evening crew can't escape a worsening river by launching in the morning" {
  with_club((ann, _) => {
    id = approved(ann, novice_pair(at("18:00:00")))
    expect refusal(act(ann, id, "launch")) == "409 too_early"
    expect refusal(act(captain(), id, "launch")) == "409 too_early"
    expect state_of(id) == "approved"
    expect captain().get("/river/grounded?status=amber").int_at("crews.0.outing_id") == id
    expect post_river("amber").json_at("withdrawn_outing_ids") == "[{id}]"
    expect notice_count(ann) == 1
    expect refusal(act(ann, id, "launch")) == "409 wrong_state"
  })
}

test "a launch is recorded from 30 minutes before the start until the day ends" {
  with_club((ann, _) => {
    evening = approved(ann, novice_pair(at("18:00:00")))
    all_day = approved(ann, plan([lea, eve, mia], kite, at("12:00:00"), 720))
    set_clock(at("17:29:59"))
    expect refusal(act(ann, evening, "launch")) == "409 too_early"
    set_clock(at("17:30:00"))
    expect act(ann, evening, "launch").text_at("state") == "launched"
    set_clock(at("23:59:59"))
    expect act(ann, all_day, "launch").text_at("state") == "launched"
    set_clock(june(11, "09:00:00"))
    expect state_of(all_day) == "launched"
  })
}

test "an outing just after midnight still waits for its own day" {
  with_club((ann, _) => {
    id = approved(ann, novice_pair(june(11, "00:10:00")))
    set_clock(at("23:50:00"))
    expect refusal(act(ann, id, "launch")) == "409 not_today"
    set_clock(june(11, "00:00:00"))
    expect act(ann, id, "launch").text_at("state") == "launched"
  })
}

// When a launch may be recorded.
import server/scenarios
import ./club {
  act, approved, captain, coxed_pair, expert, intermediate, june, lea, notice_count, novices_at,
  plan, post_river, refusal, set_clock, state_of, with_london_club,
}

with scenarios

test "an evening crew can't escape a worsening river by launching in the morning" {
  with_london_club(ann => {
    id = approved(ann, novices_at(june(10, "18:00:00")))
    expect refusal(act(ann, id, "launch")) == "409 too_early"
    expect refusal(act(captain(), id, "launch")) == "409 too_early"
    expect state_of(id) == "approved"
    expect captain().get("/river/grounded?status=amber").int_at("crews.0.outing_id") == id
    expect post_river("amber").json_at("withdrawn_outing_ids") == "[{id}]"
    expect notice_count(ann) == 1
    expect refusal(act(ann, id, "launch")) == "409 wrong_state"
  })
}

test "a launch is recorded from 30 minutes before the start until the day ends" {
  with_london_club(ann => {
    evening = approved(ann, novices_at(june(10, "18:00:00")))
    all_day =
      approved(ann, plan([lea, intermediate, expert], coxed_pair, june(10, "12:00:00"), 720))
    set_clock(june(10, "17:29:59"))
    expect refusal(act(ann, evening, "launch")) == "409 too_early"
    set_clock(june(10, "17:30:00"))
    expect act(ann, evening, "launch").text_at("state") == "launched"
    set_clock(june(10, "23:59:59"))
    expect act(ann, all_day, "launch").text_at("state") == "launched"
    set_clock(june(11, "09:00:00"))
    expect state_of(all_day) == "launched"
  })
}

test "an outing just after midnight still waits for its own day" {
  with_london_club(ann => {
    id = approved(ann, novices_at(june(11, "00:10:00")))
    set_clock(june(10, "23:50:00"))
    expect refusal(act(ann, id, "launch")) == "409 not_today"
    set_clock(june(11, "00:00:00"))
    expect act(ann, id, "launch").text_at("state") == "launched"
  })
}

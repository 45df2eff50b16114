// What becomes of an outing when its day ends.
import server/scenarios
import ./club {
  act, approved, drafted, june, novices_at, post_river, refusal, set_clock, state_of,
  with_london_club,
}

with scenarios

test "an outing of 30 days ago isn't put before the captain" {
  with_london_club(ann => {
    id = drafted(ann, novices_at("2027-05-11T18:00:00+01:00"))
    expect refusal(act(ann, id, "ask")) == "409 day_over"
  })
}

test "a draft may have any date, and may ask for an earlier hour of today" {
  with_london_club(ann => {
    set_clock(june(11, "09:00:00"))
    yesterday = drafted(ann, novices_at(june(10, "23:59:59")))
    expect refusal(act(ann, yesterday, "ask")) == "409 day_over"
    expect state_of(yesterday) == "draft"

    today = approved(ann, novices_at(june(11, "00:00:00")))
    expect act(ann, today, "launch").text_at("state") == "launched"
  })
}

test "an approval that was never used raises no false alarm on a later day" {
  with_london_club(ann => {
    id = approved(ann, novices_at(june(10, "18:00:00")))
    set_clock(june(11, "09:00:00"))
    expect post_river("amber").json_at("withdrawn_outing_ids") == "[]"
    expect ann.get("/notices").int_at("items.size") == 0
    expect state_of(id) == "expired"
  })
}

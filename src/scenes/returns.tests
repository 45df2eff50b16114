// Following a crew from its launch until it's back.
import server/scenarios { Reply }
import ./club {
  act, approved, at, captain, eve, grounded, heron, june, launched, listed, notice_count,
  novice_pair, plan, refusal, rob, sam, set_clock, state_of, swift, with_club,
}

with scenarios

// Which of the fields that come and go an outing has.
fn extras(outing: Reply) -> List<Text> {
  fields: List<Text> = ["problems", "launched_at", "returned_at", "overdue", "recalled"]
  fields.filter(field => outing.body.contains("\"{field}\":"))
}

test "a launched crew is overdue from its end until it's returned" {
  with_club((ann, bo) => {
    a = approved(ann, novice_pair())
    expect refusal(act(ann, a, "return")) == "409 wrong_state"
    expect extras(ann.get("/outings/{a}")) == ["problems"]

    set_clock(at("07:00:00"))
    expect extras(act(ann, a, "launch")) == ["launched_at", "overdue", "recalled"]
    set_clock(at("08:29:59"))
    expect ann.get("/outings/{a}").json_at("overdue") == "false"
    set_clock(at("08:30:00"))
    expect ann.get("/outings?state=launched").json_at("items.0.overdue") == "true"
    expect act(bo, a, "return").status() == 403 and state_of(a) == "launched"

    set_clock(at("08:40:00"))
    back = act(ann, a, "return")
    expect back.text_at("state") == "returned" and extras(back) == ["launched_at", "returned_at"]
    expect back.text_at("launched_at").starts_with("2027-06-10T06:00:00.")
    expect back.text_at("returned_at").starts_with("2027-06-10T07:40:00.")
    expect listed("launched") == [] and listed("returned") == [a]

    for refused in [
      act(ann, a, "return"),
      ann.patch("/outings/{a}", novice_pair(minutes: 60)),
      act(ann, a, "cancel"),
    ] {
      expect refusal(refused) == "409 wrong_state"
    }

    expect ann.get("/outings/{a}").body == back.body
  })
}

test "the captain may return a crew, early or on a later day" {
  back_at = each(at("07:20:00"), june(13, "12:00:00"))
  with_club((ann, _) => {
    a = launched(ann, novice_pair())
    set_clock(back_at)
    expect act(captain(), a, "return").text_at("state") == "returned"
    expect grounded("black") == [] and notice_count(ann) == 0
  })
}

test "a boat or a person that's still out doesn't launch again until it's back" {
  (crew, boat) = each(([eve, rob], heron), ([eve, sam], swift))
  day = each(10, 13)
  with_club((ann, bo) => {
    a = launched(ann, novice_pair())
    e = approved(bo, plan([crew[0], crew[1]], boat, june(day, "08:30:00")))
    set_clock(june(day, "08:30:00"))
    expect refusal(act(bo, e, "launch")) == "409 still_out" and state_of(e) == "approved"

    set_clock(june(day, "08:40:00"))
    _ = act(ann, a, "return")
    expect act(bo, e, "launch").text_at("state") == "launched"
  })
}

// Outings that want the same boat or people at once.
import server/scenarios
import ./club {
  act, approve, approved, at, captain, clash, drafted, eve, give, heron, june, kite, launched, lea,
  mia, nora, novice_pair, plan, post_river, problems_of, refusal, requested, rob, sam, set_clock,
  state_of, swift, with_club,
}

with scenarios

test "an outing shows each booking that it clashes with, and isn't approved while it has any" {
  with_club((ann, bo) => {
    set_clock(at("05:00:00"))
    a = approved(ann, novice_pair())
    b = requested(bo, plan([eve, sam], swift, at("08:29:59")))
    c = requested(bo, plan([eve, rob], heron, at("06:00:00"), 61))
    expect problems_of(b) == `[{"code":"double_booked","outing_id":1,"boat":true,"seats":[]}]`
    expect problems_of(c) == "[{clash(a, false, [2])}]"
    for id in [b, c] {
      expect refusal(approve(id)) == "409 double_booked" and state_of(id) == "requested"
    }

    d = approved(bo, novice_pair(at("08:30:00")))
    expect problems_of(b) == "[{clash(a, true, [])},{clash(d, true, [])}]"
    expect problems_of(a) == "[]" and problems_of(d) == "[]"
    expect problems_of(drafted(bo, novice_pair(at("06:00:00"), 60))) == "[]"

    // A withdrawn outing books nothing.
    expect post_river("amber").json_at("withdrawn_outing_ids") == "[{a},{d}]"
    for id in [b, c] {
      expect problems_of(id) == "[]" and approve(id).status() == 200
    }

    expect act(ann, a, "ask").json_at("problems")
      == `[{"code":"steerer_unqualified"},` + "{clash(b, true, [])},{clash(c, false, [2])}]"
    expect refusal(approve(a)) == "409 unfit"
    _ = post_river("green")
    expect refusal(approve(a)) == "409 double_booked"
  })
}

test "a cox is booked too, and a clash gives the outing's own seats" {
  with_club((ann, _) => {
    coxed = approved(ann, plan([lea, eve, mia], kite, minutes: 720))
    late = at("18:59:59")
    expect problems_of(drafted(ann, plan([mia, sam], swift, late)))
      == "[{clash(coxed, false, [1])}]"
    expect problems_of(drafted(ann, plan([mia, none, eve], kite, late)))
      == `[{"code":"empty_seat","seat":2},` + "{clash(coxed, true, [1, 3])}]"
  })
}

test "a launched crew keeps its booking until it's returned" {
  with_club((ann, bo) => {
    a = launched(ann, novice_pair())
    f = requested(bo, plan([nora, eve], swift, at("07:30:00")))
    expect refusal(approve(f)) == "409 double_booked"
      and problems_of(f) == "[{clash(a, true, [1])}]"
    expect refusal(act(bo, f, "return")) == "409 wrong_state"

    set_clock(at("07:20:00"))
    expect act(captain(), a, "return").status() == 200
    expect approve(f).status() == 200 and act(bo, f, "launch").text_at("state") == "launched"
  })
}

test "a booking past midnight ends with its day, unless it has launched" {
  is_launched = each(false, true)
  with_club((ann, bo) => {
    j = approved(ann, novice_pair(at("23:30:00")))
    k = requested(bo, plan([eve, sam], swift, june(11, "00:15:00")))
    set_clock(at("23:59:59"))
    if is_launched { _ = act(ann, j, "launch") }
    expect refusal(approve(k)) == "409 double_booked"

    set_clock(june(11, "00:00:00"))
    if is_launched {
      expect refusal(approve(k)) == "409 double_booked"
    } else {
      expect state_of(j) == "expired" and problems_of(k) == "[]" and approve(k).status() == 200

      // Not even a clock that's set back gives the boat to both.
      set_clock(at("23:45:00"))
      expect state_of(j) == "expired" and state_of(k) == "approved"
    }
  })
}

test "a refusal names the first outing in the way, and a notice has no clashes" {
  with_club((ann, bo) => {
    a = launched(ann, novice_pair())
    next = approved(bo, plan([eve, sam], swift, at("08:30:00")))
    between = requested(bo, plan([eve, rob], heron, at("08:00:00")))
    for (refused, in_the_way) in [(give(a, 1), next), (approve(between), a)] {
      expect refusal(refused) == "409 double_booked"
      expect refused.text_at("error") == "outing {in_the_way} has booked the boat or someone in it"
    }

    expect problems_of(between) == "[{clash(a, false, [2])},{clash(next, false, [1])}]"
    expect act(captain(), between, "decline").status() == 200
    expect bo.get("/notices").json_at("items.0.problems") == "[]"
  })
}

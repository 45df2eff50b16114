// Giving a crew on the water more time.
import server/scenarios { TestClient, kill, start }
import ./club {
  act, approve, approved, at, captain, clash, drafted, eve, give, heron, june, launched, minutes_of,
  notice_count, novice_pair, plan, post_river, problems_of, refusal, requested, rob, sam, set_clock,
  state_of, swift, with_club,
}

with scenarios

fn is_overdue(id: Int) -> Bool { captain().get("/outings/{id}").json_at("overdue") == "true" }

test "more time moves the end of a launched outing's slot, and changes nothing else" {
  with_club((ann, _) => {
    a = launched(ann, novice_pair())
    was = ann.get("/outings/{a}")
    set_clock(at("08:20:00"))
    given = give(a, 30)
    expect given.text_at("state") == "launched" and given.int_at("revision") == 1
    expect given.int_at("minutes") == 120 and given.text_at("ends_at") == "2027-06-10T08:00:00.000Z"
    for field in ["launched_at", "starts_at", "boat", "seats", "coach_id", "recalled"] {
      expect given.json_at(field) == was.json_at(field)
    }

    set_clock(at("08:59:59"))
    expect not is_overdue(a)
    set_clock(at("09:00:00"))
    expect is_overdue(a) and notice_count(ann) == 0
  })
}

test "more time counts from the slot's end, even for an overdue crew, and may be given again" {
  with_club((ann, _) => {
    a = launched(ann, novice_pair())
    set_clock(at("08:50:00"))
    expect is_overdue(a)
    expect give(a, 10).text_at("ends_at") == "2027-06-10T07:40:00.000Z" and is_overdue(a)
    expect give(a, 20).text_at("ends_at") == "2027-06-10T08:00:00.000Z" and not is_overdue(a)
    set_clock(at("08:55:00"))
    expect act(ann, a, "return").int_at("minutes") == 120
  })
}

test "only the captain gives more time, in whole minutes, and up to 720 in all" {
  with_club((ann, bo) => {
    a = launched(ann, novice_pair())
    for coach in [ann, bo] {
      expect give(a, 30, coach).status() == 403 and give(a, 0, coach).status() == 403
    }

    for extra in ["0", "-10", "7.5", "721", "null", `"30"`, "99999999999999999999"] {
      expect captain().post("/outings/{a}/extend", `{"extra_minutes":` + extra + `}`).status()
        == 400
    }

    expect captain().post("/outings/{a}/extend", `{}`).status() == 400
    expect refusal(give(a, 631)) == "409 too_long" and minutes_of(a) == 90
    expect give(a, 630).text_at("ends_at") == "2027-06-10T18:00:00.000Z"
    expect refusal(give(a, 1)) == "409 too_long" and minutes_of(a) == 720
  })
}

test "only a launched outing is given more time" {
  with_club((ann, _) => {
    a = drafted(ann, novice_pair())
    expect refusal(give(a, 30)) == "409 wrong_state" and give(a, 0).status() == 400
    expect act(ann, a, "ask").status() == 200 and refusal(give(a, 30)) == "409 wrong_state"
    expect approve(a).status() == 200 and refusal(give(a, 30)) == "409 wrong_state"
    expect state_of(a) == "approved" and minutes_of(a) == 90

    for action in ["launch", "return"] { expect act(ann, a, action).status() == 200 }
    expect refusal(give(a, 30)) == "409 wrong_state" and give(99, 30).status() == 404
  })
}

test "a crew with more time is recalled like any other, and is then given no more" {
  with_club((ann, bo) => {
    g = launched(bo, plan([eve, sam], heron))
    a = launched(ann, novice_pair())
    expect give(a, 30).status() == 200
    expect post_river("amber").json_at("recalled_outing_ids") == "[{a}]"
    expect notice_count(ann) == 1
    for extra in [15, 700] { expect refusal(give(a, extra)) == "409 recalled" }

    expect post_river("green").status() == 200
    for extra in [15, 700] { expect refusal(give(a, extra)) == "409 recalled" }
    expect minutes_of(a) == 120 and give(g, 15).int_at("minutes") == 105
    expect act(ann, a, "return").status() == 200 and refusal(give(a, 700)) == "409 wrong_state"
  })
}

test "more time is given after midnight, and outlasts a restart" {
  with_club((ann, _) => {
    j = approved(ann, novice_pair(at("22:30:00")))
    set_clock(at("22:30:00"))
    _ = act(ann, j, "launch")
    set_clock(june(11, "00:05:00"))
    expect is_overdue(j)

    given = give(j, 45)
    expect given.int_at("minutes") == 135 and given.text_at("ends_at") == "2027-06-10T23:45:00.000Z"
    expect minutes_of(j) == 135 and not is_overdue(j)

    kill()
    start([])
    expect ann.get("/outings/{j}").body == given.body and not is_overdue(j)
  })
}

// ## More time and other bookings

test "more time may run up to another booking of the boat or a person, but not into it" {
  next = each(plan([eve, sam], swift, at("09:00:00")), plan([eve, rob], heron, at("09:00:00")))
  with_club((ann, bo) => {
    b = approved(bo, next)
    a = launched(ann, novice_pair())
    for extra in [31, 630] { expect refusal(give(a, extra)) == "409 double_booked" }
    expect refusal(give(a, 631)) == "409 too_long" and minutes_of(a) == 90
    expect give(a, 30).status() == 200 and refusal(give(a, 1)) == "409 double_booked"
    expect state_of(b) == "approved" and problems_of(b) == "[]"

    expect act(captain(), b, "decline").status() == 200 and give(a, 1).int_at("minutes") == 121
  })
}

test "a request doesn't stand in the way of more time, which then books the boat and its people" {
  with_club((ann, bo) => {
    b = requested(bo, plan([eve, rob], swift, at("08:30:00")))
    a = launched(ann, novice_pair())
    expect problems_of(b) == "[]" and give(a, 1).status() == 200
    expect problems_of(b) == "[{clash(a, true, [2])}]"
      and refusal(approve(b)) == "409 double_booked"
  })
}

test "an approval stands in the way of more time until it expires" {
  with_club((ann, bo) => {
    b = approved(bo, plan([eve, sam], swift, at("08:30:00"), 30))
    a = launched(ann, novice_pair())
    set_clock(at("08:59:59"))
    expect refusal(give(a, 10)) == "409 double_booked"
    set_clock(at("09:00:00"))
    expect give(a, 60).int_at("minutes") == 150

    // Not even a clock that's set back gives the boat to both.
    set_clock(at("08:45:00"))
    expect state_of(b) == "expired"
  })
}

// Outings that want the same boat or people at once.
import server/scenarios
import ./club {
  act, approved, clash, coxed_pair, drafted, expert, intermediate, lea, novice, plan, problems_of,
  requested, with_club,
}
import ./pairs { at, eve, heron, nora, plan_a, rob, sam, swift, with_pairs }

with scenarios

test "an outing shows each booking that it clashes with" {
  with_pairs((ann, bo) => {
    a = approved(ann, plan_a())
    b = requested(bo, plan([eve, sam], swift, at("08:29:59")))
    c = requested(bo, plan([eve, rob], heron, at("06:00:00"), 61))
    expect problems_of(b) == `[{"code":"double_booked","outing_id":1,"boat":true,"seats":[]}]`
    expect problems_of(c) == "[{clash(a, false, [2])}]"

    d = approved(bo, plan([nora, rob], swift, at("08:30:00")))
    expect problems_of(b) == "[{clash(a, true, [])},{clash(d, true, [])}]"
    expect problems_of(a) == "[]" and problems_of(d) == "[]"
    expect problems_of(drafted(bo, plan([nora, rob], swift, at("06:00:00"), 60))) == "[]"
  })
}

test "a cox is booked too, and a clash gives the outing's own seats" {
  with_club(ann => {
    coxed = approved(ann, plan([lea, intermediate, expert], coxed_pair, minutes: 720))
    late = "2027-03-01T21:14:59Z"
    expect problems_of(drafted(ann, plan([expert, novice], 1, late)))
      == "[{clash(coxed, false, [1])}]"
    expect problems_of(drafted(ann, plan([expert, none, intermediate], coxed_pair, late)))
      == `[{"code":"empty_seat","seat":2},` + "{clash(coxed, true, [1, 3])}]"
  })
}

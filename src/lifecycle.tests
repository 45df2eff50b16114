import ./fitness { Person, Seat }

// Coach 7's pair, at its third revision, which is steered by someone with a level 1 qualification.
fn pair(state: State, required: Requirement = :at_least(1)) -> Facts {
  person = Person { side: :either, weight: 75, level: 1 }
  crew = Crew {
    seats: [Seat { kind: :left, person }, Seat { kind: :right, person }],
    steering_seat: 1,
    min_average: 70,
    max_average: 80,
  }

  Facts { outing_id: 1, coach_id: 7, state, revision: 3, crew, required, is_today: true }
}

test "a crew asks, is approved and launches" {
  expect act(pair(each(:draft, :withdrawn, :declined)), :coach(7), :ask).to == :requested
  expect act(pair(:requested), :captain, :approve(3)).to == :approved
  expect act(pair(:approved), each(:captain, :coach(7)), :launch).to == :launched
}

test "each refusal gives its reason" {
  expect act(pair(:requested), :coach(7), :approve(3)) fails Refusal.not_allowed
  expect act(pair(:draft), :captain, :change) fails Refusal.not_allowed
  expect act(pair(:draft), :captain, :approve(3)) fails Refusal.wrong_state(:draft)
  expect act(pair(:requested), :captain, :approve(2)) fails Refusal.crew_changed
  expect act(pair(:requested, :closed), :captain, :approve(3)) fails Refusal.unfit(:river_closed)
  expect act(
    Facts { ..pair(:approved), is_today: false },
    :captain,
    :launch,
  ) fails Refusal.not_today
}

test "a recheck only touches a waiting crew that no longer qualifies" {
  state = each(State.all)
  expect recheck(pair(state)) is none
  expect (recheck(pair(state, :at_least(2))) is not none) == (state == :approved)
}

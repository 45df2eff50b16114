import ./calendar { Day }
import ./fitness { Person, Seat }

const midnight = Moment.from_ms(0)

// That long after the first day began.
fn clock_at(time: Duration) -> Now {
  start = midnight + 24h * (time.ms() / 24h.ms())
  Now { moment: midnight + time, today: Day { start, end: start + 24h } }
}

// Coach 7's pair, at its third revision, which is steered by someone with a level 1 qualification.
// It starts at 18:00 on the first day, which is the time now, and ends at 01:00.
fn pair(state: State, required: Requirement = :at_least(1)) -> Facts {
  person = Person { side: :either, weight: 75, level: 1 }
  crew = Crew {
    seats: [Seat { kind: :left, person }, Seat { kind: :right, person }],
    steering_seat: 1,
    min_average: 70,
    max_average: 80,
  }

  (starts_at, now) = (midnight + 18h, clock_at(18h))
  Facts {
    outing_id: 1,
    coach_id: 7,
    starts_at,
    ends_at: starts_at + 7h,
    state,
    revision: 3,
    is_recalled: false,
    boat_id: 1,
    people: [1, 2],
    crew,
    required,
    now,
  }
}

fn act_alone(facts: Facts, actor: Actor, action: Action) -> Move { act(facts, actor, action, []) }

test "a crew asks, is approved and launches" {
  expect act_alone(pair(each(:draft, :withdrawn, :declined)), :coach(7), :ask).to == :requested
  expect act_alone(pair(:requested), :captain, :approve(3)).to == :approved
  expect act_alone(pair(:approved), each(:captain, :coach(7)), :launch).to == :launched
}

test "only a launched crew comes back, on any day" {
  (state, actor) = (each(State.all), each(Actor.captain, :coach(7)))
  late = Facts { ..pair(state, :closed), now: clock_at(each(18h, 72h)) }
  if state is :launched {
    expect act_alone(late, actor, :come_back).to == :returned
  } else {
    expect act_alone(late, actor, :come_back) fails Refusal.wrong_state(_)
  }

  expect act_alone(late, :coach(8), :come_back) fails Refusal.not_allowed
}

test "each refusal gives its reason" {
  expect act_alone(pair(:requested), :coach(7), :approve(3)) fails Refusal.not_allowed
  expect act_alone(pair(:draft), :captain, :change) fails Refusal.not_allowed
  expect act_alone(pair(:draft), :captain, :approve(3)) fails Refusal.wrong_state(:draft)
  expect act_alone(pair(:requested), :captain, :approve(2)) fails Refusal.crew_changed
  expect act_alone(pair(:requested, :closed), :captain, :approve(3)) fails Refusal.unfit(
    :river_closed
  )
  expect act_alone(
    Facts { ..pair(:approved), starts_at: midnight + 24h },
    :captain,
    :launch,
  ) fails Refusal.not_today
}

test "a crew launches from 30 minutes before its start, to the instant, until its day ends" {
  actor = each(Actor.captain, :coach(7))
  in_time = Facts { ..pair(:approved), now: clock_at(each(17h + 30m, 24h - 1us)) }
  expect act_alone(in_time, actor, :launch).to == :launched

  early = Facts { ..pair(:approved), now: clock_at(17h + 30m - 1us) }
  expect act_alone(early, actor, :launch) fails Refusal.too_early

  // The other refusals come first.
  expect act_alone(early, :coach(8), :launch) fails Refusal.not_allowed
  expect act_alone(Facts { ..early, state: :draft }, actor, :launch) fails Refusal.wrong_state(
    :draft
  )
  expect act_alone(Facts { ..early, required: :closed }, actor, :launch) fails Refusal.unfit(
    :river_closed
  )
}

test "a crew may ask until its day ends" {
  late = Facts { ..pair(each(:draft, :withdrawn, :declined)), now: clock_at(24h - 1us) }
  expect act_alone(late, :coach(7), :ask).to == :requested

  over = Facts { ..late, now: clock_at(24h) }
  expect act_alone(over, :coach(7), :ask) fails Refusal.day_over

  // The other refusals come first.
  expect act_alone(over, :coach(8), :ask) fails Refusal.not_allowed
  expect act_alone(Facts { ..over, state: :canceled }, :coach(7), :ask) fails Refusal.wrong_state(_)
}

test "a crew may ask until its slot ends" {
  short = Facts { ..pair(each(:draft, :withdrawn, :declined)), ends_at: midnight + 19h }
  expect act_alone(Facts { ..short, now: clock_at(19h - 1us) }, :coach(7), :ask).to == :requested

  over = Facts { ..short, now: clock_at(19h) }
  expect act_alone(over, :coach(7), :ask) fails Refusal.slot_over

  // The other refusals come first.
  expect act_alone(over, :coach(8), :ask) fails Refusal.not_allowed
  expect act_alone(Facts { ..over, state: :expired }, :coach(7), :ask) fails Refusal.wrong_state(_)
  expect act_alone(Facts { ..over, now: clock_at(24h) }, :coach(7), :ask) fails Refusal.day_over
}

// Another outing of the same boat, for an hour from that long after the first day began.
fn rival(state: State, start: Duration) -> Rival {
  Rival { id: 2, state, starts_at: midnight + start, minutes: 60, boat_id: 1, people: [3, 4] }
}

test "only a booking for part of its slot stops an approval, to the instant" {
  (state, asking) = (each(State.all), Facts { ..pair(:requested), now: clock_at(9h) })
  expect act(asking, :captain, :approve(3), [rival(state, 17h), rival(state, 25h)]).to == :approved

  rivals = [rival(state, each(17h + 1us, 20h, 25h - 1us))]
  if state is :approved | :launched {
    expect act(asking, :captain, :approve(3), rivals) fails Refusal.double_booked(2)
  } else {
    expect act(asking, :captain, :approve(3), rivals).to == :approved
  }

  // The other refusals come first.
  expect act(asking, :captain, :approve(2), rivals) fails Refusal.crew_changed
  expect act(
    Facts { ..asking, required: :closed },
    :captain,
    :approve(3),
    rivals,
  ) fails Refusal.unfit(_)
}

test "only a launched rival stops a launch, whatever its slot" {
  (state, ready) = (each(State.all), pair(:approved))
  same_boat = rival(state, each(-72h, 18h, 30h))
  rivals = [each(same_boat, Rival { ..same_boat, boat_id: 2, people: [3, 2] })]
  if state is :launched {
    expect act(ready, :captain, :launch, rivals) fails Refusal.still_out(2)
  } else {
    expect act(ready, :captain, :launch, rivals).to == :launched
  }

  expect act(ready, :captain, :launch, [Rival { ..same_boat, boat_id: 2 }]).to == :launched

  // The other refusals come first.
  expect act(
    Facts { ..ready, now: clock_at(9h) },
    :captain,
    :launch,
    rivals,
  ) fails Refusal.too_early
}

test "a recheck only touches a waiting crew that no longer qualifies" {
  state = each(State.all)
  expect recheck(pair(state)) is none
  expect (recheck(pair(state, :at_least(2))) is not none) == (state == :approved)
}

// The survey of a river that required this, with the pair out on it.
fn survey_at(required: Requirement) -> Survey {
  Survey { required, qualified: if required == :at_least(1) { Set.of([1]) } else { Set() } }
}

test "a recall only touches a launched crew that no longer qualifies" {
  (state, worse) = (each(State.all), each(Requirement.at_least(2), :closed))
  before = survey_at(each(Requirement.at_least(1), :at_least(2), :closed))
  expect recall(pair(state), before) is none
  expect (recall(pair(state, worse), before) is not none) == (state == :launched)
}

test "a crew is only recalled again if it has just stopped qualifying, or the river has closed" {
  (before, after, is_recalled_again) = each<(Requirement, Requirement, Bool)>(
    (:at_least(1), :at_least(1), false),
    (:at_least(1), :at_least(2), true),
    (:at_least(1), :closed, true),
    (:at_least(2), :at_least(1), false),
    (:at_least(2), :at_least(2), false),
    (:at_least(2), :at_least(3), false),
    (:at_least(2), :closed, true),
    (:closed, :at_least(1), false),
    (:closed, :at_least(2), false),
    (:closed, :closed, false),
  )

  recalled = Facts { ..pair(:launched, after), is_recalled: true }
  expect (recall(recalled, survey_at(before)) is not none) == is_recalled_again
}

test "more time is refused for the first reason that applies" {
  (out, next) = (pair(:launched), [rival(each(:approved, :launched), 26h)])
  expect extend(out, :captain, 60, next).extra_minutes == 60
  expect extend(out, :captain, 61, next) fails Refusal.double_booked(2)
  expect extend(out, :captain, 301, next) fails Refusal.too_long

  recalled = Facts { ..out, is_recalled: true }
  expect extend(recalled, :captain, 301, next) fails Refusal.recalled

  ashore = Facts { ..recalled, state: each(State.all.filter(state => state is not :launched)) }
  expect extend(ashore, :captain, 301, next) fails Refusal.wrong_state(_)
  expect extend(ashore, :coach(7), 301, next) fails Refusal.not_allowed
}

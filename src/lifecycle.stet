// Who may move an outing from one state to another, and when. These rules read no table and no
// clock.
import json { Json }
import sql { Row }
import ./bookings { Rival }
import ./calendar { ExtraMinutes, Now }
import ./fitness { Crew, Problem, Requirement }

// A crew is *waiting* while it's approved, and *out* while it's launched. Returned and canceled are
// final.
pub type State =
  | draft
  | requested
  | approved
  | withdrawn
  | declined
  | launched
  | canceled
  | expired
  | returned

pub State is Json
pub State is Row

pub fn State.can_be_changed(self) -> Bool { self is not :launched | :returned | :canceled }

// A request or an approval expires as soon as it's late, though nothing is saved then.
pub fn state_at(now: Now, saved: State, starts_at: Moment, ends_at: Moment) -> State {
  if saved is :requested | :approved and now.is_late(starts_at, ends_at) { :expired } else { saved }
}

pub type Actor = captain | coach(Int)

// An approval names the revision of the crew that the captain was shown.
pub type Action = change | ask | approve(Int) | decline | launch | come_back | cancel

// All that the rules need to know of an outing.
pub data Facts {
  outing_id: Int,
  coach_id: Int,
  starts_at: Moment,
  ends_at: Moment,
  state: State,
  revision: Int,
  is_recalled: Bool,
  boat_id: Int,
  people: List<Int?>,  // the id of the member in each seat
  crew: Crew,
  required: Requirement,  // by the river as it is now, or at the status that the captain asks about
  now: Now,
}

// Only this module can make one, and no state but `expired` can be saved without one.
pub type Move { pub readonly outing_id: Int, pub readonly to: State, pub readonly at: Moment }

pub type Refusal =
  | not_allowed
  | wrong_state(State)
  | crew_changed
  | unfit(Problem)  // the first of its problems
  | not_today
  | too_early
  | day_over
  | slot_over
  | double_booked(Int)  // the first outing that it clashes with
  | still_out(Int)      // the first launched outing that has its boat or one of its people
  | recalled
  | too_long

// How long before its start an outing may launch.
const launch_lead = 30m

fn is_allowed(actor: Actor, action: Action, coach_id: Int) -> Bool {
  match action {
    :change | :ask => actor == :coach(coach_id)
    :approve(_) | :decline => actor is :captain
    :launch | :come_back | :cancel => actor is :captain or actor == :coach(coach_id)
  }
}

table next_state(state: State, action: Action) -> State? {
  :launched                           | :come_back  => :returned
  :launched or :returned or :canceled | _           => none
  _                                   | :change     => :draft
  :draft or :withdrawn or :declined   | :ask        => :requested
  :requested                          | :approve(_) => :approved
  :requested or :approved             | :decline    => :declined
  :approved                           | :launch     => :launched
  _                                   | :cancel     => :canceled
  _                                   | _           => none
}

// `rivals` has every outing that could be in this one's way, and may have others.
pub fn act(facts: Facts, actor: Actor, action: Action, rivals: [Rival]) -> Move {
  claim succeeds == is_permitted(facts, actor, action, rivals)
  claim if succeeds {
    result.outing_id == facts.outing_id
      and result.at == facts.now.moment
      and result.to == leads_to(action)
  }

  // Whichever instant is picked in an approved slot, no other crew has been promised the boat or
  // one of the people for it.
  claim if succeeds and result.to is :approved {
    every rival in rivals {
      every instant: Moment {
        if facts.starts_at <= instant < facts.ends_at
            and bookings.holds_at(rival, instant, facts.now) {
          rival.id == facts.outing_id or bookings.is_apart(facts, rival)
        }
      }
    }
  }

  // No boat and nobody is ever on the water twice over, however long ago the first slot ended.
  claim if succeeds and result.to is :launched {
    every rival in rivals {
      rival.state is not :launched or bookings.is_apart(facts, rival)
    }
  }

  if not is_allowed(actor, action, facts.coach_id) { fail Refusal.not_allowed }
  to = next_state(facts.state, action) else fail Refusal.wrong_state(facts.state)
  if action is :approve(seen) and seen != facts.revision { fail Refusal.crew_changed }
  if action is :ask and facts.now.is_day_over(facts.starts_at) { fail Refusal.day_over }
  if action is :ask and facts.now.is_slot_over(facts.ends_at) { fail Refusal.slot_over }
  if action is :launch and not facts.now.today.has(facts.starts_at) { fail Refusal.not_today }
  if to is :approved | :launched {
    if facts.crew.problems(facts.required).first() is some(problem) { fail Refusal.unfit(problem) }
  }

  if action is :launch and facts.now.moment < facts.starts_at - launch_lead {
    fail Refusal.too_early
  }

  if action is :approve(_) and bookings.clashes(facts, rivals).first() is some(clash) {
    fail Refusal.double_booked(clash.outing_id)
  }

  if action is :launch and bookings.still_out(facts, rivals) is some(id) {
    fail Refusal.still_out(id)
  }

  Move { outing_id: facts.outing_id, to, at: facts.now.moment }
}

// Just when each action works. This shares nothing with the code above, so that one slip can't
// change both.
spec fn is_permitted(facts: Facts, actor: Actor, action: Action, rivals: [Rival]) -> Bool {
  is_captain = actor is :captain
  is_its_coach = actor is :coach(caller) and caller == facts.coach_id
  can_be_changed = facts.state is not :launched | :returned | :canceled
  match action {
    :change => is_its_coach and can_be_changed
    :ask => is_its_coach
      and facts.state is :draft | :withdrawn | :declined
      and facts.starts_at >= facts.now.today.start
      and facts.now.moment < facts.ends_at
    :approve(seen) => is_captain
      and seen == facts.revision
      and facts.state is :requested
      and fitness.is_fit(facts.crew, facts.required)
      and bookings.is_free(facts, rivals)
    :decline => is_captain and facts.state is :requested | :approved
    :launch => (is_captain or is_its_coach)
      and facts.state is :approved
      and facts.now.today.start <= facts.starts_at < facts.now.today.end
      and facts.starts_at - facts.now.moment <= 30m
      and fitness.is_fit(facts.crew, facts.required)
      and bookings.is_all_ashore(facts, rivals)
    :come_back => (is_captain or is_its_coach) and facts.state is :launched
    :cancel => (is_captain or is_its_coach) and can_be_changed
  }
}

// Each action leads to a state of its own, and none to `withdrawn` or `expired`.
spec fn leads_to(action: Action) -> State {
  match action {
    :change => :draft
    :ask => :requested
    :approve(_) => :approved
    :decline => :declined
    :launch => :launched
    :come_back => :returned
    :cancel => :canceled
  }
}

// Only this module can make one, and no more time can be saved without one.
pub type Extension { pub readonly outing_id: Int, pub readonly extra_minutes: ExtraMinutes }

// Gives a crew on the water more time, from the end of its slot. `rivals` has every outing that
// could be in the way of that time, and may have others.
pub fn extend(
  facts: Facts,
  actor: Actor,
  extra_minutes: ExtraMinutes,
  rivals: [Rival],
) -> Extension {
  claim if succeeds {
    result.outing_id == facts.outing_id and result.extra_minutes == extra_minutes
  }

  spec new_end = facts.ends_at + 1m * extra_minutes
  claim succeeds
    == (actor is :captain
      and facts.state is :launched
      and not facts.is_recalled
      and new_end - facts.starts_at <= 12h
      and bookings.is_free(Facts { ..facts, starts_at: facts.ends_at, ends_at: new_end }, rivals))

  // Whichever instant is picked in the time that's given, no other crew has been promised the boat
  // or one of the people for it.
  claim if succeeds {
    every rival in rivals {
      every instant: Moment {
        if facts.ends_at <= instant < new_end and bookings.holds_at(rival, instant, facts.now) {
          rival.id == facts.outing_id or bookings.is_apart(facts, rival)
        }
      }
    }
  }

  if actor is not :captain { fail Refusal.not_allowed }
  if facts.state is not :launched { fail Refusal.wrong_state(facts.state) }
  if facts.is_recalled { fail Refusal.recalled }

  ends_at = facts.ends_at + 1m * extra_minutes
  if ends_at - facts.starts_at > 1m * calendar.max_minutes { fail Refusal.too_long }

  added = Facts { ..facts, starts_at: facts.ends_at, ends_at }
  if bookings.clashes(added, rivals).first() is some(clash) {
    fail Refusal.double_booked(clash.outing_id)
  }

  Extension { outing_id: facts.outing_id, extra_minutes }
}

// Withdraws the approval of a waiting crew that no longer qualifies, and of no other.
pub fn recheck(facts: Facts) -> Move? {
  claim (result is not none)
    == (facts.state is :approved and not fitness.is_fit(facts.crew, facts.required))
  claim if result is some(move) { move.outing_id == facts.outing_id and move.to is :withdrawn }

  if facts.state is not :approved or facts.crew.problems(facts.required).is_empty() { return none }
  Move { outing_id: facts.outing_id, to: :withdrawn, at: facts.now.moment }
}

// Only this module can make one, and no recall can be saved without one.
pub type Recall { pub readonly outing_id: Int }

// How things stood just before a change: what the river required, and the ids of the launched
// outings that had someone qualified steering.
pub data Survey { required: Requirement, qualified: Set<Int> }

// Calls in a crew on the water that isn't qualified for the river. One that's been called already
// is only called again if it qualified just before, or the river has just closed.
pub fn recall(facts: Facts, before: Survey) -> Recall? {
  spec is_unqualified = not fitness.is_well_steered(facts.crew, facts.required)
  claim (result is not none)
    == (facts.state is :launched
      and ((is_unqualified and not facts.is_recalled)
        or (is_unqualified and before.qualified.has(facts.outing_id))
        or (before.required is :at_least(_) and facts.required is :closed)))
  claim if result is some(call) { call.outing_id == facts.outing_id }

  if facts.state is not :launched { return none }
  if facts.crew.steering_problem(facts.required) is none { return none }

  has_closed = facts.required is :closed and before.required is not :closed
  is_news = not facts.is_recalled or before.qualified.has(facts.outing_id) or has_closed
  if is_news { Recall { outing_id: facts.outing_id } } else { none }
}

// Whether the river keeps ashore a crew that's still to go out, whether or not it's approved.
pub fn is_grounded(facts: Facts) -> Bool {
  claim result
    == (facts.state is not :launched | :returned | :canceled
      and facts.now.moment < facts.ends_at
      and not fitness.is_well_steered(facts.crew, facts.required))

  facts.state.can_be_changed()
    and not facts.now.is_slot_over(facts.ends_at)
    and facts.crew.steering_problem(facts.required) is not none
}

// The captain is never misled: of the crews that are rightly approved, those said to be grounded
// are just those that would lose their approval.
pub proof fn grounding_foretells_withdrawal(facts: Facts, then: Requirement) {
  claim if facts.state is :approved
      and facts.now.moment < facts.ends_at
      and fitness.is_fit(facts.crew, facts.required) {
    is_grounded(Facts { ..facts, required: then })
      == (recheck(Facts { ..facts, required: then }) is not none)
  }
}

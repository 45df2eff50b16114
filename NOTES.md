# Notes

## What must always hold
1. Nobody but the captain approves a launch, and only of the crew that the captain was shown. A crew
   that has been changed has to ask again.
2. An approved crew has every seat filled by a different person who suits it, an average weight in
   its boat's range, and someone steering who is qualified for the river as it is now.
3. When the river worsens, or its rules, a member or a boat changes, the waiting crews that no longer
   qualify lose their approval at once, and no other crew does.
4. Each time that a crew on the water stops qualifying, or the river closes, it's recalled. No crew
   that qualifies is recalled.
5. A coach is told of every withdrawal and recall of their crews, and the captain's reply names every
   crew that their change withdraws or recalls.
6. No crew launches without an approval that still stands, or more than 30 minutes before its start.
7. No outing is requested or approved once its slot or its day is over.
8. No approval, and no grant of more time, books a boat or a person for a time when they're already
   booked. No launch puts a boat or a person on the water while they're still out.
9. Only the captain gives more time, and only to a crew that's on the water and hasn't been recalled.
   It never alters the outing's start, boat or people, or makes it longer than 720 minutes.
10. Changes take turns, so a worsening river is never lost to coaches who are busy at the time.
    Recorded times never contradict that order, so long as the servers' clocks agree and aren't set
    back.
11. Once a token has been revoked or replaced, nothing more is saved with it, even by a request that
    had already begun.
12. Repeating a write that was done, while its `Idempotency-Key` lasts, changes nothing.

## Other rules

### The club's records
- Members, boats and qualifications can't be deleted, and a qualification can't be changed.
- A member holds one steering qualification or none, which is their highest.
- A weight is in kilograms to one decimal place, over 0 and under 1,000. A finer one is refused.
- A boat has up to 64 seats, at least one of them with an oar, and none for sculling. If it has a cox,
  the cox steers. Its seats can't be changed, so a boat that's rigged differently is added again.
- A worse status can't require less than a better one. Until the captain sets the rules every status
  is closed, and a new database's river is black.
- Revoking a coach's token leaves their outings as they are, for the captain to approve, launch, return
  or cancel. Their notices are kept until they get a new token.

### Planning and approving
- A draft may have any date, and empty or unsuitable seats, but never one person in two. Drafts have
  no quota. One for an earlier hour of today may ask until its slot ends.
- A change of boat, start or `minutes` is a change of crew too, and so is changing a crew back. A
  request that changes nothing isn't. A revision never falls.
- An outing may be approved ahead of its day, by the river as it is then. It's *waiting* for as long as
  it's approved, so today's river also withdraws tomorrow's approvals.
- A slot may cross midnight, and one may begin just as another ends. A booking includes the cox, and no
  state but `approved` and `launched` books anything.
- `slot_over`, `double_booked` and `still_out` are only given when no other refusal applies, and
  `too_early` and `day_over` come just before them. So asking for yesterday's outing gets `day_over`,
  and a launch on the day before gets `not_today`, however near its start is.
- The grounded list has each of today's crews that hasn't launched or been canceled, approved or not,
  unless its slot has ended or someone qualified for that status is steering it. Its other problems
  don't count. Posting that status may also withdraw later days' approvals, and recall crews.

### Expiry
- Every reply shows an expiry from its instant on, even if the service was stopped then. The outing
  keeps its revision, nothing withdraws it, and its coach gets no notice. An ask, an approval, a
  decline or a launch gets `wrong_state`.
- Setting the clock back or changing `CLUB_TIME_ZONE` can undo an expiry. The outing is then as it
  was, unless it was approved and there has since been another approval, more time for any crew, or a
  change to the river, its rules, a member or a boat.

### On the water
- Only a change to the river, its rules or a member's qualification recalls a crew, so sides and
  weights recall nobody. One that's been recalled is recalled again just when such a change closes a
  river that was open, or leaves it unqualified when it qualified just before.
- More time counts from the slot's end, and may be given again, to an overdue crew, and on any day.
  The outing keeps its state, its revision and its `launched_at`, and its coach gets no notice. Only the
  added minutes can clash, and they can even if they've already passed.
- Only a launched outing shows `overdue` and `recalled`, except that one which was recalled still
  says so once it's returned.

### Notices and times
- A coach also gets a notice when the captain cancels their outing. Nobody else, even the captain,
  sees or dismisses their notices.
- A notice's `problems` are the crew's own, with no clashes, and a recall's include sides and weights.
  Only a recall's notice has the state `launched`, and `recalled`.
- A change goes by the time at which it gets its turn, even if a slot or a day ends before it's
  saved. That's the time of its launch, return or post, and of every notice that it sends.
- Outings from before slots have 90 minutes, and times that were never recorded are left out.

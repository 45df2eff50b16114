# Notes

## Open questions
None.

## What must always hold
1. Nobody but the captain approves a launch, and only of the crew that the captain was shown.
2. An approved crew has every seat filled by a different person who suits it, an average weight in
   its boat's range, and someone steering who is qualified for the river as it is now.
3. When the river worsens, the waiting crews that no longer qualify lose their approval at once,
   and no other crew does.
4. A crew that has been changed has to ask again.
5. No crew launches without an approval that still stands.
6. A coach is told of every approval that their crews lose to a withdrawal.
7. Changes take turns, so a worsening river is never lost to coaches who are busy at the time.
8. Once a token has been revoked or replaced, nothing more is saved with it, even by a request that
   had already begun.
9. No launch is recorded more than 30 minutes before its outing's start.
10. No outing is requested or approved once its slot or its day is over.
11. No approval books a boat or a person for a time when they're already booked. That includes an
    approval of more time.
12. No launch puts a boat or a person on the water while they're still out.
13. Each time that a crew on the water stops qualifying, or the river closes, it's recalled and its
    coach is told. No crew that qualifies is recalled.
14. Only the captain gives more time, and only to a crew that's on the water and hasn't been recalled.
15. More time never alters an outing's start, boat or people, and never makes it longer than 720
    minutes.
16. Repeating a write that was done, while its `Idempotency-Key` lasts, changes nothing.
17. Recorded times never contradict the order in which changes took their turns, so long as the
    servers' clocks agree and aren't set back.
18. The captain's reply names every crew that their change withdraws or recalls.

## Rules that the owner has settled
- A crew is *waiting* while it's approved, for today or a later day. So today's river also withdraws
  tomorrow's approvals. A launched or expired crew isn't waiting.
- A higher steering qualification covers a lower one.
- There are no sculling seats.
- An outing's *slot* runs from its start up to its end, so one may begin just as another ends. It
  may cross midnight.
- An approved or launched outing books its boat and everyone in it, the cox included, for its slot.
  No other state books anything. A clash never withdraws an approval or stops a launch.
- A crew that's early or overdue has still only booked its slot. Its boat and people can be approved
  for another, with no warning, and that outing can't launch until they're back.
- A launched crew is *recalled* when a change to the river, its rules or a member leaves it on a
  closed river, or without someone qualified steering. Sides and weights recall nobody. It stays
  `launched`.
- A recalled crew that's still out is recalled again, with a new notice, just when such a change
  closes a river that was open, or leaves the crew unqualified when it qualified just before. In
  between, it still counts as recalled, and is given no more time.
- Outings from before slots have 90 minutes. A launched one whose slot had ended by the upgrade is
  `returned`. Times that were never recorded are left out.
- An upgrade recalls nobody, even a crew that's already out on a river that it doesn't qualify for.
- A notice's `problems` are the crew's own, with no clashes. A recall's include sides and weights.
- *More time* is added to a launched outing's `minutes`, so it counts from the slot's end. It may be
  given again, to an overdue crew, and on any day. It isn't a change of crew: the outing keeps its
  state, its revision and its `launched_at`, and its coach gets no notice.
- More time that runs into another outing's booking gets `double_booked`.
- The grounded list only has today's crews that are ashore, though posting that status may also
  withdraw later days' approvals and recall crews on the water.
- Notices are listed newest first, and a change's recalls come before its withdrawals.
- A revoked coach's outings may still be approved. Their notices are kept until they get a new token.
- A repeated `Idempotency-Key` gets its first reply, or 409 `already_done` if that had a token. A
  captain who never got that token asks again with a new key, or none.
- Drafts have no quota.

## Other rules
- Only the captain edits members, boats and qualifications, so a coach can't make a crew fit by
  changing its records. None of those can be deleted, and a qualification can't be changed.
- A member holds one steering qualification or none, which is their highest.
- A weight is in kilograms to one decimal place, over 0 and under 1,000. A finer one is refused.
- A boat has up to 64 seats, at least one of them with an oar. If it has a cox, the cox steers. Its
  seats can't be changed, so a boat that's rigged differently is added as another boat.
- The captain sets the club's rules for the river, and a worse status can't require less than a
  better one. Until then every status is closed, and a new database's river is black.
- Only a coach plans an outing, and every official sees them all. A draft may have empty or
  unsuitable seats, but never one person in two.
- Only an outing's own coach changes it or asks for approval. That coach or the captain records its
  launch or its return, or cancels it. A launched outing can only be given more time, recalled or
  returned, and a returned or canceled one never changes again.
- A coach's change of boat, start time or `minutes` is a change of crew too, and so is changing a crew
  back. A request that changes nothing isn't. Each change raises the outing's revision, which never
  falls.
- The captain may decline a request, or an approval that hasn't been used. Its coach may ask again.
- An outing may be approved ahead of its day, by the river as it is then, but only launches on its
  day. A crew that wants to go more than 30 minutes early changes its start and asks again.
- A draft may have any date, and may ask for an earlier hour of today until its slot ends.
- `slot_over`, `double_booked` and `still_out` are only given when no other refusal applies, and
  `too_early` and `day_over` come just before them. So asking for yesterday's outing gets `day_over`,
  and a launch on the day before gets `not_today`, however near its start is.
- More time only gets `double_booked` when no other refusal applies. Just the added minutes count,
  even if they've already passed, so a clash from before there were slots doesn't itself stop it.
- Only a launched outing shows `overdue` and `recalled`, except that one which was recalled still
  says so once it's returned. Only a recall's notice has `recalled`.
- No state but `requested` and `approved` expires. An expired outing keeps its revision and still
  shows its `problems`. Nothing withdraws it, and its coach gets no notice of the expiry.
- An expired outing can be changed or canceled. An ask, an approval, a decline or a launch gets
  `wrong_state`.
- Setting the clock back or changing `CLUB_TIME_ZONE` can undo an expiry. The outing is then as it
  was, unless it was approved and there has since been another approval, more time for any crew, or a
  change to the river, its rules, a member or a boat.
- A change goes by the time at which it gets its turn, even if a slot or a day ends before it's
  saved. That's the time of its launch, return or post, and of every notice that it sends.
- A change to the river's rules, a member or a boat withdraws approval as a worsening river does,
  from just the waiting crews that it leaves unfit.
- A withdrawn approval doesn't come back when the river improves. The coach has to ask again.
- A coach also gets a notice when the captain declines or cancels their outing.
- A coach's notices are their own. Nobody else, even the captain, sees or dismisses them.
- The grounded list has each of today's crews that hasn't launched or been canceled, approved or
  not, unless its slot has ended or someone qualified for that status is steering it. Its other
  problems don't count.
- Revoking a coach's token leaves their outings as they are, for the captain to launch, return or
  cancel.

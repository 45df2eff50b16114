# Notes

## Open questions
None.

## What must always hold
1. Nobody but the captain approves a launch, and only of the crew that the captain was shown.
2. An approved crew has every seat filled by a different person who suits it, an average weight in
   its boat's range, and someone steering who is qualified for the river as it is now.
3. When the river worsens, the waiting crews that no longer qualify lose their approval at once,
   and no other crew does.
4. A crew that has been changed has to ask again.
5. No crew launches without an approval that still stands.
6. A coach is told of every approval that their crews lose to a withdrawal.
7. Changes take turns, so a worsening river is never lost to coaches who are busy at the time.
8. Once a token has been revoked or replaced, nothing more is saved with it, even by a request that
   had already begun.
9. No launch is recorded more than 30 minutes before its outing's start.
10. No outing is requested or approved once its day is over.

## Rules that the owner has settled
- A crew is *waiting* while it's approved, for today or a later day. So today's river also withdraws
  tomorrow's approvals. A launched crew is left alone, and an expired one isn't waiting.
- A higher steering qualification covers a lower one.
- There are no sculling seats.
- While outings have no length, a rower or a boat may be in two at once.
- A revoked coach's outings may still be approved. Their notices are kept until they get a new token.
- A repeated `Idempotency-Key` gets its first reply.
- Drafts have no quota.

## Other rules
- Only the captain edits members, boats and qualifications, so a coach can't make a crew fit by
  changing its records. None of those can be deleted, and a qualification can't be changed.
- A member holds one steering qualification or none, which is their highest.
- A weight is in kilograms to one decimal place, over 0 and under 1,000. A finer one is refused.
- A boat has up to 64 seats, at least one of them with an oar. If it has a cox, the cox steers. Its
  seats can't be changed, so a boat that's rigged differently is added as another boat.
- The captain sets the club's rules for the river, and a worse status can't require less than a
  better one. Until then every status is closed, and a new database's river is black.
- Only a coach plans an outing, and every official sees them all. A draft may have empty or
  unsuitable seats, but never one person in two.
- Only an outing's own coach changes it or asks for approval. That coach or the captain records its
  launch, or cancels it. A launched or canceled outing never changes again.
- A different boat or start time is a change of crew too, and so is changing a crew back. A request
  that changes nothing isn't. Each change raises the outing's revision, which never falls.
- The captain may decline a request, or an approval that hasn't been used. Its coach may ask again.
- An outing may be approved ahead of its day, by the river as it is then, but only launches on its
  day. A crew that wants to go more than 30 minutes early changes its start and asks again.
- A draft may have any date, and may ask for an earlier hour of today.
- `too_early` and `day_over` are only given when no other refusal applies. So a launch on the day
  before gets `not_today`, however near its start is.
- No state but `requested` and `approved` expires. An expired outing keeps its revision and still
  shows its crew's `problems`. Nothing withdraws it, and its coach gets no notice of the expiry.
- An expired outing can be changed or canceled. An ask, an approval, a decline or a launch gets
  `wrong_state`.
- Setting the clock back or changing `CLUB_TIME_ZONE` can put an expired outing in today again. It's
  then as it was, unless it was approved and the river, its rules, a member or a boat changed since.
- A change goes by the time at which it gets its turn, even if midnight comes before it's saved.
- A change to the river's rules, a member or a boat withdraws approval as a worsening river does,
  from just the waiting crews that it leaves unfit.
- A withdrawn approval doesn't come back when the river improves. The coach has to ask again.
- A coach also gets a notice when the captain declines or cancels their outing.
- A coach's notices are their own. Nobody else, even the captain, sees or dismisses them.
- The grounded list has each of today's crews that hasn't launched or been canceled, approved or
  not, unless someone qualified for that status is steering it. Its other problems don't count.
- Revoking a coach's token leaves their outings as they are, for the captain to launch or cancel.

# Crew Outing Approval Board

An HTTP service on Postgres for a rowing club. Coaches seat crews, and the captain approves their
launches and posts the river's status. When the river worsens, the waiting crews that no longer
qualify lose their approval at once, those on the water are recalled, and their coaches find a notice
at `GET /notices`. SPEC.md is the brief, and NOTES.md has the rules.

## Running it

It needs Postgres 14 or later. `stet build` writes tmp/main, which this runs on a development
database, at http://127.0.0.1:8080:

    export CAPTAIN_TOKEN=$(openssl rand -hex 16)
    CLUB_TIME_ZONE=Europe/London kit/bin/with-database tmp/main

For real use, build it with `stet release`, and run that with `DATABASE_URL` set. It makes its own
tables, and several copies of the same build can share them. Stop an older build before starting a
newer one. **After upgrading, the captain should post the river once,** since the upgrade itself
recalls nobody.

`CAPTAIN_TOKEN` has at least 16 bytes, and whoever holds it is the captain.
`CLUB_TIME_ZONE` decides what "today" is, and is UTC unless it's set. `HOST` and `PORT` say where to
listen, and `HOSTS` lists the names to answer to.

In a shell that has the same `CAPTAIN_TOKEN`:

    call() { curl -s -X "$2" "127.0.0.1:8080$3" -H "Authorization: Bearer $1" ${4:+--json "$4"}; echo; }
    captain() { call "$CAPTAIN_TOKEN" "$@"; }

    captain POST /qualifications '{"name":"Novice","level":1}'
    captain POST /qualifications '{"name":"Expert","level":2}'
    captain PUT /river/rules '{"green":1,"amber":2,"red":2,"black":null}'
    captain PUT /river '{"status":"green"}'
    captain POST /members '{"name":"Nora","side":"left","weight_kg":71.5,"qualification_id":1}'
    captain POST /members '{"name":"Rob","side":"either","weight_kg":80}'
    captain POST /boats '{"name":"Swift","seats":["left","right"],"steering_seat":1,
                          "min_average_kg":70,"max_average_kg":80}'
    ann=$(captain POST /coaches '{"name":"Ann"}' | sed 's/.*"token":"\([^"]*\)".*/\1/')

    call "$ann" POST /outings '{"boat_id":1,"starts_at":"'$(date -u +%FT%TZ)'","crew":[1,2]}'
    call "$ann" POST /outings/1/ask
    captain POST /outings/1/approve '{"revision":1}'
    captain GET '/river/grounded?status=amber'    # outing 1, steered by Nora
    captain PUT /river '{"status":"amber"}'       # withdraws its approval
    call "$ann" GET /notices

## Routes

| Route | Who | What it does |
|-|-|-|
| `POST /coaches`, `GET /coaches` | captain | Adds a coach and shows their token once, or lists them |
| `POST`, `DELETE /coaches/:id/token` | captain | Replaces or revokes a token |
| `POST /qualifications` | captain | Adds one. A higher `level` covers the lower ones |
| `POST /members`, `PATCH /members/:id` | captain | `side` is `left`, `right`, `either`, or null for someone who only coxes |
| `POST /boats`, `PATCH /boats/:id` | captain | Each of `seats` is `left`, `right` or `cox`, and they're numbered from 1. The cox isn't in the average weight |
| `PUT /river/rules` | captain | Gives each status a qualification's id, or null to close the river |
| `PUT /river` | captain | Posts `green`, `amber`, `red` or `black` |
| `GET /river/grounded?status=` | captain | Lists today's crews that the status would ground, and who steers them |
| `POST /outings` | coach | Makes a `draft`. `crew` has a member's id or null for each seat. `minutes` is 15 to 720, or 90 if it's left out |
| `PATCH /outings/:id` | its coach | Makes it a `draft` again, with the next `revision` |
| `POST /outings/:id/ask` | its coach | Makes a `draft`, `withdrawn` or `declined` outing `requested`. Once its day is over, that gets 409 `day_over`, and once its slot is, `slot_over` |
| `POST /outings/:id/approve` | captain | Makes it `approved`. Send the `revision` that you looked at. A clash gets 409 `double_booked` |
| `POST /outings/:id/decline` | captain | Makes it `declined` |
| `POST /outings/:id/launch` | its coach, captain | Makes it `launched`, on its own day and from 30 minutes before its start. Sooner gets 409 `too_early`, and a boat or a person in another launched outing gets `still_out` |
| `POST /outings/:id/extend` | captain | Adds `extra_minutes`, from 1 to 720, to a `launched` outing's `minutes` |
| `POST /outings/:id/return` | its coach, captain | Makes a `launched` outing `returned`, on any day |
| `POST /outings/:id/cancel` | its coach, captain | Makes it `canceled` |
| `GET /notices`, `DELETE /notices/:id` | coach | Lists the coach's own notices, newest first, or dismisses one. A change's recalls come before its withdrawals. A recall's has the state `launched` and `"recalled":true` |
| `GET /outings?day=&state=&coach_id=` | both | Each has the `problems` that would stop an approval now, unless it's launched, returned or canceled |
| `GET /outings/:id`, `/members`, `/members/:id`, `/boats`, `/boats/:id`, `/qualifications`, `/river`, `/river/rules` | both | |
| `GET /healthz` | anyone | |

The replies to `PUT /river`, `PUT /river/rules` and `PATCH /members/:id` name the crews that the change
stopped, in `withdrawn_outing_ids` and `recalled_outing_ids`. A boat recalls nobody, so the reply to
`PATCH /boats/:id` has just the first. Each is in order of id, and is there even when it's empty.

An outing's slot runs from `starts_at` up to `ends_at`. A `requested` or `approved` outing becomes
`expired` when its slot ends, or its day does, at midnight in the club's time zone. Every reply shows
that from then on, even if the service was stopped at the time.

An `approved` or `launched` outing books its boat and its people for its slot. Any other that wants
them for part of that has a clash with it. Clashes come last in `problems`, in order of id, as in
`{"code":"double_booked","outing_id":7,"boat":true,"seats":[1,2]}`. That says whether the boat is
shared, and which of this outing's own seats have someone who is.

`GET /outings?state=launched` is who is on the water. Each shows `recalled`, and `overdue`, which is
true from its `ends_at` on. An outing shows `launched_at` and `returned_at` once each has happened.

A crew on the water is recalled each time that it stops qualifying, and each time that the river
closes, even if it's been recalled before. Its coach gets a new notice each time. `recalled` stays
true when the river improves.

The captain gives a crew on the water more time with a body such as `{"extra_minutes":30}`. That
counts from the slot's end, even if the crew is overdue, and isn't a change of crew. It gets 409 for
the first of these that applies:
- `wrong_state`, if the outing isn't launched
- `recalled`, if it has been recalled
- `too_long`, if its `minutes` would go over 720
- `double_booked`, if another outing has booked its boat or one of its people for part of the added
  time. The `error` names that outing, which the captain can decline or cancel first.

A list has up to 100 `items`. If it has a `next`, pass that as `?after=` for the rest. A refusal has
an `error` in words, and often a `code`. A write that repeats an `Idempotency-Key` header isn't done
again, and gets its first reply, which may be out of date. If that had a token, the repeat gets 409
`already_done`.

## Limits

- A return can't be undone. A crew that's returned by mistake is never recalled.
- A crew that's early or overdue has only booked its slot, so an approved crew may find its boat still
  out.
- A boat that's rigged again has two entries, and the board doesn't know that they're one hull.
- Upgrade from before slots with everyone ashore. That upgrade counts a crew as returned if it's 90
  minutes past its start.
- An `Idempotency-Key` lasts for 24 hours, and after that its write is done again. A refused write
  doesn't use up its key, so a repeat of it may succeed.
- No `launched_at`, `returned_at`, `posted_at` or `sent_at` is earlier than one from a change that had
  its turn before, so long as the copies' clocks agree and aren't set back. Times that an earlier
  release saved are kept, and may be out of order.
- Approvals that already clashed before outings had slots stand, and show their clashes. A clash never
  withdraws an approval or stops a launch, though the second crew can't launch while the first is out.
- A request has 30 s. That's time for a change to the river to withdraw about 10,000 approvals. That,
  an approval or giving more time can pass over about 25,000 that have expired since the last of any
  of those. With more, it saves nothing.

## How the rules are checked

The proofs stop at the functions that read and write the database. So in what's proved below:
- *Found* means that a search of the database returned it. Whether searches return the right rows is
  only tested.
- *Saved*, or *followed by a notice*, means that the function for that job was called. Whether it then
  writes the right thing, or anything at all, is only tested.

**Proved of the decisions,** in src/fitness.stet, src/bookings.stet and src/lifecycle.stet:
- A crew counts as fit just when every seat has someone who suits it, the rowers' exact average
  weight is in the boat's range, and the person steering is qualified.
- An approval is given just when the captain approves the current revision of a fit crew that has
  asked, and none of the other outings that were found has booked its boat or its people for any
  instant of its slot.
- Of the outings that were found, those called clashes are just the ones with such a booking, and
  each says rightly whether the boat is shared and which seats are.
- Only an approved, fit crew launches, only on its day, and at most 30 minutes before its start. It
  never shares its boat or a person with a launched outing that was found.
- A change, an ask, a decline, a launch, a return and a cancel are each allowed just when the caller,
  the outing's state and the time are right for it. A launch also has to meet the rule above.
- Each of those leads to its own state, and none to `withdrawn` or `expired`. So a change makes a
  draft, only its own coach can ask again, and only the captain declines. An expired outing can only
  be changed or canceled, and a launched one moves to no state but `returned`.
- More time is given just when the captain gives it to a launched crew that hasn't been recalled, the
  slot stays within 720 minutes, and none of the other outings that were found has booked its boat or
  its people for any instant of the added time.
- A crew is only recalled if it's launched, and is on a closed river or has nobody qualified steering.
  Such a crew is recalled just when it hasn't been yet, it was found to qualify just before the change,
  or the change has closed the river.
- When waiting (approved) crews are rechecked, just those that aren't fit lose their approval.
- An approved, fit crew counts as grounded at a status just when that status would withdraw it. The
  grounded list only has today's crews that are still ashore, so posting the status may also withdraw
  later days' approvals and recall crews on the water.

**Proved of the code around them:**
- An outing is loaded as `expired`, at the same revision, if it was saved as requested or approved
  and its slot or its day is over. Otherwise it's loaded just as it was saved.
- Each person that's read from the database is put in their own seat of their own outing. A decision
  is given those people, and that outing's steering seat, weight range, coach, boat, slot, state and
  revision. An outing is shown with the same people, slot, state and revision, and a grounded one
  with whoever steers it. A launched one is shown as overdue just when its slot has ended.
- The qualification that's needed now is looked up for the status that the river was found to have.
  The lookup's answer, including whether the river is closed, is only tested.
- A request that alters the boat, the slot or any seat is saved as a change of crew. An ask, an
  approval, a decline, a launch, a return or a cancel that succeeds has saved what was decided.
- A request for more time that succeeds has saved the minutes that it asked for. That it adds them
  just once is only tested. It changes no seat and sends no notice, and its only other change to
  outings is to save expired approvals.
- A change to the river, its rules, a member or a boat is followed by a recheck of every waiting crew
  that's found. Each withdrawal is saved, and followed by a notice.
- A change to the river, its rules or a member's qualification is followed by a look at every launched
  crew that's found. Each recall is saved, and followed by a notice.
- That look goes by a survey from before the change, which has what the river required, and each
  launched crew that was found with someone qualified steering. That it has no other is only tested.
- The reply to any of those changes names each crew that such a recheck withdrew, or such a look
  recalled. That there's no second recheck or look, that no other crew is named, and their order, are
  only tested.
- A coach is only let in if their token is found again once their request has asked for its turn.

**Proved of every route that changes data,** including one that's added later, in src/main.stet:
- It decides as whoever signed in, on an outing, a river and a clock that it read in the same
  transaction.
- A change of state, a recall or more time is only saved once it's been decided in that way. The one
  exception is saving expired approvals.
- An approval, a launch or more time is checked against every outing that was found by a search for
  those in its way.
- An outing whose slot or day is over by that clock is never saved as requested or approved, or
  rechecked as a waiting crew.
- It takes a lock before it decides, reads the clock for a decision, or saves one. To take turns,
  changes also have to take the same lock, and before they read. That part is only tested.
- It sends no other notice after a recall's. That the newest is listed first is only tested.

**Checked by the database at every commit,** whatever sent it (src/database.stet):
- No approved crew is unfit, nobody has two seats in a boat, and only a fit crew launches.
- An approval follows a request, a launch follows an approval, and no state is reached out of order.
  Only a request or an approval expires, only a launched outing is returned, and its times never
  change.
- No new approval clashes with an approved or launched outing, and no launch shares a boat or a person
  with another that's launched.
- A crew with a `launched_at` that's still out is qualified for the river, or recalled. Only an
  unqualified one is recalled, its first recall comes with a new notice, and that's never undone. The
  database doesn't notice if a later recall is missed.
- A launched outing keeps its start, boat and people. Its `minutes` only rise, up to 720, and not once
  it's recalled. The added time clashes with no approved or launched outing.
- A crew only changes as a draft, and any other change of boat or slot is refused unless the revision
  goes up. If a seat changes without that, the database raises the revision itself. A revision never
  falls, and a boat's seats never change.
- Only an unfit crew is withdrawn. A withdrawal or a decline comes with a new notice, and a notice
  only goes to the outing's own coach.

The database doesn't know who is calling, which revision the captain named, or what time it is.

**Also only tested:**
- telling the captain from a coach by their token, and which action each route asks for
- that an approval is decided on the `revision` that the captain sent
- when the club's day begins and ends, and which approvals are saved as expired
- putting the grounded list together, which problems an outing is shown with and in what order, and
  which refusal comes first
- the times of a launch, a return, a post and a notice, and that they're in the order of the turns
- what a notice says and who can read it
- that a write which repeats its key changes nothing
- the upgrade, and the JSON

The tests in src/scenes/ run the server on Postgres:
- against a plain model with two coaches and several days, on every request by every caller in
  every state, and on generated steps
- with overlapping requests, crashes, lost replies, and midnight falling in the middle of a request
- with each write repeated under its key
- with each route tried by each role, and on another coach's outings and notices
- with bad writes sent straight to the database, and on rows that earlier releases left

test/two-copies.py races two copies of the built program, and checks the times that they record, also
behind a slow change. It lists pages full of clashes, gives more time, and recalls 500 crews more than
once. It also posts a river that withdraws 500 approvals and passes over 500 expired ones, while a
coach is editing. slow/long-backlog.sh runs it with 3,000 of each. Both need psql.

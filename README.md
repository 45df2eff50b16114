# Crew Outing Approval Board

This is an HTTP service for a rowing club, which keeps its data in Postgres. Coaches seat crews, and
the captain approves their launches and posts the river's status. When the river worsens, the waiting
crews that no longer qualify lose their approval at once, those on the water are recalled, and their
coaches are told. SPEC.md is the owner's brief, and NOTES.md has the rules that must always hold and
the finer ones that this page leaves out.

## Running it

You need Stet and Postgres 14 or later. These commands build the server and start it in the
background at http://127.0.0.1:8080, on a development database. Wait until it prints `ready 8080`.

    stet build
    export CAPTAIN_TOKEN=$(openssl rand -hex 16)
    CLUB_TIME_ZONE=Europe/London kit/bin/with-database tmp/main 2> server.log &

Whoever holds `CAPTAIN_TOKEN` is the captain, and it has to have at least 16 bytes. `CLUB_TIME_ZONE`
decides when the club's days begin, and is UTC unless it's set. `HOST` and `PORT` say where to listen,
and `HOSTS` lists the names to answer to.

For real use, build it with `stet release`, and run that with `DATABASE_URL` set. It makes its own
tables, and several copies of the same build can share them. Stop an older build before starting a
newer one. **After upgrading, the captain should post the river once,** since the upgrade itself
recalls nobody.

## An example

Run this in the same shell, with curl 7.82 or later. Its ids assume that the database is new. The
comments show the replies that matter, with `…` for what's left out.

The captain first sets up the club. A Novice may steer on a green river, amber and red need an Expert,
and black is closed.

    call() { curl -s -X "$2" "127.0.0.1:8080$3" -H "Authorization: Bearer $1" ${4:+--json "$4"}; echo; }
    captain() { call "$CAPTAIN_TOKEN" "$@"; }

    captain POST /qualifications '{"name":"Novice","level":1}'
    captain POST /qualifications '{"name":"Expert","level":2}'
    captain PUT /river/rules '{"green":1,"amber":2,"red":2,"black":null}'
    captain PUT /river '{"status":"green"}'
    captain POST /members '{"name":"Nora","side":"left","weight_kg":71.5,"qualification_id":1}'
    captain POST /members '{"name":"Rob","side":"either","weight_kg":80}'
    captain POST /boats '{"name":"Swift","seats":["left","right"],"steering_seat":1,
                          "min_average_kg":70,"max_average_kg":80}'
    ann=$(captain POST /coaches '{"name":"Ann"}' | sed 's/.*"token":"\([^"]*\)".*/\1/')

Ann, who is a coach, seats Nora and Rob for an outing that starts now, and the captain approves it.

    call "$ann" POST /outings '{"boat_id":1,"starts_at":"'$(date -u +%FT%TZ)'","crew":[1,2]}'
    # {"id":1,…,"minutes":90,…,"state":"draft","revision":1,…,"problems":[]}
    call "$ann" POST /outings/1/ask
    captain POST /outings/1/approve '{"revision":1}'
    # {"id":1,…,"state":"approved",…}

The captain asks whom amber would ground, and then posts it. Nora is a Novice, so the approval goes.

    captain GET '/river/grounded?status=amber'
    # {"status":"amber","crews":[{"outing_id":1,…,"steerer":{"id":1,"name":"Nora"}}]}
    captain PUT /river '{"status":"amber"}'
    # {"status":"amber",…,"withdrawn_outing_ids":[1],"recalled_outing_ids":[]}

The river improves, so Ann asks again, and this time the crew launches.

    captain PUT /river '{"status":"green"}'
    call "$ann" POST /outings/1/ask
    captain POST /outings/1/approve '{"revision":1}'
    call "$ann" POST /outings/1/launch
    # {"id":1,…,"state":"launched",…,"overdue":false,"recalled":false}

Amber now recalls the crew. Ann finds that above her notice of the withdrawal, and brings them in.

    captain PUT /river '{"status":"amber"}'
    # {"status":"amber",…,"withdrawn_outing_ids":[],"recalled_outing_ids":[1]}
    call "$ann" GET /notices
    # {"items":[{"id":2,"outing_id":1,"state":"launched","recalled":true,"river":"amber",
    #   "problems":[{"code":"steerer_unqualified"}],…},{"id":1,"outing_id":1,"state":"withdrawn",…}]}
    call "$ann" POST /outings/1/return
    # {"id":1,…,"state":"returned",…,"recalled":true}

Stop the server with `kill $!`.

## An outing's life

1. **A coach drafts it,** with a boat, a crew, a start and a length. Its *slot* runs from `starts_at`
   up to `ends_at`. Until it launches or is canceled, it shows the `problems` that would stop an
   approval now.
2. **Its coach asks for approval,** which makes it `requested`. That gets 409 `day_over` once its day
   is over, and `slot_over` once its slot is.
3. **The captain approves it,** naming the `revision` that they looked at. The crew has to be *fit*:
   every seat has someone who suits it, the rowers' average weight is in the boat's range, and whoever
   steers is qualified for the river. An `approved` or `launched` outing books its boat and its people
   for its slot, so another that *clashes* with it gets 409 `double_booked`.
4. **It waits, and may lose its approval.** It's `withdrawn` as soon as a change to the river, its
   rules, a member or a boat leaves it unfit. It's `declined` if the captain turns down the request or
   takes back the approval. Either way its coach gets a notice, and has to ask again. A request or an
   approval becomes `expired` when its slot ends, or its day does, at the club's midnight.
5. **Its coach or the captain launches it,** on its own day and from 30 minutes before its start.
   Sooner gets 409 `too_early`, and a boat or a person in another launched outing gets `still_out`.
6. **While it's out,** it shows `overdue` from its `ends_at` on, and the captain may give it more
   time. It's *recalled* each time that it stops having someone qualified steering, and each time that
   the river closes. Its coach gets a new notice each time. It stays `launched`, and shows `recalled`
   from then on, even if the river improves.
7. **Its coach or the captain records its return,** on any day. It's then `returned`, which is final.
   It shows `launched_at` and `returned_at` once each has happened.

Until it launches, its coach may change it, which makes it a `draft` again with the next `revision`.
That coach or the captain may also cancel it, which is final. Those are the only things that can be
done with an expired outing.

## Routes

| Route | Who | What it does |
|-|-|-|
| `POST /coaches`, `GET /coaches` | captain | Adds a coach and shows their token once, or lists them |
| `POST`, `DELETE /coaches/:id/token` | captain | Replaces or revokes a token |
| `POST /qualifications` | captain | Adds one. A higher `level` covers the lower ones |
| `POST /members`, `PATCH /members/:id` | captain | Adds or changes one. `side` is `left`, `right`, `either`, or null for someone who only coxes |
| `POST /boats`, `PATCH /boats/:id` | captain | Adds or changes one. Each of `seats` is `left`, `right` or `cox`, and they're numbered from 1. The cox isn't in the average weight |
| `PUT /river/rules` | captain | Gives each status a qualification's id, or null to close the river |
| `PUT /river` | captain | Posts `green`, `amber`, `red` or `black` |
| `GET /river/grounded?status=` | captain | Lists today's crews that the status would keep ashore, and who steers them |
| `POST /outings` | coach | Makes a draft. `crew` has a member's id or null for each seat. `minutes` is 15 to 720, or 90 if it's left out |
| `PATCH /outings/:id`, `POST /outings/:id/ask` | its coach | Changes it, or asks for approval |
| `POST /outings/:id/approve`, `/decline` | captain | Approves or declines it |
| `POST /outings/:id/launch`, `/return`, `/cancel` | its coach, captain | Launches, returns or cancels it |
| `POST /outings/:id/extend` | captain | Gives it more time, by adding `extra_minutes`, from 1 to 720, to its `minutes` |
| `GET /notices`, `DELETE /notices/:id` | coach | Lists the coach's own notices, newest first, or dismisses one. A change's recalls come before its withdrawals |
| `GET /outings?day=&state=&coach_id=` | both | Lists outings. `state=launched` is who is on the water |
| `GET /outings/:id`, `/members`, `/members/:id`, `/boats`, `/boats/:id`, `/qualifications`, `/river`, `/river/rules` | both | Shows those records |
| `GET /healthz` | anyone | Says that the server is up |

The replies to `PUT /river`, `PUT /river/rules` and `PATCH /members/:id` name the crews that the change
stopped, in `withdrawn_outing_ids` and `recalled_outing_ids`. A boat recalls nobody, so the reply to
`PATCH /boats/:id` has just the first. Each is in order of id, and is there even when it's empty.

Clashes come last in `problems`, in order of id, as in
`{"code":"double_booked","outing_id":7,"boat":true,"seats":[1,2]}`. That says whether the boat is
shared, and which of this outing's own seats have someone who is.

More time gets 409 for the first of these that applies:
- It gets `wrong_state` if the outing isn't launched.
- It gets `recalled` if the crew has ever been recalled.
- It gets `too_long` if the outing's `minutes` would go over 720.
- It gets `double_booked` if another outing has booked its boat or one of its people for part of the
  added time. The `error` names that outing, which the captain can decline or cancel first.

A list has up to 100 `items`. If it has a `next`, pass that as `?after=` for the rest. A refusal has
an `error` in words, and often a `code`. A write that repeats an `Idempotency-Key` header isn't done
again, and gets its first reply, which may be out of date. If that had a token, the repeat gets 409
`already_done`, so a captain who never got the token asks again with a new key, or none.

## Limits

- A return can't be undone. A crew that's returned by mistake is never recalled.
- A crew that's early or overdue has only booked its slot, so another can be approved with no warning
  and then find its boat or its people still out.
- A boat that's rigged again has two entries, and the board doesn't know that they're one hull.
- Upgrade from before slots with everyone ashore. That upgrade counts a crew as returned if it's 90
  minutes past its start.
- An `Idempotency-Key` lasts for 24 hours, and after that its write is done again. A refused write
  doesn't use up its key, so a repeat of it may succeed.
- No `launched_at`, `returned_at`, `posted_at` or `sent_at` is earlier than one from a change that had
  its turn before, so long as the copies' clocks agree and aren't set back. Times that an earlier
  release saved are kept, and may be out of order.
- Approvals that already clashed before outings had slots stand, and show their clashes. A clash never
  withdraws an approval or stops a launch, though the second crew can't launch while the first is out.
- A request has 30 seconds, and saves nothing if it needs more. That's time for a change to the river
  to withdraw about 10,000 approvals. That, an approval or giving more time can pass over about 25,000
  that have expired since the last of any of those. These figures are rough, and depend on the machine.

## What's proved, and what's only tested

`stet prove` checks the proofs, and `stet test --scripts` runs the tests. The proofs are about what
the program decides from the rows that it reads, and which functions it then calls to save that and
to send notices. They can't see what any SQL does.

**These are proved:**
- A crew counts as fit just when it meets the three conditions in step 3 above.
- An approval is given just when the captain approves the current revision of a fit crew that has
  asked, and that has no clash for any instant of its slot.
- Only an approved, fit crew launches, on its own day and at most 30 minutes early, and never with a
  boat or a person that's still out.
- A change, an ask, a decline, a return and a cancel each work just when the caller, the state and the
  time are right, and each leads to its own state.
- More time is given just when the captain gives it and none of its four refusals applies.
- An outing is read as expired as soon as a request or an approval outlasts its slot or its day.
- A change to the river, its rules, a member or a boat rechecks every waiting crew that's found, and
  withdraws just those that are unfit.
- A change to the river, its rules or a member's qualification recalls each launched crew that's found,
  if it leaves that crew newly unqualified or on a newly closed river. No qualified crew is recalled.
- Each withdrawal and recall is saved, is followed by a notice, and is named in the captain's reply.
- An approved, fit crew counts as grounded at a status just when that status would withdraw it.
- Every route that decides about an outing, including one that's added later, takes a lock first. It
  decides as whoever signed in, on rows and a clock that it read in the same transaction.

**These are only tested:**
- Each search finds the right rows, and each save and notice writes the right thing, just once. That
  includes finding the outings that could clash or are still out, and what each status requires.
- A token tells the captain from a coach, and each route passes on the action and the `revision` that
  it was sent.
- All changes take the same lock before they read, so they take turns, and their times are in order.
- The club's days begin at the right time, and the right approvals are saved as expired.
- A reply names no other crews, lists and problems are complete and in order, and the right refusal
  comes first.
- A notice says the right thing, and only its own coach can read it.
- A write that repeats its key changes nothing, an upgrade keeps the old rows working, and the JSON is
  as this page says.

The tests in src/scenes/ run the server on Postgres. They compare it with a plain model, and try
overlapping requests, crashes, lost replies, every role on every route, and upgrades.
test/two-copies.py races two copies of the built program on hundreds of crews, and
slow/long-backlog.sh runs it with a backlog of thousands. Both need psql.

**The database checks the main rules again** at every commit, whatever sent it. For example, it refuses
an approved crew that's unfit, a new clash, and a withdrawal without a notice. src/database.stet lists
them all. It doesn't know who is calling, which revision the captain named or what time it is, and it
wouldn't notice if a second recall were missed.

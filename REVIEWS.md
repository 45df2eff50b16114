# Reviews

## 6 January 2027, at 3b7d05e

One bug was found. No crew was wrongly approved, launched, withdrawn, recalled or given more time.

### Bug: a repeated request for a new token is done again, and can undo a revocation
**Input.** With coach 1 added, the captain sends:
1. `POST /coaches/1/token` with `Idempotency-Key: k`. That gets 201 and a token, which works.
2. The same request, with the same key.
3. `DELETE /coaches/1/token`, and then that same request and key once more.

**Right answer.** Both repeats get 409 and change nothing, so the first token still works after step
2, and the coach has none after step 3. README.md says that a write which repeats a key "isn't done
again", and that if its reply "had a token, the repeat gets 409". NOTES.md has the rule about repeats
as settled by the owner, with no exception. `POST /coaches` does answer 409 `already_done`.

**What it did.** Each repeat got 201 and another token. After step 2, the coach's token got 401 on
`GET /notices`, where they would learn of a recall. After step 3, the revoked coach had a working
token again, which was in the reply to the captain, and `GET /coaches` showed `"has_token":true`.

### For the owner to decide
Each of these was seen, and may be what's wanted.
- **Should a recalled crew be called again when the river closes?** Two crews were recalled at amber,
  green was posted, and their coach dismissed the notices. Posting black, with both still out, gave
  `"recalled_outing_ids":[]` and sent no notice. That follows "once at most", but the reply reads as
  if nobody were out.
- **Who hears of a recall when the coach's token is revoked?** Nobody did. `PUT /river/rules` recalled
  the crew, its reply didn't say so, and only that coach may read the notice. It showed only on the
  outing. The reply to `PATCH /members/:id` doesn't name the crews that it withdraws or recalls either.
- **Should another booking stop more time?** This is NOTES.md's open question. An overdue crew was
  refused 30 minutes with `double_booked`, and so still looked missing, though the outing in its way
  couldn't launch (`still_out`). Declining that outing first worked.
- **Should the captain be warned when approving a boat that's on the water?** A crew that launches
  early or is overdue has only booked its slot. In both cases, another outing with the same boat and
  people was approved to start within ten minutes, with `"problems":[]`. Its launch is still refused.
- **Should the grounded list foretell more?** The list for amber left out the two crews that posting
  amber then recalled, and next week's approval, which it withdrew.
- **Does a refusal count as a key's "first reply"?** An approval got 409 `unfit`. Once the steerer was
  qualified, a repeat with the same `Idempotency-Key` approved the crew. The server library's guide
  also says that a key only lasts a day, which wasn't tried. README.md mentions neither.

### What was tried
On the built program and Postgres, unless it says otherwise:
- Edges of weights, levels, ids, `extra_minutes` and the 30 minutes before a start. Years 0 and 9999,
  a leap second, nanoseconds, odd names, unknown fields, paging, and changes that change nothing.
- Strangers, another coach and revoked tokens. Repeated keys, also after the server was killed.
- Two copies racing an extension, its repeat, a clashing approval and amber, 60 times. About 20,000
  reads while a crew kept changing boats. Posting the river while a coach's body was half sent.
- README.md's estimated limits, with crews of nine. Withdrawing 10,000 approvals took 21 s, and passing
  over 25,000 expired ones took 24 s, so both hold.
- The day of 25 hours and the midnight that ends it, in a scene with a simulated clock.

Upgrading from an older build wasn't tried.

### What's called proved
With all six of these slips made in a scratch copy, `stet prove` still passed. None is in the program.
- `notices.add` sends nothing for one coach.
- `board.save` sends nothing for one outing.
- The route for more time saves it twice.
- The route for approval uses the outing's current revision, and not the one that the captain sent.
- `river.requirement_at` reads a closed river as needing level 0.
- The captain's changes take a different lock from the coaches'.

## 6 January 2027, again, at 01eccd0

This looked where the review above didn't, and found one small bug. No crew was wrongly approved,
launched, withdrawn, recalled or given more time. The bug above is still there.

### Bug: the record can show a launch after the river closed, and after the crew's own recall
**Input.** On a green river, with black closed, approve four crews that start now. Send their four
launches and `PUT /river` with `{"status":"black"}` all at once. Compare each `launched_at` with the
river's `posted_at`, and with the `sent_at` of that crew's notice.

**Right answer.** A crew that launched had its turn before the river closed, so its `launched_at` is
no later than either. NOTES.md says that a change "goes by the time at which it gets its turn", and no
crew can be recalled before it has launched. After an accident, these times would be the evidence.

**What it did.** The right crews launched and were recalled. But in 50 rounds, 63 launches were dated
after black was posted. One had `launched_at` 17:04:34.784, though `posted_at` and its recall's
`sent_at` were both 17:04:34.760. That was the widest gap on an idle server. When a launch and the post
both had to wait behind a paused second copy, it was 2.8 s. The servers and Postgres shared one clock.

### For the owner to decide
Each of these was seen, and may be what's wanted.
- **Should a recall come before old notices?** They're listed oldest first, 100 to a page. For a coach
  who hadn't dismissed 200 old ones, a new recall was last, so a plain `GET /notices` didn't show it.
- **Should there be a way to undo a return?** Once a launched outing was returned, as by a mistyped id,
  launching it again got `wrong_state`, and posting black recalled nobody. To put a crew that's still
  out back on the board takes a new outing and approval, which a closed river rules out.
- **Should the upgrade count a late crew as back?** On a build from before slots, a crew launched 100
  minutes after its start, and the upgrade came seconds later. It became `returned`, and black didn't
  recall it. NOTES.md has that as settled, but README.md doesn't say to upgrade with everyone ashore.
- **Should a boat that's been rigged again be retired?** A change of seats is refused, with advice to
  add the boat again. The old entry can't be deleted. Two crews were approved and launched for the
  same slot, one in each entry, though the club would have just one hull.
- **Should an early launch take a boat that's booked?** One crew's slot had begun when the next crew
  launched in its boat, 29 minutes early. The first then got `still_out`, while its outing showed
  `"problems":[]`. That follows "a clash never stops a launch", though the two slots didn't clash.

### What was tried
On the built program and Postgres:
- Upgrades from the builds at 7fb8154, a563a71 and 7a38d99, on outings made through their own routes,
  with two new copies starting together. Notices and idempotency keys survived. The first two builds
  then refused to start, as they should.
- An upgrade with ten years of history, which was 110,000 outings of nine people. It took 30 to 40 s,
  and the river's first post up to 8 s. No later request took over 0.3 s.
- Cutting two copies' database connections about ten times a second, while clients retried with their
  keys. After 2,481 replies of 503, there were exactly 300 outings, 300 notices and 300 added minutes.
- Posting the river while 200 callers kept editing, which took under 0.3 s.
- Pausing one copy while it had writes under way, which held up the other's. With three callers, a post
  of the river took 6 to 9 s. With twelve, it got 503 after 30 s and saved nothing, and a retry worked.
- A dump and restore, four copies starting on an empty database, and bad settings.
- One key from several callers, or for different requests. Nulls, repeated fields, NUL, bad UTF-8 and
  deep nesting in bodies. Another list's `next`, and paging from year -1 to year 10000.
- `?day=` around changes of the clocks in Santiago, Havana, the Azores, Lord Howe and London, against
  Python. They agreed, except that the program keeps Havana on summer time through the winter of
  2026-27. Its zone data is newer (2026f, against 2025b), which is the likely reason.

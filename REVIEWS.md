# Reviews

## 6 January 2027, at 3b7d05e

One bug was found. No crew was wrongly approved, launched, withdrawn, recalled or given more time.

### Bug: a repeated request for a new token is done again, and can undo a revocation
**Input.** With coach 1 added, the captain sends:
1. `POST /coaches/1/token` with `Idempotency-Key: k`. That gets 201 and a token, which works.
2. The same request, with the same key.
3. `DELETE /coaches/1/token`, and then that same request and key once more.

**Right answer.** Both repeats get 409 and change nothing, so the first token still works after step
2, and the coach has none after step 3. README.md says that a write which repeats a key "isn't done
again", and that if its reply "had a token, the repeat gets 409". NOTES.md has the rule about repeats
as settled by the owner, with no exception. `POST /coaches` does answer 409 `already_done`.

**What it did.** Each repeat got 201 and another token. After step 2, the coach's token got 401 on
`GET /notices`, where they would learn of a recall. After step 3, the revoked coach had a working
token again, which was in the reply to the captain, and `GET /coaches` showed `"has_token":true`.

### For the owner to decide
Each of these was seen, and may be what's wanted.
- **Should a recalled crew be called again when the river closes?** Two crews were recalled at amber,
  green was posted, and their coach dismissed the notices. Posting black, with both still out, gave
  `"recalled_outing_ids":[]` and sent no notice. That follows "once at most", but the reply reads as
  if nobody were out.
- **Who hears of a recall when the coach's token is revoked?** Nobody did. `PUT /river/rules` recalled
  the crew, its reply didn't say so, and only that coach may read the notice. It showed only on the
  outing. The reply to `PATCH /members/:id` doesn't name the crews that it withdraws or recalls either.
- **Should another booking stop more time?** This is NOTES.md's open question. An overdue crew was
  refused 30 minutes with `double_booked`, and so still looked missing, though the outing in its way
  couldn't launch (`still_out`). Declining that outing first worked.
- **Should the captain be warned when approving a boat that's on the water?** A crew that launches
  early or is overdue has only booked its slot. In both cases, another outing with the same boat and
  people was approved to start within ten minutes, with `"problems":[]`. Its launch is still refused.
- **Should the grounded list foretell more?** The list for amber left out the two crews that posting
  amber then recalled, and next week's approval, which it withdrew.
- **Does a refusal count as a key's "first reply"?** An approval got 409 `unfit`. Once the steerer was
  qualified, a repeat with the same `Idempotency-Key` approved the crew. The server library's guide
  also says that a key only lasts a day, which wasn't tried. README.md mentions neither.

### What was tried
On the built program and Postgres, unless it says otherwise:
- Edges of weights, levels, ids, `extra_minutes` and the 30 minutes before a start. Years 0 and 9999,
  a leap second, nanoseconds, odd names, unknown fields, paging, and changes that change nothing.
- Strangers, another coach and revoked tokens. Repeated keys, also after the server was killed.
- Two copies racing an extension, its repeat, a clashing approval and amber, 60 times. About 20,000
  reads while a crew kept changing boats. Posting the river while a coach's body was half sent.
- README.md's estimated limits, with crews of nine. Withdrawing 10,000 approvals took 21 s, and passing
  over 25,000 expired ones took 24 s, so both hold.
- The day of 25 hours and the midnight that ends it, in a scene with a simulated clock.

Upgrading from an older build wasn't tried.

### What's called proved
With all six of these slips made in a scratch copy, `stet prove` still passed. None is in the program.
- `notices.add` sends nothing for one coach.
- `board.save` sends nothing for one outing.
- The route for more time saves it twice.
- The route for approval uses the outing's current revision, and not the one that the captain sent.
- `river.requirement_at` reads a closed river as needing level 0.
- The captain's changes take a different lock from the coaches'.

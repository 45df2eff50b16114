// How long an outing is, and what becomes of it when its slot ends.
import server/scenarios
import ./club {
  act, approve, approved, at, drafted, grounded, listed, notice_count, novice_pair, post_river,
  refusal, requested, set_clock, state_of, with_club,
}

with scenarios

test "an outing has 15 to 720 minutes, and 90 unless it's given any" {
  with_club((ann, _) => {
    a = ann.post("/outings", novice_pair())
    expect a.int_at("minutes") == 90 and a.text_at("ends_at") == "2027-06-10T07:30:00.000Z"
    for minutes in [15, 720] {
      expect ann.post("/outings", novice_pair(minutes: minutes)).int_at("minutes") == minutes
    }

    for minutes in ["14", "721", "60.5", "0", "-90", "null", `"60"`] {
      body = novice_pair(minutes: 15).replace(`"minutes":15`, `"minutes":` + minutes)
      expect ann.post("/outings", body).status() == 400
      expect ann.patch("/outings/1", body).status() == 400
    }

    expect ann.get("/outings").int_at("items.size") == 3 and ann.get("/outings/1").body == a.body
  })
}

test "changing the minutes is a change of crew" {
  with_club((ann, bo) => {
    a = approved(ann, novice_pair())
    same = ann.patch("/outings/{a}", `{"minutes":90}`)
    expect same.text_at("state") == "approved" and same.int_at("revision") == 1
    expect bo.patch("/outings/{a}", `{"minutes":14}`).status() == 403

    shorter = ann.patch("/outings/{a}", `{"minutes":60}`)
    expect shorter.text_at("state") == "draft" and shorter.int_at("revision") == 2
    expect shorter.text_at("ends_at") == "2027-06-10T07:00:00.000Z"

    // A change that leaves them out doesn't put them back to 90.
    expect ann.patch("/outings/{a}", novice_pair()).body == shorter.body
  })
}

test "a request and an approval expire when their slot ends" {
  with_club((ann, _) => {
    (a, draft, asking) =
      (approved(ann, novice_pair()), drafted(ann, novice_pair()), requested(ann, novice_pair()))
    set_clock(at("08:29:59"))
    expect grounded("amber") == [a, draft, asking] and listed("expired") == []
    expect listed("approved") == [a] and listed("requested") == [asking]

    set_clock(at("08:30:00"))
    expect grounded("amber") == [] and listed("expired") == [a, asking]
    expect listed("approved") == [] and listed("requested") == []
    expect state_of(a) == "expired" and refusal(act(ann, a, "launch")) == "409 wrong_state"
    expect refusal(approve(asking)) == "409 wrong_state"
    expect refusal(act(ann, draft, "ask")) == "409 slot_over" and state_of(draft) == "draft"

    expect post_river("amber").json_at("withdrawn_outing_ids") == "[]"
    expect state_of(a) == "expired" and notice_count(ann) == 0
  })
}

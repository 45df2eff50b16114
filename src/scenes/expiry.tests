// What becomes of an outing when its day ends.
import server/scenarios { TestClient, kill, start }
import ./club {
  act, approve, approved, at, captain, drafted, ids, june, listed, notice_count, novice_pair,
  overnight_pair, post_river, refusal, requested, set_clock, state_of, with_club,
}

with scenarios

test "an outing of 30 days ago isn't put before the captain" {
  with_club((ann, _) => {
    id = drafted(ann, novice_pair("2027-05-11T18:00:00+01:00"))
    expect refusal(act(ann, id, "ask")) == "409 day_over"
  })
}

test "a draft may have any date, and may ask for an earlier hour of today" {
  with_club((ann, _) => {
    set_clock(june(11, "09:00:00"))
    yesterday = drafted(ann, novice_pair(at("23:59:59")))
    expect refusal(act(ann, yesterday, "ask")) == "409 day_over"
    expect state_of(yesterday) == "draft"

    today = approved(ann, novice_pair(june(11, "00:00:00"), 720))
    expect act(ann, today, "launch").text_at("state") == "launched"
  })
}

test "an approval that was never used raises no false alarm on a later day" {
  with_club((ann, _) => {
    id = approved(ann, novice_pair(at("18:00:00")))
    set_clock(june(11, "09:00:00"))
    expect post_river("amber").json_at("withdrawn_outing_ids") == "[]"
    expect notice_count(ann) == 0
    expect state_of(id) == "expired"
  })
}

// The outings that `with_four_outings` adds. All but the last are for 18:00 on the 10th.
const unused = 1
const asking = 2
const draft = 3
const next_morning = 4

fn with_four_outings(scene: fn(TestClient)) {
  with_club((ann, _) => {
    evening = overnight_pair()
    expect approved(ann, evening) == unused
    expect requested(ann, evening) == asking
    expect drafted(ann, evening) == draft
    expect approved(ann, novice_pair(june(11, "07:00:00"))) == next_morning
    scene(ann)
  })
}

fn states() -> List<Text> {
  page = captain().get("/outings")
  List.filled_by(page.int_at("items.size"), at => page.text_at("items.{at}.state"))
}

test "a request and an approval expire at the club's midnight, with nothing saved" {
  is_stopped = each(false, true)
  with_four_outings(ann => {
    set_clock(at("23:59:59"))
    expect states() == ["approved", "requested", "draft", "approved"] and listed("expired") == []

    if is_stopped { kill() }
    set_clock(june(11, "00:00:00"))
    if is_stopped { start([]) }
    for id in [unused, asking] {
      shown = ann.get("/outings/{id}")
      expect shown.text_at("state") == "expired" and shown.int_at("revision") == 1
    }

    expect listed("expired") == [unused, asking] and listed("requested") == []
    expect listed("approved") == [next_morning] and listed("draft") == [draft]
  })
}

test "an expired outing isn't withdrawn, and can only be changed or canceled" {
  has_worsened = each(false, true)
  with_four_outings(ann => {
    set_clock(june(11, "00:00:00"))
    if has_worsened {
      expect post_river("amber").json_at("withdrawn_outing_ids") == "[{next_morning}]"
      told = ann.get("/notices")
      expect told.int_at("items.size") == 1 and told.int_at("items.0.outing_id") == next_morning
      expect states() == ["expired", "expired", "draft", "withdrawn"]
    }

    for refused in [
      act(ann, unused, "launch"),
      act(captain(), unused, "decline"),
      act(ann, unused, "ask"),
      approve(asking),
    ] {
      expect refusal(refused) == "409 wrong_state"
    }

    expect refusal(act(ann, draft, "ask")) == "409 day_over" and state_of(draft) == "draft"
    expect ann.patch("/outings/{unused}", "\{}").text_at("state") == "expired"
    moved = ann.patch("/outings/{unused}", novice_pair(june(12, "18:00:00")))
    expect moved.text_at("state") == "draft" and moved.int_at("revision") == 2
    expect act(ann, unused, "ask").text_at("state") == "requested"
    expect act(ann, asking, "cancel").text_at("state") == "canceled"
  })
}

test "the expired list is paged in order, whichever of its outings have been saved as expired" {
  with_four_outings(ann => {
    set_clock(june(11, "00:00:00"))
    _ = post_river("green")
    set_clock(june(12, "00:00:00"))
    var page = ann.get("/outings?state=expired&limit=1")
    for id in [unused, asking] {
      expect ids(page) == [id]
      page = ann.get("/outings?state=expired&limit=1&after={page.text_at("next")}")
    }

    expect ids(page) == [next_morning]
    expect ids(ann.get("/outings?state=expired&day=2027-06-11&coach_id=1")) == [next_morning]
    expect ids(ann.get("/outings?state=expired&coach_id=2")) == []
  })
}

// Requests that overlap, and requests that meet a fault.
import tasks
import server/scenarios { TestClient, kill, move_clock, start }
import ./club {
  act, approve, approved, at, captain, eve, give, june, kite, launched, lea, listed, mia,
  minutes_of, notice_count, novice_pair, overnight_pair, plan, post_river, refusal, requested, rob,
  set_clock, state_of, swift, with_club,
}

with scenarios

test "an approval doesn't slip past a river that worsens at the same moment" {
  set_time_limit(5m)
  with_club((ann, _) => {
    id = requested(ann, novice_pair())
    (approval, post) =
      simulate(only: [], () => { tasks.all(() => approve(id), () => post_river("amber")) })

    expect post.status() == 200
    expect (approval.status(), state_of(id), notice_count(ann)) is (200, "withdrawn", 1)
      | (409, "requested", 0)
  })
}

test "an approval doesn't slip past a qualification that's taken away at the same moment" {
  set_time_limit(5m)
  with_club((ann, _) => {
    id = requested(ann, novice_pair())
    (approval, change) = simulate(only: [], () => {
      tasks.all(() => approve(id), () => captain().patch("/members/1", `{"qualification_id":null}`))
    })

    expect change.status() == 200
    expect (approval.status(), state_of(id)) is (200, "withdrawn") | (409, "requested")
  })
}

test "a crew that's changed as it's approved ends up a draft" {
  set_time_limit(5m)
  with_club((ann, _) => {
    id = requested(ann, plan([mia, rob]))
    (approval, change) = simulate(only: [], () => {
      tasks.all(() => approve(id), () => ann.patch("/outings/{id}", novice_pair()))
    })

    expect approval.status() is 200 | 409
    expect change.status() == 200 and state_of(id) == "draft"
  })
}

test "of two clashing approvals that are sent together, only one is given" {
  set_time_limit(5m)
  other = each(plan([mia, eve]), plan([lea, rob, mia], kite))
  with_club((ann, _) => {
    (first, second) = (requested(ann, novice_pair()), requested(ann, other))
    (one, two) =
      simulate(only: [], () => { tasks.all(() => approve(first), () => approve(second)) })
    (given, refused) = if one.status() == 200 { (first, two) } else { (second, one) }
    expect refusal(refused) == "409 double_booked" and listed("approved") == [given]
  })
}

test "of two crews that launch with the same person together, only one goes out" {
  set_time_limit(5m)
  with_club((ann, _) => {
    first = approved(ann, novice_pair(minutes: 15))
    second = approved(ann, plan([lea, rob, mia], kite, at("07:15:00")))
    (one, two) = simulate(only: [], () => {
      tasks.all(() => act(ann, first, "launch"), () => act(captain(), second, "launch"))
    })

    (out, refused) = if one.status() == 200 { (first, two) } else { (second, one) }
    expect refusal(refused) == "409 still_out" and listed("launched") == [out]
  })
}

test "a crew either launches or is withdrawn, and both callers are told the same" {
  set_time_limit(5m)
  with_club((ann, _) => {
    id = approved(ann, novice_pair())
    (launch, post) = simulate(only: [], () => {
      tasks.all(() => act(ann, id, "launch"), () => post_river("amber"))
    })

    expect (launch.status(), post.int_at("withdrawn_outing_ids.size"), state_of(id)) is (
      200,
      0,
      "launched",
    ) | (409, 1, "withdrawn")

    // One that got away is recalled, so its coach is told either way.
    expect post.json_at("recalled_outing_ids")
      == if launch.status() == 200 { "[{id}]" } else { "[]" }
    expect notice_count(ann) == 1
  })
}

test "whatever fails, the status, the withdrawal and the notice are saved together or not at all" {
  set_time_limit(5m)
  with_club((ann, _) => {
    id = approved(ann, novice_pair())
    post = simulate(() => post_river("amber"))
    kill()
    start([])

    river = ann.get("/river").text_at("status")
    if post.end is :status(200) { expect river == "amber" }
    expect (river, state_of(id), notice_count(ann)) is ("amber", "withdrawn", 1)
      | ("green", "approved", 0)
  })
}

test "whatever fails, the status, the recall and the notice are saved together or not at all" {
  set_time_limit(5m)
  with_club((ann, _) => {
    id = launched(ann, novice_pair())
    post = simulate(() => post_river("amber"))
    kill()
    start([])

    (river, recalled) =
      (ann.get("/river").text_at("status"), ann.get("/outings/{id}").json_at("recalled"))
    if post.end is :status(200) { expect river == "amber" }
    expect (river, recalled, notice_count(ann)) is ("amber", "true", 1) | ("green", "false", 0)
  })
}

// ## More time

test "two extensions that are sent together both count, unless that would be too long" {
  set_time_limit(5m)
  (extra, last_status, minutes) = each((315, 200, 720), (316, 409, 406))
  with_club((ann, _) => {
    id = launched(ann, novice_pair())
    (one, two) =
      simulate(only: [], () => { tasks.all(() => give(id, extra), () => give(id, extra)) })
    expect [one.status(), two.status()].sorted() == [200, last_status]
    expect minutes_of(id) == minutes
  })
}

test "of an extension and an approval that want the same time, only one is given" {
  set_time_limit(5m)
  with_club((ann, _) => {
    id = launched(ann, novice_pair())
    next = requested(ann, plan([mia, eve], swift, at("08:45:00")))
    (more, approval) =
      simulate(only: [], () => { tasks.all(() => give(id, 30), () => approve(next)) })
    expect (more.status(), minutes_of(id), state_of(next)) is (200, 120, "requested")
      | (409, 90, "approved")
    expect refusal(if more.status() == 200 { approval } else { more }) == "409 double_booked"
  })
}

test "more time either comes before a recall or is refused" {
  set_time_limit(5m)
  with_club((ann, _) => {
    id = launched(ann, novice_pair())
    (more, post) =
      simulate(only: [], () => { tasks.all(() => give(id, 30), () => post_river("amber")) })
    expect post.json_at("recalled_outing_ids") == "[{id}]"
    if more.status() == 200 {
      expect more.json_at("recalled") == "false" and minutes_of(id) == 120
    } else {
      expect refusal(more) == "409 recalled" and minutes_of(id) == 90
    }
  })
}

// ## Requests that midnight overtakes

// Approves a crew for the 10th and runs `scene`, again and again, with midnight falling a little
// later in it each time. Returns each thing that the scene was seen to return.
fn across_midnight(scene: fn(TestClient, Int) -> Text) -> List<Text> {
  var seen = Set<Text>()
  with_club((ann, _) => {
    for lead in 0..60 {
      set_clock(at("09:00:00"))
      _ = post_river("green")
      id = approved(ann, overnight_pair())
      set_clock(june(11, "00:00:00"))
      move_clock(-2ms * lead)
      seen.add(scene(ann, id))
    }
  })

  seen.keys().sorted()
}

test "a river that worsens at midnight is posted, and a crew launches, is withdrawn or expires" {
  set_time_limit(5m)
  is_launching = each(false, true)
  seen = across_midnight((ann, id) => {
    (post, has_launched) = tasks.all(
      () => post_river("amber"),
      () => is_launching and act(ann, id, "launch").status() == 200,
    )

    (state, notices) = (state_of(id), ann.get("/notices"))
    is_withdrawn = state == "withdrawn"
    expect post.json_at("withdrawn_outing_ids") == if is_withdrawn { "[{id}]" } else { "[]" }
    expect notices.body.contains("\"outing_id\":{id},") == (is_withdrawn or has_launched)
    expect post.json_at("recalled_outing_ids") == if has_launched { "[{id}]" } else { "[]" }
    expect has_launched == (state == "launched")
    if has_launched { _ = act(ann, id, "return") }
    state
  })

  expect seen.filter(state => not is_launching or state != "launched") == ["expired", "withdrawn"]
}

test "a list that's read at midnight only has outings in the state that was asked for" {
  set_time_limit(5m)
  seen = across_midnight((ann, id) => {
    page = ann.get("/outings?state=approved")
    _ = act(ann, id, "cancel")
    if page.int_at("items.size") == 0 { "none" } else { page.text_at("items.0.state") }
  })

  expect seen == ["approved", "none"]
}

test "an approval that's still being sent at midnight doesn't go through" {
  with_club((ann, _) => {
    id = requested(ann, overnight_pair())
    set_clock(at("23:59:59"))
    late = captain().with_slow_body(2s).post("/outings/{id}/approve", `{"revision":1}`)
    expect refusal(late) == "409 wrong_state"
  })
}

// Requests that overlap, and requests that meet a fault.
import tasks
import server/scenarios { kill, start }
import ./club {
  act, approve, approved, captain, expert, novice, plan, post_river, requested, rob, state_of,
  with_club,
}

with scenarios

test "an approval doesn't slip past a river that worsens at the same moment" {
  set_time_limit(5m)
  with_club(ann => {
    id = requested(ann, plan([novice, rob]))
    (approval, post) =
      simulate(only: [], () => { tasks.all(() => approve(id), () => post_river("amber")) })

    expect post.status() == 200
    expect (approval.status(), state_of(id), ann.get("/notices").int_at("items.size")) is (
      200,
      "withdrawn",
      1,
    ) | (409, "requested", 0)
  })
}

test "an approval doesn't slip past a qualification that's taken away at the same moment" {
  set_time_limit(5m)
  with_club(ann => {
    id = requested(ann, plan([novice, rob]))
    (approval, change) = simulate(only: [], () => {
      tasks.all(() => approve(id), () => captain().patch("/members/1", `{"qualification_id":null}`))
    })

    expect change.status() == 200
    expect (approval.status(), state_of(id)) is (200, "withdrawn") | (409, "requested")
  })
}

test "a crew that's changed as it's approved ends up a draft" {
  set_time_limit(5m)
  with_club(ann => {
    id = requested(ann, plan([expert, rob]))
    (approval, change) = simulate(only: [], () => {
      tasks.all(() => approve(id), () => ann.patch("/outings/{id}", plan([novice, rob])))
    })

    expect approval.status() is 200 | 409
    expect change.status() == 200 and state_of(id) == "draft"
  })
}

test "a crew either launches or is withdrawn, and both callers are told the same" {
  set_time_limit(5m)
  with_club(ann => {
    id = approved(ann, plan([novice, rob]))
    (launch, post) = simulate(only: [], () => {
      tasks.all(() => act(ann, id, "launch"), () => post_river("amber"))
    })

    expect (launch.status(), post.int_at("withdrawn_outing_ids.size"), state_of(id)) is (
      200,
      0,
      "launched",
    ) | (409, 1, "withdrawn")
  })
}

test "whatever fails, the status, the withdrawal and the notice are saved together or not at all" {
  set_time_limit(5m)
  with_club(ann => {
    id = approved(ann, plan([novice, rob]))
    post = simulate(() => post_river("amber"))
    kill()
    start([])

    river = ann.get("/river").text_at("status")
    if post.end is :status(200) { expect river == "amber" }
    expect (river, state_of(id), ann.get("/notices").int_at("items.size")) is (
      "amber",
      "withdrawn",
      1,
    ) | ("green", "approved", 0)
  })
}

test "a retry doesn't add an outing twice, even if a reply is lost" {
  set_time_limit(5m)
  with_club(ann => {
    retrying = ann.with_header("idempotency-key", "k")
    _ = simulate(only: [:lost_reply], () => retrying.post("/outings", plan([novice, rob])))
    expect retrying.post("/outings", plan([novice, rob])).status() == 201
    expect ann.get("/outings").int_at("items.size") == 1
  })
}

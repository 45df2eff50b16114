// What a coach is told, in what order, and who else can see it.
import server/scenarios
import ./club {
  act, approved, captain, drafted, ids, nora, notice_count, notice_pages, novice_pair,
  out_and_waiting, plan, post_river, with_club,
}

with scenarios

test "a coach is told why, and nobody else sees or dismisses the notice" {
  with_club((ann, bo) => {
    id = approved(ann, novice_pair())
    _ = post_river("amber")
    _ = post_river("green")
    told = ann.get("/notices")
    expect told.int_at("items.0.outing_id") == id and told.text_at("items.0.state") == "withdrawn"
    expect told.text_at("items.0.river") == "amber"
    expect told.json_at("items.0.problems") == `[{"code":"steerer_unqualified"}]`

    expect notice_count(bo) == 0
    expect bo.delete("/notices/1").status() == 404
    expect ann.delete("/notices/1").status() == 204
    expect notice_count(ann) == 0
  })
}

test "a coach is told when the captain declines or cancels, and not of their own doing" {
  with_club((ann, _) => {
    _ = act(ann, approved(ann, novice_pair()), "cancel")
    id = approved(ann, novice_pair())
    _ = act(captain(), id, "decline")
    _ = act(captain(), id, "cancel")
    told = ann.get("/notices")
    expect told.int_at("items.size") == 2
    expect told.text_at("items.0.state") == "canceled"
      and told.text_at("items.1.state") == "declined"
  })
}

test "a cancel's notice gives the crew's problems, though the outing no longer does" {
  with_club((ann, _) => {
    canceled = act(captain(), drafted(ann, plan([none, nora])), "cancel")
    expect canceled.status() == 200 and not canceled.body.contains("problems")
    told = ann.get("/notices")
    expect told.text_at("items.0.state") == "canceled" and not told.body.contains("recalled")
    expect told.json_at("items.0.problems")
      == `[{"code":"empty_seat","seat":1},{"code":"wrong_side","seat":2},`
        + `{"code":"steerer_unqualified"}]`
  })
}

test "only a recall's notice says `recalled`" {
  with_club((ann, _) => {
    (a, h) = out_and_waiting(ann)
    _ = post_river("amber")
    told = ann.get("/notices")
    expect told.int_at("items.0.outing_id") == a and told.text_at("items.0.state") == "launched"
    expect told.json_at("items.0.recalled") == "true" and told.text_at("items.0.river") == "amber"
    expect told.int_at("items.1.outing_id") == h
      and not told.json_at("items.1").contains("recalled")
  })
}

test "a new recall comes before 200 old notices, and before the withdrawal that came with it" {
  set_time_limit(5m)
  with_club((ann, _) => {
    declined = drafted(ann, novice_pair())
    for _ in 0..200 {
      expect act(ann, declined, "ask").status() == 200
      expect act(captain(), declined, "decline").status() == 200
    }

    (a, h) = out_and_waiting(ann)
    expect post_river("amber").status() == 200

    first = ann.get("/notices")
    expect first.int_at("items.0.outing_id") == a and first.json_at("items.0.recalled") == "true"
    expect first.int_at("items.1.outing_id") == h and first.text_at("items.1.state") == "withdrawn"
    expect ids(first)[2..] == List.filled_by(98, back => 200 - back)
    expect notice_pages(ann).flat_map(page => ids(page)) == List.filled_by(202, back => 202 - back)
  })
}

// The order of a coach's notices.
import server/scenarios
import ./club {
  act, approved, at, captain, drafted, ids, launched, notice_pages, novice_pair, post_river,
  with_club,
}

with scenarios

test "a new recall comes before 200 old notices, and before the withdrawal that came with it" {
  set_time_limit(5m)
  with_club((ann, _) => {
    declined = drafted(ann, novice_pair())
    for _ in 0..200 {
      expect act(ann, declined, "ask").status() == 200
      expect act(captain(), declined, "decline").status() == 200
    }

    (a, h) = (launched(ann, novice_pair()), approved(ann, novice_pair(at("18:00:00"))))
    expect post_river("amber").status() == 200

    first = ann.get("/notices")
    expect first.int_at("items.0.outing_id") == a and first.json_at("items.0.recalled") == "true"
    expect first.int_at("items.1.outing_id") == h and first.text_at("items.1.state") == "withdrawn"
    expect ids(first)[2..] == List.filled_by(98, back => 200 - back)
    expect notice_pages(ann).flat_map(page => ids(page)) == List.filled_by(202, back => 202 - back)
  })
}

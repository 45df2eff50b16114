// What the captain is told of the crews that a change has stopped.
import server/scenarios
import ./club {
  approved, at, boat_body, captain, eve, heron, launched, novice_pair, plan, put_rules, sam, swift,
  with_club,
}

with scenarios

test "the reply to new rules names the crews that they stop, even a revoked coach's" {
  with_club((ann, _) => {
    expect launched(ann, novice_pair()) == 1 and approved(ann, novice_pair(at("18:00:00"))) == 2
    expect captain().delete("/coaches/1/token").status() == 204

    rules = `{"green":2,"amber":2,"red":2,"black":null`
    expect put_rules(rules + `}`).body
      == rules + `,"withdrawn_outing_ids":[2],"recalled_outing_ids":[1]}`
    expect put_rules(rules + `}`).body
      == rules + `,"withdrawn_outing_ids":[],"recalled_outing_ids":[]}`
    expect captain().get("/river/rules").body == rules + `}`
  })
}

test "the reply to a change of boat or member names the crews that it stops" {
  with_club((ann, bo) => {
    expect approved(bo, plan([eve, sam], heron)) == 1
    expect approved(ann, novice_pair(at("18:00:00"))) == 2

    for (least, withdrawn) in [("75.7", "[]"), ("75.8", "[2]")] {
      boat = `{"id":1,"name":"Swift","seats":["left","right"],"steering_seat":1,`
        + `"min_average_kg":`
        + least
        + `,"max_average_kg":80.0`
      expect captain().patch("/boats/{swift}", `{"min_average_kg":` + least + `}`).body
        == boat + `,"withdrawn_outing_ids":` + withdrawn + `}`
      expect captain().get("/boats/{swift}").body == boat + `}`
    }

    member = `{"id":4,"name":"Sam","side":"either","weight_kg":120.0,"qualification_id":null`
    expect captain().patch("/members/{sam}", `{"weight_kg":120}`).body
      == member + `,"withdrawn_outing_ids":[1],"recalled_outing_ids":[]}`
    expect captain().get("/members/{sam}").body == member + `}`
  })
}

test "adding or listing members and boats names no crews" {
  (path, body) =
    each(("/members", `{"name":"Cox","weight_kg":55}`), ("/boats", boat_body(["left"])))
  with_club((_, _) => {
    for reply in [captain().post(path, body), captain().get(path)] {
      expect reply.status() < 300 and not reply.body.contains("outing_ids")
    }
  })
}

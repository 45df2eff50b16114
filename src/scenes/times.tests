// The times that are recorded when changes overlap.
import tasks
import time
import server/scenarios { Reply }
import ./club { act, approved, captain, plan, post_river, set_clock, state_of }
import ./pairs { at, plan_a, with_pairs }

with scenarios

fn time_at(reply: Reply, path: Str) -> Moment {
  time.parse(reply.text_at(path)) else panic("it's a time")
}

// The plan of a novice in a single, which both are added for.
fn new_single() -> Text {
  member = `{"name":"Solo","side":"left","weight_kg":75,"qualification_id":1}`
  boat =
    `{"name":"Tern","seats":["left"],"steering_seat":1,"min_average_kg":70,"max_average_kg":80}`
  crew: List<Int?> = [captain().post("/members", member).int_at("id")]
  plan(crew, captain().post("/boats", boat).int_at("id"), at("07:00:00"))
}

test "no launch is dated after the river closed, and no notice before it" {
  set_time_limit(5m)
  with_pairs((ann, _) => {
    crews = List.filled_by(4, _ => approved(ann, new_single()))
    set_clock(at("07:00:00"))
    (launches, black) = simulate(only: [], () => {
      tasks.all(() => tasks.map(crews, id => act(ann, id, "launch")), () => post_river("black"))
    })

    posted_at = time_at(black, "posted_at")
    for place, id in crews {
      if launches[place].status() == 200 {
        expect ann.get("/outings/{id}").json_at("recalled") == "true"
        expect time_at(launches[place], "launched_at") <= posted_at
      } else {
        expect state_of(id) == "withdrawn"
      }
    }

    told = ann.get("/notices")
    expect told.int_at("items.size") == 4
    for place in 0..4 { expect time_at(told, "items.{place}.sent_at") >= posted_at }
  })
}

test "a return is dated after its recall, or else before the river worsened" {
  set_time_limit(5m)
  with_pairs((ann, _) => {
    a = approved(ann, plan_a())
    set_clock(at("07:00:00"))
    expect act(ann, a, "launch").status() == 200
    (back, amber) = simulate(only: [], () => {
      tasks.all(() => act(ann, a, "return"), () => post_river("amber"))
    })

    if amber.json_at("recalled_outing_ids") == "[{a}]" {
      expect time_at(back, "returned_at") >= time_at(ann.get("/notices"), "items.0.sent_at")
    } else {
      expect time_at(back, "returned_at") <= time_at(amber, "posted_at")
    }
  })
}

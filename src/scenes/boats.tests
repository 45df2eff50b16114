import server/scenarios
import ./club { add_coach, boat_body, captain, with_server }

with scenarios

test "the captain adds a boat and changes its weight range, but not its seats" {
  with_server(() => {
    ann = add_coach("Ann")
    expect ann.post("/boats", boat_body(["left", "right", "cox"], 3)).status() == 403
    expect captain().post("/boats", boat_body(["left", "right", "cox"], 3)).status() == 201

    expect ann.patch("/boats/1", `{"max_average_kg":90}`).status() == 403
    expect captain().patch("/boats/1", `{"max_average_kg":85.5}`).status() == 200
    expect captain().patch("/boats/1", `{"max_average_kg":69}`).status() == 400
    expect captain().patch("/boats/1", `{"seats":["right","left","cox"]}`).status() == 400
    expect ann.get("/boats/1").json_at("max_average_kg") == "85.5"
    expect ann.get("/boats").json_at("items.0.seats") == `["left","right","cox"]`
  })
}

test "a boat that couldn't be rowed or steered is refused" {
  with_server(() => {
    for body in [
      boat_body([], 1),
      boat_body(["cox"], 1),
      boat_body(["left", "right"], 0),
      boat_body(["left", "right"], 3),
      boat_body(["left", "right", "cox"], 1),
      boat_body(["left", "cox", "cox"], 3),
      boat_body(["left", "right"], 1, min_average_kg: 81),
    ] {
      expect captain().post("/boats", body).status() == 400
    }
  })
}

import server/scenarios { anonymous }
import ./club { add_coach, captain, with_server, with_token }

with scenarios

test "only the captain adds a coach" {
  with_server(() => {
    body = `{"name":"Bo"}`
    expect add_coach("Ann").post("/coaches", body).status() == 403
    expect anonymous().post("/coaches", body).status() == 401
    expect with_token("Eve", "a guess").post("/coaches", body).status() == 401
    expect captain().post("/coaches", `{"name":" "}`).status() == 400
    expect captain().post("/coaches", body).status() == 201
  })
}

import server/scenarios
import ./club { add_coach, add_qualifications, captain, refusal, with_server }

with scenarios

test "qualifications are listed by level, and no two share a name or a level" {
  with_server(() => {
    add_qualifications()
    expect refusal(captain().post("/qualifications", `{"name":"Novice","level":5}`)) == "409 taken"
    expect refusal(captain().post("/qualifications", `{"name":"New","level":10}`)) == "409 taken"
    expect captain().post("/qualifications", `{"name":"New","level":5}`).status() == 201
    expect add_coach("Ann").get("/qualifications").text_at("items.0.name") == "New"
  })
}

test "the captain adds and changes a member, and a coach can only look" {
  with_server(() => {
    add_qualifications()
    ann = add_coach("Ann")
    body = `{"name":"Kit","side":"left","weight_kg":71.5,"qualification_id":2}`
    expect ann.post("/members", body).status() == 403
    expect captain().post("/members", body).status() == 201

    expect ann.patch("/members/1", `{"qualification_id":3}`).status() == 403
    expect captain().patch("/members/1", `{"weight_kg":70,"qualification_id":null}`).status() == 200
    changed = `{"id":1,"name":"Kit","side":"left","weight_kg":70.0,"qualification_id":null}`
    expect ann.get("/members/1").body == changed
    expect ann.get("/members").json_at("items.0") == changed
    expect ann.get("/members/2").status() == 404
  })
}

test "a member's details are checked" {
  with_server(() => {
    expect captain().post("/members", `{"name":"Cox","weight_kg":999.9}`).status() == 201
    for body in [
      `{"name":"Kit","weight_kg":0}`,
      `{"name":"Kit","weight_kg":1000}`,
      `{"name":"Kit","weight_kg":70.25}`,
      `{"name":"Kit","weight_kg":70,"side":"port"}`,
      `{"name":"Kit","weight_kg":70,"qualification_id":1}`,
      `{"name":"Ki\u0000t","weight_kg":70}`,
    ] {
      expect captain().post("/members", body).status() == 400
      expect captain().patch("/members/1", body).status() == 400
    }
  })
}

import server/scenarios
import ./club { add_coach, add_qualifications, post_river, put_rules, refusal, with_server }

with scenarios

test "the river is closed until the captain says otherwise" {
  with_server(() => {
    ann = add_coach("Ann")
    expect ann.get("/river").text_at("status") == "black"
    expect ann.get("/river/rules").body == `{"green":null,"amber":null,"red":null,"black":null}`

    expect ann.put("/river", `{"status":"green"}`).status() == 403
    expect post_river("purple").status() == 400
    expect post_river("amber").is_time_near("posted_at", 0s)
    expect ann.get("/river").text_at("status") == "amber"
  })
}

test "the club's rules name every status, and never ask less of a worse one" {
  with_server(() => {
    add_qualifications()
    ann = add_coach("Ann")
    rules = `{"green":1,"amber":1,"red":3,"black":null}`
    expect ann.put("/river/rules", rules).status() == 403
    expect put_rules(rules).status() == 200

    for (body, code) in [
      (`{"green":2,"amber":1,"red":3,"black":null}`, "rules_out_of_order"),
      (`{"green":2,"amber":null,"red":3,"black":null}`, "rules_out_of_order"),
      (`{"green":2,"amber":2,"red":9,"black":null}`, "unknown_qualification"),
    ] {
      expect refusal(put_rules(body)) == "400 {code}"
    }

    expect put_rules(`{"green":1,"amber":2,"red":3}`).text_at("field") == "black"
    expect ann.get("/river/rules").body == rules
  })
}

import server/scenarios { kill, start }
import ./club {
  add_coach, captain, coxed_pair, heavy, ids, lea, novice, plan, refusal, rob, with_club,
}

with scenarios

test "a coach seats a crew, and sees what would stop its approval" {
  with_club(ann => {
    expect captain().post("/outings", plan([novice, rob])).status() == 403
    added = ann.post("/outings", plan([novice, rob]))
    expect added.status() == 201 and added.text_at("state") == "draft"
    expect added.json_at("problems") == "[]"
    expect added.json_at("seats.0")
      == `{"number":1,"kind":"left","steers":true,"member":{"id":1,"name":"Nora"}}`
    expect captain().get("/outings/1").body == added.body
    expect captain().get("/outings/2").status() == 404

    expect ann.post("/outings", plan([lea, heavy])).json_at("problems")
      == `[{"code":"too_heavy"},{"code":"steerer_unqualified"}]`
    expect ann.post("/outings", plan([rob, none, novice], coxed_pair)).json_at("problems")
      == `[{"code":"wrong_side","seat":1},{"code":"empty_seat","seat":2}]`
  })
}

test "a crew that couldn't sit in its boat is refused" {
  with_club(ann => {
    expect refusal(ann.post("/outings", plan([novice, novice]))) == "400 seated_twice"
    expect refusal(ann.post("/outings", plan([novice, rob, lea]))) == "400 wrong_crew_size"
    expect refusal(ann.post("/outings", plan([novice, 99]))) == "400 unknown_member"
    expect refusal(ann.post("/outings", plan([novice, rob], 99))) == "400 unknown_boat"
    expect ann.get("/outings").int_at("items.size") == 0
  })
}

test "outings are listed in order of their start, and by the club's own days" {
  with_club(ann => {
    _ = ann.post("/outings", plan([none, none], starts_at: "2027-03-02T05:00:00Z"))
    _ = add_coach("Bo").post("/outings", plan([none, none], starts_at: "2027-03-02T04:59:59Z"))
    first = ann.get("/outings?limit=1")
    expect ids(first) == [2] and ids(ann.get("/outings?after={first.text_at("next")}")) == [1]
    expect ids(ann.get("/outings?coach_id=1&state=draft")) == [1]
    expect ids(ann.get("/outings?state=approved")) == []
    expect ids(ann.get("/outings?day=2027-03-02")) == [2, 1]

    kill()
    start(["CLUB_TIME_ZONE=America/New_York"])
    expect ids(ann.get("/outings?day=2027-03-01")) == [2]
    expect ids(ann.get("/outings?day=2027-03-02")) == [1]
  })
}

test "the ends of the calendar don't break the list" {
  with_club(ann => {
    for starts_at in ["0000-01-01T00:00:00Z", "9999-12-31T23:59:59.999999Z"] {
      expect ann.post("/outings", plan([none, none], starts_at: starts_at)).status() == 201
    }

    expect ids(ann.get("/outings")) == [1, 2]
    expect ids(ann.get("/outings?day=0000-01-01")) == [1]
    expect ann.get("/outings?day=9999-12-31").status() == 400
  })
}

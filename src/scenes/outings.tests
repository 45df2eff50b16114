import server/scenarios { kill, start }
import ./club {
  add_boat, add_coach, boat_body, captain, hugo, ids, kite, lea, nora, novice_pair, plan, refusal,
  rob, with_club, with_server,
}

with scenarios

test "a coach seats a crew, and sees what would stop its approval" {
  with_club((ann, _) => {
    expect captain().post("/outings", novice_pair()).status() == 403
    added = ann.post("/outings", novice_pair())
    expect added.status() == 201 and added.text_at("state") == "draft"
    expect added.json_at("problems") == "[]"
    expect added.json_at("seats.0")
      == `{"number":1,"kind":"left","steers":true,"member":{"id":1,"name":"Nora"}}`
    expect captain().get("/outings/1").body == added.body
    expect captain().get("/outings/2").status() == 404

    expect ann.post("/outings", plan([lea, hugo])).json_at("problems")
      == `[{"code":"too_heavy"},{"code":"steerer_unqualified"}]`
    expect ann.post("/outings", plan([hugo, none, nora], kite)).json_at("problems")
      == `[{"code":"wrong_side","seat":1},{"code":"empty_seat","seat":2}]`
  })
}

test "a crew that couldn't sit in its boat is refused" {
  with_club((ann, _) => {
    expect refusal(ann.post("/outings", plan([nora, nora]))) == "400 seated_twice"
    expect refusal(ann.post("/outings", plan([nora, rob, lea]))) == "400 wrong_crew_size"
    expect refusal(ann.post("/outings", plan([nora, 99]))) == "400 unknown_member"
    expect refusal(ann.post("/outings", plan([nora, rob], 99))) == "400 unknown_boat"
    expect ann.get("/outings").int_at("items.size") == 0
  })
}

test "outings are listed in order of their start, and by the club's own days" {
  with_club((ann, bo) => {
    _ = ann.post("/outings", plan([none, none], starts_at: "2027-03-02T05:00:00Z"))
    _ = bo.post("/outings", plan([none, none], starts_at: "2027-03-02T04:59:59Z"))
    first = ann.get("/outings?limit=1")
    expect ids(first) == [2] and ids(ann.get("/outings?after={first.text_at("next")}")) == [1]
    expect ids(ann.get("/outings?coach_id=1&state=draft")) == [1]
    expect ids(ann.get("/outings?state=approved")) == []
    expect ids(ann.get("/outings?day=2027-03-02")) == [2, 1]

    kill()
    start(["CLUB_TIME_ZONE=America/New_York"])
    expect ids(ann.get("/outings?day=2027-03-01")) == [2]
    expect ids(ann.get("/outings?day=2027-03-02")) == [1]
  })
}

test "the ends of the calendar don't break the list" {
  with_server(() => {
    (ann, boat) = (add_coach("Ann"), add_boat(boat_body(["left", "right"])))
    for starts_at in ["0000-01-01T00:00:00Z", "9999-12-31T23:59:59.999999Z"] {
      expect ann.post("/outings", plan([none, none], boat, starts_at)).status() == 201
    }

    expect ids(ann.get("/outings")) == [1, 2]
    expect ids(ann.get("/outings?day=0000-01-01")) == [1]
    expect ann.get("/outings?day=9999-12-31").status() == 400
  })
}

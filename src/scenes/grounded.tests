import server/scenarios { kill, start }
import ./club {
  act, approved, at_hour, captain, coxed_pair, drafted, expert, grounded, heavy, intermediate,
  launched, lea, novice, plan, requested, rob, state_of, with_club,
}

with scenarios

test "the captain learns which crews a status would ground, and who steers them" {
  with_club(ann => {
    novices = approved(ann, plan([expert, rob, novice], coxed_pair, at_hour(12)))
    intermediates = requested(ann, plan([intermediate, rob], starts_at: at_hour(12)))
    too_heavy = drafted(ann, plan([expert, heavy], starts_at: at_hour(12)))
    no_cox = drafted(ann, plan([lea, rob, none], coxed_pair, at_hour(12)))
    _ = launched(ann, plan([novice, rob]))
    _ = act(ann, approved(ann, plan([novice, rob], starts_at: at_hour(14))), "cancel")

    expect grounded("green") == [no_cox]
    expect grounded("amber") == [novices, no_cox]
    expect grounded("red") == [novices, intermediates, no_cox]
    expect grounded("black") == [novices, intermediates, too_heavy, no_cox]

    answer = captain().get("/river/grounded?status=amber")
    expect answer.json_at("crews.0.steerer") == `{"id":1,"name":"Nora"}`
    expect answer.json_at("crews.1.steerer") == "null"
    expect state_of(novices) == "approved" and captain().get("/river").text_at("status") == "green"
    expect ann.get("/river/grounded?status=amber").status() == 403
    expect captain().get("/river/grounded").status() == 400
  })
}

test "today runs from midnight to midnight at the club" {
  with_club(ann => {
    for starts_at in [
      "2027-02-28T23:59:59Z",
      "2027-03-01T00:00:00Z",
      "2027-03-01T23:59:59Z",
      "2027-03-02T00:00:00Z",
    ] {
      _ = drafted(ann, plan([novice, rob], starts_at: starts_at, minutes: 720))
    }

    expect grounded("red") == [2, 3]
    kill()
    start(["CLUB_TIME_ZONE=Pacific/Honolulu"])  // It's still 28 February there.
    expect grounded("red") == [1, 2]
  })
}

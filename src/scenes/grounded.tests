import server/scenarios { kill, start }
import ./club {
  act, approved, at, captain, drafted, eve, grounded, hugo, june, kite, launched, lea, mia, nora,
  novice_pair, plan, requested, require_master_at_red, rob, state_of, swift, with_club,
}

with scenarios

test "the captain learns which crews a status would ground, and who steers them" {
  with_club((ann, _) => {
    require_master_at_red()
    novices = approved(ann, plan([mia, rob, nora], kite, at("12:00:00")))
    experts = requested(ann, plan([eve, rob], swift, at("12:00:00")))
    too_heavy = drafted(ann, plan([mia, hugo], swift, at("12:00:00")))
    no_cox = drafted(ann, plan([lea, rob, none], kite, at("12:00:00")))
    _ = launched(ann, novice_pair())
    _ = act(ann, approved(ann, novice_pair(at("14:00:00"))), "cancel")

    expect grounded("green") == [no_cox]
    expect grounded("amber") == [novices, no_cox]
    expect grounded("red") == [novices, experts, no_cox]
    expect grounded("black") == [novices, experts, too_heavy, no_cox]

    answer = captain().get("/river/grounded?status=amber")
    expect answer.json_at("crews.0.steerer") == `{"id":1,"name":"Nora"}`
    expect answer.json_at("crews.1.steerer") == "null"
    expect state_of(novices) == "approved" and captain().get("/river").text_at("status") == "green"
    expect ann.get("/river/grounded?status=amber").status() == 403
    expect captain().get("/river/grounded").status() == 400
  })
}

test "today runs from midnight to midnight at the club" {
  with_club((ann, _) => {
    for starts_at in [
      june(9, "23:59:59"),
      june(10, "00:00:00"),
      june(10, "23:59:59"),
      june(11, "00:00:00"),
    ] {
      _ = drafted(ann, novice_pair(starts_at, 720))
    }

    expect grounded("red") == [2, 3]
    kill()
    start(["CLUB_TIME_ZONE=Pacific/Honolulu"])  // It's still 9 June there.
    expect grounded("red") == [1, 2]
  })
}

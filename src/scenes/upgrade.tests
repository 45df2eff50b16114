// The rules that were added after the first release have to suit the rows that it left.
import sql
import server/db { Schema }
import server/scenarios
import server/test_db
import ../database
import ../main
import ./club { act, approve, captain, captain_token, plan, post_river, with_token }

with scenarios

const first_release_steps = 17

// Two approved crews, the first of which still has a notice from an earlier withdrawal.
const old_rows: List<Sql> = [
  """
    insert into coach (name) values ('Ann');
    insert into qualification (name, level) values ('Novice', 1);
    update river_rule set qualification_id = 1 where status = 'green';
    update river set status = 'green';
    insert into member (name, side, weight_kg, qualification_id)
      values ('Nora', 'either', 75, 1), ('Ivy', 'either', 75, 1);
    insert into boat (name, seats, steering_seat, min_average_kg, max_average_kg)
      values ('Swift', array['left', 'right'], 1, 70, 80);
    insert into outing (coach_id, boat_id, starts_at) values (1, 1, now()), (1, 1, now());
    insert into seat values (1, 1, 1), (1, 2, 2), (2, 1, 1), (2, 2, 2);
    insert into notice (coach_id, outing_id, state, river, problems)
      values (1, 1, 'withdrawn', 'black', '[]')
    """,
  "update outing set state = 'requested'",
  "update outing set state = 'approved'",
]

test "the first release's outings can still be changed, launched and withdrawn" {
  test_db.run(
    main.main,
    database.Migrations.steps[..first_release_steps],
    settings: ["CAPTAIN_TOKEN={captain_token}"],
    inserts: old_rows,
    () => {
      ann = with_token("Ann", captain().post("/coaches/1/token", "").text_at("token"))
      expect ann.patch("/outings/2", plan([2, 1])).int_at("revision") == 2
      _ = act(ann, 2, "ask")
      expect approve(2, revision: 2).status() == 200
      expect act(ann, 2, "launch").status() == 200
      expect post_river("amber").json_at("withdrawn_outing_ids") == "[1]"
      expect ann.get("/notices").int_at("items.size") == 2
    },
  )
}

// The times that are recorded when changes overlap.
import random
import tasks
import time
import server/scenarios { Reply, TestClient, wait }
import server/test_db
import ./club {
  act, add_boat, add_member, approved, boat_body, captain, commit, hugo, kite, launched, novice,
  novice_pair, plan, post_river, put_rules, state_of, with_club,
}

with scenarios

fn time_at(reply: Reply, path: Str) -> Moment {
  time.parse(reply.text_at(path)) else panic("it's a time")
}

// The plan of a novice in a single, which both are added for.
fn new_single() -> Text {
  crew: List<Int?> = [add_member("Solo", "left", 75, novice)]
  plan(crew, add_boat(boat_body(["left"])))
}

test "no launch is dated after the river closed, and no notice before it" {
  set_time_limit(5m)
  with_club((ann, _) => {
    crews = List.filled_by(4, _ => approved(ann, new_single()))
    (launches, black) = simulate(only: [], () => {
      tasks.all(() => tasks.map(crews, id => act(ann, id, "launch")), () => post_river("black"))
    })

    posted_at = time_at(black, "posted_at")
    for place, id in crews {
      if launches[place].status() == 200 {
        expect ann.get("/outings/{id}").json_at("recalled") == "true"
        expect time_at(launches[place], "launched_at") <= posted_at
      } else {
        expect state_of(id) == "withdrawn"
      }
    }

    told = ann.get("/notices")
    expect told.int_at("items.size") == 4
    for place in 0..4 { expect time_at(told, "items.{place}.sent_at") >= posted_at }
  })
}

test "a return is dated after its recall, or else before the river worsened" {
  set_time_limit(5m)
  with_club((ann, _) => {
    a = launched(ann, novice_pair())
    (back, amber) = simulate(only: [], () => {
      tasks.all(() => act(ann, a, "return"), () => post_river("amber"))
    })

    if amber.json_at("recalled_outing_ids") == "[{a}]" {
      expect time_at(back, "returned_at") >= time_at(ann.get("/notices"), "items.0.sent_at")
    } else {
      expect time_at(back, "returned_at") <= time_at(amber, "posted_at")
    }
  })
}

// ## Any changes that overlap

// Has the database list each time that's written to any table, as it's written, and so in the order
// in which changes had their turns. A start is a plan, and not a record of something that happened.
fn list_recorded_times() {
  commit([
    """
      do $do$
      declare found record;
      begin
        create table recorded (id bigserial, at timestamptz);
        create function list_time() returns trigger language plpgsql as $$
        begin
          if to_jsonb(new) ->> tg_argv[0] is distinct from to_jsonb(old) ->> tg_argv[0] then
            insert into recorded (at) values ((to_jsonb(new) ->> tg_argv[0])::timestamptz);
          end if;
          return null;
        end $$;
        for found in
          select table_name, column_name from information_schema.columns
          where table_schema = 'public' and data_type like 'timestamp%' and table_name !~ '^st_'
            and table_name <> 'recorded' and column_name <> 'starts_at'
        loop
          execute format(
            'create trigger %I after insert or update on %I for each row execute function list_time(%L)',
            found.column_name, found.table_name, found.column_name);
        end loop;
      end $do$
      """,
  ])
}

// Outing `n` is in boat `kite + n`, and is steered by member `hugo + n`. Outings 1 to 4 are out,
// and 5 to 8 are waiting.
fn send_change(kind: Int, out: Int, coach: TestClient) -> Reply {
  waiting = out + 4
  match kind {
    0..=2 => act(coach, waiting, "launch")
    3..=5 => act(coach, out, "return")
    6 => act(captain(), waiting, "decline")
    7 => act(captain(), waiting, "cancel")
    8 => captain().patch("/members/{hugo + out}", `{"qualification_id":null}`)
    9 => captain().patch("/boats/{kite + waiting}", `{"min_average_kg":80}`)
    10 => put_rules(`{"green":2,"amber":2,"red":2,"black":null}`)
    11 => post_river("black")
    else => post_river("green")
  }
}

test "recorded times are in the order in which changes had their turns" {
  set_time_limit(5m)
  var rng = random.new(each(0..8))
  changes = List.filled_by(14, _ => (1ms * rng.below(200), rng.below(14), 1 + rng.below(4)))
  with_club((ann, _) => {
    for crew in 1..=8 { expect approved(ann, new_single()) == crew }
    list_recorded_times()
    for crew in 1..=4 { expect act(ann, crew, "launch").status() == 200 }

    statuses = tasks.map(changes, ((delay, kind, out)) => {
      wait(delay)
      send_change(kind, out, ann).status()
    })

    expect statuses.all(status => status is 200 | 409)
    in_turn = test_db.rows("select at from recorded order by id")
    expect in_turn.size > 6 and in_turn == test_db.rows("select at from recorded order by at")
  })
}

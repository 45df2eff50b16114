// The captain adds coaches, and hands out their tokens.
import json { Json }
import server/auth
import server/db { Tx }
import server/http
import server/row
import server/verbs { Verbs }
import ./access { Captain }
import ./inputs { Name }

pub fn add_routes(edit router: http.Router<Text>) { router.change("POST /coaches", add_coach) }

data NewCoach is Json { name: Name }

fn add_coach(captain: Captain, edit tx: Tx, new: NewCoach) -> http.Response {
  token = auth.new_token()
  id = row.required(tx.execute_one<Int>("""
    insert into {access.coaches(captain)} (name, token_hash) values ({new.name}, {token.hash})
    returning id
    """))

  http.json(201, json.object().put("id", id).finish()).with_token("token", token)
}

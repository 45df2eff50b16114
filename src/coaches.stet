// The captain adds coaches, and hands out their tokens.
import json { Json }
import sql { Row }
import server/auth
import server/db { Page, Tx }
import server/http
import server/row
import server/verbs { Verbs }
import ./access { Captain, Identity }
import ./inputs { Name, Paging }

pub fn add_routes(edit router: http.Router<Identity>) {
  router.change("POST /coaches", add_coach)
  router.read("GET /coaches", list_coaches)
  router.change("POST /coaches/:id/token", replace_token)
  router.change("DELETE /coaches/:id/token", revoke_token)
}

data NewCoach is Json { name: Name }

fn add_coach(captain: Captain, edit tx: Tx, new: NewCoach) -> http.Response {
  token = auth.new_token()
  id = row.required(tx.execute_one<Int>("""
    insert into {access.coaches(captain)} (name, token_hash) values ({new.name}, {token.hash})
    returning id
    """))

  http.json(201, json.object().put("id", id).finish()).with_token("token", token)
}

data Listed is Json, Row { id: Int, name: Text, has_token: Bool }

fn list_coaches(captain: Captain, paging: Paging) -> Page<Listed> {
  rows: sql.Rows<Listed> =
    "select id, name, token_hash is not null as has_token from {access.coaches(captain)}"
  db.page<Listed>(rows, "id", paging.page())
}

// The coach's last token stops working.
fn replace_token(captain: Captain, edit tx: Tx, id: Int) -> http.Response {
  token = auth.new_token()
  tx.must_change("update {access.coaches(captain)} set token_hash = {token.hash} where id = {id}")
  http.json_with_token(201, "token", token)
}

fn revoke_token(captain: Captain, edit tx: Tx, id: Int) {
  tx.must_change("update {access.coaches(captain)} set token_hash = null where id = {id}")
}

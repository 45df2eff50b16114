// The club's steering qualifications. One never changes once it's added.
import error
import json { Json }
import sql { Row }
import server/db { Page, Tx }
import server/http { Created }
import server/row_ids { Id }
import server/verbs { Verbs }
import ./access { Captain, Identity, Official, Qualifications }
import ./fitness { Level }
import ./inputs { Name, Paging }

pub fn add_routes(edit router: http.Router<Identity>) {
  router.read("GET /qualifications", list_qualifications)
  router.change("POST /qualifications", add_qualification)
}

data NewQualification is Json { name: Name, level: Level }
data Qualification is Json, Row { id: Id<Qualifications>, name: Text, level: Level }

fn list_qualifications(_: Official, paging: Paging) -> Page<Qualification> {
  db.page<Qualification>(access.qualifications(), "level", paging.page())
}

fn add_qualification(
  captain: Captain,
  edit tx: Tx,
  new: NewQualification,
) -> Created<Qualification> {
  added = tx.execute_one<Qualification>("""
    insert into {access.qualifications_to_edit(captain)} (name, level)
    values ({new.name}, {new.level}) on conflict do nothing returning *
    """)

  Created(added else fail error.conflict("that name or level is taken", code: "taken"))
}

// Fails with 400 if a request has named a qualification that doesn't exist.
pub fn level_of(edit tx: Tx, id: Id<Qualifications>) -> Level {
  found = tx.find<Qualification>(access.qualifications(), id)
    else fail error.bad_request("there's no such qualification", code: "unknown_qualification")
  found.level
}

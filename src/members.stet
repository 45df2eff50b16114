// The people who row and steer. They don't sign in.
import error
import format { Flat }
import json { Json }
import sql { Row }
import server/db { Page, Tx }
import server/http { Created }
import server/row
import server/row_ids { Id }
import server/verbs { Verbs }
import ./access { Captain, Identity, Members, Official, Qualifications }
import ./fitness { Side, Weight }
import ./inputs { Name, Paging }
import ./qualifications
import ./stops { Outcome, Reach }

pub fn add_routes(edit router: http.Router<Identity>) {
  router.read("GET /members", list_members)
  router.read("GET /members/:id", show_member)
  router.change("POST /members", add_member)
  router.change("PATCH /members/:id", change_member)
}

data Details {
  name: Name,
  side: Side?,
  weight_kg: Weight,
  qualification_id: Id<Qualifications>?,  // the highest that they hold
}

Details is Json { writes_null = true }
Details is Row

data Member is Json, Row { id: Id<Members>, details: Flat<Details> }

fn list_members(_: Official, paging: Paging) -> Page<Member> {
  db.page<Member>(access.members(), "id", paging.page())
}

fn show_member(_: Official, id: Id<Members>) -> Member {
  error.found(db.find<Member>(access.members(), id))
}

fn add_member(captain: Captain, edit tx: Tx, new: Details) -> Created<Member> {
  check_qualification(edit tx, new)
  Created(row.required(tx.execute_one<Member>("""
    insert into {access.members_to_edit(captain)} (name, side, weight_kg, qualification_id)
    values ({new.name}, {new.side}, {new.weight_kg}, {new.qualification_id}) returning *
    """)))
}

fn change_member(
  captain: Captain,
  edit tx: Tx,
  id: Id<Members>,
  patch: http.Patch<Details>,
) -> Outcome<Member> {
  // A change of qualification may recall a crew. Sides and weights recall nobody.
  claim before stops.apply<Member>(_, reach, _) {
    any http.Patch<Details>.applied_to(_, was) returned wanted {
      (reach is :waiting_and_launched) == (wanted.qualification_id != was.qualification_id)
    }
  }

  before = error.found(tx.find<Member>(access.members(), id))
  details = patch.applied_to(before.details.value)
  check_qualification(edit tx, details)
  is_regraded = details.qualification_id != before.details.value.qualification_id
  reach: Reach = if is_regraded { :waiting_and_launched } else { :waiting }
  stops.apply(edit tx, reach, (edit open, _) => {
    after = Member { id, details: Flat(details) }
    open.save(access.members_to_edit(captain), before, after)
    after
  })
}

fn check_qualification(edit tx: Tx, details: Details) {
  if details.qualification_id is some(id) { _ = qualifications.level_of(edit tx, id) }
}

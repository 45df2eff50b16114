// The river's status, and the qualification that each status requires.
import error
import json { Json }
import sql { Row }
import server/db { Tx }
import server/http
import server/row
import server/row_ids { Id }
import server/verbs { Verbs }
import ./access { Captain, Identity, Official, Qualifications }
import ./fitness { Level, Requirement }
import ./qualifications
import ./stops { Outcome }

pub fn add_routes(edit router: http.Router<Identity>) {
  router.query("GET /river", show_river)
  router.change("PUT /river", post_status)
  router.query("GET /river/rules", show_rules)
  router.change("PUT /river/rules", set_rules)
}

// From the best to the worst.
pub type Status = green | amber | red | black
pub Status is Json
pub Status is Row

pub data River is Json, Row { status: Status, posted_at: Moment }

pub fn current(edit tx: Tx) -> River {
  row.required(tx.one<River>("select status, posted_at from {access.river()}"))
}

data Rule is Row { level: Level? }

pub fn requirement_at(edit tx: Tx, status: Status) -> Requirement {
  rule = row.required(tx.one<Rule>("""
    select qualification.level from {access.river_rules()}
    left join {access.qualifications()} on qualification.id = river_rule.qualification_id
    where river_rule.status = {status}
    """))

  if rule.level is some(level) { :at_least(level) } else { :closed }
}

pub fn requirement_now(edit tx: Tx) -> Requirement {
  claim if succeeds {
    any current(_) returned river { requirement_at(_, river.status) returned result }
  }

  status = current(edit tx).status
  requirement_at(edit tx, status)
}

fn show_river(_: Official, edit tx: Tx) -> River { current(edit tx) }

data NewStatus is Json { status: Status }

fn post_status(captain: Captain, edit tx: Tx, new: NewStatus) -> Outcome<River> {
  stops.apply(edit tx, :waiting_and_launched, (edit open, now) => {
    river = access.river_to_edit(captain)
    open.execute("update {river} set status = {new.status}, posted_at = {now.moment}")
    River { status: new.status, posted_at: now.moment }
  })
}

// Null closes the river at that status. It has to be sent, so that a slip doesn't close it.
data Rules is Json {
  green: Id<Qualifications>??,
  amber: Id<Qualifications>??,
  red: Id<Qualifications>??,
  black: Id<Qualifications>??,
}

fn Rules.at(self, status: Status) -> Id<Qualifications>? {
  given = match status {
    :green => @green
    :amber => @amber
    :red => @red
    :black => @black
  }

  error.check_field(status.name, given, "is needed")
}

fn show_rules(_: Official, edit tx: Tx) -> Rules {
  Rules {
    green: some(qualification_at(edit tx, :green)),
    amber: some(qualification_at(edit tx, :amber)),
    red: some(qualification_at(edit tx, :red)),
    black: some(qualification_at(edit tx, :black)),
  }
}

data Required is Row { qualification_id: Id<Qualifications>? }

fn qualification_at(edit tx: Tx, status: Status) -> Id<Qualifications>? {
  row.required(
    tx.one<Required>("select qualification_id from {access.river_rules()} where status = {status}")
  ).qualification_id
}

fn set_rules(captain: Captain, edit tx: Tx, new: Rules) -> Outcome<Rules> {
  stops.apply(edit tx, :waiting_and_launched, (edit open, _) => save_rules(captain, edit open, new))
}

fn save_rules(captain: Captain, edit tx: Tx, new: Rules) -> Rules {
  var previous: Requirement? = none
  for status in Status.all {
    id = new.at(status)
    required: Requirement = if id is some(given) {
      :at_least(qualifications.level_of(edit tx, given))
    } else {
      :closed
    }

    if previous is some(better) and not better.is_no_harder_than(required) {
      fail error.bad_request("a worse status can't require less", code: "rules_out_of_order")
    }

    previous = required
    rules = access.river_rules_to_edit(captain)
    tx.execute("update {rules} set qualification_id = {id} where status = {status}")
  }

  new
}

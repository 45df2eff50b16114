// The club's rules for the river: which qualification each status requires.
import error
import json { Json }
import sql { Row }
import server/db { Tx }
import server/http
import server/row
import server/row_ids { Id }
import server/verbs { Verbs }
import ./access { Captain, Identity, Official, Qualifications }
import ./fitness { Level, Requirement }
import ./qualifications
import ./river { Status }
import ./stops { Outcome }

pub fn add_routes(edit router: http.Router<Identity>) {
  router.query("GET /river/rules", show_rules)
  router.change("PUT /river/rules", set_rules)
}

// Both are none if the river is closed at that status.
data Rule is Row { qualification_id: Id<Qualifications>?, level: Level? }

fn rule_at(edit tx: Tx, status: Status) -> Rule {
  row.required(tx.one<Rule>("""
    select river_rule.qualification_id, qualification.level from {access.river_rules()}
    left join {access.qualifications()} on qualification.id = river_rule.qualification_id
    where river_rule.status = {status}
    """))
}

fn requirement_of(level: Level?) -> Requirement {
  if level is some(least) { :at_least(least) } else { :closed }
}

pub fn requirement_at(edit tx: Tx, status: Status) -> Requirement {
  requirement_of(rule_at(edit tx, status).level)
}

data Rules {
  green: Id<Qualifications>?,
  amber: Id<Qualifications>?,
  red: Id<Qualifications>?,
  black: Id<Qualifications>?,
}

Rules is Json { writes_null = true }

fn Rules.of(at: fn(Status) -> Id<Qualifications>? fails error.Error) -> Rules {
  Rules { green: at(:green), amber: at(:amber), red: at(:red), black: at(:black) }
}

fn show_rules(_: Official, edit tx: Tx) -> Rules {
  Rules.of(status => rule_at(edit tx, status).qualification_id)
}

// Null closes the river at that status. It has to be sent, so that a slip doesn't close it.
data NewRules is Json {
  green: Id<Qualifications>??,
  amber: Id<Qualifications>??,
  red: Id<Qualifications>??,
  black: Id<Qualifications>??,
}

fn NewRules.at(self, status: Status) -> Id<Qualifications>? {
  given = match status {
    :green => @green
    :amber => @amber
    :red => @red
    :black => @black
  }

  error.check_field(status.name, given, "is needed")
}

fn set_rules(captain: Captain, edit tx: Tx, new: NewRules) -> Outcome<Rules> {
  stops.apply(edit tx, :waiting_and_launched, (edit open, _) => save_rules(captain, edit open, new))
}

// Each status is checked in full before the next, which decides the refusal if several are wrong.
fn save_rules(captain: Captain, edit tx: Tx, new: NewRules) -> Rules {
  var previous: Requirement? = none
  for status in Status.all {
    id = new.at(status)
    required = requirement_of(id.map(given => qualifications.level_of(edit tx, given)))
    if previous is some(better) and not better.is_no_harder_than(required) {
      fail error.bad_request("a worse status can't require less", code: "rules_out_of_order")
    }

    previous = required
    rules = access.river_rules_to_edit(captain)
    tx.execute("update {rules} set qualification_id = {id} where status = {status}")
  }

  Rules.of(status => new.at(status))
}

// A rowing club's approval board: coaches seat crews, and the captain approves their launches.
// NOTES.md lists what must always hold, and README.md says what's proved and what's only tested.
import cores
import keys
import settings
import system
import server/config
import server/db { Db, Tx }
import server/http
import ./access { Identity, Role }
import ./board
import ./boats
import ./calendar
import ./coaches
import ./database
import ./grounded
import ./lifecycle { Facts }
import ./members
import ./notices
import ./outings
import ./qualifications
import ./river
import ./river_rules
import ./stops

// The claims below are about every route, including any that's added later.

// ## Changes take turns

// Each has the club's lock before it decides or writes anything. So a long one, such as a worsening
// river, is never overtaken and made to start again.
claim before lifecycle.act(_, _, _, _) inside db.change { Tx.lock returned _ }
claim before lifecycle.extend(_, _, _, _) inside db.change { Tx.lock returned _ }
claim before lifecycle.recheck(_) inside db.change { Tx.lock returned _ }
claim before lifecycle.recall(_, _) inside db.change { Tx.lock returned _ }
claim before Tx.execute(_, _) inside db.change { Tx.lock returned _ }
claim before Tx.execute_one(_, _) inside db.change { Tx.lock returned _ }
claim before Tx.must_change(_, _) inside db.change { Tx.lock returned _ }
claim before Tx.save(_, _, _, _) inside db.change { Tx.lock returned _ }

// Nor does it read the clock before then, so its times follow those of the changes before it.
claim before calendar.now() inside db.change, db.snapshot { Tx.lock returned _ }

// ## Who decides

// Nobody acts as the captain, or as a coach, unless they signed in as that person.
claim before lifecycle.act(_, actor, _, _) inside db.change {
  access.actor(_) returned actor
    or access.as_captain(_) returned actor
    or access.Coach.actor(_) returned actor
}

claim before lifecycle.extend(_, actor, _, _) inside db.change {
  access.as_captain(_) returned actor
}

// ## What a decision goes by

// It's made on an outing, a river and a clock that were read in the same transaction.
claim before lifecycle.act(facts, _, _, _) inside db.change {
  was_loaded(facts) and has_river_and_clock(facts)
}

claim before lifecycle.extend(facts, _, _, _) inside db.change {
  was_loaded(facts) and calendar.now() returned facts.now
}

claim before lifecycle.recheck(facts) inside db.change {
  was_loaded_in_batch(facts) and has_river_and_clock(facts)
}

claim before lifecycle.recall(facts, _) inside db.change {
  was_loaded_in_batch(facts) and has_river_and_clock(facts)
}

spec fn was_loaded(facts: Facts) -> Bool {
  any board.load(_, _) returned outing { board.are_facts_of(facts, outing) }
}

spec fn was_loaded_in_batch(facts: Facts) -> Bool {
  any board.load_all(_, _, _) returned loaded {
    any outing in loaded { board.are_facts_of(facts, outing) }
  }
}

spec fn has_river_and_clock(facts: Facts) -> Bool {
  river.requirement_now(_) returned facts.required and calendar.now() returned facts.now
}

// Anything but a change of crew is decided with the rivals that were found for that very outing.
claim before lifecycle.act(facts, _, action, rivals) inside db.change {
  action is :change or any board.rivals_of(_, outings, extra) returned found {
    found == rivals and extra == 0s and any outing in outings { board.are_facts_of(facts, outing) }
  }
}

// More time is decided with those that were found for its longer slot.
claim before lifecycle.extend(facts, _, extra_minutes, rivals) inside db.change {
  any board.rivals_of(_, outings, extra) returned found {
    found == rivals
      and extra == 1m * extra_minutes
      and any outing in outings { board.are_facts_of(facts, outing) }
  }
}

// ## Saving an outing

// What's saved was decided in the same transaction.
claim before board.save(_, saved) inside db.change {
  lifecycle.act(_, _, _, _) returned saved or lifecycle.recheck(_) returned some(saved)
}

claim before board.change_plan(_, saved, _) inside db.change {
  lifecycle.act(_, _, :change, _) returned saved
}

claim before board.save_extension(_, saved) inside db.change {
  lifecycle.extend(_, _, _, _) returned saved
}

claim before board.save_recall(_, saved) inside db.change {
  lifecycle.recall(_, _) returned some(saved)
}

// There's no other way to write an outing or its seats.
claim never uses access.outings_to_edit except [
  board.add,
  board.save,
  board.save_extension,
  board.save_recall,
  board.save_expired_approvals,
  board.change_plan,
]

claim never uses access.seats_to_edit except [board.add, board.change_plan]

// ## Expiry

// Once an outing's slot or day is over, it's never put before the captain, approved or withdrawn.
claim before board.save(_, saved) inside db.change {
  if saved.to is :requested | :approved {
    any lifecycle.act(facts, _, _, _) returned move { move == saved and is_in_time(facts) }
  }
}

claim before lifecycle.recheck(facts) inside db.change {
  if facts.state is :approved { is_in_time(facts) }
}

spec fn is_in_time(facts: Facts) -> Bool {
  facts.starts_at >= facts.now.today.start and facts.now.moment < facts.ends_at
}

// No route makes up the time by which approvals are saved as expired.
claim before board.save_expired_approvals(_, now) inside db.change { calendar.now() returned now }

// ## Stopping crews, in the order that `stops.apply` explains

// The river, its rules, a member or a boat only changes in there, before any crew is rechecked.
claim before access.river_to_edit(_) inside stops.apply { is_before_recheck() }
claim before access.river_rules_to_edit(_) inside stops.apply { is_before_recheck() }

claim before access.members_to_edit(_) inside stops.apply, members.add_member {
  is_before_recheck()
}

claim before access.boats_to_edit(_) inside stops.apply, boats.add_boat { is_before_recheck() }

// The recheck begins by saving the approvals that have expired.
spec fn is_before_recheck() -> Bool { not board.save_expired_approvals called }

// A change only calls it once. One that's tried again, in a new transaction, takes a new turn.
claim before stops.apply(_, _, _) inside db.change {
  after stops.apply(_, _, _) returned _ { access.take_turn called }
}

// A change to the river or its rules can always recall, since it follows a survey.
claim before access.river_to_edit(_) inside db.change { stops.survey returned _ }
claim before access.river_rules_to_edit(_) inside db.change { stops.survey returned _ }

// A recall looks back to a survey that the same transaction took before it changed anything that
// a crew qualifies by.
claim before lifecycle.recall(_, taken) inside db.change { stops.survey(_, _) returned taken }

claim before stops.survey(_, _) inside stops.apply {
  not access.river_to_edit called
    and not access.river_rules_to_edit called
    and not access.members_to_edit called
}

// No other notice follows a recall's.
claim before notices.send(_, _, _) inside stops.apply, outings.act {
  not notices.send_recall called
}

// ## The server

fn add_routes(edit router: http.Router<Identity>) {
  coaches.add_routes(edit router)
  qualifications.add_routes(edit router)
  members.add_routes(edit router)
  boats.add_routes(edit router)
  river.add_routes(edit router)
  river_rules.add_routes(edit router)
  outings.add_routes(edit router)
  notices.add_routes(edit router)
  grounded.add_routes(edit router)
  router.health("/healthz", () => true)
}

// HOSTS lists the names that the server answers to, and DATABASE_URL names the database.
pub fn main() {
  system.private_file_modes()
  host = settings.host("HOST") else "127.0.0.1"
  port = settings.port("PORT") else 8080
  captain_token =
    Keys.get("CAPTAIN_TOKEN") else fail config.invalid("CAPTAIN_TOKEN", "it isn't set")
  if not keys.has_min_size(captain_token, 16) {
    fail config.invalid("CAPTAIN_TOKEN", "it's under 16 bytes, so it could be guessed")
  }

  club_zone = calendar.zone_from_settings()
  http_config = http.Config { max_body: 65_536, staff_role: Int(Role.captain) }

  // Check the settings first, since a migration can't be undone.
  http_config.validate(host)

  // Changes take turns, and at this level each sees all that was saved while it waited for its own.
  var opened = db.open_from_settings(db.all_read_committed())
  opened.migrate<database.Migrations>()

  cores.each(config.core_count(port), _ => {
    with Db = opened, settings.Given = settings.give(club_zone) {
      http.serve(
        host,
        port,
        http_config,
        request => access.sign_in(request, captain_token),
        http.json_errors,
        add_routes,
      )
    }
  })
}

// Who is calling, and which tables they may change. A statement takes each table from one of these
// functions, so a handler can't forget the rule.
import error
import keys
import sql { Row }
import server/auth
import server/db { Tx }
import server/http { SignedIn, Staff }
import server/owned
import server/row_ids
import server/tables
import server/verbs
import ./lifecycle { Actor }

// ## Callers
// A handler takes an Official, a Captain or a Coach, so every change begins with `take_turn`.

// In order of rank, since the library knows a role by its number.
pub type Role = coach | captain

// The captain or a coach.
pub check Official { actor: Actor }

pub Official is verbs.Caller<Text> {
  checks = ["official"]
  fn admit(take by: SignedIn<Text>, _given: (), edit tx: Tx) -> Official {
    claim if succeeds { actor_of(by) returned result.actor }

    take_turn(edit tx)
    Official { actor: actor_of(by) }
  }
}

pub check Captain {}

pub Captain is verbs.Caller<Text> {
  checks = ["captain"]
  fn admit(take _by: Staff<Text>, _given: (), edit tx: Tx) -> Captain {
    take_turn(edit tx)
    Captain {}
  }
}

pub check Coach { pub id: Int }

pub Coach is verbs.Caller<Text> {
  checks = ["coach"]
  fn admit(take by: SignedIn<Text>, _given: (), edit tx: Tx) -> Coach {
    claim if succeeds {
      by.role != Int(Role.captain) and by.id.to_int() == some(result.id)
    }

    :coach(id) = actor_of(by) else fail error.forbidden("only a coach may do that")
    take_turn(edit tx)
    Coach { id }
  }
}

type Club {}
Club is auth.TenantKind { name = "club" }

// Waits for the changes that came first, on any copy of the server, and keeps the rest waiting
// until this one ends. So an approval can't slip past a change to the river or the crew. A read
// doesn't wait.
fn take_turn(edit tx: Tx) { tx.lock(owned.any_tenant<Club>("club")) }

fn actor_of(by: SignedIn<Text>) -> Actor {
  claim (result is :captain) == (by.role == Int(Role.captain))
  claim if result is :coach(id) { by.id.to_int() == some(id) }

  if by.role == Int(Role.captain) { return :captain }
  :coach(by.id.to_int() else panic("sign_in names a coach by their id"))
}

// Only signing in makes a caller, and main.stet claims that no Actor comes from anywhere but these
// three.
pub fn actor(official: Official) -> Actor {
  claim result == official.actor

  official.actor
}

pub fn as_captain(_: Captain) -> Actor { :captain }

pub fn Coach.actor(self) -> Actor {
  claim result is :coach(id) and id == @id

  :coach(@id)
}

data TokenOwner is Row { id: Int }

// The captain's token is a setting. A coach's is stored, as its hash.
pub fn sign_in(request: http.SignInRequest, captain_token: keys.Key) -> auth.SignIn<Text> {
  proof = auth.verify_key("CAPTAIN_TOKEN", request.bearer(), captain_token) catch e {
    return auth.key_unavailable(e)
  }

  if proof is not none {
    return auth.by_proof_lookup(proof, _ => :found("captain", Int(Role.captain)))
  }

  auth.by_hash(request.bearer(), hash => {
    owner = Coaches.whole().find_by_token<TokenOwner>("token_hash", hash) else return :unknown
    :found("{owner.id}", Int(Role.coach))
  })
}

// ## Tables
// Every official may read the club's records, and only the captain may edit them.

pub type Coaches {}
Coaches is tables.Shared { name = "coach" }

pub fn coaches(_: Captain) -> sql.Writable<Coaches, sql.Everyone> { Coaches.rows() }

pub type Qualifications {}
Qualifications is tables.Shared { name = "qualification" }

pub Qualifications is row_ids.Table {
  Key = Int
  fn column() -> row_ids.Column { Qualifications.whole().ids_in("id") }
}

pub fn qualifications() -> sql.Rows<Qualifications> { Qualifications.rows().read_only() }

pub fn qualifications_to_edit(_: Captain) -> sql.Writable<Qualifications, sql.Everyone> {
  Qualifications.rows()
}

pub type Members {}
Members is tables.Shared { name = "member" }

pub Members is row_ids.Table {
  Key = Int
  fn column() -> row_ids.Column { Members.whole().ids_in("id") }
}

pub fn members() -> sql.Rows<Members> { Members.rows().read_only() }

pub fn members_to_edit(_: Captain) -> sql.Writable<Members, sql.Everyone> { Members.rows() }

pub type Boats {}
Boats is tables.Shared { name = "boat" }

pub Boats is row_ids.Table {
  Key = Int
  fn column() -> row_ids.Column { Boats.whole().ids_in("id") }
}

pub fn boats() -> sql.Rows<Boats> { Boats.rows().read_only() }

pub fn boats_to_edit(_: Captain) -> sql.Writable<Boats, sql.Everyone> { Boats.rows() }

pub type River {}
River is tables.Shared { name = "river" }

pub fn river() -> sql.Rows<River> { River.rows().read_only() }

pub fn river_to_edit(_: Captain) -> sql.Writable<River, sql.Everyone> { River.rows() }

pub type RiverRules {}
RiverRules is tables.Shared { name = "river_rule" }

pub fn river_rules() -> sql.Rows<RiverRules> { RiverRules.rows().read_only() }

pub fn river_rules_to_edit(_: Captain) -> sql.Writable<RiverRules, sql.Everyone> {
  RiverRules.rows()
}

// ## Outings
// Every official may read them. Who may change one depends on the change, so lifecycle.stet decides
// that, and package.stet lets only board.stet write them.

pub type Outings {}

Outings is tables.Shared {
  name = "outing"
  fixed = ["coach_id"]
}

pub Outings is row_ids.Table {
  Key = Int
  fn column() -> row_ids.Column { Outings.whole().ids_in("id") }
}

pub fn outings() -> sql.Rows<Outings> { Outings.rows().read_only() }

pub fn outings_to_edit() -> sql.Writable<Outings, sql.Everyone> { Outings.rows() }

pub type Seats {}
Seats is tables.Shared { name = "seat" }

pub fn seats() -> sql.Rows<Seats> { Seats.rows().read_only() }

pub fn seats_to_edit() -> sql.Writable<Seats, sql.Everyone> { Seats.rows() }

// ## Notices
// A coach only sees their own.

pub type Notices {}
Notices is tables.Shared { name = "notice" }

pub fn own_notices(coach: Coach) -> sql.Writable<Notices, sql.Everyone> {
  Notices.rows().where("coach_id = {coach.id}")
}

pub fn notices_to_send() -> sql.Writable<Notices, sql.Everyone> { Notices.rows() }

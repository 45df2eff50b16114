// Who is calling, and which tables they may change. A statement takes each table from one of these
// functions, so a handler can't forget the rule.
import error
import keys
import sql { Row }
import server/auth
import server/db { Tx }
import server/http { SignedIn, Staff }
import server/owned
import server/row_ids
import server/tables
import server/verbs
import ./lifecycle { Actor }

// ## Callers
// A handler takes an Official, a Captain or a Coach, so every change begins with `take_turn`.

// In order of rank, since the library knows a role by its number.
pub type Role = coach | captain

// Who signed in. A coach's has their id, and the hash of the token that they sent.
pub type Identity = captain | coach(Int, [u8; 32])

// The captain or a coach.
pub check Official { actor: Actor }

pub Official is verbs.Caller<Identity> {
  checks = ["official"]
  fn admit(take by: SignedIn<Identity>, _given: (), edit tx: Tx) -> Official {
    claim if succeeds { let_in(_, by.id) returned result.actor }

    Official { actor: let_in(edit tx, by.id) }
  }
}

pub check Captain {}

pub Captain is verbs.Caller<Identity> {
  checks = ["captain"]
  fn admit(take _by: Staff<Identity>, _given: (), edit tx: Tx) -> Captain {
    take_turn(edit tx)
    Captain {}
  }
}

pub check Coach { pub id: Int }

pub Coach is verbs.Caller<Identity> {
  checks = ["coach"]
  fn admit(take by: SignedIn<Identity>, _given: (), edit tx: Tx) -> Coach {
    claim if succeeds {
      any let_in(_, who) returned found { who == by.id and found == :coach(result.id) }
    }

    :coach(id) = let_in(edit tx, by.id) else fail error.forbidden("only a coach may do that")
    Coach { id }
  }
}

type Club {}
Club is auth.TenantKind { name = "club" }

// Waits for the changes that came first, on any copy of the server, and keeps the rest waiting
// until this one ends. So an approval can't slip past a change to the river or the crew. A read
// doesn't wait.
fn take_turn(edit tx: Tx) { tx.lock(owned.any_tenant<Club>("club")) }

// Fails with 401 if a coach's token has been revoked or replaced since their request arrived.
fn let_in(edit tx: Tx, identity: Identity) -> Actor {
  claim if succeeds {
    match identity {
      :captain => result is :captain
      :coach(id, hash) => result == :coach(id) and has_token(_, id, hash) returned true
    }
  }

  // Revoking a token takes a turn too, so what's found holds until this change ends.
  claim before has_token(_, _, _) { take_turn(_) returned _ }

  take_turn(edit tx)
  :coach(id, hash) = identity else return :captain
  if not has_token(edit tx, id, hash) {
    fail error.new(401, "that token has ended", code: "token_ended")
  }

  :coach(id)
}

fn has_token(edit tx: Tx, id: Int, hash: [u8; 32]) -> Bool {
  tx.one<Int>("select id from {Coaches.rows()} where id = {id} and token_hash = {hash}") is not none
}

// Only signing in makes a caller, and main.stet claims that no Actor comes from anywhere but these
// three.
pub fn actor(official: Official) -> Actor {
  claim result == official.actor

  official.actor
}

pub fn as_captain(_: Captain) -> Actor { :captain }

pub fn Coach.actor(self) -> Actor {
  claim result is :coach(id) and id == @id

  :coach(@id)
}

data TokenOwner is Row { id: Int }

// The captain's token is a setting. A coach's is stored, as its hash.
pub fn sign_in(request: http.SignInRequest, captain_token: keys.Key) -> auth.SignIn<Identity> {
  proof = auth.verify_key("CAPTAIN_TOKEN", request.bearer(), captain_token) catch e {
    return auth.key_unavailable(e)
  }

  if proof is not none {
    return auth.by_proof_lookup_with_id(
      proof,
      _ => :found(Identity.captain, Int(Role.captain)),
      account_id,
    )
  }

  auth.by_hash_with_id(request.bearer(), hash => {
    owner = Coaches.whole().find_by_token<TokenOwner>("token_hash", hash) else return :unknown
    :found(Identity.coach(owner.id, hash), Int(Role.coach))
  }, account_id)
}

// Idempotency keys are stored under this, so it stays the same when a token is replaced.
fn account_id(identity: Identity) -> Text {
  if identity is :coach(id, _) { "{id}" } else { "captain" }
}

// ## Tables
// Every official may read the club's records, and only the captain may edit them.

pub type Coaches {}
Coaches is tables.Shared { name = "coach" }

pub fn coaches(_: Captain) -> sql.Writable<Coaches, sql.Everyone> { Coaches.rows() }

pub type Qualifications {}
Qualifications is tables.Shared { name = "qualification" }

pub Qualifications is row_ids.Table {
  Key = Int
  fn column() -> row_ids.Column { Qualifications.whole().ids_in("id") }
}

pub fn qualifications() -> sql.Rows<Qualifications> { Qualifications.rows().read_only() }

pub fn qualifications_to_edit(_: Captain) -> sql.Writable<Qualifications, sql.Everyone> {
  Qualifications.rows()
}

pub type Members {}
Members is tables.Shared { name = "member" }

pub Members is row_ids.Table {
  Key = Int
  fn column() -> row_ids.Column { Members.whole().ids_in("id") }
}

pub fn members() -> sql.Rows<Members> { Members.rows().read_only() }

pub fn members_to_edit(_: Captain) -> sql.Writable<Members, sql.Everyone> { Members.rows() }

pub type Boats {}
Boats is tables.Shared { name = "boat" }

pub Boats is row_ids.Table {
  Key = Int
  fn column() -> row_ids.Column { Boats.whole().ids_in("id") }
}

pub fn boats() -> sql.Rows<Boats> { Boats.rows().read_only() }

pub fn boats_to_edit(_: Captain) -> sql.Writable<Boats, sql.Everyone> { Boats.rows() }

pub type River {}
River is tables.Shared { name = "river" }

pub fn river() -> sql.Rows<River> { River.rows().read_only() }

pub fn river_to_edit(_: Captain) -> sql.Writable<River, sql.Everyone> { River.rows() }

pub type RiverRules {}
RiverRules is tables.Shared { name = "river_rule" }

pub fn river_rules() -> sql.Rows<RiverRules> { RiverRules.rows().read_only() }

pub fn river_rules_to_edit(_: Captain) -> sql.Writable<RiverRules, sql.Everyone> {
  RiverRules.rows()
}

// ## Outings
// Every official may read them. Who may change one depends on the change, so lifecycle.stet decides
// that, and package.stet lets only board.stet write them.

pub type Outings {}

Outings is tables.Shared {
  name = "outing"
  fixed = ["coach_id"]
}

pub Outings is row_ids.Table {
  Key = Int
  fn column() -> row_ids.Column { Outings.whole().ids_in("id") }
}

pub fn outings() -> sql.Rows<Outings> { Outings.rows().read_only() }

pub fn outings_to_edit() -> sql.Writable<Outings, sql.Everyone> { Outings.rows() }

pub type Seats {}
Seats is tables.Shared { name = "seat" }

pub fn seats() -> sql.Rows<Seats> { Seats.rows().read_only() }

pub fn seats_to_edit() -> sql.Writable<Seats, sql.Everyone> { Seats.rows() }

// ## Notices
// A coach only sees their own.

pub type Notices {}
Notices is tables.Shared { name = "notice" }

pub fn own_notices(coach: Coach) -> sql.Writable<Notices, sql.Everyone> {
  Notices.rows().where("coach_id = {coach.id}")
}

pub fn notices_to_send() -> sql.Writable<Notices, sql.Everyone> { Notices.rows() }

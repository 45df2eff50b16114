// Takes the same steps on the server and on the plain model, and compares them after each one.
import json
import random { Rng }
import time
import server/scenarios { Reply, TestClient }
import ../fitness { Weight }
import ./club {
  act, add_boat, add_coach, add_member, add_qualifications, boat_body, captain, give, ids,
  notice_pages, post_river, put_rules, set_clock, with_server,
}
import ./model { Flag, Hand, Hour, Model, Outing, Plan, Rower, Time, Verb, Who }

with scenarios

type Recent = Int where 0 <= it <= 3  // an outing, counting back from the newest
type SeatAt = Int where 0 <= it <= 2
type MemberId = Int where 1 <= it <= 6
type BoatId = Int where 1 <= it <= 3
type Grade = Int where 0 <= it <= 3
type Kilos = Int where 59 <= it <= 91
type Length = Int where 14 <= it <= 721  // in minutes
type Extra = Int where 0 <= it <= 721
type DaysAhead = Int where -1 <= it <= 1

// Who sends a request about an outing. `usual` is whoever it's meant for.
type By = usual | named(Who)

type Step =
  | river(Flag)
  | rules(Grade, Grade, Grade, Grade)
  | change_member(MemberId, Hand?, Kilos, Grade)
  | change_range(BoatId, Kilos, Kilos)
  | add(Recent)  // another like one of `first_outings`, for today
  | reseat(By, Recent, SeatAt, MemberId?)
  | change_boat(By, Recent, BoatId)
  | change_start(By, Recent, DaysAhead, Time)
  | change_minutes(By, Recent, Length)
  | act(By, Recent, Verb)
  | extend(Who, Recent, Extra)
  | approve_last_revision(Recent)
  | ask_and_approve(Recent)
  | extend_all(Extra)  // The captain tries to give that to every launched crew.
  | all_back           // Every launched crew is returned.
  | dismiss(Who, Who)  // The first tries to dismiss the second's newest notice.
  | wait_until(Hour)
  | next_day

type Steps = List<Step> where it.size <= 16

const first_outings: List<Outing> = [
  Outing { coach: :ann, plan: Plan { boat: 1, crew: [1, 5] } },
  Outing { coach: :bo, plan: Plan { boat: 1, crew: [2, 3], time: :dawn, minutes: 720 } },
  Outing { coach: :ann, plan: Plan { boat: 2, crew: [4, 1, 3], time: :last_second } },
  Outing { coach: :bo, plan: Plan { boat: 3, crew: [6, 2], day: 2 } },
]

const states: List<Text> = [
  "draft", "requested", "approved", "withdrawn", "declined", "launched", "canceled", "expired",
  "returned",
]

// `clients` has one for each Who, and `answers` has those that requests about outings have had.
// Those about more time are kept apart, since they share some codes.
data Both {
  model: Model,
  clients: List<TestClient>,
  answers: Set<Text> = Set(),
  answers_on_time: Set<Text> = Set(),
}

fn with_both(scene: fn(edit Both)) {
  with_server(() => {
    var both = Both { model: Model {}, clients: [add_coach("Ann"), add_coach("Bo"), captain()] }
    add_records_of(both.model)
    both.match_clocks()
    for outing in first_outings { both.add_approved(outing) }
    expect both.model.outings.all(outing => outing.state == "approved")
    scene(edit both)
  })
}

fn add_records_of(model: Model) {
  add_qualifications()
  for rower in model.rowers {
    _ = add_member("Rower", rower.hand?.name, Weight(rower.kilos), grade_id(rower.grade))
  }

  for hull in model.hulls {
    seats = hull.oars.map(oar => oar?.name else "cox")
    _ = add_boat(boat_body(seats, hull.helm + 1, hull.least, hull.most))
  }

  expect put_needs(model.needs).status() == 200 and post_river(model.flag.name).status() == 200
}

// ## Requests

fn answer(reply: Reply) -> Text {
  if reply.status() < 400 or not reply.body.contains(`"code"`) { return "{reply.status()}" }
  "{reply.status()} {reply.text_at("code")}"
}

fn instant(day: Int, since_midnight: Duration) -> Text {
  day_zero = time.parse("2027-02-28T00:00:00Z") else panic("it's a time")
  time.format(day_zero + 24h * day + since_midnight)
}

fn start_of(plan: Plan) -> Text { instant(0, plan.start()) }

fn end_of(plan: Plan) -> Text { instant(0, plan.end()) }

fn grade_id(grade: Int) -> Int? {
  if grade == 0 { none } else { grade }
}

fn put_needs(needs: [Int]) -> Reply {
  var body = json.object()
  for flag in Flag.all { body = body.put(flag.name, grade_id(needs[Int(flag)])) }
  put_rules(body.finish())
}

fn Both.at(self, recent: Recent) -> Int { @model.outings.size - 1 - recent }

fn Both.who(self, by: By, at: Int, verb: Verb = :ask) -> Who {
  if by is :named(who) { return who }
  if verb is :approve | :decline { :captain } else { @model.outings[at].coach }
}

// The model's clock stands still between steps, and the server's doesn't.
fn Both.match_clocks(self) { set_clock(instant(@model.today, @model.hour.since_midnight)) }

fn Both.add(edit self, outing: Outing) {
  body = club.plan(outing.plan.crew, outing.plan.boat, start_of(outing.plan), outing.plan.minutes)
  expect @clients[Int(outing.coach)].post("/outings", body).status() == 201
  @model.outings.push(outing)
}

fn Both.act(edit self, by: By, at: Int, verb: Verb, revisions_behind: Int = 0) {
  who = @who(by, at, verb)
  revision = @model.outings[at].revision - revisions_behind
  body = if verb is :approve { json.object().put("revision", revision).finish() } else { "" }
  route = if verb is :come_back { "return" } else { verb.name }
  reply = @clients[Int(who)].post("/outings/{at + 1}/{route}", body)
  expect answer(reply) == @model.act(who, at, verb, revision)
  @answers.add(answer(reply))
}

fn Both.extend(edit self, who: Who, at: Int, extra: Int) {
  reply = give(at + 1, extra, @clients[Int(who)])
  expect answer(reply) == @model.extend(who, at, extra)
  @answers_on_time.add(answer(reply))
}

fn Both.ask_and_approve(edit self, at: Int) {
  @act(:usual, at, :ask)
  @act(:usual, at, :approve)
}

fn Both.add_approved(edit self, outing: Outing) {
  @add(outing)
  @ask_and_approve(@at(0))
}

// Sends just the fields that differ.
fn Both.change(edit self, by: By, at: Int, plan: Plan) {
  (who, was) = (@who(by, at), @model.outings[at].plan)
  var body = json.object()
  if plan.boat != was.boat { body = body.put("boat_id", plan.boat) }
  if plan.crew != was.crew { body = body.put("crew", plan.crew) }
  if start_of(plan) != start_of(was) { body = body.put("starts_at", start_of(plan)) }
  if plan.minutes != was.minutes { body = body.put("minutes", plan.minutes) }
  reply = @clients[Int(who)].patch("/outings/{at + 1}", body.finish())
  expect answer(reply) == @model.change(who, at, plan)
  @answers.add(answer(reply))
}

fn Both.dismiss(edit self, who: Who, owner: Who) {
  at = @model.notices.find_where(notice => notice.coach == owner) else return
  id = @clients[Int(owner)].get("/notices").int_at("items.0.id")
  status = @clients[Int(who)].delete("/notices/{id}").status()
  expect status == if who == owner { 204 } else if who is :captain { 403 } else { 404 }
  if who == owner { _ = @model.notices.remove(at) }
}

// The captain's reply names just the crews that the change stops.
fn Both.stop_crews(edit self, reply: Reply, before: Model, may_recall: Bool = true) {
  expect reply.json_at("withdrawn_outing_ids") == json.encode(@model.withdraw())
  if may_recall {
    expect reply.json_at("recalled_outing_ids") == json.encode(@model.recall(before))
  }
}

fn Both.take_step(edit self, step: Step) {
  before = copy @model
  match step {
    :river(flag) => {
      @model.flag = flag
      @stop_crews(post_river(flag.name), before)
    }
    :rules(green, amber, red, black) => {
      needs: List<Int> = [green, amber, red, black]
      reply = put_needs(needs)
      expect answer(reply) == @model.set_rules(needs)
      if reply.status() == 200 { @stop_crews(reply, before) }
    }
    :change_member(id, hand, kilos, grade) => {
      body = json.object()
        .put("side", hand?.name)
        .put("weight_kg", kilos)
        .put("qualification_id", grade_id(grade))
      reply = captain().patch("/members/{id}", body.finish())
      expect reply.status() == 200
      @model.rowers[id - 1] = Rower { hand, kilos, grade }
      @stop_crews(reply, before)
    }
    :change_range(boat, least, most) => {
      body = json.object().put("min_average_kg", least).put("max_average_kg", most).finish()
      reply = captain().patch("/boats/{boat}", body)
      expect answer(reply) == @model.set_range(boat, least, most)
      if reply.status() == 200 { @stop_crews(reply, before, may_recall: false) }
    }
    :add(like) => {
      var outing = first_outings[like]
      outing.plan.day = @model.today
      @add_approved(outing)
    }
    :reseat(by, recent, seat, member) => {
      var plan = copy @model.outings[@at(recent)].plan
      plan.crew[seat % plan.crew.size] = member
      @change(by, @at(recent), plan)
    }
    :change_boat(by, recent, boat) => {
      was = @model.outings[@at(recent)].plan
      crew =
        List<Int?>.filled_by(@model.hulls[boat - 1].oars.size, at => was.crew.get(at) else none)
      @change(by, @at(recent), Plan { ..was, boat, crew })
    }
    :change_start(by, recent, ahead, time) => {
      was = @model.outings[@at(recent)].plan
      @change(by, @at(recent), Plan { ..was, day: @model.today + ahead, time })
    }
    :change_minutes(by, recent, minutes) =>
      @change(by, @at(recent), Plan { ..@model.outings[@at(recent)].plan, minutes })
    :act(by, recent, verb) => @act(by, @at(recent), verb)
    :extend(who, recent, extra) => @extend(who, @at(recent), extra)
    :approve_last_revision(recent) => @act(:usual, @at(recent), :approve, revisions_behind: 1)
    :ask_and_approve(recent) => @ask_and_approve(@at(recent))
    :extend_all(extra) => for at in 0..@model.outings.size {
      if @model.outings[at].state == "launched" { @extend(:captain, at, extra) }
    }
    :all_back => for at in 0..@model.outings.size {
      if @model.outings[at].state == "launched" { @act(:usual, at, :come_back) }
    }
    :dismiss(who, owner) => @dismiss(who, owner)
    :wait_until(hour) => @model.wait_until(hour)
    :next_day => @model.wait_until(@model.hour)
  }

  @match_clocks()
}

// ## Comparing

fn member_at(reply: Reply, path: Str) -> Int? {
  if reply.json_at(path) == "null" { none } else { reply.int_at("{path}.id") }
}

// The outings' positions in the model, in the order in which the server lists them.
fn Both.in_order(self) -> List<Int> {
  List.filled_by(@model.outings.size, at => at).sorted_by(at => start_of(@model.outings[at].plan))
}

fn Both.compare_outings(self) {
  listed = captain().get("/outings")
  expect listed.int_at("items.size") == @model.outings.size
  for place, at in @in_order() {
    (outing, item) = (@model.outings[at], "items.{place}")
    expect listed.int_at("{item}.id") == at + 1
    expect listed.int_at("{item}.coach_id") == Int(outing.coach) + 1
    expect listed.text_at("{item}.state") == outing.state
    expect listed.int_at("{item}.revision") == outing.revision
    expect listed.int_at("{item}.boat.id") == outing.plan.boat
    expect listed.text_at("{item}.starts_at") == start_of(outing.plan)
    expect listed.int_at("{item}.minutes") == outing.plan.minutes
    expect listed.text_at("{item}.ends_at") == end_of(outing.plan)
    seats = listed.int_at("{item}.seats.size")
    expect List.filled_by(seats, seat => member_at(listed, "{item}.seats.{seat}.member"))
      == outing.plan.crew
    if outing.can_be_changed() {
      expect listed.json_at("{item}.problems") == @model.problems(at)
    }

    if outing.state == "launched" {
      expect listed.json_at("{item}.overdue") == "{@model.has_ended(outing.plan)}"
      expect listed.json_at("{item}.recalled") == "{outing.is_recalled}"
    }
  }
}

fn Both.compare_listed(self, state: Str) {
  expected = @in_order().filter(at => @model.outings[at].state == state)
  expect ids(captain().get("/outings?state={state}")) == expected.map(at => at + 1)
}

fn Both.compare_grounded(self, flag: Flag) {
  expected = @in_order().filter(at => {
    outing = @model.outings[at]
    outing.plan.day == @model.today
      and outing.can_be_changed()
      and not @model.has_ended(outing.plan)
      and not @model.can_steer(outing.plan, flag)
  })

  listed = captain().get("/river/grounded?status={flag.name}")
  expect listed.int_at("crews.size") == expected.size
  for place, at in expected {
    expect listed.int_at("crews.{place}.outing_id") == at + 1
    expect member_at(listed, "crews.{place}.steerer") == @model.steerer(@model.outings[at].plan)
  }
}

// Pages are small, so that a long spell fills several.
const notices_on_page = 5

fn Both.compare_notices(self, coach: Who) {
  expected = @model.notices.filter(notice => notice.coach == coach)
  pages = notice_pages(@clients[Int(coach)], notices_on_page)
  expect pages.sum(page => page.int_at("items.size")) == expected.size
  for at, notice in expected {
    (page, item) = (pages[at / notices_on_page], "items.{at % notices_on_page}")
    expect page.int_at("{item}.outing_id") == notice.outing_id
    expect page.text_at("{item}.state") == notice.state
    expect page.json_at(item).contains(`"recalled":true`) == (notice.state == "launched")
    expect page.text_at("{item}.river") == notice.flag.name
    expect page.json_at("{item}.problems") == notice.problems
  }
}

fn Both.compare(self, asked: Flag) {
  @compare_outings()
  @compare_grounded(asked)
  for coach in [Who.ann, :bo] { @compare_notices(coach) }
}

fn Both.run(edit self, steps: [Step]) {
  for at, step in steps {
    @take_step(step)
    @compare(Flag.all[at % 4])
    @compare_listed(states[at % states.size])
  }
}

test "the server agrees with a plain model of the club" (steps: Steps) {
  set_time_limit(5m)
  with_both(both => both.run(steps))
}

// ## What short runs seldom reach

// The steps that take the newest outing from approved to this state.
fn steps_to(state: Str) -> List<Step> {
  match state {
    "draft" => [:change_minutes(:usual, 0, 60)]
    "requested" => [:change_minutes(:usual, 0, 60), :act(:usual, 0, :ask)]
    "withdrawn" => [:river(:amber), :river(:green)]
    "declined" => [:act(:usual, 0, :decline)]
    "launched" => [:act(:usual, 0, :launch)]
    "returned" => [:act(:usual, 0, :launch), :act(:usual, 0, :come_back)]
    "canceled" => [:act(:usual, 0, :cancel)]
    "expired" => [:next_day]
    else => []
  }
}

test "they agree on every request, by every caller, in every state" {
  set_time_limit(5m)
  state = each(states)
  with_both(both => {
    for who in Who.all {
      by = By.named(who)
      others: List<Step> = [:reseat(by, 0, 1, 3), :extend(who, 0, 30)]
      for request in Verb.all.map(verb => Step.act(by, 0, verb)) + others {
        // A request that was refused leaves the outing fit for the next.
        if both.model.outings.size == first_outings.size
            or both.model.outings[both.at(0)].state != state {
          // The last one in that slot has to give it up first.
          last = if both.model.outings.size == first_outings.size { 0 } else { both.at(0) }
          both.act(
            :usual,
            last,
            if both.model.outings[last].state == "launched" { :come_back } else { :cancel },
          )
          both.take_step(:add(0))
          for step in steps_to(state) { both.take_step(step) }
        }

        expect both.model.outings[both.at(0)].state == state
        both.run([request])
      }
    }
  })
}

fn pick<T: Copy>(edit rng: Rng, choices: [T]) -> T { choices[rng.below(choices.size)] }

// Leans toward requests that work.
fn likely_step(edit rng: Rng) -> Step {
  recent = Recent(rng.below(4))
  who = pick(edit rng, Who.all)
  by: By = if rng.below(5) == 0 { :named(who) } else { :usual }
  (member, boat) = (MemberId(1 + rng.below(6)), BoatId(1 + rng.below(3)))
  match rng.below(43) {
    0..=4 => :river(pick<Flag>(edit rng, [:green, :green, :green, :amber, :red, :black]))
    5..=7 => :rules(Grade(1 + rng.below(2)), 2, Grade(rng.below(4)), pick<Grade>(edit rng, [0, 3]))
    8..=10 => :change_member(
      member,
      pick<Hand?>(edit rng, [:either, :either, :either, :left, :right, none]),
      pick<Kilos>(edit rng, [59, 70, 75, 75, 80, 81]),
      pick<Grade>(edit rng, [0, 1, 2, 3, 3]),
    )
    11..=13 => :change_range(
      boat,
      pick<Kilos>(edit rng, [60, 70, 70, 78]),
      pick<Kilos>(edit rng, [74, 80, 90, 90]),
    )
    14..=17 | 30..=31 => :add(recent)
    18 | 21 => :wait_until(pick(edit rng, Hour.all))
    19..=20 =>
      :reseat(by, recent, SeatAt(rng.below(3)), if rng.below(6) == 0 { none } else { member })
    22 => :change_boat(by, recent, boat)
    23..=25 => :change_start(by, recent, DaysAhead(rng.below(3) - 1), pick(edit rng, Time.all))
    24..=29 => :act(by, recent, pick<Verb>(edit rng, [
      :ask,
      :approve,
      :decline,
      :launch,
      :launch,
      :come_back,
      :cancel,
    ]))
    32..=36 => :ask_and_approve(recent)
    37..=38 => :dismiss(who, pick<Who>(edit rng, [:ann, :bo]))
    39..=40 => :change_minutes(by, recent, pick<Length>(edit rng, [14, 15, 90, 419, 420, 720]))
    41 => :all_back
    else => :next_day
  }
}

// What often comes next: the club's records are put back, or a new or changed crew tries to go out.
fn sequel(step: Step) -> List<Step> {
  first = Model {}
  match step {
    :river(_) => [:river(:green)]
    :rules(_, _, _, _) => [:rules(1, 2, 3, 0)]
    :change_member(id, _, _, _) => {
      rower = first.rowers[id - 1]
      [:change_member(id, rower.hand, Kilos(min(rower.kilos, 91)), Grade(rower.grade))]
    }
    :change_range(boat, _, _) => {
      hull = first.hulls[boat - 1]
      [:change_range(boat, Kilos(hull.least), Kilos(hull.most))]
    }
    :reseat(_, recent, _, _)
      | :change_boat(_, recent, _)
      | :change_start(_, recent, _, _)
      | :change_minutes(_, recent, _) => [
        :act(:usual, recent, :ask),
        :approve_last_revision(recent),
        :act(:usual, recent, :approve),
        :act(:usual, recent, :launch),
      ]
    :wait_until(_) | :all_back => [:add(0), :act(:usual, 0, :launch), :add(2)]
    else => []
  }
}

test "they agree through a long, busy spell" {
  set_time_limit(5m)
  var rng = random.new(each(1, 2))

  // Chance seldom seats someone twice, launches tomorrow's outing, touches another coach's or
  // launches a boat that's out.
  var steps: List<Step> = [
    :reseat(:usual, 0, 0, 2),
    :act(:usual, 0, :launch),
    :act(:named(:ann), 0, :cancel),
    :act(:usual, 2, :launch),
    :act(:usual, 3, :launch),
  ]
  for _ in 0..200 {
    step = likely_step(edit rng)
    steps.push(step)
    if rng.below(8) > 0 { steps.append(sequel(step)) }
  }

  with_both(both => {
    both.run(steps)

    // The spell mustn't be so quiet that agreeing is easy.
    for code in [
      "not_allowed", "wrong_state", "crew_changed", "unfit", "not_today", "too_early", "day_over",
      "slot_over", "double_booked", "still_out", "seated_twice",
    ] {
      expect both.answers.keys().join(",").contains(code)
    }

    expect both.model.notices.count(notice => notice.coach is :ann) > notices_on_page
    expect both.model.withdrawals >= 10 and both.model.today > 2
    expect both.model.outings.any(outing => outing.state == "expired")
    expect both.model.outings.count(outing => outing.is_recalled) >= 2
  })
}

test "they agree through a spell in which the captain keeps giving more time" {
  set_time_limit(5m)
  var rng = random.new(3)

  // Member 1 is out until 18:30, and is booked again a second before midnight.
  var steps: List<Step> = [:act(:usual, 3, :launch), :extend_all(330), :extend_all(329)]
  for _ in 0..50 {
    step = likely_step(edit rng)
    steps.append([step] + sequel(step))
    steps.push(:extend_all(pick<Extra>(edit rng, [0, 1, 30, 30, 330, 630, 721])))
  }

  with_both(both => {
    both.run(steps)
    expect both.answers_on_time.keys().sorted()
      == ["200", "400", "409 double_booked", "409 recalled", "409 too_long"]
  })
}

// A change to the river, its rules, or one of the three members who steer in `first_outings`.
fn change_of_conditions(edit rng: Rng) -> Step {
  match rng.below(3) {
    0 => :river(pick<Flag>(edit rng, [:green, :green, :amber, :red, :black]))
    1 => pick<Step>(edit rng, [
      :rules(1, 1, 1, 1),
      :rules(1, 2, 3, 0),
      :rules(2, 2, 0, 0),
      :rules(3, 3, 3, 3),
      :rules(0, 0, 0, 0),
    ])
    else => :change_member(MemberId(1 + rng.below(3)), :either, 75, Grade(rng.below(4)))
  }
}

test "they agree through a spell in which two crews stay out, whatever changes" {
  set_time_limit(5m)
  var rng = random.new(4)
  launches: List<Step> = [
    :act(:usual, 3, :launch),
    :change_start(:usual, 0, 0, :evening),
    :ask_and_approve(0),
    :act(:usual, 0, :launch),
  ]

  changes = List.filled_by(150, _ => change_of_conditions(edit rng))
  with_both(both => {
    both.run(launches + changes)
    for id in [1, 4] {
      recalls = both.model.notices.filter(notice => notice.outing_id == id)
      expect recalls.count(notice => notice.problems.contains("river_closed")) >= 5
      expect recalls.count(notice => notice.problems.contains("steerer_unqualified")) >= 5
    }
  })
}

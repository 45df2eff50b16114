// A plain model of SPEC.md, README.md and NOTES.md, which calls none of the server's code. Each
// request returns what the server should answer, as in "200" or "409 unfit". agreement.tests
// compares them.

pub type Flag = green | amber | red | black
pub type Hand = left | right | either
pub type Who = ann | bo | captain

// A grade is a qualification's id. It's 0 for someone who has none, and for a closed river.
pub data Rower { hand: Hand?, kilos: Int, grade: Int }

// `oars` has none for a cox's seat, and `helm` is an index into it.
pub data Hull { oars: List<Hand?>, helm: Int, least: Int = 70, most: Int = 80 }

// When an outing starts.
pub table Time | since_midnight: Duration {
  midnight     | 0s
  dawn         | 5h
  evening      | 17h
  last_second  | 24h - 1s
}

// What the clock shows.
pub table Hour   | since_midnight: Duration {
  first_minute   | 0s
  just_too_early | 16h + 29m
  just_in_time   | 16h + 30m
  nearly_over    | 18h + 29m
  just_over      | 18h + 30m
  last_minute    | 24h - 1m
}

// Day 1 is 1 March 2027. Boats and members go by their ids.
pub data Plan {
  boat: Int,
  crew: List<Int?>,
  day: Int = 1,
  time: Time = :evening,
  minutes: Int = 90,
}

// Both are counted from the start of day 0.
pub fn Plan.start(self) -> Duration { 24h * @day + @time.since_midnight }

pub fn Plan.end(self) -> Duration { @start() + 1m * @minutes }

pub data Outing {
  coach: Who,
  plan: Plan,
  state: Text = "draft",
  revision: Int = 1,
  is_recalled: Bool = false,
}

pub fn Outing.can_be_changed(self) -> Bool { @state is not "launched" | "returned" | "canceled" }

pub data Notice { coach: Who, outing_id: Int, state: Text, flag: Flag, problems: Text }

// The server is given these records to start with, so they're only written down here.
pub data Model {
  today: Int = 1,
  hour: Hour = :just_in_time,
  flag: Flag = :green,
  needs: List<Int> = [1, 2, 3, 0],  // the grade for each flag
  rowers: List<Rower> = [
    Rower { hand: :either, kilos: 75, grade: 1 },
    Rower { hand: :either, kilos: 75, grade: 2 },
    Rower { hand: :either, kilos: 75, grade: 3 },
    Rower { hand: :left, kilos: 70, grade: 0 },
    Rower { hand: :right, kilos: 80, grade: 0 },
    Rower { hand: :right, kilos: 100, grade: 0 },
  ],
  hulls: List<Hull> = [
    Hull { oars: [:left, :right], helm: 0 },
    Hull { oars: [:left, :right, none], helm: 2 },
    Hull { oars: [:right, :left], helm: 1, least: 75, most: 90 },
  ],
  outings: List<Outing> = [],
  notices: List<Notice> = [],  // newest first
  withdrawals: Int = 0,
}

// ## Fitness

pub fn Model.steerer(self, plan: Plan) -> Int? { plan.crew[@hulls[plan.boat - 1].helm] }

pub fn Model.can_steer(self, plan: Plan, flag: Flag) -> Bool {
  steerer = @steerer(plan) else return false
  @needs[Int(flag)] != 0 and @rowers[steerer - 1].grade >= @needs[Int(flag)]
}

// Each is the JSON that follows "code".
fn Model.crew_problems(self, plan: Plan) -> List<Text> {
  hull = @hulls[plan.boat - 1]
  var found = List<Text>(), weights = List<Int>()
  for at, oar in hull.oars {
    id = plan.crew[at] else {
      found.push("\"empty_seat\",\"seat\":{at + 1}")
      continue
    }

    if oar is none { continue }
    rower = @rowers[id - 1]
    weights.push(rower.kilos)
    if rower.hand != oar and rower.hand != :either {
      found.push("\"wrong_side\",\"seat\":{at + 1}")
    }
  }

  if weights is [bow, stroke] {
    average = F64(bow + stroke) / 2.0
    if average < F64(hull.least) { found.push(`"too_light"`) }
    if average > F64(hull.most) { found.push(`"too_heavy"`) }
  }

  if not @can_steer(plan, @flag) {
    found.push(if @needs[Int(@flag)] == 0 { `"river_closed"` } else { `"steerer_unqualified"` })
  }

  found
}

fn Model.qualifies(self, plan: Plan) -> Bool { @crew_problems(plan).is_empty() }

fn as_json(problems: [Text]) -> Text {
  "[" + problems.map(problem => "\{\"code\":{problem}}").join(",") + "]"
}

// As the JSON that the server sends.
pub fn Model.problems(self, at: Int) -> Text {
  as_json(@crew_problems(@outings[at].plan) + @clashes(at))
}

// ## Bookings

fn Model.clashes(self, at: Int) -> List<Text> {
  @clashes_between(at, @outings[at].plan.start(), @outings[at].plan.end())
}

fn Model.clashes_between(self, at: Int, start: Duration, end: Duration) -> List<Text> {
  plan = @outings[at].plan
  var found = List<Text>()
  for other_at, other in @outings {
    if other_at == at or other.state is not "approved" | "launched" { continue }
    if max(start, other.plan.start()) >= min(end, other.plan.end()) { continue }
    var seats = List<Text>()
    for seat, id in plan.crew {
      if id is not none and other.plan.crew.has(id) { seats.push("{seat + 1}") }
    }

    boat = plan.boat == other.plan.boat
    if boat or not seats.is_empty() {
      found.push(
        "\"double_booked\",\"outing_id\":{other_at + 1},\"boat\":{boat},\"seats\":[{seats.join(",")}]"
      )
    }
  }

  found
}

fn Model.is_still_out(self, plan: Plan) -> Bool {
  afloat = @outings.filter(outing => outing.state == "launched")
  people = afloat.flat_map(outing => outing.plan.crew.filter_map(id => id))
  afloat.any(outing => outing.plan.boat == plan.boat)
    or plan.crew.any(seated => seated is some(id) and people.has(id))
}

// ## Time

// Goes on to the next time that the clock shows this, which may be tomorrow.
pub fn Model.wait_until(edit self, hour: Hour) {
  if hour.since_midnight <= @hour.since_midnight { @today += 1 }
  @hour = hour
  for at in 0..@outings.size {
    is_too_late = @outings[at].plan.day < @today or @has_ended(@outings[at].plan)
    if is_too_late and @outings[at].state is "requested" | "approved" {
      @outings[at].state = "expired"
    }
  }
}

pub fn Model.has_ended(self, plan: Plan) -> Bool {
  plan.end() <= 24h * @today + @hour.since_midnight
}

// ## The captain's records

fn Model.tell(edit self, at: Int) {
  outing = @outings[at]
  @notices.insert(0, Notice {
    coach: outing.coach,
    outing_id: at + 1,
    state: outing.state,
    flag: @flag,
    problems: as_json(@crew_problems(outing.plan)),
  })
}

// Follows any change to the river, its rules, a member or a boat. Returns the outings' ids.
pub fn Model.withdraw(edit self) -> List<Int> {
  var lost = List<Int>()
  for at in 0..@outings.size {
    if @outings[at].state == "approved" and not @qualifies(@outings[at].plan) {
      @outings[at].state = "withdrawn"
      @tell(at)
      lost.push(at + 1)
    }
  }

  @withdrawals += lost.size
  lost
}

// Follows any change to the river, its rules or a member, and comes after `withdraw`, so that its
// notices are listed first. Returns the outings' ids.
pub fn Model.recall(edit self, before: Model) -> List<Int> {
  has_closed = before.needs[Int(before.flag)] != 0 and @needs[Int(@flag)] == 0
  var called = List<Int>()
  for at in 0..@outings.size {
    outing = @outings[at]
    if outing.state != "launched" { continue }
    is_unqualified = not @can_steer(outing.plan, @flag)
    is_due = if outing.is_recalled {
      has_closed or (is_unqualified and before.can_steer(outing.plan, before.flag))
    } else {
      is_unqualified
    }

    if is_due {
      @outings[at].is_recalled = true
      @tell(at)
      called.push(at + 1)
    }
  }

  called
}

pub fn Model.set_rules(edit self, needs: [Int]) -> Text {
  if not needs.map(grade => if grade == 0 { 99 } else { grade }).is_sorted() {
    return "400 rules_out_of_order"
  }

  @needs = copy needs
  "200"
}

pub fn Model.set_range(edit self, boat: Int, least: Int, most: Int) -> Text {
  if least > most { return "400" }
  @hulls[boat - 1].least = least
  @hulls[boat - 1].most = most
  "200"
}

// ## Outings

pub fn Model.change(edit self, who: Who, at: Int, plan: Plan) -> Text {
  edit outing = @outings[at]
  if who is :captain { return "403" }
  if who != outing.coach { return "403 not_allowed" }
  if not outing.can_be_changed() { return "409 wrong_state" }
  if plan.minutes < 15 or plan.minutes > 720 { return "400" }
  if plan.crew.any(id => id is not none and plan.crew.count(other => other == id) > 1) {
    return "400 seated_twice"
  }

  if plan != outing.plan {
    outing = Outing { coach: who, plan, revision: outing.revision + 1 }
  }

  "200"
}

pub fn Model.extend(edit self, who: Who, at: Int, extra: Int) -> Text {
  outing = @outings[at]
  if who is not :captain { return "403" }
  if extra < 1 or extra > 720 { return "400" }
  if outing.state != "launched" { return "409 wrong_state" }
  if outing.is_recalled { return "409 recalled" }
  if outing.plan.minutes + extra > 720 { return "409 too_long" }

  end = outing.plan.end()
  if not @clashes_between(at, end, end + 1m * extra).is_empty() { return "409 double_booked" }

  @outings[at].plan.minutes += extra
  "200"
}

pub type Verb = ask | approve | decline | launch | come_back | cancel

// `revision` is the one that an approval names.
pub fn Model.act(edit self, who: Who, at: Int, verb: Verb, revision: Int) -> Text {
  outing = @outings[at]
  if who is :captain {
    if verb is :ask { return "403" }
  } else {
    if verb is :approve | :decline { return "403" }
    if who != outing.coach { return "403 not_allowed" }
  }

  (may, state) = match verb {
    :ask => (outing.state is "draft" | "withdrawn" | "declined", "requested")
    :approve => (outing.state == "requested", "approved")
    :decline => (outing.state is "requested" | "approved", "declined")
    :launch => (outing.state == "approved", "launched")
    :come_back => (outing.state == "launched", "returned")
    :cancel => (outing.can_be_changed(), "canceled")
  }

  if not may { return "409 wrong_state" }
  if verb is :ask and outing.plan.day < @today { return "409 day_over" }
  if verb is :ask and @has_ended(outing.plan) { return "409 slot_over" }
  if verb is :approve and revision != outing.revision { return "409 crew_changed" }
  if verb is :approve and not @qualifies(outing.plan) { return "409 unfit" }
  if verb is :approve and not @clashes(at).is_empty() { return "409 double_booked" }
  if verb is :launch and outing.plan.day != @today { return "409 not_today" }
  if verb is :launch and @hour.since_midnight + 30m < outing.plan.time.since_midnight {
    return "409 too_early"
  }

  if verb is :launch and @is_still_out(outing.plan) { return "409 still_out" }

  @outings[at].state = state
  if who is :captain and verb is :decline | :cancel { @tell(at) }
  "200"
}

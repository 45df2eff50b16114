// Runs generated steps on the server and on a plain model of SPEC.md and NOTES.md, which calls none
// of the server's code.
import json
import server/scenarios { TestClient }
import ./club { act, approve, approved, captain, plan, post_river, with_club }

with scenarios

type OutingAt = Int where 0 <= it <= 2
type MemberId = Int where 1 <= it <= 6
type Grade = Int where 0 <= it <= 3  // a qualification's id, or 0 for none
type Flag = green | amber | red | black
type Hand = left | right | either
type Kilos = Int where 59 <= it <= 91

type Step =
  | river(Flag)
  | reseat(OutingAt, OutingAt, MemberId?)
  | ask(OutingAt)
  | approve(OutingAt)
  | ask_and_approve(OutingAt)
  | launch(OutingAt)
  | change_member(MemberId, Hand, Kilos, Grade)

type Steps = List<Step> where it.size <= 16

data Rower { hand: Hand, kilos: Int, grade: Int }

// Two people are a pair that's steered by the first. A third is a cox.
data Outing { crew: List<Int?>, state: Text = "approved", revision: Int = 1 }

data Model { flag: Flag = :green, rowers: List<Rower>, outings: List<Outing>, notices: Int = 0 }

// The club that `with_club` sets up, with three approved crews.
fn new_model() -> Model {
  Model {
    rowers: [
      Rower { hand: :either, kilos: 75, grade: 1 },
      Rower { hand: :either, kilos: 75, grade: 2 },
      Rower { hand: :either, kilos: 75, grade: 3 },
      Rower { hand: :left, kilos: 70, grade: 0 },
      Rower { hand: :right, kilos: 80, grade: 0 },
      Rower { hand: :right, kilos: 100, grade: 0 },
    ],
    outings: [Outing { crew: [1, 5] }, Outing { crew: [2, 3] }, Outing { crew: [4, 1, 3] }],
  }
}

fn Model.can_steer(self, outing: Outing, flag: Flag) -> Bool {
  steerer = outing.crew[if outing.crew.size == 3 { 2 } else { 0 }] else return false
  @rowers[steerer - 1].grade > Int(flag)
}

fn Model.qualifies(self, outing: Outing) -> Bool {
  bow = @rowers[(outing.crew[0] else return false) - 1]
  stroke = @rowers[(outing.crew[1] else return false) - 1]
  average = F64(bow.kilos + stroke.kilos) / 2.0
  bow.hand != :right
    and stroke.hand != :left
    and 70.0 <= average <= 80.0
    and @can_steer(outing, @flag)
}

fn Model.withdraw(edit self) {
  for at in 0..@outings.size {
    if @outings[at].state == "approved" and not @qualifies(@outings[at]) {
      @outings[at].state = "withdrawn"
      @notices += 1
    }
  }
}

// Expects the request to have worked just if the model allows it.
fn Model.advance(edit self, at: Int, status: Int, is_allowed: Bool, state: Str) {
  expect status == if is_allowed { 200 } else { 409 }
  if is_allowed { @outings[at].state = state }
}

fn Model.ask(edit self, ann: TestClient, at: Int) {
  may = @outings[at].state is "draft" | "withdrawn"
  @advance(at, act(ann, at + 1, "ask").status(), may, "requested")
}

fn Model.approve(edit self, at: Int) {
  may = @outings[at].state == "requested" and @qualifies(@outings[at])
  @advance(at, approve(at + 1, @outings[at].revision).status(), may, "approved")
}

fn Model.reseat(edit self, ann: TestClient, at: Int, seat: Int, member: Int?) {
  edit outing = @outings[at]
  var crew = copy outing.crew
  crew[seat % crew.size] = member
  status = ann.patch("/outings/{at + 1}", json.object().put("crew", crew).finish()).status()
  if outing.state == "launched" {
    expect status == 409
  } else if member is not none and crew.count(each => each == member) > 1 {
    expect status == 400
  } else {
    expect status == 200
    if crew != outing.crew {
      outing = Outing { crew, state: "draft", revision: outing.revision + 1 }
    }
  }
}

fn Model.take_step(edit self, ann: TestClient, step: Step) {
  match step {
    :river(flag) => {
      expect post_river(flag.name).status() == 200
      @flag = flag
      @withdraw()
    }
    :reseat(at, seat, member) => @reseat(ann, at, seat, member)
    :ask(at) => @ask(ann, at)
    :approve(at) => @approve(at)
    :ask_and_approve(at) => {
      @ask(ann, at)
      @approve(at)
    }
    :launch(at) => {
      may = @outings[at].state == "approved"
      @advance(at, act(ann, at + 1, "launch").status(), may, "launched")
    }
    :change_member(id, hand, kilos, grade) => {
      held = if grade == 0 { "null" } else { "{grade}" }
      body = "\{\"side\":\"{hand.name}\",\"weight_kg\":{kilos},\"qualification_id\":{held}}"
      expect captain().patch("/members/{id}", body).status() == 200
      @rowers[id - 1] = Rower { hand, kilos, grade }
      @withdraw()
    }
  }
}

fn Model.compare(self, ann: TestClient, asked: Flag) {
  listed = ann.get("/outings")
  var grounded = List<Int>()
  for at, outing in @outings {
    expect listed.text_at("items.{at}.state") == outing.state
    if outing.state == "launched" { continue }
    expect (listed.int_at("items.{at}.problems.size") == 0) == @qualifies(outing)
    if not @can_steer(outing, asked) { grounded.push(at + 1) }
  }

  answer = captain().get("/river/grounded?status={asked.name}")
  expect grounded
    == List.filled_by(answer.int_at("crews.size"), at => answer.int_at("crews.{at}.outing_id"))
  expect ann.get("/notices").int_at("items.size") == @notices
}

test "the server agrees with a plain model of the club" (steps: Steps) {
  set_time_limit(5m)
  with_club(ann => {
    var model = new_model()
    for outing in model.outings { _ = approved(ann, plan(outing.crew, outing.crew.size - 1)) }
    for at, step in steps {
      model.take_step(ann, step)
      model.compare(ann, Flag.all[at % 4])
    }
  })
}

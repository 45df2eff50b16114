// Stopping crews. A change to the river, its rules, a member or a boat can leave a crew unfit. If
// it's waiting, its approval is withdrawn, and if it's on the water, it may be recalled.
import error
import format { Flat }
import json { Json }
import sql
import server/db { Tx }
import ./access
import ./board { OutingRow }
import ./calendar { Now }
import ./fitness { Requirement }
import ./lifecycle { Facts, Survey }
import ./notices
import ./river

// Which crews a change can stop. One that's on the water is only recalled for the river, or for the
// qualification of whoever steers it.
pub type Reach = waiting | waiting_and_launched

// The reply to a change: the record as it is now, and the crews that were stopped, in order of id.
// Only `apply` can make one, so a handler can't leave any out.
pub type Outcome<T> {
  pub readonly changed: Flat<T>,
  pub readonly withdrawn_outing_ids: List<Int>,
  pub readonly recalled_outing_ids: List<Int>,
}

pub Outcome<T: Json> is Json

// Makes a change by calling `write`, and stops the crews that it leaves unfit, all in the caller's
// transaction. The order matters:
// 1. The clock is read once, so the change and all of its notices have the same time.
// 2. The launched crews are surveyed before the write. One that's been recalled already is only
//    recalled again if this change is what stops it qualifying, or closes the river.
// 3. Crews are rechecked after the write, so that they're judged by the new records.
// 4. Recalls come last. They're the more urgent, and notices are listed newest first.
// main.stet claims that every route keeps to this.
pub fn apply<T>(
  edit tx: Tx,
  reach: Reach,
  write: fn(edit Tx, Now) -> T fails error.Error,
) -> Outcome<T> {
  // The reply names the crews that were withdrawn and recalled.
  claim if succeeds { walk(pass: :withdraw) returned result.withdrawn_outing_ids }
  claim if succeeds and reach is :waiting_and_launched {
    any survey(_, _) returned taken {
      walk(pass: :recall(taken)) returned result.recalled_outing_ids
    }
  }

  claim if succeeds and reach is :waiting {
    result.recalled_outing_ids.is_empty()
      and every walk(_, pass, _, _) returned _ { pass is :withdraw }
  }

  // Nothing can expire between saving what has expired and rechecking the rest. They're judged by
  // what the river requires after that, and so after the write.
  claim before walk(_, pass, required, then) {
    if pass is not :survey {
      board.save_expired_approvals(_, then) returned _
        and after board.save_expired_approvals(_, _) returned _ {
          river.requirement_now(_) returned required
        }
    }
  }

  now = calendar.now()
  before = if reach is :waiting_and_launched { some(survey(edit tx, now)) } else { none }
  changed = write(edit tx, now)

  board.save_expired_approvals(edit tx, now)
  required = river.requirement_now(edit tx)
  withdrawn_outing_ids = walk(edit tx, :withdraw, required, now)
  recalled_outing_ids: List<Int> = if before is some(taken) {
    walk(edit tx, :recall(taken), required, now)
  } else {
    []
  }

  Outcome { changed: Flat(changed), withdrawn_outing_ids, recalled_outing_ids }
}

fn survey(edit tx: Tx, now: Now) -> Survey {
  claim if succeeds {
    river.requirement_now(_) returned result.required
      and any walk(_, pass, required, _) returned ids {
        pass is :survey
          and required == result.required
          and every id in ids { result.qualified.has(id) }
      }
  }

  required = river.requirement_now(edit tx)
  Survey { required, qualified: Set.of(walk(edit tx, :survey, required, now)) }
}

// ## Walking through the crews

type Pass = survey | withdraw | recall(Survey)

fn Pass.search(self) -> sql.Statement<OutingRow> {
  match self {
    :withdraw => "select * from {access.outings()} where state = 'approved' order by id"
    :survey | :recall(_) => "select * from {access.outings()} where state = 'launched' order by id"
  }
}

// Returns whether the crew was qualified, was withdrawn or was recalled, whichever the pass is for.
fn Pass.visit(self, edit tx: Tx, facts: Facts) -> Bool {
  match self {
    :survey => return facts.crew.steering_problem(facts.required) is none
    :withdraw => {
      move = lifecycle.recheck(facts) else return false
      board.save(edit tx, move)
      notices.send(edit tx, facts, move)
    }
    :recall(before) => {
      recall = lifecycle.recall(facts, before) else return false
      board.save_recall(edit tx, recall)
      notices.send_recall(edit tx, facts, recall)
    }
  }

  true
}

// Visits every crew that the pass searches for, and returns the ids of those for which that's true.
fn walk(edit tx: Tx, pass: Pass, required: Requirement, now: Now) -> List<Int> {
  claim if succeeds {
    any Tx.all<OutingRow>(_, _) returned found {
      every row in found { was_judged(row, pass, required, result) }
    }
  }

  claim before board.load_all(_, _, then) { then == now }

  // Each withdrawal and each recall is saved and reported, and none is saved without a notice.
  claim if succeeds {
    after lifecycle.recheck(_) returned answer {
      if answer is some(lost) {
        board.save(move: lost) returned _ and result.has(lost.outing_id)
      }
    }
  }

  claim if succeeds {
    after lifecycle.recall(_, _) returned answer {
      if answer is some(call) {
        board.save_recall(recall: call) returned _ and result.has(call.outing_id)
      }
    }
  }

  claim after board.save(_, saved) returned _ { notices.send(move: saved) called }
  claim after board.save_recall(_, saved) returned _ { notices.send_recall(recall: saved) called }

  found = tx.all<OutingRow>(pass.search())
  var picked = List<Int>()
  for batch in found.chunks(board.batch_size) {
    invariant every row in found {
      was_judged(row, pass, required, picked) or any later in _rest.remaining() { later.has(row) }
    }

    spec earlier = picked
    for at, outing in board.load_all(edit tx, batch, now) {
      invariant every id in earlier { picked.has(id) }
      invariant every row in batch[..at] { was_judged(row, pass, required, picked) }

      facts = outing.facts(required)
      if pass.visit(edit tx, facts) { picked.push(facts.outing_id) }
    }
  }

  picked
}

// A survey has picked this outing if someone qualified steers it, or the pass's rule has been
// asked.
spec fn was_judged(row: OutingRow, pass: Pass, required: Requirement, picked: [Int]) -> Bool {
  match pass {
    :survey => picked.has(row.id.value) or any board.Outing.facts(_, _) returned facts {
      facts.outing_id == row.id.value and not fitness.is_well_steered(facts.crew, required)
    }
    :withdraw => any lifecycle.recheck(facts) returned _ { facts.outing_id == row.id.value }
    :recall(_) => any lifecycle.recall(facts, _) returned _ { facts.outing_id == row.id.value }
  }
}

// Calls in the crews on the water that no longer qualify.
import sql
import server/db { Tx }
import ./access
import ./board { OutingRow }
import ./calendar { Now }
import ./fitness { Requirement }
import ./lifecycle { Survey }
import ./notices
import ./river

fn launched() -> sql.Statement<OutingRow> {
  "select * from {access.outings()} where state = 'launched' order by id"
}

// Call this just before changing the river, its rules or a member's qualification.
pub fn survey(edit tx: Tx, now: Now) -> Survey {
  claim if succeeds { river.requirement_now(_) returned result.required }

  // Every launched outing that's found is noted if it has someone qualified steering.
  claim if succeeds {
    any Tx.all<OutingRow>(_, _) returned found {
      every row in found { was_surveyed(row, result.required, result.qualified) }
    }
  }

  required = river.requirement_now(edit tx)
  out = tx.all<OutingRow>(launched())
  var qualified = Set<Int>()
  for batch in out.chunks(board.batch_size) {
    invariant every row in out {
      was_surveyed(row, required, qualified) or any later in _rest.remaining() { later.has(row) }
    }

    spec earlier = qualified
    for at, outing in board.load_all(edit tx, batch, now) {
      invariant every id: Int {
        if earlier.has(id) { qualified.has(id) }
      }

      invariant every row in batch[..at] { was_surveyed(row, required, qualified) }

      facts = outing.facts(required)
      if facts.crew.steering_problem(required) is none { qualified.add(facts.outing_id) }
    }
  }

  Survey { required, qualified }
}

spec fn was_surveyed(row: OutingRow, required: Requirement, qualified: Set<Int>) -> Bool {
  qualified.has(row.id.value) or any board.Outing.facts(_, _) returned facts {
    facts.outing_id == row.id.value and not fitness.is_well_steered(facts.crew, required)
  }
}

// Call this just after that change, in the same transaction. Returns the ids of the outings that it
// recalled.
pub fn recall_unqualified(edit tx: Tx, before: Survey, now: Now) -> List<Int> {
  // No crew is recalled without a notice.
  claim after board.save_recall(_, saved) returned _ { notices.send_recall(recall: saved) called }

  // Every launched outing that's found is considered, and each recall is saved and reported.
  claim if succeeds {
    any Tx.all<OutingRow>(_, _) returned found {
      every row in found { was_considered(row) }
    }
  }

  claim if succeeds {
    after lifecycle.recall(_, _) returned answer {
      if answer is some(call) {
        board.save_recall(recall: call) returned _ and result.has(call.outing_id)
      }
    }
  }

  required = river.requirement_now(edit tx)
  out = tx.all<OutingRow>(launched())
  var recalled = List<Int>()
  for batch in out.chunks(board.batch_size) {
    invariant every row in out {
      was_considered(row) or any later in _rest.remaining() { later.has(row) }
    }

    for at, outing in board.load_all(edit tx, batch, now) {
      invariant every row in batch[..at] { was_considered(row) }

      facts = outing.facts(required)
      recall = lifecycle.recall(facts, before) else continue
      board.save_recall(edit tx, recall)
      notices.send_recall(edit tx, facts, recall)
      recalled.push(recall.outing_id)
    }
  }

  recalled
}

spec fn was_considered(row: OutingRow) -> Bool {
  any lifecycle.recall(checked, _) returned _ { checked.outing_id == row.id.value }
}

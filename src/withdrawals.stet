// Takes approval away from the waiting crews that no longer qualify.
import server/db { Tx }
import ./access
import ./board { OutingRow }
import ./calendar { Now }
import ./lifecycle
import ./notices
import ./river

// Call this in the transaction that changes anything which an approval relied on: the river, its
// rules, a member or a boat. Returns the ids of the outings that lost their approval.
pub fn withdraw_unfit(edit tx: Tx, now: Now) -> List<Int> {
  // No approval is withdrawn without a notice.
  claim after board.save(_, saved) returned _ { notices.send(move: saved) called }

  // Every waiting outing that's found is rechecked, and each withdrawal is saved and reported.
  claim if succeeds {
    any Tx.all<OutingRow>(_, _) returned found {
      every row in found { was_rechecked(row) }
    }
  }

  claim if succeeds {
    after lifecycle.recheck(_) returned answer {
      if answer is some(lost) {
        board.save(move: lost) returned _ and result.has(lost.outing_id)
      }
    }
  }

  // Nothing can expire between saving what has expired and rechecking the rest.
  claim before board.load_all(_, _, then) { board.save_expired_approvals(_, then) returned _ }

  board.save_expired_approvals(edit tx, now)
  required = river.requirement_now(edit tx)
  waiting =
    tx.all<OutingRow>("select * from {access.outings()} where state = 'approved' order by id")
  var withdrawn = List<Int>()
  for batch in waiting.chunks(board.batch_size) {
    invariant every row in waiting {
      was_rechecked(row) or any later in _rest.remaining() { later.has(row) }
    }

    for at, outing in board.load_all(edit tx, batch, now) {
      invariant every row in batch[..at] { was_rechecked(row) }

      facts = outing.facts(required)
      move = lifecycle.recheck(facts) else continue
      board.save(edit tx, move)
      notices.send(edit tx, facts, move)
      withdrawn.push(move.outing_id)
    }
  }

  withdrawn
}

spec fn was_rechecked(row: OutingRow) -> Bool {
  any lifecycle.recheck(checked) returned _ { checked.outing_id == row.id.value }
}

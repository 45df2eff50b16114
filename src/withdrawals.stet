// Takes approval away from the waiting crews that no longer qualify.
import server/db { Tx }
import ./access
import ./board { OutingRow }
import ./lifecycle
import ./notices
import ./river

// Call this in the transaction that changes anything which an approval relied on: the river, its
// rules, a member or a boat. Returns the ids of the outings that lost their approval.
pub fn withdraw_unfit(edit tx: Tx) -> List<Int> {
  // No approval is withdrawn without a notice.
  claim after board.save(_, saved) returned _ { notices.send(move: saved) called }

  required = river.requirement_now(edit tx)
  waiting =
    tx.all<OutingRow>("select * from {access.outings()} where state = 'approved' order by id")
  var withdrawn = List<Int>()
  for batch in waiting.chunks(board.batch_size) {
    for outing in board.load_all(edit tx, batch) {
      facts = outing.facts(required)
      move = lifecycle.recheck(facts) else continue
      board.save(edit tx, move)
      notices.send(edit tx, facts, move)
      withdrawn.push(move.outing_id)
    }
  }

  withdrawn
}

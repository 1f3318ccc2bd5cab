// Proves that the wiring of a running puzzle only gets out through its saved targets and looks.
// Each function makes one call twice, on streets that differ only in a wiring, and compares what
// happens. None of this is ever run. Any export that main.stet lets reach a wiring needs one here.
import calls { Seen }
import server/backend { Now, Tx, User }
import ../share/dealing { Tangle }
import ../share/lights { House }
import ./evenings { Setup }
import ./puzzles
import ./sitting_out
import ./state { State }

type Reply<T, E> = sent(T) | refused(E)

fn reply<T, E>(call: fn() -> T fails E) -> Reply<T, E> {
  :sent(call() catch refusal { return :refused(refusal) })
}

// Any other wiring for one puzzle, on any street.
pub data Rewiring { street_id: Text, number: Int, tangle: Tangle }

fn Rewiring.is_of_running_puzzle(self, db: State) -> Bool {
  db.puzzles.get((@street_id, @number))?.outcome is some(:running)
}

fn Rewiring.applied_to(self, db: State) -> State {
  var rewired = copy db
  rewired.tangles.replace(@street_id, @number, @tangle)
  rewired
}

pub fn latest_puzzle_hides_wiring(
  user: User,
  db: State,
  now: Now,
  street_id: Text,
  rewiring: Rewiring,
) -> ProofOnly<Bool> fails nothing {
  claim result

  if not rewiring.is_of_running_puzzle(db) { return proof_only(true) }
  rewired = rewiring.applied_to(db)
  first = reply(() => puzzles.latest(user, db, now, street_id))
  second = reply(() => puzzles.latest(user, rewired, now, street_id))
  proof_only(identical(first, second))
}

pub fn numbered_puzzle_hides_wiring(
  user: User,
  db: State,
  now: Now,
  street_id: Text,
  number: Int,
  rewiring: Rewiring,
) -> ProofOnly<Bool> fails nothing {
  claim result

  if not rewiring.is_of_running_puzzle(db) { return proof_only(true) }
  rewired = rewiring.applied_to(db)
  first = reply(() => puzzles.numbered(user, db, now, street_id, number))
  second = reply(() => puzzles.numbered(user, rewired, now, street_id, number))
  proof_only(identical(first, second))
}

// A refusal saves nothing, so one that depended on the wiring would be a free look. If the
// two streets see the same lights, their puzzles end alike too. Its own claims rule out other
// tables.
pub fn reveal_hides_wiring(
  user: User,
  edit db: State,
  edit tx: Tx,
  street_id: Text,
  seen: Seen<Setup>,
  rewiring: Rewiring,
) -> ProofOnly<Bool> fails nothing {
  claim result

  var rewired = rewiring.applied_to(db)
  var other_tx = copy tx
  first = reply(() => evenings.reveal_tonight(user, edit db, edit tx, street_id, seen))

  // allow(lost-edit): the second street is only for comparing.
  second = reply(() => evenings.reveal_tonight(user, edit rewired, edit other_tx, street_id, seen))
  spec saw_the_same = identical(db.evenings.contents(), rewired.evenings.contents())
  spec saved_the_same = identical(db.puzzles.contents(), rewired.puzzles.contents())
  proof_only(
    identical(first, second) and identical(tx, other_tx) and (saved_the_same or not saw_the_same)
  )
}

// Here a refusal that depended on the wiring would be a free look at the new target. If the two
// streets get the same target, they save the same puzzle. Its own claims rule out other rows.
pub fn sitting_out_hides_wiring(
  user: User,
  edit db: State,
  edit tx: Tx,
  street_id: Text,
  number: Int,
  house: House,
  rewiring: Rewiring,
) -> ProofOnly<Bool> fails nothing {
  claim result

  var rewired = rewiring.applied_to(db)
  var other_tx = copy tx
  first = reply(() => sitting_out.sit_out(user, edit db, edit tx, street_id, number, house))

  // allow(lost-edit): the second street is only for comparing.
  second =
    reply(() => sitting_out.sit_out(user, edit rewired, edit other_tx, street_id, number, house))
  (saved, other) = (db.puzzles.get((street_id, number)), rewired.puzzles.get((street_id, number)))
  proof_only(
    identical(first, second)
      and identical(tx, other_tx)
      and (identical(saved, other) or saved?.target != other?.target)
  )
}

// Taking a household out of the running puzzle, so that the rest of the street can play on.
import calls
import server/backend { User }
import ../share/lights { House }
import ./access
import ./puzzles
import ./state { Puzzle, State }

export mutation sit_out(
  user: User,
  edit db: State,
  street_id: Text,
  puzzle_number: Int,
  house: House,
) {
  // The wiring is consulted once, and nothing is refused after that.
  claim before move_target(_, _, _, _) { move_target never called }
  claim if fails { move_target never called }

  // What it gives goes nowhere but this puzzle's target. So no switch moves, and no look is changed
  // or given back.
  claim identical(db, State { ..old db, puzzles: db.puzzles })
  claim db.puzzles.differs_only_at(old db.puzzles, (street_id, puzzle_number))

  viewer = access.viewer(db, user, street_id)
  var puzzle = puzzles.still_running(db, street_id, puzzle_number)
  lot = puzzles.lot_at(puzzle, house)
  viewer.check_may_sit_out(lot.household_id)
  if lot.is_sitting_out { fail calls.invalid("That household is already sitting out.") }
  puzzle.lots[house].is_sitting_out = true
  if puzzle.count_in_play() < state.min_in_play {
    fail calls.invalid("A puzzle needs two households in play, so nobody else can sit out.")
  }

  move_target(edit db, street_id, puzzle_number, puzzle)
}

// This reads the secret wiring, and returns nothing. So the new target only gets out once it's
// saved.
pub fn move_target(edit db: State, street_id: Str, number: Int, puzzle: Puzzle) {
  tangle = db.tangles.read(street_id, number) else panic("each puzzle has a wiring")
  answer = lights.with_fixed(tangle.answer, puzzle.fixed(), db.switches(street_id, number, puzzle))
  db.puzzles.put((street_id, number), Puzzle {
    ..puzzle,
    target: lights.lit_by(tangle.wiring, answer),
  })
}

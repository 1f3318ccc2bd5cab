// Taking a household out of the running puzzle, so that the rest of the street can play on.
import calls
import server/backend { Tx, User }
import ../share/lights { House, Switch, Switches }
import ./access
import ./puzzles
import ./state { Puzzle, State }

spec fn may_sit_out(
  db: State,
  tx: Tx,
  user_id: Str,
  street_id: Str,
  number: Int,
  house: House,
) -> Bool {
  db.streets.row(street_id) is some(street)
    and db.puzzles.row((street_id, number)) is some(puzzle)
    and puzzle.outcome is :running
    and puzzle.lots.get(house) is some(lot)
    and not lot.is_sitting_out
    and puzzle.count_in_play() > 2
    and (db.lives_in(street_id, user_id, lot.household_id)
      or (street.organizer_id == user_id
        and db.is_household_missing(tx.members, street_id, lot.household_id, tx.now)))
}

// Whether the households in play could set the street like this, given how the others left it.
spec fn can_be_set(db: State, street_id: Str, number: Int, puzzle: Puzzle, on: Switches) -> Bool {
  every switch: Switch {
    if puzzle.lots.get(lights.house_of(switch))?.is_sitting_out == true {
      lights.has(on, switch) == db.is_on(street_id, number, puzzle, switch)
    } else {
      lights.has(puzzle.shape.dealt(), switch) or not lights.has(on, switch)
    }
  }
}

// The rules make sure at each deal that its answer only has switches that were dealt.
spec fn is_winnable(db: State, street_id: Str, number: Int) -> Bool {
  db.puzzles.row((street_id, number)) is some(puzzle)
    and db.tangles.saved(street_id, number) is some(tangle)
    and if (tangle.answer & ~puzzle.shape.dealt()) == 0 {
      any on: Switches {
        can_be_set(db, street_id, number, puzzle, on)
          and lights.effect(tangle.wiring, on) == puzzle.target
      }
    }
}

export mutation sit_out(
  user: User,
  edit db: State,
  edit tx: Tx,
  street_id: Text,
  puzzle_number: Int,
  house: House,
) {
  spec is_allowed = may_sit_out(old db, old tx, user.id, street_id, puzzle_number, house)
  claim succeeds == is_allowed

  // That house then sits out, and the others are as they were.
  claim if succeeds {
    (old db).puzzles.row((street_id, puzzle_number)) is some(earlier)
      and db.puzzles.row((street_id, puzzle_number)) is some(saved)
      and saved.outcome is :running
      and every place, lot in saved.lots {
        lot.is_sitting_out == (place == house or earlier.lots[place].is_sitting_out)
      }
  }

  // It never leaves the rest of the street with a target that they can't make.
  claim if succeeds { is_winnable(db, street_id, puzzle_number) }

  // The wiring is only consulted once that's settled, and nothing is refused afterward.
  claim before move_target(_, _, _, _) { is_allowed and move_target never called }
  claim if fails { move_target never called }

  // What it gives goes nowhere but this puzzle's target. So no switch moves, and no look is changed
  // or given back.
  claim identical(db, State { ..old db, puzzles: db.puzzles })
  claim db.puzzles.differs_only_at(old db.puzzles, (street_id, puzzle_number))

  viewer = access.viewer(db, user, street_id)
  var puzzle = puzzles.still_running(db, street_id, puzzle_number)
  lot = puzzles.lot_at(puzzle, house)
  viewer.check_may_sit_out(db, tx, lot.household_id)
  if lot.is_sitting_out { fail calls.invalid("That household is already sitting out.") }
  if not puzzle.can_spare_one() {
    fail calls.invalid("A puzzle needs two households in play, so nobody else can sit out.")
  }

  puzzle.lots[house].is_sitting_out = true
  move_target(edit db, street_id, puzzle_number, puzzle)
}

// This reads the secret wiring, and returns nothing. So the new target only gets out once it's
// saved.
pub fn move_target(edit db: State, street_id: Str, number: Int, puzzle: Puzzle) {
  claim is_winnable(db, street_id, number)

  tangle = db.tangles.read(street_id, number) else panic("each puzzle has a wiring")
  answer = lights.with_fixed(tangle.answer, puzzle.fixed(), db.switches(street_id, number, puzzle))
  moved = Puzzle { ..puzzle, target: lights.lit_by(tangle.wiring, answer) }
  spec saved = moved
  db.puzzles.put((street_id, number), moved)
  prove if (tangle.answer & ~saved.shape.dealt()) == 0 {
    can_be_set(db, street_id, number, saved, answer)
  }
}

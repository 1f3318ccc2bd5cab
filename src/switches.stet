// What a household does with its switches.
import calls
import server/backend { User }
import ../share/lights { Switch }
import ./access
import ./puzzles
import ./state { Puzzle, State }

// Whether this person lives in the household that was dealt this switch, and is still in play.
spec fn holds(db: State, user_id: Str, street_id: Str, number: Int, switch: Switch) -> Bool {
  house = lights.house_of(switch)
  db.streets.row(street_id) is not none
    and db.puzzles.row((street_id, number)) is some(puzzle)
    and puzzle.outcome is :running
    and lights.has(puzzle.shape.dealt(), switch)
    and db.residents.row((street_id, user_id))?.household_id == puzzle.lots[house].household_id
    and not puzzle.sits_out(puzzle.lots[house].household_id)
}

// The rules make sure of this at each deal, and that each house keeps its household.
spec fn has_own_houses(db: State, street_id: Str, number: Int) -> Bool {
  db.puzzles.row((street_id, number)) is some(puzzle)
    and state.are_different_households(puzzle.lots)
}

// Whether a look would find this switch on.
spec fn is_set(db: State, street_id: Str, number: Int, switch: Switch) -> Bool {
  db.puzzles.row((street_id, number)) is some(puzzle)
    and db.is_on(street_id, number, puzzle, switch)
}

// This takes the new position and not a flip, so two housemates who both turn a switch on agree.
export mutation set(
  user: User,
  edit db: State,
  switch: Switch,
  is_on: Bool,
  street_id: Text,
  puzzle_number: Int,
) {
  // A household can set every switch that it was dealt until it sits out, and nobody else can.
  spec is_theirs = holds(old db, user.id, street_id, puzzle_number, switch)
  spec is_well_dealt = has_own_houses(old db, street_id, puzzle_number)
  claim if succeeds { is_theirs }
  claim if is_theirs and is_well_dealt { succeeds }

  // That switch is then as they asked, and no other has moved.
  claim if succeeds {
    every other: Switch {
      is_set(db, street_id, puzzle_number, other)
        == if other == switch { is_on } else { is_set(old db, street_id, puzzle_number, other) }
    }
  }

  // Someone who is playing is never taken for missing by an earlier knock.
  claim if succeeds and db.household_of(street_id, user.id) is some(home) {
    db.open_household_knock(street_id, home) is none
  }

  viewer = access.viewer(db, user, street_id)
  puzzle = puzzles.still_running(db, street_id, puzzle_number)
  viewer.check_holds(puzzle, switch)
  check_not_sitting_out(puzzle, viewer.home())
  key = (street_id, puzzle_number, viewer.home())
  var hand = db.hand(key)
  hand.on = lights.with_switch(hand.on, switch, is_on)
  db.hands.put(key, hand)
  db.answer_household_knock(street_id, viewer.home())
}

// Tells the organizer whether this household has finished with its switches for an evening.
export mutation set_ready(
  user: User,
  edit db: State,
  street_id: Text,
  puzzle_number: Int,
  evening: Int,
  is_ready: Bool,
) {
  claim if succeeds and db.household_of(street_id, user.id) is some(home) {
    db.open_household_knock(street_id, home) is none
  }

  household_id = access.viewer(db, user, street_id).home()
  puzzle = puzzles.still_running(db, street_id, puzzle_number)
  if puzzle.house_of(household_id) is none {
    fail calls.forbidden("Your household has no switches in this puzzle.")
  }

  check_not_sitting_out(puzzle, household_id)
  puzzles.check_is_next(db, street_id, puzzle_number, evening)
  key = (street_id, puzzle_number, household_id)
  db.hands.put(key, state.Hand { ..db.hand(key), ready_for: if is_ready { evening } else { none } })
  db.answer_household_knock(street_id, household_id)
}

fn check_not_sitting_out(puzzle: Puzzle, household_id: Str) {
  if puzzle.sits_out(household_id) {
    fail calls.forbidden("Your household is sitting out, so its switches stay as they are.")
  }
}

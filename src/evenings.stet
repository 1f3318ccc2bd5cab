// The street's one look each evening.
import calls { Seen }
import server/backend { Tx, User }
import ../share/lights { Look, Switches }
import ./access
import ./nights
import ./puzzles
import ./state { Evening, Puzzle, State, Timing }

// What the organizer was shown when they chose to spend the look. `evening` counts from 1, and
// `fixed` has the switches of those who sit out, since that may not change the target.
pub data Setup { puzzle: Int, evening: Int, switches: Switches, fixed: Switches = 0 }

spec fn is_due(db: State, user_id: Str, now: Moment, street_id: Str, seen: Setup) -> Bool {
  db.streets.row(street_id) is some(street)
    and street.organizer_id == user_id
    and db.puzzles.row((street_id, seen.puzzle)) is some(puzzle)
    and puzzle.outcome is :running
    and not db.must_wait(street_id, street, now)
    and seen.evening == db.next_evening(street_id, seen.puzzle)
    and seen.switches == db.switches(street_id, seen.puzzle, puzzle)
    and seen.fixed == puzzle.fixed()
}

export mutation reveal_tonight(
  user: User,
  edit db: State,
  edit tx: Tx,
  street_id: Text,
  seen: Seen<Setup>,
) {
  // The organizer gets the look whenever the street is due one, unless their screen is out of date.
  claim succeeds == is_due(old db, user.id, old tx.now, street_id, seen.value)

  // That look is saved, and is of the switches that they saw.
  claim if succeeds {
    (old db).streets.row(street_id) is some(street)
      and db.evenings.row((street_id, nights.evening_at(old tx.now, street.zone))) is some(evening)
      and evening.puzzle == seen.value.puzzle
      and evening.look.switches == seen.value.switches
  }

  // The wiring is only consulted for a look that's due, and nothing is refused after that.
  claim before record_look(_, _, _, _, _) {
    is_due(old db, user.id, old tx.now, street_id, seen.value) and record_look never called
  }

  claim if fails { record_look never called }

  // What it shows goes nowhere but the look, and the puzzle's outcome.
  claim identical(db, State {
    ..old db,
    evenings: db.evenings,
    puzzles: db.puzzles,
    organizer_knocks: db.organizer_knocks,
  })

  claim db.puzzles.differs_only_at(old db.puzzles, (street_id, seen.value.puzzle))

  // It answers a knock for the organizer, whatever it shows.
  claim if succeeds { db.has_answered_organizer_knock(old db, street_id) }

  viewer = access.organizer(db, user, street_id)
  number = seen.value.puzzle
  puzzle = puzzles.still_running(db, street_id, number)
  zone = viewer.street.zone
  if db.next_look_at(street_id, viewer.street, tx.now) is some(opening) {
    when = nights.describe(opening, tx.now, zone)
    fail calls.invalid("The street has had its look. The next is on {when}.")
  }

  seen.check_unchanged(
    Setup {
      puzzle: number,
      evening: db.next_evening(street_id, number),
      switches: db.switches(street_id, number, puzzle),
      fixed: puzzle.fixed(),
    },
    "The street has changed since you looked. Check the switches, and press again.",
  )
  db.answer_organizer_knock(street_id)
  record_look(edit db, street_id, number, puzzle, Timing { at: tx.now, zone })
}

// This reads the secret wiring, and returns nothing. So the lights only get out as a saved evening,
// which the rules allow once a day.
pub fn record_look(edit db: State, street_id: Str, number: Int, puzzle: Puzzle, timing: Timing) {
  claim db.evenings.row((street_id, nights.evening_at(timing.at, timing.zone))) is some(evening)
    and evening.puzzle == number
    and evening.look.switches == (old db).switches(street_id, number, puzzle)

  tangle = db.tangles.read(street_id, number) else panic("each puzzle has a wiring")
  switches = db.switches(street_id, number, puzzle)
  look = Look { switches, lit: lights.lit_by(tangle.wiring, switches) }
  date = nights.evening_at(timing.at, timing.zone)
  db.evenings.insert((street_id, date), Evening { puzzle: number, look, timing })
  if look.lit == puzzle.target {
    db.puzzles.put((street_id, number), Puzzle { ..puzzle, outcome: :solved })
  }
}

// Dealing a puzzle, showing it, and giving it up.
import calls { Seen }
import time { Date }
import server/backend { After, Now, Tx, User }
import server/members { Members }
import ../share/dealing { Noise }
import ../share/lights { Bulbs, HandSize, House, HouseCount, Look, Shape, Switches, Wiring }
import ./access { Viewer }
import ./nights
import ./state { Lot, State }

pub type Outcome = state.Outcome

pub data ShownHouse { name: Text, is_ready: Bool, is_sitting_out: Bool = false }

// `fixed` has the switches of the households that sit out, and `can_spare_one` says whether another
// could. `dates` has one for each look. `next_look_at` is none if tonight's is still to come, and
// `next_look_text` gives it on the street's clocks. `wiring` is none until the puzzle is over.
pub data Puzzle {
  number: Int,
  outcome: Outcome,
  shape: Shape,
  houses: List<ShownHouse>,
  my_house: House?,
  target: Bulbs,
  switches: Switches,
  fixed: Switches = 0,
  can_spare_one: Bool = false,
  looks: List<Look>,
  dates: List<Date>,
  next_look_at: Moment?,
  next_look_text: Text?,
  wiring: Wiring?,
}

// The notebook works from this, so it needs the switches as they're set, every look at this puzzle,
// and none at another.
spec fn is_as_saved(sent: Puzzle, db: State, street_id: Str) -> Bool {
  db.puzzles.row((street_id, sent.number)) is some(saved)
    and sent.shape == saved.shape
    and sent.target == saved.target
    and sent.outcome == saved.outcome
    and sent.switches == db.switches(street_id, sent.number, saved)
    and sent.fixed == saved.fixed()
    and every look: Look {
      sent.looks.has(look) == db.has_seen(street_id, sent.number, look)
    }
}

// A time is given just when the street has to wait, and it doesn't have to wait past that time.
spec fn has_true_wait(sent: Puzzle, db: State, street_id: Str, now: Moment) -> Bool {
  db.streets.row(street_id) is some(street)
    and (sent.next_look_at is none) != db.must_wait(street_id, street, now)
    and not db.must_wait(street_id, street, sent.next_look_at else now)
}

// Gives the puzzle that was dealt last, even if it's over.
export query latest(user: User, db: State, now: Now, street_id: Text) -> Puzzle? {
  claim succeeds == access.is_on_street(db, user.id, street_id)
  claim if succeeds and result is some(sent) {
    sent.number == db.latest_puzzle(street_id) and is_as_saved(sent, db, street_id)
  }

  claim if succeeds and result is some(sent) { has_true_wait(sent, db, street_id, now) }

  viewer = access.viewer(db, user, street_id)
  number = db.latest_puzzle(street_id)
  db.puzzles.get((street_id, number)).map(puzzle => shown(db, viewer, now, number, puzzle))
}

export query numbered(user: User, db: State, now: Now, street_id: Text, number: Int) -> Puzzle {
  claim succeeds
    == (access.is_on_street(db, user.id, street_id)
      and db.puzzles.row((street_id, number)) is not none)
  claim if succeeds {
    result.number == number and is_as_saved(result, db, street_id)
  }

  viewer = access.viewer(db, user, street_id)
  puzzle = db.puzzles.get((street_id, number)) else fail calls.not_found("There's no such puzzle.")
  shown(db, viewer, now, number, puzzle)
}

fn shown(db: State, viewer: Viewer, now: Moment, number: Int, puzzle: state.Puzzle) -> Puzzle {
  proved require db.puzzles.row((viewer.street_id, number)) == puzzle
  claim result.number == number and is_as_saved(result, db, viewer.street_id)

  street_id = viewer.street_id
  evenings = db.evenings_of(street_id, number)
  next_look_at = db.next_look_at(street_id, viewer.street, now)
  Puzzle {
    number,
    outcome: puzzle.outcome,
    shape: puzzle.shape,
    houses: puzzle.lots.map(lot => ShownHouse {
      name: db.house_name(street_id, lot),
      is_ready: not lot.is_sitting_out
        and db.hand((street_id, number, lot.household_id)).ready_for == evenings.size + 1,
      is_sitting_out: lot.is_sitting_out,
    }),
    my_house: puzzle.house_of(viewer.household_id else ""),
    target: puzzle.target,
    switches: db.switches(street_id, number, puzzle),
    fixed: puzzle.fixed(),
    can_spare_one: puzzle.can_spare_one(),
    looks: evenings.map(((_, look)) => look),
    dates: evenings.map(((date, _)) => date),
    next_look_at,
    next_look_text: next_look_at.map(at => nights.describe(at, now, viewer.street.zone)),
    wiring: viewer.finished_wiring(db, number),
  }
}

// `households` are the ids of those that the organizer was shown.
export mutation deal(
  _user: User,
  street_id: Text,
  households: Seen<List<Text>>,
  switches_each: HandSize,
) -> After<Deal, ()> {
  // Anyone can test a guess against the target, so all of the noise is fresh from the system.
  claim succeeds and any Random.bytes(_) returned bytes { result.value.noise == bytes }
  claim never uses Viewer.finished_wiring

  After(Deal { street_id, households, switches_each, noise: Random.bytes(dealing.noise_size) })
}

data Deal { street_id: Text, households: Seen<List<Text>>, switches_each: HandSize, noise: Noise }

Deal is backend.Change {
  fn save(self, user: User, edit db: State, edit tx: Tx) {
    spec dealt = (@street_id, (old db).latest_puzzle(@street_id) + 1)

    // The wiring is the one that the noise gives, and only its target is saved in the open.
    claim if succeeds {
      db.puzzles.row(dealt) is some(puzzle)
        and db.tangles.saved(dealt.0, dealt.1) == dealing.deal(puzzle.shape, @noise)
        and puzzle.shape.switches_each == @switches_each
        and puzzle.lots == lots_on(old db, @street_id)
    }

    claim identical(db, State {
      ..old db,
      puzzles: db.puzzles,
      tangles: db.tangles,
      tallies: db.tallies,
      organizer_knocks: db.organizer_knocks,
    })

    // Nor does the dealer's tally depend on it, or their knock, which dealing answers.
    claim if succeeds { db.has_answered_organizer_knock(old db, @street_id) }
    claim if succeeds {
      db.added_today(old tx.user_id, old tx.now)
        == (old db).added_today(old tx.user_id, old tx.now) + 1
    }

    claim never uses Viewer.finished_wiring

    _ = access.organizer(db, user, @street_id)
    if db.running_puzzle(@street_id) is not none {
      fail calls.invalid("A puzzle has already been dealt.")
    }

    lots = lots_on(db, @street_id)
    @households.check_unchanged(
      lots.map(lot => copy lot.household_id),
      "Someone has just moved in or out. Check the households, and deal again.",
    )
    houses = HouseCount.of(lots.size) else fail calls.invalid("A puzzle needs two households.")
    check_can_play(db, tx.members, @street_id, lots)
    access.count_addition(edit db, tx)
    db.answer_organizer_knock(@street_id)
    shape = Shape { houses, switches_each: @switches_each }
    tangle = dealing.deal(shape, @noise)
    key = (@street_id, db.latest_puzzle(@street_id) + 1)
    db.puzzles.insert(key, state.Puzzle { shape, lots, target: tangle.target() })
    db.tangles.add(key.0, key.1, tangle)
  }
}

// Returns a lot for each household, in the order that they moved in.
fn lots_on(db: State, street_id: Str) -> List<Lot> {
  claim state.are_different_households(result)
  claim every lot in result { db.households.row((street_id, lot.household_id)) is not none }
  claim every lot in result { not lot.is_sitting_out }

  households = db.households.all().under(street_id).to_list()
  households.map(((key, household)) => Lot { household_id: key.1, name: household.name })
}

fn check_can_play(db: State, accounts: Members, street_id: Str, lots: [Lot]) {
  claim fails == any lot in lots { db.is_locked_out(accounts, street_id, lot.household_id) }

  locked_out = lots.filter(lot => db.is_locked_out(accounts, street_id, lot.household_id))
  if locked_out.is_empty() { return }
  names = locked_out.map(lot => Text(lot.name)).join(" or ")
  fail calls.invalid(
    "Nobody in {names} can sign in to set switches. Ask an admin to enable an account there, or remove the household."
  )
}

// Ends a puzzle unsolved, which shows everyone its wiring.
export mutation give_up(user: User, edit db: State, street_id: Text, number: Int) {
  // It could otherwise read the wiring and then refuse, which would leave the puzzle running.
  claim never uses Viewer.finished_wiring

  _ = access.organizer(db, user, street_id)
  var puzzle = still_running(db, street_id, number)
  puzzle.outcome = :given_up
  db.puzzles.put((street_id, number), puzzle)
}

// Calls name their puzzle, so that a screen that's out of date can't act on the next one.
pub fn still_running(db: State, street_id: Str, number: Int) -> state.Puzzle {
  puzzle = db.puzzles.get((street_id, number)) else fail calls.not_found("There's no such puzzle.")
  if puzzle.outcome is not :running { fail calls.invalid("That puzzle is over.") }
  puzzle
}

pub fn lot_at(puzzle: state.Puzzle, house: House) -> Lot {
  puzzle.lots.get(house) else fail calls.not_found("There's no such house.")
}

pub fn check_is_next(db: State, street_id: Str, number: Int, evening: Int) {
  if evening != db.next_evening(street_id, number) {
    fail calls.invalid("That evening has already been revealed.")
  }
}

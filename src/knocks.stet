// Asking whether a household or the organizer is still playing, and answering.
import calls
import server/backend { Now, Request, Tx, User }
import server/members { Members }
import ../share/lights { House }
import ./access { Viewer }
import ./knock_mail
import ./nights
import ./puzzles
import ./state { HouseholdKnock, Knock, State, database }

// `runs_out` gives the end of its 48 hours on the street's clocks.
pub data OpenKnock { runs_out: Text, has_run_out: Bool }

// A household that's in play. `is_missing` is only set for the organizer, of another household.
pub data Door {
  key house: House,
  name: Text,
  knock: OpenKnock?,
  is_mine: Bool,
  is_locked_out: Bool,
  is_missing: Bool,
  may_knock: Bool,
}

// `doors` are those of the puzzle that has this number, and `can_spare_one` says whether one of
// them could sit out.
pub data RollCall {
  organizer_knock: OpenKnock?,
  is_organizer_missing: Bool,
  puzzle_number: Int,
  doors: List<Door>,
  can_spare_one: Bool,
}

// This reads the accounts, so it can't take `db`. The page therefore asks every few seconds, which
// is also how it learns that a knock has run out.
export query roll_call(user: User, request: Request, now: Now, street_id: Text) -> RollCall {
  accounts = database.members()
  database.read(request, db => roll_call_on(db, accounts, user, now, street_id))
}

pub fn roll_call_on(
  db: State,
  accounts: Members,
  user: User,
  now: Moment,
  street_id: Str,
) -> RollCall {
  claim succeeds == access.is_on_street(db, user.id, street_id)

  viewer = access.viewer(db, user, street_id)
  running = db.running_puzzle(street_id)
  var doors = List<Door>()
  for house, lot in running?.lots else [] {
    if lot.is_sitting_out { continue }
    id = lot.household_id
    open = db.open_household_knock(street_id, id)
    doors.push(Door {
      house,
      name: db.house_name(street_id, lot),
      knock: open.map(knock => shown(knock, viewer, now)),
      is_mine: viewer.household_id == id,
      is_locked_out: db.is_locked_out(accounts, street_id, id),
      is_missing: viewer.may_knock_for(id)
        and db.is_household_missing(accounts, street_id, id, now),
      may_knock: viewer.may_knock_for(id) and open is none,
    })
  }

  RollCall {
    organizer_knock: db.open_organizer_knock(street_id).map(knock => shown(knock, viewer, now)),
    is_organizer_missing: db.is_organizer_missing(accounts, street_id, now),
    puzzle_number: db.latest_puzzle(street_id),
    doors,
    can_spare_one: running?.can_spare_one() == true,
  }
}

fn shown(knock: Knock, viewer: Viewer, now: Moment) -> OpenKnock {
  OpenKnock {
    runs_out: nights.describe(knock.runs_out(), now, viewer.street.zone),
    has_run_out: knock.has_run_out(now),
  }
}

export mutation knock_for_household(
  user: User,
  edit db: State,
  edit tx: Tx,
  street_id: Text,
  puzzle_number: Int,
  house: House,
) {
  viewer = access.organizer(db, user, street_id)
  puzzle = puzzles.still_running(db, street_id, puzzle_number)
  id = puzzles.lot_at(puzzle, house).household_id
  viewer.check_may_knock_for(id)
  if puzzle.sits_out(id) { fail calls.invalid("That household is sitting out.") }
  last = db.household_knocks.get((street_id, id))?.knock
  check_not_too_soon(viewer, tx.now, last, db.open_household_knock(street_id, id))
  knock = Knock { at: tx.now }
  db.household_knocks.put((street_id, id), HouseholdKnock { puzzle: puzzle_number, knock })
  knock_mail.queue_for_household(edit tx, db, street_id, id)
}

export mutation knock_for_organizer(user: User, edit db: State, edit tx: Tx, street_id: Text) {
  viewer = access.other_resident(db, user, street_id)
  last = db.organizer_knocks.get(street_id)
  check_not_too_soon(viewer, tx.now, last, db.open_organizer_knock(street_id))
  knock = Knock { at: tx.now }
  db.organizer_knocks.put(street_id, knock)
  knock_mail.queue_for_organizer(edit tx, street_id, viewer.street.organizer_id)
}

fn check_not_too_soon(viewer: Viewer, now: Moment, last: Knock?, open: Knock?) {
  if open is not none { fail calls.invalid("The last knock is still open.") }
  if last is some(knock) and now < knock.next_allowed() {
    when = nights.describe(knock.next_allowed(), now, viewer.street.zone)
    fail calls.invalid("The last knock was under 48 hours ago. The next can be on {when}.")
  }
}

export mutation still_here(user: User, edit db: State, street_id: Text) {
  // However late it is, and even if it's refused, no knock is left open for them.
  claim if db.streets.row(street_id) is some(street) {
    (street.organizer_id != user.id or db.open_organizer_knock(street_id) is none)
      and if db.household_of(street_id, user.id) is some(home) {
        db.open_household_knock(street_id, home) is none
      }
  }

  viewer = access.viewer(db, user, street_id)
  if not viewer.is_knocked_for(db) {
    fail calls.invalid("There's no knock for you to answer now.")
  }

  viewer.answer_knocks(edit db)
}

// Asking whether a household or the organizer is still playing, and answering.
import calls
import server/backend { Tx, User }
import ../share/lights { House }
import ./access { Viewer }
import ./knock_mail
import ./nights
import ./puzzles
import ./state { HouseholdKnock, Knock, State }

export mutation knock_for_household(
  user: User,
  edit db: State,
  edit tx: Tx,
  street_id: Text,
  puzzle_number: Int,
  house: House,
) {
  viewer = access.organizer(db, user, street_id)
  puzzle = puzzles.still_running(db, street_id, puzzle_number)
  id = puzzles.lot_at(puzzle, house).household_id
  viewer.check_may_knock_for(id)
  if puzzle.sits_out(id) { fail calls.invalid("That household is sitting out.") }
  last = db.household_knocks.get((street_id, id))?.knock
  check_not_too_soon(viewer, tx.now, last, db.open_household_knock(street_id, id))
  knock = Knock { at: tx.now }
  db.household_knocks.put((street_id, id), HouseholdKnock { puzzle: puzzle_number, knock })
  knock_mail.queue(edit tx, street_id, id, db.people_in(street_id, id))
}

export mutation knock_for_organizer(user: User, edit db: State, edit tx: Tx, street_id: Text) {
  viewer = access.other_resident(db, user, street_id)
  last = db.organizer_knocks.get(street_id)
  check_not_too_soon(viewer, tx.now, last, db.open_organizer_knock(street_id))
  knock = Knock { at: tx.now }
  db.organizer_knocks.put(street_id, knock)
  knock_mail.queue(edit tx, street_id, none, [copy viewer.street.organizer_id])
}

fn check_not_too_soon(viewer: Viewer, now: Moment, last: Knock?, open: Knock?) {
  if open is not none { fail calls.invalid("The last knock is still open.") }
  if last is some(knock) and now < knock.runs_out() {
    when = nights.describe(knock.runs_out(), now, viewer.street.zone)
    fail calls.invalid("The last knock was under 48 hours ago. The next can be on {when}.")
  }
}

// An organizer who has a household may be knocked for in both ways, and this answers both.
export mutation still_here(user: User, edit db: State, street_id: Text) {
  viewer = access.viewer(db, user, street_id)
  if not viewer.is_knocked_for(db) {
    fail calls.invalid("There's no knock for you to answer now.")
  }

  if viewer.is_organizer() { db.end_organizer_knock(street_id) }
  if viewer.household_id is some(id) { db.answer_household_knock(street_id, id) }
}

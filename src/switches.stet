// What a household does with its switches.
import calls
import server/backend { User }
import ../share/lights { Switch }
import ./access
import ./puzzles
import ./state { State }

// This takes the new position and not a flip, so two housemates who both turn a switch on agree.
export mutation set(
  user: User,
  edit db: State,
  switch: Switch,
  is_on: Bool,
  street_id: Text,
  puzzle_number: Int,
) {
  viewer = access.viewer(db, user, street_id)
  viewer.check_holds(puzzles.still_running(db, street_id, puzzle_number), switch)
  key = (street_id, puzzle_number, viewer.home())
  var hand = db.hand(key)
  hand.on = lights.with_switch(hand.on, switch, is_on)
  db.hands.put(key, hand)
}

// Tells the organizer whether this household has finished with its switches for an evening.
export mutation set_ready(
  user: User,
  edit db: State,
  street_id: Text,
  puzzle_number: Int,
  evening: Int,
  is_ready: Bool,
) {
  household_id = access.viewer(db, user, street_id).home()
  if puzzles.still_running(db, street_id, puzzle_number).house_of(household_id) is none {
    fail calls.forbidden("Your household has no switches in this puzzle.")
  }

  puzzles.check_is_next(db, street_id, puzzle_number, evening)
  key = (street_id, puzzle_number, household_id)
  db.hands.put(key, state.Hand { ..db.hand(key), ready_for: if is_ready { evening } else { none } })
}

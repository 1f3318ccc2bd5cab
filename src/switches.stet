// What a household does with its switches.
import server/backend { User }
import ../share/lights { Switch }
import ./access
import ./puzzles
import ./state { State }

// This takes the new position and not a flip, so two housemates who both turn a switch on agree.
export mutation set(
  user: User,
  edit db: State,
  switch: Switch,
  is_on: Bool,
  street_id: Text,
  puzzle_number: Int,
) {
  viewer = access.viewer(db, user, street_id)
  viewer.check_holds(puzzles.still_running(db, street_id, puzzle_number), switch)
  key = (street_id, puzzle_number, viewer.home())
  var hand = db.hand(key)
  hand.on = lights.with_switch(hand.on, switch, is_on)
  db.hands.put(key, hand)
}

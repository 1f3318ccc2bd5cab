import ../share/notation { on, switch_named }
import ./helpers/clock { march }
import ./helpers/rig { dealt_rig }
import ./switches

const nobody_knocked = "There's no knock for you to answer now."
const still_open = "The last knock is still open."

const too_soon =
  "The last knock was under 48 hours ago. The next can be on March 3 at 9 a.m., UTC time."

test "the organizer knocks for another household in play, and anyone else for the organizer" {
  var rig = dealt_rig()
  expect rig.knock("Tom", house: 2) == "Only the organizer can do that."
  expect rig.knock("Maya", house: 0) == "You can't knock for your own household."
  expect rig.knock("Maya", house: 3) == "There's no such house."
  expect rig.knock("Maya") == "You're the organizer yourself."
  expect rig.knock("Maya", house: 2) == "" and rig.has_knock(house: 2)

  expect rig.sit_out("Ruth", 2) == "" and not rig.has_knock(house: 2)
  expect rig.knock("Maya", house: 2) == "That household is sitting out."
  expect rig.knock("Ruth") == "" and rig.has_knock()
}

test "there's no knocking again while the last knock is open, or under 48 hours old" {
  (knocker, house, answerer) = each(("Maya", some(House(2)), "Ruth"), ("Tom", none, "Maya"))
  var rig = dealt_rig()
  expect rig.knock(knocker, house: house) == "" and rig.knock(knocker, house: house) == still_open
  var unanswered = copy rig
  unanswered.now = march(9, "09:00")
  expect unanswered.knock(knocker, house: house) == still_open

  rig.now = march(1, "10:00")
  expect rig.still_here("Tom") == nobody_knocked
  expect rig.still_here(answerer) == "" and rig.still_here(answerer) == nobody_knocked
  rig.now = march(3, "09:00") - 1ms
  expect rig.knock(knocker, house: house) == too_soon
  rig.now = march(3, "09:00")
  expect rig.knock(knocker, house: house) == ""
}

test "setting a switch or being ready answers a household's knock, and not the organizer's" {
  var rig = dealt_rig()
  expect rig.knock("Maya", house: 2) == "" and rig.knock("Tom") == ""
  rig.set(on("A1 B1"))
  expect rig.has_knock(house: 2) and rig.has_knock()
  is_on = each(true, false)
  refusal = if each(true, false) {
    rig.turn("Ruth", switch_named("C2"), is_on)
  } else {
    rig.attempt("Ruth", (user, db, _) => switches.set_ready(user, edit db, "street", 1, 1, is_on))
  }

  expect refusal == "" and not rig.has_knock(house: 2) and rig.has_knock()
}

test "a reveal answers the organizer's knock, and a household's ends with the puzzle" {
  var rig = dealt_rig()
  expect rig.knock("Maya", house: 1) == "" and rig.knock("Tom") == ""
  rig.look_at(on("C2"))
  expect not rig.has_knock() and rig.has_knock(house: 1)

  rig.set(on("A1 B2 C2"))
  expect rig.knock("Maya", house: 2) == ""
  rig.now = march(2, "18:00")
  expect rig.reveal_as("Maya") == "" and not rig.has_knock(house: 2)
}

test "the organizer's knock ends when the job changes hands" {
  var rig = dealt_rig()
  expect rig.knock("Tom") == "" and rig.hand_over("Maya", "Maya") == "" and rig.has_knock()
  expect rig.hand_over("Maya", "Ruth") == "" and not rig.has_knock()
  expect rig.knock("Maya") == too_soon
}

test "one answer does for an organizer whose household was knocked for too" {
  var rig = dealt_rig()
  expect rig.knock("Maya", house: 2) == "" and rig.hand_over("Maya", "Ruth") == ""
  expect rig.knock("Tom") == "" and rig.has_knock(house: 2)
  expect rig.still_here("Ruth") == "" and not rig.has_knock(house: 2) and not rig.has_knock()
}

test "a message past the day's 500 additions answers nothing, and Still here does" {
  var rig = dealt_rig()
  for _ in 0..500 { expect rig.say("Ruth") == "" }
  expect rig.knock("Maya", house: 2) == ""
  expect rig.say("Ruth").starts_with("That's as much as one account can add in a day.")
  expect rig.has_knock(house: 2)
  expect rig.still_here("Ruth") == "" and not rig.has_knock(house: 2)
}

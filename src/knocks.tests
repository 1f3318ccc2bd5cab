import ../share/notation { on }
import ./scenes/juniper { Juniper, dealt_juniper, march }
import ./switches

const nobody_knocked = "There's no knock for you to answer now."
const still_open = "The last knock is still open."

const too_soon =
  "The last knock was under 48 hours ago. The next can be on March 3 at 9 a.m., UTC time."

fn is_open_for_ruth(lane: Juniper) -> Bool { lane.db.open_household_knock("lane", "2") is not none }
fn is_open_for_organizer(lane: Juniper) -> Bool { lane.db.open_organizer_knock("lane") is not none }

test "the organizer knocks for another household in play, and anyone else for the organizer" {
  var lane = dealt_juniper()
  expect lane.knock("tom", house: 2) == "Only the organizer can do that."
  expect lane.knock("maya", house: 0) == "You can't knock for your own household."
  expect lane.knock("maya", house: 3) == "There's no such house."
  expect lane.knock("maya") == "You're the organizer yourself."
  expect lane.knock("maya", house: 2) == "" and is_open_for_ruth(lane)

  expect lane.sit_out("ruth", 2) == "" and not is_open_for_ruth(lane)
  expect lane.knock("maya", house: 2) == "That household is sitting out."
  expect lane.knock("ruth") == "" and is_open_for_organizer(lane)
}

test "there's no knocking again while the last knock is open, or under 48 hours old" {
  (knocker, house, answerer) = each(("maya", some(House(2)), "ruth"), ("tom", none, "maya"))
  var lane = dealt_juniper()
  expect lane.knock(knocker, house: house) == "" and lane.knock(knocker, house: house) == still_open
  var unanswered = copy lane
  unanswered.now = march(9, "09:00")
  expect unanswered.knock(knocker, house: house) == still_open

  lane.now = march(1, "10:00")
  expect lane.still_here("tom") == nobody_knocked
  expect lane.still_here(answerer) == "" and lane.still_here(answerer) == nobody_knocked
  lane.now = march(3, "09:00") - 1ms
  expect lane.knock(knocker, house: house) == too_soon
  lane.now = march(3, "09:00")
  expect lane.knock(knocker, house: house) == ""
}

test "setting a switch or being ready answers a household's knock, and not the organizer's" {
  var lane = dealt_juniper()
  expect lane.knock("maya", house: 2) == "" and lane.knock("tom") == ""
  lane.set(on("A1 B1"))
  expect is_open_for_ruth(lane) and is_open_for_organizer(lane)
  is_on = each(true, false)
  refusal = if each(true, false) {
    lane.turn("ruth", 9, is_on)
  } else {
    lane.attempt("ruth", (user, db, _) => switches.set_ready(user, edit db, "lane", 1, 1, is_on))
  }

  expect refusal == "" and not is_open_for_ruth(lane) and is_open_for_organizer(lane)
}

test "a reveal answers the organizer's knock, and a household's ends with the puzzle" {
  var lane = dealt_juniper()
  expect lane.knock("maya", house: 1) == "" and lane.knock("tom") == ""
  lane.look_at(on("C2"))
  expect not is_open_for_organizer(lane) and lane.db.open_household_knock("lane", "1") is not none

  lane.set(on("A1 B2 C2"))
  expect lane.knock("maya", house: 2) == ""
  lane.now = march(2, "18:00")
  expect lane.reveal_as("maya") == "" and not is_open_for_ruth(lane)
}

test "the organizer's knock ends when the job changes hands" {
  var lane = dealt_juniper()
  expect lane.knock("tom") == ""
    and lane.hand_over("maya", "maya") == ""
    and is_open_for_organizer(lane)
  expect lane.hand_over("maya", "ruth") == "" and not is_open_for_organizer(lane)
  expect lane.knock("maya") == too_soon
}

test "one answer does for an organizer whose household was knocked for too" {
  var lane = dealt_juniper()
  expect lane.knock("maya", house: 2) == "" and lane.hand_over("maya", "ruth") == ""
  expect lane.knock("tom") == "" and is_open_for_ruth(lane)
  expect lane.still_here("ruth") == ""
    and not is_open_for_ruth(lane)
    and not is_open_for_organizer(lane)
}

// Saves a message as a release did when that answered nothing.
fn add_old_message(edit lane: Juniper, person: Str, sent: Moment) {
  message = state.Message { author_id: lane.user(person).id, text: "Hello", sent }
  lane.db.messages.insert(("lane", "{person} {sent}"), message)
}

// Tom makes the change, to show that the rules need nothing of whoever does.
fn start_server(edit lane: Juniper) {
  expect lane.attempt("tom", (_, db, _) => db.answer_knocks_by_saved_messages()) == ""
}

test "a start answers a knock if an earlier release saved a later message by someone it's for" {
  (writer, clock) = (each("maya", "tom", "ruth"), each("09:30", "10:00", "10:30"))
  var lane = dealt_juniper()
  lane.now = march(1, "10:00")
  expect lane.knock("maya", house: 2) == "" and lane.knock("tom") == ""
  add_old_message(edit lane, writer, march(1, clock))
  lane.now = march(9, "09:00")
  start_server(edit lane)
  expect is_open_for_ruth(lane) != (writer == "ruth" and clock == "10:30")
  expect is_open_for_organizer(lane) != (writer == "maya" and clock == "10:30")
}

test "a start doesn't count what someone wrote before they joined the household" {
  var lane = dealt_juniper()
  expect lane.knock("maya", house: 2) == ""
  lane.now = march(1, "10:00")
  expect lane.say("maya") == ""
  joiner = state.Resident { household_id: "2", since: march(1, "11:00") }
  lane.db.residents.put(("lane", lane.user("maya").id), joiner)
  start_server(edit lane)
  expect is_open_for_ruth(lane)
}

import server/backend
import ./helpers/clock { march }
import ./helpers/rig { Rig, dealt_rig }

// Saves a message as a release did when that answered nothing.
fn add_old_message(edit rig: Rig, person: Str, sent: Moment) {
  message = Message { author_id: rig.user(person).id, text: "Hello", sent }
  rig.db.messages.insert(("street", "{person} {sent}"), message)
}

// Nobody is signed in at a start.
fn start_server(edit rig: Rig) {
  nobody = backend.fake_user("")
  expect rig.attempt_as(nobody, (_, db, _) => answer_knocks_by_saved_messages(edit db)) == ""
}

test "a start answers a knock if an earlier release saved a later message by someone it's for" {
  (writer, clock) = (each("Maya", "Tom", "Ruth"), each("09:30", "10:00", "10:30"))
  var rig = dealt_rig()
  rig.now = march(1, "10:00")
  expect rig.knock("Maya", house: 2) == "" and rig.knock("Tom") == ""
  add_old_message(edit rig, writer, march(1, clock))
  rig.now = march(9, "09:00")
  start_server(edit rig)
  expect rig.has_knock(house: 2) != (writer == "Ruth" and clock == "10:30")
  expect rig.has_knock() != (writer == "Maya" and clock == "10:30")
}

test "a start doesn't count what someone wrote before they joined the household" {
  var rig = dealt_rig()
  expect rig.knock("Maya", house: 2) == ""
  rig.now = march(1, "10:00")
  expect rig.say("Maya") == ""
  joiner = state.Resident { household_id: "2", since: march(1, "11:00") }
  rig.db.residents.put(("street", rig.user("Maya").id), joiner)
  start_server(edit rig)
  expect rig.has_knock(house: 2)
}

// Calls each export whose work depends on a street's size, on a street where every table that can
// grow is long. A call whose work is the square of one runs out of time.
import calls { CallError, Edit, Seen }
import error
import time
import server/backend { Tx, User }
import server/members { Members }
import server/saved_state
import ../../share/dealing
import ../../share/lights { Look, Shape }
import ../evenings { Setup }
import ../fence
import ../helpers/rig { Rig }
import ../households
import ../knocks
import ../puzzles
import ../repairs
import ../sitting_out
import ../state { Evening, Household, Lot, Message, Puzzle, Resident, State, Street, database }
import ../streets

const many = 20_000
const today = Moment.epoch() + 24h * (many + 1)

// There's a crowd in each of three houses, and the puzzles were dealt to the first two. Person 0
// organizes the street, and is the first in house 0.
fn crowded_street() -> State {
  var db = State {}
  db.streets.insert("elm", Street { name: "Elm", organizer_id: "0", zone: "UTC", invitation: "in" })
  for house in 0..3 {
    db.households.insert(("elm", "{house}"), Household { name: "A hall", invitation: "{house}" })
  }

  shape = Shape { houses: 2, switches_each: 2 }
  tangle = dealing.from_seed(shape, 1)
  lots = List.filled_by(2, house => Lot { household_id: "{house}", name: "A hall" })
  for number in 0..3 * many {
    since = Moment.epoch() + 1s * number
    db.residents.insert(("elm", "{number}"), Resident { household_id: "{number % 3}", since })
  }

  for number in 1..=many {
    sent = Moment.epoch() + 24h * number
    outcome: state.Outcome = if number == many { :running } else { :given_up }
    db.puzzles.insert(("elm", number), Puzzle { shape, lots, target: tangle.target(), outcome })
    db.tangles.add("elm", number, tangle)
    db.messages.insert(("elm", "{number}"), Message { author_id: "0", text: "Hello", sent })
    evening = Evening { puzzle: many, look: Look { switches: 0, lit: 0 } }
    db.evenings.insert(("elm", time.date(sent)), evening)
  }

  db
}

fn no_accounts() -> Members { saved_state.fake_tx("", today).members }

test "a street with crowds and a long history is still quick to show" {
  (db, user) = (crowded_street(), backend.fake_user("0"))
  people = households.list(user, db, "elm").households[0].people
  expect people.size == many and people.count(person => person.may_remove) == many - 1
  expect households.lockouts_on(db, no_accounts(), user, "elm").people.size == 3 * many
  expect knocks.roll_call_on(db, no_accounts(), user, today, "elm").doors[1].is_missing
  expect puzzles.latest(user, db, today, "elm")?.looks.size == many
  expect fence.recent(user, db, "elm").messages.size == 50
  expect streets.mine(user, db).size == 1
}

// Each change starts from the same street. Nobody there has an account.
fn expect_saved(
  db: State,
  user_id: Str,
  change: fn(User, edit State, edit Tx) fails CallError | error.Error,
) {
  var rig = Rig { db: copy db, accounts: no_accounts(), now: today + 18h }
  expect rig.attempt_as(backend.fake_user(user_id), change) == ""
}

test "a street with crowds and a long history is still quick to change" {
  street = crowded_street()
  expect_saved(street, "new", (user, db, tx) => _ = households.join(user, edit db, edit tx, "0"))
  expect_saved(street, "0", (user, db, tx) => households.move_out(user, edit db, edit tx, "elm"))
  expect_saved(street, "0", (user, db, tx) => {
    households.remove_person(user, edit db, edit tx, "elm", "3")
  })

  expect_saved(street, "0", (user, db, tx) => households.remove(user, edit db, edit tx, "elm", "2"))
  expect_saved(street, "0", (user, db, _) => streets.delete(user, edit db, "elm"))
  zone: Edit<Text> = Edit.of("UTC", "Asia/Tokyo")
  expect_saved(street, "0", (user, db, _) => _ = streets.change_zone(user, edit db, "elm", zone))
  seen = Seen.of(Setup { puzzle: many, evening: many + 1, switches: 0 })
  expect_saved(street, "0", (user, db, tx) => {
    evenings.reveal_tonight(user, edit db, edit tx, "elm", seen)
  })
}

// With no accounts, everyone is missing.
test "a street with crowds and a long history is still quick to play on without someone" {
  var street = crowded_street()
  expect_saved(street, "0", (user, db, tx) => {
    knocks.knock_for_household(user, edit db, edit tx, "elm", many, 1)
  })

  expect_saved(street, "1", (user, db, tx) => {
    knocks.knock_for_organizer(user, edit db, edit tx, "elm")
  })

  expect_saved(street, "1", (user, db, tx) => streets.take_over(user, edit db, edit tx, "elm"))

  shape = Shape { houses: 3, switches_each: 2 }
  tangle = dealing.from_seed(shape, 1)
  lots = List.filled_by(3, house => Lot { household_id: "{house}", name: "A hall" })
  street.puzzles.put(("elm", many), Puzzle { shape, lots, target: tangle.target() })
  street.tangles.replace("elm", many, tangle)
  expect_saved(street, "0", (user, db, tx) => {
    sitting_out.sit_out(user, edit db, edit tx, "elm", many, 2)
    households.remove(user, edit db, edit tx, "elm", "2")
  })
}

test "a street with crowds and a long history is still quick to answer a knock" {
  var street = crowded_street()
  knock = state.Knock { at: Moment.epoch() }
  street.organizer_knocks.put("elm", knock)
  for id in ["0", "1"] {
    street.household_knocks.put(("elm", id), state.HouseholdKnock { puzzle: many, knock })
  }

  plan = fence.Plan { puzzle: many, evening: many + 1, switches: 0 }
  expect_saved(street, "0", (user, db, tx) => fence.say(user, edit db, edit tx, "elm", "Here"))
  expect_saved(street, "0", (user, db, tx) => {
    fence.propose(user, edit db, edit tx, "elm", plan, "Here")
  })

  expect_saved(street, "0", (user, db, tx) => households.remove(user, edit db, edit tx, "elm", "2"))
  expect_saved(street, "", (_, db, _) => repairs.answer_knocks_by_saved_messages(edit db))
}

test "a knock is still quick when there's a crowd to mail" {
  set_time_limit(2m)
  var db = crowded_street(), tx = saved_state.fake_tx("0", today)
  for number in 0..many {
    id = members.add_account(edit tx, "{number}@example.com", members.no_password(), database).id
    db.residents.insert(("elm", id), Resident { household_id: "1", since: today })
  }

  knocks.knock_for_household(backend.fake_user("0"), edit db, edit tx, "elm", many, 1)
  expect db.open_household_knock("elm", "1") is not none
}

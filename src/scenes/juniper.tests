// Plays on a street whose wiring is known, with no server. Each change still has to pass the rules.
import calls { CallError, Edit, Seen }
import error
import time
import server/backend { Tx, User }
import server/members { Members }
import server/saved_state
import ../../share/dealing { Tangle }
import ../../share/lights { House, Shape, Switches, wired }
import ../../share/notation { bulbs, on, switch_named }
import ../evenings { Setup }
import ../fence { Plan }
import ../knocks
import ../puzzles { Puzzle }
import ../sitting_out
import ../state { Household, Lot, Resident, State, Street, database }
import ../streets
import ../switches

pub const dealt_target = "a2 a3 a4 b4 c1 c4"

fn known_tangle() -> Tangle {
  wiring = wired([
    (switch_named("A1"), bulbs("b1 c1")), (switch_named("A2"), bulbs("b2 c2 c3")),
    (switch_named("B1"), bulbs("a1 c1")), (switch_named("B2"), bulbs("a2 a3 c4")),
    (switch_named("C1"), bulbs("a1 b3")), (switch_named("C2"), bulbs("a4 b1 b4")),
  ])

  Tangle { wiring, answer: on("A1 B2 C2") }
}

pub fn march(day: Int, clock: Str) -> Moment {
  time.parse("2027-03-{day.zero_pad(2)}T{clock}:00Z") else panic("not a time")
}

// Each lives alone, in this order. Maya organizes the street.
pub const people: [Str] = ["maya", "tom", "ruth", "luis"]
const homes: [Str] = ["The Okafors", "Tom & Priya", "Number 9", "Casa Herrera"]

// The street's id is "lane", and each household's is its house.
pub data Juniper { db: State, accounts: Members, now: Moment }

pub fn dealt_juniper(houses: Int = 3, tangle: Tangle = known_tangle()) -> Juniper {
  var db = State {}, tx = saved_state.fake_tx("", march(1, "09:00")), lots = List<Lot>()
  for house, person in people[..houses] {
    id = members.add_account(edit tx, "{person}@example.com", members.no_password(), database).id
    name = state.PlaceName(Text(homes[house]))
    db.names.insert(id, state.UserName(Text(person)))
    if house == 0 {
      db.streets.insert("lane", Street {
        name: "Juniper Lane",
        organizer_id: id,
        zone: "UTC",
        invitation: "in",
      })
    }

    db.households.insert(("lane", "{house}"), Household { name, invitation: "{house}" })
    db.residents.insert(("lane", id), Resident { household_id: "{house}", since: tx.now })
    lots.push(Lot { household_id: "{house}", name })
  }

  shape = Shape { houses, switches_each: 2 }
  db.puzzles.insert(("lane", 1), state.Puzzle { shape, lots, target: tangle.target() })
  db.tangles.add("lane", 1, tangle)
  Juniper { db, accounts: tx.members, now: tx.now }
}

pub fn Juniper.user(self, person: Str) -> User {
  backend.fake_user(@accounts.by_name("{person}@example.com")?.id else panic("no account"))
}

// Saves a change and returns "", or else returns its refusal.
pub fn Juniper.attempt(
  edit self,
  person: Str,
  change: fn(User, edit State, edit Tx) fails CallError | error.Error,
) -> Text {
  user = @user(person)
  var after = copy @db, tx = saved_state.fake_tx(user.id, @now)
  tx.members = copy @accounts
  change(user, edit after, edit tx) catch CallError(refusal) { return refusal.message }
  saved_state.run_rules(@db, after, edit tx)
  expect tx.broken_rule is none
  @db = after
  ""
}

pub fn Juniper.puzzle(self) -> Puzzle {
  puzzles.latest(@user("tom"), @db, @now, "lane") else panic("nothing has been dealt")
}

pub fn Juniper.turn(edit self, person: Str, switch: Int, is_on: Bool) -> Text {
  number = @puzzle().number
  @attempt(person, (user, db, _) => switches.set(user, edit db, switch, is_on, "lane", number))
}

// Each household moves just those of its switches that differ.
pub fn Juniper.set(edit self, setting: Switches) {
  puzzle = @puzzle()
  for switch in puzzle.shape.all_switches() {
    if not lights.has(setting ^ puzzle.switches, switch) { continue }
    expect @turn(people[switch / 4], switch, lights.has(setting, switch)) == ""
  }
}

pub fn Juniper.setup(self) -> Setup {
  Puzzle { number, looks, switches: setting, fixed, .. } = @puzzle()
  Setup { puzzle: number, evening: looks.size + 1, switches: setting, fixed }
}

pub fn Juniper.reveal_as(edit self, person: Str, setup: Setup? = none) -> Text {
  seen = Seen.of(setup else @setup())
  @attempt(person, (user, db, tx) => evenings.reveal_tonight(user, edit db, edit tx, "lane", seen))
}

pub fn Juniper.look_at(edit self, setting: Switches) {
  @set(setting)
  expect @reveal_as("maya") == ""
}

pub fn Juniper.sit_out(edit self, person: Str, house: House) -> Text {
  number = @puzzle().number
  @attempt(
    person,
    (user, db, tx) => sitting_out.sit_out(user, edit db, edit tx, "lane", number, house),
  )
}

// With no house, this is for the organizer.
pub fn Juniper.knock(edit self, person: Str, house: House? = none) -> Text {
  number = @puzzle().number
  @attempt(person, (user, db, tx) => match house {
    some(door) => knocks.knock_for_household(user, edit db, edit tx, "lane", number, door)
    none => knocks.knock_for_organizer(user, edit db, edit tx, "lane")
  })
}

pub fn Juniper.still_here(edit self, person: Str) -> Text {
  @attempt(person, (user, db, _) => knocks.still_here(user, edit db, "lane"))
}

// Each message moves the clock a little, since its id comes from the time.
pub fn Juniper.say(edit self, person: Str) -> Text {
  @now += 1ms
  @attempt(person, (user, db, tx) => fence.say(user, edit db, edit tx, "lane", "Hello"))
}

pub fn Juniper.propose(edit self, person: Str, setting: Switches) -> Text {
  Setup { puzzle, evening, .. } = @setup()
  plan = Plan { puzzle, evening, switches: setting }
  @now += 1ms
  @attempt(person, (user, db, tx) => fence.propose(user, edit db, edit tx, "lane", plan, "Try it"))
}

pub fn Juniper.hand_over(edit self, person: Str, heir: Str) -> Text {
  heir_id = copy @user(heir).id
  @attempt(person, (user, db, tx) => streets.hand_over(user, edit db, edit tx, "lane", heir_id))
}

pub fn Juniper.change_zone(edit self, person: Str, zone: Str) -> Text {
  change = Edit.of(streets.one(@user(person), @db, "lane").zone, Text(zone))
  @attempt(person, (user, db, _) => _ = streets.change_zone(user, edit db, "lane", change))
}

pub fn Juniper.take_over(edit self, person: Str) -> Text {
  @attempt(person, (user, db, tx) => streets.take_over(user, edit db, edit tx, "lane"))
}

pub fn Juniper.set_disabled(edit self, person: Str, is_disabled: Bool = true) {
  var tx = saved_state.fake_tx("", @now)
  tx.members = copy @accounts
  if is_disabled {
    members.disable(edit tx, @user(person).id, members.allowed_by_app(), database)
  } else {
    members.enable(edit tx, @user(person).id, members.allowed_by_app(), database)
  }

  @accounts = copy tx.members
}

// A street with no server, whose wiring and clock are known. A test calls the exports directly, and
// each change still has to pass the rules.
import calls { CallError, Edit, Seen }
import error
import server/backend { Tx, User }
import server/members { Members }
import server/saved_state
import ../../share/dealing { Tangle }
import ../../share/lights { House, Shape, Switch, Switches, wired }
import ../../share/notation { bulbs, on, switch_named }
import ../evenings { Setup }
import ../fence { Plan }
import ../knocks
import ../puzzles { Puzzle }
import ../sitting_out
import ../state { Household, Lot, Resident, State, Street, database }
import ../streets
import ../switches
import ./cast { resident_of, residents }
import ./clock { march }

pub const dealt_target = "a2 a3 a4 b4 c1 c4"

fn known_tangle() -> Tangle {
  wiring = wired([
    (switch_named("A1"), bulbs("b1 c1")), (switch_named("A2"), bulbs("b2 c2 c3")),
    (switch_named("B1"), bulbs("a1 c1")), (switch_named("B2"), bulbs("a2 a3 c4")),
    (switch_named("C1"), bulbs("a1 b3")), (switch_named("C2"), bulbs("a4 b1 b4")),
  ])

  Tangle { wiring, answer: on("A1 B2 C2") }
}

// The street's id is "street", and each household's is its house.
pub data Rig { db: State, accounts: Members, now: Moment }

// Each resident lives alone, and Maya organizes. Puzzle `number` is running, and any before it
// were given up.
pub fn dealt_rig(
  shape: Shape = Shape { houses: 3, switches_each: 2 },
  tangle: Tangle = known_tangle(),
  number: Int = 1,
  zone: Str = "UTC",
) -> Rig {
  var db = State {}, tx = saved_state.fake_tx("", march(1, "09:00")), lots = List<Lot>()
  for house, (person, home) in residents[..shape.houses] {
    id = members.add_account(edit tx, "{person}@example.com", members.no_password(), database).id
    name = state.PlaceName(Text(home))
    db.names.insert(id, state.UserName(Text(person)))
    if house == 0 {
      street = Street { name: "Juniper Lane", organizer_id: id, zone, invitation: "in" }
      db.streets.insert("street", street)
    }

    db.households.insert(("street", "{house}"), Household { name, invitation: "{house}" })
    db.residents.insert(("street", id), Resident { household_id: "{house}", since: tx.now })
    lots.push(Lot { household_id: "{house}", name })
  }

  for dealt in 1..=number {
    outcome: state.Outcome = if dealt == number { :running } else { :given_up }
    puzzle = state.Puzzle { shape, lots, target: tangle.target(), outcome }
    db.puzzles.insert(("street", dealt), puzzle)
    db.tangles.add("street", dealt, tangle)
  }

  Rig { db, accounts: tx.members, now: tx.now }
}

pub fn Rig.user(self, person: Str) -> User {
  backend.fake_user(@accounts.by_name("{person}@example.com")?.id else panic("no account"))
}

// Saves a change and returns "", or else returns its refusal. The test fails if it breaks a rule.
pub fn Rig.attempt(
  edit self,
  person: Str,
  change: fn(User, edit State, edit Tx) fails CallError | error.Error,
) -> Text {
  @attempt_as(@user(person), change)
}

// The same, for a user who needn't have an account.
pub fn Rig.attempt_as(
  edit self,
  user: User,
  change: fn(User, edit State, edit Tx) fails CallError | error.Error,
) -> Text {
  var after = copy @db, tx = saved_state.fake_tx(user.id, @now)
  tx.members = copy @accounts
  change(user, edit after, edit tx) catch CallError(refusal) { return refusal.message }
  saved_state.run_rules(@db, after, edit tx)
  expect tx.broken_rule is none
  @db = after
  ""
}

pub fn Rig.puzzle(self) -> Puzzle {
  puzzles.latest(@user("Tom"), @db, @now, "street") else panic("nothing has been dealt")
}

pub fn Rig.turn(edit self, person: Str, switch: Switch, is_on: Bool) -> Text {
  number = @puzzle().number
  @attempt(person, (user, db, _) => switches.set(user, edit db, switch, is_on, "street", number))
}

// Each household moves just those of its switches that differ.
pub fn Rig.set(edit self, setting: Switches) {
  puzzle = @puzzle()
  for switch in puzzle.shape.all_switches() {
    if not lights.has(setting ^ puzzle.switches, switch) { continue }
    expect @turn(resident_of(switch / 4), switch, lights.has(setting, switch)) == ""
  }
}

// This writes the rows itself, so that a test with drawn inputs has time for more of them.
pub fn Rig.put_switches(edit self, setting: Switches) {
  number = @db.latest_puzzle("street")
  for house in 0..@db.households.size() {
    hand = state.Hand { on: setting & lights.switches_at(house) }
    @db.hands.put(("street", number, "{house}"), hand)
  }
}

pub fn Rig.setup(self) -> Setup {
  Puzzle { number, looks, switches: setting, fixed, .. } = @puzzle()
  Setup { puzzle: number, evening: looks.size + 1, switches: setting, fixed }
}

pub fn Rig.reveal_as(edit self, person: Str, setup: Setup? = none) -> Text {
  seen = Seen.of(setup else @setup())
  @attempt(
    person,
    (user, db, tx) => evenings.reveal_tonight(user, edit db, edit tx, "street", seen),
  )
}

pub fn Rig.look_at(edit self, setting: Switches) {
  @set(setting)
  expect @reveal_as("Maya") == ""
}

pub fn Rig.sit_out(edit self, person: Str, house: House) -> Text {
  number = @puzzle().number
  @attempt(
    person,
    (user, db, tx) => sitting_out.sit_out(user, edit db, edit tx, "street", number, house),
  )
}

// With no house, this is for the organizer.
pub fn Rig.knock(edit self, person: Str, house: House? = none) -> Text {
  number = @puzzle().number
  @attempt(person, (user, db, tx) => match house {
    some(door) => knocks.knock_for_household(user, edit db, edit tx, "street", number, door)
    none => knocks.knock_for_organizer(user, edit db, edit tx, "street")
  })
}

// Whether one is open for this house, or with no house, for the organizer.
pub fn Rig.has_knock(self, house: House? = none) -> Bool {
  match house {
    some(door) => @db.open_household_knock("street", "{door}") is not none
    none => @db.open_organizer_knock("street") is not none
  }
}

pub fn Rig.still_here(edit self, person: Str) -> Text {
  @attempt(person, (user, db, _) => knocks.still_here(user, edit db, "street"))
}

// Each message moves the clock a little, since its id comes from the time.
pub fn Rig.say(edit self, person: Str) -> Text {
  @now += 1ms
  @attempt(person, (user, db, tx) => fence.say(user, edit db, edit tx, "street", "Hello"))
}

pub fn Rig.propose(edit self, person: Str, setting: Switches) -> Text {
  Setup { puzzle, evening, .. } = @setup()
  plan = Plan { puzzle, evening, switches: setting }
  @now += 1ms
  @attempt(
    person,
    (user, db, tx) => fence.propose(user, edit db, edit tx, "street", plan, "Try it"),
  )
}

pub fn Rig.hand_over(edit self, person: Str, heir: Str) -> Text {
  heir_id = copy @user(heir).id
  @attempt(person, (user, db, tx) => streets.hand_over(user, edit db, edit tx, "street", heir_id))
}

pub fn Rig.change_zone(edit self, person: Str, zone: Str) -> Text {
  change = Edit.of(streets.one(@user(person), @db, "street").zone, Text(zone))
  @attempt(person, (user, db, _) => _ = streets.change_zone(user, edit db, "street", change))
}

pub fn Rig.take_over(edit self, person: Str) -> Text {
  @attempt(person, (user, db, tx) => streets.take_over(user, edit db, edit tx, "street"))
}

pub fn Rig.set_disabled(edit self, person: Str, is_disabled: Bool = true) {
  var tx = saved_state.fake_tx("", @now)
  tx.members = copy @accounts
  if is_disabled {
    members.disable(edit tx, @user(person).id, members.allowed_by_app(), database)
  } else {
    members.enable(edit tx, @user(person).id, members.allowed_by_app(), database)
  }

  @accounts = copy tx.members
}

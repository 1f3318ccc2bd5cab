// These tests break each rule in `State.rules` on purpose. The mutations never do, so nothing else
// would notice if a rule were weakened or removed.

import server/saved_state { Tx }
import ../share/lights { wired }
import ../share/notation { bulbs, on, switch_named }

fn elm(organizer_id: Str) -> Street {
  Street { name: "Elm Street", organizer_id, zone: "UTC", invitation: "come-in" }
}

fn living_at(household_id: Str) -> Resident { Resident { household_id, since: Moment.epoch() } }

// The Ashes' first switch lights the Birches' first bulb, which is the target. Their second lights
// the next bulb.
fn sample_tangle() -> Tangle {
  Tangle {
    wiring: wired([(switch_named("A1"), bulbs("b1")), (switch_named("A2"), bulbs("b2"))]),
    answer: on("A1"),
  }
}

fn sample_puzzle() -> Puzzle {
  Puzzle {
    shape: Shape { houses: 2, switches_each: 2 },
    lots: [
      Lot { household_id: "ashes", name: "Ashes" },
      Lot { household_id: "birches", name: "Birches" },
    ],
    target: bulbs("b1"),
  }
}

fn force_deal(edit db: State, number: Int, puzzle: Puzzle, tangle: Tangle) {
  db.puzzles.put(("elm", number), puzzle)
  db.tangles.replace("elm", number, tangle)
}

fn count_first_addition(edit db: State, user_id: Str) {
  db.tallies.put(user_id, Tally { day: december(24), count: 1 })
}

const true_look = Look { switches: on("A2"), lit: bulbs("b2") }

fn december(day: Int) -> Date { Date.parse("2027-12-{day}") else panic("not a date") }

// Olive organizes Elm Street, where Ann and Bo live. Puzzle 1 is over, and Ann has a switch on in
// puzzle 2. The street had a look yesterday.
fn sample_state() -> State {
  var sample = State {}
  sample.streets.insert("elm", elm("olive"))
  for id in ["ashes", "birches"] {
    sample.households.insert(("elm", id), Household { name: "A house", invitation: id })
  }

  sample.residents.insert(("elm", "ann"), living_at("ashes"))
  sample.residents.insert(("elm", "bo"), living_at("birches"))
  force_deal(edit sample, 1, Puzzle { ..sample_puzzle(), outcome: :given_up }, sample_tangle())
  force_deal(edit sample, 2, sample_puzzle(), sample_tangle())
  sample.hands.insert(("elm", 2, "ashes"), Hand { on: on("A2") })
  sample.evenings.insert(("elm", december(23)), Evening { puzzle: 2, look: true_look })
  sample
}

// The same street, once puzzle 2 is over too.
fn between_puzzles() -> State {
  var sample = sample_state()
  sample.puzzles.put(("elm", 2), Puzzle { ..sample_puzzle(), outcome: :given_up })
  sample
}

fn evening_tx(user_id: Str, role: Int = 0) -> Tx {
  saved_state.fake_tx(user_id, december(24).start_of_day() + 18h, role)
}

// Returns the name of the first rule that an edit breaks, or "" if it's allowed.
fn broken_rule(before: State, user_id: Str, role: Int = 0, make_edit: fn(edit State)) -> Text {
  broken_in(evening_tx(user_id, role), before, make_edit)
}

fn broken_in(take tx: Tx, before: State, make_edit: fn(edit State)) -> Text {
  var after = copy before
  make_edit(edit after)
  saved_state.run_rules(before, after, edit tx)
  tx.broken_rule.map(rule => "{rule.text()}") else ""
}

fn is_allowed(user_id: Str, role: Int = 0, make_edit: fn(edit State)) -> Bool {
  broken_rule(sample_state(), user_id, role, make_edit) == ""
}

// A deal needs people who can sign in, so this gives Ann and Bo each a housemate with an account.
fn broken_with_accounts(
  sample: State,
  user_id: Str,
  disabled_at: Str = "",
  make_edit: fn(edit State),
) -> Text {
  var before = copy sample, tx = evening_tx(user_id)
  for home in ["ashes", "birches"] {
    id = members.add_account(edit tx, "{home}@example.com", members.no_password(), database).id
    before.residents.put(("elm", id), living_at(home))
    if home == disabled_at {
      members.disable(edit tx, id, members.allowed_by_app(), database)
    }
  }

  broken_in(tx, before, make_edit)
}

fn broken_by_deal(puzzle: Puzzle, tangle: Tangle, number: Int = 3, dealer: Str = "olive") -> Text {
  broken_with_accounts(between_puzzles(), dealer, db => {
    count_first_addition(edit db, dealer)
    force_deal(edit db, number, puzzle, tangle)
  })
}

test "only staff can set someone else's name" {
  expect is_allowed("ann", db => db.names.put("ann", "Ann"))
  expect not is_allowed("bo", db => db.names.put("ann", "Ann"))
  expect is_allowed("bo", Role.staff.rank(), db => db.names.put("ann", "Ann"))
}

test "only its organizer can start, change or delete a street" {
  expect is_allowed("olive", db => db.streets.put("elm", Street { ..elm("olive"), name: "Elm" }))
  expect not is_allowed("ann", db => db.streets.put("elm", Street { ..elm("olive"), name: "Elm" }))
  expect not is_allowed("ann", db => db.streets.remove("elm"))
  expect not is_allowed("ann", db => {
    count_first_addition(edit db, "ann")
    db.streets.put("oak", Street { ..elm("bo"), invitation: "" })
  })
}

test "a street is only handed to someone who can sign in" {
  home = each("ashes", "birches")
  expect broken_with_accounts(sample_state(), "olive", "birches", db => {
    heir = db.people_in("elm", home).first_where(id => id != "ann" and id != "bo") else ""
    db.streets.put("elm", elm(heir))
  }) == if home == "ashes" { "" } else { "a street is only handed to someone who can sign in" }
}

test "nobody is moved into a household by someone else" {
  expect is_allowed("cy", db => db.residents.put(("elm", "cy"), living_at("ashes")))
  expect not is_allowed("olive", db => db.residents.put(("elm", "cy"), living_at("ashes")))
}

test "nobody is turned out by another household" {
  rule = "nobody is turned out by another household"
  var before = between_puzzles()
  before.residents.put(("elm", "amy"), living_at("ashes"))
  expect broken_rule(before, each("ann", "amy"), db => db.residents.remove(("elm", "amy"))) == ""
  expect broken_rule(before, each("bo", "olive"), db => db.residents.remove(("elm", "amy"))) == rule
  remover = each("olive", "ann")
  expect broken_rule(before, remover, db => {
    db.residents.remove(("elm", "bo"))
    db.households.remove(("elm", "birches"))
  }) == if remover == "olive" { "" } else { rule }
}

test "only its own people can change a household's name or link" {
  changed = Household { name: "A house", invitation: "open sesame" }
  expect is_allowed("ann", db => db.households.put(("elm", "ashes"), changed))
  expect not is_allowed(each("bo", "olive"), db => db.households.put(("elm", "ashes"), changed))
  expect not is_allowed("bo", db => db.households.remove(("elm", "ashes")))
}

test "only a switch's household can set it" {
  key: HandKey = ("elm", 2, "ashes")
  expect is_allowed("ann", db => db.hands.put(key, Hand { on: on("A1 A2") }))
  expect not is_allowed(
    each("bo", "olive", "mal"),
    Role.admin.rank(),
    db => db.hands.put(key, Hand { on: on("A1 A2") }),
  )
  expect not is_allowed("olive", db => db.hands.remove(key))
}

test "a hand can't reach another house's switches" {
  var db = sample_state()
  db.hands.put(("elm", 2, "birches"), Hand { on: on("A1 B1") })
  expect db.switches("elm", 2, sample_puzzle()) == on("A2 B1")
}

test "the target can be made with the switches dealt, which only reach other houses" {
  rule = "the target can be made with the switches dealt, which only reach other houses"
  expect broken_by_deal(sample_puzzle(), sample_tangle()) == ""
  expect broken_with_accounts(between_puzzles(), "olive", db => {
    count_first_addition(edit db, "olive")
    db.puzzles.put(("elm", 3), sample_puzzle())
  }) == rule

  unfair = each(
    Tangle { ..sample_tangle(), answer: on("A2") },
    Tangle { wiring: wired([(switch_named("A3"), bulbs("b1"))]), answer: on("A3") },
    Tangle { wiring: wired([(switch_named("B1"), bulbs("b1"))]), answer: on("B1") },
  )
  expect broken_by_deal(sample_puzzle(), unfair) == rule
}

test "each house is dealt to a different one of the street's households" {
  var puzzle = sample_puzzle()
  puzzle.lots[1].household_id = each("ashes", "strangers")
  expect broken_by_deal(puzzle, sample_tangle())
    == "each house is dealt to a different one of the street's households"
}

test "switches are only dealt to a household where someone can sign in" {
  expect broken_with_accounts(between_puzzles(), "olive", each("ashes", "birches"), db => {
    count_first_addition(edit db, "olive")
    force_deal(edit db, 3, sample_puzzle(), sample_tangle())
  }) == "switches are only dealt to a household where someone can sign in"
}

test "a puzzle starts out running, once the last one is over" {
  rule = "a puzzle starts out running, once the last one is over"
  expect broken_by_deal(sample_puzzle(), sample_tangle(), number: each(0, 4)) == rule
  ended = Puzzle { ..sample_puzzle(), outcome: each(:solved, :given_up) }
  expect broken_by_deal(ended, sample_tangle()) == rule
  expect broken_rule(
    sample_state(),
    "olive",
    db => force_deal(edit db, 3, sample_puzzle(), sample_tangle()),
  ) == rule
}

test "only the organizer can deal a puzzle or end it, and nobody can change it otherwise" {
  ended = Puzzle { ..sample_puzzle(), outcome: :given_up }
  expect is_allowed("olive", db => db.puzzles.put(("elm", 2), ended))
  expect not is_allowed("ann", db => db.puzzles.put(("elm", 2), ended))
  expect broken_by_deal(sample_puzzle(), sample_tangle(), dealer: "ann")
    == "only the organizer can deal a puzzle or end it"
  expect not is_allowed("olive", db => db.puzzles.put(("elm", 2), Puzzle {
    ..ended,
    target: bulbs("a1"),
  }))

  expect not is_allowed("olive", db => db.puzzles.put(("elm", 1), sample_puzzle()))
  expect not is_allowed("olive", db => db.puzzles.remove(("elm", 2)))
}

test "a puzzle never changes once it's over, and only goes with its street" {
  rule = "a puzzle never changes once it's over, and only goes with its street"
  expect broken_rule(between_puzzles(), "olive", db => db.puzzles.put(("elm", 2), sample_puzzle()))
    == rule
  expect broken_rule(sample_state(), "olive", db => db.puzzles.remove(("elm", each(1, 2)))) == rule
}

test "a puzzle keeps its houses" {
  var (resized, given_away) = (sample_puzzle(), sample_puzzle())
  resized.shape.switches_each = 3
  given_away.lots[1].household_id = "strangers"
  changed = each(resized, given_away)
  expect broken_rule(sample_state(), "olive", db => db.puzzles.put(("elm", 2), changed))
    == "a puzzle keeps its houses"
}

test "the wiring never changes" {
  rewired = Tangle { wiring: wired([]), answer: on("A1") }
  expect not is_allowed("olive", db => db.tangles.replace("elm", 2, rewired))
  expect not is_allowed("olive", db => db.tangles.remove_street("elm"))
}

fn seen_now(look: Look = true_look, zone: Str = "UTC") -> Evening {
  Evening { puzzle: 2, look, timing: Timing { at: evening_tx("").now, zone } }
}

fn may_look(user_id: Str, day: Int, look: Look = true_look) -> Bool {
  is_allowed(user_id, db => db.evenings.put(("elm", december(day)), seen_now(look)))
}

test "a street gets one look each evening, from its organizer, and it's never changed" {
  expect may_look("olive", 24)
  expect not may_look("ann", 24) and not may_look("olive", each(22, 25))
  expect not is_allowed("olive", db => db.evenings.remove(("elm", december(23))))
}

test "only its organizer changes a street's zone, to a real one, and the first is remembered" {
  moved = Street { ..elm("olive"), zone: "Asia/Tokyo", first_zone: "UTC" }
  expect is_allowed("olive", db => db.streets.put("elm", moved))
  expect not is_allowed(each("ann", "mal"), Role.admin.rank(), db => db.streets.put("elm", moved))
  expect not may_take("ann", knocked(48h), Street { ..moved, organizer_id: "ann" })
  wrong = each(Street { ..moved, first_zone: none }, Street { ..moved, zone: "Tokyo" })
  expect broken_rule(sample_state(), "olive", db => db.streets.put("elm", wrong))
    == "a street only changes to a real time zone, and remembers the one that it was started in"
}

test "a look shows what the households' switches make" {
  expect not may_look("olive", 24, look: Look { switches: on("A2"), lit: 0 })
  expect not may_look("olive", 24, look: Look { switches: 0, lit: 0 })
}

test "a look is later than all of the street's others" {
  var before = sample_state()
  evening = seen_now()
  before.evenings.put(("elm", december(25)), evening)
  expect broken_rule(before, "olive", db => db.evenings.put(("elm", december(24)), evening))
    == "a look is later than all of the street's others"
}

const waiting_rule =
  "a look saves its time, and waits for the last one's evening to end on old clocks and new"

test "a look saves when it was made, and in which zone" {
  timing: Timing? = each(
    none,
    some(Timing { at: evening_tx("").now - 1h, zone: "UTC" }),
    some(Timing { at: evening_tx("").now, zone: "Europe/Paris" }),
  )
  expect broken_rule(sample_state(), "olive", db => {
    db.evenings.put(("elm", december(24)), Evening { ..seen_now(), timing })
  }) == waiting_rule
}

// It's 6 p.m. on the 24th in UTC, which is 7 a.m. on the 25th in Auckland.
test "a look waits for the last one's evening to end on old clocks and new" {
  (ago, old_zone, zone, day, broken) = each(
    (13h, "UTC", "Pacific/Auckland", 25, waiting_rule),
    (13h, "Pacific/Fiji", "Pacific/Auckland", 25, ""),
    (13h, "America/Chicago", "UTC", 24, waiting_rule),
    (15h, "America/Chicago", "UTC", 24, ""),
  )
  var before = sample_state()
  before.streets.put("elm", Street { ..elm("olive"), zone, first_zone: "UTC" })
  timing = Timing { at: evening_tx("").now - ago, zone: old_zone }
  before.evenings.put(("elm", december(day - 1)), Evening { ..seen_now(), timing })
  evening = seen_now(zone: zone)
  expect broken_rule(before, "olive", db => db.evenings.put(("elm", december(day)), evening))
    == broken
}

// It's 3 p.m. there, so the last look was at about 3 a.m., and its evening is over.
test "a look is at least 12 hours after the last" {
  (ago, broken) = each((12h, ""), (12h - 1ms, "a look is at least 12 hours after the last"))
  var before = sample_state()
  zone = "America/Sao_Paulo"
  before.streets.put("elm", Street { ..elm("olive"), zone })
  timing = Timing { at: evening_tx("").now - ago, zone }
  before.evenings.put(("elm", december(23)), Evening { ..seen_now(), timing })
  evening = seen_now(zone: zone)
  expect broken_rule(before, "olive", db => db.evenings.put(("elm", december(24)), evening))
    == broken
}

test "there's no look at a puzzle that's over" {
  evening = seen_now()
  expect broken_rule(
    between_puzzles(),
    "olive",
    db => db.evenings.put(("elm", december(24)), evening),
  ) == "there's no look at a puzzle that's over"
}

test "a puzzle is solved by a look at its target, and by nothing else" {
  solved = Puzzle { ..sample_puzzle(), outcome: :solved }
  var lit_up = sample_state()
  lit_up.hands.put(("elm", 2, "ashes"), Hand { on: on("A1") })
  hit = seen_now(Look { switches: on("A1"), lit: solved.target })
  expect broken_rule(lit_up, "olive", db => {
    db.evenings.put(("elm", december(24)), hit)
    db.puzzles.put(("elm", 2), solved)
  }) == ""

  expect broken_rule(lit_up, "olive", db => db.evenings.put(("elm", december(24)), hit))
    == "a look at the target solves the puzzle"

  rule = "only a new look at the target solves a puzzle"
  expect broken_rule(lit_up, "olive", db => db.puzzles.put(("elm", 2), solved)) == rule
  expect broken_rule(sample_state(), "olive", db => {
    db.evenings.put(("elm", december(24)), seen_now())
    db.puzzles.put(("elm", 2), solved)
  }) == rule
}

test "nobody can put words in a neighbor's mouth" {
  message = Message { author_id: "ann", text: "Hello", sent: Moment.epoch() }
  writer = each("ann", "olive")
  expect is_allowed(writer, db => {
    count_first_addition(edit db, writer)
    db.messages.put(("elm", "1"), message)
  }) == (writer == "ann")
}

test "only its author or the organizer can remove a message" {
  var before = sample_state()
  before.messages.put(("elm", "1"), Message { author_id: "ann", text: "Hi", sent: Moment.epoch() })
  expect broken_rule(before, each("ann", "olive"), db => db.messages.remove(("elm", "1"))) == ""
  expect broken_rule(before, "bo", db => db.messages.remove(("elm", "1")))
    == "only its author or the organizer can remove a message"
}

test "one account adds only so many streets, puzzles and messages in a day" {
  rule = "one account adds only so many streets, puzzles and messages in a day"
  message = Message { author_id: "olive", text: "Hello", sent: Moment.epoch() }
  oak = Street { ..elm("olive"), invitation: "" }
  var before = between_puzzles()
  before.tallies.put("olive", Tally { day: december(24), count: 499 })
  expect broken_rule(before, "olive", db => db.messages.put(("elm", "1"), message)) == rule
  expect broken_rule(before, "olive", db => db.streets.put("oak", oak)) == rule
  expect broken_with_accounts(
    before,
    "olive",
    db => force_deal(edit db, 3, sample_puzzle(), sample_tangle()),
  ) == rule
  expect broken_rule(before, each("olive", "ann"), db => db.tallies.remove("olive")) == rule
  count = each(500, 501)
  expect broken_rule(before, "olive", db => {
    db.tallies.put("olive", Tally { day: december(24), count })
    db.messages.put(("elm", "1"), message)
  }) == if count == 500 { "" } else { rule }
}

test "a household that's in play has someone to set its switches" {
  expect broken_rule(sample_state(), "ann", db => {
    db.residents.remove(("elm", "ann"))
    db.households.remove(("elm", "ashes"))
  }) == "a household that's in play has someone to set its switches"

  expect is_allowed("olive", db => {
    db.puzzles.put(("elm", 2), Puzzle { ..sample_puzzle(), outcome: :given_up })
    db.residents.remove(("elm", "ann"))
    db.households.remove(("elm", "ashes"))
  })
}

test "someone lives in every household" {
  rule = "someone lives in every household"
  expect broken_rule(between_puzzles(), "ann", db => db.residents.remove(("elm", "ann"))) == rule
  cedars = Household { name: "Cedars", invitation: "cedars" }
  expect broken_rule(sample_state(), "cy", db => db.households.put(("elm", "cedars"), cedars))
    == rule
  expect is_allowed("cy", db => {
    db.households.put(("elm", "cedars"), cedars)
    db.residents.put(("elm", "cy"), living_at("cedars"))
  })
}

// ## Sitting out

// The Cedars, where Cy lives, have a third house in puzzle 2.
fn three_in_play() -> State {
  var sample = sample_state()
  sample.households.insert(("elm", "cedars"), Household { name: "A house", invitation: "cedars" })
  sample.residents.insert(("elm", "cy"), living_at("cedars"))
  lots = sample_puzzle().lots + [Lot { household_id: "cedars", name: "Cedars" }]
  sample.puzzles.put(("elm", 2), Puzzle {
    ..sample_puzzle(),
    shape: Shape { houses: 3, switches_each: 2 },
    lots,
  })

  sample
}

// The Ashes left their second switch on, so the target becomes what that lights.
fn set_ashes(edit db: State, is_sitting_out: Bool = true, target: Bulbs = true_look.lit) {
  _ = db.puzzles.update(("elm", 2), puzzle => {
    puzzle.lots[0].is_sitting_out = is_sitting_out
    puzzle.target = target
  })
}

fn without_ashes() -> State {
  var sample = three_in_play()
  set_ashes(edit sample)
  sample
}

test "a household only sits out by its own choice or while it's missing, and for good" {
  rule = "a household only sits out by its own choice or while it's missing, and for good"
  expect broken_rule(three_in_play(), "ann", db => set_ashes(edit db)) == ""
  expect broken_rule(three_in_play(), each("bo", "mal"), db => set_ashes(edit db)) == rule
  expect broken_with_accounts(three_in_play(), "olive", db => set_ashes(edit db)) == rule
  expect broken_with_accounts(three_in_play(), "olive", "ashes", db => set_ashes(edit db)) == ""
  for (ago, broken) in [(48h - 1ms, rule), (48h, "")] {
    var waiting = three_in_play()
    set_knock(edit waiting, false, knocked(ago))
    expect broken_with_accounts(waiting, "olive", db => set_ashes(edit db)) == broken
  }

  expect broken_rule(without_ashes(), "ann", db => set_ashes(edit db, is_sitting_out: false))
    == rule
  var dealt = sample_puzzle()
  dealt.lots[0].is_sitting_out = true
  expect broken_by_deal(dealt, sample_tangle()) == rule
}

test "two households are left in play" {
  expect broken_rule(sample_state(), "ann", db => set_ashes(edit db))
    == "two households are left in play"
}

test "a target only changes when a household sits out, to one that the rest can make" {
  rule = "a target only changes when a household sits out, to one that the rest can make"
  expect broken_rule(
    three_in_play(),
    "ann",
    db => set_ashes(edit db, target: sample_puzzle().target),
  ) == rule
  expect broken_rule(three_in_play(), "ann", db => set_ashes(edit db, is_sitting_out: false))
    == rule
  expect broken_rule(without_ashes(), "olive", db => set_ashes(edit db, target: 0)) == rule
}

test "nobody can set the switches of a household that sits out" {
  expect broken_rule(without_ashes(), "ann", db => db.hands.put(("elm", 2, "ashes"), Hand {
    on: on("A1 A2"),
  })) == "nobody can set the switches of a household that sits out"
}

test "tonight's look can't solve a puzzle whose target has changed since" {
  var before = without_ashes()
  before.evenings.put(("elm", december(24)), Evening { puzzle: 2, look: true_look })
  expect broken_rule(before, "olive", db => {
    _ = db.puzzles.update(("elm", 2), puzzle => { puzzle.outcome = :solved })
  }) == "only a new look at the target solves a puzzle"
}

test "a household that sits out can leave, and only then does its house take its last name" {
  name: PlaceName = each("A house", "Deserters")
  expect not is_allowed("bo", db => {
    _ = db.puzzles.update(("elm", 2), puzzle => { puzzle.lots[0].name = name })
  })

  expect broken_rule(without_ashes(), "ann", db => {
    db.residents.remove(("elm", "ann"))
    db.households.remove(("elm", "ashes"))
    _ = db.puzzles.update(("elm", 2), puzzle => { puzzle.lots[0].name = name })
  })
    == if name == "A house" {
      ""
    } else {
      "a house only takes its household's name, as that leaves"
    }
}

// ## Knocks

fn knocked(ago: Duration, is_answered: Bool = false) -> Knock {
  Knock { at: evening_tx("").now - ago, is_answered }
}

// Whether someone may turn the last knock, for the organizer or for the Ashes, into `next`.
fn may_knock(user_id: Str, is_for_organizer: Bool, last: Knock?, next: Knock?) -> Bool {
  var before = sample_state()
  set_knock(edit before, is_for_organizer, last)
  broken_rule(before, user_id, db => set_knock(edit db, is_for_organizer, next)) == ""
}

fn set_knock(edit db: State, is_for_organizer: Bool, latest: Knock?) {
  match (is_for_organizer, latest) {
    (true, some(knock)) => db.organizer_knocks.put("elm", knock)
    (true, none) => db.organizer_knocks.remove("elm")
    (false, some(knock)) =>
      db.household_knocks.put(("elm", "ashes"), HouseholdKnock { puzzle: 2, knock })
    (false, none) => db.household_knocks.remove(("elm", "ashes"))
  }
}

test "a knock is made in good time, and only answered by someone it's for" {
  (is_for_organizer, knocker, answerer) = each((true, "ann", "olive"), (false, "olive", "ann"))
  (fresh, old_one, answered) = (knocked(0h), knocked(48h), knocked(48h, is_answered: true))
  expect may_knock(knocker, is_for_organizer, none, fresh)
  expect may_knock(knocker, is_for_organizer, answered, fresh)
  expect may_knock(answerer, is_for_organizer, old_one, answered)
  expect not may_knock(each(answerer, "mal"), is_for_organizer, none, fresh)
  expect not may_knock("bo", false, none, fresh)
  expect not may_knock(knocker, is_for_organizer, none, old_one)
  expect not may_knock(knocker, is_for_organizer, knocked(47h, is_answered: true), fresh)
  expect not may_knock(knocker, is_for_organizer, old_one, fresh)
  expect not may_knock(knocker, is_for_organizer, old_one, answered)
  expect not may_knock(knocker, is_for_organizer, answered, old_one)
  expect not may_knock(knocker, is_for_organizer, answered, none)
}

test "a saved message only stands for an answer at a start, when nobody is signed in" {
  (is_for_organizer, author_id, rule) = each(
    (
      true,
      "olive",
      "a resident knocks for the organizer in good time, and only the organizer answers",
    ),
    (false, "ann", "the organizer knocks for another household in good time, and only it answers"),
  )
  (caller, has_written) = (each("", "bo", "mal"), each(false, true))
  var before = sample_state()
  set_knock(edit before, is_for_organizer, knocked(2h))
  if has_written {
    message = Message { author_id, text: "Hi", sent: evening_tx("").now - 1h }
    before.messages.put(("elm", "1"), message)
  }

  broken = broken_rule(before, caller, db => {
    set_knock(edit db, is_for_organizer, knocked(2h, is_answered: true))
  })

  expect broken == if caller == "" and has_written { "" } else { rule }
}

test "a new organizer doesn't inherit a knock" {
  var before = sample_state()
  set_knock(edit before, true, knocked(1h))
  expect broken_with_accounts(before, "olive", db => {
    db.streets.put("elm", elm(db.people_in("elm", "ashes").first_where(id => id != "ann") else ""))
  }) == "a new organizer doesn't inherit a knock"
}

test "writing to the street answers every knock for the author" {
  (is_for_organizer, author_id) = each((true, "olive"), (false, "ann"))
  (writer, is_answered) = each((author_id, false), (author_id, true), ("bo", false))
  var before = sample_state()
  set_knock(edit before, is_for_organizer, knocked(1h))
  broken = broken_rule(before, writer, db => {
    count_first_addition(edit db, writer)
    db.messages.put(("elm", "1"), Message { author_id: writer, text: "Hi", sent: Moment.epoch() })
    set_knock(edit db, is_for_organizer, knocked(1h, is_answered: is_answered))
  })

  rule = "writing to the street answers every knock for the author"
  expect broken == if writer == author_id and not is_answered { rule } else { "" }
}

test "removing a household answers the knock for the organizer" {
  (remover, is_answered, broken) = each(
    ("olive", false, "removing a household answers the knock for the organizer"),
    ("olive", true, ""),
    ("bo", false, ""),
  )
  var before = between_puzzles()
  set_knock(edit before, true, knocked(1h))
  expect broken_rule(before, remover, db => {
    db.residents.remove(("elm", "bo"))
    db.households.remove(("elm", "birches"))
    set_knock(edit db, true, knocked(1h, is_answered: is_answered))
  }) == broken
}

// Whether someone may save this street, whose organizer can sign in and was knocked for.
fn may_take(user_id: Str, knock: Knock?, street: Street) -> Bool {
  var before = sample_state(), tx = evening_tx(user_id)
  id = members.add_account(edit tx, "olive@example.com", members.no_password(), database).id
  before.streets.put("elm", elm(id))
  set_knock(edit before, true, knock)
  broken_in(tx, before, db => {
    db.streets.put("elm", street)
    db.answer_organizer_knock("elm")
  }) == ""
}

test "a resident can only replace an organizer who's missing, and only with themself" {
  expect may_take("ann", knocked(48h), elm("ann"))
  expect not may_take("ann", none, elm("ann"))
  expect not may_take("ann", each(knocked(48h - 1ms), knocked(48h, is_answered: true)), elm("ann"))
  expect not may_take("mal", knocked(48h), elm("mal"))
  expect not may_take("ann", knocked(48h), each(elm("bo"), Street { ..elm("ann"), name: "Mine" }))
}

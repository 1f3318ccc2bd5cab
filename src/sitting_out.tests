import calls { Edit }
import ../share/dealing
import ../share/lights { Shape }
import ../share/notebook { Notebook }
import ../share/notation { bulbs, on, settings_of }
import ./households
import ./knocks
import ./scenes/juniper { dealt_juniper, dealt_target, march }
import ./switches

const too_few = "A puzzle needs two households in play, so nobody else can sit out."
const not_theirs = "Only its own people or the organizer can sit a household out."
const not_missing = "That household isn't missing. It has 48 hours to answer a knock."

test "the target allows for the switches as Ruth left them" {
  (left, target) = each(
    ("C1", "a1 a2 a3 b1 b3 c1 c4"),
    ("C2", dealt_target),
    ("", "a2 a3 b1 c1 c4"),
    ("A2 B1 C1 C2", "a1 a2 a3 a4 b3 b4 c1 c4"),
  )
  var lane = dealt_juniper()
  lane.set(on(left))
  expect lane.puzzle().target == bulbs(dealt_target)
  expect lane.sit_out("ruth", 2) == ""
  expect lane.puzzle().target == bulbs(target) and lane.puzzle().switches == on(left)
  expect lane.puzzle().wiring is none
}

test "nobody can set a household's switches once it sits out, or say that it's ready" {
  var lane = dealt_juniper()
  lane.set(on("C1"))
  expect lane.sit_out("ruth", 2) == ""
  refusal = "Your household is sitting out, so its switches stay as they are."
  expect lane.turn("ruth", 8, false) == refusal and lane.turn("ruth", 9, true) == refusal
  expect lane.turn("maya", 8, false) == "Only a switch's own household can set it."
  expect lane.attempt(
    "ruth",
    (user, db, _) => switches.set_ready(user, edit db, "lane", 1, 1, true),
  ) == refusal
  expect lane.sit_out("ruth", 2) == "That household is already sitting out."
}

test "a past look that matches the new target doesn't solve it, and there's no extra look" {
  var lane = dealt_juniper()
  lane.look_at(on("A1 B2 C1"))
  before = lane.puzzle()
  expect before.shape.matching(before.looks[0].lit, before.target) == 10

  lane.now = march(1, "21:00")
  expect lane.sit_out("ruth", 2) == ""
  after = lane.puzzle()
  expect after.looks == before.looks
    and after.shape.matching(after.looks[0].lit, after.target) == 15
  expect after.outcome is :running
  expect lane.reveal_as("maya").starts_with("The street has had its look.")

  lane.now = march(2, "18:00")
  lane.look_at(on("A1 B2 C1"))
  expect lane.puzzle().outcome is :solved
}

test "a reveal that hasn't seen someone sit out spends nothing, even if the target is the same" {
  var lane = dealt_juniper()
  lane.set(on(each("C1", "C2")))
  stale = lane.setup()
  expect lane.sit_out("ruth", 2) == ""
  expect lane.reveal_as("maya", setup: stale)
    .starts_with("The street has changed since you looked.")
  expect lane.puzzle().looks.is_empty() and lane.reveal_as("maya") == ""
}

test "a neighbor can't sit a household out, and nobody can once the puzzle is over" {
  var lane = dealt_juniper()
  expect lane.sit_out("tom", 2) == not_theirs
  expect lane.sit_out("tom", 3) == "There's no such house."
  lane.look_at(on("A1 B2 C2"))
  expect lane.sit_out("ruth", 2) == "That puzzle is over."
}

test "on a street of four, two can sit out, and one setting of the rest makes the target" (
  seed: u64,
  left: u64,
) {
  shape = Shape { houses: 4, switches_each: 2 }
  tangle = dealing.from_seed(shape, seed)
  var lane = dealt_juniper(houses: 4, tangle: tangle)
  lane.set(left & shape.dealt())
  expect lane.sit_out("ruth", 2) == "" and lane.sit_out("maya", 0) == ""
  expect lane.sit_out("tom", 1) == too_few and lane.sit_out("luis", 3) == too_few

  target = lane.puzzle().target
  ways = settings_of(on("B1 B2 D1 D2"))
    .map(setting => setting | (left & on("A1 A2 C1 C2")))
    .filter(setting => lights.lit_by(tangle.wiring, setting) == target)
  expect ways.size == 1
  lane.look_at(ways[0])
  expect lane.puzzle().outcome is :solved
}

test "Ruth can leave once she sits out, and the house keeps its last name and its bulbs" {
  var lane = dealt_juniper()
  lane.set(on("C1"))
  moving_out = each(true, false)
  expect lane.sit_out("ruth", 2) == ""
  expect lane.attempt("ruth", (user, db, _) => {
    _ = households.rename(user, edit db, "lane", Edit.of("Number 9", "Niner"))
  }) == ""

  before = lane.puzzle()
  refusal = if moving_out {
    lane.attempt("ruth", (user, db, tx) => households.move_out(user, edit db, edit tx, "lane"))
  } else {
    lane.attempt("maya", (user, db, tx) => households.remove(user, edit db, edit tx, "lane", "2"))
  }

  expect refusal == ""
    and lane.db.households.size() == 2
    and lane.puzzle() == before
    and before.houses[2].name == "Niner"
  lane.look_at(on("A1 B2 C1"))
  expect lane.puzzle().outcome is :solved and lane.puzzle().houses[2].name == "Niner"
}

test "following the planner's hints solves it within six looks" {
  var lane = dealt_juniper()
  lane.set(on("C1"))
  expect lane.sit_out("ruth", 2) == ""
  while lane.puzzle().outcome is :running {
    puzzle = lane.puzzle()
    notebook = Notebook(puzzle.shape, puzzle.looks)
    hint = notebook.way_to(puzzle.target)
      else notebook.experiment_near(puzzle.switches, fixed: puzzle.fixed)
    lane.look_at(hint else panic("there's no hint"))
    lane.now += 24h
    expect lane.puzzle().looks.size <= 6
  }

  expect lane.puzzle().switches == on("A1 B2 C1")
}

// ## Households that are missing

test "Maya sits Number 9 out once her knock is 48 hours old" {
  var lane = dealt_juniper()
  lane.set(on("C1"))
  expect lane.sit_out("maya", 2) == not_missing and lane.knock("maya", house: 2) == ""
  lane.now = each(march(3, "08:59"), march(3, "09:00") - 1ms, march(1, "09:00") - 100h)
  expect lane.sit_out("maya", 2) == not_missing
  lane.now = march(3, "09:00")
  expect lane.sit_out("tom", 2) == not_theirs and lane.sit_out("maya", 1) == not_missing
  expect lane.sit_out("maya", 2) == "" and lane.puzzle().target == bulbs("a1 a2 a3 b1 b3 c1 c4")
  expect lane.still_here("ruth") == "There's no knock for you to answer now."
  lane.look_at(on("A1 B2 C1"))
  expect lane.puzzle().outcome is :solved
}

test "a late answer counts until Maya has acted" {
  var lane = dealt_juniper()
  lane.set(on("C1"))
  expect lane.knock("maya", house: 2) == ""
  lane.now = march(3, "10:00")
  lane.set(on("C1 C2"))
  expect lane.sit_out("maya", 2) == not_missing and lane.puzzle().target == bulbs(dealt_target)
}

test "a household where nobody can sign in is sat out at once, and can then be removed" {
  var lane = dealt_juniper()
  lane.set(on("C1"))
  lane.set_disabled("ruth")
  expect lane.sit_out("maya", 2) == ""
  roll = knocks.roll_call_on(lane.db, lane.accounts, lane.user("tom"), lane.now, "lane")
  expect not roll.doors.any(door => door.is_locked_out)
  expect lane.attempt(
    "maya",
    (user, db, tx) => households.remove(user, edit db, edit tx, "lane", "2"),
  ) == ""
  expect lane.puzzle().houses[2].name == "Number 9" and lane.sit_out("tom", 1) == too_few
  lane.look_at(on("A1 B2 C1"))
  expect lane.puzzle().outcome is :solved
}

import calls { Edit }
import ../share/dealing
import ../share/lights { Shape }
import ../share/notebook { Notebook }
import ../share/notation { bulbs, on, settings_of, switch_named }
import ./helpers/clock { march }
import ./helpers/rig { dealt_rig, dealt_target }
import ./households
import ./knocks
import ./switches

const too_few = "A puzzle needs two households in play, so nobody else can sit out."
const not_theirs = "Only its own people or the organizer can sit a household out."
const not_missing = "That household isn't missing. It has 48 hours to answer a knock."

test "the target allows for the switches as Ruth left them" {
  (left, target) = each(
    ("C1", "a1 a2 a3 b1 b3 c1 c4"),
    ("C2", dealt_target),
    ("", "a2 a3 b1 c1 c4"),
    ("A2 B1 C1 C2", "a1 a2 a3 a4 b3 b4 c1 c4"),
  )
  var rig = dealt_rig()
  rig.set(on(left))
  expect rig.puzzle().target == bulbs(dealt_target)
  expect rig.sit_out("Ruth", 2) == ""
  expect rig.puzzle().target == bulbs(target) and rig.puzzle().switches == on(left)
  expect rig.puzzle().wiring is none
}

test "nobody can set a household's switches once it sits out, or say that it's ready" {
  var rig = dealt_rig()
  rig.set(on("C1"))
  expect rig.sit_out("Ruth", 2) == ""
  refusal = "Your household is sitting out, so its switches stay as they are."
  expect rig.turn("Ruth", switch_named("C1"), false) == refusal
    and rig.turn("Ruth", switch_named("C2"), true) == refusal
  expect rig.turn("Maya", switch_named("C1"), false) == "Only a switch's own household can set it."
  expect rig.attempt(
    "Ruth",
    (user, db, _) => switches.set_ready(user, edit db, "street", 1, 1, true),
  ) == refusal
  expect rig.sit_out("Ruth", 2) == "That household is already sitting out."
}

test "a past look that matches the new target doesn't solve it, and there's no extra look" {
  var rig = dealt_rig()
  rig.look_at(on("A1 B2 C1"))
  before = rig.puzzle()
  expect before.shape.matching(before.looks[0].lit, before.target) == 10

  rig.now = march(1, "21:00")
  expect rig.sit_out("Ruth", 2) == ""
  after = rig.puzzle()
  expect after.looks == before.looks
    and after.shape.matching(after.looks[0].lit, after.target) == 15
  expect after.outcome is :running
  expect rig.reveal_as("Maya").starts_with("The street has had its look.")

  rig.now = march(2, "18:00")
  rig.look_at(on("A1 B2 C1"))
  expect rig.puzzle().outcome is :solved
}

test "a reveal that hasn't seen someone sit out spends nothing, even if the target is the same" {
  var rig = dealt_rig()
  rig.set(on(each("C1", "C2")))
  stale = rig.setup()
  expect rig.sit_out("Ruth", 2) == ""
  expect rig.reveal_as("Maya", setup: stale).starts_with("The street has changed since you looked.")
  expect rig.puzzle().looks.is_empty() and rig.reveal_as("Maya") == ""
}

test "a neighbor can't sit a household out, and nobody can once the puzzle is over" {
  var rig = dealt_rig()
  expect rig.sit_out("Tom", 2) == not_theirs
  expect rig.sit_out("Tom", 3) == "There's no such house."
  rig.look_at(on("A1 B2 C2"))
  expect rig.sit_out("Ruth", 2) == "That puzzle is over."
}

test "on a street of four, two can sit out, and one setting of the rest makes the target" (
  seed: u64,
  left: u64,
) {
  shape = Shape { houses: 4, switches_each: 2 }
  tangle = dealing.from_seed(shape, seed)
  var rig = dealt_rig(shape: shape, tangle: tangle)
  rig.set(left & shape.dealt())
  expect rig.sit_out("Ruth", 2) == "" and rig.sit_out("Maya", 0) == ""
  expect rig.sit_out("Tom", 1) == too_few and rig.sit_out("Luis", 3) == too_few

  target = rig.puzzle().target
  ways = settings_of(on("B1 B2 D1 D2"))
    .map(setting => setting | (left & on("A1 A2 C1 C2")))
    .filter(setting => lights.lit_by(tangle.wiring, setting) == target)
  expect ways.size == 1
  rig.look_at(ways[0])
  expect rig.puzzle().outcome is :solved
}

test "Ruth can leave once she sits out, and the house keeps its last name and its bulbs" {
  var rig = dealt_rig()
  rig.set(on("C1"))
  moving_out = each(true, false)
  expect rig.sit_out("Ruth", 2) == ""
  expect rig.attempt("Ruth", (user, db, _) => {
    _ = households.rename(user, edit db, "street", Edit.of("Number 9", "Niner"))
  }) == ""

  before = rig.puzzle()
  refusal = if moving_out {
    rig.attempt("Ruth", (user, db, tx) => households.move_out(user, edit db, edit tx, "street"))
  } else {
    rig.attempt("Maya", (user, db, tx) => households.remove(user, edit db, edit tx, "street", "2"))
  }

  expect refusal == ""
    and rig.db.households.size() == 2
    and rig.puzzle() == before
    and before.houses[2].name == "Niner"
  rig.look_at(on("A1 B2 C1"))
  expect rig.puzzle().outcome is :solved and rig.puzzle().houses[2].name == "Niner"
}

test "following the planner's hints solves it within six looks" {
  var rig = dealt_rig()
  rig.set(on("C1"))
  expect rig.sit_out("Ruth", 2) == ""
  while rig.puzzle().outcome is :running {
    puzzle = rig.puzzle()
    notebook = Notebook(puzzle.shape, puzzle.looks)
    hint = notebook.way_to(puzzle.target)
      else notebook.experiment_near(puzzle.switches, fixed: puzzle.fixed)
    rig.look_at(hint else panic("there's no hint"))
    rig.now += 24h
    expect rig.puzzle().looks.size <= 6
  }

  expect rig.puzzle().switches == on("A1 B2 C1")
}

// ## Households that are missing

test "Maya sits Number 9 out once her knock is 48 hours old" {
  var rig = dealt_rig()
  rig.set(on("C1"))
  expect rig.sit_out("Maya", 2) == not_missing and rig.knock("Maya", house: 2) == ""
  rig.now = each(march(3, "08:59"), march(3, "09:00") - 1ms, march(1, "09:00") - 100h)
  expect rig.sit_out("Maya", 2) == not_missing
  rig.now = march(3, "09:00")
  expect rig.sit_out("Tom", 2) == not_theirs and rig.sit_out("Maya", 1) == not_missing
  expect rig.sit_out("Maya", 2) == "" and rig.puzzle().target == bulbs("a1 a2 a3 b1 b3 c1 c4")
  expect rig.still_here("Ruth") == "There's no knock for you to answer now."
  rig.look_at(on("A1 B2 C1"))
  expect rig.puzzle().outcome is :solved
}

test "a late answer counts until Maya has acted" {
  var rig = dealt_rig()
  rig.set(on("C1"))
  expect rig.knock("Maya", house: 2) == ""
  rig.now = march(3, "10:00")
  rig.set(on("C1 C2"))
  expect rig.sit_out("Maya", 2) == not_missing and rig.puzzle().target == bulbs(dealt_target)
}

test "a household where nobody can sign in is sat out at once, and can then be removed" {
  var rig = dealt_rig()
  rig.set(on("C1"))
  rig.set_disabled("Ruth")
  expect rig.sit_out("Maya", 2) == ""
  roll = knocks.roll_call_on(rig.db, rig.accounts, rig.user("Tom"), rig.now, "street")
  expect not roll.doors.any(door => door.is_locked_out)
  expect rig.attempt(
    "Maya",
    (user, db, tx) => households.remove(user, edit db, edit tx, "street", "2"),
  ) == ""
  expect rig.puzzle().houses[2].name == "Number 9" and rig.sit_out("Tom", 1) == too_few
  rig.look_at(on("A1 B2 C1"))
  expect rig.puzzle().outcome is :solved
}

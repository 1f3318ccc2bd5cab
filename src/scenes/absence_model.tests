// Drawn steps on a street of four, beside a plain model of the rules in NOTES.md. Each person lives
// alone, in the house that has their number.
import ../../share/dealing
import ../../share/lights { Shape }
import ../../share/notation { on }
import ../helpers/cast { resident_of }
import ../helpers/rig { Rig, dealt_rig }
import ../knocks

type Person = Int where 0 <= it < 4
type Days = Int where 1 <= it <= 2

// A step with no person is taken by whoever is the organizer then, since few others would succeed.
type Step =
  | knock_for(house: Person, by: Person?)
  | knock_for_organizer(by: Person)
  | still_here(by: Person)
  | say(by: Person)
  | propose(by: Person, is_undealt: Bool)
  | flip(by: Person, is_second: Bool)
  | sit_out(house: Person, by: Person?)
  | take_over(by: Person)
  | hand_over(heir: Person)
  | reveal_tonight
  | disable_or_enable(Person)
  | wait(Days)

// The four households' doors come first, and then the organizer's.
const office = 4

data Door { knocked_on: Int = -2, is_open: Bool = false }

data Model {
  day: Int = 0,
  looked_on: Int = -1,
  organizer: Person = 0,
  doors: List<Door> = List.filled(5, Door {}),
  disabled: List<Bool> = List.filled(4, false),
  out: List<Bool> = List.filled(4, false),
  on: u64 = 0,
}

fn Model.is_missing(self, door: Int) -> Bool {
  @disabled[if door == office { @organizer } else { door }]
    or (@doors[door].is_open and @day - @doors[door].knocked_on >= 2)
}

fn Model.knock(edit self, door: Int) -> Bool {
  if @doors[door].is_open or @day - @doors[door].knocked_on < 2 { return false }
  @doors[door] = Door { knocked_on: @day, is_open: true }
  true
}

// Returns whether it was open.
fn Model.close(edit self, door: Int) -> Bool { replace(edit @doors[door].is_open, false) }

fn Model.appoint(edit self, person: Person) {
  if person != @organizer { _ = @close(office) }
  @organizer = person
}

fn Model.actor(self, step: Step) -> Person {
  match step {
    :knock_for(_, by) | :sit_out(_, by) => by else @organizer
    :knock_for_organizer(by) | :still_here(by) | :flip(by, _) | :take_over(by) => by
    :say(by) | :propose(by, _) => by
    else => @organizer
  }
}

// Returns false if the step is refused.
fn Model.apply(edit self, step: Step) -> Bool {
  actor = @actor(step)
  is_organizer = actor == @organizer
  match step {
    :knock_for(house, _) =>
      return is_organizer and house != actor and not @out[house] and @knock(house)
    :knock_for_organizer(_) => return not is_organizer and @knock(office)
    :still_here(_) => {
      at_home = @close(actor)
      return (is_organizer and @close(office)) or at_home
    }
    :propose(_, true) => return false
    :say(_) | :propose(_, false) => {
      _ = @close(actor)
      if is_organizer { _ = @close(office) }
    }
    :flip(_, is_second) => {
      if @out[actor] { return false }
      @on ^= u64(if is_second { 2 } else { 1 }) << (4 * actor)
      _ = @close(actor)
    }
    :sit_out(house, _) => {
      may = house == actor or (is_organizer and @is_missing(house))
      if not may or @out[house] or @out.count(is_out => is_out) == 2 { return false }
      @out[house] = true
      _ = @close(house)
    }
    :take_over(_) => {
      if is_organizer or not @is_missing(office) { return false }
      @appoint(actor)
    }
    :hand_over(heir) => {
      if @disabled[heir] { return false }
      @appoint(heir)
    }
    :reveal_tonight => {
      if @looked_on == @day { return false }
      @looked_on = @day
      _ = @close(office)
    }
    :disable_or_enable(person) => @disabled[person] = not @disabled[person]
    :wait(days) => @day += days
  }

  true
}

// Takes the same step on the real street, and returns its refusal.
fn refusal_of(edit rig: Rig, model: Model, step: Step) -> Text {
  actor = resident_of(model.actor(step))
  match step {
    :knock_for(house, _) => return rig.knock(actor, house: house)
    :knock_for_organizer(_) => return rig.knock(actor)
    :still_here(_) => return rig.still_here(actor)
    :say(_) => return rig.say(actor)
    :propose(_, is_undealt) =>
      return rig.propose(actor, if is_undealt { on("A4") } else { model.on })
    :flip(by, is_second) => {
      switch = 4 * by + if is_second { 1 } else { 0 }
      return rig.turn(actor, switch, not lights.has(model.on, switch))
    }
    :sit_out(house, _) => return rig.sit_out(actor, house)
    :take_over(_) => return rig.take_over(actor)
    :hand_over(heir) => return rig.hand_over(actor, resident_of(heir))
    :reveal_tonight => return rig.reveal_as(actor)
    :disable_or_enable(person) =>
      rig.set_disabled(resident_of(person), is_disabled: not model.disabled[person])
    :wait(days) => rig.now += 24h * days
  }

  ""
}

test "knocking, taking over and sitting out agree with a plain model" (
  seed: u64,
  rounds: List<(Step, Step, Step)>,
) {
  shape = Shape { houses: 4, switches_each: 2 }
  tangle = dealing.from_seed(shape, seed)
  var rig = dealt_rig(shape: shape, tangle: tangle), model = Model {}
  for step in rounds.flat_map(((first, second, third)) => [first, second, third]) {
    if model.disabled[model.actor(step)] and step is not (:disable_or_enable(_) | :wait(_)) {
      continue
    }

    refusal = refusal_of(edit rig, model, step)
    expect refusal.is_empty() == model.apply(step)

    var target: u64 = 0
    for switch in 0..16 {
      if lights.has(if model.out[switch / 4] { model.on } else { tangle.answer }, switch) {
        target ^= tangle.wiring[switch]
      }
    }

    puzzle = rig.puzzle()
    expect puzzle.target == target and puzzle.switches == model.on
    if puzzle.outcome is :solved { return }

    organizer = rig.user(resident_of(model.organizer))
    expect rig.db.streets.get("street")?.organizer_id == organizer.id
    roll = knocks.roll_call_on(rig.db, rig.accounts, organizer, rig.now, "street")
    expect roll.is_organizer_missing == model.is_missing(office)
    expect (roll.organizer_knock is not none) == model.doors[office].is_open
    expect roll.doors.size == model.out.count(is_out => not is_out)
    expect roll.can_spare_one == (roll.doors.size > 2)
      and puzzle.can_spare_one == roll.can_spare_one
    for door in roll.doors {
      expect not model.out[door.house]
        and (door.knock is not none) == model.doors[door.house].is_open
      expect door.is_missing == (door.house != model.organizer and model.is_missing(door.house))
    }
  }
}

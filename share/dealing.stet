// Makes up a puzzle. Anyone can read this file, so only the seed keeps a wiring secret.
import random { Rng }
import ./elimination { Equation, System }
import ./lights { Bulbs, House, Shape, Switches, Wiring }

// A puzzle's secret. The target is whatever `answer` lights, which is why it can always be made.
pub data Tangle { wiring: Wiring, answer: Switches }

pub fn Tangle.target(self) -> Bulbs { lights.lit_by(@wiring, @answer) }

// On any street, about a third of wirings or more will do. So all of these tries fail less than
// once in a billion deals.
const max_tries = 64

pub fn deal(shape: Shape, seed: u64) -> Tangle {
  claim (result.answer & ~shape.dealt()) == 0
  claim lights.only_reaches_neighbors(result.wiring)
  claim before random.new(start) { start == seed }

  // Every street's saves wait for a deal.
  claim terminates

  // Each try starts afresh, since the first houses' wires can leave no choice for the last one's.
  var rng = random.new(seed)
  for _ in 0..max_tries {
    wiring = draw_wiring(shape, edit rng)
    if needs_every_switch(shape, wiring) {
      return Tangle { wiring, answer: draw_answer(shape, edit rng) }
    }
  }

  panic("one of the tries needs every switch")
}

// Whether no switch does what some others do together. Only one setting then makes the target.
fn needs_every_switch(shape: Shape, wiring: Wiring) -> Bool {
  var wires = System()
  for switch in shape.all_switches() {
    if wires.add(Equation { left: wiring[switch], right: 0 }).left == 0 { return false }
  }

  true
}

fn draw_wiring(shape: Shape, edit rng: Rng) -> Wiring {
  claim lights.only_reaches_neighbors(result)

  var wiring: Wiring = List.filled(lights.max_houses * lights.max_switches_each, u64(0))
  for switch in shape.all_switches() {
    wiring[switch] = draw_wire(shape, lights.house_of(switch), rng.next())
  }

  wiring
}

// Picks two or three bulbs on other houses.
fn draw_wire(shape: Shape, house: House, roll: u64) -> Bulbs {
  claim (result & lights.bulbs_at(house)) == 0

  reachable = shape.all_bulbs() & ~lights.bulbs_at(house)
  var wire: Bulbs = 0, rest = roll / 2
  for _ in 0..2 + Int(roll % 2) {
    invariant (wire & lights.bulbs_at(house)) == 0

    free = reachable & ~wire
    choices = u64(free.count_ones())
    wire |= nth_bulb(free, Int(rest % choices))
    rest /= choices
  }

  wire
}

// This counts from 0.
fn nth_bulb(bulbs: Bulbs, place: Int) -> Bulbs {
  claim (result & ~bulbs) == 0

  var rest = bulbs
  for _ in 0..place {
    invariant (rest & ~bulbs) == 0

    rest ^= elimination.lowest_bit(rest)
  }

  elimination.lowest_bit(rest)
}

// Every household has a switch on, so that the street needs them all.
fn draw_answer(shape: Shape, edit rng: Rng) -> Switches {
  claim (result & ~shape.dealt()) == 0

  choices = lights.only(shape.switches_each) - 1
  var answer: Switches = 0
  for house in shape.all_houses() {
    answer |= (1 + rng.next() % choices) << (house * lights.max_switches_each)
  }

  answer
}

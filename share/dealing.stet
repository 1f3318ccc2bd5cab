// Makes up a puzzle. Anyone can read this file, so only the noise keeps a wiring secret.
import random
import ./elimination { Equation, System }
import ./lights { Bulbs, House, Shape, Switches, Wiring }

// A puzzle's secret. The target is whatever `answer` lights, which is why it can always be made.
pub data Tangle { wiring: Wiring, answer: Switches }

pub fn Tangle.target(self) -> Bulbs { lights.lit_by(@wiring, @answer) }

// On any street, about a third of wirings or more will do. So all of these tries fail less than
// once in a billion deals.
const max_tries = 64

// A try has eight random bytes of its own for each wire, and then for each household's part of the
// answer. So the wires that a street has seen give no way to work out the rest.
const wire_count = lights.max_houses * lights.max_switches_each
const bytes_per_try = 8 * (wire_count + lights.max_houses)

pub const noise_size = max_tries * bytes_per_try
pub type Noise = List<u8> where it.size == noise_size

// The same seed gives the same puzzle. It's for practice and tests, and isn't secret.
pub fn from_seed(shape: Shape, seed: u64) -> Tangle {
  var rng = random.new(seed)
  deal(shape, rng.bytes(noise_size))
}

pub fn deal(shape: Shape, noise: Noise) -> Tangle {
  claim (result.answer & ~shape.dealt()) == 0
  claim lights.only_reaches_neighbors(result.wiring)

  // Every street's saves wait for a deal.
  claim terminates

  // Each try starts afresh, since the first houses' wires can leave no choice for the last one's.
  for rolls in noise.chunks(bytes_per_try) {
    wiring = draw_wiring(shape, rolls)
    if needs_every_switch(shape, wiring) {
      return Tangle { wiring, answer: draw_answer(shape, rolls) }
    }
  }

  panic("one of the tries needs every switch")
}

// Whether no switch does what some others do together. Only one setting then makes the target.
fn needs_every_switch(shape: Shape, wiring: Wiring) -> Bool {
  var wires = System()
  for switch in shape.all_switches() {
    if wires.add(Equation { left: wiring[switch], right: 0 }).left == 0 { return false }
  }

  true
}

fn draw_wiring(shape: Shape, rolls: [u8]) -> Wiring {
  require rolls.size == bytes_per_try
  claim lights.only_reaches_neighbors(result)

  var wiring: Wiring = List.filled(wire_count, u64(0))
  for switch in shape.all_switches() {
    wiring[switch] = draw_wire(shape, lights.house_of(switch), rolls.load_le64(8 * switch))
  }

  wiring
}

// Picks two or three bulbs on other houses.
fn draw_wire(shape: Shape, house: House, roll: u64) -> Bulbs {
  claim (result & lights.bulbs_at(house)) == 0

  reachable = shape.all_bulbs() & ~lights.bulbs_at(house)
  var wire: Bulbs = 0, rest = roll / 2
  for _ in 0..2 + Int(roll % 2) {
    invariant (wire & lights.bulbs_at(house)) == 0

    free = reachable & ~wire
    choices = u64(free.count_ones())
    wire |= nth_bulb(free, Int(rest % choices))
    rest /= choices
  }

  wire
}

// This counts from 0.
fn nth_bulb(bulbs: Bulbs, place: Int) -> Bulbs {
  claim (result & ~bulbs) == 0

  var rest = bulbs
  for _ in 0..place {
    invariant (rest & ~bulbs) == 0

    rest ^= elimination.lowest_bit(rest)
  }

  elimination.lowest_bit(rest)
}

// Every household has a switch on, so that the street needs them all.
fn draw_answer(shape: Shape, rolls: [u8]) -> Switches {
  require rolls.size == bytes_per_try
  claim (result & ~shape.dealt()) == 0

  choices = lights.only(shape.switches_each) - 1
  var answer: Switches = 0
  for house in shape.all_houses() {
    roll = rolls.load_le64(8 * (wire_count + house))
    answer |= (1 + roll % choices) << (house * lights.max_switches_each)
  }

  answer
}

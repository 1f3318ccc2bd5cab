// Makes up a puzzle. Anyone can read this file, so only the seed keeps a wiring secret.
import random { Rng }
import ./elimination { Equation, System }
import ./lights { Bulbs, House, Shape, Switches, Wiring }

// A puzzle's secret. The target is whatever `answer` lights, which is why it can always be made.
pub data Tangle { wiring: Wiring, answer: Switches }

pub fn Tangle.target(self) -> Bulbs { lights.lit_by(@wiring, @answer) }

pub fn deal(shape: Shape, seed: u64) -> Tangle {
  claim (result.answer & ~shape.dealt()) == 0
  claim lights.only_reaches_neighbors(result.wiring)
  claim before random.new(start) { start == seed }

  // Every street's saves wait for a deal.
  claim terminates

  var rng = random.new(seed)
  Tangle { wiring: draw_wiring(shape, edit rng), answer: draw_answer(shape, edit rng) }
}

// No switch does what some others do together. So every switch matters, and only one setting makes
// the target.
fn draw_wiring(shape: Shape, edit rng: Rng) -> Wiring {
  claim lights.only_reaches_neighbors(result)

  var wiring: Wiring = List.filled(lights.max_houses * lights.max_switches_each, u64(0))
  var drawn = System()
  for switch in shape.all_switches() {
    wiring[switch] = draw_new_wire(shape, lights.house_of(switch), edit drawn, edit rng)
  }

  wiring
}

// A house has more bulbs than switches, so the earlier wires never use up all the choices.
fn draw_new_wire(shape: Shape, house: House, edit drawn: System, edit rng: Rng) -> Bulbs {
  claim (result & lights.bulbs_at(house)) == 0

  loop {
    wire = draw_wire(shape, house, edit rng)
    if drawn.add(Equation { left: wire, right: 0 }).left != 0 { return wire }
  }
}

// Picks two or three bulbs on other houses.
fn draw_wire(shape: Shape, house: House, edit rng: Rng) -> Bulbs {
  claim (result & lights.bulbs_at(house)) == 0

  reachable = shape.all_bulbs() & ~lights.bulbs_at(house)
  count = 2 + rng.below(2)
  var wire: Bulbs = 0
  while wire.count_ones() < count {
    invariant (wire & lights.bulbs_at(house)) == 0

    wire |= lights.only(rng.below(shape.houses * lights.bulbs_per_house)) & reachable
  }

  wire
}

// Every household has a switch on, so that the street needs them all.
fn draw_answer(shape: Shape, edit rng: Rng) -> Switches {
  claim (result & ~shape.dealt()) == 0

  var answer: Switches = 0
  for house in shape.all_houses() {
    hand = shape.dealt() & lights.switches_at(house)
    while (answer & hand) == 0 { answer |= rng.next() & hand }
  }

  answer
}

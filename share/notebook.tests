import random
import ./dealing
import ./lights { Wiring }
import ./notation { bulbs, on }

const three_houses = Shape { houses: 3, switches_each: 2 }
const a1 = on("A1")
const a2 = on("A2")
const b1 = on("B1")
const c1 = on("C1")

test "two evenings that differ by one switch prove what it flips" {
  notebook = Notebook(three_houses, [
    Look { switches: a1 | b1 | c1, lit: bulbs("a5 b3 c1 c2") },
    Look { switches: b1 | c1, lit: bulbs("a5 b1 b3 c1") },
  ])

  expect notebook.predict(a1) == bulbs("b1 c2")
  expect notebook.finding(a1).evenings == [1, 2]
  expect notebook.predict(a2) is none and notebook.predict(a1 | a2) is none
}

test "a finding names the two evenings that differ by it, and not an earlier one" {
  wiring = dealing.from_seed(three_houses, 1).wiring
  looks = [a1 | b1, a1 | a2 | b1, a1 | a2 | b1 | c1].map(on => Look {
    switches: on,
    lit: lights.lit_by(wiring, on),
  })

  expect Notebook(three_houses, looks).finding(c1).evenings == [2, 3]
}

test "a house can be known before the street is" {
  notebook = Notebook(three_houses, [Look { switches: a1 | b1, lit: bulbs("a5 b3 c1 c2") }])

  // Only A1 can have lit house B, and it can't reach house A. Either switch may have lit C.
  expect notebook.finding(a1)
    == Finding { lit: bulbs("b3"), known: bulbs("a1 a2 a3 a4 a5 b1 b2 b3 b4 b5"), evenings: [1] }
  expect notebook.predict(a1) is none and notebook.unknown_houses(a1) == 1
  expect notebook.knots() == [a1 | b1]
  expect notebook.percent_untangled() == 25
}

test "an empty notebook knows only that the street starts dark" {
  notebook = Notebook(three_houses, [])
  expect notebook.predict(0) == 0 and notebook.predict(a1) is none
  expect notebook.knots().is_empty() and notebook.way_to(1) is none
  expect notebook.percent_untangled() == 0
}

test "an evening that repeats another, or has every switch off, teaches nothing" {
  look = Look { switches: a1 | b1, lit: bulbs("a5 b3 c1 c2") }
  again = Notebook(three_houses, [look, Look { switches: 0, lit: 0 }, look])
  expect again.percent_untangled() == 25 and again.finding(a1 | b1).evenings == [1]
}

// ## A slow model, which tries every wiring and does no elimination

fn subsets(switches: [lights.Switch]) -> List<Switches> {
  var all: List<Switches> = [0]
  for switch in switches { all = all + all.map(on => on | lights.only(switch)) }
  all
}

fn is_odd(switches: Switches) -> Bool { switches.count_ones() % 2 == 1 }

// Returns each set of switches that could be the ones wired to this bulb.
fn suspects(shape: Shape, looks: [Look], bulb: Int) -> List<Switches> {
  subsets(shape.all_switches().filter(switch => switch / 4 != bulb / 5))
    .filter(wired => looks.all(look => is_odd(wired & look.switches) == lights.has(look.lit, bulb)))
}

fn random_looks(shape: Shape, wiring: Wiring, count: Int, seed: u64) -> List<Look> {
  var rng = random.new(seed), looks = List<Look>()
  for _ in 0..count {
    switches = rng.next() & shape.dealt()
    looks.push(Look { switches, lit: lights.lit_by(wiring, switches) })
  }

  looks
}

type FewEvenings = Int where 0 <= it <= 6

test "a bulb is known just when every wiring that fits agrees on it" (
  seed: u64,
  count: FewEvenings,
) {
  shape = each(three_houses, Shape { houses: 2, switches_each: 3 })
  looks = random_looks(shape, dealing.from_seed(shape, seed).wiring, count, ~seed)
  notebook = Notebook(shape, looks)
  by_bulb = List.filled_by(shape.houses * 5, bulb => suspects(shape, looks, bulb))
  for on in subsets(shape.all_switches()) {
    var lit: Bulbs = 0, known: Bulbs = 0
    for bulb, wirings in by_bulb {
      lit_count = wirings.count(wired => is_odd(wired & on))
      if lit_count == wirings.size { lit |= lights.only(bulb) }
      if lit_count == wirings.size or lit_count == 0 { known |= lights.only(bulb) }
    }

    finding = notebook.finding(on)
    expect finding.lit == lit and finding.known == known
    expect notebook.predict(on) == if known == shape.all_bulbs() { some(lit) } else { none }
  }
}

test "the evenings that a finding names are enough to prove it" (seed: u64, count: FewEvenings) {
  looks = random_looks(three_houses, dealing.from_seed(three_houses, seed).wiring, count, ~seed)
  finding = Notebook(three_houses, looks).finding(a1 | b1)
  named = finding.evenings.map(evening => looks[evening - 1])
  expect Notebook(three_houses, named).finding(a1 | b1).known == finding.known
}

test "the notebook has a way to the target just when it can predict the answer" (
  seed: u64,
  count: FewEvenings,
) {
  tangle = dealing.from_seed(three_houses, seed)
  notebook = Notebook(three_houses, random_looks(three_houses, tangle.wiring, count, ~seed))
  expect notebook.way_to(tangle.target()) == notebook.predict(tangle.answer).map(_ => tangle.answer)
  for knot in notebook.knots() {
    expect notebook.predict(knot) is not none
    for switch in three_houses.all_switches() {
      if lights.has(knot, switch) { expect notebook.predict(lights.only(switch)) is none }
    }
  }
}

test "following its experiments untangles a street of any size, in an evening for each switch" {
  shape = Shape { houses: each(2, 5, 12), switches_each: each(2, 4) }
  tangle = dealing.from_seed(shape, 7)
  var looks = List<Look>()
  while Notebook(shape, looks).experiment_near(looks.last()?.switches else 0) is some(switches) {
    looks.push(Look { switches, lit: lights.lit_by(tangle.wiring, switches) })
    expect looks.size <= shape.all_switches().size
  }

  notebook = Notebook(shape, looks)
  expect notebook.percent_untangled() == 100 and notebook.knots().is_empty()
  expect notebook.way_to(tangle.target()) == tangle.answer
  for switch in shape.all_switches() {
    expect notebook.predict(lights.only(switch)) == tangle.wiring[switch]
  }
}

test "with some houses fixed, the hints never move them, and still lead to the target" (
  seed: u64,
  left: Switches,
  out: u8,
) {
  shape = Shape { houses: each(3, 6), switches_each: each(2, 3) }
  tangle = dealing.from_seed(shape, seed)
  fixed = shape.all_houses()[2..].filter(house => lights.has(out, house)).sum(lights.switches_at)
  var on = left & shape.dealt(), looks = List<Look>()
  answer = (tangle.answer & ~fixed) | (on & fixed)
  target = lights.lit_by(tangle.wiring, answer)
  while Notebook(shape, looks).experiment_near(on, fixed: fixed) is some(switches) {
    expect (switches & fixed) == (on & fixed)
    on = switches
    looks.push(Look { switches, lit: lights.lit_by(tangle.wiring, switches) })
    expect looks.size <= (shape.dealt() & ~fixed).count_ones() + 1
    expect (Notebook(shape, looks).way_to(target) else answer) == answer
  }

  expect Notebook(shape, looks).way_to(target) == answer
}

test "on a street of any size, the answer is offered just when the evenings prove it" (
  shape: Shape,
  seed: u64,
) {
  tangle = dealing.from_seed(shape, seed)
  switch_count = shape.all_switches().size
  for count in [1, switch_count / 2, switch_count - 2, switch_count + 2] {
    notebook = Notebook(shape, random_looks(shape, tangle.wiring, count, ~seed))
    expect notebook.way_to(tangle.target())
      == notebook.predict(tangle.answer).map(_ => tangle.answer)
  }
}

test "each dealt switch flips two or three bulbs, all on the street's other houses" (
  shape: Shape,
  seed: u64,
) {
  for switch, wire in from_seed(shape, seed).wiring {
    if not shape.all_switches().has(switch) {
      expect wire == 0
      continue
    }

    houses =
      List.filled_by(64, bulb => bulb).filter(bulb => lights.has(wire, bulb)).map(bulb => bulb / 5)
    expect 2 <= houses.size <= 3
    expect houses.all(house => house != switch / 4 and house < shape.houses)
  }
}

test "the answer needs every household" (shape: Shape, seed: u64) {
  answer = from_seed(shape, seed).answer
  expect shape.all_houses()
    .all(house => shape.hand(house).any(switch => lights.has(answer, switch)))
}

test "trying every setting of a small street finds the target exactly once" (seed: u64) {
  shape = each(Shape { houses: 2, switches_each: 4 }, Shape { houses: 3, switches_each: 2 })
  tangle = from_seed(shape, seed)
  var settings: List<Switches> = [0]
  for switch in shape.all_switches() {
    settings = settings + settings.map(on => on | lights.only(switch))
  }

  expect settings.filter(on => lights.lit_by(tangle.wiring, on) == tangle.target())
    == [tangle.answer]
}

test "different seeds give different puzzles" {
  shape = Shape { houses: 5, switches_each: 3 }
  expect Set.of(List.filled_by(50, seed => from_seed(shape, u64(seed)).target())).size == 50
}

const largest = Shape { houses: 12, switches_each: 4 }

// If two wires shared any noise, seeing one would tell the street about the other.
test "each wire and each household's answer has noise of its own" (seed: u64) {
  var rng = random.new(seed)
  rolls = rng.bytes(bytes_per_try)
  (wiring, answer) = (draw_wiring(largest, rolls), draw_answer(largest, rolls))
  for part in 0..60 {
    // This turns an even roll into the next number, and an odd one into the one before.
    var other = copy rolls
    other[8 * part] ^= 1
    (other_wiring, moved) = (draw_wiring(largest, other), draw_answer(largest, other) ^ answer)
    for switch in 0..48 {
      expect (other_wiring[switch] != wiring[switch]) == (part == switch)
    }

    for house in 0..12 {
      expect ((moved & lights.switches_at(house)) != 0) == (part == 48 + house)
    }
  }
}

// If there were only a few million wirings to try, two of these would be the same.
test "five thousand seeds give five thousand wirings" {
  shape = Shape { houses: 4, switches_each: 2 }
  expect Set.of(List.filled_by(5000, seed => from_seed(shape, u64(seed)).wiring)).size == 5000
}

// A switch flips 2.5 of the 10 bulbs that it can reach. Two of a house's three answers have it on.
test "no wire and no answer is a better guess than another" {
  shape = Shape { houses: 3, switches_each: 2 }
  tangles = List.filled_by(1200, seed => from_seed(shape, u64(seed)))
  for switch in shape.all_switches() {
    expect 720 <= tangles.count(tangle => lights.has(tangle.answer, switch)) <= 880
    for bulb in 0..15 {
      if bulb / 5 == switch / 4 { continue }
      expect 230 <= tangles.count(tangle => lights.has(tangle.wiring[switch], bulb)) <= 370
    }
  }
}

// This eliminates by the highest bit, and shares no code with the dealer.
test "on a street of any size, no switch does what some others do together" (
  shape: Shape,
  seed: u64,
) {
  wiring = from_seed(shape, seed).wiring
  var earlier = List<Bulbs>()
  for switch in shape.all_switches() {
    var rest = wiring[switch]
    for wire in earlier { rest = min(rest, rest ^ wire) }
    expect rest != 0
    earlier.push(rest)
  }
}

// If the noise is all zeros, all of a house's switches get the same wire.
test "a deal starts afresh after each dead end, up to its last try" (shape: Shape) {
  var rng = random.new(1)
  var last = rng.bytes(bytes_per_try)
  while not needs_every_switch(shape, draw_wiring(shape, last)) { last = rng.bytes(bytes_per_try) }
  tangle = deal(shape, List.filled(noise_size - bytes_per_try, u8(0)) + last)
  expect tangle == Tangle { wiring: draw_wiring(shape, last), answer: draw_answer(shape, last) }
}

// If fewer did, a deal could run out of tries. With 28%, that's once in a billion.
test "on a street of any size, over 28% of wirings need every switch" {
  shape = Shape { houses: each(2..=12), switches_each: each(2..=4) }
  var rng = random.new(1), good = 0
  for _ in 0..1000 {
    if needs_every_switch(shape, draw_wiring(shape, rng.bytes(bytes_per_try))) { good += 1 }
  }

  expect good > 280
}

import ./lights { HouseCount }

test "each dealt switch flips two or three bulbs, all on the street's other houses" (
  shape: Shape,
  seed: u64,
) {
  for switch, wire in deal(shape, seed).wiring {
    if not shape.all_switches().has(switch) {
      expect wire == 0
      continue
    }

    houses =
      List.filled_by(64, bulb => bulb).filter(bulb => lights.has(wire, bulb)).map(bulb => bulb / 5)
    expect 2 <= houses.size <= 3
    expect houses.all(house => house != switch / 4 and house < shape.houses)
  }
}

test "the answer needs every household" (shape: Shape, seed: u64) {
  answer = deal(shape, seed).answer
  expect shape.all_houses()
    .all(house => shape.hand(house).any(switch => lights.has(answer, switch)))
}

test "trying every setting of a small street finds the target exactly once" (seed: u64) {
  shape = each(Shape { houses: 2, switches_each: 4 }, Shape { houses: 3, switches_each: 2 })
  tangle = deal(shape, seed)
  var settings: List<Switches> = [0]
  for switch in shape.all_switches() {
    settings = settings + settings.map(on => on | lights.only(switch))
  }

  expect settings.filter(on => lights.lit_by(tangle.wiring, on) == tangle.target())
    == [tangle.answer]
}

test "different seeds give different puzzles" {
  shape = Shape { houses: 5, switches_each: 3 }
  expect Set.of(List.filled_by(50, seed => deal(shape, u64(seed)).target())).size == 50
}

const largest = Shape { houses: 12, switches_each: 4 }

test "each of the seed's 64 bits changes the wiring and the answer" (seed: u64) {
  first = deal(largest, seed)
  for bit in 0..64 {
    second = deal(largest, seed ^ lights.only(bit))
    expect second.wiring != first.wiring and second.answer != first.answer
  }
}

// If there were only a few million wirings to try, two of these would be the same.
test "five thousand seeds give five thousand wirings" {
  shape = Shape { houses: 4, switches_each: 2 }
  expect Set.of(List.filled_by(5000, seed => deal(shape, u64(seed)).wiring)).size == 5000
}

// A switch flips 2.5 of the 10 bulbs that it can reach. Two of a house's three answers have it on.
test "no wire and no answer is a better guess than another" {
  shape = Shape { houses: 3, switches_each: 2 }
  tangles = List.filled_by(1200, seed => deal(shape, u64(seed)))
  for switch in shape.all_switches() {
    expect 720 <= tangles.count(tangle => lights.has(tangle.answer, switch)) <= 880
    for bulb in 0..15 {
      if bulb / 5 == switch / 4 { continue }
      expect 230 <= tangles.count(tangle => lights.has(tangle.wiring[switch], bulb)) <= 370
    }
  }
}

// This eliminates by the highest bit, and shares no code with the dealer.
test "on a street of any size, no switch does what some others do together" (
  shape: Shape,
  seed: u64,
) {
  wiring = deal(shape, seed).wiring
  var earlier = List<Bulbs>()
  for switch in shape.all_switches() {
    var rest = wiring[switch]
    for wire in earlier { rest = min(rest, rest ^ wire) }
    expect rest != 0
    earlier.push(rest)
  }
}

// These once left too few choices for the last house's switches.
test "a deal ends even if its first wires lead to a dead end" {
  (houses, seed) = each((HouseCount(3), u64(13511)), (HouseCount(4), u64(359246)))
  expect deal(Shape { houses, switches_each: 4 }, seed).target() != 0
}

// If fewer did, a deal could run out of tries. With 28%, that's once in a billion.
test "on a street of any size, over 28% of wirings need every switch" {
  shape = Shape { houses: each(2..=12), switches_each: each(2..=4) }
  var rng = random.new(1), good = 0
  for _ in 0..1000 {
    if needs_every_switch(shape, draw_wiring(shape, edit rng)) { good += 1 }
  }

  expect good > 280
}

test "each dealt switch flips two or three bulbs, all on the street's other houses" (
  shape: Shape,
  seed: u64,
) {
  for switch, wire in deal(shape, seed).wiring {
    if not shape.all_switches().has(switch) {
      expect wire == 0
      continue
    }

    houses =
      List.filled_by(64, bulb => bulb).filter(bulb => lights.has(wire, bulb)).map(bulb => bulb / 5)
    expect 2 <= houses.size <= 3
    expect houses.all(house => house != switch / 4 and house < shape.houses)
  }
}

test "the answer needs every household" (shape: Shape, seed: u64) {
  answer = deal(shape, seed).answer
  expect shape.all_houses()
    .all(house => shape.hand(house).any(switch => lights.has(answer, switch)))
}

test "trying every setting of a small street finds the target exactly once" (seed: u64) {
  shape = each(Shape { houses: 2, switches_each: 4 }, Shape { houses: 3, switches_each: 2 })
  tangle = deal(shape, seed)
  var settings: List<Switches> = [0]
  for switch in shape.all_switches() {
    settings = settings + settings.map(on => on | lights.only(switch))
  }

  expect settings.filter(on => lights.lit_by(tangle.wiring, on) == tangle.target())
    == [tangle.answer]
}

test "different seeds give different puzzles" {
  shape = Shape { houses: 5, switches_each: 3 }
  expect Set.of(List.filled_by(50, seed => deal(shape, u64(seed)).target())).size == 50
}

// Returns a wiring in which only the listed switches do anything.
pub fn wired(wires: [(Switch, Bulbs)]) -> Wiring {
  var wiring: Wiring = List.filled(48, u64(0))
  for (switch, bulbs) in wires { wiring[switch] = bulbs }
  wiring
}

test "two switches that flip the same bulb leave it dark" {
  wiring = wired([(0, 0b00011_00000), (1, 0b00110_00000)])
  expect lit_by(wiring, 0b00) == 0
  expect lit_by(wiring, 0b01) == 0b00011_00000
  expect lit_by(wiring, 0b11) == 0b00101_00000
}

test "a wire to a switch's own house is noticed" {
  expect only_reaches_neighbors(wired([(3, only(5)), (4, only(4))]))
  expect not only_reaches_neighbors(wired([(3, only(4))]))
  expect not only_reaches_neighbors(wired([(47, only(55))]))
}

test "the set of dealt switches has just those in the hands" (shape: Shape) {
  expect shape.all_switches().size == shape.houses * shape.switches_each
  expect shape.dealt() == shape.all_switches().sum(switch => only(switch))
}

expect Shape { houses: 3, switches_each: 2 }.all_switches() == [0, 1, 4, 5, 8, 9]

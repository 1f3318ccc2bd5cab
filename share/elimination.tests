test "two equations that overlap give a third, and say which they were" {
  var system = System()
  _ = system.add(Equation { left: 0b011, right: 0b1100, sources: [1] })
  _ = system.add(Equation { left: 0b110, right: 0b0110, sources: [2] })
  expect system.solve(0b101) == Equation { left: 0b101, right: 0b1010, sources: [1, 2] }
  expect system.solve(0b001) is none
  expect system.solve(0) == Equation { left: 0, right: 0 }
}

test "an equation that follows from the others isn't kept" {
  var system = System()
  for left in [0b011, 0b110, 0b101, 0b000] {
    _ = system.add(Equation { left: u64(left), right: 0 })
  }

  expect system.rank() == 2
}

test "just the sums of the equations are solved" (lefts: [u8; 5], asked: u8) {
  var system = System(), sums: List<u8> = [0]
  for left in lefts {
    _ = system.add(Equation { left, right: 0 })
    sums = sums + sums.map(sum => sum ^ left)
  }

  expect sums.all(sum => system.solve(sum) is not none)
  expect (system.solve(asked) is not none) == sums.has(asked)
}

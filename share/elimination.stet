// Gaussian elimination, on sets of bits that add by exclusive or.

// Says that `left` makes `right`, as when some switches make some bulbs. `sources` are the
// numbers of the given equations that add up to this one.
pub data Equation { left: u64, right: u64, sources: List<Int> = [] }

// Whatever is in both equations cancels out.
fn Equation.plus(self, other: Equation) -> Equation {
  Equation {
    left: @left ^ other.left,
    right: @right ^ other.right,
    sources: @sources.filter(source => not other.sources.has(source))
      + other.sources.filter(source => not @sources.has(source)),
  }
}

fn lowest_bit(bits: u64) -> u64 { bits & (0 -% bits) }

// Equations of which none follows from the others. Each is used to eliminate the lowest bit of its
// left side, which no later one has.
pub type System { equations: List<Equation> = [] }

pub fn System.new() -> System { System {} }

pub fn System.rank(self) -> Size { @equations.size }

// Cancels all that it can of an equation's left side.
pub fn System.reduce(self, take equation: Equation) -> Equation {
  var rest = equation
  for known in @equations {
    if (rest.left & lowest_bit(known.left)) != 0 { rest = rest.plus(known) }
  }

  rest
}

// The part of `left` that the equations say nothing about.
pub fn System.unexplained(self, left: u64) -> u64 { @reduce(Equation { left, right: 0 }).left }

// Returns what `left` makes, or none if that doesn't follow from the equations.
pub fn System.solve(self, left: u64) -> Equation? {
  rest = @reduce(Equation { left, right: 0 })
  if rest.left == 0 { Equation { ..rest, left } } else { none }
}

// Returns what was left of the equation after reducing it. If its left side is empty, it taught
// nothing.
pub fn System.add(edit self, take equation: Equation) -> Equation {
  rest = @reduce(equation)
  if rest.left != 0 { @equations.push(rest) }
  rest
}

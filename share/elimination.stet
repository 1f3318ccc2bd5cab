// Gaussian elimination, on sets of bits that add by exclusive or.
import ./lights { Bulbs, Wiring }

// Says that `left` makes `right`, as when some switches make some bulbs. `sources` are the
// numbers of the given equations that add up to this one.
pub data Equation { left: u64, right: u64, sources: List<Int> = [] }

// Those of `bulbs` that it gets wrong, if this is the wiring.
pub spec fn Equation.error(self, wiring: Wiring, bulbs: Bulbs) -> Bulbs {
  (lights.effect(wiring, @left) & bulbs) ^ @right
}

// Whatever is in both equations cancels out.
fn Equation.plus(self, other: Equation) -> Equation {
  claim every wiring: Wiring, bulbs: Bulbs {
    result.error(wiring, bulbs) == @error(wiring, bulbs) ^ other.error(wiring, bulbs)
  } by {
    lights.effects_add(48, wiring, @left, other.left)
    errors_add(
      lights.effect(wiring, @left),
      lights.effect(wiring, other.left),
      @right,
      other.right,
      bulbs,
    )
  }

  Equation {
    left: @left ^ other.left,
    right: @right ^ other.right,
    sources: @sources.filter(source => not other.sources.has(source))
      + other.sources.filter(source => not @sources.has(source)),
  }
}

pub fn lowest_bit(bits: u64) -> u64 {
  claim ((bits & result) != 0) == (bits != 0)

  bits & (0 -% bits)
}

// Equations of which none follows from the others. Each is used to eliminate the lowest bit of its
// left side, which no later one has.
pub type System { equations: List<Equation> = [] }

pub spec fn System.holds(self, wiring: Wiring, bulbs: Bulbs) -> Bool {
  every known in @equations { known.error(wiring, bulbs) == 0 }
}

// What remains of `left` once each equation has had its turn.
pub spec fn System.residue(self, left: u64) -> u64 { residue_after(@equations, left) }

spec fn residue_after(equations: [Equation], left: u64) -> u64 {
  if equations.is_empty() { return left }
  last = equations.size - 1
  eliminated(residue_after(equations[..last], left), equations[last].left)
}

spec fn eliminated(left: u64, known: u64) -> u64 {
  if (left & lowest_bit(known)) != 0 { left ^ known } else { left }
}

pub fn System.new() -> System { System {} }

pub fn System.rank(self) -> Size { @equations.size }

// Cancels all that it can of an equation's left side.
pub fn System.reduce(self, equation: Equation) -> Equation {
  claim result.left == @residue(equation.left)

  // Only true equations are added to it.
  claim every wiring: Wiring, bulbs: Bulbs {
    if @holds(wiring, bulbs) { result.error(wiring, bulbs) == equation.error(wiring, bulbs) }
  }

  var rest = copy equation
  for done, known in @equations {
    invariant rest.left == residue_after(@equations[..done], equation.left)
    invariant every wiring: Wiring, bulbs: Bulbs {
      if @holds(wiring, bulbs) { rest.error(wiring, bulbs) == equation.error(wiring, bulbs) }
    }

    if (rest.left & lowest_bit(known.left)) != 0 { rest = rest.plus(known) }
  }

  rest
}

// The part of `left` that the equations say nothing about.
pub fn System.unexplained(self, left: u64) -> u64 { @reduce(Equation { left, right: 0 }).left }

// Returns what `left` makes, or none if that doesn't follow from the equations.
pub fn System.solve(self, left: u64) -> Equation? {
  claim (result is not none) == (@residue(left) == 0)
  claim every wiring: Wiring, bulbs: Bulbs {
    if result is some(found) and @holds(wiring, bulbs) {
      found.right == (lights.effect(wiring, left) & bulbs)
    }
  }

  rest = @reduce(Equation { left, right: 0 })
  if rest.left == 0 { Equation { ..rest, left } } else { none }
}

// Returns what was left of the equation after reducing it. If its left side is empty, it taught
// nothing.
pub fn System.add(edit self, equation: Equation) -> Equation {
  // It's learned, and nothing is forgotten.
  claim @residue(equation.left) == 0
  claim every left: u64 {
    if (old self).residue(left) == 0 { @residue(left) == 0 }
  }

  claim every wiring: Wiring, bulbs: Bulbs {
    if (old self).holds(wiring, bulbs) and equation.error(wiring, bulbs) == 0 {
      @holds(wiring, bulbs)
    }
  }

  rest = @reduce(equation)
  if rest.left != 0 { @equations.push(rest) }
  rest
}

// ## Lemmas

proof fn errors_add(a: u64, b: u64, a_right: u64, b_right: u64, mask: u64) {
  claim ((a ^ b) & mask) ^ (a_right ^ b_right) == ((a & mask) ^ a_right) ^ ((b & mask) ^ b_right)
}

pub proof fn lowest_bit_of_sum(a: u64, b: u64, bits: u64) {
  claim (((a ^ b) & lowest_bit(bits)) != 0)
    == (((a & lowest_bit(bits)) != 0) != ((b & lowest_bit(bits)) != 0))
}

proof fn eliminations_add(a: u64, b: u64, known: u64) {
  claim eliminated(a ^ b, known) == eliminated(a, known) ^ eliminated(b, known)
}

proof fn residues_after_add(equations: [Equation], a: u64, b: u64) {
  claim residue_after(equations, a ^ b) == residue_after(equations, a) ^ residue_after(equations, b)

  if equations.is_empty() { return }
  last = equations.size - 1
  residues_after_add(equations[..last], a, b)
  eliminations_add(
    residue_after(equations[..last], a),
    residue_after(equations[..last], b),
    equations[last].left,
  )
}

pub proof fn residues_add(system: System, a: u64, b: u64) {
  claim system.residue(a ^ b) == system.residue(a) ^ system.residue(b)

  residues_after_add(system.equations, a, b)
}

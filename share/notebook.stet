// What past evenings prove. The notebook is only given what everyone has seen, so it can't give
// the wiring away.
part doubt

import ./elimination { Equation, System }
import ./lights { Bulbs, House, Look, Shape, Switches, Wiring, effect, reaching }

// Whether this could be the wiring, for all that the street has seen.
pub spec fn fits(wiring: Wiring, looks: [Look]) -> Bool {
  lights.only_reaches_neighbors(wiring)
    and every look in looks { effect(wiring, look.switches) == look.lit }
}

// Each house has a page of equations of its own. Its own switches can't reach its bulbs, so they're
// left out there, and one house can be known before the rest.
pub type Notebook {
  pub readonly shape: Shape,
  looks: List<Look>,
  pages: List<System>,
  whole_street: System,
}
  claim @pages.size == @shape.houses
  claim every house, page in @pages {
    is_true(page, house, @looks) and is_complete(page, house, @looks)
  }

// A page only says what's so, whichever wiring is the real one.
spec fn is_true(page: System, house: House, looks: [Look]) -> Bool {
  every wiring: Wiring {
    if fits(wiring, looks) { page.holds(wiring, lights.bulbs_at(house)) }
  }
}

// A page has left out no evening.
spec fn is_complete(page: System, house: House, looks: [Look]) -> Bool {
  every look in looks { explains(page, house, look.switches) }
}

spec fn explains(page: System, house: House, on: Switches) -> Bool {
  page.residue(reaching(house, on)) == 0
}

// Evenings are numbered from 1, in the order of `looks`.
pub fn Notebook.new(shape: Shape, looks: [Look]) -> Notebook {
  claim result.shape == shape and result.looks == looks

  var whole_street = System()
  for index, look in looks {
    _ = whole_street.add(Equation { left: look.switches, right: look.lit, sources: [index + 1] })
  }

  Notebook {
    shape,
    looks,
    pages: shape.all_houses().map(house => page_for(house, looks)),
    whole_street,
  }
}

fn page_for(house: House, looks: [Look]) -> System {
  claim is_true(result, house, looks) and is_complete(result, house, looks)

  var page = System()
  for index, look in looks {
    invariant is_true(page, house, looks)
    invariant is_complete(page, house, looks[..index])

    clue = Equation {
      left: reaching(house, look.switches),
      right: look.lit & lights.bulbs_at(house),
      sources: [index + 1],
    }

    prove every wiring: Wiring {
      if fits(wiring, looks) { clue.error(wiring, lights.bulbs_at(house)) == 0 }
    } by {
      lights.own_switches_dont_matter(48, wiring, house, look.switches)
    }

    _ = page.add(clue)
  }

  page
}

// What some switches are proved to light. It says nothing about the bulbs outside `known`.
// `evenings` are those that the proof uses, in order.
pub data Finding { lit: Bulbs = 0, known: Bulbs = 0, evenings: List<Int> = [] }

pub fn Notebook.finding(self, on: Switches) -> Finding {
  // Every wiring that fits the evenings lights the known bulbs just so.
  claim every wiring: Wiring {
    if fits(wiring, @looks) { result.lit == (effect(wiring, on) & result.known) }
  }

  claim if (every house, page in @pages { explains(page, house, on) }) {
    result.known == @shape.all_bulbs()
  }

  var finding = Finding {}
  for house, page in @pages {
    invariant if (every earlier in 0..house { explains(@pages[earlier], earlier, on) }) {
      finding.known == lights.only(house * lights.bulbs_per_house) - 1
    }

    invariant every wiring: Wiring {
      if fits(wiring, @looks) { finding.lit == (effect(wiring, on) & finding.known) }
    }

    proof_of_house = page.solve(reaching(house, on)) else continue
    prove every wiring: Wiring {
      if fits(wiring, @looks) {
        proof_of_house.right == (effect(wiring, on) & lights.bulbs_at(house))
      }
    } by {
      lights.own_switches_dont_matter(48, wiring, house, on)
    }

    prove every lit: Bulbs {
      (lit & (finding.known | lights.bulbs_at(house)))
        == (lit & finding.known) | (lit & lights.bulbs_at(house))
    }

    finding.lit |= proof_of_house.right
    finding.known |= lights.bulbs_at(house)
    finding.evenings.extend(proof_of_house.sources)
  }

  // One sum of evenings that does for every house is easier to follow than a sum for each.
  if @whole_street.solve(on) is some(sum) { finding.evenings = sum.sources }
  finding.evenings = Set.of(finding.evenings).keys().sorted()
  finding
}

// Returns the whole street's lights, or none unless past evenings determine every bulb.
pub fn Notebook.predict(self, on: Switches) -> Bulbs? {
  // A prediction is never wrong. doubt.stet proves that there's one whenever there could be.
  claim every wiring: Wiring {
    if result is some(lit) and fits(wiring, @looks) {
      lit == (effect(wiring, on) & @shape.all_bulbs())
    }
  }

  finding = @finding(on)
  if finding.known == @shape.all_bulbs() { finding.lit } else { none }
}

pub fn Notebook.unknown_houses(self, on: Switches) -> Size {
  @shape.houses - @finding(on).known.count_ones() / lights.bulbs_per_house
}

// A house is understood once it has a clue for each switch that might reach it.
fn Notebook.clues_per_house(self) -> Int { (@shape.houses - 1) * @shape.switches_each }

// This is rounded down, so that 100 means that nothing is left to learn.
pub fn Notebook.percent_untangled(self) -> Int {
  100 * @pages.sum(page => page.rank()) / (@shape.houses * @clues_per_house())
}

// Returns the settings that the notebook can predict, as a few from which the rest can be added up.
fn Notebook.predictable(self) -> List<Switches> {
  var settings = @shape.all_switches().map(switch => lights.only(switch))
  for house, page in @pages {
    // When the parts of some settings that this page can't explain cancel out, it knows their sum.
    var unexplained = System()
    var explained = List<Switches>()
    for on in settings {
      rest = unexplained.add(Equation { left: page.unexplained(reaching(house, on)), right: on })
      if rest.left == 0 { explained.push(rest.right) }
    }

    settings = explained
  }

  settings
}

// Returns groups of switches whose joint effect on the whole street is known, though no one of
// them has been told apart from the rest.
pub fn Notebook.knots(self) -> List<Switches> {
  var known = System()
  for on in @predictable() { _ = known.add(Equation { left: on, right: 0 }) }

  // A switch and the part of it that's unexplained add up to something that's known.
  @shape.all_switches()
    .map(switch => lights.only(switch) ^ known.unexplained(lights.only(switch)))
    .filter(group => group.count_ones() > 1)
}

// Returns a setting that's proved to make the target, if there is one yet.
pub fn Notebook.way_to(self, target: Bulbs) -> Switches? {
  var backward = System()
  for on in @predictable() {
    _ = backward.add(Equation { left: @finding(on).lit, right: on })
  }

  backward.solve(target)?.right
}

// Returns a setting, at most one flip from `on`, that would teach something about the most houses.
// It's none when there's nothing left to learn without moving a `fixed` switch.
pub fn Notebook.experiment_near(self, on: Switches, fixed: Switches = 0) -> Switches? {
  claim if result is some(setting) { ((setting ^ on) & fixed) == 0 }

  nearby = [on] + @shape.all_switches().map(switch => on ^ (lights.only(switch) & ~fixed))
  best = try nearby.min_by(setting => -@unknown_houses(setting))
  if @unknown_houses(best) > 0 { best } else { none }
}

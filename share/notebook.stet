// What past evenings prove. The notebook is only given what everyone has seen, so it can't give
// the wiring away.
import ./elimination { Equation, System }
import ./lights { Bulbs, House, Look, Shape, Switches }

// Each house has a page of equations of its own. Its own switches can't reach its bulbs, so they're
// left out there, and one house can be known before the rest.
pub type Notebook { pub readonly shape: Shape, pages: List<System>, whole_street: System }

// Evenings are numbered from 1, in the order of `looks`.
pub fn Notebook.new(shape: Shape, looks: [Look]) -> Notebook {
  var whole_street = System()
  for index, look in looks {
    _ = whole_street.add(Equation { left: look.switches, right: look.lit, sources: [index + 1] })
  }

  Notebook { shape, pages: shape.all_houses().map(house => page_for(house, looks)), whole_street }
}

fn page_for(house: House, looks: [Look]) -> System {
  var page = System()
  for index, look in looks {
    _ = page.add(Equation {
      left: reaching(house, look.switches),
      right: look.lit & lights.bulbs_at(house),
      sources: [index + 1],
    })
  }

  page
}

// Those of the switches that might be wired to a house.
fn reaching(house: House, on: Switches) -> Switches { on & ~lights.switches_at(house) }

// What some switches are proved to light. It says nothing about the bulbs outside `known`.
// `evenings` are those that the proof uses, in order.
pub data Finding { lit: Bulbs = 0, known: Bulbs = 0, evenings: List<Int> = [] }

pub fn Notebook.finding(self, on: Switches) -> Finding {
  var finding = Finding {}
  for house, page in @pages {
    proof_of_house = page.solve(reaching(house, on)) else continue
    finding.lit |= proof_of_house.right
    finding.known |= lights.bulbs_at(house)
    finding.evenings.extend(proof_of_house.sources)
  }

  // One sum of evenings that does for every house is easier to follow than a sum for each.
  if @whole_street.solve(on) is some(sum) { finding.evenings = sum.sources }
  finding.evenings = Set.of(finding.evenings).keys().sorted()
  finding
}

// Returns the whole street's lights, or none unless past evenings determine every bulb.
pub fn Notebook.predict(self, on: Switches) -> Bulbs? {
  finding = @finding(on)
  if finding.known == @shape.all_bulbs() { finding.lit } else { none }
}

pub fn Notebook.unknown_houses(self, on: Switches) -> Size {
  @shape.houses - @finding(on).known.count_ones() / lights.bulbs_per_house
}

// A house is understood once it has a clue for each switch that might reach it.
fn Notebook.clues_per_house(self) -> Int { (@shape.houses - 1) * @shape.switches_each }

// This is rounded down, so that 100 means that nothing is left to learn.
pub fn Notebook.percent_untangled(self) -> Int {
  100 * @pages.sum(page => page.rank()) / (@shape.houses * @clues_per_house())
}

// Returns the settings that the notebook can predict, as a few from which the rest can be added up.
fn Notebook.predictable(self) -> List<Switches> {
  var settings = @shape.all_switches().map(switch => lights.only(switch))
  for house, page in @pages {
    // When the parts of some settings that this page can't explain cancel out, it knows their sum.
    var unexplained = System()
    var explained = List<Switches>()
    for on in settings {
      rest = unexplained.add(Equation { left: page.unexplained(reaching(house, on)), right: on })
      if rest.left == 0 { explained.push(rest.right) }
    }

    settings = explained
  }

  settings
}

// Returns groups of switches whose joint effect on the whole street is known, though no one of
// them has been told apart from the rest.
pub fn Notebook.knots(self) -> List<Switches> {
  var known = System()
  for on in @predictable() { _ = known.add(Equation { left: on, right: 0 }) }

  // A switch and the part of it that's unexplained add up to something that's known.
  @shape.all_switches()
    .map(switch => lights.only(switch) ^ known.unexplained(lights.only(switch)))
    .filter(group => group.count_ones() > 1)
}

// Returns a setting that's proved to make the target, if there is one yet.
pub fn Notebook.way_to(self, target: Bulbs) -> Switches? {
  var backward = System()
  for on in @predictable() {
    _ = backward.add(Equation { left: @finding(on).lit, right: on })
  }

  backward.solve(target)?.right
}

// Returns a setting, at most one flip from `on`, that would teach something about the most houses.
// It's none when there's nothing left to learn.
pub fn Notebook.experiment_near(self, on: Switches) -> Switches? {
  nearby = [on] + @shape.all_switches().map(switch => on ^ lights.only(switch))
  best = try nearby.min_by(setting => -@unknown_houses(setting))
  if @unknown_houses(best) > 0 { best } else { none }
}

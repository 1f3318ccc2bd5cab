// Proves that the notebook predicts whenever it can. None of this is ever run.
//
// If a house's page can't explain a setting, some switch of it is left over. Take every switch that
// leaves that same one over, and toggle its wire to the house's first bulb. On each past evening
// the changes cancel out, and on this setting they don't.
part of notebook

pub proof fn only_silent_if_in_doubt(notebook: Notebook, on: Switches, wiring: Wiring) {
  require fits(wiring, notebook.looks) and notebook.predict(on) is none
  claim any rival: Wiring {
    fits(rival, notebook.looks)
      and ((effect(rival, on) ^ effect(wiring, on)) & notebook.shape.all_bulbs()) != 0
  }

  pages = notebook.pages
  house = range_list(0, pages.size).first_where(it => not explains(pages[it], it, on)) else never
  doubt = Doubt { page: pages[house], house, left_over: pages[house].residue(reaching(house, on)) }
  rival = doubt.rewire(wiring)
  rival_is_fair(doubt, wiring)
  prove every look in notebook.looks { effect(rival, look.switches) == look.lit } by {
    prove explains(doubt.page, house, look.switches)
    prove doubt.change(look.switches) == 0
    rival_differs(doubt, wiring, look.switches)
  }

  rival_differs(doubt, wiring, on)
  prove fits(rival, notebook.looks)
  prove effect(rival, on) == effect(wiring, on) ^ first_bulb(house)
  difference_shows(notebook.shape, house, effect(wiring, on))
  prove ((effect(rival, on) ^ effect(wiring, on)) & notebook.shape.all_bulbs()) != 0
}

spec data Doubt { page: System, house: House, left_over: Switches }

spec fn first_bulb(house: House) -> Bulbs { lights.only(house * lights.bulbs_per_house) }

spec fn Doubt.touches(self, on: Switches) -> Bool {
  (@page.residue(reaching(@house, on)) & elimination.lowest_bit(@left_over)) != 0
}

// How the rival's lights differ from the true ones.
spec fn Doubt.change(self, on: Switches) -> Bulbs {
  if @touches(on) { first_bulb(@house) } else { 0 }
}

spec fn Doubt.rewire(self, wiring: Wiring) -> Wiring {
  range_list(0, 48).map(switch => wiring[switch] ^ @change(lights.only(switch)))
}

proof fn changes_add(doubt: Doubt, a: Switches, b: Switches) {
  claim doubt.change(a ^ b) == doubt.change(a) ^ doubt.change(b)

  (a_part, b_part) = (reaching(doubt.house, a), reaching(doubt.house, b))
  prove reaching(doubt.house, a ^ b) == a_part ^ b_part
  elimination.residues_add(doubt.page, a_part, b_part)
  elimination.lowest_bit_of_sum(
    doubt.page.residue(a_part),
    doubt.page.residue(b_part),
    doubt.left_over,
  )
}

proof fn rival_is_fair(doubt: Doubt, wiring: Wiring) {
  require lights.only_reaches_neighbors(wiring)
  claim lights.only_reaches_neighbors(doubt.rewire(wiring))

  elimination.residues_add(doubt.page, 0, 0)
  prove every switch in 0..48 {
    (doubt.rewire(wiring)[switch] & lights.bulbs_at(lights.house_of(switch))) == 0
  } by {
    own = lights.house_of(switch)
    prove if own == doubt.house { reaching(own, lights.only(switch)) == 0 }
    prove if own != doubt.house { (first_bulb(doubt.house) & lights.bulbs_at(own)) == 0 }
    lights.mask_spreads(wiring[switch], doubt.change(lights.only(switch)), lights.bulbs_at(own))
  }
}

proof fn rival_differs(doubt: Doubt, wiring: Wiring, on: Switches) {
  claim effect(doubt.rewire(wiring), on) == effect(wiring, on) ^ doubt.change(on)

  first_switches_differ(48, doubt, wiring, on)
  prove reaching(doubt.house, first_of(48, on)) == reaching(doubt.house, on)
}

spec fn first_of(count: lights.SwitchCount, on: Switches) -> Switches {
  on & (lights.only(count) - 1)
}

proof fn first_switches_differ(
  count: lights.SwitchCount,
  doubt: Doubt,
  wiring: Wiring,
  on: Switches,
) {
  claim lights.effect_of_first(count, doubt.rewire(wiring), on)
    == lights.effect_of_first(count, wiring, on) ^ doubt.change(first_of(count, on))

  if count == 0 {
    changes_add(doubt, 0, 0)
    return
  }

  last = count - 1
  first_switches_differ(last, doubt, wiring, on)
  one_more(last, on)
  changes_add(doubt, first_of(last, on), lights.only(last))
  prove doubt.rewire(wiring)[last] == wiring[last] ^ doubt.change(lights.only(last))
  regroup(
    lights.effect_of_first(last, wiring, on),
    doubt.change(first_of(last, on)),
    wiring[last],
    doubt.change(lights.only(last)),
  )
}

// ## Facts about bits

proof fn one_more(switch: lights.Switch, on: Switches) {
  claim first_of(switch + 1, on)
    == if lights.has(on, switch) {
      first_of(switch, on) ^ lights.only(switch)
    } else {
      first_of(switch, on)
    }
}

proof fn regroup(a: u64, b: u64, c: u64, d: u64) { claim (a ^ b) ^ (c ^ d) == (a ^ c) ^ (b ^ d) }

proof fn difference_shows(shape: Shape, house: House, lit: Bulbs) {
  require house < shape.houses
  claim (((lit ^ first_bulb(house)) ^ lit) & shape.all_bulbs()) != 0
}

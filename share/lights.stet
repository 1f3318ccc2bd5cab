// How switches and bulbs are numbered, and what a wiring does. A set of switches or of bulbs is
// one bit for each, so that flipping is an exclusive or.

pub const max_houses = 12
pub const max_switches_each = 4
pub const bulbs_per_house = 5

// A house's place in the street, counted from the left.
pub type House = Int where 0 <= it < max_houses

// Each house has four places for switches, whether or not they're all dealt.
pub type Switch = Int where 0 <= it < max_houses * max_switches_each
pub type Bulb = Int where 0 <= it < max_houses * bulbs_per_house

// A bulb's place on its house.
pub type Socket = Int where 0 <= it < bulbs_per_house

pub type Bit = Int where 0 <= it < 64
pub type Switches = u64
pub type Bulbs = u64

pub type HouseCount = Int where 2 <= it <= max_houses
pub type HandSize = Int where 2 <= it <= max_switches_each, "Choose from two to four switches."

// How big a puzzle is.
pub data Shape { houses: HouseCount, switches_each: HandSize }

// What the street saw on one evening.
pub data Look { switches: Switches, lit: Bulbs }

pub fn only(place: Bit) -> u64 { u64(1) << place }

pub fn has(set: u64, place: Bit) -> Bool { (set & only(place)) != 0 }

pub fn with_switch(on: Switches, switch: Switch, is_on: Bool) -> Switches {
  claim every other: Bit {
    has(result, other) == if other == switch { is_on } else { has(on, other) }
  }

  if is_on { on | only(switch) } else { on & ~only(switch) }
}

pub fn switches_at(house: House) -> Switches {
  claim every place: Bit { has(result, place) == (place / max_switches_each == house) }

  u64(0b1111) << (house * max_switches_each)
}

// Sets one house's switches as they are in `hand`.
pub fn with_hand(on: Switches, house: House, hand: Switches) -> Switches {
  claim every switch: Switch {
    has(result, switch) == has(if house_of(switch) == house { hand } else { on }, switch)
  }

  (on & ~switches_at(house)) | (hand & switches_at(house))
}

// Puts the `fixed` switches back as they were `left`.
pub fn with_fixed(on: Switches, fixed: Switches, left: Switches) -> Switches {
  claim every place: Bit {
    has(result, place) == has(if has(fixed, place) { left } else { on }, place)
  }

  (on & ~fixed) | (left & fixed)
}

pub fn bulbs_at(house: House) -> Bulbs {
  claim every place: Bit { has(result, place) == (place / bulbs_per_house == house) }

  u64(0b11111) << (house * bulbs_per_house)
}

// Those of the switches that might be wired to a house.
pub fn reaching(house: House, on: Switches) -> Switches {
  on & ~switches_at(house) & (only(max_houses * max_switches_each) - 1)
}

pub fn house_of(switch: Switch) -> House { switch / max_switches_each }

pub fn bulb_at(house: House, place: Socket) -> Bulb { house * bulbs_per_house + place }

// The switches that one house is dealt.
pub fn Shape.hand(self, house: House) -> List<Switch> {
  // Every house gets as many, and no switch is in two hands.
  claim result.size == @switches_each
  claim every switch: Switch {
    result.has(switch)
      == (house_of(switch) == house and switch % max_switches_each < @switches_each)
  }

  List.filled_by(@switches_each, place => Switch(house * max_switches_each + place))
}

pub fn Shape.all_houses(self) -> List<House> { List.filled_by(@houses, house => House(house)) }

pub fn Shape.all_switches(self) -> List<Switch> { @all_houses().flat_map(house => @hand(house)) }

// The same switches, as a set.
pub fn Shape.dealt(self) -> Switches {
  // It has each switch that's in the hand of one of the street's houses, and nothing else.
  claim every switch: Switch {
    has(result, switch) == (house_of(switch) < @houses and @hand(house_of(switch)).has(switch))
  }

  claim result < only(max_houses * max_switches_each)

  one_hand = only(@switches_each) - 1
  (one_hand *% 0x1111_1111_1111) & (only(@houses * max_switches_each) - 1)
}

pub fn Shape.all_bulbs(self) -> Bulbs { only(@houses * bulbs_per_house) - 1 }

// Counts the bulbs that are lit in both patterns or dark in both.
pub fn Shape.matching(self, lit: Bulbs, target: Bulbs) -> Int {
  (~(lit ^ target) & @all_bulbs()).count_ones()
}

// The bulbs that each switch flips.
pub type Wiring = List<Bulbs> where it.size == max_houses * max_switches_each

// Starting from a dark street, each switch that's on flips its bulbs.
pub spec fn effect(wiring: Wiring, on: Switches) -> Bulbs { effect_of_first(48, wiring, on) }

pub type SwitchCount = Int where 0 <= it <= max_houses * max_switches_each

pub spec fn effect_of_first(count: SwitchCount, wiring: Wiring, on: Switches) -> Bulbs {
  if count == 0 { return 0 }
  before = effect_of_first(count - 1, wiring, on)
  if has(on, count - 1) { before ^ wiring[count - 1] } else { before }
}

pub fn lit_by(wiring: Wiring, on: Switches) -> Bulbs {
  claim result == effect(wiring, on)

  var lit: Bulbs = 0
  for switch, bulbs in wiring {
    invariant lit == effect_of_first(switch, wiring, on)

    if has(on, switch) { lit ^= bulbs }
  }

  lit
}

pub fn only_reaches_neighbors(wiring: Wiring) -> Bool {
  claim result
    == every switch in 0..wiring.size { (wiring[switch] & bulbs_at(house_of(switch))) == 0 }

  for switch, bulbs in wiring {
    if (bulbs & bulbs_at(house_of(switch))) != 0 { return false }
  }

  true
}

// ## Lemmas

// This is why evenings can be added up and cancelled against each other.
pub proof fn effects_add(count: SwitchCount, wiring: Wiring, a: Switches, b: Switches) {
  claim effect_of_first(count, wiring, a ^ b)
    == effect_of_first(count, wiring, a) ^ effect_of_first(count, wiring, b)

  if count == 0 { return }
  last = count - 1
  effects_add(last, wiring, a, b)
  prove has(a ^ b, last) == (has(a, last) != has(b, last))
}

pub proof fn own_switches_dont_matter(
  count: SwitchCount,
  wiring: Wiring,
  house: House,
  on: Switches,
) {
  require only_reaches_neighbors(wiring)
  claim (effect_of_first(count, wiring, reaching(house, on)) & bulbs_at(house))
    == (effect_of_first(count, wiring, on) & bulbs_at(house))

  if count == 0 { return }
  last = count - 1
  own_switches_dont_matter(last, wiring, house, on)
  prove has(reaching(house, on), last) == (has(on, last) and house_of(last) != house)
  mask_spreads(effect_of_first(last, wiring, on), wiring[last], bulbs_at(house))
  mask_spreads(effect_of_first(last, wiring, reaching(house, on)), wiring[last], bulbs_at(house))
}

pub proof fn mask_spreads(a: u64, b: u64, mask: u64) {
  claim ((a ^ b) & mask) == (a & mask) ^ (b & mask)
}

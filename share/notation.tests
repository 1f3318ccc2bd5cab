// Tests write switches as the page names them, such as "A1", and bulbs likewise, such as "a1".
import ./lights { Bulbs, Switch, Switches }

pub fn switch_named(name: Str) -> Switch { Int(name[0] - 'A') * 4 + Int(name[1] - '1') }

// Reads names such as "A1 B2".
pub fn on(names: Str) -> Switches {
  names.words().list().sum(name => lights.only(switch_named(name)))
}

// Reads names such as "a1 b3".
pub fn bulbs(names: Str) -> Bulbs {
  names.words().list().sum(name => lights.only(Int(name[0] - 'a') * 5 + Int(name[1] - '1')))
}

// Returns every way to set these switches, with all of the others off.
pub fn settings_of(switches: Switches) -> List<Switches> {
  var settings: List<Switches> = [0]
  for switch in 0..48 {
    if not lights.has(switches, switch) { continue }
    settings = settings + settings.map(setting => setting | lights.only(switch))
  }

  settings
}

expect switch_named("A1") == 0 and switch_named("L4") == 47
expect on("") == 0 and on("A1 B2 C4") == 0b1000_0010_0001
expect bulbs("a1 b2 c5") == 0b10000_00010_00001
expect settings_of(on("A2 C1")) == [0, on("A2"), on("C1"), on("A2 C1")]

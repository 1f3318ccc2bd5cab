// What houses, switches and bulbs are called.
import locale
import ../../share/lights { Bulbs, House, Shape, Socket, Switch, Switches }
import ../../src/puzzles { Puzzle }

const letters = "ABCDEFGHIJKL"

// Every house has its bulbs in this order.
const colors: [Str] = ["red", "gold", "green", "blue", "pink"]

pub fn house_letter(house: House) -> Text { letters[house..house + 1] }

pub fn house_names(puzzle: Puzzle) -> List<Text> { puzzle.houses.map(house => copy house.name) }

pub fn switch_name(switch: Switch) -> Text {
  "{house_letter(lights.house_of(switch))}{switch % lights.max_switches_each + 1}"
}

pub fn switch_position(switch: Switch, on: Switches) -> Text {
  "{switch_name(switch)} {if lights.has(on, switch) { "on" } else { "off" }}"
}

pub fn switch_names(shape: Shape, on: Switches) -> List<Text> {
  shape.all_switches().filter(switch => lights.has(on, switch)).map(switch_name)
}

// Describes one house's bulbs to someone who can't see them.
pub fn lit_colors(house: House, lit: Bulbs) -> Text {
  var names = List<Text>()
  for socket, color in colors {
    if lights.has(lit, lights.bulb_at(house, socket)) { names.push(color) }
  }

  if names.is_empty() { "dark" } else { names.join(", ") }
}

pub fn match_count(shape: Shape, lit: Bulbs, target: Bulbs) -> Text {
  "{shape.matching(lit, target)} of {shape.houses * lights.bulbs_per_house} bulbs"
}

pub fn evening_list(numbers: [Int]) -> Text {
  if numbers.size > 8 { return "{numbers.size} evenings together" }
  noun = if numbers.size == 1 { "evening" } else { "evenings" }
  "{noun} {locale.list(numbers.map(number => "{number}"))}"
}

pub fn progress(latest: Puzzle?) -> Text {
  puzzle = latest else return "Gathering the neighbors"
  evenings = puzzle.looks.size.with_noun("evening", "evenings")
  match puzzle.outcome {
    :running => "Puzzle {puzzle.number} · Setting up for evening {puzzle.looks.size + 1}"
    :solved => "Puzzle {puzzle.number} · Solved in {evenings}"
    :given_up => "Puzzle {puzzle.number} · Given up after {evenings}"
  }
}

expect switch_name(0) == "A1" and switch_name(6) == "B3" and switch_name(47) == "L4"
expect lit_colors(1, 0b10001_00110) == "red, pink" and lit_colors(2, 0b10001_00110) == "dark"

// Sets up larger streets, and reads back what a page draws.
import calls { Seen }
import test_tabs { BrowserTab, css }
import server/scenarios { TestClient, wait }
import ../../share/lights { Bulbs, HandSize, House, Switches }
import ../account { joined, signed_in }
import ../evenings { Setup }
import ../households { Household, moved_in }
import ../knocks
import ../puzzles { Puzzle }
import ../sitting_out
import ../streets
import ../switches

// The organizer lives in the first house. `people` has someone from each.
pub data Lane { id: Text, people: List<TestClient> }

const residents: [(Str, Str)] = [
  ("Maya", "The Okafors"), ("Tom", "Tom & Priya"), ("Ruth", "Number 9"), ("Luis", "Casa Herrera"),
  ("Ingrid", "The Lindqvist-Abernathys"), ("Sam", "Corner House"), ("Wei", "The Zhangs"),
  ("Noor", "Noor and the twins"), ("Pat", "The Old Bakery"), ("Kofi", "The Mensahs"),
  ("Jo", "Flat 2B"), ("Eli", "Holly Cottage"),
]

pub fn gathered_lane(houses: Int) -> Lane {
  maya = joined(residents[0].0)
  id = maya.send(Server.streets.start("Juniper Lane", "UTC"))
  _ = maya.send(Server.households.move_in(households.street_code(maya, id), "The Okafors"))
  var people: List<TestClient> = [copy maya]
  for (name, home) in residents[1..houses] {
    people.push(moved_in(maya, id, name, households.PlaceName(Text(home))))
  }

  Lane { id, people }
}

pub fn dealt_lane(houses: Int, switches_each: HandSize) -> Lane {
  lane = gathered_lane(houses)
  lane.deal(switches_each)
  lane
}

pub fn Lane.households(self) -> List<Household> {
  @people[0].send(Server.households.list(@id)).households
}

pub fn Lane.deal(self, switches_each: HandSize) {
  ids = @households().map(it => copy it.id)
  @people[0].send(Server.puzzles.deal(@id, Seen.of(ids), switches_each))
}

pub fn Lane.deal_again(self) {
  puzzle = @puzzle()
  @people[0].send(Server.puzzles.give_up(@id, puzzle.number))
  @deal(puzzle.shape.switches_each)
}

// A session ends after 30 days.
pub fn Lane.sign_in_again(edit self) {
  @people = residents[..@people.size].map(((name, _)) => signed_in(name))
}

pub fn Lane.puzzle(self) -> Puzzle {
  @people[0].send(Server.puzzles.latest(@id)) else panic("nothing has been dealt")
}

pub fn Lane.set(self, on: Switches) {
  puzzle = @puzzle()
  for switch in puzzle.shape.all_switches() {
    if not lights.has(on ^ puzzle.switches, switch) { continue }
    @people[switch / 4].send(
      Server.switches.set(switch, lights.has(on, switch), @id, puzzle.number)
    )
  }
}

pub fn Lane.reveal_tonight(self) {
  Puzzle { number, looks, switches: on, fixed, .. } = @puzzle()
  setup = Setup { puzzle: number, evening: looks.size + 1, switches: on, fixed }
  @people[0].send(Server.evenings.reveal_tonight(@id, Seen.of(setup)))
}

// Spends an evening on each setting.
pub fn Lane.look_at(self, settings: [Switches]) {
  for on in settings {
    @set(on)
    @reveal_tonight()
    wait(24h)
  }
}

pub fn Lane.sit_out(self, house: House) {
  @people[house].send(Server.sitting_out.sit_out(@id, @puzzle().number, house))
}

// Returns the households that Tonight's notice about signing in names.
pub fn Lane.locked_out(self) -> List<Text> {
  doors = @people[1].send(Server.knocks.roll_call(@id)).doors
  doors.filter(door => door.is_locked_out).map(door => copy door.name)
}

pub fn Lane.tab(self, house: Int, screen: Str = "") -> BrowserTab {
  @people[house].open_tab("/streets/{@id}{screen}")
}

// Returns the bulbs that are drawn with the class `state`, in the strings that `within` finds.
// Those have to be one for each house, in order.
pub fn drawn(tab: BrowserTab, within: Str, state: Str = "lit") -> Bulbs {
  var bulbs: Bulbs = 0
  for house in 0..tab.count(css(within)) {
    letter = "ABCDEFGHIJKL"[house..house + 1]
    for socket in 0..5 {
      bulb = css("{within}[aria-label*='house {letter}:'] .bulb.{state}:nth-child({socket + 1})")
      if tab.count(bulb) == 1 { bulbs |= lights.only(house * 5 + socket) }
    }
  }

  bulbs
}

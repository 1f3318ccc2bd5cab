// A street on a running server, which a test plays by calls and through the page.
import calls { Edit, ExportCall, Seen }
import test_tabs { BrowserTab }
import server/scenarios { TestClient, wait }
import ../../share/lights { HandSize, House, Switches }
import ../../share/notation { switch_named }
import ../account { joined, signed_in }
import ../evenings { Setup }
import ../households { Household, PlaceName }
import ../knocks
import ../puzzles { Puzzle }
import ../sitting_out
import ../streets
import ../switches
import ./cast { residents }
import ./invitations { street_code }

// `people` has someone from each house.
pub data Lane { id: Text, organizer_name: Text, organizer: TestClient, people: List<TestClient> }

// Maya lives in house A. Any other organizer, such as Olive, has no household.
pub fn gathered_lane(houses: Int, organizer: Str = "Maya", zone: Str = "UTC") -> Lane {
  founder = joined(organizer)
  id = founder.send(Server.streets.start("Juniper Lane", zone))
  var people = List<TestClient>()
  for (name, home) in residents[..houses] {
    person = if name == organizer { copy founder } else { joined(name) }
    _ = person.send(Server.households.move_in(street_code(founder, id), PlaceName(Text(home))))
    people.push(person)
  }

  Lane { id, organizer_name: organizer, organizer: founder, people }
}

pub fn dealt_lane(
  houses: Int,
  switches_each: HandSize,
  organizer: Str = "Maya",
  zone: Str = "UTC",
) -> Lane {
  lane = gathered_lane(houses, organizer: organizer, zone: zone)
  lane.deal(switches_each)
  lane
}

// ## People

pub fn Lane.maya(self) -> read TestClient { @people[0] }
pub fn Lane.tom(self) -> read TestClient { @people[1] }
pub fn Lane.ruth(self) -> read TestClient { @people[2] }

// A session ends after 30 days.
pub fn Lane.sign_in_again(edit self) {
  @organizer = signed_in(@organizer_name)
  @people = residents[..@people.size].map(((name, _)) => signed_in(name))
}

pub fn Lane.tab(self, house: Int, screen: Str = "") -> BrowserTab {
  @people[house].open_tab("/streets/{@id}{screen}")
}

pub fn Lane.organizer_tab(self, screen: Str = "") -> BrowserTab {
  @organizer.open_tab("/streets/{@id}{screen}")
}

// ## Reading the street

pub fn Lane.households(self) -> List<Household> {
  @organizer.send(Server.households.list(@id)).households
}

// With no viewer, this is what the organizer is sent.
pub fn Lane.puzzle(self, viewer: TestClient? = none) -> Puzzle {
  (viewer else @organizer).send(Server.puzzles.latest(@id)) else panic("nothing has been dealt")
}

pub fn Lane.zone(self) -> Text { @tom().send(Server.streets.one(@id)).zone }

pub fn Lane.dates(self) -> List<Text> { @puzzle().dates.map(date => "{date}") }

// Returns the households that Tonight's notice about signing in names.
pub fn Lane.locked_out(self) -> List<Text> {
  doors = @tom().send(Server.knocks.roll_call(@id)).doors
  doors.filter(door => door.is_locked_out).map(door => copy door.name)
}

// ## Calls, for a test to send later or as someone else

pub fn Lane.deal_call(self, switches_each: HandSize) -> ExportCall<()> {
  Server.puzzles.deal(@id, Seen.of(@households().map(it => copy it.id)), switches_each)
}

// This is always for the first puzzle.
pub fn Lane.turn_call(self, switch: Str, is_on: Bool = true) -> ExportCall<()> {
  Server.switches.set(switch_named(switch), is_on, @id, 1)
}

pub fn Lane.reveal_call(self) -> ExportCall<()> {
  Puzzle { number, looks, switches: setting, fixed, .. } = @puzzle()
  setup = Setup { puzzle: number, evening: looks.size + 1, switches: setting, fixed }
  Server.evenings.reveal_tonight(@id, Seen.of(setup))
}

// This is always a change from UTC.
pub fn Lane.zone_call(self, zone: Str) -> ExportCall<Text> {
  Server.streets.change_zone(@id, Edit.of("UTC", Text(zone)))
}

// ## Playing

pub fn Lane.deal(self, switches_each: HandSize) { @organizer.send(@deal_call(switches_each)) }

pub fn Lane.deal_again(self) {
  puzzle = @puzzle()
  @organizer.send(Server.puzzles.give_up(@id, puzzle.number))
  @deal(puzzle.shape.switches_each)
}

// Each household moves just those of its switches that differ.
pub fn Lane.set(self, setting: Switches) {
  puzzle = @puzzle()
  for switch in puzzle.shape.all_switches() {
    if not lights.has(setting ^ puzzle.switches, switch) { continue }
    @people[switch / 4].send(
      Server.switches.set(switch, lights.has(setting, switch), @id, puzzle.number)
    )
  }
}

pub fn Lane.reveal_tonight(self) { @organizer.send(@reveal_call()) }

// Spends an evening on each setting.
pub fn Lane.look_at(self, settings: [Switches]) {
  for setting in settings {
    @set(setting)
    @reveal_tonight()
    wait(24h)
  }
}

pub fn Lane.sit_out(self, house: House) {
  @people[house].send(Server.sitting_out.sit_out(@id, @puzzle().number, house))
}

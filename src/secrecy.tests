// The proofs stop at the exports, and say nothing of a panic. These go through the whole server.
import server/scenarios { TestClient }
import ../share/dealing
import ../share/lights { Shape, Switches }
import ../share/notation { on, settings_of }
import ./evenings { Setup }
import ./fence
import ./helpers/cast { resident_of }
import ./helpers/lane { Lane, dealt_lane }
import ./helpers/rig { dealt_rig }
import ./main { play }
import ./puzzles

with scenarios

// main.stet has to let off all that these three files export. Another export there could call one
// that reaches a wiring, on a copy of the street or just before it refuses, and say what it saw. So
// put a new one in another file, where the compiler keeps it from them.
test "the three files that can reach a wiring export nothing new" {
  play(() => {
    paths = scenarios.served_routes().map(((_, path)) => copy path)
    trusted = paths.filter(
      path => ["/evenings/", "/puzzles/", "/sitting_out/"].any(file => path.contains(file))
    )
    expect trusted.sorted() == [
      "/_calls/evenings/reveal_tonight", "/_calls/puzzles/deal", "/_calls/puzzles/give_up",
      "/_calls/puzzles/latest", "/_calls/puzzles/numbered", "/_calls/sitting_out/sit_out",
    ]
  })
}

fn sent<T: Owned>(person: TestClient, call: calls.ExportCall<T>) -> Text {
  reply = person.post_call(call)
  "{reply.status()} {reply.body.utf8_lossy()}"
}

// Tries for a look that isn't due, by the organizer and by a neighbor.
fn refusals(lane: Lane, setup: Setup) -> List<Text> {
  revealing = Server.evenings.reveal_tonight(lane.id, Seen.of(setup))
  [sent(lane.organizer, revealing), sent(lane.maya(), revealing)]
}

test "no setting of the switches changes what's sent, until a look at it is saved" {
  has_looked = each(false, true)
  play(() => {
    lane = dealt_lane(2, 2, organizer: "Olive")
    if has_looked { lane.reveal_tonight() }
    dark = lane.puzzle()

    // Before tonight's look, evening 2 is refused as out of date, and afterward as too early.
    refused = refusals(lane, Setup { puzzle: 1, evening: 2, switches: 0 })
    expect refused[0].contains(if has_looked { "had its look" } else { "has changed" })

    // One of these makes the target, so anything that depends on the lights differs among them.
    for setting in settings_of(on("A1 A2 B1 B2")) {
      lane.set(setting)
      expect refusals(lane, Setup { puzzle: 1, evening: 2, switches: setting }) == refused
      expect lane.puzzle() == puzzles.Puzzle { ..dark, switches: setting }
      plan = fence.Plan { puzzle: 1, evening: dark.looks.size + 1, switches: setting }
      lane.maya().send(Server.fence.propose(lane.id, plan, "Is it this one?"))
    }
  })
}

test "each of a street's puzzles saves a due look, whether it lights an odd or an even number" {
  play(() => {
    var lane = dealt_lane(3, 4)
    for _ in 1..=4 {
      // One switch flips two or three bulbs, and can't solve the puzzle by itself.
      lane.look_at([0])
      for tried, switch in lane.puzzle().shape.all_switches() {
        lane.look_at([lights.only(switch)])
        looks = lane.puzzle().looks
        expect looks.size == tried + 2
        if looks[tried + 1].lit.count_ones() == 3 { break }
      }

      expect lane.puzzle().looks.any(look => look.lit.count_ones() % 2 == 1)
      lane.deal_again()
      lane.sign_in_again()
    }
  })
}

type PuzzleNumber = Int where 1 <= it <= 12

test "no look that's due is refused or panics" (
  shape: Shape,
  seed: u64,
  number: PuzzleNumber,
  settings: List<Switches>,
) {
  var rig = dealt_rig(shape: shape, tangle: dealing.from_seed(shape, seed), number: number)
  for index, setting in settings {
    if rig.db.running_puzzle("street") is none { return }
    switches = setting & shape.dealt()
    rig.put_switches(switches)
    expect rig.reveal_as("Maya", setup: Setup { puzzle: number, evening: index + 1, switches })
      == ""
    rig.now += 24h
  }
}

test "no sitting out that's allowed is refused or panics, down to the last two households" (
  shape: Shape,
  seed: u64,
  number: PuzzleNumber,
  left: Switches,
) {
  var rig = dealt_rig(shape: shape, tangle: dealing.from_seed(shape, seed), number: number)
  rig.put_switches(left & shape.dealt())
  for house in shape.all_houses()[2..] { expect rig.sit_out(resident_of(house), house) == "" }
}

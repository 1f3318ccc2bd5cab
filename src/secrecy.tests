// The proofs stop at the exports, and say nothing of a panic. These go through the whole server.
import server/scenarios { TestClient }
import ../share/lights { Switches }
import ./evenings { reveal_call, set_street }
import ./fence
import ./households { Elm }
import ./main { play }
import ./puzzles { dealt_street, seen_by }

with scenarios

// main.stet has to let off all that these two files export. Another export there could call one
// that reaches a wiring, on a copy of the street or just before it refuses, and say what it saw. So
// put a new one in another file, where the compiler keeps it from them.
test "the two files that can reach a wiring export nothing new" {
  play(() => {
    paths = scenarios.served_routes().map(((_, path)) => copy path)
    trusted = paths.filter(path => path.contains("/evenings/") or path.contains("/puzzles/"))
    expect trusted.sorted() == [
      "/_calls/evenings/reveal_tonight", "/_calls/puzzles/deal", "/_calls/puzzles/give_up",
      "/_calls/puzzles/latest", "/_calls/puzzles/numbered",
    ]
  })
}

// One of these makes the target, so anything that depends on the lights differs among them.
const every_setting: List<Switches> = List.filled_by(16, n => u64(n % 4 + n / 4 * 16))

fn sent<T: Owned>(person: TestClient, call: calls.ExportCall<T>) -> Text {
  reply = person.post_call(call)
  "{reply.status()} {reply.body.utf8_lossy()}"
}

// Tries for a look that isn't due, by the organizer and by a neighbor.
fn refusals(elm: Elm, setup: Setup) -> List<Text> {
  revealing = Server.evenings.reveal_tonight(elm.id, Seen.of(setup))
  [sent(elm.olive, revealing), sent(elm.ann, revealing)]
}

test "no setting of the switches changes what's sent, until a look at it is saved" {
  has_looked = each(false, true)
  play(() => {
    elm = dealt_street()
    if has_looked { elm.olive.send(reveal_call(elm)) }
    dark = seen_by(elm.olive, elm)

    // Before tonight's look, evening 2 is refused as out of date, and afterward as too early.
    refused = refusals(elm, Setup { puzzle: 1, evening: 2, switches: 0 })
    expect refused[0].contains(if has_looked { "had its look" } else { "has changed" })
    for on in every_setting {
      set_street(elm, on)
      expect refusals(elm, Setup { puzzle: 1, evening: 2, switches: on }) == refused
      expect seen_by(elm.olive, elm) == puzzles.Puzzle { ..dark, switches: on }
      plan = fence.Plan { puzzle: 1, evening: dark.looks.size + 1, switches: on }
      elm.ann.send(Server.fence.propose(elm.id, plan, "Is it this one?"))
    }
  })
}

import tasks
import time
import server/saved_state
import server/scenarios { kill, move_clock, start, wait }
import ../share/dealing
import ../share/lights { Shape }
import ../share/notebook { Notebook }
import ./households { Elm }
import ./main { play }
import ./nights { odd_zones }
import ./puzzles { deal_call, dealt_street, seen_by }
import ./state { Lot, Street }
import ./switches { turn }

with scenarios

fn wait_for(day: Str, zone: Str = "UTC") -> Text {
  "The street has had its look. The next is on {day} at 4 a.m., {zone} time."
}

pub fn reveal_call(elm: Elm) -> calls.ExportCall<()> {
  puzzle = seen_by(elm.olive, elm)
  setup = Setup { puzzle: puzzle.number, evening: puzzle.looks.size + 1, switches: puzzle.switches }
  Server.evenings.reveal_tonight(elm.id, Seen.of(setup))
}

pub fn set_street(elm: Elm, on: Switches) {
  for switch in [0, 1] {
    elm.ann.send(turn(elm, switch, is_on: lights.has(on, switch)))
  }

  for switch in [4, 5] {
    elm.bo.send(turn(elm, switch, is_on: lights.has(on, switch)))
  }
}

// Sets the switches, reveals them, and waits for the next evening.
pub fn spend_evening(elm: Elm, on: Switches) {
  set_street(elm, on)
  elm.olive.send(reveal_call(elm))
  wait(24h)
}

test "a street learns its wiring, and solves the puzzle by the notebook" {
  play(() => {
    elm = dealt_street()
    for switch in [0, 1, 4, 5] { spend_evening(elm, lights.only(switch)) }
    learned = seen_by(elm.bo, elm)
    way = Notebook(learned.shape, learned.looks).way_to(learned.target) else panic("no way")
    set_street(elm, way)
    expect seen_by(elm.bo, elm).outcome is :running and seen_by(elm.bo, elm).wiring is none

    elm.olive.send(reveal_call(elm))
    solved = seen_by(elm.bo, elm)
    expect solved.outcome is :solved and solved.looks[4].lit == solved.target
    wiring = solved.wiring else panic("it's still hidden")
    expect solved.looks[..4].map(look => look.lit) == [0, 1, 4, 5].map(switch => wiring[switch])
    wait(24h)
    expect elm.olive.send(reveal_call(elm)) fails e and e.message == "That puzzle is over."
  })
}

test "only the organizer reveals, and not after a switch has moved unseen" {
  play(() => {
    elm = dealt_street()
    stale = reveal_call(elm)
    expect elm.ann.send(stale) fails e and e.message == "Only the organizer can do that."
    elm.ann.send(turn(elm, 0))
    expect elm.olive.send(stale) fails e and e.message.contains("Check the switches")
    expect seen_by(elm.ann, elm).looks.is_empty()
  })
}

// A scene starts at 09:00 UTC, which is 3 p.m. in Dhaka.
test "there's no second look after a restart, a new deal or midnight, until 4 a.m." {
  play(() => {
    elm = dealt_street("Asia/Dhaka")
    elm.olive.send(reveal_call(elm))
    kill()
    start([])
    too_soon = wait_for("March 2", "Asia/Dhaka")
    expect elm.olive.send(reveal_call(elm)) fails e and e.message == too_soon
    elm.olive.send(Server.puzzles.give_up(elm.id, 1))
    elm.olive.send(deal_call(elm))
    wait(12h + 50m)
    expect elm.olive.send(reveal_call(elm)) fails e and e.message == too_soon
    wait(10m)
    elm.olive.send(reveal_call(elm))
    expect seen_by(elm.ann, elm).dates.map(date => "{date}") == ["2027-03-02"]
  })
}

test "missed evenings aren't saved up, and an old screen can't spend a new one" {
  play(() => {
    elm = dealt_street()
    first = reveal_call(elm)
    elm.olive.send(first)
    wait(72h)
    expect elm.olive.send(first) fails e and e.code == "changed_elsewhere"
    elm.olive.send(reveal_call(elm))
    expect elm.olive.send(reveal_call(elm)) fails e and e.message == wait_for("March 5")
  })
}

test "putting the clock back doesn't give the street an evening that it missed" {
  play(() => {
    elm = dealt_street()
    wait(48h)
    elm.olive.send(reveal_call(elm))
    move_clock(-24h)
    expect elm.olive.send(reveal_call(elm)) fails e and e.message == wait_for("March 4")
  })
}

// Olive's street, whose puzzle of this number is running. Each household's id is its house.
pub fn saved_street(
  zone: Str = "UTC",
  shape: Shape = Shape { houses: 2, switches_each: 2 },
  seed: u64 = 1,
  number: Int = 1,
) -> State {
  tangle = dealing.from_seed(shape, seed)
  lots = List.filled_by(shape.houses, house => Lot { household_id: "{house}", name: "A house" })
  var db = State {}
  db.streets.insert("elm", Street { name: "Elm", organizer_id: "olive", zone, invitation: "in" })
  for dealt in 1..=number {
    outcome: state.Outcome = if dealt == number { :running } else { :given_up }
    db.puzzles.insert(("elm", dealt), Puzzle { shape, lots, target: tangle.target(), outcome })
    db.tangles.add("elm", dealt, tangle)
  }

  db
}

fn reveal_at(edit db: State, now: Moment) {
  var tx = saved_state.fake_tx("olive", now)
  setup = Setup { puzzle: 1, evening: db.next_evening("elm", 1), switches: 0 }
  reveal_tonight(backend.fake_user("olive"), edit db, edit tx, "elm", Seen.of(setup))
}

test "the time that's given is the first moment that a look is allowed" {
  (zone, put_back) = (odd_zones[each(0..odd_zones.size)], each(0h, 5h, 240h, 9600h))
  var db = saved_street(zone: zone)
  var looked = time.parse("2027-01-01T00:00:00Z") else panic("not a time")

  // The looks drift through every hour of the day, and go on for a year.
  for _ in 0..340 {
    reveal_at(edit db, looked)
    now = looked - put_back
    opening = puzzles.latest(backend.fake_user("olive"), db, now, "elm")?.next_look_at
      else panic("it has just had a look")
    for early in [now, looked, max(looked, opening - 1h), opening - 1ms] {
      expect reveal_at(edit db, early) fails calls.CallError(e)
        and e.message.contains("had its look")
    }

    var on_time = copy db
    reveal_at(edit on_time, opening)
    looked += 26h + 7m
  }
}

test "three reveals at once make one look" {
  play(() => {
    elm = dealt_street()
    revealing = reveal_call(elm)
    simulate(only: [], () => {
      replies = tasks.map_index(3, _ => elm.olive.post_call(revealing))
      expect replies.count(reply => reply.status() == 200) == 1
      expect seen_by(elm.ann, elm).looks.size == 1
    })
  })
}

test "a look is saved once, even if the server crashes or its disk fails" {
  play(() => {
    elm = dealt_street()
    (same_call, revealing) = (elm.olive.with_header("idempotency-key", "k1"), reveal_call(elm))
    _ = simulate(() => same_call.post_call(revealing))
    same_call.send(revealing)
    expect seen_by(elm.ann, elm).looks.size == 1
  })
}

test "a look clears who was ready, and a late signal doesn't count for the next" {
  play(() => {
    elm = dealt_street()
    signal = Server.switches.set_ready(elm.id, 1, 1, true)
    elm.bo.send(signal)
    expect elm.olive.send(signal) fails e and e.kind is :forbidden
    expect seen_by(elm.ann, elm).houses.map(it => it.is_ready) == [false, true]
    elm.olive.send(reveal_call(elm))
    expect elm.ann.send(signal) fails e and e.message == "That evening has already been revealed."
    expect seen_by(elm.ann, elm).houses.map(it => it.is_ready) == [false, false]
  })
}

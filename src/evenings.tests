import tasks
import time
import server/scenarios { kill, move_clock, start, wait }
import ../share/notation { on, switch_named }
import ../share/notebook { Notebook }
import ./helpers/lane { dealt_lane }
import ./helpers/rig { Rig, dealt_rig }
import ./main { play }
import ./nights { odd_zones }
import ./puzzles
import ./switches

with scenarios

fn wait_for(day: Str, zone: Str = "UTC") -> Text {
  "The street has had its look. The next is on {day} at 4 a.m., {zone} time."
}

test "a street learns its wiring, and solves the puzzle by the notebook" {
  play(() => {
    lane = dealt_lane(2, 2, organizer: "Olive")
    switches = ["A1", "A2", "B1", "B2"]
    lane.look_at(switches.map(name => on(name)))
    learned = lane.puzzle(viewer: lane.tom())
    way = Notebook(learned.shape, learned.looks).way_to(learned.target) else panic("no way")
    lane.set(way)
    expect lane.puzzle(viewer: lane.tom()).outcome is :running
      and lane.puzzle(viewer: lane.tom()).wiring is none

    lane.reveal_tonight()
    solved = lane.puzzle(viewer: lane.tom())
    expect solved.outcome is :solved and solved.looks[4].lit == solved.target
    wiring = solved.wiring else panic("it's still hidden")
    expect solved.looks[..4].map(look => look.lit)
      == switches.map(name => wiring[switch_named(name)])
    wait(24h)
    expect lane.reveal_tonight() fails e and e.message == "That puzzle is over."
  })
}

test "only the organizer reveals, and not after a switch has moved unseen" {
  play(() => {
    lane = dealt_lane(2, 2, organizer: "Olive")
    stale = lane.reveal_call()
    expect lane.maya().send(stale) fails e and e.message == "Only the organizer can do that."
    lane.maya().send(lane.turn_call("A1"))
    expect lane.organizer.send(stale) fails e and e.message.contains("Check the switches")
    expect lane.puzzle(viewer: lane.maya()).looks.is_empty()
  })
}

// A scene starts at 09:00 UTC, which is 3 p.m. in Dhaka.
test "there's no second look after a restart, a new deal or midnight, until 4 a.m." {
  play(() => {
    lane = dealt_lane(2, 2, organizer: "Olive", zone: "Asia/Dhaka")
    lane.reveal_tonight()
    kill()
    start([])
    too_soon = wait_for("March 2", "Asia/Dhaka")
    expect lane.reveal_tonight() fails e and e.message == too_soon
    lane.organizer.send(Server.puzzles.give_up(lane.id, 1))
    lane.deal(2)
    wait(12h + 50m)
    expect lane.reveal_tonight() fails e and e.message == too_soon
    wait(10m)
    lane.reveal_tonight()
    expect lane.puzzle(viewer: lane.maya()).dates.map(date => "{date}") == ["2027-03-02"]
  })
}

test "missed evenings aren't saved up, and an old screen can't spend a new one" {
  play(() => {
    lane = dealt_lane(2, 2, organizer: "Olive")
    first = lane.reveal_call()
    lane.organizer.send(first)
    wait(72h)
    expect lane.organizer.send(first) fails e and e.code == "changed_elsewhere"
    lane.reveal_tonight()
    expect lane.reveal_tonight() fails e and e.message == wait_for("March 5")
  })
}

test "putting the clock back doesn't give the street an evening that it missed" {
  play(() => {
    lane = dealt_lane(2, 2, organizer: "Olive")
    wait(48h)
    lane.reveal_tonight()
    move_clock(-24h)
    expect lane.reveal_tonight() fails e and e.message == wait_for("March 4")
  })
}

test "the time that's given is the first moment that a look is allowed" {
  (zone, put_back) = (odd_zones[each(0..odd_zones.size)], each(0h, 5h, 240h, 9600h))
  var rig = dealt_rig(zone: zone)
  var looked = time.parse("2027-01-01T00:00:00Z") else panic("not a time")

  // The looks drift through every hour of the day, and go on for a year.
  for _ in 0..340 {
    rig.now = looked
    expect rig.reveal_as("Maya") == ""
    rig.now = looked - put_back
    (opening, setup) = (rig.puzzle().next_look_at else panic("it has just had a look"), rig.setup())
    for early in [rig.now, looked, max(looked, opening - 1h), opening - 1ms] {
      rig.now = early
      expect rig.reveal_as("Maya", setup: setup).contains("had its look")
    }

    var on_time = copy rig
    on_time.now = opening
    expect on_time.reveal_as("Maya", setup: setup) == ""
    looked += 26h + 7m
  }
}

test "three reveals at once make one look" {
  play(() => {
    lane = dealt_lane(2, 2, organizer: "Olive")
    revealing = lane.reveal_call()
    simulate(only: [], () => {
      replies = tasks.map_index(3, _ => lane.organizer.post_call(revealing))
      expect replies.count(reply => reply.status() == 200) == 1
      expect lane.puzzle(viewer: lane.maya()).looks.size == 1
    })
  })
}

test "a look is saved once, even if the server crashes or its disk fails" {
  play(() => {
    lane = dealt_lane(2, 2, organizer: "Olive")
    (same_call, revealing) =
      (lane.organizer.with_header("idempotency-key", "k1"), lane.reveal_call())
    _ = simulate(() => same_call.post_call(revealing))
    same_call.send(revealing)
    expect lane.puzzle(viewer: lane.maya()).looks.size == 1
  })
}

test "a look clears who was ready, and a late signal doesn't count for the next" {
  play(() => {
    lane = dealt_lane(2, 2, organizer: "Olive")
    signal = Server.switches.set_ready(lane.id, 1, 1, true)
    lane.tom().send(signal)
    expect lane.organizer.send(signal) fails e and e.kind is :forbidden
    expect lane.puzzle(viewer: lane.maya()).houses.map(it => it.is_ready) == [false, true]
    lane.reveal_tonight()
    expect lane.maya().send(signal) fails e
      and e.message == "That evening has already been revealed."
    expect lane.puzzle(viewer: lane.maya()).houses.map(it => it.is_ready) == [false, false]
  })
}

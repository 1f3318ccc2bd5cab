import tasks
import server/scenarios { wait }
import ../share/notation { on, switch_named }
import ../share/notebook { Notebook }
import ./helpers/lane { dealt_lane }
import ./main { play }
import ./switches

with scenarios

test "a street learns its wiring, and solves the puzzle by the notebook" {
  play(() => {
    lane = dealt_lane(2, 2, organizer: "Olive")
    switches = ["A1", "A2", "B1", "B2"]
    lane.look_at(switches.map(name => on(name)))
    learned = lane.puzzle(viewer: lane.tom())
    way = Notebook(learned.shape, learned.looks).way_to(learned.target) else panic("no way")
    lane.set(way)
    expect lane.puzzle(viewer: lane.tom()).outcome is :running
      and lane.puzzle(viewer: lane.tom()).wiring is none

    lane.reveal_tonight()
    solved = lane.puzzle(viewer: lane.tom())
    expect solved.outcome is :solved and solved.looks[4].lit == solved.target
    wiring = solved.wiring else panic("it's still hidden")
    expect solved.looks[..4].map(look => look.lit)
      == switches.map(name => wiring[switch_named(name)])
    wait(24h)
    expect lane.reveal_tonight() fails e and e.message == "That puzzle is over."
  })
}

test "only the organizer reveals, and not after a switch has moved unseen" {
  play(() => {
    lane = dealt_lane(2, 2, organizer: "Olive")
    stale = lane.reveal_call()
    expect lane.maya().send(stale) fails e and e.message == "Only the organizer can do that."
    lane.maya().send(lane.turn_call("A1"))
    expect lane.organizer.send(stale) fails e and e.message.contains("Check the switches")
    expect lane.puzzle(viewer: lane.maya()).looks.is_empty()
  })
}

test "three reveals at once make one look" {
  play(() => {
    lane = dealt_lane(2, 2, organizer: "Olive")
    revealing = lane.reveal_call()
    simulate(only: [], () => {
      replies = tasks.map_index(3, _ => lane.organizer.post_call(revealing))
      expect replies.count(reply => reply.status() == 200) == 1
      expect lane.puzzle(viewer: lane.maya()).looks.size == 1
    })
  })
}

test "a look is saved once, even if the server crashes or its disk fails" {
  play(() => {
    lane = dealt_lane(2, 2, organizer: "Olive")
    (same_call, revealing) =
      (lane.organizer.with_header("idempotency-key", "k1"), lane.reveal_call())
    _ = simulate(() => same_call.post_call(revealing))
    same_call.send(revealing)
    expect lane.puzzle(viewer: lane.maya()).looks.size == 1
  })
}

test "a look clears who was ready, and a late signal doesn't count for the next" {
  play(() => {
    lane = dealt_lane(2, 2, organizer: "Olive")
    signal = Server.switches.set_ready(lane.id, 1, 1, true)
    lane.tom().send(signal)
    expect lane.organizer.send(signal) fails e and e.kind is :forbidden
    expect lane.puzzle(viewer: lane.maya()).houses.map(it => it.is_ready) == [false, true]
    lane.reveal_tonight()
    expect lane.maya().send(signal) fails e
      and e.message == "That evening has already been revealed."
    expect lane.puzzle(viewer: lane.maya()).houses.map(it => it.is_ready) == [false, false]
  })
}

import tasks
import server/scenarios { anonymous, kill, start }
import ../share/notation { on }
import ./account { joined, signed_in }
import ./helpers/invitations { housemate, moved_in }
import ./helpers/lane { dealt_lane }
import ./main { play }
import ./puzzles

with scenarios

test "anyone in a household sets its switches, which last through a restart" {
  play(() => {
    lane = dealt_lane(2, 2, organizer: "Olive")
    lane.maya().send(lane.turn_call("A1"))
    lane.maya().send(lane.turn_call("A2"))
    housemate(lane.maya(), lane.id, "Amy").send(lane.turn_call("A1", is_on: false))
    lane.tom().send(lane.turn_call("B2"))
    kill()
    start([])
    expect lane.puzzle().switches == on("A2 B2")
  })
}

test "nobody else can set a household's switch" {
  play(() => {
    lane = dealt_lane(2, 2, organizer: "Olive")
    latecomer = moved_in(lane.organizer, lane.id, "Cy", "The Cedars")
    for insider in [copy lane.tom(), copy lane.organizer, latecomer] {
      expect insider.send(lane.turn_call("A1")) fails e
        and e.message == "Only a switch's own household can set it."
    }

    for stranger in [joined("mal"), signed_in("admin")] {
      expect stranger.send(lane.turn_call("A1")) fails e and e.kind is :not_found
    }

    expect anonymous().send(lane.turn_call("A1")) fails e and e.kind is :signed_out
    expect lane.puzzle(viewer: lane.maya()).switches == 0
  })
}

test "a switch that wasn't dealt can't be set, and nor can one from the last puzzle" {
  play(() => {
    lane = dealt_lane(2, 2, organizer: "Olive")
    for switch in ["A3", "C1", "L4"] {
      expect lane.maya().send(lane.turn_call(switch)) fails e and e.kind is :forbidden
    }

    lane.maya().send(lane.turn_call("A2"))
    lane.organizer.send(Server.puzzles.give_up(lane.id, 1))
    lane.deal(2)
    expect lane.maya().send(lane.turn_call("A1")) fails e and e.message == "That puzzle is over."
    expect lane.puzzle(viewer: lane.maya()).switches == 0
  })
}

test "when housemates and neighbors all act at once, no switch is lost" {
  play(() => {
    lane = dealt_lane(2, 2, organizer: "Olive")
    amy = housemate(lane.maya(), lane.id, "Amy")
    moves = [(copy lane.maya(), "A1"), (copy amy, "A1"), (amy, "A2"), (copy lane.tom(), "B1")]
    simulate(only: [], () => {
      _ = tasks.map_index(moves.size, i => moves[i].0.post_call(lane.turn_call(moves[i].1)))
      expect lane.puzzle().switches == on("A1 A2 B1")
    })
  })
}

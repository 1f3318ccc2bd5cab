import tasks
import server/scenarios { anonymous, kill, start }
import ../share/notation { on }
import ./account { joined, signed_in }
import ./helpers/invitations { housemate, moved_in }
import ./households { Elm }
import ./main { play }
import ./puzzles { deal_call, dealt_street, seen_by }

with scenarios

pub fn turn(elm: Elm, switch: Switch, is_on: Bool = true) -> calls.ExportCall<()> {
  Server.switches.set(switch, is_on, elm.id, 1)
}

test "anyone in a household sets its switches, which last through a restart" {
  play(() => {
    elm = dealt_street()
    elm.ann.send(turn(elm, 0))
    elm.ann.send(turn(elm, 1))
    housemate(elm.ann, elm.id, "amy").send(turn(elm, 0, is_on: false))
    elm.bo.send(turn(elm, 5))
    kill()
    start([])
    expect seen_by(elm.olive, elm).switches == on("A2 B2")
  })
}

test "nobody else can set a household's switch" {
  play(() => {
    elm = dealt_street()
    latecomer = moved_in(elm.olive, elm.id, "cy", "The Cedars")
    for insider in [copy elm.bo, copy elm.olive, latecomer] {
      expect insider.send(turn(elm, 0)) fails e
        and e.message == "Only a switch's own household can set it."
    }

    for stranger in [joined("mal"), signed_in("admin")] {
      expect stranger.send(turn(elm, 0)) fails e and e.kind is :not_found
    }

    expect anonymous().send(turn(elm, 0)) fails e and e.kind is :signed_out
    expect seen_by(elm.ann, elm).switches == 0
  })
}

test "a switch that wasn't dealt can't be set, and nor can one from the last puzzle" {
  play(() => {
    elm = dealt_street()
    for switch in [2, 8, 47] {
      expect elm.ann.send(turn(elm, switch)) fails e and e.kind is :forbidden
    }

    elm.ann.send(turn(elm, 1))
    elm.olive.send(Server.puzzles.give_up(elm.id, 1))
    elm.olive.send(deal_call(elm))
    expect elm.ann.send(turn(elm, 0)) fails e and e.message == "That puzzle is over."
    expect seen_by(elm.ann, elm).switches == 0
  })
}

test "when housemates and neighbors all act at once, no switch is lost" {
  play(() => {
    elm = dealt_street()
    amy = housemate(elm.ann, elm.id, "amy")
    moves = [(copy elm.ann, 0), (copy amy, 0), (amy, 1), (copy elm.bo, 4)]
    simulate(only: [], () => {
      _ = tasks.map_index(moves.size, i => moves[i].0.post_call(turn(elm, moves[i].1)))
      expect seen_by(elm.olive, elm).switches == on("A1 A2 B1")
    })
  })
}

import server/scenarios { TestClient }
import ./account { joined, signed_in }
import ./helpers/invitations { housemate, moved_in }
import ./helpers/lane { dealt_lane, gathered_lane }
import ./households
import ./main { play }

with scenarios

test "only the organizer deals, once, and every household gets its switches" {
  play(() => {
    lane = gathered_lane(2, organizer: "Olive")
    expect lane.maya().send(Server.puzzles.latest(lane.id)) is none
    expect lane.maya().send(lane.deal_call(2)) fails e and e.kind is :forbidden
    lane.deal(3)
    puzzle = lane.puzzle(viewer: lane.tom())
    expect puzzle.shape == Shape { houses: 2, switches_each: 3 } and puzzle.my_house == 1
    expect puzzle.switches == 0 and puzzle.target != 0
    expect lane.deal(2) fails e and e.message == "A puzzle has already been dealt."
  })
}

// The tests in access.tests can't make up these two calls.
test "a stranger who tries to deal, or to remove someone, can't tell a street from none" {
  play(() => {
    lane = gathered_lane(2, organizer: "Olive")
    _ = housemate(lane.maya(), lane.id, "Amy")
    homes = lane.households()
    for outsider in [joined("mal"), signed_in("admin")] {
      replies = [copy lane.id, "nowhere"].flat_map(id => [
        outsider.post_call(Server.puzzles.deal(id, Seen.of(homes.map(it => copy it.id)), 2)),
        outsider.post_call(Server.households.remove_person(id, homes[0].people[1].id)),
      ])
      expect replies.all(reply => reply.status() == 404 and reply.body == replies[0].body)
    }
  })
}

test "a deal needs two households, and the ones that the organizer saw" {
  play(() => {
    lane = gathered_lane(2, organizer: "Olive")
    stale = lane.deal_call(2)
    lane.tom().send(Server.households.move_out(lane.id))
    expect lane.organizer.send(stale) fails e and e.message.contains("just moved in or out")
    expect lane.deal(2) fails e and e.message == "A puzzle needs two households."
  })
}

test "nobody sees the wiring until the organizer gives up, and the next puzzle's is hidden" {
  play(() => {
    lane = dealt_lane(2, 2, organizer: "Olive")
    expect lane.puzzle().wiring is none and lane.puzzle(viewer: lane.maya()).wiring is none
    giving_up = Server.puzzles.give_up(lane.id, 1)
    expect lane.maya().send(giving_up) fails e and e.kind is :forbidden
    lane.organizer.send(giving_up)
    lane.deal(2)
    expect lane.maya().send(Server.puzzles.numbered(lane.id, 1)).wiring is not none
    expect lane.organizer.send(Server.puzzles.numbered(lane.id, 2)).wiring is none
    expect lane.organizer.send(giving_up) fails e and e.message == "That puzzle is over."
  })
}

test "a household with switches stays until the puzzle is over, and a latecomer needn't" {
  play(() => {
    lane = dealt_lane(2, 2, organizer: "Olive")
    (moving_out, removal) = (
      Server.households.move_out(lane.id),
      Server.households.remove(lane.id, lane.households()[1].id),
    )
    amy = housemate(lane.maya(), lane.id, "Amy")
    lane.maya().send(moving_out)
    expect amy.send(moving_out) fails e and e.message.contains("needs this household's switches")
    expect lane.organizer.send(removal) fails e
      and e.message.contains("needs this household's switches")

    cy = moved_in(lane.organizer, lane.id, "Cy", "The Cedars")
    expect lane.puzzle(viewer: cy).my_house is none
    cy.send(moving_out)

    lane.organizer.send(Server.puzzles.give_up(lane.id, 1))
    lane.organizer.send(removal)
    expect lane.puzzle(viewer: amy).houses.map(it => copy it.name) == ["The Okafors", "Tom & Priya"]
  })
}

import server/scenarios { TestClient }
import ./account { joined, signed_in }
import ./helpers/invitations { housemate, moved_in }
import ./households { Elm, elm_street }
import ./main { play }

with scenarios

pub fn deal_call(elm: Elm, switches_each: HandSize = 2) -> calls.ExportCall<()> {
  Server.puzzles.deal(elm.id, Seen.of(elm.households().map(it => copy it.id)), switches_each)
}

// The Ashes hold switches 0 and 1, and the Birches 4 and 5.
pub fn dealt_street(zone: Str = "UTC") -> Elm {
  elm = elm_street(zone)
  elm.olive.send(deal_call(elm))
  elm
}

pub fn seen_by(person: TestClient, elm: Elm) -> Puzzle {
  person.send(Server.puzzles.latest(elm.id)) else panic("nothing has been dealt")
}

test "only the organizer deals, once, and every household gets its switches" {
  play(() => {
    elm = elm_street()
    expect elm.ann.send(Server.puzzles.latest(elm.id)) is none
    expect elm.ann.send(deal_call(elm)) fails e and e.kind is :forbidden
    elm.olive.send(deal_call(elm, 3))
    puzzle = seen_by(elm.bo, elm)
    expect puzzle.shape == Shape { houses: 2, switches_each: 3 } and puzzle.my_house == 1
    expect puzzle.switches == 0 and puzzle.target != 0
    expect elm.olive.send(deal_call(elm)) fails e
      and e.message == "A puzzle has already been dealt."
  })
}

// The tests in access.tests can't make up these two calls.
test "a stranger who tries to deal, or to remove someone, can't tell a street from none" {
  play(() => {
    elm = elm_street()
    _ = housemate(elm.ann, elm.id, "amy")
    homes = elm.households()
    for outsider in [joined("mal"), signed_in("admin")] {
      replies = [copy elm.id, "nowhere"].flat_map(id => [
        outsider.post_call(Server.puzzles.deal(id, Seen.of(homes.map(it => copy it.id)), 2)),
        outsider.post_call(Server.households.remove_person(id, homes[0].people[1].id)),
      ])
      expect replies.all(reply => reply.status() == 404 and reply.body == replies[0].body)
    }
  })
}

test "a deal needs two households, and the ones that the organizer saw" {
  play(() => {
    elm = elm_street()
    stale = deal_call(elm)
    elm.bo.send(Server.households.move_out(elm.id))
    expect elm.olive.send(stale) fails e and e.message.contains("just moved in or out")
    expect elm.olive.send(deal_call(elm)) fails e and e.message == "A puzzle needs two households."
  })
}

test "nobody sees the wiring until the organizer gives up, and the next puzzle's is hidden" {
  play(() => {
    elm = dealt_street()
    expect seen_by(elm.olive, elm).wiring is none and seen_by(elm.ann, elm).wiring is none
    giving_up = Server.puzzles.give_up(elm.id, 1)
    expect elm.ann.send(giving_up) fails e and e.kind is :forbidden
    elm.olive.send(giving_up)
    elm.olive.send(deal_call(elm))
    expect elm.ann.send(Server.puzzles.numbered(elm.id, 1)).wiring is not none
    expect elm.olive.send(Server.puzzles.numbered(elm.id, 2)).wiring is none
    expect elm.olive.send(giving_up) fails e and e.message == "That puzzle is over."
  })
}

test "a household with switches stays until the puzzle is over, and a latecomer needn't" {
  play(() => {
    elm = dealt_street()
    (moving_out, removal) =
      (Server.households.move_out(elm.id), Server.households.remove(elm.id, elm.households()[1].id))
    amy = housemate(elm.ann, elm.id, "amy")
    elm.ann.send(moving_out)
    expect amy.send(moving_out) fails e and e.message.contains("needs this household's switches")
    expect elm.olive.send(removal) fails e and e.message.contains("needs this household's switches")

    cy = moved_in(elm.olive, elm.id, "cy", "The Cedars")
    expect seen_by(cy, elm).my_house is none
    cy.send(moving_out)

    elm.olive.send(Server.puzzles.give_up(elm.id, 1))
    elm.olive.send(removal)
    expect seen_by(amy, elm).houses.map(it => copy it.name) == ["The Ashes", "The Birches"]
  })
}

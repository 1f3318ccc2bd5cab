import calls { Edit }
import tasks
import server/scenarios { TestClient, anonymous, move_clock }
import ./account { joined, signed_in }
import ./helpers/invitations { house_code, housemate, moved_in, street_code }
import ./households
import ./main { play }
import ./streets

with scenarios

// Olive organizes Elm Street, and has no house. The Ashes are Ann, and the Birches are Bo.
pub data Elm { id: Text, olive: TestClient, ann: TestClient, bo: TestClient }

pub fn elm_street(zone: Str = "UTC") -> Elm {
  olive = joined("olive")
  id = olive.send(Server.streets.start("Elm Street", zone))
  ann = moved_in(olive, id, "ann", "The Ashes")
  Elm { id, olive, ann, bo: moved_in(olive, id, "bo", "The Birches") }
}

pub fn Elm.households(self) -> List<Household> {
  @olive.send(Server.households.list(@id)).households
}

fn Elm.roll(self) -> List<Text> {
  @households().map(home => "{home.name}: {home.people.map(it => copy it.name).join(", ")}")
}

test "the street's link starts a household, and a household's link joins it" {
  play(() => {
    elm = elm_street()
    amy = housemate(elm.ann, elm.id, "amy")
    _ = amy.send(Server.households.rename(elm.id, Edit.of("The Ashes", "Ash Cottage")))
    expect elm.roll() == ["Ash Cottage: ann, amy", "The Birches: bo"]
    expect amy.send(Server.streets.mine()).map(it => copy it.name) == ["Elm Street"]
  })
}

test "nobody gets into a household without its link, or into a second one" {
  play(() => {
    elm = elm_street()
    expect elm.olive.send(Server.households.list(elm.id)).household_invitation is none
    expect elm.ann.send(Server.households.list(elm.id)).street_invitation is none
    expect elm.olive.send(Server.households.join(street_code(elm.olive, elm.id))) fails e
      and e.message == "That link is for starting a household."
    expect elm.olive.send(Server.households.join(elm.households()[0].id)) fails e
      and e.kind is :not_found
    expect elm.bo.send(Server.households.join(house_code(elm.ann, elm.id))) fails e
      and e.message == "You already live on this street."
    expect elm.olive.send(Server.households.move_in(house_code(elm.ann, elm.id), "Annex")) fails e
      and e.message == "That link is for joining a household."
  })
}

test "a stranger sees nothing of a street, and nor does an admin" {
  play(() => {
    listing = Server.households.list(elm_street().id)
    expect anonymous().send(listing) fails e and e.kind is :signed_out
    expect joined("mal").send(listing) fails e and e.kind is :not_found
    expect signed_in("admin").send(listing) fails e and e.kind is :not_found
  })
}

test "of three who race for the last house, one gets it" {
  play(() => {
    elm = elm_street()
    for number in 3..=11 {
      _ = moved_in(elm.olive, elm.id, "n{number}", "Number {number}")
    }

    moving_in = Server.households.move_in(street_code(elm.olive, elm.id), "Number 12")
    racers = ["cy", "di", "ed"].map(name => joined(name))
    replies = tasks.map_index(racers.size, i => racers[i].post_call(moving_in))
    expect replies.count(reply => reply.status() == 200) == 1
    expect replies.count(reply => reply.contains("houses are taken")) == 2
    expect elm.households().size == 12
  })
}

test "only a household's first person removes another, whose link then stops working" {
  play(() => {
    elm = elm_street()
    (amy, old_code) = (housemate(elm.ann, elm.id, "amy"), house_code(elm.ann, elm.id))
    ids = elm.households()[0].people.map(it => copy it.id)
    for (caller, id) in [
      (copy amy, copy ids[0]),
      (copy elm.bo, copy ids[1]),
      (copy elm.olive, copy ids[1]),
    ] {
      expect caller.send(Server.households.remove_person(elm.id, id)) fails e
        and e.kind is :forbidden
    }

    elm.ann.send(Server.households.remove_person(elm.id, ids[1]))
    expect amy.send(Server.households.list(elm.id)) fails e and e.kind is :not_found
    expect amy.send(Server.households.join(old_code)) fails e and e.kind is :not_found
  })
}

test "a household goes when its last person moves out" {
  play(() => {
    elm = elm_street()
    (amy, old_code) = (housemate(elm.ann, elm.id, "amy"), house_code(elm.ann, elm.id))
    elm.ann.send(Server.households.move_out(elm.id))
    expect elm.roll() == ["The Ashes: amy", "The Birches: bo"]
    expect elm.ann.send(Server.households.join(old_code)) fails e and e.kind is :not_found
    amy.send(Server.households.move_out(elm.id))
    expect elm.roll() == ["The Birches: bo"]
  })
}

test "only the organizer removes a household, which can't come back by the old link" {
  play(() => {
    elm = elm_street()
    old_code = street_code(elm.olive, elm.id)
    removal = Server.households.remove(elm.id, elm.households()[0].id)
    expect elm.bo.send(removal) fails e and e.message == "Only the organizer can do that."
    elm.olive.send(removal)
    expect elm.roll() == ["The Birches: bo"] and elm.ann.send(Server.streets.mine()).is_empty()
    expect elm.ann.send(Server.households.move_in(old_code, "Again")) fails e
      and e.kind is :not_found
    expect elm.olive.send(removal) fails e and e.message == "That household has already left."
  })
}

test "a household's first person stays first, whoever's account is older and if the clock goes back" {
  clock_change = each(0h, -1h)
  play(() => {
    older = ["amy", "abe", "ada"].map(name => joined(name))
    elm = elm_street()
    code = house_code(elm.ann, elm.id)
    for newcomer in reverse older {
      move_clock(clock_change)
      _ = newcomer.send(Server.households.join(code))
    }

    expect elm.roll() == ["The Ashes: ann, ada, abe, amy", "The Birches: bo"]
    eviction = Server.households.remove_person(elm.id, elm.households()[0].people[0].id)
    for newcomer in older {
      expect newcomer.send(eviction) fails e and e.kind is :forbidden
    }
  })
}

// Whoever could work out a link could move in, and set that household's switches.
test "each new link is unlike the earlier ones, and any id that the street is shown" {
  play(() => {
    elm = elm_street()
    var known: List<Text> = [copy elm.id]
    for home in elm.households() {
      known.extend([copy home.id] + home.people.map(it => copy it.id))
    }

    add_if_new(edit known, street_code(elm.olive, elm.id))
    add_if_new(edit known, house_code(elm.ann, elm.id))
    add_if_new(edit known, house_code(elm.bo, elm.id))
    for _ in 0..2 {
      elm.olive.send(Server.streets.replace_link(elm.id))
      add_if_new(edit known, street_code(elm.olive, elm.id))
      elm.ann.send(Server.households.replace_link(elm.id))
      add_if_new(edit known, house_code(elm.ann, elm.id))
    }

    elm.olive.send(Server.households.remove(elm.id, elm.households()[1].id))
    add_if_new(edit known, street_code(elm.olive, elm.id))
    elm.olive.send(Server.streets.hand_over(elm.id, elm.households()[0].people[0].id))
    add_if_new(edit known, street_code(elm.ann, elm.id))
  })
}

// An id begins with the time, and only its last 18 digits are random.
fn add_if_new(edit known: List<Text>, code: Str) {
  expect code.size == 32 and not known.any(earlier => earlier.contains(code[14..]))
  known.push(code)
}

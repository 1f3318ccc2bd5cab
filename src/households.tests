import calls { Edit }
import tasks
import server/scenarios { TestClient, anonymous, move_clock }
import ./account { joined, signed_in }
import ./helpers/invitations { house_code, housemate, moved_in, street_code }
import ./helpers/lane { Lane, gathered_lane }
import ./households
import ./main { play }
import ./streets

with scenarios

fn roll(lane: Lane) -> List<Text> {
  lane.households().map(home => "{home.name}: {home.people.map(it => copy it.name).join(", ")}")
}

test "the street's link starts a household, and a household's link joins it" {
  play(() => {
    lane = gathered_lane(2, organizer: "Olive")
    amy = housemate(lane.maya(), lane.id, "Amy")
    _ = amy.send(Server.households.rename(lane.id, Edit.of("The Okafors", "Okafor Lodge")))
    expect roll(lane) == ["Okafor Lodge: Maya, Amy", "Tom & Priya: Tom"]
    expect amy.send(Server.streets.mine()).map(it => copy it.name) == ["Juniper Lane"]
  })
}

test "nobody gets into a household without its link, or into a second one" {
  play(() => {
    lane = gathered_lane(2, organizer: "Olive")
    expect lane.organizer.send(Server.households.list(lane.id)).household_invitation is none
    expect lane.maya().send(Server.households.list(lane.id)).street_invitation is none
    expect lane.organizer.send(Server.households.join(street_code(lane.organizer, lane.id))) fails e
      and e.message == "That link is for starting a household."
    expect lane.organizer.send(Server.households.join(lane.households()[0].id)) fails e
      and e.kind is :not_found
    expect lane.tom().send(Server.households.join(house_code(lane.maya(), lane.id))) fails e
      and e.message == "You already live on this street."
    expect lane.organizer.send(
      Server.households.move_in(house_code(lane.maya(), lane.id), "Annex")
    ) fails e and e.message == "That link is for joining a household."
  })
}

test "a stranger sees nothing of a street, and nor does an admin" {
  play(() => {
    listing = Server.households.list(gathered_lane(2, organizer: "Olive").id)
    expect anonymous().send(listing) fails e and e.kind is :signed_out
    expect joined("mal").send(listing) fails e and e.kind is :not_found
    expect signed_in("admin").send(listing) fails e and e.kind is :not_found
  })
}

test "of three who race for the last house, one gets it" {
  play(() => {
    lane = gathered_lane(2, organizer: "Olive")
    for number in 3..=11 {
      _ = moved_in(lane.organizer, lane.id, "n{number}", "Number {number}")
    }

    moving_in = Server.households.move_in(street_code(lane.organizer, lane.id), "Number 12")
    racers = ["Cy", "Di", "Ed"].map(name => joined(name))
    replies = tasks.map_index(racers.size, i => racers[i].post_call(moving_in))
    expect replies.count(reply => reply.status() == 200) == 1
    expect replies.count(reply => reply.contains("houses are taken")) == 2
    expect lane.households().size == 12
  })
}

test "only a household's first person removes another, whose link then stops working" {
  play(() => {
    lane = gathered_lane(2, organizer: "Olive")
    (amy, old_code) = (housemate(lane.maya(), lane.id, "Amy"), house_code(lane.maya(), lane.id))
    ids = lane.households()[0].people.map(it => copy it.id)
    for (caller, id) in [
      (copy amy, copy ids[0]),
      (copy lane.tom(), copy ids[1]),
      (copy lane.organizer, copy ids[1]),
    ] {
      expect caller.send(Server.households.remove_person(lane.id, id)) fails e
        and e.kind is :forbidden
    }

    lane.maya().send(Server.households.remove_person(lane.id, ids[1]))
    expect amy.send(Server.households.list(lane.id)) fails e and e.kind is :not_found
    expect amy.send(Server.households.join(old_code)) fails e and e.kind is :not_found
  })
}

test "a household goes when its last person moves out" {
  play(() => {
    lane = gathered_lane(2, organizer: "Olive")
    (amy, old_code) = (housemate(lane.maya(), lane.id, "Amy"), house_code(lane.maya(), lane.id))
    lane.maya().send(Server.households.move_out(lane.id))
    expect roll(lane) == ["The Okafors: Amy", "Tom & Priya: Tom"]
    expect lane.maya().send(Server.households.join(old_code)) fails e and e.kind is :not_found
    amy.send(Server.households.move_out(lane.id))
    expect roll(lane) == ["Tom & Priya: Tom"]
  })
}

test "only the organizer removes a household, which can't come back by the old link" {
  play(() => {
    lane = gathered_lane(2, organizer: "Olive")
    old_code = street_code(lane.organizer, lane.id)
    removal = Server.households.remove(lane.id, lane.households()[0].id)
    expect lane.tom().send(removal) fails e and e.message == "Only the organizer can do that."
    lane.organizer.send(removal)
    expect roll(lane) == ["Tom & Priya: Tom"] and lane.maya().send(Server.streets.mine()).is_empty()
    expect lane.maya().send(Server.households.move_in(old_code, "Again")) fails e
      and e.kind is :not_found
    expect lane.organizer.send(removal) fails e and e.message == "That household has already left."
  })
}

test "a household's first person stays first, whoever's account is older and if the clock goes back" {
  clock_change = each(0h, -1h)
  play(() => {
    older = ["Amy", "Abe", "Ada"].map(name => joined(name))
    lane = gathered_lane(2, organizer: "Olive")
    code = house_code(lane.maya(), lane.id)
    for newcomer in reverse older {
      move_clock(clock_change)
      _ = newcomer.send(Server.households.join(code))
    }

    expect roll(lane) == ["The Okafors: Maya, Ada, Abe, Amy", "Tom & Priya: Tom"]
    eviction = Server.households.remove_person(lane.id, lane.households()[0].people[0].id)
    for newcomer in older {
      expect newcomer.send(eviction) fails e and e.kind is :forbidden
    }
  })
}

// Whoever could work out a link could move in, and set that household's switches.
test "each new link is unlike the earlier ones, and any id that the street is shown" {
  play(() => {
    lane = gathered_lane(2, organizer: "Olive")
    var known: List<Text> = [copy lane.id]
    for home in lane.households() {
      known.extend([copy home.id] + home.people.map(it => copy it.id))
    }

    add_if_new(edit known, street_code(lane.organizer, lane.id))
    add_if_new(edit known, house_code(lane.maya(), lane.id))
    add_if_new(edit known, house_code(lane.tom(), lane.id))
    for _ in 0..2 {
      lane.organizer.send(Server.streets.replace_link(lane.id))
      add_if_new(edit known, street_code(lane.organizer, lane.id))
      lane.maya().send(Server.households.replace_link(lane.id))
      add_if_new(edit known, house_code(lane.maya(), lane.id))
    }

    lane.organizer.send(Server.households.remove(lane.id, lane.households()[1].id))
    add_if_new(edit known, street_code(lane.organizer, lane.id))
    lane.organizer.send(Server.streets.hand_over(lane.id, lane.households()[0].people[0].id))
    add_if_new(edit known, street_code(lane.maya(), lane.id))
  })
}

// An id begins with the time, and only its last 18 digits are random.
fn add_if_new(edit known: List<Text>, code: Str) {
  expect code.size == 32 and not known.any(earlier => earlier.contains(code[14..]))
  known.push(code)
}

// Correcting a street's time zone. Each starts in UTC, and a scene at 9 a.m. on March 1.
// look_wait.tests has what a change does to the next look.
import calls { Edit }
import test_tabs { css }
import server/scenarios { becomes_true, checkpoint, kill, set_peer, start, wait }
import ../../share/notation { on }
import ../account { joined, signed_in }
import ../fence
import ../helpers/invitations { street_code }
import ../helpers/lane { Lane, dealt_lane, gathered_lane }
import ../households
import ../knocks
import ../main { play }
import ../sitting_out
import ../streets
import ../switches

with scenarios, test_tabs

fn change_on_page(lane: Lane, zone: Str, house: Int = 0) {
  tab = lane.tab(house, screen: "/neighbors")
  tab.type("Time zone", zone)
  tab.click("Change the time zone")
  expect tab.has_text(css("main > hgroup"), "Each evening lasts until 4 a.m., {zone} time.")
  tab.close()
}

test "Tom's open Neighbors names the new zone, which lasts through a restart, as the link does" {
  play(() => {
    lane = gathered_lane(3)
    (tom, link) = (lane.tab(1, screen: "/neighbors"), street_code(lane.maya(), lane.id))
    change_on_page(lane, "America/Chicago")
    said = "Maya organizes Juniper Lane. Each evening lasts until 4 a.m., America/Chicago time."
    expect becomes_true(15s, () => tom.is_visible(said))
    kill()
    start([])
    tom.reload()
    expect tom.is_visible(said) and tom.is_visible("Looks are always at least 12 hours apart.")
    expect joined("Luis").send(Server.households.move_in(link, "Casa Herrera")) == lane.id
  })
}

test "past evenings, the target, the switches, the forecast, a mark and a plan are as they were" {
  play(() => {
    lane = dealt_lane(3, 2)
    lane.look_at([on("A1"), on("B1")])
    lane.set(on("A1 B1"))
    wait(51h)  // until noon on March 5
    lane.ruth().send(Server.switches.set_ready(lane.id, 1, 3, true))
    plan = fence.Plan { puzzle: 1, evening: 3, switches: on("C1") }
    lane.tom().send(Server.fence.propose(lane.id, plan, "Try this"))
    (puzzle, tom) = (lane.puzzle(), lane.tab(1))
    (tonight, links) = (tom.screen(), lane.maya().send(Server.households.list(lane.id)))
    expect tom.is_visible("1 of 3 households ready") and tom.is_visible("Follow the plan")

    change_on_page(lane, "America/Chicago")
    tom.reload()
    expect lane.puzzle() == puzzle and tom.screen() == tonight
    expect lane.maya().send(Server.households.list(lane.id)) == links
    tom.close()

    wait(17h)  // until 11 p.m. there
    lane.look_at([on("A1 B1")])
    expect lane.dates() == ["2027-03-01", "2027-03-02", "2027-03-05"]
  })
}

test "open knocks stay open, with no more mail, and run out when they would have" {
  play(() => {
    lane = dealt_lane(3, 2)
    lane.maya().send(Server.knocks.knock_for_household(lane.id, 1, 2))
    lane.tom().send(Server.knocks.knock_for_organizer(lane.id))
    wait(1h)
    since = checkpoint()
    change_on_page(lane, "Asia/Kathmandu")
    tom = lane.tab(1)
    ending = "Its 48 hours end on March 3 at 2:45 p.m., Asia/Kathmandu time."
    expect tom.texts(css(".knock")) == [
      "There's a knock for Maya, the organizer. {ending}",
      "There's a knock for Number 9. {ending}",
    ]
    tom.close()

    wait(46h + 59m)
    sitting = Server.sitting_out.sit_out(lane.id, 1, 2)
    expect lane.maya().send(sitting) fails e and e.kind is :forbidden
    wait(1m)
    lane.maya().send(sitting)
    expect since.outgoing_calls("MAIL").is_empty()
  })
}

test "a knock's mail that was delayed gives its time on the new clocks" {
  play(() => {
    lane = gathered_lane(2)
    set_peer("smtp", :down)
    lane.tom().send(Server.knocks.knock_for_organizer(lane.id))
    _ = lane.maya().send(lane.zone_call("Asia/Kathmandu"))
    since = checkpoint()
    set_peer("smtp", :ok)
    wait(1h)
    mail = scenarios.last_as_reply(since.outgoing_calls("MAIL")).body.utf8_lossy()
    expect mail.contains("March 3 at 2:45 p.m., Asia/Kathmandu time")
  })
}

test "a name that isn't a zone is refused as it is for a new street, and can be put right" {
  play(() => {
    lane = gathered_lane(2)
    (maya, refusal) =
      (lane.tab(0, screen: "/neighbors"), "Enter a time zone such as America/Chicago.")
    for zone in ["", "Chicago", "America/Nowhere", "America/".repeat(5000)] {
      expect lane.maya().send(lane.zone_call(zone)) fails e and e.message == refusal
    }

    for zone in ["", "Chicago", "America/Nowhere"] {
      maya.type("Time zone", zone)
      maya.click("Change the time zone")
      expect lane.zone() == "UTC" and (zone.is_empty() or maya.is_visible(refusal))
    }

    for zone in ["America/Denver", "America/Chicago"] {
      maya.type("Time zone", zone)
      maya.click("Change the time zone")
      expect lane.zone() == zone and not maya.is_visible(refusal)
    }
  })
}

test "only the organizer of the day can change it, and an outsider can't tell the street from none" {
  play(() => {
    lane = gathered_lane(2)
    changing = lane.zone_call("America/Chicago")
    expect not lane.tab(1, screen: "/neighbors").is_visible("Change the time zone")
    expect lane.tom().send(changing) fails e and e.message == "Only the organizer can do that."
    for outsider in [joined("mal"), signed_in("admin")] {
      replies = [copy lane.id, "nowhere"].flat_map(id => [
        outsider.post_call(Server.streets.change_zone(id, Edit.of("UTC", "America/Chicago"))),
        outsider.post_call(Server.streets.change_zone(id, Edit.of("UTC", "Chicago"))),
      ])
      expect replies.all(reply => reply.status() == 404 and reply.body == replies[0].body)
    }

    lane.maya().send(Server.streets.hand_over(lane.id, lane.households()[1].people[0].id))
    expect lane.maya().send(changing) fails e and e.kind is :forbidden
    expect lane.zone() == "UTC"
    change_on_page(lane, "America/Chicago", house: 1)
  })
}

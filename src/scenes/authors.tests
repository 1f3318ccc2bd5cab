// Telling who wrote a message or a plan, through the page.
import calls { Edit }
import test_tabs { css }
import server/scenarios { becomes_true }
import ../../share/notation { on }
import ../account { joined_as }
import ../fence { Plan }
import ../helpers/invitations { street_code }
import ../helpers/lane { dealt_lane, gathered_lane }
import ../households
import ../main { play }
import ../streets

with scenarios, test_tabs

test "two neighbors who are both called Maya can be told apart, until one moves out" {
  play(() => {
    lane = dealt_lane(3, 2)
    (first, second) = (copy lane.maya(), joined_as("Maya", "other-maya"))
    _ = second.send(Server.households.move_in(street_code(first, lane.id), "Corner House"))
    first.send(Server.fence.say(lane.id, "Reveal at six"))
    second.send(Server.fence.say(lane.id, "Reveal at seven"))
    tom = lane.tab(1)
    expect tom.texts(css(".fence .byline"))
      == ["Maya · Corner House", "Maya · The Okafors Organizer"]

    // She has no switches, and still sees whose plan stands.
    second.send(
      Server.fence.propose(lane.id, Plan { puzzle: 1, evening: 1, switches: on("A1") }, "A1")
    )
    for tab in [tom, second.open_tab("/streets/{lane.id}")] {
      expect becomes_true(
        15s,
        () => tab.texts(css(".plan-author .byline")) == ["Maya · Corner House"],
      )
    }

    second.send(Server.households.move_out(lane.id))
    expect becomes_true(15s, () => tom.texts(css(".plan-author .byline")) == ["Maya Moved out"])
    expect tom.texts(css(".fence .byline"))
      == ["Maya Moved out", "Maya Moved out", "Maya · The Okafors Organizer"]
  })
}

test "an old message has today's organizer, and its author's household as it's now called" {
  play(() => {
    lane = gathered_lane(2, organizer: "Olive")
    for person in [lane.maya(), lane.organizer] { person.send(Server.fence.say(lane.id, "Hello")) }
    tom = lane.tab(1)
    expect tom.texts(css(".byline")) == ["Olive Organizer", "Maya · The Okafors"]

    _ = lane.maya().send(Server.households.rename(lane.id, Edit.of("The Okafors", "Okafor Lodge")))
    lane.organizer.send(Server.streets.hand_over(lane.id, lane.households()[0].people[0].id))
    expect becomes_true(
      15s,
      () => tom.texts(css(".byline")) == ["Olive Moved out", "Maya · Okafor Lodge Organizer"],
    )
  })
}

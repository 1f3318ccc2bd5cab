// An evening's play, through the page.
import test_tabs { css }
import server/scenarios { becomes_true, wait }
import ../../share/notation { bulbs, on }
import ../fence { Plan }
import ../helpers/drawing { drawn }
import ../helpers/invitations { moved_in }
import ../helpers/lane { dealt_lane, gathered_lane }
import ../main { play }
import ../puzzles
import ../switches

with scenarios, test_tabs

test "neighbors set their switches, the organizer reveals, and everyone sees the lights" {
  play(() => {
    lane = dealt_lane(2, 2, organizer: "Olive")
    (olive, maya) = (lane.organizer_tab(), lane.tab(0))
    expect maya.count(css("[role=switch]")) == 2 and olive.count(css("[role=switch]")) == 0
    expect not maya.is_visible("Reveal tonight's lights")
    maya.click("Switch A2")
    maya.click("We're ready")
    expect becomes_true(15s, () => olive.is_visible("1 of 2 households ready"))
    expect olive.texts(css(".everyone .chips")) == ["A2", "All off"]
    expect olive.texts(css(".everyone .status")) == ["Ready", "Deciding"]
    expect drawn(maya, ".on-house") == 0

    olive.click("Reveal tonight's lights")
    expect olive.is_visible("Not ready yet: Tom & Priya.")
    olive.click("Light it up")
    expect becomes_true(15s, () => maya.is_visible("Evening 1 · Mar 1"))
    puzzle = lane.puzzle(viewer: lane.maya())
    expect puzzle.looks[0].switches == on("A2") and drawn(maya, ".on-house") == puzzle.looks[0].lit

    misses = (puzzle.looks[0].lit ^ puzzle.target).count_ones()
    expect maya.is_visible("{10 - misses} of 10 bulbs match the target")

    // Tom hasn't pressed anything, so the Okafors' house is dark, which the target never is.
    expect maya.texts(css(".sign small"))[0] == "Target"
    expect maya.is_visible("0 of 2 households ready") and maya.is_checked("Switch A2")
  })
}

test "the home screen has each street's latest look" {
  play(() => {
    lane = dealt_lane(2, 2, organizer: "Olive")
    lane.look_at([on("A1")])
    lane.look_at([on("A2")])
    maya = lane.maya().open_tab("/")
    expect maya.is_visible("Puzzle 1 · Setting up for evening 3")
    expect drawn(maya, ".street-card .bulbs") == lane.puzzle(viewer: lane.maya()).looks[1].lit
  })
}

test "a household can take back being ready" {
  play(() => {
    lane = dealt_lane(2, 2, organizer: "Olive")
    maya = lane.tab(0)
    for count in [1, 0] {
      maya.click("We're ready")
      expect maya.is_visible("{count} of 2 households ready")
    }
  })
}

test "the forecast follows the switches, and only shows what's certain" {
  play(() => {
    lane = dealt_lane(2, 2, organizer: "Olive")
    lane.look_at([on("A1")])
    lane.look_at([on("A1 A2")])
    looks = lane.puzzle(viewer: lane.maya()).looks
    maya = lane.tab(0)
    maya.click("Switch A1")
    expect drawn(maya, ".predicted .bulbs") == looks[0].lit ^ looks[1].lit
    expect drawn(maya, ".predicted .bulbs", state: "unknown") == 0
    misses = (looks[0].lit ^ looks[1].lit ^ lane.puzzle(viewer: lane.maya()).target).count_ones()
    verdict = "Certain: {10 - misses} of 10 bulbs would match. That follows from evenings 1 and 2."
    expect maya.has_text(css(".verdict"), verdict) and maya.is_visible("Evening 2 · Mar 2")

    lane.tom().send(lane.turn_call("B1"))
    expect becomes_true(
      15s,
      () => maya.has_text(
        css(".verdict"),
        "No prediction yet. Past evenings leave 1 of 2 houses open",
      ),
    )
    expect drawn(maya, ".predicted .bulbs", state: "unknown") == bulbs("a1 a2 a3 a4 a5")
    expect drawn(maya, ".predicted .bulbs") == looks[0].lit ^ looks[1].lit
  })
}

test "a switch that moves under the organizer's finger stops the reveal once" {
  play(() => {
    lane = dealt_lane(2, 2, organizer: "Olive")
    olive = lane.organizer_tab()
    olive.click("Reveal tonight's lights")
    lane.set(on("A1"))
    expect becomes_true(15s, () => olive.texts(css("dialog .chips")) == ["A1"])
    olive.click("Light it up")
    expect lane.puzzle(viewer: lane.maya()).looks.is_empty()
    olive.click("Light it up")
    expect lane.puzzle(viewer: lane.maya()).looks.size == 1
  })
}

test "a reveal whose reply is lost makes one look, and no complaint" {
  play(() => {
    lane = dealt_lane(2, 2, organizer: "Olive")
    olive = lane.organizer_tab()
    olive.click("Reveal tonight's lights")
    olive.set_network(each(:lost_request(1), :lost_reply(1), :repeat(5s)))
    olive.click("Light it up")
    wait(45s)
    expect lane.puzzle(viewer: lane.maya()).looks.size == 1
      and olive.is_visible("Evening 1 · Mar 1")
    expect not olive.has_text(css("body"), "has had its look")
  })
}

test "a switch moves at once, and goes back if it can't be saved" {
  play(() => {
    lane = dealt_lane(2, 2, organizer: "Olive")
    maya = lane.tab(0)
    maya.set_network(:offline)
    maya.click("Switch A1")
    expect maya.is_checked("Switch A1")
    wait(1m)
    expect not maya.is_checked("Switch A1") and maya.has_text(css("body"), "can't be reached")
  })
}

test "a switch that's pressed twice on a slow network ends as it was left" {
  play(() => {
    lane = dealt_lane(2, 2, organizer: "Olive")
    maya = lane.tab(0)
    maya.set_network(:late_request(3s))
    maya.click("Switch A1")
    maya.set_network(:ok)
    maya.click("Switch A1")
    wait(20s)
    expect lane.puzzle(viewer: lane.maya()).switches == 0 and not maya.is_checked("Switch A1")
  })
}

test "a household that moves in late is told why it has no switches" {
  play(() => {
    lane = dealt_lane(2, 2, organizer: "Olive")
    cy = moved_in(lane.organizer, lane.id, "Cy", "The Cedars").open_tab("/streets/{lane.id}")
    expect cy.has_text(css(".alert"), "You moved in after this puzzle was dealt.")
    expect cy.count(css("[role=switch]")) == 0
  })
}

test "Luis, who moves in late, can't say that he's ready, but can propose a plan" {
  play(() => {
    lane = dealt_lane(3, 2)
    luis = moved_in(lane.maya(), lane.id, "Luis", "Casa Herrera")
    expect luis.send(Server.switches.set_ready(lane.id, 1, 1, true)) fails e
      and e.message == "Your household has no switches in this puzzle."
    plan = Plan { puzzle: 1, evening: 1, switches: on("A1") }
    luis.send(Server.fence.propose(lane.id, plan, "Try this"))
    tab = luis.open_tab("/streets/{lane.id}")
    expect tab.texts(css(".plan-author")) == ["The plan is by Luis · Casa Herrera"]
    expect tab.is_visible("0 of 3 households ready") and not tab.is_visible("Follow the plan")
  })
}

test "an organizer who has no household isn't told that they moved in late, and can't be ready" {
  play(() => {
    lane = dealt_lane(3, 2, organizer: "Olive")
    olive = lane.organizer_tab()
    expect olive.count(css(".predicted")) == 1 and not olive.screen().contains("You moved in")
    expect lane.organizer.send(Server.switches.set_ready(lane.id, 1, 1, true)) fails e
      and e.message == "You don't have a household on this street."
  })
}

test "once Maya gives up, there are no switches, no forecast and nothing to plan" {
  play(() => {
    lane = dealt_lane(3, 2)
    lane.look_at([on("A1")])
    lane.maya().send(Server.puzzles.give_up(lane.id, 1))
    tom = lane.tab(1)
    expect tom.is_visible("Puzzle 1 · Given up after 1 evening")
    expect tom.is_visible("This one stays tangled")
    expect tom.has_text(css(".ending"), "Maya can deal a new puzzle.")
    expect tom.count(css("[role=switch], .everyone, .predicted, .verdict")) == 0
    expect not tom.is_visible("Deal a puzzle") and lane.tab(0).is_visible("Deal a puzzle")
    tom.click("Planner")
    expect tom.is_visible("There's nothing to plan until a new puzzle has been dealt.")
    expect lane.tab(1, screen: "/notebook/2").is_visible("There's no such puzzle.")
  })
}

test "a message that's being typed keeps its words and the focus through a deal and an ending" {
  play(() => {
    lane = gathered_lane(2)
    tom = lane.tab(1)
    tom.type("Message", "Cocoa at")
    lane.deal(2)
    expect becomes_true(15s, () => tom.is_visible("Your switches"))
    expect tom.value("Message") == "Cocoa at" and tom.is_focused("Message")
    lane.maya().send(Server.puzzles.give_up(lane.id, 1))
    expect becomes_true(15s, () => tom.is_visible("This one stays tangled"))
    expect tom.value("Message") == "Cocoa at" and tom.is_focused("Message")
  })
}

test "each household of the largest street turns all of its switches on, and then off" {
  set_time_limit(2m)
  play(() => {
    lane = dealt_lane(12, 4)
    var expected: u64 = 0
    for _ in 0..2 {
      for house, letter in "ABCDEFGHIJKL".chars.list() {
        tab = lane.tab(house)
        expect tab.count(css("[role=switch]")) == 4
        for place in 0..4 {
          tab.click("Switch {letter}{place + 1}")
          expected ^= u64(1) << (house * 4 + place)
          expect lane.puzzle().switches == expected
        }

        tab.close()
      }
    }
  })
}

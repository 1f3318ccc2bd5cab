// Making a plan and following it, through the page.
import test_tabs { BrowserTab, css }
import server/scenarios { becomes_true, wait }
import ../../share/notation { bulbs, on }
import ../fence
import ../helpers/drawing { drawn }
import ../helpers/lane { dealt_lane }
import ../main { play }

with scenarios, test_tabs

test "one neighbor proposes a plan, and each household follows its own part" {
  play(() => {
    lane = dealt_lane(2, 2)
    lane.set(on("A1"))
    (maya, tom) = (lane.tab(0), lane.tab(1, screen: "/planner"))
    expect tom.is_checked("Switch A1")
    for name in ["A1", "A2", "B2"] { tom.click("Switch {name}") }
    tom.type("Like it? Tell the street why", "Both twos")
    tom.click("Propose for evening 1")
    expect lane.puzzle().switches == on("A1")

    expect becomes_true(15s, () => maya.is_visible("Tom's plan has A1 off and A2 on."))
    expect maya.texts(css(".off-plan")) == ["Off the plan", "Off the plan"]
    maya.click("Follow the plan")
    expect lane.puzzle().switches == on("A2")
    expect maya.is_visible("Your switches follow Tom's plan.") and maya.count(css(".off-plan")) == 1
    tom.click("Follow the plan")
    expect lane.puzzle().switches == on("A2 B2")
  })
}

test "the planner draws what's proved, and its hints lead to the target" {
  play(() => {
    lane = dealt_lane(3, 2)
    lane.look_at([on("A1 B1")])
    early = lane.tab(1, screen: "/planner")
    expect drawn(early, ".on-house") == lane.puzzle().looks[0].lit
    early.click("Switch B1")
    expect drawn(early, ".on-house", state: "unknown") == bulbs("c1 c2 c3 c4 c5")
    early.click("All off")
    dark_in_target = 15 - lane.puzzle().target.count_ones()
    expect early.has_text(css(".verdict"), "Certain: {dark_in_target} of 15 bulbs would match.")
    early.click("Find an experiment")
    expect early.has_text(css(".verdict"), "leave 2 of 3 houses open")
    expect not early.is_visible("Show me the answer")
    early.close()

    lane.look_at([on("A1"), on("A2"), on("B2"), on("C1"), on("C2")])
    late = lane.tab(1, screen: "/planner")
    expect not late.is_visible("Find an experiment")
    expect late.has_text(css(".alert"), "enough clues to make the target")
    late.click("Show me the answer")
    expect late.count(css(".alert")) == 0
    expect drawn(late, ".on-house") == lane.puzzle().target
    expect late.has_text(css(".verdict"), "These switches make the target!")
  })
}

test "a house that isn't known doesn't match, even if its target is dark" {
  play(() => {
    lane = dealt_lane(3, 2)
    while (lane.puzzle().target & bulbs("a1 a2 a3 a4 a5")) != 0 { lane.deal_again() }
    tab = lane.tab(1, screen: "/planner")
    expect tab.texts(css(".sign small"))[0] == "Matches"
    tab.click("Switch B1")
    expect tab.texts(css(".sign small"))[0] == "Target"
  })
}

test "an experiment is still in the planner after a look at the notebook" {
  play(() => {
    tab = dealt_lane(2, 2).tab(1, screen: "/planner")
    tab.click("Find an experiment")
    tab.click("Switch B2")
    tab.click("Notebook")
    tab.click("Planner")
    expect tab.is_checked("Switch A1") and tab.is_checked("Switch B2")
  })
}

fn sketched(tab: BrowserTab) -> List<Bool> {
  ["A1", "A2", "B1", "B2"].map(name => tab.is_checked("Switch {name}"))
}

const planner_controls: [Str] = ["Switch A1", "Switch B2", "All off", "Find an experiment"]

test "whatever is pressed in the planner is as it was left, however one leaves and comes back" {
  presses = [each(0..planner_controls.size), each(0..planner_controls.size)]
  has_typed = each(false, true)
  play(() => {
    lane = dealt_lane(2, 2)
    lane.look_at([on("A1")])
    tab = lane.tab(1, screen: "/planner")
    for control in presses.map(place => Text(planner_controls[place])) {
      if not tab.is_disabled(control) { tab.click(control) }
    }

    // The page puts a form's text back by itself, and any switches with it.
    if has_typed { tab.type("Like it? Tell the street why", "A hunch") }
    left = sketched(tab)
    tab.click("Notebook")
    tab.click("Planner")
    expect sketched(tab) == left
    tab.click("Tonight")
    tab.back()
    expect sketched(tab) == left
    tab.reload()
    expect sketched(tab) == left and lane.puzzle().switches == on("A1")
  })
}

test "the planner starts from the real switches again after a look or a deal" {
  is_dealt_again = each(false, true)
  play(() => {
    lane = dealt_lane(2, 2)
    tab = lane.tab(1, screen: "/planner")
    tab.click("Switch B2")
    tab.click("Notebook")
    if is_dealt_again { lane.deal_again() } else { lane.look_at([0]) }
    lane.set(on("A2"))
    tab.click("Planner")
    expect sketched(tab) == [false, true, false, false]
  })
}

fn switched_on(tab: BrowserTab) -> Text {
  ["A1", "A2", "B1", "B2", "C1", "C2"].filter(name => tab.is_checked("Switch {name}")).join(" ")
}

test "a planner that's left open starts again after a look or a deal, and after nothing else" {
  play(() => {
    lane = dealt_lane(3, 2)
    lane.set(on("B1"))
    tom = lane.tab(1, screen: "/planner")
    tom.click("Switch A1")
    lane.reveal_tonight()
    expect becomes_true(15s, () => tom.is_visible("Propose for evening 2"))
    expect switched_on(tom) == "B1"

    tom.click("Switch A2")
    lane.set(on("B1 C1"))
    lane.ruth().send(Server.fence.say(lane.id, "C1 is on"))
    wait(15s)
    expect switched_on(tom) == "A2 B1"

    lane.deal_again()
    expect becomes_true(15s, () => tom.is_visible("Propose for evening 1"))
    expect switched_on(tom) == ""
  })
}

test "a sketch can't move the switches of a household that sits out, however it was kept" {
  comes_back = each(false, true)
  play(() => {
    lane = dealt_lane(3, 2)
    lane.set(on("C1"))
    tab = lane.tab(1, screen: "/planner")
    for name in ["A1", "C1", "C2"] { tab.click("Switch {name}") }
    tab.type("Like it? Tell the street why", "A hunch")
    if comes_back { tab.click("Notebook") }
    lane.sit_out(2)
    if comes_back { tab.click("Planner") }
    expect becomes_true(15s, () => tab.is_disabled("Switch C1") and tab.is_disabled("Switch C2"))
    expect tab.texts(css(".switch-plate .badge")) == ["Fixed"] and tab.is_checked("Switch A1")
    expect tab.is_checked("Switch C1") and not tab.is_checked("Switch C2")
    tab.reload()
    expect tab.is_checked("Switch C1") and not tab.is_checked("Switch C2")

    tab.click("All off")
    expect tab.is_checked("Switch C1")
      and not tab.is_checked("Switch A1")
      and tab.is_disabled("All off")
    tab.type("Like it? Tell the street why", "Just Ruth's")
    tab.click("Propose for evening 1")
    expect tab.is_visible("Your switches follow Tom's plan.")
  })
}

test "the planner's hints work around a household that sits out, and stop when they teach nothing" {
  play(() => {
    lane = dealt_lane(3, 2)
    lane.set(on("C1"))
    lane.sit_out(2)
    lane.look_at([on("C1"), on("A1 C1"), on("A2 C1")])
    tab = lane.tab(2, screen: "/planner")
    tab.click("Find an experiment")
    expect sketched(tab) == [false, true, true, false]
    expect tab.is_checked("Switch C1") and not tab.is_checked("Switch C2")
    tab.close()

    lane.look_at([on("B1 C1"), on("B2 C1")])
    late = lane.tab(2, screen: "/planner")
    expect not late.is_visible("Find an experiment")
    late.click("Show me the answer")
    expect late.has_text(css(".verdict"), "These switches make the target!")
    expect late.is_checked("Switch C1") and not late.is_checked("Switch C2")
  })
}

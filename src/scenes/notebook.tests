// The notebook and the end of a puzzle, through the page.
import test_tabs { BrowserTab, css }
import server/scenarios { becomes_true }
import ../../share/lights { Bulbs }
import ../../share/notebook { Notebook }
import ../../share/notation { bulbs, on }
import ../helpers/drawing { drawn }
import ../helpers/lane { dealt_lane }
import ../main { play }

with scenarios, test_tabs

// Returns the bulbs in the strip that has this label.
fn strip(tab: BrowserTab, label: Str, state: Str = "lit") -> Bulbs {
  drawn(tab, ".strip .bulbs[aria-label^='{label},']", state: state)
}

test "the notebook lists the evenings, and shows just what they prove" {
  play(() => {
    lane = dealt_lane(3, 2)
    lane.look_at([on("A1 B1"), on("A1 A2 B1")])
    puzzle = lane.puzzle()
    (first, second) = (puzzle.looks[0].lit, puzzle.looks[1].lit)
    tab = lane.tab(2, screen: "/notebook")
    expect tab.texts(css(".stats dd")) == ["2", "1 of 6", "41%"]
    expect tab.texts(css(".evenings small")) == ["Mar 2", "Mar 1"]
    expect tab.texts(css(".evenings .switch-chip")) == ["A1", "A2", "B1", "A1", "B1"]
    expect tab.texts(css(".score"))
      == [second, first].map(lit => "{15 - (lit ^ puzzle.target).count_ones()}")
    expect strip(tab, "Evening 1") == first and strip(tab, "Evening 2") == second
    expect strip(tab, "Target") == puzzle.target

    // A2 is the difference. A1 alone can have lit house B on the first evening, and B1 house A.
    expect strip(tab, "A2") == first ^ second and strip(tab, "A2", state: "unknown") == 0
    expect strip(tab, "A1") == first & bulbs("b1 b2 b3 b4 b5")
    expect strip(tab, "A1", state: "unknown") == bulbs("c1 c2 c3 c4 c5")
    expect tab.texts(css(".singles .proof"))
      == ["Partly proved by evening 1", "Proved by evenings 1 and 2", "Partly proved by evening 1"]
    expect tab.texts(css(".not-worked-out")) == ["Not worked out: B2, C1, and C2."]
    expect tab.texts(css(".knots .switch-chip")) == ["A1", "B1"] and strip(tab, "A1 + B1") == first
  })
}

test "the switches that aren't worked out share one line" {
  play(() => {
    lane = dealt_lane(5, 3)
    lane.look_at([on("A1 B1"), on("A1 A2 B1 C1")])
    tab = lane.tab(4, screen: "/notebook")
    expect tab.texts(css(".singles .switch-chip")) == ["A1", "A2", "B1", "C1"]
    expect tab.texts(css(".not-worked-out"))
      == ["Not worked out: A3, B2, B3, C2, C3, D1, D2, D3, E1, E2, and E3."]
  })
}

test "a new puzzle's notebook is empty, and the last one's has its true wiring" {
  play(() => {
    lane = dealt_lane(2, 2)
    lane.look_at([on("A1")])
    maya = lane.tab(0, screen: "/neighbors")
    expect not lane.tab(1, screen: "/neighbors").is_visible("Give up this puzzle")
    maya.click("Give up this puzzle")
    maya.click("Yes, give up")
    wiring = lane.puzzle().wiring else panic("it's still hidden")
    maya.click("Tonight")
    expect maya.is_visible("Puzzle 1 · Given up after 1 evening")
    maya.click("Deal a puzzle")
    maya.click("Deal")

    maya.click("Notebook")
    expect maya.is_visible("Nothing has been revealed yet.")
    expect not maya.is_visible("Nothing here yet")
    expect maya.texts(css(".stats dd")) == ["0", "0 of 4", "0%"]
    expect maya.is_visible("Not worked out: A1, A2, B1, and B2.")
    maya.click("Puzzle 1")
    expect maya.count(css(".not-worked-out")) == 0
    expect ["A1", "A2", "B1", "B2"].map(name => strip(maya, name))
      == [0, 1, 4, 5].map(switch => wiring[switch])
  })
}

test "the last bulb of the largest street is drawn as it was sent" {
  play(() => {
    lane = dealt_lane(12, 4)
    lane.look_at([on("A1 L4")])
    tab = lane.tab(11)
    expect drawn(tab, ".on-house") == lane.puzzle().looks[0].lit
    expect drawn(tab, ".wanted") == lane.puzzle().target and tab.is_checked("Switch L4")
  })
}

test "everyone is told when the target lights up" {
  play(() => {
    lane = dealt_lane(2, 2)
    lane.look_at([on("A1"), on("A2"), on("B1"), on("B2")])
    learned = lane.puzzle()
    lane.set(Notebook(learned.shape, learned.looks).way_to(learned.target) else panic("no way"))
    (maya, tom) = (lane.tab(0), lane.tab(1))
    expect tom.has_text(css(".verdict"), "These switches make the target!")
    maya.click("Reveal tonight's lights")
    expect maya.has_text(css("dialog .verdict"), "These switches make the target!")
    maya.click("Light it up")
    expect becomes_true(15s, () => tom.is_visible("Puzzle 1 · Solved in 5 evenings"))
    expect tom.is_visible("You untangled the lights!") and tom.count(css("[role=switch]")) == 0
    expect tom.texts(css(".sign small")) == ["Matches", "Matches"]
  })
}

// Each evening tries one switch, so a screen that left out any of them couldn't predict all 48.
test "the largest street plays for seven weeks, and every screen still has every evening" {
  set_time_limit(3m)
  play(() => {
    var lane = dealt_lane(12, 4)
    singles = List.filled_by(48, switch => u64(1) << switch)
    lane.look_at(singles[..24])
    lane.sign_in_again()
    lane.look_at(singles[24..])
    lane.set((u64(1) << 48) - 1)
    learned = lane.puzzle()
    var all_on: Bulbs = 0
    for look in learned.looks { all_on ^= look.lit }
    certain = "Certain: {60 - (all_on ^ learned.target).count_ones()} of 60 bulbs would match."

    maya = lane.tab(0)
    expect drawn(maya, ".predicted .bulbs") == all_on and maya.has_text(css(".verdict"), certain)
    maya.click("Reveal tonight's lights")
    expect maya.has_text(css("dialog .verdict"), certain)
    maya.click("Not yet")
    maya.click("Notebook")
    expect maya.texts(css(".stats dd")) == ["48", "48 of 48", "100%"]
    expect maya.count(css(".not-worked-out")) == 0
    maya.click("Planner")
    expect drawn(maya, ".on-house") == all_on
    maya.close()

    lane.look_at([
      Notebook(learned.shape, learned.looks).way_to(learned.target) else panic("no way"),
    ])
    solved = lane.puzzle()
    expect solved.outcome is :solved and solved.looks.size == 49
    expect solved.wiring == learned.looks.map(look => look.lit)
  })
}

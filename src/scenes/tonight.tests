// An evening's play, through the page.
import test_tabs { css }
import server/scenarios { becomes_true, wait }
import ../../share/notation { bulbs, on }
import ../evenings { reveal_call, set_street, spend_evening }
import ../helpers/drawing { drawn }
import ../helpers/invitations { moved_in }
import ../helpers/lane { dealt_lane }
import ../main { play }
import ../puzzles { dealt_street, seen_by }
import ../switches { turn }

with scenarios, test_tabs

test "neighbors set their switches, the organizer reveals, and everyone sees the lights" {
  play(() => {
    elm = dealt_street()
    (olive, ann) = (elm.olive.open_tab("/streets/{elm.id}"), elm.ann.open_tab("/streets/{elm.id}"))
    expect ann.count(css("[role=switch]")) == 2 and olive.count(css("[role=switch]")) == 0
    expect not ann.is_visible("Reveal tonight's lights")
    ann.click("Switch A2")
    ann.click("We're ready")
    expect becomes_true(15s, () => olive.is_visible("1 of 2 households ready"))
    expect olive.texts(css(".everyone .chips")) == ["A2", "All off"]
    expect olive.texts(css(".everyone .status")) == ["Ready", "Deciding"]
    expect drawn(ann, ".on-house") == 0

    olive.click("Reveal tonight's lights")
    expect olive.is_visible("Not ready yet: The Birches.")
    olive.click("Light it up")
    expect becomes_true(15s, () => ann.is_visible("Evening 1 · Mar 1"))
    puzzle = seen_by(elm.ann, elm)
    expect puzzle.looks[0].switches == on("A2") and drawn(ann, ".on-house") == puzzle.looks[0].lit

    misses = (puzzle.looks[0].lit ^ puzzle.target).count_ones()
    expect ann.is_visible("{10 - misses} of 10 bulbs match the target")

    // The Birches haven't pressed anything, so the Ashes' house is dark, which the target never is.
    expect ann.texts(css(".sign small"))[0] == "Target"
    expect ann.is_visible("0 of 2 households ready") and ann.is_checked("Switch A2")
  })
}

test "the home screen has each street's latest look" {
  play(() => {
    elm = dealt_street()
    spend_evening(elm, on("A1"))
    spend_evening(elm, on("A2"))
    ann = elm.ann.open_tab("/")
    expect ann.is_visible("Puzzle 1 · Setting up for evening 3")
    expect drawn(ann, ".street-card .bulbs") == seen_by(elm.ann, elm).looks[1].lit
  })
}

test "a household can take back being ready" {
  play(() => {
    elm = dealt_street()
    ann = elm.ann.open_tab("/streets/{elm.id}")
    for count in [1, 0] {
      ann.click("We're ready")
      expect ann.is_visible("{count} of 2 households ready")
    }
  })
}

// A scene starts at 9 a.m.
test "a page that's left open overnight offers the next look at 4 a.m." {
  play(() => {
    elm = dealt_street()
    elm.olive.send(reveal_call(elm))
    wait(18h + 50m)
    olive = elm.olive.open_tab("/streets/{elm.id}")
    wait(9m)
    expect olive.is_visible("The next look is on March 2 at 4 a.m., UTC time")
    wait(2m)
    expect olive.is_visible("Reveal tonight's lights")
  })
}

test "the forecast follows the switches, and only shows what's certain" {
  play(() => {
    elm = dealt_street()
    spend_evening(elm, on("A1"))
    spend_evening(elm, on("A1 A2"))
    looks = seen_by(elm.ann, elm).looks
    ann = elm.ann.open_tab("/streets/{elm.id}")
    ann.click("Switch A1")
    expect drawn(ann, ".predicted .bulbs") == looks[0].lit ^ looks[1].lit
    expect drawn(ann, ".predicted .bulbs", state: "unknown") == 0
    misses = (looks[0].lit ^ looks[1].lit ^ seen_by(elm.ann, elm).target).count_ones()
    verdict = "Certain: {10 - misses} of 10 bulbs would match. That follows from evenings 1 and 2."
    expect ann.has_text(css(".verdict"), verdict) and ann.is_visible("Evening 2 · Mar 2")

    elm.bo.send(turn(elm, 4))
    expect becomes_true(
      15s,
      () => ann.has_text(
        css(".verdict"),
        "No prediction yet. Past evenings leave 1 of 2 houses open",
      ),
    )
    expect drawn(ann, ".predicted .bulbs", state: "unknown") == bulbs("a1 a2 a3 a4 a5")
    expect drawn(ann, ".predicted .bulbs") == looks[0].lit ^ looks[1].lit
  })
}

test "a switch that moves under the organizer's finger stops the reveal once" {
  play(() => {
    elm = dealt_street()
    olive = elm.olive.open_tab("/streets/{elm.id}")
    olive.click("Reveal tonight's lights")
    set_street(elm, on("A1"))
    expect becomes_true(15s, () => olive.texts(css("dialog .chips")) == ["A1"])
    olive.click("Light it up")
    expect seen_by(elm.ann, elm).looks.is_empty()
    olive.click("Light it up")
    expect seen_by(elm.ann, elm).looks.size == 1
  })
}

test "a reveal whose reply is lost makes one look, and no complaint" {
  play(() => {
    elm = dealt_street()
    olive = elm.olive.open_tab("/streets/{elm.id}")
    olive.click("Reveal tonight's lights")
    olive.set_network(each(:lost_request(1), :lost_reply(1), :repeat(5s)))
    olive.click("Light it up")
    wait(45s)
    expect seen_by(elm.ann, elm).looks.size == 1 and olive.is_visible("Evening 1 · Mar 1")
    expect not olive.has_text(css("body"), "has had its look")
  })
}

test "a switch moves at once, and goes back if it can't be saved" {
  play(() => {
    elm = dealt_street()
    ann = elm.ann.open_tab("/streets/{elm.id}")
    ann.set_network(:offline)
    ann.click("Switch A1")
    expect ann.is_checked("Switch A1")
    wait(1m)
    expect not ann.is_checked("Switch A1") and ann.has_text(css("body"), "can't be reached")
  })
}

test "a switch that's pressed twice on a slow network ends as it was left" {
  play(() => {
    elm = dealt_street()
    ann = elm.ann.open_tab("/streets/{elm.id}")
    ann.set_network(:late_request(3s))
    ann.click("Switch A1")
    ann.set_network(:ok)
    ann.click("Switch A1")
    wait(20s)
    expect seen_by(elm.ann, elm).switches == 0 and not ann.is_checked("Switch A1")
  })
}

test "a household that moves in late is told why it has no switches" {
  play(() => {
    elm = dealt_street()
    cy = moved_in(elm.olive, elm.id, "cy", "The Cedars").open_tab("/streets/{elm.id}")
    expect cy.has_text(css(".alert"), "You moved in after this puzzle was dealt.")
    expect cy.count(css("[role=switch]")) == 0
  })
}

test "each household of the largest street turns all of its switches on, and then off" {
  set_time_limit(2m)
  play(() => {
    lane = dealt_lane(12, 4)
    var expected: u64 = 0
    for _ in 0..2 {
      for house, letter in "ABCDEFGHIJKL".chars.list() {
        tab = lane.tab(house)
        expect tab.count(css("[role=switch]")) == 4
        for place in 0..4 {
          tab.click("Switch {letter}{place + 1}")
          expected ^= u64(1) << (house * 4 + place)
          expect lane.puzzle().switches == expected
        }

        tab.close()
      }
    }
  })
}

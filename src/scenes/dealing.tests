// Dealing a puzzle, through the page.
import test_tabs { css }
import server/scenarios { becomes_true }
import ../helpers/drawing { drawn }
import ../helpers/invitations { moved_in }
import ../households { elm_street }
import ../main { play }
import ../puzzles { seen_by }

with scenarios, test_tabs

test "the organizer deals, and a waiting neighbor sees the target under a dark street" {
  play(() => {
    elm = elm_street()
    (olive, bo) = (elm.olive.open_tab("/streets/{elm.id}"), elm.bo.open_tab("/streets/{elm.id}"))
    expect bo.is_visible("olive will deal the switches once everyone is here.")
    expect not bo.is_visible("Deal a puzzle")
    olive.click("Deal a puzzle")
    olive.click("3 switches each")
    expect olive.is_visible("That's 6 switches. A careful street will need at most 7 evenings.")
    olive.click("Deal")

    puzzle = seen_by(elm.bo, elm)
    expect puzzle.shape.switches_each == 3
    expect becomes_true(15s, () => bo.is_visible("Puzzle 1 · Setting up for evening 1"))
    expect drawn(bo, ".wanted") == puzzle.target and drawn(bo, ".on-house") == 0
    expect bo.is_visible("{10 - puzzle.target.count_ones()} of 10 bulbs match the target")
    expect bo.texts(css(".mine .plate span")) == ["The Birches"]
  })
}

test "the organizer is stopped once if a household moves in while they're dealing" {
  play(() => {
    elm = elm_street()
    olive = elm.olive.open_tab("/streets/{elm.id}")
    olive.click("Deal a puzzle")
    _ = moved_in(elm.olive, elm.id, "cy", "The Cedars")
    expect becomes_true(15s, () => olive.is_visible("Deal to 3 households"))
    olive.click("Deal")
    expect elm.olive.send(Server.puzzles.latest(elm.id)) is none
    olive.click("Deal")
    expect seen_by(elm.olive, elm).shape.houses == 3
  })
}

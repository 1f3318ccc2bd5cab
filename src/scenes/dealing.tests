// Dealing a puzzle, through the page.
import test_tabs { css }
import server/scenarios { becomes_true }
import ../helpers/drawing { drawn }
import ../helpers/invitations { moved_in }
import ../helpers/lane { gathered_lane }
import ../main { play }
import ../puzzles

with scenarios, test_tabs

test "the organizer deals, and a waiting neighbor sees the target under a dark street" {
  play(() => {
    lane = gathered_lane(2, organizer: "Olive")
    (olive, tom) = (lane.organizer_tab(), lane.tab(1))
    expect tom.is_visible("Olive will deal the switches once everyone is here.")
    expect not tom.is_visible("Deal a puzzle")
    olive.click("Deal a puzzle")
    olive.click("3 switches each")
    expect olive.is_visible("That's 6 switches. A careful street will need at most 7 evenings.")
    olive.click("Deal")

    puzzle = lane.puzzle(viewer: lane.tom())
    expect puzzle.shape.switches_each == 3
    expect becomes_true(15s, () => tom.is_visible("Puzzle 1 · Setting up for evening 1"))
    expect drawn(tom, ".wanted") == puzzle.target and drawn(tom, ".on-house") == 0
    expect tom.is_visible("{10 - puzzle.target.count_ones()} of 10 bulbs match the target")
    expect tom.texts(css(".mine .plate span")) == ["Tom & Priya"]
  })
}

test "the organizer is stopped once if a household moves in while they're dealing" {
  play(() => {
    lane = gathered_lane(2, organizer: "Olive")
    olive = lane.organizer_tab()
    olive.click("Deal a puzzle")
    _ = moved_in(lane.organizer, lane.id, "Cy", "The Cedars")
    expect becomes_true(15s, () => olive.is_visible("Deal to 3 households"))
    olive.click("Deal")
    expect lane.organizer.send(Server.puzzles.latest(lane.id)) is none
    olive.click("Deal")
    expect lane.puzzle().shape.houses == 3
  })
}

// A household that sits out, through the page.
import tasks
import test_tabs { css }
import server/scenarios { becomes_true, kill, start, wait }
import ../../share/lights
import ../../share/notation { on, settings_of, switch_named }
import ../fence
import ../helpers/drawing { drawn }
import ../helpers/lane { Lane, dealt_lane }
import ../households
import ../main { play }
import ../people { disable }
import ../puzzles
import ../sitting_out
import ../switches

with scenarios, test_tabs

test "Ruth confirms that she's sitting out, and everyone sees the mark and the new target" {
  play(() => {
    lane = dealt_lane(3, 2)
    (maya, ruth) = (lane.tab(0), lane.tab(2))
    ruth.click("Switch C1")
    ruth.click("We're ready")
    ruth.click("Sit this puzzle out")
    expect ruth.has_text(css("dialog"), "This can't be undone.")
    ruth.click("Cancel")
    expect lane.puzzle().fixed == 0

    ruth.click("Sit this puzzle out")
    ruth.click("Yes, sit out")
    expect ruth.is_disabled("Switch C1") and ruth.is_checked("Switch C1")
    expect not ruth.is_visible("We're ready")
    expect becomes_true(15s, () => maya.is_visible("0 of 2 households ready"))
    expect maya.texts(css(".everyone .status")) == ["Deciding", "Deciding", "Sitting out"]
    expect maya.has_text(css(".allowance"), "The target allows for Number 9 sitting out.")
    expect drawn(maya, ".wanted") == lane.puzzle().target
    maya.click("Reveal tonight's lights")
    expect maya.is_visible("Not ready yet: The Okafors and Tom & Priya.")

    ruth.type("Message", "Good luck!")
    ruth.click("Send")
    expect ruth.texts(css(".said")) == ["Good luck!"]
  })
}

test "past evenings are scored against the new target" {
  play(() => {
    lane = dealt_lane(3, 2)
    lane.look_at([on("A1")])
    dealt = lane.puzzle().target
    tom = lane.tab(1, screen: "/notebook")
    lane.sit_out(2)
    puzzle = lane.puzzle()
    expect puzzle.target != dealt
    expect becomes_true(15s, () => drawn(tom, ".target-line .bulbs") == puzzle.target)
    expect tom.texts(css(".score")) == ["{15 - (puzzle.looks[0].lit ^ puzzle.target).count_ones()}"]
  })
}

test "a reveal whose dialog was open when Ruth sat out is stopped once" {
  has_heard = each(true, false)
  play(() => {
    lane = dealt_lane(3, 2)
    maya = lane.tab(0)
    maya.click("Reveal tonight's lights")
    if not has_heard { maya.set_network(:offline) }
    lane.sit_out(2)
    wait(5s)
    maya.set_network(:ok)
    maya.click("Light it up")
    expect lane.puzzle().looks.is_empty()
    wait(10s)
    maya.click("Light it up")
    expect lane.puzzle().looks.size == 1
  })
}

test "sitting out lasts through a restart, ends the notice about signing in, and ends with the puzzle" {
  play(() => {
    lane = dealt_lane(4, 2)
    lane.sit_out(2)
    kill()
    start([])
    expect lane.puzzle().houses.map(it => it.is_sitting_out) == [false, false, true, false]
    lane.deal_again()
    expect lane.puzzle().shape.houses == 4 and lane.puzzle().fixed == 0
    lane.set(on("C1"))

    lane.sit_out(2)
    for name in ["Ruth", "Luis"] { disable(name) }
    expect lane.locked_out() == ["Casa Herrera"]
  })
}

test "when two of three sit out at once while a switch is set, one does, and the target fits" {
  play(() => {
    lane = dealt_lane(3, 2)
    moves = [
      (1, Server.sitting_out.sit_out(lane.id, 1, 1)),
      (2, Server.sitting_out.sit_out(lane.id, 1, 2)),
      (2, Server.switches.set(switch_named("C1"), true, lane.id, 1)),
    ]
    simulate(only: [], () => {
      saved = tasks.map_index(3, i => lane.people[moves[i].0].post_call(moves[i].1).status() == 200)
      lane.maya().send(Server.puzzles.give_up(lane.id, 1))
      puzzle = lane.puzzle()
      expect saved[0] != saved[1]
        and puzzle.fixed == if saved[0] { on("B1 B2 B3 B4") } else { on("C1 C2 C3 C4") }
      expect puzzle.switches == if saved[2] { on("C1") } else { 0 }
      wiring = puzzle.wiring else panic("it's still hidden")
      expect settings_of(puzzle.shape.dealt()).any(setting => {
        ((setting ^ puzzle.switches) & puzzle.fixed) == 0
          and lights.lit_by(wiring, setting) == puzzle.target
      })
    })
  })
}

test "ten of the largest street sit out, and the last two solve it by the planner" {
  set_time_limit(2m)
  play(() => {
    lane = dealt_lane(12, 4)
    left = on("C3 C4 D1 D2 E1 E3 F2 F4 H1 H2 H3 H4 I1 J2 K3 L4")
    lane.set(left)
    for house in 2..12 { lane.sit_out(house) }
    lane.look_at([left] + List.filled_by(8, switch => left | lights.only(switch)))

    tab = lane.tab(11, screen: "/planner")
    expect tab.count(css("[role=switch]:disabled")) == 40
    tab.click("Show me the answer")
    tab.type("Like it? Tell the street why", "This is it")
    tab.click("Propose for evening 10")
    expect tab.is_visible("0 of 2 households ready") and tab.is_checked("Switch L4")
    tab.close()
    lane.set(lane.maya().send(Server.fence.recent(lane.id)).plan?.switches else panic("no plan"))
    lane.look_at([lane.puzzle().switches])
    expect lane.puzzle().outcome is :solved
  })
}

// Returns why a house's only person can't move out, and why the organizer can't remove it.
fn refusals_to_leave(lane: Lane, house: Int) -> List<Text> {
  removal = Server.households.remove(lane.id, lane.households()[house].id)
  [(house, Server.households.move_out(lane.id)), (0, removal)].map(((caller, call)) => {
    lane.people[caller].send(call) catch refusal { return copy refusal.message }
    ""
  })
}

test "with two households in play, a refusal to let one leave doesn't speak of sitting out" {
  houses = each(2, 3)
  play(() => {
    lane = dealt_lane(houses, 2)
    if houses == 3 {
      with_three =
        "The puzzle needs this household's switches until it sits out, or the puzzle is over."
      expect refusals_to_leave(lane, 1) == [with_three, with_three]
      lane.sit_out(2)
    }

    with_two = "The puzzle needs this household's switches until the puzzle is over."
    expect refusals_to_leave(lane, 1) == [with_two, with_two]
  })
}

test "a refusal speaks of sitting out just when that would let the household leave" {
  (houses, do_sitters_stay) = (each(2, 3, 4, 12), each(false, true))
  play(() => {
    lane = dealt_lane(houses, 2)
    for house in reverse 1..houses {
      refusals = refusals_to_leave(lane, house)
      sitting = Server.sitting_out.sit_out(lane.id, 1, house)
      has_sat_out = lane.people[house].post_call(sitting).status() == 200
      expect refusals.all(words => not words.is_empty() and words.contains("sit") == has_sat_out)
      if has_sat_out and not do_sitters_stay {
        lane.people[house].send(Server.households.move_out(lane.id))
      }
    }
  })
}

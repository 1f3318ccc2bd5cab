// What a street sees and can do once an admin has disabled someone's account.
import test_tabs { css }
import server/scenarios { becomes_true }
import ../account { signed_in }
import ../households { housemate }
import ../main { play }
import ../people
import ../puzzles
import ../switches
import ./helpers { Lane, dealt_lane, gathered_lane }

with scenarios, test_tabs

fn set_disabled(name: Str, is_disabled: Bool) {
  admin = signed_in("admin")
  for person in admin.send(Server.people.list()) {
    if person.name == name {
      admin.send(Server.people.set_disabled(person.id, is_disabled))
    }
  }
}

test "a deal waits until Ruth is enabled, or her household is removed" {
  is_removed = each(false, true)
  play(() => {
    lane = gathered_lane(3)
    maya = lane.tab(0)
    set_disabled("Ruth", true)
    maya.click("Deal a puzzle")
    maya.click("Deal")
    expect lane.people[0].send(Server.puzzles.latest(lane.id)) is none
    expect maya.has_text(css("dialog"), "Nobody in Number 9 can sign in")

    if is_removed {
      lane.people[0].send(Server.households.remove(lane.id, lane.households()[2].id))
    } else {
      set_disabled("Ruth", false)
    }

    lane.deal(2)
    expect lane.puzzle().shape.houses == if is_removed { 2 } else { 3 }
  })
}

test "a deal is refused just when a household has nobody who can sign in, and names each" {
  (is_tom_out, is_ruth_out, is_rob_out) = (each(false, true), each(false, true), each(false, true))
  play(() => {
    lane = gathered_lane(3)
    _ = housemate(lane.people[2], lane.id, "Rob")
    for (name, is_out) in [("Tom", is_tom_out), ("Ruth", is_ruth_out), ("Rob", is_rob_out)] {
      if is_out { set_disabled(name, true) }
    }

    named = match (is_tom_out, is_ruth_out and is_rob_out) {
      (false, false) => return lane.deal(2)
      (true, false) => "Tom & Priya"
      (false, true) => "Number 9"
      (true, true) => "Tom & Priya or Number 9"
    }

    expect lane.deal(2) fails e and e.message.starts_with("Nobody in {named} can sign in")
  })
}

// What a street sees and can do once an admin has disabled someone's account.
import calls { Edit, Seen }
import tasks
import test_tabs { css }
import server/scenarios { becomes_true, wait }
import ../../share/notation { on, switch_named }
import ../account { joined, signed_in }
import ../helpers/invitations { housemate, moved_in }
import ../helpers/lane { dealt_lane, gathered_lane }
import ../households
import ../main { play }
import ../people { disable, enable }
import ../puzzles
import ../streets
import ../switches

with scenarios, test_tabs

test "a deal waits until Ruth is enabled, or her household is removed" {
  is_removed = each(false, true)
  play(() => {
    lane = gathered_lane(3)
    maya = lane.tab(0)
    disable("Ruth")
    maya.click("Deal a puzzle")
    maya.click("Deal")
    expect lane.maya().send(Server.puzzles.latest(lane.id)) is none
    expect maya.has_text(css("dialog"), "Nobody in Number 9 can sign in")

    if is_removed {
      lane.maya().send(Server.households.remove(lane.id, lane.households()[2].id))
    } else {
      enable("Ruth")
    }

    lane.deal(2)
    expect lane.puzzle().shape.houses == if is_removed { 2 } else { 3 }
  })
}

test "a deal is refused just when a household has nobody who can sign in, and names each" {
  (is_tom_out, is_ruth_out, is_rob_out) = (each(false, true), each(false, true), each(false, true))
  play(() => {
    lane = gathered_lane(3)
    _ = housemate(lane.ruth(), lane.id, "Rob")
    for (name, is_out) in [("Tom", is_tom_out), ("Ruth", is_ruth_out), ("Rob", is_rob_out)] {
      if is_out { disable(name) }
    }

    named = match (is_tom_out, is_ruth_out and is_rob_out) {
      (false, false) => return lane.deal(2)
      (true, false) => "Tom & Priya"
      (false, true) => "Number 9"
      (true, true) => "Tom & Priya or Number 9"
    }

    expect lane.deal(2) fails e and e.message.starts_with("Nobody in {named} can sign in")
  })
}

test "a deal that races a disabling is either refused whole, or the street is told" {
  play(() => {
    (lane, admin) = (gathered_lane(3), signed_in("admin"))
    (maya, homes) = (copy lane.maya(), lane.households())
    dealing = Server.puzzles.deal(lane.id, Seen.of(homes.map(it => copy it.id)), 2)
    disabling = Server.people.set_disabled(homes[2].people[0].id, true)
    simulate(only: [], () => {
      replies = tasks.map_index(2, turn => {
        if turn == 0 { maya.post_call(dealing) } else { admin.post_call(disabling) }
      })

      is_dealt = maya.send(Server.puzzles.latest(lane.id)) is not none
      expect replies.map(reply => Int(reply.status())) == [if is_dealt { 200 } else { 400 }, 200]
      expect lane.locked_out().has("Number 9") == is_dealt
    })
  })
}

test "Neighbors marks whoever can't sign in, to their street alone" {
  play(() => {
    lane = gathered_lane(3)
    _ = housemate(lane.ruth(), lane.id, "Rob")
    (maya, tom) = (lane.tab(0, screen: "/neighbors"), lane.tab(1, screen: "/neighbors"))
    disable("Ruth")
    marked: List<Text> = ["Maya", "Tom", "Ruth Can't sign in, Rob"]
    for tab in [maya, tom] {
      expect becomes_true(15s, () => tab.texts(css(".households small")) == marked)
    }

    for outsider in [joined("mal"), signed_in("admin")] {
      expect outsider.send(Server.households.lockouts(lane.id)) fails e and e.kind is :not_found
      own_id = outsider.send(Server.streets.start("Oak Street", "UTC"))
      expect outsider.send(Server.households.lockouts(own_id)).people.is_empty()
    }

    enable("Ruth")
    expect becomes_true(15s, () => tom.texts(css(".households small"))[2] == "Ruth, Rob")
  })
}

test "a street is told that Number 9 can't set its switches, which stay as Ruth left them" {
  play(() => {
    lane = dealt_lane(3, 2)
    lane.set(on("C1"))
    (maya, tom) = (lane.tab(0), lane.tab(1))
    disable("Ruth")
    expect becomes_true(15s, () => tom.count(css(".locked-out")) == 1)
    expect tom.has_text(css(".locked-out"), "Number 9 can't set its switches")
    turning_off = Server.switches.set(switch_named("C1"), false, lane.id, 1)
    expect lane.maya().send(turning_off) fails e and e.kind is :forbidden
    wait(5s)
    maya.click("Reveal tonight's lights")
    maya.click("Light it up")
    expect lane.puzzle().looks.map(look => look.switches) == [on("C1")]

    enable("Ruth")
    expect becomes_true(15s, () => tom.count(css(".locked-out")) == 0)
    signed_in("Ruth").open_tab("/streets/{lane.id}").click("Switch C1")
    expect lane.puzzle().switches == 0
  })
}

test "the notice is just for a household that holds switches, and has nobody left to set them" {
  play(() => {
    lane = dealt_lane(3, 2)
    rob = housemate(lane.ruth(), lane.id, "Rob")
    _ = moved_in(lane.maya(), lane.id, "Cy", "The Cedars")
    for name in ["Ruth", "Cy"] { disable(name) }
    expect lane.locked_out().is_empty()

    _ = rob.send(Server.households.rename(lane.id, Edit.of("Number 9", "Niner")))
    rob.send(Server.households.move_out(lane.id))
    expect lane.locked_out() == ["Niner"]
    lane.maya().send(Server.puzzles.give_up(lane.id, 1))
    expect lane.locked_out().is_empty()
  })
}

test "the job can't be handed to Ruth while she's disabled" {
  play(() => {
    lane = gathered_lane(3)
    handing_over = Server.streets.hand_over(lane.id, lane.households()[2].people[0].id)
    disable("Ruth")
    expect lane.maya().send(handing_over) fails e and e.message.starts_with("They can't sign in")
    maya = lane.tab(0, screen: "/neighbors")
    maya.click("Manage Number 9")
    expect maya.is_visible("Remove the household")
      and not maya.is_visible("Make Ruth the organizer")

    enable("Ruth")
    lane.maya().send(handing_over)
    expect lane.tom().send(Server.streets.one(lane.id)).organizer == "Ruth"
  })
}

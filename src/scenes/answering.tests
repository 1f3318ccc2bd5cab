// Answering a knock by doing something else. A scene starts at 9 a.m. on March 1.
import calls
import tasks
import test_tabs { css }
import server/scenarios { becomes_true, kill, set_disk_fault, start, wait }
import ../../share/notation { on }
import ../account { joined }
import ../fence { Plan }
import ../helpers/invitations { housemate, moved_in }
import ../helpers/lane { Lane, dealt_lane }
import ../households
import ../knocks
import ../main { play }
import ../sitting_out
import ../streets

with scenarios, test_tabs

// Maya has just knocked for Number 9, where Ruth lives.
fn knocked_lane() -> Lane {
  lane = dealt_lane(3, 2)
  lane.maya().send(Server.knocks.knock_for_household(lane.id, 1, 2))
  lane
}

fn door_of_ruth(lane: Lane) -> knocks.Door {
  lane.maya().send(Server.knocks.roll_call(lane.id)).doors[2]
}

fn proposal(lane: Lane, evening: Int = 1) -> calls.ExportCall<()> {
  Server.fence.propose(lane.id, Plan { puzzle: 1, evening, switches: on("A1") }, "Try this")
}

fn expect_not_sat_out(lane: Lane) {
  expect lane.maya().send(Server.sitting_out.sit_out(lane.id, 1, 2)) fails e
    and e.message.starts_with("That household isn't missing.")
}

test "Ruth's message or plan answers the knock for Number 9, even if she removes it" {
  (is_plan, is_removed) = (each(false, true), each(false, true))
  play(() => {
    lane = knocked_lane()
    lane.tom().send(Server.fence.say(lane.id, "Is Ruth away?"))
    lane.tom().send(proposal(lane))
    wait(1h)
    (maya, ruth) = (lane.tab(0), lane.tab(2))
    expect maya.count(css(".knock")) == 1 and ruth.is_visible("Still here")
    words = "I'm here, leave ours as they are"
    if is_plan {
      ruth.click("Planner")
      ruth.type("Like it? Tell the street why", words)
      ruth.click("Propose for evening 1")
    } else {
      ruth.type("Message", words)
      ruth.click("Send")
    }

    if is_removed { ruth.click("Remove “{words}”") }
    for tab in [maya, ruth] {
      expect becomes_true(15s, () => tab.count(css(".notice")) == 0)
      tab.close()
    }

    knocking = Server.knocks.knock_for_household(lane.id, 1, 2)
    wait(46h + 58m)
    expect lane.maya().send(knocking) fails e
      and e.message.ends_with("The next can be on March 3 at 9 a.m., UTC time.")
    wait(2m)
    expect_not_sat_out(lane)
    lane.maya().send(knocking)
    wait(1h)
    expect_not_sat_out(lane)
  })
}

test "Ruth is no longer missing once she writes, 49 hours after the knock" {
  play(() => {
    lane = knocked_lane()
    wait(49h)
    expect door_of_ruth(lane).is_missing
    lane.ruth().send(Server.fence.say(lane.id, "Sorry, I was away"))
    expect not door_of_ruth(lane).is_missing
    expect_not_sat_out(lane)
  })
}

test "joining Number 9 doesn't answer its knock, but the newcomer's message does" {
  play(() => {
    lane = knocked_lane()
    wait(1h)
    rob = housemate(lane.ruth(), lane.id, "Rob")
    expect door_of_ruth(lane).knock is not none
    rob.send(Server.fence.say(lane.id, "Ruth's away, but I'm here"))
    expect door_of_ruth(lane).knock is none
    expect lane.ruth().send(Server.knocks.still_here(lane.id)) fails e
      and e.message == "There's no knock for you to answer now."
  })
}

test "a message that's too long or blank answers nothing, and one of 500 characters does" {
  refused = each("x".repeat(501), Text("   "))
  play(() => {
    lane = knocked_lane()
    ruth = lane.tab(2)
    ruth.type("Message", refused)
    ruth.click("Send")
    expect ruth.is_visible("Write a message of up to 500 characters.")
    expect door_of_ruth(lane).knock is not none
    ruth.type("Message", "x".repeat(500))
    ruth.click("Send")
    expect door_of_ruth(lane).knock is none
  })
}

test "when Maya writes as Tom takes over, her message is saved, and nobody is left missing" {
  play(() => {
    lane = dealt_lane(3, 2)
    lane.tom().send(Server.knocks.knock_for_organizer(lane.id))
    wait(48h)
    moves = [Server.fence.say(lane.id, "I'm back"), Server.streets.take_over(lane.id)]
    simulate(only: [], () => {
      saved = tasks.map_index(2, i => lane.people[i].post_call(moves[i]).status() == 200)
      expect saved[0] and lane.tom().send(Server.streets.one(lane.id)).is_organizer == saved[1]
      roll = lane.ruth().send(Server.knocks.roll_call(lane.id))
      expect roll.organizer_knock is none and not roll.is_organizer_missing
    })
  })
}

test "a plan or a removal that's refused answers nothing" {
  play(() => {
    lane = knocked_lane()
    lane.tom().send(Server.knocks.knock_for_organizer(lane.id))
    for person in [0, 2] {
      expect lane.people[person].send(proposal(lane, evening: 2)) fails e and e.kind is :invalid
    }

    expect lane.maya().send(Server.households.remove(lane.id, lane.households()[1].id)) fails e
      and e.kind is :invalid
    expect lane.tab(1).count(css(".knock")) == 2
  })
}

test "Tom can't take over from Maya, who wrote an hour after his knock" {
  play(() => {
    lane = dealt_lane(3, 2)
    lane.tom().send(Server.knocks.knock_for_organizer(lane.id))
    wait(1h)
    lane.maya().send(Server.fence.say(lane.id, "Cocoa at six"))
    wait(48h)
    expect lane.tom().send(Server.streets.take_over(lane.id)) fails e
      and e.message == "Maya organizes the street, and isn't missing."
  })
}

test "removing Tom's household answers his knock, so a newcomer can't take the street" {
  play(() => {
    maya = joined("Maya")
    id = maya.send(Server.streets.start("Juniper Lane", "UTC"))
    moved_in(maya, id, "Tom", "Tom & Priya").send(Server.knocks.knock_for_organizer(id))
    wait(1h)
    maya.send(Server.households.remove(id, maya.send(Server.households.list(id)).households[0].id))
    wait(24h * 10)
    ruth = moved_in(maya, id, "Ruth", "Number 9")
    tab = ruth.open_tab("/streets/{id}")
    expect tab.count(css(".notice")) == 0
    expect ruth.send(Server.streets.take_over(id)) fails e
      and e.message == "Maya organizes the street, and isn't missing."
    tab.click("Knock for the organizer")
    expect tab.has_text(css(".knock"), "Its 48 hours end on March 13 at 10 a.m., UTC time.")
  })
}

test "a start leaves an unanswered knock open, and needs no room on the disk to check" {
  play(() => {
    lane = dealt_lane(3, 2)
    lane.ruth().send(Server.fence.say(lane.id, "Off to my sister's"))
    lane.maya().send(Server.knocks.knock_for_household(lane.id, 1, 2))
    wait(49h)
    kill()
    set_disk_fault(:full)
    start([])
    expect door_of_ruth(lane).is_missing
  })
}

import server/scenarios
import ../share/notation { on }
import ./account { joined }
import ./helpers/lane { Lane, dealt_lane, gathered_lane }
import ./helpers/rig { Rig, dealt_rig }
import ./main { play }
import ./puzzles

with scenarios

fn proposal(lane: Lane, switches: Switches, evening: Int = 1) -> calls.ExportCall<()> {
  Server.fence.propose(lane.id, Plan { puzzle: 1, evening, switches }, "Try this")
}

test "only its author or the organizer removes a message, and a stranger can't read or write one" {
  play(() => {
    lane = gathered_lane(2, organizer: "Olive")
    (reading, mal) = (Server.fence.recent(lane.id), joined("mal"))
    lane.maya().send(Server.fence.say(lane.id, "Cocoa at six"))
    expect mal.send(reading) fails e and e.kind is :not_found
    expect mal.send(Server.fence.say(lane.id, "Boo")) fails e and e.kind is :not_found
    expect [lane.maya(), lane.tom(), lane.organizer].map(
      it => it.send(reading).messages[0].may_remove
    ) == [true, false, true]

    removal = Server.fence.remove(lane.id, lane.tom().send(reading).messages[0].id)
    expect lane.tom().send(removal) fails e and e.kind is :forbidden
    lane.organizer.send(removal)
    expect lane.maya().send(removal) fails e and e.message == "That message has already gone."
  })
}

test "the newest plan stands, however much is said after it, and moves no switch" {
  play(() => {
    lane = dealt_lane(2, 2, organizer: "Olive")
    lane.maya().send(proposal(lane, on("A1")))
    lane.tom().send(proposal(lane, on("A2 B1")))
    for number in 1..=51 {
      lane.maya().send(Server.fence.say(lane.id, "Message {number}"))
    }

    fence = lane.organizer.send(Server.fence.recent(lane.id))
    tom = Author { name: "Tom", household: "Tom & Priya", is_organizer: false }
    expect fence.plan == CurrentPlan { author: tom, switches: on("A2 B1") }
    expect fence.messages.size == 50 and fence.messages[0].text == "Message 51"
    expect lane.puzzle(viewer: lane.maya()).switches == 0
  })
}

test "a plan ends with its evening or its puzzle, and can't be made for another" {
  play(() => {
    lane = dealt_lane(2, 2, organizer: "Olive")
    expect lane.maya().send(proposal(lane, on("A3"))) fails e and e.message.contains("wasn't dealt")
    lane.maya().send(proposal(lane, on("A1")))
    if each(true, false) {
      lane.look_at([on("A1")])
    } else {
      lane.organizer.send(Server.puzzles.give_up(lane.id, 1))
      lane.deal(2)
    }

    expect lane.tom().send(Server.fence.recent(lane.id)).plan is none
    expect lane.maya().send(proposal(lane, on("A1"))) fails e and e.kind is :invalid
  })
}

test "a plan that would move a fixed switch lapses, and a new one is refused" {
  var rig = dealt_rig()
  rig.set(on("C1"))
  expect rig.propose("Maya", on("B1 C1")) == "" and rig.propose("Tom", on("A1 C2")) == ""
  expect standing(rig) == on("A1 C2")
  expect rig.sit_out("Ruth", 2) == "" and standing(rig) is none
  expect rig.propose("Tom", on(each("A1", "A1 C1 C2")))
    == "That plan moves a switch of a household that's sitting out."
  expect rig.propose("Ruth", on("A1 C1")) == "" and standing(rig) == on("A1 C1")
}

test "a plan that fits how a household left its switches still stands" {
  var rig = dealt_rig()
  rig.set(on("C1"))
  expect rig.propose("Tom", on("B2 C1")) == "" and rig.sit_out("Ruth", 2) == ""
  expect standing(rig) == on("B2 C1")
}

fn standing(rig: Rig) -> Switches? { recent(rig.user("Tom"), rig.db, "street").plan?.switches }

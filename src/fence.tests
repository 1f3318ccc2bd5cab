import server/scenarios
import ../share/notation { on }
import ./account { joined }
import ./evenings { spend_evening }
import ./households { Elm, elm_street }
import ./main { play }
import ./puzzles { deal_call, dealt_street, seen_by }
import ./scenes/juniper { Juniper, dealt_juniper }

with scenarios

fn proposal(elm: Elm, switches: Switches, evening: Int = 1) -> calls.ExportCall<()> {
  Server.fence.propose(elm.id, Plan { puzzle: 1, evening, switches }, "Try this")
}

test "only its author or the organizer removes a message, and a stranger can't read or write one" {
  play(() => {
    elm = elm_street()
    (reading, mal) = (Server.fence.recent(elm.id), joined("mal"))
    elm.ann.send(Server.fence.say(elm.id, "Cocoa at six"))
    expect mal.send(reading) fails e and e.kind is :not_found
    expect mal.send(Server.fence.say(elm.id, "Boo")) fails e and e.kind is :not_found
    expect [elm.ann, elm.bo, elm.olive].map(it => it.send(reading).messages[0].may_remove)
      == [true, false, true]

    removal = Server.fence.remove(elm.id, elm.bo.send(reading).messages[0].id)
    expect elm.bo.send(removal) fails e and e.kind is :forbidden
    elm.olive.send(removal)
    expect elm.ann.send(removal) fails e and e.message == "That message has already gone."
  })
}

test "the newest plan stands, however much is said after it, and moves no switch" {
  play(() => {
    elm = dealt_street()
    elm.ann.send(proposal(elm, on("A1")))
    elm.bo.send(proposal(elm, on("A2 B1")))
    for number in 1..=51 { elm.ann.send(Server.fence.say(elm.id, "Message {number}")) }
    fence = elm.olive.send(Server.fence.recent(elm.id))
    bo = Author { name: "bo", household: "The Birches", is_organizer: false }
    expect fence.plan == CurrentPlan { author: bo, switches: on("A2 B1") }
    expect fence.messages.size == 50 and fence.messages[0].text == "Message 51"
    expect seen_by(elm.ann, elm).switches == 0
  })
}

test "a plan ends with its evening or its puzzle, and can't be made for another" {
  play(() => {
    elm = dealt_street()
    expect elm.ann.send(proposal(elm, on("A3"))) fails e and e.message.contains("wasn't dealt")
    elm.ann.send(proposal(elm, on("A1")))
    if each(true, false) {
      spend_evening(elm, on("A1"))
    } else {
      elm.olive.send(Server.puzzles.give_up(elm.id, 1))
      elm.olive.send(deal_call(elm))
    }

    expect elm.bo.send(Server.fence.recent(elm.id)).plan is none
    expect elm.ann.send(proposal(elm, on("A1"))) fails e and e.kind is :invalid
  })
}

test "a plan that would move a fixed switch lapses, and a new one is refused" {
  var lane = dealt_juniper()
  lane.set(on("C1"))
  expect lane.propose("maya", on("B1 C1")) == "" and lane.propose("tom", on("A1 C2")) == ""
  expect standing(lane) == on("A1 C2")
  expect lane.sit_out("ruth", 2) == "" and standing(lane) is none
  expect lane.propose("tom", on(each("A1", "A1 C1 C2")))
    == "That plan moves a switch of a household that's sitting out."
  expect lane.propose("ruth", on("A1 C1")) == "" and standing(lane) == on("A1 C1")
}

test "a plan that fits how a household left its switches still stands" {
  var lane = dealt_juniper()
  lane.set(on("C1"))
  expect lane.propose("tom", on("B2 C1")) == "" and lane.sit_out("ruth", 2) == ""
  expect standing(lane) == on("B2 C1")
}

fn standing(lane: Juniper) -> Switches? { recent(lane.user("tom"), lane.db, "lane").plan?.switches }

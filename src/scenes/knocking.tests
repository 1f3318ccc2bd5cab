// Knocking, answering and carrying on without someone, through the page. A scene starts at 9 a.m.
// on March 1.
import tasks
import test_tabs { BrowserTab, css }
import server/scenarios { becomes_true, checkpoint, last_as_reply, wait }
import ../account { joined, signed_in }
import ../helpers/invitations { street_code }
import ../helpers/lane { dealt_lane, gathered_lane }
import ../knocks
import ../main { play }
import ../people { disable }
import ../sitting_out
import ../streets

with scenarios, test_tabs

fn shows_knocks(tab: BrowserTab, texts: List<Text>) -> Bool {
  becomes_true(15s, () => tab.texts(css(".knock")) == texts)
}

const for_ruth = "There's a knock for Number 9. Its 48 hours end on March 3 at 9 a.m., UTC time."

fn ran_out(name: Str) -> Text {
  "There's a knock for {name}. Its 48 hours ended on March 3 at 9 a.m., UTC time."
}

test "everyone sees Maya's knock for Number 9, and only Ruth can answer it" {
  play(() => {
    lane = dealt_lane(3, 2)
    (maya, tom, ruth) = (lane.tab(0), lane.tab(1), lane.tab(2))
    expect not tom.is_visible("Knock for a household")
      and not maya.is_visible("Knock for the organizer")
    maya.click("Knock for a household")
    expect maya.texts(css("[role=menuitem]")) == ["Knock for Tom & Priya", "Knock for Number 9"]
    maya.click("Knock for Number 9")
    for tab in [maya, tom, ruth] { expect shows_knocks(tab, [for_ruth]) }
    expect not maya.is_visible("Still here") and not tom.is_visible("Still here")

    ruth.click("Still here")
    for tab in [maya, tom, ruth] { expect shows_knocks(tab, []) }
    maya.click("Knock for a household")
    maya.click("Knock for Number 9")
    expect maya.has_text(css("body"), "The next can be on March 3 at 9 a.m., UTC time.")
  })
}

test "a page that's left open offers to sit Number 9 out when the 48 hours end" {
  play(() => {
    lane = dealt_lane(3, 2)
    lane.maya().send(Server.knocks.knock_for_household(lane.id, 1, 2))
    wait(47h + 59m)
    (maya, tom) = (lane.tab(0), lane.tab(1))
    expect shows_knocks(maya, [for_ruth]) and not maya.is_visible("Sit Number 9 out")
    wait(1m)
    expect shows_knocks(tom, [for_ruth.replace("end on", "ended on")])
    expect becomes_true(15s, () => maya.is_visible("A household is missing: Number 9."))
    expect not tom.is_visible("Sit Number 9 out")

    maya.click("Sit Number 9 out")
    maya.click("Yes, sit out")
    expect shows_knocks(tom, []) and tom.is_visible("0 of 2 households ready")
    expect maya.count(css(".missing")) == 0
  })
}

test "Maya sits a disabled Ruth out with no knock, and the notice about signing in goes" {
  play(() => {
    maya = dealt_lane(3, 2).tab(0)
    disable("Ruth")
    expect becomes_true(
      15s,
      () => maya.is_visible("Sit Number 9 out") and maya.count(css(".locked-out")) == 1,
    )
    maya.click("Sit Number 9 out")
    maya.click("Yes, sit out")
    expect maya.count(css(".locked-out")) == 0
  })
}

fn speaks_of_sitting_out(text: Str) -> Bool {
  text.lower_ascii().words().list().any(word => word == "sit" or word == "sitting")
}

test "with two households in play, nothing offers to sit one out, and Maya can wait or give up" {
  houses = each(2, 3)
  play(() => {
    lane = dealt_lane(houses, 2)
    (maya, tom) = (lane.tab(0), lane.tab(1))
    if houses == 3 {
      expect tom.is_visible("Sit this puzzle out")
      expect speaks_of_sitting_out(maya.texts(css(".knocking p"))[0])
      lane.sit_out(2)
    }

    for tab in [maya, tom] {
      expect becomes_true(15s, () => not tab.is_visible("Sit this puzzle out"))
    }

    card = "A knock mails everyone there, and gives them 48 hours to answer."
    expect becomes_true(15s, () => maya.texts(css(".knocking p")) == [card])
    since = checkpoint()
    maya.click("Knock for a household")
    maya.click("Knock for Tom & Priya")
    for tab in [maya, tom] { tab.close() }
    wait(48h)
    mail = last_as_reply(since.outgoing_calls("MAIL Tom@example.com")).body.utf8_lossy()
    expect mail.contains("March 3 at 9 a.m., UTC time") and not speaks_of_sitting_out(mail)

    later = lane.tab(0)
    expect later.texts(css(".notice p")) == [
      "A household is missing: Tom & Priya. {ran_out("Tom & Priya")} You can wait for it, or give the puzzle up on Neighbors.",
    ]
    expect later.count(css(".notice button")) == 0 and lane.tab(1).count(css(".missing")) == 0
    later.click(css(".notice a"))
    expect later.is_visible("Give up this puzzle")
  })
}

// Returns the labels of each notice's buttons.
fn buttons_by_notice(tab: BrowserTab) -> List<Text> {
  List.filled_by(
    tab.count(css(".notice")),
    place => tab.texts(css("main > .notice:nth-of-type({place + 1}) button")).join(", "),
  )
}

test "three missing households get a notice each, and a missing organizer gets one" {
  (is_luis_knocked_for, is_maya_knocked_for) = (each(false, true), each(false, true))
  play(() => {
    lane = dealt_lane(5, 2)
    for house in 2..5 {
      if house == 3 and not is_luis_knocked_for { continue }
      lane.maya().send(Server.knocks.knock_for_household(lane.id, 1, house))
    }

    if is_maya_knocked_for { lane.tom().send(Server.knocks.knock_for_organizer(lane.id)) }

    disable("Luis")
    wait(48h)

    var luis = "Casa Herrera can't set its switches, because nobody there can sign in. They stay as they are until an admin enables an account there."
    if is_luis_knocked_for { luis += " {ran_out("Casa Herrera")}" }
    reasons = [
      ("Number 9", ran_out("Number 9")),
      ("Casa Herrera", luis),
      ("The Lindqvist-Abernathys", ran_out("The Lindqvist-Abernathys")),
    ]
    about_maya = "The organizer, Maya, is missing. Anyone who lives here can take the job. {ran_out("Maya, the organizer")}"
    first = if is_maya_knocked_for { 1 } else { 0 }

    (maya, tom, ruth) = (lane.tab(0), lane.tab(1), lane.tab(2))
    expect maya.texts(css(".notice p"))
      == List.filled(first, about_maya)
        + reasons.map(((name, why)) => "A household is missing: {name}. {why}")
    expect tom.texts(css(".notice p"))
      == List.filled(first, about_maya) + reasons.map(((_, why)) => copy why)
    expect buttons_by_notice(maya)
      == List<Text>.filled(first, "Still here") + List<Text>.filled(3, "Sit it out")
    expect buttons_by_notice(tom) == List<Text>.filled(first, "Take over") + ["", "", ""]
    expect buttons_by_notice(ruth) == List<Text>.filled(first, "Take over") + ["Still here", "", ""]
  })
}

test "with no puzzle, Tom knocks for Maya, and takes over when she doesn't answer" {
  play(() => {
    lane = gathered_lane(3)
    early = lane.tab(1)
    early.click("Knock for the organizer")
    expect shows_knocks(early, [
      "There's a knock for Maya, the organizer. Its 48 hours end on March 3 at 9 a.m., UTC time.",
    ])
    expect early.count(css(".missing")) == 0 and not early.is_visible("Knock for the organizer")
    early.close()

    wait(48h)
    (maya, tom) = (lane.tab(0), lane.tab(1))
    expect maya.is_visible("Still here") and not maya.is_visible("Take over")
    expect tom.has_text(css(".missing"), "The organizer, Maya, is missing.")
    tom.click("Take over")
    tom.click("Yes, take over")
    expect tom.is_visible("Deal a puzzle") and tom.count(css(".notice")) == 0
    expect shows_knocks(maya, []) and not maya.is_visible("Deal a puzzle")
  })
}

test "Tonight says that a disabled organizer with no household is missing" {
  play(() => {
    lane = gathered_lane(2, organizer: "Olive")
    maya = lane.tab(0)
    disable("Olive")
    expect becomes_true(15s, () => maya.is_visible("Take over"))
    expect maya.has_text(css(".missing"), "The organizer, Olive, is missing.")
  })
}

test "dealing answers the organizer's knock, and a household's doesn't come back with a new puzzle" {
  play(() => {
    lane = dealt_lane(3, 2)
    lane.maya().send(Server.knocks.knock_for_household(lane.id, 1, 2))
    lane.tom().send(Server.knocks.knock_for_organizer(lane.id))
    wait(48h)
    lane.deal_again()
    expect lane.tab(0).count(css(".notice")) == 0
    expect lane.maya().send(Server.sitting_out.sit_out(lane.id, 2, 2)) fails e
      and e.kind is :forbidden
    lane.maya().send(Server.knocks.knock_for_household(lane.id, 2, 2))
  })
}

test "when Tom and Ruth both take over as Maya answers, just one of the three has the job" {
  is_answered = each(false, true)
  play(() => {
    lane = gathered_lane(3)
    link = street_code(lane.maya(), lane.id)
    lane.tom().send(Server.knocks.knock_for_organizer(lane.id))
    wait(48h)
    moves = [
      Server.knocks.still_here(lane.id),
      Server.streets.take_over(lane.id),
      Server.streets.take_over(lane.id),
    ]
    simulate(only: [], () => {
      won = tasks.map_index(
        3,
        i => (i > 0 or is_answered) and lane.people[i].post_call(moves[i]).status() == 200,
      )
      expect won.count(it => it) == 1
      expect lane.people.map(person => person.send(Server.streets.one(lane.id)).is_organizer) == won
      expect (street_code(lane.people[won.find(true) else 0], lane.id) == link) == won[0]
    })
  })
}

test "when Ruth answers as Maya sits her out, just one of them is saved" {
  play(() => {
    lane = dealt_lane(3, 2)
    lane.maya().send(Server.knocks.knock_for_household(lane.id, 1, 2))
    wait(48h)
    moves = [Server.sitting_out.sit_out(lane.id, 1, 2), Server.knocks.still_here(lane.id)]
    simulate(only: [], () => {
      saved = tasks.map_index(2, i => lane.people[2 * i].post_call(moves[i]).status() == 200)
      expect saved[0] != saved[1] and lane.puzzle().houses[2].is_sitting_out == saved[0]
    })
  })
}

test "an admin or a stranger can do none of it, and can't tell the street from none" {
  play(() => {
    lane = dealt_lane(3, 2)
    lane.maya().send(Server.knocks.knock_for_household(lane.id, 1, 2))
    disable("Maya")
    wait(48h)
    for outsider in [joined("mal"), signed_in("admin")] {
      replies = [copy lane.id, "nowhere"].flat_map(id => [
        outsider.post_call(Server.knocks.roll_call(id)),
        outsider.post_call(Server.knocks.knock_for_household(id, 1, 1)),
        outsider.post_call(Server.knocks.knock_for_organizer(id)),
        outsider.post_call(Server.knocks.still_here(id)),
        outsider.post_call(Server.streets.take_over(id)),
        outsider.post_call(Server.sitting_out.sit_out(id, 1, 2)),
        outsider.post_call(Server.sitting_out.sit_out(id, 7, 11)),
      ])
      expect replies.all(reply => reply.status() == 404 and reply.body == replies[0].body)
    }
  })
}

import test_tabs { css, open_tab }
import server/scenarios
import ../share/notation { on, switch_named }
import ./account { join_by_form, joined }
import ./helpers/clock { march }
import ./helpers/invitations { street_code }
import ./helpers/lane { dealt_lane, gathered_lane }
import ./helpers/rig { dealt_rig }
import ./households
import ./main { play }

with scenarios

test "someone joins and starts a street, which only they have listed" with test_tabs {
  play(() => {
    tab = open_tab("/")
    join_by_form(tab, "olive")
    expect tab.is_visible("You aren't on a street yet")
    tab.type("Street name", "Elm Street")
    tab.click("Start the street")
    tab.visit("/")
    expect tab.texts(css(".street-card h2")) == ["Elm Street"]
    expect joined("ann").send(Server.streets.mine()).is_empty()
  })
}

test "a street needs a name and a real time zone" with test_tabs {
  play(() => {
    tab = joined("olive").open_tab("/")
    tab.type("Street name", " ")
    tab.click("Start the street")
    expect tab.is_visible("Enter a name of up to 40 characters.")
    tab.type("Street name", "Elm Street")
    tab.type("Time zone", "North Pole")
    tab.click("Start the street")
    expect tab.is_visible("Enter a time zone such as America/Chicago.")
  })
}

test "only the organizer can rename a street, replace its link, hand it over or delete it" {
  play(() => {
    lane = gathered_lane(2, organizer: "Olive")
    maya_id = lane.households()[0].people[0].id
    renaming = Server.streets.rename(lane.id, Edit.of("Juniper Lane", "Maya Street"))
    expect lane.maya().send(renaming) fails e and e.kind is :forbidden
    expect lane.maya().send(Server.streets.replace_link(lane.id)) fails e and e.kind is :forbidden
    expect lane.maya().send(Server.streets.hand_over(lane.id, maya_id)) fails e
      and e.kind is :forbidden
    expect lane.maya().send(Server.streets.delete(lane.id)) fails e and e.kind is :forbidden
  })
}

test "an organizer who hands over keeps no rights, and their link ends" {
  play(() => {
    lane = gathered_lane(2, organizer: "Olive")
    old_code = street_code(lane.organizer, lane.id)
    expect lane.organizer.send(Server.streets.hand_over(lane.id, "nobody")) fails e
      and e.message == "Only someone who lives on the street can take over."
    lane.organizer.send(Server.streets.hand_over(lane.id, lane.households()[0].people[0].id))
    expect lane.tom().send(Server.streets.one(lane.id)).organizer == "Maya"
    expect lane.organizer.send(Server.streets.one(lane.id)) fails e and e.kind is :not_found
    expect lane.organizer.send(Server.households.move_in(old_code, "Back")) fails e
      and e.kind is :not_found
  })
}

test "deleting a street takes it from everyone, and leaves their other streets" {
  play(() => {
    lane = dealt_lane(2, 2, organizer: "Olive")
    lane.look_at([on("A1")])
    _ = lane.maya().send(Server.streets.start("Oak Street", "UTC"))
    lane.organizer.send(Server.streets.delete(lane.id))
    expect lane.maya().send(Server.streets.mine()).map(it => copy it.name) == ["Oak Street"]
    expect lane.puzzle(viewer: lane.tom()) fails e and e.kind is :not_found
  })
}

// ## Taking over

test "the first resident takes over once a knock is 48 hours old, and Maya keeps her switches" {
  var rig = dealt_rig()
  rig.look_at(0)
  rig.now = march(1, "10:00")
  expect rig.knock("Tom") == ""
  rig.now = march(3, "09:59")
  expect rig.take_over("Tom") == "Maya organizes the street, and isn't missing."

  rig.now = march(3, "10:00")
  expect rig.take_over("Maya") == "You're the organizer yourself."
  expect rig.take_over("Ruth") == ""
  expect rig.take_over(each("Tom", "Maya")) == "Ruth organizes the street, and isn't missing."
  expect rig.db.streets.get("street")?.invitation != "in"
  expect rig.turn("Maya", switch_named("A1"), true) == ""
    and rig.turn("Maya", switch_named("A2"), true) == ""
  expect rig.reveal_as("Maya") == "Only the organizer can do that." and rig.reveal_as("Ruth") == ""
}

test "nobody takes over from an organizer who has revealed since the knock, even late" {
  var rig = dealt_rig()
  rig.look_at(0)
  rig.now = march(1, "10:00")
  expect rig.knock("Tom") == ""
  rig.now = each(march(2, "18:00"), march(3, "11:00"))
  rig.look_at(0)
  rig.now = march(3, "12:00")
  expect rig.take_over("Tom") == "Maya organizes the street, and isn't missing."
}

test "Tom takes over at once from a disabled organizer, and gets no second look" {
  var rig = dealt_rig()
  rig.look_at(0)
  rig.set_disabled("Maya")
  expect rig.take_over("Tom") == ""
  expect rig.reveal_as("Tom").starts_with("The street has had its look.")
}

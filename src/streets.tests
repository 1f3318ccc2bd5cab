import test_tabs { css, open_tab }
import server/scenarios
import ../share/notation { on }
import ./account { join_by_form, joined }
import ./evenings { spend_evening }
import ./helpers/invitations { street_code }
import ./households { elm_street }
import ./main { play }
import ./puzzles { dealt_street, seen_by }
import ./scenes/juniper { dealt_juniper, march }

with scenarios

test "someone joins and starts a street, which only they have listed" with test_tabs {
  play(() => {
    tab = open_tab("/")
    join_by_form(tab, "olive")
    expect tab.is_visible("You aren't on a street yet")
    tab.type("Street name", "Elm Street")
    tab.click("Start the street")
    tab.visit("/")
    expect tab.texts(css(".street-card h2")) == ["Elm Street"]
    expect joined("ann").send(Server.streets.mine()).is_empty()
  })
}

test "a street needs a name and a real time zone" with test_tabs {
  play(() => {
    tab = joined("olive").open_tab("/")
    tab.type("Street name", " ")
    tab.click("Start the street")
    expect tab.is_visible("Enter a name of up to 40 characters.")
    tab.type("Street name", "Elm Street")
    tab.type("Time zone", "North Pole")
    tab.click("Start the street")
    expect tab.is_visible("Enter a time zone such as America/Chicago.")
  })
}

test "only the organizer can rename a street, replace its link, hand it over or delete it" {
  play(() => {
    elm = elm_street()
    ann_id = elm.households()[0].people[0].id
    renaming = Server.streets.rename(elm.id, Edit.of("Elm Street", "Ann Street"))
    expect elm.ann.send(renaming) fails e and e.kind is :forbidden
    expect elm.ann.send(Server.streets.replace_link(elm.id)) fails e and e.kind is :forbidden
    expect elm.ann.send(Server.streets.hand_over(elm.id, ann_id)) fails e and e.kind is :forbidden
    expect elm.ann.send(Server.streets.delete(elm.id)) fails e and e.kind is :forbidden
  })
}

test "an organizer who hands over keeps no rights, and their link ends" {
  play(() => {
    elm = elm_street()
    old_code = street_code(elm.olive, elm.id)
    expect elm.olive.send(Server.streets.hand_over(elm.id, "nobody")) fails e
      and e.message == "Only someone who lives on the street can take over."
    elm.olive.send(Server.streets.hand_over(elm.id, elm.households()[0].people[0].id))
    expect elm.bo.send(Server.streets.one(elm.id)).organizer == "ann"
    expect elm.olive.send(Server.streets.one(elm.id)) fails e and e.kind is :not_found
    expect elm.olive.send(Server.households.move_in(old_code, "Back")) fails e
      and e.kind is :not_found
  })
}

test "deleting a street takes it from everyone, and leaves their other streets" {
  play(() => {
    elm = dealt_street()
    spend_evening(elm, on("A1"))
    _ = elm.ann.send(Server.streets.start("Oak Street", "UTC"))
    elm.olive.send(Server.streets.delete(elm.id))
    expect elm.ann.send(Server.streets.mine()).map(it => copy it.name) == ["Oak Street"]
    expect seen_by(elm.bo, elm) fails e and e.kind is :not_found
  })
}

// ## Taking over

test "the first resident takes over once a knock is 48 hours old, and Maya keeps her switches" {
  var lane = dealt_juniper()
  lane.look_at(0)
  lane.now = march(1, "10:00")
  expect lane.knock("tom") == ""
  lane.now = march(3, "09:59")
  expect lane.take_over("tom") == "maya organizes the street, and isn't missing."

  lane.now = march(3, "10:00")
  expect lane.take_over("maya") == "You're the organizer yourself."
  expect lane.take_over("ruth") == ""
  expect lane.take_over(each("tom", "maya")) == "ruth organizes the street, and isn't missing."
  expect lane.db.streets.get("lane")?.invitation != "in"
  expect lane.turn("maya", 0, true) == "" and lane.turn("maya", 1, true) == ""
  expect lane.reveal_as("maya") == "Only the organizer can do that."
    and lane.reveal_as("ruth") == ""
}

test "nobody takes over from an organizer who has revealed since the knock, even late" {
  var lane = dealt_juniper()
  lane.look_at(0)
  lane.now = march(1, "10:00")
  expect lane.knock("tom") == ""
  lane.now = each(march(2, "18:00"), march(3, "11:00"))
  lane.look_at(0)
  lane.now = march(3, "12:00")
  expect lane.take_over("tom") == "maya organizes the street, and isn't missing."
}

test "Tom takes over at once from a disabled organizer, and gets no second look" {
  var lane = dealt_juniper()
  lane.look_at(0)
  lane.set_disabled("maya")
  expect lane.take_over("tom") == ""
  expect lane.reveal_as("tom").starts_with("The street has had its look.")
}

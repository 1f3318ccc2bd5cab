// Getting a street together, through the page.
import test_tabs { css, open_tab }
import server/scenarios { becomes_true }
import ../account { join_by_form, joined }
import ../helpers/invitations { house_code, housemate, street_code }
import ../helpers/lane { dealt_lane, gathered_lane }
import ../main { play }

with scenarios, test_tabs

test "a newcomer opens the organizer's link, makes an account and moves in" {
  play(() => {
    olive = joined("olive").open_tab("/")
    olive.type("Street name", "Elm Street")
    olive.click("Start the street")
    link = olive.value("Link for new households")
    code = link.cut_text("/join/").1 else panic("{link} isn't an invitation")
    ann = open_tab("/join/{code}", browser: "ann's phone")
    join_by_form(ann, "ann")
    expect ann.is_visible("Welcome to Elm Street")
    ann.type("Household name", "The Ashes")
    ann.click("Move in")
    ann.click("Neighbors")
    expect ann.texts(css(".households strong")) == ["The Ashes"]
    expect not ann.is_visible("Organizer's corner")

    olive.type("Household name", "Olive Grove")
    olive.click("Move in")
    expect becomes_true(15s, () => ann.texts(css(".households small")) == ["ann", "olive"])
    ann.visit("/")
    expect ann.texts(css(".street-card p")) == ["2 households · Organized by olive"]
  })
}

test "a housemate joins by the household's link, renames it and moves out" {
  play(() => {
    lane = gathered_lane(2, organizer: "Olive")
    amy = joined("Amy").open_tab("/join/{house_code(lane.maya(), lane.id)}")
    amy.click("Join the household")
    amy.click("Neighbors")
    amy.type("Household name", "Okafor Lodge")
    amy.click("Rename the household")
    expect amy.texts(css(".households strong")) == ["Okafor Lodge", "Tom & Priya"]
    expect amy.texts(css(".households small")) == ["Maya, Amy", "Tom"]
    amy.click("Move out")
    amy.click("Yes, move out")
    expect amy.is_visible("You aren't on a street yet")
  })
}

test "a link that's been replaced or already used says so" {
  play(() => {
    lane = gathered_lane(2, organizer: "Olive")
    old_code = street_code(lane.organizer, lane.id)
    expect lane.maya().open_tab("/join/{old_code}").is_visible("You already live here.")
    lane.organizer_tab(screen: "/neighbors").click("Replace the street's link")
    expect joined("Cy")
      .open_tab("/join/{old_code}")
      .is_visible("That invitation no longer works. Ask for a new link.")

    old_house_code = house_code(lane.maya(), lane.id)
    lane.tab(0, screen: "/neighbors").click("Replace the household's link")
    expect house_code(lane.maya(), lane.id) != old_house_code
  })
}

test "the organizer is told why a household can't go, and hands the street over" {
  play(() => {
    lane = dealt_lane(2, 2, organizer: "Olive")
    tab = lane.organizer_tab(screen: "/neighbors")
    tab.click("Manage The Okafors")
    tab.click("Remove the household")
    tab.click("Remove")
    expect tab.has_text(css("body"), "The puzzle needs this household's switches")
    tab.click("Manage The Okafors")
    tab.click("Make Maya the organizer")
    tab.click("Hand over")
    expect tab.is_visible("You aren't on a street yet")
  })
}

test "a household's first person removes a housemate, and the organizer deletes the street" {
  play(() => {
    lane = gathered_lane(2, organizer: "Olive")
    _ = housemate(lane.maya(), lane.id, "Amy")
    maya = lane.tab(0, screen: "/neighbors")
    maya.click("Manage The Okafors")
    maya.click("Remove Amy")
    maya.click("Remove")
    expect maya.texts(css(".households small")) == ["Maya", "Tom"]

    olive = lane.organizer_tab(screen: "/neighbors")
    olive.click("Delete the street")
    olive.click("Yes, delete it")
    expect becomes_true(
      15s,
      () => maya.is_visible("That street has been deleted, or you aren't on it."),
    )
    expect maya.count(css(".brand")) == 1
  })
}

test "neighbors see each other's messages, newest first, and can take back their own" {
  play(() => {
    lane = gathered_lane(2, organizer: "Olive")
    (maya, tom) = (lane.tab(0), lane.tab(1))
    for (tab, text) in [(maya, "Cocoa at six?"), (tom, "We'll be there")] {
      tab.type("Message", text)
      tab.click("Send")
    }

    expect becomes_true(15s, () => maya.texts(css(".said")) == ["We'll be there", "Cocoa at six?"])
    expect maya.texts(css(".fence small"))
      == ["Tom · Tom & Priya · now", "Maya · The Okafors · now"]
    expect not maya.is_visible("Remove “We'll be there”")
    maya.click("Remove “Cocoa at six?”")
    expect maya.texts(css(".said")) == ["We'll be there"]
  })
}

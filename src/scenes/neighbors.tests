// Getting a street together, through the page.
import test_tabs { css, open_tab }
import server/scenarios { becomes_true }
import ../account { join_by_form, joined }
import ../helpers/invitations { house_code, housemate, street_code }
import ../households { elm_street }
import ../main { play }
import ../puzzles { dealt_street }

with scenarios, test_tabs

test "a newcomer opens the organizer's link, makes an account and moves in" {
  play(() => {
    olive = joined("olive").open_tab("/")
    olive.type("Street name", "Elm Street")
    olive.click("Start the street")
    link = olive.value("Link for new households")
    code = link.cut_text("/join/").1 else panic("{link} isn't an invitation")
    ann = open_tab("/join/{code}", browser: "ann's phone")
    join_by_form(ann, "ann")
    expect ann.is_visible("Welcome to Elm Street")
    ann.type("Household name", "The Ashes")
    ann.click("Move in")
    ann.click("Neighbors")
    expect ann.texts(css(".households strong")) == ["The Ashes"]
    expect not ann.is_visible("Organizer's corner")

    olive.type("Household name", "Olive Grove")
    olive.click("Move in")
    expect becomes_true(15s, () => ann.texts(css(".households small")) == ["ann", "olive"])
    ann.visit("/")
    expect ann.texts(css(".street-card p")) == ["2 households · Organized by olive"]
  })
}

test "a housemate joins by the household's link, renames it and moves out" {
  play(() => {
    elm = elm_street()
    amy = joined("amy").open_tab("/join/{house_code(elm.ann, elm.id)}")
    amy.click("Join the household")
    amy.click("Neighbors")
    amy.type("Household name", "Ash Cottage")
    amy.click("Rename the household")
    expect amy.texts(css(".households strong")) == ["Ash Cottage", "The Birches"]
    expect amy.texts(css(".households small")) == ["ann, amy", "bo"]
    amy.click("Move out")
    amy.click("Yes, move out")
    expect amy.is_visible("You aren't on a street yet")
  })
}

test "a link that's been replaced or already used says so" {
  play(() => {
    elm = elm_street()
    old_code = street_code(elm.olive, elm.id)
    expect elm.ann.open_tab("/join/{old_code}").is_visible("You already live here.")
    elm.olive.open_tab("/streets/{elm.id}/neighbors").click("Replace the street's link")
    expect joined("cy")
      .open_tab("/join/{old_code}")
      .is_visible("That invitation no longer works. Ask for a new link.")

    old_house_code = house_code(elm.ann, elm.id)
    elm.ann.open_tab("/streets/{elm.id}/neighbors").click("Replace the household's link")
    expect house_code(elm.ann, elm.id) != old_house_code
  })
}

test "the organizer is told why a household can't go, and hands the street over" {
  play(() => {
    elm = dealt_street()
    tab = elm.olive.open_tab("/streets/{elm.id}/neighbors")
    tab.click("Manage The Ashes")
    tab.click("Remove the household")
    tab.click("Remove")
    expect tab.has_text(css("body"), "The puzzle needs this household's switches")
    tab.click("Manage The Ashes")
    tab.click("Make ann the organizer")
    tab.click("Hand over")
    expect tab.is_visible("You aren't on a street yet")
  })
}

test "a household's first person removes a housemate, and the organizer deletes the street" {
  play(() => {
    elm = elm_street()
    _ = housemate(elm.ann, elm.id, "amy")
    ann = elm.ann.open_tab("/streets/{elm.id}/neighbors")
    ann.click("Manage The Ashes")
    ann.click("Remove amy")
    ann.click("Remove")
    expect ann.texts(css(".households small")) == ["ann", "bo"]

    olive = elm.olive.open_tab("/streets/{elm.id}/neighbors")
    olive.click("Delete the street")
    olive.click("Yes, delete it")
    expect becomes_true(
      15s,
      () => ann.is_visible("That street has been deleted, or you aren't on it."),
    )
    expect ann.count(css(".brand")) == 1
  })
}

test "neighbors see each other's messages, newest first, and can take back their own" {
  play(() => {
    elm = elm_street()
    (ann, bo) = (elm.ann.open_tab("/streets/{elm.id}"), elm.bo.open_tab("/streets/{elm.id}"))
    for (tab, text) in [(ann, "Cocoa at six?"), (bo, "We'll be there")] {
      tab.type("Message", text)
      tab.click("Send")
    }

    expect becomes_true(15s, () => ann.texts(css(".said")) == ["We'll be there", "Cocoa at six?"])
    expect ann.texts(css(".fence small")) == ["bo · The Birches · now", "ann · The Ashes · now"]
    expect not ann.is_visible("Remove “We'll be there”")
    ann.click("Remove “Cocoa at six?”")
    expect ann.texts(css(".said")) == ["We'll be there"]
  })
}

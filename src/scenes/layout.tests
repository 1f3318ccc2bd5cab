// Where things are on the screen. These run in Chromium.
import test_tabs { BrowserTab, css, open_tab }
import server/scenarios { becomes_true }
import ../../share/notation { on }
import ../account { joined_as }
import ../fence
import ../helpers/drawing { drawn }
import ../helpers/invitations { house_code }
import ../helpers/lane { dealt_lane }
import ../households
import ../main { play }
import ../people { disable }
import ../streets

with scenarios, test_tabs

fn bulb_columns(tab: BrowserTab, label: Str) -> List<F64> {
  tab.bounding_boxes(css(".evenings .bulbs[aria-label^='{label},'] .bulb")).map(box => box.x)
}

test "the target's bulbs are right above each evening's, at any width and in any order" {
  set_time_limit(2m)
  houses = each(3, 12)
  play(() => {
    lane = dealt_lane(houses, 4)
    lane.look_at([on("A1"), on("A1 A2 A3 A4 B1 B2 B3 B4")])
    tab = lane.tab(1, screen: "/notebook")
    tab.click("Bulbs right")
    for width in [1280, 920, 700, 390] {
      tab.resize(width, 800)
      target = bulb_columns(tab, "Target")
      expect target.size == houses * 5
      expect bulb_columns(tab, "Evening 1") == target and bulb_columns(tab, "Evening 2") == target
      expect tab.texts(css(".evenings strong"))[0] == "Target"
    }
  })
}

test "on a phone, the verdict and the forecast are in view while any switch is pressed" {
  set_time_limit(2m)
  (width, height) = each((390, 844), (320, 568), (844, 390))
  play(() => {
    lane = dealt_lane(12, 4)
    lane.look_at([on("A1")])
    tab = lane.tab(1, screen: "/planner")
    tab.resize(width, height)
    expect drawn(tab, ".outlook .bulbs") == lane.puzzle().looks[0].lit
    for place, letter in "ABCDEFGHIJKL".chars.list() {
      switch = "Switch {letter}{place % 4 + 1}"
      tab.click(switch)
      outlook = tab.bounding_box(css(".outlook"))
      expect outlook.y >= 0.0 and outlook.y + outlook.height <= F64(height) + 0.5
      expect outlook.height < F64(height) * 0.4
      for other in [css(".brand"), css("nav a", text: "Tonight"), switch] {
        expect not outlook.overlaps(tab.bounding_box(other))
      }
    }

    expect tab.has_text(css(".outlook .verdict"), "No prediction yet.")
    expect drawn(tab, ".outlook .bulbs", state: "unknown") == (u64(1) << 60) - 1
  })
}

test "a visitor's logo is where a neighbor's is" {
  play(() => {
    tabs = [open_tab("/practice", browser: "visitor"), dealt_lane(2, 2).tab(0)]
    for width in [1280, 390] {
      for tab in tabs { tab.resize(width, 800) }
      expect tabs[0].bounding_box(css(".brand")).x == tabs[1].bounding_box(css(".brand")).x
    }
  })
}

test "on a phone, a long name doesn't push a household, a mark or the next look out of view" {
  play(() => {
    lane = dealt_lane(2, 2, organizer: "Olive", zone: "America/Argentina/Buenos_Aires")
    lane.reveal_tonight()
    wordy = joined_as("W".repeat(100), "wordy")
    _ = wordy.send(Server.households.join(house_code(lane.maya(), lane.id)))
    wordy.send(Server.fence.say(lane.id, "Hello"))
    disable("wordy")
    tab = lane.tab(1)
    tab.resize(390, 844)
    expect_in_width(tab, css("main > header .status"))
    expect_in_width(tab, css(".byline bdi", text: "The Okafors"))
    tab.click("Neighbors")
    expect_in_width(tab, css(".households .warning"))
  })
}

test "on a phone, a knock for someone with a long name keeps its words and buttons in view" {
  play(() => {
    lane = dealt_lane(2, 2, organizer: "Olive", zone: "America/Argentina/Buenos_Aires")
    wordy = joined_as("W".repeat(100), "wordy")
    _ = wordy.send(Server.households.join(house_code(lane.maya(), lane.id)))
    lane.organizer.send(Server.streets.hand_over(lane.id, lane.households()[0].people[1].id))
    tab = lane.tab(1)
    tab.resize(390, 844)
    expect_in_width(tab, css(".knocking p"))
    tab.click("Knock for the organizer")
    disable("wordy")
    expect becomes_true(15s, () => tab.is_visible("Take over"))
    for target in [css(".knock"), css(".missing"), "Take over"] { expect_in_width(tab, target) }
  })
}

fn expect_in_width(tab: BrowserTab, target: Str) {
  box = tab.bounding_box(target)
  expect box.x + box.width <= 390.0
}

// Where things are on the screen. These run in Chromium.
import test_tabs { BrowserTab, css }
import server/scenarios
import ../main { play }
import ./helpers { dealt_lane }

with scenarios, test_tabs

fn bulb_columns(tab: BrowserTab, label: Str) -> List<F64> {
  tab.bounding_boxes(css(".evenings .bulbs[aria-label^='{label},'] .bulb")).map(box => box.x)
}

test "the target's bulbs are right above each evening's, at any width and in any order" {
  set_time_limit(2m)
  houses = each(3, 12)
  play(() => {
    lane = dealt_lane(houses, 4)
    lane.look_at([0x001, 0x0ff])
    tab = lane.tab(1, screen: "/notebook")
    tab.click("Bulbs right")
    for width in [1280, 920, 700, 390] {
      tab.resize(width, 800)
      target = bulb_columns(tab, "Target")
      expect target.size == houses * 5
      expect bulb_columns(tab, "Evening 1") == target and bulb_columns(tab, "Evening 2") == target
      expect tab.texts(css(".evenings strong"))[0] == "Target"
    }
  })
}

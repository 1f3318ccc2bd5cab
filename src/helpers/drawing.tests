// Reads back the bulbs that a page draws.
import test_tabs { BrowserTab, css }
import ../../share/lights { Bulbs }

// Returns the bulbs that are drawn with the class `state`, in the strings that `within` finds.
// Those have to be one for each house, in order.
pub fn drawn(tab: BrowserTab, within: Str, state: Str = "lit") -> Bulbs {
  var bulbs: Bulbs = 0
  for house in 0..tab.count(css(within)) {
    letter = "ABCDEFGHIJKL"[house..house + 1]
    for socket in 0..5 {
      bulb = css("{within}[aria-label*='house {letter}:'] .bulb.{state}:nth-child({socket + 1})")
      if tab.count(bulb) == 1 { bulbs |= lights.only(house * 5 + socket) }
    }
  }

  bulbs
}

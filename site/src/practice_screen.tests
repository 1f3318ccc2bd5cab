import test_tabs { css, open_tab }

test "a visitor solves the practice street a switch at a time, and starts another" with test_tabs {
  tab = open_tab("/practice")
  for evening, name in ["A1", "A2", "B1", "B2", "C1", "C2"] {
    if evening > 0 { tab.click("All off") }
    tab.click("Switch {name}")
    expect tab.has_text(css(".verdict"), "No prediction yet.")
    tab.click("Reveal evening {evening + 1}")
    expect tab.has_text(css(".verdict"), "That follows from evening {evening + 1}.")
  }

  expect tab.texts(css(".stats dd")) == ["6", "6 of 6", "100%"]
  tab.click("Show me the answer")
  tab.click("Reveal evening 7")
  expect tab.is_visible("You untangled it in 7 evenings!")
  expect tab.is_visible("15 of 15 bulbs match the target")
  tab.click("New tangle")
  expect tab.texts(css(".stats dd")) == ["0", "0 of 6", "0%"]
}

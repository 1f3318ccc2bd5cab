// When the page and a refusal say that the next look is. A scene starts at 09:00 UTC on March 1.
import test_tabs { css }
import server/scenarios { kill, move_clock, start, wait }
import ../evenings { reveal_call }
import ../households { Elm }
import ../main { play }
import ../puzzles { deal_call, dealt_street }
import ./juniper { march }

with scenarios, test_tabs

fn expect_told(elm: Elm, opening: Str) {
  tab = elm.ann.open_tab("/streets/{elm.id}")
  expect tab.texts(css("main > header .status")) == ["The next look is on {opening}"]
  tab.close()
  expect elm.olive.send(reveal_call(elm)) fails e
    and e.message == "The street has had its look. The next is on {opening}."
}

fn wait_until(moment: Moment) { wait(moment - Clock.now()) }

test "after a look at 1 a.m., the next is that same day" {
  play(() => {
    elm = dealt_street()
    wait(16h)
    elm.olive.send(reveal_call(elm))
    wait(12h)
    expect_told(elm, "March 2 at 1:01 p.m., UTC time")
    wait(1m)
    elm.olive.send(reveal_call(elm))
  })
}

test "after a look at 8:30:20 p.m., the next is at 8:31 a.m., through a new deal and a restart" {
  play(() => {
    elm = dealt_street()
    elm.olive.send(reveal_call(elm))
    expect_told(elm, "March 2 at 4 a.m., UTC time")
    wait_until(march(2, "20:30") + 20s)
    elm.olive.send(reveal_call(elm))
    expect_told(elm, "March 3 at 8:31 a.m., UTC time")

    elm.olive.send(Server.puzzles.give_up(elm.id, 1))
    elm.olive.send(deal_call(elm))
    kill()
    start([])
    wait_until(march(3, "04:00"))
    expect_told(elm, "March 3 at 8:31 a.m., UTC time")
    wait_until(march(3, "08:30") + 59s)
    expect elm.olive.send(reveal_call(elm)) fails e and e.message.contains("March 3 at 8:31 a.m.")
    wait_until(march(3, "08:31"))
    elm.olive.send(reveal_call(elm))
  })
}

test "the next look is by the street's clocks, on the night that they go forward" {
  (looked, opening, words) = each(
    (march(13, "20:00"), "09:00", "4 a.m."),     // 2 p.m. there
    (march(14, "02:00"), "14:01", "9:01 a.m."),  // 8 p.m. there
  )
  play(() => {
    elm = dealt_street("America/Chicago")
    wait_until(looked + 1s)
    elm.olive.send(reveal_call(elm))
    wait_until(march(14, opening) - 1m)
    expect_told(elm, "March 14 at {words}, America/Chicago time")
    wait(1m)
    elm.olive.send(reveal_call(elm))
  })
}

test "if the clock is put back, the next look still follows the last one" {
  play(() => {
    elm = dealt_street()
    wait(24h * 10)
    elm.olive.send(reveal_call(elm))
    move_clock(-24h * 10)
    expect_told(elm, "March 12 at 4 a.m., UTC time")
    wait(24h * 10 + 11h)
    expect_told(elm, "March 12 at 4 a.m., UTC time")
    wait(8h)
    elm.olive.send(reveal_call(elm))
  })
}

test "the reveal's dialog doesn't say when the next look will be" {
  play(() => {
    elm = dealt_street()
    olive = elm.olive.open_tab("/streets/{elm.id}")
    olive.click("Reveal tonight's lights")
    expect olive.texts(css("dialog hgroup p")) == ["It's the street's only look this evening."]
  })
}

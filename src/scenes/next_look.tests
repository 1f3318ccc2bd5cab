// When the page and a refusal say that the next look is. A scene starts at 09:00 UTC on March 1.
import test_tabs { css }
import server/scenarios { kill, move_clock, start, wait }
import ../helpers/clock { march }
import ../helpers/lane { Lane, dealt_lane }
import ../main { play }
import ../puzzles

with scenarios, test_tabs

fn expect_told(lane: Lane, opening: Str) {
  tab = lane.tab(0)
  expect tab.texts(css("main > header .status")) == ["The next look is on {opening}"]
  tab.close()
  expect lane.reveal_tonight() fails e
    and e.message == "The street has had its look. The next is on {opening}."
}

fn wait_until(moment: Moment) { wait(moment - Clock.now()) }

test "after a look at 1 a.m., the next is that same day" {
  play(() => {
    lane = dealt_lane(2, 2, organizer: "Olive")
    wait(16h)
    lane.reveal_tonight()
    wait(12h)
    expect_told(lane, "March 2 at 1:01 p.m., UTC time")
    wait(1m)
    lane.reveal_tonight()
  })
}

test "after a look at 8:30:20 p.m., the next is at 8:31 a.m., through a new deal and a restart" {
  play(() => {
    lane = dealt_lane(2, 2, organizer: "Olive")
    lane.reveal_tonight()
    expect_told(lane, "March 2 at 4 a.m., UTC time")
    wait_until(march(2, "20:30") + 20s)
    lane.reveal_tonight()
    expect_told(lane, "March 3 at 8:31 a.m., UTC time")

    lane.organizer.send(Server.puzzles.give_up(lane.id, 1))
    lane.deal(2)
    kill()
    start([])
    wait_until(march(3, "04:00"))
    expect_told(lane, "March 3 at 8:31 a.m., UTC time")
    wait_until(march(3, "08:30") + 59s)
    expect lane.reveal_tonight() fails e and e.message.contains("March 3 at 8:31 a.m.")
    wait_until(march(3, "08:31"))
    lane.reveal_tonight()
  })
}

test "the next look is by the street's clocks, on the night that they go forward" {
  (looked, opening, words) = each(
    (march(13, "20:00"), "09:00", "4 a.m."),     // 2 p.m. there
    (march(14, "02:00"), "14:01", "9:01 a.m."),  // 8 p.m. there
  )
  play(() => {
    lane = dealt_lane(2, 2, organizer: "Olive", zone: "America/Chicago")
    wait_until(looked + 1s)
    lane.reveal_tonight()
    wait_until(march(14, opening) - 1m)
    expect_told(lane, "March 14 at {words}, America/Chicago time")
    wait(1m)
    lane.reveal_tonight()
  })
}

test "if the clock is put back, the next look still follows the last one" {
  play(() => {
    lane = dealt_lane(2, 2, organizer: "Olive")
    wait(24h * 10)
    lane.reveal_tonight()
    move_clock(-24h * 10)
    expect_told(lane, "March 12 at 4 a.m., UTC time")
    wait(24h * 10 + 11h)
    expect_told(lane, "March 12 at 4 a.m., UTC time")
    wait(8h)
    lane.reveal_tonight()
  })
}

test "the reveal's dialog doesn't say when the next look will be" {
  play(() => {
    lane = dealt_lane(2, 2, organizer: "Olive")
    olive = lane.organizer_tab()
    olive.click("Reveal tonight's lights")
    expect olive.texts(css("dialog hgroup p")) == ["It's the street's only look this evening."]
  })
}

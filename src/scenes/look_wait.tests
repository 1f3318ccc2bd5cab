// The wait for a look, through the server and the page. A scene starts at 9 a.m. UTC on March 1.
// src/look_wait.tests has the exact moments, and most changes of zone.
import tasks
import test_tabs { css }
import server/scenarios { kill, move_clock, start, wait }
import ../helpers/clock { march }
import ../helpers/lane { Lane, dealt_lane }
import ../main { play }
import ../puzzles

with scenarios, test_tabs

fn expect_told(lane: Lane, opening: Str) {
  tab = lane.tab(0)
  expect tab.texts(css("main > header .status")) == ["The next look is on {opening}"]
  tab.close()
  expect lane.reveal_tonight() fails e
    and e.message == "The street has had its look. The next is on {opening}."
}

fn wait_until(moment: Moment) { wait(moment - Clock.now()) }

fn refusal_until_4_am(day: Str, zone: Str = "UTC") -> Text {
  "The street has had its look. The next is on {day} at 4 a.m., {zone} time."
}

// ## What's refused

// It starts at 3 p.m. in Dhaka.
test "there's no second look after a restart, a new deal or midnight, until 4 a.m." {
  play(() => {
    lane = dealt_lane(2, 2, organizer: "Olive", zone: "Asia/Dhaka")
    lane.reveal_tonight()
    kill()
    start([])
    too_soon = refusal_until_4_am("March 2", "Asia/Dhaka")
    expect lane.reveal_tonight() fails e and e.message == too_soon
    lane.organizer.send(Server.puzzles.give_up(lane.id, 1))
    lane.deal(2)
    wait(12h + 50m)
    expect lane.reveal_tonight() fails e and e.message == too_soon
    wait(10m)
    lane.reveal_tonight()
    expect lane.dates() == ["2027-03-02"]
  })
}

test "missed evenings aren't saved up, and an old screen can't spend a new one" {
  play(() => {
    lane = dealt_lane(2, 2, organizer: "Olive")
    first = lane.reveal_call()
    lane.organizer.send(first)
    wait(72h)
    expect lane.organizer.send(first) fails e and e.code == "changed_elsewhere"
    lane.reveal_tonight()
    expect lane.reveal_tonight() fails e and e.message == refusal_until_4_am("March 5")
  })
}

test "putting the clock back doesn't give the street an evening that it missed" {
  play(() => {
    lane = dealt_lane(2, 2, organizer: "Olive")
    wait(48h)
    lane.reveal_tonight()
    move_clock(-24h)
    expect lane.reveal_tonight() fails e and e.message == refusal_until_4_am("March 4")
  })
}

// ## What the street is told

test "after a look at 1 a.m., the next is that same day" {
  play(() => {
    lane = dealt_lane(2, 2, organizer: "Olive")
    wait(16h)
    lane.reveal_tonight()
    wait(12h)
    expect_told(lane, "March 2 at 1:01 p.m., UTC time")
    wait(1m)
    lane.reveal_tonight()
  })
}

test "after a look at 8:30:20 p.m., the next is at 8:31 a.m., through a new deal and a restart" {
  play(() => {
    lane = dealt_lane(2, 2, organizer: "Olive")
    lane.reveal_tonight()
    expect_told(lane, "March 2 at 4 a.m., UTC time")
    wait_until(march(2, "20:30") + 20s)
    lane.reveal_tonight()
    expect_told(lane, "March 3 at 8:31 a.m., UTC time")

    lane.organizer.send(Server.puzzles.give_up(lane.id, 1))
    lane.deal(2)
    kill()
    start([])
    wait_until(march(3, "04:00"))
    expect_told(lane, "March 3 at 8:31 a.m., UTC time")
    wait_until(march(3, "08:30") + 59s)
    expect lane.reveal_tonight() fails e and e.message.contains("March 3 at 8:31 a.m.")
    wait_until(march(3, "08:31"))
    lane.reveal_tonight()
  })
}

test "the next look is by the street's clocks, on the night that they go forward" {
  (looked, opening, words) = each(
    (march(13, "20:00"), "09:00", "4 a.m."),     // 2 p.m. there
    (march(14, "02:00"), "14:01", "9:01 a.m."),  // 8 p.m. there
  )
  play(() => {
    lane = dealt_lane(2, 2, organizer: "Olive", zone: "America/Chicago")
    wait_until(looked + 1s)
    lane.reveal_tonight()
    wait_until(march(14, opening) - 1m)
    expect_told(lane, "March 14 at {words}, America/Chicago time")
    wait(1m)
    lane.reveal_tonight()
  })
}

test "if the clock is put back, the next look still follows the last one" {
  play(() => {
    lane = dealt_lane(2, 2, organizer: "Olive")
    wait(24h * 10)
    lane.reveal_tonight()
    move_clock(-24h * 10)
    expect_told(lane, "March 12 at 4 a.m., UTC time")
    wait(24h * 10 + 11h)
    expect_told(lane, "March 12 at 4 a.m., UTC time")
    wait(8h)
    lane.reveal_tonight()
  })
}

test "a page that's left open overnight offers the next look at 4 a.m." {
  play(() => {
    lane = dealt_lane(2, 2, organizer: "Olive")
    lane.reveal_tonight()
    wait(18h + 50m)
    olive = lane.organizer_tab()
    wait(9m)
    expect olive.is_visible("The next look is on March 2 at 4 a.m., UTC time")
    wait(2m)
    expect olive.is_visible("Reveal tonight's lights")
  })
}

test "a page that's left open offers the next look when the 12 hours end, and not at 4 a.m." {
  set_time_limit(2m)
  play(() => {
    lane = dealt_lane(3, 2)
    wait_until(march(2, "20:30") + 20s)
    maya = lane.tab(0)
    maya.click("Reveal tonight's lights")
    maya.click("Light it up")
    wait_until(march(3, "04:10"))
    expect not maya.is_visible("Reveal tonight's lights")
    wait_until(march(3, "08:33"))
    expect maya.is_visible("Reveal tonight's lights")
  })
}

test "the reveal's dialog doesn't say when the next look will be" {
  play(() => {
    lane = dealt_lane(2, 2, organizer: "Olive")
    olive = lane.organizer_tab()
    olive.click("Reveal tonight's lights")
    expect olive.texts(css("dialog hgroup p")) == ["It's the street's only look this evening."]
  })
}

// ## After a change of zone

test "the first reveal after a change is dated by the new clocks, and so is the next look" {
  play(() => {
    lane = dealt_lane(3, 2)
    wait(3h)
    _ = lane.maya().send(lane.zone_call("America/Chicago"))
    wait(14h)  // until 8 p.m. there
    maya = lane.tab(0)
    maya.click("Reveal tonight's lights")
    maya.click("Light it up")
    expect lane.dates() == ["2027-03-01"]
    expect maya.is_visible("The next look is on March 2 at 8:01 a.m., America/Chicago time")
  })
}

test "when two changes race two reveals, there's one zone and one look" {
  play(() => {
    lane = dealt_lane(2, 2)
    wait(11h)  // until it's March 2 in both zones
    zones = ["Asia/Tokyo", "Pacific/Auckland"]
    simulate(only: [], () => {
      saved = tasks.map_index(4, i => {
        reply = if i < 2 {
          lane.maya().post_call(lane.zone_call(zones[i]))
        } else {
          lane.maya().post_call(lane.reveal_call())
        }

        reply.status() == 200
      })

      expect saved[0] != saved[1] and lane.zone() == zones[if saved[0] { 0 } else { 1 }]
      expect lane.puzzle().looks.size == 1 and lane.puzzle().next_look_at is not none
    })
  })
}

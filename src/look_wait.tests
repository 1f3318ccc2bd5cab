// Just when the next look is allowed, on a street with no server. Each starts in UTC unless it says
// otherwise. scenes/look_wait.tests has what the server and the page make of that.
import time
import tzdata
import ./helpers/clock { march }
import ./helpers/rig { Rig, dealt_rig }
import ./nights { odd_zones }

fn looked_at(moment: Moment) -> Rig {
  var rig = dealt_rig()
  rig.now = moment
  rig.look_at(0)
  rig
}

// Saves a look as a release did before zones could be changed.
fn looked_without_timing(moment: Moment) -> Rig {
  var rig = looked_at(moment)
  _ = rig.db.evenings.update(("street", time.date(moment)), evening => { evening.timing = none })
  rig
}

// Checks what Tonight and a refusal say, and that it's the first moment that a look is allowed.
fn expect_next_look(edit rig: Rig, opening: Moment, words: Str) {
  expect rig.puzzle().next_look_at == opening and rig.puzzle().next_look_text == words
  for early in [rig.now, opening - 1ms] {
    rig.now = early
    expect rig.reveal_as("Maya") == "The street has had its look. The next is on {words}."
  }

  rig.now = opening
  expect rig.reveal_as("Maya") == ""
}

fn dates(rig: Rig) -> List<Text> { rig.puzzle().dates.map(date => "{date}") }

// ## In one zone

test "a look at 4 p.m. waits until 4 a.m., and one that's a second later until 4:01" {
  (late, opening, words) = each((0s, "04:00", "4 a.m."), (1s, "04:01", "4:01 a.m."))
  var rig = looked_at(march(1, "16:00") + late)
  expect_next_look(edit rig, march(2, opening), "March 2 at {words}, UTC time")
}

test "a look that was saved with no time has no 12 hours to wait" {
  var rig = looked_without_timing(march(1, "23:00"))
  expect_next_look(edit rig, march(2, "04:00"), "March 2 at 4 a.m., UTC time")
}

test "the time that's given is the first moment that a look is allowed" {
  (zone, put_back) = (odd_zones[each(0..odd_zones.size)], each(0h, 5h, 240h, 9600h))
  var rig = dealt_rig(zone: zone)
  var looked = time.parse("2027-01-01T00:00:00Z") else panic("not a time")

  // The looks drift through every hour of the day, and go on for a year.
  for _ in 0..340 {
    rig.now = looked
    expect rig.reveal_as("Maya") == ""
    rig.now = looked - put_back
    (opening, setup) = (rig.puzzle().next_look_at else panic("it has just had a look"), rig.setup())
    for early in [rig.now, looked, max(looked, opening - 1h), opening - 1ms] {
      rig.now = early
      expect rig.reveal_as("Maya", setup: setup).contains("had its look")
    }

    var on_time = copy rig
    on_time.now = opening
    expect on_time.reveal_as("Maya", setup: setup) == ""
    looked += 26h + 7m
  }
}

// ## After a change of zone

test "a look at 6 p.m. in UTC was already on March 2 in Auckland, so the next is on March 3" {
  var rig = looked_at(march(1, "18:00"))
  expect rig.change_zone("Maya", "Pacific/Auckland") == ""
  expect_next_look(edit rig, march(2, "15:00"), "March 3 at 4 a.m., Pacific/Auckland time")
  expect dates(rig) == ["2027-03-01", "2027-03-03"]
}

test "a zone where it's nearly 4 a.m. doesn't end the evening early" {
  (clock, opening, words) = each(("15:59", "04:00", "1 p.m."), ("18:59", "06:59", "3:59 p.m."))
  var rig = looked_at(march(1, clock))
  expect rig.change_zone("Maya", "Asia/Tokyo") == ""
  expect_next_look(edit rig, march(2, opening), "March 2 at {words}, Asia/Tokyo time")
  expect_next_look(edit rig, march(2, "19:00"), "March 3 at 4 a.m., Asia/Tokyo time")
}

test "further west, the evening lasts until 4 a.m. there" {
  (looked, opening, words) =
    each((march(1, "20:00"), "10:00", "4 a.m."), (march(2, "02:00"), "14:00", "8 a.m."))
  var rig = looked_at(looked)
  expect rig.change_zone("Maya", "America/Chicago") == ""
  expect_next_look(edit rig, march(2, opening), "March 2 at {words}, America/Chicago time")
}

test "a look at 11 p.m. in Chicago keeps its date in UTC, and that date has no other" {
  var rig = looked_at(march(2, "05:00"))
  expect rig.change_zone("Maya", "America/Chicago") == ""
  expect_next_look(edit rig, march(3, "10:00"), "March 3 at 4 a.m., America/Chicago time")
  expect dates(rig) == ["2027-03-02", "2027-03-03"]
}

test "changing back restores the wait, whatever was tried in between" {
  var rig = looked_at(march(1, "18:00"))
  for zone in ["Pacific/Kiritimati", "Pacific/Pago_Pago", "UTC"] {
    expect rig.change_zone("Maya", zone) == ""
  }

  expect_next_look(edit rig, march(2, "06:00"), "March 2 at 6 a.m., UTC time")
}

test "a look that was saved with no time still waits for its evening in the street's first zone" {
  var rig = looked_without_timing(march(1, "18:00"))
  for zone in ["Asia/Tokyo", "Pacific/Auckland"] { expect rig.change_zone("Maya", zone) == "" }
  expect_next_look(edit rig, march(2, "04:00"), "March 2 at 5 p.m., Pacific/Auckland time")
}

test "a Sydney street that looks at 3:55 a.m. in New York has no second look six minutes later" {
  var rig = dealt_rig()
  expect rig.change_zone("Maya", "Australia/Sydney") == ""
  rig.look_at(0)  // at 8 p.m. there
  rig.now = march(3, "08:55")
  expect rig.change_zone("Maya", "America/New_York") == "" and rig.reveal_as("Maya") == ""
  expect dates(rig) == ["2027-03-01", "2027-03-02"]

  rig.now += 6m
  var still_away = copy rig
  expect_next_look(
    edit still_away,
    march(3, "20:55"),
    "March 3 at 3:55 p.m., America/New_York time",
  )
  expect rig.change_zone("Maya", "Australia/Sydney") == ""
  expect_next_look(edit rig, march(3, "20:55"), "March 4 at 7:55 a.m., Australia/Sydney time")
}

// ## A plain model

const zones: [Str] = [
  "UTC", "America/Chicago", "Asia/Kathmandu", "Asia/Tokyo", "Australia/Lord_Howe", "Etc/GMT+12",
  "Europe/Helsinki", "Pacific/Kiritimati",
]

type ZoneNumber = Int where 0 <= it < 8
type Quarters = Int where 0 <= it <= 100
type Seconds = Int where 0 <= it < 900

// Whether these clocks have struck 4 a.m. since then, which is always on a quarter hour.
fn has_struck_four(zone: Str, since: Moment, now: Moment) -> Bool {
  place = tzdata.load(zone) else panic("not a zone")
  var moment = since.round_down(15m)
  while moment + 15m <= now {
    moment += 15m
    if place.format("%H:%M", moment) == "04:00" { return true }
  }

  false
}

data LastLook { at: Moment, zone: Text }

fn LastLook.allows_another(self, zone: Str, now: Moment) -> Bool {
  has_struck_four(@zone, @at, now)
    and has_struck_four(zone, @at, now)
    and nights.evening_at(now, zone) > nights.evening_at(@at, @zone)
    and now.round_down(1m) - @at >= 12h
}

// It starts just before Chicago's clocks go forward.
test "an organizer who keeps changing the zone and trying gets just the looks that are due" (
  steps: List<(ZoneNumber, Quarters, Seconds)>,
) {
  var rig = looked_at(march(12, "18:00"))
  var last = LastLook { at: rig.now, zone: "UTC" }
  for (number, quarters, seconds) in steps {
    (zone, earlier) = (zones[number], rig.puzzle())
    expect rig.change_zone("Maya", zone) == ""
    expect rig.puzzle().dates == earlier.dates and rig.puzzle().looks == earlier.looks
    opening = rig.puzzle().next_look_at else rig.now

    rig.now += 15m * quarters + 1s * seconds
    is_due = last.allows_another(zone, rig.now)
    expect is_due == (rig.now >= opening) and is_due == (rig.reveal_as("Maya") == "")
    if is_due { last = LastLook { at: rig.now, zone } }
    next = rig.puzzle().next_look_at else panic("a look was just made or refused")
    expect last.allows_another(zone, next) and not last.allows_another(zone, next - 1ms)
  }
}

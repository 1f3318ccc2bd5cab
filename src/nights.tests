fn evening(moment: Str, zone: Str) -> Text {
  "{evening_at(time.parse(moment) else panic("not a time"), zone)}"
}

test "an evening turns over at 4 a.m. on the street's own clocks" {
  expect evening("2027-12-24T23:59:00-06:00", "America/Chicago") == "2027-12-24"
  expect evening("2027-12-25T03:59:59-06:00", "America/Chicago") == "2027-12-24"
  expect evening("2027-12-25T04:00:00-06:00", "America/Chicago") == "2027-12-25"
  expect evening("2028-01-01T00:30:00+13:00", "Pacific/Auckland") == "2027-12-31"
}

test "it's still 4 a.m. on the days that the clocks change" {
  expect evening("2027-03-14T03:59:00-05:00", "America/Chicago") == "2027-03-13"
  expect evening("2027-03-14T04:00:00-05:00", "America/Chicago") == "2027-03-14"
  expect evening("2027-11-07T03:59:00-06:00", "America/Chicago") == "2027-11-06"

  // Helsinki's clocks go back from 4 a.m. to 3.
  expect evening("2027-10-31T03:30:00+02:00", "Europe/Helsinki") == "2027-10-30"
  expect evening("2027-10-31T04:00:00+02:00", "Europe/Helsinki") == "2027-10-31"
}

// These change their clocks at midnight, by half an hour or by two, or are at odd offsets.
pub const odd_zones: [Str] = [
  "America/Havana", "America/Nuuk", "America/Santiago", "Antarctica/Troll", "Asia/Kathmandu",
  "Australia/Lord_Howe", "Europe/Helsinki", "Pacific/Chatham", "Pacific/Kiritimati",
]

test "all year, each evening follows the last, and is about a day long" {
  place = zone_named(odd_zones[each(0..odd_zones.size)])
  start = time.parse("2027-01-01T00:00:00Z") else panic("not a time")
  var tonight = evening_in(place, start), turnovers = List<Moment>()
  for quarter in 0..365 * 96 {
    now = start + 15m * quarter
    if evening_in(place, now) == tonight { continue }
    expect evening_in(place, now) == tonight.plus_days(1)
    if turnovers.last() is some(last) { expect 22h <= now - last <= 26h }
    expect place.format("%H:%M", now) == "04:00"
    tonight = evening_in(place, now)
    turnovers.push(now)
  }

  expect 364 <= turnovers.size <= 365
}

test "the next turnover is the coming 4 a.m., even if the clocks change first" {
  (now, expected) = each(
    ("2027-12-24T18:00:00-06:00", "2027-12-25T04:00:00-06:00"),
    ("2027-12-25T01:00:00-06:00", "2027-12-25T04:00:00-06:00"),
    ("2027-03-13T18:00:00-06:00", "2027-03-14T04:00:00-05:00"),
    ("2027-11-06T18:00:00-05:00", "2027-11-07T04:00:00-06:00"),
  )
  tonight = evening_at(time.parse(now) else panic("not a time"), "America/Chicago")
  night = Night { date: tonight, zone: "America/Chicago" }
  expect end_of_both(night, night, Moment.epoch()) == time.parse(expected)
}

test "two zones' evenings are both over at the later 4 a.m." {
  date = Date.parse("2027-03-01") else panic("not a date")
  (east, west) = (Night { date, zone: "Asia/Kathmandu" }, Night { date, zone: "America/Chicago" })
  (first, second) = each((east, west), (west, east))
  ending = time.parse("2027-03-02T04:00:00-06:00") else panic("not a time")
  expect end_of_both(first, second, each(Moment.epoch(), ending - 7m, ending)) == ending
  expect end_of_both(first, second, ending + 7m) == ending + 7m
}

test "a turnover is given on the street's clocks, with its year unless that's this one" {
  turnover = time.parse("2028-01-01T04:00:00+13:00") else panic("not a time")
  expect describe(turnover, turnover - 3h, "Pacific/Auckland")
    == "January 1 at 4 a.m., Pacific/Auckland time"
  expect describe(turnover, turnover - 5h, "Pacific/Auckland")
    == "January 1, 2028 at 4 a.m., Pacific/Auckland time"
}

test "any other time is given to the minute, and never later than it is" {
  (moment, expected) = each(
    ("2027-03-03T06:00:00Z", "March 3 at 12 a.m."),
    ("2027-03-03T15:05:59Z", "March 3 at 9:05 a.m."),
    ("2027-03-03T18:00:30Z", "March 3 at 12 p.m."),
    ("2027-03-15T04:59:00Z", "March 14 at 11:59 p.m."),
  )
  at = time.parse(moment) else panic("not a time")
  expect describe(at, at, "America/Chicago") == "{expected}, America/Chicago time"
}

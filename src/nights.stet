// Which evening it is on a street.
import time { Date }
import tzdata
import zone { Zone }

// An evening lasts past midnight, or a street could look at 11:59 and again at 12:01.
const turnover_hour = 4

pub fn is_zone(name: Str) -> Bool { tzdata.load(name) is not none }

fn zone_named(name: Str) -> Zone {
  tzdata.load(name) else panic("a street's zone is checked before it's saved")
}

pub fn evening_at(now: Moment, zone_name: Str) -> Date { evening_in(zone_named(zone_name), now) }

fn evening_in(place: Zone, now: Moment) -> Date {
  local = place.to_local(now)
  if local.time.hour >= turnover_hour { return local.date }
  local.date.plus_days(-1) else panic("the clock is past the first day of year 0")
}

// An evening on one zone's clocks.
pub data Night { date: Date, zone: Text }

pub fn Night.is_over(self, now: Moment) -> Bool { evening_at(now, @zone) > @date }

// Returns the first moment from `earliest` on that both are over. It steps from one quarter hour to
// the next, since a night when the clocks change is longer or shorter.
//
// A caller that has a third wait gives its end as `earliest`. Taking the later of the two answers
// couldn't be proved right, since the prover doesn't know that an evening that's over stays over.
pub fn end_of_both(first: Night, second: Night, earliest: Moment) -> Moment {
  claim first.is_over(result) and second.is_over(result) and result >= earliest

  (here, there) = (zone_named(first.zone), zone_named(second.zone))
  var moment = max(here.start_of_day(first.date) + 24h, earliest)
  while evening_in(here, moment) <= first.date or evening_in(there, moment) <= second.date {
    invariant moment >= earliest

    moment = moment.round_down(15m) + 15m
  }

  moment
}

// Gives "March 2 at 4 a.m., UTC time", with the year unless it's this one, and any minutes.
pub fn describe(moment: Moment, now: Moment, zone_name: Str) -> Text {
  place = zone_named(zone_name)
  local = place.to_local(moment)
  is_this_year = local.date.year == place.to_local(now).date.year
  day = place.format(if is_this_year { "%B %-d" } else { "%B %-d, %Y" }, moment)
  clock = place.format(if local.time.minute == 0 { "%-I" } else { "%-I:%M" }, moment)
  half = if local.time.hour < 12 { "a.m." } else { "p.m." }
  "{day} at {clock} {half}, {zone_name} time"
}

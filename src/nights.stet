// Which evening it is on a street.
import time { Date }
import tzdata

// An evening lasts past midnight, or a street could look at 11:59 and again at 12:01.
const turnover_hour = 4

pub fn is_zone(name: Str) -> Bool { tzdata.load(name) is not none }

pub fn evening_at(now: Moment, zone_name: Str) -> Date {
  zone = tzdata.load(zone_name) else panic("a street's zone is checked when it's started")
  local = zone.to_local(now)
  if local.time.hour >= turnover_hour { return local.date }
  local.date.plus_days(-1) else panic("the clock is past the first day of year 0")
}

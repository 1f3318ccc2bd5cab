// When a street may have its next look.
part of state

// The app can't know where a street really is, so its looks are this far apart in any zone.
const look_gap = 12h

// All that the next look waits for. If the zone has changed since the last, its evening has to end
// on the old clocks and on the new, or changing it would buy a look.
data LookWait { on_old_clocks: Night, on_new_clocks: Night, gap_ends: Moment? }

// Returns none if the street has never looked.
fn State.look_wait(self, street_id: Str, street: Street) -> LookWait? {
  date = try @last_evening(street_id)
  made = @evenings.get((street_id, date))?.timing else return untimed_wait(date, street)

  // A date only has room for one look, and the new clocks may give the last one a later date.
  new_date = max(date, nights.evening_at(made.at, street.zone))
  LookWait {
    on_old_clocks: Night { date, zone: made.zone },
    on_new_clocks: Night { date: new_date, zone: street.zone },
    gap_ends: (made.at + look_gap).round_up(1m),  // so that the time the street is told is exact
  }
}

// A look that has no saved time is from before zones could be changed. So it was made in the
// street's starting zone, and there's nothing to count the gap from.
fn untimed_wait(date: Date, street: Street) -> LookWait {
  LookWait {
    on_old_clocks: Night { date, zone: street.starting_zone() },
    on_new_clocks: Night { date, zone: street.zone },
    gap_ends: none,
  }
}

fn LookWait.is_over(self, now: Moment) -> Bool {
  is_in_gap = @gap_ends is some(end) and now < end
  not is_in_gap and @on_old_clocks.is_over(now) and @on_new_clocks.is_over(now)
}

pub fn State.must_wait(self, street_id: Str, street: Street, now: Moment) -> Bool {
  spec has_used_date = @has_looked(street_id, nights.evening_at(now, street.zone))
  spec is_early = has_used_date or @has_just_looked(street_id, now)
  claim if is_early { result }
  claim if @is_in_last_look_zone(street_id, street) { result == is_early }

  wait = @look_wait(street_id, street) else return false
  not wait.is_over(now)
}

// Returns when the street's next look opens, or none if it already has.
pub fn State.next_look_at(self, street_id: Str, street: Street, now: Moment) -> Moment? {
  claim (result is not none) == @must_wait(street_id, street, now)
  claim if result is some(opening) { not @must_wait(street_id, street, opening) }

  wait = try @look_wait(street_id, street)
  if wait.is_over(now) { return none }

  // With no gap to wait for, only the two evenings can keep the look from being now.
  earliest = wait.gap_ends else now
  nights.end_of_both(wait.on_old_clocks, wait.on_new_clocks, earliest)
}

// Returns the latest date that has a look, at any puzzle.
fn State.last_evening(self, street_id: Str) -> Date? {
  claim if result is some(last) { @evenings.row((street_id, last)) is not none }
  claim every date: Date {
    if @evenings.row((street_id, date)) is not none { result is some(last) and date <= last }
  }

  @evenings.all().under(street_id).reversed().limit(1).keys().first().map(key => key.1)
}

// A later date counts too, in case the server's clock is put back.
pub fn State.has_looked(self, street_id: Str, tonight: Date) -> Bool {
  claim result == any date: Date {
    date >= tonight and @evenings.row((street_id, date)) is not none
  }

  @last_evening(street_id) is some(last) and last >= tonight
}

// ## For the claims
// These restate the wait in order to check it, so they don't share LookWait or look_gap.

// Whether the street's last look, if any, was made and dated in the zone that it's in today.
spec fn State.is_in_last_look_zone(self, street_id: Str, street: Street) -> Bool {
  last = @last_evening(street_id) else return true
  match @evenings.row((street_id, last))?.timing {
    some(made) => made.zone == street.zone and nights.evening_at(made.at, street.zone) == last
    none => street.starting_zone() == street.zone
  }
}

// Whether the street's last look has a saved time, and its 12 hours aren't over.
spec fn State.has_just_looked(self, street_id: Str, now: Moment) -> Bool {
  last = @last_evening(street_id) else return false
  @evenings.row((street_id, last))?.timing is some(made) and now < (made.at + 12h).round_up(1m)
}

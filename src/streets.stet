// Starting a street, and what its organizer does to the street as a whole.
import calls { Edit }
import time { Date }
import server/backend { Tx, User }
import ./access { Viewer }
import ./account
import ./nights
import ./state { State }

pub type PlaceName = state.PlaceName

pub data Street {
  key id: Text,
  name: PlaceName,
  organizer: Text,
  zone: Text,
  household_count: Int,
  is_organizer: Bool,
}

export query mine(user: User, db: State) -> List<Street> {
  claim if succeeds {
    every street in result { access.is_on_street(db, user.id, street.id) }
  }

  access.streets_of(db, user).map(viewer => shown(db, viewer))
}

export query one(user: User, db: State, id: Text) -> Street {
  claim succeeds == access.is_on_street(db, user.id, id)

  shown(db, access.viewer(db, user, id))
}

fn shown(db: State, viewer: Viewer) -> Street {
  Street {
    id: viewer.street_id,
    name: viewer.street.name,
    organizer: account.name_of(db, viewer.street.organizer_id),
    zone: viewer.street.zone,
    household_count: db.households.count_under(viewer.street_id),
    is_organizer: viewer.is_organizer(),
  }
}

// Returns the new street's id.
export mutation start(
  user: User,
  edit db: State,
  edit tx: Tx,
  name: PlaceName,
  zone: Text,
) -> Text {
  check_zone(zone)
  access.count_addition(edit db, tx)
  id = tx.new_id()
  db.streets.insert(id, state.Street { name, organizer_id: user.id, zone, invitation: tx.new_id() })
  id
}

fn check_zone(zone: Str) {
  if not nights.is_zone(zone) {
    fail calls.invalid("Enter a time zone such as America/Chicago.", field: "zone")
  }
}

export mutation rename(user: User, edit db: State, id: Text, name: Edit<PlaceName>) -> PlaceName {
  street = access.organizer(db, user, id).street
  new_name = name.over(street.name)
  db.streets.put(id, state.Street { ..street, name: new_name })
  new_name
}

// Whether the evening of the street's last look isn't over, on the clocks that it was made by.
spec fn is_still_last_evening(db: State, id: Str, street: state.Street, now: Moment) -> Bool {
  any date: Date {
    db.evenings.row((id, date)) is some(last)
      and every later: Date { later <= date or db.evenings.row((id, later)) is none }
      and nights.evening_at(now, last.timing?.zone else street.starting_zone()) <= date
  }
}

export mutation change_zone(user: User, edit db: State, id: Text, zone: Edit<Text>) -> Text {
  claim if succeeds {
    (old db).streets.row(id) is some(earlier)
      and earlier.organizer_id == user.id
      and db.streets.row(id)
        == state.Street { ..earlier, zone: result, first_zone: earlier.starting_zone() }
  }

  // So past evenings, the puzzle, its switches, ready marks, plans and knocks are as they were.
  claim identical(db, State { ..old db, streets: db.streets })
  claim db.streets.differs_only_at(old db.streets, id)

  // No zone buys a second look while the last one's evening lasts where it was made.
  claim if (old db).streets.row(id) is some(earlier) and db.streets.row(id) is some(street) {
    every now: Moment {
      if db.must_wait(id, street, now) returns has_to_wait {
        has_to_wait or not is_still_last_evening(old db, id, earlier, now)
      }
    }
  }

  street = access.organizer(db, user, id).street
  new_zone = zone.over(street.zone)
  check_zone(new_zone)
  db.streets.put(id, state.Street { ..street, zone: new_zone, first_zone: street.starting_zone() })
  new_zone
}

export mutation replace_link(user: User, edit db: State, edit tx: Tx, id: Text) {
  street = access.organizer(db, user, id).street
  db.streets.put(id, state.Street { ..street, invitation: tx.new_id() })
}

export mutation hand_over(user: User, edit db: State, edit tx: Tx, id: Text, person_id: Text) {
  street = access.organizer(db, user, id).street
  if db.household_of(id, person_id) is none {
    fail calls.invalid("Only someone who lives on the street can take over.")
  }

  if not state.can_sign_in(tx.members, person_id) {
    fail calls.invalid("They can't sign in, so they couldn't deal or reveal.")
  }

  give_job(edit db, edit tx, id, street, person_id)
}

export mutation take_over(user: User, edit db: State, edit tx: Tx, id: Text) {
  // Any other resident gets the job while the organizer is missing, and at no other time.
  claim succeeds
    == ((old db).residents.row((id, user.id)) is not none
      and (old db).streets.row(id)?.organizer_id != user.id
      and (old db).is_organizer_missing((old tx).members, id, old tx.now))
  claim if succeeds { db.streets.row(id)?.organizer_id == user.id }

  street = access.other_resident(db, user, id).street
  if not db.is_organizer_missing(tx.members, id, tx.now) {
    organizer = account.name_of(db, street.organizer_id)
    fail calls.forbidden("{organizer} organizes the street, and isn't missing.")
  }

  give_job(edit db, edit tx, id, street, user.id)
}

// The link is replaced, so that the old organizer can no longer invite anyone.
fn give_job(edit db: State, edit tx: Tx, id: Str, street: state.Street, person_id: Str) {
  db.streets.put(id, state.Street { ..street, organizer_id: person_id, invitation: tx.new_id() })
  if person_id != street.organizer_id { db.answer_organizer_knock(id) }
}

// Whether any row is about this street. A new table won't compile until it's listed here.
spec fn has_trace_of(db: State, id: Str) -> Bool {
  State {
    names: _,
    tallies: _,
    streets,
    households,
    residents,
    puzzles,
    tangles,
    hands,
    evenings,
    messages,
    organizer_knocks,
    household_knocks,
  } = db

  streets.row(id) is not none
    or households.count_in(:under(id)) > 0
    or residents.count_in(:under(id)) > 0
    or puzzles.count_in(:under(id)) > 0
    or tangles.has_street(id)
    or hands.count_in(:under(id)) > 0
    or evenings.count_in(:under(id)) > 0
    or messages.count_in(:under(id)) > 0
    or organizer_knocks.row(id) is not none
    or household_knocks.count_in(:under(id)) > 0
}

export mutation delete(user: User, edit db: State, id: Text) {
  claim if succeeds { not has_trace_of(db, id) }

  _ = access.organizer(db, user, id)
  db.streets.remove(id)
  _ = db.households.remove_range(:under(id))
  _ = db.residents.remove_range(:under(id))
  _ = db.puzzles.remove_range(:under(id))
  db.tangles.remove_street(id)
  _ = db.hands.remove_range(:under(id))
  _ = db.evenings.remove_range(:under(id))
  _ = db.messages.remove_range(:under(id))
  db.organizer_knocks.remove(id)
  _ = db.household_knocks.remove_range(:under(id))
}

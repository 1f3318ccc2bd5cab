// Who lives on a street, and how they move in and out.
import calls
import server/backend { Request, Tx, User }
import server/members { Members }
import ../share/lights { max_houses }
import ./access { Viewer }
import ./account
import ./state { Resident, State, database }

pub type PlaceName = state.PlaceName

pub data Neighbor { key id: Text, name: Text, is_me: Bool, may_remove: Bool }
pub data Household { key id: Text, name: PlaceName, people: List<Neighbor>, is_mine: Bool }

// Whether someone lives in the household that this link opens.
spec fn lives_behind(db: State, street_id: Str, user_id: Str, code: Str) -> Bool {
  db.residents.row((street_id, user_id)) is some(resident)
    and db.households.row((street_id, resident.household_id))?.invitation == code
}

// Each link's code is only there for those who may hand it out.
pub data Neighborhood {
  households: List<Household>,
  street_invitation: Text?,
  household_invitation: Text?,
}

export query list(user: User, db: State, street_id: Text) -> Neighborhood {
  claim succeeds == access.is_on_street(db, user.id, street_id)

  // The street's link only goes to its organizer, and a household's to those who live there.
  claim if succeeds and result.street_invitation is some(code) {
    db.streets.row(street_id) is some(street)
      and street.organizer_id == user.id
      and street.invitation == code
  }

  claim if succeeds and result.household_invitation is some(code) {
    lives_behind(db, street_id, user.id, code)
  }

  viewer = access.viewer(db, user, street_id)
  Neighborhood {
    households: db.households.all().under(street_id).map(row => Household {
      id: row.key().1,
      name: row.value().name,
      people: neighbors_in(db, viewer, row.key().1),
      is_mine: viewer.household_id == row.key().1,
    }),
    street_invitation: viewer.street_invitation(),
    household_invitation: viewer.household_invitation(db),
  }
}

fn neighbors_in(db: State, viewer: Viewer, household_id: Str) -> List<Neighbor> {
  removable = Set.of(viewer.removable_people(db))
  db.people_in(viewer.street_id, household_id).map(id => Neighbor {
    id,
    name: account.name_of(db, id),
    is_me: id == viewer.id,
    may_remove: removable.has(id),
  })
}

// ## Accounts that are disabled

// `people` has the ids of those who can't sign in.
pub data Lockouts { people: List<Text> }

// This is apart from `list` because a query that takes `db` can't read the accounts.
export query lockouts(user: User, request: Request, street_id: Text) -> Lockouts {
  accounts = database.members()
  database.read(request, db => lockouts_on(db, accounts, user, street_id))
}

pub fn lockouts_on(db: State, accounts: Members, user: User, street_id: Str) -> Lockouts {
  claim succeeds == access.is_on_street(db, user.id, street_id)

  // A street isn't told about anyone else's account.
  claim if succeeds {
    every id in result.people { db.residents.row((street_id, id)) is not none }
  }

  _ = access.viewer(db, user, street_id)
  residents = db.residents.all().under(street_id).keys().map(key => copy key.1)
  Lockouts { people: residents.filter(id => not state.can_sign_in(accounts, id)) }
}

// ## Moving in

// `household` is none if the link is for a new one. `my_street_id` is only there for someone who
// already lives on the street.
pub data Invitation { street: Text, organizer: Text, household: Text?, my_street_id: Text? }

export query invitation(user: User, db: State, code: Text) -> Invitation {
  invited = access.opened_by(db, code)
  Invitation {
    street: invited.street.name,
    organizer: account.name_of(db, invited.street.organizer_id),
    household: invited.household.map(((_, household)) => Text(household.name)),
    my_street_id: db.household_of(invited.street_id, user.id).map(_ => copy invited.street_id),
  }
}

// Starts a household by the street's link, and returns the street's id.
export mutation move_in(
  user: User,
  edit db: State,
  edit tx: Tx,
  code: Text,
  name: PlaceName,
) -> Text {
  // The street's link never lets anyone into a household that's already there.
  claim if succeeds {
    (old db).streets.row(result)?.invitation == code
      and db.residents.differs_only_at((old db).residents, (result, old tx.user_id))
      and db.residents.row((result, old tx.user_id)) is some(resident)
      and (old db).households.row((result, resident.household_id)) is none
  }

  access.Invited { street_id, household, .. } = access.opened_by(db, code)
  if household is not none { fail calls.invalid("That link is for joining a household.") }
  if db.households.count_under(street_id) >= max_houses {
    fail calls.invalid("The street's {max_houses} houses are taken. Ask one for its own link.")
  }

  id = tx.new_id()
  settle(edit db, tx, street_id, id)
  db.households.insert((street_id, id), state.Household { name, invitation: tx.new_id() })
  street_id
}

// Joins a household by its own link, and returns the street's id.
export mutation join(user: User, edit db: State, edit tx: Tx, code: Text) -> Text {
  claim if succeeds {
    lives_behind(db, result, old tx.user_id, code)
      and db.residents.differs_only_at((old db).residents, (result, old tx.user_id))
      and identical(db.households, (old db).households)
  }

  access.Invited { street_id, household, .. } = access.opened_by(db, code)
  (id, _) = household else fail calls.invalid("That link is for starting a household.")
  settle(edit db, tx, street_id, id)
  street_id
}

fn settle(edit db: State, tx: Tx, street_id: Str, household_id: Str) {
  if db.residents.has((street_id, tx.user_id)) {
    fail calls.invalid("You already live on this street.")
  }

  // If the clock has been put back, a newcomer mustn't become first, and able to remove the others.
  last_arrival = db.residents.all().under(street_id).map(row => row.value().since).max()
  since = max(tx.now, (last_arrival else Moment.epoch()) + 1ms)
  db.residents.insert((street_id, tx.user_id), Resident { household_id, since })
}

// ## A household's own affairs

export mutation rename(
  user: User,
  edit db: State,
  street_id: Text,
  name: calls.Edit<PlaceName>,
) -> PlaceName {
  key = (street_id, access.viewer(db, user, street_id).home())
  var household = db.households.get(key) else panic("a resident's household exists")
  household.name = name.over(household.name)
  db.households.put(key, household)
  household.name
}

export mutation replace_link(user: User, edit db: State, edit tx: Tx, street_id: Text) {
  change_locks(edit db, edit tx, street_id, access.viewer(db, user, street_id).home())
}

fn change_locks(edit db: State, edit tx: Tx, street_id: Str, id: Str) {
  code = tx.new_id()
  _ = db.households.update((street_id, id), household => { household.invitation = code })
}

// ## Moving out

// The household goes with its last person.
export mutation move_out(user: User, edit db: State, edit tx: Tx, street_id: Text) {
  id = access.viewer(db, user, street_id).home()
  db.residents.remove((street_id, user.id))
  if db.people_in(street_id, id).is_empty() {
    close_house(edit db, street_id, id)
  } else {
    change_locks(edit db, edit tx, street_id, id)
  }
}

export mutation remove_person(
  user: User,
  edit db: State,
  edit tx: Tx,
  street_id: Text,
  person_id: Text,
) {
  viewer = access.viewer(db, user, street_id)
  viewer.check_may_remove(db, person_id)
  db.residents.remove((street_id, person_id))
  change_locks(edit db, edit tx, street_id, viewer.home())

  // The household isn't left empty, since the one who asked still lives there.
  prove db.lives_in(street_id, user.id, viewer.household_id else "")
  prove (old db).lives_in(street_id, person_id, viewer.household_id else "")
}

// The street's link is replaced too, or they could move straight back in.
export mutation remove(user: User, edit db: State, edit tx: Tx, street_id: Text, id: Text) {
  claim if succeeds {
    every person_id: Text { not db.lives_in(street_id, person_id, id) }
  }

  // It answers a knock for the organizer, even if the household is their own.
  claim if succeeds { db.has_answered_organizer_knock(old db, street_id) }

  viewer = access.organizer(db, user, street_id)
  if not db.households.has((street_id, id)) {
    fail calls.not_found("That household has already left.")
  }

  for person_id in db.people_in(street_id, id) {
    invariant every key: (Text, Text) {
      identical(db.residents.row(key), (old db).residents.row(key))
        or (db.residents.row(key) is none
          and key.0 == street_id
          and (old db).lives_in(street_id, key.1, id))
    }

    db.residents.remove((street_id, person_id))
  }

  close_house(edit db, street_id, id)
  db.streets.put(street_id, state.Street { ..viewer.street, invitation: tx.new_id() })
  db.answer_organizer_knock(street_id)
}

// Nobody could set an empty house's switches, and the target would be out of reach.
fn close_house(edit db: State, street_id: Str, id: Str) {
  if db.running_puzzle(street_id) is some(puzzle) and puzzle.is_in_play(id) {
    fail calls.invalid(
      if puzzle.can_spare_one() {
        "The puzzle needs this household's switches until it sits out, or the puzzle is over."
      } else {
        "The puzzle needs this household's switches until the puzzle is over."
      }
    )
  }

  keep_name(edit db, street_id, id)
  db.households.remove((street_id, id))
  db.household_knocks.remove((street_id, id))
}

// A house that sits out stays in the puzzle, and may have been renamed since the deal.
fn keep_name(edit db: State, street_id: Str, id: Str) {
  var puzzle = db.running_puzzle(street_id) else return
  house = puzzle.house_of(id) else return
  puzzle.lots[house].name = db.households.get((street_id, id))?.name else return
  db.puzzles.put((street_id, db.latest_puzzle(street_id)), puzzle)
}

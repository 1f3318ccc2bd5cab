// Who may see and do what. Queries and mutations get their rows from these functions, and don't
// test the user themselves.
import calls
import time
import server/backend { Tx, User }
import ../share/lights { Switch, Wiring }
import ./state { Household, Message, Puzzle, State, Street, Tally }

// Someone who organizes a street or lives on it. Only this module can make one.
pub check Viewer {
  pub readonly id: Text,
  pub readonly street_id: Text,
  pub readonly street: Street,
  pub readonly household_id: Text?,
}

pub spec fn is_on_street(db: State, user_id: Str, street_id: Str) -> Bool {
  db.streets.row(street_id) is some(street)
    and (street.organizer_id == user_id or db.residents.row((street_id, user_id)) is not none)
}

// A stranger is told the same as if there were no such street.
pub fn viewer(db: State, user: User, street_id: Str) -> Viewer {
  // Everyone on the street gets in, and nobody else does.
  claim succeeds == is_on_street(db, user.id, street_id)

  household_id = db.household_of(street_id, user.id)
  if db.streets.get(street_id) is some(street)
      and (street.organizer_id == user.id or household_id is not none) {
    return Viewer { id: user.id, street_id, street, household_id }
  }

  fail calls.not_found("That street has been deleted, or you aren't on it.")
}

pub fn Viewer.is_organizer(self) -> Bool { @street.organizer_id == @id }

pub fn organizer(db: State, user: User, street_id: Str) -> Viewer {
  found = viewer(db, user, street_id)
  if not found.is_organizer() { fail calls.forbidden("Only the organizer can do that.") }
  found
}

// Anyone on the street but its organizer.
pub fn other_resident(db: State, user: User, street_id: Str) -> Viewer {
  found = viewer(db, user, street_id)
  if found.is_organizer() { fail calls.forbidden("You're the organizer yourself.") }
  found
}

pub fn streets_of(db: State, user: User) -> List<Viewer> {
  organized = db.streets.all_with_key(it => it.organizer, user.id).keys()
  lived_on = db.residents.all_with_key(it => it.user, user.id).keys().map(key => copy key.0)
  Set.of(organized + lived_on).keys().sorted().map(street_id => viewer(db, user, street_id))
}

// Call this for each new street, puzzle or message.
pub fn count_addition(edit db: State, tx: Tx) {
  added = db.added_today(tx.user_id, tx.now)
  if added >= state.max_daily_additions {
    fail calls.invalid("That's as much as one account can add in a day. Please try again tomorrow.")
  }

  db.tallies.put(tx.user_id, Tally { day: time.date(tx.now), count: added + 1 })
}

// ## Households

// Returns the id of the viewer's household.
pub fn Viewer.home(self) -> Text {
  @household_id else fail calls.forbidden("You don't have a household on this street.")
}

// Whoever has been in a household longest can remove the others, in case its link gets out.
pub fn Viewer.removable_people(self, db: State) -> List<Text> {
  // They only ever remove a housemate, so the house isn't left empty.
  claim every person_id in result {
    person_id != @id
      and @household_id is some(home)
      and db.lives_in(@street_id, @id, home)
      and db.lives_in(@street_id, person_id, home)
  }

  people = db.people_in(@street_id, @household_id else return [])
  if people.first() == @id { people.filter(person_id => person_id != @id) } else { [] }
}

pub fn Viewer.check_may_remove(self, db: State, person_id: Str) {
  if not @removable_people(db).has(person_id) {
    fail calls.forbidden("Only a household's first person can remove someone who lives there.")
  }
}

// ## Puzzles

pub fn Viewer.check_holds(self, puzzle: Puzzle, switch: Switch) {
  if @household_id is some(id)
      and puzzle.house_of(id) is some(house)
      and puzzle.shape.hand(house).has(switch) {
    return
  }

  fail calls.forbidden("Only a switch's own household can set it.")
}

pub fn Viewer.check_may_sit_out(self, db: State, tx: Tx, household_id: Str) {
  if @household_id == household_id { return }
  if not @is_organizer() {
    fail calls.forbidden("Only its own people or the organizer can sit a household out.")
  }

  if not db.is_household_missing(tx.members, @street_id, household_id, tx.now) {
    fail calls.forbidden("That household isn't missing. It has 48 hours to answer a knock.")
  }
}

// This is the only way that a wiring reaches anyone.
pub fn Viewer.finished_wiring(self, db: State, number: Int) -> Wiring? {
  spec is_over =
    db.puzzles.row((@street_id, number)) is some(ended) and ended.outcome is not :running
  claim if result is not none { is_over }
  claim if is_over {
    identical(result, db.tangles.saved(@street_id, number)?.wiring)
  }

  puzzle = try db.puzzles.get((@street_id, number))
  if puzzle.outcome is :running { return none }
  db.tangles.read(@street_id, number)?.wiring
}

// ## Knocks

pub fn Viewer.may_knock_for(self, household_id: Str) -> Bool {
  @is_organizer() and @household_id != household_id
}

pub fn Viewer.check_may_knock_for(self, household_id: Str) {
  if not @may_knock_for(household_id) {
    fail calls.forbidden("You can't knock for your own household.")
  }
}

pub fn Viewer.is_knocked_for(self, db: State) -> Bool {
  (@is_organizer() and db.open_organizer_knock(@street_id) is not none)
    or (@household_id is some(id) and db.open_household_knock(@street_id, id) is not none)
}

// An organizer who has a household may be knocked for in both ways, and this answers both.
pub fn Viewer.answer_knocks(self, edit db: State) {
  if @is_organizer() { db.answer_organizer_knock(@street_id) }
  if @household_id is some(id) { db.answer_household_knock(@street_id, id) }
}

// ## Messages

pub fn Viewer.may_remove_message(self, message: Message) -> Bool {
  message.author_id == @id or @is_organizer()
}

// ## Invitations

pub fn Viewer.street_invitation(self) -> Text? {
  if @is_organizer() { @street.invitation } else { none }
}

// The organizer doesn't get other households' links, which would let them set those switches.
pub fn Viewer.household_invitation(self, db: State) -> Text? {
  db.households.get((@street_id, try @household_id))?.invitation
}

// What a link lets its holder into. `household` has an id too, and is none for the street's link.
pub data Invited { street_id: Text, street: Street, household: (Text, Household)? }

pub fn opened_by(db: State, code: Str) -> Invited {
  if db.streets.find(it => it.invitation, code) is some((street_id, street)) {
    return Invited { street_id, street, household: none }
  }

  if db.households.find(it => it.invitation, code) is some(((street_id, id), household))
      and db.streets.get(street_id) is some(street) {
    return Invited { street_id, street, household: (id, household) }
  }

  fail calls.not_found("That invitation no longer works. Ask for a new link.")
}

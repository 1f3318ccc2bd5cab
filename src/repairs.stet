// Puts right what an earlier release saved. main runs this at each start, and no call does.
import ./state { Message, State }

// An earlier release left a knock open when someone that it was for wrote to the street.
pub fn answer_knocks_by_saved_messages(edit db: State) {
  streets = db.organizer_knocks.all().keys().filter(id => has_organizer_written_back(db, id))
  homes =
    db.household_knocks.all().keys().filter(key => has_household_written_back(db, key.0, key.1))
  for street_id in streets { db.answer_organizer_knock(street_id) }
  for (street_id, id) in homes { db.answer_household_knock(street_id, id) }
}

pub fn has_organizer_written_back(db: State, street_id: Str) -> Bool {
  knock = db.open_organizer_knock(street_id) else return false
  street = db.streets.get(street_id) else return false
  messages_after(db, street_id, knock.at).any(message => message.author_id == street.organizer_id)
}

pub fn has_household_written_back(db: State, street_id: Str, household_id: Str) -> Bool {
  knock = db.open_household_knock(street_id, household_id) else return false
  messages_after(db, street_id, knock.at).any(message => {
    author = db.residents.get((street_id, message.author_id)) else return false
    author.household_id == household_id and author.since <= message.sent
  })
}

fn messages_after(db: State, street_id: Str, moment: Moment) -> List<Message> {
  db.messages.all().under(street_id).values().filter(message => message.sent > moment)
}

// What the server saves, and how to read it. Its parts say when a street may look, who is missing,
// and which rules every change has to follow.
part look_wait, missing, rules

import time { Date }
import server/members { Members }
import server/saved_state
import server/store
import ../share/dealing { Tangle }
import ../share/lights { Bulbs, House, Look, Shape, Switch, Switches }
import ./nights { Night }
import ./repairs
import ./roles { Role }
import ./tangles { Tangles }

// A form shows the message that follows each `where`.
pub type UserName = Text
  where not it.is_blank() and it.char_count() <= 100, "Enter a name of up to 100 characters."

pub type PlaceName = Text
  where not it.is_blank() and it.char_count() <= 40, "Enter a name of up to 40 characters."

pub type MessageText = Text
  where not it.is_blank() and it.char_count() <= 500, "Write a message of up to 500 characters."

// `zone` names the time zone that the street's evenings are counted in. Whoever has `invitation`
// can move in as a new household. `first_zone` is none until the zone is changed.
pub data Street {
  name: PlaceName,
  organizer_id: Text,
  zone: Text,
  invitation: Text,
  first_zone: Text? = none,
}

// A look that has no `timing` was made in this zone.
pub fn Street.starting_zone(self) -> Text { @first_zone else @zone }

pub data StreetIndexes { organizer: store.Index<Text>, invitation: store.Index<Text> }

pub StreetIndexes is store.Indexes<Text, Street> {
  fn add_keys(edit self, _id: Text, street: Street) {
    @organizer.add(street.organizer_id)
    @invitation.add_unique(street.invitation)
  }
}

// Whoever has `invitation` can join the household, and so set its switches.
pub data Household { name: PlaceName, invitation: Text }

pub data HouseholdIndexes { invitation: store.Index<Text> }

pub HouseholdIndexes is store.Indexes<(Text, Text), Household> {
  fn add_keys(edit self, _key: (Text, Text), household: Household) {
    @invitation.add_unique(household.invitation)
  }
}

pub data Resident { household_id: Text, since: Moment }

pub data ResidentIndexes { user: store.Index<Text> }

pub ResidentIndexes is store.Indexes<(Text, Text), Resident> {
  fn add_keys(edit self, key: (Text, Text), _resident: Resident) { @user.add(key.1) }
}

// A house in a puzzle. It keeps the household's name, in case they move out afterward.
pub data Lot { household_id: Text, name: PlaceName, is_sitting_out: Bool = false }

pub type Outcome = running | solved | given_up

// All of a puzzle that the street may see.
pub data Puzzle { shape: Shape, lots: List<Lot>, target: Bulbs, outcome: Outcome = :running }
  where lots.size == shape.houses

pub fn are_different_households(lots: [Lot]) -> Bool {
  every house in 0..lots.size {
    every earlier in 0..house { lots[earlier].household_id != lots[house].household_id }
  }
}

pub fn Puzzle.house_of(self, household_id: Str) -> House? {
  claim (result is none) == every lot in @lots { lot.household_id != household_id }
  claim if result is some(house) { @lots.get(house)?.household_id == household_id }

  @lots.find_where(lot => lot.household_id == household_id).map(place => House(place))
}

pub fn Puzzle.sits_out(self, household_id: Str) -> Bool {
  @lots.any(lot => lot.household_id == household_id and lot.is_sitting_out)
}

pub fn Puzzle.is_in_play(self, household_id: Str) -> Bool {
  @house_of(household_id) is not none and not @sits_out(household_id)
}

const min_in_play = 2

pub fn Puzzle.count_in_play(self) -> Size { @lots.count(lot => not lot.is_sitting_out) }

// Whether enough households would be left if one more sat out.
pub fn Puzzle.can_spare_one(self) -> Bool { @count_in_play() > min_in_play }

// The switches of the households that sit out.
pub fn Puzzle.fixed(self) -> Switches {
  claim every switch: Switch {
    lights.has(result, switch) == (@lots.get(lights.house_of(switch))?.is_sitting_out == true)
  }

  var fixed: Switches = 0
  for house, lot in @lots {
    invariant every switch: Switch {
      lights.has(fixed, switch)
        == (lights.house_of(switch) < house and @lots[lights.house_of(switch)].is_sitting_out)
    }

    if lot.is_sitting_out { fixed = lights.with_hand(fixed, house, u64.max_value()) }
  }

  fixed
}

// How a household has set its switches, and the number of the evening that it's ready for.
pub data Hand { on: Switches = 0, ready_for: Int? = none }

// A street's id, a puzzle's number and a household's id.
pub type HandKey = (Text, Int, Text)

// When a look was revealed, and the street's time zone then.
pub data Timing { at: Moment, zone: Text }

// `timing` is none if the look is from before a street's zone could be changed.
pub data Evening { puzzle: Int, look: Look, timing: Timing? = none }

// How someone suggests that the whole street sets its switches for one evening.
pub data Plan { puzzle: Int, evening: Int, switches: Switches }

pub data Message { author_id: Text, text: MessageText, sent: Moment, plan: Plan? = none }

// The last knock is kept after it ends, since the next has to wait for it. The organizer's also
// counts as answered once the job changes hands.
pub data Knock { at: Moment, is_answered: Bool = false }

// This ends by itself when that puzzle does, or the household sits out.
pub data HouseholdKnock { puzzle: Int, knock: Knock }

// How many streets, puzzles and messages someone added on the last day, in UTC, that they added
// any.
pub data Tally { day: Date, count: Size }

// Anyone can join, and nothing is saved for any street once the server's memory is full.
pub const max_daily_additions = 500

// Apart from `names` and `tallies`, each table's key begins with a street's id.
pub type State {
  // By user id. Show these to others, and not email addresses.
  pub names: store.Table<Text, UserName> = store.Table(),
  pub tallies: store.Table<Text, Tally> = store.Table(),  // by user id
  pub streets: store.Table<Text, Street, store.InMemory, StreetIndexes> = store.Table(),

  // By household id, which is also the order that they moved in.
  pub households: store.Table<(Text, Text), Household, store.InMemory, HouseholdIndexes> =
    store.Table(),

  // By user id, so nobody can live in two households on one street.
  pub residents: store.Table<(Text, Text), Resident, store.InMemory, ResidentIndexes> =
    store.Table(),

  // By number, from 1.
  pub puzzles: store.Table<(Text, Int), Puzzle> = store.Table(),
  pub tangles: Tangles = tangles.empty(),

  // A household that has no row has left its switches off.
  pub hands: store.Table<HandKey, Hand> = store.Table(),

  // By date, so a street has room for just one look each evening, whatever the puzzle.
  pub evenings: store.Table<(Text, Date), Evening> = store.Table(),

  pub messages: store.Table<(Text, Text), Message> = store.Table(),  // by id, oldest first

  pub organizer_knocks: store.Table<Text, Knock> = store.Table(),
  pub household_knocks: store.Table<(Text, Text), HouseholdKnock> = store.Table(),
}

pub State is store.Tables { tangles as store.flat }

pub const database = saved_state.Database<State>.new()

// Users sign in with an email address that they've shown is theirs. Their session is in a cookie.
pub const store_options: saved_state.Options = saved_state.Options {
  members: members.Options {
    token_transport: :cookie,
    names: :confirmed_emails,
    top_role: Role.admin.rank(),  // So that an admin who leaves can be removed by another.
  },
}

// ## Reading rows

pub fn State.added_today(self, user_id: Str, now: Moment) -> Size {
  tally = @tallies.get(user_id) else return 0
  if tally.day == time.date(now) { tally.count } else { 0 }
}

pub fn State.household_of(self, street_id: Str, user_id: Str) -> Text? {
  @residents.get((street_id, user_id))?.household_id
}

pub spec fn State.lives_in(self, street_id: Str, user_id: Str, household_id: Str) -> Bool {
  @residents.row((street_id, user_id))?.household_id == household_id
}

// Returns their user ids, starting with whoever has lived there longest.
pub fn State.people_in(self, street_id: Str, household_id: Str) -> List<Text> {
  claim every user_id: Text {
    result.has(user_id) == @lives_in(street_id, user_id, household_id)
  }

  everyone = @residents.all().under(street_id).to_list()
  prove every (key, resident) in everyone { key.0 == street_id and @residents.row(key) == resident }
  prove every user_id: Text {
    if @residents.row((street_id, user_id)) is some(resident) {
      everyone.has(((street_id, user_id), resident))
    }
  }

  people = everyone
    .filter(((_, resident)) => resident.household_id == household_id)
    .sorted_by(((_, resident)) => resident.since)
  prove every (key, _) in people { @lives_in(street_id, key.1, household_id) }
  prove every user_id: Text {
    if @residents.row((street_id, user_id)) is some(resident)
        and resident.household_id == household_id {
      people.has(((street_id, user_id), resident))
    }
  }

  people.map(((key, _)) => copy key.1)
}

pub fn State.house_name(self, street_id: Str, lot: Lot) -> Text {
  @households.get((street_id, lot.household_id))?.name else lot.name
}

// This is 0 until a puzzle has been dealt.
pub fn State.latest_puzzle(self, street_id: Str) -> Int { @puzzles.count_under(street_id) }

pub fn State.running_puzzle(self, street_id: Str) -> Puzzle? {
  puzzle = try @puzzles.get((street_id, @latest_puzzle(street_id)))
  if puzzle.outcome is :running { puzzle } else { none }
}

pub fn State.hand(self, key: HandKey) -> Hand { @hands.get(key) else Hand {} }

// A switch is as its own household left it, whatever the others have saved.
pub spec fn State.is_on(self, street_id: Str, number: Int, puzzle: Puzzle, switch: Switch) -> Bool {
  puzzle.lots.get(lights.house_of(switch)) is some(lot)
    and lights.has(@hand((street_id, number, lot.household_id)).on, switch)
}

// How the whole street has set its switches.
pub fn State.switches(self, street_id: Str, number: Int, puzzle: Puzzle) -> Switches {
  claim every switch: Switch {
    lights.has(result, switch) == @is_on(street_id, number, puzzle, switch)
  }

  var on: Switches = 0
  for house, lot in puzzle.lots {
    invariant every switch: Switch {
      lights.has(on, switch)
        == (lights.house_of(switch) < house and @is_on(street_id, number, puzzle, switch))
    }

    on = lights.with_hand(on, house, @hand((street_id, number, lot.household_id)).on)
  }

  on
}

pub spec fn State.has_seen(self, street_id: Str, number: Int, look: Look) -> Bool {
  any date: Date {
    @evenings.row((street_id, date)) is some(evening)
      and evening.puzzle == number
      and evening.look == look
  }
}

// Returns a puzzle's looks and their dates, oldest first.
pub fn State.evenings_of(self, street_id: Str, number: Int) -> List<(Date, Look)> {
  claim every date: Date, look: Look {
    result.has((date, look))
      == (@evenings.row((street_id, date)) is some(evening)
        and evening.puzzle == number
        and evening.look == look)
  }

  saved = @evenings.all().under(street_id).to_list()
  prove every (key, evening) in saved { @evenings.row((street_id, key.1)) == evening }
  saved.filter_map(((key, evening)) => {
    if evening.puzzle == number { (key.1, evening.look) } else { none }
  })
}

pub fn State.next_evening(self, street_id: Str, number: Int) -> Int {
  @evenings_of(street_id, number).size + 1
}

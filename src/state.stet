// What the server saves, and the rules that every change has to follow. Rows are held in memory,
// and each change is synced to a log on disk before the reply is sent.
import server/members
import server/saved_state
import server/store
import ./roles { Role }

// A form shows the message that follows each `where`.
pub type UserName = Text
  where not it.is_blank() and it.char_count() <= 100, "Enter a name of up to 100 characters."

pub type PlaceName = Text
  where not it.is_blank() and it.char_count() <= 40, "Enter a name of up to 40 characters."

// `zone` names the time zone that the street's evenings are counted in. Whoever has `invitation`
// can move in as a new household.
pub data Street { name: PlaceName, organizer_id: Text, zone: Text, invitation: Text }

pub data StreetIndexes { organizer: store.Index<Text>, invitation: store.Index<Text> }

pub StreetIndexes is store.Indexes<Text, Street> {
  fn add_keys(edit self, _id: Text, street: Street) {
    @organizer.add(street.organizer_id)
    @invitation.add_unique(street.invitation)
  }
}

// Whoever has `invitation` can join the household, and so set its switches.
pub data Household { name: PlaceName, invitation: Text }

pub data HouseholdIndexes { invitation: store.Index<Text> }

pub HouseholdIndexes is store.Indexes<(Text, Text), Household> {
  fn add_keys(edit self, _key: (Text, Text), household: Household) {
    @invitation.add_unique(household.invitation)
  }
}

pub data Resident { household_id: Text, since: Moment }

pub data ResidentIndexes { user: store.Index<Text> }

pub ResidentIndexes is store.Indexes<(Text, Text), Resident> {
  fn add_keys(edit self, key: (Text, Text), _resident: Resident) { @user.add(key.1) }
}

// Apart from `names`, each table's key begins with a street's id.
pub type State {
  // By user id. Show these to others, and not email addresses.
  pub names: store.Table<Text, UserName> = store.Table(),
  pub streets: store.Table<Text, Street, store.InMemory, StreetIndexes> = store.Table(),

  // By household id, which is also the order that they moved in.
  pub households: store.Table<(Text, Text), Household, store.InMemory, HouseholdIndexes> =
    store.Table(),

  // By user id, so nobody can live in two households on one street.
  pub residents: store.Table<(Text, Text), Resident, store.InMemory, ResidentIndexes> =
    store.Table(),
}

pub State is store.Tables

pub const database = saved_state.Database<State>.new()

// Users sign in with an email address that they've shown is theirs. Their session is in a cookie.
pub const store_options: saved_state.Options = saved_state.Options {
  members: members.Options {
    token_transport: :cookie,
    names: :confirmed_emails,
    top_role: Role.admin.rank(),  // So that an admin who leaves can be removed by another.
  },
}

pub State is saved_state.Stored {
  keeps_members = true
  keeps_jobs = true
  staff_role = Role.staff.rank()  // The lowest rank for an export that takes `Staff`.

  // This runs after every change, and nothing is saved if a rule is broken.
  fn rules(before: State, after: State, edit tx: saved_state.Tx) {
    State { names, streets, households: _, residents } = after

    only_own_name = names.all_changes(before.names, (member_id, _, _) => member_id == tx.user_id)
    tx.guard_rule(
      "only staff can set someone else's name",
      only_own_name or tx.role >= Role.staff.rank(),
    )

    only_organizer = streets.all_changes(before.streets, (_, previous, street) => {
      (previous else street)?.organizer_id == tx.user_id
    })

    tx.guard_rule("only its organizer can start, change or delete a street", only_organizer)

    by_choice = residents.all_changes(before.residents, ((_, user_id), _, resident) => {
      resident is none or user_id == tx.user_id
    })

    tx.guard_rule("nobody is moved into a household by someone else", by_choice)
  }
}

// ## Reading rows

pub fn State.household_of(self, street_id: Str, user_id: Str) -> Text? {
  @residents.get((street_id, user_id))?.household_id
}

// Returns their user ids, starting with whoever has lived there longest.
pub fn State.people_in(self, street_id: Str, household_id: Str) -> List<Text> {
  var people = @residents.all().under(street_id).to_list()
  people.retain(((_, resident)) => resident.household_id == household_id)
  people.sorted_by(((_, resident)) => resident.since).map(((key, _)) => copy key.1)
}

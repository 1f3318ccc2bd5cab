// What neighbors say to each other over the fence, and the plans that they propose.
import calls
import server/backend { Tx, User }
import ../share/lights { Switches }
import ./access { Viewer }
import ./account
import ./puzzles
import ./state { State }

pub type MessageText = state.MessageText

// Who wrote something, as they stand on the street today. Someone who has no household and isn't
// the organizer has moved out.
pub data Author { name: Text, household: Text?, is_organizer: Bool }

pub data Message {
  key id: Text,
  author: Author,
  text: Text,
  sent: Moment,
  is_plan: Bool,
  may_remove: Bool,
}

pub data CurrentPlan { author: Author, switches: Switches }

// `messages` has the newest first.
pub data Fence { messages: List<Message>, plan: CurrentPlan? }

const shown_messages = 50

export query recent(user: User, db: State, street_id: Text) -> Fence {
  claim succeeds == access.is_on_street(db, user.id, street_id)

  viewer = access.viewer(db, user, street_id)
  newest = db.messages.all().under(street_id).reversed().limit(shown_messages).to_list()
  Fence {
    messages: newest.map(((key, message)) => Message {
      id: key.1,
      author: author_of(db, viewer, message),
      text: message.text,
      sent: message.sent,
      is_plan: message.plan is not none,
      may_remove: viewer.may_remove_message(message),
    }),
    plan: current_plan(db, viewer),
  }
}

fn author_of(db: State, viewer: Viewer, message: state.Message) -> Author {
  home = db.household_of(viewer.street_id, message.author_id)
  Author {
    name: account.name_of(db, message.author_id),
    household: if home is some(id) {
      db.households.get((viewer.street_id, id))?.name
    } else {
      none
    },
    is_organizer: message.author_id == viewer.street.organizer_id,
  }
}

// Whether a plan has a switch of a household that sits out other than as it was left.
fn moves_fixed(db: State, street_id: Str, plan: Plan) -> Bool {
  puzzle = db.puzzles.get((street_id, plan.puzzle)) else return false
  ((plan.switches ^ db.switches(street_id, plan.puzzle, puzzle)) & puzzle.fixed()) != 0
}

// The newest plan stands until the evening that it was made for has been revealed, or it can no
// longer be followed.
fn current_plan(db: State, viewer: Viewer) -> CurrentPlan? {
  street_id = viewer.street_id
  number = db.latest_puzzle(street_id)
  for row in db.messages.all().under(street_id).reversed() {
    message = row.value()
    plan = message.plan else continue
    if plan.puzzle != number or plan.evening != db.next_evening(street_id, number) { return none }
    if moves_fixed(db, street_id, plan) { return none }
    return CurrentPlan { author: author_of(db, viewer, message), switches: plan.switches }
  }

  none
}

export mutation say(user: User, edit db: State, edit tx: Tx, street_id: Text, text: MessageText) {
  post(edit db, edit tx, access.viewer(db, user, street_id), text)
}

fn post(edit db: State, edit tx: Tx, author: Viewer, text: MessageText, plan: Plan? = none) {
  access.count_addition(edit db, tx)
  message = state.Message { author_id: author.id, text, sent: tx.now, plan }
  db.messages.insert((author.street_id, tx.new_id()), message)
  author.answer_knocks(edit db)
}

pub type Plan = state.Plan

export mutation propose(
  user: User,
  edit db: State,
  edit tx: Tx,
  street_id: Text,
  plan: Plan,
  text: MessageText,
) {
  viewer = access.viewer(db, user, street_id)
  puzzle = puzzles.still_running(db, street_id, plan.puzzle)
  puzzles.check_is_next(db, street_id, plan.puzzle, plan.evening)
  if (plan.switches & ~puzzle.shape.dealt()) != 0 {
    fail calls.invalid("That plan uses a switch that wasn't dealt.")
  }

  if moves_fixed(db, street_id, plan) {
    fail calls.invalid("That plan moves a switch of a household that's sitting out.")
  }

  post(edit db, edit tx, viewer, text, plan: plan)
}

export mutation remove(user: User, edit db: State, street_id: Text, id: Text) {
  viewer = access.viewer(db, user, street_id)
  message =
    db.messages.get((street_id, id)) else fail calls.not_found("That message has already gone.")
  if not viewer.may_remove_message(message) {
    fail calls.forbidden("Only its author or the organizer can remove a message.")
  }

  db.messages.remove((street_id, id))
}

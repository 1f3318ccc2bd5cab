// Tells people that their street is knocking. The mail is queued with the knock and sent afterward,
// so the knock stands even if it can't be.
import error
import json { Json }
import smtp
import server/backend { Tx }
import server/jobs
import server/mail
import ./mail_settings
import ./nights
import ./state { Knock, State, Street, database }

// `household_id` is none if the knock is for the organizer.
pub data Letter { street_id: Text, household_id: Text?, person_id: Text, knocked_at: Moment }
pub Letter is Json { is_saved = true }

data Letters {}

Letters is jobs.Queue {
  name = "knocks"
  Value = Letter
}

pub fn queue_for_household(edit tx: Tx, db: State, street_id: Str, household_id: Str) {
  for person_id in db.people_in(street_id, household_id) {
    queue(edit tx, Letter { street_id, household_id, person_id, knocked_at: tx.now })
  }
}

pub fn queue_for_organizer(edit tx: Tx, street_id: Str, person_id: Str) {
  queue(edit tx, Letter { street_id, household_id: none, person_id, knocked_at: tx.now })
}

fn queue(edit tx: Tx, letter: Letter) {
  if not state.can_sign_in(tx.members, letter.person_id) { return }
  Letters {}.add(edit tx, letter.street_id, letter)
}

// Runs until the server stops.
pub fn send_queued() {
  Letters {}.run_calls(database, :one_peer, job => send(job.value))
}

// If this fails, it's called again later. By then the knock may have ended, or they may have left.
fn send(letter: Letter) {
  accounts = database.members()
  if not state.can_sign_in(accounts, letter.person_id) { return }
  text = text_of(database.state(), letter, mail_settings.site_url()) else return
  address = smtp.Address.parse_international(accounts.get(letter.person_id)?.name else "")
    else fail jobs.give_up(error.other("that account has no address"))

  // The street's name isn't in the subject, where a line break in it would stop the mail.
  mailer = mail_settings.mailer()
  message = smtp.Mail {
    sender: smtp.Mailbox { name: "", address: mailer.sender },
    to: [smtp.Mailbox { name: "", address }],
    subject: "Your street is knocking",
    text,
  }

  with mail.Transport = mailer.relay { jobs.require_sent(mail.try_send("", message)) }
}

// Returns none unless the knock is still open, and still for this person.
fn text_of(db: State, letter: Letter, site_url: Href) -> Text? {
  street = try db.streets.get(letter.street_id)
  warning = try match letter.household_id {
    some(id) => household_warning(db, letter, id)
    none => organizer_warning(db, letter, street)
  }

  knock = Knock { at: letter.knocked_at }
  deadline = nights.describe(knock.runs_out(), knock.at, street.zone)
  link: Href = "{site_url}/streets/{letter.street_id}"
  """
    Your neighbors on {street.name} are knocking, to ask if you're still playing.

    If you are, open this link and press "Still here" by {deadline}. {warning}

    {link}

    """
}

// Each of these says what happens if there's no answer, or is none if the letter is out of date.
fn household_warning(db: State, letter: Letter, household_id: Str) -> Text? {
  Letter { street_id, person_id, knocked_at, .. } = letter
  if db.open_household_knock(street_id, household_id)?.at != knocked_at { return none }
  if db.household_of(street_id, person_id) != household_id { return none }
  if db.running_puzzle(street_id)?.can_spare_one() == true {
    "After that, the organizer can sit your household out of this puzzle."
  } else {
    "After that, the organizer will be told that your household is missing."
  }
}

fn organizer_warning(db: State, letter: Letter, street: Street) -> Text? {
  if db.open_organizer_knock(letter.street_id)?.at != letter.knocked_at { return none }
  if street.organizer_id != letter.person_id { return none }
  "After that, a neighbor can take over as organizer."
}

// Tells people that their street is knocking. The mail is queued with the knock and sent afterward,
// so the knock stands even if it can't be.
import error
import json { Json }
import smtp
import server/backend { Tx }
import server/jobs
import server/mail
import ./mail_settings
import ./nights
import ./state { State, database }

// `household_id` is none if the knock is for the organizer.
pub data Letter { street_id: Text, household_id: Text?, person_id: Text, knocked_at: Moment }
pub Letter is Json { is_saved = true }

data Letters {}

Letters is jobs.Queue {
  name = "knocks"
  Value = Letter
}

pub fn queue(edit tx: Tx, street_id: Str, household_id: Text?, people: [Text]) {
  for person_id in people {
    if not state.can_sign_in(tx.members, person_id) { continue }
    Letters {}.add(edit tx, street_id, Letter {
      street_id,
      household_id,
      person_id,
      knocked_at: tx.now,
    })
  }
}

// Runs until the server stops.
pub fn send_queued() {
  Letters {}.run_calls(database, :one_peer, job => send(job.value))
}

// If this fails, it's called again later. By then the knock may have ended, or they may have left.
fn send(letter: Letter) {
  accounts = database.members()
  if not state.can_sign_in(accounts, letter.person_id) { return }
  text = text_of(database.state(), letter, mail_settings.site_url()) else return
  address = smtp.Address.parse_international(accounts.get(letter.person_id)?.name else "")
    else fail jobs.give_up(error.other("that account has no address"))

  // The street's name isn't in the subject, where a line break in it would stop the mail.
  mailer = mail_settings.mailer()
  message = smtp.Mail {
    sender: smtp.Mailbox { name: "", address: mailer.sender },
    to: [smtp.Mailbox { name: "", address }],
    subject: "Your street is knocking",
    text,
  }

  with mail.Transport = mailer.relay { jobs.require_sent(mail.try_send("", message)) }
}

// Returns none unless the knock is still open, and still for this person.
fn text_of(db: State, letter: Letter, site_url: Href) -> Text? {
  Letter { street_id, household_id, person_id, knocked_at } = letter
  street = try db.streets.get(street_id)
  (open, is_for_them, otherwise) = match household_id {
    some(id) => (
      db.open_household_knock(street_id, id),
      db.household_of(street_id, person_id) == id,
      if db.running_puzzle(street_id)?.can_spare_one() == true {
        "the organizer can sit your household out of this puzzle"
      } else {
        "the organizer will be told that your household is missing"
      },
    )
    none => (
      db.open_organizer_knock(street_id),
      street.organizer_id == person_id,
      "a neighbor can take over as organizer",
    )
  }

  knock = try open
  if knock.at != knocked_at or not is_for_them { return none }
  link: Href = "{site_url}/streets/{street_id}"
  """
    Your neighbors on {street.name} are knocking, to ask if you're still playing.

    If you are, open this link and press "Still here" by {nights.describe(knock.runs_out(), knock.at, street.zone)}. After that, {otherwise}.

    {link}

    """
}

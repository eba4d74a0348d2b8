// The mail that tells someone that their team has no bids sealed.
import error
import json { Json }
import smtp
import zone
import server/backend { Tx }
import server/jobs
import server/mail
import server/members { Members }
import ./access
import ./mail_settings { Mailer }
import ./roles { Role }
import ./state { database, State }

// Someone who was on a team when the engineer sent this auction a reminder.
pub data Addressee { person_id: Text, number: Int, sent_at: Moment }
pub Addressee is Json { is_saved = true }

data Outbox {}

Outbox is jobs.Queue {
  name = "reminders"
  Value = Addressee
}

pub fn enqueue(edit tx: Tx, addressee: Addressee) {
  Outbox {}.add(edit tx, "{addressee.number}", addressee)
}

data Letter { address: Text, title: Text, team_name: Text, closes_at: Moment }

// The mail that someone is owed now, if any. Each try asks again, so that a late one is still true.
fn letter_for(db: State, accounts: Members, addressee: Addressee, now: Moment) -> Letter? {
  spec person_id = addressee.person_id
  claim if db.is_valid() {
    (result is not none)
      == (db.takes_bids(addressee.number, now)
        and db.reminded.row(addressee.number) == addressee.sent_at
        and accounts.get(person_id) is some(member)
        and member.role < Role.engineer.rank()
        and not member.invited
        and not member.disabled
        and db.seats.row(person_id) is some(team_id)
        and not db.has_bid(team_id))
  }

  // Nobody is told about a team that isn't theirs, or given a deadline that's wrong or has passed.
  claim if result is some(letter) {
    accounts.get(person_id)?.name == letter.address
      and db.seats.row(person_id) is some(team_id)
      and db.teams.row(team_id)?.name == letter.team_name
      and letter.title == db.auction().terms.title
      and db.auction().stage == :open(letter.closes_at)
      and now < letter.closes_at
  }

  auction = db.auction()
  :open(closes_at) = auction.stage else return none
  if addressee.number != db.current or now >= closes_at { return none }
  if db.reminded.get(db.current) != addressee.sent_at { return none }  // A later one replaced it.
  team = try access.team_to_remind(db, accounts, addressee.person_id)
  person = try accounts.get(addressee.person_id)
  Letter { address: person.name, title: auction.terms.title, team_name: team.name, closes_at }
}

// Sends the mail until the server stops. `account_mail.send_links` logs what's wrong with the
// settings.
pub fn send_queued() {
  (mailer, site_url) = mail_settings.read_settings() catch _ { return }

  // A round can outlast any limit on the tries, so only `letter_for` ends them. The usual ten
  // minutes between tries could miss a deadline that's near.
  options = jobs.Options { give_up: :not_ever, waits: jobs.doubling(1s, 1m) }
  Outbox {}.run_calls(database, :one_peer, job => deliver(mailer, site_url, job), options: options)
}

// If this fails, it's called again later.
fn deliver(mailer: Mailer, site_url: Href, job: jobs.Job<Addressee>) {
  letter = owed_now(job.value) else return

  // A mailbox hides a second mail with the same key. Only the deadline can differ between tries.
  key: Text = "{job.idempotency_key}-{letter.closes_at.ms()}"
  email = message(letter, mailer.sender, site_url)

  // The round may end while a slow relay is being reached, so this asks again at the last moment.
  jobs.require_sent(
    mail.try_send_smtp_if(mailer.relay, key, email, () => owed_now(job.value) == letter)
  )
}

fn owed_now(addressee: Addressee) -> Letter? {
  letter_for(database.state(), database.members(), addressee, Clock.now())
}

fn message(letter: Letter, sender: smtp.Address, site_url: Href) -> smtp.Mail {
  address = smtp.Address.parse_international(letter.address)
    else fail jobs.give_up(error.other("a member's address can't be mailed"))
  link: Href = "{site_url}/"
  smtp.Mail {
    sender: smtp.Mailbox { name: "", address: sender },
    to: [smtp.Mailbox { name: "", address }],
    subject: "Reminder to bid: {letter.title}",
    text: """
      Your team, {letter.team_name}, has no bids sealed in the auction "{letter.title}".

      Bidding closes on {zone.format("%B %-d, %Y at %-I:%M %p UTC", letter.closes_at)}. Bids only count once they're sealed.

      {link}

      """,

    // An out-of-office reply would tell whoever reads the sender's mailbox that the team hasn't
    // bid.
    headers: [smtp.Header { name: "Auto-Submitted", value: "auto-generated" }],
  }
}

// The engineer's reminder to the teams that haven't bid.
//
// Whether a team has bid is a secret from her. So nothing here looks at a bid: a mail is queued for
// everyone who is on a team, and reminder_mail.stet later drops those that aren't needed.
import calls
import zone
import server/backend { After, Staff, Tx }
import ./auction
import ./mail_settings
import ./reminder_mail { Addressee }
import ./state { State }

// When the last reminder of the auction with this number was sent.
export query last(_: Staff, db: State, number: Int) -> Moment? { db.reminded.get(number) }

// Checking the mail settings needs a port, so Reminder's `save` is the transaction.
export mutation send(_: Staff, number: Int) -> After<Reminder, ()> {
  mail_settings.check_can_send()
  After(Reminder { number })
}

data Reminder { number: Int }

Reminder is backend.Change {
  fn save(self, _: Staff, edit db: State, edit tx: Tx) {
    claim succeeds
      == ((old db).takes_bids(@number, tx.now)
        and if (old db).reminded.row(@number) is some(earlier) { tx.now - earlier >= 1h })
    claim if succeeds { db.reminded.row(@number) == tx.now }
    claim db.differs_only_in_reminded(old db)  // so no bid and no deadline changes

    _ = auction.open_auction(db, @number, tx.now)
    if db.reminded.get(@number) is some(sent_at) and tx.now < sent_at + 1h {
      fail calls.invalid(too_soon(sent_at + 1h, tx.now))
    }

    db.reminded.put(@number, tx.now)
    for person_id in db.seats.all().keys() {
      reminder_mail.enqueue(edit tx, Addressee { person_id, number: @number, sent_at: tx.now })
    }
  }
}

// This gives the wait too, since she may be in another zone, and the time leaves out its seconds.
fn too_soon(allowed_at: Moment, now: Moment) -> Text {
  seconds = (allowed_at - now).ms().ceil_div(1s.ms())
  wait = if seconds < 60 {
    seconds.with_noun("second", "seconds")
  } else {
    seconds.ceil_div(60).with_noun("minute", "minutes")
  }

  time = zone.format("%-I:%M %p UTC", allowed_at)
  "A reminder was sent less than an hour ago. Another can't be sent for {wait}, until {time}."
}

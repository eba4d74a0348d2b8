// Closing an auction, at its deadline or when the engineer says so.
import calls
import server/backend { Staff, Tx }
import server/jobs
import server/private_rows
import ./auction
import ./outcome { Outcome, TeamBids }
import ./state { Auction, State, database }
import ./tally { Basis }
import ./terms { Credits, Terms }

// `done` has the ids of the teams that the engineer was told need no more time.
export mutation close_now(_: Staff, edit db: State, edit tx: Tx, number: Int, done: List<Text>) {
  claim if (old db).takes_bids(number, tx.now) {
    succeeds == every team_id in done { (old db).finished.row((number, team_id)) is not none }
  }

  claim if succeeds { db.auctions.row(number)?.stage is some(:closed(_)) }

  if db.auctions.get(number)?.stage is some(:closed(_)) { return }
  _ = auction.open_auction(db, number, tx.now)
  if not done.all(team_id => db.finished.has((number, team_id))) {
    fail calls.invalid("A team that was done now needs more time, so bidding is still open.")
  }

  close(edit db, tx.now)
}

// Bids are refused from the deadline on, even if this runs late, as it does after a restart.
pub fn close_at_deadlines() {
  jobs.when_due(database, db => db.auctions.times(it => it.deadline), close_when_due)
}

fn close_when_due(edit db: State, edit tx: Tx, number: Int) {
  claim db.auctions.row(number)?.stage is some(:closed(_))

  if number != db.current or db.auction().stage is not :open(closes_at) or tx.now < closes_at {
    panic("only the current auction can be open, and its deadline has come")
  }

  close(edit db, tx.now)
}

// This is the only place where the teams' bids are opened together.
pub fn close(edit db: State, now: Moment) {
  claim db.auctions.differs_only_at(old db.auctions, db.current)
  claim db.auction().terms == (old db).auction().terms
  claim db.auction().stage is :closed(decided)
    and decided.closed_at == now
    and decided.fates
      == Basis.original(db.auction().terms).ballot(db.auction().terms, decided.bids).fates()
    and decided.bids.map(it => it.team) == db.teams.entries().map(entry => entry.1)
    and every it in decided.bids { db.has_pledged(it.team.id, it.pledges) }

  // No sealed bid is left out, no team is counted twice, and none is counted for more than it
  // holds.
  claim if (old db).is_valid() and (old db).auction().stage is :open(_) {
    db.auction().stage is :closed(decided)
      and (every team_id: Text {
        if db.sealed(team_id) is not none {
          any it in decided.bids { it.team.id == team_id }
        }
      })
      and every at, it in decided.bids {
        it.pledges.sum() <= db.auction().terms.credits
          and every earlier in 0..at { decided.bids[earlier].team.id != it.team.id }
      }
  }

  given = db.auction().terms
  bids = db.teams.all().values().map(team => TeamBids { team, pledges: unseal(db, team.id) })
  fates = Basis.original(given).decide(given, bids).fates
  db.auctions.put(db.current, Auction {
    terms: given,
    stage: :closed(Outcome { closed_at: now, bids, fates }),
  })
}

fn unseal(db: State, team_id: Text) -> List<Credits> {
  claim db.has_pledged(team_id, result)

  sealed =
    db.sheet_of(team_id) else return List.filled(db.auction().terms.candidates.size, Credits(0))
  sealed.read(private_rows.read_as(team_id))?.pledges else panic("a sheet's owner is its team")
}

// Starts an empty auction with the same hours and credits. The result of the last one is kept.
export mutation start_next(_: Staff, edit db: State, number: Int) {
  last = db.auction()
  if number != db.current {
    fail calls.invalid("The next auction has already been started.")
  }

  if last.stage is not :closed(_) { fail calls.invalid("This auction hasn't closed yet.") }
  auction.start_another(edit db, Terms { hours: last.terms.hours, credits: last.terms.credits })
}

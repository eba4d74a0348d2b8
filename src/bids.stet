// A team's sealed bids. Nothing here depends on another team's, so no answer or refusal can give
// them away.
import calls { Edit }
import server/backend { Tx, User }
import ./access
import ./account
import ./auction
import ./roles { Role }
import ./state { Sheet, State }
import ./terms { Candidate, Credits }

// `id` is the candidate's. Two teammates' edits are merged by it.
pub data Bid { key id: Text, credits: Credits? }

// This has a bid for every candidate, in the list's order.
pub data Bids { all: List<Bid> }

pub data Signature { name: Text, at: Moment }
pub data OwnBids { bids: Bids, last_saved: Signature? }

// This is none for someone who has no team.
export query mine(user: User, db: State) -> OwnBids? {
  claim if db.is_valid() {
    succeeds
      and (result is not none)
        == (user.role < Role.engineer.rank() and db.seats.row(user.id) is not none)
  }

  // A team is shown what it has sealed, with each pledge beside its own candidate.
  claim if succeeds and db.is_valid() and db.auction().stage is :open(_) and result is some(own) {
    db.seats.row(user.id) is some(team_id)
      and own.bids.all.map(bid => bid.id) == db.auction().terms.candidates.map(it => it.id)
      and db.has_pledged(team_id, pledges_in(own.bids))
  }

  if access.team_of(db, user) is none { return none }
  sheet = access.own_sheet(db, user)
  OwnBids {
    bids: bids_of(db.auction().terms.candidates, sheet),
    last_saved: sheet.map(it => Signature {
      name: account.name_of(db, it.saved_by),
      at: it.saved_at,
    }),
  }
}

fn bids_of(candidates: [Candidate], sheet: Sheet?) -> Bids {
  all = List.filled_by(candidates.size, position => {
    credits = if sheet is some(saved) { saved.pledges[position] } else { 0 }
    Bid { id: candidates[position].id, credits: if credits > 0 { credits } else { none } }
  })

  Bids { all }
}

// Replaces the team's bids in the auction that has this number.
export mutation save(
  user: User,
  edit db: State,
  edit tx: Tx,
  number: Int,
  change: Edit<Bids>,
) -> Bids {
  // `over` gives the bids that were sent, unless a teammate has saved others since they were begun.
  spec shown = bids_of((old db).auction().terms.candidates, access.own_sheet(old db, user))

  // A valid bid is accepted.
  claim if change.over(shown) returns sent {
    if is_valid_bid(old db, user, number, tx.now, sent) { succeeds }
  }

  // No other is, and it's sealed as it was sent, under the sender's team. Nothing else changes.
  claim if succeeds {
    is_valid_bid(old db, user, number, tx.now, change.over(shown))
      and db.seats.row(user.id) is some(team_id)
      and db.differs_only_in_sheet(old db, team_id)
      and db.sealed(team_id) is not none
      and db.has_pledged(team_id, pledges_in(change.over(shown)))
      and db.has_pledged(team_id, pledges_in(result))
  }

  team_id = access.own_team_id(db, user)
  given = auction.open_auction(db, number, tx.now).terms
  bids = change.over(bids_of(given.candidates, access.own_sheet(db, user)))
  if bids.all.map(bid => bid.id) != given.candidates.map(candidate => candidate.id) {
    fail calls.invalid("Those bids don't match the candidates. Reload the page, and try again.")
  }

  pledges: List<Credits> = bids.all.map(bid => bid.credits else 0)
  check_affordable(pledges, given.credits)
  sheet = Sheet { pledges, saved_by: user.id, saved_at: tx.now }
  db.seal(team_id, sheet)
  bids_of(given.candidates, sheet)
}

spec fn pledges_in(bids: Bids) -> [Credits] { bids.all.map(bid => bid.credits else 0) }

spec fn may_bid(db: State, user: User, number: Int, now: Moment) -> Bool {
  user.role < Role.engineer.rank()
    and db.seats.row(user.id) is not none
    and db.takes_bids(number, now)
}

// A team's member sends it in time, with a pledge for each candidate, and the team can afford it.
spec fn is_valid_bid(db: State, user: User, number: Int, now: Moment, sent: Bids) -> Bool {
  given = db.auction().terms
  may_bid(db, user, number, now)
    and sent.all.map(bid => bid.id) == given.candidates.map(candidate => candidate.id)
    and pledges_in(sent).sum() <= given.credits
}

fn check_affordable(pledges: [Credits], allowance: Int) {
  claim succeeds == (pledges.sum() <= allowance)

  pledged = pledges.sum()
  if pledged > allowance {
    fail calls.invalid("That pledges {pledged} credits, and your team has {allowance}.")
  }
}

// Tells everyone that the team doesn't need more time. It can still change its bids, and it can
// say this without having made any.
export mutation set_finished(
  user: User,
  edit db: State,
  edit tx: Tx,
  number: Int,
  is_finished: Bool,
) {
  claim succeeds == may_bid(old db, user, number, tx.now)
  claim if succeeds {
    db.seats.row(user.id) is some(team_id)
      and (db.finished.row((number, team_id)) is not none) == is_finished
  }

  team_id = access.own_team_id(db, user)
  _ = auction.open_auction(db, number, tx.now)
  if is_finished {
    db.finished.put((number, team_id), tx.now)
  } else {
    db.finished.remove((number, team_id))
  }
}

// A team's sealed bids. Nothing here depends on another team's, so no answer or refusal can give
// them away.
import calls { Edit }
import server/backend { Tx, User }
import server/private_rows { Private }
import ./access
import ./account
import ./auction
import ./state { Sheet, State }
import ./terms { Candidate, Credits }

// `id` is the candidate's. Two teammates' edits are merged by it.
pub data Bid { key id: Text, credits: Credits? }

// This has a bid for every candidate, in the list's order.
pub data Bids { all: List<Bid> }

pub data Signature { name: Text, at: Moment }
pub data OwnBids { bids: Bids, last_saved: Signature? }

// This is none for someone who has no team.
export query mine(user: User, db: State) -> OwnBids? {
  if access.team_of(db, user) is none { return none }
  sheet = access.own_sheet(db, user)
  OwnBids {
    bids: bids_of(db.auction().terms.candidates, sheet),
    last_saved: sheet.map(it => Signature {
      name: account.name_of(db, it.saved_by),
      at: it.saved_at,
    }),
  }
}

fn bids_of(candidates: [Candidate], sheet: Sheet?) -> Bids {
  all = List.filled_by(candidates.size, position => {
    credits = if sheet is some(saved) { saved.pledges[position] } else { 0 }
    Bid { id: candidates[position].id, credits: if credits > 0 { credits } else { none } }
  })

  Bids { all }
}

// Replaces the team's bids in the auction that has this number.
export mutation save(
  user: User,
  edit db: State,
  edit tx: Tx,
  number: Int,
  change: Edit<Bids>,
) -> Bids {
  team_id = access.own_team_id(db, user)
  given = auction.open_auction(db, number, tx.now).terms
  bids = change.over(bids_of(given.candidates, access.own_sheet(db, user)))
  if bids.all.map(bid => bid.id) != given.candidates.map(candidate => candidate.id) {
    fail calls.invalid("Those bids don't match the candidates. Reload the page, and try again.")
  }

  pledges: List<Credits> = bids.all.map(bid => bid.credits else 0)
  check_affordable(pledges, given.credits)
  sheet = Sheet { pledges, saved_by: user.id, saved_at: tx.now }
  db.sheets.put((number, team_id), Private(team_id, sheet))
  bids_of(given.candidates, sheet)
}

fn check_affordable(pledges: [Credits], allowance: Int) {
  claim succeeds == (pledges.sum() <= allowance)

  pledged = pledges.sum()
  if pledged > allowance {
    fail calls.invalid("That pledges {pledged} credits, and your team has {allowance}.")
  }
}

// Tells everyone that the team doesn't need more time. It can still change its bids, and it can
// say this without having made any.
export mutation set_finished(
  user: User,
  edit db: State,
  edit tx: Tx,
  number: Int,
  is_finished: Bool,
) {
  team_id = access.own_team_id(db, user)
  _ = auction.open_auction(db, number, tx.now)
  if is_finished {
    db.finished.put((number, team_id), tx.now)
  } else {
    db.finished.remove((number, team_id))
  }
}

// A closed auction, as the page shows it.
import fields
import ./count { Slate }
import ./listing { Listing, Settings }
import ./outcome { Outcome, TeamBids }
import ./teams { TeamTag }
import ./terms { Terms }

// With `credits` more, a loser would have won. The changes numbered in `joins` would have come
// aboard with it, and those in `displaces` would have stayed behind.
pub data Shortfall { credits: Int, joins: List<Int>, displaces: List<Int>, lost_a_tie: Bool }

pub type Verdict = aboard | short(Shortfall) | too_big

pub data Backer { team: TeamTag, credits: Int }
pub data Standing { change: Listing, credits: Int, backers: List<Backer>, verdict: Verdict }

pub data Bill { team: TeamTag, pledged: Int, paid: Int, kept: Int }
pub Bill is fields.Fields

pub data Report {
  settings: Settings,
  closed_at: Moment,
  standings: List<Standing>,
  bills: List<Bill>,
}

pub fn report_of(given: Terms, decided: Outcome) -> Report {
  changes = listing.listings(given.candidates, decided.bids.map(it => it.team))
  Report {
    settings: listing.settings_of(given),
    closed_at: decided.closed_at,
    standings: changes.map(change => standing_of(decided, change)),
    bills: decided.bids.map(team_bids => bill_of(given, decided, team_bids)),
  }
}

fn standing_of(decided: Outcome, change: Listing) -> Standing {
  position = change.number - 1
  backers = decided.bids
    .map(it => Backer { team: teams.tag_of(it.team), credits: it.pledges[position] })
    .filter(backer => backer.credits > 0)
    .sorted_by(backer => -backer.credits)
  verdict: Verdict = match decided.fates[position] {
    :aboard => :aboard
    :short(credits, rival) => :short(shortfall_of(decided, position, credits, rival))
    :too_big => :too_big
  }

  Standing { change, credits: outcome.backing(decided.bids, position), backers, verdict }
}

fn shortfall_of(decided: Outcome, loser: Int, credits: Int, rival: Slate) -> Shortfall {
  var joins = List<Int>(), displaces = List<Int>(), winners_lead = 0
  for position, fate in decided.fates {
    is_winner = fate is :aboard
    if is_winner == count.has(rival, position) { continue }
    backing = outcome.backing(decided.bids, position)
    winners_lead += if is_winner { backing } else { -backing }
    if is_winner {
      displaces.push(position + 1)
    } else if position != loser {
      joins.push(position + 1)
    }
  }

  lost_a_tie = winners_lead == 0 and not displaces.is_empty()
  Shortfall { credits, joins, displaces, lost_a_tie }
}

fn bill_of(given: Terms, decided: Outcome, team_bids: TeamBids) -> Bill {
  paid = outcome.price(team_bids.pledges, decided.fates)
  Bill {
    team: teams.tag_of(team_bids.team),
    pledged: team_bids.pledges.sum(),
    paid,
    kept: given.credits - paid,
  }
}

// One count of a closed auction, as the page shows it.
part report_proofs

import fields
import ./count { Ballot, Fate, Mark, Slate }
import ./listing { Listing, Settings }
import ./outcome { TeamBids }
import ./tally { Basis, Tally }
import ./teams { TeamTag }
import ./terms { Position, Terms }

// With `credits` more, a loser would have won. The changes numbered in `joins` would have come
// aboard with it, and those in `displaces` would have stayed behind.
pub data Shortfall { credits: Int, joins: List<Int>, displaces: List<Int>, lost_a_tie: Bool }

pub type Verdict =
  | aboard
  | short(Shortfall)
  | pulled
  // These are the numbers of the pulled changes that it needs, however indirectly.
  | needs_pulled(List<Int>)
  // It doesn't fit with its prerequisites, and no change is verified.
  | too_big
  // It takes `hours` with its unverified prerequisites, and the verified changes leave `left`.
  | no_room(hours: Int, left: Int)

pub data Backer { team: TeamTag, credits: Int }

pub data Standing {
  change: Listing,
  mark: Mark,
  credits: Int,
  backers: List<Backer>,
  verdict: Verdict,
}

pub data Bill { team: TeamTag, pledged: Int, paid: Int, kept: Int }
pub Bill is fields.Fields

pub data Report {
  settings: Settings,
  closed_at: Moment,
  standings: List<Standing>,
  bills: List<Bill>,
}

pub fn report_of(given: Terms, bids: [TeamBids], closed_at: Moment, tally: Tally) -> Report {
  require has_every_pledge(bids, tally.fates)
  require tally.fates.size == tally.basis.findings.size == given.candidates.size
  claim result.reports(given, bids, closed_at, tally)

  corrected = tally.basis.corrected(given)
  changes = listing.listings(corrected.candidates, bids.map(it => it.team))
  Report {
    settings: listing.settings_of(corrected),
    closed_at,
    standings: changes.map(change => standing_of(given, bids, tally, change)),
    bills: bids.map(team_bids => bill_of(given, tally.fates, team_bids)),
  }
}

pub fn has_every_pledge(bids: [TeamBids], fates: [Fate]) -> Bool {
  bids.all(it => it.pledges.size == fates.size)
}

fn standing_of(given: Terms, bids: [TeamBids], tally: Tally, change: Listing) -> Standing {
  require has_every_pledge(bids, tally.fates)
  claim result.change == change and result.mark == tally.basis.findings[change.number - 1].mark
  claim result.shows_backing(bids, change.number - 1)
  claim result.verdict.tells(bids, tally.fates, change.number - 1)
  claim result.verdict.gives_first_obstacle(given, tally.basis, change.number - 1)

  position = change.number - 1
  backers = bids
    .map(it => Backer { team: teams.tag_of(it.team), credits: it.pledges[position] })
    .filter(backer => backer.credits > 0)
    .sorted_by(backer => -backer.credits)
  verdict: Verdict = match tally.fates[position] {
    :aboard => :aboard
    :short(credits, rival) => :short(shortfall_of(bids, tally.fates, position, credits, rival))
    :ruled_out => obstacle_to(given, tally.basis, position)
  }

  mark = tally.basis.findings[position].mark
  Standing { change, mark, credits: outcome.backing(bids, position), backers, verdict }
}

// Why no backing could have got a change aboard.
fn obstacle_to(given: Terms, basis: Basis, position: Int) -> Verdict {
  claim result is not :aboard | :short(_) and result.gives_first_obstacle(given, basis, position)

  if basis.is_pulled(position) { return :pulled }
  prerequisites = terms.all_prerequisites(given.candidates, position)
  pulled = prerequisites.filter(need => basis.is_pulled(need))
  if not pulled.is_empty() { return :needs_pulled(pulled.map(need => need + 1)) }
  if not basis.findings.any(it => it.mark is :verified) { return :too_big }
  unverified = prerequisites.filter(need => not basis.is_verified(need))
  :no_room(
    basis.findings[position].hours + unverified.sum(need => Int(basis.findings[need].hours)),
    basis.hours - basis.verified_hours(),
  )
}

fn shortfall_of(
  bids: [TeamBids],
  fates: [Fate],
  loser: Int,
  credits: Int,
  rival: Slate,
) -> Shortfall {
  require has_every_pledge(bids, fates)
  claim result.credits == credits and result.explains(bids, fates, loser, rival)

  var joins = List<Int>(), displaces = List<Int>(), winners_lead = 0
  for position, fate in fates {
    invariant winners_lead
      == range_list(0, position)
          .sum(at => if fates[at] is :aboard { credits_on(bids, at) } else { 0 })
        - range_list(0, position)
          .sum(at => if count.has(rival, at) { credits_on(bids, at) } else { 0 })

    is_winner = fate is :aboard
    if is_winner == count.has(rival, position) { continue }
    backing = outcome.backing(bids, position)
    winners_lead += if is_winner { backing } else { -backing }
    if is_winner {
      displaces.push(position + 1)
    } else if position != loser {
      joins.push(position + 1)
    }
  }

  lost_a_tie = winners_lead == 0 and not displaces.is_empty()
  Shortfall { credits, joins, displaces, lost_a_tie }
}

fn bill_of(given: Terms, fates: [Fate], team_bids: TeamBids) -> Bill {
  claim result.charges(given, fates, team_bids)

  paid = outcome.price(team_bids.pledges, fates)
  Bill {
    team: teams.tag_of(team_bids.team),
    pledged: team_bids.pledges.sum(),
    paid,
    kept: given.credits - paid,
  }
}

// ## What a report has to say

// It has a standing for each candidate and a bill for each team, in their saved order.
pub spec fn Report.reports(
  self,
  given: Terms,
  bids: [TeamBids],
  closed_at: Moment,
  tally: Tally,
) -> Bool {
  Tally { basis, fates } = tally
  has_every_pledge(bids, fates)
    and fates.size == basis.findings.size == given.candidates.size
    and @closed_at == closed_at
    and @settings == Settings { title: given.title, hours: basis.hours, credits: given.credits }
    and @standings.size == given.candidates.size
    and @bills.size == bids.size
    and (every at, standing in @standings {
      standing.change.describes(given.candidates, at, basis.findings[at].hours)
        and standing.mark == basis.findings[at].mark
        and standing.shows_backing(bids, at)
        and standing.verdict.tells(bids, fates, at)
        and standing.verdict.gives_first_obstacle(given, basis, at)
    })
    and every at, bill in @bills { bill.charges(given, fates, bids[at]) }
}

// Each team that pledged on it is listed with that pledge, the largest first, and no other is.
pub spec fn Standing.shows_backing(self, bids: [TeamBids], position: Int) -> Bool {
  @credits == credits_on(bids, position)
    and @backers.sum(backer => backer.credits) == @credits
    and (every backer in @backers {
      backer.credits > 0 and any it in bids {
        backer.team.names(it.team) and backer.credits == it.pledges[position]
      }
    })
    and (every it in bids {
      if it.pledges[position] > 0 {
        any backer in @backers {
          backer.team.names(it.team) and backer.credits == it.pledges[position]
        }
      }
    })
    and every at in 1..@backers.size { @backers[at - 1].credits >= @backers[at].credits }
}

pub spec fn Verdict.tells(self, bids: [TeamBids], fates: [Fate], position: Int) -> Bool {
  match fates[position] {
    :aboard => self is :aboard
    :ruled_out => self is :pulled | :needs_pulled(_) | :too_big | :no_room(_, _)
    :short(credits, rival) => self is :short(shortfall)
      and shortfall.credits == credits
      and shortfall.explains(bids, fates, position, rival)
  }
}

// A change that no backing could help is told the first of these that applies: it was pulled, it
// needs pulled changes, or it can't fit.
pub spec fn Verdict.gives_first_obstacle(self, given: Terms, basis: Basis, position: Int) -> Bool {
  prerequisites = terms.all_prerequisites(given.candidates, position)
  pulled = prerequisites.filter(need => basis.is_pulled(need))
  is_clear = not basis.is_pulled(position) and pulled.is_empty()
  has_verified = any finding in basis.findings { finding.mark is :verified }
  match self {
    :aboard | :short(_) => true
    :pulled => basis.is_pulled(position)
    :needs_pulled(numbers) =>
      not basis.is_pulled(position) and not is_clear and numbers == pulled.map(need => need + 1)
    :too_big => is_clear and not has_verified
    :no_room(hours, left) => is_clear
      and has_verified
      and left == basis.hours - basis.verified_hours()
      and hours
        == basis.findings[position].hours
          + prerequisites
            .filter(need => not basis.is_verified(need))
            .sum(need => Int(basis.findings.get(need)?.hours else 0))
  }
}

// It names just the changes in which the rival slate differs from the winners, each once. It speaks
// of a tie just when the two have equal credits, and the rival would have pushed a winner out.
pub spec fn Shortfall.explains(
  self,
  bids: [TeamBids],
  fates: [Fate],
  loser: Int,
  rival: Slate,
) -> Bool {
  positions = range_list(0, fates.size)
  @joins
      == positions
        .filter(at => at != loser and count.has(rival, at) and fates[at] is not :aboard)
        .map(at => at + 1)
    and @displaces
      == positions.filter(at => not count.has(rival, at) and fates[at] is :aboard).map(at => at + 1)
    and @lost_a_tie
      == (not @displaces.is_empty()
        and positions.sum(at => if fates[at] is :aboard { credits_on(bids, at) } else { 0 })
          == positions.sum(at => if count.has(rival, at) { credits_on(bids, at) } else { 0 }))
}

pub spec fn credits_on(bids: [TeamBids], position: Int) -> Int {
  bids.sum(it => Int(it.pledges.get(position) else 0))
}

// A team pays what it pledged on the winners, and keeps the rest of its credits.
pub spec fn Bill.charges(self, given: Terms, fates: [Fate], team_bids: TeamBids) -> Bool {
  pledges = team_bids.pledges
  @team.names(team_bids.team)
    and @pledged == pledges.sum()
    and @paid == range_list(0, fates.size)
      .sum(at => if fates[at] is :aboard { Int(pledges[at]) } else { 0 })
    and 0 <= @paid <= @pledged
    and @paid + @kept == given.credits
}

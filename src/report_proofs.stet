// Proves that a report's figures agree with the count, and with one another.
part of report

// `topped_up` is the ballot with as many more credits as a loser's sentence asks for. The loser
// then wins, and the other winners change by just the changes that the sentence names.
pub proof fn sentence_comes_true(
  ballot: Ballot,
  bids: [TeamBids],
  fates: [Fate],
  loser: Position,
  shortfall: Shortfall,
  topped_up: Ballot,
) {
  require ballot.is_countable() and fates == ballot.fates() and loser < fates.size
  require Verdict.short(shortfall).tells(bids, fates, loser)
  require count.is_topped_up(ballot, topped_up, loser, shortfall.credits)
  claim shortfall.credits >= 1
  claim every at, fate in fates {
    count.has(topped_up.winner(), at)
      == (at == loser
        or shortfall.joins.has(at + 1)
        or (fate is :aboard and not shortfall.displaces.has(at + 1)))
  }

  count.shortfall_is_exact(ballot, ballot, loser, 0)
  count.shortfall_is_exact(ballot, topped_up, loser, shortfall.credits)
  :short(_, rival) = fates[loser] else return
  prove every at in 0..fates.size {
    shortfall.joins.has(at + 1)
        == (at != loser and count.has(rival, at) and fates[at] is not :aboard)
      and shortfall.displaces.has(at + 1) == (not count.has(rival, at) and fates[at] is :aboard)
  } by {
    names_each_difference(bids, fates, loser, shortfall, rival, at)
  }
}

proof fn names_each_difference(
  bids: [TeamBids],
  fates: [Fate],
  loser: Int,
  shortfall: Shortfall,
  rival: Slate,
  at: Int,
) {
  require 0 <= at < fates.size and shortfall.explains(bids, fates, loser, rival)

  spec is_winner = fates[at] is :aboard
  claim shortfall.joins.has(at + 1) == (at != loser and count.has(rival, at) and not is_winner)
  claim shortfall.displaces.has(at + 1) == (not count.has(rival, at) and is_winner)

  prove range_list(0, fates.size)[at] == at
}

// Together the teams pay just the credits that are behind the winners.
pub proof fn bills_add_up(given: Terms, fates: [Fate], bids: [TeamBids], bills: [Bill]) {
  require bills.size == bids.size and every it in bids { it.pledges.size == fates.size }
  require every at, bill in bills { bill.charges(given, fates, bids[at]) }
  claim bills.sum(bill => bill.paid)
    == range_list(0, fates.size)
      .sum(at => if fates[at] is :aboard { credits_on(bids, at) } else { 0 })

  if bids.size > 0 {
    bills_add_up(given, fates, bids[..bids.size - 1], bills[..bills.size - 1])
  }
}

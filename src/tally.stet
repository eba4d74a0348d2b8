// One count of an auction's bids. The original and each recount are made in the same way, and
// differ only in the marks and figures that they go by.
import ./count { Ballot, Entry, Fate, Mark }
import ./outcome { Outcome, TeamBids }
import ./terms { Hours, Terms }

// What the engineer has found out about one change.
pub data Finding { hours: Hours, mark: Mark }

// The marks and figures that a count goes by: the release's hours, and a finding for each candidate
// in the list's order.
pub data Basis { hours: Hours, findings: List<Finding> }

pub data Tally { basis: Basis, fates: List<Fate> }

// The original count has no marks, and the hours that the auction opened with.
pub fn Basis.original(given: Terms) -> Basis {
  claim result.hours == given.hours and result.findings.size == given.candidates.size
  claim every at, finding in result.findings {
    finding.hours == given.candidates[at].hours and finding.mark is :unmarked
  }

  findings = given.candidates.map(it => Finding { hours: it.hours, mark: :unmarked })
  Basis { hours: given.hours, findings }
}

// Closing saves just its count's fates, since the basis follows from the terms.
pub fn Tally.original(given: Terms, decided: Outcome) -> Tally {
  claim result.basis == Basis.original(given) and result.fates == decided.fates

  Tally { basis: Basis.original(given), fates: decided.fates }
}

pub fn Basis.is_pulled(self, position: Int) -> Bool {
  0 <= position < @findings.size and @findings[position].mark is :pulled
}

pub fn Basis.is_verified(self, position: Int) -> Bool {
  0 <= position < @findings.size and @findings[position].mark is :verified
}

pub fn Basis.verified_hours(self) -> Int {
  @findings.sum(it => if it.mark is :verified { Int(it.hours) } else { 0 })
}

pub fn Basis.ballot(self, given: Terms, bids: [TeamBids]) -> Ballot {
  claim result.hours == @hours and result.entries.size == given.candidates.size
  claim every at, entry in result.entries {
    entry.hours == @findings[at].hours
      and entry.mark == @findings[at].mark
      and entry.needs == given.candidates[at].needs
      and entry.credits == bids.sum(team_bids => Int(team_bids.pledges[at]))
  }

  // With no marks there's always a set that can win, so closing never gives up.
  claim if @findings.all(it => it.mark is :unmarked) { result.is_countable() }

  entries = List.filled_by(given.candidates.size, position => Entry {
    hours: @findings[position].hours,
    credits: outcome.backing(bids, position),
    needs: given.candidates[position].needs,
    mark: @findings[position].mark,
  })

  Ballot { entries, hours: @hours }
}

pub fn Basis.decide(self, given: Terms, bids: [TeamBids]) -> Tally {
  require @findings.size == given.candidates.size
  claim result.basis == self and result.fates == @ballot(given, bids).fates()
  claim result.can_ship(given)

  Tally { basis: self, fates: @ballot(given, bids).fates() }
}

// The terms, with this count's hours in place of those that the auction opened with.
pub fn Basis.corrected(self, given: Terms) -> Terms {
  claim result == Terms { ..given, hours: @hours, candidates: result.candidates }
  claim result.candidates.size == given.candidates.size
  claim every at, candidate in result.candidates {
    candidate == terms.Candidate { ..given.candidates[at], hours: @findings[at].hours }
  }

  candidates = List.filled_by(given.candidates.size, at => terms.Candidate {
    ..given.candidates[at],
    hours: @findings[at].hours,
  })

  Terms { ..given, hours: @hours, candidates }
}

// Whether the winners have every verified change, no pulled one and all their prerequisites, and
// fit the hours. This shares no code with the count, since it's what the count is checked against.
pub fn Tally.can_ship(self, given: Terms) -> Bool {
  claim result
    == (@basis.findings.size == given.candidates.size == @fates.size
      and range_list(0, @fates.size)
          .sum(at => if @fates[at] is :aboard { Int(@basis.findings[at].hours) } else { 0 })
        <= @basis.hours
      and every at, candidate in given.candidates {
        if @fates[at] is :aboard {
          not @basis.is_pulled(at)
            and every need in candidate.needs { need < @fates.size and @fates[need] is :aboard }
        } else {
          not @basis.is_verified(at)
        }
      })

  if @basis.findings.size != given.candidates.size { return false }
  if not outcome.can_ship(@basis.corrected(given), @fates) { return false }
  for position, finding in @basis.findings {
    is_aboard = @fates[position] is :aboard
    if finding.mark is :verified and not is_aboard { return false }
    if finding.mark is :pulled and is_aboard { return false }
  }

  true
}

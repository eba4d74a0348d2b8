// A recount: the same bids, counted again by the engineer's marks and corrected hours.
import ./count { Ballot, Entry, Fate, Mark }
import ./outcome { Outcome, TeamBids }
import ./terms { Hours, Terms }

// What the engineer has found out about one change.
pub data Finding { hours: Hours, mark: Mark }

// The marks and figures that a count goes by: the release's hours, and a finding for each candidate
// in the list's order.
pub data Basis { hours: Hours, findings: List<Finding> }

// One count of an auction's bids, whether it's the original or a recount.
pub data Tally { basis: Basis, fates: List<Fate> }

// A form shows the message that follows the `where`.
pub type Reason = Text
  where not it.is_blank() and it.char_count() <= 300, "Give a reason of up to 300 characters."

// What's saved when one is published. `published_by` is the engineer's name as it was then.
pub data Recount { tally: Tally, reason: Reason, published_by: Text, published_at: Moment }

// The original count had no marks, and the hours that the auction opened with.
pub fn original(given: Terms, decided: Outcome) -> Tally {
  claim result.fates == decided.fates and result.basis.hours == given.hours
  claim result.basis.findings.size == given.candidates.size
  claim every at, finding in result.basis.findings {
    finding.hours == given.candidates[at].hours and finding.mark is :unmarked
  }

  findings = given.candidates.map(it => Finding { hours: it.hours, mark: :unmarked })
  Tally { basis: Basis { hours: given.hours, findings }, fates: decided.fates }
}

pub fn Basis.is_pulled(self, position: Int) -> Bool {
  0 <= position < @findings.size and @findings[position].mark is :pulled
}

pub fn Basis.is_verified(self, position: Int) -> Bool {
  0 <= position < @findings.size and @findings[position].mark is :verified
}

pub fn Basis.verified_hours(self) -> Int {
  @findings.sum(it => if it.mark is :verified { Int(it.hours) } else { 0 })
}

// Why the verified marks can't stand. It has the positions of the changes at fault.
pub type Fault =
  | not_aboard(position: Int)
  | unverified_prerequisite(position: Int, need: Int)
  | too_few_hours

// `latest` has the fates of the count that this one would replace.
pub fn Basis.fault(self, given: Terms, latest: [Fate]) -> Fault? {
  require @findings.size == given.candidates.size == latest.size
  claim (result is none) == @is_sound(given, latest)
  claim match result {
    some(:not_aboard(at)) => @is_verified(at) and latest[at] is not :aboard
    some(:unverified_prerequisite(at, need)) => @is_verified(at)
      and not @is_verified(need)
      and any it in given.candidates[at].needs { it == need }
    some(:too_few_hours) => @verified_hours() > @hours
    none => true
  }

  for position, candidate in given.candidates {
    if not @is_verified(position) { continue }
    if latest[position] is not :aboard { return :not_aboard(position) }
    if candidate.needs.first_where(need => not @is_verified(need)) is some(need) {
      return :unverified_prerequisite(position, need)
    }
  }

  if @verified_hours() > @hours { :too_few_hours } else { none }
}

// Each verified change is aboard in the latest count and has verified prerequisites, and they fit.
pub spec fn Basis.is_sound(self, given: Terms, latest: [Fate]) -> Bool {
  @findings.size == given.candidates.size == latest.size
    and @verified_hours() <= @hours
    and every at, candidate in given.candidates {
      if @is_verified(at) {
        latest[at] is :aboard and every need in candidate.needs { @is_verified(need) }
      }
    }
}

pub fn Basis.ballot(self, given: Terms, bids: [TeamBids]) -> Ballot {
  claim result.hours == @hours and result.entries.size == given.candidates.size
  claim every at, entry in result.entries {
    entry.hours == @findings[at].hours
      and entry.mark == @findings[at].mark
      and entry.needs == given.candidates[at].needs
      and entry.credits == bids.sum(team_bids => Int(team_bids.pledges[at]))
  }

  entries = List.filled_by(given.candidates.size, position => Entry {
    hours: @findings[position].hours,
    credits: outcome.backing(bids, position),
    needs: given.candidates[position].needs,
    mark: @findings[position].mark,
  })

  Ballot { entries, hours: @hours }
}

// Marks that are accepted always leave a set that can win, so the count never gives up on them.
pub proof fn sound_basis_is_countable(basis: Basis, given: Terms, latest: [Fate], ballot: Ballot) {
  require basis.is_sound(given, latest)
  require ballot.hours == basis.hours and ballot.entries.size == given.candidates.size
  require every at, entry in ballot.entries {
    entry.hours == basis.findings[at].hours
      and entry.mark == basis.findings[at].mark
      and entry.needs == given.candidates[at].needs
  }

  claim ballot.is_countable()
}

pub fn decide(given: Terms, bids: [TeamBids], basis: Basis) -> Tally {
  require basis.findings.size == given.candidates.size
  claim result.basis == basis and result.fates == basis.ballot(given, bids).fates()
  claim result.can_ship(given)

  Tally { basis, fates: basis.ballot(given, bids).fates() }
}

// The terms, with this count's hours in place of those that the auction opened with.
pub fn Basis.corrected(self, given: Terms) -> Terms {
  claim result == Terms { ..given, hours: @hours, candidates: result.candidates }
  claim result.candidates.size == given.candidates.size
  claim every at, candidate in result.candidates {
    candidate == terms.Candidate { ..given.candidates[at], hours: @findings[at].hours }
  }

  candidates = List.filled_by(given.candidates.size, at => terms.Candidate {
    ..given.candidates[at],
    hours: @findings[at].hours,
  })

  Terms { ..given, hours: @hours, candidates }
}

// Whether the winners have every verified change, no pulled one and all their prerequisites, and
// fit the hours. This shares no code with the count, since it's what the count is checked against.
pub fn Tally.can_ship(self, given: Terms) -> Bool {
  claim result
    == (@basis.findings.size == given.candidates.size == @fates.size
      and range_list(0, @fates.size)
          .sum(at => if @fates[at] is :aboard { Int(@basis.findings[at].hours) } else { 0 })
        <= @basis.hours
      and every at, candidate in given.candidates {
        if @fates[at] is :aboard {
          not @basis.is_pulled(at)
            and every need in candidate.needs { need < @fates.size and @fates[need] is :aboard }
        } else {
          not @basis.is_verified(at)
        }
      })

  if @basis.findings.size != given.candidates.size { return false }
  if not outcome.can_ship(@basis.corrected(given), @fates) { return false }
  for position, finding in @basis.findings {
    is_aboard = @fates[position] is :aboard
    if finding.mark is :verified and not is_aboard { return false }
    if finding.mark is :pulled and is_aboard { return false }
  }

  true
}

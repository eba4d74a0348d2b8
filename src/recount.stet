// What's saved of a recount, and which of the engineer's marks can stand. tally.stet counts it.
import ./count { Ballot, Fate }
import ./tally { Basis, Tally }
import ./terms { Terms }

// A form shows the message that follows the `where`.
pub type Reason = Text
  where not it.is_blank() and it.char_count() <= 300, "Give a reason of up to 300 characters."

// What's saved when one is published. `published_by` is the engineer's name as it was then.
pub data Recount { tally: Tally, reason: Reason, published_by: Text, published_at: Moment }

// Why the verified marks can't stand. It has the positions of the changes at fault.
pub type Fault =
  | not_aboard(position: Int)
  | unverified_prerequisite(position: Int, need: Int)
  | too_few_hours

// `latest` has the fates of the count that this one would replace.
pub fn fault_in(basis: Basis, given: Terms, latest: [Fate]) -> Fault? {
  require basis.findings.size == given.candidates.size == latest.size
  claim (result is none) == is_sound(basis, given, latest)
  claim match result {
    some(:not_aboard(at)) => basis.is_verified(at) and latest[at] is not :aboard
    some(:unverified_prerequisite(at, need)) => basis.is_verified(at)
      and not basis.is_verified(need)
      and any it in given.candidates[at].needs { it == need }
    some(:too_few_hours) => basis.verified_hours() > basis.hours
    none => true
  }

  for position, candidate in given.candidates {
    if not basis.is_verified(position) { continue }
    if latest[position] is not :aboard { return :not_aboard(position) }
    if candidate.needs.first_where(need => not basis.is_verified(need)) is some(need) {
      return :unverified_prerequisite(position, need)
    }
  }

  if basis.verified_hours() > basis.hours { :too_few_hours } else { none }
}

// Each verified change is aboard in the latest count and has verified prerequisites, and they fit.
pub spec fn is_sound(basis: Basis, given: Terms, latest: [Fate]) -> Bool {
  basis.findings.size == given.candidates.size == latest.size
    and basis.verified_hours() <= basis.hours
    and every at, candidate in given.candidates {
      if basis.is_verified(at) {
        latest[at] is :aboard and every need in candidate.needs { basis.is_verified(need) }
      }
    }
}

// Marks that are accepted always leave a set that can win, so the count never gives up on them.
pub proof fn sound_basis_is_countable(basis: Basis, given: Terms, latest: [Fate], ballot: Ballot) {
  require is_sound(basis, given, latest)
  require ballot.hours == basis.hours and ballot.entries.size == given.candidates.size
  require every at, entry in ballot.entries {
    entry.hours == basis.findings[at].hours
      and entry.mark == basis.findings[at].mark
      and entry.needs == given.candidates[at].needs
  }

  claim ballot.is_countable()
}

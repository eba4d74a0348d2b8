// The count: which candidates win, and how far short each of the others fell. It tries every set
// of candidates, so its answer is exact.
part count_proofs

import server/store
import ../share/limits { max_candidates }
import ./terms { Hours, Position }

// In a recount, a pulled change can't win, and a verified one can't lose.
pub type Mark = unmarked | pulled | verified

// A candidate, with the credits that all the teams together put on it.
pub data Entry { hours: Hours, credits: Size, needs: List<Position>, mark: Mark = :unmarked }

pub data Ballot { entries: List<Entry>, hours: Hours } where entries.size <= max_candidates

// A set of candidates, with a bit for each position.
pub type Slate = u32

pub fn has(slate: Slate, position: Int) -> Bool {
  0 <= position < max_candidates and (slate >> position) & 1 == 1
}

// The slates of this ballot are those below this number.
pub fn Ballot.slate_count(self) -> u32 { u32(1) << @entries.size }

pub fn Ballot.hours_of(self, slate: Slate) -> Int {
  claim result == range_list(0, @entries.size)
    .sum(at => if has(slate, at) { Int(@entries[at].hours) } else { 0 })

  var total = 0
  for at, entry in @entries {
    if has(slate, at) { total += entry.hours }
  }

  total
}

pub fn Ballot.credits_of(self, slate: Slate) -> Int {
  claim result == range_list(0, @entries.size)
    .sum(at => if has(slate, at) { Int(@entries[at].credits) } else { 0 })

  var total = 0
  for at, entry in @entries {
    if has(slate, at) { total += entry.credits }
  }

  total
}

// Whether a slate could ship.
pub fn Ballot.allows(self, slate: Slate) -> Bool {
  claim result
    == (@hours_of(slate) <= @hours and every at, entry in @entries {
      if has(slate, at) {
        entry.mark is not :pulled and every need in entry.needs { has(slate, need) }
      } else {
        entry.mark is not :verified
      }
    })

  if @hours_of(slate) > @hours { return false }
  for at, entry in @entries {
    is_fine = if has(slate, at) {
      entry.mark is not :pulled and entry.needs.all(need => has(slate, need))
    } else {
      entry.mark is not :verified
    }

    if not is_fine { return false }
  }

  true
}

// The slate that has just the verified candidates. With no marks, it's empty.
pub fn Ballot.verified(self) -> Slate {
  claim result < @slate_count()
  claim every at, entry in @entries { has(result, at) == (entry.mark is :verified) }

  var slate: Slate = 0
  for at, entry in @entries {
    if entry.mark is :verified { slate |= u32(1) << at }
  }

  slate
}

// Whether the verified candidates could ship by themselves, so that some slate is sure to win.
pub fn Ballot.is_countable(self) -> Bool { @allows(@verified()) }

pub fn Ballot.beats(self, slate: Slate, other: Slate) -> Bool {
  lead = @credits_of(slate) - @credits_of(other)
  lead > 0 or (lead == 0 and @wins_tie(slate, other))
}

// The published tie rule.
pub fn Ballot.wins_tie(self, slate: Slate, other: Slate) -> Bool {
  saved = @hours_of(other) - @hours_of(slate)
  saved > 0 or (saved == 0 and has_first_difference(slate, other))
}

// Whether the lowest bit in which they differ is the first slate's.
fn has_first_difference(slate: Slate, other: Slate) -> Bool {
  claim if slate < 1 << max_candidates and other < 1 << max_candidates {
    result == any at in 0..max_candidates {
      has(slate, at)
        and not has(other, at)
        and every earlier in 0..at { has(slate, earlier) == has(other, earlier) }
    }
  }

  differences = slate ^ other
  slate & differences & ~(differences -% 1) != 0
}

// The slate that wins.
pub fn Ballot.winner(self) -> Slate {
  require @is_countable()
  claim result < @slate_count() and @allows(result)
  claim every other in 0..@slate_count() {
    if @allows(other) and other != result { @beats(result, other) }
  }

  // This says the same without `beats` or `slate_count`, which the search uses too.
  claim every other in 0..(u32(1) << @entries.size) {
    if @allows(other) and other != result {
      (-@credits_of(result), @hours_of(result)) < (-@credits_of(other), @hours_of(other))
        or (@credits_of(result) == @credits_of(other)
          and @hours_of(result) == @hours_of(other)
          and has_first_difference(result, other))
    }
  }

  var best = @verified()
  for slate in 0..@slate_count() {
    invariant every other in 0..slate {
      if @allows(other) and other != best { @beats(best, other) }
    }

    if not @allows(slate) or not @beats(slate, best) { continue }
    prove every other: Slate {
      if @beats(best, other) { @beats(slate, other) }
    } by {
      beats_is_transitive(self, slate, best, other)
    }

    best = slate
  }

  best
}

// The best slate that has this candidate, or none if no such slate is allowed.
fn Ballot.best_with(self, position: Position) -> Slate? {
  claim if result is some(best) {
    best < @slate_count() and has(best, position) and @allows(best)
  }

  claim every other in 0..@slate_count() {
    if has(other, position) and @allows(other) {
      result is some(best) and (other == best or @beats(best, other))
    }
  }

  var best: Slate? = none
  for slate in 0..@slate_count() {
    invariant if best is some(leader) {
      leader < slate and has(leader, position) and @allows(leader)
    }

    invariant every other in 0..slate {
      if has(other, position) and @allows(other) {
        best is some(leader) and (other == leader or @beats(leader, other))
      }
    }

    if not has(slate, position) or not @allows(slate) { continue }
    if best is some(leader) and not @beats(slate, leader) { continue }
    prove every other: Slate {
      if best is some(leader) and @beats(leader, other) { @beats(slate, other) }
    } by {
      beats_is_transitive(self, slate, best else 0, other)
    }

    best = slate
  }

  best
}

pub type Fate =
  | aboard
  // With this many more credits on the candidate, `rival` would have won.
  | short(credits: Int, rival: Slate)
  // No backing would have helped. It doesn't fit with its prerequisites, or else it or one of
  // them was pulled.
  | ruled_out

// Earlier releases saved that case under another name.
pub Fate is store.Row { ruled_out as "too_big" }

// More credits on one candidate lift every slate that has it by the same amount. So the best of
// those is the first to overtake the winner.
pub fn Ballot.fate(self, winner: Slate, position: Position) -> Fate {
  if has(winner, position) { return :aboard }
  rival = @best_with(position) else return :ruled_out
  gap = @credits_of(winner) - @credits_of(rival)
  :short(if @wins_tie(rival, winner) { gap } else { gap + 1 }, rival)
}

pub fn Ballot.fates(self) -> List<Fate> {
  claim result.size == @entries.size
  claim every at, fate in result { fate == @fate(@winner(), at) }
  claim every at, fate in result { (fate is :aboard) == has(@winner(), at) }

  winner = @winner()
  List.filled_by(@entries.size, position => @fate(winner, position))
}

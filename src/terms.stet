// What an auction is about: the candidates, the engineer's hours and each team's credits.
import ../share/limits { max_candidates }

// A form shows the message that follows each `where`.
pub type Title = Text
  where not it.is_blank() and it.char_count() <= 60, "Enter a title of up to 60 characters."

pub type Summary = Text where it.char_count() <= 300, "Keep this to 300 characters."
pub type Hours = Int where 1 <= it <= 9_999, "Enter a whole number of hours, from 1 to 9,999."
pub type Allowance = Int where 1 <= it <= 100_000, "Enter from 1 to 100,000 credits."

pub type Credits = Int
  where 0 <= it <= 100_000, "Enter a whole number of credits, or leave it blank."

// A candidate's place in the list. People see its number, which is one more.
pub type Position = Int where 0 <= it < max_candidates

pub data Candidate {
  id: Text,
  title: Title,
  summary: Summary = "",
  hours: Hours,
  team_id: Text? = none,       // the team that wrote it, which has no bearing on the count
  needs: List<Position> = [],  // its prerequisites
}

pub type Candidates = List<Candidate> where it.size <= max_candidates

pub data Terms {
  title: Title = "The year's final release",
  hours: Hours = 40,
  credits: Allowance = 100,
  candidates: Candidates = [],
}

// Everything that a candidate needs, however indirectly, in the list's order.
pub fn all_prerequisites(candidates: [Candidate], position: Int) -> List<Int> {
  claim is_complete(candidates, result, position) and are_all_needed(candidates, result, position)

  var found = List<Int>(), waiting: List<Int> = [position]
  while waiting.pop() is some(next) {
    invariant waiting.has(position) or has_needs_of(candidates, found, position)
    invariant every at in found { waiting.has(at) or has_needs_of(candidates, found, at) }
    invariant every at in waiting { at == position or found.has(at) }
    invariant are_all_needed(candidates, found, position)

    for done, need in candidates[next].needs {
      invariant every earlier in candidates[next].needs[..done] { found.has(earlier) }
      invariant position == next
        or waiting.has(position)
        or has_needs_of(candidates, found, position)
      invariant every at in found {
        at == next or waiting.has(at) or has_needs_of(candidates, found, at)
      }

      invariant every at in waiting { at == position or found.has(at) }
      invariant next == position or found.has(next)
      invariant are_all_needed(candidates, found, position)

      if found.has(need) { continue }
      found.push(need)
      waiting.push(need)
    }
  }

  found.sorted()
}

// The positions include the candidate's prerequisites, and those of each of them.
spec fn is_complete(candidates: [Candidate], positions: [Int], position: Int) -> Bool {
  has_needs_of(candidates, positions, position)
    and every at in positions { has_needs_of(candidates, positions, at) }
}

// No complete list can do without any of them.
spec fn are_all_needed(candidates: [Candidate], positions: [Int], position: Int) -> Bool {
  every other: List<Int> {
    if is_complete(candidates, other, position) {
      every at in positions { other.has(at) }
    }
  }
}

spec fn has_needs_of(candidates: [Candidate], positions: [Int], position: Int) -> Bool {
  if 0 <= position < candidates.size {
    every need in candidates[position].needs { positions.has(need) }
  }
}

// The fewest hours in which a candidate could ship.
pub fn hours_with_prerequisites(candidates: [Candidate], position: Int) -> Int {
  Int(candidates[position].hours)
    + all_prerequisites(candidates, position).sum(need => Int(candidates[need].hours))
}

// Whether every prerequisite is in the list, and nothing needs itself, however indirectly.
pub fn is_well_formed(candidates: [Candidate]) -> Bool {
  if candidates.any(it => it.needs.any(need => need >= candidates.size)) { return false }
  for position in 0..candidates.size {
    if all_prerequisites(candidates, position).has(position) { return false }
  }

  true
}

// Takes out a candidate that no other needs. Those after it move up, and are still needed by the
// same ones.
pub fn without(candidates: Candidates, position: Position) -> Candidates {
  require position < candidates.size
  proved require every candidate in candidates { not candidate.needs.has(position) }
  claim result.size == candidates.size - 1
  claim every at, kept in result {
    was = candidates[if at < position { at } else { at + 1 }]
    kept == Candidate { ..was, needs: kept.needs }
      and kept.needs.size == was.needs.size
      and every which, need in kept.needs {
        was.needs[which] == (if need < position { need } else { need + 1 })
      }
  }

  var rest = List<Candidate>()
  for at, candidate in candidates {
    // Without this, the proof takes a long search.
    invariant rest.size == (if at <= position { at } else { at - 1 })

    if at == position { continue }
    needs = candidate.needs.map(need => if need > position { Position(need - 1) } else { need })
    rest.push(Candidate { ..candidate, needs })
  }

  rest
}

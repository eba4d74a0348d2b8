// What's saved when an auction closes: every team's bids, and each candidate's fate.
import ./count { Fate }
import ./state { Team }
import ./terms { Credits, Terms }

// This keeps the team as it was then, since it may be renamed or removed later.
pub data TeamBids { team: Team, pledges: List<Credits> }

// `fates` and each team's `pledges` are in the order of the candidates.
pub data Outcome { closed_at: Moment, bids: List<TeamBids>, fates: List<Fate> }

// The credits that all the teams together put on one candidate.
pub fn backing(bids: [TeamBids], position: Int) -> Int {
  bids.sum(team_bids => Int(team_bids.pledges[position]))
}

// Whether the winners fit the hours, and each has its prerequisites. This shares no code with the
// count, since it's what the count is checked against.
pub fn can_ship(given: Terms, fates: [Fate]) -> Bool {
  claim result
    == (fates.size == given.candidates.size
      and range_list(0, fates.size)
          .sum(at => if fates[at] is :aboard { Int(given.candidates[at].hours) } else { 0 })
        <= given.hours
      and every at, candidate in given.candidates {
        every need in candidate.needs {
          if fates[at] is :aboard { need < fates.size and fates[need] is :aboard }
        }
      })

  if fates.size != given.candidates.size { return false }
  var hours = 0
  for position, candidate in given.candidates {
    if fates[position] is not :aboard { continue }
    if not candidate.needs.all(need => fates.get(need) is some(:aboard)) { return false }
    hours += candidate.hours
  }

  hours <= given.hours
}

// What a team pays.
pub fn price(pledges: [Credits], fates: [Fate]) -> Int {
  require pledges.size == fates.size
  claim result
    == range_list(0, fates.size).sum(at => if fates[at] is :aboard { Int(pledges[at]) } else { 0 })
  claim 0 <= result <= pledges.sum()

  var paid = 0
  for position, fate in fates {
    if fate is :aboard { paid += pledges[position] }
  }

  paid
}

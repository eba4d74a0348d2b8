import ./report { Verdict }
import ./state { Team }
import ./terms { Candidate }

// Top needs Base, and those two won.
const given = Terms {
  hours: 5,
  candidates: [
    Candidate { id: "base", title: "Base", hours: 2 },
    Candidate { id: "top", title: "Top", hours: 3, needs: [0] },
    Candidate { id: "solo", title: "Solo", hours: 3 },
  ],
}

const bids: List<TeamBids> = [
  TeamBids { team: Team { id: "red", name: "Red", color: 0 }, pledges: [0, 9, 4] },
]

const closed = outcome.decide(given, bids, Moment.epoch())
const first = original(given, closed)

fn marking(marks: [Mark], hours: Hours = 5) -> Basis {
  findings = List.filled_by(3, at => Finding { ..first.basis.findings[at], mark: marks[at] })
  Basis { hours, findings }
}

fn winners(basis: Basis) -> List<Int> {
  tally = decide(given, bids, basis)
  expect tally.can_ship(given)
  [0, 1, 2].filter(at => tally.fates[at] is :aboard)
}

test "a recount that changes nothing gives the original" {
  expect decide(given, bids, first.basis) == first
}

test "a recount goes by its own marks and hours" {
  expect winners(marking([:pulled, :unmarked, :unmarked])) == [2]
  expect winners(marking([:verified, :pulled, :unmarked])) == [0, 2]
  expect winners(marking([:verified, :unmarked, :unmarked], hours: 4)) == [0]
  var slower = copy first.basis
  slower.findings[1].hours = 4
  expect winners(slower) == [2]
}

fn fault_in(basis: Basis) -> Fault? { basis.fault(given, first.fates) }

test "verified changes are aboard, have verified prerequisites, and fit" {
  expect fault_in(marking([:verified, :verified, :pulled])) is none
  expect fault_in(marking([:unmarked, :unmarked, :verified])) == :not_aboard(2)
  expect fault_in(marking([each(Mark.unmarked, :pulled), :verified, :unmarked]))
    == :unverified_prerequisite(1, 0)
  expect fault_in(marking([:verified, :verified, :unmarked], hours: 4)) == :too_few_hours
}

test "winners that ignore a mark or the recount's hours can't ship" {
  for basis in [
    marking([:unmarked, :pulled, :unmarked]),
    marking([:unmarked, :unmarked, :verified]),
    marking([:unmarked, :unmarked, :unmarked], hours: 4),
  ] {
    expect not Tally { basis, fates: first.fates }.can_ship(given)
  }
}

fn verdicts(basis: Basis) -> List<Verdict> {
  report.report_of(given, closed, decide(given, bids, basis)).standings.map(it => it.verdict)
}

test "a loser is told first that it was pulled, then what it needs, and then that it can't fit" {
  expect verdicts(marking([:pulled, :pulled, :pulled], hours: 1)) == [:pulled, :pulled, :pulled]
  expect verdicts(marking([:pulled, :unmarked, :unmarked], hours: 1))
    == [:pulled, :needs_pulled([1]), :too_big]
  expect verdicts(marking([:verified, :unmarked, :unmarked], hours: 4))
    == [:aboard, :no_room(3, 2), :no_room(3, 2)]
}

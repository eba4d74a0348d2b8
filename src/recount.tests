import ./count { Mark }
import ./differences
import ./outcome { Outcome, TeamBids }
import ./report { Verdict }
import ./state { Team }
import ./tally { Finding }
import ./terms { Candidate, Hours }

// Top needs Base, and those two won.
const given = Terms {
  hours: 5,
  candidates: [
    Candidate { id: "base", title: "Base", hours: 2 },
    Candidate { id: "top", title: "Top", hours: 3, needs: [0] },
    Candidate { id: "solo", title: "Solo", hours: 3 },
  ],
}

const bids: List<TeamBids> = [
  TeamBids { team: Team { id: "red", name: "Red", color: 0 }, pledges: [0, 9, 4] },
]

const first = Basis.original(given).decide(given, bids)

fn marking(marks: [Mark], hours: Hours = 5) -> Basis {
  findings = List.filled_by(3, at => Finding { ..first.basis.findings[at], mark: marks[at] })
  Basis { hours, findings }
}

fn winners(basis: Basis) -> List<Int> {
  tally = basis.decide(given, bids)
  expect tally.can_ship(given)
  [0, 1, 2].filter(at => tally.fates[at] is :aboard)
}

test "a recount that changes nothing gives the original" {
  decided = Outcome { closed_at: Moment.epoch(), bids, fates: first.fates }
  expect first.basis.decide(given, bids) == Tally.original(given, decided)
}

test "a recount goes by its own marks and hours" {
  expect winners(marking([:pulled, :unmarked, :unmarked])) == [2]
  expect winners(marking([:verified, :pulled, :unmarked])) == [0, 2]
  expect winners(marking([:verified, :unmarked, :unmarked], hours: 4)) == [0]
  var slower = copy first.basis
  slower.findings[1].hours = 4
  expect winners(slower) == [2]
}

fn first_fault(basis: Basis) -> Fault? { fault_in(basis, given, first.fates) }

test "verified changes are aboard, have verified prerequisites, and fit" {
  expect first_fault(marking([:verified, :verified, :pulled])) is none
  expect first_fault(marking([:unmarked, :unmarked, :verified])) == :not_aboard(2)
  expect first_fault(marking([each(Mark.unmarked, :pulled), :verified, :unmarked]))
    == :unverified_prerequisite(1, 0)
  expect first_fault(marking([:verified, :verified, :unmarked], hours: 4)) == :too_few_hours
}

test "winners that ignore a mark or the recount's hours can't ship" {
  for basis in [
    marking([:unmarked, :pulled, :unmarked]),
    marking([:unmarked, :unmarked, :verified]),
    marking([:unmarked, :unmarked, :unmarked], hours: 4),
  ] {
    expect not Tally { basis, fates: first.fates }.can_ship(given)
  }
}

fn verdicts(basis: Basis) -> List<Verdict> {
  report.report_of(given, bids, Moment.epoch(), basis.decide(given, bids)).standings
    .map(it => it.verdict)
}

test "a loser is told first that it was pulled, then what it needs, and then that it can't fit" {
  expect verdicts(marking([:pulled, :pulled, :pulled], hours: 1)) == [:pulled, :pulled, :pulled]
  expect verdicts(marking([:pulled, :unmarked, :unmarked], hours: 1))
    == [:pulled, :needs_pulled([1]), :too_big]
  expect verdicts(marking([:verified, :unmarked, :unmarked], hours: 4))
    == [:aboard, :no_room(3, 2), :no_room(3, 2)]
}

// ## Against a plain model
// It's written from the ticket, and works with lists of numbers. The figures are small, so that
// ties and refusals are common.

type FewHours = Int where 1 <= it <= 4
type FewCredits = Int where 0 <= it <= 3
type ReleaseHours = Int where 1 <= it <= 14

// A change may need two others, which come before it in the list unless `is_reversed`.
data Drawn { hours: FewHours, needs: [u8; 2], pledges: [FewCredits; 2] }

// Most changes are left as they were, as they would be in a form.
data Tweak { change: u8, mark: Mark, hours: FewHours? }
data Attempt { hours: ReleaseHours?, tweaks: List<Tweak> where it.size <= 3 }
type Attempts = List<Attempt> where 1 <= it.size <= 6

data Model { needs: List<List<Int>>, credits: List<Int>, basis: Basis }

fn Model.numbers(self) -> List<Int> { List.filled_by(@needs.size, at => at + 1) }

fn Model.marked(self, mark: Mark) -> List<Int> {
  @numbers().filter(number => @basis.findings[number - 1].mark == mark)
}

fn Model.hours_of(self, set: [Int]) -> Int { set.sum(it => Int(@basis.findings[it - 1].hours)) }

fn Model.relies_on(self, number: Int, other: Int) -> Bool {
  @needs[number - 1].any(need => need == other or @relies_on(need, other))
}

fn Model.is_complete(self, set: [Int]) -> Bool {
  set.all(number => @needs[number - 1].all(need => set.has(need)))
}

// `extra` more credits are put on the change numbered `lifted`.
fn Model.winners(self, lifted: Int = 0, extra: Int = 0) -> List<Int> {
  var sets: List<List<Int>> = [[]]
  for number in @numbers() { sets = sets + sets.map(set => set + [number]) }
  sets.retain(set => @is_complete(set) and @hours_of(set) <= @basis.hours)
  sets.retain(set => @marked(:verified).all(it => set.has(it)))
  sets.retain(set => not @marked(:pulled).any(it => set.has(it)))
  sets.sort_by(
    set => (
      -set.sum(it => @credits[it - 1] + (if it == lifted { extra } else { 0 })),
      @hours_of(set),
      @numbers().map(it => not set.has(it)),
    )
  )
  copy sets[0]
}

fn Model.check_verdict(self, number: Int, verdict: Verdict) {
  (pulled, verified) = (@marked(:pulled), @marked(:verified))
  pulled_needs = pulled.filter(it => @relies_on(number, it))
  unverified = @numbers()
    .filter(it => it == number or @relies_on(number, it))
    .filter(it => not verified.has(it))
  (takes, left) = (@hours_of(unverified), @basis.hours - @hours_of(verified))
  if @winners().has(number) {
    expect verdict is :aboard
  } else if pulled.has(number) {
    expect verdict is :pulled
  } else if not pulled_needs.is_empty() {
    expect verdict == :needs_pulled(pulled_needs)
  } else if takes > left {
    expect verdict == (if verified.is_empty() { :too_big } else { :no_room(takes, left) })
  } else {
    :short(shortfall) = verdict else panic("some backing would have got it aboard")
    expect not @winners(lifted: number, extra: shortfall.credits - 1).has(number)
    expect @winners(lifted: number, extra: shortfall.credits)
      == (
        @winners().filter(it => not shortfall.displaces.has(it)) + shortfall.joins + [number]
      ).sorted()
  }
}

fn terms_of(drawn: [Drawn], hours: Hours, is_reversed: Bool) -> Terms {
  last = drawn.size - 1
  candidates = List.filled_by(drawn.size, at => {
    earlier = if is_reversed { last - at } else { at }
    needs = drawn[at].needs.map(it => Int(it) % 8).filter(it => it < earlier)
    Candidate {
      id: "{at}",
      title: "Change",
      hours: drawn[at].hours,
      needs: needs.map(it => terms.Position(if is_reversed { last - it } else { it })),
    }
  })

  Terms { hours, candidates: terms.Candidates(candidates) }
}

test "any run of recounts agrees with a plain model" (
  drawn: [Drawn; 6],
  hours: ReleaseHours,
  is_reversed: Bool,
  attempts: Attempts,
) {
  opened = terms_of(drawn, hours, is_reversed)
  sealed = List.filled_by(2, team => TeamBids {
    ..bids[0],
    pledges: drawn.map(it => terms.Credits(it.pledges[team])),
  })

  var latest = Basis.original(opened).decide(opened, sealed)
  var model = Model {
    needs: opened.candidates.map(it => it.needs.map(need => need + 1)),
    credits: drawn.map(it => it.pledges[0] + it.pledges[1]),
    basis: latest.basis,
  }

  for attempt in attempts {
    var next = copy model
    if attempt.hours is some(new_hours) { next.basis.hours = new_hours }
    for tweak in attempt.tweaks {
      edit finding = next.basis.findings[tweak.change % 6]
      finding = Finding { hours: tweak.hours else finding.hours, mark: tweak.mark }
    }

    (verified, were_aboard) = (next.marked(:verified), model.winners())
    is_accepted = verified.all(it => were_aboard.has(it))
      and next.is_complete(verified)
      and next.hours_of(verified) <= next.basis.hours
    expect (fault_in(next.basis, opened, latest.fates) is none) == is_accepted
    if not is_accepted { continue }

    (tally, aboard) = (next.basis.decide(opened, sealed), next.winners())
    shown = report.report_of(opened, sealed, Moment.epoch(), tally)
    for standing in shown.standings { next.check_verdict(standing.change.number, standing.verdict) }
    for team, bill in shown.bills {
      expect bill.paid == aboard.sum(it => Int(drawn[it - 1].pledges[team]))
    }

    changed = differences.between(latest, tally)
    expect changed.came_aboard == aboard.filter(it => not were_aboard.has(it))
    expect changed.left == were_aboard.filter(it => not aboard.has(it))
    expect changed.amendments.map(it => it.number)
      == next.numbers().filter(it => next.basis.findings[it - 1] != model.basis.findings[it - 1])
    (latest, model) = (tally, next)
  }
}

fn entry(hours: Hours, credits: Size, needs: List<Position> = []) -> Entry {
  Entry { hours, credits, needs }
}

fn winners(ballot: Ballot) -> List<Int> {
  var positions = List<Int>()
  for position, fate in ballot.fates() {
    if fate is :aboard { positions.push(position) }
  }

  positions
}

test "two small changes beat a larger one that has more credits than either" {
  ballot = Ballot { hours: 10, entries: [entry(6, 70), entry(5, 40), entry(5, 40)] }
  expect ballot.fates() == [:short(10, 0b001), :aboard, :aboard]
}

test "a feature pulls its unbacked prerequisites aboard, and has to pay for their hours" {
  chain: List<Entry> = [entry(2, 50, [1]), entry(3, 0, [2]), entry(4, 0), entry(5, 49)]
  expect winners(Ballot { hours: 9, entries: chain }) == [0, 1, 2]
  expect Ballot { hours: 8, entries: chain }.fates()[0] == :ruled_out
}

test "a tie goes to fewer hours, and then to the lowest number that only one set has" {
  expect winners(Ballot { hours: 5, entries: [entry(5, 9), entry(4, 9)] }) == [1]
  expect winners(Ballot { hours: 5, entries: [entry(5, 9), entry(5, 9)] }) == [0]
  pairs: List<Entry> = [entry(1, 1), entry(2, 2), entry(3, 3), entry(4, 4)]
  expect winners(Ballot { hours: 5, entries: pairs }) == [0, 3]
}

test "with no bids nothing wins, and one credit would have done" {
  expect Ballot { hours: 5, entries: [entry(1, 0)] }.fates() == [:short(1, 0b1)]
  expect Ballot { hours: 5, entries: [] }.fates().is_empty()
}

fn marked(ballot: Ballot, position: Int, mark: Mark) -> Ballot {
  var entries = copy ballot.entries
  entries[position].mark = mark
  Ballot { ..ballot, entries }
}

test "a pulled change can't win, and nor can anything that needs it" {
  chain = Ballot {
    hours: 9,
    entries: [entry(2, 50, [1]), entry(3, 0, [2]), entry(4, 0), entry(5, 1)],
  }

  expect marked(chain, 2, :pulled).fates() == [:ruled_out, :ruled_out, :ruled_out, :aboard]
}

test "a verified change stays aboard with no backing, and the others share the hours that it leaves" {
  ballot = Ballot { hours: 10, entries: [entry(5, 0), entry(6, 70), entry(5, 9), entry(5, 4)] }
  expect marked(ballot, 0, :verified).fates() == [:aboard, :ruled_out, :aboard, :short(6, 0b1001)]
}

// ## Against a plain model
// The numbers are small, so that ties are common. A prerequisite may come before or after.

data Drawn {
  hours: Int where 1 <= it <= 4,
  credits: Int where 0 <= it <= 4,
  need: Int where 0 <= it <= 11,
  mark: Mark,
}

type FewHours = Int where 1 <= it <= 14

// If it has marks, a verified one is left off wherever a recount would refuse it.
fn ballot_of(drawn: [Drawn], hours: Hours, has_marks: Bool) -> Ballot {
  size = min(drawn.size, 7)
  entries = drawn[..size].map(it => {
    entry(it.hours, it.credits, if it.need < size { [Position(it.need)] } else { [] })
  })

  var ballot = Ballot { entries, hours }
  for position in 0..size {
    with_mark = marked(ballot, position, drawn[position].mark)
    if has_marks and with_mark.is_countable() { ballot = with_mark }
  }

  ballot
}

// Lists every set as its positions, and ranks them by the rules as they're worded.
fn model_winners(ballot: Ballot) -> List<Int> {
  var sets: List<List<Int>> = [[]]
  for position in 0..ballot.entries.size { sets = sets + sets.map(set => set + [position]) }
  sets.retain(set => set.sum(at => Int(ballot.entries[at].hours)) <= ballot.hours)
  sets.retain(set => set.all(at => ballot.entries[at].needs.all(need => set.has(need))))
  for position, it in ballot.entries {
    if it.mark is :pulled { sets.retain(set => not set.has(position)) }
    if it.mark is :verified { sets.retain(set => set.has(position)) }
  }

  sets.sort_by(
    set => (
      -set.sum(at => Int(ballot.entries[at].credits)),
      set.sum(at => Int(ballot.entries[at].hours)),
      List.filled_by(ballot.entries.size, at => not set.has(at)),
    )
  )
  copy sets[0]
}

fn with_more(ballot: Ballot, position: Int, credits: Int) -> Ballot {
  var entries = copy ballot.entries
  entries[position].credits += credits
  Ballot { ..ballot, entries }
}

test "the winners are the model's, and each shortfall is just enough" (
  drawn: List<Drawn>,
  hours: FewHours,
) {
  ballot = ballot_of(drawn, hours, each(false, true))
  expect winners(ballot) == model_winners(ballot)
  for position, fate in ballot.fates() {
    match fate {
      :aboard => {}
      :ruled_out => expect not model_winners(with_more(ballot, position, 1_000)).has(position)
      :short(credits, rival) => {
        expect not model_winners(with_more(ballot, position, credits - 1)).has(position)
        would_win = model_winners(with_more(ballot, position, credits))
        expect would_win.has(position)
        for at in 0..ballot.entries.size { expect has(rival, at) == would_win.has(at) }
      }
    }
  }
}

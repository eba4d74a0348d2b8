// The count's lemmas, and the proof that what each loser is told is true.
part of count

// `topped_up` is the ballot with `extra` more credits on one candidate. That wins just when that's
// as many as it was said to be short, and then so does the rest of its rival slate.
pub proof fn shortfall_is_exact(
  ballot: Ballot,
  topped_up: Ballot,
  position: Position,
  extra: Size,
) {
  require ballot.is_countable()
  require position < ballot.entries.size and is_topped_up(ballot, topped_up, position, extra)
  claim topped_up.is_countable()
  claim match ballot.fate(ballot.winner(), position) {
    :aboard => has(topped_up.winner(), position)
    :short(credits, rival) => if extra >= credits {
      topped_up.winner() == rival and has(rival, position) and extra >= 1
    } else {
      not has(topped_up.winner(), position)
    }
    :ruled_out => not has(topped_up.winner(), position)
  }

  prove every slate: Slate {
    topped_up.hours_of(slate) == ballot.hours_of(slate)
      and topped_up.allows(slate) == ballot.allows(slate)
      and topped_up.credits_of(slate)
        == ballot.credits_of(slate) + (if has(slate, position) { extra } else { 0 })
  } by {
    top_up_lifts_slate(ballot, topped_up, position, extra, slate)
  }

  prove every at in 0..max_candidates {
    has(topped_up.verified(), at) == has(ballot.verified(), at)
  }

  prove topped_up.verified() == ballot.verified()
}

pub spec fn is_topped_up(ballot: Ballot, topped_up: Ballot, position: Int, extra: Int) -> Bool {
  topped_up.hours == ballot.hours
    and topped_up.entries.size == ballot.entries.size
    and every at, entry in ballot.entries {
      topped_up.entries[at].hours == entry.hours
        and topped_up.entries[at].needs == entry.needs
        and topped_up.entries[at].mark == entry.mark
        and topped_up.entries[at].credits
          == entry.credits + (if at == position { extra } else { 0 })
    }
}

proof fn top_up_lifts_slate(
  ballot: Ballot,
  topped_up: Ballot,
  position: Position,
  extra: Size,
  slate: Slate,
) {
  require position < ballot.entries.size and is_topped_up(ballot, topped_up, position, extra)
  claim topped_up.hours_of(slate) == ballot.hours_of(slate)
  claim topped_up.allows(slate) == ballot.allows(slate)
  claim topped_up.credits_of(slate)
    == ballot.credits_of(slate) + (if has(slate, position) { extra } else { 0 })
}

proof fn beats_is_transitive(ballot: Ballot, first: Slate, second: Slate, third: Slate) {
  claim if ballot.beats(first, second) and ballot.beats(second, third) {
    ballot.beats(first, third)
  }
}

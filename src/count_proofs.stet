// The count's lemmas, and the proof that what each loser is told is true.
part of count

// Recounts with `extra` more credits on one candidate. It wins just when that's as many as it was
// said to be short, and then so does the rest of its rival slate.
pub proof fn shortfall_is_exact(ballot: Ballot, recount: Ballot, position: Position, extra: Size) {
  require ballot.is_countable()
  require position < ballot.entries.size and is_topped_up(ballot, recount, position, extra)
  claim recount.is_countable()
  claim match ballot.fate(ballot.winner(), position) {
    :aboard => has(recount.winner(), position)
    :short(credits, rival) => if extra >= credits {
      recount.winner() == rival and has(rival, position) and extra >= 1
    } else {
      not has(recount.winner(), position)
    }
    :too_big => not has(recount.winner(), position)
  }

  prove every slate: Slate {
    recount.hours_of(slate) == ballot.hours_of(slate)
      and recount.allows(slate) == ballot.allows(slate)
      and recount.credits_of(slate)
        == ballot.credits_of(slate) + (if has(slate, position) { extra } else { 0 })
  } by {
    top_up_lifts_slate(ballot, recount, position, extra, slate)
  }

  prove every at in 0..max_candidates { has(recount.verified(), at) == has(ballot.verified(), at) }
  prove recount.verified() == ballot.verified()
}

pub spec fn is_topped_up(ballot: Ballot, recount: Ballot, position: Int, extra: Int) -> Bool {
  recount.hours == ballot.hours
    and recount.entries.size == ballot.entries.size
    and every at, entry in ballot.entries {
      recount.entries[at].hours == entry.hours
        and recount.entries[at].needs == entry.needs
        and recount.entries[at].mark == entry.mark
        and recount.entries[at].credits == entry.credits + (if at == position { extra } else { 0 })
    }
}

proof fn top_up_lifts_slate(
  ballot: Ballot,
  recount: Ballot,
  position: Position,
  extra: Size,
  slate: Slate,
) {
  require position < ballot.entries.size and is_topped_up(ballot, recount, position, extra)
  claim recount.hours_of(slate) == ballot.hours_of(slate)
  claim recount.allows(slate) == ballot.allows(slate)
  claim recount.credits_of(slate)
    == ballot.credits_of(slate) + (if has(slate, position) { extra } else { 0 })
}

proof fn beats_is_transitive(ballot: Ballot, first: Slate, second: Slate, third: Slate) {
  claim if ballot.beats(first, second) and ballot.beats(second, third) {
    ballot.beats(first, third)
  }
}

// How the engineer previews a recount, and publishes it.
import calls { CallError }
import server/backend { Staff, Tx }
import ./account
import ./count { Mark }
import ./differences { Differences }
import ./outcome { Outcome }
import ./recount { Fault, Reason, Recount }
import ./report { Report }
import ./results { Published }
import ./state { Auction, State }
import ./tally { Basis, Finding, Tally }
import ./terms { Hours, Terms }

// What she enters for the change that has this number.
pub data Line { key number: Int, hours: Hours, is_pulled: Bool, is_verified: Bool }

// This has the release's hours, and a line for each change in the list's order.
pub data Proposal { hours: Hours, lines: List<Line> }

pub data Preview { report: Report, differences: Differences }

// The count that her form begins from.
export query latest(_: Staff, db: State, number: Int) -> Published {
  _ = recountable(db, number)
  results.published(db, number, db.latest_count(number))
}

// `began_from` is the number of the count that was the latest when she began.
export query preview(
  _: Staff,
  db: State,
  number: Int,
  began_from: Int,
  proposal: Proposal,
) -> Preview {
  claim succeeds == is_allowed(db, number, began_from, proposal)
  claim if succeeds {
    db.auction() is Auction { terms: given, stage: :closed(decided) }
      and result.report.reports(
        given,
        decided.bids,
        decided.closed_at,
        proposal.basis().decide(given, decided.bids),
      )
  }

  (given, decided) = recountable(db, number)
  earlier = still_latest(db, number, began_from)
  tally = checked_basis(proposal, given, earlier).decide(given, decided.bids)
  Preview {
    report: report.report_of(given, decided.bids, decided.closed_at, tally),
    differences: differences.between(earlier, tally),
  }
}

// Nothing that a preview depends on can change while its count is still the latest, so the same
// arguments publish just what it showed.
export mutation publish(
  _: Staff,
  edit db: State,
  edit tx: Tx,
  number: Int,
  began_from: Int,
  proposal: Proposal,
  reason: Reason,
) {
  claim succeeds
    == (is_allowed(old db, number, began_from, proposal)
      and (old db).tally(number, began_from)?.basis != proposal.basis())

  // It saves the very tally that `preview` reports.
  claim if succeeds {
    (old db).auction() is Auction { terms: given, stage: :closed(decided) }
      and db.recounts.row((number, began_from + 1)) is some(saved)
      and saved.tally == proposal.basis().decide(given, decided.bids)
      and saved.reason == reason
  }

  (given, decided) = recountable(db, number)
  earlier = still_latest(db, number, began_from)
  basis = checked_basis(proposal, given, earlier)
  if basis == earlier.basis {
    fail calls.invalid("No mark or figure differs from the latest count's.")
  }

  db.recounts.insert((number, began_from + 1), Recount {
    tally: basis.decide(given, decided.bids),
    reason,
    published_by: account.name_of(db, tx.user_id),
    published_at: tx.now,
  })
}

// The current auction has closed, she began from its latest count, and her marks can stand.
spec fn is_allowed(db: State, number: Int, began_from: Int, proposal: Proposal) -> Bool {
  number == db.current
    and db.auction().stage is :closed(_)
    and began_from == db.latest_count(number)
    and db.tally(number, began_from) is some(earlier)
    and proposal.is_sound(db.auction().terms, earlier)
}

spec fn Proposal.is_sound(self, given: Terms, earlier: Tally) -> Bool {
  @lines.size == given.candidates.size
    and (every at, line in @lines {
      line.number == at + 1 and not (line.is_pulled and line.is_verified)
    })
    and recount.is_sound(@basis(), given, earlier.fates)
}

// Returns the auction's terms and its original outcome, if it can be recounted now.
fn recountable(db: State, number: Int) -> (Terms, Outcome) {
  auction = db.auctions.get(number) else Auction {}
  match auction.stage {
    :closed(decided) if number == db.current => (auction.terms, decided)
    :closed(_) =>
      fail calls.invalid("The next auction has started, so this one can't be recounted.")
    :called_off => fail calls.invalid("That round of bidding was called off.")
    :draft | :open(_) => fail calls.invalid("This auction hasn't closed yet.")
  }
}

fn still_latest(db: State, number: Int, began_from: Int) -> Tally {
  which = db.latest_count(number)
  if began_from != which {
    fail calls.invalid("Another recount has been published since you began. Start from that one.")
  }

  db.tally(number, which) else panic("recounts are numbered in order")
}

fn checked_basis(proposal: Proposal, given: Terms, earlier: Tally) -> Basis {
  claim succeeds == proposal.is_sound(given, earlier)
  claim if succeeds { result == proposal.basis() }

  if proposal.lines.map(line => line.number)
      != List.filled_by(given.candidates.size, at => at + 1) {
    fail calls.invalid("Those entries don't match the changes. Reload the page, and try again.")
  }

  if proposal.lines.find_where(line => line.is_pulled and line.is_verified) is some(position) {
    fail calls.invalid("{named(given, position)} can't be marked both pulled and verified.")
  }

  basis = proposal.basis()
  if recount.fault_in(basis, given, earlier.fates) is some(fault) {
    fail refusal_for(fault, given, basis)
  }

  basis
}

fn Proposal.basis(self) -> Basis {
  claim result.hours == @hours and result.findings.size == @lines.size
  claim every at, line in @lines {
    result.findings[at].hours == line.hours
      and result.is_pulled(at) == line.is_pulled
      and result.is_verified(at) == (line.is_verified and not line.is_pulled)
  }

  Basis {
    hours: @hours,
    findings: @lines.map(line => Finding { hours: line.hours, mark: line.mark() }),
  }
}

fn Line.mark(self) -> Mark {
  if @is_pulled { :pulled } else if @is_verified { :verified } else { :unmarked }
}

fn refusal_for(fault: Fault, given: Terms, basis: Basis) -> CallError {
  calls.invalid(match fault {
    :not_aboard(position) => "{named(given, position)} can't be marked verified, since it isn't aboard in the latest count."
    :unverified_prerequisite(position, need) => "{named(given, position)} can't be marked verified unless its prerequisite {named(given, need)} is too."
    :too_few_hours => "The verified changes alone take {basis.verified_hours().with_commas()} hours, and the release has {basis.hours.with_commas()}."
  })
}

// This has the number too, since an earlier release may have saved two of one title.
fn named(given: Terms, position: Int) -> Text {
  "“{given.candidates[position].title}” (change {position + 1})"
}

// The results of auctions that have closed, and a made-up one to learn from.
import calls
import server/backend { User }
import ./access
import ./outcome { TeamBids }
import ./recount
import ./report { Report }
import ./samples
import ./state { State, Team }
import ./terms { Credits, Terms }

pub data Past { key number: Int, title: Text, closed_at: Moment }

// The newest comes first.
export query list(user: User, db: State) -> List<Past> {
  claim if not access.is_admitted(db, user) { succeeds and result.is_empty() }

  if not access.is_admitted(db, user) { return [] }
  db.auctions.all().reversed().to_list().filter_map(((number, auction)) => {
    :closed(decided) = auction.stage else return none
    Past { number, title: auction.terms.title, closed_at: decided.closed_at }
  })
}

export query one(user: User, db: State, number: Int) -> Report {
  claim succeeds
    == (access.is_admitted(db, user) and db.auctions.row(number)?.stage is some(:closed(_)))
  claim if succeeds {
    db.auctions.row(number) is some(auction)
      and auction.stage is :closed(decided)
      and result.reports(auction.terms, decided, recount.original(auction.terms, decided))
  }

  access.admit(db, user)
  if db.auctions.get(number) is some(auction) and auction.stage is :closed(decided) {
    return report.report_of(auction.terms, decided, recount.original(auction.terms, decided))
  }

  fail calls.not_found("There's no such result.")
}

export query example(_: User) -> Report { example_report }

const example_terms = Terms { candidates: samples.candidates }

// There's a row for each sample team, and a column for each sample candidate.
const example_pledges: List<List<Credits>> = [
  [10, 5, 55, 16, 0, 0, 0, 0, 0, 0, 14, 0],
  [6, 0, 0, 0, 0, 0, 0, 5, 34, 35, 0, 20],
  [35, 18, 0, 0, 12, 0, 0, 22, 0, 0, 3, 0],
  [0, 0, 0, 0, 15, 48, 37, 0, 0, 0, 0, 0],
]

const example_report = {
  bids = List.filled_by(samples.team_names.size, row => {
    name = samples.team_names[row]
    TeamBids { team: Team { id: name, name, color: row }, pledges: example_pledges[row] }
  })

  decided = outcome.decide(example_terms, bids, Moment.epoch())
  report.report_of(example_terms, decided, recount.original(example_terms, decided))
}

// The results of auctions that have closed, and a made-up one to learn from.
import calls
import server/backend { User }
import ./access
import ./differences { Differences }
import ./outcome { TeamBids }
import ./recount { Recount }
import ./report { Report }
import ./samples
import ./state { Auction, State, Team }
import ./tally { Basis, Tally }
import ./terms { Credits, Terms }

// `latest` is the number of its latest recount, or 0 if it has none.
pub data Past { key number: Int, title: Text, closed_at: Moment, latest: Int }

// The newest comes first.
export query list(user: User, db: State) -> List<Past> {
  claim if not access.is_admitted(db, user) { succeeds and result.is_empty() }

  if not access.is_admitted(db, user) { return [] }
  db.auctions.all().reversed().to_list().filter_map(((number, auction)) => {
    :closed(decided) = auction.stage else return none
    Past {
      number,
      title: auction.terms.title,
      closed_at: decided.closed_at,
      latest: db.latest_count(number),
    }
  })
}

// What a recount says about itself.
pub data Notice { published_by: Text, published_at: Moment, reason: Text, differences: Differences }

// One count of the auction that has this number. `which` and `latest` are the numbers of counts,
// and the original is 0. It alone has no notice.
pub data Published { number: Int, which: Int, latest: Int, report: Report, notice: Notice? }

// An auction's latest count.
export query one(user: User, db: State, number: Int) -> Published {
  claim succeeds
    == (access.is_admitted(db, user) and db.auctions.row(number)?.stage is some(:closed(_)))
  claim if succeeds { result.shows(db, number, db.latest_count(number)) }

  access.admit(db, user)
  published(db, number, db.latest_count(number))
}

export query one_count(user: User, db: State, number: Int, which: Int) -> Published {
  claim succeeds == (access.is_admitted(db, user) and db.tally(number, which) is not none)
  claim if succeeds { result.shows(db, number, which) }

  access.admit(db, user)
  published(db, number, which)
}

pub fn published(db: State, number: Int, which: Int) -> Published {
  claim succeeds == (db.tally(number, which) is not none)
  claim if succeeds { result.shows(db, number, which) }

  (some(Auction { terms: given, stage: :closed(decided) }), some(tally)) = (
    db.auctions.get(number),
    db.tally(number, which),
  ) else fail calls.not_found("There's no such result.")
  Published {
    number,
    which,
    latest: db.latest_count(number),
    report: report.report_of(given, decided.bids, decided.closed_at, tally),
    notice: notice_of(db, number, which),
  }
}

fn notice_of(db: State, number: Int, which: Int) -> Notice? {
  Recount { tally, reason, published_by, published_at } = try db.recounts.get((number, which))
  earlier = db.tally(number, which - 1) else panic("recounts are numbered in order")
  Notice { published_by, published_at, reason, differences: differences.between(earlier, tally) }
}

pub spec fn Published.shows(self, db: State, number: Int, which: Int) -> Bool {
  (@number, @which, @latest) == (number, which, db.latest_count(number))
    and db.auctions.row(number) is some(auction)
    and auction.stage is :closed(decided)
    and if which == 0 {
      @report.reports(
        auction.terms,
        decided.bids,
        decided.closed_at,
        Tally.original(auction.terms, decided),
      )
    } else {
      db.recounts.row((number, which)) is some(saved)
        and @report.reports(auction.terms, decided.bids, decided.closed_at, saved.tally)
    }
}

export query example(_: User) -> Report { example_report }

const example_terms = Terms { candidates: samples.candidates }

// There's a row for each sample team, and a column for each sample candidate.
const example_pledges: List<List<Credits>> = [
  [10, 5, 55, 16, 0, 0, 0, 0, 0, 0, 14, 0],
  [6, 0, 0, 0, 0, 0, 0, 5, 34, 35, 0, 20],
  [35, 18, 0, 0, 12, 0, 0, 22, 0, 0, 3, 0],
  [0, 0, 0, 0, 15, 48, 37, 0, 0, 0, 0, 0],
]

const example_report = {
  bids = List.filled_by(samples.team_names.size, row => {
    name = samples.team_names[row]
    TeamBids { team: Team { id: name, name, color: row }, pledges: example_pledges[row] }
  })

  counted = Basis.original(example_terms).decide(example_terms, bids)
  report.report_of(example_terms, bids, Moment.epoch(), counted)
}

// A dozen candidates to start from, written by four teams at an online shop.
import calls
import unicode
import server/backend { Staff, Tx }
import ./auction
import ./state { State, TeamName }
import ./teams
import ./terms { Candidate, Candidates, Hours, Summary, Terms, Title }

pub const team_names: List<TeamName> = ["Checkout", "Mobile", "Platform", "Search"]

// A sample names its team where a saved candidate has the team's id. `needs` has numbers, from 1.
fn sample(title: Title, team: Str, hours: Hours, needs: [Int], summary: Summary) -> Candidate {
  Candidate {
    id: title,
    title,
    summary,
    hours,
    team_id: team,
    needs: needs.map(it => terms.Position(it - 1)),
  }
}

pub const candidates: Candidates = [
  sample(
    "Ledger schema migration",
    "Platform",
    10,
    [],
    "Moves orders to the new tables. No customer will notice, but three features wait on it.",
  ),
  sample(
    "Payments library upgrade",
    "Platform",
    5,
    [],
    "Two major versions at once, which adds support for stored cards.",
  ),
  sample(
    "One-click checkout",
    "Checkout",
    9,
    [1, 2],
    "Returning customers pay from the product page.",
  ),
  sample("Gift cards", "Checkout", 8, [1], "Sold by email, and spent like any other balance."),
  sample(
    "Search index rebuild",
    "Search",
    7,
    [],
    "Reindexes the whole catalog with the new analyzer.",
  ),
  sample(
    "Typo-tolerant search",
    "Search",
    6,
    [5],
    "Finds the sweaters when someone types “swetaer”.",
  ),
  sample(
    "Holiday gift finder",
    "Search",
    11,
    [6],
    "Three questions, and then a page of suggestions.",
  ),
  sample(
    "Push certificate rotation",
    "Platform",
    3,
    [],
    "The current certificates can't sign the new kinds of notification.",
  ),
  sample(
    "Delivery alerts",
    "Mobile",
    6,
    [8],
    "Tells the customer when their parcel is ten stops away.",
  ),
  sample(
    "Offline basket",
    "Mobile",
    14,
    [1],
    "Keeps the basket working in a tunnel, and merges it afterward.",
  ),
  sample("Refund rounding fix", "Checkout", 4, [], "Partial refunds are sometimes a cent short."),
  sample("Dark mode", "Mobile", 7, [], "The most requested feature in the app's reviews."),
]

// This adds the sample teams too, unless the engineer has made her own.
export mutation load(_: Staff, edit db: State, edit tx: Tx) {
  draft = auction.draft_terms(db)
  if not draft.candidates.is_empty() {
    fail calls.invalid("The samples only go into an empty list, and this one has candidates now.")
  }

  if db.teams.size() == 0 {
    for name in team_names { _ = teams.create(edit db, edit tx, name) }
  }

  var loaded = copy candidates
  for edit candidate in loaded {
    candidate.id = tx.new_id()
    candidate.team_id = id_of_team(db, candidate.team_id else "")
  }

  auction.save_terms(edit db, Terms { ..draft, candidates: loaded })
}

fn id_of_team(db: State, name: Str) -> Text? {
  key = unicode.name_key(name)
  db.teams.all().values().first_where(team => unicode.name_key(team.name) == key)?.id
}

// These tests break each rule in `State.rules` on purpose. The mutations never do, so nothing else
// would notice if a rule were weakened or removed.
import server/password_reset
import ./count { Fate, Mark }
import ./tally { Finding }

// Every change is made at `noon`.
const noon = Moment.epoch() + 12h
const bidding: Stage = :open(noon + 1h)
const overdue: Stage = :open(noon)

// Top needs Base, and only two of the three fit.
const sample_terms = Terms {
  hours: 5,
  credits: 10,
  candidates: [
    Candidate { id: "base", title: "Base", hours: 2 },
    Candidate { id: "top", title: "Top", hours: 3, needs: [0] },
    Candidate { id: "solo", title: "Solo", hours: 3 },
  ],
}

// Ann is on Red and Bo is on Blue. Nobody is on Green, and Cy and Di have no team. Ann has made Di
// an offer. Once bidding has opened, Blue has a bid.
fn sample_state(stage: Stage) -> State {
  var db = State {}
  for id in ["red", "blue", "green"] { db.teams.put(id, team_named(id)) }
  db.seats.put("ann", "red")
  db.seats.put("bo", "blue")
  db.offers.put(("di", "red"), "ann")
  set_stage(edit db, stage)
  if stage is not :draft { put_sheet(edit db, "blue", [1, 4, 0]) }
  db
}

fn team_named(name: TeamName) -> Team { Team { id: name, name, color: 0 } }

fn set_stage(edit db: State, stage: Stage) {
  db.auctions.put(1, Auction { terms: sample_terms, stage })
}

fn is_allowed(stage: Stage, user_id: Str, make_edit: fn(edit State)) -> Bool {
  is_allowed_from(sample_state(stage), user_id, make_edit)
}

fn is_allowed_from(before: State, user_id: Str, make_edit: fn(edit State)) -> Bool {
  role = if user_id == "engineer" { Role.engineer } else { Role.member }
  var after = copy before, tx = saved_state.fake_tx(user_id, noon, role.rank())
  make_edit(edit after)
  saved_state.run_rules(before, after, edit tx)
  tx.broken_rule is none
}

test "only the engineer sets someone else's name" {
  expect is_allowed(:draft, each("ann", "engineer"), db => db.names.put("ann", "Ann"))
  expect not is_allowed(:draft, "bo", db => db.names.put("ann", "Ann"))
}

test "only the engineer changes the teams, and not during bidding" {
  expect is_allowed(:draft, "engineer", db => db.teams.remove("green"))
  expect not is_allowed(:draft, "ann", db => db.teams.remove("green"))
  expect not is_allowed(bidding, "engineer", db => db.teams.remove("green"))
}

fn move_in(edit db: State, user_id: Str, team_id: Str) {
  db.vacate_seat(user_id)
  db.seats.put(user_id, team_id)
}

test "a newcomer can take a seat that was offered, and a member can't move anyone" {
  stage = each(Stage.draft, bidding)
  expect is_allowed(stage, "di", db => move_in(edit db, "di", "red"))
  expect not is_allowed(stage, "di", db => move_in(edit db, "di", "blue"))
  expect not is_allowed(stage, each("ann", "bo", "cy"), db => move_in(edit db, "di", "red"))
  expect not is_allowed(stage, each("ann", "bo", "cy"), db => db.seats.put("cy", "red"))
  expect not is_allowed(stage, "ann", db => db.seats.put("bo", "red"))
  expect not is_allowed(stage, each("ann", "cy"), db => db.seats.remove("bo"))
}

test "nobody joins by an offer from someone who is disabled" {
  (stage, is_disabled) = (each(Stage.draft, bidding), each(false, true))
  var before = sample_state(stage), tx = saved_state.fake_tx("cy", noon)
  asker = password_reset.invite(edit tx, "al@example.com", members.allowed_by_app(), database)
  if is_disabled {
    members.disable(edit tx, asker.id, members.allowed_by_app(), database)
  }

  before.seats.put(asker.id, "red")
  before.offers.put(("cy", "red"), asker.id)
  var after = copy before
  move_in(edit after, "cy", "red")
  saved_state.run_rules(before, after, edit tx)
  expect (tx.broken_rule is none) == not is_disabled
}

test "only a team's members make its offers, and no other team ends them" {
  expect is_allowed(bidding, "ann", db => db.offers.put(("cy", "red"), "ann"))
  expect not is_allowed(
    bidding,
    each("bo", "cy", "engineer"),
    db => db.offers.put(("cy", "red"), "ann"),
  )
  expect is_allowed(bidding, each("ann", "di", "engineer"), db => db.offers.remove(("di", "red")))
  expect not is_allowed(bidding, each("bo", "cy"), db => db.offers.remove(("di", "red")))
}

test "an offer is from a team's member, to someone with no team" {
  expect not is_allowed(:draft, "ann", db => db.offers.put(("bo", "red"), "ann"))
  expect not is_allowed(:draft, "engineer", db => db.seats.put("di", "blue"))
  expect not is_allowed(:draft, "engineer", db => db.seats.remove("ann"))
  expect is_allowed(:draft, "engineer", db => move_in(edit db, each("di", "ann"), "blue"))
}

test "during bidding the engineer can only seat a newcomer, on a team where nobody has answered" {
  expect is_allowed(:draft, "engineer", db => db.seats.put("bo", "red"))
  expect is_allowed(bidding, "engineer", db => db.seats.put("cy", "green"))
  expect not is_allowed(bidding, "engineer", db => db.seats.put("cy", "red"))
  expect not is_allowed(bidding, "engineer", db => db.seats.put("bo", "green"))
}

// Whether the engineer may make an edit during bidding, when this team has only an unanswered
// invitation. The edit is given its id.
fn is_allowed_with_invitation(team_id: Str, make_edit: fn(edit State, Text)) -> Bool {
  var before = sample_state(bidding)
  var tx = saved_state.fake_tx("engineer", noon, Role.engineer.rank())
  guest = password_reset.invite(edit tx, "di@example.com", members.allowed_by_app(), database)
  for id in before.members_of(team_id) { before.vacate_seat(id) }
  before.seats.put(guest.id, team_id)
  var after = copy before
  make_edit(edit after, guest.id)
  saved_state.run_rules(before, after, edit tx)
  tx.broken_rule is none
}

test "during bidding the engineer can seat someone beside an invitation, but not beside a bid" {
  expect is_allowed_with_invitation("red", (db, _) => db.seats.put("cy", "red"))
  expect not is_allowed_with_invitation("blue", (db, _) => db.seats.put("cy", "blue"))
}

// Nobody in `sample_state` has an account.
test "during bidding a seat only goes with its account" {
  expect is_allowed(bidding, "engineer", db => db.vacate_seat("ann"))
  expect not is_allowed_with_invitation("red", (db, id) => db.seats.remove(id))
}

test "only the engineer sets the terms, and only before bidding opens" {
  richer = Terms { ..sample_terms, credits: 11 }
  expect is_allowed(:draft, "engineer", db => db.auctions.put(1, Auction { terms: richer }))
  expect not is_allowed(:draft, "ann", db => db.auctions.put(1, Auction { terms: richer }))
  expect not is_allowed(bidding, "engineer", db => {
    db.auctions.put(1, Auction { terms: richer, stage: bidding })
  })
}

test "every prerequisite is listed, and nothing needs itself" {
  broken = Candidate { id: "a", title: "A", hours: 1, needs: [each(0, 1)] }
  expect not is_allowed(:draft, "engineer", db => {
    db.auctions.put(1, Auction { terms: Terms { candidates: [broken] } })
  })
}

fn set_titles(edit db: State, titles: [terms.Title], stage: Stage = :draft) {
  candidates =
    List.filled_by(titles.size, at => Candidate { id: "{at}", title: titles[at], hours: 1 })
  db.auctions.put(db.current, Auction {
    terms: Terms { candidates: terms.Candidates(candidates) },
    stage,
  })
}

test "no candidate is given another's title" {
  expect is_allowed(:draft, "engineer", db => set_titles(edit db, ["Base", "Top"]))
  expect not is_allowed(:draft, "engineer", db => set_titles(edit db, ["Base", "Top", " base"]))
}

test "a pair of titles that an earlier release saved can be opened, and copied to another round" {
  var db = sample_state(:draft), tx = saved_state.fake_tx("engineer", noon, Role.engineer.rank())
  set_titles(edit db, ["Top", "Top"])
  for stage in [bidding, :called_off] {
    before = copy db
    set_titles(edit db, ["Top", "Top"], stage: stage)
    if stage is :called_off {
      db.current = 2
      set_titles(edit db, ["Top", "Top"])
    }

    saved_state.run_rules(before, db, edit tx)
    expect tx.broken_rule is none
  }
}

test "an auction only moves forward" {
  expect is_allowed(:draft, "engineer", db => set_stage(edit db, bidding))
  expect not is_allowed(:draft, "ann", db => set_stage(edit db, bidding))
  expect is_allowed(bidding, "engineer", db => set_stage(edit db, :open(noon + 2h)))
  expect not is_allowed(bidding, "engineer", db => set_stage(edit db, each(Stage.draft, overdue)))
  expect not is_allowed(
    overdue,
    "engineer",
    db => set_stage(edit db, each(Stage.called_off, bidding)),
  )
  expect not is_allowed(bidding, "engineer", db => db.auctions.remove(1))
}

test "an auction starts only once the last has ended" {
  expect is_allowed(:called_off, "engineer", db => db.current = 2)
  expect not is_allowed(each(Stage.draft, bidding), "engineer", db => db.current = 2)
  expect not is_allowed(:called_off, "ann", db => db.current = 2)
  expect not is_allowed(bidding, "engineer", db => db.auctions.put(2, Auction {}))
}

fn put_sheet(edit db: State, team_id: Str, pledges: List<Credits>, number: Int = 1) {
  db.sheets.put((number, team_id), Private(team_id, Sheet {
    pledges,
    saved_by: "",
    saved_at: noon,
  }))
}

test "only a team changes its bids, and only while bidding is open" {
  expect is_allowed(bidding, "ann", db => put_sheet(edit db, "red", [1, 2, 3]))
  expect not is_allowed(bidding, each("bo", "cy", "engineer"), db => put_sheet(edit db, "red", [
    1, 2, 3,
  ]))
  expect not is_allowed(each(Stage.draft, overdue), "ann", db => put_sheet(edit db, "red", [
    1, 2, 3,
  ]))
  expect not is_allowed(bidding, "ann", db => put_sheet(edit db, "red", [1, 2, 3], number: 2))
}

test "a team never pledges more than it holds" {
  expect is_allowed(bidding, "ann", db => put_sheet(edit db, "red", [5, 0, 5]))
  expect not is_allowed(bidding, "ann", db => put_sheet(edit db, "red", [5, 1, 5]))
}

test "the stored rows are tested when there's nothing before them, as at a start" {
  (empty, has_team) = (State {}, each(true, false))
  var db = copy empty, tx = saved_state.fake_tx("engineer", noon, Role.engineer.rank())
  if has_team { db.teams.put("red", team_named("red")) }
  db.seats.put("ann", "red")
  saved_state.run_rules(empty, db, edit tx)
  expect (tx.broken_rule is none) == has_team
}

test "a server doesn't start on a seat or a sealed bid that has no team" {
  expect would_start(db => {})
  expect not would_start(db => db.teams.put("pink", team_named("red")))
  expect not would_start(db => db.seats.put("cy", "pink"))
  expect not would_start(db => put_sheet(edit db, "pink", [1, 2, 3]))
}

test "a server doesn't start on a sealed bid that couldn't be counted" {
  expect not would_start(db => put_sheet(edit db, "red", [1, 2]))
  expect not would_start(db => put_sheet(edit db, "red", [5, 1, 5]))
  expect not would_start(db => put_sheet(edit db, "red", [1, 2, 3], number: 2))
  expect not would_start(db => set_stage(edit db, :draft))
  expect not would_start(db => db.sheets.put((1, "red"), db.sheets.get((1, "blue")) else return))
}

fn would_start(spoil: fn(edit State)) -> Bool {
  var db = sample_state(bidding)
  spoil(edit db)
  db.has_valid_rows()
}

test "only a team says that it has finished" {
  expect is_allowed(bidding, "ann", db => db.finished.put((1, "red"), noon))
  expect not is_allowed(bidding, each("bo", "engineer"), db => db.finished.put((1, "red"), noon))
}

test "only the engineer reminds, and only while that round is taking bids" {
  expect is_allowed(bidding, "engineer", db => db.reminded.put(1, noon))
  expect not is_allowed(bidding, each("ann", "cy", ""), db => db.reminded.put(1, noon))
  expect not is_allowed(bidding, "engineer", db => db.reminded.put(2, noon))
  expect not is_allowed(each(Stage.draft, overdue, :called_off, base_and_top), "engineer", db => {
    db.reminded.put(1, noon)
  })
}

fn reminded_at(sent_at: Moment) -> State {
  var db = sample_state(bidding)
  db.reminded.put(1, sent_at)
  db
}

test "a reminder comes an hour or more after the last, which can't be backdated or forgotten" {
  expect is_allowed_from(reminded_at(noon - 1h), "engineer", db => db.reminded.put(1, noon))
  too_late = each(noon - 1h + 1ms, noon + 2h)  // The clock may have been put back.
  expect not is_allowed_from(reminded_at(too_late), "engineer", db => db.reminded.put(1, noon))
  expect not is_allowed_from(reminded_at(noon - 2h), "engineer", db => db.reminded.remove(1))
  expect not is_allowed(bidding, "engineer", db => db.reminded.put(1, noon - 1h))
}

fn bids_of(name: TeamName, pledges: List<Credits>) -> TeamBids {
  TeamBids { team: team_named(name), pledges }
}

const sealed_bids: List<TeamBids> = [
  bids_of("blue", [1, 4, 0]),
  bids_of("green", [0, 0, 0]),
  bids_of("red", [0, 0, 0]),
]

fn closed_with(fates: List<Fate>, bids: List<TeamBids> = sealed_bids, at: Moment = noon) -> Stage {
  :closed(Outcome { closed_at: at, bids, fates })
}

const lost: Fate = :short(1, 0)
const base_and_top = closed_with([:aboard, :aboard, lost])

test "a result has each team's bids, as it sealed them" {
  [blue, green, red] = sealed_bids[..] else panic("there are three teams")
  tampered: List<List<TeamBids>> = [
    [green, red],                                                    // a bidder left out
    [blue, red],                                                     // a team with no bids left out
    [blue, blue, green, red],                                        // counted twice
    [bids_of("blue", [4, 1, 0]), green, red],                        // moved to another change
    [bids_of("blue", [0, 0, 0]), green, red],                        // dropped
    [blue, green, bids_of("red", [1, 0, 0])],                        // made up
    [bids_of("blue", [0, 0, 0]), green, bids_of("red", [1, 4, 0])],  // under another team
  ]

  result = closed_with([:aboard, :aboard, lost], bids: tampered[each(0..7)])
  expect not is_allowed(bidding, "engineer", db => set_stage(edit db, result))
}

test "a result says when it closed" {
  backdated = closed_with([:aboard, :aboard, lost], at: noon - 1m)
  expect not is_allowed(bidding, "engineer", db => set_stage(edit db, backdated))
}

test "the winners fit the hours, and have all their prerequisites" {
  expect is_allowed(bidding, "engineer", db => set_stage(edit db, base_and_top))
  expect not is_allowed(bidding, "engineer", db => set_stage(edit db, closed_with([
    lost,
    :aboard,
    lost,
  ])))
  expect not is_allowed(bidding, "engineer", db => set_stage(edit db, closed_with([
    :aboard, :aboard, :aboard,
  ])))
}

test "only the engineer closes before the deadline" {
  expect is_allowed(overdue, "", db => set_stage(edit db, base_and_top))
  expect not is_allowed(bidding, each("", "ann"), db => set_stage(edit db, base_and_top))
}

test "a result never changes" {
  other = each(Stage.draft, bidding, closed_with([:aboard, lost, :aboard]))
  expect not is_allowed(base_and_top, "engineer", db => set_stage(edit db, other))
  expect not is_allowed(base_and_top, "ann", db => put_sheet(edit db, "red", [1, 2, 3]))
}

// ## Recounts

fn recount_with(marks: [Mark], fates: List<Fate>, hours: terms.Hours = 5) -> Recount {
  findings = List.filled_by(marks.size, at => Finding {
    hours: sample_terms.candidates[at].hours,
    mark: marks[at],
  })

  tally = Tally { basis: Basis { hours, findings }, fates }
  Recount { tally, reason: "It failed", published_by: "", published_at: noon }
}

const top_pulled = recount_with([:unmarked, :pulled, :unmarked], [:aboard, lost, lost])
const base_verified = recount_with([:verified, :unmarked, :unmarked], [:aboard, :aboard, lost])

fn may_publish_first(published: Recount) -> Bool {
  is_allowed(base_and_top, "engineer", db => db.recounts.put((1, 1), published))
}

test "only the engineer recounts, from closing until the next auction starts" {
  expect may_publish_first(top_pulled)
  expect not is_allowed(base_and_top, each("ann", ""), db => db.recounts.put((1, 1), top_pulled))
  expect not is_allowed(each(Stage.draft, bidding, overdue, :called_off), "engineer", db => {
    db.recounts.put((1, 1), top_pulled)
  })

  var moved_on = sample_state(base_and_top)
  moved_on.current = 2
  moved_on.auctions.put(2, moved_on.auctions.get(1) else panic("it was saved"))
  expect not is_allowed_from(moved_on, "engineer", db => db.recounts.put((1, 1), top_pulled))
}

test "a recount says who published it, and when" {
  expect not may_publish_first(Recount { ..top_pulled, published_by: "Ann" })
  expect not may_publish_first(Recount { ..top_pulled, published_at: noon - 1m })
}

test "a published recount never changes, and the next follows on from it" {
  var before = sample_state(base_and_top)
  before.recounts.put((1, 1), top_pulled)
  expect is_allowed_from(before, "engineer", db => db.recounts.put((1, 2), base_verified))
  expect not is_allowed_from(before, "engineer", db => db.recounts.remove((1, 1)))
  expect not is_allowed_from(before, "engineer", db => {
    db.recounts.put((1, each(0, 1, 3)), base_verified)
  })

  // Top won the original, but isn't aboard in the latest count.
  both_verified = recount_with([:verified, :verified, :unmarked], [:aboard, :aboard, lost])
  expect may_publish_first(both_verified)
  expect not is_allowed_from(before, "engineer", db => db.recounts.put((1, 2), both_verified))
  expect not is_allowed_from(before, "engineer", db => db.recounts.put((1, 2), top_pulled))
}

test "a recount changes something, and verifies only winners whose prerequisites are verified" {
  expect not may_publish_first(
    each(
      recount_with([:unmarked, :unmarked, :unmarked], [:aboard, :aboard, lost]),
      recount_with([:unmarked, :verified, :unmarked], [:aboard, :aboard, lost]),
      recount_with([:unmarked, :unmarked, :verified], [lost, lost, :aboard]),
      recount_with([:verified, :unmarked], [:aboard, :aboard, lost]),
    )
  )
}

test "a recount's winners obey its marks, fit its hours and have their prerequisites" {
  expect not may_publish_first(
    each(
      recount_with([:unmarked, :pulled, :unmarked], [:aboard, :aboard, lost]),
      recount_with([:verified, :unmarked, :unmarked], [lost, lost, :aboard]),
      recount_with([:pulled, :unmarked, :unmarked], [lost, :aboard, lost]),
      recount_with([:unmarked, :unmarked, :unmarked], [:aboard, :aboard, lost], hours: 4),
    )
  )
}

import calls { Edit, Seen }
import server/access_test { Customer }
import server/request_search
import server/scenarios { TestClient, anonymous }
import server/two_worlds
import ./account
import ./auction
import ./bids
import ./candidates
import ./closing
import ./listing { Settings }
import ./main { play }
import ./offers
import ./people
import ./recounting { Proposal }
import ./reminders
import ./samples
import ./seats
import ./teams
import ./helpers/accounts { id_of, invited, joined, signed_in }
import ./helpers/auctions { bid, bidding_call, change, close_early, current, open_for, pledges_of }
import ./helpers/casts { Cast, bidding, contested, list_candidates }
import ./helpers/counts { as_it_stands }
import ./helpers/membership { offer, team_id, teammate_of }

const shared: List<access_test.Exception> = [
  :shared("/_calls/account/join"),
  :shared("/_calls/reset/*"),
  :shared("/_calls/teams/list"),
  :shared("/_calls/auction/current"),
  :shared("/_calls/results/*"),
]

// The queries that are excepted answer a newcomer with nothing, with the made-up example, or with
// their own offers, which they may answer.
const closed_to_newcomers = "/_calls/* except /_calls/account/* /_calls/reset/* /_calls/session /_calls/sign_out /_calls/auction/current /_calls/bids/mine /_calls/teams/own /_calls/results/list /_calls/results/example /_calls/offers/received /_calls/offers/sent /_calls/offers/accept /_calls/offers/decline"

// These fail if a team can see or change what's another's, or use what's only for the engineer.
// They find each export by themselves. Some exports only work before bidding and some only during
// it, so each test leaves those of the other stage to the other.
test "each route keeps teams apart before bidding" with scenarios {
  set_time_limit(5m)
  access_test.run(play_with_teams, set_up_team, shared + [:untested("/_calls/bids/*")])
}

test "each route keeps teams apart during bidding" with scenarios {
  set_time_limit(5m)
  access_test.run(
    play_during_bidding,
    set_up_bidder,
    shared + [:untested("/_calls/closing/start_next")],
  )
}

// These send thousands of generated requests, and move the clock and restart the server between
// them. A panic or a broken rule means that some export lacks a refusal.
test "no request breaks a rule while the terms are drafted" (seed: request_search.Seed)
    with scenarios {
  set_time_limit(5m)
  request_search.run(play_with_teams, seed, set_up_drafter)
}

// A search only opens the bidding by replaying a request that did, and an auction opens once. So
// every other server shows it that request, and the rest leave the draft for it to open. There's
// one candidate, since a replay varies each id and number in what the engineer saw.
test "no request breaks a rule as bidding opens" (seed: request_search.Seed) with scenarios {
  set_time_limit(5m)
  var shows_how = false
  request_search.run(scene => {
    shows_how = not shows_how
    play_with_one_candidate(shows_how, scene)
  }, seed, set_up_team)
}

test "no request breaks a rule during bidding" (seed: request_search.Seed) with scenarios {
  set_time_limit(5m)
  request_search.run(play_during_bidding, seed, set_up_rebidder)
}

test "no request breaks a rule after closing" (seed: request_search.Seed) with scenarios {
  set_time_limit(5m)
  request_search.run(play_after_closing, seed, set_up_recounter)
}

// This plays a scene twice, changing only a secret, and fails if any route then sends an outsider
// something different.
test "only the engineer and their team can tell what a member's address is" with scenarios {
  set_time_limit(5m)
  two_worlds.run(play, worlds => {
    engineer = signed_in("engineer")
    red = engineer.send(Server.teams.add("Red"))
    (bo, _) = invited("bo", engineer.send(Server.teams.add("Blue")))
    _ = worlds.secretly_either(
      owner: engineer,
      outsiders: [bo, anonymous()],
      () => engineer.post_call(Server.people.invite("Ann", "ann@example.com", red)),
      () => engineer.post_call(Server.people.invite("Ann", "amy@example.com", red)),
    )
  })
}

test "no team can tell whether another has made someone an offer" with scenarios {
  set_time_limit(5m)
  two_worlds.run(play, worlds => {
    (Cast { engineer, ann, bo }, _) = (bidding(), joined("cy"))
    _ = worlds.secretly(owner: ann, outsiders: [bo, joined("mal")], () => {
      ann.post_call(Server.seats.add_colleague("cy@example.com"))
    })

    offer(bo, "cy")
    try_to_change_the_terms(engineer)
  })
}

type Earlier = nothing | called_off | closed

// Closing is the one call that's meant to tell.
test "nobody else can tell whether a team has bid, or what" with scenarios {
  set_time_limit(5m)
  earlier = each(Earlier.nothing, :called_off, :closed)
  two_worlds.run(play, except: ["POST /_calls/closing/close_now"], worlds => {
    (cast, stranger) = (bidding_after(earlier), joined("mal"))
    outsiders = [cast.bo, cast.engineer, stranger, anonymous()]
    bid(cast.bo, [0, 0, 30, 0, 0])
    _ = worlds.secretly(owner: cast.ann, outsiders: outsiders, () => {
      cast.ann.post_call(bidding_call(cast.ann, [10, 60, 0, 5, 0]))
    })

    bid(cast.bo, [0, 0, 100, 0, 0])
    try_to_change_the_terms(cast.engineer)
  })
}

// Blue has bid, so the secret decides whether any mail is needed. The test doesn't compare mail,
// but it would notice if the tries left a trace, as in the id of someone who is invited after them.
test "a reminder tells nobody else whether a team has bid, even if the relay is down"
    with scenarios {
  set_time_limit(5m)
  relay = each(scenarios.PeerResponse.ok, :down)
  two_worlds.run(play, except: ["POST /_calls/closing/close_now"], worlds => {
    Cast { engineer, ann, bo } = bidding()
    bid(bo, [0, 0, 30, 0, 0])
    _ = worlds.secretly(owner: ann, outsiders: [bo, engineer], () => {
      ann.post_call(bidding_call(ann, [10, 60, 0, 5, 0]))
    })

    scenarios.set_peer("smtp", relay)
    engineer.send(Server.reminders.send(1))
    scenarios.wait(1m)
    expect engineer.post_call(Server.reminders.send(1)).status() == 400
    engineer.send(Server.people.invite("Cy", "cy@example.com", none))
    _ = (engineer.send(Server.reminders.last(1)), current(engineer), id_of(engineer, "cy"))

    // A try draws on the scene's random numbers, so one that's still to come would give the worlds
    // different session tokens.
    scenarios.set_peer("smtp", :ok)
    scenarios.wait(2m)
  })
}

// Bo has moved to Ann's team by the end, and sees the next round's result.
test "the bids of a round that was called off are never opened" with scenarios {
  set_time_limit(5m)
  two_worlds.run(play, worlds => {
    Cast { engineer, ann, bo } = bidding()
    _ = worlds.secretly(owner: ann, outsiders: [bo, engineer], () => {
      ann.post_call(bidding_call(ann, [10, 60, 0, 5, 0]))
    })

    _ = pledges_of(ann)  // The test insists that the owner can tell the worlds apart.
    engineer.send(Server.auction.call_off(1))
    try_to_recount(engineer, 1)
    engineer.send(Server.seats.assign(id_of(engineer, "bo"), current(engineer).teams[0].id))
    open_for(engineer, 1h)
    bid(bo, [0, 0, 30, 0, 0])
    close_early(engineer, number: 2)
  })
}

// Bidding is open on the five candidates, perhaps after a round in which both teams bid.
fn bidding_after(earlier: Earlier) -> Cast {
  if earlier is :nothing { return bidding() }
  cast = contested()
  if earlier is :called_off {
    cast.engineer.send(Server.auction.call_off(1))
  } else {
    close_early(cast.engineer)
    cast.engineer.send(Server.closing.start_next(1))
    list_candidates(cast.engineer)
  }

  open_for(cast.engineer, 1h)
  cast
}

// two_worlds can't make up arguments for these, since they're all refused during bidding.
fn try_to_change_the_terms(engineer: TestClient) {
  seen = current(engineer)
  (team, id) = (seen.teams[0], seen.candidates[3].id)
  for reply in [
    engineer.post_call(Server.teams.rename(team.id, Edit.of("Red", "Rose"))),
    engineer.post_call(Server.teams.remove(Seen.of(team))),
    engineer.post_call(
      Server.candidates.update(id, Edit.of(change("Typo fix", 1), change("Typo fix", 2)))
    ),
    engineer.post_call(Server.candidates.remove(id, Seen.of("Typo fix"))),
    engineer.post_call(Server.closing.start_next(seen.number)),
    engineer.post_call(Server.samples.load()),
  ] {
    expect reply.status() == 400
  }

  try_to_recount(engineer, seen.number)
}

// A preview would open the bids, if it could be had before closing or after a call-off.
fn try_to_recount(engineer: TestClient, number: Int) {
  lines = List.filled_by(5, at => recounting.Line {
    number: at + 1,
    hours: 1,
    is_pulled: false,
    is_verified: false,
  })

  for reply in [
    engineer.post_call(Server.recounting.latest(number)),
    engineer.post_call(Server.recounting.preview(number, 0, Proposal { hours: 3, lines })),
    engineer.post_call(Server.recounting.publish(number, 0, Proposal { hours: 3, lines }, "Early")),
  ] {
    expect reply.status() == 400
  }
}

fn play_with_teams(scene: fn()) {
  play(() => {
    engineer = signed_in("engineer")
    for name in access_test.names { _ = engineer.send(Server.teams.add("Team {name}")) }
    scene()
  })
}

fn play_with_one_candidate(is_open: Bool, scene: fn()) {
  play_with_teams(() => {
    engineer = signed_in("engineer")
    _ = engineer.send(Server.candidates.add(change("Base", 3)))
    if is_open { open_for(engineer, 48h) }
    scene()
  })
}

fn play_during_bidding(scene: fn()) {
  play_with_teams(() => {
    engineer = signed_in("engineer")
    base = engineer.send(Server.candidates.add(change("Base", 3)))
    _ = engineer.send(Server.candidates.add(change("Top", 4, [base])))
    open_for(engineer, 48h)
    scene()
  })
}

fn play_after_closing(scene: fn()) {
  play_during_bidding(() => {
    close_early(signed_in("engineer"))
    scene()
  })
}

// This is called for each of two teams, on one server.
fn set_up_team(name: Str) -> Customer {
  (signed_out, engineer) = (joined("old-{name}"), signed_in("engineer"))
  expect signed_out.post("/_calls/sign_out", "").status() == 204
  own_id = team_id(engineer, "Team {name}")
  for guest in ["gone-{name}", "due-{name}"] {
    engineer.send(Server.people.invite(guest, "{guest}@example.com", own_id))
  }

  (member, _) = invited(name, own_id)
  leaver = teammate_of(member, "left-{name}")
  (teammate, asked) = (teammate_of(member, "mate-{name}"), asked_by(member, "asked-{name}"))
  disabling = Server.people.set_disabled(id_of(engineer, "left-{name}"), true)
  Customer {
    people: [member, teammate, asked],
    staff: [copy engineer],
    staff_only: [
      "/_calls/people/*", "/_calls/candidates/*", "/_calls/closing/*", "/_calls/samples/*",
      "/_calls/auction/change_settings", "/_calls/auction/open", "/_calls/auction/extend",
      "/_calls/auction/call_off", "/_calls/teams/add", "/_calls/teams/rename",
      "/_calls/teams/remove", "/_calls/seats/assign", "/_calls/recounting/*", "/_calls/reminders/*",
    ],
    refused: [(signed_out, "/_calls/account/me"), (joined("new-{name}"), closed_to_newcomers)],
    leavers: [(leaver, engineer.new_call(disabling))],
  }
}

// Returns someone who has an open offer, after one that they declined and one that was taken back.
fn asked_by(member: TestClient, name: Str) -> TestClient {
  asked = joined(name)
  offer(member, name)
  asked.send(Server.offers.decline(asked.send(Server.offers.received())[0].team_id))
  offer(member, name)
  member.send(Server.offers.take_back(member.send(Server.offers.sent())[0].person_id))
  offer(member, name)
  asked
}

fn set_up_bidder(name: Str) -> Customer {
  team = set_up_team(name)
  bid(team.people[0], [10, 60])
  team.people[0].send(Server.bids.set_finished(1, true))
  team.staff[0].send(Server.auction.extend(1, Clock.now() + 72h))
  scenarios.move_clock(1h)  // since the other team's set-up sends a reminder too
  team.staff[0].send(Server.reminders.send(1))
  team
}

// A search replays these set-ups' requests, and an Edit is refused unless it starts from what's
// saved. So each edit is followed by one that undoes it.
fn set_up_rebidder(name: Str) -> Customer {
  team = set_up_bidder(name)
  team.staff[0].send(Server.people.withdraw(id_of(team.staff[0], "gone-{name}")))
  bid(team.people[0], [100, 0])
  bid(team.people[0], [10, 60])
  team
}

// This publishes one recount, and previews another that a search can vary.
fn set_up_recounter(name: Str) -> Customer {
  team = set_up_team(name)
  engineer = team.staff[0]
  began_from = engineer.send(Server.recounting.latest(1)).which
  var proposal = as_it_stands(engineer)
  proposal.lines[0].is_pulled = not proposal.lines[0].is_pulled
  engineer.send(Server.recounting.publish(1, began_from, proposal, "Found by {name}"))
  _ = engineer.send(Server.recounting.preview(1, began_from + 1, Proposal { ..proposal, hours: 5 }))
  team
}

fn set_up_drafter(name: Str) -> Customer {
  team = set_up_team(name)
  engineer = team.staff[0]
  base = engineer.send(Server.candidates.add(change("Base {name}", 3)))
  (tied, loose) = (change("Top {name}", 4, [base]), change("Top {name}", 5))
  top = engineer.send(Server.candidates.add(tied))
  _ = engineer.send(Server.candidates.update(top, Edit.of(tied, loose)))
  _ = engineer.send(Server.candidates.update(top, Edit.of(loose, tied)))
  spare = engineer.send(Server.candidates.add(change("Spare", 1)))
  engineer.send(Server.candidates.remove(spare, Seen.of("Spare")))

  engineer.send(Server.people.withdraw(id_of(engineer, "gone-{name}")))

  usual = copy current(engineer).settings
  tight = Settings { ..usual, hours: 7, credits: 2 }
  _ = engineer.send(Server.auction.change_settings(Edit.of(usual, tight)))
  _ = engineer.send(Server.auction.change_settings(Edit.of(tight, usual)))

  own = team.people[0].send(Server.account.me()).team else panic("they're on a team")
  _ = engineer.send(Server.teams.rename(own.id, Edit.of(own.name, "Other {name}")))
  _ = engineer.send(Server.teams.rename(own.id, Edit.of("Other {name}", own.name)))
  team
}

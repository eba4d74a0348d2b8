// The rules that every change has to follow, whichever mutation, job or sign-up made it. If one is
// broken, nothing is saved. Those with a `proved require` are also proved of every such change.
//
// Each subject has a section here and a heading in NOTES.md, whose numbers the comments cite.
part of state

pub State is saved_state.Stored {
  keeps_members = true
  keeps_jobs = true
  staff_role = Role.engineer.rank()

  fn rules(before: State, after: State, edit tx: saved_state.Tx) {
    // A new table won't compile until it's listed here. Give it a rule.
    State {
      names: _,
      teams: _,
      seats: _,
      offers: _,
      current: _,
      auctions: _,
      recounts: _,
      reminded: _,
      sheets: _,
      finished: _,
    } = after

    actor = Actor { id: tx.user_id, is_engineer: tx.role >= Role.engineer.rank(), now: tx.now }

    team_rules(before, after, actor, edit tx)
    offer_rules(before, after, actor, edit tx)
    auction_rules(before, after, actor, edit tx)
    bid_rules(before, after, actor, edit tx)
    reminder_rules(before, after, actor, edit tx)
    result_rules(before, after, edit tx)
    recount_rules(before, after, actor, edit tx)

    // Rules 15 and 21 have a part with no guard, since counting a second time would double the
    // wait. It stays here, because a function only passes its helpers' `proved require`s on to each
    // change if it has one too.
    if not tx.skips_proof {
      proved require after.has_counted_results(before)
      proved require after.has_counted_recounts(before)
    }
  }

  fn invariants(before: State, after: State, edit checks: saved_state.Checks) {
    auction_invariants(before, after, edit checks)

    // A start tests the stored rows against an empty `before`. Every change is proved to keep this.
    is_sound = before.teams.size() > 0 or after.has_valid_rows()
    checks.guard_rule("every seat and sealed bid belongs to a team", is_sound)

    offer_invariants(before, after, edit checks)
    proved require if before.is_valid() and is_sound and checks.have_passed() { after.is_valid() }
  }
}

// Who is making a change, and when. The job that closes an auction has the id "".
data Actor { id: Text, is_engineer: Bool, now: Moment }

// ## People and teams

fn team_rules(before: State, after: State, actor: Actor, edit tx: saved_state.Tx) {
  // Rule 2.
  named_by_self_or_engineer =
    after.names.all_changes(before.names, (id, _, _) => id == actor.id or actor.is_engineer)
  tx.guard_rule("only the engineer sets someone else's name", named_by_self_or_engineer)

  seated_by_self_or_engineer =
    after.seats.all_changes(before.seats, (id, _, _) => actor.is_engineer or id == actor.id)
  var kept = tx.keeps_rule("only the engineer seats someone else", seated_by_self_or_engineer)
  proved require kept

  // Rule 3.
  teams_fixed_in_bidding =
    after.teams.all_changes(before.teams, (_, _, _) => actor.may_arrange_teams(before))
  kept =
    tx.keeps_rule("only the engineer changes teams, and not during bidding", teams_fixed_in_bidding)
  proved require kept

  seats_fixed_in_bidding = after.seats.all_changes(before.seats, (id, from, to) => {
    actor.may_move(before, tx.members, id, from, to)
  })

  kept = tx.keeps_rule("during bidding, a team decides who joins it", seats_fixed_in_bidding)
  proved require kept

  // `may_move` goes by the accounts, and relies on an answered invitation staying answered.
  // This one goes by the bids themselves.
  no_seating_beside_bids = after.seats.all_changes(before.seats, (_, _, to) => {
    some(team_id) = to else return true
    not actor.is_engineer
      or before.auction().stage is not :open(_)
      or not before.sheets.has((before.current, team_id))
  })

  tx.guard_rule("the engineer seats nobody where there's a sealed bid", no_seating_beside_bids)
}

fn Actor.may_arrange_teams(self, before: State) -> Bool {
  @is_engineer and before.auction().stage is not :open(_)
}

// Whoever is on a team can read its bids. So during bidding the engineer can only seat someone on a
// team that can't have any yet. `accounts` is as the change left them, so it lacks an invitation
// that was withdrawn.
fn Actor.may_move(
  self,
  before: State,
  accounts: Members,
  person_id: Text,
  old_team: Text?,
  new_team: Text?,
) -> Bool {
  if @may_arrange_teams(before) { return true }
  match (old_team, new_team) {
    (none, some(team_id)) if @is_engineer => before.is_unanswered(accounts, team_id)
    (none, some(team_id)) => before.offers.has((person_id, team_id))
    (some(_), none) => @is_engineer and accounts.get(person_id) is none
    else => false
  }
}

// ## Offers

fn offer_rules(before: State, after: State, actor: Actor, edit tx: saved_state.Tx) {
  // Rule 5.
  offered_by_members = after.offers.all_changes(before.offers, (key, _, asker_id) => {
    actor.may_set_offer(before, key, asker_id)
  })

  var kept = tx.keeps_rule("only a team's members make its offers", offered_by_members)
  proved require kept

  // Rule 6.
  joined_by_open_offer = after.seats.all_changes(before.seats, (id, _, to) => {
    some(team_id) = to else return true
    actor.is_engineer
      or (before.offers.get((id, team_id)) is some(asker_id)
        and tx.members.get(asker_id)?.disabled != true)
  })

  kept = tx.keeps_rule("nobody joins by a disabled person's offer", joined_by_open_offer)
  proved require kept
}

fn offer_invariants(before: State, after: State, edit checks: saved_state.Checks) {
  // Rule 5. Saving an offer can break it, and so can moving either of its people.
  sound_if_saved = after.offers.all_changes(before.offers, (key, _, _) => after.is_sound_offer(key))
  sound_if_moved = after.seats.all_changes(before.seats, (id, old_team, _) => {
    var keys = after.offers.all().under(id).keys()
    if old_team is some(team_id) { keys += after.offer_keys_of(team_id) }
    keys.all(key => after.is_sound_offer(key))
  })

  are_sound = sound_if_saved and sound_if_moved
  checks.guard_rule("an offer is from a team's member, to someone with no team", are_sound)
}

// `key` is a waiting person's id and a team's. With no asker, the offer is being ended.
fn Actor.may_set_offer(self, before: State, key: (Text, Text), asker_id: Text?) -> Bool {
  is_member = not @is_engineer and before.seats.get(@id) == key.1
  if asker_id is none {
    is_member or @is_engineer or @id == key.0
  } else {
    is_member and asker_id == @id
  }
}

// This is true of an offer that has ended, too.
fn State.is_sound_offer(self, key: (Text, Text)) -> Bool {
  asker_id = @offers.get(key) else return true
  @seats.get(asker_id) == key.1 and not @seats.has(key.0)
}

// ## The auction

fn auction_rules(before: State, after: State, actor: Actor, edit tx: saved_state.Tx) {
  // Rule 7. This also keeps a result from changing, as rule 15 asks.
  only_moves_forward = after.auctions.all_changes(before.auctions, (number, was, becomes) => {
    (number == before.current or number == after.current)
      and becomes is some(changed)
      and actor.may_change(was else Auction {}, changed)
  })

  var kept =
    tx.keeps_rule("an auction only moves forward, on the terms it opened with", only_moves_forward)
  proved require kept

  // Rule 8.
  starts_after_last = after.current == before.current
    or (actor.is_engineer
      and after.current - 1 == before.current
      and after.has_ended(before.current))
  kept = tx.keeps_rule("an auction starts only once the last has ended", starts_after_last)
  proved require kept

  // This has no number and isn't an invariant, since an earlier release may have saved such a pair.
  titles_are_distinct = after.auctions.all_changes(before.auctions, (_, _, auction) => {
    some(changed) = auction else return true
    adds_no_namesake(before.auction().terms.candidates, changed.terms.candidates)
  })

  tx.guard_rule("no candidate is given another's title", titles_are_distinct)
}

fn auction_invariants(before: State, after: State, edit checks: saved_state.Checks) {
  // Rule 9.
  is_well_formed = after.auctions.all_new_values(
    before.auctions,
    auction => auction.terms.candidates,
    candidates => terms.is_well_formed(candidates),
  )
  checks.guard_rule("every prerequisite is listed, and nothing needs itself", is_well_formed)
}

fn Actor.may_change(self, was: Auction, becomes: Auction) -> Bool {
  if was.terms != becomes.terms and (was.stage is not :draft or becomes.stage is not :draft) {
    return false
  }

  match (was.stage, becomes.stage) {
    (:draft, :draft) => @is_engineer
    (:draft, :open(closes_at)) => @is_engineer and @now < closes_at
    (:open(closes_at), :open(later)) => @is_engineer and @now < closes_at <= later
    (:open(closes_at), :called_off) => @is_engineer and @now < closes_at
    (:open(closes_at), :closed(decided)) =>
      (@is_engineer or @now >= closes_at) and decided.closed_at == @now
    else => false
  }
}

fn State.has_ended(self, number: Int) -> Bool {
  @auctions.get(number)?.stage is some(:called_off | :closed(_))
}

fn adds_no_namesake(earlier: [Candidate], candidates: [Candidate]) -> Bool {
  keys = candidates.map(it => unicode.name_key(it.title))
  candidates.all(candidate => {
    earlier.any(it => it.id == candidate.id and it.title == candidate.title)
      or keys.count(key => key == unicode.name_key(candidate.title)) == 1
  })
}

// ## Bids

fn bid_rules(before: State, after: State, actor: Actor, edit tx: saved_state.Tx) {
  // Rule 11.
  sealed_by_own_team = after.sheets.all_changes(before.sheets, (key, _, sheet) => {
    actor.may_bid(before, key) and sheet?.owner == key.1
  })

  var kept = tx.keeps_rule("only a team changes its bids, and only in time", sealed_by_own_team)
  proved require kept

  finished_by_own_team =
    after.finished.all_changes(before.finished, (key, _, _) => actor.may_bid(before, key))
  kept = tx.keeps_rule("only a team says that it has finished", finished_by_own_team)
  proved require kept

  // Rule 12.
  within_credits = after.sheets.all_changes(before.sheets, (_, _, sheet) => {
    if sheet is some(sealed) { is_affordable(sealed, before.auction().terms) } else { true }
  })

  kept = tx.keeps_rule("a team never pledges more than it holds", within_credits)
  proved require kept
}

// `key` is an auction's number and a team's id.
fn Actor.may_bid(self, before: State, key: (Int, Text)) -> Bool {
  not @is_engineer
    and key.0 == before.current
    and before.seats.get(@id) == key.1
    and before.auction().stage is :open(closes_at)
    and @now < closes_at
}

fn is_affordable(sealed: Private<Sheet>, given: Terms) -> Bool {
  sealed.read(private_rows.read_as(sealed.owner)) is some(sheet)
    and sheet.pledges.size == given.candidates.size
    and sheet.pledges.sum() <= given.credits
}

// ## Reminders

fn reminder_rules(before: State, after: State, actor: Actor, edit tx: saved_state.Tx) {
  // Rule 13.
  hourly_by_engineer = after.reminded.all_changes(before.reminded, (number, last, sent_at) => {
    sent_at == actor.now and actor.may_remind(before, number, last)
  })

  kept = tx.keeps_rule("only the engineer reminds, in time and once an hour", hourly_by_engineer)
  proved require kept
}

// `last` is when that auction's last reminder was sent.
fn Actor.may_remind(self, before: State, number: Int, last: Moment?) -> Bool {
  @is_engineer
    and number == before.current
    and before.auction().stage is :open(closes_at)
    and @now < closes_at
    and (last is not some(sent_at) or sent_at + 1h <= @now)
}

// ## Results

fn result_rules(before: State, after: State, edit tx: saved_state.Tx) {
  // Rule 15.
  bids_as_sealed = after.auctions.all_changes(before.auctions, (number, _, auction) => {
    some(Auction { terms: given, stage: :closed(decided) }) = auction else return true
    before.are_sealed_bids(number, given, decided.bids)
  })

  var kept = tx.keeps_rule("a result has each team's bids, as it sealed them", bids_as_sealed)
  proved require kept

  // Rule 16.
  winners_can_ship = after.auctions.all_changes(before.auctions, (_, _, auction) => {
    some(Auction { terms: given, stage: :closed(decided) }) = auction else return true
    outcome.can_ship(given, decided.fates)
  })

  kept = tx.keeps_rule("the winners fit, and have their prerequisites", winners_can_ship)
  proved require kept
}

// Whether `bids` lists the teams, each with its own sheet's pledges, or with zeros if it has none.
// This shares no code with the closing, since it's what the closing is checked against.
fn State.are_sealed_bids(self, number: Int, given: Terms, bids: [TeamBids]) -> Bool {
  bids.map(it => it.team) == @teams.all().values()
    and bids.all(it => match @sheets.get((number, it.team.id)) {
      some(sealed) => sealed.read(private_rows.read_as(it.team.id))?.pledges == it.pledges
      none => it.pledges.size == given.candidates.size and it.pledges.all(credits => credits == 0)
    })
}

// Each result that's new since `before` is the count of the bids that it saved.
spec fn State.has_counted_results(self, before: State) -> Bool {
  every number: Int {
    if @auctions.row(number) is some(auction)
        and before.auctions.row(number) != auction
        and auction.stage is :closed(decided) {
      decided.fates == Basis.original(auction.terms).ballot(auction.terms, decided.bids).fates()
    }
  }
}

// ## Recounts

fn recount_rules(before: State, after: State, actor: Actor, edit tx: saved_state.Tx) {
  // Rule 20.
  published_by_engineer = after.recounts.all_changes(before.recounts, (key, _, published) => {
    published is some(new) and actor.may_publish(before, key, new)
  })

  var kept = tx.keeps_rule(
    "only the engineer recounts, until the next auction starts",
    published_by_engineer,
  )
  proved require kept

  // Rule 21.
  winners_obey_marks = after.recounts.all_changes(before.recounts, (_, _, published) => {
    published is some(new) and new.tally.can_ship(before.auction().terms)
  })

  kept = tx.keeps_rule("a recount's winners obey its marks, and can ship", winners_obey_marks)
  proved require kept

  // Rules 22 and 23.
  amends_latest_count = after.recounts.all_changes(before.recounts, (key, _, published) => {
    published is some(new) and before.may_follow_latest(key, new.tally.basis)
  })

  kept = tx.keeps_rule(
    "a recount amends the latest count, and verifies only its winners",
    amends_latest_count,
  )
  proved require kept

  fixed_once_published = after.recounts.all_old_rows(before.recounts, _ => false)
  kept = tx.keeps_rule("a published recount never changes", fixed_once_published)
  proved require kept
}

// `key` is an auction's number and the recount's.
fn Actor.may_publish(self, before: State, key: (Int, Int), published: Recount) -> Bool {
  @is_engineer
    and key.0 == before.current
    and before.auction().stage is :closed(_)
    and published.published_by == (before.names.get(@id) else "")
    and published.published_at == @now
}

fn State.may_follow_latest(self, key: (Int, Int), basis: Basis) -> Bool {
  (given, which) = (@auction().terms, @latest_count(key.0))
  key.1 - 1 == which
    and @tally(key.0, which) is some(latest)
    and basis != latest.basis
    and basis.findings.size == given.candidates.size == latest.fates.size
    and recount.fault_in(basis, given, latest.fates) is none
}

// Each recount that's new since `before` is the count of the bids that were saved at closing, by
// its own marks and hours.
spec fn State.has_counted_recounts(self, before: State) -> Bool {
  every key: (Int, Int) {
    if @recounts.row(key) is some(new) and before.recounts.row(key) is none {
      @auctions.row(key.0) is some(auction)
        and auction.stage is :closed(decided)
        and new.tally.fates == new.tally.basis.ballot(auction.terms, decided.bids).fates()
    }
  }
}

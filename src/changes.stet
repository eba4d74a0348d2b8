// The longer tests that `State.rules` makes of a change.
part of state

// Whoever is on a team can read its bids. So during bidding the engineer can only seat someone on a
// team that has no members, and therefore no bids.
fn may_change_seat(
  before: State,
  user_id: Str,
  is_engineer: Bool,
  old_team: Text?,
  new_team: Text?,
) -> Bool {
  if is_engineer and before.auction().stage is not :open(_) { return true }
  (none, some(team_id)) = (old_team, new_team) else return false
  before.seats.get(user_id) == team_id or (is_engineer and not before.has_members(team_id))
}

fn may_change_auction(was: Auction, is_now: Auction, is_engineer: Bool, now: Moment) -> Bool {
  if was.terms != is_now.terms and (was.stage is not :draft or is_now.stage is not :draft) {
    return false
  }

  match (was.stage, is_now.stage) {
    (:draft, :draft) => is_engineer
    (:draft, :open(closes_at)) => is_engineer and now < closes_at
    (:open(closes_at), :open(later)) => is_engineer and now < closes_at <= later
    (:open(closes_at), :called_off) => is_engineer and now < closes_at
    (:open(closes_at), :closed(_)) => is_engineer or now >= closes_at
    else => false
  }
}

fn State.has_ended(self, number: Int) -> Bool {
  @auctions.get(number)?.stage is some(:called_off | :closed(_))
}

// `key` is an auction's number and a team's id.
fn may_bid(before: State, user_id: Str, key: (Int, Text), now: Moment) -> Bool {
  key.0 == before.current
    and before.seats.get(user_id) == key.1
    and before.auction().stage is :open(closes_at)
    and now < closes_at
}

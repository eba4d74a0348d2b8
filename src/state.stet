// What the server saves, and the rules that every change has to follow. Rows are held in memory,
// and each change is synced to a log on disk before the reply is sent.
part changes

import server/members
import server/private_rows { Private }
import server/saved_state
import server/store
import ./outcome { Outcome }
import ./roles { Role }
import ./terms { Credits, Terms }

// A form shows the message that follows each `where`.
pub type UserName = Text
  where not it.is_blank() and it.char_count() <= 100, "Enter a name of up to 100 characters."

pub type TeamName = Text
  where not it.is_blank() and it.char_count() <= 30, "Enter a name of up to 30 characters."

// The page has this many colors for teams.
pub const color_count = 8

pub data Team { key id: Text, name: TeamName, color: Int }

pub data SeatIndexes { team: store.Index<Text> }

pub SeatIndexes is store.Indexes<Text, Text> {
  fn add_keys(edit self, _user_id: Text, team_id: Text) { @team.add(team_id) }
}

pub type Stage = draft | open(closes_at: Moment) | called_off | closed(Outcome)

pub data Auction { terms: Terms = Terms {}, stage: Stage = :draft }

pub data AuctionIndexes { deadline: store.Due }

pub AuctionIndexes is store.Indexes<Int, Auction> {
  fn add_keys(edit self, _number: Int, auction: Auction) {
    if auction.stage is :open(closes_at) { @deadline.add(closes_at) }
  }
}

// A team's bids, with a pledge for each candidate in the list's order.
pub data Sheet { pledges: List<Credits>, saved_by: Text, saved_at: Moment }

pub type State {
  pub names: store.Table<Text, UserName> = store.Table(),  // by user id
  pub teams: store.Table<Text, Team> = store.Table(),      // by id

  // Each person's team id, by their user id.
  pub seats: store.Table<Text, Text, store.InMemory, SeatIndexes> = store.Table(),

  // Auctions are numbered from 1, and only the current one can change.
  pub current: Int = 1,
  pub auctions: store.Table<Int, Auction, store.InMemory, AuctionIndexes> = store.Table(),

  // These are by auction and team id. A sheet's owner is its team, and only access.stet opens one.
  pub sheets: store.Table<(Int, Text), Private<Sheet>> = store.Table(),
  pub finished: store.Table<(Int, Text), Moment> = store.Table(),  // when a team said it was done
}

pub State is store.Tables

// A new auction has no row until the engineer first changes it.
pub fn State.auction(self) -> Auction { @auctions.get(@current) else Auction {} }

pub fn State.members_of(self, team_id: Str) -> List<Text> {
  @seats.all_with_key(it => it.team, team_id).keys()
}

pub fn State.has_members(self, team_id: Str) -> Bool { @seats.count_by(it => it.team, team_id) > 0 }

pub const database = saved_state.Database<State>.new()

// Users sign in with an email address that they've shown is theirs. Their session is in a cookie.
pub const store_options: saved_state.Options = saved_state.Options {
  members: members.Options {
    token_transport: :cookie,
    names: :confirmed_emails,
    top_role: Role.engineer.rank(),  // So that an engineer who leaves can be removed by another.
  },
}

pub State is saved_state.Stored {
  keeps_members = true
  keeps_jobs = true
  staff_role = Role.engineer.rank()

  // This runs after every change, whichever mutation, job or sign-up made it. If a rule is broken,
  // nothing is saved.
  fn rules(before: State, after: State, edit tx: saved_state.Tx) {
    State { names, teams, seats, current, auctions, sheets, finished } = after
    (user_id, now) = (copy tx.user_id, tx.now)
    is_engineer = tx.role >= Role.engineer.rank()
    is_open = before.auction().stage is :open(_)

    only_own_name = names.all_changes(before.names, (id, _, _) => id == user_id)
    tx.guard_rule("only the engineer sets someone else's name", only_own_name or is_engineer)

    teams_ok = teams.all_changes(before.teams, (_, _, _) => is_engineer and not is_open)
    tx.guard_rule("only the engineer changes the teams, and not during bidding", teams_ok)

    seats_ok = seats.all_changes(before.seats, (_, old_team, new_team) => {
      may_change_seat(before, user_id, is_engineer, old_team, new_team)
    })

    tx.guard_rule("during bidding nobody leaves a team, and only it lets someone in", seats_ok)

    stages_ok = auctions.all_changes(before.auctions, (number, old_auction, new_auction) => {
      (number == before.current or number == current)
        and new_auction is some(changed)
        and may_change_auction(old_auction else Auction {}, changed, is_engineer, now)
    })

    tx.guard_rule("an auction only moves forward, and its terms are fixed once it opens", stages_ok)

    shippable = auctions.all_changes(before.auctions, (_, _, auction) => {
      some(Auction { terms: given, stage: :closed(decided) }) = auction else return true
      outcome.can_ship(given, decided.fates)
    })

    tx.guard_rule("the winners fit the hours, and have all their prerequisites", shippable)

    own_bids = sheets.all_changes(before.sheets, (key, _, sheet) => {
      not is_engineer and may_bid(before, user_id, key, now) and sheet?.owner == key.1
    })

    tx.guard_rule("only a team changes its bids, and only while bidding is open", own_bids)

    affordable = sheets.all_changes(before.sheets, (_, _, sealed) => {
      stored = sealed else return true
      stored.read(private_rows.read_as(stored.owner)) is some(sheet)
        and sheet.pledges.size == before.auction().terms.candidates.size
        and terms.total(sheet.pledges) <= before.auction().terms.credits
    })

    tx.guard_rule("a team never pledges more than it holds", affordable)

    own_word =
      finished.all_changes(before.finished, (key, _, _) => may_bid(before, user_id, key, now))
    tx.guard_rule("only a team says that it has finished", own_word)

    is_next = is_engineer and current - 1 == before.current and after.has_ended(before.current)
    tx.guard_rule(
      "an auction starts only once the last has ended",
      current == before.current or is_next,
    )
  }

  fn invariants(before: State, after: State, edit checks: saved_state.Checks) {
    is_well_formed = after.auctions.all_new_values(
      before.auctions,
      auction => auction.terms.candidates,
      candidates => terms.is_well_formed(candidates),
    )
    checks.guard_rule("every prerequisite is listed, and nothing needs itself", is_well_formed)
  }
}

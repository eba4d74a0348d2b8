// What the server saves. Rows are held in memory, and each change is synced to a log on disk before
// the reply is sent. rules.stet has the rules that every change has to follow.
part invariants
part rules
part seat_tables

import unicode
import server/members { Members }
import server/private_rows { Private }
import server/saved_state
import server/store
import ./outcome { Outcome, TeamBids }
import ./recount { Recount }
import ./roles { Role }
import ./tally { Basis, Tally }
import ./terms { Candidate, Credits, Terms }

// A form shows the message that follows each `where`.
pub type UserName = Text
  where not it.is_blank() and it.char_count() <= 100, "Enter a name of up to 100 characters."

pub type TeamName = Text
  where not it.is_blank() and it.char_count() <= 30, "Enter a name of up to 30 characters."

// The page has this many colors for teams.
pub const color_count = 8

pub data Team { key id: Text, name: TeamName, color: Int }

pub data SeatIndexes { team: store.Index<Text> }

pub SeatIndexes is store.Indexes<Text, Text> {
  fn add_keys(edit self, _user_id: Text, team_id: Text) { @team.add(team_id) }
}

pub data OfferIndexes { team: store.Index<Text> }

pub OfferIndexes is store.Indexes<(Text, Text), Text> {
  fn add_keys(edit self, key: (Text, Text), _asker_id: Text) { @team.add(key.1) }
}

pub type Stage = draft | open(closes_at: Moment) | called_off | closed(Outcome)

pub data Auction { terms: Terms = Terms {}, stage: Stage = :draft }

pub data AuctionIndexes { deadline: store.Due }

pub AuctionIndexes is store.Indexes<Int, Auction> {
  fn add_keys(edit self, _number: Int, auction: Auction) {
    if auction.stage is :open(closes_at) { @deadline.add(closes_at) }
  }
}

// A team's bids, with a pledge for each candidate in the list's order.
pub data Sheet { pledges: List<Credits>, saved_by: Text, saved_at: Moment }

pub type State {
  pub names: store.Table<Text, UserName> = store.Table(),  // by user id
  pub teams: store.Table<Text, Team> = store.Table(),      // by id

  // Each person's team id, by their user id.
  pub seats: store.Table<Text, Text, store.InMemory, SeatIndexes> = store.Table(),

  // The user id of the member who made each offer, by the waiting person's id and the team's. An
  // earlier release may have left some here that have ended, so other modules go through
  // seat_tables.stet, which only gives out open ones.
  offers: store.Table<(Text, Text), Text, store.InMemory, OfferIndexes> = store.Table(),

  // Auctions are numbered from 1, and only the current one can change.
  pub current: Int = 1,
  pub auctions: store.Table<Int, Auction, store.InMemory, AuctionIndexes> = store.Table(),

  // By the auction's number and their own, which counts from 1 in each auction.
  pub recounts: store.Table<(Int, Int), Recount> = store.Table(),

  // When each auction's last reminder was sent. Who it went to is a secret, and isn't kept here.
  pub reminded: store.Table<Int, Moment> = store.Table(),

  // These are by auction and team id. A sheet's owner is its team. Even whether it's there is a
  // secret, so add no way to the sheets besides `sheet_of` and `seal`, whose users main.stet lists.
  sheets: store.Table<(Int, Text), Private<Sheet>> = store.Table(),
  pub finished: store.Table<(Int, Text), Moment> = store.Table(),  // when a team said it was done
}

pub State is store.Tables

// A new auction has no row until the engineer first changes it.
pub fn State.auction(self) -> Auction {
  claim if @auctions.row(@current) is some(saved) {
    result == saved
  } else {
    result.stage is :draft
  }

  @auctions.get(@current) else Auction {}
}

pub spec fn State.takes_bids(self, number: Int, now: Moment) -> Bool {
  number == @current and @auctions.row(number)?.stage is some(:open(closes_at)) and now < closes_at
}

// The number of an auction's latest recount. The original count is number 0.
pub fn State.latest_count(self, number: Int) -> Int {
  claim result == 0 or @recounts.row((number, result)) is not none
  claim every which: Int {
    if @recounts.row((number, which)) is not none { which <= result }
  }

  @recounts.all().under(number).keys().map(key => key.1).max() else 0
}

// One of a closed auction's counts.
pub fn State.tally(self, number: Int, which: Int) -> Tally? {
  // The exports and their claims both call this, so only this claim would notice a mistake in it.
  claim result == match @auctions.row(number) {
    some(Auction { terms: given, stage: :closed(decided) }) if which == 0 =>
      some(Tally.original(given, decided))
    some(Auction { stage: :closed(_), .. }) => @recounts.row((number, which))?.tally
    else => none
  }

  Auction { terms: given, stage: :closed(decided) } = try @auctions.get(number) else return none
  if which == 0 { Tally.original(given, decided) } else { @recounts.get((number, which))?.tally }
}

// Only the current auction's sheets can be reached, so those of one that was called off stay shut.
pub fn State.sheet_of(self, team_id: Str) -> Private<Sheet>? { @sheets.get((@current, team_id)) }

pub fn State.seal(edit self, team_id: Str, take sheet: Sheet) {
  @sheets.put((@current, team_id), Private(team_id, sheet))
}

// A claim's version of `sheet_of`.
pub spec fn State.sealed(self, team_id: Text) -> Private<Sheet>? {
  @sheets.row((@current, team_id))
}

// Whether these are a team's pledges in the current auction. One that hasn't bid pledges nothing.
pub spec fn State.has_pledged(self, team_id: Text, pledges: [Credits]) -> Bool {
  match @sealed(team_id) {
    some(sealed) => sealed.read(private_rows.read_as(team_id))?.pledges == pledges
    none => pledges.size == @auction().terms.candidates.size and pledges.all(it => it == 0)
  }
}

// Whether a team has any credits sealed in the current auction.
pub spec fn State.has_bid(self, team_id: Text) -> Bool {
  @sealed(team_id) is some(sealed)
    and sealed.read(private_rows.read_as(team_id)) is some(sheet)
    and any credits in sheet.pledges { credits != 0 }
}

pub spec fn State.differs_only_in_sheets(self, other: State) -> Bool {
  identical(self, State { ..other, sheets: @sheets })
}

pub spec fn State.differs_only_in_sheet(self, was: State, team_id: Text) -> Bool {
  @differs_only_in_sheets(was) and @sheets.differs_only_at(was.sheets, (@current, team_id))
}

pub spec fn State.differs_only_in_reminded(self, other: State) -> Bool {
  identical(self, State { ..other, reminded: @reminded })
}

pub const database = saved_state.Database<State>.new()

// Users sign in with an email address that they've shown is theirs. Their session is in a cookie.
pub const store_options: saved_state.Options = saved_state.Options {
  members: members.Options {
    token_transport: :cookie,
    names: :confirmed_emails,
    top_role: Role.engineer.rank(),  // So that an engineer who leaves can be removed by another.
  },
}

// The current auction, and how the engineer takes it from one stage to the next.
import calls { Edit, Seen }
import server/backend { Staff, Tx, User }
import ./access
import ./listing { Listing, Settings }
import ./results { Published }
import ./state { Auction, State }
import ./teams { TeamTag }
import ./terms { Terms }

pub type Phase = preparing | bidding(closes_at: Moment) | closed(Published)

pub data Overview {
  number: Int,
  phase: Phase,
  is_rerun: Bool,  // The auction before this one was called off.
  settings: Settings,
  candidates: List<Listing>,
  teams: List<TeamTag>,
  finished: List<Text>,  // the ids of the teams that say they need no more time
}

// This is none for someone who is waiting to be put on a team.
export query current(user: User, db: State) -> Overview? {
  claim succeeds and (result is not none) == access.is_admitted(db, user)
  claim if succeeds and result is some(shown) {
    match db.auction().stage {
      :draft | :called_off => shown.phase is :preparing
      :open(closes_at) => shown.phase is :bidding(deadline) and deadline == closes_at
      :closed(_) =>
        shown.phase is :closed(latest) and latest.shows(db, db.current, db.latest_count(db.current))
    }
  }

  if not access.is_admitted(db, user) { return none }
  overview(db)
}

fn overview(db: State) -> Overview {
  (auction, all_teams) = (db.auction(), db.teams.all().values())
  Overview {
    number: db.current,
    phase: match auction.stage {
      :draft | :called_off => :preparing
      :open(closes_at) => :bidding(closes_at)
      :closed(_) => :closed(results.published(db, db.current, db.latest_count(db.current)))
    },
    is_rerun: db.auctions.get(db.current - 1)?.stage is some(:called_off),
    settings: listing.settings_of(auction.terms),
    candidates: listing.listings(auction.terms.candidates, all_teams),
    teams: all_teams.map(teams.tag_of),
    finished: db.finished.all().under(db.current).keys().map(key => key.1),
  }
}

export mutation change_settings(_: Staff, edit db: State, change: Edit<Settings>) -> Settings {
  saved = draft_terms(db)
  Settings { title, hours, credits } = change.over(listing.settings_of(saved))
  save_terms(edit db, Terms { ..saved, title, hours, credits })
  Settings { title, hours, credits }
}

// The engineer opens the terms that she saw, since nobody can change them afterward.
export mutation open(
  _: Staff,
  edit db: State,
  edit tx: Tx,
  seen: Seen<Overview>,
  closes_at: Moment,
) {
  spec was = (old db).auction()
  claim if seen.check_unchanged(overview(old db)) returns _ {
    succeeds
      == (was.stage is :draft
        and was.terms.candidates.size >= 1
        and db.teams.size() >= 2
        and tx.now < closes_at)
  }

  claim if succeeds {
    db.auction() == Auction { terms: was.terms, stage: :open(closes_at) }
  }

  draft = draft_terms(db)
  seen.check_unchanged(overview(db))
  if draft.candidates.is_empty() { fail calls.invalid("List at least one candidate first.") }
  if db.teams.size() < 2 { fail calls.invalid("An auction needs at least two teams.") }
  if closes_at <= tx.now {
    fail calls.invalid("That time has already passed.", field: "closes_at")
  }

  db.auctions.put(db.current, Auction { terms: draft, stage: :open(closes_at) })
}

export mutation extend(_: Staff, edit db: State, edit tx: Tx, number: Int, closes_at: Moment) {
  claim succeeds
    == ((old db).takes_bids(number, tx.now)
      and (old db).auction().stage is :open(promised)
      and promised < closes_at)
  claim if succeeds { db.auction().stage == :open(closes_at) }

  auction = open_auction(db, number, tx.now)
  if auction.stage is :open(promised) and closes_at <= promised {
    fail calls.invalid("Choose a time after the current deadline.", field: "closes_at")
  }

  db.auctions.put(number, Auction { ..auction, stage: :open(closes_at) })
}

// For a mistake in the terms. They're copied to a new auction, and the old bids are never opened.
export mutation call_off(_: Staff, edit db: State, edit tx: Tx, number: Int) {
  claim succeeds == (old db).takes_bids(number, tx.now)
  claim if succeeds {
    db.auction() == Auction { terms: (old db).auction().terms, stage: :draft }
  }

  auction = open_auction(db, number, tx.now)
  db.auctions.put(number, Auction { ..auction, stage: :called_off })
  start_another(edit db, auction.terms)
}

pub fn start_another(edit db: State, take first_terms: Terms) {
  db.current += 1
  db.auctions.insert(db.current, Auction { terms: first_terms })
}

// Returns the terms, if they can still be changed.
pub fn draft_terms(db: State) -> Terms {
  auction = db.auction()
  if auction.stage is not :draft {
    fail calls.invalid("Bidding has opened, so the candidates, hours and credits are fixed.")
  }

  auction.terms
}

pub fn save_terms(edit db: State, take new_terms: Terms) {
  db.auctions.put(db.current, Auction { terms: new_terms })
}

// Returns the auction if it's taking bids. The page sends the number that it showed, so that a
// screen which is out of date can't act on a later auction.
pub fn open_auction(db: State, number: Int, now: Moment) -> Auction {
  auction = db.auctions.get(number) else Auction {}
  match auction.stage {
    :open(closes_at) if number == db.current and now < closes_at => auction
    :draft => fail calls.invalid("Bidding hasn't opened yet.")
    :called_off => fail calls.invalid("That round of bidding was called off.")
    else => fail calls.invalid("Bidding has closed.")
  }
}

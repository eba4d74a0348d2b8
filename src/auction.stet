// The current auction.
import calls { Edit }
import server/backend { Staff, User }
import ./access
import ./listing { Listing, Settings }
import ./state { State }
import ./teams { TeamTag }
import ./terms { Terms }

pub data Overview { settings: Settings, candidates: List<Listing>, teams: List<TeamTag> }

// This is none for someone who is waiting to be put on a team.
export query current(user: User, db: State) -> Overview? {
  if not access.is_admitted(db, user) { return none }
  overview(db)
}

fn overview(db: State) -> Overview {
  (auction, all_teams) = (db.auction(), db.teams.all().values())
  Overview {
    settings: listing.settings_of(auction.terms),
    candidates: listing.listings(auction.terms.candidates, all_teams),
    teams: all_teams.map(teams.tag_of),
  }
}

export mutation change_settings(_: Staff, edit db: State, change: Edit<Settings>) -> Settings {
  saved = draft_terms(db)
  Settings { title, hours, credits } = change.over(listing.settings_of(saved))
  save_terms(edit db, Terms { ..saved, title, hours, credits })
  Settings { title, hours, credits }
}

pub fn draft_terms(db: State) -> Terms { db.auction().terms }

pub fn save_terms(edit db: State, take new_terms: Terms) {
  db.auctions.put(db.current, state.Auction { terms: new_terms })
}

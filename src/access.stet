// Who may see and do what. Queries and mutations ask these functions, and don't test the user
// themselves.
import calls
import server/backend { User }
import server/members { Members }
import server/private_rows
import ./roles
import ./state { Sheet, State, Team }

pub fn is_engineer(user: User) -> Bool { roles.with_rank(user.role) is :engineer }

// An engineer is never put on a team. If one got a seat anyway, it wouldn't count.
fn seat_of(db: State, user: User) -> Text? {
  if is_engineer(user) { none } else { db.seats.get(user.id) }
}

pub fn team_of(db: State, user: User) -> Team? { db.teams.get(try seat_of(db, user)) }

// Anyone can make an account, so that alone shows them nothing.
pub fn is_admitted(db: State, user: User) -> Bool {
  claim result
    == (user.role >= roles.Role.engineer.rank()
      or (db.seats.row(user.id) is some(team_id) and db.teams.row(team_id) is not none))

  is_engineer(user) or team_of(db, user) is not none
}

// Only someone who is waiting for a team can be made an offer, see one or accept one.
pub fn is_waiting(db: State, person_id: Str, rank: Int) -> Bool {
  roles.with_rank(rank) is :member and not db.seats.has(person_id)
}

pub fn can_sign_in(accounts: Members, person_id: Str) -> Bool {
  accounts.get(person_id) is some(person) and not person.invited and not person.disabled
}

pub fn admit(db: State, user: User) {
  if not is_admitted(db, user) { fail calls.forbidden("You aren't on a team yet.") }
}

pub fn own_team_id(db: State, user: User) -> Text {
  if is_engineer(user) {
    fail calls.forbidden("The release engineer isn't on any team.")
  }

  seat_of(db, user) else fail calls.forbidden("You aren't on a team yet.")
}

pub fn teams(db: State, user: User) -> List<Team> {
  admit(db, user)
  db.teams.all().values()
}

// A name can be anything, so a team sees the address of everyone who can read its bids.
pub fn may_see_addresses(db: State, user: User, team_id: Str) -> Bool {
  is_engineer(user) or team_of(db, user)?.id == team_id
}

// The user's own team's bids in the current auction, if it has saved any.
pub fn own_sheet(db: State, user: User) -> Sheet? {
  claim if result is not none {
    user.role < roles.Role.engineer.rank()
      and db.seats.row(user.id) is some(team_id)
      and db.sealed(team_id)?.owner == team_id
  }

  team_id = try seat_of(db, user)
  sealed = try db.sheet_of(team_id)
  sealed.read(private_rows.read_as(team_id))
}

// Someone's team, if they may be told that it has sealed no credits. That's as secret as its bids,
// so it's only for someone who could sign in and read those.
pub fn team_to_remind(db: State, accounts: Members, person_id: Str) -> Team? {
  person = try accounts.get(person_id)
  if roles.with_rank(person.role) is :engineer or not can_sign_in(accounts, person_id) {
    return none
  }

  team_id = try db.seats.get(person_id)
  if db.sheet_of(team_id) is some(sealed) {
    sheet = sealed.read(private_rows.read_as(team_id)) else panic("a sheet's owner is its team")
    if sheet.pledges.any(credits => credits > 0) { return none }
  }

  db.teams.get(team_id)
}

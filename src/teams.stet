// The teams that bid.
import calls { Edit, Seen }
import unicode
import server/backend { Staff, Tx, User }
import server/members { Members }
import ./access
import ./account
import ./candidates
import ./state { State, Team, color_count, database }

pub type TeamName = state.TeamName

// How a team is named on any screen.
pub data TeamTag { key id: Text, name: TeamName, color: Int }

pub fn tag_of(team: Team) -> TeamTag { TeamTag { id: team.id, name: team.name, color: team.color } }

pub spec fn TeamTag.names(self, team: Team) -> Bool {
  @id == team.id and @name == team.name and @color == team.color
}

pub data Teammate { key id: Text, name: Text, email: Text?, is_invited: Bool, is_disabled: Bool }
pub data Roster { team: TeamTag, members: List<Teammate> }

// secrecy.stet can't call a query that uses the database, so keep all its work in `rosters`.
export query list(user: User) -> List<Roster> {
  rosters(user, database.state(), database.members())
}

pub fn rosters(user: User, db: State, accounts: Members) -> List<Roster> {
  claim succeeds == access.is_admitted(db, user)

  access.teams(db, user)
    .map(team => roster(db, accounts, team, access.may_see_addresses(db, user, team.id)))
}

// This is none for someone who has no team. Keep all its work in `own_roster`, for the same reason.
export query own(user: User) -> Roster? { own_roster(user, database.state(), database.members()) }

pub fn own_roster(user: User, db: State, accounts: Members) -> Roster? {
  // It lists just the people who share the user's seat, and so their bids, each with their address.
  claim if db.is_valid() {
    match result {
      none => access.is_engineer(user) or db.seats.row(user.id) is none
      some(shown) => db.seats.row(user.id) is some(team_id)
        and (every member in shown.members {
          db.seats.row(member.id) == team_id and member.email == accounts.get(member.id)?.name
        })
        and every id: Text {
          if db.seats.row(id) == team_id {
            any member in shown.members { member.id == id }
          }
        }
    }
  }

  roster(db, accounts, try access.team_of(db, user), true)
}

fn roster(db: State, accounts: Members, team: Team, has_addresses: Bool) -> Roster {
  members = db.members_of(team.id).map(id => {
    member = accounts.get(id)
    Teammate {
      id,
      name: account.name_of(db, id),
      email: if has_addresses { member?.name } else { none },
      is_invited: member?.invited == true,
      is_disabled: member?.disabled == true,
    }
  })

  Roster { team: tag_of(team), members }
}

export mutation add(_: Staff, edit db: State, edit tx: Tx, name: TeamName) -> Text {
  create(edit db, edit tx, name)
}

pub fn create(edit db: State, edit tx: Tx, name: TeamName) -> Text {
  check_not_bidding(db)
  id = tx.new_id()
  check_name_is_free(db, id, name)
  db.teams.insert(id, Team { id, name, color: least_used_color(db.teams.all().values()) })
  id
}

export mutation rename(_: Staff, edit db: State, id: Text, name: Edit<TeamName>) -> TeamName {
  check_not_bidding(db)
  var team = db.teams.get(id) else fail calls.not_found("That team has been removed.")
  team.name = name.over(team.name)
  check_name_is_free(db, id, team.name)
  db.teams.put(id, team)
  team.name
}

// Its members keep their accounts, and wait to be put on another team. Its offers end.
export mutation remove(_: Staff, edit db: State, seen: Seen<TeamTag>) {
  check_not_bidding(db)
  team = db.teams.get(seen.value.id) else return
  seen.check_unchanged(tag_of(team))
  db.vacate_team(team.id)
  candidates.forget_team(edit db, team.id)
  db.teams.remove(team.id)
}

fn check_not_bidding(db: State) {
  if db.auction().stage is :open(_) {
    fail calls.invalid("The teams are fixed while bidding is open.")
  }
}

fn check_name_is_free(db: State, id: Str, name: Str) {
  key = unicode.name_key(name)
  if db.teams.all().values().any(other => other.id != id and unicode.name_key(other.name) == key) {
    fail calls.invalid("There's already a team with that name.", field: "name")
  }
}

fn least_used_color(teams: [Team]) -> Int {
  var best = 0
  for color in 1..color_count {
    if teams.count(it => it.color == color) < teams.count(it => it.color == best) { best = color }
  }

  best
}

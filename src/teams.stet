// The teams that bid.
import calls
import unicode
import server/backend { Staff, Tx }
import ./state { State, Team, color_count }

pub type TeamName = state.TeamName

// How a team is named on any screen.
pub data TeamTag { key id: Text, name: Text, color: Int }

pub fn tag_of(team: Team) -> TeamTag { TeamTag { id: team.id, name: team.name, color: team.color } }

export query list(_: Staff, db: State) -> List<TeamTag> { db.teams.all().values().map(tag_of) }

export mutation add(_: Staff, edit db: State, edit tx: Tx, name: TeamName) -> Text {
  teams = db.teams.all().values()
  if teams.any(team => unicode.name_key(team.name) == unicode.name_key(name)) {
    fail calls.invalid("There's already a team with that name.", field: "name")
  }

  id = tx.new_id()
  db.teams.insert(id, Team { id, name, color: least_used_color(teams) })
  id
}

fn least_used_color(teams: [Team]) -> Int {
  var best = 0
  for color in 1..color_count {
    if teams.count(it => it.color == color) < teams.count(it => it.color == best) { best = color }
  }

  best
}

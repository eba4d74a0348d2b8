// An auction's terms, as the page shows them.
import fields
import ./state { Team }
import ./teams { TeamTag }
import ./terms { Allowance, Candidate, Hours, Terms, Title }

pub data Settings { title: Title, hours: Hours, credits: Allowance }

pub fn settings_of(given: Terms) -> Settings {
  Settings { title: given.title, hours: given.hours, credits: given.credits }
}

// A candidate. `needs` has the numbers of its own prerequisites, and `total_hours` counts theirs
// too.
pub data Listing {
  key id: Text,
  number: Int,
  title: Text,
  summary: Text,
  hours: Int,
  total_hours: Int,
  team: TeamTag?,
  needs: List<Int>,
}

pub Listing is fields.Fields

pub spec fn Listing.describes(self, candidates: [Candidate], position: Int, hours: Int) -> Bool {
  candidate = candidates[position]
  @number == position + 1
    and @id == candidate.id
    and @title == candidate.title
    and @hours == hours
    and is_permutation(@needs, candidate.needs.map(need => need + 1))
}

pub fn listings(candidates: [Candidate], all_teams: [Team]) -> List<Listing> {
  claim result.size == candidates.size
  claim every at, listed in result { listed.describes(candidates, at, candidates[at].hours) }

  List.filled_by(candidates.size, position => {
    candidate = candidates[position]
    Listing {
      id: candidate.id,
      number: position + 1,
      title: candidate.title,
      summary: candidate.summary,
      hours: candidate.hours,
      total_hours: terms.hours_with_prerequisites(candidates, position),
      team: all_teams.first_where(team => candidate.team_id == team.id).map(teams.tag_of),
      needs: candidate.needs.map(need => need + 1).sorted(),
    }
  })
}

// How the engineer lists the candidates.
import calls { Edit, Seen }
import unicode
import server/backend { Staff, Tx }
import ../share/limits { max_candidates }
import ./auction
import ./state { Auction, State }
import ./terms { Candidate, Hours, Position, Summary, Terms, Title }

// What the engineer types. `needs` has ids, since a number changes when a candidate is removed.
pub data Details { title: Title, summary: Summary, hours: Hours, team_id: Text?, needs: List<Text> }

export mutation add(_: Staff, edit db: State, edit tx: Tx, details: Details) -> Text {
  var draft = auction.draft_terms(db)
  if draft.candidates.size >= max_candidates {
    fail calls.invalid(
      "An auction takes up to {max_candidates} candidates. Combine or remove some."
    )
  }

  id = tx.new_id()
  draft.candidates = draft.candidates + [from_details(db, draft.candidates, id, details)]
  auction.save_terms(edit db, draft)
  id
}

export mutation update(_: Staff, edit db: State, id: Text, change: Edit<Details>) -> Details {
  draft = auction.draft_terms(db)
  var candidates = copy draft.candidates
  position = position_of(candidates, id)
  details = change.over(details_of(candidates, position))
  candidates[position] = from_details(db, draft.candidates, id, details)
  if not terms.is_well_formed(candidates) {
    fail calls.invalid("That would make this change its own prerequisite.")
  }

  auction.save_terms(edit db, Terms { ..draft, candidates })
  details_of(candidates, position)
}

export mutation remove(_: Staff, edit db: State, id: Text, seen_title: Seen<Text>) {
  draft = auction.draft_terms(db)
  position = position_of(draft.candidates, id)
  seen_title.check_unchanged(draft.candidates[position].title)
  if draft.candidates.first_where(it => it.needs.has(position)) is some(dependent) {
    fail calls.invalid("“{dependent.title}” needs this change. Edit or remove that one first.")
  }

  candidates = terms.without(draft.candidates, position)
  auction.save_terms(edit db, Terms { ..draft, candidates })
}

fn position_of(candidates: terms.Candidates, id: Str) -> Position {
  candidates.find_where(it => it.id == id)
    else fail calls.not_found("That change has been removed.")
}

fn details_of(candidates: [Candidate], position: Int) -> Details {
  Candidate { title, summary, hours, team_id, needs, .. } = candidates[position]
  Details { title, summary, hours, team_id, needs: needs.map(need => candidates[need].id) }
}

fn from_details(db: State, candidates: terms.Candidates, id: Str, details: Details) -> Candidate {
  Details { title, summary, hours, team_id, needs } = details
  check_title_is_free(candidates, id, title)
  if team_id is some(team) and not db.teams.has(team) {
    fail calls.invalid("That team has been removed.")
  }

  var positions = List<Position>()
  for need in needs {
    position = candidates.find_where(it => it.id == need)
      else fail calls.invalid("One of those prerequisites has been removed.")
    if not positions.has(position) { positions.push(position) }
  }

  Candidate { id, title, summary, hours, team_id, needs: positions.sorted() }
}

// A candidate can keep the title that it has, even if an earlier release gave another the same.
fn check_title_is_free(candidates: [Candidate], id: Str, title: Str) {
  if candidates.any(it => it.id == id and it.title == title) { return }
  key = unicode.name_key(title)
  if candidates.any(other => other.id != id and unicode.name_key(other.title) == key) {
    fail calls.invalid("There's already a candidate with that title.", field: "title")
  }
}

// For a team that's being removed. Its candidates stay in the list.
pub fn forget_team(edit db: State, team_id: Str) {
  Auction { terms: draft, stage: :draft } = db.auction() else return
  candidates = draft.candidates.map(it => {
    if it.team_id == team_id { Candidate { ..it, team_id: none } } else { it }
  })

  auction.save_terms(edit db, Terms { ..draft, candidates })
}

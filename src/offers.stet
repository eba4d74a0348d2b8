// A team's offers of a place to people who are waiting for one. The page calls `make` as
// seats.add_colleague, and seat_tables.stet saves and ends them.
import calls { Seen }
import server/backend { Tx, User }
import server/members { Members }
import ./access
import ./account
import ./state { Offer, State, database }

// An offer as the waiting person sees it, which is all that they learn of the team.
pub data Received { key team_id: Text, team: Text, asker: Text, asker_email: Text }

// An offer as the team that made it sees it.
pub data Sent { key person_id: Text, name: Text, email: Text }

// secrecy.stet can't call a query that uses the database, so keep all its work in `received_by`.
export query received(user: User) -> List<Received> {
  received_by(user, database.state(), database.members())
}

pub fn received_by(user: User, db: State, accounts: Members) -> List<Received> {
  db.offers_to(accounts, user.id).filter_map(offer => as_received(user, db, accounts, offer))
}

fn as_received(user: User, db: State, accounts: Members, offer: Offer) -> Received? {
  if not access.is_waiting(db, user.id, user.role) { return none }
  Received {
    team_id: offer.team_id,
    team: try db.teams.get(offer.team_id)?.name,
    asker: account.name_of(db, offer.asker_id),
    asker_email: try accounts.get(offer.asker_id)?.name,
  }
}

// The open offers of the user's own team. Keep all its work in `sent_by`, for the same reason.
export query sent(user: User) -> List<Sent> { sent_by(user, database.state(), database.members()) }

pub fn sent_by(user: User, db: State, accounts: Members) -> List<Sent> {
  team = access.team_of(db, user) else return []
  db.offers_from(accounts, team.id).filter_map(offer => Sent {
    person_id: offer.person_id,
    name: account.name_of(db, offer.person_id),
    email: try accounts.get(offer.person_id)?.name,
  })
}

// Offers a colleague who has an account a place on the user's own team.
pub fn make(user: User, edit db: State, accounts: Members, email: Str) {
  team_id = access.own_team_id(db, user)
  if accounts.by_name(email.trim()) is some(colleague)
      and access.is_waiting(db, colleague.id, colleague.role) {
    db.add_offer(accounts, Offer { person_id: colleague.id, team_id, asker_id: user.id })
    return
  }

  // Every case gets these words, so that nobody can test guesses at another team's addresses.
  fail calls.invalid("Nobody with that address is waiting for a team.", field: "email")
}

// The person joins the team that they saw, since during bidding they can't leave it.
export mutation accept(user: User, edit db: State, edit tx: Tx, seen: Seen<Received>) {
  claim if succeeds {
    (old db).saved_asker((user.id, seen.value.team_id)) is not none
      and db.seats.row(user.id) == seen.value.team_id
      and every team_id: Text { db.saved_asker((user.id, team_id)) is none }
  }

  offer = db.open_offer(tx.members, user.id, seen.value.team_id) else fail no_longer_open()
  shown = as_received(user, db, tx.members, offer) else fail no_longer_open()
  seen.check_unchanged(shown)
  db.vacate_seat(user.id)
  db.seats.put(user.id, offer.team_id)
}

export mutation decline(user: User, edit db: State, edit tx: Tx, team_id: Text) {
  end(edit db, tx.members, user.id, team_id)
}

export mutation take_back(user: User, edit db: State, edit tx: Tx, person_id: Text) {
  end(edit db, tx.members, person_id, access.own_team_id(db, user))
}

// One that has just been accepted mustn't seem to have been taken back, so this doesn't pass over
// it.
fn end(edit db: State, accounts: Members, person_id: Str, team_id: Str) {
  offer = db.open_offer(accounts, person_id, team_id) else fail no_longer_open()
  db.end_offer(offer)
}

fn no_longer_open() -> calls.CallError { calls.not_found("That offer is no longer open.") }

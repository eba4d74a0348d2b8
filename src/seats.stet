// Who is on which team.
import calls
import server/backend { Staff, Tx, User }
import server/members { Member, Members }
import ./access
import ./offers
import ./roles
import ./state { State }

// Puts someone on a team, moves them to another, or with none takes them off theirs. A seating
// can't be undone during bidding, so the page says `unless_bidding` until the engineer has agreed.
export mutation assign(
  _: Staff,
  edit db: State,
  edit tx: Tx,
  person_id: Text,
  team_id: Text?,
  unless_bidding: Bool = false,
) {
  if unless_bidding and db.auction().stage is :open(_) {
    fail calls.invalid("Bidding is open, so this couldn't be undone.").with_code("bidding_is_open")
  }

  person = tx.members.get(person_id) else fail calls.not_found("That account has been deleted.")
  match team_id {
    some(id) => seat(edit db, tx.members, person, id)
    none => if db.seats.has(person.id) { unseat(edit db, person.id) }
  }
}

// This makes an offer, and seats nobody. It keeps its name and its file, since those are the call's
// address.
export mutation add_colleague(user: User, edit db: State, edit tx: Tx, email: Text) {
  offers.make(user, edit db, tx.members, email)
}

// The engineer's way to seat someone. During bidding she could otherwise read a team's bids, by
// adding an account of her own to it.
pub fn seat(edit db: State, accounts: Members, person: Member, team_id: Str) {
  if not db.teams.has(team_id) { fail calls.not_found("That team has been removed.") }
  if roles.with_rank(person.role) is :engineer {
    fail calls.invalid("A release engineer can't be on a team.")
  }

  if db.seats.get(person.id) == team_id { return }
  unseat(edit db, person.id)
  if db.auction().stage is :open(_) and not db.is_unanswered(accounts, team_id) {
    fail calls.forbidden("While bidding is open, only a team's own members can add someone to it.")
  }

  db.seats.put(person.id, team_id)
}

fn unseat(edit db: State, person_id: Str) {
  if db.auction().stage is :open(_) and db.seats.has(person_id) {
    fail calls.forbidden(
      "Nobody leaves a team while bidding is open. You can disable their account, if a teammate can sign in."
    )
  }

  db.vacate_seat(person_id)
}

// Refuses if the person's team couldn't go on bidding without them.
pub fn check_can_be_spared(db: State, accounts: Members, person_id: Str) {
  // It refuses just when bidding is open, and they're the only bidder that their team has.
  claim fails
    == (db.auction().stage is :open(_)
      and db.seats.row(person_id) is some(team_id)
      and is_bidder(db, accounts, person_id, team_id)
      and every other: Text {
        if is_bidder(db, accounts, other, team_id) { other == person_id }
      })

  if db.auction().stage is not :open(_) or not access.can_sign_in(accounts, person_id) { return }
  team_id = db.seats.get(person_id) else return
  if db.members_of(team_id).any(id => id != person_id and access.can_sign_in(accounts, id)) {
    return
  }

  team = db.teams.get(team_id) else panic("every seat is on a team")
  fail calls.forbidden(
    "Nobody else on {team.name} can sign in, so it couldn't bid. Call the round off first."
  )
}

spec fn is_bidder(db: State, accounts: Members, person_id: Str, team_id: Text) -> Bool {
  db.seats.row(person_id) == team_id
    and accounts.get(person_id)?.invited == false
    and accounts.get(person_id)?.disabled == false
}

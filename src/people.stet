// What a release engineer does to other people's accounts. Engineers can demote or disable each
// other, but nobody can change their own account, so one is always left.
//
// Nothing here sets a password or an address, since whoever can do that can sign in as anyone, and
// read what's private to them. People choose their own passwords, by a link that's mailed to them.
import calls
import fields
import server/backend { After, Staff, Tx }
import server/members
import server/password_reset
import ./account
import ./account { UserName }
import ./mail_settings
import ./roles
import ./roles { Role }
import ./seats
import ./state { database, State }

// If the role went to whoever joined first, a stranger could take over a new server. If no
// engineer can sign in, a new ADMIN_EMAIL adds another, who can then disable the old ones.
pub fn add_first_engineer() {
  members.add_admin_from_env_with(
    "ADMIN_EMAIL",
    "ADMIN_PASSWORD",
    database,
    Role.engineer.rank(),
    (draft, engineer) => { draft.state.names.insert(engineer.id, "Release engineer") },
  )
}

pub data Person {
  key id: Text,
  name: Text,
  email: Text,
  role: Role,
  team: Text?,
  is_invited: Bool,
  is_disabled: Bool,
  may_change: Bool,
}

pub Person is fields.Fields

// secrecy.stet can't call a query that uses the database, so keep all its work in `everyone`.
export query list(staff: Staff) -> List<Person> {
  everyone(staff, database.state(), database.members())
}

pub fn everyone(staff: Staff, db: State, accounts: members.Members) -> List<Person> {
  accounts.list().items.map(member => Person {
    id: member.id,
    name: account.name_of(db, member.id),
    email: member.name,
    role: roles.with_rank(member.role),
    team: team_name(db, member.id),
    is_invited: member.invited,
    is_disabled: member.disabled,
    may_change: member.id != staff.id,
  })
}

fn team_name(db: State, user_id: Str) -> Text? { db.teams.get(try db.seats.get(user_id))?.name }

// Adds a member, and mails them a link. Until they've used it, inviting them again sends a new one.
// Checking the mail settings needs a port, which a transaction can't use. So this returns `After`,
// and Invitation's `save` is the transaction.
export mutation invite(
  _: Staff,
  name: UserName,
  email: Text,
  team_id: Text?,
) -> After<Invitation, ()> {
  mail_settings.check_can_send()
  After(Invitation { name, email, team_id })
}

data Invitation { name: UserName, email: Text, team_id: Text? }

Invitation is backend.Change {
  fn save(self, staff: Staff, edit db: State, edit tx: Tx) {
    member = password_reset.invite(edit tx, @email, members.as_staff(staff), database)
    db.names.put(member.id, @name)
    if @team_id is some(id) { seats.seat(edit db, tx.members, member, id) }
  }
}

// Removes someone who hasn't accepted, which ends their link and frees their address. They can't
// have bid, so this works during bidding too.
export mutation withdraw(staff: Staff, edit db: State, edit tx: Tx, id: Text) {
  members.withdraw_invitation(edit tx, id, members.as_staff(staff), database)
  if tx.members.get(id) is not none { panic("withdrawing an invitation removes its account") }
  db.vacate_seat(id)
  db.names.remove(id)
}

export mutation set_role(staff: Staff, edit db: State, edit tx: Tx, id: Text, role: Role) {
  if role is :engineer and db.seats.has(id) {
    fail calls.invalid("A release engineer can't be on a team. Take them off theirs first.")
  }

  members.set_role(edit tx, id, role.rank(), members.as_staff(staff), database)
  if role is :engineer { db.vacate_seat(id) }
}

// For someone who has left. They're signed out and can't sign in. Their offers end, and their other
// rows stay.
export mutation set_disabled(
  staff: Staff,
  edit db: State,
  edit tx: Tx,
  id: Text,
  is_disabled: Bool,
) {
  claim before members.disable(_, disabled, _, _) {
    seats.check_can_be_spared(old db, (old tx).members, disabled) returned _
  }

  // If they're disabled before or after, their offers end. No other offer changes.
  claim if succeeds {
    every key: (Text, Text) {
      is_theirs = (old db).saved_asker(key) == id and (old db).seats.row(id) == key.1
      if is_theirs and (is_disabled or (old tx).members.get(id)?.disabled == true) {
        db.saved_asker(key) is none
      } else {
        db.saved_asker(key) == (old db).saved_asker(key)
      }
    }
  }

  if is_disabled {
    seats.check_can_be_spared(db, tx.members, id)
    members.disable(edit tx, id, members.as_staff(staff), database)
    db.end_offers_by(id)
  } else {
    // An earlier release may have kept their offers, and those mustn't come back.
    if tx.members.get(id)?.disabled == true { db.end_offers_by(id) }
    members.enable(edit tx, id, members.as_staff(staff), database)
  }
}

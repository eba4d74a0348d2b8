// Finding the teams, and getting people onto them.
import calls { ExportCall, Seen }
import server/scenarios { TestClient }
import ../account
import ../offers
import ../people
import ../seats
import ./accounts { answered, id_of, invitation, joined }
import ./auctions { current }

pub fn team_id(client: TestClient, name: Str) -> Text {
  copy (current(client).teams.first_where(it => it.name == name) else panic("no such team")).id
}

// The name of someone's team. They and the engineer have to be told the same.
pub fn team_of(engineer: TestClient, person: TestClient) -> Text? {
  me = person.send(Server.account.me())
  listed = engineer.send(Server.people.list()).first_where(it => it.name == me.name)
    else panic("they aren't listed")
  expect listed.team == me.team?.name
  listed.team
}

pub fn offer(member: TestClient, name: Str) {
  member.send(Server.seats.add_colleague("{name}@example.com"))
}

// The call that would accept one of the offers that this person sees now.
pub fn accepting(person: TestClient, at: Int = 0) -> ExportCall<()> {
  Server.offers.accept(Seen.of(person.send(Server.offers.received())[at]))
}

pub fn teammate_of(member: TestClient, name: Str) -> TestClient {
  colleague = joined(name)
  offer(member, name)
  colleague.send(accepting(colleague))
  colleague
}

pub const mobile_needs_them =
  "Nobody else on Mobile can sign in, so it couldn't bid. Call the round off first."

// ## Every line-up of a team

pub table AccountState | has_answered: Bool | is_disabled: Bool {
  active               | true               | false
  disabled             | true               | true
  invited              | false              | false
  invited_and_disabled | false              | true
}

pub data Seated { id: Text, name: Text, account: AccountState }

// The tests try each way of having up to two people on a team.
pub fn each_line_up() -> List<AccountState> {
  [each(0..=AccountState.all.size), each(0..=AccountState.all.size)].filter_map(
    at => AccountState.all.get(at)
  )
}

pub fn seat_all(engineer: TestClient, team: Str, line_up: [AccountState]) -> List<Seated> {
  var all = List<Seated>()
  for at, account in line_up {
    name: Text = "person{at}"
    code = invitation(engineer, name, team_id(engineer, team))
    if account.has_answered { _ = answered(name, code) }
    id = id_of(engineer, name)
    engineer.send(Server.people.set_disabled(id, account.is_disabled))
    all.push(Seated { id, name, account })
  }

  all
}

// How a list of a team's members ends this person's line.
pub fn marks_of(account: AccountState) -> Text {
  (if account.has_answered { "" } else { " Invited" })
    + (if account.is_disabled { " Disabled" } else { "" })
}

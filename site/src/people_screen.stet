// The engineer's list of accounts. For anyone else the query is refused, and they get the error
// page.
import icons { Icon }
import extra/data_table
import widgets/dialog
import widgets/menus { MenuItem }
import ../../src/auction
import ../../src/people { Person }
import ../../src/seats
import ../../src/teams { TeamTag }
import ./layout { Field, Shell }
import ./team_parts { AccountBadges, TeamsLocked }

view PeopleScreen() at "/people" in Shell {
  live everyone = await Server.people.list()
  live rosters = await Server.teams.list()
  live current = await Server.auction.current()
  live is_bidding = @current?.phase is some(:bidding(_))

  // During bidding, the engineer can only put someone on a team where nobody has answered.
  live tags = @rosters
    .filter(it => not @is_bidding or it.members.all(member => member.is_invited))
    .map(it => it.team)
  live columns = [
    data_table.column("name", "Name"),
    data_table.column("email", "Email"),
    data_table.column("team", "Team"),
    data_table.actions_column("Manage"),
  ]
  live table = data_table.table(@everyone, person => person.id, @columns, default_sort: "name")

  <title>"People"</title>
  <hgroup>
    <h1>"People"</h1>
    <p>
      "Anyone can create an account, but sees nothing until they're on a team. Put them on one from the menu at the end of their row."
    </p>
  </hgroup>
  if @is_bidding { <TeamsLocked/> }
  <data_table.DataTable table={@table} label="People">
    view cell(person, field) {
      match field {
        "team" => <TeamCell person={person}/>
        "actions" => if person.may_change {
          <PersonMenu person={person} tags={@tags} is_bidding={@is_bidding}/>
        }
        else => "{@table.cell_text(person, field)}"
      }
    }
  </data_table.DataTable>
  <section>
    <h2>"Invite someone"</h2>
    <InvitationForm tags={@tags}/>
  </section>
}

view TeamCell(person: Person) {
  <span class="row">
    if person.role is :engineer {
      <span class="badge primary">"Release engineer"</span>
    } else if person.team is some(team) {
      <span>{team}</span>
    } else {
      <span class="badge warning">"Needs a team"</span>
    }
    <AccountBadges is_invited={person.is_invited} is_disabled={person.is_disabled}/>
  </span>
}

view PersonMenu(person: Person, tags: List<TeamTag>, is_bidding: Bool) {
  live id = person.id
  live may_move = not is_bidding or person.team is none

  <menus.Menu class="ghost icon" aria-label="Manage {person.email}">
    view label() { <Icon name={icons.ellipsis}/> }
    if person.role is :engineer {
      <MenuItem on.click={await Server.people.set_role(@id, :member)}>
        "Make ordinary member"
      </MenuItem>
    } else if @may_move {
      for team in tags if person.team != team.name {
        <MenuItem on.click={put_on(person, team)}>"Put on {team.name}"</MenuItem>
      }
      if person.team is some(team) {
        <MenuItem on.click={await Server.seats.assign(@id, none)}>"Take off {team}"</MenuItem>
      } else {
        <MenuItem on.click={await Server.people.set_role(@id, :engineer)}>
          "Make release engineer"
        </MenuItem>
      }
    }
    <MenuItem on.click={await Server.people.set_disabled(@id, not person.is_disabled)}>
      if person.is_disabled { "Enable account" } else { "Disable account" }
    </MenuItem>
    if person.is_invited {
      <MenuItem on.click={await Server.people.withdraw(@id)}>"Withdraw invitation"</MenuItem>
    }
  </menus.Menu>
}

// The server says whether to ask, since bidding may open before this screen hears of it. This is an
// action so that it outlives the menu, or the page would show the refusal that it catches.
action put_on(person: Person, team: TeamTag) {
  overlap if running

  await Server.seats.assign(person.id, team.id, unless_bidding: true) catch refusal {
    if refusal.code != "bidding_is_open" { fail refusal }
    is_sure = await dialog.confirm(
      "Put {person.name} on {team.name}?",
      detail: "{person.name} ({person.email}) can't be taken off {team.name} while bidding is open.",
      accept: "Put them on",
    )

    if is_sure { await Server.seats.assign(person.id, team.id) }
  }
}

view InvitationForm(tags: List<TeamTag>) {
  <form
    class="short"
    on.submit={
      await Server.people.invite(form)
      form.reset()
    }
  >
    <Field label="Their name" name="name" required autocomplete="off"/>
    <Field label="Their email" name="email" type="email" required autocomplete="off"/>
    <label>
      "Their team"
      <select name="team_id">
        <option value="">"None yet"</option>
        for team in tags { <option value={team.id}>{team.name}</option> }
      </select>
    </label>
    <footer><button class="primary">"Invite"</button></footer>
  </form>
}

// The teams, and who is on each.
import calls
import editing { Draft }
import icons { Icon }
import widgets/dialog
import ../../src/account
import ../../src/auction
import ../../src/offers { Sent }
import ../../src/seats
import ../../src/teams { Roster, TeamTag }
import ./layout { Field, Shell, TeamLabel }
import ./offer_lists { SentOffers }
import ./team_parts { MemberItem, TeamsLocked }

view TeamsScreen() at "/teams" in Shell {
  live me = await Server.account.me()
  live rosters = await Server.teams.list()
  live sent = await Server.offers.sent()
  live current = await Server.auction.current()
  live is_bidding = @current?.phase is some(:bidding(_))
  live may_edit = @me.is_engineer and not @is_bidding

  <title>"Teams"</title>
  <header>
    <hgroup>
      <h1>"Teams"</h1>
      <p>"Everyone on a team shares its credits, and can see and change its bids."</p>
    </hgroup>
    if @may_edit { <NewTeamForm/> }
  </header>
  if @is_bidding { <TeamsLocked/> }
  if @rosters.is_empty() {
    <p class="empty">"There are no teams yet. Add the first one above."</p>
  }
  <div class="rosters">
    for roster in @rosters key roster.team.id {
      <RosterCard
        roster={roster}
        may_edit={@may_edit}
        is_own={@me.team?.id == roster.team.id}
        sent={@sent}
      />
    }
  </div>
  if @me.is_engineer and not @rosters.is_empty() {
    <p class="muted">"Put people on teams under " <a href="/people">"People"</a> "."</p>
  }
}

view RosterCard(roster: Roster, may_edit: Bool, is_own: Bool, sent: List<Sent>) {
  var is_renaming = false

  <article class="card stack roster team-{roster.team.color}">
    if @is_renaming and may_edit {
      <RenameForm team={roster.team} on.close={@is_renaming = false}/>
    } else {
      <div class="row">
        <h2><TeamLabel team={roster.team}/></h2>
        if is_own { <span class="badge end">"Your team"</span> }
        if may_edit {
          <TeamButtons team={roster.team} on.rename={@is_renaming = true}/>
        }
      </div>
    }
    if roster.members.is_empty() { <p class="muted">"Nobody is on this team yet."</p> }
    <ul class="list" hidden={roster.members.is_empty()}>
      for member in roster.members { <MemberItem member={member}/> }
    </ul>
    if is_own {
      if not sent.is_empty() { <SentOffers all={sent}/> }
      <ColleagueForm/>
    }
  </article>
}

view TeamButtons(team: TeamTag, on.rename) {
  live decision = calls.deciding_on(team)

  <div class="end">
    <button class="ghost icon" aria-label="Rename {team.name}" on.click={on.rename()}>
      <Icon name={icons.pencil}/>
    </button>
    <button
      class="ghost icon"
      aria-label="Remove {team.name}"
      on.click={
        detail = "Its members keep their accounts, and wait to be put on another team."
        if await dialog.confirm(
          "Remove {team.name}?",
          detail: detail,
          accept: "Remove",
          is_destructive: true,
        ) {
          await Server.teams.remove(@decision.seen)
        }
      }
    >
      <Icon name={icons.trash_2}/>
    </button>
  </div>
}

view NewTeamForm() {
  <form
    class="row"
    on.submit={
      _ = await Server.teams.add(form)
      form.reset()
    }
  >
    <div><input name="name" aria-label="New team" placeholder="New team" required/></div>
    <button class="primary">"Add team"</button>
  </form>
}

view RenameForm(team: TeamTag, on.close) {
  var draft = Draft.of(team.name)

  <form
    edits={edit @draft}
    key={team.id}
    on.submit={
      await Server.teams.rename(team.id, form)
      on.close()
    }
  >
    <div><input aria-label="Team name" value={edit @draft} required autofocus/></div>
    <footer>
      <button class="primary">"Save"</button>
      <button type="button" on.click={on.close()}>"Cancel"</button>
    </footer>
  </form>
}

view ColleagueForm() {
  <form
    on.submit={
      await Server.seats.add_colleague(form)
      form.reset()
    }
  >
    <Field label="A colleague's email" name="email" type="email" required autocomplete="off"/>
    <small class="muted">
      "They need to have created an account, and only join if they accept."
    </small>
    <button>"Add to your team"</button>
  </form>
}

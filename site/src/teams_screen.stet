// The teams.
import ./layout { Shell }
import ../../src/account
import ../../src/teams

view TeamsScreen() at "/" in Shell {
  live me = await Server.account.me()

  <title>"Teams"</title>
  <h1>"Teams"</h1>
  if @me.is_engineer { <TeamList/> }
}

view TeamList() {
  live teams = Server.teams.list()

  <ul class="list">
    for team in @teams else [] { <li>{team.name}</li> }
  </ul>
  <form
    class="row"
    on.submit={
      _ = await Server.teams.add(form)
      form.reset()
    }
  >
    <div><input name="name" aria-label="New team" placeholder="New team" required/></div>
    <button class="primary">"Add team"</button>
  </form>
}

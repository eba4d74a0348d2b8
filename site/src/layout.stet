// What the screens share.
import icons { Icon }
import router
import widgets/dialog
import widgets/toasts
import ../../src/teams { TeamTag }
import ./sign_in { SignInAgain }
import ../../src/account

// Goes around every screen, including the sign-in form.
pub view Layout(children: view()) {
  <title>"Last Release Before Freeze"</title>
  if Server.session_ended { <SignInAgain/> }

  // An invisible screen keeps its typing and its scroll position.
  <div class.signed-out={Server.session_ended}>children()</div>
  <dialog.ConfirmDialog/>
  <toasts.ToastList/>

  // The last title wins, and the screen's may be private.
  if Server.session_ended { <title>"Sign in again"</title> }
}

// Goes around a form that needs no account.
pub view Narrow(children: view()) in Layout { <main class="flow narrow">children()</main> }

// Goes around the screens that need an account.
pub view Shell(children: view()) in Layout {
  live me = await Server.account.me()
  live section = Text(router.segments().first() else "")

  task live { await Server.follow_changes() }

  <div class="shell" id="top">
    <header>
      <a class="brand" href="/"><Icon name={icons.snowflake}/>"Last Release"</a>
      <nav>
        <NavLink to="/" icon={icons.gavel} is_current={@section == ""}>"Auction"</NavLink>
        if @me.is_engineer or @me.team is not none {
          <NavLink to="/teams" icon={icons.flag} is_current={@section == "teams"}>"Teams"</NavLink>
          <NavLink to="/results" icon={icons.archive} is_current={@section == "results"}>
            "Results"
          </NavLink>
        }
        if @me.is_engineer {
          <NavLink to="/people" icon={icons.users} is_current={@section == "people"}>
            "People"
          </NavLink>
        }
        <NavLink to="/rules" icon={icons.scale} is_current={@section == "rules"}>"Rules"</NavLink>
      </nav>
      <div class="row">
        <a class="own-name" href="/account">{@me.name}</a>
        <button class="ghost small" on.click={Server.sign_out("/")}>"Sign out"</button>
      </div>
    </header>
    <main class="flow">children()</main>
  </div>
}

view NavLink(to: Href, icon: icons.Drawing, is_current: Bool, children: view()) {
  <a href={to} aria-current={if is_current { "page" }}>
    <Icon name={icon}/>children()
  </a>
}

// A team's name, after a dot of its color.
pub view TeamLabel(team: TeamTag) {
  <span class="team-label team-{team.color}">{team.name}</span>
}

// An input and its label. If what's typed is refused, Stet puts the reason after the label, inside
// the div.
pub view Field(label: Str, ...input) {<div><label>{label} <input .../></label></div>}

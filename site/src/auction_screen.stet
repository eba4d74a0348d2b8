// The first screen.
import icons { Icon }
import ../../src/account
import ./layout { Shell }

view AuctionScreen() at "/" in Shell {
  live me = await Server.account.me()

  if not @me.is_engineer and @me.team is none { <Waiting/> }
}

view Waiting() {
  <div class="empty">
    <Icon name={icons.hourglass}/>
    <h1>"You aren't on a team yet"</h1>
    <p>
      "Give your email address to a teammate or the release engineer. The auction appears here as soon as one of them adds you."
    </p>
  </div>
}

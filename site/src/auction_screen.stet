// The first screen, which shows the current auction.
import icons { Icon }
import ../../src/account
import ../../src/auction
import ./layout { Shell }
import ./preparing { Preparing }

view AuctionScreen() at "/" in Shell {
  live me = await Server.account.me()
  live current = await Server.auction.current()

  if @current is some(overview) {
    <title>{overview.settings.title}</title>
    <Preparing overview={overview} is_engineer={@me.is_engineer}/>
  } else {
    <Waiting/>
  }
}

view Waiting() {
  <div class="empty">
    <Icon name={icons.hourglass}/>
    <h1>"You aren't on a team yet"</h1>
    <p>
      "Give your email address to a teammate or the release engineer. The auction appears here as soon as one of them adds you."
    </p>
  </div>
}

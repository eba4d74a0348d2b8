// The first screen, which shows the current auction.
import icons { Icon }
import ../../src/account
import ../../src/auction
import ../../src/bids
import ./bidding { Bidding }
import ./layout { Shell }
import ./preparing { Preparing }

view AuctionScreen() at "/" in Shell {
  live me = await Server.account.me()
  live current = await Server.auction.current()
  live own = await Server.bids.mine()

  if @current is some(overview) {
    <title>{overview.settings.title}</title>
    match overview.phase {
      :closed(_) => <h1>"Bidding has closed"</h1>
      :preparing => <Preparing overview={overview} is_engineer={@me.is_engineer}/>
      :bidding(closes_at) => <Bidding
        overview={overview}
        closes_at={closes_at}
        me={@me}
        own={@own}
      />
    }
  } else {
    <Waiting/>
  }
}

view Waiting() {
  <div class="empty">
    <Icon name={icons.hourglass}/>
    <h1>"You aren't on a team yet"</h1>
    <p>
      "Give your email address to a teammate or the release engineer. The auction appears here as soon as one of them adds you."
    </p>
  </div>
}

// The first screen, which shows the current auction.
import icons { Icon }
import widgets/dialog
import ../../src/account
import ../../src/auction
import ../../src/bids
import ../../src/closing
import ../../src/offers
import ../../src/teams
import ./bidding { Bidding }
import ./counts { PublishedCount }
import ./layout { Shell }
import ./offer_lists { ReceivedOffers }
import ./preparing { Preparing }

view AuctionScreen() at "/" in Shell {
  live me = await Server.account.me()
  live current = await Server.auction.current()
  live own = await Server.bids.mine()
  live roster = await Server.teams.own()
  live received = await Server.offers.received()

  if @current is some(overview) {
    <title>{overview.settings.title}</title>
    match overview.phase {
      :closed(latest) => <PublishedCount shown={latest}>
        if @me.is_engineer {
          <div class="row">
            <a class="button" href="/results/{overview.number}/recount">"Recount"</a>
            <button on.click={await start_next(overview.number)}>"Start the next auction"</button>
          </div>
        }
      </PublishedCount>
      :preparing => <Preparing overview={overview} is_engineer={@me.is_engineer}/>
      :bidding(closes_at) => <Bidding
        overview={overview}
        closes_at={closes_at}
        me={@me}
        roster={@roster}
        own={@own}
      />
    }
  } else {
    <Waiting/>
    if not @received.is_empty() { <ReceivedOffers all={@received}/> }
  }
}

fn start_next(number: Int) {
  detail = "The new list takes this screen's place for everyone. The result stays under Results, but can no longer be recounted."
  if await dialog.confirm("Start the next auction?", detail: detail, accept: "Start it") {
    await Server.closing.start_next(number)
  }
}

view Waiting() {
  <div class="empty">
    <Icon name={icons.hourglass}/>
    <h1>"You aren't on a team yet"</h1>
    <p>
      "Give your email address to a teammate or the release engineer. The auction appears here as soon as you accept a team's offer, or she puts you on one."
    </p>
  </div>
}

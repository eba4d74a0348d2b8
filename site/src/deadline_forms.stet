// The engineer's forms for opening the bidding and for extending it.
import calls { Seen }
import locale
import widgets/dialog
import ../../src/auction { Overview }
import ./deadline
import ./layout { Field }
import ../../src/teams

pub view OpeningDialog(overview: Overview, seen: Seen<Overview>, on.close) {
  live rosters = Server.teams.list()
  live stranded = (@rosters else [])
    .filter(it => it.members.all(member => member.is_invited or member.is_disabled))
    .map(it => Text(it.team.name))
  live too_big =
    overview.candidates.filter(it => it.total_hours > overview.settings.hours).map(it => it.title)

  <dialog.Dialog aria-label="Open the bidding" on.close={on.close()}>
    <h2>"Open the bidding"</h2>
    <form
      on.submit={
        await Server.auction.open(seen, form)
        on.close()
      }
    >
      <p>
        "Each team gets {overview.settings.credits} credits, to bid for {overview.settings.hours} hours. From then on the candidates and the teams are fixed, and you can't see any bid until closing."
      </p>
      if not @stranded.is_empty() {
        <p class="alert warning">"Nobody can sign in to bid for {locale.list(@stranded)}."</p>
      }
      if not @too_big.is_empty() {
        <p class="alert warning">"Your hours are too few for {locale.list(@too_big)} to win."</p>
      }
      <Field label="Bidding closes at" name="closes_at" type="datetime-local" required/>
      <footer>
        <button class="primary">"Open it"</button>
        <button type="button" on.click={on.close()}>"Cancel"</button>
      </footer>
    </form>
  </dialog.Dialog>
}

pub view ExtendDialog(number: Int, closes_at: Moment, on.close) {
  <dialog.Dialog aria-label="Extend the deadline" on.close={on.close()}>
    <h2>"Extend the deadline"</h2>
    <form
      on.submit={
        await Server.auction.extend(number, form)
        on.close()
      }
    >
      <p>"Bidding now closes on {deadline.with_zone(closes_at)}."</p>
      <Field label="New deadline" name="closes_at" type="datetime-local" required/>
      <footer>
        <button class="primary">"Extend"</button>
        <button type="button" on.click={on.close()}>"Cancel"</button>
      </footer>
    </form>
  </dialog.Dialog>
}

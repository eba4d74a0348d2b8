// The open offers, as a waiting person sees them and as the team that made them does.
import calls
import ../../src/offers { Received, Sent }

pub view ReceivedOffers(all: List<Received>) {
  <section class="received">
    <hgroup>
      <h2>"Your offers"</h2>
      <p>"Accepting one ends any others. While bidding is open, nobody can leave a team."</p>
    </hgroup>
    <ul class="list offers">
      for offer in all { <ReceivedOffer offer={offer}/> }
    </ul>
  </section>
}

view ReceivedOffer(offer: Received) {
  live decision = calls.deciding_on(offer)

  <li>
    <div>
      <strong>{offer.team}</strong>
      <small>"Asked by {offer.asker}, {offer.asker_email}"</small>
    </div>
    <button
      aria-label="Accept {offer.team}'s offer"
      on.click={await Server.offers.accept(@decision.seen)}
    >
      "Accept"
    </button>
    <button
      class="ghost"
      aria-label="Decline {offer.team}'s offer"
      on.click={await Server.offers.decline(offer.team_id)}
    >
      "Decline"
    </button>
  </li>
}

pub view SentOffers(all: List<Sent>) {
  <h3>"Open offers"</h3>
  <ul class="list offers">
    for offer in all {
      <li>
        <div>{offer.name} <small>{offer.email}</small></div>
        <button
          class="ghost small"
          aria-label="Take back the offer to {offer.email}"
          on.click={await Server.offers.take_back(offer.person_id)}
        >
          "Take back"
        </button>
      </li>
    }
  </ul>
}

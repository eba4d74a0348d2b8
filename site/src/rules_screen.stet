// How the auction works. Anyone who is signed in can read this, at any stage.
import ./layout { Shell }
import ./terms_parts { TieRule }

view RulesScreen() at "/rules" in Shell {
  <title>"How it works"</title>
  <header>
    <h1>"How it works"</h1>
    <a class="button" href="/example">"See an example result"</a>
  </header>
  <div class="columns">
    <Step title="1. The list">
      "The release engineer lists the changes, with the hours that each takes to verify and the others that it needs. She says how many hours she has, and gives every team the same credits. None of that changes while bidding is open."
    </Step>
    <Step title="2. The bids">
      "Each team divides its credits as it likes, among its own changes or anyone else's. It can change its bids until closing. Until then nobody outside the team can see them, not even the engineer."
    </Step>
    <Step title="3. The count">
      "Every set of changes that fits her hours, and has all its own prerequisites, is tried. The one with the most credits behind it wins. Teams pay what they pledged on the winners, and every bid is published."
    </Step>
  </div>
  <TieRule/>
  <Recounts/>
  <section>
    <h2>"Worth knowing"</h2>
    <ul class="prose">
      <li>
        "Credits on a feature pull its prerequisites aboard too, but have to outweigh everything else that those hours could have carried."
      </li>
      <li>
        "Credits on a prerequisite help every change that needs it. You pay them if it wins, even if your feature doesn't."
      </li>
      <li>
        "A change that nobody backs stays behind even if there's room, unless a winner needs it."
      </li>
      <li>
        "The engineer can mail a reminder to the teams that have sealed no credits, at most once an hour. She isn't told which teams those are."
      </li>
      <li>"Unspent credits don't carry over to the next auction."</li>
      <li>
        "The engineer can extend the deadline or close early. To mend the list she has to call the round off, and its bids are then never opened."
      </li>
    </ul>
  </section>
}

view Recounts() {
  <section>
    <h2>"Recounts"</h2>
    <p class="prose">
      "From closing until the next auction starts, the engineer can recount from the same bids. Nobody bids again, and the changes and their prerequisites stay as they are."
    </p>
    <ul class="prose">
      <li>"She can mark a change pulled. It can't win, nor can anything that needs it."</li>
      <li>
        "She can mark a winner verified, along with its prerequisites. It stays aboard, whatever its backing."
      </li>
      <li>"She can correct any change's hours, or the release's."</li>
    </ul>
    <p class="prose">
      "Of the sets that obey her marks, fit the hours and have their prerequisites, the one with the most credits wins, by the same tie rule. So a winner that isn't verified can lose its place, and a loser can come aboard. Teams pay what they pledged on the latest count's winners."
    </p>
    <p class="prose">
      "She publishes each recount with her reason, and a later one can undo any mark or figure. The original result and every recount stay on file."
    </p>
  </section>
}

view Step(title: Str, children: view()) {
  <section><h2>{title}</h2><p>children()</p></section>
}

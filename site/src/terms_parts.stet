// The parts of an auction's terms that several screens show.
import ../../src/auction { Overview }
import ../../src/count { Mark }
import ../../src/listing { Listing }

// The class that gives a candidate its team's color.
pub fn color_class(listed: Listing) -> HtmlName {
  if listed.team is some(team) { "team-{team.color}" } else { "no-team" }
}

pub view Number(listed: Listing) {
  <span class="ticket {color_class(listed)}">"{listed.number}"</span>
}

pub view MarkBadge(mark: Mark) {
  match mark {
    :unmarked => {}
    :pulled => <span class="badge danger">"Pulled"</span>
    :verified => <span class="badge success">"Verified"</span>
  }
}

pub view Prerequisites(listed: Listing, candidates: List<Listing>) {
  <span class="needs">
    for other in candidates if listed.needs.has(other.number) {
      <span><Number listed={other}/>" {other.title}"</span>
    }
  </span>
}

pub view Figures(overview: Overview) {
  live asked = overview.candidates.sum(listed => listed.hours)

  <dl class="stats">
    <div><dt>"Hours to verify in"</dt><dd>{overview.settings.hours.with_commas()}</dd></div>
    <div><dt>"Hours asked for"</dt><dd>{@asked.with_commas()}</dd></div>
    <div><dt>"Teams"</dt><dd>"{overview.teams.size}"</dd></div>
    <div><dt>"Credits for each"</dt><dd>{overview.settings.credits.with_commas()}</dd></div>
  </dl>
}

pub view TieRule() {
  <section>
    <h2>"The tie rule"</h2>
    <p class="prose">
      "The set with the most credits behind it wins. If two sets have equal credits, the one that takes fewer hours wins. If their hours are equal too, find the lowest-numbered change that's in only one of them, and that set wins."
    </p>
  </section>
}

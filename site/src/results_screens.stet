// Past results, and the example.
import locale
import ../../src/results
import ./counts { PublishedCount }
import ./layout { Shell }
import ./result { Result }
import ./wording

view PastResults() at "/results" in Shell {
  live past = await Server.results.list()

  <title>"Results"</title>
  <h1>"Results"</h1>
  if @past.is_empty() {
    <div class="empty">
      <p>"No auction has closed yet."</p>
      <a class="button" href="/example">"See an example result"</a>
    </div>
  }
  <ul class="list">
    for auction in @past {
      <li>
        <div>
          <a href="/results/{auction.number}">{auction.title}</a>
          <small>
            "Closed {locale.date_time(auction.closed_at)}"
            if auction.latest > 0 { " · {wording.count_name(auction.latest)}" }
          </small>
        </div>
      </li>
    }
  </ul>
}

// This follows the latest count, while the next two screens stay on theirs.
view PastResult(number: Int) at "/results/{number}" in Shell {
  live latest = await Server.results.one(number)

  <title>{@latest.report.settings.title}</title>
  <PublishedCount shown={@latest}/>
}

view OriginalResult(number: Int) at "/results/{number}/original" in Shell {
  live original = await Server.results.one_count(number, 0)

  <title>"{@original.report.settings.title} · {wording.count_name(0)}"</title>
  <PublishedCount shown={@original}/>
}

view RecountResult(number: Int, which: Int) at "/results/{number}/recounts/{which}" in Shell {
  live recount = await Server.results.one_count(number, which)

  <title>"{@recount.report.settings.title} · {wording.count_name(which)}"</title>
  <PublishedCount shown={@recount}/>
}

view ExampleResult() at "/example" in Shell {
  live example = await Server.results.example()

  <title>"An example result"</title>
  <Result report={@example} kicker="An example, with made-up bids"/>
}

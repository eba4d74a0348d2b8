// Past results, and the example.
import locale
import ../../src/results
import ./layout { Shell }
import ./result { Result, kicker_for }

view PastResults() at "/results" in Shell {
  live past = await Server.results.list()

  <title>"Results"</title>
  <h1>"Results"</h1>
  if @past.is_empty() {
    <div class="empty">
      <p>"No auction has closed yet."</p>
      <a class="button" href="/example">"See an example result"</a>
    </div>
  }
  <ul class="list">
    for auction in @past {
      <li>
        <div>
          <a href="/results/{auction.number}">{auction.title}</a>
          <small>"Closed {locale.date_time(auction.closed_at)}"</small>
        </div>
      </li>
    }
  </ul>
}

view PastResult(number: Int) at "/results/{number}" in Shell {
  live latest = await Server.results.one(number)

  <title>{@latest.report.settings.title}</title>
  <Result closed={@latest.report} kicker={kicker_for(@latest.report)}/>
}

view ExampleResult() at "/example" in Shell {
  live closed = await Server.results.example()

  <title>"An example result"</title>
  <Result closed={@closed} kicker="An example, with made-up bids"/>
}

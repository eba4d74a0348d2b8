// The result of an auction.
import locale
import extra/data_table
import ../../src/report { Bill, Report, Standing }
import ./hours_bar { HoursBar }
import ./layout { TeamLabel }
import ./terms_parts { MarkBadge, Number, TieRule }
import ./wording

// `children` are the buttons beside the headline.
pub view Result(report: Report, kicker: Str, children: view(), above_bar: view() = view() {}) {
  live winners = wording.winners(report)
  live losers = wording.losers(report)

  <header>
    <hgroup>
      <p class="kicker">{kicker}</p>
      <h1>{wording.headline(report)}</h1>
      <p>{wording.summary(report)}</p>
    </hgroup>
    children()
  </header>
  above_bar()
  <HoursBar report={report}/>
  <div class="columns">
    <section>
      <h2>"Aboard"</h2>
      <Standings report={report} standings={@winners} class="aboard" empty="Nothing won."/>
    </section>
    <section>
      <h2>"Left behind"</h2>
      <Standings
        report={report}
        standings={@losers}
        class="behind"
        empty="There was room for everything."
      />
    </section>
  </div>
  <div class="columns">
    <section>
      <hgroup>
        <h2>"What each team pays"</h2>
        <p>
          "Each had {wording.credits(report.settings.credits)}, and pays only what it pledged on the winners."
        </p>
      </hgroup>
      <Bills bills={report.bills}/>
    </section>
    <TieRule/>
  </div>
}

pub fn kicker_for(report: Report) -> Text {
  "{report.settings.title} · closed {locale.date_time(report.closed_at)}"
}

view Standings(report: Report, standings: List<Standing>, empty: Str, ...ol) {
  // Every bar of credits is drawn to the same scale.
  live longest =
    max(1, report.standings.map(it => it.credits + wording.credits_short(it)).max() else 1)

  if standings.is_empty() { <p class="muted">{empty}</p> }
  <ol ...>
    for standing in standings key standing.change.id {
      sentence = wording.sentence(report, standing)
      <li class="change">
        <Number listed={standing.change}/>
        <div class="told">
          <div class="row">
            <strong>{standing.change.title}</strong>
            <MarkBadge mark={standing.mark}/>
            <span class="muted end figures">
              "{wording.credits(standing.credits)} · {standing.change.hours} h"
            </span>
          </div>
          <Backing standing={standing} longest={@longest}/>
          if not sentence.is_empty() { <p class="sentence">{sentence}</p> }
        </div>
      </li>
    }
  </ol>
}

// A bar of who backed a change, which for a loser goes on in outline as far as it needed to reach.
view Backing(standing: Standing, longest: Int) {
  live missing = wording.credits_short(standing)

  <div class="backing" aria-hidden="true">
    for backer in standing.backers key backer.team.id {
      <span
        class="team-{backer.team.color}"
        style.width="{percent(backer.credits, longest)}%"
      ></span>
    }
    if @missing > 0 {
      <span class="missing" style.width="{percent(@missing, longest)}%"></span>
    }
  </div>
  <small class="backers muted">
    if standing.backers.is_empty() { "No bids" }
    for backer in standing.backers key backer.team.id {
      <span><TeamLabel team={backer.team}/>" {backer.credits.with_commas()}"</span>
    }
  </small>
}

fn percent(part: Int, whole: Int) -> F64 { F64(part) * 100.0 / F64(whole) }

view Bills(bills: List<Bill>) {
  var sort = ""
  live columns = [
    data_table.column("team.name", "Team"),
    data_table.column("pledged", "Pledged"),
    data_table.column("paid", "Pays"),
    data_table.column("kept", "Unspent"),
  ]

  // One page holds every bill. With `is_paged: false`, only those in view would be drawn.
  live query = data_table.Query { sort: @sort, page_size: bills.size }
  live table =
    data_table.table(bills, bill => bill.team.id, @columns, @query, on.query: @sort = value.sort)

  <data_table.Table table={@table} label="What each team pays" cards={false}>
    view cell(bill, field) {
      if field == "team.name" {
        <TeamLabel team={bill.team}/>
      } else {
        "{@table.cell_text(bill, field)}"
      }
    }
  </data_table.Table>
}

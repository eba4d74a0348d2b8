// One count of an auction, with what it changed and the way to the others.
import locale
import ../../src/differences { Differences }
import ../../src/report { Report }
import ../../src/results { Notice, Published }
import ./result { Result }
import ./wording

// `children` are the buttons beside the headline.
pub view PublishedCount(shown: Published, children: view()) {
  <Result report={shown.report} kicker={result.kicker_for(shown.report)}>
    children()
    view above_bar() {
      if shown.which < shown.latest {
        <p class="alert warning">
          "{wording.count_name(shown.which)} has been replaced by {wording.count_name(shown.latest)}."
        </p>
      }
      if shown.notice is some(notice) { <RecountNotice shown={shown} notice={notice}/> }
      if shown.latest > 0 { <CountLinks shown={shown}/> }
    }
  </Result>
}

view RecountNotice(shown: Published, notice: Notice) {
  <div class="recount card columns">
    <div>
      <hgroup>
        <h2>{wording.count_name(shown.which)}</h2>
        <p>"Published by {notice.published_by} on {locale.date_time(notice.published_at)}."</p>
      </hgroup>
      <p class="reason">{notice.reason}</p>
    </div>
    <DifferenceList report={shown.report} changed={notice.differences}/>
  </div>
}

pub view DifferenceList(report: Report, changed: Differences) {
  <div class="differences">
    <ul>
      for at, sentence in wording.amendments(report, changed) key at { <li>{sentence}</li> }
    </ul>
    <p class="moves">{wording.moves(report, changed)}</p>
  </div>
}

view CountLinks(shown: Published) {
  <nav class="counts row" aria-label="Counts">
    for which in 0..=shown.latest {
      if which == shown.which {
        <strong aria-current="page">{wording.count_name(which)}</strong>
      } else if which == 0 {
        <a href="/results/{shown.number}/original">{wording.count_name(which)}</a>
      } else {
        <a href="/results/{shown.number}/recounts/{which}">{wording.count_name(which)}</a>
      }
    }
  </nav>
}

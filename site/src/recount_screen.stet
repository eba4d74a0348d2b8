// Where the engineer marks changes and corrects hours, previews the recount, and publishes it.
import editing { Draft }
import router
import widgets/toasts
import ../../src/listing { Listing }
import ../../src/recounting { Line, Preview, Proposal }
import ../../src/report { Report, Standing }
import ../../src/results { Published }
import ./counts { DifferenceList }
import ./layout { Field, Shell }
import ./result { Result }
import ./terms_parts { Number, Prerequisites }
import ./wording

view RecountScreen(number: Int) at "/results/{number}/recount" in Shell {
  live latest = await Server.recounting.latest(number)

  // This doesn't follow the query, or she could undo a recount that she had never seen.
  var began_from = copy @latest
  var is_published = false

  <title>"Recount"</title>
  if @latest.which != @began_from.which and not @is_published {
    <div class="alert warning row" role="alert">
      "{wording.count_name(@latest.which)} has been published since you began."
      <button class="end" on.click={@began_from = @latest}>
        "Start from {wording.count_name(@latest.which)}"
      </button>
    </div>
  }
  <Recounting
    began_from={@began_from}
    key={@began_from.which}
    on.published={
      @is_published = true
      toasts.show("The recount is published.", kind: :success)
      router.push("/")
    }
  />
}

// She has either the form or its preview, so what she publishes is what she was last shown.
view Recounting(began_from: Published, on.published) {
  var proposal = proposal_of(began_from.report)
  var previewed: Preview? = none
  var reason = ""

  fn preview(entered: Proposal) {
    shown = await Server.recounting.preview(began_from.number, began_from.which, entered)
    @proposal = entered
    @previewed = shown
    Window.scroll_to("top")
  }

  if @previewed is some(shown) {
    <Result report={shown.report} kicker="A preview, which only you can see">
      view above_bar() {
        <div class="card columns">
          <form
            key={(began_from.number, began_from.which)}
            on.submit={
              await Server.recounting.publish(began_from.number, began_from.which, @proposal, form)
              await on.published()
            }
          >
            <div>
              <label>
                "Reason for the recount"
                <textarea name="reason" value={edit @reason} autofocus></textarea>
              </label>
            </div>
            <footer>
              <button class="primary">"Publish"</button>
              <button type="button" on.click={@previewed = none}>"Back to the form"</button>
            </footer>
          </form>
          <DifferenceList report={shown.report} changed={shown.differences}/>
        </div>
      }
    </Result>
  } else {
    <ProposalForm began_from={began_from} proposal={@proposal} on.preview={await preview(value)}/>
  }
}

fn proposal_of(report: Report) -> Proposal {
  lines = report.standings.map(it => Line {
    number: it.change.number,
    hours: it.change.hours,
    is_pulled: it.mark is :pulled,
    is_verified: it.mark is :verified,
  })

  Proposal { hours: report.settings.hours, lines }
}

view ProposalForm(began_from: Published, proposal: Proposal, on.preview: Proposal) {
  // allow(unchecked-edit): A count never changes, and the server checks that hers is still the latest.
  var draft = Draft.of(proposal)
  live standings = began_from.report.standings

  <hgroup>
    <p class="kicker">{began_from.report.settings.title}</p>
    <h1>"Recount from the same bids"</h1>
    <p class="prose">
      "A pulled change can't win, nor can anything that needs it. A verified one stays aboard, so it has to be aboard now, and its prerequisites verified too. Nothing is saved until you publish."
    </p>
  </hgroup>
  <form
    class="proposal"
    edits={edit @draft}
    key={(began_from.number, began_from.which)}
    on.submit={await on.preview(form)}
  >
    <div class="short">
      <Field label="Hours to verify in" type="number" value={edit @draft.hours} required/>
    </div>
    <ol>
      for at, line in @draft.lines {
        <LineRow
          standing={@standings[at]}
          candidates={@standings.map(it => it.change)}
          line={edit @draft.lines[at]}
        />
      }
    </ol>
    <footer>
      <button class="primary">"Preview"</button>
      <button type="button" on.click={router.push("/")}>"Cancel"</button>
    </footer>
  </form>
}

view LineRow(standing: Standing, candidates: List<Listing>, edit line: Draft<Line>) {
  live title = standing.change.title

  <li>
    <div class="change">
      <Number listed={standing.change}/>
      <div>
        <strong>{@title}</strong>
        <span class="muted">
          if standing.verdict is :aboard { " · Aboard" } else { " · Left behind" }
        </span>
        if not standing.change.needs.is_empty() {
          <small>"Needs " <Prerequisites listed={standing.change} candidates={candidates}/></small>
        }
      </div>
    </div>
    <label>
      <input type="checkbox" aria-label="Pulled: {@title}" checked={edit @line.is_pulled}/>
      "Pulled"
    </label>
    <label>
      <input type="checkbox" aria-label="Verified: {@title}" checked={edit @line.is_verified}/>
      "Verified"
    </label>
    <div>
      <label class="input">
        <input type="number" aria-label="Hours for {@title}" value={edit @line.hours} required/>
        <span>"h"</span>
      </label>
    </div>
  </li>
}

// The auction before bidding opens. The engineer edits it, and the teams can read it.
import calls
import icons { Icon }
import ../../src/auction { Overview }
import ../../src/samples
import ./candidate_table { CandidateTable }
import ./deadline_forms { OpeningDialog }
import ./terms_forms { CandidateDialog, SettingsDialog }
import ./terms_parts { Figures, TieRule }

type Editing = nothing | settings | new_candidate | candidate(id: Text) | opening

pub view Preparing(overview: Overview, is_engineer: Bool) {
  var editing = Editing.nothing

  // In the opening's dialog, this would miss a change that came before the dialog did.
  live decision = calls.deciding_on(overview)

  <header>
    <hgroup>
      <p class="kicker">"Bidding hasn't opened"</p>
      <h1>{overview.settings.title}</h1>
    </hgroup>
    if is_engineer {
      <div class="row">
        <button on.click={@editing = :settings}>"Set hours and credits"</button>
        <button class="primary" on.click={@editing = :opening}>"Open the bidding"</button>
      </div>
    }
  </header>
  if overview.is_rerun {
    <p class="alert">
      "The last round was called off, and its bids were never opened. Every team will bid again."
    </p>
  }
  <Figures overview={overview}/>
  <section>
    <header>
      <h2>"The candidates"</h2>
      if is_engineer {
        <button on.click={@editing = :new_candidate}>
          <Icon name={icons.plus}/>"Add a candidate"
        </button>
      }
    </header>
    if overview.candidates.is_empty() {
      <NoCandidates is_engineer={is_engineer}/>
    } else {
      <CandidateTable
        all={overview.candidates}
        has_buttons={is_engineer}
        on.edit={@editing = :candidate(value)}
      />
    }
  </section>
  <TieRule/>
  match @editing {
    :nothing => {}
    :opening => <OpeningDialog
      overview={overview}
      seen={@decision.seen}
      on.close={@editing = :nothing}
    />
    :settings => <SettingsDialog settings={overview.settings} on.close={@editing = :nothing}/>
    :new_candidate => <CandidateDialog
      overview={overview}
      id={none}
      on.close={@editing = :nothing}
    />
    :candidate(id) => <CandidateDialog overview={overview} id={id} on.close={@editing = :nothing}/>
  }
}

view NoCandidates(is_engineer: Bool) {
  <div class="empty">
    if is_engineer {
      <p>"List the changes that want aboard, or start from a dozen samples and edit those."</p>
      <button on.click={await Server.samples.load()}>"Load 12 sample candidates"</button>
    } else {
      <p>"The release engineer hasn't listed any yet."</p>
    }
  </div>
}

// The engineer's forms for an auction's terms.
import editing { Draft }
import text_search
import widgets/combobox { Option }
import widgets/dialog
import ../../src/auction { Overview }
import ../../src/candidates { Details }
import ../../src/listing { Listing, Settings }
import ./layout { Field }

pub view SettingsDialog(settings: Settings, on.close) {
  var draft = Draft.of(settings)

  <dialog.Dialog aria-label="Hours and credits" on.close={on.close()}>
    <h2>"Hours and credits"</h2>
    <form
      edits={edit @draft}
      key="settings"
      on.submit={
        await Server.auction.change_settings(form)
        on.close()
      }
    >
      <Field label="Name of the release" value={edit @draft.title} required/>
      <Field label="Hours to verify in" type="number" value={edit @draft.hours} required/>
      <Field label="Credits for each team" type="number" value={edit @draft.credits} required/>
      <footer>
        <button class="primary">"Save"</button>
        <button type="button" on.click={on.close()}>"Cancel"</button>
      </footer>
    </form>
  </dialog.Dialog>
}

// Edits the candidate that has this id, or with none adds one.
pub view CandidateDialog(overview: Overview, id: Text?, on.close) {
  live saved = overview.candidates.first_where(listed => id == listed.id)

  <dialog.Dialog aria-label="Candidate" on.close={on.close()}>
    if @saved is some(listed) {
      <EditForm overview={overview} listed={listed} key={listed.id} on.close={on.close()}/>
    } else if id is none {
      <AddForm overview={overview} on.close={on.close()}/>
    } else {
      <p>"That change has been removed."</p>
    }
  </dialog.Dialog>
}

view AddForm(overview: Overview, on.close) {
  var draft = Draft<Details>.blank()

  <h2>"Add a candidate"</h2>
  <form
    edits={edit @draft}
    key="new"
    on.submit={
      _ = await Server.candidates.add(form)
      form.reset()
      on.close()
    }
  >
    <CandidateFields draft={edit @draft} overview={overview} own_id="" on.cancel={on.close()}/>
  </form>
}

view EditForm(overview: Overview, listed: Listing, on.close) {
  var draft = Draft.of(details_of(listed, overview.candidates))

  <h2>"Edit candidate {listed.number}"</h2>
  <form
    edits={edit @draft}
    key={listed.id}
    on.submit={
      await Server.candidates.update(listed.id, form)
      on.close()
    }
  >
    <CandidateFields
      draft={edit @draft}
      overview={overview}
      own_id={listed.id}
      on.cancel={on.close()}
    />
  </form>
}

fn details_of(listed: Listing, all: [Listing]) -> Details {
  Details {
    title: listed.title,
    summary: listed.summary,
    hours: listed.hours,
    team_id: listed.team?.id,
    needs: listed.needs.map(number => all[number - 1].id),
  }
}

view CandidateFields(edit draft: Draft<Details>, overview: Overview, own_id: Str, on.cancel) {
  var search = ""
  live others = overview.candidates
    .filter(listed => listed.id != own_id)
    .map(listed => Option { value: listed.id, label: listed.title })
  live chosen = (@draft.needs.value() else []).map(id => option_for(id, @others))

  <Field label="Title" value={edit @draft.title} required autofocus/>
  <div><label>"What it does" <textarea value={edit @draft.summary}></textarea></label></div>
  <div class="columns pair">
    <Field label="Hours to verify" type="number" value={edit @draft.hours} required/>
    <label>
      "Written by"
      <select value={edit @draft.team_id}>
        <option value="">"No one team"</option>
        for team in overview.teams { <option value={team.id}>{team.name}</option> }
      </select>
    </label>
  </div>
  <div>
    <label for="prerequisites">"Prerequisites"</label>
    // The form only heeds a `form-problem` on a field that it reads, which `form-part` makes this.
    <combobox.MultiSelect
      id="prerequisites"
      chosen={@chosen}
      options={@others.filter(option => text_search.contains(option.label, @search))}
      form-part={edit @draft.needs}
      form-problem={
        if not @search.is_blank() { "Pick a change from the list, or clear this text." }
      }
      on.search={@search = value}
      on.change={@draft.needs.set(value.map(option => option.value))}
    />
  </div>
  <footer>
    <button class="primary">"Save"</button>
    <button type="button" on.click={on.cancel()}>"Cancel"</button>
  </footer>
}

// A prerequisite that has been removed meanwhile keeps a chip, so that it can be taken off.
fn option_for(id: Str, options: [Option]) -> Option {
  options.first_where(option => option.value == id) else Option { value: id, label: "(removed)" }
}

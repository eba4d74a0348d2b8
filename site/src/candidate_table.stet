// The list of candidates, for whoever isn't bidding on it.
import calls
import icons { Icon }
import extra/data_table
import widgets/dialog
import ../../src/candidates
import ../../src/listing { Listing }
import ./layout { TeamLabel }
import ./terms_parts { Number, Prerequisites }

// `on.edit` is given a candidate's id.
pub view CandidateTable(all: List<Listing>, has_buttons: Bool = false, on.edit: Text) {
  live columns = columns_for(has_buttons)
  live table = data_table.table(all, listed => listed.id, @columns)

  <data_table.Table table={@table} label="Candidates">
    view cell(listed, field) {
      match field {
        "title" => <Change listed={listed}/>
        "team.name" => if listed.team is some(team) { <TeamLabel team={team}/> }
        "needs" => if not listed.needs.is_empty() {
          <Prerequisites listed={listed} candidates={all}/>
        }
        "actions" => <span><RowButtons listed={listed} on.edit={on.edit(listed.id)}/></span>
        else => "{@table.cell_text(listed, field)}"
      }
    }
  </data_table.Table>
}

fn columns_for(has_buttons: Bool) -> List<data_table.Column> {
  var columns: List<data_table.Column> = [
    data_table.column("title", "Change", cell_class: "wrap"),
    data_table.column("team.name", "From"),
    data_table.column("needs", "Needs", cell_class: "wrap", has_data: false),
    data_table.column("hours", "Hours"),
    data_table.column("total_hours", "With prerequisites"),
  ]

  if has_buttons {
    columns.push(data_table.actions_column("Edit or remove", width: 96))
  }

  columns
}

view Change(listed: Listing) {
  <div class="change">
    <Number listed={listed}/>
    <div><strong>{listed.title}</strong><small class="muted">{listed.summary}</small></div>
  </div>
}

view RowButtons(listed: Listing, on.edit) {
  live decision = calls.deciding_on(listed.title)

  <button class="ghost icon" aria-label="Edit {listed.title}" on.click={on.edit()}>
    <Icon name={icons.pencil}/>
  </button>
  <button
    class="ghost icon"
    aria-label="Remove {listed.title}"
    on.click={
      if await dialog.confirm("Remove “{listed.title}”?", accept: "Remove", is_destructive: true) {
        await Server.candidates.remove(listed.id, @decision.seen)
      }
    }
  >
    <Icon name={icons.trash_2}/>
  </button>
}

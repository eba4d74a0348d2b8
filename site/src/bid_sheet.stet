// Where a team divides its credits among the candidates.
import editing { Draft }
import icons { Icon }
import locale
import router
import widgets/toasts
import ../../src/auction { Overview }
import ../../src/bids { OwnBids, Signature }
import ../../src/listing { Listing }
import ../../src/teams { Roster }
import ../../src/terms { Credits }
import ./team_parts { MemberItem }
import ./terms_parts { Number, Prerequisites, color_class }

pub view BidSheet(overview: Overview, roster: Roster, own: OwnBids) {
  var draft = Draft.of(own.bids)
  live pledges = @draft.all.map(bid => Int(bid.credits.value() else 0))

  // An amount that can't be read is 0 in `pledges`, and leaves the draft with no value.
  live is_unsaved =
    @draft.value() is none or @pledges != own.bids.all.map(bid => Int(bid.credits else 0))

  task warn_before_leaving {
    run while @is_unsaved

    await router.ask_before_leaving("Leave without sealing your bids?")
  }

  <section>
    <hgroup>
      <h2>"{roster.team.name}'s bids"</h2>
      <p class="prose">
        "Back any change, whoever wrote it. You pay only for those that win, and nothing wins without its prerequisites."
      </p>
    </hgroup>
    <div class="readers">
      <h3>"These people can read these bids"</h3>
      <ul class="list">
        for member in roster.members { <MemberItem member={member}/> }
      </ul>
    </div>

    // Bids are secret, so the page doesn't keep what's typed on the device.
    <form
      data-never-store=""
      edits={edit @draft}
      key={overview.number}
      on.submit={
        await Server.bids.save(overview.number, form)
        toasts.show("Your bids are sealed. You can change them until closing.", kind: :success)
      }
    >
      <div class="purse card">
        <Balance overview={overview} pledges={@pledges}/>
        <SavedNote signature={own.last_saved} is_unsaved={@is_unsaved}/>
        <button class="primary" disabled={@pledges.sum() > overview.settings.credits}>
          <Icon name={icons.lock}/>"Seal bids"
        </button>
      </div>
      <ol class="bids">
        for at, bid in @draft.all {
          listed = overview.candidates.get(at) else continue
          <BidRow listed={listed} overview={overview} credits={edit @draft.all[at].credits}/>
        }
      </ol>
    </form>
    <DoneSwitch
      number={overview.number}
      is_saved={overview.finished.has(roster.team.id)}
      is_unsaved={@is_unsaved}
    />
  </section>
}

// The engineer may close as soon as every team is done, so this waits for the bids to be sealed.
view DoneSwitch(number: Int, is_saved: Bool, is_unsaved: Bool) {
  live is_done = Server.bids.set_finished.pending_for(number)?.is_finished else is_saved

  <div class="row">
    <label>
      <input
        type="checkbox"
        role="switch"
        checked={@is_done}
        disabled={is_unsaved and not @is_done}
        on.change={Server.bids.set_finished(number, checked)}
      />
      "We're done"
    </label>
    <small class="muted">
      if is_unsaved {
        "Seal your bids first."
      } else {
        "This tells the engineer that you need no more time."
      }
    </small>
  </div>
}

view Balance(overview: Overview, pledges: List<Int>) {
  live allowance = Int(overview.settings.credits)
  live left = @allowance - pledges.sum()

  <div class="balance">
    <output class.danger={@left < 0}>
      <strong>{@left.abs().with_commas()}</strong>
      if @left < 0 {
        " more than your {@allowance.with_commas()} credits"
      } else {
        " of {@allowance.with_commas()} credits left"
      }
    </output>
    <div class="spent" aria-hidden="true">
      for at, listed in overview.candidates {
        credits = pledges.get(at) else continue
        if credits > 0 {
          <span class={color_class(listed)} style.width="{F64(credits) * 100.0 / F64(@allowance)}%">
            "{listed.number}"
          </span>
        }
      }
    </div>
  </div>
}

view SavedNote(signature: Signature?, is_unsaved: Bool) {
  <p class="saved">
    if is_unsaved {
      <span class="status warning">"Not sealed yet"</span>
    } else if signature is some(last) {
      <span class="status success">"Sealed by {last.name}"</span>
      <small class="muted">{locale.date_time(last.at)}</small>
    } else {
      <span class="status">"No bids yet"</span>
    }
  </p>
}

view BidRow(listed: Listing, overview: Overview, edit credits: Draft<Credits?>) {
  live amount = Int(@credits.value() else 0)

  <li class={color_class(listed)} class.unbacked={@amount == 0}>
    <div class="change">
      <Number listed={listed}/>
      <div>
        <strong>{listed.title}</strong>
        <span class="muted">" · {cost_of(listed)}"</span>
        <small class="muted">{listed.summary}</small>
        if not listed.needs.is_empty() {
          <div class="waits-on">
            "Needs " <Prerequisites listed={listed} candidates={overview.candidates}/>
          </div>
        }
        if listed.total_hours > overview.settings.hours {
          <small class="danger">
            "This can't win, since there are only {overview.settings.hours} hours."
          </small>
        }
      </div>
    </div>
    <input
      type="range"
      aria-label="Slide credits onto {listed.title}"
      tabindex="-1"
      min="0"
      max={overview.settings.credits}
      value={@amount}
      on.input={@credits.set(if value > 0 { Credits.of(value) } else { none })}
    />
    <div>
      <input
        class="amount"
        inputmode="numeric"
        placeholder="0"
        aria-label="Credits on {listed.title}"
        value={edit @credits}
      />
    </div>
  </li>
}

fn cost_of(listed: Listing) -> Text {
  var words = listed.hours.with_noun("hour", "hours")
  if listed.total_hours > listed.hours { words += ", or {listed.total_hours} with prerequisites" }
  if listed.team is some(team) { "{team.name} · {words}" } else { words }
}

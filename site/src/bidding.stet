// The auction while bidding is open. A team gets its bid sheet, and the engineer her controls.
import icons { Icon }
import locale
import widgets/dialog
import widgets/toasts
import ../../src/account { Me }
import ../../src/auction { Overview }
import ../../src/bids { OwnBids }
import ../../src/closing
import ../../src/reminders
import ../../src/teams { Roster }
import ./bid_sheet { BidSheet }
import ./candidate_table { CandidateTable }
import ./deadline { Countdown }
import ./deadline_forms { ExtendDialog }
import ./layout { TeamLabel }
import ./terms_parts { Figures, TieRule }

pub view Bidding(overview: Overview, closes_at: Moment, me: Me, roster: Roster?, own: OwnBids?) {
  <header>
    <hgroup>
      <p class="kicker">"Bidding is open"</p>
      <h1>{overview.settings.title}</h1>
      <p>"Closes " <Countdown closes_at={closes_at}/> ", on {deadline.with_zone(closes_at)}."</p>
      if me.is_engineer { <LastReminder number={overview.number}/> }
    </hgroup>
    if me.is_engineer { <Controls overview={overview} closes_at={closes_at}/> }
  </header>
  if overview.is_rerun {
    <p class="alert">"This is a new round. Bids from the one that was called off don't count."</p>
  }
  <Figures overview={overview}/>
  if roster is some(ours) and own is some(saved) {
    <BidSheet overview={overview} roster={ours} own={saved} key={(overview.number, ours.team.id)}/>
    <Progress overview={overview}/>
  } else {
    <Progress overview={overview}/>
    <section>
      <h2>"The candidates"</h2>
      <CandidateTable all={overview.candidates}/>
    </section>
  }
  <TieRule/>
}

view Controls(overview: Overview, closes_at: Moment) {
  var is_extending = false

  <div class="row">
    <button class="ghost" on.click={await call_off(overview.number)}>"Call off"</button>
    <button on.click={@is_extending = true}>"Extend the deadline"</button>
    <button on.click={await remind(overview.number)}>"Send a reminder"</button>
    <button class="primary" on.click={await close_now(overview)}>"Close now"</button>
  </div>
  if @is_extending {
    <ExtendDialog number={overview.number} closes_at={closes_at} on.close={@is_extending = false}/>
  }
}

view LastReminder(number: Int) {
  live last = Server.reminders.last(number)

  if @last is some(some(sent_at)) {
    <p>"The last reminder was sent on {deadline.with_zone(sent_at)}."</p>
  }
}

fn remind(number: Int) {
  await Server.reminders.send(number)
  toasts.show(
    "The reminder is on its way to any team with no bids sealed. You aren't told which, or how many, since bids are secret until closing.",
    kind: :success,
    duration: 10s,
  )
}

fn close_now(overview: Overview) {
  waiting = overview.teams.filter(it => not overview.finished.has(it.id)).map(it => Text(it.name))
  warning = if waiting.is_empty() {
    "Every team is done."
  } else {
    "Still deciding: {locale.list(waiting)}."
  }

  is_sure = await dialog.confirm(
    "Close the bidding early?",
    detail: "{warning} Closing opens all the bids for good, and picks the winners.",
    accept: "Close and count",
  )

  if is_sure {
    await Server.closing.close_now(overview.number, overview.finished)
  }
}

fn call_off(number: Int) {
  is_sure = await dialog.confirm(
    "Call off the bidding?",
    detail: "The bids so far are never opened. You can then mend the list, and every team bids again.",
    accept: "Call it off",
    is_destructive: true,
  )

  if is_sure { await Server.auction.call_off(number) }
}

// Which teams have said that they're done. That's all that anyone learns before closing.
view Progress(overview: Overview) {
  <section>
    <hgroup>
      <h2>"Teams that are done: {overview.finished.size} of {overview.teams.size}"</h2>
      <p>
        "Each team says so itself. Until closing, nobody else can see its bids, or whether it has any."
      </p>
    </hgroup>
    <ul class="envelopes">
      for team in overview.teams {
        is_done = overview.finished.has(team.id)
        <li class="card" class.done={is_done}>
          <Icon name={if is_done { icons.mail_check } else { icons.mail }}/>
          <div>
            <TeamLabel team={team}/>
            <small class="muted">
              if is_done { "Done" } else { "Still deciding" }
            </small>
          </div>
        </li>
      }
    </ul>
  </section>
}

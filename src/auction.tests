import test_tabs { css, role }
import server/scenarios { TestClient, becomes_true, wait }
import ./candidates { Details }
import ./main { play }
import ./recounting
import ./reminders
import ./helpers/accounts { second_engineer, sign_in_by_form, signed_in }
import ./helpers/auctions { bid, change, close_early, current, open_for }
import ./helpers/casts { Cast, bidding, prepared }
import ./helpers/counts { as_it_stands }

with scenarios

test "bidding opens only with a candidate, two teams and a deadline that's still to come" {
  play(() => {
    engineer = signed_in("engineer")
    expect open_for(engineer, 1h) fails e and e.message == "List at least one candidate first."
    _ = engineer.send(Server.candidates.add(change("Base", 1)))
    _ = engineer.send(Server.teams.add("Red"))
    expect open_for(engineer, 1h) fails e and e.message == "An auction needs at least two teams."
    _ = engineer.send(Server.teams.add("Blue"))
    expect open_for(engineer, -1s) fails e and e.message == "That time has already passed."
    open_for(engineer, 1h)
    expect current(engineer).phase is :bidding(_)
  })
}

test "the engineer can't open terms that have changed since she saw them" {
  play(() => {
    engineer = prepared().engineer
    opening = Server.auction.open(Seen.of(current(engineer)), Clock.now() + 1h)
    _ = engineer.send(Server.candidates.add(change("Slipped in", 1)))
    expect engineer.send(opening) fails e and e.code == "changed_elsewhere"
  })
}

test "once bidding opens, the terms and the teams are fixed" {
  play(() => {
    engineer = bidding().engineer
    seen = current(engineer)
    (id, richer) = (seen.candidates[3].id, Settings { ..seen.settings, credits: 200 })
    for reply in [
      engineer.post_call(Server.auction.change_settings(Edit.of(seen.settings, richer))),
      engineer.post_call(Server.candidates.add(change("Late", 1))),
      engineer.post_call(
        Server.candidates.update(id, Edit.of(change("Typo fix", 1), change("Typo fix", 2)))
      ),
      engineer.post_call(Server.candidates.remove(id, Seen.of("Typo fix"))),
      engineer.post_call(Server.teams.add("Green")),
      engineer.post_call(Server.teams.rename(seen.teams[0].id, Edit.of("Red", "Rose"))),
      engineer.post_call(Server.teams.remove(Seen.of(seen.teams[0]))),
    ] {
      expect reply.status() == 400 and reply.contains("are fixed")
    }
  })
}

test "the deadline only moves later, and not once it has passed" {
  play(() => {
    (engineer, later) = (bidding().engineer, Clock.now() + 2h)
    expect engineer.send(Server.auction.extend(1, Clock.now() + 30m)) fails e
      and e.message == "Choose a time after the current deadline."
    engineer.send(Server.auction.extend(1, later))
    expect current(engineer).phase == :bidding(later)
    wait(2h)
    expect engineer.send(Server.auction.extend(1, later + 1h)) fails e
      and e.message == "Bidding has closed."
  })
}

test "calling off keeps the terms for another round, which an old screen can't call off" {
  play(() => {
    engineer = bidding().engineer
    engineer.send(Server.auction.call_off(1))
    rerun = current(engineer)
    expect rerun.phase is :preparing and rerun.is_rerun and rerun.candidates.size == 5
    open_for(engineer, 1h)
    expect engineer.send(Server.auction.call_off(1)) fails e
      and e.message == "That round of bidding was called off."
  })
}

// ## Through the page

test "the engineer opens, extends and calls off the bidding, as a team watches" with test_tabs {
  play(() => {
    Cast { engineer, ann, .. } = prepared()
    _ = engineer.send(Server.teams.add("Green"))
    (office, team) = (engineer.open_tab("/"), ann.open_tab("/"))
    office.click("Open the bidding")
    expect office.is_visible("Nobody can sign in to bid for Green.")
    expect office.is_visible("Your hours are too few for Rewrite to win.")
    office.type("Bidding closes at", "2027-02-01T17:00")
    office.click("Open it")
    expect office.is_visible("That time has already passed.")
    office.type("Bidding closes at", "2027-03-03T17:00")
    office.click("Open it")
    expect becomes_true(5s, () => team.is_visible("Seal bids"))

    office.click("Extend the deadline")
    office.type("New deadline", "2027-03-05T12:00")
    office.click("Extend")
    expect becomes_true(5s, () => team.screen().contains("on Mar 5, 2027"))

    office.click("Call off")
    office.click("Call it off")
    expect becomes_true(5s, () => team.screen().contains("The last round was called off"))
  })
}

test "the time left has two units and keeps up, and the deadline names its zone" with test_tabs {
  play(() => {
    open_for(prepared().engineer, 47h)
    office = test_tabs.open_blank_tab()
    office.set_time_zone("America/New_York")
    office.visit("/")
    sign_in_by_form(office, "engineer", "a-password")
    expect office.screen().contains("Closes in 1 day 23 hours, on Mar 3, 2027, 3:00 AM EST.")
    wait(1h)
    expect office.screen().contains("Closes in 1 day 22 hours,")
    office.click("Extend the deadline")
    expect office.has_text(role(:dialog), "Bidding now closes on Mar 3, 2027, 3:00 AM EST.")
  })
}

test "a deadline with a mistyped year is shown, and the engineer can still close" with test_tabs {
  play(() => {
    engineer = prepared().engineer
    open_for(engineer, 7_000 * 365 * 24h)
    office = engineer.open_tab("/")
    expect office.screen().contains("9022")
    office.click("Close now")
    office.click("Close and count")
    expect office.is_visible("No change makes the release")
  })
}

test "the tie rule that the count follows is published before bidding, and during it"
    with test_tabs {
  play(() => {
    Cast { engineer, ann, .. } = prepared()
    if each(false, true) { open_for(engineer, 1h) }
    expect ann.open_tab(each("/", "/rules")).is_visible(
      "The set with the most credits behind it wins. If two sets have equal credits, the one that takes fewer hours wins. If their hours are equal too, find the lowest-numbered change that's in only one of them, and that set wins."
    )
  })
}

test "the engineer is stopped once if another has changed the terms on her screen" with test_tabs {
  play(() => {
    engineer = prepared().engineer
    (other, office) = (second_engineer("cy").0, engineer.open_tab("/"))
    id = current(other).candidates[2].id
    _ = other.send(Server.candidates.update(id, Edit.of(change("Search", 6), change("Search", 9))))
    wait(5s)
    office.click("Open the bidding")
    office.type("Bidding closes at", "2027-03-03T17:00")
    office.click("Open it")
    expect current(engineer).phase is :preparing
    office.click("Open it")
    expect current(engineer).phase is :bidding(_)
  })
}

type Amendment = nothing | hours | new_candidate | removal | credits | new_team

fn amend(engineer: TestClient, amendment: Amendment) {
  seen = current(engineer)
  search = seen.candidates[2].id
  match amendment {
    :nothing => {}
    :hours => {
      longer = Edit.of(change("Search", 6), change("Search", 9))
      _ = engineer.send(Server.candidates.update(search, longer))
    }
    :new_candidate => _ = engineer.send(Server.candidates.add(change("Slipped in", 1)))
    :removal => engineer.send(Server.candidates.remove(search, Seen.of("Search")))
    :credits => {
      richer = Edit.of(seen.settings, Settings { ..seen.settings, credits: 200 })
      _ = engineer.send(Server.auction.change_settings(richer))
    }
    :new_team => _ = engineer.send(Server.teams.add("Green"))
  }
}

test "her first press opens the bidding just when nobody else has changed the terms"
    with test_tabs {
  set_time_limit(2m)
  (amendment, is_dialog_open) = (Amendment.all[each(0..Amendment.all.size)], each(false, true))
  play(() => {
    engineer = prepared().engineer
    (other, office) = (second_engineer("cy").0, engineer.open_tab("/"))
    office.click("Set hours and credits")  // Her own change doesn't stop her.
    office.type("Hours to verify in", "12")
    office.click("Save")
    if is_dialog_open { office.click("Open the bidding") }
    amend(other, amendment)
    wait(5s)
    if not is_dialog_open { office.click("Open the bidding") }
    office.type("Bidding closes at", "2027-03-03T17:00")
    office.click("Open it")
    expect (current(engineer).phase is :bidding(_)) == (amendment is :nothing)
  })
}

test "a release that's named like a branch fits on a phone" with test_tabs {
  play(() => {
    Cast { engineer, ann, .. } = prepared()
    rename_release(engineer, "storefront_2027_final_before_freeze")
    expect fits_on_a_phone(ann)
  })
}

fn rename_release(engineer: TestClient, title: terms.Title) {
  seen = copy current(engineer).settings
  _ = engineer.send(Server.auction.change_settings(Edit.of(seen, Settings { ..seen, title })))
}

test "the auction fits on a phone at every stage, with the longest names and no spaces"
    with test_tabs {
  set_time_limit(2m)
  play(() => {
    Cast { engineer, ann, .. } = prepared()
    (red, wide) = (current(engineer).teams[0].id, "W".repeat(30))
    rename_release(engineer, wide.repeat(2))
    _ = engineer.send(Server.teams.rename(red, Edit.of("Red", wide)))
    longest = Details { ..change(wide.repeat(2), 2), summary: wide.repeat(10), team_id: red }
    base = engineer.send(Server.candidates.add(longest))
    _ = engineer.send(Server.candidates.add(change("Top", 9, [base])))

    expect fits_on_a_phone(ann) and fits_on_a_phone(engineer)
    open_for(engineer, 1h)
    bid(ann, [0, 0, 0, 0, 0, 50, 50])
    engineer.send(Server.reminders.send(1))
    expect fits_on_a_phone(ann) and fits_on_a_phone(engineer)
    close_early(engineer)
    expect fits_on_a_phone(ann)

    var proposal = as_it_stands(engineer)
    proposal.lines[5].is_verified = true
    proposal.lines[6].is_pulled = true
    engineer.send(Server.recounting.publish(1, 0, proposal, wide.repeat(10)))
    expect fits_on_a_phone(ann) and fits_on_a_phone(engineer, address: "/results/1/recount")
  })
}

fn fits_on_a_phone(client: TestClient, address: Str = "/") -> Bool {
  tab = client.open_tab(address)
  tab.resize(390, 800)
  fits = not tab.overflows_horizontally(css("html"))
  tab.close()
  fits
}

import tasks
import test_tabs { BrowserTab, css, role }
import server/scenarios { TestClient, anonymous, becomes_true, checkpoint, wait }
import ./account
import ./auction
import ./main { play }
import ./people
import ./results
import ./teams
import ./helpers/accounts { answered, disable, id_of, invited, joined, second_engineer, signed_in }
import ./helpers/auctions { Stage, advance_to, bid_on_first_sample, close_early, current, open_for }
import ./helpers/casts { Cast, Shop, prepared, shop }
import ./helpers/mailbox { mailed_code }
import ./helpers/membership {
  AccountState, Seated, each_line_up, marks_of, mobile_needs_them, seat_all, team_id, team_of,
  teammate_of,
}

with scenarios

test "a newcomer waits until the engineer puts them on a team" with test_tabs {
  play(() => {
    (engineer, newcomer) = (signed_in("engineer"), joined("ann").open_tab("/"))
    expect newcomer.is_visible("You aren't on a team yet") and not newcomer.is_visible("Teams")
    _ = engineer.send(Server.teams.add("Red"))
    office = engineer.open_tab("/people")
    expect office.is_visible("Needs a team")
    office.click("Manage ann@example.com")
    office.click("Put on Red")
    expect becomes_true(5s, () => newcomer.is_visible("Teams"))
  })
}

test "nobody is both an engineer and on a team" {
  play(() => {
    engineer = signed_in("engineer")
    red = engineer.send(Server.teams.add("Red"))
    (_, ann_id) = invited("ann", red)
    expect engineer.send(Server.people.set_role(ann_id, :engineer)) fails e and e.kind is :invalid
    expect engineer.send(Server.seats.assign(id_of(engineer, "engineer"), red)) fails e
      and e.kind is :invalid
  })
}

test "during bidding a team lets people in, and the engineer only starts an empty one" {
  play(() => {
    Cast { engineer, ann, .. } = prepared()
    (red, green) = (current(engineer).teams[0].id, engineer.send(Server.teams.add("Green")))
    open_for(engineer, 1h)
    _ = joined("cy")
    (ann_id, cy_id) = (id_of(engineer, "ann"), id_of(engineer, "cy"))
    for reply in [
      engineer.post_call(Server.seats.assign(cy_id, red)),
      engineer.post_call(Server.people.invite("Spy", "spy@example.com", red)),
      engineer.post_call(Server.seats.assign(ann_id, green)),
      engineer.post_call(Server.seats.assign(ann_id, none)),
    ] {
      expect reply.status() == 403 and reply.contains("bidding is open")
    }

    engineer.send(Server.seats.assign(cy_id, green))
    _ = teammate_of(ann, "di")
    expect ann.send(Server.teams.list()).map(it => it.members.size) == [2, 1, 1]
  })
}

test "withdrawing an invitation frees its seat, before bidding and during it" {
  play(() => {
    Cast { engineer, ann, .. } = prepared()
    for name in ["cy", "di"] {
      engineer.send(Server.people.invite(name, "{name}@example.com", current(engineer).teams[0].id))
    }

    engineer.send(Server.people.withdraw(id_of(engineer, "cy")))
    open_for(engineer, 1h)
    expect ann.send(Server.teams.list())[0].members.map(it => it.name) == ["ann", "di"]
    engineer.send(Server.people.withdraw(id_of(engineer, "di")))
    expect ann.send(Server.teams.list())[0].members.map(it => it.name) == ["ann"]
  })
}

test "during bidding, the engineer's page offers only the moves that she may make" with test_tabs {
  play(() => {
    engineer = prepared().engineer
    _ = (engineer.send(Server.teams.add("Green")), joined("cy"))
    open_for(engineer, 1h)
    office = engineer.open_tab("/people")
    office.click("Manage ann@example.com")
    expect office.texts(role(:menuitem)) == ["Disable account"]
    office.press("escape")
    office.click("Manage cy@example.com")
    expect office.texts(role(:menuitem))
      == ["Put on Green", "Make release engineer", "Disable account"]
    office.visit("/teams")
    expect not office.is_visible("Add team") and not office.is_visible("Remove Red")
  })
}

test "a team whose only invitation was mistyped is warned of, and can still bid" with test_tabs {
  play(() => {
    Shop { engineer, typo_code, .. } = shop()
    office = engineer.open_tab("/")
    office.click("Open the bidding")
    expect office.texts(css("dialog .warning"))
      == ["Nobody can sign in to bid for Platform and Search."]
    office.type("Bidding closes at", "2027-03-03T17:00")
    office.click("Open it")

    office.click("People")
    office.click("Manage typo@example.com")
    office.click("Withdraw invitation")
    expect answered("typo", typo_code) fails e
      and e.message == "This link has been used or has expired."

    since = checkpoint()
    office.type("Their name", "dee")
    office.type("Their email", "dee@example.com")
    office.type("Their team", "Search")
    office.click("Invite")
    bid_on_first_sample(answered("dee", mailed_code("dee", since)), 40)

    seating = Server.seats.assign(id_of(engineer, "cy"), team_id(engineer, "Search"))
    expect engineer.send(seating) fails e and e.kind is :forbidden
    close_early(engineer)
    expect engineer.send(Server.results.one(1)).report.bills
        .map(it => (Text(it.team.name), it.pledged))
      == [("Checkout", 0), ("Mobile", 0), ("Platform", 0), ("Search", 40)]
  })
}

fn choose_put_on(office: BrowserTab, name: Str, team: Str) {
  office.click("Manage {name}@example.com")
  office.click("Put on {team}")
}

test "during bidding, she's asked before someone is put on a team" with test_tabs {
  play(() => {
    (Shop { engineer, cy, .. }, di) = (shop(), joined("di"))
    open_for(engineer, 1h)
    office = engineer.open_tab("/people")
    choose_put_on(office, "cy", "Platform")
    expect team_of(engineer, cy) is none
    expect office.is_visible("Put cy on Platform?")
    expect office.is_visible(
      "cy (cy@example.com) can't be taken off Platform while bidding is open."
    )
    expect not office.screen().contains("couldn't be undone")
    office.click("Cancel")
    expect team_of(engineer, cy) is none

    choose_put_on(office, "di", "Platform")
    office.click("Put them on")
    expect team_of(engineer, di) == "Platform"
    bid_on_first_sample(di, 10)

    engineer.send(Server.auction.call_off(1))
    choose_put_on(office, "cy", "Search")
    expect not office.is_visible(css("dialog")) and team_of(engineer, cy) == "Search"
  })
}

// This goes by whether she really can take them off, and not by the stage that her screen shows.
test "she's asked before a seating just when she couldn't undo it, even on an out-of-date screen"
    with test_tabs {
  set_time_limit(2m)
  (stage, team) = (Stage.all[each(0..Stage.all.size)], each("Platform", "Search"))
  is_out_of_date = each(false, true)
  play(() => {
    Shop { engineer, cy, .. } = shop()
    office = engineer.open_tab("/people")
    if is_out_of_date { office.set_network(:offline) }
    advance_to(engineer, stage)
    wait(5s)
    expect office.screen().contains("While bidding is open")
      == (stage is :bidding and not is_out_of_date)
    choose_put_on(office, "cy", team)
    office.set_network(:ok)
    wait(5s)
    was_asked = office.is_visible("Put cy on {team}?")
    if was_asked {
      // Someone who joins meanwhile takes Cy's place in the list, but not in the question.
      _ = joined("bz")
      wait(5s)
      expect team_of(engineer, cy) is none
      office.click("Put them on")
    }

    expect team_of(engineer, cy) == team
    undoing = engineer.post_call(Server.seats.assign(id_of(engineer, "cy"), none))
    expect undoing.status() == (if was_asked { 403 } else { 200 })
  })
}

test "she's told if the team was taken while she was being asked" with test_tabs {
  play(() => {
    Shop { engineer, cy, .. } = shop()
    open_for(engineer, 1h)
    office = engineer.open_tab("/people")
    choose_put_on(office, "cy", "Platform")
    _ = invited("di", team_id(engineer, "Platform"))
    wait(5s)
    office.click("Put them on")
    expect office.screen().contains("only a team's own members can add someone to it.")
    expect team_of(engineer, cy) is none
  })
}

test "the question shows the longest address whole on a phone" with test_tabs {
  play(() => {
    (engineer, name) = (shop().engineer, "w".repeat(64))
    _ = joined(name)
    open_for(engineer, 1h)
    office = engineer.open_tab("/people")
    office.resize(390, 800)
    choose_put_on(office, name, "Platform")
    expect office.has_text(css("dialog"), "{name}@example.com")
    expect not office.overflows_horizontally(css("dialog"))
  })
}

// ## Every line-up of a team

fn headcount(engineer: TestClient, team: Str) -> Int {
  engineer.send(Server.people.list()).count(it => it.team == team)
}

test "the opening warns of a team just when nobody on it can sign in" with test_tabs {
  set_time_limit(2m)
  line_up = each_line_up()
  play(() => {
    engineer = shop().engineer
    _ = seat_all(engineer, "Platform", line_up)
    office = engineer.open_tab("/")
    office.click("Open the bidding")
    stranded = if line_up.has(:active) { "Search" } else { "Platform and Search" }
    expect office.texts(css("dialog .warning")) == ["Nobody can sign in to bid for {stranded}."]
  })
}

test "during bidding, the engineer can add to a team just when nobody on it has answered"
    with test_tabs {
  set_time_limit(2m)
  (line_up, is_by_invitation) = (each_line_up(), each(false, true))
  play(() => {
    engineer = shop().engineer
    _ = seat_all(engineer, "Platform", line_up)
    open_for(engineer, 1h)
    may_add = line_up.all(it => not it.has_answered)
    office = engineer.open_tab("/people")
    office.click("Manage cy@example.com")
    expect office.texts(role(:menuitem)).has("Put on Platform") == may_add

    platform = team_id(engineer, "Platform")
    reply = engineer.post_call(
      if is_by_invitation {
        Server.people.invite("dee", "dee@example.com", platform)
      } else {
        Server.seats.assign(id_of(engineer, "cy"), platform)
      }
    )

    expect reply.status() == (if may_add { 200 } else { 403 })
    expect headcount(engineer, "Platform") == line_up.size + (if may_add { 1 } else { 0 })
  })
}

test "during bidding, the only way off a team is for an unanswered invitation to be withdrawn" {
  set_time_limit(2m)
  line_up = each_line_up()
  play(() => {
    engineer = shop().engineer
    seated = seat_all(engineer, "Platform", line_up)
    open_for(engineer, 1h)
    for person in seated {
      for destination in [none, some(team_id(engineer, "Search"))] {
        expect engineer.send(Server.seats.assign(person.id, destination)) fails e
          and e.kind is :forbidden
      }

      reply = engineer.post_call(Server.people.withdraw(person.id))
      expect reply.status() == (if person.account.has_answered { 409 } else { 200 })
    }

    expect headcount(engineer, "Platform") == line_up.count(it => it.has_answered)
  })
}

// ## Disabling

test "during bidding, a team's only member can't be disabled" with test_tabs {
  play(() => {
    Shop { engineer, bo, .. } = shop()
    open_for(engineer, 1h)
    office = engineer.open_tab("/people")
    office.click("Manage bo@example.com")
    office.click("Disable account")
    expect office.screen().contains(mobile_needs_them)
    bid_on_first_sample(bo, 10)

    engineer.send(Server.auction.call_off(1))
    disable(engineer, "bo")
  })
}

test "a member who was disabled before bidding is marked, holds their team, and can be enabled"
    with test_tabs {
  play(() => {
    Shop { engineer, ann, .. } = shop()
    disable(engineer, "bo")
    expect ann.open_tab("/teams").texts(css(".roster li"))
      == ["ann ann@example.com", "bo Disabled", "typo Invited"]

    office = engineer.open_tab("/")
    office.click("Open the bidding")
    expect office.texts(css("dialog .warning"))
      == ["Nobody can sign in to bid for Mobile, Platform, and Search."]
    open_for(engineer, 1h)
    seating = Server.seats.assign(id_of(engineer, "cy"), team_id(engineer, "Mobile"))
    expect engineer.send(seating) fails e and e.kind is :forbidden

    engineer.send(Server.people.set_disabled(id_of(engineer, "bo"), false))
    bid_on_first_sample(signed_in("bo"), 10)
  })
}

// This goes by who really can sign in, and not by what the server says of them.
fn gets_in(person: Seated) -> Bool {
  anonymous().post_call(Server.account.sign_in("{person.name}@example.com", "a-password")).status()
    == 200
}

test "during bidding, disabling is refused just when it would leave a team with no way to bid" {
  set_time_limit(2m)
  (line_up, is_bidding) = (each_line_up(), each(false, true))
  play(() => {
    engineer = shop().engineer
    seated = seat_all(engineer, "Platform", line_up)
    if is_bidding { open_for(engineer, 1h) }
    for person in seated {
      is_last = seated.filter(gets_in) == [person]
      reply = engineer.post_call(Server.people.set_disabled(person.id, true))
      expect reply.status() == (if is_bidding and is_last { 403 } else { 200 })
      expect seated.any(gets_in) or not (is_bidding and line_up.has(:active))
    }

    for person in seated {
      engineer.send(Server.people.set_disabled(person.id, false))
      expect gets_in(person) == person.account.has_answered
    }
  })
}

test "two engineers disable a team's two members at once, and one is left" {
  play(() => {
    simulate(only: [], () => {
      engineers = [shop().engineer, second_engineer("di").0]
      seated = seat_all(engineers[0], "Platform", [:active, :active])
      open_for(engineers[0], 1h)
      _ = tasks.map_index(2, who => {
        engineers[who].post_call(Server.people.set_disabled(seated[who].id, true))
      })

      expect seated.count(gets_in) == 1
    })
  })
}

test "under People, the engineer sees who is invited and who is disabled" with test_tabs {
  account = AccountState.all[each(0..AccountState.all.size)]
  play(() => {
    engineer = shop().engineer
    _ = seat_all(engineer, "Platform", [account])
    expect engineer.open_tab("/people").texts(css("td .row")).has("Platform{marks_of(account)}")
  })
}

test "under Teams, a rival sees who is invited and who is disabled, but no address" with test_tabs {
  set_time_limit(2m)
  line_up = each_line_up()
  play(() => {
    Shop { engineer, ann, .. } = shop()
    seated = seat_all(engineer, "Platform", line_up)
    expect ann.open_tab("/teams").texts(css(".roster:nth-child(3) li")).sorted()
      == seated.map(it => it.name + marks_of(it.account))
  })
}

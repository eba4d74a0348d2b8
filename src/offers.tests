import calls
import tasks
import test_tabs { css }
import server/members
import server/rules
import server/saved_state
import server/scenarios { TestClient, becomes_true, kill, main_host, start, wait }
import ./account
import ./auction
import ./bids
import ./main { play }
import ./people
import ./seats
import ./state
import ./teams
import ./helpers/accounts { disable, id_of, invitation, invited, joined, signed_in }
import ./helpers/auctions { Stage, advance_to, bid_on_first_sample, current, open_for, pledges_of }
import ./helpers/casts { Shop, shop }
import ./helpers/membership { accepting, mobile_needs_them, offer, team_id, team_of, teammate_of }

with scenarios

fn offers_to(person: TestClient) -> List<Text> {
  person.send(Server.offers.received()).map(it => it.team)
}

fn offers_from(member: TestClient) -> List<Text> {
  member.send(Server.offers.sent()).map(it => it.name)
}

test "someone whom a team adds is still waiting, and sees none of its bids" {
  play(() => {
    Shop { engineer, ann, cy, .. } = shop()
    open_for(engineer, 1h)
    bid_on_first_sample(ann, 30)
    ann.send(Server.seats.add_colleague("cy@example.com"))
    expect cy.send(Server.account.me()).team is none and cy.send(Server.bids.mine()) is none
  })
}

test "a team's last bidder can only be disabled once an offer has been accepted" {
  play(() => {
    Shop { engineer, ann, bo, cy, .. } = shop()
    open_for(engineer, 1h)
    offer(bo, "cy")
    expect disable(engineer, "bo") fails e and e.message == mobile_needs_them
    cy.send(accepting(cy))
    disable(engineer, "bo")
    expect ann.send(Server.teams.list())[1].members
        .map(it => (it.name, it.is_disabled, it.email))
        .sorted_by(it => it.0[..])
      == [("bo", true, none), ("cy", false, none)]
    expect disable(engineer, "cy") fails e and e.message == mobile_needs_them
    engineer.send(Server.auction.call_off(1))
    disable(engineer, "cy")
  })
}

test "a disabling that's refused ends no offer, and one that works does" {
  is_bidding = each(true, false)
  play(() => {
    Shop { engineer, bo, cy, .. } = shop()
    if is_bidding { open_for(engineer, 1h) }
    offer(bo, "cy")
    if is_bidding {
      expect disable(engineer, "bo") fails e and e.message == mobile_needs_them
      cy.send(accepting(cy))
      expect team_of(engineer, cy) == "Mobile"
    } else {
      disable(engineer, "bo")
      expect offers_to(cy).is_empty()
    }
  })
}

test "an offer can be made, declined, taken back and accepted at every stage" {
  stage = Stage.all[each(0..Stage.all.size)]
  play(() => {
    Shop { engineer, ann, cy, .. } = shop()
    advance_to(engineer, stage)
    offer(ann, "cy")
    cy.send(Server.offers.decline(team_id(ann, "Checkout")))
    offer(ann, "cy")
    teammate_of(ann, "di").send(Server.offers.take_back(id_of(engineer, "cy")))
    expect offers_to(cy).is_empty() and team_of(engineer, cy) is none
    offer(ann, "cy")
    cy.send(accepting(cy))
    expect team_of(engineer, cy) == "Checkout"
  })
}

// What happens while Cy has offers from Checkout and Mobile, and whether Mobile's outlasts it.
table Ending     | spares_mobile: Bool {
  declined       | true
  taken_back     | true
  team_removed   | true
  asker_moved    | true
  asker_unseated | true
  asker_disabled | true
  joined_mobile  | false
  seated         | false
  made_engineer  | false
}

test "an offer that has ended can't be accepted, even if its person is waiting again" {
  ending = Ending.all[each(0..Ending.all.size)]
  play(() => {
    Shop { engineer, ann, bo, cy, .. } = shop()
    (ann_id, cy_id, checkout) =
      (id_of(engineer, "ann"), id_of(engineer, "cy"), current(ann).teams[0])
    offer(ann, "cy")
    offer(bo, "cy")
    late = accepting(cy)
    match ending {
      :declined => cy.send(Server.offers.decline(checkout.id))
      :taken_back => ann.send(Server.offers.take_back(cy_id))
      :team_removed => engineer.send(Server.teams.remove(Seen.of(checkout)))
      :asker_moved => engineer.send(Server.seats.assign(ann_id, team_id(bo, "Platform")))
      :asker_unseated => engineer.send(Server.seats.assign(ann_id, none))
      :asker_disabled => disable(engineer, "ann")
      :joined_mobile => cy.send(accepting(cy, at: 1))
      :seated => engineer.send(Server.seats.assign(cy_id, team_id(bo, "Platform")))
      :made_engineer => engineer.send(Server.people.set_role(cy_id, :engineer))
    }

    engineer.send(Server.people.set_disabled(ann_id, false))
    expect offers_from(signed_in("ann")).is_empty()
    expect offers_from(bo).has("cy") == ending.spares_mobile
    if not ending.spares_mobile {
      engineer.send(Server.people.set_role(cy_id, :member))
      engineer.send(Server.seats.assign(cy_id, none))
    }

    expect offers_to(cy) == (if ending.spares_mobile { ["Mobile"] } else { [] })
    expect cy.send(late) fails e and e.message == "That offer is no longer open."
  })
}

test "an offer to someone who is invited ends if they're seated by an invitation, or withdrawn" {
  play(() => {
    Shop { engineer, ann, .. } = shop()
    _ = invitation(engineer, "dee", none)
    offer(ann, "dee")
    expect offers_from(ann) == ["dee"]
    if each(false, true) {
      engineer.send(Server.people.withdraw(id_of(engineer, "dee")))
    } else {
      _ = invitation(engineer, "dee", team_id(ann, "Platform"))
    }

    expect offers_from(ann).is_empty()
  })
}

test "an offer outlasts a second asking, and steps that change nothing" {
  play(() => {
    Shop { engineer, ann, cy, .. } = shop()
    offer(ann, "cy")
    offer(teammate_of(ann, "di"), "cy")
    engineer.send(Server.seats.assign(id_of(engineer, "cy"), none))
    engineer.send(Server.people.set_role(id_of(engineer, "cy"), :member))
    engineer.send(Server.seats.assign(id_of(engineer, "ann"), team_id(ann, "Checkout")))
    engineer.send(Server.seats.assign(id_of(engineer, "di"), none))
    engineer.send(Server.people.set_disabled(id_of(engineer, "ann"), false))
    expect cy.send(Server.offers.received()).map(it => it.asker) == ["ann"]
  })
}

test "someone who is disabled can be made an offer, and accepts it once they're enabled" {
  play(() => {
    Shop { engineer, ann, .. } = shop()
    disable(engineer, "cy")
    offer(ann, "cy")
    expect offers_from(ann) == ["cy"]
    engineer.send(Server.people.set_disabled(id_of(engineer, "cy"), false))
    cy = signed_in("cy")
    cy.send(accepting(cy))
    expect team_of(engineer, cy) == "Checkout"
  })
}

test "nobody joins a team under a name that they haven't seen" {
  play(() => {
    Shop { engineer, ann, cy, .. } = shop()
    offer(ann, "cy")
    late = accepting(cy)
    _ = engineer.send(
      Server.teams.rename(team_id(ann, "Checkout"), calls.Edit.of("Checkout", "Apps"))
    )
    expect cy.send(late) fails e and e.code == "changed_elsewhere"
  })
}

test "two acceptances and a taking back race, and only one of them ends Checkout's offer" {
  play(() => {
    simulate(only: [], () => {
      Shop { engineer, ann, bo, cy, .. } = shop()
      offer(ann, "cy")
      offer(bo, "cy")
      sent = [accepting(cy), accepting(cy, at: 1), Server.offers.take_back(id_of(engineer, "cy"))]
      worked = tasks.map_index(
        3,
        at => (if at < 2 { cy } else { ann }).post_call(sent[at]).status() == 200,
      )
      expect worked[0] != worked[1] and not (worked[0] and worked[2])
      expect team_of(engineer, cy) == (if worked[0] { "Checkout" } else { "Mobile" })
      expect offers_from(ann).is_empty() and offers_from(bo).is_empty()
    })
  })
}

test "accepting and making offers race with the asker's being disabled, and none is left open" {
  play(() => {
    simulate(only: [], () => {
      Shop { engineer, ann, cy, .. } = shop()
      _ = joined("di")
      offer(ann, "cy")
      ann_id = id_of(engineer, "ann")
      sent = [
        (cy, accepting(cy)),
        (engineer, Server.people.set_disabled(ann_id, true)),
        (ann, Server.seats.add_colleague("di@example.com")),
      ]
      statuses = tasks.map_index(3, at => sent[at].0.post_call(sent[at].1).status())
      expect statuses[0] == (if team_of(engineer, cy) == "Checkout" { 200 } else { 404 })
      expect statuses[1] == 200
      engineer.send(Server.people.set_disabled(ann_id, false))
      expect offers_from(signed_in("ann")).is_empty()
    })
  })
}

// Restarts the server on data like an earlier release's, which left a disabled person's offers.
fn disable_and_keep_offers(person_id: Str) {
  kill()
  main_host().run_function(() => {
    with saved_state.Store = database.open_in("data", state.store_options) {
      database.change(rules.no_caller(), (_, tx) => {
        members.disable(edit tx, person_id, members.allowed_by_app(), database)
      })

      database.close()
    }
  })

  start([])
}

test "an offer that an earlier release kept for a disabled asker has ended, and can be made again" {
  is_enabled_again = each(false, true)
  play(() => {
    Shop { engineer, ann, bo, cy, .. } = shop()
    (al, al_id) = invited("al", team_id(ann, "Checkout"))
    offer(al, "cy")
    offer(bo, "cy")
    late = accepting(cy)
    disable_and_keep_offers(al_id)
    if is_enabled_again { engineer.send(Server.people.set_disabled(al_id, false)) }
    for (client, call) in [
      (cy, late),
      (cy, Server.offers.decline(team_id(ann, "Checkout"))),
      (ann, Server.offers.take_back(id_of(engineer, "cy"))),
    ] {
      expect client.send(call) fails e and e.message == "That offer is no longer open."
    }

    expect offers_to(cy) == ["Mobile"] and offers_from(ann).is_empty()
    offer(ann, "cy")
    expect cy.send(Server.offers.received()).map(it => it.asker) == ["ann", "bo"]
    cy.send(accepting(cy))
    expect team_of(engineer, cy) == "Checkout"
  })
}

// ## Through the page

test "a member adds a colleague, but can't take someone from another team" with test_tabs {
  play(() => {
    engineer = signed_in("engineer")
    (ann, _) = invited("ann", engineer.send(Server.teams.add("Red")))
    (_, cy) = (invited("bo", engineer.send(Server.teams.add("Blue"))), joined("cy"))
    tab = ann.open_tab("/teams")
    for name in ["bo", "di", "engineer", "Cy"] {
      tab.type("A colleague's email", "{name}@example.com")
      tab.click("Add to your team")
      expect tab.is_visible("Nobody with that address is waiting for a team.") == (name != "Cy")
    }

    cy.send(accepting(cy))
    wait(5s)
    expect tab.texts(css("main li small")).sorted() == ["ann@example.com", "cy@example.com"]
    expect tab.is_visible("bo")
  })
}

test "two teams ask one person, who sees only their offers, and accepts one after a restart"
    with test_tabs {
  play(() => {
    Shop { engineer, ann, bo, cy, .. } = shop()
    open_for(engineer, 1h)
    bid_on_first_sample(ann, 30)
    (checkout, waiting) = (ann.open_tab("/teams"), cy.open_tab("/"))
    for _ in 0..2 {
      checkout.type("A colleague's email", "cy@example.com")
      checkout.click("Add to your team")
    }

    offer(bo, "cy")
    expect becomes_true(5s, () => waiting.count(css(".offers li")) == 2)
    expect waiting.texts(css(".offers li div"))
      == ["Checkout Asked by ann, ann@example.com", "Mobile Asked by bo, bo@example.com"]
    for hidden in ["Ledger", "Platform", "credits"] {
      expect not waiting.received_text().contains(hidden)
    }

    expect checkout.texts(css(".offers li div")) == ["cy cy@example.com"]

    late = accepting(cy)
    kill()
    start([])
    waiting.click("Accept Mobile's offer")
    expect becomes_true(1m, () => waiting.is_visible("Mobile's bids"))
    expect becomes_true(1m, () => not checkout.is_visible("Open offers"))
    expect cy.send(late) fails e and e.message == "That offer is no longer open."
    expect team_of(engineer, cy) == "Mobile"
  })
}

test "one offer is declined, one is taken back, and the engineer's seating ends a third"
    with test_tabs {
  play(() => {
    Shop { engineer, ann, cy, .. } = shop()
    offer(ann, "cy")
    waiting = cy.open_tab("/")
    waiting.click("Decline Checkout's offer")
    expect waiting.is_visible("You aren't on a team yet") and not waiting.is_visible("Your offers")

    offer(ann, "cy")
    (checkout, late) = (ann.open_tab("/teams"), accepting(cy))
    checkout.click("Take back the offer to cy@example.com")
    expect cy.send(late) fails e and e.message == "That offer is no longer open."

    offer(ann, "cy")
    expect becomes_true(5s, () => checkout.is_visible("Open offers"))
    engineer.send(Server.seats.assign(id_of(engineer, "cy"), team_id(ann, "Platform")))
    expect becomes_true(5s, () => not checkout.is_visible("Open offers"))
    expect team_of(engineer, cy) == "Platform" and offers_to(cy).is_empty()
  })
}

test "disabling someone ends their offers for good, and leaves their teammate's" with test_tabs {
  play(() => {
    Shop { engineer, ann, bo, cy, .. } = shop()
    ((al, al_id), _) = (invited("al", team_id(ann, "Checkout")), joined("di"))
    open_for(engineer, 1h)
    offer(al, "cy")
    offer(ann, "di")
    offer(bo, "cy")
    bid_on_first_sample(ann, 50)
    (waiting, late) = (cy.open_tab("/"), accepting(cy))
    disable(engineer, "al")
    expect cy.send(late) fails e and e.message == "That offer is no longer open."
    expect becomes_true(5s, () => {
      waiting.texts(css(".offers li div")) == ["Mobile Asked by bo, bo@example.com"]
    })

    expect ann.open_tab("/teams").texts(css(".offers li div")) == ["di di@example.com"]
    expect team_of(engineer, cy) is none and pledges_of(ann)[0] == 50

    engineer.send(Server.people.set_disabled(al_id, false))
    kill()
    start([])
    expect offers_to(cy) == ["Mobile"]
    offer(ann, "cy")
    cy.send(accepting(cy))
    expect team_of(engineer, cy) == "Checkout"
  })
}

// An address that's cut short could pass for someone else's.
test "the longest names and addresses are shown whole on a phone, in offers and lists of members"
    with test_tabs {
  set_time_limit(2m)
  play(() => {
    Shop { engineer, cy, .. } = shop()
    (asker, _) = invited("w".repeat(64), team_id(engineer, "Search"))
    _ = joined("m".repeat(64))
    for name in ["cy", "m".repeat(64)] { offer(asker, name) }
    open_for(engineer, 1h)
    for (client, address, line) in [
      (cy, "/", ".offers li"),
      (asker, "/", ".readers li:last-child"),
      (asker, "/teams", ".offers li:last-child"),
    ] {
      tab = client.open_tab(address)
      tab.resize(390, 800)
      expect tab.has_text(css("{line} small"), "@example.com")
      expect not tab.overflows_horizontally(css("{line} small"))
      expect not tab.overflows_horizontally(css("html"))
    }
  })
}

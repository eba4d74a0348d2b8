import calls
import tasks
import test_tabs { css }
import server/scenarios { anonymous, becomes_true, kill, start, wait }
import ./auction
import ./main { play }
import ./people
import ./helpers/accounts { answered, id_of, invitation, invited, joined }
import ./helpers/auctions { bid, bidding_call, current, open_for, pledges_of }
import ./helpers/casts { Cast, Shop, bidding, prepared, shop }
import ./helpers/membership {
  accepting, each_line_up, marks_of, offer, seat_all, team_id, teammate_of,
}

with scenarios

test "a team can pledge all its credits and change its mind, but not pledge one more" {
  play(() => {
    Cast { ann, bo, .. } = bidding()
    bid(ann, [40, 60, 0, 0, 0])
    bid(ann, [0, 0, 100, 0, 0])
    expect bid(ann, [0, 1, 100, 0, 0]) fails e
      and e.message == "That pledges 101 credits, and your team has 100."
    expect pledges_of(ann) == [0, 0, 100, 0, 0] and pledges_of(bo) == [0, 0, 0, 0, 0]
  })
}

test "bids have to be for exactly the listed candidates, and can't be negative" {
  play(() => {
    ann = bidding().ann
    expect bid(ann, [10, 10]) fails e and e.message.contains("don't match the candidates")
    call = ann.new_call(bidding_call(ann, [77, 0, 0, 0, 0]))
    expect ann.post(call.path, call.body.replace(":77", ":-77")).status() == 400
    expect pledges_of(ann) == [0, 0, 0, 0, 0]
  })
}

test "the engineer, a newcomer and a visitor can't bid" {
  play(() => {
    Cast { engineer, ann, .. } = bidding()
    call = bidding_call(ann, [1, 0, 0, 0, 0])
    expect engineer.send(call) fails e and e.message == "The release engineer isn't on any team."
    expect joined("mal").send(call) fails e and e.message == "You aren't on a team yet."
    expect anonymous().send(call) fails e and e.kind is :signed_out
    expect engineer.send(Server.bids.set_finished(1, true)) fails e and e.kind is :forbidden
    expect engineer.send(Server.bids.mine()) is none
  })
}

test "a bid is refused before the opening and after the deadline" {
  play(() => {
    Cast { engineer, ann, .. } = prepared()
    call = bidding_call(ann, [1, 0, 0, 0, 0])
    expect ann.send(call) fails e and e.message == "Bidding hasn't opened yet."
    open_for(engineer, 1h)
    wait(1h)
    expect ann.send(call) fails e and e.message == "Bidding has closed."
  })
}

test "bids from a round that was called off don't reach the next one" {
  play(() => {
    Cast { engineer, ann, .. } = bidding()
    late = bidding_call(ann, [1, 0, 0, 0, 0])
    bid(ann, [0, 50, 0, 0, 0])
    ann.send(Server.bids.set_finished(1, true))
    engineer.send(Server.auction.call_off(1))
    open_for(engineer, 1h)
    expect ann.send(late) fails e and e.message == "That round of bidding was called off."
    expect pledges_of(ann) == [0, 0, 0, 0, 0] and current(ann).finished.is_empty()
  })
}

test "three teammates each spend everything at once, and only one is saved" {
  play(() => {
    simulate(only: [], () => {
      ann = bidding().ann
      team = [teammate_of(ann, "cy"), teammate_of(ann, "di"), copy ann]
      sent = List.filled_by(3, who => {
        bidding_call(ann, List.filled_by(5, at => if at == who { Credits(100) } else { 0 }))
      })

      replies = tasks.map_index(3, who => team[who].post_call(sent[who]))
      expect replies.count(reply => reply.status() == 200) == 1
      expect pledges_of(ann)
        == List.filled_by(5, at => if replies.get(at)?.status() == 200 { 100 } else { 0 })
    })
  })
}

test "a team is told who last sealed its bids, and when" {
  play(() => {
    ann = bidding().ann
    bid(ann, [40, 0, 0, 0, 0])
    cy = teammate_of(ann, "cy")
    wait(10m)
    from = Clock.now()
    bid(cy, [0, 40, 0, 0, 0])
    expect ann.send(Server.bids.mine())?.last_saved is some(last)
      and last.name == "cy"
      and from - 1ms <= last.at <= Clock.now()
  })
}

test "bids survive a restart" {
  play(() => {
    ann = bidding().ann
    bid(ann, [40, 60, 0, 0, 0])
    kill()
    start([])
    expect pledges_of(ann) == [40, 60, 0, 0, 0]
  })
}

// ## Through the page

test "a member sees what's left as they bid, and is stopped from overspending" with test_tabs {
  play(() => {
    ann = bidding().ann
    tab = ann.open_tab("/")
    expect tab.is_visible("100 of 100 credits left") and tab.is_visible("No bids yet")
    expect tab.texts(css(".bids .danger")) == ["This can't win, since there are only 10 hours."]
    expect tab.has_text(css(".bids li:nth-child(2)"), "5 hours, or 9 with prerequisites")
    expect tab.texts(css(".waits-on")) == ["Needs 1 Migration", "Needs 1 Migration"]

    tab.type("Credits on Checkout", "70")
    tab.type("Slide credits onto Migration", "45")
    expect tab.is_visible("15 more than your 100 credits") and tab.is_visible("Not sealed yet")
    expect tab.is_disabled("Seal bids") and tab.is_disabled("We're done")

    tab.type("Credits on Migration", "20")
    tab.type("Credits on Search", "0")
    tab.click("Seal bids")
    expect tab.is_visible("10 of 100 credits left") and tab.is_visible("Sealed by ann")
    expect tab.texts(css(".spent span")) == ["1", "2"] and pledges_of(ann) == [20, 70, 0, 0, 0]
    whole = tab.bounding_box(css(".spent")).width
    expect tab.bounding_boxes(css(".spent span")).map(box => (box.width * 100.0 / whole).round())
      == [20.0, 70.0]
  })
}

test "an amount that can't be read isn't said to be sealed" with test_tabs {
  play(() => {
    ann = bidding().ann
    bid(ann, [10, 0, 0, 0, 0])
    tab = ann.open_tab("/")
    tab.type("Credits on Search", "12.5")
    expect tab.is_visible("Not sealed yet") and tab.is_disabled("We're done")
    tab.click("Teams")
    expect tab.address() == "/"  // It asked before leaving, and the tab said no.
  })
}

// What someone might type as an amount, and the credits that it stands for, if any.
table Typed | text: Str | credits: Int? {
  blank     | ""        | 0
  zero      | "0"       | 0
  part      | "30"      | 30
  padded    | " 30 "    | 30
  all       | "100"     | 100
  fraction  | "12.5"    | none
  slip      | "6o"      | none
  negative  | "-5"      | none
  too_large | "200000"  | none
}

type Row = Int where 0 <= it <= 1
data SheetStep { row: Row, typed: Typed, then_seals: Bool }
type SheetSteps = List<SheetStep> where it.size <= 5

test "a sheet is said to be sealed just when the server has every amount that it shows" (
  steps: SheetSteps,
) with test_tabs {
  set_time_limit(2m)
  play(() => {
    ann = bidding().ann
    bid(ann, [30, 0, 0, 0, 0])
    tab = ann.open_tab("/")
    var shown: List<Int?> = [30, 0, 0, 0, 0]
    for step in steps {
      tab.type("Credits on {["Migration", "Checkout"][step.row]}", step.typed.text)
      shown[step.row] = step.typed.credits
      if step.then_seals and tab.is_enabled("Seal bids") { tab.click("Seal bids") }

      is_sealed = shown == pledges_of(ann).map(credits => some(credits))
      expect tab.is_visible("Sealed by ann") == is_sealed
      expect tab.is_visible("Not sealed yet") == not is_sealed
      expect tab.is_enabled("We're done") == is_sealed
    }
  })
}

test "two teammates' bids on different changes are both kept" with test_tabs {
  play(() => {
    ann = bidding().ann
    (first, second) = (ann.open_tab("/"), teammate_of(ann, "cy").open_tab("/"))
    first.type("Credits on Checkout", "70")
    second.type("Credits on Search", "25")
    first.click("Seal bids")
    expect becomes_true(5s, () => second.is_visible("5 of 100 credits left"))

    // The first press is stopped, to point out the other's change.
    second.click("Seal bids")
    expect pledges_of(ann) == [0, 70, 0, 0, 0]
    second.click("Seal bids")
    expect pledges_of(ann) == [0, 70, 25, 0, 0]
  })
}

test "bids are sealed, whatever the network does" with test_tabs {
  play(() => {
    ann = bidding().ann
    tab = ann.open_tab("/")
    tab.type("Credits on Search", "60")
    tab.set_network(each(:lost_request(1), :lost_reply(1), :repeat(5s)))
    tab.click("Seal bids")
    wait(45s)
    expect tab.is_visible("Sealed by ann") and pledges_of(ann) == [0, 0, 60, 0, 0]
  })
}

test "bids that haven't been sealed aren't kept on the device" with test_tabs {
  play(() => {
    ann = bidding().ann
    tab = ann.open_tab("/")
    tab.type("Credits on Search", "60")
    wait(10s)
    tab.reload()
    expect tab.value("Credits on Search") == "" and pledges_of(ann).sum() == 0
  })
}

test "a team can take back its word that it's done" with test_tabs {
  play(() => {
    ann = bidding().ann
    tab = ann.open_tab("/")
    for done in [1, 0] {
      tab.click("We're done")
      expect current(ann).finished.size == done
    }
  })
}

test "the engineer sees who says they're done, and has no bid sheet" with test_tabs {
  play(() => {
    Cast { engineer, bo, .. } = bidding()
    office = engineer.open_tab("/")
    bo.open_tab("/").click("We're done")
    expect becomes_true(5s, () => office.is_visible("Teams that are done: 1 of 2"))
    expect office.texts(css(".envelopes li")) == ["Red Still deciding", "Blue Done"]
    expect not office.is_visible("Seal bids")
  })
}

// ## Who can read the bids

fn readers_on(tab: test_tabs.BrowserTab) -> List<Text> { tab.texts(css(".readers li")).sorted() }

test "the bid sheet lists an unanswered invitation, until it's withdrawn" with test_tabs {
  play(() => {
    engineer = shop().engineer
    open_for(engineer, 1h)
    (dee, dee_id) = invited("dee", team_id(engineer, "Search"))
    tab = dee.open_tab("/")
    expect readers_on(tab) == ["dee dee@example.com", "typo typo@example.com Invited"]
    expect tab.is_visible("These people can read these bids")

    engineer.send(Server.people.withdraw(id_of(engineer, "typo")))
    expect becomes_true(5s, () => readers_on(tab) == ["dee dee@example.com"])
    expect engineer.send(Server.people.withdraw(dee_id)) fails e and e.code == "in_use"
  })
}

test "the bid sheet lists everyone on the team and nobody else, for every line-up" with test_tabs {
  set_time_limit(2m)
  line_up = each_line_up()
  play(() => {
    Shop { engineer, ann, .. } = shop()
    seated = seat_all(engineer, "Checkout", line_up)
    offer(ann, "cy")
    open_for(engineer, 1h)
    expect readers_on(ann.open_tab("/"))
      == ["ann ann@example.com"]
        + seated.map(it => "{it.name} {it.name}@example.com{marks_of(it.account)}")
  })
}

test "the list is above the amounts, and follows each change without losing what's typed"
    with test_tabs {
  play(() => {
    Shop { engineer, ann, cy, .. } = shop()
    code = invitation(engineer, "dee", team_id(ann, "Checkout"))
    open_for(engineer, 1h)
    tab = ann.open_tab("/")
    expect tab.screen().cut_text("Credits on").0.contains("dee@example.com")
    tab.type("Credits on Gift cards", "25")

    _ = answered("dee", code)
    expect becomes_true(5s, () => readers_on(tab).has("dee dee@example.com"))
    offer(ann, "cy")
    cy.send(accepting(cy))
    expect becomes_true(5s, () => readers_on(tab).has("cy cy@example.com"))
    for (is_disabled, mark) in [(true, " Disabled"), (false, "")] {
      engineer.send(Server.people.set_disabled(id_of(engineer, "cy"), is_disabled))
      expect becomes_true(5s, () => readers_on(tab).has("cy cy@example.com{mark}"))
    }

    tab.click("Seal bids")
    expect pledges_of(ann)[3] == 25
  })
}

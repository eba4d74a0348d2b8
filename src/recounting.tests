// Recounts of the example, whose original winners are 1, 2, 3, 5, 6 and 8.
import calls { Edit }
import tasks
import test_tabs { css }
import server/scenarios { TestClient, becomes_true, kill, start, wait }
import ./auction
import ./closing
import ./main { play }
import ./people
import ./report { Shortfall, Verdict }
import ./teams
import ./helpers/accounts { second_engineer }
import ./helpers/auctions { close_early, current }
import ./helpers/casts { Shop, closed_second_round, closed_shop, contested }
import ./helpers/counts {
  as_it_stands, form_tab, latest_for, paid, press_publish, proposing, published_by, sentence_for,
  told_differences, won,
}
import ./helpers/membership { team_id }

with scenarios

fn previewed(engineer: TestClient, proposal: Proposal) -> Report {
  engineer.send(Server.recounting.preview(1, latest_for(engineer).which, proposal)).report
}

fn told(report: Report, number: Int) -> Verdict { report.standings[number - 1].verdict }

fn short(credits: Int, in_place_of: List<Int>) -> Verdict {
  :short(Shortfall { credits, joins: [], displaces: in_place_of, lost_a_tie: false })
}

// What came aboard in the latest recount, and what left.
fn moves(client: TestClient) -> (List<Int>, List<Int>) {
  moved = (latest_for(client).notice else panic("there's no recount")).differences
  (moved.came_aboard, moved.left)
}

test "pulling a winner frees its hours, later recounts undo that, and every count lasts" {
  play(() => {
    Shop { engineer, ann, .. } = closed_shop()
    original = copy latest_for(ann).report
    expect won(original) == ([1, 2, 3, 5, 6, 8], 40, 231) and paid(original) == [70, 11, 87, 63]

    first = published_by(engineer, proposing(pulled: [2]))
    expect won(first) == ([1, 5, 6, 8, 9, 12], 39, 207) and moves(ann) == ([9, 12], [2, 3])
    expect (told(first, 2), told(first, 3)) == (:pulled, :needs_pulled([2]))
    expect (told(first, 11), told(first, 7)) == (short(3, [12]), short(15, [1]))
    expect paid(first) == [10, 65, 69, 63]

    second = published_by(engineer, proposing(pulled: [2], verified: [1], hours: 35))
    expect won(second) == ([1, 5, 6, 8, 9], 32, 187) and moves(ann) == ([], [12])
    expect (told(second, 12), told(second, 7)) == (short(15, [9]), short(25, [8, 9]))
    expect published_by(engineer, proposing()) == original

    counts = List.filled_by(4, which => ann.send(Server.results.one_count(1, which)))
    expect counts.map(it => it.report) == [original, first, second, original]
    kill()
    start([])
    expect List.filled_by(4, which => ann.send(Server.results.one_count(1, which))) == counts
    expect ann.send(Server.results.one_count(1, each(-1, 4))) fails e and e.kind is :not_found
  })
}

test "a change is told of every pulled one that it needs, however indirectly" {
  play(() => {
    engineer = closed_shop().engineer
    one = previewed(engineer, proposing(pulled: [5]))
    expect (told(one, 6), told(one, 7)) == (:needs_pulled([5]), :needs_pulled([5]))
    expect won(one) == ([1, 2, 3, 8, 9, 12], 40, 210) and paid(one)[3] == 0
    two = previewed(engineer, proposing(pulled: [5, 6]))
    expect (told(two, 6), told(two, 7)) == (:pulled, :needs_pulled([5, 6]))
    all = published_by(engineer, proposing(pulled: List.filled_by(12, at => at + 1)))
    expect won(all) == ([], 0, 0) and paid(all) == [0, 0, 0, 0]
  })
}

test "verified changes keep their places when the hours are cut" {
  play(() => {
    engineer = closed_shop().engineer
    cut = previewed(engineer, proposing(verified: [1, 2, 3], hours: 30))
    expect won(cut) == ([1, 2, 3, 8], 27, 156) and told(cut, 11) == short(11, [8])
    expect (told(cut, 4), told(cut, 9)) == (:no_room(8, 6), :no_room(9, 6))
    expect won(previewed(engineer, proposing(verified: [1, 2, 3], hours: 24))).0 == [1, 2, 3]
    expect won(previewed(engineer, proposing(hours: 30))).0 == [1, 5, 6, 8, 11]
  })
}

test "a change's hours can be corrected, and the original keeps its own" {
  play(() => {
    Shop { engineer, ann, .. } = closed_shop()
    slower = previewed(engineer, proposing(ledger: 16))
    expect won(slower) == ([2, 5, 6, 7, 8, 9], 38, 196)
    expect told(slower, 11) is :short(shortfall) and shortfall.lost_a_tie
    kept = published_by(engineer, proposing(verified: [1], ledger: 16))
    expect won(kept) == ([1, 2, 3, 8, 9], 39, 190) and moves(ann) == ([9], [5, 6])
    expect ann.send(Server.results.one_count(1, 0)).report.standings[0].change.hours == 10
  })
}

test "marks that can't stand are refused by name, and save nothing" {
  play(() => {
    engineer = closed_shop().engineer
    reversed = Proposal { hours: 30, lines: proposing().lines.reversed() }
    refusals: List<(Proposal, Text)> = [
      (
        proposing(verified: [9]),
        "“Delivery alerts” (change 9) can't be marked verified, since it isn't aboard in the latest count.",
      ),
      (
        proposing(verified: [1, 3]),
        "“One-click checkout” (change 3) can't be marked verified unless its prerequisite “Payments library upgrade” (change 2) is too.",
      ),
      (
        proposing(pulled: [8], verified: [8]),
        "“Push certificate rotation” (change 8) can't be marked both pulled and verified.",
      ),
      (
        proposing(verified: [1, 2, 3], hours: 23),
        "The verified changes alone take 24 hours, and the release has 23.",
      ),
      (
        proposing(verified: [1], ledger: 41),
        "The verified changes alone take 41 hours, and the release has 40.",
      ),
      (reversed, "Those entries don't match the changes. Reload the page, and try again."),
    ]

    for (proposal, message) in refusals {
      expect previewed(engineer, proposal) fails e and e.message == message
      expect engineer.send(Server.recounting.publish(1, 0, proposal, "Why not")) fails e
        and e.message == message
    }

    expect engineer.send(Server.recounting.publish(1, 0, proposing(), "Why not")) fails e
      and e.message == "No mark or figure differs from the latest count's."
    expect latest_for(engineer).latest == 0
  })
}

test "verified marks and differences go by the latest count, and not by the original" {
  play(() => {
    engineer = closed_shop().engineer
    _ = published_by(engineer, proposing(pulled: [2]))
    expect previewed(engineer, proposing(verified: [2])) fails e
      and e.message.contains("(change 2)")
    expect published_by(engineer, proposing(pulled: [2])) fails e and e.message.contains("No mark")
    _ = published_by(engineer, proposing(pulled: [2], verified: [12]))
    expect moves(engineer) == ([], [])
  })
}

test "only an engineer recounts, and someone with no team sees none" {
  play(() => {
    Shop { engineer, ann, cy, .. } = closed_shop()
    (outsider, proposal) = (each(ann, cy), proposing(pulled: [2]))
    for reply in [
      outsider.post_call(Server.recounting.latest(1)),
      outsider.post_call(Server.recounting.preview(1, 0, proposal)),
      outsider.post_call(Server.recounting.publish(1, 0, proposal, "Why not")),
    ] {
      expect reply.status() == 403
    }

    expect latest_for(engineer).latest == 0
    _ = published_by(engineer, proposal)
    expect latest_for(cy) fails e and e.kind is :forbidden
    expect cy.send(Server.results.one_count(1, 1)) fails e and e.kind is :forbidden
    expect cy.send(Server.auction.current()) is none
  })
}

test "a recount keeps the teams' names as they were at closing" {
  play(() => {
    engineer = closed_shop().engineer
    _ = engineer.send(Server.teams.rename(team_id(engineer, "Mobile"), Edit.of("Mobile", "Apps")))
    recounted = published_by(engineer, proposing(pulled: [2]))
    expect recounted.bills[1].team.name == "Mobile"
    expect recounted.standings[8].change.team?.name == "Mobile"
  })
}

fn expect_no_recount(engineer: TestClient, number: Int, began_from: Int, message: Str) {
  for reply in [
    engineer.post_call(Server.recounting.latest(number)),
    engineer.post_call(Server.recounting.preview(number, began_from, proposing(hours: 9))),
    engineer.post_call(Server.recounting.publish(number, began_from, proposing(hours: 9), "Late")),
  ] {
    expect reply.status() == 400 and reply.contains(message)
  }
}

test "there's no recount before closing, or of a round that was called off" {
  play(() => {
    engineer = contested().engineer
    expect_no_recount(engineer, 1, 0, "hasn't closed yet")
    engineer.send(Server.auction.call_off(1))
    expect_no_recount(engineer, 1, 0, "was called off")
    expect_no_recount(engineer, 2, 0, "hasn't closed yet")
  })
}

test "the next auction has the hours that this one opened with, and ends its recounts" {
  play(() => {
    Shop { engineer, ann, .. } = closed_shop()
    longer = published_by(engineer, proposing(hours: 46))
    expect moves(ann) == ([9], [])
    engineer.send(Server.closing.start_next(1))
    expect current(ann).settings.hours == 40 and latest_for(ann).report == longer
    expect_no_recount(engineer, 1, 1, "The next auction has started")
  })
}

test "of two recounts that race, one is published and the other is refused" {
  play(() => {
    simulate(only: [], () => {
      engineer = contested().engineer
      close_early(engineer)
      (callers, unchanged) = ([engineer, second_engineer("eve").0], as_it_stands(engineer))
      replies = tasks.map_index(2, who => {
        proposal = Proposal { ..unchanged, hours: 5 + who }
        callers[who].post_call(Server.recounting.publish(1, 0, proposal, "Why not"))
      })

      statuses = replies.map(reply => reply.status())
      expect statuses.sorted() == [200, 400] and latest_for(engineer).latest == 1
      expect latest_for(engineer).report.settings.hours == (if statuses[0] == 400 { 6 } else { 5 })
    })
  })
}

test "a recount that races the next auction is either published or refused" {
  play(() => {
    simulate(only: [], () => {
      engineer = contested().engineer
      close_early(engineer)
      shorter = Proposal { ..as_it_stands(engineer), hours: 5 }
      replies = tasks.map_index(2, who => {
        if who == 0 {
          engineer.post_call(Server.recounting.publish(1, 0, shorter, "Why not"))
        } else {
          engineer.post_call(Server.closing.start_next(1))
        }
      })

      expect (replies[0].status(), latest_for(engineer).latest) is (200, 1) | (400, 0)
      expect (current(engineer).number, current(engineer).settings.hours) == (2, 10)
    })
  })
}

test "a recount that meets a crash or a failing disk is published once" {
  play(() => {
    engineer = contested().engineer
    close_early(engineer)
    (original, shorter) = (latest_for(engineer), Proposal { ..as_it_stands(engineer), hours: 5 })
    publishing = Server.recounting.publish(1, 0, shorter, "Why not")
    _ = simulate(() => engineer.post_call(publishing))
    _ = engineer.post_call(publishing)
    expect latest_for(engineer).latest == 1 and won(latest_for(engineer).report) == ([1, 4], 5, 23)
    expect engineer.send(Server.results.one_count(1, 0)).report == original.report
  })
}

// ## Through the page

test "she previews a recount that nobody else sees, publishes it, and begins the next from it"
    with test_tabs {
  play(() => {
    Shop { engineer, ann, .. } = closed_shop()
    (office, tab) = (form_tab(engineer), ann.open_tab("/"))
    office.click("Pulled: Payments library upgrade")
    office.click("Preview")
    expect office.screen().contains("backed by 207 of") and office.count(css(".behind li")) == 6
    expect told_differences(office)[0] == "Payments library upgrade was marked pulled."
    wait(5s)
    expect tab.screen().contains("backed by 231 of") and not tab.is_visible("Recount")
    expect latest_for(ann).latest == 0

    press_publish(office, "Stored cards fail")
    expect becomes_true(5s, () => tab.is_visible("Stored cards fail"))
    expect office.address() == "/" and office.texts(css(".recount h2")) == ["Recount 1"]

    office.click("Recount")
    expect office.is_checked("Pulled: Payments library upgrade")
    office.click("Verified: Ledger schema migration")
    office.type("Hours to verify in", "35")
    office.click("Preview")
    press_publish(office, "A day off")
    expect won(latest_for(ann).report) == ([1, 5, 6, 8, 9], 32, 187)

    office.click("Recount")
    expect office.value("Hours to verify in") == "35"
    office.click("Pulled: Payments library upgrade")
    office.click("Verified: Ledger schema migration")
    office.type("Hours to verify in", "40")
    office.click("Preview")
    press_publish(office, "All is well")
    expect latest_for(ann).which == 3
    expect latest_for(ann).report == ann.send(Server.results.one_count(1, 0)).report
  })
}

test "she can go back from a preview, and what's published is the one that she saw last"
    with test_tabs {
  play(() => {
    engineer = closed_shop().engineer
    office = form_tab(engineer)
    office.type("Hours for Ledger schema migration", "16")
    office.click("Preview")
    expect office.screen().contains("It lost only on the tie rule")
    office.type("Reason for the recount", "The ledger is slower")
    office.click("Back to the form")
    expect office.value("Hours for Ledger schema migration") == "16"
    expect not office.is_visible("Publish")
    office.click("Verified: Ledger schema migration")
    office.click("Preview")
    seen = office.texts(css(".labels li, .sentence, tbody td"))
    office.click("Publish")
    expect office.address() == "/" and office.is_visible("The ledger is slower")
    expect office.texts(css(".labels li, .sentence, tbody td")) == seen
    expect won(latest_for(engineer).report) == ([1, 2, 3, 8, 9], 39, 190)
  })
}

test "the form refuses bad hours, bad marks, a bad reason and a recount that changes nothing"
    with test_tabs {
  play(() => {
    engineer = closed_shop().engineer
    office = form_tab(engineer)
    for (field, usual) in [("Hours to verify in", "40"), ("Hours for Dark mode", "7")] {
      for hours in ["0", "10000"] {
        office.type(field, hours)
        office.click("Preview")
        expect office.is_visible("Enter a whole number of hours, from 1 to 9,999.")
      }

      office.type(field, usual)
    }

    office.click("Preview")
    press_publish(office, "No reason")
    expect office.is_visible("No mark or figure differs from the latest count's.")
    office.click("Back to the form")
    office.click("Pulled: Push certificate rotation")
    office.click("Verified: Push certificate rotation")
    office.click("Preview")
    expect office.screen().contains("(change 8) can't be marked both pulled and verified.")

    office.click("Pulled: Push certificate rotation")
    office.click("Preview")
    for reason in ["", " \n ", "é".repeat(301)] {
      press_publish(office, reason)
      expect office.is_visible("Give a reason of up to 300 characters.")
    }

    expect latest_for(engineer).latest == 0
    press_publish(office, "é".repeat(300))
    expect office.address() == "/" and office.is_visible("No change came aboard or left.")
  })
}

test "a second engineer is refused until she starts from the first one's recount" with test_tabs {
  play(() => {
    engineer = closed_shop().engineer
    (first, second) = (form_tab(engineer), form_tab(second_engineer("eve").0))
    first.click("Pulled: Payments library upgrade")
    first.click("Preview")
    second.click("Pulled: Dark mode")
    second.click("Preview")
    press_publish(first, "Stored cards fail")
    wait(5s)
    expect second.screen().contains("Recount 1 has been published since you began.")
    for _ in 0..2 {
      press_publish(second, "It's too dark")
      expect second.screen().contains("Another recount has been published since you began.")
      wait(1s)
    }

    second.click("Start from Recount 1")
    expect second.is_checked("Pulled: Payments library upgrade")
    expect not second.is_checked("Pulled: Dark mode") and latest_for(engineer).latest == 1
    second.click("Pulled: Dark mode")
    second.click("Preview")
    press_publish(second, "It's too dark")
    expect second.texts(css(".recount h2")) == ["Recount 2"]
    expect second.screen().contains("Published by eve on")
  })
}

test "pressing twice publishes one recount, even if the first reply is lost" with test_tabs {
  play(() => {
    engineer = closed_shop().engineer
    office = form_tab(engineer)
    office.click("Pulled: Payments library upgrade")
    office.click("Preview")
    office.type("Reason for the recount", "Stored cards fail")
    if each(true, false) { office.set_network(:lost_reply(1)) }
    office.double_click("Publish")
    wait(1m)
    expect office.address() == "/" and latest_for(engineer).latest == 1
    again = Server.recounting.publish(1, 0, proposing(pulled: [2]), "Stored cards fail")
    expect engineer.send(again) fails e and e.kind is :invalid
    expect latest_for(engineer).latest == 1
  })
}

test "a reloaded form begins from the latest count, and not from entries made for an earlier one"
    with test_tabs {
  play(() => {
    engineer = closed_shop().engineer
    office = form_tab(engineer)
    office.click("Pulled: Dark mode")
    office.type("Hours for Gift cards", "3")
    _ = published_by(engineer, proposing(pulled: [2]))
    wait(5s)
    expect office.is_checked("Pulled: Dark mode")
    office.reload()
    expect not office.is_checked("Pulled: Dark mode")
      and office.value("Hours for Gift cards") == "8"
    expect office.is_checked("Pulled: Payments library upgrade")
  })
}

test "a second round's recount outlasts its engineer's role, and leaves the original alone"
    with test_tabs {
  play(() => {
    (Shop { engineer, ann, .. }, (eve, eve_id)) = (closed_second_round(), second_engineer("eve"))
    original = copy ann.send(Server.results.one(2)).report
    told_at_first = ann.open_tab("/results/2").texts(css(".labels li, .sentence, tbody td"))
    eve.send(Server.recounting.publish(2, 0, proposing(hours: 20), "Half the time"))
    engineer.send(Server.people.set_role(eve_id, :member))

    recounted = copy ann.send(Server.results.one_count(2, 1)).report
    expect won(recounted).0 == [1, 4] and paid(recounted) == [30, 0, 0, 0]
    tab = ann.open_tab("/results/2/recounts/1")
    expect tab.screen().contains("Published by eve on")
    expect sentence_for(tab, "Dark mode")
      == "10 more credits would have got it aboard, in place of Ledger schema migration and Gift cards."
    expect sentence_for(tab, "Offline basket")
      == "No backing could have got it aboard: it takes 24 hours with its prerequisites, and the release has 20."

    tab.visit("/results/2/original")
    expect tab.texts(css(".labels li, .sentence, tbody td")) == told_at_first
    expect ann.send(Server.results.one_count(2, 0)).report == original
  })
}

import tasks
import test_tabs { css, role }
import server/scenarios { TestClient, becomes_true, kill, start, wait }
import ./auction
import ./bids
import ./listing { Settings }
import ./main { play }
import ./report { Report, Shortfall }
import ./teams
import ./helpers/auctions { bid, bidding_call, close_early, closing_call, current, open_for }
import ./helpers/casts { Cast, bidding, contested, prepared }
import ./helpers/counts { paid }

with scenarios

fn report_for(client: TestClient) -> Report {
  :closed(latest) = current(client).phase else panic("it hasn't closed")
  latest.report
}

test "the best-backed set wins, and teams pay only for that" {
  play(() => {
    Cast { engineer, bo, .. } = contested()
    close_early(engineer)
    result = report_for(bo)
    search = Shortfall { credits: 14, joins: [], displaces: [2, 4], lost_a_tie: false }
    expect result.standings.map(it => it.verdict)
      == [:aboard, :aboard, :short(search), :aboard, :too_big]
    expect result.standings.map(it => it.credits) == [15, 50, 45, 8, 30]
    expect result.bills.map(it => (it.pledged, it.paid, it.kept)) == [(93, 63, 37), (55, 10, 90)]
  })
}

test "it closes by itself at the deadline, even if the server was down then" {
  play(() => {
    ann = contested().ann
    wait(59m)
    expect current(ann).phase is :bidding(_)
    if each(false, true) {
      kill()
      wait(1h)
      start([])
    }

    expect becomes_true(2m, () => current(ann).phase is :closed(_))
      and paid(report_for(ann)) == [63, 10]
  })
}

test "an extended auction doesn't close at its first deadline" {
  play(() => {
    engineer = contested().engineer
    engineer.send(Server.auction.extend(1, Clock.now() + 3h))
    wait(2h)
    expect current(engineer).phase is :bidding(_)
  })
}

test "a second round counts its own bids, and none from the one that was called off" {
  play(() => {
    Cast { engineer, bo, .. } = contested()
    engineer.send(Server.auction.call_off(1))
    open_for(engineer, 1h)
    bid(bo, [0, 0, 7, 0, 0])
    wait(61m)
    expect report_for(bo).standings.map(it => it.credits) == [0, 0, 7, 0, 0]
      and paid(report_for(bo)) == [0, 7]
  })
}

test "only the engineer closes early or starts the next auction, and only in that order" {
  play(() => {
    Cast { engineer, ann, .. } = prepared()
    expect close_early(ann) fails e and e.kind is :forbidden
    expect ann.send(Server.closing.start_next(1)) fails e and e.kind is :forbidden
    expect close_early(engineer) fails e and e.message == "Bidding hasn't opened yet."
    expect engineer.send(Server.closing.start_next(1)) fails e
      and e.message == "This auction hasn't closed yet."
  })
}

test "the next auction gives every team the same credits afresh, and has the same hours" {
  play(() => {
    Cast { engineer, ann, .. } = prepared()
    seen = copy current(engineer).settings
    _ = engineer.send(Server.auction.change_settings(calls.Edit.of(seen, Settings {
      ..seen,
      credits: 70,
    })))

    open_for(engineer, 1h)
    bid(ann, [30, 0, 0, 0, 0])
    close_early(engineer)
    engineer.send(Server.closing.start_next(1))
    next = current(ann)
    expect (next.settings.hours, next.settings.credits) == (10, 70) and next.candidates.is_empty()
  })
}

test "a bid that races the closing is either counted or refused" {
  play(() => {
    simulate(only: [], () => {
      Cast { engineer, bo, .. } = contested()
      raised = bidding_call(bo, [5, 0, 59, 5, 0])
      replies = tasks.map_index(2, who => {
        if who == 0 { bo.post_call(raised) } else { engineer.post_call(closing_call()) }
      })

      expect paid(report_for(bo)) == (if replies[0].status() == 200 { [10, 64] } else { [63, 10] })
    })
  })
}

test "a closing that meets a crash or a failing disk still gives the one result" {
  play(() => {
    engineer = contested().engineer
    _ = simulate(() => engineer.post_call(closing_call()))
    close_early(engineer)
    expect paid(report_for(engineer)) == [63, 10]
  })
}

test "a result outlasts late bids, a call-off and changes to the teams" {
  play(() => {
    Cast { engineer, ann, .. } = contested()
    late = bidding_call(ann, [0, 0, 100, 0, 0])
    close_early(engineer)
    result = report_for(ann)
    expect ann.send(late) fails e and e.message == "Bidding has closed."
    expect engineer.send(Server.auction.call_off(1)) fails e and e.message == "Bidding has closed."
    engineer.send(Server.teams.remove(calls.Seen.of(current(engineer).teams[1])))
    expect report_for(ann) == result
  })
}

// ## Through the page

test "the engineer closes early, and a team's bid sheet turns into the result" with test_tabs {
  play(() => {
    Cast { engineer, ann, bo } = contested()
    bo.send(Server.bids.set_finished(1, true))
    (office, tab) = (engineer.open_tab("/"), ann.open_tab("/"))
    office.click("Close now")
    expect office.screen().contains("Still deciding: Red.")
    office.click("Close and count")

    expect becomes_true(5s, () => tab.is_visible("3 of 5 changes make the release"))
    expect tab.is_visible(
      "The winning set takes 10 of the 10 hours, and is backed by 73 of the 148 credits that were pledged."
    )
    expect not tab.is_visible("Start the next auction") and not tab.is_visible("Seal bids")
  })
}

test "an early closing is stopped if a team has taken back its word that it's done" with test_tabs {
  play(() => {
    Cast { engineer, ann, bo } = contested()
    ann.send(Server.bids.set_finished(1, true))
    bo.send(Server.bids.set_finished(1, true))
    office = engineer.open_tab("/")
    office.click("Close now")
    expect office.screen().contains("Every team is done.")
    ann.send(Server.bids.set_finished(1, false))
    wait(1m)
    office.click("Close and count")
    expect current(engineer).phase is :bidding(_)
    expect office.screen().contains("A team that was done now needs more time")

    office.click("Close now")
    expect office.screen().contains("Still deciding: Red.")
    office.click("Close and count")
    expect current(engineer).phase is :closed(_)
  })
}

// Whether Red and Blue say that they're done.
fn say_done(cast: Cast, words: [Bool]) {
  cast.ann.send(Server.bids.set_finished(1, words[0]))
  cast.bo.send(Server.bids.set_finished(1, words[1]))
}

test "an early closing goes ahead just when she was warned of every team that isn't done"
    with test_tabs {
  set_time_limit(2m)
  before_asking = [each(false, true), each(false, true)]
  at_closing = [each(false, true), each(false, true)]
  is_on_its_way = each(false, true)  // The teams speak while her call is in the network.
  play(() => {
    cast = bidding()
    say_done(cast, before_asking)
    office = cast.engineer.open_tab("/")
    office.click("Close now")
    warning = office.texts(role(:dialog)).join(" ")
    if is_on_its_way {
      office.set_network(:late_request(1s))
      office.click("Close and count")
      say_done(cast, at_closing)
    } else {
      say_done(cast, at_closing)
      wait(5s)
      office.click("Close and count")
    }

    wait(10s)
    was_warned =
      (at_closing[0] or warning.contains("Red")) and (at_closing[1] or warning.contains("Blue"))
    expect (current(cast.engineer).phase is :closed(_)) == was_warned
  })
}

test "someone who is still typing at the deadline gets the result, without those bids"
    with test_tabs {
  play(() => {
    tab = contested().bo.open_tab("/")
    tab.type("Credits on Search", "90")
    wait(61m)
    expect tab.texts(css(".behind strong")) == ["Search", "Rewrite"]
  })
}

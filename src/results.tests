import test_tabs { css }
import server/scenarios
import ./auction
import ./closing
import ./main { play }
import ./helpers/accounts { joined }
import ./helpers/auctions { close_early }
import ./helpers/casts { Cast, closed_second_round, contested }
import ./helpers/counts { paid, won }

with scenarios

test "a result stays on file once the next auction has started" with test_tabs {
  play(() => {
    Cast { engineer, ann, .. } = contested()
    close_early(engineer)
    office = engineer.open_tab("/")
    office.click("Start the next auction")
    expect office.screen().contains("can no longer be recounted")
    office.click("Start it")
    expect office.texts(css(".stats dd")) == ["10", "0", "2", "100"]
    expect engineer.send(Server.closing.start_next(1)) fails e
      and e.message == "The next auction has already been started."

    tab = ann.open_tab("/results")
    tab.click("Release 9")
    expect tab.texts(css(".aboard strong")) == ["Checkout", "Migration", "Typo fix"]
  })
}

test "there's no result during bidding or after a call-off, and never for a newcomer" {
  play(() => {
    (engineer, newcomer) = (contested().engineer, joined("mal"))
    expect engineer.send(Server.results.one(1)) fails e and e.kind is :not_found
    if each(true, false) {
      engineer.send(Server.auction.call_off(1))
      expect engineer.send(Server.results.one(1)) fails e and e.kind is :not_found
      expect engineer.send(Server.results.list()).is_empty()
    } else {
      close_early(engineer)
      expect newcomer.send(Server.results.one(1)) fails e and e.kind is :forbidden
      expect newcomer.send(Server.results.list()).is_empty()
    }
  })
}

test "only the second round has a result, which has none of the first one's bids" with test_tabs {
  play(() => {
    ann = closed_second_round().ann
    result = copy ann.send(Server.results.one(2)).report
    expect won(result) == ([1, 4, 10, 12], 39, 100) and paid(result) == [30, 70, 0, 0]
    tab = ann.open_tab("/results")
    expect tab.count(css(".list li")) == 1 and tab.attribute(css(".list a"), "href") == "/results/2"
    tab.visit("/results/1")
    expect tab.is_visible("There's no such result.")
  })
}

test "the rules explain recounts before anyone bids" with test_tabs {
  play(() => {
    tab = joined("ann").open_tab("/rules")
    expect tab.is_visible("Recounts")
    expect tab.screen().contains("So a winner that isn't verified can lose its place")
  })
}

test "a newcomer can read the tie rule and the example" with test_tabs {
  play(() => {
    tab = joined("ann").open_tab("/")
    tab.click("Rules")
    expect tab.is_visible("The tie rule")
    tab.click("See an example result")
    expect tab.count(css(".aboard li")) + tab.count(css(".behind li")) == 12
    expect tab.texts(css("figcaption .team-label")) == ["Checkout", "Mobile", "Platform", "Search"]
  })
}

expect example_report.bills.all(bill => bill.pledged <= example_terms.credits)

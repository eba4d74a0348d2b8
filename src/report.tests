// These read the result off the page. helpers/casts.tests works out the figures for `contested`.
import calls { Edit }
import test_tabs { BrowserTab, css, role }
import server/scenarios
import ./auction
import ./listing { Settings }
import ./main { play }
import ./teams { TeamName }
import ./helpers/accounts { invited }
import ./helpers/auctions { bid, close_early, current, open_for }
import ./helpers/casts { Cast, Shop, bidding, contested, prepared, shop }
import ./helpers/counts { ShownBill, bills, form_tab, press_publish }
import ./helpers/membership { team_id }

with scenarios, test_tabs

fn result_tab(cast: Cast) -> BrowserTab {
  close_early(cast.engineer)
  cast.ann.open_tab("/")
}

test "the result lists each change with its backers, and what each team pays" {
  play(() => {
    tab = result_tab(contested())
    expect tab.texts(css(".aboard strong")) == ["Checkout", "Migration", "Typo fix"]
    expect tab.texts(css(".aboard .figures"))
      == ["50 credits · 5 h", "15 credits · 4 h", "8 credits · 1 h"]
    expect tab.texts(css(".aboard .backers > span"))
      == ["Red 50", "Red 10", "Blue 5", "Blue 5", "Red 3"]
    expect tab.texts(css(".aboard .sentence")) == ["Needed by Checkout."]
    expect tab.texts(css(".behind strong")) == ["Search", "Rewrite"]
    expect tab.texts(css(".behind .sentence")) == [
      "14 more credits would have got it aboard, in place of Checkout and Typo fix.",
      "No backing could have got it aboard: it takes 11 hours with its prerequisites, and the release has 10.",
    ]
    expect tab.texts(css("thead th")) == ["Team", "Pledged", "Pays", "Unspent"]
    expect tab.texts(css("tbody td")) == ["Red", "93", "63", "37", "Blue", "55", "10", "90"]
  })
}

test "a loser's sentence says when it lost a tie, had room, or would have brought another" {
  play(() => {
    // Search takes 6 hours for 40 credits, and Checkout with Migration takes 9. A credit on
    // Migration would lift both to 41, and then Search with Migration would take 10.
    cast = bidding()
    bid(cast.ann, [0, 40, 0, 0, 0])
    bid(cast.bo, [0, 0, 40, 0, 0])
    tab = result_tab(cast)
    expect tab.is_visible("1 of 5 changes makes the release")
    expect tab.texts(css(".behind .sentence"))[..3] == [
      "It lost only on the tie rule, so 1 more credit would have got it aboard, along with Checkout, in place of Search.",
      "It lost only on the tie rule, so 1 more credit would have got it aboard, along with Migration, in place of Search.",
      "1 more credit would have got it aboard, in the hours that were spare.",
    ]
  })
}

test "the nearest miss comes first, and every bar of credits has one scale" {
  play(() => {
    // Migration and Search win with 43. Search with Typo fix has 41 in fewer hours, and Checkout
    // with Migration and Typo fix has 34 and a lower number, so each would win a tie.
    cast = bidding()
    bid(cast.ann, [0, 30, 0, 0, 0])
    bid(cast.bo, [3, 0, 40, 1, 0])
    tab = result_tab(cast)
    expect tab.texts(css(".behind strong")) == ["Typo fix", "Checkout", "Rewrite"]
    widths = tab.bounding_boxes(css(".backing span")).map(box => box.width)
    expect widths.map(width => (width * 40.0 / widths[0]).round())
      == [40.0, 3.0, 1.0, 2.0, 30.0, 9.0]
  })
}

test "an auction with no bids has a result too" {
  play(() => {
    tab = result_tab(bidding())
    expect tab.is_visible("No change makes the release") and tab.is_visible("No team placed a bid.")
    expect tab.count(css(".behind .sentence")) == 5
  })
}

test "the result says so when nothing that was backed fits, and when everything does" {
  play(() => {
    (cast, hours) = (prepared(), each(5, 30))
    seen = copy current(cast.engineer).settings
    _ = cast.engineer.send(Server.auction.change_settings(Edit.of(seen, Settings {
      ..seen,
      hours,
    })))

    open_for(cast.engineer, 1h)
    bid(cast.ann, [0, 1, 2, if hours == 5 { 0 } else { 3 }, 4])
    tab = result_tab(cast)
    if hours == 5 {
      expect tab.is_visible("Nothing that the teams backed fits in 5 hours.")
      expect tab.is_visible(
        "No backing could have got it aboard: it takes 6 hours, and the release has 5."
      )
    } else {
      expect tab.is_visible("Every change makes the release")
      expect tab.is_visible(
        "The winning set takes 23 of the 30 hours, and is backed by 10 of the 10 credits that were pledged."
      )
    }
  })
}

// ## The bar of hours

// Where each element starts and ends, in hours from the left of a bar that's `hours` long.
fn spans(tab: BrowserTab, selector: Str, hours: F64) -> List<Text> {
  bar = tab.bounding_box(css(".bar"))
  tab.bounding_boxes(css(selector)).map(box => {
    (from, width) = ((box.x - bar.x) * hours / bar.width, box.width * hours / bar.width)
    "{from.to_fixed(1)} to {(from + width).to_fixed(1)}"
  })
}

test "each block is as wide as its hours, and threads run from a change to what it needs" {
  play(() => {
    // The bar has Checkout, Migration and Typo fix, and then Search and Rewrite, in 23 hours.
    tab = result_tab(contested())
    expect spans(tab, ".block:not(.lost)", 23.0) == ["0.0 to 5.0", "5.0 to 9.0", "9.0 to 10.0"]
    expect spans(tab, ".block.lost", 23.0) == ["10.0 to 16.0", "16.0 to 23.0"]
    expect spans(tab, ".limit", 23.0)[0].starts_with("10.0 to")
    expect spans(tab, ".pole", 23.0).map(it => Text(it.cut(' ').0))
      == ["2.5", "7.0", "9.5", "13.0", "19.5"]
    expect spans(tab, ".thread:not(.lost):not(.leftward)", 23.0) == ["2.5 to 7.0"]
    expect spans(tab, ".thread.lost.leftward", 23.0) == ["7.0 to 19.5"]
    expect tab.is_visible(role(:img, "Rewrite needs Migration")) and tab.count(css(".thread")) == 2
    expect tab.texts(css("figcaption .team-label")) == ["No one team"]
    expect tab.texts(css(".labels li")) == [
      "2 Checkout 50 credits",
      "1 Migration 15 credits",
      "4 Typo fix 8 credits",
      "3 Search 14 credits short",
      "5 Rewrite can't fit",
    ]
  })
}

test "spare hours are drawn, and losers that would crowd out the winners are said to be squeezed" {
  play(() => {
    // Only Typo fix wins. Its 1 hour and the 9 spare take up 36% of the bar, in place of 31%.
    cast = bidding()
    bid(cast.ann, [0, 0, 0, 1, 0])
    tab = result_tab(cast)
    expect tab.texts(css(".limit")) == ["10 hours to verify in, with 9 to spare"]
    expect spans(tab, ".spare", 100.0) == ["3.6 to 36.0"]
    expect spans(tab, ".block.lost", 100.0)[3].ends_with("to 100.0")
    expect tab.has_text(css("figcaption"), "drawn at a smaller scale")
  })
}

test "pointing at a change picks out the ones that it's joined to" {
  play(() => {
    tab = result_tab(contested())
    tab.hover(css(".label .title", text: "Migration"))
    expect tab.texts(css(".labels .lit .title")) == ["Checkout", "Migration", "Rewrite"]
  })
}

test "the keyboard can pick out a change's threads too" {
  play(() => {
    tab = result_tab(contested())
    tab.focus("Sign out")
    tab.press("tab")
    expect tab.texts(css(".labels .lit .title")) == ["Checkout", "Migration"]
  })
}

// The changes and the threads that stand out.
fn picked_out(tab: BrowserTab) -> (List<Text>, Int) {
  (tab.texts(css(".pointing .lit .title")), tab.count(css(".pointing .thread.lit")))
}

test "Tab picks out all that the pointer can, in the bar's order, and then lets go" {
  play(() => {
    ann = prepared().ann
    (by_pointer, by_keys) = (ann.open_tab("/example"), ann.open_tab("/example"))
    by_keys.focus("Sign out")
    titles = by_pointer.texts(css(".label .title"))
    for title in titles {
      by_pointer.hover(css(".label .title", text: title))
      by_keys.press("tab")
      expect picked_out(by_keys) == picked_out(by_pointer) and picked_out(by_keys).0.has(title)
    }

    by_keys.press("tab")
    expect titles.size == 12 and by_keys.count(css(".pointing")) == 0
  })
}

// ## The bills of many teams

// The samples have closed with this many teams. Checkout sealed 10 on Refund rounding fix, and the
// last team 60 on Dark mode.
fn closed_with_teams(count: Int) -> Shop {
  people = shop()
  engineer = people.engineer
  for number in 5..=count {
    _ = engineer.send(Server.teams.add(TeamName("Team {number}")))
  }

  (di, _) = invited("di", team_id(engineer, "Team {count}"))
  open_for(engineer, 1h)
  bid(people.ann, [0, 0, 0, 0, 0, 0, 0, 0, 0, 0, 10, 0])
  bid(di, [0, 0, 0, 0, 0, 0, 0, 0, 0, 0, 0, 60])
  close_early(engineer)
  people
}

// `paid` and `kept` are Team 26's, and `total` is what all the teams pay.
fn check_26_bills(tab: BrowserTab, paid: Int, kept: Int, total: Int) {
  last_team = ShownBill { team: "Team 26", pledged: 60, paid, kept }
  expect bills(tab).size == 26
  expect bills(tab).has(last_team) and bills(tab).sum(it => it.paid) == total
}

test "the 26th team has a bill in a result, a preview and a recount" {
  play(() => {
    Shop { engineer, ann, .. } = closed_with_teams(26)
    for address in ["/", "/results/1"] {
      tab = ann.open_tab(address)
      for _ in 0..3 {
        check_26_bills(tab, 60, 40, 70)
        tab.click("Pays")
      }
    }

    office = form_tab(engineer)
    office.click("Pulled: Dark mode")
    office.click("Preview")
    check_26_bills(office, 0, 100, 10)
    press_publish(office, "It flickers")
    check_26_bills(ann.open_tab("/results/1/recounts/1"), 0, 100, 10)
    check_26_bills(ann.open_tab("/results/1/original"), 60, 40, 70)
  })
}

// The counts are on both sides of the sizes that a table's pages usually have.
test "however many teams there are and however they're sorted, each has one bill, and they add up" {
  set_time_limit(2m)
  count = each(5, 25, 26, 51, 101, 251)
  play(() => {
    ann = closed_with_teams(count).ann
    (tab, names) = (ann.open_tab("/"), current(ann).teams.map(team => Text(team.name)).sorted())
    expect names.size == count and tab.screen().contains("backed by 70 of")

    // A heading's clicks sort one way, then the other, and then not at all.
    for heading in ["Team", "Pledged", "Pays", "Unspent"] {
      for _ in 0..3 {
        tab.click(heading)
        expect bills(tab).map(bill => copy bill.team).sorted() == names
          and bills(tab).sum(it => it.paid) == 70
      }
    }

    for _ in 0..2 { tab.click("Pays") }
    expect bills(tab)[..2] == [
      ShownBill { team: "Team {count}", pledged: 60, paid: 60, kept: 40 },
      ShownBill { team: "Checkout", pledged: 10, paid: 10, kept: 90 },
    ]
  })
}

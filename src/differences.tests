// These read recounts off the page. recounting.tests has their figures.
import test_tabs { css }
import server/scenarios { becomes_true }
import ./closing
import ./main { play }
import ./helpers/casts { Shop, closed_shop }
import ./helpers/counts { bills, proposing, published_by, sentence_for, told_differences }

with scenarios, test_tabs

test "an open screen shows a recount without a reload, and links to the original" {
  play(() => {
    Shop { engineer, ann, .. } = closed_shop()
    tab = ann.open_tab(each("/", "/results/1"))
    expect tab.count(css(".recount, .counts, .alert, .badge")) == 0
    _ = published_by(engineer, proposing(pulled: [2]), reason: "Stored cards fail")
    expect becomes_true(5s, () => tab.texts(css(".recount h2")) == ["Recount 1"])
    expect tab.is_visible("Published by Release engineer on Mar 1, 2027, 9:00 AM.")
    expect tab.is_visible("Stored cards fail") and tab.count(css(".alert")) == 0
    expect told_differences(tab) == [
      "Payments library upgrade was marked pulled.",
      "Delivery alerts and Dark mode came aboard. Payments library upgrade and One-click checkout left.",
    ]

    expect tab.screen().contains("takes 39 of the 40 hours, and is backed by 207 of")
    expect tab.texts(css(".below li"))[4..]
      == ["2 Payments library upgrade Pulled", "3 One-click checkout needs a pulled change"]
    expect sentence_for(tab, "Payments library upgrade")
      == "It was pulled, so no backing could have got it aboard."
    expect sentence_for(tab, "One-click checkout")
      == "No backing could have got it aboard: it needs Payments library upgrade, which was pulled."
    expect sentence_for(tab, "Refund rounding fix")
      == "3 more credits would have got it aboard, in place of Dark mode."
    expect bills(tab).map(it => it.paid) == [10, 65, 69, 63]

    scenarios.wait(1s)
    tab.click("The original result")
    expect tab.address() == "/results/1/original" and tab.count(css(".recount, .badge")) == 0
    expect tab.is_visible("The original result has been replaced by Recount 1.")
    expect tab.screen().contains("backed by 231 of")
      and bills(tab).map(it => it.paid) == [70, 11, 87, 63]
  })
}

test "each recount has its own address, says what it changed, and links to the others" {
  play(() => {
    Shop { engineer, ann, .. } = closed_shop()
    _ = published_by(engineer, proposing(pulled: [2]))
    _ = published_by(engineer, proposing(pulled: [2], verified: [1], hours: 35))
    tab = ann.open_tab("/results/1/recounts/2")
    expect tab.count(css(".alert")) == 0
    _ = published_by(engineer, proposing())
    expect becomes_true(5s, () => tab.is_visible("Recount 2 has been replaced by Recount 3."))
    expect tab.texts(css(".counts a")) == ["The original result", "Recount 1", "Recount 3"]
    expect tab.texts(css(".limit")) == ["35 hours to verify in, with 3 to spare"]
    expect told_differences(tab) == [
      "The release went from 40 hours to 35.",
      "Ledger schema migration was marked verified.",
      "Nothing came aboard. Dark mode left.",
    ]

    scenarios.wait(1s)
    tab.click("Recount 3")
    expect tab.address() == "/results/1/recounts/3" and tab.count(css(".alert")) == 0
    expect told_differences(tab)[..3] == [
      "The release went from 35 hours to 40.",
      "Ledger schema migration is no longer marked verified.",
      "Payments library upgrade is no longer marked pulled.",
    ]
  })
}

test "a recount's bar has its own hours, and marks a verified change in words" {
  play(() => {
    Shop { engineer, ann, .. } = closed_shop()
    _ = published_by(engineer, proposing(verified: [1], ledger: 16))
    tab = ann.open_tab("/")
    expect told_differences(tab)[1..] == [
      "Ledger schema migration went from 10 hours to 16.",
      "Delivery alerts came aboard. Search index rebuild and Typo-tolerant search left.",
    ]
    expect tab.texts(css(".above li"))[1] == "1 Ledger schema migration Verified 51 credits"
    expect tab.texts(css(".aboard .badge")) == ["Verified"]
    expect tab.texts(css(".block"))[1] == "16 h"
    tab.click("The original result")
    expect tab.texts(css(".above .title"))[1] == "Ledger schema migration"
    expect tab.texts(css(".block"))[1] == "10 h"
  })
}

test "a loser's sentence gives the hours that the verified changes leave, or all that's pulled" {
  play(() => {
    Shop { engineer, ann, .. } = closed_shop()
    _ = published_by(engineer, proposing(pulled: [5, 6], verified: [1, 2, 3], hours: 30))
    tab = ann.open_tab("/")
    expect sentence_for(tab, "Gift cards")
      == "No backing could have got it aboard: it takes 8 hours, and the verified changes leave 6."
    expect sentence_for(tab, "Delivery alerts")
      == "No backing could have got it aboard: it takes 9 hours with its unverified prerequisites, and the verified changes leave 6."
    expect sentence_for(tab, "Holiday gift finder")
      == "No backing could have got it aboard: it needs Search index rebuild and Typo-tolerant search, which were pulled."

    _ = published_by(engineer, proposing(pulled: List.filled_by(12, at => at + 1)))
    tab.reload()
    expect tab.is_visible("Nothing that the teams backed fits in 40 hours without a pulled change.")
    expect tab.is_visible("Ledger schema migration was marked pulled, in place of verified.")
  })
}

test "Results shows the latest recount once the next auction has started" {
  play(() => {
    Shop { engineer, ann, .. } = closed_shop()
    _ = published_by(engineer, proposing(hours: 46))
    engineer.send(Server.closing.start_next(1))
    tab = ann.open_tab("/results")
    expect tab.has_text(css(".list li"), "Recount 1")
    tab.click("The year's final release")
    expect tab.is_visible("Delivery alerts came aboard. Nothing left.")
    expect tab.texts(css(".counts a")) == ["The original result"]
  })
}

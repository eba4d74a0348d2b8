// Follows the example in README.md through the page. Change the two together.
import test_tabs { css, open_tab }
import server/scenarios { checkpoint }
import ./main { play }
import ./helpers/accounts { sign_in_by_form }
import ./helpers/counts { bills, sentence_for }
import ./helpers/mailbox { mailed_code }

fn seal_by_link(name: Str, code: Str, bids: [(Str, Int)]) {
  tab = open_tab("/reset#{code}", browser: "private")
  tab.type("Password", "a-password")
  tab.click("Set password")
  tab.click("Sign in with it")
  sign_in_by_form(tab, name, "a-password")
  for (title, credits) in bids { tab.type("Credits on {title}", "{credits}") }
  tab.click("Seal bids")
  tab.close()
}

test "the README's example runs as it's shown" with scenarios, test_tabs {
  play(() => {
    (office, since) = (open_tab("/"), checkpoint())
    sign_in_by_form(office, "engineer", "a-password")
    office.click("Load 12 sample candidates")
    office.click("People")
    for (name, team) in [("ann", "Checkout"), ("bo", "Mobile")] {
      office.type("Their name", name)
      office.type("Their email", "{name}@example.com")
      office.type("Their team", team)
      office.click("Invite")
    }

    office.click("Auction")
    office.click("Open the bidding")
    expect office.screen().contains("Nobody can sign in to bid for")
    office.type("Bidding closes at", "2027-03-02T17:00")
    office.click("Open it")

    seal_by_link("ann", mailed_code("ann", since), [("One-click checkout", 60), ("Gift cards", 40)])
    seal_by_link("bo", mailed_code("bo", since), [("Offline basket", 70), ("Dark mode", 30)])
    office.click("Close now")
    office.click("Close and count")

    expect office.texts(css(".aboard strong"))
      == ["Offline basket", "Gift cards", "Dark mode", "Ledger schema migration"]
    expect office.screen().contains("takes 39 of the 40 hours, and is backed by 140 of")
    expect bills(office).map(it => it.paid) == [40, 100, 0, 0]
    expect sentence_for(office, "One-click checkout")
      == "10 more credits would have got it aboard, along with Payments library upgrade, in place of Gift cards and Dark mode."
  })
}

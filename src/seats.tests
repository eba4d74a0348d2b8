import test_tabs { css, role }
import server/scenarios { TestClient, checkpoint }
import ./account { joined, mailed_code, signed_in }
import ./auction { open_for }
import ./bids { bid }
import ./candidates { current }
import ./closing
import ./main { play }
import ./people { answered, id_of, invitation, invited }
import ./results
import ./samples
import ./terms

with scenarios

// Ann is on Checkout, Bo is on Mobile, and Cy has no team. Platform is empty, and Search has only
// an unanswered invitation to typo@example.com, whose link has `typo_code`.
pub data Shop {
  engineer: TestClient,
  ann: TestClient,
  bo: TestClient,
  cy: TestClient,
  typo_code: Text,
}

// The samples are loaded, and bidding hasn't opened.
pub fn shop() -> Shop {
  engineer = signed_in("engineer")
  engineer.send(Server.samples.load())
  Shop {
    engineer,
    ann: invited("ann", team_id(engineer, "Checkout")).0,
    bo: invited("bo", team_id(engineer, "Mobile")).0,
    cy: joined("cy"),
    typo_code: invitation(engineer, "typo", team_id(engineer, "Search")),
  }
}

pub fn team_id(client: TestClient, name: Str) -> Text {
  copy (current(client).teams.first_where(it => it.name == name) else panic("no such team")).id
}

pub fn bid_on_first_sample(member: TestClient, credits: terms.Credits) {
  bid(member, List.filled_by(12, at => if at == 0 { credits } else { 0 }))
}

test "a team whose only invitation was mistyped is warned of, and can still bid" with test_tabs {
  play(() => {
    Shop { engineer, typo_code, .. } = shop()
    office = engineer.open_tab("/")
    office.click("Open the bidding")
    expect office.texts(css("dialog .warning"))
      == ["Nobody can sign in to bid for Platform and Search."]
    office.type("Bidding closes at", "2027-03-03T17:00")
    office.click("Open it")

    office.click("People")
    office.click("Manage typo@example.com")
    office.click("Withdraw invitation")
    expect answered("typo", typo_code) fails e and e.code == "bad_code"

    since = checkpoint()
    office.type("Their name", "dee")
    office.type("Their email", "dee@example.com")
    office.type("Their team", "Search")
    office.click("Invite")
    bid_on_first_sample(answered("dee", mailed_code("dee", since)), 40)

    seating = Server.seats.assign(id_of(engineer, "cy"), team_id(engineer, "Search"))
    expect engineer.send(seating) fails e and e.kind is :forbidden
    engineer.send(Server.closing.close_now(1, []))
    expect engineer.send(Server.results.one(1)).bills.map(it => (Text(it.team.name), it.pledged))
      == [("Checkout", 0), ("Mobile", 0), ("Platform", 0), ("Search", 40)]
  })
}

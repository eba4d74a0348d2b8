// The auctions that scenes begin from, with their people.
import calls { Edit }
import server/scenarios { TestClient }
import ../auction
import ../candidates
import ../listing { Settings }
import ../samples
import ../teams
import ./accounts { invitation, invited, joined, signed_in }
import ./auctions { bid, change, close_early, current, open_for }
import ./membership { team_id }

// ## Five candidates and two teams

// Ann is on Red, and Bo is on Blue.
pub data Cast { engineer: TestClient, ann: TestClient, bo: TestClient }

// There are 10 hours, and each team has 100 credits for these:
//
//     1 Migration  4 hours
//     2 Checkout   5 hours, needs 1
//     3 Search     6 hours
//     4 Typo fix   1 hour
//     5 Rewrite    7 hours, needs 1
pub fn prepared() -> Cast {
  engineer = signed_in("engineer")
  (ann, _) = invited("ann", engineer.send(Server.teams.add("Red")))
  (bo, _) = invited("bo", engineer.send(Server.teams.add("Blue")))
  settings = Settings { title: "Release 9", hours: 10, credits: 100 }
  _ = engineer.send(Server.auction.change_settings(Edit.of(current(engineer).settings, settings)))
  list_candidates(engineer)
  Cast { engineer, ann, bo }
}

pub fn list_candidates(engineer: TestClient) {
  migration = engineer.send(Server.candidates.add(change("Migration", 4)))
  for details in [
    change("Checkout", 5, [migration]),
    change("Search", 6),
    change("Typo fix", 1),
    change("Rewrite", 7, [migration]),
  ] {
    _ = engineer.send(Server.candidates.add(details))
  }
}

// The same as `prepared`, with bidding open for an hour.
pub fn bidding() -> Cast {
  cast = prepared()
  open_for(cast.engineer, 1h)
  cast
}

// Migration, Checkout and Typo fix fill the 10 hours with 15 + 50 + 8 = 73 credits. The best set
// with Search has Migration too, and 15 + 45 = 60 credits for the same hours. It loses a tie, since
// number 2 is in the other set, so Search is 14 short. Rewrite needs 11 hours.
pub fn contested() -> Cast {
  cast = bidding()
  bid(cast.ann, [10, 50, 0, 3, 30])
  bid(cast.bo, [5, 0, 45, 5, 0])
  cast
}

// ## The samples

// Ann is on Checkout, Bo is on Mobile, and Cy has no team. Platform is empty, and Search has only
// an unanswered invitation to typo@example.com, whose link has `typo_code`.
pub data Shop {
  engineer: TestClient,
  ann: TestClient,
  bo: TestClient,
  cy: TestClient,
  typo_code: Text,
}

// The samples are loaded, and bidding hasn't opened.
pub fn shop() -> Shop {
  engineer = signed_in("engineer")
  engineer.send(Server.samples.load())
  Shop {
    engineer,
    ann: invited("ann", team_id(engineer, "Checkout")).0,
    bo: invited("bo", team_id(engineer, "Mobile")).0,
    cy: joined("cy"),
    typo_code: invitation(engineer, "typo", team_id(engineer, "Search")),
  }
}

// The same, with someone on every team who can bid: Al on Checkout too, Di on Platform and Sam on
// Search. `signed_in` gives their clients.
pub fn full_shop() -> Shop {
  people = shop()
  for (name, team) in [("al", "Checkout"), ("di", "Platform"), ("sam", "Search")] {
    _ = invited(name, team_id(people.engineer, team))
  }

  people
}

// The samples have 40 hours, and have closed with the example's bids.
pub fn closed_shop() -> Shop {
  people = full_shop()
  open_for(people.engineer, 1h)
  bid(people.ann, [10, 5, 55, 16, 0, 0, 0, 0, 0, 0, 14, 0])
  bid(people.bo, [6, 0, 0, 0, 0, 0, 0, 5, 34, 35, 0, 20])
  bid(signed_in("di"), [35, 18, 0, 0, 12, 0, 0, 22, 0, 0, 3, 0])
  bid(signed_in("sam"), [0, 0, 0, 0, 15, 48, 37, 0, 0, 0, 0, 0])
  close_early(people.engineer)
  people
}

// Ann sealed 100 on Dark mode in a round that was called off. In the second she sealed 30 on Gift
// cards, and Bo 50 on Offline basket and 20 on Dark mode.
pub fn closed_second_round() -> Shop {
  people = shop()
  open_for(people.engineer, 1h)
  bid(people.ann, [0, 0, 0, 0, 0, 0, 0, 0, 0, 0, 0, 100])
  people.engineer.send(Server.auction.call_off(1))
  open_for(people.engineer, 1h)
  bid(people.ann, [0, 0, 0, 30, 0, 0, 0, 0, 0, 0, 0, 0])
  bid(people.bo, [0, 0, 0, 0, 0, 0, 0, 0, 0, 50, 0, 20])
  close_early(people.engineer, number: 2)
  people
}

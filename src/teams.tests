import test_tabs { css }
import server/scenarios
import ./account
import ./main { play }
import ./helpers/accounts { invited, signed_in }
import ./helpers/auctions { current }
import ./helpers/casts { shop }

with scenarios

test "the engineer adds teams, but not two with one name" with test_tabs {
  play(() => {
    tab = signed_in("engineer").open_tab("/teams")
    for name in ["Search", "Mobile", " search"] {
      tab.type("New team", name)
      tab.click("Add team")
    }

    expect tab.is_visible("There's already a team with that name.")
    expect tab.texts(css("main h2")) == ["Search", "Mobile"]
  })
}

test "the engineer renames a team, and removing it leaves its members waiting" with test_tabs {
  play(() => {
    engineer = signed_in("engineer")
    (ann, _) = invited("ann", engineer.send(Server.teams.add("Red")))
    _ = engineer.send(Server.teams.add("Blue"))
    tab = engineer.open_tab("/teams")
    tab.click("Rename Red")
    tab.type("Team name", "Blue")
    tab.click("Save")
    expect tab.has_text(css("main"), "There's already a team with that name.")
    tab.type("Team name", "Rose")
    tab.click("Save")
    expect ann.send(Server.account.me()).team?.name == "Rose"

    tab.click("Remove Rose")
    tab.click("Remove")
    expect tab.texts(css("main h2")) == ["Blue"]
    expect ann.send(Server.teams.list()) fails e and e.message == "You aren't on a team yet."
  })
}

test "eight teams have eight colors, the ninth shares one, and a removed team's is used again" {
  play(() => {
    engineer = shop().engineer
    for number in 5..=9 {
      _ = engineer.send(Server.teams.add(TeamName("Team {number}")))
    }

    all = copy current(engineer).teams
    (checkout, platform, ninth) = (all[0], all[2], all[8])
    expect [checkout.name, platform.name, ninth.name] == ["Checkout", "Platform", "Team 9"]
    expect Set.of(all[..8].map(team => team.color)).size == 8 and ninth.color == checkout.color

    engineer.send(Server.teams.remove(Seen.of(platform)))
    ops = engineer.send(Server.teams.add("Ops"))
    expect current(engineer).teams.first_where(team => team.id == ops)?.color == platform.color
  })
}

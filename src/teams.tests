import test_tabs { css }
import server/scenarios { becomes_true, wait }
import ./account
import ./main { play }
import ./people
import ./seats
import ./helpers/accounts { id_of, invited, joined, signed_in }
import ./helpers/auctions { current }
import ./helpers/casts { shop }
import ./helpers/membership { accepting }

with scenarios

test "the engineer adds teams, but not two with one name" with test_tabs {
  play(() => {
    tab = signed_in("engineer").open_tab("/teams")
    for name in ["Search", "Mobile", " search"] {
      tab.type("New team", name)
      tab.click("Add team")
    }

    expect tab.is_visible("There's already a team with that name.")
    expect tab.texts(css("main h2")) == ["Search", "Mobile"]
  })
}

test "the engineer renames a team, and removing it leaves its members waiting" with test_tabs {
  play(() => {
    engineer = signed_in("engineer")
    (ann, _) = invited("ann", engineer.send(Server.teams.add("Red")))
    _ = engineer.send(Server.teams.add("Blue"))
    tab = engineer.open_tab("/teams")
    tab.click("Rename Red")
    tab.type("Team name", "Blue")
    tab.click("Save")
    expect tab.has_text(css("main"), "There's already a team with that name.")
    tab.type("Team name", "Rose")
    tab.click("Save")
    expect ann.send(Server.account.me()).team?.name == "Rose"

    tab.click("Remove Rose")
    tab.click("Remove")
    expect tab.texts(css("main h2")) == ["Blue"]
    expect ann.send(Server.teams.list()) fails e and e.message == "You aren't on a team yet."
  })
}

test "a newcomer waits until the engineer puts them on a team" with test_tabs {
  play(() => {
    (engineer, newcomer) = (signed_in("engineer"), joined("ann").open_tab("/"))
    expect newcomer.is_visible("You aren't on a team yet") and not newcomer.is_visible("Teams")
    _ = engineer.send(Server.teams.add("Red"))
    office = engineer.open_tab("/people")
    expect office.is_visible("Needs a team")
    office.click("Manage ann@example.com")
    office.click("Put on Red")
    expect becomes_true(5s, () => newcomer.is_visible("Teams"))
  })
}

test "a member adds a colleague, but can't take someone from another team" with test_tabs {
  play(() => {
    engineer = signed_in("engineer")
    (ann, _) = invited("ann", engineer.send(Server.teams.add("Red")))
    (_, cy) = (invited("bo", engineer.send(Server.teams.add("Blue"))), joined("cy"))
    tab = ann.open_tab("/teams")
    for name in ["bo", "di", "engineer", "Cy"] {
      tab.type("A colleague's email", "{name}@example.com")
      tab.click("Add to your team")
      expect tab.is_visible("Nobody with that address is waiting for a team.") == (name != "Cy")
    }

    cy.send(accepting(cy))
    wait(5s)
    expect tab.texts(css("main li small")).sorted() == ["ann@example.com", "cy@example.com"]
    expect tab.is_visible("bo")
  })
}

test "nobody is both an engineer and on a team" {
  play(() => {
    engineer = signed_in("engineer")
    red = engineer.send(Server.teams.add("Red"))
    (_, ann_id) = invited("ann", red)
    expect engineer.send(Server.people.set_role(ann_id, :engineer)) fails e and e.kind is :invalid
    expect engineer.send(Server.seats.assign(id_of(engineer, "engineer"), red)) fails e
      and e.kind is :invalid
  })
}

test "eight teams have eight colors, the ninth shares one, and a removed team's is used again" {
  play(() => {
    engineer = shop().engineer
    for number in 5..=9 {
      _ = engineer.send(Server.teams.add(TeamName("Team {number}")))
    }

    all = copy current(engineer).teams
    (checkout, platform, ninth) = (all[0], all[2], all[8])
    expect [checkout.name, platform.name, ninth.name] == ["Checkout", "Platform", "Team 9"]
    expect Set.of(all[..8].map(team => team.color)).size == 8 and ninth.color == checkout.color

    engineer.send(Server.teams.remove(Seen.of(platform)))
    ops = engineer.send(Server.teams.add("Ops"))
    expect current(engineer).teams.first_where(team => team.id == ops)?.color == platform.color
  })
}

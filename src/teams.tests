import test_tabs { css }
import server/scenarios
import ./account { signed_in }
import ./main { play }

test "the engineer adds teams, but not two with one name" with scenarios, test_tabs {
  play(() => {
    tab = signed_in("engineer").open_tab("/")
    for name in ["Search", "Mobile", " search"] {
      tab.type("New team", name)
      tab.click("Add team")
    }

    expect tab.is_visible("There's already a team with that name.")
    expect tab.texts(css("main li")) == ["Search", "Mobile"]
  })
}

import test_tabs { BrowserTab, css, role }
import server/scenarios { TestClient, becomes_true }
import ./auction
import ./closing
import ./main { play }
import ./samples
import ./teams
import ./helpers/accounts { invited, joined, second_engineer, signed_in }
import ./helpers/auctions { change, close_early, current, open_for }
import ./helpers/casts { shop }

with scenarios

test "a team sees the list but can't change it, and a newcomer sees nothing" {
  play(() => {
    engineer = signed_in("engineer")
    (ann, _) = invited("ann", engineer.send(Server.teams.add("Red")))
    base = engineer.send(Server.candidates.add(change("Base", 3)))
    _ = engineer.send(Server.candidates.add(change("Top", 4, [base, base])))
    expect current(ann).candidates.map(it => (it.number, it.total_hours, it.needs.size))
      == [(1, 3, 0), (2, 7, 1)]
    expect ann.send(Server.candidates.add(change("Mine", 1))) fails e and e.kind is :forbidden
    expect joined("mal").send(Server.auction.current()) is none
  })
}

test "a change can't need itself, or one that has gone, and stays while another needs it" {
  play(() => {
    engineer = signed_in("engineer")
    base = engineer.send(Server.candidates.add(change("Base", 3)))
    top = engineer.send(Server.candidates.add(change("Top", 4, [base])))
    circle = Edit.of(change("Base", 3), change("Base", 3, [each(copy base, copy top)]))
    expect engineer.send(Server.candidates.update(base, circle)) fails e
      and e.message == "That would make this change its own prerequisite."
    expect engineer.send(Server.candidates.remove(base, Seen.of("Base"))) fails e
      and e.message == "“Top” needs this change. Edit or remove that one first."

    engineer.send(Server.candidates.remove(top, Seen.of("Top")))
    expect engineer.send(Server.candidates.add(change("Late", 1, [top]))) fails e
      and e.message == "One of those prerequisites has been removed."
  })
}

test "the list takes twenty candidates, and no more" {
  play(() => {
    engineer = signed_in("engineer")
    for number in 1..=20 {
      _ = engineer.send(Server.candidates.add(change("Change {number}", 1)))
    }

    expect engineer.send(Server.candidates.add(change("Too many", 1))) fails e
      and e.message.contains("up to 20 candidates")
  })
}

test "a candidate outlives its team, and can still be edited" {
  play(() => {
    engineer = signed_in("engineer")
    team_id = engineer.send(Server.teams.add("Red"))
    id = engineer.send(Server.candidates.add(Details { ..change("Base", 3), team_id }))
    engineer.send(Server.teams.remove(Seen.of(current(engineer).teams[0])))
    _ = engineer.send(Server.candidates.update(id, Edit.of(change("Base", 3), change("Base", 5))))
    expect current(engineer).candidates[0].hours == 5
  })
}

// ## Through the page

test "the engineer sets the terms, and a team watches them change" with test_tabs {
  play(() => {
    engineer = signed_in("engineer")
    ann = invited("ann", engineer.send(Server.teams.add("Red"))).0.open_tab("/")
    expect ann.is_visible("The release engineer hasn't listed any yet.")

    tab = engineer.open_tab("/")
    tab.click("Set hours and credits")
    tab.type("Hours to verify in", "0")
    tab.click("Save")
    expect tab.is_visible("Enter a whole number of hours, from 1 to 9,999.")
    tab.type("Hours to verify in", "12")
    tab.type("Credits for each team", "50")
    tab.click("Save")

    add_by_form(tab, "Base", 3)
    tab.click("Save")
    add_by_form(tab, "Top", 4)
    tab.type("Written by", "Red")
    tab.type("Prerequisites", "ba")
    tab.click(role(:option, "Base"))
    tab.click("Save")

    expect becomes_true(5s, () => ann.texts(css(".stats dd")) == ["12", "7", "1", "50"])
    expect ann.texts(css("tbody tr:last-child td")) == ["2 Top", "Red", "1 Base", "4", "7"]
    expect ann.is_visible("The tie rule") and not ann.is_visible("Add a candidate")
  })
}

// Their table has no way to a second page, so this fails if the limit outgrows the first.
test "the longest list of candidates is shown whole" with test_tabs {
  play(() => {
    (engineer, titles) =
      (signed_in("engineer"), List.filled_by(max_candidates, at => Title("Change {at}")))
    for title in titles { _ = engineer.send(Server.candidates.add(change(title, 1))) }
    expect engineer.open_tab("/").texts(css("tbody strong")) == titles.map(title => Text(title))
  })
}

fn add_by_form(tab: BrowserTab, title: Str, hours: Int) {
  tab.click("Add a candidate")
  tab.type("Title", title)
  tab.type("Hours to verify", "{hours}")
}

test "the engineer loads the samples once, and edits and removes some" with test_tabs {
  play(() => {
    engineer = signed_in("engineer")
    tab = engineer.open_tab("/")
    tab.click("Load 12 sample candidates")
    expect tab.texts(css(".stats dd")) == ["40", "90", "4", "100"]
    expect engineer.send(Server.samples.load()) fails e and e.kind is :invalid

    tab.click("Remove Gift cards")
    tab.click("Remove")
    tab.click("Edit Holiday gift finder")
    tab.type("Hours to verify", "12")
    tab.click("Save")
    finder = copy current(engineer).candidates[5]
    expect (finder.title, finder.needs[0], finder.total_hours) == ("Holiday gift finder", 5, 25)
    expect finder.team?.name == "Search"
  })
}

// ## Titles

const title_is_taken = "There's already a candidate with that title."

fn has_refused_title(tab: BrowserTab) -> Bool {
  tab.texts(css(".field-error")) == [title_is_taken]
    and tab.attribute("Title", "aria-invalid") == "true"
}

test "another candidate's title is refused at its field, until the next auction" with test_tabs {
  play(() => {
    engineer = shop().engineer
    tab = engineer.open_tab("/")
    add_by_form(tab, "ledger schema migration", 3)
    tab.click("Save")
    expect has_refused_title(tab)
    tab.click("Cancel")

    tab.click("Edit Gift cards")
    tab.type("Title", "ledger schema migration")
    tab.click("Save")
    expect has_refused_title(tab)
    tab.click("Cancel")

    tab.click("Edit Ledger schema migration")
    tab.type("Hours to verify", "11")
    tab.click("Save")
    listed = copy current(engineer).candidates
    expect (listed.size, listed[0].hours, listed[3].title) == (12, 11, "Gift cards")

    open_for(engineer, 1h)
    close_early(engineer)
    engineer.send(Server.closing.start_next(1))
    _ = engineer.send(Server.candidates.add(change("ledger schema migration", 3)))
  })
}

// Titles in one group differ only in case, in the spaces at their ends, or in how é was typed.
table Spelling | title: Title       | group: Int {
  plain        | "Café menu"        | 1
  shouted      | "CAFÉ MENU"        | 1
  padded       | " café menu\u{a0}" | 1
  decomposed   | "Cafe\u{301} menu" | 1
  unaccented   | "Cafe menu"        | 2
}

test "a title is refused just when it matches another's, as a team's name is" {
  (first, second) =
    (Spelling.all[each(0..Spelling.all.size)], Spelling.all[each(0..Spelling.all.size)])
  is_renaming = each(false, true)
  play(() => {
    engineer = signed_in("engineer")
    id = engineer.send(Server.candidates.add(change(first.title, 1)))
    other = engineer.send(Server.candidates.add(change("Other", 1)))
    reply = if is_renaming {
      engineer.post_call(
        Server.candidates.update(other, Edit.of(change("Other", 1), change(second.title, 1)))
      )
    } else {
      engineer.post_call(Server.candidates.add(change(second.title, 1)))
    }

    expect reply.status() == (if first.group == second.group { 400 } else { 200 })

    // A candidate doesn't clash with itself.
    if first.group == second.group {
      _ = engineer.send(
        Server.candidates.update(id, Edit.of(change(first.title, 1), change(second.title, 2)))
      )
    }
  })
}

test "either of a pair that an earlier release saved can keep its title, or take a free one" {
  pair: terms.Candidates = [
    Candidate { id: "first", title: "Top", hours: 1 },
    Candidate { id: "second", title: "top", hours: 1 },
  ]

  check_title_is_free(pair, "first", "Top")
  check_title_is_free(pair, "second", each("top", "Other"))
  expect check_title_is_free(pair, "second", "Top") fails e and e.field == "title"
}

// ## Prerequisites that are typed and not picked

fn has_refused_prerequisites(tab: BrowserTab) -> Bool {
  tab.texts(css(".field-error")) == ["Pick a change from the list, or clear this text."]
    and tab.attribute("Prerequisites", "aria-invalid") == "true"
}

test "a new change isn't saved until the prerequisite that was typed is picked" with test_tabs {
  play(() => {
    engineer = shop().engineer
    tab = engineer.open_tab("/")
    add_by_form(tab, "Dark mode for tablets", 2)
    tab.type("Prerequisites", "Dark mode")
    tab.press("tab")
    tab.click("Save")
    expect current(engineer).candidates.size == 12 and has_refused_prerequisites(tab)
    expect ["Title", "Hours to verify", "Prerequisites"].map(field => tab.value(field))
      == ["Dark mode for tablets", "2", "Dark mode"]

    tab.press_in("Prerequisites", "down")
    tab.click(role(:option, "Dark mode"))
    expect tab.count(css(".field-error")) == 0
    tab.click("Save")
    added = copy current(engineer).candidates[12]
    expect (added.number, added.total_hours) == (13, 9) and added.needs == [12]
  })
}

test "an edit isn't saved while Prerequisites holds text, and spaces don't count" with test_tabs {
  play(() => {
    engineer = shop().engineer
    tab = engineer.open_tab("/")
    tab.click("Edit Gift cards")
    tab.type("Hours to verify", "9")
    tab.type("Prerequisites", "pay")
    tab.click("Save")
    expect current(engineer).candidates[3].hours == 8 and has_refused_prerequisites(tab)

    tab.type("Prerequisites", "  ")
    tab.click("Save")
    edited = copy current(engineer).candidates[3]
    expect edited.hours == 9 and edited.needs == [1]
  })
}

// These are a whole title, part of several, one that Gift cards already needs, none, and spaces.
const typings: List<Text> = ["Dark mode", "ar", "Ledger schema migration", " zz ", " \u{a0}"]

type Move = pick | pick_and_retype | dismiss_list | erase | remove_chip | leave

fn make_move(tab: BrowserTab, move: Move, typed: Str) {
  match move {
    :pick | :pick_and_retype => {
      tab.press("down")
      if tab.texts(role(:option)).has("Dark mode") { tab.click(role(:option, "Dark mode")) }
      if move is :pick_and_retype { tab.type("Prerequisites", typed) }
    }
    :dismiss_list => if tab.attribute("Prerequisites", "aria-expanded") == "true" {
      tab.press("escape")
    }
    :erase => for _ in typed.chars { tab.press("backspace") }
    :remove_chip => for title in chips(tab) { tab.press_in("Remove: {title}", "enter") }
    :leave => tab.press("tab")
  }
}

fn chips(tab: BrowserTab) -> List<Text> {
  tab.texts(css(".chip")).map(chip => Text(chip.replace("×", "").trim()))
}

// This goes by what's on the screen, and not by what the page remembers of it.
test "whatever is done under Prerequisites, a change is saved with just those that its form shows"
    with test_tabs {
  set_time_limit(2m)
  (is_new, typed) = (each(false, true), typings[each(0..typings.size)])
  move = Move.all[each(0..Move.all.size)]
  play(() => {
    engineer = signed_in("engineer")
    engineer.send(Server.samples.load())
    (tab, before) = (engineer.open_tab("/"), current(engineer).candidates)
    if is_new { add_by_form(tab, "New", 1) } else { tab.click("Edit Gift cards") }
    tab.type("Prerequisites", typed)
    make_move(tab, move, typed)

    (shown, has_text) = (chips(tab), not tab.value("Prerequisites").is_blank())
    tab.press_in("Title", "enter")
    if has_text {
      expect current(engineer).candidates == before and has_refused_prerequisites(tab)
      tab.type("Prerequisites", "")
      tab.press_in("Title", "enter")
    }

    after = copy current(engineer).candidates
    needs = after[if is_new { 12 } else { 3 }].needs.map(number => Text(after[number - 1].title))
    expect needs.sorted() == shown.sorted() and not tab.is_visible("Save")
  })
}

// ## Changes that are removed while a form is open

fn remove_by(engineer: TestClient, title: Str) {
  listed = current(engineer).candidates.first_where(it => it.title == title) else panic("no such")
  engineer.send(Server.candidates.remove(listed.id, Seen.of(listed.title)))
}

test "a form says when another engineer has removed its prerequisite, or its change"
    with test_tabs {
  play(() => {
    (engineer, eve) = (shop().engineer, second_engineer("eve").0)
    tab = engineer.open_tab("/")
    tab.click("Edit Gift cards")
    tab.type("Prerequisites", "Dark")
    tab.click(role(:option, "Dark mode"))
    remove_by(eve, "Dark mode")
    expect becomes_true(5s, () => chips(tab) == ["Ledger schema migration", "(removed)"])
    tab.click("Save")
    expect tab.has_text(role(:dialog), "One of those prerequisites has been removed.")

    tab.press_in("Remove: (removed)", "enter")
    tab.click("Save")
    expect not tab.is_visible("Save") and current(engineer).candidates[3].needs == [1]

    tab.click("Edit Refund rounding fix")
    remove_by(eve, "Refund rounding fix")
    expect becomes_true(5s, () => tab.has_text(role(:dialog), "That change has been removed."))
  })
}

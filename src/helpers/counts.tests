// Reading an auction's counts, and recounting it.
import test_tabs { BrowserTab, css }
import server/scenarios { TestClient }
import ../recount { Reason }
import ../recounting { Line, Proposal }
import ../report { Report }
import ../results { Published }
import ../samples
import ../terms { Hours }
import ./auctions { current }

pub fn latest_for(client: TestClient) -> Published { client.send(Server.results.one(1)) }

// The winners' numbers, hours and credits.
pub fn won(report: Report) -> (List<Int>, Int, Int) {
  aboard = report.standings.filter(it => it.verdict is :aboard)
  (
    aboard.map(it => it.change.number),
    aboard.sum(it => it.change.hours),
    aboard.sum(it => it.credits),
  )
}

// What each team pays.
pub fn paid(report: Report) -> List<Int> { report.bills.map(bill => bill.paid) }

// The samples with these marks. `ledger` is the hours of change 1.
pub fn proposing(
  pulled: List<Int> = [],
  verified: List<Int> = [],
  hours: Hours = 40,
  ledger: Hours = 10,
) -> Proposal {
  lines = List.filled_by(12, at => Line {
    number: at + 1,
    hours: if at == 0 { ledger } else { samples.candidates[at].hours },
    is_pulled: pulled.has(at + 1),
    is_verified: verified.has(at + 1),
  })

  Proposal { hours, lines }
}

// The current auction's latest count, with nothing changed.
pub fn as_it_stands(engineer: TestClient) -> Proposal {
  report = copy engineer.send(Server.recounting.latest(current(engineer).number)).report
  lines = report.standings.map(it => Line {
    number: it.change.number,
    hours: it.change.hours,
    is_pulled: it.mark is :pulled,
    is_verified: it.mark is :verified,
  })

  Proposal { hours: report.settings.hours, lines }
}

// Publishes it, and checks that everyone then reads what she previewed.
pub fn published_by(
  engineer: TestClient,
  proposal: Proposal,
  reason: Reason = "Why not",
) -> Report {
  began_from = latest_for(engineer).which
  shown = engineer.send(Server.recounting.preview(1, began_from, proposal))
  engineer.send(Server.recounting.publish(1, began_from, proposal, reason))
  after = latest_for(engineer)
  expect after.which == began_from + 1 and current(engineer).phase == :closed(after)
  expect after.report == shown.report and after.notice?.differences == shown.differences
  shown.report
}

// ## Through the page

pub data ShownBill { team: Text, pledged: Int, paid: Int, kept: Int }

// The rows of the table of what each team pays.
pub fn bills(tab: BrowserTab) -> List<ShownBill> {
  tab.texts(css("[aria-label='What each team pays'] tbody td")).chunks(4).map(row => {
    ShownBill { team: row[0], pledged: figure(row[1]), paid: figure(row[2]), kept: figure(row[3]) }
  })
}

fn figure(cell: Str) -> Int {
  number = cell.to_int() else panic("a bill has a figure")
  expect cell == "{number}"
  number
}

pub fn sentence_for(tab: BrowserTab, title: Str) -> Text {
  at = tab.texts(css(".behind strong")).find(title) else panic("it isn't left behind")
  copy tab.texts(css(".behind .sentence"))[at]
}

// What the page says above the bar about the marks, the figures and the moves.
pub fn told_differences(tab: BrowserTab) -> List<Text> {
  tab.texts(css(".differences li, .differences .moves"))
}

pub fn form_tab(engineer: TestClient) -> BrowserTab {
  office = engineer.open_tab("/")
  office.click("Recount")
  office
}

pub fn press_publish(office: BrowserTab, reason: Str) {
  office.type("Reason for the recount", reason)
  office.click("Publish")
}

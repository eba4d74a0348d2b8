// The order in which a result is told, and its sentences.
import locale
import ../../src/count { Mark }
import ../../src/differences { Differences }
import ../../src/report { Report, Shortfall, Standing }

// The best-backed come first.
pub fn winners(report: Report) -> List<Standing> {
  report.standings.filter(it => it.verdict is :aboard).sorted_by(it => -it.credits)
}

// The nearest misses come first.
pub fn losers(report: Report) -> List<Standing> {
  report.standings
    .filter(it => it.verdict is not :aboard)
    .sorted_by(it => (it.verdict is not :short(_), credits_short(it)))
}

// This is 0 for a winner, and for a change that no credits could have helped.
pub fn credits_short(standing: Standing) -> Int {
  if standing.verdict is :short(shortfall) { shortfall.credits } else { 0 }
}

pub fn credits(count: Int) -> Text { count.with_noun("credit", "credits") }
pub fn hours(count: Int) -> Text { count.with_noun("hour", "hours") }

pub fn headline(report: Report) -> Text {
  (won, all) = (winners(report).size, report.standings.size)
  match won {
    0 => "No change makes the release"
    _ if won == all => "Every change makes the release"
    1 => "1 of {all} changes makes the release"
    else => "{won} of {all} changes make the release"
  }
}

pub fn summary(report: Report) -> Text {
  (aboard, pledged) = (winners(report), report.bills.sum(bill => bill.pledged))
  if pledged == 0 { return "No team placed a bid." }
  if aboard.is_empty() {
    is_any_pulled = report.standings.any(it => it.mark is :pulled)
    without = if is_any_pulled { " without a pulled change" } else { "" }
    return "Nothing that the teams backed fits in {hours(report.settings.hours)}{without}."
  }

  (used, behind) = (aboard.sum(it => it.change.hours), aboard.sum(it => it.credits))
  "The winning set takes {used.with_commas()} of the {hours(report.settings.hours)}, and is backed by {behind.with_commas()} of the {credits(pledged)} that were pledged."
}

// For a loser, how much more backing would have got it aboard. For a winner, what it carries.
pub fn sentence(report: Report, standing: Standing) -> Text {
  change = standing.change
  match standing.verdict {
    :aboard => needed_by(report, change.number)
    :short(shortfall) => near_miss(report, shortfall)
    :pulled => "It was pulled, so no backing could have got it aboard."
    :needs_pulled(numbers) => {
      were = if numbers.size == 1 { "was" } else { "were" }
      "No backing could have got it aboard: it needs {titles(report, numbers)}, which {were} pulled."
    }
    :no_room(needed, left) => {
      with_others = if needed > change.hours { " with its unverified prerequisites" } else { "" }
      "No backing could have got it aboard: it takes {hours(needed)}{with_others}, and the verified changes leave {left.with_commas()}."
    }
    :too_big => {
      with_others = if change.needs.is_empty() { "" } else { " with its prerequisites" }
      "No backing could have got it aboard: it takes {hours(change.total_hours)}{with_others}, and the release has {report.settings.hours.with_commas()}."
    }
  }
}

fn near_miss(report: Report, shortfall: Shortfall) -> Text {
  var words = if shortfall.lost_a_tie { "It lost only on the tie rule, so " } else { "" }
  words += "{shortfall.credits.with_noun("more credit", "more credits")} would have got it aboard"
  if not shortfall.joins.is_empty() { words += ", along with {titles(report, shortfall.joins)}" }
  if shortfall.displaces.is_empty() { return "{words}, in the hours that were spare." }
  "{words}, in place of {titles(report, shortfall.displaces)}."
}

fn needed_by(report: Report, number: Int) -> Text {
  dependents = winners(report).filter(it => it.change.needs.has(number)).map(it => it.change.number)
  if dependents.is_empty() { "" } else { "Needed by {titles(report, dependents)}." }
}

fn titles(report: Report, numbers: [Int]) -> Text {
  locale.list(numbers.map(number => report.standings[number - 1].change.title))
}

// ## Recounts

pub fn count_name(which: Int) -> Text {
  if which == 0 { "The original result" } else { "Recount {which}" }
}

// A sentence for each mark and figure that differs from the count before.
pub fn amendments(report: Report, changed: Differences) -> List<Text> {
  var sentences = List<Text>()
  if changed.old_hours is some(was) {
    sentences.push("The release {went(was, report.settings.hours)}.")
  }

  for it in changed.amendments {
    title = titles(report, [it.number])
    if it.was.mark != it.now.mark {
      sentences.push("{title} {marked(it.was.mark, it.now.mark)}.")
    }

    if it.was.hours != it.now.hours {
      sentences.push("{title} {went(it.was.hours, it.now.hours)}.")
    }
  }

  sentences
}

fn went(was: Int, now: Int) -> Text { "went from {hours(was)} to {now.with_commas()}" }

fn marked(was: Mark, now: Mark) -> Text {
  match (was, now) {
    (:unmarked, _) => "was marked {now.name}"
    (_, :unmarked) => "is no longer marked {was.name}"
    else => "was marked {now.name}, in place of {was.name}"
  }
}

pub fn moves(report: Report, changed: Differences) -> Text {
  (came, left) = (titles(report, changed.came_aboard), titles(report, changed.left))
  match (changed.came_aboard.is_empty(), changed.left.is_empty()) {
    (true, true) => "No change came aboard or left."
    (true, false) => "Nothing came aboard. {left} left."
    (false, true) => "{came} came aboard. Nothing left."
    (false, false) => "{came} came aboard. {left} left."
  }
}

// How a recount differs from the count before it.
import ./tally { Finding, Tally }

// A change whose mark or hours differ.
pub data Amendment { key number: Int, was: Finding, now: Finding }

// `old_hours` are the release's, if they differ. The last two have the changes' numbers.
pub data Differences {
  old_hours: Int?,
  amendments: List<Amendment>,
  came_aboard: List<Int>,
  left: List<Int>,
}

pub fn between(was: Tally, now: Tally) -> Differences {
  claim result.old_hours
    == (if was.basis.hours == now.basis.hours { none } else { some(was.basis.hours) })
  claim every at in 0..now.basis.findings.size {
    result.came_aboard.has(at + 1) == (now.fates[at] is :aboard and was.fates[at] is not :aboard)
      and result.left.has(at + 1) == (was.fates[at] is :aboard and now.fates[at] is not :aboard)
  }

  var amendments = List<Amendment>(), came_aboard = List<Int>(), left = List<Int>()
  for position, finding in now.basis.findings {
    (number, earlier) = (position + 1, was.basis.findings[position])
    if finding != earlier {
      amendments.push(Amendment { number, was: earlier, now: finding })
    }

    match (was.fates[position] is :aboard, now.fates[position] is :aboard) {
      (false, true) => came_aboard.push(number)
      (true, false) => left.push(number)
      else => {}
    }
  }

  old_hours = if was.basis.hours != now.basis.hours { some(Int(was.basis.hours)) } else { none }
  Differences { old_hours, amendments, came_aboard, left }
}

// Where things go on the bar of hours. Every place and width is a percentage of the whole graphic.
import ../../src/report { Report, Standing }
import ./wording

pub data Block { standing: Standing, start: F64, width: F64 }

pub fn Block.middle(self) -> F64 { @start + @width / 2.0 }
pub fn Block.number(self) -> Int { @standing.change.number }

// This joins a change to one of its prerequisites.
pub data Thread { dependent: Block, prerequisite: Block }

// The winners and any spare hours come before the `limit`, and the losers after it.
pub data BarLayout {
  limit: F64,
  aboard: List<Block>,
  spare_hours: Int,
  spare_width: F64,
  behind: List<Block>,
  is_squeezed: Bool,  // The losers are drawn at a smaller scale than the winners.
}

// The labels on each side of the limit run toward the other side, so both need some room.
const nearest_limit = 36.0
const farthest_limit = 68.0

pub fn lay_out(report: Report) -> BarLayout {
  (winners, losers) = (wording.winners(report), wording.losers(report))
  (capacity, lost_hours) = (F64(report.settings.hours), F64(hours_of(losers)))
  true_limit = 100.0 * capacity / (capacity + lost_hours)
  limit = true_limit.clamp(nearest_limit, farthest_limit)
  is_squeezed = true_limit < nearest_limit

  per_hour = limit / capacity
  spare_hours = report.settings.hours - hours_of(winners)
  BarLayout {
    limit,
    aboard: in_a_row(winners, 0.0, per_hour),
    spare_hours,
    spare_width: F64(spare_hours) * per_hour,
    behind: in_a_row(
      losers,
      limit,
      if is_squeezed { (100.0 - limit) / lost_hours } else { per_hour },
    ),
    is_squeezed,
  }
}

fn hours_of(standings: [Standing]) -> Int { standings.sum(it => it.change.hours) }

fn in_a_row(standings: [Standing], from: F64, per_hour: F64) -> List<Block> {
  var blocks = List<Block>(), start = from
  for standing in standings {
    width = F64(standing.change.hours) * per_hour
    blocks.push(Block { standing, start, width })
    start += width
  }

  blocks
}

pub fn BarLayout.threads(self) -> List<Thread> {
  blocks = @aboard + @behind
  blocks.flat_map(dependent => {
    blocks
      .filter(other => dependent.standing.change.needs.has(other.number()))
      .map(prerequisite => Thread { dependent, prerequisite })
  })
}

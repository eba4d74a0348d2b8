// How the deadline is told.
import locale

// This names the reader's time zone, since teams may be in several. Only the long style does that,
// and it has seconds, so its time of day is swapped for the short style's.
pub fn with_zone(at: Moment) -> Text {
  locale.date_time(at, time_style: :long)
    .replace(locale.moment_time(at, style: :medium), locale.moment_time(at, style: :short))
}

pub view Countdown(closes_at: Moment) {
  var now = Clock.now()

  task keep_up {
    loop {
      await sleep(10s)
      @now = Clock.now()
    }
  }

  <time>"in {time_left(closes_at - @now)}"</time>
}

// This has two units, since "1 day" alone could be almost two.
fn time_left(left: Duration) -> Text {
  if left < 1m { return "less than a minute" }
  total = (left + 30s).ms() / 1m.ms()
  (days, hours, minutes) = (total / (24 * 60), total / 60 % 24, total % 60)
  var units = List<Text>()
  if days > 0 { units.push(days.with_noun("day", "days")) }
  if hours > 0 { units.push(hours.with_noun("hour", "hours")) }
  if days == 0 and minutes > 0 { units.push(minutes.with_noun("minute", "minutes")) }
  units.join(" ")
}

expect time_left(each(47h, 47h - 2s, 47h + 59m)) == "1 day 23 hours"
expect time_left(48h + 5m) == "2 days"
expect time_left(24h - 1m) == "23 hours 59 minutes"
expect time_left(1h) == "1 hour"
expect time_left(61s) == "1 minute"
expect time_left(each(59s, -5s)) == "less than a minute"

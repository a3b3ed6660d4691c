// How the printed sheets word the things that they share.
import unicode
import ./ceremony { Ceremony, Group, seconds_per_day }
import ./cues { FinePace }
import ./plan { Plan }

pub fn heading(title: Str) -> Text { "{title}\n{"=".repeat(unicode.display_width(title))}\n" }

pub fn meters(count: Int) -> Text { "{count.with_commas()} m" }

// Groups are known by their place in the column, counted from 1.
pub fn label(plan: Plan, place: Size) -> Text { "No. {place + 1} {plan.groups[place].name}" }

pub fn kind(group: Group) -> Text {
  if group.is_nervous { "{group.kind.name} (nervous)" } else { group.kind.name }
}

pub fn speed(meters_per_minute: Int) -> Text { "{meters_per_minute.with_commas()} m/min" }

pub fn fine_speed(pace: FinePace) -> Text {
  "{pace.text().without_trailing_zeros().with_commas()} m/min"
}

// What a clock shows, so many days after the day of the start.
data Reading { days: Int, hour: Int, minute: Int, second: Int }

fn reading(ceremony: Ceremony, seconds_after_start: Int) -> Reading {
  claim 0 <= result.hour < 24 and 0 <= result.minute < 60 and 0 <= result.second < 60
  claim ((result.days * 24 + result.hour) * 60 + result.minute) * 60 + result.second
    == ceremony.start + seconds_after_start

  moment = ceremony.start + seconds_after_start
  second = moment.floor_mod(seconds_per_day)
  days = moment.floor_div(seconds_per_day)
  Reading { days, hour: second / 3600, minute: second / 60 % 60, second: second % 60 }
}

// Returns the time of day that's this many seconds after the start.
pub fn clock(ceremony: Ceremony, seconds_after_start: Int) -> Text {
  shown = reading(ceremony, seconds_after_start)
  time = "{shown.hour.zero_pad(2)}:{shown.minute.zero_pad(2)}:{shown.second.zero_pad(2)}"
  match shown.days {
    0 => time
    days => "{time} ({days.abs().with_noun("day")} {if days < 0 { "before" } else { "after" }})"
  }
}

// How the printed sheets word the things that they share.
import unicode
import ./ceremony { Group }
import ./plan { Plan }

pub fn heading(title: Str) -> Text { "{title}\n{"=".repeat(unicode.display_width(title))}\n" }

pub fn meters(count: Int) -> Text { "{count.with_commas()} m" }

// Groups are known by their place in the column, counted from 1.
pub fn label(plan: Plan, place: Size) -> Text { "No. {place + 1} {plan.groups[place].name}" }

pub fn kind(group: Group) -> Text {
  if group.is_nervous { "{group.kind.name} (nervous)" } else { group.kind.name }
}

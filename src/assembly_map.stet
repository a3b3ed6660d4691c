// Draws the route and its side streets, with each group where it waits.
import unicode
import ./ceremony { Ceremony, Group, Kind, Street, nearest_first }
import ./plan { Plan }
import ./wording { heading, label, meters }

// The most characters that the longest street takes. All streets are drawn to one scale.
const max_width = 32

pub fn draw(ceremony: Ceremony, plan: Plan) -> Text {
  longest = ceremony.streets.map(street => street.length).max() else panic("a plan has a street")
  scale = longest.ceil_div(max_width)
  var map = heading("Assembly map") + """
    The column marches up the page. One character of a street is {meters(scale)}.
    B band, H horses, C carriage, W walkers, ! nervous horses

    ===== START LINE
    | ^ |

    """

  for street in nearest_first(ceremony.streets) {
    map += draw_street(ceremony, plan, street, scale) + "| ^ |\n"
  }

  map
}

// Each group has a row of its own, so that even the shortest can be labeled.
fn draw_street(ceremony: Ceremony, plan: Plan, index: Size, scale: Int) -> Text {
  street = ceremony.streets[index]
  waiting = plan.waiting_in(index)
  used = waiting.sum(place => plan.groups[place].length)
  title = "|   | {street.name}: {meters(street.junction)} before the start line, "
    + "{used.with_commas()} of {meters(street.length)} used{describe_limits(street)}\n"
  if waiting.is_empty() { return title }

  width = street.length.ceil_div(scale)
  rows = waiting.map(place => {
    group = plan.groups[place]
    depth = plan.spots[place].depth
    from = depth / scale
    tail = depth + group.length
    to = if tail == street.length { width } else { max(tail / scale, from + 1) }
    bar = (" ".repeat(from) + symbol(group).repeat(to - from)).pad_end(width)
    row: List<Text> = ["|   <{bar}|", meters(depth), label(plan, place)]
    row
  })

  curb = "|   +{"-".repeat(width)}+\n"
  title + curb + unicode.format_table(rows, [:left, :right]) + curb
}

fn describe_limits(street: Street) -> Text {
  var text = ""
  if street.width is some(width) { text += ", {meters(width)} wide" }
  if street.admits is some(kinds) {
    text += ", admits " + Kind.all.filter(kind => kinds.has(kind)).map(kind => kind.name).join(", ")
  }

  text
}

fn symbol(group: Group) -> Str {
  if group.is_nervous { "!" } else { letter(group.kind) }
}

table letter(kind: Kind) -> Str {
  :band     => "B"
  :horses   => "H"
  :carriage => "C"
  :walkers  => "W"
}

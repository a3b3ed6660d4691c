// Reads the printed sheets back, as the people on the day do. It never sees the plan, so a test
// that uses it judges what's on paper against the marshal's file. A line that it can't read is a
// panic.
import ../ceremony { Ceremony, Group, Street }
import ../ceremony_file
import ../plan
import ../report
import ./parades

pub const too_many_streets =
  "! These are the safest streets that were found. There were too many to try them all."

pub data Printout { ceremony: Ceremony, text: Text }

pub fn print(ceremony: Ceremony) -> Printout {
  parsed = ceremony_file.parse(parades.file_of(ceremony)) catch e { panic("{e.message}") }
  planned = plan.make(parsed) catch _ { panic("this ceremony has a plan") }
  Printout { ceremony, text: report.render(parsed, planned) }
}

pub fn printouts(seed: u32) -> List<Printout> {
  parades.parades_of_every_sort(seed).map(each => print(each))
}

// Returns the lines of one sheet that aren't blank, or no lines if it wasn't printed.
pub fn Printout.sheet(self, title: Str) -> List<Text> {
  var lines = List<Text>(), current = ""
  for line in @text.lines() {
    if ["Warnings", "Order of march", "Assembly map", "Cue sheet", "Cue cards"].has(line) {
      current = line
    } else if current == title and not line.trim_chars("=").is_empty() {
      lines.push(line)
    }
  }

  lines
}

// Returns what stands in place of each _ of the pattern. A run of spaces counts as one.
pub fn fit(line: Str, pattern: Str) -> List<Text>? {
  pieces = pattern.split('_').list()
  squeezed = line.words().list().join(" ")
  var rest = try squeezed.strip_prefix(pieces[0]), fields = List<Text>()
  for piece in pieces[1..pieces.size - 1] {
    (field, after) = rest.cut_text(piece)
    fields.push(field)
    rest = try after
  }

  fields.push(try rest.strip_suffix(pieces[pieces.size - 1]))
  fields
}

pub fn fields(line: Str, pattern: Str) -> List<Text> {
  fit(line, pattern) else panic("{line} isn't like {pattern}")
}

pub fn number(text: Str) -> Int {
  text.replace(",", "").to_int() else panic("{text} isn't whole")
}

// Returns a printed time as seconds after the start.
pub fn Printout.seconds(self, time: Str) -> Int {
  var days = 0
  if fit(time, "_ (_ _ before)") is some(parts) { days = -number(parts[1]) }
  if fit(time, "_ (_ _ after)") is some(parts) { days = number(parts[1]) }
  clock = fields(time[..8], "_:_:_").map(part => number(part))
  if clock[0] > 23 or clock[1] > 59 or clock[2] > 59 { panic("{time} isn't on a clock") }
  ((days * 24 + clock[0]) * 60 + clock[1]) * 60 + clock[2] - @ceremony.start
}

// A row of the order of march, with the group and the street that it names in the file.
pub data Marcher { label: Text, index: Size, group: Group, offset: Int, street: Street }

pub fn Printout.marchers(self) -> List<Marcher> {
  var marchers = List<Marcher>()
  for line in @sheet("Order of march")[1..] {
    cells = fields(line.replace(" (nervous)", "!"), "_ G_ _ _ _ m _ m S_")
    index = Size(number(cells[1]))
    group = @ceremony.groups[index]
    expect number(cells[0]) == marchers.size + 1
    expect cells[2] == "{group.kind.name}{if group.is_nervous { "!" } else { "" }}"
    expect cells[3] == (group.rank.map(rank => "{rank}") else "-")
    expect number(cells[4]) == group.length
    marchers.push(Marcher {
      label: "No. {cells[0]} {group.name}",
      index,
      group,
      offset: number(cells[5]),
      street: @ceremony.streets[number(cells[6])],
    })
  }

  marchers
}

// The column goes at the pace of its slowest group. With an end, it goes at the lowest whole pace
// at which its length takes no longer than the slot, which is found here by halving.
pub fn Printout.pace(self) -> Int {
  slot = @ceremony.slot else return parades.slowest_pace(@ceremony)
  length = parades.column_length(@ceremony)
  var too_slow = 0, enough = length * 60
  while enough - too_slow > 1 {
    pace = (too_slow + enough) / 2
    if pace * slot >= length * 60 { enough = pace } else { too_slow = pace }
  }

  enough
}

// Returns the second in which a point of the column passes a point this far ahead of it at the
// start.
pub fn Printout.second_after(self, meters: Int) -> Int { (meters * 60).floor_div(@pace()) }

// What a card says of the walk up its street.
pub data Walk { depth: Int, behind: Text, pace: Text, is_own_pace: Bool }

// A card. One with no walk waits at the junction, and so turns as it steps off.
pub data Card {
  label: Text,
  street: Text,
  walk: Walk?,
  step_off: Int,
  turn: Int,
  march_pace: Int,
  advice: List<Text>,
  cross: Int,
  warnings: List<Text>,  // all that follows the line for crossing
}

pub fn Card.depth(self) -> Int { @walk?.depth else 0 }

// Returns the pace of the walk as so many meters in so many minutes, which is exact.
pub fn Walk.exact_pace(self) -> (i128, i128) {
  (_, decimals) = @pace.cut('.')
  (number(@pace.replace(".", "")), 10.pow((decimals else "").size))
}

pub fn Printout.cards(self) -> List<Card> {
  @sheet("Cue cards").split_where(line => line.starts_with("- - ")).map(lines => @read_card(lines))
}

fn Printout.read_card(self, lines: [Text]) -> Card {
  var street = "", walk: Walk? = none, step_off = "", turn = List<Text>()
  if fit(lines[1], "Wait In _, at the junction.") is some(wait) {
    street = wait[0]
    turn = fields(lines[2], "_ Step off onto the route, and march at _ m/min.")
    step_off = turn[0]
  } else {
    wait = fields(lines[1], "Wait In _, _ m in, behind _.")
    own = fit(lines[2], "_ Step off at your own pace, _ m/min.")
    step =
      own else fields(lines[2], "_ Step off early to let out those behind you, at about _ m/min.")
    street = wait[0]
    walk = Walk {
      depth: number(wait[1]),
      behind: wait[2],
      pace: step[1],
      is_own_pace: own is not none,
    }

    turn = fields(lines[3], "_ Turn onto the route, and march at _ m/min.")
    step_off = step[0]
  }

  last = lines.find_where(line => line.ends_with("Cross the start line."))
    else panic("a card says when to cross")
  Card {
    label: lines[0],
    street,
    step_off: @seconds(step_off),
    turn: @seconds(turn[0]),
    march_pace: number(turn[1]),
    advice: lines[if walk is none { 3 } else { 4 }..last].map(line => Text(line.trim())),
    cross: @seconds(fields(lines[last], "_ Cross the start line.")[0]),
    warnings: copy lines[last + 1..],
    walk,
  }
}

// A street on the map, and a row of it. `bar` is what's drawn between the junction and the far end.
pub data Drawing {
  name: Text,
  junction: Int,
  used: Int,
  length: Int,
  limits: Text,
  rows: List<Row> = [],
}

pub data Row { bar: Text, depth: Int, label: Text }

// Returns the meters to a character, and the streets from the top of the page down.
pub fn Printout.map(self) -> (Int, List<Drawing>) {
  lines = @sheet("Assembly map")
  scale = fields(lines[0], "The column marches up the page. One character of a street is _ m.")
  var streets = List<Drawing>()
  for line in lines[3..] {
    if line == "| ^ |" or line.starts_with("|   +-") { continue }
    if line.strip_prefix("|   <") is some(drawn) {
      (bar, rest) = drawn.cut('|')
      row = fields(rest else "", "_ m _")
      streets[streets.size - 1].rows.push(Row { bar, depth: number(row[0]), label: row[1] })
    } else {
      title = fields(line, "| | _: _ m before the start line, _ of _ m used_")
      streets.push(Drawing {
        name: title[0],
        junction: number(title[1]),
        used: number(title[2]),
        length: number(title[3]),
        limits: title[4],
      })
    }
  }

  (number(scale[0]), streets)
}

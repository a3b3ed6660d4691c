// Reads a ceremony from the marshal's JSON file.
import json { Json }
import scan
import time
import unicode
import ./ceremony {
  Ceremony, Group, Name, Rule, SecondOfDay, Seniors, Slot, Spacing, Street, seconds_per_day,
}

pub data Invalid { message: Text }

// The file differs from a Ceremony in that its rules name their groups, and its times are text.
data File {
  title: Name = "Procession",
  start: Text,
  end: Text? = none,
  seniors: Seniors = :first,
  spacing: Spacing = Spacing {},
  groups: List<Group>,
  rules: List<NamedRule> = [],
  streets: List<Street>,
}

type NamedRule =
  | first(Name)
  | last(Name)
  | before(Name, Name)
  | directly_before(Name, Name)
  | wait_together(Name, Name)

File is Json

pub fn parse(source: [u8]) -> Ceremony {
  file = json.decode_strict<File>(source) catch e { fail Invalid { message: describe(e, source) } }
  start = read_time("start", file.start)
  slot = file.end.map(end => slot_between(start, read_time("end", end)))
  if file.groups.is_empty() {
    fail Invalid { message: "groups: there must be at least one" }
  }

  group_indexes = index_names("groups", file.groups.map(group => group.name))
  street_indexes = index_names("streets", file.streets.map(street => street.name))

  var groups = copy file.groups
  for at, edit group in groups {
    edit names = group.waits_in else continue
    for item in 0..names.size {
      street = street_indexes.get(unicode.name_key(names[item])) else fail Invalid {
        message: "groups[{at}].waits_in[{item}]: no street is named \"{names[item]}\"",
      }

      names[item] = file.streets[street].name
    }
  }

  var rules = List<Rule>()
  for at, rule in file.rules {
    rules.push(resolve(rule, group_indexes) catch e {
      fail Invalid { message: "rules[{at}]: {e.message}" }
    })
  }

  Ceremony {
    title: file.title,
    start,
    slot,
    seniors: file.seniors,
    spacing: file.spacing,
    groups,
    rules,
    streets: file.streets,
  }
}

fn describe(error: json.Error, source: [u8]) -> Text {
  reason = "{error.reason}"
  if reason.starts_with("line ") { return reason }  // An unknown name says where it is already.

  var parts = List<Text>()
  if error.offset is some(offset) and source.utf8() is some(text) {
    parts.push("line {scan.position(text, offset).line}")
  }

  if not error.path.is_empty() { parts.push(error.path) }
  parts.push(reason)
  parts.join(": ")
}

fn read_time(field: Str, text: Str) -> SecondOfDay {
  parse_time(text)
    else fail Invalid { message: "{field}: must be a time of day, such as 10:30 or 10:30:15" }
}

// An end that's earlier on the clock than the start is on the next day.
fn slot_between(start: SecondOfDay, end: SecondOfDay) -> Slot {
  claim fails == (end == start)
  claim if succeeds {
    start + result == if end > start { end } else { end + seconds_per_day }
  }

  if end == start {
    fail Invalid { message: "end: can't be the same time as start" }
  }

  (end - start).floor_mod(seconds_per_day)
}

fn parse_time(text: Str) -> SecondOfDay? {
  fields = text.split(':').list()
  if not 2 <= fields.size <= 3 { return none }
  if not 1 <= fields[0].size <= 2 or fields[1..].any(field => field.size != 2) { return none }

  hour = try fields[0].parse_digits(10)
  minute = try fields[1].parse_digits(10)
  second = if fields.size == 3 { try fields[2].parse_digits(10) } else { 0 }
  (try time.TimeOfDay.of(hour, minute, second)).ms_since_midnight() / 1000
}

// Names that differ only in case or in spaces at their ends would be confused on a cue card, so
// they count as the same.
fn index_names(list_name: Str, names: [Name]) -> Map<Text, Size> {
  var indexes = Map<Text, Size>()
  for at, name in names {
    key = unicode.name_key(name)
    if indexes.has(key) {
      fail Invalid { message: "{list_name}[{at}]: the name \"{name}\" is used twice" }
    }

    indexes[key] = at
  }

  indexes
}

fn resolve(rule: NamedRule, indexes: Map<Text, Size>) -> Rule {
  match rule {
    :first(name) => :first(find_group(name, indexes))
    :last(name) => :last(find_group(name, indexes))
    :before(ahead, behind) => {
      (a, b) = find_pair(ahead, behind, indexes)
      :before(a, b)
    }
    :directly_before(ahead, behind) => {
      (a, b) = find_pair(ahead, behind, indexes)
      :directly_before(a, b)
    }
    :wait_together(one, other) => {
      (a, b) = (find_group(one, indexes), find_group(other, indexes))
      if a == b {
        fail Invalid { message: "\"{one}\" can't wait together with itself" }
      }

      :wait_together(a, b)
    }
  }
}

fn find_pair(ahead: Str, behind: Str, indexes: Map<Text, Size>) -> (Size, Size) {
  pair = (find_group(ahead, indexes), find_group(behind, indexes))
  if pair.0 == pair.1 {
    fail Invalid { message: "\"{ahead}\" can't go before itself" }
  }

  pair
}

fn find_group(name: Str, indexes: Map<Text, Size>) -> Size {
  indexes.get(unicode.name_key(name)) else fail Invalid { message: "no group is named \"{name}\"" }
}

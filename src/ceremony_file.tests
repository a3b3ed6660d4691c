const sample = """
  \{
    "start": "10:30",
    "groups": [
      \{"name": "Greys", "kind": "horses", "length": 30, "pace": 100, "nervous": true},
      \{"name": "Queen", "kind": "carriage", "length": 15, "pace": 90, "rank": 1}
    ],
    "rules": [\{"before": ["greys", "Queen"]}, \{"last": "Queen"}],
    "streets": [\{"name": "Mews", "length": 60, "junction": 20}]
  }
  """

// Returns the message for the sample with one piece replaced.
fn complaint(piece: Str, replacement: Str) -> Text {
  _ = parse(sample.replace(piece, replacement)) catch e { return e.message }
  "accepted"
}

test "a file is read, with defaults for what it leaves out" {
  expect parse(sample) == Ceremony {
    title: "Procession",
    start: 37_800,
    seniors: :first,
    spacing: Spacing { gap: 10, between_bands: 150, band_to_nervous_horses: 100 },
    groups: [
      Group { name: "Greys", kind: :horses, length: 30, pace: 100, is_nervous: true },
      Group { name: "Queen", kind: :carriage, length: 15, pace: 90, rank: 1 },
    ],
    rules: [:before(0, 1), :last(1)],
    streets: [Street { name: "Mews", length: 60, junction: 20 }],
  }
}

test "a time has hours and minutes, and may have seconds" {
  expect parse_time("0:00") == 0 and parse_time("9:05") == 32_700
  expect parse_time("23:59:59") == 86_399
  expect parse_time(each("", "10", "24:00", "10:60", "10:5", "10:30:60", "-1:00", "1:00:00:00"))
    is none
}

test "an end is read as the seconds from the start, on the next day if it's earlier" {
  (end, slot) = each(("10:30:01", 1), ("10:45", 900), ("0:00", 48_600), ("10:29:59", 86_399))
  expect parse(sample.replace(`"groups"`, "\"end\": \"{end}\", \"groups\"")).slot == slot
}

test "an end of null is none" {
  expect parse(sample.replace(`"groups"`, `"end": null, "groups"`)) == parse(sample)
}

test "an end that's the start, or isn't a time of day, is refused by name" {
  expect complaint(`"groups"`, `"end": "10:30:00", "groups"`)
    == "end: can't be the same time as start"
  expect complaint(`"groups"`, `"end": ` + each(`"noon"`, `""`, `"24:00"`) + `, "groups"`)
    == "end: must be a time of day, such as 10:30 or 10:30:15"
  expect complaint(`"groups"`, `"end": 1045, "groups"`) == "line 3: end: must be a string"
}

test "a value that's out of range is named, with its line" {
  expect complaint(`"length": 30`, `"length": 0`)
    == "line 4: groups[0].length: must be 1 to 1000000"
  expect complaint(`"pace": 90`, `"pace": 0`) == "line 5: groups[1].pace: must be 1 to 1000000"
  expect complaint(`"pace": 90`, `"pace": 90.5`) == "line 5: groups[1].pace: must be a whole number"
  expect complaint(`"rank": 1`, `"rank": 0`) == "line 5: groups[1].rank: must be at least 1"
  expect complaint(`"junction": 20`, `"junction": -1`)
    == "line 8: streets[0].junction: must be 0 to 1000000"
  expect complaint(`"horses"`, `"camels"`)
    == "line 4: groups[0].kind: must be band, horses, carriage or walkers"
  expect complaint(`"horses"`, `"band"`)
    == "line 4: groups[0]: only horses and carriages can be nervous"
  expect complaint("10:30", "noon") == "start: must be a time of day, such as 10:30 or 10:30:15"
}

test "a misspelled field isn't ignored" {
  expect complaint("nervous", "nervus")
    == "line 4: nervus isn't allowed here. Did you mean nervous?"
  expect complaint("before", "befor")
    == "line 7: rules[0].befor: its name must be first, last, before, directly_before or wait_together"
}

test "names are printable and distinct" {
  expect complaint("Mews", " ") == "line 8: streets[0].name: can't be blank"
  expect complaint("Mews", `Me\u001bws`) == "line 8: streets[0].name: can't have control characters"
  expect complaint("Greys", "QUEEN ") == `groups[1]: the name "Queen" is used twice`
  expect complaint("20}", `20}, {"name": "mews", "length": 1, "junction": 0}`)
    == `streets[1]: the name "mews" is used twice`
}

test "a rule names groups that exist" {
  expect complaint("greys", "Bays") == `rules[0]: no group is named "Bays"`
  expect complaint("greys", "Queen") == `rules[0]: "Queen" can't go before itself`
}

test "a procession has at least one group" {
  expect parse(`{"start": "10:30", "groups": [], "streets": []}`) fails Invalid {
    message: "groups: there must be at least one",
  }
}

test "limits are read, and a group's streets get the streets' own spelling" {
  ceremony = parse(
    sample
      .replace(`"rank": 1`, `"width": 4, "waits_in": [" MEWS", "mews"]`)
      .replace(`"junction": 20`, `"junction": 20, "width": 5, "admits": ["horses", "carriage"]`)
      .replace("before", "wait_together")
  )
  expect ceremony.groups[1].width == 4 and ceremony.groups[1].waits_in == ["Mews", "Mews"]
  expect ceremony.streets[0].width == 5 and ceremony.streets[0].admits == [:horses, :carriage]
  expect ceremony.rules == [:wait_together(0, 1), :last(1)]
}

test "a limit that's wrong is refused, with where it is" {
  expect complaint(`"rank": 1`, `"width": 1000001`)
    == "line 5: groups[1].width: must be 1 to 1000000"
  expect complaint("20}", `20, "width": 0}`) == "line 8: streets[0].width: must be 1 to 1000000"
  expect complaint("20}", `20, "admits": []}`) == "line 8: streets[0].admits: can't be empty"
  expect complaint("20}", `20, "admits": ["band", "camels"]}`)
    == "line 8: streets[0].admits[1]: must be band, horses, carriage or walkers"
  expect complaint(`"rank": 1`, `"waits_in": []`) == "line 5: groups[1].waits_in: can't be empty"
  expect complaint(`"rank": 1`, `"waits_in": ["Mews", "Mall"]`)
    == `groups[1].waits_in[1]: no street is named "Mall"`
  expect complaint(`"last": "Queen"`, `"wait_together": ["Queen", "Bays"]`)
    == `rules[1]: no group is named "Bays"`
  expect complaint(`"last": "Queen"`, `"wait_together": ["Queen", " queen"]`)
    == `rules[1]: "Queen" can't wait together with itself`
}

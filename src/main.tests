// These tests run the real main on a simulated machine.
import server/scenarios { CommandResult, run_command, start_command, write_file }

const jubilee: [u8] = embed "../examples/jubilee.json"
const parade: [u8] = embed "../examples/parade.json"
const readme: [u8] = embed "../README.md"

// Each NAME.json is a ceremony. If it has a plan, NAME.txt is all that the owner expects it to
// print.
const cases = embed "cases/"

const small = """
  \{
    "title": "Small Parade",
    "start": "10:30",
    "groups": [
      \{"name": "Queen", "kind": "carriage", "length": 20, "pace": 120, "rank": 1},
      \{"name": "Guests", "kind": "walkers", "length": 40, "pace": 60, "rank": 2}
    ],
    "streets": [\{"name": "Mews", "length": 60, "junction": 30}]
  }
  """

fn with_tool(scene: fn()) {
  scenarios.run(main, autostart: false, files: [("small.json", small)], scene)
}

test "the whole output for a small parade" with scenarios {
  expected = """
    Small Parade
    2 groups in a column of 70 m, at 60 m/min.
    Its head crosses the start line at 10:30:00, and its tail at 10:31:10.

    Order of march
    ==============
    No.  Group   Kind      Rank  Length  From head  Waits in
      1  Queen   carriage     1    20 m        0 m  Mews
      2  Guests  walkers      2    40 m       30 m  Mews

    Assembly map
    ============
    The column marches up the page. One character of a street is 2 m.
    B band, H horses, C carriage, W walkers, ! nervous horses

    ===== START LINE
    | ^ |
    |   | Mews: 30 m before the start line, 60 of 60 m used
    |   +------------------------------+
    |   <CCCCCCCCCC                    |   0 m  No. 1 Queen
    |   <          WWWWWWWWWWWWWWWWWWWW|  20 m  No. 2 Guests
    |   +------------------------------+
    | ^ |

    Cue sheet
    =========
    Step off  Street  Group
    10:29:30  Mews    No. 1 Queen
    10:29:40  Mews    No. 2 Guests

    Cue cards
    =========

    No. 1 Queen
    Wait      In Mews, at the junction.
    10:29:30  Step off onto the route, and march at 60 m/min.
              You lead the procession.
    10:30:00  Cross the start line.

    - - - - - - - - - - - - - - - - - - - - - - - - - - - - - - - - - - - - - - - -

    No. 2 Guests
    Wait      In Mews, 20 m in, behind No. 1 Queen.
    10:29:40  Step off at your own pace, 60 m/min.
    10:30:00  Turn onto the route, and march at 60 m/min.
              Follow 10 m behind No. 1 Queen.
    10:30:30  Cross the start line.


    """
  with_tool(() => {
    expect run_command("small.json") == CommandResult { stdout: expected }
  })
}

fn case_file(name: Str) -> Text {
  (_, contents) = cases.first_where(file => file.0 == name) else panic("there's no {name}")
  contents.utf8_lossy()
}

fn check_case(name: Str) {
  with_tool(() => {
    expect run_command("", input: case_file("{name}.json"))
      == CommandResult { stdout: case_file("{name}.txt") }
  })
}

test "a band isn't put near nervous horses to keep it from another band" with scenarios {
  check_case(each("horses_before_bands", "horses_as_far_as_can_be"))
}

test "the streets keep a band as far from nervous horses as they can" with scenarios {
  check_case(
    each(
      "band_passes_horses",
      "horses_further_back",
      "no_street_far_enough",
      "streets_already_calm",
    )
  )
}

test "a named file may put seniors last, spell names loosely and start at midnight" with scenarios {
  with_tool(() => {
    write_file("progress.json", case_file("midnight_progress.json"))
    expect run_command("progress.json")
      == CommandResult { stdout: case_file("midnight_progress.txt") }
  })
}

test "the sheets say when there were too many orders to try" with scenarios {
  check_case("twelve_bands")
}

test "a warning that names two groups is repeated on both their cards" with scenarios {
  check_case("warnings_on_cards")
}

test "a gap is warned of only if it's under two seconds' march" with scenarios {
  check_case(each("small_gap", "two_second_gap"))
}

test "groups wait only where their limits allow" with scenarios {
  check_case(each("too_narrow_for_coach", "chain_in_mews"))
}

test "limits outrank keeping a band from horses, and the warning is printed" with scenarios {
  check_case("limits_before_horses")
}

test "streets that are filled to the last meter still suit nervous horses" with scenarios {
  set_time_limit(120s)
  check_case("exact_fit_with_nerves")
}

test "when the search for room gives up, streets are filled in another order" with scenarios {
  set_time_limit(120s)
  check_case(each("exact_fit_in_compromise_order", "exact_fit_as_if_calm"))
}

test "streets at one junction are equally near, so the later groups decide" with scenarios {
  check_case(each("crossroads", "two_crossroads"))
}

test "spare streets don't send a group far back" with scenarios { check_case("spare_streets") }

test "an end sets the pace, and every time follows from it" with scenarios {
  check_case(each("end_met_exactly", "end_with_seconds", "end_after_midnight", "end_far_off"))
}

test "with an end, only the warning for a small gap goes by the new pace" with scenarios {
  check_case(each("end_widens_gap", "end_with_limits"))
}

fn check_refusal(input: Str, exit_code: u8, message: Str) {
  with_tool(() => {
    expect run_command("", input: input)
      == CommandResult { exit_code, stderr: "procession: {message}\n" }
  })
}

test "a group that no street can take is refused, with each street's first reason" with scenarios {
  check_refusal(
    case_file("no_street_for_group.json"),
    1,
    `no street can take "Coach": Abbey Street isn't on its list; Bell Yard is too narrow; `
      + "Long Acre doesn't admit its kind; Mews is too short",
  )
}

test "a chain that no street can take is named in full" with scenarios {
  check_refusal(
    case_file("no_street_for_chain.json"),
    1,
    `no street can take these together: "Heralds", "Coach", "Escort"`,
  )
}

test "a street that's too short for those who have no other is named" with scenarios {
  check_refusal(
    case_file("too_many_for_mews.json"),
    1,
    "the groups that must wait in Mews need 110 m, and it has 100 m",
  )
}

test "streets that can't be shared out are blamed on limits only if there are any" with scenarios {
  input = case_file("no_way_within_limits.json")
  check_refusal(input, 1, "the streets can't hold every group where it may wait")

  free = input.replace(`200, "junction": 40, "admits": ["walkers"]`, `29, "junction": 40`)
  check_refusal(free, 1, "the streets can't hold every group without splitting one")
}

test "a lack of room exits with 1, and is refused before any limit is" with scenarios {
  limit = each("", `"admits": ["band"], `)
  (room, message) = each(
    (39, `no street is long enough for "Guests", which needs 40 m`),
    (59, "the groups need 60 m of street, and there is only 59 m"),
  )
  check_refusal(small.replace(`"length": 60`, "{limit}\"length\": {room}"), 1, message)
}

test "limits that are too tight to search exit with 4" with scenarios {
  set_time_limit(120s)
  check_refusal(
    case_file("too_tight_to_search.json"),
    4,
    "gave up looking for a way to fit the groups into the streets, though there may be one",
  )
}

test "precedence that contradicts itself exits with 1, and gives the reasons" with scenarios {
  (input, reasons) = each(
    (
      case_file("rule_against_rank.json"),
      `"Coach" goes before "Guests" by rank; "Guests" goes before "Coach" by rules[0]`,
    ),
    (
      small.replace(`"groups"`, `"rules": [{"last": "Queen"}], "groups"`),
      `"Queen" goes before "Guests" by rank; "Queen" goes last by rules[0]`,
    ),
  )
  check_refusal(input, 1, "the precedence contradicts itself: {reasons}")
}

test "a name that's used twice, in either case, exits with 2" with scenarios {
  check_refusal(case_file("name_used_twice.json"), 2, `groups[1]: the name "PIPERS" is used twice`)
}

test "an unknown street in a group's list exits with 2" with scenarios {
  check_refusal(
    case_file("unknown_street.json"),
    2,
    `groups[0].waits_in[1]: no street is named "Royal Mews"`,
  )
}

test "an end that's the start, or isn't a time of day, exits with 2" with scenarios {
  (end, message) = each(
    ("10:30:00", "end: can't be the same time as start"),
    ("noon", "end: must be a time of day, such as 10:30 or 10:30:15"),
  )
  check_refusal(case_file("end_met_exactly.json").replace("10:34", end), 2, message)
}

fn ending(input: Str, end: Str) -> Text {
  input.replace(`"start"`, "\"end\": \"{end}\", \"start\"")
}

fn jubilee_summary(end: Str) -> List<Text> {
  ceremony = ceremony_file.parse(ending(jubilee.utf8_lossy(), end))
  report.render(ceremony, plan.make(ceremony)).lines()[1..4].map(line => Text(line))
}

test "the jubilee fills a slot of a quarter of an hour" {
  expect jubilee_summary("10:45") == [
    "14 groups in a column of 775 m, at 52 m/min.",
    "Its head crosses the start line at 10:30:00, and its tail at 10:44:54.",
    "Its pace is set to clear the start line by 10:45:00.",
  ]
}

// At the Veterans' pace, the tail crosses 0.4 s after 10:41:55.
test "an end that's too soon for a group exits with 1, and names one that isn't" with scenarios {
  check_refusal(
    ending(jubilee.utf8_lossy(), "10:41:55"),
    1,
    "end is too soon: to clear the start line by 10:41:55, a column of 775 m needs 66 m/min, "
      + `and "Veterans" can only go at 65 m/min, which clears it by 10:41:56`,
  )
  expect jubilee_summary("10:41:56")[0] == "14 groups in a column of 775 m, at 65 m/min."
}

test "an end that's too soon names the slowest group, though a quicker one leads" with scenarios {
  check_refusal(
    case_file("end_too_soon.json"),
    1,
    "end is too soon: to clear the start line by 10:33:00, a column of 240 m needs 80 m/min, "
      + `and "Veterans" can only go at 65 m/min, which clears it by 10:33:42`,
  )
}

test "an end that's too soon is refused after a misfit, and before the search for room" {
  misfit = ceremony_file.parse(ending(case_file("too_many_for_mews.json"), "10:30:01"))
  expect plan.make(misfit) fails Misfit.street(_, _, _)

  unshared = ceremony_file.parse(ending(case_file("no_way_within_limits.json"), "10:30:01"))
  expect plan.make(unshared) fails TooSoon { .. }
}

test "README.md shows its example, the top of its plan and a card just as they are" {
  ceremony = ceremony_file.parse(parade)
  printed = report.render(ceremony, plan.make(ceremony))
  (top, _) = printed.cut_text("Assembly map")
  card = printed.split_text("\n\n").first_where(part => part.starts_with("No. 2 Guests"))
    else panic("every group has a card")

  expect readme.contains(parade)
  for shown in [top, card] {
    expect readme.utf8_lossy().replace("\n    ", "\n").contains(shown)
  }
}

test "the jubilee needs no warning" {
  ceremony = ceremony_file.parse(jubilee)
  expect not report.render(ceremony, plan.make(ceremony)).contains("Warnings")
}

test "the jubilee parks the State Coach and its escort in Palace Mews" {
  ceremony = ceremony_file.parse(jubilee)
  lines = report.render(ceremony, plan.make(ceremony)).lines()
  row = each(" 13  The State Coach ", " 14  Sovereign's Escort ")
  expect lines.any(line => line.starts_with(row) and line.ends_with("Palace Mews"))
}

test "the largest and smallest numbers can be planned" {
  (length, pace, distance) = (each(1, 1_000_000), each(1, 1_000_000), each(0, 1_000_000))
  source = """
    \{
      "start": "0:00",
      "spacing": \{"gap": {distance}, "between_bands": 1000000, "band_to_nervous_horses": 1000000},
      "groups": [
        \{"name": "A", "kind": "band", "length": {length}, "pace": {pace}},
        \{"name": "B", "kind": "band", "length": 999999, "pace": 1, "rank": 9223372036854775807},
        \{"name": "C", "kind": "horses", "length": 1, "pace": 1000000, "nervous": true}
      ],
      "streets": [
        \{"name": "X", "length": 1000000, "junction": {distance}},
        \{"name": "Y", "length": 1000000, "junction": 1000000}
      ]
    }
    """
  ceremony = ceremony_file.parse(source)
  expect report.render(ceremony, plan.make(ceremony)).count("Cross the start line") == 3
}

// Changes one byte of a valid input, or truncates the input there.
test "damaged input is planned or refused, and never panics" (position: u16, new_byte: u8?) {
  var input = copy jubilee
  index = Int(position) % input.size
  if new_byte is some(byte) { input[index] = byte } else { input.truncate(index) }
  ceremony = ceremony_file.parse(input) catch _ { return }
  planned = plan.make(ceremony) catch _ { return }
  expect report.render(ceremony, planned).count("Cross the start line") == ceremony.groups.size
}

test "the ceremony comes from a file or from standard input" with scenarios {
  with_tool(() => {
    from_file = run_command("small.json")
    expect from_file.exit_code == 0 and from_file.stdout.contains("Queen")
    expect run_command("", input: small) == from_file
    expect run_command("-", input: small) == from_file
  })
}

test "a file that can't be read exits with 2" with scenarios {
  with_tool(() => {
    expect run_command("x")
      == CommandResult { exit_code: 2, stderr: "procession: \"x\": no such file or folder\n" }
  })
}

test "a start that isn't a time of day exits with 2" with scenarios {
  message = "start: must be a time of day, such as 10:30 or 10:30:15"
  check_refusal(small.replace("10:30", "25:00"), 2, message)
}

test "a wrong command line exits with 2" with scenarios {
  with_tool(() => {
    refused = run_command(each("--pace 60", "small.json small.json"))
    expect refused.exit_code == 2 and refused.stdout == "" and refused.stderr != ""
  })
}

test "giving up isn't reported as impossible" {
  expect explain_no_room(:gave_up, each(false, true)).exit.code == 4
  expect explain_no_room(:no_way_to_share, each(false, true)).exit.code == 1
}

test "a reader that goes away ends the tool with 141" with scenarios {
  with_tool(() => {
    process = start_command("small.json")
    process.close_output()
    expect process.wait_for_exit(1m) == 141
  })
}

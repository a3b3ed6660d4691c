// These tests run the real main on a simulated machine.
import server/scenarios { CommandResult, run_command, start_command }

const small = """
  \{
    "title": "Small Parade",
    "start": "10:30",
    "groups": [
      \{"name": "Queen", "kind": "carriage", "length": 20, "pace": 120, "rank": 1},
      \{"name": "Guests", "kind": "walkers", "length": 40, "pace": 60, "rank": 2}
    ],
    "streets": [\{"name": "Mews", "length": 60, "junction": 30}]
  }
  """

fn with_tool(scene: fn()) {
  scenarios.run(main, autostart: false, files: [("small.json", small)], scene)
}

test "the ceremony comes from a file or from standard input" with scenarios {
  with_tool(() => {
    from_file = run_command("small.json")
    expect from_file.exit_code == 0 and from_file.stdout.contains("Queen")
    expect run_command("", input: small) == from_file
    expect run_command("-", input: small) == from_file
  })
}

test "input that can't be read or understood exits with 2" with scenarios {
  with_tool(() => {
    expect run_command("x")
      == CommandResult { exit_code: 2, stderr: "procession: \"x\": no such file or folder\n" }
    expect run_command("", input: small.replace("10:30", "25:00")) == CommandResult {
      exit_code: 2,
      stderr: "procession: start: must be a time of day, such as 10:30 or 10:30:15\n",
    }
  })
}

test "precedence that contradicts itself exits with 1" with scenarios {
  input = small.replace(`"groups"`, `"rules": [{"last": "Queen"}], "groups"`)
  with_tool(() => {
    expect run_command("", input: input) == CommandResult {
      exit_code: 1,
      stderr: "procession: the precedence contradicts itself: "
        + `"Queen" goes before "Guests" by rank; "Queen" goes last by rules[0]`
        + "\n",
    }
  })
}

test "a lack of room exits with 1" with scenarios {
  with_tool(() => {
    expect run_command("", input: small.replace(`"length": 60`, `"length": 39`)) == CommandResult {
      exit_code: 1,
      stderr: "procession: no street is long enough for \"Guests\", which needs 40 m\n",
    }

    expect run_command("", input: small.replace(`"length": 60`, `"length": 59`)) == CommandResult {
      exit_code: 1,
      stderr: "procession: the groups need 60 m of street, and there is only 59 m\n",
    }
  })
}

test "giving up isn't reported as impossible" {
  expect explain_no_room(:gave_up).exit.code == 4
  expect explain_no_room(:no_way_to_share).exit.code == 1
}

test "a reader that goes away ends the tool with 141" with scenarios {
  with_tool(() => {
    process = start_command("small.json")
    process.close_output()
    expect process.wait_for_exit(1m) == 141
  })
}

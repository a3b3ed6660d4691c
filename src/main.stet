// procession [FILE]
//
// Reads a ceremony, plans it and prints the plan. This is the only module that uses ports.
import cli
import io
import system
import ./blocks { Contradiction }
import ./ceremony { Ceremony }
import ./ceremony_file
import ./limits
import ./misfits { Misfit }
import ./pacing { TooSoon }
import ./parking { NoRoom }
import ./plan
import ./report
import ./wording { clock, meters, speed }

// Orders a procession, parks its groups in side streets and times their departures.
data Options {
  file: cli.FileOrDash?,  // the ceremony, as JSON (default: standard input)
}

Options is cli.Cli { file as "FILE" }

table Exit    | code: u8 {
  impossible  | 1
  bad_input   | 2
  output_lost | 3
  gave_up     | 4
}

data Failure { exit: Exit, message: Text }

fn explain_contradiction(contradiction: Contradiction) -> Failure {
  reasons = contradiction.reasons.join("; ")
  Failure { exit: :impossible, message: "the precedence contradicts itself: {reasons}" }
}

fn explain_no_room(reason: NoRoom, has_limits: Bool) -> Failure {
  message = match reason {
    :group_too_long(name, length) =>
      "no street is long enough for \"{name}\", which needs {meters(length)}"
    :streets_too_short(needed, available) =>
      "the groups need {meters(needed)} of street, and there is only {meters(available)}"
    :no_way_to_share if has_limits => "the streets can't hold every group where it may wait"
    :no_way_to_share => "the streets can't hold every group without splitting one"
    :gave_up =>
      "gave up looking for a way to fit the groups into the streets, though there may be one"
  }

  Failure { exit: if reason == :gave_up { :gave_up } else { :impossible }, message }
}

fn explain_misfit(misfit: Misfit) -> Failure {
  message = match misfit {
    :group(name, objections) => "no street can take \"{name}\": "
      + objections.map(((street, objection)) => "{street} {objection.text}").join("; ")
    :chain(names) =>
      "no street can take these together: " + names.map(name => "\"{name}\"").join(", ")
    :street(name, needed, available) =>
      "the groups that must wait in {name} need {meters(needed)}, and it has {meters(available)}"
  }

  Failure { exit: :impossible, message }
}

fn explain_too_soon(ceremony: Ceremony, reason: TooSoon) -> Failure {
  message = "end is too soon: to clear the start line by {clock(ceremony, reason.slot)}, "
    + "a column of {meters(reason.length)} needs {speed(reason.needed)}, "
    + "and \"{reason.slowest.name}\" can only go at {speed(reason.slowest.pace)}, "
    + "which clears it by {clock(ceremony, reason.shortest_slot)}"
  Failure { exit: :impossible, message }
}

fn run(options: Options) {
  // What's printed is the whole report, of the plan for the ceremony that was read.
  claim if succeeds {
    any ceremony_file.parse(_) returned ceremony {
      plan.make(ceremony) returns planned and io.printed() == report.render(ceremony, planned).bytes
    }
  }

  source = io.reader_or_stdin(options.file?.path()).read_all() catch e {
    fail Failure { exit: :bad_input, message: "{e}" }
  }

  ceremony = ceremony_file.parse(source) catch e {
    fail Failure { exit: :bad_input, message: e.message }
  }

  planned = plan.make(ceremony) catch e {
    fail match e {
      Contradiction(contradiction) => explain_contradiction(contradiction)
      Misfit(misfit) => explain_misfit(misfit)
      NoRoom(reason) => explain_no_room(reason, limits.are_given(ceremony))
      TooSoon(reason) => explain_too_soon(ceremony, reason)
    }
  }

  output = report.render(ceremony, planned)
  io.with_stdout(print => print(output)) catch e {
    fail Failure { exit: :output_lost, message: "the output is incomplete: {e}" }
  }
}

fn main() -> u8 {
  options = cli.read<Options>("procession") catch e { return cli.report(e) }
  run(options) catch failure {
    return io.report(failure.exit.code, "procession: {system.unquoted_line(failure.message)}")
  }

  0
}

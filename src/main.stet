// procession [FILE]
//
// Reads a ceremony, plans it and prints the plan. This is the only module that uses ports.
import cli
import io
import system
import ./ceremony_file
import ./plan
import ./report

// Orders a procession, parks its groups in side streets and times their departures.
data Options {
  file: cli.FileOrDash?,  // the ceremony, as JSON (default: standard input)
}

Options is cli.Cli { file as "FILE" }

table Exit    | code: u8 {
  impossible  | 1
  bad_input   | 2
  output_lost | 3
}

data Failure { exit: Exit, message: Text }

fn run(options: Options) {
  source = io.reader_or_stdin(options.file?.path()).read_all() catch e {
    fail Failure { exit: :bad_input, message: "{e}" }
  }

  ceremony = ceremony_file.parse(source) catch e {
    fail Failure { exit: :bad_input, message: e.message }
  }

  planned = plan.make(ceremony) catch e {
    fail Failure {
      exit: :impossible,
      message: "the precedence contradicts itself: {e.reasons.join("; ")}",
    }
  }

  output = report.render(ceremony, planned)
  io.with_stdout(print => print(output)) catch e {
    fail Failure { exit: :output_lost, message: "the output is incomplete: {e}" }
  }
}

fn main() -> u8 {
  options = cli.read<Options>("procession") catch e { return cli.report(e) }
  run(options) catch failure {
    return io.report(failure.exit.code, "procession: {system.unquoted_line(failure.message)}")
  }

  0
}

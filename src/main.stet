import cli
import io
import ./analysis
import ./launcher
import ./report
import ./sample { Launch }

// Checks that a program's memory layout really moves from one launch to the next.
type Action =
  | measure(Measure)  // launch a program many times, and report on its layout

data Measure {
  launches: LaunchCount = 64,  // how many times to launch it
  settle: Duration = 200ms,    // how long its memory maps have to stay the same
  timeout: Duration = 30s,     // how long one launch may take to settle
  show_errors: Bool,           // let the program write to standard error
  program: cli.Setting,
  arguments: cli.Rest,
} where 0s < settle < timeout, "--settle must be above 0, and below --timeout"

type LaunchCount = Int where it >= 1

Action is cli.Cli

Measure is cli.Cli {
  launches as "-n --launches", program as "PROGRAM", arguments as "ARGUMENT"
}

const error_code: u8 = 2

fn measure(options: Measure) -> u8 {
  plan = launcher.Plan {
    quiet_time: options.settle,
    timeout: options.timeout,
    shows_errors: options.show_errors,
  }

  var launches = List<Launch>()
  for number in 1..=options.launches {
    launch = launcher.launch(options.program.setting(), options.arguments.texts(), plan) catch e {
      return io.report(error_code, "layout-moves: launch {number}: {e}")
    }

    launches.push(launch)
  }

  analyses = analysis.analyze(launches)
  outcome = analysis.outcome(analyses)
  io.write_stdout(report.describe(analyses) + report.conclusion(outcome)) catch e {
    return io.report(error_code, "layout-moves: the report is incomplete: {e}")
  }

  outcome.exit_code
}

fn main() -> u8 {
  action = cli.read<Action>("layout-moves") catch e { return cli.report(e) }
  match action {
    :measure(options) => measure(options)
  }
}

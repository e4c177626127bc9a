import cli
import error
import io
import ./analysis { MinBits }
import ./comparison
import ./findings
import ./launcher
import ./procfs
import ./programs
import ./renaming
import ./report
import ./rules { Rules }
import ./sample { Launch, Sample }

// Checks that a program's memory layout really moves from one launch to the next.
type Action =
  | measure(Measure)  // launch a program many times, and report on its layout
  | report(Report)    // report on a sample that was saved

data Measure {
  launches: LaunchCount = 64,  // how many times to launch it
  settle: Duration = 200ms,    // how long its memory maps have to stay the same
  timeout: Duration = 30s,     // how long one launch may take to settle
  show_errors: Bool,           // let the program write to standard error
  save: cli.File?,             // keep the sample in this file
  baseline: cli.File?,         // report what was lost since this saved sample
  rules: cli.File?,            // apply the team's rules in this file
  min_bits: MinBits?,          // require each region to move in this many bits
  program: cli.Setting,
  arguments: cli.Rest,
} where 0s < settle < timeout, "--settle must be above 0, and below --timeout"

type LaunchCount = Int where it >= 1

data Report {
  baseline: cli.File?,  // report what was lost since this saved sample
  rules: cli.File?,     // apply the team's rules in this file
  min_bits: MinBits?,   // require each region to move in this many bits
  sample: cli.File,
}

Action is cli.Cli

Measure is cli.Cli {
  launches as "-n --launches", program as "PROGRAM", arguments as "ARGUMENT"
}

Report is cli.Cli { sample as "SAMPLE" }

fn measure(options: Measure) -> u8 {
  if options.save is some(file) { refuse_to_overwrite_an_input(file, options) }
  team_rules = load_rules(options.rules)
  baseline = load_baseline(options.baseline)
  measured = take_sample(options)
  if options.save is some(file) { io.save(file.path(), measured.encode()) }
  rename_and_report(measured, baseline, team_rules, options.min_bits)
}

fn refuse_to_overwrite_an_input(save: cli.File, options: Measure) {
  program = options.program.setting()
  if program.has('/') and io.is_same_file(save.path(), "{program}") {
    fail error.other("--save would overwrite the program")
  }

  // PATH or a wrapper may choose the file that really runs.
  if is_program(save.path()) { fail error.other("--save would overwrite a program") }

  // A release that had failed would pass on its second try.
  if options.baseline is some(baseline) and io.is_same_file(save.path(), baseline.path()) {
    fail error.other("--save would overwrite the baseline")
  }

  if options.rules is some(file) and io.is_same_file(save.path(), file.path()) {
    fail error.other("--save would overwrite the rules file")
  }
}

fn is_program(path: Path) -> Bool {
  if io.stat(path)?.kind != :file { return false }
  start = io.open(path).read_exact(0, 4) else return false
  start.starts_with("\u{7f}ELF") or start.starts_with("#!")
}

fn take_sample(options: Measure) -> Sample {
  machine = procfs.describe_machine()
  plan = launcher.Plan {
    quiet_time: options.settle,
    timeout: options.timeout,
    shows_errors: options.show_errors,
  }

  var launches = List<Launch>()
  for number in 1..=options.launches {
    launch = launcher.launch(options.program.setting(), options.arguments.texts(), plan) catch e {
      fail error.other("launch {number}: {e}")
    }

    launches.push(launch)
  }

  Sample { machine, launches }
}

fn load(file: cli.File) -> Sample {
  saved = io.read(file.path())
  sample.decode(saved) catch e { fail error.other("{file} isn't a saved sample: {e}") }
}

fn load_baseline(file: cli.File?) -> Sample? { load(try file) }

fn load_rules(file: cli.File?) -> Rules {
  named = file else return Rules {}
  text = io.read_text(named.path())
  rules.parse(text) catch e { fail error.other("{named}: {e}") }
}

fn rename_and_report(
  take measured: Sample,
  take baseline: Sample?,
  team_rules: Rules,
  min_bits: MinBits?,
) -> u8 {
  // What print_report claims of the renamed samples holds of the real ones too.
  claim if succeeds
      and team_rules.accepts.size == 0
      and analysis.has_writable_code(old measured.launches) {
    result == 1
      or (old baseline is some(previous) and analysis.has_writable_code(previous.launches))
  }

  claim if succeeds and result == 0 {
    if old baseline is some(previous) {
      min(previous.launches.size, old measured.launches.size) >= 32
    } else {
      old measured.launches.size >= 8
    }
  }

  var renamed_by = renaming.apply(edit measured.launches, team_rules)
  if edit baseline is some(previous) {
    renamed_by.add_all(renaming.apply(edit previous.launches, team_rules))
  }

  print_report(measured, baseline, team_rules, renamed_by, min_bits)
}

// `renamed_by` has the line numbers of the `same` rules that were used.
fn print_report(
  measured: Sample,
  baseline: Sample?,
  team_rules: Rules,
  renamed_by: Set<Int>,
  min_bits: MinBits?,
) -> u8 {
  spec accepts_nothing = team_rules.accepts.size == 0

  // Writable code in any process of any launch fails, unless there's a baseline that has some.
  claim if succeeds
      and accepts_nothing
      and baseline is none
      and analysis.has_writable_code(measured.launches) {
    result == 1
  }

  claim if succeeds
      and accepts_nothing
      and baseline is some(previous)
      and analysis.has_writable_code(measured.launches) {
    result == 1 or analysis.has_writable_code(previous.launches)
  }

  // Too few launches never pass, whatever the rules.
  claim if succeeds and result == 0 {
    if baseline is some(previous) {
      min(previous.launches.size, measured.launches.size) >= 32
    } else {
      measured.launches.size >= 8
    }
  }

  // The exit code is the verdict on this sample, against that baseline if there is one.
  claim if succeeds
      and accepts_nothing
      and analysis.analyze(measured.launches, min_bits) returns analyses {
    if baseline is some(previous) {
      result
        == comparison.outcome(
          comparison.compare(analysis.analyze(previous.launches, min_bits), analyses)
        ).exit_code
    } else {
      result == analysis.outcome(analyses).exit_code
    }
  }

  // Whatever the rules, each finding that none of them matches still counts, and nothing else does.
  claim if succeeds and analysis.analyze(measured.launches, min_bits) returns analyses {
    if baseline is some(previous) {
      result
        == findings.verdict_on_changes(
          comparison.compare(analysis.analyze(previous.launches, min_bits), analyses),
          team_rules,
        ).exit_code
    } else {
      result == findings.verdict_on_programs(analyses, team_rules).exit_code
    }
  }

  // No rules make a program with too few observations pass.
  claim if succeeds
      and result == 0
      and analysis.analyze(measured.launches, min_bits) returns analyses {
    every program in analyses {
      program.observation_count >= if min_bits is none { 8 } else { 32 }
    }
  }

  analyses = analysis.analyze(measured.launches, min_bits)
  workers = programs.count_workers(measured.launches)
  in_programs = findings.in_programs(analyses, team_rules)
  io.write_stdout(report.describe(measured.machine, analyses, in_programs, workers))
  used = renamed_by.union(findings.rules_used(in_programs))
  previous = baseline else {
    outcome = findings.outcome(in_programs)

    // This shortens the search.
    prove outcome == findings.verdict_on_programs(analyses, team_rules)
    io.write_stdout(report.unused_rules(team_rules, used))
    io.write_stdout(report.conclusion(outcome, analysis.outcome(analyses)))
    return outcome.exit_code
  }

  changes = comparison.compare(analysis.analyze(previous.launches, min_bits), analyses)
  in_changes = findings.in_changes(changes, team_rules)
  outcome = findings.outcome(in_changes)
  io.write_stdout(report.describe_changes(previous.machine, measured.machine, changes, in_changes))
  io.write_stdout(report.unused_rules(team_rules, used.union(findings.rules_used(in_changes))))
  io.write_stdout(report.comparison_conclusion(outcome, comparison.outcome(changes)))
  outcome.exit_code
}

fn run(action: Action) -> u8 {
  match action {
    :measure(options) => measure(options)
    :report(options) => {
      team_rules = load_rules(options.rules)
      rename_and_report(
        load(options.sample),
        load_baseline(options.baseline),
        team_rules,
        options.min_bits,
      )
    }
  }
}

fn main() -> u8 {
  action = cli.read<Action>("layout-moves") catch e { return cli.report(e) }
  run(action) catch e { io.report(2, "layout-moves: {e}") }
}

// These run the real main on a simulated machine. The scripts in test/ launch real programs.
import exec { Script }
import server/scenarios { CommandResult, run_command, write_file }
import ./helpers { healthy_launches, without_pie }

pub fn with_tool(scene: fn()) {
  files: List<(Str, [u8])> = [
    ("/proc/sys/kernel/osrelease", "6.1\n".bytes),
    ("/proc/sys/kernel/randomize_va_space", "2\n".bytes),
  ]

  scenarios.run(main, autostart: false, files: files, scene)
}

pub fn write_sample(path: Str, take launches: List<Launch>) {
  write_file(path, Sample { machine: "test", launches }.encode())
}

// The exit code, and the last line of the output.
pub fn ending(arguments: Str) -> (Int, Text) {
  result = run_command(arguments)
  (result.exit_code, (result.stdout + result.stderr).lines().last() else "")
}

// The lines that are listed under a title.
pub fn lines_under(title: Str, result: CommandResult) -> List<Text> {
  (_, some(rest)) = result.stdout.cut_text("\n{title}:\n") else return []
  rest.cut_text("\n\n").0.lines().map(line => copy line.trim())
}

pub fn last_line(result: CommandResult) -> Text { result.stdout.lines().last() else "" }

// What the report says after its legend, which is all about the baseline if there is one.
pub fn after_legend(result: CommandResult) -> Text {
  result.stdout.cut_text("gives away the others.\n").1 else panic("a report has a legend")
}

pub const passed_by_accepting = "PASSED: but only with the accepted findings above."

test "each outcome has its exit code" with scenarios {
  with_tool(() => {
    write_sample("healthy", healthy_launches(8))
    write_sample("fixed", without_pie(healthy_launches(8)))
    write_sample("small", healthy_launches(7))
    expect ending("report healthy")
      == (0, "PASSED: every matched region moves, and no code is writable.")
    expect ending("report fixed") == (1, "FAILED: see the faults above.")
    expect ending("report small")
      == (3, "INCONCLUSIVE: no fault was found, but see the doubts above.")
  })
}

test "with a baseline, only a loss fails" with scenarios {
  with_tool(() => {
    write_sample("healthy", healthy_launches(32))
    write_sample("fixed", without_pie(healthy_launches(32, 1)))
    write_sample("still-fixed", without_pie(healthy_launches(32, 2)))
    write_sample("small", healthy_launches(31))
    expect ending("report fixed --baseline healthy")
      == (1, "FAILED: protection was lost since the baseline.")
    expect ending("report still-fixed --baseline fixed")
      == (0, "PASSED: no protection was lost. Any faults above were in the baseline too.")
    expect ending("report healthy --baseline small")
      == (3, "INCONCLUSIVE: no loss was found, but not everything could be compared.")
  })
}

test "a baseline is read before any launch, and is never overwritten" with scenarios {
  with_tool(() => {
    write_sample("old", healthy_launches(1))
    expect ending("measure --baseline old --save ./old server")
      == (2, "layout-moves: --save would overwrite the baseline")
    expect ending("measure --baseline lost server")
      == (2, `layout-moves: "lost": no such file or folder`)
    expect Exec.calls == []
  })
}

test "a sample that's missing or damaged is an error" with scenarios {
  with_tool(() => {
    expect ending("report lost") == (2, `layout-moves: "lost": no such file or folder`)
    write_file("damaged", `{"machine":"test","laun`)
    (code, message) = ending("report damaged")
    expect code == 2 and message.contains("isn't a saved sample")
  })
}

test "a damaged baseline is named in the error, and there's no report" with scenarios {
  with_tool(() => {
    write_sample("new", healthy_launches(1))
    write_file("old.json", `{"machine":"test","laun`)
    result = run_command("report new --baseline old.json")
    expect (result.exit_code, result.stdout) == (2, "")
    expect result.stderr.contains("old.json isn't a saved sample")
  })
}

test "a launch that ends early is an error, and nothing is saved" with scenarios {
  with_tool(() => {
    Exec.register("server", Script { code: 3 })
    expect ending("measure --save new server")
      == (
        2,
        "layout-moves: launch 1: the program exited with code 3 before it settled (see --show-errors)",
      )
    expect scenarios.read_file("new") is none
  })
}

test "options that can't work are refused" with scenarios {
  with_tool(() => {
    write_file("server", "")
    expect ending("measure --save server ./server")
      == (2, "layout-moves: --save would overwrite the program")
    expect run_command("measure -n 0 server").exit_code == 2
    expect run_command("measure --settle 1m server").stderr.contains("below --timeout")
  })
}

test "a program that's found through PATH isn't overwritten" with scenarios {
  with_tool(() => {
    Exec.register("server", Script { code: 3 })
    write_file("bin/server", "\u{7f}ELF and the rest")
    expect ending("measure --save bin/server server")
      == (2, "layout-moves: --save would overwrite a program")
  })
}

test "--save refuses any program, however it's launched, and no other file" with scenarios {
  command = each("server", "setarch -R bin/server", "./start")
  (contents, is_program) = each(
    ("\u{7f}ELF", true),
    ("#!/bin/sh\n", true),
    ("", false),
    ("# notes", false),
    (`{"machine":"test","laun`, false),
  )

  with_tool(() => {
    Exec.register(command.cut(' ').0, Script { code: 3 })
    write_file("bin/server", contents)
    (_, message) = ending("measure --save bin/server {command}")
    expect message.contains(if is_program { "would overwrite a program" } else { "launch 1:" })
  })
}

test "a sample may have the name of a program that's in another folder" with scenarios {
  with_tool(() => {
    Exec.register("server", Script { code: 3 })
    write_sample("server", healthy_launches(1))
    expect ending("measure --save server server").1.contains("launch 1: the program exited")
  })
}

test "rules are read before any launch, and are never overwritten" with scenarios {
  with_tool(() => {
    write_file(
      "rules",
      "# Reviewed\n\naccept server: anonymous memory is writable and executable\n",
    )
    write_file("latin", [0xe9])
    expect run_command("measure --rules rules server") == CommandResult {
      exit_code: 2,
      stderr: "layout-moves: rules: line 3: "
        + "expected accept PROGRAM: FINDING because REASON, with no part empty\n",
    }

    expect ending("measure --rules lost server")
      == (2, `layout-moves: "lost": no such file or folder`)
    expect run_command("measure --rules latin server").exit_code == 2
    expect ending("measure --rules rules --save ./rules server")
      == (2, "layout-moves: --save would overwrite the rules file")
    expect Exec.calls == []
  })
}

test "a minimum has to be from 1 to 64, and is checked before any launch" with scenarios {
  with_tool(() => {
    write_sample("new", healthy_launches(32))
    expect run_command("report new --min-bits 1").exit_code == 0
    expect run_command("report new --min-bits 64").exit_code == 1
    for bad in ["0", "65", "-1", "1.5", "0x10", "many", "18446744073709551632"] {
      for arguments in ["report new --min-bits {bad}", "measure --min-bits {bad} server"] {
        result = run_command(arguments)
        expect (result.exit_code, result.stdout) == (2, "")
        expect result.stderr.contains("--min-bits")
      }
    }

    expect Exec.calls == []
  })
}

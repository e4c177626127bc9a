// These run the real main on a simulated machine. The scripts in test/ launch real programs.
import exec { Script }
import server/scenarios { CommandResult, run_command, write_file }
import ./helpers {
  add_mapping, changed, fixed_address, healthy_launches, launches_running, mapped_twice, mapping,
  often_taken_line, random_addresses, with_copies, with_helper, with_jit, with_mapping_at,
  with_session_files, with_temporary_code, without_pie, word_for,
}

pub fn with_tool(scene: fn()) {
  files: List<(Str, [u8])> = [
    ("/proc/sys/kernel/osrelease", "6.1\n".bytes),
    ("/proc/sys/kernel/randomize_va_space", "2\n".bytes),
  ]

  scenarios.run(main, autostart: false, files: files, scene)
}

pub fn write_sample(path: Str, take launches: List<Launch>) {
  write_file(path, Sample { machine: "test", launches }.encode())
}

// The exit code, and the last line of the output.
pub fn ending(arguments: Str) -> (Int, Text) {
  result = run_command(arguments)
  (result.exit_code, (result.stdout + result.stderr).lines().last() else "")
}

test "each outcome has its exit code" with scenarios {
  with_tool(() => {
    write_sample("healthy", healthy_launches(8))
    write_sample("fixed", without_pie(healthy_launches(8)))
    write_sample("small", healthy_launches(7))
    expect ending("report healthy")
      == (0, "PASSED: every matched region moves, and no code is writable.")
    expect ending("report fixed") == (1, "FAILED: see the faults above.")
    expect ending("report small")
      == (3, "INCONCLUSIVE: no fault was found, but see the doubts above.")
  })
}

test "with a baseline, only a loss fails" with scenarios {
  with_tool(() => {
    write_sample("healthy", healthy_launches(32))
    write_sample("fixed", without_pie(healthy_launches(32, 1)))
    write_sample("still-fixed", without_pie(healthy_launches(32, 2)))
    write_sample("small", healthy_launches(31))
    expect ending("report fixed --baseline healthy")
      == (1, "FAILED: protection was lost since the baseline.")
    expect ending("report still-fixed --baseline fixed")
      == (0, "PASSED: no protection was lost. Any faults above were in the baseline too.")
    expect ending("report healthy --baseline small")
      == (3, "INCONCLUSIVE: no loss was found, but not everything could be compared.")
  })
}

// The lines that are listed under a title.
pub fn lines_under(title: Str, result: CommandResult) -> List<Text> {
  (_, some(rest)) = result.stdout.cut_text("\n{title}:\n") else return []
  rest.cut_text("\n\n").0.lines().map(line => copy line.trim())
}

test "a baseline is read before any launch, and is never overwritten" with scenarios {
  with_tool(() => {
    write_sample("old", healthy_launches(1))
    expect ending("measure --baseline old --save ./old server")
      == (2, "layout-moves: --save would overwrite the baseline")
    expect ending("measure --baseline lost server")
      == (2, `layout-moves: "lost": no such file or folder`)
    expect Exec.calls == []
  })
}

test "a sample that's missing or damaged is an error" with scenarios {
  with_tool(() => {
    expect ending("report lost") == (2, `layout-moves: "lost": no such file or folder`)
    write_file("damaged", `{"machine":"test","laun`)
    (code, message) = ending("report damaged")
    expect code == 2 and message.contains("isn't a saved sample")
  })
}

test "a launch that ends early is an error, and nothing is saved" with scenarios {
  with_tool(() => {
    Exec.register("server", Script { code: 3 })
    expect ending("measure --save new server")
      == (
        2,
        "layout-moves: launch 1: the program exited with code 3 before it settled (see --show-errors)",
      )
    expect scenarios.read_file("new") is none
  })
}

test "options that can't work are refused" with scenarios {
  with_tool(() => {
    write_file("server", "")
    expect ending("measure --save server ./server")
      == (2, "layout-moves: --save would overwrite the program")
    expect run_command("measure -n 0 server").exit_code == 2
    expect run_command("measure --settle 1m server").stderr.contains("below --timeout")
  })
}

test "a program that's found through PATH isn't overwritten" with scenarios {
  with_tool(() => {
    Exec.register("server", Script { code: 3 })
    write_file("bin/server", "\u{7f}ELF and the rest")
    expect ending("measure --save bin/server server")
      == (2, "layout-moves: --save would overwrite a program")
  })
}

test "--save refuses any program, however it's launched, and no other file" with scenarios {
  command = each("server", "setarch -R bin/server", "./start")
  (contents, is_program) = each(
    ("\u{7f}ELF", true),
    ("#!/bin/sh\n", true),
    ("", false),
    ("# notes", false),
    (`{"machine":"test","laun`, false),
  )

  with_tool(() => {
    Exec.register(command.cut(' ').0, Script { code: 3 })
    write_file("bin/server", contents)
    (_, message) = ending("measure --save bin/server {command}")
    expect message.contains(if is_program { "would overwrite a program" } else { "launch 1:" })
  })
}

test "a sample may have the name of a program that's in another folder" with scenarios {
  with_tool(() => {
    Exec.register("server", Script { code: 3 })
    write_sample("server", healthy_launches(1))
    expect ending("measure --save server server").1.contains("launch 1: the program exited")
  })
}

const fixed_heap = "anonymous memory at 0x* has the same address in every launch"
const writable_jit = "anonymous memory is writable and executable"

// A runtime's heap, which starts lower when it's larger.
fn with_heap_at(take launches: List<Launch>, start: u64) -> List<Launch> {
  starts = List.filled(launches.size, start)
  with_mapping_at(launches, starts, "", "rw-p", pages: 256)
}

pub fn last_line(result: CommandResult) -> Text { result.stdout.lines().last() else "" }

pub const passed_by_accepting = "PASSED: but only with the accepted findings above."

test "accepted faults stay where they are, with the first matching rule's reason" with scenarios {
  with_tool(() => {
    write_sample("new", with_heap_at(with_jit(healthy_launches(8)), 0xf000_0000))
    write_file(
      "rules",
      """
        # Reviewed for 2.0

          accept server: {fixed_heap} because SEC-12: the runtime's heap
        accept s*: {writable_jit} because it compiles, because it must
        accept server: {writable_jit} because second
        same /opt/*
        """,
    )

    result = run_command("report new --rules rules")
    expect (result.exit_code, last_line(result)) == (0, passed_by_accepting)
    expect lines_under("Faults", result) == [
      "anonymous memory at 0xf0000000 has the same address in every launch "
        + "(accepted: SEC-12: the runtime's heap)",
      "{writable_jit} (accepted: it compiles, because it must)",
    ]

    expect lines_under("Unused rules", result)
      == ["line 5: accept server: {writable_jit} because second", "line 6: same /opt/*"]
  })
}

test "accepting a fault doesn't make up for too few launches" with scenarios {
  with_tool(() => {
    too_few = "it takes 8 observations to judge whether a region moves"
    write_sample("new", with_jit(healthy_launches(4)))
    write_file(
      "rules",
      """
        accept server: {writable_jit} because SEC-13
        accept server: {too_few} because we're in a hurry
        """,
    )

    result = run_command("report new --rules rules")
    expect (result.exit_code, last_line(result))
      == (3, "INCONCLUSIVE: the accepted findings don't cover everything above.")
    expect lines_under("Faults", result) == ["{writable_jit} (accepted: SEC-13)"]
    expect lines_under("Doubts", result) == [too_few]
    expect lines_under("Unused rules", result)
      == ["line 2: accept server: {too_few} because we're in a hurry"]
  })
}

test "an accepted fault excuses neither more of it, nor another program's" with scenarios {
  with_tool(() => {
    write_sample("old", with_helper(with_jit(healthy_launches(32, 1)), healthy_launches(32, 2)))
    write_sample(
      "new",
      with_helper(
        with_jit(healthy_launches(32, 3), extra_in: 32),
        with_jit(healthy_launches(32, 4)),
      ),
    )
    write_file(
      "rules",
      """
        accept server: {writable_jit} because SEC-13
        accept *: * because one star is one word
        accept server: {writable_jit}* because it stops at a space
        """,
    )

    result = run_command("report new --baseline old --rules rules")
    expect (result.exit_code, last_line(result))
      == (1, "FAILED: protection was lost since the baseline.")
    expect lines_under("Faults", result) == ["{writable_jit} (accepted: SEC-13)"]
    expect lines_under("Protection lost in server", result)
      == ["{writable_jit}: 2 mappings, up from 1"]
    expect result.stdout.ends_with("""

      Protection lost in helper:
        {writable_jit}

      Unused rules:
        line 2: accept *: * because one star is one word
        line 3: accept server: {writable_jit}* because it stops at a space

      FAILED: protection was lost since the baseline.

      """)
  })
}

// 32 launches with code at this many 2 MiB boundaries. Every other launch adds `step` to that.
fn with_aligned_code(name: Str, places: Int, step: u64 = 0) -> List<Launch> {
  pool = random_addresses(7, places, bits: 19, base: 1 << 41, step: 2 << 20)
  starts = List.filled_by(32, at => pool[at % places] + u64(at % 2) * step)
  with_mapping_at(healthy_launches(32, places), starts, name)
}

test "accepted lost bits bring out the loss of places that they hid" with scenarios {
  (name, title) = each(("/opt/libbig.so", "/opt/libbig.so"), ("", "the lowest anonymous code"))
  (accepts_bits, accepts_places, places) = (each(false, true), each(false, true), each(12, 16))
  with_tool(() => {
    write_sample("old", with_aligned_code(name, 32, step: 0x1f_f000))
    write_sample("new", with_aligned_code(name, places))
    lost_bits = "{title} no longer moves in bits 12-20"
    lost_places = "{title} had 32 places in 32 launches, and now has {places}"
    write_file(
      "rules",
      """
        {if accepts_places { "accept" } else { "#" }} server: {lost_places} because it has a pool
        {if accepts_bits { "accept" } else { "#" }} server: {lost_bits} because it grew past 2 MiB
        """,
    )

    var expected: List<Text> = [lost_bits]
    if accepts_bits { expected[0] += " (accepted: it grew past 2 MiB)" }
    shows_places = accepts_bits and places < 16
    if shows_places { expected.push(lost_places) }
    if shows_places and accepts_places { expected[1] += " (accepted: it has a pool)" }

    result = run_command("report new --baseline old --rules rules")
    expect lines_under("Protection lost in server", result) == expected
    expect result.exit_code == if expected.all(line => line.contains("accepted")) { 0 } else { 1 }
    expect lines_under("Unused rules", result).size == Int(accepts_places and not shows_places)
  })
}

test "an accepted increase still stands for new files with like names" with scenarios {
  with_tool(() => {
    with_file = with_mapping_at(
      healthy_launches(32),
      random_addresses(1, 32, base: 1 << 41),
      "/lib/jit1.so",
      "rwxp",
    )
    twice = changed(with_file, (_, edit process) => {
      add_mapping(edit process, mapping("/lib/jit1.so", process.mappings[0].end, "rwxp"))
    })

    write_sample("old", with_file)
    write_sample(
      "new",
      with_mapping_at(twice, random_addresses(2, 32, base: 2 << 41), "/lib/jit2.so", "rwxp"),
    )
    write_file(
      "rules",
      "accept server: /lib/jit1.so is writable and executable: 2 mappings, up from 1 because SEC-15",
    )
    result = run_command("report new --baseline old --rules rules")
    expect result.exit_code == 0
    expect lines_under("Faults", result).has("/lib/jit2.so is writable and executable")
  })
}

// All but the last line.
fn body_of(result: CommandResult) -> List<Text> {
  lines = result.stdout.lines()
  lines[..lines.size - 1].map(line => copy line)
}

test "accepting marks just the lines that match, and the others still count" (
  is_accepted: [Bool; 4],
  has_baseline: Bool,
) with scenarios {
  lines: List<Text> = [
    "executable has the same address in every launch",
    writable_jit,
    "/opt/plugin.so has code, and couldn't be matched",
    often_taken_line,
  ]

  accepted = List.filled_by(4, at => at).filter(at => is_accepted[at]).map(at => copy lines[at])
  with_tool(() => {
    launches = with_session_files(without_pie(with_jit(healthy_launches(32))), [fixed_address; 16])
    write_sample("new", with_mapping_at(launches, [2 * fixed_address], "/opt/plugin.so"))
    write_sample("old", healthy_launches(32, 1))
    write_file("rules", accepted.map(line => "accept server: {line} because why\n").join(""))
    arguments = if has_baseline { "report new --baseline old" } else { "report new" }
    result = run_command("{arguments} --rules rules")
    expect body_of(result) == body_of(run_command(arguments)).map(line => {
      if accepted.any(finding => line == "  {finding}") {
        "{line} (accepted: why)"
      } else {
        copy line
      }
    })

    expect result.exit_code == match is_accepted {
      [true, true, true, true] => 0
      [true, true, _, _] => 3
      else => 1
    }
  })
}

test "the last line only mentions accepting if that changed the exit code" with scenarios {
  with_tool(() => {
    write_sample("old", with_heap_at(healthy_launches(32, 1), 0xf000_0000))
    write_sample("new", with_heap_at(healthy_launches(32, 2), 0xe000_0000))
    write_sample("small", healthy_launches(31))
    write_file("rules", "accept server: {fixed_heap} because SEC-12")
    expect ending("report new --baseline old --rules rules") == (0, passed_by_accepting)
    expect ending("report new --baseline small --rules rules")
      == (3, "INCONCLUSIVE: the accepted findings don't cover everything above.")
    expect ending("report new --baseline new --rules rules")
      == (0, "PASSED: no protection was lost. Any faults above were in the baseline too.")
  })
}

test "unused rules change nothing else, and an empty file changes nothing" with scenarios {
  arguments = each("report new", "report new --baseline new")
  with_tool(() => {
    write_sample("new", with_jit(healthy_launches(32)))
    write_file("empty", "")
    write_file("rules", "\t accept helper: {writable_jit} because \u{1b}[2J \r\n")
    plain = run_command(arguments)
    expect run_command("{arguments} --rules empty") == plain
    unused = "\nUnused rules:\n  line 1: accept helper: {writable_jit} because \u{fffd}[2J\n"
    verdict = "\n{last_line(plain)}\n"
    expect run_command("{arguments} --rules rules")
      == CommandResult { ..plain, stdout: plain.stdout.replace(verdict, unused + verdict) }
  })
}

test "a reason can't send commands to the terminal" with scenarios {
  with_tool(() => {
    write_sample("new", with_jit(healthy_launches(8)))
    write_file("rules", "accept server: {writable_jit} because \u{1b}[2J")
    expect lines_under("Faults", run_command("report new --rules rules"))
      == ["{writable_jit} (accepted: \u{fffd}[2J)"]
  })
}

test "a file with a changing name is measured, compared and accepted by its pattern"
    with scenarios {
  with_tool(() => {
    write_sample("old", with_heap_at(with_temporary_code(32, 1), 0xf000_0000))
    write_sample("new", with_heap_at(with_temporary_code(32, 2), 0xe000_0000))
    mapped_twice = "/tmp/ffi* (deleted) is executable, and writable through a second mapping"
    write_file(
      "rules",
      """
        same /tmp/ffi* (deleted)
        accept server: {fixed_heap} because SEC-12
        accept server: {mapped_twice} because SEC-14
        """,
    )

    result = run_command("report new --baseline old --rules rules")
    expect (result.exit_code, last_line(result)) == (0, passed_by_accepting)
    expect result.stdout.lines()
      .any(line => line.contains("moves    32") and line.ends_with("/tmp/ffi* (deleted)"))
    heap = "anonymous memory at 0xe0000000 has the same address in every launch (accepted: SEC-12)"
    expect lines_under("Faults", result) == [heap, "{mapped_twice} (accepted: SEC-14)"]
    expect lines_under("Protection lost in server", result) == [heap]
    expect lines_under("Unused rules", result) == []
  })
}

// 32 launches, each with code at `bits` random bits in a file that `path` names.
fn with_named_code(bits: Int, seed: Int, path: fn(Text) -> Text) -> List<Launch> {
  starts = random_addresses(seed, 32, bits, base: 1 << 41)
  changed(healthy_launches(32, seed), (at, edit process) => {
    add_mapping(edit process, mapping(path(word_for(100 * seed + at)), starts[at]))
  })
}

test "a renamed file gets just the report that one with that path would" with scenarios {
  (bits, expected) = each((28, 0), (10, 1), (0, 1))
  with_tool(() => {
    write_sample("old", with_named_code(28, 1, word => "/tmp/{word}.so"))
    write_sample("new", with_named_code(bits, 2, word => "/tmp/{word}.so"))
    write_sample("plain-old", with_named_code(28, 1, _ => "/tmp/*.so"))
    write_sample("plain-new", with_named_code(bits, 2, _ => "/tmp/*.so"))
    write_file("rules", "same /tmp/*.so")
    result = run_command("report new --baseline old --rules rules")
    expect result.exit_code == expected
    expect result == run_command("report plain-new --baseline plain-old")
  })
}

test "a rule that only renames something in the baseline is used" with scenarios {
  with_tool(() => {
    write_sample("old", with_named_code(28, 1, word => "/tmp/{word}.so"))
    write_sample("new", healthy_launches(32))
    write_file("rules", "same /tmp/*.so")
    result = run_command("report new --baseline old --rules rules")
    expect lines_under("Added to or removed from server", result) == ["/tmp/*.so has gone"]
    expect lines_under("Unused rules", result) == []
  })
}

test "two paths for one rule in either sample are an error, with no report" with scenarios {
  arguments = each("report both", "report both --baseline one", "report one --baseline both")
  with_tool(() => {
    one = with_copies("/opt/lib/a.so", [28], 1)
    write_sample("both", with_mapping_at(one, [fixed_address], "/opt/lib/b.so"))
    write_sample("one", one)
    write_file("rules", "# One plugin at a time\nsame /opt/lib/*\n")
    result = run_command("{arguments} --rules rules")
    expect (result.exit_code, result.stdout) == (2, "")
    expect ["line 2 ", "/opt/lib/a.so", "/opt/lib/b.so"].all(part => result.stderr.contains(part))
  })
}

test "both paths are given in full, and can't send commands to the terminal" with scenarios {
  with_tool(() => {
    folder = "/opt" + "/deep".repeat(800)
    one = with_mapping_at(healthy_launches(1), [fixed_address], "{folder}/a (deleted)")
    write_sample("both", with_mapping_at(one, [2 * fixed_address], "{folder}/\u{1b}[2J (deleted)"))
    write_file("rules", "same /opt/* (deleted)")
    message = run_command("report both --rules rules").stderr
    expect message.contains("{folder}/a (deleted) and {folder}/")
      and message.ends_with("[2J (deleted)\n")
    expect not message.contains("\u{1b}")
  })
}

test "rules are read before any launch, and are never overwritten" with scenarios {
  with_tool(() => {
    write_file("rules", "# Reviewed\n\naccept server: {writable_jit}\n")
    write_file("latin", [0xe9])
    expect run_command("measure --rules rules server") == CommandResult {
      exit_code: 2,
      stderr: "layout-moves: rules: line 3: "
        + "expected accept PROGRAM: FINDING because REASON, with no part empty\n",
    }

    expect ending("measure --rules lost server")
      == (2, `layout-moves: "lost": no such file or folder`)
    expect run_command("measure --rules latin server").exit_code == 2
    expect ending("measure --rules rules --save ./rules server")
      == (2, "layout-moves: --save would overwrite the rules file")
    expect Exec.calls == []
  })
}

test "a minimum has to be from 1 to 64, and is checked before any launch" with scenarios {
  with_tool(() => {
    write_sample("new", healthy_launches(32))
    expect run_command("report new --min-bits 1").exit_code == 0
    expect run_command("report new --min-bits 64").exit_code == 1
    for bad in ["0", "65", "-1", "1.5", "0x10", "many", "18446744073709551632"] {
      for arguments in ["report new --min-bits {bad}", "measure --min-bits {bad} server"] {
        result = run_command(arguments)
        expect (result.exit_code, result.stdout) == (2, "")
        expect result.stderr.contains("--min-bits")
      }
    }

    expect Exec.calls == []
  })
}

test "an accepted fault still covers the doubt about an address that it shares" with scenarios {
  with_tool(() => {
    starts = random_addresses(1, 4, base: 2 * fixed_address) + [fixed_address; 4]
    sessions = with_session_files(healthy_launches(8), [fixed_address; 4])
    write_sample("alone", sessions)
    write_sample("shared", with_mapping_at(sessions, starts, "/data/keys", "r--p"))
    write_file("rules", "accept server: /data/keys keeps returning to one address because SEC-16")
    expect lines_under("Doubts", run_command("report alone --rules rules")) == [often_taken_line]
    expect ending("report shared --rules rules") == (0, passed_by_accepting)
  })
}

const not_authd = "it's compared with the baseline's authd, which has another name"

test "a start script doesn't pass in the place of a server that has died" with scenarios {
  with_tool(() => {
    write_sample("old", launches_running(["/opt/authd"], 32, 1))
    write_sample("new", launches_running(["/usr/bin/dash", "/usr/bin/sleep"], 32, 2))
    result = run_command("report new --baseline old")
    expect result.exit_code == 3 and result.stdout.ends_with("""

      Couldn't be compared in dash:
        {not_authd}

      Added to or removed from sleep:
        the whole program is new

      INCONCLUSIVE: no loss was found, but not everything could be compared.

      """)
  })
}

test "a new name can be accepted, and the two programs are still compared" with scenarios {
  with_tool(() => {
    write_sample("old", launches_running(["/opt/authd"], 32, 1))
    write_sample("new", launches_running(["/opt/identityd"], 32, 2))
    write_sample("fixed", without_pie(launches_running(["/opt/identityd"], 32, 2)))
    write_sample("small", launches_running(["/opt/identityd"], 31, 2))
    write_file("rules", "accept identityd: {not_authd} because renamed in 2.0\n")
    accepted = "{not_authd} (accepted: renamed in 2.0)"
    title = "Couldn't be compared in identityd"

    result = run_command("report new --baseline old --rules rules")
    expect (result.exit_code, last_line(result)) == (0, passed_by_accepting)
    expect lines_under(title, result) == [accepted]
    expect run_command("report fixed --baseline old --rules rules").exit_code == 1
    expect lines_under(title, run_command("report small --baseline old --rules rules"))
      == [accepted, "it takes 32 observations of each release to compare bits"]
  })
}

// Each launch starts two files called "server", in either order. Auth's code has this many bits.
fn with_two_servers(auth_bits: Int, seed: Int) -> List<Launch> {
  var launches = launches_running(["/opt/auth/server", "/opt/proxy/server"], 32, seed)
  auth_code = random_addresses(seed, 32, auth_bits, base: 1 << 41)
  proxy_code = random_addresses(seed + 10, 32, base: 1 << 41)
  for at in 0..32 {
    add_mapping(edit launches[at].processes[0], mapping("", auth_code[at], pages: 16))
    add_mapping(edit launches[at].processes[1], mapping("", proxy_code[at], pages: 16))
    if at % 2 == 1 { launches[at].processes.reverse() }
  }

  launches
}

test "two programs with one file name are judged apart, whichever starts first" with scenarios {
  with_tool(() => {
    write_sample("old", with_two_servers(28, 1))
    write_sample("new", with_two_servers(10, 2))
    narrow = "anonymous memory, r-xp, 64 KiB moves in only 10 bits, under the minimum of 16"
    alone = run_command("report new --min-bits 16")
    expect alone.exit_code == 1 and lines_under("Faults", alone) == [narrow]
    expect alone.stdout.lines().filter(line => line.ends_with(": 32 observations"))
      == ["auth/server: 32 observations", "proxy/server: 32 observations"]

    compared = run_command("report new --baseline old")
    expect compared.exit_code == 1
    expect lines_under("Protection lost in auth/server", compared)
      == ["the lowest anonymous code no longer moves in bits 22-39"]

    for (name, code) in [("auth/server", 0), ("proxy/server", 1), ("server", 1)] {
      write_file("rules", "accept {name}: {narrow} because SEC-21")
      expect run_command("report new --min-bits 16 --rules rules").exit_code == code
    }
  })
}

test "code that falls back to one address in a sixth of the launches fails" with scenarios {
  (bits, count, fallbacks) = each((16, 64, 13), (19, 512, 93))
  with_tool(() => {
    starts = List.filled(fallbacks, fixed_address)
      + random_addresses(1, count - fallbacks, bits, base: fixed_address)
    launches = with_mapping_at(healthy_launches(count), starts, "", pages: 16)

    // This has so little room that chance explains its repeats.
    table_starts = random_addresses(2, count, bits: 6, base: 2 * fixed_address)
    write_sample("new", with_mapping_at(launches, table_starts, "/opt/table", "r--p"))
    result = run_command("report new")
    expect result.exit_code == 1 and result.stdout.count("REPEATS") == 1
    expect lines_under("Faults", result)
      == ["anonymous memory, r-xp, 64 KiB keeps returning to one address"]
  })
}

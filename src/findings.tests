import server/scenarios { CommandResult, run_command, write_file }
import ./analysis { analyze }
import ./helpers {
  add_mapping, changed, fixed_address, healthy_launches, mapping, often_taken_line,
  random_addresses, with_heap_at, with_helper, with_jit, with_mapping_at, with_session_files,
  without_pie,
}
import ./main { ending, last_line, lines_under, passed_by_accepting, with_tool, write_sample }

fn in_launches(launches: [Launch], team_rules: Rules) -> List<Findings> {
  in_programs(analyze(launches), team_rules)
}

// Two faults and a doubt.
fn flawed_launches(count: Int) -> List<Launch> {
  changed(without_pie(healthy_launches(count)), (at, edit process) => {
    process.mappings[3].permissions = "rwxp"
    if at == 0 {
      add_mapping(edit process, mapping("/lib/plugin.so", 1 << 32))
    }
  })
}

test "a rule excuses only the finding that it matches, in the program that it names" {
  lines: List<Text> = [
    "executable has the same address in every launch",
    "/lib/libssl.so.3 is writable and executable",
    "/lib/plugin.so has code, and couldn't be matched",
  ]

  names = List.filled_by(3, _ => each("server", "helper"))
  team_rules = rules.parse(
    List.filled_by(3, at => "accept {names[at]}: {lines[at]} because it's known\n").join("")
  )

  found = in_launches(flawed_launches(8), team_rules)
  expect (found[0].failing + found[0].doubtful).map(each => copy each.text) == lines
  expect outcome(found) == match names.map(name => name == "server") {
    [true, true, true] => Outcome.passed
    [true, true, false] => :inconclusive
    else => :failed
  }
}

// These match any line of up to 20 words.
fn accepting_everything() -> Rules {
  rules.parse(List.filled_by(20, more => "accept *: *{" *".repeat(more)} because all\n").join(""))
}

test "no rules make a program with too few observations pass" {
  count = each(1, 7, 8)
  expect outcome(in_launches(flawed_launches(count), accepting_everything()))
    == if count < 8 { :inconclusive } else { :passed }
}

test "with a minimum, no rules make a program with under 32 observations pass" {
  (count, team_rules) = (each(7, 8, 31, 32), accepting_everything())
  found = in_programs(analyze(flawed_launches(count), each(1, 64)), team_rules)
  expect outcome(found) == if count < 32 { :inconclusive } else { :passed }
}

test "every gap can be accepted, but for those that begin with `it takes`" {
  library = Identity.file("/lib/a.so", 0)
  gap = each(
    Gap.small_sample,
    :new_doubt(:too_few_launches),
    :new_doubt(:too_few_to_count),
    :new_doubt(:always_taken(0x1000)),
    :too_rare(:anonymous),
    :no_longer_matched(library),
    :unclear_successor(library),
    :program_gone,
    :other_name(Role { name: "authd", copy_number: 1 }),
  )

  team_rules = accepting_everything()
  change = Change { role: Role { name: "server", copy_number: 1 }, gaps: [gap] }
  found = in_change(change, team_rules)
  expect (outcome([found]) == :inconclusive) == found.doubtful[0].text.starts_with("it takes")
}

test "a rule sees a name and a finding as they're printed" {
  change = Change {
    role: Role { name: "a\u{1b}b", copy_number: 2 },
    losses: [:new_fault(:repeats(:file("/c\td", 0)))],
  }

  team_rules =
    rules.parse("accept a\u{fffd}b #2: /c\u{fffd}d keeps returning to one address because e")
  expect outcome([in_change(change, team_rules)]) == :passed
}

pub const fixed_heap = "anonymous memory at 0x* has the same address in every launch"
const writable_jit = "anonymous memory is writable and executable"

test "accepted faults stay where they are, with the first matching rule's reason" with scenarios {
  with_tool(() => {
    write_sample("new", with_heap_at(with_jit(healthy_launches(8)), 0xf000_0000))
    write_file(
      "rules",
      """
        # Reviewed for 2.0

          accept server: {fixed_heap} because SEC-12: the runtime's heap
        accept s*: {writable_jit} because it compiles, because it must
        accept server: {writable_jit} because second
        same /opt/*
        """,
    )

    result = run_command("report new --rules rules")
    expect (result.exit_code, last_line(result)) == (0, passed_by_accepting)
    expect lines_under("Faults", result) == [
      "anonymous memory at 0xf0000000 has the same address in every launch "
        + "(accepted: SEC-12: the runtime's heap)",
      "{writable_jit} (accepted: it compiles, because it must)",
    ]

    expect lines_under("Unused rules", result)
      == ["line 5: accept server: {writable_jit} because second", "line 6: same /opt/*"]
  })
}

test "accepting a fault doesn't make up for too few launches" with scenarios {
  with_tool(() => {
    too_few = "it takes 8 observations to judge whether a region moves"
    write_sample("new", with_jit(healthy_launches(4)))
    write_file(
      "rules",
      """
        accept server: {writable_jit} because SEC-13
        accept server: {too_few} because we're in a hurry
        """,
    )

    result = run_command("report new --rules rules")
    expect (result.exit_code, last_line(result))
      == (3, "INCONCLUSIVE: the accepted findings don't cover everything above.")
    expect lines_under("Faults", result) == ["{writable_jit} (accepted: SEC-13)"]
    expect lines_under("Doubts", result) == [too_few]
    expect lines_under("Unused rules", result)
      == ["line 2: accept server: {too_few} because we're in a hurry"]
  })
}

// All but the last line.
fn body_of(result: CommandResult) -> List<Text> {
  lines = result.stdout.lines()
  lines[..lines.size - 1].map(line => copy line)
}

test "accepting marks just the lines that match, and the others still count" (
  is_accepted: [Bool; 4],
  has_baseline: Bool,
) with scenarios {
  lines: List<Text> = [
    "executable has the same address in every launch",
    writable_jit,
    "/opt/plugin.so has code, and couldn't be matched",
    often_taken_line,
  ]

  accepted = List.filled_by(4, at => at).filter(at => is_accepted[at]).map(at => copy lines[at])
  with_tool(() => {
    launches = with_session_files(without_pie(with_jit(healthy_launches(32))), [fixed_address; 16])
    write_sample("new", with_mapping_at(launches, [2 * fixed_address], "/opt/plugin.so"))
    write_sample("old", healthy_launches(32, 1))
    write_file("rules", accepted.map(line => "accept server: {line} because why\n").join(""))
    arguments = if has_baseline { "report new --baseline old" } else { "report new" }
    result = run_command("{arguments} --rules rules")
    expect body_of(result) == body_of(run_command(arguments)).map(line => {
      if accepted.any(finding => line == "  {finding}") {
        "{line} (accepted: why)"
      } else {
        copy line
      }
    })

    expect result.exit_code == match is_accepted {
      [true, true, true, true] => 0
      [true, true, _, _] => 3
      else => 1
    }
  })
}

test "the last line only mentions accepting if that changed the exit code" with scenarios {
  with_tool(() => {
    write_sample("old", with_heap_at(healthy_launches(32, 1), 0xf000_0000))
    write_sample("new", with_heap_at(healthy_launches(32, 2), 0xe000_0000))
    write_sample("small", healthy_launches(31))
    write_file("rules", "accept server: {fixed_heap} because SEC-12")
    expect ending("report new --baseline old --rules rules") == (0, passed_by_accepting)
    expect ending("report new --baseline small --rules rules")
      == (3, "INCONCLUSIVE: the accepted findings don't cover everything above.")
    expect ending("report new --baseline new --rules rules")
      == (0, "PASSED: no protection was lost. Any faults above were in the baseline too.")
  })
}

test "unused rules change nothing else, and an empty file changes nothing" with scenarios {
  arguments = each("report new", "report new --baseline new")
  with_tool(() => {
    write_sample("new", with_jit(healthy_launches(32)))
    write_file("empty", "")
    write_file("rules", "\t accept helper: {writable_jit} because \u{1b}[2J \r\n")
    plain = run_command(arguments)
    expect run_command("{arguments} --rules empty") == plain
    unused = "\nUnused rules:\n  line 1: accept helper: {writable_jit} because \u{fffd}[2J\n"
    verdict = "\n{last_line(plain)}\n"
    expect run_command("{arguments} --rules rules")
      == CommandResult { ..plain, stdout: plain.stdout.replace(verdict, unused + verdict) }
  })
}

test "a reason can't send commands to the terminal" with scenarios {
  with_tool(() => {
    write_sample("new", with_jit(healthy_launches(8)))
    write_file("rules", "accept server: {writable_jit} because \u{1b}[2J")
    expect lines_under("Faults", run_command("report new --rules rules"))
      == ["{writable_jit} (accepted: \u{fffd}[2J)"]
  })
}

test "an accepted fault excuses neither more of it, nor another program's" with scenarios {
  with_tool(() => {
    write_sample("old", with_helper(with_jit(healthy_launches(32, 1)), healthy_launches(32, 2)))
    write_sample(
      "new",
      with_helper(
        with_jit(healthy_launches(32, 3), extra_in: 32),
        with_jit(healthy_launches(32, 4)),
      ),
    )
    write_file(
      "rules",
      """
        accept server: {writable_jit} because SEC-13
        accept *: * because one star is one word
        accept server: {writable_jit}* because it stops at a space
        """,
    )

    result = run_command("report new --baseline old --rules rules")
    expect (result.exit_code, last_line(result))
      == (1, "FAILED: protection was lost since the baseline.")
    expect lines_under("Faults", result) == ["{writable_jit} (accepted: SEC-13)"]
    expect lines_under("Protection lost in server", result)
      == ["{writable_jit}: 2 mappings, up from 1"]
    expect result.stdout.ends_with("""

      Protection lost in helper:
        {writable_jit}

      Unused rules:
        line 2: accept *: * because one star is one word
        line 3: accept server: {writable_jit}* because it stops at a space

      FAILED: protection was lost since the baseline.

      """)
  })
}

// 32 launches with code at this many 2 MiB boundaries. Every other launch adds `step` to that.
fn with_aligned_code(name: Str, places: Int, step: u64 = 0) -> List<Launch> {
  pool = random_addresses(7, places, bits: 19, base: 1 << 41, step: 2 << 20)
  starts = List.filled_by(32, at => pool[at % places] + u64(at % 2) * step)
  with_mapping_at(healthy_launches(32, places), starts, name)
}

test "accepted lost bits bring out the loss of places that they hid" with scenarios {
  (name, title) = each(("/opt/libbig.so", "/opt/libbig.so"), ("", "the lowest anonymous code"))
  (accepts_bits, accepts_places, places) = (each(false, true), each(false, true), each(12, 16))
  with_tool(() => {
    write_sample("old", with_aligned_code(name, 32, step: 0x1f_f000))
    write_sample("new", with_aligned_code(name, places))
    lost_bits = "{title} no longer moves in bits 12-20"
    lost_places = "{title} had 32 places in 32 launches, and now has {places}"
    write_file(
      "rules",
      """
        {if accepts_places { "accept" } else { "#" }} server: {lost_places} because it has a pool
        {if accepts_bits { "accept" } else { "#" }} server: {lost_bits} because it grew past 2 MiB
        """,
    )

    var expected: List<Text> = [lost_bits]
    if accepts_bits { expected[0] += " (accepted: it grew past 2 MiB)" }
    shows_places = accepts_bits and places < 16
    if shows_places { expected.push(lost_places) }
    if shows_places and accepts_places { expected[1] += " (accepted: it has a pool)" }

    result = run_command("report new --baseline old --rules rules")
    expect lines_under("Protection lost in server", result) == expected
    expect result.exit_code == if expected.all(line => line.contains("accepted")) { 0 } else { 1 }
    expect lines_under("Unused rules", result).size == Int(accepts_places and not shows_places)
  })
}

test "an accepted increase still stands for new files with like names" with scenarios {
  with_tool(() => {
    with_file = with_mapping_at(
      healthy_launches(32),
      random_addresses(1, 32, base: 1 << 41),
      "/lib/jit1.so",
      "rwxp",
    )
    twice = changed(with_file, (_, edit process) => {
      add_mapping(edit process, mapping("/lib/jit1.so", process.mappings[0].end, "rwxp"))
    })

    write_sample("old", with_file)
    write_sample(
      "new",
      with_mapping_at(twice, random_addresses(2, 32, base: 2 << 41), "/lib/jit2.so", "rwxp"),
    )
    write_file(
      "rules",
      "accept server: /lib/jit1.so is writable and executable: 2 mappings, up from 1 because SEC-15",
    )
    result = run_command("report new --baseline old --rules rules")
    expect result.exit_code == 0
    expect lines_under("Faults", result).has("/lib/jit2.so is writable and executable")
  })
}

test "an accepted fault still covers the doubt about an address that it shares" with scenarios {
  with_tool(() => {
    starts = random_addresses(1, 4, base: 2 * fixed_address) + [fixed_address; 4]
    sessions = with_session_files(healthy_launches(8), [fixed_address; 4])
    write_sample("alone", sessions)
    write_sample("shared", with_mapping_at(sessions, starts, "/data/keys", "r--p"))
    write_file("rules", "accept server: /data/keys keeps returning to one address because SEC-16")
    expect lines_under("Doubts", run_command("report alone --rules rules")) == [often_taken_line]
    expect ending("report shared --rules rules") == (0, passed_by_accepting)
  })
}

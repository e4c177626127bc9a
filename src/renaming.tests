import server/scenarios { run_command, write_file }
import ./findings { fixed_heap }
import ./helpers {
  add_mapping, changed, fixed_address, healthy_launches, mapping, process_at, random_addresses,
  random_bases, with_copies, with_heap_at, with_helper, with_mapping_at, with_temporary_code,
  word_for,
}
import ./main { last_line, lines_under, passed_by_accepting, with_tool, write_sample }

// A process of one of a launch's programs, which maps these paths.
fn process_with(program: Int, paths: [Text]) -> Process {
  var process = process_at(random_bases(program), "/opt/program{program}")
  for at, path in paths { add_mapping(edit process, mapping(path, u64(at + 1) << 32)) }
  process
}

// Few paths, so that they often coincide. The last two are also the programs' executables.
table File       | path: Str {
  first_ffi      | "/tmp/ffi1"
  second_ffi     | "/tmp/ffi2"
  other          | "/tmp/other"
  deleted        | "/tmp/ffi1 (deleted)"
  label          | "[anon:ffi]"
  first_program  | "/opt/program0"
  second_program | "/opt/program1"
}

type Files = List<File> where it.size <= 3
data Drawn { is_second_program: Bool, files: Files }
type Processes = List<Drawn> where 1 <= it.size <= 3

const sames = "same /tmp/ffi*\nsame /tmp/*\nsame /opt/*\nsame /tmp/ffi2"

// What those rules say, worked out by hand: the line that applies, and the new path.
fn expected_rule(file: File, process: Drawn) -> (Int, Str)? {
  match file {
    :first_ffi | :second_ffi => (1, "/tmp/ffi*")
    :other => (2, "/tmp/*")
    :deleted | :label => none
    :first_program => if process.is_second_program { (3, "/opt/*") } else { none }
    :second_program => if process.is_second_program { none } else { (3, "/opt/*") }
  }
}

fn has_clash(processes: Processes) -> Bool {
  [false, true].any(program => {
    files = processes.filter(each => each.is_second_program == program).flat_map(each => each.files)
    files.has(:first_ffi) and files.has(:second_ffi)
  })
}

fn launch_of(processes: Processes, path_of: fn(File, Drawn) -> Text) -> Launch {
  Launch {
    processes: processes.map(
      each => process_with(Int(each.is_second_program), each.files.map(file => path_of(file, each)))
    ),
  }
}

test "only paths change, by the first rule, unless an observation has two for it" (
  drawn: [Processes; 2],
) {
  var launches = drawn.map(processes => launch_of(processes, (file, _) => file.path))
  if drawn.any(processes => has_clash(processes)) {
    expect apply(edit launches, rules.parse(sames)) fails Clash { line: 1, .. }
    return
  }

  used = apply(edit launches, rules.parse(sames))
  expect launches == drawn.map(processes => launch_of(processes, (file, process) => {
    expected_rule(file, process)?.1 else file.path
  }))

  expect used == Set.of((drawn[0] + drawn[1]).flat_map(process => {
    process.files.filter_map(file => expected_rule(file, process)?.0)
  }))
}

test "a worker's path clashes with its parent's, and another program's doesn't" {
  parent = process_with(0, ["/tmp/ffi1"])
  var with_worker: List<Launch> = [Launch { processes: [parent, process_with(0, ["/tmp/ffi2"])] }]
  expect apply(edit with_worker, rules.parse(sames)) fails Clash {
    line: 1,
    first: "/tmp/ffi1",
    second: "/tmp/ffi2",
  }

  var with_helper: List<Launch> = [Launch { processes: [parent, process_with(1, ["/tmp/ffi2"])] }]
  expect apply(edit with_helper, rules.parse(sames)) == Set.of([1])
}

test "a file with a changing name is measured, compared and accepted by its pattern"
    with scenarios {
  with_tool(() => {
    write_sample("old", with_heap_at(with_temporary_code(32, 1), 0xf000_0000))
    write_sample("new", with_heap_at(with_temporary_code(32, 2), 0xe000_0000))
    writable_file = "/tmp/ffi* (deleted) is executable, and writable through a second mapping"
    write_file(
      "rules",
      """
        same /tmp/ffi* (deleted)
        accept server: {fixed_heap} because SEC-12
        accept server: {writable_file} because SEC-14
        """,
    )

    result = run_command("report new --baseline old --rules rules")
    expect (result.exit_code, last_line(result)) == (0, passed_by_accepting)
    expect result.stdout.lines()
      .any(line => line.contains("moves    32") and line.ends_with("/tmp/ffi* (deleted)"))
    heap = "anonymous memory at 0xe0000000 has the same address in every launch (accepted: SEC-12)"
    expect lines_under("Faults", result) == [heap, "{writable_file} (accepted: SEC-14)"]
    expect lines_under("Protection lost in server", result) == [heap]
    expect lines_under("Unused rules", result) == []
  })
}

// 32 launches, each with code at `bits` random bits in a file that `path` names.
fn with_named_code(bits: Int, seed: Int, path: fn(Text) -> Text) -> List<Launch> {
  starts = random_addresses(seed, 32, bits, base: 1 << 41)
  changed(healthy_launches(32, seed), (at, edit process) => {
    add_mapping(edit process, mapping(path(word_for(100 * seed + at)), starts[at]))
  })
}

test "a renamed file gets just the report that one with that path would" with scenarios {
  (bits, expected) = each((28, 0), (10, 1), (0, 1))
  with_tool(() => {
    write_sample("old", with_named_code(28, 1, word => "/tmp/{word}.so"))
    write_sample("new", with_named_code(bits, 2, word => "/tmp/{word}.so"))
    write_sample("plain-old", with_named_code(28, 1, _ => "/tmp/*.so"))
    write_sample("plain-new", with_named_code(bits, 2, _ => "/tmp/*.so"))
    write_file("rules", "same /tmp/*.so")
    result = run_command("report new --baseline old --rules rules")
    expect result.exit_code == expected
    expect result == run_command("report plain-new --baseline plain-old")
  })
}

test "a rule that only renames something in the baseline is used" with scenarios {
  with_tool(() => {
    write_sample("old", with_named_code(28, 1, word => "/tmp/{word}.so"))
    write_sample("new", healthy_launches(32))
    write_file("rules", "same /tmp/*.so")
    result = run_command("report new --baseline old --rules rules")
    expect lines_under("Added to or removed from server", result) == ["/tmp/*.so has gone"]
    expect lines_under("Unused rules", result) == []
  })
}

test "two paths for one rule in either sample are an error, with no report" with scenarios {
  arguments = each("report both", "report both --baseline one", "report one --baseline both")
  with_tool(() => {
    one = with_copies("/opt/lib/a.so", [28], 1)
    write_sample("both", with_mapping_at(one, [fixed_address], "/opt/lib/b.so"))
    write_sample("one", one)
    write_file("rules", "# One plugin at a time\nsame /opt/lib/*\n")
    result = run_command("{arguments} --rules rules")
    expect (result.exit_code, result.stdout) == (2, "")
    expect ["line 2 ", "/opt/lib/a.so", "/opt/lib/b.so"].all(part => result.stderr.contains(part))
  })
}

test "two paths that clash are given in full, and can't send commands to the terminal"
    with scenarios {
  with_tool(() => {
    folder = "/opt" + "/deep".repeat(800)
    one = with_mapping_at(healthy_launches(1), [fixed_address], "{folder}/a (deleted)")
    write_sample("both", with_mapping_at(one, [2 * fixed_address], "{folder}/\u{1b}[2J (deleted)"))
    write_file("rules", "same /opt/* (deleted)")
    message = run_command("report both --rules rules").stderr
    expect message.contains("{folder}/a (deleted) and {folder}/")
      and message.ends_with("[2J (deleted)\n")
    expect not message.contains("\u{1b}")
  })
}

import ./helpers { add_mapping, mapping, process_at, random_bases }

// A process of one of a launch's programs, which maps these paths.
fn process_with(program: Int, paths: [Text]) -> Process {
  var process = process_at(random_bases(program), "/opt/program{program}")
  for at, path in paths { add_mapping(edit process, mapping(path, u64(at + 1) << 32)) }
  process
}

// Few paths, so that they often coincide. The last two are also the programs' executables.
table File       | path: Str {
  first_ffi      | "/tmp/ffi1"
  second_ffi     | "/tmp/ffi2"
  other          | "/tmp/other"
  deleted        | "/tmp/ffi1 (deleted)"
  label          | "[anon:ffi]"
  first_program  | "/opt/program0"
  second_program | "/opt/program1"
}

type Files = List<File> where it.size <= 3
data Drawn { is_second_program: Bool, files: Files }
type Processes = List<Drawn> where 1 <= it.size <= 3

const sames = "same /tmp/ffi*\nsame /tmp/*\nsame /opt/*\nsame /tmp/ffi2"

// What those rules say, worked out by hand: the line that applies, and the new path.
fn expected_rule(file: File, process: Drawn) -> (Int, Str)? {
  match file {
    :first_ffi | :second_ffi => (1, "/tmp/ffi*")
    :other => (2, "/tmp/*")
    :deleted | :label => none
    :first_program => if process.is_second_program { (3, "/opt/*") } else { none }
    :second_program => if process.is_second_program { none } else { (3, "/opt/*") }
  }
}

fn has_clash(processes: Processes) -> Bool {
  [false, true].any(program => {
    files = processes.filter(each => each.is_second_program == program).flat_map(each => each.files)
    files.has(:first_ffi) and files.has(:second_ffi)
  })
}

fn launch_of(processes: Processes, path_of: fn(File, Drawn) -> Text) -> Launch {
  Launch {
    processes: processes.map(
      each => process_with(Int(each.is_second_program), each.files.map(file => path_of(file, each)))
    ),
  }
}

test "only paths change, by the first rule, unless an observation has two for it" (
  drawn: [Processes; 2],
) {
  var launches = drawn.map(processes => launch_of(processes, (file, _) => file.path))
  if drawn.any(processes => has_clash(processes)) {
    expect apply(edit launches, rules.parse(sames)) fails Clash { line: 1, .. }
    return
  }

  used = apply(edit launches, rules.parse(sames))
  expect launches == drawn.map(processes => launch_of(processes, (file, process) => {
    expected_rule(file, process)?.1 else file.path
  }))

  expect used == Set.of((drawn[0] + drawn[1]).flat_map(process => {
    process.files.filter_map(file => expected_rule(file, process)?.0)
  }))
}

test "a worker's path clashes with its parent's, and another program's doesn't" {
  parent = process_with(0, ["/tmp/ffi1"])
  var with_worker: List<Launch> = [Launch { processes: [parent, process_with(0, ["/tmp/ffi2"])] }]
  expect apply(edit with_worker, rules.parse(sames)) fails Clash {
    line: 1,
    first: "/tmp/ffi1",
    second: "/tmp/ffi2",
  }

  var with_helper: List<Launch> = [Launch { processes: [parent, process_with(1, ["/tmp/ffi2"])] }]
  expect apply(edit with_helper, rules.parse(sames)) == Set.of([1])
}

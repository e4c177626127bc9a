import server/scenarios { run_command, write_file }
import ./analysis { analyze }
import ./comparison { compare }
import ./helpers {
  add_mapping, healthy_launches, launches_running, mapping, page, process_at, random_addresses,
  random_bases,
}
import ./main { lines_under, with_tool, write_sample }
import ./releases { Defect, launches_of, release }

test "workers that inherit a layout add nothing to it" (workers: u8) {
  alone = healthy_launches(1)
  parent = alone[0].processes[0]
  launch = Launch { processes: List.filled(Int(workers) + 1, parent) }
  [program] = find([launch]) else panic("expected one program")
  expect program.observations == [Observation { regions: find(alone)[0].observations[0].regions }]
  expect count_workers([launch]) == Map.of_pairs([(program.role, Int(workers))])
}

// How many pages a worker's heap and stack have grown by since the fork.
data Growth { heap: u8, stack: u8 }

fn worker_of(take process: Process, growth: Growth) -> Process {
  (heap, stack) = (process.mappings[1], process.mappings[4])
  process.mappings[1] = Mapping { ..heap, end: heap.end + u64(growth.heap) * page }
  process.mappings[4] = Mapping { ..stack, start: stack.start - u64(growth.stack) * page }
  process
}

test "workers that have grown since the fork change no verdict and no count" (
  defects: List<Defect>,
  workers: [Growth; 3],
) {
  var launches = launches_of(defects, 1)
  for edit launch in launches {
    for growth in workers {
      launch.processes.push(worker_of(launch.processes[0], growth))
    }
  }

  (alone, with_workers) = (release(defects, 1), analyze(launches))
  expect with_workers.map(program => (program.matched, program.faults(), program.doubts()))
    == alone.map(program => (program.matched, program.faults(), program.doubts()))
  expect comparison.outcome(compare(alone, with_workers)) == :passed
  expect comparison.outcome(compare(with_workers, alone)) == :passed
}

test "a library that only the workers load is seen, once" {
  parent = process_at(random_bases(1))
  var worker = copy parent
  worker.mappings.push(mapping("/lib/plugin.so", 0x7fff_ffff_0000))
  found = find([Launch { processes: [parent, worker, worker] }])[0].observations[0].regions
  expect found.size == 6
  expect found[5].identity == :file("/lib/plugin.so", 0)
}

test "each program that a launch executes is observed by itself" {
  shell = process_at(random_bases(1), "/bin/sh")
  server = process_at(random_bases(2))
  executed_again = process_at(random_bases(3))
  launches = [
    Launch { processes: [shell, server, executed_again, server] },
    Launch { processes: [shell, server] },
  ]

  expect find(launches).map(program => (program.role.title(), program.observations.size))
    == [("sh", 2), ("server", 2), ("server #2", 1)]
  expect count_workers(launches).map((role, workers) => (role.title(), workers))
    == [("sh", 0), ("server", 1), ("server #2", 0)]
}

test "separate launches count separately, even with the same layout" {
  expect find(List.filled(3, healthy_launches(1)[0]))[0].observations.size == 3
}

test "writable code in one worker is enough" {
  parent = process_at(random_bases(1))
  var worker = copy parent
  worker.mappings.push(mapping("", 0x7fff_ffff_0000, "rwxp"))
  expect find([Launch { processes: [parent, parent, worker] }])[0].observations[0].writable_mappings
    == [Map.of_pairs([(WritableCode { owner: "anonymous memory", route: :direct }, 1)])]
}

// These have one name, but for the last, and some have more of their paths in common than others.
table File    | path: Str {
  auth        | "/opt/auth/server"
  proxy       | "/opt/proxy/server"
  other_auth  | "/srv/auth/server"
  nested_auth | "/jail/opt/auth/server"
  topmost     | "/server"
  shell       | "/bin/sh"
}

// A file that a launch executes, and when it would start if the launch were raced again.
data Start { file: File, has_worker: Bool, other_time: u8 }
type Starts = List<Start> where 1 <= it.size <= 6

fn launch_of(starts: [Start]) -> Launch {
  var runs = Map<File, Int>(), processes = List<Process>()
  for start in starts {
    runs.increment(start.file)
    process = process_at(random_bases(10 * Int(start.file) + runs[start.file]), start.file.path)
    processes.grow_by(if start.has_worker { 2 } else { 1 }, process)
  }

  Launch { processes }
}

test "the order in which different files start changes no program's name or observation" (
  starts: Starts,
) {
  // Runs of one file keep their order among themselves.
  var waiting = starts.reversed().group_by(start => start.file)
  raced = starts.sorted_by(start => start.other_time).filter_map(start => waiting[start.file].pop())

  (first, second) = ([launch_of(starts)], [launch_of(raced)])
  expect Map.of(find(first), program => (program.role, copy program.observations))
    == Map.of(find(second), program => (program.role, copy program.observations))
  expect count_workers(first) == count_workers(second)
  expect count_workers(first).keys() == find(first).map(program => copy program.role)
  expect find(first).size == starts.size
}

// What the programs of one launch are called.
fn titles(paths: [Str]) -> List<Text> {
  find(launches_running(paths, 1, 0)).map(program => program.role.title())
}

test "files with one name are called by the fewest last parts that tell them all apart" {
  expect titles(["/bin/sh", "/opt/auth/job", "/opt/proxy/job", "/opt/auth/job"])
    == ["sh", "auth/job", "proxy/job", "auth/job #2"]
  expect titles(["/a/bin/job", "/b/bin/job", "/opt/sbin/job", "/a/sh", "/b/sh"])
    == ["a/bin/job", "b/bin/job", "opt/sbin/job", "a/sh", "b/sh"]
  expect titles(["/job", "/bin/job", "/usr/bin/job"]) == ["/job", "/bin/job", "usr/bin/job"]
}

test "each launch names its own files" {
  both = [1, 2].flat_map(seed => {
    launches_running(["/tmp/{seed}/auth/job", "/tmp/{seed}/proxy/job"], 1, seed)
  })

  found = find(both + launches_running(["/tmp/3/auth/job"], 1, 3))
  expect found.map(program => (program.role.title(), program.observations.size))
    == [("auth/job", 2), ("proxy/job", 2), ("job", 1)]
}

test "a file that's run without its namesake is a third program, with its own workers"
    with scenarios {
  with_tool(() => {
    auth = "/opt/auth/server"
    var launches =
      launches_running([auth, "/opt/proxy/server", auth], 8, 1) + launches_running([auth], 2, 2)
    for edit launch in launches { launch.processes.grow_by(2, launch.processes[0]) }
    write_sample("new", launches)
    result = run_command("report new")
    expect result.exit_code == 3
    expect result.stdout.lines().filter(line => line.contains("server")) == [
      "auth/server: 8 observations, not counting 16 workers with an inherited layout",
      "proxy/server: 8 observations",
      "auth/server #2: 8 observations",
      "server: 2 observations, not counting 4 workers with an inherited layout",
    ]

    expect lines_under("Doubts", result)
      == ["it takes 8 observations to judge whether a region moves"]
  })
}

test "files with one name aren't taken for workers, even if neither is randomized" {
  processes = ["/auth/job", "/proxy/job"].map(path => process_at(random_bases(1), path))
  expect find([Launch { processes }]).map(program => program.role.title())
    == ["auth/job", "proxy/job"]
}

test "paths are told apart by as many parts as a plain search needs" (drawn: List<List<Bool>>) {
  paths = Set.of(drawn.map(folders => folders.map(folder => "/{folder}").join("") + "/job")).keys()
  var depth: Size = 1
  while Set.of(paths.map(path => regions.last_parts(path, depth))).size < paths.size { depth += 1 }
  expect parts_to_tell_apart(paths) == depth
}

test "many deep paths that only differ at the top don't take long" {
  paths = List.filled_by(100, at => "/{at}{"/x".repeat(2000)}/job")
  expect parts_to_tell_apart(paths) == 2002
}

// Each launch starts two files called "server", in either order. Auth's code has this many bits.
fn with_two_servers(auth_bits: Int, seed: Int) -> List<Launch> {
  var launches = launches_running(["/opt/auth/server", "/opt/proxy/server"], 32, seed)
  auth_code = random_addresses(seed, 32, auth_bits, base: 1 << 41)
  proxy_code = random_addresses(seed + 10, 32, base: 1 << 41)
  for at in 0..32 {
    add_mapping(edit launches[at].processes[0], mapping("", auth_code[at], pages: 16))
    add_mapping(edit launches[at].processes[1], mapping("", proxy_code[at], pages: 16))
    if at % 2 == 1 { launches[at].processes.reverse() }
  }

  launches
}

test "two programs with one file name are judged apart, whichever starts first" with scenarios {
  with_tool(() => {
    write_sample("old", with_two_servers(28, 1))
    write_sample("new", with_two_servers(10, 2))
    narrow = "anonymous memory, r-xp, 64 KiB moves in only 10 bits, under the minimum of 16"
    alone = run_command("report new --min-bits 16")
    expect alone.exit_code == 1 and lines_under("Faults", alone) == [narrow]
    expect alone.stdout.lines().filter(line => line.ends_with(": 32 observations"))
      == ["auth/server: 32 observations", "proxy/server: 32 observations"]

    compared = run_command("report new --baseline old")
    expect compared.exit_code == 1
    expect lines_under("Protection lost in auth/server", compared)
      == ["the lowest anonymous code no longer moves in bits 22-39"]

    for (name, code) in [("auth/server", 0), ("proxy/server", 1), ("server", 1)] {
      write_file("rules", "accept {name}: {narrow} because SEC-21")
      expect run_command("report new --min-bits 16 --rules rules").exit_code == code
    }
  })
}

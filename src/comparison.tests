import ./analysis { analyze }
import ./changes { Loss }
import ./helpers { healthy_launches, launches_running, page, process_at, random_bases, with_helper }
import ./maps { Mapping }
import ./releases { Defect, launches_of, release }
import ./sample { Process }
import ./writable { WritableCode }

fn losses(before: [Defect], after: [Defect]) -> List<Loss> {
  compare(release(before, 1), release(after, 2)).flat_map(change => change.losses)
}

test "a release that's compared with itself has lost nothing" (defects: List<Defect>) {
  same = release(defects, 1)
  expect outcome(compare(same, same)) == :passed
}

// How many pages a worker's heap and stack have grown by since the fork.
data Growth { heap: u8, stack: u8 }

fn worker_of(take process: Process, growth: Growth) -> Process {
  (heap, stack) = (process.mappings[1], process.mappings[4])
  process.mappings[1] = Mapping { ..heap, end: heap.end + u64(growth.heap) * page }
  process.mappings[4] = Mapping { ..stack, start: stack.start - u64(growth.stack) * page }
  process
}

test "workers that have grown since the fork change no verdict and no count" (
  defects: List<Defect>,
  workers: [Growth; 3],
) {
  var launches = launches_of(defects, 1)
  for edit launch in launches {
    for growth in workers {
      launch.processes.push(worker_of(launch.processes[0], growth))
    }
  }

  (alone, with_workers) = (release(defects, 1), analyze(launches))
  expect with_workers.map(program => (program.matched, program.faults(), program.doubts()))
    == alone.map(program => (program.matched, program.faults(), program.doubts()))
  expect outcome(compare(alone, with_workers)) == :passed
  expect outcome(compare(with_workers, alone)) == :passed
}

test "each defect fails once, and then is known" {
  defect = each(Defect.all)
  expect outcome(compare(release([], 1), release([defect], 2))) == :failed
  expect outcome(compare(release([defect], 1), release([defect], 2))) == :passed
  expect outcome(compare(release([defect], 1), release([], 2))) != :failed
}

test "one more defect fails, whichever the baseline already has" (
  known: List<Defect>,
  added: Defect,
) {
  expected: Outcome = if known.has(added) { :passed } else { :failed }
  expect outcome(compare(release(known, 1), release(known + [added], 2))) == expected
}

test "each loss is named, and a known fault doesn't hide it" {
  expect losses([:fixed_memory], [:fixed_memory, :no_pie]) == [:new_fault(:fixed(:executable))]
  expect losses([], [:heap_follows_executable]) == [:tied(:executable, :labeled("[heap]"))]
  expect losses([], [:narrow_stack])
    == [:narrowed(:labeled("[stack]"), :lost_bits(0x3_ffc0_0000, none))]
  expect losses([:no_pie], [:no_pie, :writable_library])
    == [:new_fault(:writable(WritableCode { owner: "/lib/libssl.so.3", route: :direct }))]
}

test "a new program that few launches run doesn't pass" {
  launches = with_helper(healthy_launches(32, 2), healthy_launches(1))
  changes = compare(release([], 1), analyze(launches))
  expect changes[1].is_new and changes[1].gaps == [:new_doubt(:too_few_launches)]
  expect outcome(changes) == :inconclusive
}

test "a program that has gone doesn't pass" {
  expect outcome(compare(release([:fixed_helper], 1), release([], 2))) == :inconclusive
}

test "a small sample on either side doesn't pass" {
  small = analyze(healthy_launches(each(1, 31)))
  expect outcome(compare(small, release([], 2))) == :inconclusive
  expect outcome(compare(release([], 2), small)) == :inconclusive
}

test "programs whose titles are alike lose nothing against themselves" {
  names = ["job", "job", "job", "job #2", "job #3"]
  same = analyze(List.filled_by(32, at => Launch {
    processes: List.filled_by(names.size, number => {
      var process = process_at(random_bases(10 * at + number), "/bin/{names[number]}")
      process.mappings[3].permissions = "rwxp"
      process
    }),
  }))

  expect outcome(compare(same, same)) == :passed
}

// A program's name. Those of one family differ only in digits and punctuation.
type NameFamily = authd | dash | sleep
data ProgramName { family: NameFamily, has_version: Bool }
type Lineup = List<ProgramName> where 1 <= it.size <= 3

fn release_running(lineup: Lineup, seed: Int) -> List<Analysis> {
  paths = lineup.map(name => "/opt/{name.family}{if name.has_version { "-2.0" } else { "" }}")
  analyze(launches_running(paths.map(path => path[..]), 32, seed))
}

test "a release only passes if it has a program with a like name for each of the baseline's" (
  before: Lineup,
  after: Lineup,
) {
  is_one_missing = NameFamily.all.any(family => {
    before.count(name => name.family == family) > after.count(name => name.family == family)
  })

  verdict = outcome(compare(release_running(before, 1), release_running(after, 2)))
  if is_one_missing { expect verdict == :inconclusive }
  if [before, after].all(lineup => Set.of(lineup.map(name => name.family)).size == lineup.size) {
    expect (verdict == :passed) == not is_one_missing
  }
}

test "first programs with like names need no rule, even if only their order pairs them" {
  before = launches_running(["/opt/job-1.0", "/opt/job-2.0"], 32, 1)
  after = launches_running(["/opt/job_3"], 32, 2)
  expect compare(analyze(before), analyze(after)).map(change => change.gaps)
    == [[], [:program_gone]]
}

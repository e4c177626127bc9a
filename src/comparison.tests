import ./analysis { analyze }
import ./changes { Loss }
import ./helpers {
  addresses_in_bits, healthy_launches, launches_running, page, process_at, random_bases,
  with_helper, with_mapping_at,
}
import ./maps { Mapping }
import ./regions { Identity }
import ./releases { Defect, launches_of, release }
import ./sample { Process }
import ./writable { WritableCode }

fn losses(before: [Defect], after: [Defect]) -> List<Loss> {
  compare(release(before, 1), release(after, 2)).flat_map(change => change.losses)
}

test "a release that's compared with itself has lost nothing" (defects: List<Defect>) {
  same = release(defects, 1)
  expect outcome(compare(same, same)) == :passed
}

// How many pages a worker's heap and stack have grown by since the fork.
data Growth { heap: u8, stack: u8 }

fn worker_of(take process: Process, growth: Growth) -> Process {
  (heap, stack) = (process.mappings[1], process.mappings[4])
  process.mappings[1] = Mapping { ..heap, end: heap.end + u64(growth.heap) * page }
  process.mappings[4] = Mapping { ..stack, start: stack.start - u64(growth.stack) * page }
  process
}

test "workers that have grown since the fork change no verdict and no count" (
  defects: List<Defect>,
  workers: [Growth; 3],
) {
  var launches = launches_of(defects, 1)
  for edit launch in launches {
    for growth in workers {
      launch.processes.push(worker_of(launch.processes[0], growth))
    }
  }

  (alone, with_workers) = (release(defects, 1), analyze(launches))
  expect with_workers.map(program => (program.matched, program.faults(), program.doubts()))
    == alone.map(program => (program.matched, program.faults(), program.doubts()))
  expect outcome(compare(alone, with_workers)) == :passed
  expect outcome(compare(with_workers, alone)) == :passed
}

test "each defect fails once, and then is known" {
  defect = each(Defect.all)
  expect outcome(compare(release([], 1), release([defect], 2))) == :failed
  expect outcome(compare(release([defect], 1), release([defect], 2))) == :passed
  expect outcome(compare(release([defect], 1), release([], 2))) != :failed
}

test "one more defect fails, whichever the baseline already has" (
  known: List<Defect>,
  added: Defect,
) {
  expected: Outcome = if known.has(added) { :passed } else { :failed }
  expect outcome(compare(release(known, 1), release(known + [added], 2))) == expected
}

test "each loss is named, and a known fault doesn't hide it" {
  expect losses([:fixed_memory], [:fixed_memory, :no_pie]) == [:new_fault(:fixed(:executable))]
  expect losses([], [:heap_follows_executable]) == [:tied(:executable, :labeled("[heap]"))]
  expect losses([], [:narrow_stack])
    == [:narrowed(:labeled("[stack]"), :lost_bits(0x3_ffc0_0000, none))]
  expect losses([:no_pie], [:no_pie, :writable_library])
    == [:new_fault(:writable(WritableCode { owner: "/lib/libssl.so.3", route: :direct }))]
}

test "a new program that few launches run doesn't pass" {
  launches = with_helper(healthy_launches(32, 2), healthy_launches(1))
  changes = compare(release([], 1), analyze(launches))
  expect changes[1].is_new and changes[1].gaps == [:new_doubt(:too_few_launches)]
  expect outcome(changes) == :inconclusive
}

test "a program that has gone doesn't pass" {
  expect outcome(compare(release([:fixed_helper], 1), release([], 2))) == :inconclusive
}

test "a small sample on either side doesn't pass" {
  small = analyze(healthy_launches(each(1, 31)))
  expect outcome(compare(small, release([], 2))) == :inconclusive
  expect outcome(compare(release([], 2), small)) == :inconclusive
}

test "programs whose titles are alike lose nothing against themselves" {
  names = ["job", "job", "job", "job #2", "job #3"]
  same = analyze(List.filled_by(32, at => Launch {
    processes: List.filled_by(names.size, number => {
      var process = process_at(random_bases(10 * at + number), "/bin/{names[number]}")
      process.mappings[3].permissions = "rwxp"
      process
    }),
  }))

  expect outcome(compare(same, same)) == :passed
}

test "that it takes 32 observations to count bits is only a gap of its own in a new program" {
  launches = healthy_launches(32, 2)
  helped = with_helper(launches, healthy_launches(31))
  before = analyze(healthy_launches(32, 1), 16)
  expect compare(before, analyze(helped, 16)).map(change => change.gaps)
    == [[], [:new_doubt(:too_few_to_count)]]
  expect compare(before, analyze(launches[..31], 16))[0].gaps == [:small_sample]
}

// How a build places its plugin.
type Plugin = absent | unmatched | fixed | repeats | in_bits(Int)

// Judged with a minimum of 16 bits.
fn with_plugin(plugin: Plugin, name: Str = "/opt/plugin.so", count: Int = 32) -> List<Analysis> {
  starts: List<u64> = match plugin {
    :absent => []
    :unmatched => addresses_in_bits(10, count - 1)
    :fixed => addresses_in_bits(0, count)
    :repeats => addresses_in_bits(1, count)
    :in_bits(bits) => addresses_in_bits(bits, count)
  }

  analyze(with_mapping_at(healthy_launches(count), starts, name), 16)
}

test "too few bits are a loss, unless that region had them, or worse, in the baseline" {
  (before, is_loss) = each(
    (Plugin.absent, true),
    (Plugin.unmatched, true),
    (Plugin.in_bits(16), true),
    (Plugin.in_bits(15), false),
    (Plugin.in_bits(10), false),
    (Plugin.in_bits(6), false),
    (Plugin.repeats, false),
    (Plugin.fixed, false),
  )

  name = each("/opt/plugin.so", "/opt/1.1/plugin.so.2")
  [change] =
    compare(with_plugin(before), with_plugin(:in_bits(10), name)) else panic("expected one program")
  expect change.losses.filter(loss => loss is :new_fault(_))
    == if is_loss { [:new_fault(:few_bits(:file(name, 0), 10, 16))] } else { [] }
}

test "one region's fault doesn't excuse another's few bits" {
  before = with_plugin(each(Plugin.fixed, :repeats, :in_bits(10)), "/opt/other.so")
  expect compare(before, with_plugin(:in_bits(10)))[0].losses
    == [:new_fault(:few_bits(:file("/opt/plugin.so", 0), 10, 16))]
}

test "a baseline with under 32 observations can't show that few bits are new" {
  count = each(1, 7, 8, 31, 32)
  expect outcome(compare(with_plugin(:absent, count: count), with_plugin(:in_bits(10))))
    == if count < 32 { :inconclusive } else { :failed }
}

test "few bits are a loss in a program that the baseline never ran, however small it is" {
  launches = with_helper(healthy_launches(32, 2), healthy_launches(32, 3))
  changes = compare(analyze(healthy_launches(8), 23), analyze(launches, 23))
  expect changes.map(change => change.losses)
    == [[], [:new_fault(:few_bits(:labeled("[stack]"), 22, 23))]]
}

test "few bits in the baseline excuse no other fault, and no lost bits or places" {
  plugin = Identity.file("/opt/plugin.so", 0)
  before = with_plugin(:in_bits(10))
  expect compare(before, with_plugin(:fixed))[0].losses == [:new_fault(:fixed(plugin))]
  expect compare(before, with_plugin(:repeats))[0].losses.has(:new_fault(:repeats(plugin)))
  expect compare(before, with_plugin(:in_bits(6)))[0].losses
    == [:narrowed(plugin, :lost_bits(0x3c_0000, none))]

  pool = addresses_in_bits(10, 15)
  pooled =
    with_mapping_at(healthy_launches(32), List.filled_by(32, at => pool[at % 15]), "/opt/plugin.so")
  expect compare(before, analyze(pooled, 16))[0].losses is [:narrowed(_, :fewer_places(_))]
}

// A program's name. Those of one family differ only in digits and punctuation.
type NameFamily = authd | dash | sleep
data ProgramName { family: NameFamily, has_version: Bool }
type Lineup = List<ProgramName> where 1 <= it.size <= 3

fn release_running(lineup: Lineup, seed: Int) -> List<Analysis> {
  paths = lineup.map(name => "/opt/{name.family}{if name.has_version { "-2.0" } else { "" }}")
  analyze(launches_running(paths.map(path => path[..]), 32, seed))
}

test "a release only passes if it has a program with a like name for each of the baseline's" (
  before: Lineup,
  after: Lineup,
) {
  is_one_missing = NameFamily.all.any(family => {
    before.count(name => name.family == family) > after.count(name => name.family == family)
  })

  verdict = outcome(compare(release_running(before, 1), release_running(after, 2)))
  if is_one_missing { expect verdict == :inconclusive }
  if [before, after].all(lineup => Set.of(lineup.map(name => name.family)).size == lineup.size) {
    expect (verdict == :passed) == not is_one_missing
  }
}

test "first programs with like names need no rule, even if only their order pairs them" {
  before = launches_running(["/opt/job-1.0", "/opt/job-2.0"], 32, 1)
  after = launches_running(["/opt/job_3"], 32, 2)
  expect compare(analyze(before), analyze(after)).map(change => change.gaps)
    == [[], [:program_gone]]
}

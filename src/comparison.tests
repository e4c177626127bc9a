import ./helpers {
  add_mapping, addresses_in_bits, changed, fixed_address, healthy_launches, mapping, move_mapping,
  page, random_addresses, with_helper, with_mapping_at,
}
import ./maps { Mapping, Permissions }
import ./releases { Defect, described, launches_of, release }
import ./sample { Launch, Process }
import ./writable { WritableCode }
import ./regions

fn losses(before: [Defect], after: [Defect]) -> List<changes.Loss> {
  compare(release(before, 1), release(after, 2)).flat_map(change => change.losses)
}

test "a release that's compared with itself has lost nothing" (defects: List<Defect>) {
  same = release(defects, 1)
  expect outcome(compare(same, same)) == :passed
}

// How many pages a worker's heap and stack have grown by since the fork.
data Growth { heap: u8, stack: u8 }

fn worker_of(take process: Process, growth: Growth) -> Process {
  (heap, stack) = (process.mappings[1], process.mappings[4])
  process.mappings[1] = Mapping { ..heap, end: heap.end + u64(growth.heap) * page }
  process.mappings[4] = Mapping { ..stack, start: stack.start - u64(growth.stack) * page }
  process
}

test "workers that have grown since the fork change no verdict and no count" (
  defects: List<Defect>,
  workers: [Growth; 3],
) {
  var launches = launches_of(defects, 1)
  for edit launch in launches {
    for growth in workers {
      launch.processes.push(worker_of(launch.processes[0], growth))
    }
  }

  (alone, with_workers) = (release(defects, 1), analysis.analyze(launches))
  expect with_workers.map(program => (program.matched, program.faults(), program.doubts()))
    == alone.map(program => (program.matched, program.faults(), program.doubts()))
  expect outcome(compare(alone, with_workers)) == :passed
  expect outcome(compare(with_workers, alone)) == :passed
}

test "each defect fails once, and then is known" {
  defect = each(Defect.all)
  expect outcome(compare(release([], 1), release([defect], 2))) == :failed
  expect outcome(compare(release([defect], 1), release([defect], 2))) == :passed
  expect outcome(compare(release([defect], 1), release([], 2))) != :failed
}

test "one more defect fails, whichever the baseline already has" (
  known: List<Defect>,
  added: Defect,
) {
  expected: Outcome = if known.has(added) { :passed } else { :failed }
  expect outcome(compare(release(known, 1), release(known + [added], 2))) == expected
}

test "each loss is named, and a known fault doesn't hide it" {
  expect losses([:fixed_memory], [:fixed_memory, :no_pie]) == [:new_fault(:fixed(:executable))]
  expect losses([], [:heap_follows_executable]) == [:tied(:executable, :labeled("[heap]"))]
  expect losses([], [:narrow_stack])
    == [:narrowed(:labeled("[stack]"), :lost_bits(0x3_ffc0_0000, none))]
  expect losses([:no_pie], [:no_pie, :writable_library])
    == [:new_fault(:writable(WritableCode { owner: "/lib/libssl.so.3", route: :direct }))]
}

// Every launch but the first maps this file, a `step` above where the one before did.
fn with_occasional_file(path: Str, permissions: Permissions, step: u64) -> List<Analysis> {
  analysis.analyze(changed(healthy_launches(33), (at, edit process) => if at > 0 {
    add_mapping(edit process, mapping(path, fixed_address + u64(at) * step, permissions))
  }))
}

test "a new doubt doesn't pass, and a known one only excuses itself" {
  (permissions, step, wording) = each(
    ("r-xp", page, "has code, and couldn't be matched"),
    ("r--p", u64(0), "has the same address whenever it's there"),
  )

  after = with_occasional_file("/1.1/plugin.so.2", permissions, step)
  renamed = with_occasional_file("/1.0/plugin.so.1", permissions, step)
  expect outcome(compare(renamed, after)) == :passed
  for before in [release([], 1), with_occasional_file("/1.0/other.so", permissions, step)] {
    changes = compare(before, after)
    expect outcome(changes) == :inconclusive
    expect described(changes)
      .ends_with("Couldn't be compared in server:\n  /1.1/plugin.so.2 {wording}\n")
  }
}

test "a new program that few launches run doesn't pass" {
  launches = with_helper(healthy_launches(32, 2), healthy_launches(1))
  changes = compare(release([], 1), analysis.analyze(launches))
  expect changes[1].is_new and changes[1].gaps == [:new_doubt(:too_few_launches)]
  expect outcome(changes) == :inconclusive
}

test "a region that only repeated is a loss once it's fixed, but not the other way round" {
  sticky = release([:sticky_stack], 1)
  fixed = analysis.analyze(changed(healthy_launches(32, 2), (_, edit process) => {
    move_mapping(edit process, 4, 0x7ffb_0000_0000)
  }))

  expect compare(sticky, fixed)[0].losses == [:new_fault(:fixed(:labeled("[stack]")))]
  expect outcome(compare(fixed, sticky)) == :passed
}

test "a program that has gone doesn't pass" {
  expect outcome(compare(release([:fixed_helper], 1), release([], 2))) == :inconclusive
}

test "a small sample on either side doesn't pass" {
  small = analysis.analyze(healthy_launches(each(1, 31)))
  expect outcome(compare(small, release([], 2))) == :inconclusive
  expect outcome(compare(release([], 2), small)) == :inconclusive
}

// A baseline's size, on either side of the 8 observations that it takes to judge a region.
type FewLaunches = Int where 1 <= it <= 9

test "a small baseline only shows a fault to be new if it could have had that fault" (
  known: List<Defect>,
  defects: List<Defect>,
  count: FewLaunches,
) {
  before = analysis.analyze(launches_of(known, 1)[..count])
  is_loss = defects.any(
    defect => not known.has(defect) and match defect {
      :writable_library | :fixed_helper => true
      :no_pie | :sticky_stack | :fixed_memory => count >= 8
      :heap_follows_executable | :narrow_stack => false
    }
  ) or (count >= 8 and is_heap_fixed(defects) and not is_heap_fixed(known))

  expect outcome(compare(before, release(defects, 2)))
    == if is_loss { :failed } else { :inconclusive }
}

fn is_heap_fixed(defects: [Defect]) -> Bool {
  defects.has(:no_pie) and defects.has(:heap_follows_executable)
}

test "it's the baseline's observations of that program that count, and not its launches" {
  (count, expected) = each((7, Outcome.inconclusive), (8, Outcome.failed))
  launches = with_helper(healthy_launches(32, 1), healthy_launches(count))
  expect outcome(compare(analysis.analyze(launches), release([:fixed_helper], 2))) == expected
}

// One mapping of writable code. Scratch files and deleted ones have a new name in every process.
type Code =
  | jit
  | plugin
  | scratch_file
  | mapped_twice
  | deleted_file
  | deleted_file_mapped_twice
  | deleted_file_in_subfolder
  | deleted_file_with_number

// The writable code of each process, in each launch.
type Family = List<List<Code>> where 1 <= it.size <= 3
type Build = List<Family> where 1 <= it.size <= 7

fn code_mappings(code: Code, start: u64, version: Int, process_id: Int) -> List<Mapping> {
  word = helpers.word_for(process_id)
  match code {
    :jit => [mapping("", start, "rwxp")]
    :plugin => [mapping("/opt/{version}/plugin.so.{version}", start, "rwxp")]
    :scratch_file => [mapping("/tmp/scratch.{process_id}", start, "rwxp")]
    :mapped_twice => helpers.mapped_twice("/memfd:code", start, inode: 9)
    :deleted_file => [mapping("/tmp/{word} (deleted)", start, "rwxp")]
    :deleted_file_mapped_twice => helpers.mapped_twice("/tmp/ffi{word} (deleted)", start, inode: 10)
    :deleted_file_in_subfolder => [mapping("/tmp/jit/x{word} (deleted)", start, "rwxp")]
    :deleted_file_with_number => [mapping("/run/code.{process_id} (deleted)", start, "rwxp")]
  }
}

fn analyze_build(build: Build, version: Int) -> List<Analysis> {
  analysis.analyze(List.filled_by(build.size, at => {
    processes = List.filled_by(build[at].size, worker => {
      var process = helpers.process_at(helpers.random_bases(at))
      for place, code in build[at][worker] {
        start = fixed_address + u64(place) * 4 * page
        for added in code_mappings(code, start, version, 100 * version + 10 * at + worker) {
          add_mapping(edit process, added)
        }
      }

      process
    })

    Launch { processes }
  }))
}

// The ticket's words: a launch's count is that of the process that has the most.
fn launch_counts(build: Build, code: Code) -> List<Int> {
  build.map(family => family.map(codes => codes.count(each => each == code)).max() else 0)
}

test "writable code is a loss just when it's new, or most launches have more" (
  before: Build,
  after: Build,
) {
  var has_new_kind = false, increases = List<Text>()
  for code in Code.all {
    was = launch_counts(before, code).max() else 0
    counts = launch_counts(after, code)
    now = counts.max() else 0
    if was == 0 and now > 0 { has_new_kind = true }
    if was > 0 and counts.count(count => count > was) > counts.size / 2 {
      increases.push("{now} mappings, up from {was}")
    }
  }

  changes = compare(analyze_build(before, 1), analyze_build(after, 2))
  printed = described(changes).lines().filter(line => line.contains("up from"))
  expect (outcome(changes) == :failed) == (has_new_kind or increases.size > 0)
  expect printed.filter_map(line => copy line.cut_text(": ").1).sorted() == increases.sorted()
}

test "no amount of writable code is a loss against itself" (build: Build) {
  same = analyze_build(build, 1)
  expect compare(same, same).flat_map(change => change.losses) == []
}

// The losses when a release has one writable mapping for each path.
fn lost_between(before: [Str], after: [Str]) -> List<Text> {
  [earlier, later] = [before, after].map(paths => {
    analysis.analyze(changed(healthy_launches(1), (_, edit process) => {
      for at, path in paths {
        add_mapping(edit process, mapping(path, u64(at + 1) << 32, "rwxp"))
      }
    }))
  }) else panic("there are two releases")

  text = described(compare(earlier, later))
  text.lines().filter(line => line.contains("writable")).map(line => copy line.trim())
}

test "writable code in one file doesn't excuse a second file with a like name" {
  expect lost_between(["/lib/jit1.so"], ["/lib/jit1.so", "/lib/jit2.so"])
    == ["/lib/jit1.so is writable and executable: 2 mappings, up from 1"]
}

test "a file that has more writable code is named, whatever one with a like name does" {
  (folder, others) = (each("/1.0", "/1.1"), each(1, 2))
  after = List.filled(others, "{folder}/jit1.so") + List.filled(2, "{folder}/jit2.so")
  expect lost_between(["/1.0/jit1.so", "/1.0/jit1.so", "/1.0/jit2.so"], after.map(path => path[..]))
    == ["{folder}/jit2.so is writable and executable: 2 mappings, up from 1"]
}

// How a file with writable code differs from a temporary one, if it does.
type Permanence = temporary | not_deleted | in_two_launches | also_data | also_in_another_program

fn release_with_file(path: Str, permanence: Permanence) -> List<Analysis> {
  name = if permanence == :not_deleted { copy path } else { "{path} (deleted)" }
  (code, as_data) = (mapping(name, 1 << 32, "rwxp"), mapping(name, 2 << 32, "r--p"))
  var launches = with_helper(healthy_launches(2), healthy_launches(1, 9))
  add_mapping(edit launches[1].processes[0], code)
  match permanence {
    :temporary | :not_deleted => {}
    :in_two_launches => add_mapping(edit launches[0].processes[0], code)
    :also_data => add_mapping(edit launches[0].processes[0], as_data)
    :also_in_another_program => add_mapping(edit launches[0].processes[1], as_data)
  }

  analysis.analyze(launches)
}

test "files with unlike names only excuse each other if both are deleted, and in one launch" {
  (was, now) = (each(Permanence.all), each(Permanence.all))
  changes = compare(release_with_file("/tmp/one", was), release_with_file("/tmp/other", now))
  expect (outcome(changes) == :failed) == (was != :temporary or now != :temporary)
}

test "one temporary file can excuse two others, by a like name and by its folder" {
  (known, alike, beside) = ("/tmp/jit1 (deleted)", "/run/jit2 (deleted)", "/tmp/other (deleted)")
  expect lost_between([known], [alike, beside]) == []
  expect lost_between([known], [alike, beside, "/tmp/third (deleted)"])
    == ["{beside} is writable and executable: 2 mappings, up from 1"]
}

test "programs whose titles are alike lose nothing against themselves" {
  names = ["job", "job", "job", "job #2", "job #3"]
  same = analysis.analyze(List.filled_by(32, at => Launch {
    processes: List.filled_by(names.size, number => {
      var process =
        helpers.process_at(helpers.random_bases(10 * at + number), "/bin/{names[number]}")
      process.mappings[3].permissions = "rwxp"
      process
    }),
  }))

  expect outcome(compare(same, same)) == :passed
}

// A fixed arena of 64 pages, of which the first are committed.
fn with_arena(committed: u64, seed: Int) -> List<Analysis> {
  analysis.analyze(changed(healthy_launches(32, seed), (_, edit process) => {
    add_mapping(edit process, mapping("", 1 << 32, "rw-p", committed))
    add_mapping(edit process, mapping("", (1 << 32) + committed * page, "---p", 64 - committed))
  }))
}

test "fixed memory is known by its start, and not by its extent" {
  expect compare(with_arena(4, 1), with_arena(8, 2))[0].losses
    == [:new_fault(:fixed(:pinned("anonymous memory", (1 << 32) + 8 * page)))]
}

test "that it takes 32 observations to count bits is only a gap of its own in a new program" {
  launches = healthy_launches(32, 2)
  helped = with_helper(launches, healthy_launches(31))
  before = analysis.analyze(healthy_launches(32, 1), 16)
  expect compare(before, analysis.analyze(helped, 16)).map(change => change.gaps)
    == [[], [:new_doubt(:too_few_to_count)]]
  expect compare(before, analysis.analyze(launches[..31], 16))[0].gaps == [:small_sample]
}

// How a build places its plugin.
type Plugin = absent | unmatched | fixed | repeats | in_bits(Int)

// Judged with a minimum of 16 bits.
fn with_plugin(plugin: Plugin, name: Str = "/opt/plugin.so", count: Int = 32) -> List<Analysis> {
  starts: List<u64> = match plugin {
    :absent => []
    :unmatched => addresses_in_bits(10, count - 1)
    :fixed => addresses_in_bits(0, count)
    :repeats => addresses_in_bits(1, count)
    :in_bits(bits) => addresses_in_bits(bits, count)
  }

  analysis.analyze(with_mapping_at(healthy_launches(count), starts, name), 16)
}

test "too few bits are a loss, unless that region had them, or worse, in the baseline" {
  (before, is_loss) = each(
    (Plugin.absent, true),
    (Plugin.unmatched, true),
    (Plugin.in_bits(16), true),
    (Plugin.in_bits(15), false),
    (Plugin.in_bits(10), false),
    (Plugin.in_bits(6), false),
    (Plugin.repeats, false),
    (Plugin.fixed, false),
  )

  name = each("/opt/plugin.so", "/opt/1.1/plugin.so.2")
  [change] =
    compare(with_plugin(before), with_plugin(:in_bits(10), name)) else panic("expected one program")
  expect change.losses.filter(loss => loss is :new_fault(_))
    == if is_loss { [:new_fault(:few_bits(:file(name, 0), 10, 16))] } else { [] }
}

test "one region's fault doesn't excuse another's few bits" {
  before = with_plugin(each(Plugin.fixed, :repeats, :in_bits(10)), "/opt/other.so")
  expect compare(before, with_plugin(:in_bits(10)))[0].losses
    == [:new_fault(:few_bits(:file("/opt/plugin.so", 0), 10, 16))]
}

test "a baseline with under 32 observations can't show that few bits are new" {
  count = each(1, 7, 8, 31, 32)
  expect outcome(compare(with_plugin(:absent, count: count), with_plugin(:in_bits(10))))
    == if count < 32 { :inconclusive } else { :failed }
}

test "few bits are a loss in a program that the baseline never ran, however small it is" {
  launches = with_helper(healthy_launches(32, 2), healthy_launches(32, 3))
  changes = compare(analysis.analyze(healthy_launches(8), 23), analysis.analyze(launches, 23))
  expect changes.map(change => change.losses)
    == [[], [:new_fault(:few_bits(:labeled("[stack]"), 22, 23))]]
}

test "few bits in the baseline excuse no other fault, and no lost bits or places" {
  plugin = regions.Identity.file("/opt/plugin.so", 0)
  before = with_plugin(:in_bits(10))
  expect compare(before, with_plugin(:fixed))[0].losses == [:new_fault(:fixed(plugin))]
  expect compare(before, with_plugin(:repeats))[0].losses.has(:new_fault(:repeats(plugin)))
  expect compare(before, with_plugin(:in_bits(6)))[0].losses
    == [:narrowed(plugin, :lost_bits(0x3c_0000, none))]

  pool = addresses_in_bits(10, 15)
  pooled =
    with_mapping_at(healthy_launches(32), List.filled_by(32, at => pool[at % 15]), "/opt/plugin.so")
  expect compare(before, analysis.analyze(pooled, 16))[0].losses is [:narrowed(_, :fewer_places(_))]
}

// A program's name. Those of one family differ only in digits and punctuation.
type NameFamily = authd | dash | sleep
data ProgramName { family: NameFamily, has_version: Bool }
type Lineup = List<ProgramName> where 1 <= it.size <= 3

fn release_running(lineup: Lineup, seed: Int) -> List<Analysis> {
  paths = lineup.map(name => "/opt/{name.family}{if name.has_version { "-2.0" } else { "" }}")
  analysis.analyze(helpers.launches_running(paths.map(path => path[..]), 32, seed))
}

test "a release only passes if it has a program with a like name for each of the baseline's" (
  before: Lineup,
  after: Lineup,
) {
  is_one_missing = NameFamily.all.any(family => {
    before.count(name => name.family == family) > after.count(name => name.family == family)
  })

  verdict = outcome(compare(release_running(before, 1), release_running(after, 2)))
  if is_one_missing { expect verdict == :inconclusive }
  if [before, after].all(lineup => Set.of(lineup.map(name => name.family)).size == lineup.size) {
    expect (verdict == :passed) == not is_one_missing
  }
}

test "first programs with like names need no rule, even if only their order pairs them" {
  before = helpers.launches_running(["/opt/job-1.0", "/opt/job-2.0"], 32, 1)
  after = helpers.launches_running(["/opt/job_3"], 32, 2)
  expect compare(analysis.analyze(before), analysis.analyze(after)).map(change => change.gaps)
    == [[], [:program_gone]]
}

// The ways in which something can fail to move. Each gets a fault or a doubt of its own kind.
type Stillness =
  | fixed_memory
  | fixed_file
  | fixed_with_changing_name
  | repeating_file
  | narrow_file
  | fixed_when_present
  | repeating_twin
  | changing_size
  | taking_turns

// What one of 32 launches maps.
fn still_mappings(stillness: Stillness, at: Int, permissions: Permissions) -> List<Mapping> {
  elsewhere = random_addresses(at, 32, base: 2 * fixed_address)
  often = if at % 2 == 0 { fixed_address } else { elsewhere[0] }
  match stillness {
    :fixed_memory => [mapping("", fixed_address, permissions)]
    :fixed_file => [mapping("/opt/image", fixed_address, permissions)]
    :fixed_with_changing_name => [mapping("/tmp/{at}", fixed_address, permissions)]
    :repeating_file => [mapping("/opt/image", often, permissions)]
    :narrow_file => [mapping("/opt/image", addresses_in_bits(10)[at], permissions)]
    :fixed_when_present => if at == 1 { [] } else { [mapping("", fixed_address, permissions)] }
    :repeating_twin => [often, elsewhere[1]].map(start => mapping("", start, permissions))
    :changing_size => [mapping("", often, permissions, pages: u64(at + 1))]
    :taking_turns => List.filled_by(32, shard => {
      mapping(
        "/opt/shard.{shard}",
        if shard == at { fixed_address } else { elsewhere[shard] },
        permissions,
      )
    })
  }
}

// In how many launches it has code. Anonymous memory that moves is known by its permissions, so
// that has to have the same ones in all.
type CodeIn = no_launch | one_launch | every_launch

fn still_release(stillness: Stillness, code_in: CodeIn, count: Int = 32) -> List<Analysis> {
  launches = changed(healthy_launches(count), (at, edit process) => {
    has_code = code_in == :every_launch
      or (code_in == :one_launch and (at == 2 or stillness == :repeating_twin))
    for added in still_mappings(stillness, at, if has_code { "r-xp" } else { "r--p" }) {
      add_mapping(edit process, added)
    }
  })

  analysis.analyze(launches, 16)
}

test "data in a baseline never excuses code that doesn't move, however each stays put" (
  was: Stillness,
  now: Stillness,
  is_in_one_launch: Bool,
) {
  after = still_release(now, if is_in_one_launch { :one_launch } else { :every_launch })
  for stillness in [was, now] {
    changes = compare(still_release(stillness, :no_launch), after)
    expect changes[0].losses.filter(loss => loss is :new_fault(_))
      == after[0].faults().map(fault => changes.Loss.new_fault(fault))
    expect changes[0].gaps.filter(gap => gap is :new_doubt(_))
      == after[0].doubts().map(doubt => changes.Gap.new_doubt(doubt))
    expect outcome(changes) != :passed
  }
}

test "what stays put is still excused, unless it has code where the baseline had none" {
  stillness = each(Stillness.all)
  (was, now) = (each(CodeIn.all), each(CodeIn.all))
  before = still_release(stillness, was)
  after = still_release(stillness, now)
  [change] = compare(before, after) else panic("expected one program")
  is_excused = change.losses == [] and not change.gaps.any(gap => gap is :new_doubt(_))

  // Anonymous twins with other permissions are another region.
  is_another = stillness == :repeating_twin and (was == :no_launch) != (now == :no_launch)
  expect is_excused == ((was != :no_launch or now == :no_launch) and not is_another)
}

test "a baseline that's too small to have a fault still makes it no loss in code" {
  (stillness, enough) = each((Stillness.fixed_memory, 8), (:repeating_file, 8), (:narrow_file, 32))
  count = each(7, 8, 31, 32)
  changes =
    compare(still_release(stillness, :no_launch, count), still_release(stillness, :every_launch))
  expect outcome(changes) == if count < enough { :inconclusive } else { :failed }
}

// Data is at `fixed_address` in a quarter of the launches, and code of some new size may be in
// another quarter.
fn with_code_between_data(data_name: Str, is_code_at_address: Bool, seed: Int) -> List<Analysis> {
  elsewhere = random_addresses(seed, 64, base: 2 * fixed_address)
  analysis.analyze(changed(healthy_launches(64, seed), (at, edit process) => {
    add_mapping(
      edit process,
      mapping(data_name, if at % 4 == 0 { fixed_address } else { elsewhere[at] }, "r--p"),
    )
    start = if is_code_at_address and at % 4 == 1 {
      fixed_address
    } else {
      elsewhere[at] + 16 * page
    }

    add_mapping(edit process, mapping("", start, pages: u64(at + 1)))
  }))
}

test "nor does data's known fault stand for code that's often at the same address" {
  name = each("", "/data/keys")
  (moving, stuck) = (with_code_between_data(name, false, 1), with_code_between_data(name, true, 2))
  expect stuck[0].faults() == moving[0].faults() and stuck[0].doubts() == []
  expect compare(moving, stuck)[0].gaps == [:new_doubt(:often_taken(fixed_address))]
  expect outcome(compare(with_code_between_data(name, true, 3), stuck)) == :passed
}

test "data's new fault still covers that address" {
  stuck = with_code_between_data("/data/keys", true, 2)
  [change] = compare(release([], 1), stuck) else panic("expected one program")
  expect (change.losses, change.gaps) == ([:new_fault(:repeats(:file("/data/keys", 0)))], [])
}

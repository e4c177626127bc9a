import ./helpers { changed, healthy_launches, mapping, move_mapping, page, random_addresses }
import ./sample { Launch, Process }

type Defect =
  | no_pie
  | heap_follows_executable
  | narrow_stack
  | sticky_stack
  | fixed_memory
  | writable_library
  | fixed_helper

// 32 launches of a build that has these defects.
fn release(defects: [Defect], seed: Int) -> List<Analysis> {
  stacks = random_addresses(seed, 32, bits: 10, base: 0x7ffb_0000_0000)
  var launches = changed(healthy_launches(32, seed), (at, edit process) => {
    for defect in Defect.all {
      if defects.has(defect) { add_defect(edit process, defect, at, stacks[at]) }
    }
  })

  if defects.has(:fixed_helper) {
    helper = helpers.process_at(helpers.random_bases(1), "/bin/helper")
    for edit launch in launches { launch.processes.push(helper) }
  }

  analysis.analyze(launches)
}

fn add_defect(edit process: Process, defect: Defect, launch_number: Int, narrow_stack: u64) {
  match defect {
    :no_pie => move_mapping(edit process, 0, 0x40_0000)
    :heap_follows_executable => move_mapping(edit process, 1, process.code_start + page)
    :narrow_stack => move_mapping(edit process, 4, narrow_stack)
    :sticky_stack => if launch_number % 2 == 0 { move_mapping(edit process, 4, 0x7ffb_0000_0000) }
    :fixed_memory => process.mappings.push(mapping("", 0x2_0000_0000, "rw-p"))
    :writable_library => process.mappings[3].permissions = "rwxp"
    :fixed_helper => {}
  }
}

fn losses(before: [Defect], after: [Defect]) -> List<Loss> {
  compare(release(before, 1), release(after, 2)).flat_map(change => change.losses)
}

test "a release that's compared with itself has lost nothing" (defects: List<Defect>) {
  same = release(defects, 1)
  expect outcome(compare(same, same)) == :passed
}

test "each defect fails once, and then is known" {
  defect = each(Defect.all)
  expect outcome(compare(release([], 1), release([defect], 2))) == :failed
  expect outcome(compare(release([defect], 1), release([defect], 2))) == :passed
  expect outcome(compare(release([defect], 1), release([], 2))) != :failed
}

test "each loss is named, and a known fault doesn't hide it" {
  expect losses([:fixed_memory], [:fixed_memory, :no_pie]) == [:new_fault(:fixed(:executable))]
  expect losses([], [:heap_follows_executable]) == [:tied(:executable, :labeled("[heap]"))]
  expect losses([], [:narrow_stack]) == [:narrowed(:labeled("[stack]"), :lost_bits(0x3_ffc0_0000))]
  expect losses([:no_pie], [:no_pie, :writable_library])
    == [:new_fault(:writable(WritableCode { owner: "/lib/libssl.so.3", route: :direct }))]
}

fn after_change(change: fn(Int, edit Process)) -> List<Change> {
  compare(release([], 1), analysis.analyze(changed(healthy_launches(32, 2), change)))
}

test "new names hide no loss, and what's added or removed is listed" {
  [change] = after_change((_, edit process) => {
    process.mappings[0].name = "/opt/1.1/server-1.1"
    process.mappings[2].name = "/lib/libmusl.so"
    process.mappings[3].name = "/opt/1.1/libssl.so.4"
    move_mapping(edit process, 3, process.mappings[3].start.round_up(2 << 20))
  }) else panic("expected one program")

  expect change.losses == [:narrowed(:file("/opt/1.1/libssl.so.4", 0), :lost_bits(0x1f_f000))]
  expect change.added == [:file("/lib/libmusl.so", 0)]
  expect change.removed == [:file("/lib/libc.so.6", 0)]
}

test "a region that can no longer be matched doesn't pass" {
  changes = after_change((at, edit process) => if at == 0 { _ = process.mappings.remove(1) })
  expect changes[0].gaps == [:no_longer_matched(:labeled("[heap]"))]
  expect outcome(changes) == :inconclusive
}

test "a program that has gone doesn't pass" {
  expect outcome(compare(release([:fixed_helper], 1), release([], 2))) == :inconclusive
}

test "a small sample on either side doesn't pass" {
  small = analysis.analyze(healthy_launches(each(1, 31)))
  expect outcome(compare(small, release([], 2))) == :inconclusive
  expect outcome(compare(release([], 2), small)) == :inconclusive
}

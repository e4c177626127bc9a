// Made-up releases, for the tests of the modules that compare them.
import ./analysis { Analysis, Outcome }
import ./changes { Change }
import ./comparison { compare, outcome }
import ./findings
import ./helpers {
  add_mapping, changed, fixed_address, healthy_launches, mapping, move_mapping, page,
  random_addresses, with_helper, without_pie,
}
import ./maps { Mapping }
import ./report
import ./rules { Rules }
import ./sample { Launch, Process }

pub type Defect =
  | no_pie
  | heap_follows_executable
  | narrow_stack
  | sticky_stack
  | fixed_memory
  | writable_library
  | fixed_helper

// 32 launches of a build that has these defects.
pub fn launches_of(defects: [Defect], seed: Int) -> List<Launch> {
  stacks = random_addresses(seed, 32, bits: 10, base: 0x7ffb_0000_0000)
  var launches = healthy_launches(32, seed)
  for defect in Defect.all {
    if defects.has(defect) { launches = with_defect(launches, defect, stacks) }
  }

  launches
}

fn with_defect(take launches: List<Launch>, defect: Defect, narrow_stacks: [u64]) -> List<Launch> {
  match defect {
    :no_pie => without_pie(launches)
    :heap_follows_executable => changed(launches, (_, edit process) => {
      move_mapping(edit process, 1, process.code_start + page)
    })
    :narrow_stack =>
      changed(launches, (at, edit process) => { move_mapping(edit process, 4, narrow_stacks[at]) })
    :sticky_stack => changed(launches, (at, edit process) => {
      if at % 2 == 0 { move_mapping(edit process, 4, 0x7ffb_0000_0000) }
    })
    :fixed_memory => changed(launches, (_, edit process) => {
      process.mappings.push(mapping("", fixed_address, "rw-p"))
    })
    :writable_library =>
      changed(launches, (_, edit process) => { process.mappings[3].permissions = "rwxp" })
    :fixed_helper => with_helper(launches, List.filled(32, healthy_launches(1, 3)[0]))
  }
}

pub fn release(defects: [Defect], seed: Int) -> List<Analysis> {
  analysis.analyze(launches_of(defects, seed))
}

pub fn after_change(change: fn(Int, edit Process)) -> List<Change> {
  compare(release([], 1), analysis.analyze(changed(healthy_launches(32, 2), change)))
}

// One page of a file, whose address has this many random bits.
pub data FilePart { path: Text, offset: u64 = 0, bits: Int }

pub fn release_with(parts: [FilePart], seed: Int) -> List<Analysis> {
  var launches = healthy_launches(32, seed)
  for index, part in parts {
    starts = random_addresses(100 * seed + index, 32, part.bits, base: u64(index + 1) << 41)
    launches = changed(launches, (at, edit process) => {
      add_mapping(edit process, Mapping { ..mapping(part.path, starts[at]), offset: part.offset })
    })
  }

  analysis.analyze(launches)
}

pub fn outcome_between(before: [FilePart], after: [FilePart]) -> Outcome {
  outcome(compare(release_with(before, 1), release_with(after, 2)))
}

pub fn described(changes: [Change]) -> Text {
  no_rules = Rules {}
  report.describe_changes("", "", changes, findings.in_changes(changes, no_rules))
}

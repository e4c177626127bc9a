// Finds writable code that both releases have, but that the new one has more mappings of. Maps
// can't say which allocation is which, so the mappings are only counted.
import ./analysis { Analysis }
import ./pairing
import ./regions { file_name }
import ./writable { MappingCounts, WritableCode }

// `before` and `after` are each release's highest count.
pub data Increase { code: WritableCode, before: Int, after: Int }

// A fault is known if the baseline had one with a like name, so those have to be counted together.
// Closer names go first, so that a file with fewer mappings can't make up for one with more.
pub fn find(before: Analysis, after: Analysis) -> List<Increase> {
  claim if identical(before, after) { result == [] }

  var found = List<Increase>()
  add_increases(before, after, edit found, path => copy path)
  add_increases(before, after, edit found, path => file_name(path))
  add_increases(before, after, edit found, path => pairing.unversioned(path))
  found
}

// Counts the faults that `loosen` gives one name as one, and lets the first speak for them.
fn add_increases(
  before: Analysis,
  after: Analysis,
  edit found: List<Increase>,
  loosen: fn(Str) -> Text,
) {
  claim if identical(before, after) { found == old found }

  earlier = launch_counts(before, loosen)
  later = launch_counts(after, loosen)
  reported = Set.of(found.map(increase => loosest(increase.code)))
  unreported = after.writable_code.filter(code => not reported.has(loosest(code)))
  for name, alike in unreported.group_by(code => renamed(code, loosen)) {
    invariant if identical(before, after) { found == old found }

    was = earlier.get(name) else continue
    now = later.get(name) else panic("every fault has a mapping")
    if has_increased(was, now, after.observation_count) {
      found.push(Increase { code: alike[0], before: highest(was), after: highest(now) })
    }
  }
}

fn renamed(code: WritableCode, loosen: fn(Str) -> Text) -> WritableCode {
  WritableCode { ..code, owner: loosen(code.owner) }
}

// The form in which a fault is known from one release to the next.
pub fn loosest(code: WritableCode) -> WritableCode {
  renamed(code, path => pairing.unversioned(path))
}

// Each fault's count in each launch that has it.
fn launch_counts(program: Analysis, loosen: fn(Str) -> Text) -> Map<WritableCode, List<Int>> {
  var by_fault = Map<WritableCode, List<Int>>()
  for processes in program.writable_mappings {
    for code, count in most_in_one_process(processes, loosen) {
      by_fault.get_or_insert(code, []).push(count)
    }
  }

  by_fault
}

// Workers inherit their mappings, so they mustn't add up.
fn most_in_one_process(processes: [MappingCounts], loosen: fn(Str) -> Text) -> MappingCounts {
  var most = Map<WritableCode, Int>()
  for process in processes {
    var totals = Map<WritableCode, Int>()
    for code, count in process { totals.get_or_insert(renamed(code, loosen), 0) += count }
    for code, total in totals {
      edit so_far = most.get_or_insert(code, 0)
      so_far = max(so_far, total)
    }
  }

  most
}

fn has_increased(before: [Int], after: [Int], launches: Size) -> Bool {
  // More than half of the launches have a count above all of the baseline's.
  claim result == (2 * after.count(count => before.all(earlier => count > earlier)) > launches)

  // A release that has no count that the baseline lacked, as when it is the baseline, loses
  // nothing.
  claim if after.all(count => before.has(count)) { not result }

  limit = highest(before)
  2 * after.count(count => count > limit) > launches
}

fn highest(counts: [Int]) -> Int { counts.max() else panic("a fault is in some launch") }

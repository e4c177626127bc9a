// Finds writable code that both releases have, but that the new one has more mappings of. Maps
// can't say which allocation is which, so the mappings are only counted.
import ./analysis { Analysis }
import ./pairing
import ./programs { TemporaryFiles }
import ./regions { file_name, folder_of }
import ./writable { MappingCounts, WritableCode }

// `before` and `after` are each release's highest count.
pub data Increase { code: WritableCode, before: Int, after: Int }

// How closely two owners' names have to agree for their mappings to be counted together.
type Likeness = exact | without_folders | without_version | same_temporary_folder

// One process's mappings of all the code that goes by this name.
spec fn total_in(
  process: MappingCounts,
  name: WritableCode,
  likeness: Likeness,
  temporary: TemporaryFiles,
) -> Int {
  process.entry_list()
    .sum(entry => if renamed(entry.key, likeness, temporary) == name { entry.value } else { 0 })
}

// In how many launches some process has more than `limit` of those.
spec fn launches_above(
  limit: Size,
  program: Analysis,
  name: WritableCode,
  likeness: Likeness,
) -> Int {
  program.writable_mappings.count(
    processes => processes.any(
      process => total_in(process, name, likeness, program.temporary_files) > limit
    )
  )
}

// The baseline has this code, and never more than `limit` mappings of it. Most launches now do.
spec fn has_outgrown(
  limit: Size,
  before: Analysis,
  after: Analysis,
  name: WritableCode,
  likeness: Likeness,
) -> Bool {
  launches_above(0, before, name, likeness) > 0
    and launches_above(limit, before, name, likeness) == 0
    and 2 * launches_above(limit, after, name, likeness) > after.observation_count
}

spec fn has_more_by(before: Analysis, after: Analysis, likeness: Likeness) -> Bool {
  any code in after.writable_code {
    any limit: Size {
      has_outgrown(limit, before, after, renamed(code, likeness, after.temporary_files), likeness)
    }
  }
}

pub spec fn has_more_writable_code(before: Analysis, after: Analysis) -> Bool {
  any likeness: Likeness { has_more_by(before, after, likeness) }
}

// A fault is known if the baseline had one with a like name, so those have to be counted together.
// Closer names go first, so that a file with fewer mappings can't make up for one with more.
pub fn find(before: Analysis, after: Analysis) -> List<Increase> {
  claim if identical(before, after) { result == [] }
  claim if has_more_writable_code(before, after) { result.size > 0 }

  var found = List<Increase>()
  add_increases(before, after, edit found, :exact)
  add_increases(before, after, edit found, :without_folders)
  add_increases(before, after, edit found, :without_version)
  add_increases(before, after, edit found, :same_temporary_folder)
  found
}

// Counts the faults whose names are alike as one, and lets the first speak for them.
fn add_increases(
  before: Analysis,
  after: Analysis,
  edit found: List<Increase>,
  likeness: Likeness,
) {
  claim if identical(before, after) { found == old found }
  claim if (old found).size > 0 or has_more_by(before, after, likeness) { found.size > 0 }

  earlier = launch_counts(before, likeness)
  later = launch_counts(after, likeness)
  by_name = unreported(after, found, likeness)
  prove found.size > 0 or every code in after.writable_code {
    by_name.has(renamed(code, likeness, after.temporary_files))
  }

  for name, alike in by_name {
    invariant found.size > 0 or every done, _ in by_name {
      _rest.has(done)
        or every limit: Size { not has_outgrown(limit, before, after, done, likeness) }
    }

    invariant if identical(before, after) { found == old found }

    prove if launches_above(0, before, name, likeness) > 0 { count_above(0, earlier, name) > 0 }
    was = earlier.get(name) else continue
    now = later.get(name) else panic("every fault has a mapping")

    if has_increased(was, now, after.observation_count) {
      found.push(Increase { code: alike[0], before: highest(was), after: highest(now) })
    }
  }
}

// The program's writable code by name, without the names that take in an increase that was found.
fn unreported(
  program: Analysis,
  found: [Increase],
  likeness: Likeness,
) -> Map<WritableCode, List<WritableCode>> {
  reported = Set.of(found.map(increase => loosest(increase.code)))
  var by_name =
    program.writable_code.group_by(code => renamed(code, likeness, program.temporary_files))
  by_name.retain((_, alike) => not alike.any(code => reported.has(loosest(code))))
  by_name
}

fn renamed(code: WritableCode, likeness: Likeness, temporary: TemporaryFiles) -> WritableCode {
  match likeness {
    :exact => code
    :without_folders => WritableCode { ..code, owner: file_name(code.owner) }
    :without_version => loosest(code)
    :same_temporary_folder => by_folder(code, temporary) else code
  }
}

// The form in which a fault is known from one release to the next.
pub fn loosest(code: WritableCode) -> WritableCode {
  WritableCode { ..code, owner: pairing.unversioned(code.owner) }
}

// A temporary file's name may be random, so its code is also known by its folder.
pub fn by_folder(code: WritableCode, temporary: TemporaryFiles) -> WritableCode? {
  if not temporary.has(code.owner) { return none }
  WritableCode { ..code, owner: "{folder_of(code.owner)}/" }
}

spec fn count_above(
  limit: Size,
  by_fault: Map<WritableCode, List<Int>>,
  name: WritableCode,
) -> Int {
  counts = by_fault.get(name) else return 0
  counts.count(count => count > limit)
}

// Each fault's count in each launch that has it.
fn launch_counts(program: Analysis, likeness: Likeness) -> Map<WritableCode, List<Int>> {
  claim every name: WritableCode {
    every limit: Size {
      count_above(limit, result, name) == launches_above(limit, program, name, likeness)
    }
  }

  var by_fault = Map<WritableCode, List<Int>>()
  for at, processes in program.writable_mappings {
    invariant every name: WritableCode {
      every limit: Size {
        count_above(limit, by_fault, name) == program.writable_mappings[..at].count(
          each => each.any(
            process => total_in(process, name, likeness, program.temporary_files) > limit
          )
        )
      }
    }

    most = most_in_one_process(processes, likeness, program.temporary_files)
    spec so_far = by_fault
    for code, count in most {
      invariant every name: WritableCode {
        every limit: Size {
          count_above(limit, by_fault, name)
            == count_above(limit, so_far, name)
              + Int(not _rest.has(name) and (most.get(name) else 0) > limit)
        }
      }

      by_fault.get_or_insert(code, []).push(count)
    }
  }

  by_fault
}

// Workers inherit their mappings, so they mustn't add up.
fn most_in_one_process(
  processes: [MappingCounts],
  likeness: Likeness,
  temporary: TemporaryFiles,
) -> MappingCounts {
  claim every name: WritableCode {
    every limit: Size {
      ((result.get(name) else 0) > limit)
        == processes.any(process => total_in(process, name, likeness, temporary) > limit)
    }
  }

  var most = Map<WritableCode, Int>()
  for at, process in processes {
    invariant every name: WritableCode {
      every limit: Size {
        ((most.get(name) else 0) > limit)
          == processes[..at].any(each => total_in(each, name, likeness, temporary) > limit)
      }
    }

    totals = totals_in(process, likeness, temporary)
    spec earlier = most
    for code, total in totals {
      invariant every name: WritableCode {
        (most.get(name) else 0)
          == if _rest.has(name) or not totals.has(name) {
            earlier.get(name) else 0
          } else {
            max(earlier.get(name) else 0, totals[name])
          }
      }

      edit so_far = most.get_or_insert(code, 0)
      so_far = max(so_far, total)
    }
  }

  most
}

fn totals_in(
  process: MappingCounts,
  likeness: Likeness,
  temporary: TemporaryFiles,
) -> MappingCounts {
  claim every name: WritableCode {
    (result.get(name) else 0) == total_in(process, name, likeness, temporary)
  }

  var totals = Map<WritableCode, Int>()
  for code, count in process {
    totals.get_or_insert(renamed(code, likeness, temporary), 0) += count
  }

  totals
}

fn has_increased(before: [Int], after: [Int], launches: Size) -> Bool {
  // More than half of the launches have a count above all of the baseline's.
  claim result == (2 * after.count(count => before.all(earlier => count > earlier)) > launches)

  // A release that has no count that the baseline lacked, as when it is the baseline, loses
  // nothing.
  claim if after.all(count => before.has(count)) { not result }

  claim every bound: Size {
    if before.count(count => count > bound) == 0
        and 2 * after.count(count => count > bound) > launches {
      result
    }
  }

  limit = highest(before)
  2 * after.count(count => count > limit) > launches
}

fn highest(counts: [Int]) -> Int { counts.max() else panic("a fault is in some launch") }

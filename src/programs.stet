// Decides what counts as an observation. A launch may run several programs, as a wrapper script
// and its server, and each of those may fork workers. A program and the workers that inherited its
// layout are one observation.
import ./maps { Mapping }
import ./regions { Region }
import ./sample { Launch, Process }
import ./writable { MappingCounts, WritableCode }

// `name` is the file's, with folders if its launch ran another file of that name. `copy_number`
// tells apart the times that one launch executed the same file, in order, from 1.
pub data Role { name: Text, copy_number: Int }

// One program in one launch. A region that several of its processes share is listed once.
pub data Observation {
  regions: List<Region>,
  writable_mappings: List<MappingCounts> = [],  // for each process that has any
}

// The paths of a sample's deleted files that are each in only one of its launches.
pub type TemporaryFiles = Frozen<Set<Text>>

pub data Program { role: Role, observations: List<Observation>, temporary_files: TemporaryFiles }

// What a forked worker has in common with the process that was executed.
pub data Origin { path: Text, code_start: u64, stack_start: u64 }

// It has all of the process's regions, and all of its writable code.
pub spec fn Observation.covers(self, process: Process) -> Bool {
  @has_regions_of(process) and @has_counts_of(process)
}

// It has no writable code unless one of the processes does.
pub spec fn Observation.could_be_of(self, processes: [Process]) -> Bool {
  @writable_mappings.size == 0 or any process in processes { writable.is_in(process) }
}

spec fn Observation.has_regions_of(self, process: Process) -> Bool {
  if regions.find(process.mappings, process.code_start) returns found {
    every region in found { @regions.has(region) }
  }
}

spec fn Observation.has_counts_of(self, process: Process) -> Bool {
  every code: WritableCode {
    mappings = writable.mappings_of(process, code)
    mappings == 0 or any counts in @writable_mappings { counts.get(code) == mappings }
  }
}

spec fn Program.includes(self, observation: Observation) -> Bool {
  any each in @observations { identical(each, observation) }
}

pub fn Role.title(self) -> Text {
  if @copy_number == 1 { @name } else { "{@name} #{@copy_number}" }
}

pub fn find(launches: [Launch]) -> List<Program> {
  // No number of workers gives a program more observations than there were launches.
  claim every program in result { program.observations.size <= launches.size }
  claim result.all_distinct(program => program.role)
  claim launches.size == 0 or result.size > 0
  claim every program in result {
    every observation in program.observations {
      any launch in launches { observation.could_be_of(launch.processes) }
    }
  }

  claim every launch in launches {
    every process in launch.processes {
      any program in result {
        any observation in program.observations { observation.covers(process) }
      }
    }
  }

  observed = launches.map(launch => observe(different_layouts(launch.processes)))
  prove every at, launch in launches {
    every process in launch.processes {
      any _, observation in observed[at] { observation.covers(process) }
    }
  }

  programs_in(observed)
}

// The processes, without any whose layout is just the same as an elder one's.
pub spec fn without_repeats(processes: [Process]) -> [Process] {
  claim every process in processes { result.has(process) }
  claim every process in result { processes.has(process) }

  youngest = processes.last() else return []
  elders = processes[..processes.size - 1]
  if elders.has(youngest) { without_repeats(elders) } else { without_repeats(elders) + [youngest] }
}

fn different_layouts(processes: [Process]) -> List<read Process> {
  claim result == without_repeats(processes)

  var seen = Set<Layout>(), kept = List<read Process>()
  for at, process in processes {
    invariant kept == without_repeats(processes[..at])
    invariant every layout: Layout {
      seen.has(layout) == any elder in processes[..at] { layout_of(elder) == layout }
    }

    if seen.add(layout_of(process)) { kept.push(process) }
  }

  kept
}

// All of a process, but borrowed, since a map may be large.
type Layout = (u64, u64, [Mapping])

fn layout_of(process: Process) -> Layout {
  (process.code_start, process.stack_start, process.mappings[..])
}

fn programs_in(observed: [Map<Role, Observation>]) -> List<Program> {
  claim every program in result { program.observations.size <= observed.size }
  claim result.all_distinct(program => program.role)
  claim every program in result {
    every observation in program.observations {
      any by_role in observed {
        by_role.get(program.role) is some(each) and identical(each, observation)
      }
    }
  }

  claim every by_role in observed {
    every _, observation in by_role {
      any program in result { program.includes(observation) }
    }
  }

  var roles = Set<Role>()
  for by_role in observed { roles.extend(by_role.keys()) }
  temporary_files = temporary_files_in(observed)
  roles.keys().map(role => program_in(observed, role, temporary_files))
}

fn temporary_files_in(observed: [Map<Role, Observation>]) -> TemporaryFiles {
  var launches_with = Map<Text, Int>()
  for by_role in observed {
    var deleted = Set<Text>()
    for _, observation in by_role {
      for region in observation.regions {
        if region.identity is :file(path, _) and path.ends_with(" (deleted)") { deleted.add(path) }
      }
    }

    for path in deleted { launches_with.increment(path) }
  }

  launches_with.retain((_, launches) => launches == 1)
  Frozen.of(Set.of(launches_with.keys()))
}

fn program_in(
  observed: [Map<Role, Observation>],
  role: Role,
  temporary_files: TemporaryFiles,
) -> Program {
  claim result.role == role and result.observations.size <= observed.size
  claim every observation in result.observations {
    any by_role in observed {
      by_role.get(role) is some(each) and identical(each, observation)
    }
  }

  claim every by_role in observed {
    if by_role.get(role) is some(observation) { result.includes(observation) }
  }

  observations = observed.filter_map(by_role => copy by_role.get(role))
  Program { role, observations, temporary_files }
}

// Each program's workers, in all launches together. This is only for the report to mention. It's
// kept out of an Observation, so that no verdict can depend on it.
pub fn count_workers(launches: [Launch]) -> Map<Role, Int> {
  var workers = Map<Role, Int>()
  for launch in launches {
    for role, family in families_in(launch.processes.map(process => process)) {
      workers.get_or_insert(role, 0) += family.size - 1
    }
  }

  workers
}

fn observe(processes: [read Process]) -> Map<Role, Observation> {
  claim every _, observation in result { observation.could_be_of(processes) }
  claim every process in processes {
    any _, observation in result { observation.covers(process) }
  }

  var observations = Map<Role, Observation>()
  for role, family in families_in(processes) { observations[role] = observe_family(family) }
  observations
}

// Each program of one launch, with the process that was executed and its workers. A worker that
// repeats an elder's layout changes no role, so it may be left out.
fn families_in(processes: [read Process]) -> Map<Role, List<read Process>> {
  claim every _, family in result {
    every process in family { processes.has(process) }
  }

  claim every process in processes {
    any _, family in result { family.has(process) }
  }

  by_origin = processes.group_by(process => origin_of(process))
  names = names_by_path(by_origin.keys())
  var copies = Map<Text, Int>(), families = Map<Role, List<read Process>>()
  for origin, family in by_origin {
    invariant every _, each in families {
      every process in each { processes.has(process) }
    }

    invariant every role, _ in families { role.copy_number <= (copies.get(role.name) else 0) }
    invariant every process in processes {
      _rest.has(origin_of(process)) or any _, each in families { each.has(process) }
    }

    families[next_role(edit copies, names[origin.path])] = family
  }

  families
}

// What to call each file that one launch executed.
fn names_by_path(origins: [Origin]) -> Map<Text, Text> {
  paths = Set.of(origins.map(origin => origin.path)).keys()
  var names = Map<Text, Text>()
  for _, namesakes in paths.group_by(path => regions.file_name(path)) {
    depth = parts_to_tell_apart(namesakes)
    for path in namesakes { names[path] = regions.last_parts(path, depth) }
  }

  names
}

// The fewest last parts in which these paths all differ. No two of them are the same.
fn parts_to_tell_apart(paths: [Text]) -> Size {
  // In this order, the paths that end most alike are neighbors.
  endings = paths.map(path => path.split('/').list().reversed()).sorted()
  var depth: Size = 1
  for at in 1..endings.size {
    (first, second) = (endings[at - 1], endings[at])
    while first.first_items(depth) == second.first_items(depth) { depth += 1 }
  }

  depth
}

// `copies` has the number of times that the launch has executed each file so far.
fn next_role(edit copies: Map<Text, Int>, name: Str) -> Role {
  edit copy_number = copies.get_or_insert(name, 0)
  copy_number += 1
  Role { name, copy_number }
}

pub fn origin_of(process: Process) -> Origin {
  Origin {
    path: regions.executable_path(process.mappings, process.code_start) else "(no file)",
    code_start: process.code_start,
    stack_start: process.stack_start,
  }
}

// Workers count for what they add, such as a library that's only loaded after the fork.
fn observe_family(family: [read Process]) -> Observation {
  claim every process in family { result.covers(process) }
  claim result.could_be_of(family)
  claim every counts in result.writable_mappings {
    any process in family {
      every code, mappings in counts { mappings == writable.mappings_of(process, code) }
    }
  }

  var found = Set<Region>()
  for process in family {
    found.extend(regions.find(process.mappings, process.code_start))
  }

  Observation {
    regions: found.keys(),
    writable_mappings: family
      .map(process => writable.count(process))
      .filter(counts => not counts.is_empty()),
  }
}

// `more` is `processes` and one worker, which has the same layout as a process that's older.
pub spec fn has_another_worker(more: [Process], processes: [Process]) -> Bool {
  any at in 0..more.size { more[..at].has(more[at]) and more.without(at) == processes }
}

pub proof fn another_worker_is_left_out(more: [Process], processes: [Process]) {
  require has_another_worker(more, processes)
  claim without_repeats(more) == without_repeats(processes)
}

// Decides what counts as an observation. A launch may run several programs, as a wrapper script
// and its server, and each of those may fork workers. A program and the workers that inherited its
// layout are one observation.
import ./regions { Region }
import ./sample { Launch, Process }
import ./writable { MappingCounts }

// `copy_number` tells apart the times that one launch executed the same file, in order, from 1.
pub data Role { file_name: Text, copy_number: Int }

// One program in one launch. A region that several of its processes share is listed once.
pub data Observation {
  process_count: Int,
  regions: List<Region>,
  writable_mappings: List<MappingCounts> = [],  // for each process that has any
}

pub data Program { role: Role, observations: List<Observation> }

pub fn Role.title(self) -> Text {
  if @copy_number == 1 { @file_name } else { "{@file_name} #{@copy_number}" }
}

pub fn find(launches: [Launch]) -> List<Program> {
  // No number of workers gives a program more observations than there were launches.
  claim every program in result { program.observations.size <= launches.size }

  observed = launches.map(launch => observe(launch))
  var roles = Set<Role>()
  for by_role in observed { roles.extend(by_role.keys()) }
  roles.keys().map(role => program_in(observed, role))
}

fn program_in(observed: [Map<Role, Observation>], role: Role) -> Program {
  claim result.observations.size <= observed.size

  Program { role, observations: observed.filter_map(by_role => copy by_role.get(role)) }
}

fn observe(launch: Launch) -> Map<Role, Observation> {
  families = launch.processes.group_by(process => {
    (file_name_of(process), process.code_start, process.stack_start)
  })

  var copies = Map<Text, Int>(), observations = Map<Role, Observation>()
  for (file_name, _, _), family in families {
    edit copy_number = copies.get_or_insert(file_name, 0)
    copy_number += 1
    observations[Role { file_name, copy_number }] = observe_family(family)
  }

  observations
}

fn file_name_of(process: Process) -> Text {
  path = regions.executable_path(process.mappings, process.code_start) else return "(no file)"
  regions.file_name(path)
}

// Workers count for what they add, such as a library that's only loaded after the fork.
fn observe_family(family: [Process]) -> Observation {
  var found = Set<Region>()
  for process in family {
    found.extend(regions.find(process.mappings, process.code_start))
  }

  Observation {
    process_count: family.size,
    regions: found.keys(),
    writable_mappings: family
      .map(process => writable.count(process))
      .filter(counts => not counts.is_empty()),
  }
}

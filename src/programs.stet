// Decides what counts as an observation. A launch may run several programs, as a wrapper script
// and its server, and each of those may fork workers. A program and the workers that inherited its
// layout are one observation.
import ./regions { Region }
import ./sample { Launch, Process }
import ./writable { MappingCounts }

// `copy_number` tells apart the times that one launch executed the same file, in order, from 1.
pub data Role { file_name: Text, copy_number: Int }

// One program in one launch. A region that several of its processes share is listed once.
pub data Observation {
  regions: List<Region>,
  writable_mappings: List<MappingCounts> = [],  // for each process that has any
}

pub data Program { role: Role, observations: List<Observation> }

// What a forked worker has in common with the process that was executed.
data Origin { file_name: Text, code_start: u64, stack_start: u64 }

pub fn Role.title(self) -> Text {
  if @copy_number == 1 { @file_name } else { "{@file_name} #{@copy_number}" }
}

pub fn find(launches: [Launch]) -> List<Program> {
  // No number of workers gives a program more observations than there were launches.
  claim every program in result { program.observations.size <= launches.size }

  observed = launches.map(launch => observe(launch))
  var roles = Set<Role>()
  for by_role in observed { roles.extend(by_role.keys()) }
  roles.keys().map(role => program_in(observed, role))
}

fn program_in(observed: [Map<Role, Observation>], role: Role) -> Program {
  claim result.observations.size <= observed.size

  Program { role, observations: observed.filter_map(by_role => copy by_role.get(role)) }
}

// Each program's workers, in all launches together. This is only for the report to mention. It's
// kept out of an Observation, so that no verdict can depend on it.
pub fn count_workers(launches: [Launch]) -> Map<Role, Int> {
  var workers = Map<Role, Int>()
  for launch in launches {
    origins = launch.processes.map(process => origin_of(process))
    var copies = Map<Text, Int>()
    for origin, family in origins.group_by(each => each) {
      workers.get_or_insert(next_role(edit copies, origin.file_name), 0) += family.size - 1
    }
  }

  workers
}

fn observe(launch: Launch) -> Map<Role, Observation> {
  var copies = Map<Text, Int>(), observations = Map<Role, Observation>()
  for origin, family in launch.processes.group_by(process => origin_of(process)) {
    observations[next_role(edit copies, origin.file_name)] = observe_family(family)
  }

  observations
}

// `copies` has the number of times that the launch has executed each file so far.
fn next_role(edit copies: Map<Text, Int>, file_name: Str) -> Role {
  edit copy_number = copies.get_or_insert(file_name, 0)
  copy_number += 1
  Role { file_name, copy_number }
}

fn origin_of(process: Process) -> Origin {
  Origin {
    file_name: file_name_of(process),
    code_start: process.code_start,
    stack_start: process.stack_start,
  }
}

fn file_name_of(process: Process) -> Text {
  path = regions.executable_path(process.mappings, process.code_start) else return "(no file)"
  regions.file_name(path)
}

// Workers count for what they add, such as a library that's only loaded after the fork.
fn observe_family(family: [Process]) -> Observation {
  var found = Set<Region>()
  for process in family {
    found.extend(regions.find(process.mappings, process.code_start))
  }

  Observation {
    regions: found.keys(),
    writable_mappings: family
      .map(process => writable.count(process))
      .filter(counts => not counts.is_empty()),
  }
}

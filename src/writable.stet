// Finds code that can be written. This looks at the mappings themselves, so it doesn't depend on
// whether their regions can be matched.
import ./maps { Mapping }
import ./regions
import ./sample { Process }

pub table Route  | description: Str {
  direct         | "is writable and executable"
  second_mapping | "is executable, and writable through a second mapping"
}

// `owner` is worded as a region's is.
pub data WritableCode { owner: Text, route: Route }

pub fn WritableCode.description(self) -> Text { "{@owner} {@route.description}" }

// How many mappings of each kind of writable code one process has.
pub type MappingCounts = Map<WritableCode, Int>

pub spec fn is_writable_and_executable(mapping: Mapping) -> Bool {
  mapping.permissions.has('w') and mapping.permissions.has('x')
}

// Writing to `other` changes some of the file that `mapping` has.
spec fn writes_to(other: Mapping, mapping: Mapping) -> Bool {
  other.permissions.has('w')
    and other.permissions.has('s')
    and (other.device, other.inode) == (mapping.device, mapping.inode)
    and max(other.offset, mapping.offset)
      < min(other.offset + other.end - other.start, mapping.offset + mapping.end - mapping.start)
}

spec fn route_in(mappings: [Mapping], mapping: Mapping) -> Route? {
  if is_writable_and_executable(mapping) { return :direct }
  if mapping.permissions.has('x') and mappings.any(other => writes_to(other, mapping)) {
    return :second_mapping
  }

  none
}

// Whether the process has any code that can be written.
pub spec fn is_in(process: Process) -> Bool {
  any mapping in process.mappings { route_in(process.mappings, mapping) is not none }
}

pub spec fn code_in(process: Process, mapping: Mapping) -> WritableCode? {
  route = try route_in(process.mappings, mapping)
  executable = regions.executable_path(process.mappings, process.code_start)
  WritableCode { owner: owner_of(mapping, executable), route }
}

// How many of the process's mappings are this writable code.
pub spec fn mappings_of(process: Process, code: WritableCode) -> Int {
  process.mappings.filter_map(mapping => code_in(process, mapping)).count_of(code)
}

pub fn count(process: Process) -> MappingCounts {
  claim every code: WritableCode { (result.get(code) else 0) == mappings_of(process, code) }
  claim every _, mappings in result { mappings > 0 }
  claim result.is_empty() or is_in(process)

  var counts = Map<WritableCode, Int>()
  found = find(process)
  for at, code in found {
    invariant every each: WritableCode { (counts.get(each) else 0) == found[..at].count_of(each) }

    counts.increment(code)
  }

  counts
}

// There's one entry for each mapping of writable code.
pub fn find(process: Process) -> List<WritableCode> {
  claim result == process.mappings.filter_map(mapping => code_in(process, mapping))

  executable = regions.executable_path(process.mappings, process.code_start)
  shared_for_writing = writers_by_file(process.mappings)
  prove every mapping in process.mappings {
    route_to_write(mapping, shared_for_writing) == route_in(process.mappings, mapping)
  }

  process.mappings.filter_map(mapping => {
    route = try route_to_write(mapping, shared_for_writing)
    WritableCode { owner: owner_of(mapping, executable), route }
  })
}

fn writers_by_file(mappings: [Mapping]) -> Map<(Text, u64), List<Mapping>> {
  claim every file, writers in result {
    every each in writers {
      mappings.has(each)
        and each.is_writable()
        and each.is_shared()
        and (each.device, each.inode) == file
    }
  }

  claim every each in mappings {
    if each.is_writable() and each.is_shared() {
      result.get((each.device, each.inode)) is some(writers) and writers.has(each)
    }
  }

  mappings
    .filter(mapping => mapping.is_writable() and mapping.is_shared())
    .group_by(mapping => (mapping.device, mapping.inode))
}

fn owner_of(mapping: Mapping, executable: Text?) -> Text {
  regions.identity_of(mapping, executable == mapping.name).owner()
}

fn route_to_write(mapping: Mapping, shared_for_writing: Map<(Text, u64), List<Mapping>>) -> Route? {
  if not mapping.is_executable() { return none }
  if mapping.is_writable() { return :direct }
  others = try shared_for_writing.get((mapping.device, mapping.inode))
  if others.any(other => overlap_in_file(mapping, other)) { :second_mapping } else { none }
}

fn overlap_in_file(first: Mapping, second: Mapping) -> Bool {
  claim result
    == (max(first.offset, second.offset)
      < min(first.offset + first.end - first.start, second.offset + second.end - second.start))

  first.offset < end_in_file(second) and second.offset < end_in_file(first)
}

fn end_in_file(mapping: Mapping) -> i128 { i128(mapping.offset) + (mapping.end - mapping.start) }

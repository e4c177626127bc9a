// Finds code that can be written. This looks at the mappings themselves, so it doesn't depend on
// whether their regions can be matched.
import ./maps { Mapping }
import ./regions
import ./sample { Process }

pub table Route  | description: Str {
  direct         | "is writable and executable"
  second_mapping | "is executable, and writable through a second mapping"
}

// `owner` is worded as a region's is.
pub data WritableCode { owner: Text, route: Route }

pub fn WritableCode.description(self) -> Text { "{@owner} {@route.description}" }

// How many mappings of each kind of writable code one process has.
pub type MappingCounts = Map<WritableCode, Int>

pub fn count(process: Process) -> MappingCounts {
  var counts = Map<WritableCode, Int>()
  for code in find(process) { counts.increment(code) }
  counts
}

// There's one entry for each mapping of writable code.
pub fn find(process: Process) -> List<WritableCode> {
  claim if process.mappings.any(each => each.permissions.has('w') and each.permissions.has('x')) {
    result.size > 0
  }

  executable = regions.executable_path(process.mappings, process.code_start)
  shared_for_writing = process.mappings
    .filter(mapping => mapping.is_writable() and mapping.is_shared())
    .group_by(mapping => (mapping.device, mapping.inode))

  process.mappings.filter_map(mapping => {
    route = try route_to_write(mapping, shared_for_writing)
    identity = regions.identity_of(mapping, executable == mapping.name)
    WritableCode { owner: identity.owner(), route }
  })
}

fn route_to_write(mapping: Mapping, shared_for_writing: Map<(Text, u64), List<Mapping>>) -> Route? {
  if not mapping.is_executable() { return none }
  if mapping.is_writable() { return :direct }
  others = try shared_for_writing.get((mapping.device, mapping.inode))
  if others.any(other => overlap_in_file(mapping, other)) { :second_mapping } else { none }
}

fn overlap_in_file(first: Mapping, second: Mapping) -> Bool {
  first.offset < end_in_file(second) and second.offset < end_in_file(first)
}

fn end_in_file(mapping: Mapping) -> i128 { i128(mapping.offset) + (mapping.end - mapping.start) }

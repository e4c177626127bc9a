// Turns a process's mappings into regions: the things that are placed as a whole, such as a library
// with all of its segments.
import ./maps { Mapping, PageBits, Permissions }

// What a region can be recognized by in another launch.
pub type Identity =
  | executable
  | file(path: Text, offset: u64)
  | labeled(Text)  // by the kernel, such as "[heap]"
  | anonymous(permissions: Permissions, size: u64)
  | pinned(owner: Text, address: u64)  // It's only known by where it keeps appearing.

// What the memory belongs to, which several regions may have in common.
pub fn Identity.owner(self) -> Text {
  match self {
    :executable => "executable"
    :file(path, _) => path
    :labeled(label) => label
    :anonymous(_, _) => "anonymous memory"
    :pinned(owner, _) => owner
  }
}

pub fn Identity.title(self) -> Text {
  match self {
    :executable | :labeled(_) | :file(_, 0) => @owner()
    :file(path, offset) => "{path} from offset 0x{offset.hex(1)}"
    :anonymous(permissions, size) => "{@owner()}, {permissions}, {size_text(size)}"
    :pinned(owner, address) => "{owner} at 0x{address.hex(1)}"
  }
}

pub fn size_text(bytes: u64) -> Text { "{Int(bytes / 1024).with_commas()} KiB" }

pub data Region { identity: Identity, address: u64, page_bits: PageBits, has_code: Bool }

// The mappings of one region, in order.
type Run = List<Mapping> where it.size > 0

// Linkers align segments to at most this, so it's the widest hole that loading a file leaves.
const widest_hole: u64 = 2 << 20

// `code_start` is where the kernel says that the executable's code begins.
pub fn find(mappings: [Mapping], code_start: u64) -> List<Region> {
  runs = split_into_runs(mappings.filter(mapping => not is_kernel_page(mapping)))

  // Some programs move their code to anonymous huge pages, so `code_start` may be past the file.
  executable_at = runs.find_last_where(run => is_file(run[0]) and run[0].start <= code_start)
  List.filled_by(runs.size, at => region_of(runs[at], executable_at == at))
}

// The path of the executable, or none if it has unmapped itself.
pub fn executable_path(mappings: [Mapping], code_start: u64) -> Text? {
  mappings.last_where(mapping => is_file(mapping) and mapping.start <= code_start)?.name
}

pub fn file_name(path: Str) -> Text {
  (folder, name) = path.cut_last('/')
  name else folder
}

pub fn last_parts(path: Str, count: Size) -> Text {
  path.split('/').list().last_items(count).join("/")
}

pub fn folder_of(path: Str) -> Text { path.cut_last('/').0 }

// These are at the same address in every process of a machine, and no build can change that.
fn is_kernel_page(mapping: Mapping) -> Bool { mapping.name is "[vsyscall]" | "[vectors]" }

fn is_file(mapping: Mapping) -> Bool { mapping.name != "" and not mapping.name.starts_with("[") }

fn split_into_runs(mappings: [Mapping]) -> List<Run> {
  var runs = List<Run>()
  for mapping in mappings {
    if edit runs.last() is some(run) and continues(run, mapping) {
      run.push(mapping)
    } else {
      runs.push([mapping])
    }
  }

  runs
}

fn continues(run: Run, next: Mapping) -> Bool {
  last = run[run.size - 1]
  if last.name == "" { return false }
  if next.name == "" { return is_zeroed_data(run, next) }
  if (next.name, next.device, next.inode) != (last.name, last.device, last.inode) { return false }
  if not is_file(next) { return next.start == last.end }

  // An offset that goes back begins a second copy of the file.
  if next.offset < last.offset or next.start < last.end { return false }
  hole = next.start - last.end
  hole == 0 or (hole <= widest_hole and next.permissions != last.permissions)
}

// A program's or a library's .bss has no name, and directly follows its writable segment.
fn is_zeroed_data(run: Run, next: Mapping) -> Bool {
  last = run[run.size - 1]
  is_file(last)
    and last.is_writable()
    and run.any(mapping => mapping.is_executable())
    and next.start == last.end
    and next.permissions == last.permissions
}

// The identity of a region that begins with this mapping.
pub fn identity_of(first: Mapping, is_executable: Bool) -> Identity {
  if is_executable { return :executable }
  if is_file(first) { return :file(first.name, first.offset) }
  if first.name != "" { return :labeled(first.name) }
  :anonymous(first.permissions, first.end - first.start)
}

fn region_of(run: Run, is_executable: Bool) -> Region {
  first = run[0]
  Region {
    identity: identity_of(first, is_executable),
    // A stack grows down, so its start says how much was used, and its end where it was put.
    address: if first.name == "[stack]" { run[run.size - 1].end } else { first.start },
    page_bits: first.page_bits,
    has_code: run.any(mapping => mapping.is_executable()),
  }
}

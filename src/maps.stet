// Reads the kernel's description of one process's memory: /proc/PID/maps, or /proc/PID/smaps, which
// has the same lines with details below each.
import system

// The size of a page, as a power of two. It's 12 for pages of 4 KiB.
pub type PageBits = Int where 12 <= it <= 63

// No Linux machine has smaller pages than these.
pub const smallest_page_bits: PageBits = 12

// Four letters, as the kernel prints them: "r-xp" is readable, executable and private.
pub type Permissions = Text where is_permissions(it), "must be like r-xp"

fn is_permissions(text: Str) -> Bool { text.bytes is ['r' | '-', 'w' | '-', 'x' | '-', 'p' | 's'] }

// One line of a map. `name` is a file's path, a label of the kernel's such as "[heap]", or empty.
pub data Mapping {
  start: u64,
  end: u64,
  permissions: Permissions,
  offset: u64 = 0,
  device: Text = "00:00",
  inode: u64 = 0,
  name: Text = "",
  page_bits: PageBits = smallest_page_bits,
} where start < end, "a mapping must end after it starts"

pub fn Mapping.is_writable(self) -> Bool { @permissions.has('w') }
pub fn Mapping.is_executable(self) -> Bool { @permissions.has('x') }
pub fn Mapping.is_shared(self) -> Bool { @permissions.has('s') }

pub data BadLine { number: Int }

pub BadLine is Shown {
  fn text(self) -> LogLine { "line {@number} of the memory map isn't understood" }
}

pub fn parse(map: [u8]) -> List<Mapping> {
  var mappings = List<Mapping>(), number = 0
  for line in map.split('\n') {
    number += 1
    if line.strip_prefix("KernelPageSize:") is some(size) {
      edit last = mappings.last() else fail BadLine { number }
      last.page_bits = parse_page_size(size) else fail BadLine { number }
    } else if not line.is_empty() and not is_detail(line) {
      mappings.push(parse_mapping(line) else fail BadLine { number })
    }
  }

  mappings
}

// A detail's name begins with a capital, and an address never does.
fn is_detail(line: [u8]) -> Bool { line.first() is some('A'..='Z') }

fn parse_page_size(text: [u8]) -> PageBits? {
  kibibytes = try (try text.trim().strip_suffix(" kB")).to_u64()
  if not kibibytes.is_power_of_two() { return none }
  PageBits.of(kibibytes.trailing_zeros() + 10)
}

fn parse_mapping(line: [u8]) -> Mapping? {
  (range, some(after_range)) = line.cut(' ') else return none
  (letters, some(after_letters)) = after_range.cut(' ') else return none
  (offset, some(after_offset)) = after_letters.cut(' ') else return none
  (device, some(after_device)) = after_offset.cut(' ') else return none
  (inode, name) = after_device.cut(' ')
  (start_digits, some(end_digits)) = range.cut('-') else return none
  start = try parse_hex(start_digits)
  end = try parse_hex(end_digits)
  if start >= end { return none }

  Mapping {
    start,
    end,
    permissions: try Permissions.of(try letters.utf8()),
    offset: try parse_hex(offset),
    device: try device.utf8(),
    inode: try inode.to_u64(),
    name: system.decode_file_name((name else []).trim_start()),
  }
}

// `parse_digits` won't do, since the kernel's own pages are above the largest Int.
fn parse_hex(digits: [u8]) -> u64? {
  if not (1 <= digits.size <= 16) { return none }
  var value: u64 = 0
  for digit in digits { value = (value << 4) | u64(try digit.to_digit(16)) }
  value
}

// Made-up launches, for the tests of several modules.
import random
import ./analysis
import ./findings
import ./maps { Mapping, PageBits, Permissions }
import ./programs
import ./report
import ./rules { Rules }
import ./sample { Launch, Process }

pub const page: u64 = 0x1000

// Where the tests put something that doesn't move. A healthy launch has nothing near it.
pub const fixed_address: u64 = 0x2_0000_0000

// Addresses as Linux chooses them: `bits` random bits, in steps of `step`, above `base`.
pub fn random_addresses(
  seed: Int,
  count: Int,
  bits: Int = 28,
  base: u64 = 0x5555_5555_4000,
  step: u64 = page,
) -> List<u64> {
  var rng = random.new(seed)
  List.filled_by(count, _ => base + u64(rng.below(1 << bits)) * step)
}

// Addresses that move in just this many bits, and that repeat as little as those allow.
pub fn addresses_in_bits(bits: Int, count: Int = 32, base: u64 = fixed_address) -> List<u64> {
  odd_stride = 0x9e37_79b1
  List.filled_by(count, at => base + u64(at * odd_stride % (1 << bits)) * page)
}

pub fn mapping(
  name: Str,
  start: u64,
  permissions: Permissions = "r-xp",
  pages: u64 = 1,
) -> Mapping {
  Mapping { start, end: start + pages * page, permissions, name }
}

// The four places that Linux chooses when it executes a program.
pub data Bases { executable: u64, heap: u64, libraries: u64, stack: u64 }

pub fn random_bases(seed: Int) -> Bases {
  var rng = random.new(seed)
  executable = 0x5555_5555_4000 + u64(rng.below(1 << 28)) * page
  Bases {
    executable,
    heap: executable + u64(16 + rng.below(1 << 18)) * page,
    libraries: 0x7eff_0000_0000 + u64(rng.below(1 << 28)) * page,
    stack: 0x7ffb_ffff_f000 + u64(rng.below(1 << 22)) * page,
  }
}

pub fn process_at(bases: Bases, path: Str = "/opt/1.0/server") -> Process {
  Process {
    code_start: bases.executable,
    stack_start: bases.stack - 64,
    mappings: [
      mapping(path, bases.executable),
      mapping("[heap]", bases.heap, "rw-p"),
      mapping("/lib/libc.so.6", bases.libraries),
      mapping("/lib/libssl.so.3", bases.libraries + 16 * page),
      mapping("[stack]", bases.stack - page, "rw-p"),
    ],
  }
}

// Launches of a well-randomized server with one process.
pub fn healthy_launches(count: Int, seed: Int = 0) -> List<Launch> {
  List.filled_by(count, at => Launch { processes: [process_at(random_bases(seed * 10_000 + at))] })
}

// Launches that each run these well-randomized programs, in this order.
pub fn launches_running(paths: [Str], count: Int, seed: Int) -> List<Launch> {
  List.filled_by(count, at => Launch {
    processes: List.filled_by(paths.size, number => {
      process_at(random_bases(seed * 10_000 + at * paths.size + number), paths[number])
    }),
  })
}

// The same launches, after `change` has had each one's number and process.
pub fn changed(take launches: List<Launch>, change: fn(Int, edit Process)) -> List<Launch> {
  for at in 0..launches.size { change(at, edit launches[at].processes[0]) }
  launches
}

// Moves one of `process_at`'s mappings.
pub fn move_mapping(edit process: Process, index: Int, start: u64) {
  before = process.mappings[index]
  process.mappings[index] = Mapping { ..before, start, end: start + page }
  if index == 0 { process.code_start = start }
}

// Keeps the map in order of address, as the kernel does.
pub fn add_mapping(edit process: Process, added: Mapping) {
  process.mappings.insert(process.mappings.count(each => each.start < added.start), added)
}

// The executable is at one address, as it is if it wasn't built to be position-independent.
pub fn without_pie(take launches: List<Launch>) -> List<Launch> {
  changed(launches, (_, edit process) => move_mapping(edit process, 0, 0x40_0000))
}

// The first launches each also run a helper, with the layout of the next of `helper_launches`.
pub fn with_helper(take launches: List<Launch>, helper_launches: [Launch]) -> List<Launch> {
  for at, launch in helper_launches {
    var helper = copy launch.processes[0]
    helper.mappings[0].name = "/bin/helper"
    launches[at].processes.push(helper)
  }

  launches
}

// The first launches each get a mapping, at the next of `starts`.
pub fn with_mapping_at(
  take launches: List<Launch>,
  starts: [u64],
  name: Str,
  permissions: Permissions = "r-xp",
  pages: u64 = 1,
) -> List<Launch> {
  changed(launches, (at, edit process) => if starts.get(at) is some(start) {
    add_mapping(edit process, mapping(name, start, permissions, pages))
  })
}

// The first launches each map a file that's named after the process, at the next of `starts`.
pub fn with_session_files(
  take launches: List<Launch>,
  starts: [u64],
  first_id: Int = 900,
) -> List<Launch> {
  changed(launches, (at, edit process) => if starts.get(at) is some(start) {
    add_mapping(edit process, mapping("/run/sessions.{first_id + 7 * at}", start, "rw-p"))
  })
}

// 32 launches that have a copy of some code for each entry of `bits`, the lowest first.
pub fn with_copies(name: Str, bits: [Int], seed: Int, pages: u64 = 1) -> List<Launch> {
  var launches = healthy_launches(32, seed)
  for index, random_bits in bits {
    starts = random_addresses(10 * seed + index, 32, random_bits, base: u64(index + 1) << 41)
    launches = with_mapping_at(launches, starts, name, pages: pages)
  }

  launches
}

// The first launches each get one page of this size, at the next of `starts`.
pub fn with_page_at(
  take launches: List<Launch>,
  starts: [u64],
  name: Str,
  page_bits: PageBits,
) -> List<Launch> {
  changed(launches, (at, edit process) => if starts.get(at) is some(start) {
    end = start + (u64(1) << page_bits)
    add_mapping(edit process, Mapping {
      start,
      end,
      permissions: "rw-s",
      inode: 7,
      name,
      page_bits,
    })
  })
}

// A different word for each number. It has no digits, so no two are alike as versions are.
pub fn word_for(number: Int) -> Text {
  "{number}".bytes.map(digit => "{Char(digit - '0' + 'a')}").join("")
}

// Code that can be written through a second mapping of its file.
pub fn mapped_twice(path: Str, start: u64, inode: u64) -> List<Mapping> {
  [
    Mapping { ..mapping(path, start, "r-xs"), inode },
    Mapping { ..mapping(path, start + page, "rw-s"), inode },
  ]
}

// Every launch maps the same files, and has a different one of them at `address`.
pub fn with_shards_taking_turns(take launches: List<Launch>, address: u64) -> List<Launch> {
  count = launches.size
  changed(launches, (at, edit process) => {
    for shard, elsewhere in random_addresses(at, count, base: 2 * address) {
      start = if shard == at { address } else { elsewhere }
      add_mapping(edit process, mapping("/data/shard.{shard}", start, "r--p"))
    }
  })
}

// A JIT of `jit_pages` in every launch, and 64 MiB more writable code in the first `extra_in`.
pub fn with_jit(
  take launches: List<Launch>,
  jit_pages: u64 = 16,
  extra_in: Int = 0,
) -> List<Launch> {
  changed(launches, (at, edit process) => {
    libraries = process.mappings[2].start
    add_mapping(edit process, mapping("", libraries - (1 << 21), "rwxp", pages: jit_pages))
    if at < extra_in {
      add_mapping(edit process, mapping("", libraries - (1 << 27), "rwxp", pages: 16_384))
    }
  })
}

// Each launch maps code twice from each of its `files` temporary files, as libffi does.
pub fn with_temporary_code(count: Int, seed: Int, files: Int = 1) -> List<Launch> {
  changed(
    healthy_launches(count, seed),
    (at, edit process) => for file in 1..=files {
      path = "/tmp/ffi{word_for(1000 * seed + 10 * at + file)} (deleted)"
      start = process.code_start + (u64(file) << 32)
      for added in mapped_twice(path, start, u64(file)) { add_mapping(edit process, added) }
    },
  )
}

// A runtime's heap, which starts lower when it's larger.
pub fn with_heap_at(take launches: List<Launch>, start: u64) -> List<Launch> {
  starts = List.filled(launches.size, start)
  with_mapping_at(launches, starts, "", "rw-p", pages: 256)
}

// The doubt about `fixed_address`, as it's printed.
pub const often_taken_line = "one region or another is often at 0x200000000"

// The report on these launches, with no rules.
pub fn report_on(launches: [Launch], machine: Str = "") -> Text {
  (analyses, no_rules) = (analysis.analyze(launches), Rules {})
  found = findings.in_programs(analyses, no_rules)
  report.describe(machine, analyses, found, programs.count_workers(launches))
}

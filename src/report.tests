import ./helpers {
  add_mapping, changed, fixed_address, healthy_launches, mapping, page, random_addresses,
  without_pie,
}
import ./narrowing
import ./programs
import ./sample { Launch }

const no_rules = Rules {}

fn described(launches: [Launch]) -> Text {
  program = analysis.analyze(launches)[0]
  describe_program(
    program,
    findings.in_programs([program], no_rules)[0],
    programs.count_workers(launches),
  )
}

test "a whole report" {
  alone = changed(without_pie(healthy_launches(16)), (at, edit process) => {
    process.mappings.push(mapping("", 0x7fff_ffff_0000 + u64(at) * page, "rwxp"))
    process.mappings.push(mapping("", 0x7fff_fff0_0000 + u64(at) * page, "rwxp"))
    if at < 3 {
      process.mappings.push(mapping("/data/cache", fixed_address, "r--p"))
    }
  })

  launches = alone.map(launch => Launch { processes: launch.processes + launch.processes })
  expect described(launches) == """
    server: 16 observations, not counting 16 workers with an inherited layout

    GROUP  VERDICT  PLACES  SHOWN   VARYING BITS  REGION
    -      FIXED    1       0 bits  none          executable
    1      moves    16      4 bits  12-41         [heap]
    2      moves    16      4 bits  12-39         /lib/libc.so.6
    2      moves    16      4 bits  12-39         /lib/libssl.so.3
    3      moves    16      4 bits  12-33         [stack]

    Not matched, and so not measured:
      anonymous memory, rwxp, 4 KiB: up to 2 alike in one launch
      /data/cache: seen in 3 of 16 launches, always at 0x200000000

    Faults:
      executable has the same address in every launch
      anonymous memory is writable and executable

    Doubts:
      /data/cache has the same address whenever it's there


    """
}

test "anonymous memory whose size keeps changing is summed up" {
  launches = changed(healthy_launches(8), (at, edit process) => {
    start = 0x7fff_ff00_0000 + u64(at) * page
    process.mappings.push(mapping("", start, "---p", pages: u64(8 - at)))
    if at == 0 { process.mappings.push(mapping("", 0x7fff_ffff_0000, "rw-p")) }
  })

  expect unmatched_lines(analysis.analyze(launches)[0]) == [
    "anonymous memory, ---p, 8 sizes from 4 KiB to 32 KiB: not in every launch",
    "anonymous memory, rw-p, 4 KiB: not in every launch",
  ]
}

// How many times one launch maps each of three files.
type Copies = u8 where it <= 2

test "every file that's mapped gets one line, as measured or as not matched" (
  drawn: [[Copies; 3]; 8],
) {
  launches = changed(healthy_launches(8), (at, edit process) => {
    for file, copies in drawn[at] {
      for start in random_addresses(3 * at + file, copies, base: u64(file + 1) << 40) {
        add_mapping(edit process, mapping("/data/{file}", start, "r--p"))
      }
    }
  })

  (measured, listed) = described(launches).cut_text("Not matched")
  for file in 0..3 {
    is_always_alone = drawn.all(copies => copies[file] == 1)
    is_mapped = drawn.any(copies => copies[file] > 0)
    expect measured.count("/data/{file}") == Int(is_always_alone)
    expect (listed else "").count("/data/{file}") == Int(is_mapped and not is_always_alone)
  }
}

test "a small sample never says that anything moves, or moves together" {
  text = described(healthy_launches(each(1..8)))
  expect text.count("-      too few") == 5
  expect not text.contains("  moves  ")
}

test "a path can't send commands to the terminal" {
  launches = changed(healthy_launches(8), (_, edit process) => {
    process.mappings[0].name = "/bin/\u{1b}[2J"
    process.mappings.push(mapping("/lib/\u{1b}[2J", 0x7fff_ffff_0000, "rwxp"))
  })

  text = helpers.report_on(launches, machine: "\u{1b}")
  expect not text.contains("\u{1b}")
}

test "a whole comparison" {
  change = Change {
    role: programs.Role { name: "server", copy_number: 1 },
    losses: [
      :narrowed(:labeled("[stack]"), :lost_bits(0xf_0000, none)),
      :narrowed(:executable, :fewer_places(narrowing.Places {
        before: 64,
        after: 9,
        launches: 64,
      })),
      :tied(:executable, :labeled("[heap]")),
    ],
    gaps: [:no_longer_matched(:file("/lib/a.so", 0)), :unclear_successor(:file("/lib/c.so", 0))],
    added: [:file("/lib/b.so", 0)],
    removed: [:file("/lib/c.so", 0)],
  }

  expect describe_changes("Linux 6", "Linux 7", [change], findings.in_changes([change], no_rules))
    == """

      The baseline's kernel differs, which may explain a change:
        it was measured on Linux 6

      Added to or removed from server:
        /lib/b.so is new
        /lib/c.so has gone

      Couldn't be compared in server:
        /lib/a.so can no longer be matched across launches
        /lib/c.so can't be told from others with like names

      Protection lost in server:
        [stack] no longer moves in bits 16-19
        executable had 64 places in 64 launches, and now has 9
        [heap] now keeps a constant distance from executable

      """
}

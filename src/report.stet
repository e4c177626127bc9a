// Words the findings. A path comes from the measured program, so it's made safe for a terminal.
import printf
import unicode
import ./analysis { Analysis, Doubt, Fault, Outcome }
import ./comparison { Change, Gap, Loss }
import ./groups
import ./maps { Permissions }
import ./matching { Matched, Unmatched }
import ./movement { is_seen_to_move, launches_to_judge }
import ./narrowing { Narrowing, launches_to_compare }
import ./programs { Role }
import ./regions

const legend = """
  VARYING BITS were seen as both 0 and 1. Those below the page size never vary, which is no fault.
  SHOWN is how many bits' worth of places were seen. There may be more, which takes more launches to
  show, and no number of launches shows that they can't be predicted.
  Regions in one GROUP keep a constant distance, so the address of one gives away the others.

  """

pub fn describe(machine: Str, analyses: [Analysis], workers: Map<Role, Int>) -> Text {
  "Measured on {printf.replace_control_chars(machine)}.\n\n"
    + analyses.map(program => describe_program(program, workers)).join("")
    + legend
}

pub fn conclusion(outcome: Outcome) -> Text {
  match outcome {
    :passed => "\nPASSED: every matched region moves, and no code is writable.\n"
    :failed => "\nFAILED: see the faults above.\n"
    :inconclusive => "\nINCONCLUSIVE: no fault was found, but see the doubts above.\n"
  }
}

fn describe_program(program: Analysis, workers: Map<Role, Int>) -> Text {
  printf.replace_control_chars(heading(program, workers[program.role]))
    + "\n\n"
    + region_table(program.matched)
    + section("Not matched, and so not measured", unmatched_lines(program))
    + section("Faults", program.faults().map(fault => describe_fault(fault)))
    + section("Doubts", program.doubts().map(doubt => describe_doubt(doubt)))
    + "\n"
}

fn heading(program: Analysis, workers: Int) -> Text {
  observations = program.observation_count.with_noun("observation", "observations")
  if workers == 0 { return "{program.role.title()}: {observations}" }
  counted = workers.with_noun("worker", "workers")
  "{program.role.title()}: {observations}, not counting {counted} with an inherited layout"
}

// A title and its indented lines, or nothing if there are no lines.
fn section(title: Str, lines: [Text]) -> Text {
  if lines.is_empty() { return "" }
  "\n{title}:\n" + lines.map(line => "  {printf.replace_control_chars(line)}\n").join("")
}

fn region_table(matched: [Matched]) -> Text {
  var rows: List<List<Text>> = [["GROUP", "VERDICT", "PLACES", "SHOWN", "VARYING BITS", "REGION"]]

  // Regions that stay put keep their distance too, and in a small sample any might.
  for region in matched.filter(region => not is_seen_to_move(region.addresses)) {
    rows.push(row("-", region))
  }

  for at, group in groups.moving_together(
    matched.filter(region => is_seen_to_move(region.addresses))
  ) {
    for region in group { rows.push(row("{at + 1}", region)) }
  }

  unicode.format_table(rows, [])
}

fn row(group: Str, region: Matched) -> List<Text> {
  verdict = match movement.judge(region.addresses) {
    :too_few => "too few"
    :fixed => "FIXED"
    :repeats => "REPEATS"
    :moves => "moves"
  }

  [
    group,
    verdict,
    "{movement.distinct_count(region.addresses)}",
    movement.shown_bits(region.addresses).with_noun("bit", "bits"),
    bit_ranges(movement.varying_bits(region.addresses)),
    region.identity.title(),
  ]
}

// Lists the bits that are set, as in "12-39,41".
fn bit_ranges(bits: u64) -> Text {
  var ranges = List<(Int, Int)>()
  for bit in 0..64 {
    if not movement.has_bit(bits, bit) { continue }
    if edit ranges.last() is some(range) and range.1 == bit - 1 {
      range.1 = bit
    } else {
      ranges.push((bit, bit))
    }
  }

  if ranges.is_empty() { return "none" }
  ranges.map(((low, high)) => if low == high { "{low}" } else { "{low}-{high}" }).join(",")
}

// An allocator that trims its memory to an alignment leaves new sizes in every launch. Hundreds of
// those would bury the rest, so they get one line for each set of permissions.
fn unmatched_lines(program: Analysis) -> List<Text> {
  var lines = List<Text>(), passing_sizes = Map<Permissions, List<u64>>()
  for region in program.unmatched {
    is_passing = region.seen_in < program.observation_count and region.only_address is none
    if is_passing and region.identity is :anonymous(permissions, size) {
      passing_sizes.get_or_insert(permissions, []).push(size)
    } else {
      lines.push("{region.identity.title()}: {why_unmatched(region, program.observation_count)}")
    }
  }

  for permissions, sizes in passing_sizes {
    lines.push("anonymous memory, {permissions}, {size_range(sizes.sorted())}: not in every launch")
  }

  lines
}

fn size_range(sorted_sizes: [u64]) -> Text {
  smallest = regions.size_text(sorted_sizes[0])
  if sorted_sizes.size == 1 { return smallest }
  largest = regions.size_text(sorted_sizes[sorted_sizes.size - 1])
  "{sorted_sizes.size} sizes from {smallest} to {largest}"
}

fn why_unmatched(region: Unmatched, observation_count: Int) -> Text {
  var reasons = List<Text>()
  if region.seen_in < observation_count {
    reasons.push("seen in {region.seen_in} of {observation_count} launches")
  }

  if region.most_copies > 1 {
    reasons.push("up to {region.most_copies} alike in one launch")
  }

  if region.only_address is some(address) { reasons.push("always at 0x{address.hex(1)}") }
  reasons.join(", ")
}

fn describe_fault(fault: Fault) -> Text {
  match fault {
    :fixed(region) => "{region.title()} has the same address in every launch"
    :repeats(region) => "{region.title()} keeps returning to one address"
    :writable(code) => code.description()
  }
}

fn describe_doubt(doubt: Doubt) -> Text {
  match doubt {
    :too_few_launches => "it takes {launches_to_judge} observations to judge whether a region moves"
    :unmatched_code(region) => "{region.title()} has code, and couldn't be matched"
    :may_be_fixed(region) => "{region.title()} has the same address whenever it's there"
    :may_repeat(region) => "{region.title()} is often at one address, and couldn't be matched"
    :shared_address(address) => "one region or another is at 0x{address.hex(1)} in every launch"
    :frequent_address(address) => "one region or another is often at 0x{address.hex(1)}"
  }
}

pub fn describe_changes(baseline_machine: Str, machine: Str, changes: [Change]) -> Text {
  var warnings = List<Text>()
  if baseline_machine != machine { warnings.push("it was measured on {baseline_machine}") }
  section("The baseline's kernel differs, which may explain a change", warnings)
    + changes.map(change => describe_change(change)).join("")
}

pub fn comparison_conclusion(outcome: Outcome) -> Text {
  match outcome {
    :passed => "\nPASSED: no protection was lost. Any faults above were in the baseline too.\n"
    :failed => "\nFAILED: protection was lost since the baseline.\n"
    :inconclusive => "\nINCONCLUSIVE: no loss was found, but not everything could be compared.\n"
  }
}

fn describe_change(change: Change) -> Text {
  name = printf.replace_control_chars(change.role.title())
  var differences = change.added.map(region => "{region.title()} is new")
    + change.removed.map(region => "{region.title()} has gone")
  if change.is_new { differences.push("the whole program is new") }

  section("Added to or removed from {name}", differences)
    + section("Couldn't be compared in {name}", change.gaps.map(gap => describe_gap(gap)))
    + section("Protection lost in {name}", change.losses.map(loss => describe_loss(loss)))
}

fn describe_loss(loss: Loss) -> Text {
  match loss {
    :new_fault(fault) => describe_fault(fault)
    :more_writable(increase) =>
      "{increase.code.description()}: {increase.after} mappings, up from {increase.before}"
    :narrowed(region, how) => "{region.title()} {describe_narrowing(how)}"
    :lowest_narrowed(:anonymous, how) => "the lowest anonymous code {describe_narrowing(how)}"
    :lowest_narrowed(:named(region), how) =>
      "the lowest copy of {region.title()} {describe_narrowing(how)}"
    :tied(first, second) => "{second.title()} now keeps a constant distance from {first.title()}"
  }
}

fn describe_narrowing(how: Narrowing) -> Text {
  match how {
    :lost_bits(bits) => "no longer moves in bits {bit_ranges(bits)}"
    :fewer_places(before, after, launches) =>
      "had {before} places in {launches} launches, and now has {after}"
  }
}

fn describe_gap(gap: Gap) -> Text {
  match gap {
    :new_doubt(doubt) => describe_doubt(doubt)
    :small_sample => "it takes {launches_to_compare} observations of each release to compare bits"
    :too_rare(:anonymous) => "anonymous code is in too few launches to compare"
    :too_rare(:named(region)) => "{region.title()} is in too few launches to compare"
    :no_longer_matched(region) => "{region.title()} can no longer be matched across launches"
    :unclear_successor(region) => "{region.title()} can't be told from others with like names"
    :program_gone => "the program is in the baseline, but wasn't running this time"
  }
}

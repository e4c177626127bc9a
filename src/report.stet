// Lays out the report. A path comes from the measured program, so it's made safe for a terminal.
import printf
import unicode
import ./analysis { Analysis, Outcome }
import ./comparison { Change }
import ./groups
import ./maps { Permissions }
import ./matching { Matched, Unmatched }
import ./movement { is_seen_to_move }
import ./programs { Role }
import ./regions
import ./wording

const legend = """
  VARYING BITS were seen as both 0 and 1. Those below the page size never vary, which is no fault.
  SHOWN is how many bits' worth of places were seen. There may be more, which takes more launches to
  show, and no number of launches shows that they can't be predicted.
  Regions in one GROUP keep a constant distance, so the address of one gives away the others.

  """

pub fn describe(machine: Str, analyses: [Analysis], workers: Map<Role, Int>) -> Text {
  "Measured on {printf.replace_control_chars(machine)}.\n\n"
    + analyses.map(program => describe_program(program, workers)).join("")
    + legend
}

pub fn conclusion(outcome: Outcome) -> Text {
  match outcome {
    :passed => "\nPASSED: every matched region moves, and no code is writable.\n"
    :failed => "\nFAILED: see the faults above.\n"
    :inconclusive => "\nINCONCLUSIVE: no fault was found, but see the doubts above.\n"
  }
}

fn describe_program(program: Analysis, workers: Map<Role, Int>) -> Text {
  printf.replace_control_chars(heading(program, workers[program.role]))
    + "\n\n"
    + region_table(program.matched)
    + section("Not matched, and so not measured", unmatched_lines(program))
    + section("Faults", program.faults().map(fault => wording.describe_fault(fault)))
    + section("Doubts", program.doubts().map(doubt => wording.describe_doubt(doubt)))
    + "\n"
}

fn heading(program: Analysis, workers: Int) -> Text {
  observations = program.observation_count.with_noun("observation", "observations")
  if workers == 0 { return "{program.role.title()}: {observations}" }
  counted = workers.with_noun("worker", "workers")
  "{program.role.title()}: {observations}, not counting {counted} with an inherited layout"
}

// A title and its indented lines, or nothing if there are no lines.
fn section(title: Str, lines: [Text]) -> Text {
  if lines.is_empty() { return "" }
  "\n{title}:\n" + lines.map(line => "  {printf.replace_control_chars(line)}\n").join("")
}

fn region_table(matched: [Matched]) -> Text {
  var rows: List<List<Text>> = [["GROUP", "VERDICT", "PLACES", "SHOWN", "VARYING BITS", "REGION"]]

  // Regions that stay put keep their distance too, and in a small sample any might.
  for region in matched.filter(region => not is_seen_to_move(region.addresses)) {
    rows.push(row("-", region))
  }

  for at, group in groups.moving_together(
    matched.filter(region => is_seen_to_move(region.addresses))
  ) {
    for region in group { rows.push(row("{at + 1}", region)) }
  }

  unicode.format_table(rows, [])
}

fn row(group: Str, region: Matched) -> List<Text> {
  verdict = match movement.judge(region.addresses) {
    :too_few => "too few"
    :fixed => "FIXED"
    :repeats => "REPEATS"
    :moves => "moves"
  }

  [
    group,
    verdict,
    "{movement.distinct_count(region.addresses)}",
    movement.shown_bits(region.addresses).with_noun("bit", "bits"),
    wording.bit_ranges(movement.varying_bits(region.addresses)),
    region.identity.title(),
  ]
}

// An allocator that trims its memory to an alignment leaves new sizes in every launch. Hundreds of
// those would bury the rest, so they get one line for each set of permissions.
fn unmatched_lines(program: Analysis) -> List<Text> {
  var lines = List<Text>(), passing_sizes = Map<Permissions, List<u64>>()
  for region in program.unmatched {
    is_passing = region.seen_in < program.observation_count and region.only_address is none
    if is_passing and region.identity is :anonymous(permissions, size) {
      passing_sizes.get_or_insert(permissions, []).push(size)
    } else {
      lines.push("{region.identity.title()}: {why_unmatched(region, program.observation_count)}")
    }
  }

  for permissions, sizes in passing_sizes {
    lines.push("anonymous memory, {permissions}, {size_range(sizes.sorted())}: not in every launch")
  }

  lines
}

fn size_range(sorted_sizes: [u64]) -> Text {
  smallest = regions.size_text(sorted_sizes[0])
  if sorted_sizes.size == 1 { return smallest }
  largest = regions.size_text(sorted_sizes[sorted_sizes.size - 1])
  "{sorted_sizes.size} sizes from {smallest} to {largest}"
}

fn why_unmatched(region: Unmatched, observation_count: Int) -> Text {
  var reasons = List<Text>()
  if region.seen_in < observation_count {
    reasons.push("seen in {region.seen_in} of {observation_count} launches")
  }

  if region.most_copies > 1 {
    reasons.push("up to {region.most_copies} alike in one launch")
  }

  if region.only_address is some(address) { reasons.push("always at 0x{address.hex(1)}") }
  reasons.join(", ")
}

pub fn describe_changes(baseline_machine: Str, machine: Str, changes: [Change]) -> Text {
  var warnings = List<Text>()
  if baseline_machine != machine { warnings.push("it was measured on {baseline_machine}") }
  section("The baseline's kernel differs, which may explain a change", warnings)
    + changes.map(change => describe_change(change)).join("")
}

pub fn comparison_conclusion(outcome: Outcome) -> Text {
  match outcome {
    :passed => "\nPASSED: no protection was lost. Any faults above were in the baseline too.\n"
    :failed => "\nFAILED: protection was lost since the baseline.\n"
    :inconclusive => "\nINCONCLUSIVE: no loss was found, but not everything could be compared.\n"
  }
}

fn describe_change(change: Change) -> Text {
  name = printf.replace_control_chars(change.role.title())
  var differences = change.added.map(region => "{region.title()} is new")
    + change.removed.map(region => "{region.title()} has gone")
  if change.is_new { differences.push("the whole program is new") }

  section("Added to or removed from {name}", differences)
    + section("Couldn't be compared in {name}", change.gaps.map(gap => wording.describe_gap(gap)))
    + section("Protection lost in {name}", change.losses.map(loss => wording.describe_loss(loss)))
}

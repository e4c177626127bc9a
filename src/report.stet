// Lays out the report. A path comes from the measured program, so it's made safe for a terminal.
import printf
import unicode
import ./analysis { Analysis, Outcome }
import ./changes { Change }
import ./findings { Finding, Findings }
import ./groups
import ./maps { Permissions }
import ./matching { Matched, Unmatched }
import ./movement { is_seen_to_move }
import ./programs { Role }
import ./regions
import ./rules { Rules }
import ./wording

const legend = """
  VARYING BITS were seen as both 0 and 1. Those below the page size never vary, which is no fault.
  SHOWN is how many bits' worth of places were seen. There may be more, which takes more launches to
  show, and no number of launches shows that they can't be predicted.
  Regions in one GROUP keep a constant distance, so the address of one gives away the others.

  """

// `found` has each program's findings.
pub fn describe(
  machine: Str,
  analyses: [Analysis],
  found: [Findings],
  workers: Map<Role, Int>,
) -> Text {
  require found.size == analyses.size

  "Measured on {printf.replace_control_chars(machine)}.\n\n"
    + List
      .filled_by(analyses.size, at => describe_program(analyses[at], found[at], workers))
      .join("")
    + legend
}

// `used` has the line numbers of the others.
pub fn unused_rules(rules: Rules, used: Set<Int>) -> Text {
  section("Unused rules", rules.written.filter_map((line, rule) => if used.has(line) {
    none
  } else {
    "line {line}: {rule}"
  }))
}

pub fn conclusion(outcome: Outcome, before_accepting: Outcome) -> Text {
  if outcome != before_accepting { return conclusion_by_accepting(outcome) }
  match outcome {
    :passed => "\nPASSED: every matched region moves, and no code is writable.\n"
    :failed => "\nFAILED: see the faults above.\n"
    :inconclusive => "\nINCONCLUSIVE: no fault was found, but see the doubts above.\n"
  }
}

fn conclusion_by_accepting(outcome: Outcome) -> Text {
  match outcome {
    :passed => "\nPASSED: but only with the accepted findings above.\n"
    :inconclusive => "\nINCONCLUSIVE: the accepted findings don't cover everything above.\n"
    :failed => panic("accepting never makes a failure")
  }
}

fn describe_program(program: Analysis, found: Findings, workers: Map<Role, Int>) -> Text {
  printf.replace_control_chars(heading(program, workers[program.role]))
    + "\n\n"
    + region_table(program.matched)
    + section("Not matched, and so not measured", unmatched_lines(program))
    + section("Faults", finding_lines(found.failing))
    + section("Doubts", finding_lines(found.doubtful))
    + "\n"
}

fn heading(program: Analysis, workers: Int) -> Text {
  observations = program.observation_count.with_noun("observation", "observations")
  if workers == 0 { return "{program.role.title()}: {observations}" }
  counted = workers.with_noun("worker", "workers")
  "{program.role.title()}: {observations}, not counting {counted} with an inherited layout"
}

// A title and its indented lines, or nothing if there are no lines.
fn section(title: Str, lines: [Text]) -> Text {
  if lines.is_empty() { return "" }
  "\n{title}:\n" + lines.map(line => "  {printf.replace_control_chars(line)}\n").join("")
}

fn finding_lines(found: [Finding]) -> List<Text> {
  found.map(finding => match finding.accepted_by {
    some(rule) => "{finding.text} (accepted: {rule.reason})"
    none => copy finding.text
  })
}

fn region_table(matched: [Matched]) -> Text {
  var rows: List<List<Text>> = [["GROUP", "VERDICT", "PLACES", "SHOWN", "VARYING BITS", "REGION"]]

  // Regions that stay put keep their distance too, and in a small sample any might.
  for region in matched.filter(region => not is_seen_to_move(region.placement.addresses)) {
    rows.push(row("-", region))
  }

  for at, group in groups.moving_together(
    matched.filter(region => is_seen_to_move(region.placement.addresses))
  ) {
    for region in group { rows.push(row("{at + 1}", region)) }
  }

  unicode.format_table(rows, [])
}

fn row(group: Str, region: Matched) -> List<Text> {
  verdict = match movement.judge(region.placement.addresses) {
    :too_few => "too few"
    :fixed => "FIXED"
    :repeats => "REPEATS"
    :moves => "moves"
  }

  [
    group,
    verdict,
    "{movement.distinct_count(region.placement.addresses)}",
    movement.shown_bits(region.placement.addresses).with_noun("bit", "bits"),
    wording.bit_ranges(movement.varying_bits(region.placement.addresses)),
    region.identity.title(),
  ]
}

// An allocator that trims its memory to an alignment leaves new sizes in every launch. Hundreds of
// those would bury the rest, so they get one line for each set of permissions.
fn unmatched_lines(program: Analysis) -> List<Text> {
  var lines = List<Text>(), occasional_sizes = Map<Permissions, List<u64>>()
  for region in program.unmatched {
    is_occasional = region.seen_in < program.observation_count and region.only_address is none
    if is_occasional and region.identity is :anonymous(permissions, size) {
      occasional_sizes.get_or_insert(permissions, []).push(size)
    } else {
      lines.push("{region.identity.title()}: {why_unmatched(region, program.observation_count)}")
    }
  }

  for permissions, sizes in occasional_sizes {
    lines.push("anonymous memory, {permissions}, {size_range(sizes.sorted())}: not in every launch")
  }

  lines
}

fn size_range(sorted_sizes: [u64]) -> Text {
  smallest = regions.size_text(sorted_sizes[0])
  if sorted_sizes.size == 1 { return smallest }
  largest = regions.size_text(sorted_sizes[sorted_sizes.size - 1])
  "{sorted_sizes.size} sizes from {smallest} to {largest}"
}

fn why_unmatched(region: Unmatched, observation_count: Int) -> Text {
  var reasons = List<Text>()
  if region.seen_in < observation_count {
    reasons.push("seen in {region.seen_in} of {observation_count} launches")
  }

  if region.most_copies > 1 {
    reasons.push("up to {region.most_copies} alike in one launch")
  }

  if region.only_address is some(address) { reasons.push("always at 0x{address.hex(1)}") }
  reasons.join(", ")
}

// `found` has each change's findings.
pub fn describe_changes(
  baseline_machine: Str,
  machine: Str,
  changes: [Change],
  found: [Findings],
) -> Text {
  require found.size == changes.size

  var warnings = List<Text>()
  if baseline_machine != machine { warnings.push("it was measured on {baseline_machine}") }
  section("The baseline's kernel differs, which may explain a change", warnings)
    + List.filled_by(changes.size, at => describe_change(changes[at], found[at])).join("")
}

pub fn comparison_conclusion(outcome: Outcome, before_accepting: Outcome) -> Text {
  if outcome != before_accepting { return conclusion_by_accepting(outcome) }
  match outcome {
    :passed => "\nPASSED: no protection was lost. Any faults above were in the baseline too.\n"
    :failed => "\nFAILED: protection was lost since the baseline.\n"
    :inconclusive => "\nINCONCLUSIVE: no loss was found, but not everything could be compared.\n"
  }
}

fn describe_change(change: Change, found: Findings) -> Text {
  name = printf.replace_control_chars(change.role.title())
  var differences = change.added.map(region => "{region.title()} is new")
    + change.removed.map(region => "{region.title()} has gone")
  if change.is_new { differences.push("the whole program is new") }

  section("Added to or removed from {name}", differences)
    + section("Couldn't be compared in {name}", finding_lines(found.doubtful))
    + section("Protection lost in {name}", finding_lines(found.failing))
}

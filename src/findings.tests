import ./helpers { add_mapping, changed, healthy_launches, mapping, without_pie }
import ./regions { Identity }
import ./sample { Launch }

fn in_launches(launches: [Launch], team_rules: Rules) -> List<Findings> {
  in_programs(analysis.analyze(launches), team_rules)
}

// Two faults and a doubt.
fn flawed_launches(count: Int) -> List<Launch> {
  changed(without_pie(healthy_launches(count)), (at, edit process) => {
    process.mappings[3].permissions = "rwxp"
    if at == 0 {
      add_mapping(edit process, mapping("/lib/plugin.so", 1 << 32))
    }
  })
}

test "a rule excuses only the finding that it matches, in the program that it names" {
  lines: List<Text> = [
    "executable has the same address in every launch",
    "/lib/libssl.so.3 is writable and executable",
    "/lib/plugin.so has code, and couldn't be matched",
  ]

  names = List.filled_by(3, _ => each("server", "helper"))
  team_rules = rules.parse(
    List.filled_by(3, at => "accept {names[at]}: {lines[at]} because it's known\n").join("")
  )

  found = in_launches(flawed_launches(8), team_rules)
  expect (found[0].failing + found[0].doubtful).map(each => copy each.text) == lines
  expect outcome(found) == match names.map(name => name == "server") {
    [true, true, true] => Outcome.passed
    [true, true, false] => :inconclusive
    else => :failed
  }
}

// These match any line of up to 20 words.
fn accepting_everything() -> Rules {
  rules.parse(List.filled_by(20, more => "accept *: *{" *".repeat(more)} because all\n").join(""))
}

test "no rules make a program with too few observations pass" {
  count = each(1, 7, 8)
  expect outcome(in_launches(flawed_launches(count), accepting_everything()))
    == if count < 8 { :inconclusive } else { :passed }
}

test "with a minimum, no rules make a program with under 32 observations pass" {
  (count, team_rules) = (each(7, 8, 31, 32), accepting_everything())
  found = in_programs(analysis.analyze(flawed_launches(count), each(1, 64)), team_rules)
  expect outcome(found) == if count < 32 { :inconclusive } else { :passed }
}

test "every gap can be accepted, but for those that begin with `it takes`" {
  library = Identity.file("/lib/a.so", 0)
  gap = each(
    Gap.small_sample,
    :new_doubt(:too_few_launches),
    :new_doubt(:too_few_to_count),
    :new_doubt(:always_taken(0x1000)),
    :too_rare(:anonymous),
    :no_longer_matched(library),
    :unclear_successor(library),
    :program_gone,
    :other_name(Role { name: "authd", copy_number: 1 }),
  )

  team_rules = accepting_everything()
  change = Change { role: Role { name: "server", copy_number: 1 }, gaps: [gap] }
  found = in_change(change, team_rules)
  expect (outcome([found]) == :inconclusive) == found.doubtful[0].text.starts_with("it takes")
}

test "a rule sees a name and a finding as they're printed" {
  change = Change {
    role: Role { name: "a\u{1b}b", copy_number: 2 },
    losses: [:new_fault(:repeats(:file("/c\td", 0)))],
  }

  team_rules =
    rules.parse("accept a\u{fffd}b #2: /c\u{fffd}d keeps returning to one address because e")
  expect outcome([in_change(change, team_rules)]) == :passed
}

import server/scenarios { run_command, write_file }
import ./analysis { analyze }
import ./changes { Loss }
import ./helpers {
  healthy_launches, launches_running, process_at, random_bases, with_helper, without_pie,
}
import ./main { after_legend, last_line, lines_under, passed_by_accepting, with_tool, write_sample }
import ./releases { Defect, launches_of, release }
import ./sample { Sample }
import ./writable { WritableCode }

fn losses(before: [Defect], after: [Defect]) -> List<Loss> {
  compare(release(before, 1), release(after, 2)).flat_map(change => change.losses)
}

test "a release that's compared with itself has lost nothing" (defects: List<Defect>) {
  same = release(defects, 1)
  expect outcome(compare(same, same)) == :passed
}

test "each defect fails once, and then is known" {
  defect = each(Defect.all)
  expect outcome(compare(release([], 1), release([defect], 2))) == :failed
  expect outcome(compare(release([defect], 1), release([defect], 2))) == :passed
  expect outcome(compare(release([defect], 1), release([], 2))) != :failed
}

test "one more defect fails, whichever the baseline already has" (
  known: List<Defect>,
  added: Defect,
) {
  expected: Outcome = if known.has(added) { :passed } else { :failed }
  expect outcome(compare(release(known, 1), release(known + [added], 2))) == expected
}

test "each loss is named, and a known fault doesn't hide it" {
  expect losses([:fixed_memory], [:fixed_memory, :no_pie]) == [:new_fault(:fixed(:executable))]
  expect losses([], [:heap_follows_executable]) == [:tied(:executable, :labeled("[heap]"))]
  expect losses([], [:narrow_stack])
    == [:narrowed(:labeled("[stack]"), :lost_bits(0x3_ffc0_0000, none))]
  expect losses([:no_pie], [:no_pie, :writable_library])
    == [:new_fault(:writable(WritableCode { owner: "/lib/libssl.so.3", route: :direct }))]
}

test "a baseline from another kernel is compared, and lost bits come before ties" with scenarios {
  with_tool(() => {
    write_file("old", Sample { machine: "Linux 6.1", launches: launches_of([], 1) }.encode())
    write_sample("new", launches_of([:narrow_stack, :heap_follows_executable], 2))
    result = run_command("report new --baseline old")
    expect result.exit_code == 1 and after_legend(result) == """

      The baseline's kernel differs, which may explain a change:
        it was measured on Linux 6.1

      Protection lost in server:
        [stack] no longer moves in bits 22-33
        [heap] now keeps a constant distance from executable

      FAILED: protection was lost since the baseline.

      """
  })
}

test "a new program that few launches run doesn't pass" {
  launches = with_helper(healthy_launches(32, 2), healthy_launches(1))
  changes = compare(release([], 1), analyze(launches))
  expect changes[1].is_new and changes[1].gaps == [:new_doubt(:too_few_launches)]
  expect outcome(changes) == :inconclusive
}

test "a program that has gone doesn't pass" {
  expect outcome(compare(release([:fixed_helper], 1), release([], 2))) == :inconclusive
}

test "a small sample on either side doesn't pass" {
  small = analyze(healthy_launches(each(1, 31)))
  expect outcome(compare(small, release([], 2))) == :inconclusive
  expect outcome(compare(release([], 2), small)) == :inconclusive
}

test "programs whose titles are alike lose nothing against themselves" {
  names = ["job", "job", "job", "job #2", "job #3"]
  same = analyze(List.filled_by(32, at => Launch {
    processes: List.filled_by(names.size, number => {
      var process = process_at(random_bases(10 * at + number), "/bin/{names[number]}")
      process.mappings[3].permissions = "rwxp"
      process
    }),
  }))

  expect outcome(compare(same, same)) == :passed
}

// A program's name. Those of one family differ only in digits and punctuation.
type NameFamily = authd | dash | sleep
data ProgramName { family: NameFamily, has_version: Bool }
type Lineup = List<ProgramName> where 1 <= it.size <= 3

fn release_running(lineup: Lineup, seed: Int) -> List<Analysis> {
  paths = lineup.map(name => "/opt/{name.family}{if name.has_version { "-2.0" } else { "" }}")
  analyze(launches_running(paths.map(path => path[..]), 32, seed))
}

test "a release only passes if it has a program with a like name for each of the baseline's" (
  before: Lineup,
  after: Lineup,
) {
  is_one_missing = NameFamily.all.any(family => {
    before.count(name => name.family == family) > after.count(name => name.family == family)
  })

  verdict = outcome(compare(release_running(before, 1), release_running(after, 2)))
  if is_one_missing { expect verdict == :inconclusive }
  if [before, after].all(lineup => Set.of(lineup.map(name => name.family)).size == lineup.size) {
    expect (verdict == :passed) == not is_one_missing
  }
}

test "first programs with like names need no rule, even if only their order pairs them" {
  before = launches_running(["/opt/job-1.0", "/opt/job-2.0"], 32, 1)
  after = launches_running(["/opt/job_3"], 32, 2)
  expect compare(analyze(before), analyze(after)).map(change => change.gaps)
    == [[], [:program_gone]]
}

const not_authd = "it's compared with the baseline's authd, which has another name"

test "a start script doesn't pass in the place of a server that has died" with scenarios {
  with_tool(() => {
    write_sample("old", launches_running(["/opt/authd"], 32, 1))
    write_sample("new", launches_running(["/usr/bin/dash", "/usr/bin/sleep"], 32, 2))
    result = run_command("report new --baseline old")
    expect result.exit_code == 3 and result.stdout.ends_with("""

      Couldn't be compared in dash:
        {not_authd}

      Added to or removed from sleep:
        the whole program is new

      INCONCLUSIVE: no loss was found, but not everything could be compared.

      """)
  })
}

test "a new name can be accepted, and the two programs are still compared" with scenarios {
  with_tool(() => {
    write_sample("old", launches_running(["/opt/authd"], 32, 1))
    write_sample("new", launches_running(["/opt/identityd"], 32, 2))
    write_sample("fixed", without_pie(launches_running(["/opt/identityd"], 32, 2)))
    write_sample("small", launches_running(["/opt/identityd"], 31, 2))
    write_file("rules", "accept identityd: {not_authd} because renamed in 2.0\n")
    accepted = "{not_authd} (accepted: renamed in 2.0)"
    title = "Couldn't be compared in identityd"

    result = run_command("report new --baseline old --rules rules")
    expect (result.exit_code, last_line(result)) == (0, passed_by_accepting)
    expect lines_under(title, result) == [accepted]
    expect run_command("report fixed --baseline old --rules rules").exit_code == 1
    expect lines_under(title, run_command("report small --baseline old --rules rules"))
      == [accepted, "it takes 32 observations of each release to compare bits"]
  })
}

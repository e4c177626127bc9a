import server/scenarios { run_command }
import ./analysis { Outcome, analyze }
import ./changes { Gap, Loss }
import ./comparison { compare, outcome }
import ./helpers {
  add_mapping, addresses_in_bits, changed, fixed_address, healthy_launches, mapping, move_mapping,
  often_taken_line, page, random_addresses, with_copies, with_helper, with_mapping_at, without_pie,
}
import ./main { ending, lines_under, with_tool, write_sample }
import ./maps { Mapping, Permissions }
import ./releases { Defect, described, launches_of, release }
import ./sample { Launch }

test "a region that only repeated is a loss once it's fixed, but not the other way round" {
  sticky = release([:sticky_stack], 1)
  fixed = analyze(changed(healthy_launches(32, 2), (_, edit process) => {
    move_mapping(edit process, 4, 0x7ffb_0000_0000)
  }))

  expect compare(sticky, fixed)[0].losses == [:new_fault(:fixed(:labeled("[stack]")))]
  expect outcome(compare(fixed, sticky)) == :passed
}

// A fixed arena of 64 pages, of which the first are committed.
fn with_arena(committed: u64, seed: Int) -> List<Analysis> {
  analyze(changed(healthy_launches(32, seed), (_, edit process) => {
    add_mapping(edit process, mapping("", 1 << 32, "rw-p", committed))
    add_mapping(edit process, mapping("", (1 << 32) + committed * page, "---p", 64 - committed))
  }))
}

test "fixed memory is known by its start, and not by its extent" {
  expect compare(with_arena(4, 1), with_arena(8, 2))[0].losses
    == [:new_fault(:fixed(:pinned("anonymous memory", (1 << 32) + 8 * page)))]
}

// Every launch but the first maps this file, a `step` above where the one before did.
fn with_occasional_file(path: Str, permissions: Permissions, step: u64) -> List<Analysis> {
  analyze(changed(healthy_launches(33), (at, edit process) => if at > 0 {
    add_mapping(edit process, mapping(path, fixed_address + u64(at) * step, permissions))
  }))
}

test "a new doubt doesn't pass, and a known one only excuses itself" {
  (permissions, step, wording) = each(
    ("r-xp", page, "has code, and couldn't be matched"),
    ("r--p", u64(0), "has the same address whenever it's there"),
  )

  after = with_occasional_file("/1.1/plugin.so.2", permissions, step)
  renamed = with_occasional_file("/1.0/plugin.so.1", permissions, step)
  expect outcome(compare(renamed, after)) == :passed
  for before in [release([], 1), with_occasional_file("/1.0/other.so", permissions, step)] {
    changes = compare(before, after)
    expect outcome(changes) == :inconclusive
    expect described(changes)
      .ends_with("Couldn't be compared in server:\n  /1.1/plugin.so.2 {wording}\n")
  }
}

test "a fixed executable is no loss against 4 launches of the same build" with scenarios {
  with_tool(() => {
    write_sample("old", without_pie(healthy_launches(4, 1)))
    write_sample("new", without_pie(healthy_launches(32, 2)))
    result = run_command("report new --baseline old")
    expect result.exit_code == 3
    expect lines_under("Faults", result) == ["executable has the same address in every launch"]
    expect lines_under("Couldn't be compared in server", result)
      == ["it takes 32 observations of each release to compare bits"]
  })
}

// A baseline's size, on either side of the 8 observations that it takes to judge a region.
type FewLaunches = Int where 1 <= it <= 9

test "a small baseline only shows a fault to be new if it could have had that fault" (
  known: List<Defect>,
  defects: List<Defect>,
  count: FewLaunches,
) {
  before = analyze(launches_of(known, 1)[..count])
  is_loss = defects.any(
    defect => not known.has(defect) and match defect {
      :writable_library | :fixed_helper => true
      :no_pie | :sticky_stack | :fixed_memory => count >= 8
      :heap_follows_executable | :narrow_stack => false
    }
  ) or (count >= 8 and is_heap_fixed(defects) and not is_heap_fixed(known))

  expect outcome(compare(before, release(defects, 2)))
    == if is_loss { :failed } else { :inconclusive }
}

fn is_heap_fixed(defects: [Defect]) -> Bool {
  defects.has(:no_pie) and defects.has(:heap_follows_executable)
}

test "a baseline's size is its observations of that program, and not its launches" {
  (count, expected) = each((7, Outcome.inconclusive), (8, Outcome.failed))
  launches = with_helper(healthy_launches(32, 1), healthy_launches(count))
  expect outcome(compare(analyze(launches), release([:fixed_helper], 2))) == expected
}

test "fixed data doesn't excuse fixed code at its address, but code excuses data" with scenarios {
  with_tool(() => {
    (fixed, moving) = ([fixed_address; 32], with_copies("", [28], 1, pages: 16))
    write_sample("with-data", with_mapping_at(moving, fixed, "", "rw-p", pages: 16))
    write_sample("with-code", with_mapping_at(healthy_launches(32, 2), fixed, "", pages: 16))
    result = run_command("report with-code --baseline with-data")
    expect result.exit_code == 1
    expect lines_under("Protection lost in server", result)
      == ["anonymous memory at 0x200000000 has the same address in every launch"]
    expect ending("report with-data --baseline with-code")
      == (0, "PASSED: no protection was lost. Any faults above were in the baseline too.")
  })
}

test "a doubt about a file's data doesn't excuse the same doubt about its code" with scenarios {
  with_tool(() => {
    starts = [fixed_address; 31]
    write_sample("old", with_mapping_at(healthy_launches(32, 1), starts, "/opt/image", "r--p"))
    write_sample("new", with_mapping_at(healthy_launches(32, 2), starts, "/opt/image", "r-xp"))
    result = run_command("report new --baseline old")
    expect result.exit_code == 3
      and lines_under("Couldn't be compared in server", result)
        == ["/opt/image has the same address whenever it's there"]
  })
}

// The ways in which something can fail to move. Each gets a fault or a doubt of its own kind.
type Stillness =
  | fixed_memory
  | fixed_file
  | fixed_with_changing_name
  | repeating_file
  | narrow_file
  | fixed_when_present
  | repeating_twin
  | changing_size
  | taking_turns

// What one of 32 launches maps.
fn still_mappings(stillness: Stillness, at: Int, permissions: Permissions) -> List<Mapping> {
  elsewhere = random_addresses(at, 32, base: 2 * fixed_address)
  often = if at % 2 == 0 { fixed_address } else { elsewhere[0] }
  match stillness {
    :fixed_memory => [mapping("", fixed_address, permissions)]
    :fixed_file => [mapping("/opt/image", fixed_address, permissions)]
    :fixed_with_changing_name => [mapping("/tmp/{at}", fixed_address, permissions)]
    :repeating_file => [mapping("/opt/image", often, permissions)]
    :narrow_file => [mapping("/opt/image", addresses_in_bits(10)[at], permissions)]
    :fixed_when_present => if at == 1 { [] } else { [mapping("", fixed_address, permissions)] }
    :repeating_twin => [often, elsewhere[1]].map(start => mapping("", start, permissions))
    :changing_size => [mapping("", often, permissions, pages: u64(at + 1))]
    :taking_turns => List.filled_by(32, shard => {
      mapping(
        "/opt/shard.{shard}",
        if shard == at { fixed_address } else { elsewhere[shard] },
        permissions,
      )
    })
  }
}

// In how many launches it has code. Anonymous memory that moves is known by its permissions, so
// that has to have the same ones in all.
type CodeIn = no_launch | one_launch | every_launch

fn still_release(stillness: Stillness, code_in: CodeIn, count: Int = 32) -> List<Analysis> {
  launches = changed(healthy_launches(count), (at, edit process) => {
    has_code = code_in == :every_launch
      or (code_in == :one_launch and (at == 2 or stillness == :repeating_twin))
    for added in still_mappings(stillness, at, if has_code { "r-xp" } else { "r--p" }) {
      add_mapping(edit process, added)
    }
  })

  analyze(launches, 16)
}

test "data in a baseline never excuses code that doesn't move, however each stays put" (
  was: Stillness,
  now: Stillness,
  is_in_one_launch: Bool,
) {
  after = still_release(now, if is_in_one_launch { :one_launch } else { :every_launch })
  for stillness in [was, now] {
    changes = compare(still_release(stillness, :no_launch), after)
    expect changes[0].losses.filter(loss => loss is :new_fault(_))
      == after[0].faults().map(fault => Loss.new_fault(fault))
    expect changes[0].gaps.filter(gap => gap is :new_doubt(_))
      == after[0].doubts().map(doubt => Gap.new_doubt(doubt))
    expect outcome(changes) != :passed
  }
}

test "what stayed put in the baseline is excused, unless it has code where the baseline had none" {
  stillness = each(Stillness.all)
  (was, now) = (each(CodeIn.all), each(CodeIn.all))
  before = still_release(stillness, was)
  after = still_release(stillness, now)
  [change] = compare(before, after) else panic("expected one program")
  is_excused = change.losses == [] and not change.gaps.any(gap => gap is :new_doubt(_))

  // Anonymous twins with other permissions are another region.
  is_another = stillness == :repeating_twin and (was == :no_launch) != (now == :no_launch)
  expect is_excused == ((was != :no_launch or now == :no_launch) and not is_another)
}

test "fixed code is no loss against a baseline that's too small to have had that fault" {
  (stillness, enough) = each((Stillness.fixed_memory, 8), (:repeating_file, 8), (:narrow_file, 32))
  count = each(7, 8, 31, 32)
  changes =
    compare(still_release(stillness, :no_launch, count), still_release(stillness, :every_launch))
  expect outcome(changes) == if count < enough { :inconclusive } else { :failed }
}

// Data is at `fixed_address` in a quarter of the launches, and code of some new size may be in
// another quarter.
fn code_between_data(data_name: Str, is_code_at_address: Bool, seed: Int) -> List<Launch> {
  elsewhere = random_addresses(seed, 64, base: 2 * fixed_address)
  changed(healthy_launches(64, seed), (at, edit process) => {
    add_mapping(
      edit process,
      mapping(data_name, if at % 4 == 0 { fixed_address } else { elsewhere[at] }, "r--p"),
    )
    start = if is_code_at_address and at % 4 == 1 {
      fixed_address
    } else {
      elsewhere[at] + 16 * page
    }

    add_mapping(edit process, mapping("", start, pages: u64(at + 1)))
  })
}

test "data's known fault doesn't stand for code that's often at the same address" {
  name = each("", "/data/keys")
  (moving, stuck) =
    (analyze(code_between_data(name, false, 1)), analyze(code_between_data(name, true, 2)))
  expect stuck[0].faults() == moving[0].faults() and stuck[0].doubts() == []
  expect compare(moving, stuck)[0].gaps == [:new_doubt(:often_taken(fixed_address))]
  expect outcome(compare(analyze(code_between_data(name, true, 3)), stuck)) == :passed
}

test "code behind data's known fault is printed as a gap, and not under Doubts" with scenarios {
  with_tool(() => {
    write_sample("old", code_between_data("/data/keys", false, 1))
    write_sample("new", code_between_data("/data/keys", true, 2))
    result = run_command("report new --baseline old")
    expect result.exit_code == 3
    expect lines_under("Faults", result) == ["/data/keys keeps returning to one address"]
    expect lines_under("Doubts", result) == []
    expect lines_under("Couldn't be compared in server", result) == [often_taken_line]
  })
}

test "data's new fault covers an address that code is often at too" {
  stuck = analyze(code_between_data("/data/keys", true, 2))
  [change] = compare(release([], 1), stuck) else panic("expected one program")
  expect (change.losses, change.gaps) == ([:new_fault(:repeats(:file("/data/keys", 0)))], [])
}

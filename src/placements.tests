import server/scenarios { run_command }
import ./analysis { Outcome }
import ./comparison { outcome }
import ./helpers {
  add_mapping, changed, fixed_address, healthy_launches, mapping, move_mapping, random_addresses,
  with_copies, with_mapping_at,
}
import ./main { lines_under, with_tool, write_sample }
import ./releases { FilePart, described, outcome_between, release_with }
import ./sample { Launch }

test "anonymous code that has lost bits fails, whatever its sizes and twins" with scenarios {
  with_tool(() => {
    write_sample("old", with_copies("", [28], 1, pages: 48))
    write_sample("new", with_copies("", [10, 28], 2, pages: 64))
    result = run_command("report new --baseline old")
    expect result.exit_code == 1
    expect lines_under("Protection lost in server", result)
      == ["the lowest anonymous code no longer moves in bits 22-39"]
    expect lines_under("Not matched, and so not measured", result)
      == ["anonymous memory, r-xp, 256 KiB: up to 2 alike in one launch"]
  })
}

test "anonymous data that has lost bits isn't taken for code" with scenarios {
  with_tool(() => {
    [wide, narrow] = [28, 10].map(bits => random_addresses(3, 32, bits, base: fixed_address))
      else panic("there are two releases")

    write_sample("old", with_mapping_at(with_copies("", [28], 1), wide, "", "rw-p"))
    write_sample("new", with_mapping_at(with_copies("", [28, 28], 2), narrow, "", "rw-p"))
    expect run_command("report new --baseline old").exit_code == 0
  })
}

test "named code that has lost bits fails, though the baseline had it twice" with scenarios {
  name = each("/opt/plugin.so", "[anon:jit]")
  with_tool(() => {
    write_sample("old", with_copies(name, [28, 28], 1))
    write_sample("new", with_copies(name, [10], 2))
    result = run_command("report new --baseline old")
    expect result.exit_code == 1
    expect lines_under("Protection lost in server", result)
      == ["the lowest copy of {name} no longer moves in bits 22-39"]
  })
}

// 32 launches whose executable has this many random bits.
fn with_executable_bits(bits: Int, seed: Int) -> List<Launch> {
  starts = random_addresses(seed, 32, bits, base: 1 << 41)
  changed(
    healthy_launches(32, seed),
    (at, edit process) => move_mapping(edit process, 0, starts[at]),
  )
}

test "an executable that has lost bits fails, though the baseline couldn't match it"
    with scenarios {
  with_tool(() => {
    // A worker has unmapped the executable's first page, so it has another start there.
    write_sample("old", with_executable_bits(28, 1).map(launch => {
      var parent = copy launch.processes[0]
      parent.code_start += helpers.page
      var worker = copy parent
      move_mapping(edit worker, 0, parent.code_start)
      Launch { processes: [parent, worker] }
    }))

    write_sample("new", with_executable_bits(10, 2))
    result = run_command("report new --baseline old")
    expect result.exit_code == 1
    expect lines_under("Protection lost in server", result)
      == ["the lowest copy of executable no longer moves in bits 22-39"]
    expect run_command("report old --baseline old").exit_code == 0
  })
}

test "code that's in under 32 launches doesn't pass, even against itself" with scenarios {
  (name, title) =
    each(("/opt/plugin.so", "/opt/plugin.so"), ("[anon:jit]", "[anon:jit]"), ("", "anonymous code"))
  with_tool(() => {
    starts = random_addresses(1, 31, base: fixed_address)
    write_sample("new", with_mapping_at(healthy_launches(32), starts, name))
    result = run_command("report new --baseline new")
    expect result.exit_code == 3
    expect lines_under("Couldn't be compared in server", result)
      == ["{title} is in too few launches to compare"]
  })
}

test "a library that's loaded twice fails once each copy has only two places" {
  [wide, narrow] = [28, 1].map(bits => List.filled(2, FilePart { path: "/lib/a.so", bits }))
    else panic("there are two releases")

  expect outcome_between(wide, narrow) == :failed
  expect outcome_between(narrow, wide) == :passed

  moved = narrow.map(part => FilePart { ..part, path: "/opt/a.so" })
  expect outcome_between(narrow, moved) == :passed
  expect described(comparison.compare(release_with(wide, 1), release_with(narrow, 2))) == """

    Couldn't be compared in server:
      /lib/a.so is often at one address, and couldn't be matched

    Protection lost in server:
      the lowest copy of /lib/a.so no longer moves in bits 13-39

    """
}

type UpToThree = u8 where it <= 3

// How a release loads some code, in 34 launches. Any twin is higher up, and has all of its bits.
data Loading {
  is_narrow: Bool,
  has_twin: Bool,
  has_twin_in_worker: Bool,
  changes_size: Bool,
  launches_without: UpToThree,
}

fn Loading.is_matched(self) -> Bool {
  not @has_twin and not @has_twin_in_worker and @launches_without == 0
}

fn release_loading(name: Str, loading: Loading, seed: Int) -> List<Analysis> {
  lowest = random_addresses(seed, 34, if loading.is_narrow { 12 } else { 28 }, base: 1 << 41)
  twins = random_addresses(seed + 10, 34, base: 2 << 41)
  var launches = healthy_launches(34, seed)
  for at in Int(loading.launches_without)..34 {
    pages: u64 = if loading.changes_size { u64(at + 1) } else { 1 }
    var parent = copy launches[at].processes[0]
    add_mapping(edit parent, mapping(name, lowest[at], pages: pages))
    if loading.has_twin { add_mapping(edit parent, mapping(name, twins[at])) }
    var worker = copy parent
    if loading.has_twin_in_worker {
      add_mapping(edit worker, mapping(name, twins[at] + (1 << 41)))
    }

    launches[at] = Launch { processes: [parent, worker] }
  }

  analysis.analyze(launches)
}

table CodeKind | old_name: Str | new_name: Str {
  anonymous    | ""            | ""
  library      | "/1.0/a.so.1" | "/1.1/a.so.2"
  labeled      | "[anon:jit]"  | "[anon:jit]"
}

test "code is judged by its lowest address, however each release loads it" (
  before: Loading,
  after: Loading,
  kind: CodeKind,
) {
  is_too_rare = max(before.launches_without, after.launches_without) > 2
  is_no_longer_matched = kind != :anonymous and before.is_matched() and not after.is_matched()
  expected: Outcome = if is_too_rare or is_no_longer_matched {
    :inconclusive
  } else if after.is_narrow and not before.is_narrow {
    :failed
  } else {
    :passed
  }

  changes = comparison.compare(
    release_loading(kind.old_name, before, 1),
    release_loading(kind.new_name, after, 2),
  )
  expect outcome(changes) == expected
}

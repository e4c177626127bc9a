import server/scenarios { run_command }
import ./helpers {
  add_mapping, changed, fixed_address, healthy_launches, mapped_twice, mapping, move_mapping, page,
  random_addresses, with_mapping_at, without_pie,
}
import ./main { lines_under, with_tool, write_sample }
import ./maps { Mapping }

test "a well-randomized program passes, though its low bits never vary" {
  expect outcome(analyze(healthy_launches(each(8, 64), each(0..10)))) == :passed
}

test "seven launches are too few, with any number of workers" {
  launches = healthy_launches(7).map(launch => {
    Launch { processes: List.filled(each(1, 50), launch.processes[0]) }
  })

  expect analyze(launches)[0].doubts() == [:too_few_launches]
  expect outcome(analyze(launches)) == :inconclusive
}

test "a fixed executable fails" {
  found = analyze(without_pie(healthy_launches(8)))
  expect found[0].faults() == [:fixed(:executable)]
  expect outcome(found) == :failed
}

test "a stack that's fixed in every other launch fails" {
  found = analyze(changed(healthy_launches(16), (at, edit process) => {
    if at % 2 == 0 { move_mapping(edit process, 4, 0x7fff_ffff_e000) }
  }))

  expect found[0].faults() == [:repeats(:labeled("[stack]"))]
}

test "code that falls back to one address in a sixth of the launches fails" with scenarios {
  (bits, count, fallbacks) = each((16, 64, 13), (19, 512, 93))
  with_tool(() => {
    starts = List.filled(fallbacks, fixed_address)
      + random_addresses(1, count - fallbacks, bits, base: fixed_address)
    launches = with_mapping_at(healthy_launches(count), starts, "", pages: 16)

    // This has so little room that chance explains its repeats.
    table_starts = random_addresses(2, count, bits: 6, base: 2 * fixed_address)
    write_sample("new", with_mapping_at(launches, table_starts, "/opt/table", "r--p"))
    result = run_command("report new")
    expect result.exit_code == 1 and result.stdout.count("REPEATS") == 1
    expect lines_under("Faults", result)
      == ["anonymous memory, r-xp, 64 KiB keeps returning to one address"]
  })
}

test "writable code in one launch fails, even in a small sample" {
  found = analyze(changed(healthy_launches(2), (at, edit process) => {
    if at == 1 { process.mappings.push(mapping("", page, "rwxp")) }
  }))

  expect outcome(found) == :failed
}

test "what can't be matched stops a pass if it's a library, or may be fixed" {
  (name, permissions, step, expected) = each(
    ("", "rw-p", page, Outcome.passed),
    ("", "rw-p", u64(0), Outcome.inconclusive),
    ("/lib/plugin.so", "r-xp", page, Outcome.inconclusive),
  )

  found = analyze(changed(healthy_launches(8), (at, edit process) => {
    if at > 0 {
      process.mappings.push(mapping(name, 0x7fff_ffff_0000 + u64(at) * step, permissions))
    }
  }))

  expect found[0].unmatched.size == 1
  expect outcome(found) == expected
}

test "a file that's nearly always at one address doesn't pass by missing a launch" {
  found = analyze(changed(healthy_launches(32), (at, edit process) => if at > 0 {
    add_mapping(
      edit process,
      mapping("/data/keys", if at == 1 { 2 * fixed_address } else { fixed_address }, "r--p"),
    )
  }))

  expect outcome(found) == :inconclusive
}

test "an unmatched region is in doubt once a quarter of the launches have it at one address" {
  at_address = each(7, 8)
  elsewhere = random_addresses(1, 32, base: 2 * fixed_address)
  found = analyze(changed(healthy_launches(32), (at, edit process) => {
    add_mapping(edit process, mapping("/data/keys", elsewhere[at], "r--p"))
    if at < at_address {
      add_mapping(edit process, mapping("/data/keys", fixed_address, "r--p"))
    }
  }))

  expect found[0].doubts()
    == if at_address == 8 { [:may_repeat(:file("/data/keys", 0))] } else { [] }
}

test "a worker's own allocation doesn't hide memory that keeps returning to one address" {
  elsewhere = random_addresses(1, 32, base: 2 * fixed_address)
  var launches = changed(healthy_launches(32), (at, edit process) => {
    add_mapping(
      edit process,
      mapping("", if at < 20 { fixed_address } else { elsewhere[at] }, "rw-p"),
    )
  })

  expect outcome(analyze(launches)) == :failed
  for at in 0..32 {
    var worker = copy launches[at].processes[0]
    add_mapping(edit worker, mapping("", elsewhere[at] + 16 * page, "rw-p"))
    launches[at].processes.push(worker)
  }

  expect outcome(analyze(launches)) == :inconclusive
}

// Where one launch has a region. It may have several, or none.
data Whereabouts { is_at_address: Bool, is_elsewhere: Bool, is_elsewhere_in_worker: Bool }

test "a region that's at one address in half of 8 launches never passes, wherever else it is" (
  drawn: [Whereabouts; 8],
) {
  name = each("", "[anon:pool]", "/data/keys")
  elsewhere = random_addresses(1, 16, base: 2 * fixed_address)
  var launches = healthy_launches(8)
  for at, whereabouts in drawn {
    var parent = copy launches[at].processes[0]
    if whereabouts.is_at_address {
      add_mapping(edit parent, mapping(name, fixed_address, "rw-p"))
    }

    if whereabouts.is_elsewhere {
      add_mapping(edit parent, mapping(name, elsewhere[at], "rw-p"))
    }

    var worker = copy parent
    if whereabouts.is_elsewhere_in_worker {
      add_mapping(edit worker, mapping(name, elsewhere[8 + at], "rw-p"))
    }

    launches[at] = Launch { processes: [parent, worker] }
  }

  at_address = drawn.count(launch => launch.is_at_address)
  is_ever_elsewhere = drawn.any(launch => launch.is_elsewhere or launch.is_elsewhere_in_worker)
  could_be_chance = at_address < 2 or (at_address < 4 and is_ever_elsewhere)
  expect (outcome(analyze(launches)) == :passed) == could_be_chance
}

test "code that only another process can write isn't a fault" {
  var launches = healthy_launches(8)
  for edit launch in launches {
    var worker = copy launch.processes[0]
    [code, writer] = mapped_twice("/memfd:jit", worker.code_start + (1 << 32), inode: 9)
      else panic("there are two mappings")

    add_mapping(edit worker, code)
    add_mapping(edit launch.processes[0], Mapping { ..writer, start: code.start, end: code.end })
    launch.processes.push(worker)
  }

  expect outcome(analyze(launches)) == :passed
}

test "a library that workers load after the fork is judged as any other region is" {
  (workers, expected) = each((1, Outcome.passed), (3, Outcome.inconclusive))
  var launches = healthy_launches(8)
  for at in 0..8 {
    for start in random_addresses(at, workers, base: fixed_address) {
      var worker = copy launches[at].processes[0]
      add_mapping(edit worker, mapping("/lib/plugin.so", start))
      launches[at].processes.push(worker)
    }
  }

  expect outcome(analyze(launches)) == expected
}

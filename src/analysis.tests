import ./helpers {
  add_mapping, addresses_in_bits, changed, fixed_address, healthy_launches, mapped_twice, mapping,
  move_mapping, page, random_addresses, with_mapping_at, with_page_at, without_pie,
}
import ./maps { Mapping }

test "a well-randomized program passes, though its low bits never vary" {
  expect outcome(analyze(healthy_launches(each(8, 64), each(0..10)))) == :passed
}

test "seven launches are too few, with any number of workers" {
  launches = healthy_launches(7).map(launch => {
    Launch { processes: List.filled(each(1, 50), launch.processes[0]) }
  })

  expect analyze(launches)[0].doubts() == [:too_few_launches]
  expect outcome(analyze(launches)) == :inconclusive
}

test "a fixed executable fails" {
  found = analyze(without_pie(healthy_launches(8)))
  expect found[0].faults() == [:fixed(:executable)]
  expect outcome(found) == :failed
}

test "a stack that's fixed in every other launch fails" {
  found = analyze(changed(healthy_launches(16), (at, edit process) => {
    if at % 2 == 0 { move_mapping(edit process, 4, 0x7fff_ffff_e000) }
  }))

  expect found[0].faults() == [:repeats(:labeled("[stack]"))]
}

test "writable code in one launch fails, even in a small sample" {
  found = analyze(changed(healthy_launches(2), (at, edit process) => {
    if at == 1 { process.mappings.push(mapping("", page, "rwxp")) }
  }))

  expect outcome(found) == :failed
}

test "what can't be matched stops a pass if it's a library, or may be fixed" {
  (name, permissions, step, expected) = each(
    ("", "rw-p", page, Outcome.passed),
    ("", "rw-p", u64(0), Outcome.inconclusive),
    ("/lib/plugin.so", "r-xp", page, Outcome.inconclusive),
  )

  found = analyze(changed(healthy_launches(8), (at, edit process) => {
    if at > 0 {
      process.mappings.push(mapping(name, 0x7fff_ffff_0000 + u64(at) * step, permissions))
    }
  }))

  expect found[0].unmatched.size == 1
  expect outcome(found) == expected
}

test "a file that's nearly always at one address doesn't pass by missing a launch" {
  found = analyze(changed(healthy_launches(32), (at, edit process) => if at > 0 {
    add_mapping(
      edit process,
      mapping("/data/keys", if at == 1 { 2 * fixed_address } else { fixed_address }, "r--p"),
    )
  }))

  expect outcome(found) == :inconclusive
}

test "an unmatched region is in doubt once a quarter of the launches have it at one address" {
  at_address = each(7, 8)
  elsewhere = random_addresses(1, 32, base: 2 * fixed_address)
  found = analyze(changed(healthy_launches(32), (at, edit process) => {
    add_mapping(edit process, mapping("/data/keys", elsewhere[at], "r--p"))
    if at < at_address {
      add_mapping(edit process, mapping("/data/keys", fixed_address, "r--p"))
    }
  }))

  expect found[0].doubts()
    == if at_address == 8 { [:may_repeat(:file("/data/keys", 0))] } else { [] }
}

test "a worker's own allocation doesn't hide memory that keeps returning to one address" {
  elsewhere = random_addresses(1, 32, base: 2 * fixed_address)
  var launches = changed(healthy_launches(32), (at, edit process) => {
    add_mapping(
      edit process,
      mapping("", if at < 20 { fixed_address } else { elsewhere[at] }, "rw-p"),
    )
  })

  expect outcome(analyze(launches)) == :failed
  for at in 0..32 {
    var worker = copy launches[at].processes[0]
    add_mapping(edit worker, mapping("", elsewhere[at] + 16 * page, "rw-p"))
    launches[at].processes.push(worker)
  }

  expect outcome(analyze(launches)) == :inconclusive
}

// Where one launch has a region. It may have several, or none.
data Whereabouts { is_at_address: Bool, is_elsewhere: Bool, is_elsewhere_in_worker: Bool }

test "a region that's at one address in half of 8 launches never passes, wherever else it is" (
  drawn: [Whereabouts; 8],
) {
  name = each("", "[anon:pool]", "/data/keys")
  elsewhere = random_addresses(1, 16, base: 2 * fixed_address)
  var launches = healthy_launches(8)
  for at, whereabouts in drawn {
    var parent = copy launches[at].processes[0]
    if whereabouts.is_at_address {
      add_mapping(edit parent, mapping(name, fixed_address, "rw-p"))
    }

    if whereabouts.is_elsewhere {
      add_mapping(edit parent, mapping(name, elsewhere[at], "rw-p"))
    }

    var worker = copy parent
    if whereabouts.is_elsewhere_in_worker {
      add_mapping(edit worker, mapping(name, elsewhere[8 + at], "rw-p"))
    }

    launches[at] = Launch { processes: [parent, worker] }
  }

  at_address = drawn.count(launch => launch.is_at_address)
  is_ever_elsewhere = drawn.any(launch => launch.is_elsewhere or launch.is_elsewhere_in_worker)
  could_be_chance = at_address < 2 or (at_address < 4 and is_ever_elsewhere)
  expect (outcome(analyze(launches)) == :passed) == could_be_chance
}

test "code that only another process can write isn't a fault" {
  var launches = healthy_launches(8)
  for edit launch in launches {
    var worker = copy launch.processes[0]
    [code, writer] = mapped_twice("/memfd:jit", worker.code_start + (1 << 32), inode: 9)
      else panic("there are two mappings")

    add_mapping(edit worker, code)
    add_mapping(edit launch.processes[0], Mapping { ..writer, start: code.start, end: code.end })
    launch.processes.push(worker)
  }

  expect outcome(analyze(launches)) == :passed
}

test "a library that workers load after the fork is judged as any other region is" {
  (workers, expected) = each((1, Outcome.passed), (3, Outcome.inconclusive))
  var launches = healthy_launches(8)
  for at in 0..8 {
    for start in random_addresses(at, workers, base: fixed_address) {
      var worker = copy launches[at].processes[0]
      add_mapping(edit worker, mapping("/lib/plugin.so", start))
      launches[at].processes.push(worker)
    }
  }

  expect outcome(analyze(launches)) == expected
}

const plugin = Identity.file("/opt/plugin.so", 0)

fn with_plugin_at(starts: [u64]) -> List<Launch> {
  with_mapping_at(healthy_launches(starts.size), starts, "/opt/plugin.so")
}

test "a region has a fault if it moves in fewer bits than the minimum, whatever a carry flips" {
  (bits, minimum) = (each(3, 6, 10, 16), each(1, 6, 10, 11, 16))
  starts = addresses_in_bits(bits, base: each(fixed_address, fixed_address - 3 * page))
  expect analyze(with_plugin_at(starts), minimum)[0].faults()
    == if bits < minimum { [:few_bits(plugin, bits, minimum)] } else { [] }
  expect analyze(with_plugin_at(starts))[0].faults() == []
}

test "bits that are fixed between those that move aren't counted" {
  starts = List.filled_by(32, at => fixed_address + u64(at % 4) * page + u64(at / 4) * (1 << 28))
  expect analyze(with_plugin_at(starts), 16)[0].faults() == [:few_bits(plugin, 5, 16)]
}

test "each region has one fault at most, in the map's order, before writable code" {
  launches = changed(with_plugin_at(addresses_in_bits(6)), (at, edit process) => {
    move_mapping(edit process, 5, 0x7fff_0000_0000 + u64(at % 2) * page)
    add_mapping(edit process, mapping("/opt/jit.so", page, "rwxp"))
  })

  expect analyze(launches, 16)[0].faults() is [
    :fixed(:file("/opt/jit.so", 0)),
    :few_bits(:file("/opt/plugin.so", 0), 6, 16),
    :repeats(:labeled("[stack]")),
    :writable(_),
  ]
}

test "an unmatched region's bits aren't counted" {
  launches = with_mapping_at(healthy_launches(64), addresses_in_bits(6, 63), "", "r-xp")
  expect outcome(analyze(launches, 16)) == :passed
}

test "too few bits don't explain an address that regions take turns at" {
  launches = changed(
    healthy_launches(32),
    (at, edit process) => for shard in 0..32 {
      start = fixed_address + u64((at + shard) % 32) * page
      add_mapping(edit process, mapping("/data/shard.{shard}", start, "r--p"))
    },
  )

  found = analyze(launches, 16)[0]
  expect found.faults().size == 32 and found.doubts().size == 32
  expect found.doubts() == analyze(launches)[0].doubts()
}

test "with 8 to 31 observations nothing is counted, and the last doubt says so" {
  count = each(7, 8, 31, 32)
  launches = with_mapping_at(with_plugin_at(addresses_in_bits(6, count)), [page], "/opt/rare.so")
  rare = Doubt.unmatched_code(:file("/opt/rare.so", 0))
  found = analyze(launches, 16)[0]
  expect found.faults() == if count == 32 { [:few_bits(plugin, 6, 16)] } else { [] }
  expect found.doubts() == match count {
    7 => [Doubt.too_few_launches][..]
    32 => [rare]
    else => [rare, :too_few_to_count]
  }
}

type TopBit = Int where 16 <= it <= 39
type PageSize = Int where 12 <= it <= 30

// Addresses that move in each bit from `low` to `high`, and never repeat.
fn moving_from(low: Int, high: Int) -> List<u64> {
  addresses_in_bits(high - low + 1, base: 0).map(address => (1 << 41) + (address << (low - 12)))
}

test "a region meets a minimum on huge pages just when it would on small ones, in the same range" (
  top: TopBit,
  size: PageSize,
  is_huge_in_one_launch: Bool,
) {
  page_bits = min(size, top - 4)
  on_small_pages = with_page_at(healthy_launches(32), moving_from(12, top), "/cache", 12)
  var on_huge_pages =
    with_page_at(healthy_launches(32), moving_from(page_bits, top), "/cache", page_bits)
  var really_moved = top - page_bits + 1

  // The other launches then show that the low bits move, and they mustn't count twice.
  if is_huge_in_one_launch {
    on_huge_pages = on_huge_pages[..1] + on_small_pages[1..]
    really_moved = top - 11
  }

  cache = Identity.file("/cache", 0)
  for minimum in 1..=32 {
    [small, huge] = [on_small_pages, on_huge_pages].map(launches => {
      analyze(launches, minimum)[0].faults().filter(fault => fault.region() == cache)
    }) else panic("there are two samples")

    expect huge == if small.is_empty() { [] } else { [:few_bits(cache, really_moved, minimum)] }
  }
}

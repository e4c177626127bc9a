// `--min-bits`, without a baseline and with one.
import server/scenarios { CommandResult, run_command, write_file }
import ./analysis { Analysis, Doubt, Fault, analyze }
import ./comparison { compare }
import ./helpers {
  add_mapping, addresses_in_bits, changed, fixed_address, healthy_launches, mapping, move_mapping,
  page, random_addresses, with_helper, with_mapping_at, with_page_at, without_pie,
}
import ./main { last_line, lines_under, passed_by_accepting, with_tool, write_sample }
import ./regions { Identity }
import ./sample { Launch }

const plugin = Identity.file("/opt/plugin.so", 0)

fn with_plugin_at(starts: [u64]) -> List<Launch> {
  with_mapping_at(healthy_launches(starts.size), starts, "/opt/plugin.so")
}

test "a region has a fault if it moves in fewer bits than the minimum, whatever a carry flips" {
  (bits, minimum) = (each(3, 6, 10, 16), each(1, 6, 10, 11, 16))
  starts = addresses_in_bits(bits, base: each(fixed_address, fixed_address - 3 * page))
  expect analyze(with_plugin_at(starts), minimum)[0].faults()
    == if bits < minimum { [:few_bits(plugin, bits, minimum)] } else { [] }
  expect analyze(with_plugin_at(starts))[0].faults() == []
}

test "bits that are fixed between those that move aren't counted" {
  starts = List.filled_by(32, at => fixed_address + u64(at % 4) * page + u64(at / 4) * (1 << 28))
  expect analyze(with_plugin_at(starts), 16)[0].faults() == [:few_bits(plugin, 5, 16)]
}

test "each region has one fault at most, in the map's order, before writable code" {
  launches = changed(with_plugin_at(addresses_in_bits(6)), (at, edit process) => {
    move_mapping(edit process, 5, 0x7fff_0000_0000 + u64(at % 2) * page)
    add_mapping(edit process, mapping("/opt/jit.so", page, "rwxp"))
  })

  expect analyze(launches, 16)[0].faults() is [
    :fixed(:file("/opt/jit.so", 0)),
    :few_bits(:file("/opt/plugin.so", 0), 6, 16),
    :repeats(:labeled("[stack]")),
    :writable(_),
  ]
}

test "an unmatched region's bits aren't counted" {
  launches = with_mapping_at(healthy_launches(64), addresses_in_bits(6, 63), "", "r-xp")
  expect analysis.outcome(analyze(launches, 16)) == :passed
}

test "too few bits don't explain an address that regions take turns at" {
  launches = changed(
    healthy_launches(32),
    (at, edit process) => for shard in 0..32 {
      start = fixed_address + u64((at + shard) % 32) * page
      add_mapping(edit process, mapping("/data/shard.{shard}", start, "r--p"))
    },
  )

  found = analyze(launches, 16)[0]
  expect found.faults().size == 32 and found.doubts().size == 32
  expect found.doubts() == analyze(launches)[0].doubts()
}

// The plugin's range is placed so that a carry flips twelve more bits.
fn with_narrow_plugin(count: Int = 32, seed: Int = 0) -> List<Launch> {
  starts = addresses_in_bits(10, count, base: fixed_address - 0x20_0000)
  with_mapping_at(healthy_launches(count, seed), starts, "/opt/plugin.so")
}

const few_bits = "/opt/plugin.so moves in only 10 bits, under the minimum of"

test "a minimum adds its fault to the report, and changes nothing else" with scenarios {
  with_tool(() => {
    write_sample("new", with_narrow_plugin())
    plain = run_command("report new")
    expect plain.exit_code == 0 and plain.stdout.contains("12-33         /opt/plugin.so\n")
    expect run_command("report new --min-bits 10") == plain
    stdout = plain.stdout
      .replace("\nVARYING BITS were", "\nFaults:\n  {few_bits} 11\n\nVARYING BITS were")
      .replace(last_line(plain), "FAILED: see the faults above.")
    expect run_command("report new --min-bits 11") == CommandResult { exit_code: 1, stdout }
  })
}

test "a fixed region gets no second fault from a minimum" with scenarios {
  with_tool(() => {
    write_sample("new", without_pie(healthy_launches(32)))
    result = run_command("report new --min-bits 16")
    expect result.exit_code == 1 and result == run_command("report new")
  })
}

test "under 8 observations, a minimum changes nothing" with scenarios {
  with_tool(() => {
    write_sample("new", with_narrow_plugin(7))
    expect run_command("report new --min-bits 16") == run_command("report new")
  })
}

test "with 8 to 31 observations nothing is counted, and the last doubt says so" {
  count = each(7, 8, 31, 32)
  launches = with_mapping_at(with_plugin_at(addresses_in_bits(6, count)), [page], "/opt/rare.so")
  rare = Doubt.unmatched_code(:file("/opt/rare.so", 0))
  found = analyze(launches, 16)[0]
  expect found.faults() == if count == 32 { [:few_bits(plugin, 6, 16)] } else { [] }
  expect found.doubts() == match count {
    7 => [Doubt.too_few_launches][..]
    32 => [rare]
    else => [rare, :too_few_to_count]
  }
}

test "too few observations to count bits can't be accepted" with scenarios {
  with_tool(() => {
    write_sample("new", with_narrow_plugin(31))
    rule = "accept server: it takes 32 observations to count bits because slow"
    write_file("rules", rule)
    result = run_command("report new --min-bits 16 --rules rules")
    expect (result.exit_code, last_line(result))
      == (3, "INCONCLUSIVE: no fault was found, but see the doubts above.")
    expect lines_under("Faults", result) == []
    expect lines_under("Doubts", result) == ["it takes 32 observations to count bits"]
    expect lines_under("Unused rules", result) == ["line 1: {rule}"]
  })
}

test "too few bits can be accepted" with scenarios {
  with_tool(() => {
    write_sample("new", with_narrow_plugin())
    write_file("rules", "accept server: {few_bits} * because SEC-20\n")
    result = run_command("report new --min-bits 16 --rules rules")
    expect (result.exit_code, last_line(result)) == (0, passed_by_accepting)
    expect lines_under("Faults", result) == ["{few_bits} 16 (accepted: SEC-20)"]
  })
}

test "a rule that spells out a minimum only accepts the fault at that minimum" with scenarios {
  (minimum, expected) = each((12, 1), (16, 0), (17, 1))
  with_tool(() => {
    write_sample("new", with_narrow_plugin())
    write_file("rules", "accept server: {few_bits} 16 because SEC-20\n")
    expect run_command("report new --min-bits {minimum} --rules rules").exit_code == expected
  })
}

type TopBit = Int where 16 <= it <= 39
type PageSize = Int where 12 <= it <= 30

// Addresses that move in each bit from `low` to `high`, and never repeat.
fn moving_from(low: Int, high: Int) -> List<u64> {
  addresses_in_bits(high - low + 1, base: 0).map(address => (1 << 41) + (address << (low - 12)))
}

fn region_of(fault: Fault) -> Identity? {
  match fault {
    :fixed(region) | :repeats(region) | :few_bits(region, _, _) => region
    :writable(_) => none
  }
}

test "a region meets a minimum on huge pages just when it would on small ones, in the same range" (
  top: TopBit,
  size: PageSize,
  is_huge_in_one_launch: Bool,
) {
  page_bits = min(size, top - 4)
  on_small_pages = with_page_at(healthy_launches(32), moving_from(12, top), "/cache", 12)
  var on_huge_pages =
    with_page_at(healthy_launches(32), moving_from(page_bits, top), "/cache", page_bits)
  var really_moved = top - page_bits + 1

  // The other launches then show that the low bits move, and they mustn't count twice.
  if is_huge_in_one_launch {
    on_huge_pages = on_huge_pages[..1] + on_small_pages[1..]
    really_moved = top - 11
  }

  cache = Identity.file("/cache", 0)
  for minimum in 1..=32 {
    [small, huge] = [on_small_pages, on_huge_pages].map(launches => {
      analyze(launches, minimum)[0].faults().filter(fault => region_of(fault) == cache)
    }) else panic("there are two samples")

    expect huge == if small.is_empty() { [] } else { [:few_bits(cache, really_moved, minimum)] }
  }
}

// 32 addresses on 2 MiB boundaries, which move in this many bits.
fn huge_steps(bits: Int, base: u64) -> List<u64> {
  random_addresses(bits, 32, bits, base, step: 2 << 20)
}

test "huge pages aren't blamed for their alignment, but ordinary ones are" with scenarios {
  with_tool(() => {
    var launches = healthy_launches(32)
    launches = with_page_at(launches, huge_steps(19, 1 << 41), "/huge/heap", 21)
    launches = with_page_at(launches, huge_steps(11, 2 << 41), "/huge/cache", 21)
    launches = with_page_at(launches, huge_steps(10, 3 << 41), "/huge/keys", 21)
    write_sample("new", with_mapping_at(launches, huge_steps(19, 4 << 41), "/opt/plugin.so"))
    result = run_command("report new --min-bits 20")
    expect result.exit_code == 1 and result.stdout.contains("21-39         /huge/heap\n")
    expect lines_under("Faults", result) == [
      "/huge/keys moves in only 10 bits, under the minimum of 20",
      "/opt/plugin.so moves in only 19 bits, under the minimum of 20",
    ]
  })
}

test "a baseline's huge pages get the same credit, so they excuse no few bits" with scenarios {
  with_tool(() => {
    starts = huge_steps(19, 1 << 41)
    write_sample("old", with_page_at(healthy_launches(32, 1), starts, "/opt/cache", 21))
    write_sample("new", with_page_at(healthy_launches(32, 2), starts, "/opt/cache", 12))
    result = run_command("report new --min-bits 20 --baseline old")
    expect result.exit_code == 1
    expect lines_under("Protection lost in server", result)
      == ["/opt/cache moves in only 19 bits, under the minimum of 20"]
  })
}

test "a baseline is judged with the same minimum" with scenarios {
  with_tool(() => {
    write_sample("new", with_narrow_plugin())
    write_sample("healthy", healthy_launches(32, 1))
    write_sample("narrow", with_narrow_plugin(seed: 1))
    result = run_command("report new --min-bits 16 --baseline healthy")
    expect result.exit_code == 1 and result.stdout.ends_with("""

      Added to or removed from server:
        /opt/plugin.so is new

      Protection lost in server:
        {few_bits} 16

      FAILED: protection was lost since the baseline.

      """)

    known = run_command("report new --min-bits 16 --baseline narrow")
    expect (known.exit_code, last_line(known))
      == (0, "PASSED: no protection was lost. Any faults above were in the baseline too.")
    expect lines_under("Faults", known) == ["{few_bits} 16"]
  })
}

test "too few observations to count bits are only a gap of their own in a new program" {
  launches = healthy_launches(32, 2)
  helped = with_helper(launches, healthy_launches(31))
  before = analyze(healthy_launches(32, 1), 16)
  expect compare(before, analyze(helped, 16)).map(change => change.gaps)
    == [[], [:new_doubt(:too_few_to_count)]]
  expect compare(before, analyze(launches[..31], 16))[0].gaps == [:small_sample]
}

// How a build places its plugin.
type Plugin = absent | unmatched | fixed | repeats | in_bits(Int)

// Judged with a minimum of 16 bits.
fn with_plugin(placed: Plugin, name: Str = "/opt/plugin.so", count: Int = 32) -> List<Analysis> {
  starts: List<u64> = match placed {
    :absent => []
    :unmatched => addresses_in_bits(10, count - 1)
    :fixed => addresses_in_bits(0, count)
    :repeats => addresses_in_bits(1, count)
    :in_bits(bits) => addresses_in_bits(bits, count)
  }

  analyze(with_mapping_at(healthy_launches(count), starts, name), 16)
}

test "too few bits are a loss, unless that region had them, or worse, in the baseline" {
  (before, is_loss) = each(
    (Plugin.absent, true),
    (Plugin.unmatched, true),
    (Plugin.in_bits(16), true),
    (Plugin.in_bits(15), false),
    (Plugin.in_bits(10), false),
    (Plugin.in_bits(6), false),
    (Plugin.repeats, false),
    (Plugin.fixed, false),
  )

  name = each("/opt/plugin.so", "/opt/1.1/plugin.so.2")
  [change] =
    compare(with_plugin(before), with_plugin(:in_bits(10), name)) else panic("expected one program")
  expect change.losses.filter(loss => loss is :new_fault(_))
    == if is_loss { [:new_fault(:few_bits(:file(name, 0), 10, 16))] } else { [] }
}

test "one region's fault doesn't excuse another's few bits" {
  before = with_plugin(each(Plugin.fixed, :repeats, :in_bits(10)), "/opt/other.so")
  expect compare(before, with_plugin(:in_bits(10)))[0].losses
    == [:new_fault(:few_bits(:file("/opt/plugin.so", 0), 10, 16))]
}

test "a baseline with under 32 observations can't show that few bits are new" {
  count = each(1, 7, 8, 31, 32)
  expect comparison.outcome(compare(with_plugin(:absent, count: count), with_plugin(:in_bits(10))))
    == if count < 32 { :inconclusive } else { :failed }
}

test "few bits are a loss in a program that the baseline never ran, however small it is" {
  launches = with_helper(healthy_launches(32, 2), healthy_launches(32, 3))
  changes = compare(analyze(healthy_launches(8), 23), analyze(launches, 23))
  expect changes.map(change => change.losses)
    == [[], [:new_fault(:few_bits(:labeled("[stack]"), 22, 23))]]
}

test "few bits in the baseline excuse no other fault, and no lost bits or places" {
  before = with_plugin(:in_bits(10))
  expect compare(before, with_plugin(:fixed))[0].losses == [:new_fault(:fixed(plugin))]
  expect compare(before, with_plugin(:repeats))[0].losses.has(:new_fault(:repeats(plugin)))
  expect compare(before, with_plugin(:in_bits(6)))[0].losses
    == [:narrowed(plugin, :lost_bits(0x3c_0000, none))]

  pool = addresses_in_bits(10, 15)
  pooled =
    with_mapping_at(healthy_launches(32), List.filled_by(32, at => pool[at % 15]), "/opt/plugin.so")
  expect compare(before, analyze(pooled, 16))[0].losses is [:narrowed(_, :fewer_places(_))]
}

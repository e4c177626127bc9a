import ./analysis { Analysis }
import ./comparison { compare, outcome }
import ./helpers { changed, healthy_launches, move_mapping, page, random_addresses }
import ./regions { Identity }
import ./releases { after_change }

fn on_small_pages(take addresses: movement.Addresses) -> Placement {
  Placement { addresses, page_bits: 12 }
}

test "regions that nearly always keep their distance weren't independent" {
  first = random_addresses(1, 64)
  var second = first.map(address => address + page)
  second[5] += page
  expect not were_independent(on_small_pages(first), on_small_pages(second))
  expect were_independent(on_small_pages(first), on_small_pages(random_addresses(2, 64)))
}

test "a distance that has two values isn't a tie" {
  changes = after_change((at, edit process) => {
    move_mapping(edit process, 1, process.code_start + u64(1 + at % 2) * page)
  })

  expect outcome(changes) == :passed
}

// libc is always on a 2 MiB boundary, and libssl is somewhere in the next 2 MiB but one.
fn with_libssl_near_libc(seed: Int, is_aligned: Bool, page_bits: PageBits) -> List<Analysis> {
  gaps = random_addresses(seed, 32, bits: if is_aligned { 0 } else { 9 }, base: 2 << 20)
  analysis.analyze(changed(healthy_launches(32, seed), (at, edit process) => {
    libc = process.mappings[2].start.round_up(2 << 20)
    move_mapping(edit process, 2, libc)
    move_mapping(edit process, 3, libc + gaps[at])
    process.mappings[3].page_bits = page_bits
  }))
}

test "a distance that only larger pages have made constant isn't a new tie" {
  before = with_libssl_near_libc(1, is_aligned: false, page_bits: 12)
  huge_pages = with_libssl_near_libc(2, is_aligned: true, page_bits: 21)
  expect compare(before, huge_pages)[0].losses == []

  (libc, libssl) = (Identity.file("/lib/libc.so.6", 0), Identity.file("/lib/libssl.so.3", 0))
  ordinary_pages = with_libssl_near_libc(2, is_aligned: true, page_bits: 12)
  expect compare(before, ordinary_pages)[0].losses
    == [:narrowed(libssl, :lost_bits(0x1f_f000, none)), :tied(libc, libssl)]
}

// libc and libssl move together, somewhere in the 2 MiB above an executable that's aligned to that.
fn with_libraries_near_executable(
  seed: Int,
  bits: Int,
  libc_page_bits: PageBits,
) -> List<Analysis> {
  gaps = random_addresses(seed, 32, bits, base: 2 << 20)
  analysis.analyze(changed(healthy_launches(32, seed), (at, edit process) => {
    move_mapping(edit process, 0, process.code_start.round_up(2 << 20))
    move_mapping(edit process, 2, process.code_start + gaps[at])
    move_mapping(edit process, 3, process.code_start + gaps[at] + (2 << 20))
    process.mappings[2].page_bits = libc_page_bits
  }))
}

test "one region's huge pages don't excuse a tie for the rest of its group" {
  before = with_libraries_near_executable(1, bits: 9, libc_page_bits: 12)
  after = with_libraries_near_executable(2, bits: 0, libc_page_bits: 21)
  libssl = Identity.file("/lib/libssl.so.3", 0)
  expect compare(before, after)[0].losses
    == [:narrowed(libssl, :lost_bits(0x1f_f000, none)), :tied(:executable, libssl)]
}

test "larger pages don't excuse a tie between regions that were far apart" {
  [change] = after_change((_, edit process) => {
    move_mapping(edit process, 0, process.code_start.round_up(1 << 16))
    move_mapping(edit process, 1, process.code_start + (1 << 16))
    for at in 0..2 { process.mappings[at].page_bits = 16 }
  }) else panic("expected one program")

  expect change.losses == [:tied(:executable, :labeled("[heap]"))]
}

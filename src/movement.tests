import ./helpers { page, random_addresses }

expect judge(List.filled(7, page)) == :too_few
expect judge(random_addresses(1, 7)) == :too_few
expect judge(List.filled(8, page)) == :fixed

test "ordinary randomization moves, whether it has 28 bits or a 32-bit program's 8" {
  addresses = random_addresses(each(0..20), each(8, 64, 1000), bits: each(8, 28))
  expect judge(addresses) == :moves
}

test "a region that only has two places repeats" {
  expect judge(random_addresses(1, 64, bits: 1)) == :repeats
}

test "a region that's left unrandomized in a few launches repeats" {
  expect judge(random_addresses(1, 60) + List.filled(4, u64(0x5555_5555_4000))) == :repeats
  expect judge(random_addresses(1, 61) + List.filled(3, u64(0x5555_5555_4000))) == :moves
}

test "a carry varies many bits, but shows one bit of choice" {
  addresses: Addresses = [0x7fff_f000, 0x8000_0000]
  expect varying_bits(addresses) == 0xffff_f000
  expect moving_bits(addresses) == 0x1000
  expect shown_bits(addresses) == 1
}

test "64 launches show six bits, however many there may be" {
  addresses = random_addresses(1, 64)
  expect moving_bits(addresses) == 0xff_ffff_f000
  expect shown_bits(addresses) == 6
  expect shown_bits(copy addresses[1..]) == 5
}

test "addresses may span all 64 bits" {
  expect moving_bits([0, u64.max_value()]) == u64.max_value()
}

test "the commonest address is counted as a plain search would" (addresses: List<u64>) {
  counts = addresses.map(address => addresses.count(other => other == address))
  expect most_at_one_address(addresses) == (counts.max() else 0)
}

// How many of the places chance would put this many launches at, or more, on average.
fn expected_crowds(launches: Int, places: Int, crowd: Int) -> F64 {
  // The chance that one place has had each number of the launches so far, or at last `crowd`.
  var chances = List.filled_by(crowd + 1, count => if count == 0 { 1.0 } else { 0.0 })
  for _ in 0..launches {
    for count in reverse 0..crowd {
      arrivals = chances[count] / F64(places)
      chances[count] -= arrivals
      chances[count + 1] += arrivals
    }
  }

  F64(places) * chances[crowd]
}

type Doublings = Int where 0 <= it <= 4
type RoomBits = Int where 3 <= it <= 20

// A region has evenly spaced places, and some launches fall back to the first.
data Scatter { doublings: Doublings, bits: RoomBits, has_extra_place: Bool, seed: u8 }

test "a region repeats just when chance can't explain it, however many launches there are" (
  scatter: Scatter,
) {
  step = each(page, 3 * page, 512 * page)
  launches = 32 << scatter.doublings
  places = (1 << scatter.bits) + Int(scatter.has_extra_place)
  base: u64 = 0x2_0000_0000
  elsewhere = [base + step, base + u64(places - 1) * step]
    + random_addresses(scatter.seed, launches, scatter.bits, base, step)
  for fallbacks in List.filled_by(15, at => at + 1) + [launches / 8, launches / 6, launches / 4] {
    addresses = List.filled(fallbacks, base) + elsewhere[..launches - fallbacks]
    crowd = most_at_one_address(addresses)
    chance = expected_crowds(launches, places, crowd)
    if crowd * 4 >= launches {
      expect judge(addresses) == :repeats
    } else if crowd < 4 or chance >= 1e-6 {
      expect judge(addresses) == :moves
    } else if chance * (2.0 * F64(launches) / F64(places)).exp() < 1e-6 {
      // An estimate may be too cautious, but only as far as the places are crowded anyway.
      expect judge(addresses) == :repeats
    }
  }
}

// `crowd` launches are at the first of these places, and the others take turns at the rest.
fn crowded(crowd: Int, launches: Int, places: [u64]) -> Addresses {
  List.filled(crowd, places[0])
    + List.filled_by(launches - crowd, at => places[places.size - 1 - at % (places.size - 1)])
}

test "room is what both the moving bits and the spacing allow" {
  // With 64 launches and 64 places, the estimate is 8.4e-6 for 10 and 6.4e-7 for 11.
  neighbors = List.filled_by(64, at => u64(at) * page)
  every_third = neighbors.map(address => 3 * address)
  two_clusters = List.filled_by(64, at => u64(at % 32) * page + (u64(at / 32) << 40))
  places = each(neighbors, every_third, two_clusters)
  expect judge(crowded(10, 64, places)) == :moves
  expect judge(crowded(11, 64, places)) == :repeats
}

test "four repeats among many moving bits still count, however few places those make" {
  places = List.filled_by(64, at => u64(at) * 0x12_3457 * page)
  expect judge(crowded(4, 64, places)) == :repeats
}

test "a very large sample hides no fallback" {
  places = List.filled_by(64, at => u64(at) * page)
  expect judge(crowded(20_000, 100_000, places)) == :repeats
  expect judge(crowded(1_600, 100_000, places)) == :moves
}

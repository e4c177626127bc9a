import ./helpers { page, random_addresses }

expect judge(List.filled(7, page)) == :too_few
expect judge(random_addresses(1, 7)) == :too_few
expect judge(List.filled(8, page)) == :fixed

test "ordinary randomization moves, whether it has 28 bits or a 32-bit program's 8" {
  addresses = random_addresses(each(0..20), each(8, 64, 1000), bits: each(8, 28))
  expect judge(addresses) == :moves
}

test "a region that only has two places repeats" {
  expect judge(random_addresses(1, 64, bits: 1)) == :repeats
}

test "a region that's left unrandomized in a few launches repeats" {
  expect judge(random_addresses(1, 60) + List.filled(4, u64(0x5555_5555_4000))) == :repeats
  expect judge(random_addresses(1, 61) + List.filled(3, u64(0x5555_5555_4000))) == :moves
}

test "a carry varies many bits, but shows one bit of choice" {
  addresses: Addresses = [0x7fff_f000, 0x8000_0000]
  expect varying_bits(addresses) == 0xffff_f000
  expect moving_bits(addresses) == 0x1000
  expect shown_bits(addresses) == 1
}

test "64 launches show six bits, however many there may be" {
  addresses = random_addresses(1, 64)
  expect moving_bits(addresses) == 0xff_ffff_f000
  expect shown_bits(addresses) == 6
  expect shown_bits(copy addresses[1..]) == 5
}

test "addresses may span all 64 bits" {
  expect moving_bits([0, u64.max_value()]) == u64.max_value()
}

test "the commonest address is counted as a plain search would" (addresses: List<u64>) {
  counts = addresses.map(address => addresses.count(other => other == address))
  expect most_at_one_address(addresses) == (counts.max() else 0)
}

import ./helpers { page, random_addresses }

fn region(take addresses: Addresses, page_bits: PageBits = 12) -> Placement {
  Placement { addresses, page_bits }
}

test "two samples of one build never differ, wherever its range lies" {
  bits = each(4, 8, 22, 28)
  (count_before, count_after) = each((32, 32), (64, 64), (500, 32))
  for seed in 0..100 {
    before = random_addresses(seed, count_before, bits)
    after = random_addresses(seed + 1000, count_after, bits, base: u64(seed) << (bits + 8))
    expect find(region(before), region(after)) is none
  }
}

test "the loss of two bits is always noticed" {
  seed = each(0..200)
  found = find(region(random_addresses(seed, 64)), region(random_addresses(seed + 1000, 64, 26)))
  expect found is some(:lost_bits(_, _))
}

test "a narrower range loses its high bits, though carries still flip them" {
  after = random_addresses(2, 64, bits: 16, base: 0x8000_0000_0000 - 0x8000 * page)
  expect find(region(random_addresses(1, 64)), region(after)) == :lost_bits(0xff_f000_0000, none)
}

test "coarser alignment is a loss, unless the pages themselves have grown" {
  before = region(random_addresses(1, 64))
  aligned = random_addresses(2, 64, bits: 19, base: 0x7f00_0000_0000, step: 2 << 20)
  expect find(before, region(aligned)) == :lost_bits(0x1f_f000, none)
  expect find(before, region(aligned, page_bits: 21)) is none
}

test "a few scattered places are a loss, though every bit varies" {
  pool = random_addresses(2, 16)
  after = List.filled_by(64, at => pool[at % 16])
  expect find(region(random_addresses(1, 100)), region(after))
    == :fewer_places(Places { before: 64, after: 16, launches: 64 })
}

test "gaining bits isn't a loss" {
  expect find(region(random_addresses(1, 64, bits: 8)), region(random_addresses(2, 64))) is none
}

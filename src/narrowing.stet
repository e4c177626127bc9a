// Compares how one region, or the lowest copy of some code, moved in two releases. Samples differ
// by chance, so a difference only counts if it's far larger than chance would make.
import ./maps { PageBits }
import ./movement { Addresses, Placement, has_bit }

// A fair bit stays the same through this many launches once in two billion samples.
pub const launches_to_compare = 32

pub data Places { before: Int, after: Int, launches: Int }

// Lost bits may come with fewer places, which are only reported once the bits are accepted.
pub type Narrowing = lost_bits(bits: u64, hidden: Places?) | fewer_places(Places)

pub spec fn are_on_same_pages(first: [u64], second: [u64], page_bits: PageBits) -> Bool {
  first.size == second.size
    and every at, address in first { address >> page_bits == second[at] >> page_bits }
}

// No loss of bits or of places depends on a bit that's below either release's page size.
pub proof fn bits_within_a_page_are_ignored(
  before: Placement,
  after: Placement,
  other_before: Placement,
  other_after: Placement,
) {
  spec page_bits = max(before.page_bits, after.page_bits)

  require other_before.page_bits == before.page_bits, other_after.page_bits == after.page_bits
  require are_on_same_pages(before.addresses, other_before.addresses, page_bits)
  require are_on_same_pages(after.addresses, other_after.addresses, page_bits)

  claim find(other_before, other_after) == find(before, after)

  prove page_numbers(before.addresses, page_bits) == page_numbers(other_before.addresses, page_bits)
  prove page_numbers(after.addresses, page_bits) == page_numbers(other_after.addresses, page_bits)
}

pub fn find(before: Placement, after: Placement) -> Narrowing? {
  // A bit that's below either release's page size is never blamed.
  claim if result is some(:lost_bits(bits, _)) {
    bits != 0 and every bit in 0..64 {
      if bit < before.page_bits or bit < after.page_bits { not has_bit(bits, bit) }
    }
  }

  claim if before.addresses.size < 32 or after.addresses.size < 32 { result is none }

  // Nothing is lost if the region is on the same pages as before, wherever it was within them.
  claim if are_on_same_pages(
    before.addresses,
    after.addresses,
    max(before.page_bits, after.page_bits),
  ) {
    result is none
  }

  if min(before.addresses.size, after.addresses.size) < launches_to_compare { return none }

  page_bits = max(before.page_bits, after.page_bits)
  earlier = page_numbers(before.addresses, page_bits)
  later = page_numbers(after.addresses, page_bits)
  bits = lost_bits(earlier, later) <<% page_bits
  places = lost_places(earlier, later)
  if bits != 0 { :lost_bits(bits, places) } else { :fewer_places(try places) }
}

// A few places that are far apart vary every bit. More launches see more places, so the two
// samples are cut to one size.
fn lost_places(earlier: [u64], later: [u64]) -> Places? {
  launches = min(earlier.size, later.size)
  before = movement.distinct_count(earlier[..launches])
  after = movement.distinct_count(later[..launches])
  if after * 2 < before { Places { before, after, launches } } else { none }
}

fn page_numbers(addresses: Addresses, page_bits: PageBits) -> Addresses {
  addresses.map(address => address >> page_bits)
}

// Bits that moved reliably and no longer move, unless as many others have taken their place.
fn lost_bits(before: Addresses, after: Addresses) -> u64 {
  claim if before == after { result == 0 }

  reliable = reliable_bits(before)
  moving = movement.moving_bits(after)
  if moving.count_ones() < reliable.count_ones() { reliable & ~moving } else { 0 }
}

// The bits that would move in any other sample of the same build. That leaves out one that seldom
// flips, and one so high that it wouldn't flip if the whole range were shifted a little.
fn reliable_bits(addresses: Addresses) -> u64 {
  claim (result & ~movement.moving_bits(addresses)) == 0

  spread = movement.spread(addresses)
  var reliable: u64 = 0
  for bit in 0..64 {
    invariant (reliable & ~movement.moving_bits(addresses)) == 0

    ones = addresses.count(address => has_bit(address, bit))
    is_balanced = 4 * min(ones, addresses.size - ones) >= addresses.size
    weight = u64(1) << bit
    prove if is_balanced { has_bit(movement.varying_bits(addresses), bit) }
    prove if spread >= weight { has_bit(movement.bits_below(spread.bit_width()), bit) }
    if is_balanced and spread >= weight + weight / 2 { reliable |= weight }
  }

  reliable
}

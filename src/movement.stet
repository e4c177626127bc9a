// What one region's addresses, one from each launch, say about how it moves.
import ./maps { PageBits, smallest_page_bits }

// With fewer launches than this, chance explains too much for any verdict.
pub const launches_to_judge = 8

// With fewer launches than this, a bit that moves may stay the same by chance.
pub const launches_to_count = 32

// Fewer launches than this at one address are always taken for coincidence.
const suspicious_repeats = 4

// Chance doesn't explain what it would do in a smaller share of samples than this.
const negligible_chance = 1e-6

pub type Addresses = List<u64> where it.size > 0

// Where something was in each launch that had it, and the largest pages that it had.
pub data Placement { addresses: Addresses, page_bits: PageBits }

// A region that `repeats` does move, but returns to one address more often than chance explains.
pub type Verdict = too_few | fixed | repeats | moves

pub fn judge(addresses: Addresses) -> Verdict {
  claim (result == :too_few) == (addresses.size < 8)
  claim (result == :fixed)
    == (addresses.size >= 8 and every address in addresses { address == addresses[0] })

  if addresses.size < launches_to_judge { return :too_few }
  if addresses.all(address => address == addresses[0]) { return :fixed }
  if repeated_addresses(addresses).is_empty() { :moves } else { :repeats }
}

pub fn is_seen_to_move(addresses: Addresses) -> Bool { judge(addresses) is :moves | :repeats }

// The addresses that a matched region returns to more often than chance explains.
pub fn repeated_addresses(addresses: Addresses) -> List<u64> {
  var counts = count_each(addresses)
  counts.retain((_, repeats) => repeats >= suspicious_repeats)
  if counts.is_empty() { return [] }

  // Many moving bits count as ample room, even if the places are too far apart to fill them.
  has_ample_room = moving_bits(addresses).count_ones() >= ample_bits(addresses.size)
  places = room(addresses)
  counts.retain((_, repeats) => {
    is_too_often(repeats, addresses.size)
      or has_ample_room
      or is_beyond_chance(repeats, addresses.size, places)
  })

  counts.keys()
}

// With n launches, this many bits make over 16 n² places: 2^w is above n if n has w binary digits,
// and 2^4 is 16. The chance that some four launches then share a place is below
// C(n, 4) / (16 n²)³, or 1 / (98,304 n²), which is negligible for any n that has four launches.
fn ample_bits(launches: Size) -> Int { 2 * u64(launches).bit_width() + 4 }

// How many places the addresses show room for. Their moving bits have to allow that many, and so
// does the widest grid that they all lie on, from the lowest to the highest.
fn room(addresses: Addresses) -> F64 {
  var step: u64 = 0
  for address in addresses {
    step = step.gcd(max(address, addresses[0]) - min(address, addresses[0]))
  }

  if step == 0 { return 1.0 }
  min(F64(2).powi(moving_bits(addresses).count_ones()), F64(spread(addresses) / step) + 1.0)
}

// There are C(n, k) ways to choose k of n launches, and each choice shares one of R places with a
// chance of 1 / R^(k - 1). So their product is never below the chance that some k launches do.
fn is_beyond_chance(repeats: Int, launches: Int, places: F64) -> Bool {
  var log_chance = places.ln()
  for chosen in 0..repeats {
    log_chance += (F64(launches - chosen) / F64(chosen + 1) / places).ln()
  }

  log_chance < negligible_chance.ln()
}

// The addresses that too many launches have. `sightings` lists each launch's addresses once.
pub fn frequent_addresses(sightings: [u64], launches: Int) -> List<u64> {
  var counts = count_each(sightings)
  counts.retain((_, repeats) => is_too_often(repeats, launches))
  counts.keys()
}

// Whether this many launches at one address are too many, however little room the region has.
fn is_too_often(repeats: Int, launches: Int) -> Bool {
  repeats >= suspicious_repeats and repeats * 4 >= launches
}

pub fn most_at_one_address(addresses: [u64]) -> Int {
  claim every address in addresses { addresses.count_of(address) <= result }

  count_each(addresses).values().max() else 0
}

fn count_each(addresses: [u64]) -> Map<u64, Int> {
  claim every address: u64 { (result.get(address) else 0) == addresses.count_of(address) }

  var counts = Map<u64, Int>()
  for address in addresses { counts.increment(address) }

  counts
}

pub fn distinct_count(addresses: [u64]) -> Int { Set.of(addresses).size }

pub fn has_bit(word: u64, bit: Int) -> Bool {
  require 0 <= bit < 64

  ((word >> bit) & 1) == 1
}

// The bits that were seen both as 0 and as 1.
pub fn varying_bits(addresses: Addresses) -> u64 {
  claim every bit in 0..64 {
    has_bit(result, bit)
      == any address in addresses { has_bit(address, bit) != has_bit(addresses[0], bit) }
  }

  var varying: u64 = 0
  for address in addresses { varying |= address ^ addresses[0] }
  varying
}

// The distance from the lowest address to the highest.
pub fn spread(addresses: Addresses) -> u64 {
  claim every high in addresses {
    every low in addresses { high - low <= result }
  }

  claim any high in addresses {
    any low in addresses { high - low == result }
  }

  highest = addresses.max() else panic("there is an address")
  lowest = addresses.min() else panic("there is an address")
  highest - lowest
}

// The varying bits, without those that only a carry flips. Between 0x7fff and 0x8000 sixteen bits
// vary, though the region has moved by one byte.
pub fn moving_bits(addresses: Addresses) -> u64 {
  claim every bit in 0..64 {
    has_bit(result, bit)
      == (has_bit(varying_bits(addresses), bit) and u64(1) << bit <= spread(addresses))
  }

  varying_bits(addresses) & bits_below(spread(addresses).bit_width())
}

// The bits that count toward a minimum: those that move, and those that only huge pages fix.
pub fn counted_bits(placement: Placement) -> u64 {
  claim every bit in 0..64 {
    has_bit(result, bit)
      == (has_bit(moving_bits(placement.addresses), bit) or 12 <= bit < placement.page_bits)
  }

  moving_bits(placement.addresses)
    | (bits_below(placement.page_bits) & ~bits_below(smallest_page_bits))
}

pub fn bits_below(bit: Int) -> u64 {
  require 0 <= bit <= 64

  if bit == 64 { u64.max_value() } else { (u64(1) << bit) - 1 }
}

// How many bits' worth of places the region was seen at. The varying bits would overstate that:
// two addresses can differ in forty bits, and still show only one bit of choice.
pub fn shown_bits(addresses: Addresses) -> Int {
  claim 0 <= result < 64
  claim u64(1) << result <= Set.of(addresses).size
  claim u64(1) << result <= addresses.size

  u64(distinct_count(addresses)).bit_width() - 1
}

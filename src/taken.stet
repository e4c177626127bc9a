// Finds the addresses that are taken in too many launches, though no one region stays there. This
// ignores names, so that no mistake in matching can hide an address that never changes.
import ./matching { Matched, Matching, Unmatched }
import ./movement { launches_to_judge }
import ./programs { Observation }
import ./regions { Identity }

// It has code if a region with code was there. For one that's often taken, only unmatched regions
// count.
pub data TakenAddress { address: u64, has_code: Bool }

// Unmatched code is often at this address. That isn't a doubt, but only because these regions have
// a fault or a doubt about the same address. None of them has code.
pub data CoveredCode { address: u64, covered_by: List<Identity> }

// `always` and `often` are doubts, so they leave out what another fault or doubt is already about.
// No address is in two of these lists.
pub data Taken {
  always: List<TakenAddress> = [],
  often: List<TakenAddress> = [],
  covered_code: List<CoveredCode> = [],
}

// Some region is at this address in every observation, whatever it's called.
pub spec fn is_always_taken(observations: [Observation], address: u64) -> Bool {
  every observation in observations {
    any region in observation.regions { region.address == address }
  }
}

// `found` is the matching of these observations.
pub fn find(observations: [Observation], found: Matching) -> Taken {
  claim every address: u64 {
    if observations.size >= 8 and is_always_taken(observations, address) {
      result.always.size > 0 or has_explanation(found)
    }
  }

  if observations.size < launches_to_judge { return Taken {} }

  always = unexplained(always_taken(observations), found)
  often = often_taken(places_of(found.unmatched, found), observations.size, always)
  if always.is_empty() and often.is_empty() { return Taken {} }

  covering = if often.is_empty() { Covering() } else { covering_regions(found) }
  code_places = places_of(found.unmatched.filter(region => region.has_code), found)
  unmatched_code = Set.of(code_places)
  matched_code = found.matched.filter(region => region.has_code)
  all_code = Set.of(code_places + matched_code.flat_map(region => region.placement.addresses))
  Taken {
    always: with_code_at(always, all_code),
    often: with_code_at(often.filter(address => not covering.has(address)), unmatched_code),
    covered_code: covered_by_data(often_taken(code_places, observations.size, always), covering),
  }
}

fn with_code_at(addresses: [u64], code: Set<u64>) -> List<TakenAddress> {
  addresses.map(address => TakenAddress { address, has_code: code.has(address) })
}

fn always_taken(observations: [Observation]) -> List<u64> {
  claim every address: u64 {
    if observations.size > 0 and is_always_taken(observations, address) { result.has(address) }
  }

  first = observations.first() else return []
  var addresses = Set.of(first.regions.map(region => region.address)).keys()
  for observation in observations {
    taken = Set.of(observation.regions.map(region => region.address))
    addresses.retain(address => taken.has(address))
  }

  addresses
}

spec fn has_explanation(found: Matching) -> Bool {
  found.unmatched.any(region => region.only_address is not none)
    or found.matched.any(region => stays_put(region))
}

// Leaves out the addresses of regions that already have a fault, or may be fixed.
fn unexplained(addresses: [u64], found: Matching) -> List<u64> {
  claim if addresses.size > 0 and result.size == 0 { has_explanation(found) }

  if addresses.is_empty() { return [] }
  var explained = Set.of(found.unmatched.filter_map(region => region.only_address))
  for region in found.matched {
    if stays_put(region) { explained.extend(region.placement.addresses) }
  }

  addresses.filter(address => not explained.has(address))
}

fn stays_put(region: Matched) -> Bool {
  movement.judge(region.placement.addresses) is :fixed | :repeats
}

fn places_of(regions: [Unmatched], found: Matching) -> List<u64> {
  matching.places_of(Set.of(regions.map(region => region.identity)), found.regions)
}

// The places that too many observations have, but for those that are `always` taken.
fn often_taken(places: [u64], observation_count: Int, always: [u64]) -> List<u64> {
  doubted = Set.of(always)
  movement.frequent_addresses(places, observation_count).filter(address => not doubted.has(address))
}

// For each address, the regions whose own fault or doubt is about it, and whether each has code.
type Covering = Map<u64, Map<Identity, Bool>>

// It's not enough that a region has been at an address, or a baseline that excused the region would
// excuse the address too.
fn covering_regions(found: Matching) -> Covering {
  var covering = Covering()
  for region in found.matched {
    for address in movement.repeated_addresses(region.placement.addresses) {
      covering.get_or_insert(address, Map()).put(region.identity, region.has_code)
    }
  }

  for region in found.unmatched {
    if region.only_address is some(address) {
      covering.get_or_insert(address, Map()).put(region.identity, region.has_code)
    }

    for address in region.frequent_addresses {
      covering.get_or_insert(address, Map()).put(region.identity, region.has_code)
    }
  }

  covering
}

fn covered_by_data(addresses: [u64], covering: Covering) -> List<CoveredCode> {
  addresses.filter_map(address => {
    regions = try covering.get(address)
    if regions.any((_, has_code) => has_code) { return none }
    CoveredCode { address, covered_by: regions.keys() }
  })
}

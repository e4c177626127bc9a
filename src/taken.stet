// Finds the addresses that are taken in too many launches, though no one region stays there. This
// ignores names, so that no mistake in matching can hide an address that never changes.
import ./matching { Matched, Matching, Unmatched }
import ./movement
import ./programs { Observation }
import ./regions { Identity, Region }

// Each of these addresses is a doubt. Those that a region's own fault or doubt explains are left
// out.
pub data Taken { always: List<u64>, often: List<u64>, code_addresses: CodeAddresses }

// Some region is at this address in every observation, whatever it's called.
pub spec fn is_always_taken(observations: [Observation], address: u64) -> Bool {
  every observation in observations {
    any region in observation.regions { region.address == address }
  }
}

// `found` is the matching of these observations.
pub fn find(observations: [Observation], found: Matching) -> Taken {
  always = unexplained(always_taken(observations), found)
  often = often_taken(found.matched, found.unmatched, found.regions, always)
  Taken { always, often, code_addresses: code_addresses(found, always, often) }
}

fn always_taken(observations: [Observation]) -> List<u64> {
  claim every address: u64 {
    if observations.size > 0 and is_always_taken(observations, address) { result.has(address) }
  }

  first = observations.first() else return []
  var addresses = Set.of(first.regions.map(region => region.address)).keys()
  for observation in observations {
    taken = Set.of(observation.regions.map(region => region.address))
    addresses.retain(address => taken.has(address))
  }

  addresses
}

// Leaves out the addresses of regions that already have a fault, or may be fixed.
fn unexplained(addresses: [u64], found: Matching) -> List<u64> {
  claim if addresses.size > 0 and result.size == 0 {
    found.unmatched.any(region => region.only_address is not none)
      or found.matched.any(region => stays_put(region))
  }

  if addresses.is_empty() { return [] }
  var explained = Set.of(found.unmatched.filter_map(region => region.only_address))
  for region in found.matched {
    if stays_put(region) { explained.extend(region.placement.addresses) }
  }

  addresses.filter(address => not explained.has(address))
}

fn stays_put(region: Matched) -> Bool {
  movement.judge(region.placement.addresses) is :fixed | :repeats
}

// The addresses that too many observations have one of these regions at, whatever it's called, and
// that no other fault or doubt is about. `regions` has each observation's.
fn often_taken(
  matched: [Matched],
  unmatched: [Unmatched],
  regions: [List<Region>],
  doubted: [u64],
) -> List<u64> {
  addresses = movement.frequent_addresses(places_of(unmatched, regions), regions.size)
  if addresses.is_empty() { return [] }
  covered = Set.of(doubted + covers(matched, unmatched).map(cover => cover.address))
  addresses.filter(address => not covered.has(address))
}

fn places_of(unmatched: [Unmatched], regions: [List<Region>]) -> List<u64> {
  matching.places_of(Set.of(unmatched.map(region => region.identity)), regions)
}

// An address that a region's own fault or doubt is about. It's not enough that the region has been
// there, or a baseline that excused it would excuse the address too.
pub data Cover { region: Identity, address: u64 }

pub fn covers(matched: [Matched], unmatched: [Unmatched]) -> List<Cover> {
  var found = List<Cover>()
  for region in matched {
    for address in movement.repeated_addresses(region.placement.addresses) {
      found.push(Cover { region: region.identity, address })
    }
  }

  for region in unmatched {
    if region.only_address is some(address) {
      found.push(Cover { region: region.identity, address })
    }

    for address in region.frequent_addresses {
      found.push(Cover { region: region.identity, address })
    }
  }

  found
}

// Which of the taken addresses a region with code is at, and which ones code would often take if
// no fault or doubt about data covered it.
pub data CodeAddresses { always: List<u64>, often: List<u64>, behind_data: List<u64> }

fn code_addresses(found: Matching, always: [u64], often: [u64]) -> CodeAddresses {
  matched = found.matched.filter(region => region.has_code)
  unmatched = found.unmatched.filter(region => region.has_code)
  of_matched = Set.of(matched.flat_map(region => region.placement.addresses))
  of_unmatched = Set.of(places_of(unmatched, found.regions))
  CodeAddresses {
    always: always.filter(address => of_matched.has(address) or of_unmatched.has(address)),
    often: often.filter(address => of_unmatched.has(address)),
    behind_data: often_taken(matched, unmatched, found.regions, always + often),
  }
}

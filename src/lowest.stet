// Measures code that needn't be matched. Maps can't tell copies apart, but each launch that has any
// has a lowest one.
import ./movement { Placement }
import ./regions { Identity, Region }

// All of a program's anonymous code is taken together, whatever its sizes. Named code is a library,
// labeled memory or the executable.
pub type CodeName = anonymous | named(Identity)

// A region that's known by its address is left out, since it's judged by its faults and doubts.
fn code_in(region: Region) -> CodeName? {
  if not region.has_code { return none }
  match region.identity {
    :anonymous(_, _) => :anonymous
    :executable | :file(_, _) | :labeled(_) => :named(region.identity)
    :pinned(_, _) => none
  }
}

spec fn is_copy_of(region: Region, code: CodeName) -> Bool {
  region.has_code and match code {
    :anonymous => region.identity is :anonymous(_, _)
    :named(name) => (name is :executable | :file(_, _) | :labeled(_)) and region.identity == name
  }
}

spec fn lowest_start(regions: [Region], code: CodeName) -> u64? {
  regions.filter(region => is_copy_of(region, code)).map(region => region.address).min()
}

spec fn addresses_in(found: Map<CodeName, Placement>, code: CodeName) -> [u64] {
  placement = found.get(code) else return []
  placement.addresses
}

// Where each code's lowest copy is, in each of the observations that have it.
pub fn find(observations: [List<Region>]) -> Map<CodeName, Placement> {
  claim every code: CodeName {
    addresses_in(result, code) == observations.filter_map(regions => lowest_start(regions, code))
  }

  var found = Map<CodeName, Placement>()
  for at, regions in observations {
    invariant every code: CodeName {
      addresses_in(found, code) == observations[..at].filter_map(each => lowest_start(each, code))
    }

    copies = lowest_copies(regions)
    spec so_far = found
    for code, region in copies {
      invariant every each: CodeName {
        addresses_in(found, each)
          == if _rest.has(each) or not copies.has(each) {
            addresses_in(so_far, each)
          } else {
            addresses_in(so_far, each) + [copies[each].address]
          }
      }

      if edit found.get(code) is some(placement) {
        placement.addresses.push(region.address)
        placement.page_bits = max(placement.page_bits, region.page_bits)
      } else {
        found[code] = Placement { addresses: [region.address], page_bits: region.page_bits }
      }
    }
  }

  found
}

fn lowest_copies(regions: [Region]) -> Map<CodeName, Region> {
  claim every code: CodeName { result.get(code)?.address == lowest_start(regions, code) }

  var lowest = Map<CodeName, Region>()
  for at, region in regions {
    invariant every code: CodeName {
      lowest.get(code)?.address == lowest_start(regions[..at], code)
    }

    code = code_in(region) else continue
    if lowest.get(code) is some(other) and other.address <= region.address { continue }
    lowest[code] = region
  }

  lowest
}

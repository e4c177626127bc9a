// Measures code that needn't be matched. Maps can't tell copies apart, but each launch that has any
// has a lowest one.
import ./movement { Placement }
import ./regions { Identity, Region }

// All of a program's anonymous code is taken together, whatever its sizes.
pub type CodeName = anonymous | library(Identity)

// A region that's known by its address is left out, since it's judged by its faults and doubts.
fn code_in(region: Region) -> CodeName? {
  if not region.has_code { return none }
  match region.identity {
    :anonymous(_, _) => :anonymous
    :file(_, _) => :library(region.identity)
    :executable | :labeled(_) | :pinned(_, _) => none
  }
}

// Where each code's lowest copy is, in each of the observations that have it.
pub fn find(observations: [List<Region>]) -> Map<CodeName, Placement> {
  var found = Map<CodeName, Placement>()
  for regions in observations {
    for code, region in lowest_copies(regions) {
      if edit found.get(code) is some(placement) {
        placement.addresses.push(region.address)
        placement.page_bits = max(placement.page_bits, region.page_bits)
      } else {
        found[code] = Placement { addresses: [region.address], page_bits: region.page_bits }
      }
    }
  }

  found
}

fn lowest_copies(regions: [Region]) -> Map<CodeName, Region> {
  var lowest = Map<CodeName, Region>()
  for region in regions {
    code = code_in(region) else continue
    if lowest.get(code) is some(other) and other.address <= region.address { continue }
    lowest[code] = region
  }

  lowest
}

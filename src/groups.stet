// Finds regions that keep a constant distance. Whoever learns the address of one knows the others.
import ./matching { Matched }
import ./movement { Addresses }

// Every region is in one group, which may have no other. Groups keep the order of their regions.
pub fn moving_together(regions: [Matched]) -> List<List<Matched>> {
  claim every group in result {
    every first in group {
      every second in group {
        displacements(first.placement.addresses) == displacements(second.placement.addresses)
      }
    }
  }

  // Any two that keep their distance share a group, so none is left out.
  claim every first in regions {
    every second in regions {
      if displacements(first.placement.addresses) == displacements(second.placement.addresses) {
        any group in result { group.has(first) and group.has(second) }
      }
    }
  }

  regions.group_by(region => displacements(region.placement.addresses)).values()
}

// How far each address is from the first. Comparing these spares us from trying every pair.
pub fn displacements(addresses: Addresses) -> List<i128> {
  addresses.map(address => i128(address) - i128(addresses[0]))
}

pub spec fn keep_their_distance(first: [u64], second: [u64]) -> Bool {
  first.size == second.size
    and every at in 0..first.size { first[at] - second[at] == first[0] - second[0] }
}

pub proof fn same_displacements_mean_constant_distance(first: Addresses, second: Addresses) {
  claim (displacements(first) == displacements(second)) == keep_their_distance(first, second)
}

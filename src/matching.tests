const library: Identity = :file("/lib/a.so", 0)
const buffer: Identity = :anonymous("rw-p", 0x1000)
const large_buffer: Identity = :anonymous("rw-p", 0x8000)

fn match_places(launches: [List<(Identity, u64)>]) -> Matching {
  match_regions(launches.map(places => Observation {
    regions: places.map(((identity, address)) => {
      Region { identity, address, page_bits: 12, has_code: identity == library }
    }),
  }))
}

fn Matching.places(self) -> List<(Identity, List<u64>)> {
  @matched.map(region => (region.identity, copy region.placement.addresses[..]))
}

test "regions are matched by what they are, and not by their order" {
  matching = match_places([[(library, 1), (buffer, 2)], [(buffer, 3), (library, 4)]])
  expect matching.places() == [(library, [1, 4]), (buffer, [2, 3])]
  expect matching.unmatched == []
}

test "twins aren't guessed at" {
  matching = match_places([[(buffer, 1), (buffer, 2)], [(buffer, 3)]])
  expect matching.matched == []
  expect matching.unmatched == [
    Unmatched {
      identity: buffer,
      seen_in: 2,
      most_copies: 2,
      frequent_addresses: [],
      has_code: false,
      only_address: none,
    },
  ]
}

test "a region that some launches lack is listed, with its address if that never changes" {
  expect match_places([[(library, 7)], [], [(library, 7)]]).unmatched == [
    Unmatched {
      identity: library,
      seen_in: 2,
      most_copies: 1,
      frequent_addresses: [],
      has_code: true,
      only_address: 7,
    },
  ]
}

test "an unmatched region has each address that it's often at" {
  matching =
    match_places(List.filled_by(12, at => [(buffer, u64(at % 3)), (buffer, u64(4 + at % 4))]))
  expect matching.unmatched.map(region => region.frequent_addresses) == [[0, 1, 2]]
}

test "a stationary region is found though its size changes" {
  matching = match_places([[(buffer, 7)], [(large_buffer, 7)]])
  expect matching.places() == [(:pinned("anonymous memory", 7), [7, 7])]
}

test "a stationary region is found though it has a twin that moves" {
  matching = match_places([[(library, 1), (library, 7)], [(library, 7), (library, 9)]])
  expect matching.places() == [(library, [1, 9]), (:pinned("/lib/a.so", 7), [7, 7])]
}

test "a stationary region with a twin doesn't hide by missing one launch" {
  matching = match_places([
    [(buffer, 1), (buffer, 7)],
    [(buffer, 2), (buffer, 7)],
    [(buffer, 3), (buffer, 7)],
    [(buffer, 4)],
  ])

  expect matching.unmatched.map(region => (region.seen_in, region.only_address)) == [(3, some(7))]
}

const session: Identity = :file("/run/session", 0)
const changing_name = "memory with a changing name"

test "memory that's stationary in most launches, and a file in the rest, are one region" {
  matching = match_places([[(buffer, 7)], [(large_buffer, 7)], [(buffer, 7)], [(session, 7)]])
  expect matching.places() == [(:pinned(changing_name, 7), [7, 7, 7, 7])]
  expect matching.unmatched == []
}

test "a stationary file keeps its name if only its offset changes" {
  later_part: Identity = :file("/run/session", 0x1000)
  matching = match_places([[(session, 7)], [(later_part, 7)], [(session, 7)], []])
  expect matching.unmatched.map(region => (region.identity, region.seen_in))
    == [(:pinned("/run/session", 7), 3)]
}

test "a name is still listed for the other places that it had" {
  matching = match_places([[(session, 7)], [(buffer, 7), (session, 1)], [(buffer, 7)]])
  expect matching.places() == [(:pinned(changing_name, 7), [7, 7, 7])]
  expect matching.unmatched.map(region => (region.identity, region.seen_in)) == [(session, 1)]
}

test "a matched region keeps its name, and doesn't count toward a changing one" {
  matching =
    match_places([[(library, 7)], [(library, 1), (session, 7)], [(library, 2), (buffer, 7)]])
  expect matching.places() == [(library, [7, 1, 2])]
  expect matching.unmatched.map(region => region.identity) == [session, buffer]
}

test "workers with their own names at one address count as one launch" {
  matching = match_places([[(session, 7), (library, 7)], [(buffer, 7)], [], []])
  expect matching.unmatched.map(region => region.identity) == [session, library, buffer]
}

// Few kinds and few addresses, so that they often coincide.
type Kind = code | small | large
type Place = u8 where it < 3

table identity_of(kind: Kind) -> Identity {
  :code  => library
  :small => buffer
  :large => large_buffer
}

// A region keeps its owner's name, unless another owner is seen at its address.
fn may_be_called(
  name: Identity,
  identity: Identity,
  address: u64,
  launches: [List<(Identity, u64)>],
) -> Bool {
  if name != :pinned(changing_name, address) { return name.owner() == identity.owner() }
  launches.any(
    places => places.any(((other, at)) => at == address and other.owner() != identity.owner())
  )
}

test "every region is matched at its own address, or else listed" (
  drawn: List<List<(Kind, Place)>>,
) {
  launches = drawn.map(places => places.map(((kind, at)) => (identity_of(kind), u64(at))))
  matching = match_places(launches)
  for at, places in launches {
    for (identity, address) in places {
      is_matched = matching.matched.any(region => {
        region.placement.addresses[at] == address
          and may_be_called(region.identity, identity, address, launches)
      })

      is_listed = matching.unmatched.any(region => {
        is_pinned_here = region.identity is :pinned(_, place) and place == address
        region.identity == identity
          or (is_pinned_here and may_be_called(region.identity, identity, address, launches))
      })

      expect is_matched or is_listed
    }

    for region in matching.matched {
      expect places.any(((identity, address)) => {
        address == region.placement.addresses[at]
          and may_be_called(region.identity, identity, address, launches)
      })
    }
  }
}

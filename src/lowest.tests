import ./maps { PageBits }

fn region(take identity: Identity, address: u64, page_bits: PageBits = 12) -> Region {
  Region { identity, address, page_bits, has_code: true }
}

const jit: Identity = :anonymous("r-xp", 0x1000)
const library: Identity = :file("/lib/a.so", 0)

test "anonymous code is taken together, and each library by itself" {
  other_jit: Identity = :anonymous("rwxp", 0x8000)
  found = find([[region(jit, 5), region(library, 1), region(other_jit, 3)], [], [region(jit, 7)]])
  expect found.map((code, placement) => (code, copy placement.addresses[..]))
    == [(:anonymous, [3, 7]), (:named(library), [1])]
}

test "data, and code that's known by its address, are left out" {
  identity = each(jit, library, :labeled("[anon:jit]"), :executable)
  as_data = Region { ..region(identity, 1), has_code: false }
  found = find([[as_data, region(:pinned(identity.owner(), 2), 2), region(identity, 3)], [as_data]])
  expect found.values() == [Placement { addresses: [3], page_bits: 12 }]
}

test "only the lowest copies' pages can excuse their low bits" {
  (small, huge) = (region(jit, 1 << 30), region(jit, 2 << 30, page_bits: 21))
  expect find([[small, huge], [small]])[:anonymous].page_bits == 12
  expect find([[small, huge], [huge], [small]])[:anonymous].page_bits == 21
}

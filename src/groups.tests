fn grouped(columns: [Addresses]) -> List<List<Text>> {
  regions = List.filled_by(columns.size, at => {
    placement = movement.Placement { addresses: columns[at], page_bits: 12 }
    Matched { identity: :labeled("{at}"), placement, has_code: false }
  })

  moving_together(regions).map(group => group.map(region => region.identity.owner()))
}

expect grouped([]) == []
expect grouped([[10, 50, 20], [7, 8, 9], [13, 53, 23]]) == [["0", "2"], ["1"]]

test "one launch at another distance separates two regions" {
  expect grouped([[10, 50, 20], [13, 53, 24]]) == [["0"], ["1"]]
}

test "distances don't wrap around" {
  expect grouped([[0, 1], [u64.max_value(), 0]]) == [["0"], ["1"]]
}

type Place = u8 where it < 2

test "two regions share a group exactly when their distance never changes" (
  rows: List<(Place, Place, Place)>,
) {
  groups = grouped(rows.map(((a, b, c)) => [u64(a), u64(b), u64(c)]))
  expect groups.sum(group => group.size) == rows.size
  for i, (a, b, c) in rows {
    for j, (x, y, z) in rows {
      is_constant = Int(a) - x == Int(b) - y and Int(b) - y == Int(c) - z
      expect groups.any(group => group.has("{i}") and group.has("{j}")) == is_constant
    }
  }
}

import ./helpers { changed, healthy_launches, mapping }

test "a sample reads back exactly, even addresses that JavaScript would round" {
  launches = changed(healthy_launches(3), (_, edit process) => {
    process.mappings.push(Mapping { ..mapping("", 0xffff_ffff_ff60_0001), page_bits: 21 })
  })

  saved = Sample { machine: "test", launches }
  expect decode(saved.encode()) == saved
}

test "a sample with nothing in it is refused, since it would have no faults" {
  launches = each("[]", `[{"processes":[]}]`)
  expect decode(`{"machine":"test","launches":` + launches + "}") fails json.Error { .. }
}

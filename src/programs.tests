import ./helpers { healthy_launches, mapping, process_at, random_bases }

test "workers that inherit a layout add nothing to it" (workers: u8) {
  alone = healthy_launches(1)
  parent = alone[0].processes[0]
  launch = Launch { processes: List.filled(Int(workers) + 1, parent) }
  [program] = find([launch]) else panic("expected one program")
  expect program.observations == [Observation { regions: find(alone)[0].observations[0].regions }]
  expect count_workers([launch]) == Map.of_pairs([(program.role, Int(workers))])
}

test "a library that only the workers load is seen, once" {
  parent = process_at(random_bases(1))
  var worker = copy parent
  worker.mappings.push(mapping("/lib/plugin.so", 0x7fff_ffff_0000))
  found = find([Launch { processes: [parent, worker, worker] }])[0].observations[0].regions
  expect found.size == 6
  expect found[5].identity == :file("/lib/plugin.so", 0)
}

test "each program that a launch executes is observed by itself" {
  shell = process_at(random_bases(1), "/bin/sh")
  server = process_at(random_bases(2))
  executed_again = process_at(random_bases(3))
  launches = [
    Launch { processes: [shell, server, executed_again, server] },
    Launch { processes: [shell, server] },
  ]

  expect find(launches).map(program => (program.role.title(), program.observations.size))
    == [("sh", 2), ("server", 2), ("server #2", 1)]
  expect count_workers(launches).map((role, workers) => (role.title(), workers))
    == [("sh", 0), ("server", 1), ("server #2", 0)]
}

test "separate launches count separately, even with the same layout" {
  expect find(List.filled(3, healthy_launches(1)[0]))[0].observations.size == 3
}

test "writable code in one worker is enough" {
  parent = process_at(random_bases(1))
  var worker = copy parent
  worker.mappings.push(mapping("", 0x7fff_ffff_0000, "rwxp"))
  expect find([Launch { processes: [parent, parent, worker] }])[0].observations[0].writable_mappings
    == [Map.of_pairs([(writable.WritableCode { owner: "anonymous memory", route: :direct }, 1)])]
}

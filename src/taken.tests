import server/scenarios { run_command }
import ./analysis { Doubt, analyze, outcome }
import ./changing_names { Occupant, occupying }
import ./helpers {
  add_mapping, changed, fixed_address, healthy_launches, mapping, often_taken_line,
  random_addresses, report_on, with_mapping_at, with_session_files, with_shards_taking_turns,
}
import ./main { lines_under, with_tool, write_sample }
import ./maps { Mapping }

test "an address that matched files take turns at doesn't pass" {
  found = analyze(with_shards_taking_turns(healthy_launches(8), fixed_address))
  expect found[0].unmatched == []
  expect found[0].doubts() == [:always_taken(fixed_address)]
  expect outcome(found) == :inconclusive
}

test "an address that files take turns at is a doubt, unless the baseline had it" with scenarios {
  with_tool(() => {
    write_sample("healthy", healthy_launches(32, 1))
    write_sample("new", with_shards_taking_turns(healthy_launches(32), fixed_address))
    result = run_command("report new --baseline healthy")
    expect result.exit_code == 3
    expect lines_under("Couldn't be compared in server", result)
      == ["one region or another is at 0x200000000 in every launch"]
    expect run_command("report new --baseline new").exit_code == 0
  })
}

test "a region's doubt comes before that about an address that's always taken" with scenarios {
  with_tool(() => {
    var launches = with_shards_taking_turns(healthy_launches(8), fixed_address)
    launches =
      with_mapping_at(launches, random_addresses(1, 8, base: 1 << 41), "/data/keys", "r--p")
    write_sample("new", with_mapping_at(launches, [fixed_address / 2; 4], "/data/keys", "r--p"))
    result = run_command("report new")
    expect result.exit_code == 3
      and lines_under("Doubts", result) == [
        "/data/keys is often at one address, and couldn't be matched",
        "one region or another is at 0x200000000 in every launch",
      ]
  })
}

test "an address that's always taken isn't also said to be often taken" {
  starts = random_addresses(1, 8, base: 2 * fixed_address)
  var launches = with_session_files(healthy_launches(8), [fixed_address; 5])
  launches = with_mapping_at(launches, starts[..5] + [fixed_address; 3], "/data/keys", "r--p")
  expect analyze(launches)[0].doubts() == [:always_taken(fixed_address)]
}

test "an address is often taken if files with changing names are there half the time"
    with scenarios {
  with_tool(() => {
    starts = [fixed_address; 4] + random_addresses(1, 4, base: 2 * fixed_address)
    write_sample("new", with_session_files(healthy_launches(8), starts))
    result = run_command("report new")
    expect result.exit_code == 3
    expect lines_under("Doubts", result) == [often_taken_line]
    expect lines_under("Not matched, and so not measured", result).size == 8
  })
}

test "an address is often taken if memory of changing size is there in a quarter of launches"
    with scenarios {
  with_tool(() => {
    write_sample("new", changed(healthy_launches(16), (at, edit process) => if at % 4 == 1 {
      add_mapping(edit process, mapping("", fixed_address, "rw-p", pages: u64(10 + at)))
    }))

    result = run_command("report new")
    expect result.exit_code == 3
    expect lines_under("Doubts", result) == [often_taken_line]
  })
}

test "an address is often taken from 4 launches and a quarter of them, however many workers" {
  (count, taken, expected) = each(
    (7, 5, [Doubt.too_few_launches][..]),
    (8, 3, []),
    (8, 4, [:often_taken(fixed_address)]),
    (33, 8, []),
    (33, 9, [:often_taken(fixed_address)]),
  )

  var launches = with_session_files(healthy_launches(count), List.filled(taken, fixed_address))
  for at in 0..taken {
    var worker = copy launches[at].processes[0]
    worker.mappings[0].name = "/tmp/{at}.worker"
    launches[at].processes.push(worker)
  }

  expect analyze(launches)[0].doubts() == expected
}

test "an address that's often taken gets a doubt of its own, unless an occupant's doubt covers it" (
  drawn: [[Occupant; 8]; 2],
) {
  // Four launches have nothing there, so no occupant is matched, or known by its address.
  launches = changed(
    healthy_launches(12),
    (at, edit process) => for index, occupants in drawn {
      if occupants.get(at) is some(occupant) and occupying(occupant, at) is some(added) {
        shift = u64(index) * fixed_address
        add_mapping(edit process, Mapping {
          ..added,
          start: fixed_address + shift,
          end: added.end + shift,
        })
      }
    },
  )

  text = report_on(launches)
  for index, occupants in drawn {
    is_often_taken = occupants.count(occupant => occupant != :nothing) >= 4
    is_covered = occupants.any(occupant => {
      times = occupants.count(other => other == occupant)
      occupant is not (:nothing | :fresh_file)
        and (times >= 4 or (times >= 2 and not drawn[1 - index].has(occupant)))
    })

    address = u64(index + 1) * fixed_address
    expect text.count("one region or another is often at 0x{address.hex(1)}\n")
      == Int(is_often_taken and not is_covered)
    expect not is_often_taken or outcome(analyze(launches)) == :inconclusive
  }
}

test "a region's fault only covers the address that it keeps returning to" {
  (usual, once) = each((fixed_address, 2 * fixed_address), (2 * fixed_address, fixed_address))
  starts = random_addresses(1, 23, base: 4 * fixed_address) + [once] + List.filled(8, usual)
  launches = with_mapping_at(healthy_launches(32), starts, "/data/keys", "r--p")
  found = analyze(with_session_files(launches, [fixed_address; 16]))
  expect found[0].faults() == [:repeats(:file("/data/keys", 0))]
  expect found[0].doubts()
    == if usual == fixed_address { [] } else { [:often_taken(fixed_address)] }
}

test "an address that's often taken is only excused by the same doubt there" with scenarios {
  with_tool(() => {
    write_sample("new", with_session_files(healthy_launches(32), [fixed_address; 16], 5000))
    write_sample("absent", healthy_launches(32, 1))
    write_sample("elsewhere", with_session_files(healthy_launches(32, 1), [2 * fixed_address; 16]))
    write_sample("fixed", with_session_files(healthy_launches(32, 1), [fixed_address; 32]))
    write_sample("same", with_session_files(healthy_launches(32, 1), [fixed_address; 8]))
    for baseline in ["absent", "elsewhere", "fixed"] {
      result = run_command("report new --baseline {baseline}")
      expect result.exit_code == 3
      expect lines_under("Couldn't be compared in server", result) == [often_taken_line]
    }

    expect run_command("report new --baseline same").exit_code == 0
  })
}

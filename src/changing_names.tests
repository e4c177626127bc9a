// A region that keeps its address, while its name, its size or its offset changes.
import server/scenarios { run_command }
import ./analysis { analyze, outcome }
import ./helpers {
  add_mapping, changed, fixed_address, healthy_launches, mapping, page, random_addresses,
  with_session_files,
}
import ./main { lines_under, with_tool, write_sample }
import ./maps { Mapping }
import ./regions { Identity }
import ./sample { Launch }

const fixed_session =
  "memory with a changing name at 0x200000000 has the same address in every launch"

test "a file that never moves fails, though its name changes" with scenarios {
  with_tool(() => {
    write_sample("new", with_session_files(healthy_launches(8), [fixed_address; 8]))
    result = run_command("report new")
    expect result.exit_code == 1
    expect lines_under("Faults", result) == [fixed_session]
    expect result.stdout.contains(
      "FIXED    1       0 bits  none          memory with a changing name at 0x200000000\n"
    )
    expect not result.stdout.contains("sessions")
  })
}

test "a fixed file with a changing name is a doubt if a quarter of the launches lack it"
    with scenarios {
  with_tool(() => {
    write_sample("new", with_session_files(healthy_launches(8), [fixed_address; 6]))
    result = run_command("report new")
    expect result.exit_code == 3
    expect lines_under("Not matched, and so not measured", result) == [
      "memory with a changing name at 0x200000000: seen in 6 of 8 launches, always at 0x200000000",
    ]

    expect lines_under("Doubts", result)
      == ["memory with a changing name at 0x200000000 has the same address whenever it's there"]
  })
}

test "files whose names and addresses both change are only listed" with scenarios {
  with_tool(() => {
    write_sample(
      "new",
      with_session_files(healthy_launches(8), random_addresses(1, 8, base: fixed_address)),
    )
    result = run_command("report new")
    expect result.exit_code == 0
    expect lines_under("Not matched, and so not measured", result)
      == List.filled_by(8, at => "/run/sessions.{900 + 7 * at}: seen in 1 of 8 launches")
  })
}

test "a fixed file with a changing name is only known at the baseline's address" with scenarios {
  with_tool(() => {
    write_sample("new", with_session_files(healthy_launches(32), [fixed_address; 32], 5000))
    write_sample("absent", healthy_launches(32, 1))
    write_sample(
      "moving",
      with_session_files(healthy_launches(32, 1), random_addresses(1, 32, base: fixed_address)),
    )
    write_sample("elsewhere", with_session_files(healthy_launches(32, 1), [2 * fixed_address; 32]))
    write_sample("same", with_session_files(healthy_launches(32, 1), [fixed_address; 32]))
    for baseline in ["absent", "moving", "elsewhere"] {
      result = run_command("report new --baseline {baseline}")
      expect result.exit_code == 1
      expect lines_under("Protection lost in server", result) == [fixed_session]
    }

    result = run_command("report new --baseline same")
    expect result.exit_code == 0
    expect lines_under("Faults", result) == [fixed_session]
    expect not result.stdout.contains("sessions")
  })
}

test "a file that never moves fails, though a different part of it is mapped each time" {
  found = analyze(changed(healthy_launches(8), (at, edit process) => {
    add_mapping(edit process, Mapping {
      ..mapping("/data/log", fixed_address, "r--p"),
      offset: u64(at) * page,
    })
  }))

  expect found[0].faults() == [:fixed(:pinned("/data/log", fixed_address))]
}

// What one launch has at `fixed_address`. Two of each, so that names and sizes often recur.
pub type Occupant =
  | nothing
  | memory(is_large: Bool)
  | labeled_memory(is_first: Bool)
  | part_of_log(is_first: Bool)
  | fresh_file

pub fn occupying(occupant: Occupant, launch_number: Int) -> Mapping? {
  match occupant {
    :nothing => none
    :memory(is_large) => mapping("", fixed_address, "rw-p", pages: if is_large { 2 } else { 1 })
    :labeled_memory(is_first) => mapping("[anon:{is_first}]", fixed_address, "rw-p")
    :part_of_log(is_first) => Mapping {
      ..mapping("/data/log", fixed_address, "rw-p"),
      offset: if is_first { 0 } else { page },
    }
    :fresh_file => mapping("/tmp/{launch_number}", fixed_address, "rw-p")
  }
}

test "whatever is at one address is judged by how often it's there" (
  occupants: [Occupant; 8],
  workers: Bool,
) {
  alone = changed(healthy_launches(8), (at, edit process) => {
    if occupying(occupants[at], at) is some(added) { add_mapping(edit process, added) }
  })

  found = analyze(alone.map(launch => {
    Launch { processes: List.filled(if workers { 3 } else { 1 }, launch.processes[0]) }
  }))

  names = List.filled_by(8, at => at).filter_map(at => occupying(occupants[at], at)?.name)
  has_changing_name = Set.of(names).size > 1
  changing: Identity = :pinned("memory with a changing name", fixed_address)
  if names.size == 8 {
    expect found[0].faults() is [:fixed(region)] and (region == changing) == has_changing_name
    expect found[0].unmatched == [] and found[0].doubts() == []
  } else if names.size >= 6 {
    expect outcome(found) == :inconclusive
    expect found[0].doubts() is [:may_be_fixed(region)]
      and (region == changing) == has_changing_name
    expect found[0].unmatched.map(region => region.seen_in) == [names.size]
  } else {
    expect found[0].faults() == []
    expect names.size < 4 or outcome(found) == :inconclusive
    expect found[0].unmatched.all(region => region.identity != changing)
  }
}

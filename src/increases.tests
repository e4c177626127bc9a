import server/scenarios { run_command }
import ./analysis { analyze }
import ./comparison { compare, outcome }
import ./helpers {
  add_mapping, changed, fixed_address, healthy_launches, mapped_twice, mapping, page, process_at,
  random_bases, with_helper, with_jit, with_temporary_code, word_for,
}
import ./main { lines_under, with_tool, write_sample }
import ./maps { Mapping }
import ./releases { described }
import ./sample { Launch }

test "known writable code doesn't excuse a second mapping in most launches" with scenarios {
  with_tool(() => {
    (count, extra_in) = each((32, 32), (32, 17), (1, 1))
    write_sample("old", with_jit(healthy_launches(count, 1)))
    write_sample("new", with_jit(healthy_launches(count, 2), extra_in: extra_in))
    result = run_command("report new --baseline old")
    expect result.exit_code == 1
    expect lines_under("Protection lost in server", result)
      == ["anonymous memory is writable and executable: 2 mappings, up from 1"]
    expect lines_under("Faults", run_command("report new"))
      == ["anonymous memory is writable and executable"]
  })
}

test "a larger JIT, workers, and a second mapping in half the launches are no loss" with scenarios {
  with_tool(() => {
    write_sample("old", with_jit(healthy_launches(32, 1)))
    write_sample("larger", with_jit(healthy_launches(32, 2), jit_pages: 64)
      .map(launch => { Launch { processes: List.filled(3, launch.processes[0]) } }))

    write_sample("half", with_jit(healthy_launches(32, 2), extra_in: 16))
    expect run_command("report larger --baseline old").exit_code == 0
    expect run_command("report half --baseline old").exit_code == 0
  })
}

test "writable code in temporary files is no loss against another sample" with scenarios {
  count = each(8, 32)
  with_tool(() => {
    write_sample("old", with_temporary_code(count, 1))
    write_sample("new", with_temporary_code(count, 2))
    result = run_command("report new --baseline old")
    expect result.exit_code == 3
    paths = List.filled_by(count, at => "/tmp/ffi{word_for(2001 + 10 * at)} (deleted)")
    expect lines_under("Faults", result)
      == paths.map(path => "{path} is executable, and writable through a second mapping")
    doubts = paths.map(path => "{path} has code, and couldn't be matched")
    expect lines_under("Doubts", result) == doubts
    expect lines_under("Couldn't be compared in server", result)[..count] == doubts
  })
}

test "a second temporary file in each launch is one loss" with scenarios {
  with_tool(() => {
    write_sample("old", with_temporary_code(8, 1))
    write_sample("new", with_temporary_code(8, 2, files: 2))
    result = run_command("report new --baseline old")
    expect result.exit_code == 1
    expect lines_under("Protection lost in server", result) == [
      "/tmp/fficaab (deleted) is executable, and writable through a second mapping: "
        + "2 mappings, up from 1",
    ]
  })
}

// One mapping of writable code. Scratch files and deleted ones have a new name in every process.
type Code =
  | jit
  | plugin
  | scratch_file
  | mapped_twice
  | deleted_file
  | deleted_file_mapped_twice
  | deleted_file_in_subfolder
  | deleted_file_with_number

// The writable code of each process, in each launch.
type Family = List<List<Code>> where 1 <= it.size <= 3
type Build = List<Family> where 1 <= it.size <= 7

fn code_mappings(code: Code, start: u64, version: Int, process_id: Int) -> List<Mapping> {
  word = word_for(process_id)
  match code {
    :jit => [mapping("", start, "rwxp")]
    :plugin => [mapping("/opt/{version}/plugin.so.{version}", start, "rwxp")]
    :scratch_file => [mapping("/tmp/scratch.{process_id}", start, "rwxp")]
    :mapped_twice => mapped_twice("/memfd:code", start, inode: 9)
    :deleted_file => [mapping("/tmp/{word} (deleted)", start, "rwxp")]
    :deleted_file_mapped_twice => mapped_twice("/tmp/ffi{word} (deleted)", start, inode: 10)
    :deleted_file_in_subfolder => [mapping("/tmp/jit/x{word} (deleted)", start, "rwxp")]
    :deleted_file_with_number => [mapping("/run/code.{process_id} (deleted)", start, "rwxp")]
  }
}

fn analyze_build(build: Build, version: Int) -> List<Analysis> {
  analyze(List.filled_by(build.size, at => {
    processes = List.filled_by(build[at].size, worker => {
      var process = process_at(random_bases(at))
      for place, code in build[at][worker] {
        start = fixed_address + u64(place) * 4 * page
        for added in code_mappings(code, start, version, 100 * version + 10 * at + worker) {
          add_mapping(edit process, added)
        }
      }

      process
    })

    Launch { processes }
  }))
}

// A launch's count is that of the process that has the most.
fn counts_by_launch(build: Build, code: Code) -> List<Int> {
  build.map(family => family.map(codes => codes.count(each => each == code)).max() else 0)
}

test "writable code is a loss just when it's new, or most launches have more" (
  before: Build,
  after: Build,
) {
  var has_new_kind = false, increases = List<Text>()
  for code in Code.all {
    was = counts_by_launch(before, code).max() else 0
    counts = counts_by_launch(after, code)
    now = counts.max() else 0
    if was == 0 and now > 0 { has_new_kind = true }
    if was > 0 and counts.count(count => count > was) > counts.size / 2 {
      increases.push("{now} mappings, up from {was}")
    }
  }

  changes = compare(analyze_build(before, 1), analyze_build(after, 2))
  printed = described(changes).lines().filter(line => line.contains("up from"))
  expect (outcome(changes) == :failed) == (has_new_kind or increases.size > 0)
  expect printed.filter_map(line => copy line.cut_text(": ").1).sorted() == increases.sorted()
}

test "no amount of writable code is a loss against itself" (build: Build) {
  same = analyze_build(build, 1)
  expect compare(same, same).flat_map(change => change.losses) == []
}

// The losses when a release has one writable mapping for each path.
fn lost_between(before: [Str], after: [Str]) -> List<Text> {
  [earlier, later] = [before, after].map(paths => {
    analyze(changed(healthy_launches(1), (_, edit process) => {
      for at, path in paths {
        add_mapping(edit process, mapping(path, u64(at + 1) << 32, "rwxp"))
      }
    }))
  }) else panic("there are two releases")

  text = described(compare(earlier, later))
  text.lines().filter(line => line.contains("writable")).map(line => copy line.trim())
}

test "writable code in one file doesn't excuse a second file with a like name" {
  expect lost_between(["/lib/jit1.so"], ["/lib/jit1.so", "/lib/jit2.so"])
    == ["/lib/jit1.so is writable and executable: 2 mappings, up from 1"]
}

test "a file that has more writable code is named, whatever one with a like name does" {
  (folder, others) = (each("/1.0", "/1.1"), each(1, 2))
  after = List.filled(others, "{folder}/jit1.so") + List.filled(2, "{folder}/jit2.so")
  expect lost_between(["/1.0/jit1.so", "/1.0/jit1.so", "/1.0/jit2.so"], after.map(path => path[..]))
    == ["{folder}/jit2.so is writable and executable: 2 mappings, up from 1"]
}

// How a file with writable code differs from a temporary one, if it does.
type Permanence = temporary | not_deleted | in_two_launches | also_data | also_in_another_program

fn release_with_file(path: Str, permanence: Permanence) -> List<Analysis> {
  name = if permanence == :not_deleted { copy path } else { "{path} (deleted)" }
  (code, as_data) = (mapping(name, 1 << 32, "rwxp"), mapping(name, 2 << 32, "r--p"))
  var launches = with_helper(healthy_launches(2), healthy_launches(1, 9))
  add_mapping(edit launches[1].processes[0], code)
  match permanence {
    :temporary | :not_deleted => {}
    :in_two_launches => add_mapping(edit launches[0].processes[0], code)
    :also_data => add_mapping(edit launches[0].processes[0], as_data)
    :also_in_another_program => add_mapping(edit launches[0].processes[1], as_data)
  }

  analyze(launches)
}

test "files with unlike names only excuse each other if both are deleted, and in one launch" {
  (was, now) = (each(Permanence.all), each(Permanence.all))
  changes = compare(release_with_file("/tmp/one", was), release_with_file("/tmp/other", now))
  expect (outcome(changes) == :failed) == (was != :temporary or now != :temporary)
}

test "one temporary file can excuse two others, by a like name and by its folder" {
  (known, alike, beside) = ("/tmp/jit1 (deleted)", "/run/jit2 (deleted)", "/tmp/other (deleted)")
  expect lost_between([known], [alike, beside]) == []
  expect lost_between([known], [alike, beside, "/tmp/third (deleted)"])
    == ["{beside} is writable and executable: 2 mappings, up from 1"]
}

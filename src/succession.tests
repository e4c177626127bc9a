import server/scenarios { run_command }
import ./comparison { compare, outcome }
import ./helpers {
  healthy_launches, move_mapping, page, random_addresses, with_helper, with_mapping_at,
}
import ./main { after_legend, with_tool, write_sample }
import ./releases { FilePart, after_change, described, outcome_between, release_with }

test "new names hide no loss, and what's added or removed is listed" {
  [change] = after_change((_, edit process) => {
    process.mappings[0].name = "/opt/1.1/server-1.1"
    process.mappings[2].name = "/lib/libmusl.so"
    process.mappings[3].name = "/opt/1.1/libssl.so.4"
    move_mapping(edit process, 3, process.mappings[3].start.round_up(2 << 20))
  }) else panic("expected one program")

  expect change.losses == [:narrowed(:file("/opt/1.1/libssl.so.4", 0), :lost_bits(0x1f_f000, none))]
  expect change.added == [:file("/lib/libmusl.so", 0)]
  expect change.removed == [:file("/lib/libc.so.6", 0)]
}

test "a region that can no longer be matched doesn't pass" {
  changes = after_change((at, edit process) => if at == 0 { _ = process.mappings.remove(1) })
  expect changes[0].gaps == [:no_longer_matched(:labeled("[heap]"))]
  expect outcome(changes) == :inconclusive
}

fn file_in_two_parts(folder: Str, bits: Int) -> List<FilePart> {
  [0, page].map(offset => FilePart { path: "{folder}/classes.jsa", offset, bits })
}

test "a file that's mapped in two parts is followed to a new folder" {
  expect outcome_between(file_in_two_parts("/1.0", 28), file_in_two_parts("/1.1", 12)) == :failed
  expect outcome_between(file_in_two_parts("/1.0", 0), file_in_two_parts("/1.1", 0)) == :passed
}

test "the one part of a moved file that has lost bits is named by its offset" {
  after = file_in_two_parts("/1.1", 28)[..1] + file_in_two_parts("/1.1", 12)[1..]
  changes = compare(release_with(file_in_two_parts("/1.0", 28), 1), release_with(after, 2))
  expect described(changes) == """

    Protection lost in server:
      /1.1/classes.jsa from offset 0x1000 no longer moves in bits 24-39

    """
}

fn namesakes(folder: Str, bits: Int) -> List<FilePart> {
  ["a", "b"].map(package => FilePart { path: "{folder}/{package}/speedups.so", bits })
}

test "two libraries with one name are followed to a new folder" {
  expect outcome_between(namesakes("/1.0", 28), namesakes("/1.1", 12)) == :failed
}

test "a file that's known by its fixed address is followed to a new folder" {
  [before, after] = ["/1.0/keys", "/1.1/keys"].map(path => {
    List.filled_by(2, at => FilePart { path, bits: 28 * at })
  }) else panic("there are two releases")

  expect outcome_between(before, after) == :passed
}

test "a library that can't be told from others with like names doesn't pass" {
  before = [1, 2].map(version => FilePart { path: "/lib/a.so.{version}", bits: 28 })
  expect outcome_between(before, [FilePart { path: "/lib/a.so.3", bits: 12 }]) == :inconclusive
  expect outcome_between(before, [FilePart { path: "/lib/b.so.3", bits: 12 }]) == :passed
  expect outcome_between(before, before[..1]) == :passed
  expect outcome_between(before[..1], before) == :passed
}

test "each region and program that can't be followed is listed" with scenarios {
  with_tool(() => {
    [keys, first, second] = [1, 2, 3].map(at => random_addresses(at, 32, base: u64(at) << 41))
      else panic("there are three files")

    var before = with_mapping_at(healthy_launches(32, 1), keys, "/data/keys", "r--p")
    before = with_mapping_at(with_mapping_at(before, first, "/lib/a.so.1"), second, "/lib/a.so.2")
    write_sample("old", with_helper(before, healthy_launches(32, 3)))
    after = with_mapping_at(healthy_launches(32, 2), keys[1..], "/data/keys", "r--p")
    write_sample("new", with_mapping_at(after, first, "/lib/a.so.3"))
    result = run_command("report new --baseline old")
    expect result.exit_code == 3 and after_legend(result) == """

      Added to or removed from server:
        /lib/a.so.3 is new
        /lib/a.so.1 has gone
        /lib/a.so.2 has gone

      Couldn't be compared in server:
        /data/keys can no longer be matched across launches
        /lib/a.so.1 can't be told from others with like names
        /lib/a.so.2 can't be told from others with like names

      Couldn't be compared in helper:
        the program is in the baseline, but wasn't running this time

      INCONCLUSIVE: no loss was found, but not everything could be compared.

      """
  })
}

// Few names, which are all alike, so that they often coincide.
type OneOfTwo = u8 where it <= 1
data PartName { package: OneOfTwo, version: OneOfTwo, page_number: OneOfTwo }

fn PartName.installed(self, folder: Str, bits: Int) -> FilePart {
  FilePart { path: "{folder}/{@package}/a.so.{@version}", offset: u64(@page_number) * page, bits }
}

table Freedom | bits: Int {
  fixed       | 0
  narrow      | 12
  wide        | 28
}

type Histories = List<(PartName, Freedom, Freedom)> where it.size <= 5

test "installing a release in a new folder changes nothing that's reported" (parts: Histories) {
  before = release_with(parts.map(((name, was, _)) => name.installed("/1.0", was.bits)), 1)
  [in_place, moved] = ["/1.0", "/1.1"].map(folder => {
    after = release_with(parts.map(((name, _, now)) => name.installed(folder, now.bits)), 2)
    described(compare(before, after)).replace(folder, "/1.0")
  }) else panic("there are two folders")

  expect moved == in_place
}

test "a library that has lost bits never passes, whatever like names the libraries take" (
  renamings: [(PartName, PartName); 4],
  is_moved: Bool,
  had_twins: Bool,
) {
  var before = List<FilePart>(), after = List<FilePart>()
  for at, (earlier, later) in renamings {
    if renamings[..at].any(other => other.0 == earlier or other.1 == later) { continue }
    before.grow_by(if had_twins { 2 } else { 1 }, earlier.installed("/1.0", 28))
    after.push(
      later.installed(if is_moved { "/1.1" } else { "/1.0" }, if at == 0 { 12 } else { 28 })
    )
  }

  expect outcome_between(before, after) != :passed
}

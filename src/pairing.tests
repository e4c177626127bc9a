// What each path of `after` used to be, or "new".
fn earlier_paths(before: [Str], after: [Str]) -> List<Text> {
  pairs = pair_regions(
    before.map(path => Identity.file(path, 0)),
    after.map(path => Identity.file(path, 0)),
  )

  after.map(path => pairs.get(:file(path, 0))?.owner() else "new")
}

test "a library is followed to a new folder and a new version" {
  expect earlier_paths(
    ["/1.0/libauth.so", "/lib/libssl.so.1.1", "/lib/libz.so"],
    ["/lib/libssl.so.3", "/1.1/libauth.so", "/lib/libm.so"],
  ) == ["/lib/libssl.so.1.1", "/1.0/libauth.so", "new"]
}

test "a closer name wins, and a library has only one successor" {
  expect earlier_paths(["/lib/a.so.1"], ["/lib/a.so.2", "/opt/a.so.1"]) == ["new", "/lib/a.so.1"]
}

test "two equally good candidates aren't guessed between" {
  expect earlier_paths(["/lib/a.so.1", "/lib/a.so.2"], ["/lib/a.so.3"]) == ["new"]
  expect earlier_paths(["/lib/a.so.3"], ["/lib/a.so.1", "/lib/a.so.2"]) == ["new", "new"]
}

test "fixed memory at another address is another region" {
  expect pair_regions([:pinned("anonymous memory", 1)], [:pinned("anonymous memory", 2)]).is_empty()
}

fn earlier_positions(before: [Str], after: [Str]) -> List<Int?> {
  pairs = pair_programs(
    before.map(name => Role { name, copy_number: 1 }),
    after.map(name => Role { name, copy_number: 1 }),
  )

  List.filled_by(after.size, at => copy pairs.get(at))
}

expect earlier_positions(["server"], ["candidate"]) == [0]
expect earlier_positions(["sh", "server-1.0"], ["bash", "server-1.1", "helper"]) == [0, 1, none]

test "a wrapper that's been added isn't taken for the program" {
  expect earlier_positions(["server"], ["sh", "server"]) == [none, 0]
}

test "folders in a program's name are part of it, but for their digits and punctuation" {
  expect earlier_positions(["sh", "auth-1/job", "proxy-1/job"], ["sh", "proxy-2/job", "auth-2/job"])
    == [0, 2, 1]
  expect earlier_positions(["sh", "auth/job", "proxy/job"], ["sh", "auth/job", "cache/job"])
    == [0, 1, none]
  expect earlier_positions(["sh", "job"], ["sh", "auth/job", "proxy/job"]) == [0, none, none]
}

fn described(map: Str) -> List<Text> {
  process = Process { code_start: 0x1000, stack_start: 0, mappings: maps.parse(map) }
  find(process).map(code => code.description())
}

test "each kind of writable code is named" {
  map = """
    1000-2000 r-xp 0000 fe:00 1 /bin/server
    2000-3000 rwxp 1000 fe:00 1 /bin/server
    4000-5000 rwxp 0000 00:00 0
    5000-6000 -wxp 0000 fe:00 2 /lib/a.so
    8000-9000 rwxp 0000 00:00 0 [stack]
    """
  expect described(map) == [
    "executable is writable and executable",
    "anonymous memory is writable and executable",
    "/lib/a.so is writable and executable",
    "[stack] is writable and executable",
  ]
}

test "code that a shared mapping can change is writable" {
  map = """
    4000-6000 r-xs 0000 00:01 9 /memfd:jit (deleted)
    7000-8000 rw-s 1000 00:01 9 /memfd:jit (deleted)
    """
  expect described(map)
    == ["/memfd:jit (deleted) is executable, and writable through a second mapping"]
}

test "a private copy, another part of the file and another file can't change code" {
  other = each("rw-p 0000 00:01 9", "rw-s 2000 00:01 9", "rw-s 0000 00:01 8", "rw-s 0000 00:02 9")
  expect described("4000-6000 r-xp 0000 00:01 9 /a\n7000-8000 {other} /a") == []
}

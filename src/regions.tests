fn found(map: Str, code_start: u64 = 0) -> List<(Identity, u64)> {
  find(maps.parse(map), code_start).map(region => (region.identity, region.address))
}

test "an ordinary process" {
  map = """
    10000-11000 r--p 0000 fe:00 1 /bin/server
    11000-12000 r-xp 1000 fe:00 1 /bin/server
    12000-13000 rw-p 2000 fe:00 1 /bin/server
    30000-31000 rw-p 0000 00:00 0 [heap]
    31000-32000 rw-p 0000 00:00 0 [heap]
    6d000-70000 rw-p 0000 00:00 0
    70000-71000 r-xp 0000 fe:00 2 /lib/libc.so.6
    71000-72000 rw-p 1000 fe:00 2 /lib/libc.so.6
    72000-75000 rw-p 0000 00:00 0
    75000-76000 r--p 0000 00:00 0
    90000-99000 rw-p 0000 00:00 0 [stack]
    ffffffffff600000-ffffffffff601000 --xp 0000 00:00 0 [vsyscall]
    """
  expect found(map, 0x11000) == [
    (:executable, 0x10000),
    (:labeled("[heap]"), 0x30000),
    (:anonymous("rw-p", 0x3000), 0x6d000),
    (:file("/lib/libc.so.6", 0), 0x70000),
    (:anonymous("r--p", 0x1000), 0x75000),
    (:labeled("[stack]"), 0x99000),
  ]
  expect executable_path(maps.parse(map), 0x11000) == "/bin/server"
}

test "an executable with a hole between its segments is one region" {
  map = """
    400000-401000 r-xp 0000 fe:00 1 /bin/old
    600000-601000 rw-p 0000 fe:00 1 /bin/old
    """
  expect found(map, 0x400000) == [(:executable, 0x400000)]
}

test "a library that's loaded twice is two regions" {
  map = """
    70000-71000 r-xp 0000 fe:00 2 /lib/a.so
    71000-72000 rw-p 1000 fe:00 2 /lib/a.so
    72000-73000 r-xp 0000 fe:00 2 /lib/a.so
    73000-74000 rw-p 1000 fe:00 2 /lib/a.so
    """
  expect found(map) == [(:file("/lib/a.so", 0), 0x70000), (:file("/lib/a.so", 0), 0x72000)]
}

test "memory beside a data file isn't taken for its .bss" {
  map = """
    70000-71000 rw-p 0000 fe:00 2 /data/keys
    71000-72000 rw-p 0000 00:00 0
    """
  expect found(map).size == 2
}

test "an executable whose code was moved to anonymous memory is still found" {
  map = """
    400000-401000 r--p 0000 fe:00 1 /bin/server
    401000-800000 r-xp 0000 00:00 0
    """
  expect found(map, 0x401000)[0] == (:executable, 0x400000)
}

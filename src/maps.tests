test "reads each field, and a path that has spaces" {
  map = "55d0-55e0 r-xp 00002000 fe:01 247026       /opt/my app/server (deleted)\n"
  expect parse(map) == [
    Mapping {
      start: 0x55d0,
      end: 0x55e0,
      permissions: "r-xp",
      offset: 0x2000,
      device: "fe:01",
      inode: 247026,
      name: "/opt/my app/server (deleted)",
    },
  ]
}

test "reads anonymous memory, and addresses in the kernel's half" {
  mappings = parse("""
    7f00-8f00 rw-p 00000000 00:00 0
    ffffffffff600000-ffffffffff601000 --xp 00000000 00:00 0     [vsyscall]
    """)
  expect mappings.map(mapping => mapping.name) == ["", "[vsyscall]"]
  expect mappings[1].start == 0xffff_ffff_ff60_0000
}

test "takes each mapping's page size from its details" {
  mappings = parse("""
    1000-2000 rw-p 00000000 00:00 0
    Size:                  4 kB
    KernelPageSize:        4 kB
    200000-400000 rw-p 00000000 00:10 7 /anon_hugepage (deleted)
    KernelPageSize:     2048 kB
    VmFlags: rd wr ht
    """)
  expect mappings.map(mapping => mapping.page_bits) == [12, 21]
}

test "paths that aren't UTF-8 stay distinct" {
  line = "1000-2000 r--p 00000000 fe:01 5 /lib/"
  expect parse(concat([line, [u8(0xfe)]])) != parse(concat([line, [u8(0xff)]]))
}

test "a line that isn't understood is refused, and not skipped" {
  line = each(
    "1000-2000 rw-p",
    "2000-1000 rw-p 0 00:00 0",
    "1000-2000 rwz- 0 00:00 0",
    "1000-10000000000000000 rw-p 0 00:00 0",
    "KernelPageSize: 3 kB",
  )
  expect parse("0-1000 r--p 0 00:00 0\n{line}") fails BadLine { number: 2 }
}

test "damage to a map never panics" (position: u8, byte: u8) {
  var map = copy "1000-2000 r-xp 00001000 fe:01 5 /bin/a\nKernelPageSize: 4 kB\n".bytes
  map[Int(position) % map.size] = byte
  _ = parse(map) catch _ { [] }
}

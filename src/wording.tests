expect bit_ranges(0) == "none"
expect bit_ranges(0x2ff_ffff_f000) == "12-39,41"
expect bit_ranges(u64.max_value()) == "0-63"

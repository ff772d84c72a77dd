// The regions, maps and windows that the examples start from.

import regionmap { Permissions, Region, RegionMap, Search, Source, read_write }

pub const top_page: u64 = 0xffff_ffff_ffff_f000

pub const from_top: Search = Search { lowest: 0x10_0000, highest: 0x7f_ffff }
pub const from_bottom: Search = Search { ..from_top, direction: :from_bottom }
pub const wide: Search = Search { lowest: 0x1_0000, highest: 0x7fff_ffff_ffff }
pub const everywhere: Search = Search { lowest: 0, highest: u64.max_value() }

// The region that `place` makes of the same arguments.
pub fn region(start: u64, size: u64, permissions: Permissions, source: Source) -> Region {
  Region { first: start, last: start + (size - 1), permissions, source }
}

// Its guard gap is a sixteenth of the default, so that several stacks fit in `from_top`'s window.
pub fn empty_map() -> RegionMap { RegionMap.new(guard_gap: 0x1_0000) }

// With the usual room, the stack's limit is 0x70_0000.
pub fn map_with_stack(room: u64 = 0xf_f000) -> RegionMap {
  var map = empty_map()
  map.place(0x7f_f000, 0x1000, read_write, :stack(room))
  map
}

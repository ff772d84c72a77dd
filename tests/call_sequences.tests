// Examples of how the calls bear on each other, each told as a few calls on one map.

import regionmap { Page, RegionMap, Search, read_only, read_write }
import ./fixtures { empty_map, from_top, map_with_stack, region }

test "a run of two regions grows into more of the last one, and shrinks back into the first" {
  var map = empty_map()
  zeros = region(0x10_0000, 0x1000, read_write, :zeros)
  map.place(0x10_0000, 0x1000, read_write, :zeros)
  map.place(0x10_1000, 0x1000, read_only, :file(3, 0))
  map.resize(0x10_0000, 0x2000, 0x4000)
  expect map.regions().list() == [zeros, region(0x10_1000, 0x3000, read_only, :file(3, 0))]
  expect map.fault(0x10_3000, :load)
    == :supply(Page { start: 0x10_3000, permissions: read_only, source: :file(3, 0x2000) })
  expect map.fault(0x10_3000, :store) == :refuse(:denied(read_only))

  map.resize(0x10_0000, 0x4000, 0x1000)
  expect map.regions().list() == [zeros]
}

test "a part of a region can't grow over the rest, and leaves a hole when it shrinks" {
  var map = empty_map()
  map.place(0x10_0000, 0x4000, read_write, :file(3, 0))
  expect map.resize(0x10_0000, 0x1000, 0x2000) fails :occupied(0x10_1000)

  map.resize(0x10_1000, 0x2000, 0x1000)
  lower = region(0x10_0000, 0x2000, read_write, :file(3, 0))
  upper = region(0x10_3000, 0x1000, read_write, :file(3, 0x3000))
  expect map.regions().list() == [lower, upper]
  expect map.regions(from: 0x10_1fff).list() == [lower, upper]
  expect map.regions(from: 0x10_2000).list() == [upper]
}

test "a move reports a hole before what's in its way, and splits the region that it replaces" {
  var map = empty_map()
  map.place(0x10_0000, 0x1000, read_write, :file(3, 0))
  map.place(0x20_0000, 0x3000, read_write, :file(4, 0))
  expect map.move(0x10_0000, 0x2000, to: 0x20_1000) fails :unmapped(0x10_1000)
  expect map.move(0x10_0000, 0x1000, to: 0x20_1000) fails :occupied(0x20_1000)

  map.move(0x10_0000, 0x1000, to: 0x20_1000, if_occupied: :replace)
  expect map.regions().list() == [
    region(0x20_0000, 0x1000, read_write, :file(4, 0)),
    region(0x20_1000, 0x1000, read_write, :file(3, 0)),
    region(0x20_2000, 0x1000, read_write, :file(4, 0x2000)),
  ]
}

test "a fault beneath a stack is judged by its limit, then the guard gap, then its permissions" {
  var map = map_with_stack()
  map.place(0x6f_8000, 0x1000, read_write, :zeros)
  expect map.fault(0x6f_f000, :fetch) == :refuse(:stack_overflow)
  expect map.fault(0x70_8fff, :fetch) == :refuse(:guard_gap)
  expect map.fault(0x70_9000, :fetch) == :refuse(:denied(read_write))
  expect map.fault(0x70_9000, :store)
    == :extend_stack(region(0x70_9000, 0xf_6000, read_write, :stack(0x9000)))
  expect map.region_at(0x7f_f000) == region(0x70_9000, 0xf_7000, read_write, :stack(0x9000))
}

test "with large pages and no guard gap, a stack overflows for one page, and searches use pages" {
  var map = RegionMap.new(page_size: 0x4000, guard_gap: 0)
  map.place(0x7f_c000, 0x4000, read_write, :stack(0x8000))
  expect map.fault(each(0x7f_3fff, 0x7f_0000), :store) == :refuse(:stack_overflow)
  expect map.fault(0x7e_ffff, :store) == :refuse(:unmapped)

  search = Search { ..from_top, alignment: 0x1000 }
  expect map.find(0x4000, search) == 0x7f_0000
  expect map.find(0x4000, search, hint: 0x30_3fff) == 0x30_0000
  expect map.find(0x1000, search) fails :unaligned(0x1000)
}

test "the middle of a region moves out of it to grow, and joins the region that it then continues" {
  var map = empty_map()
  map.place(0x20_0000, 0x3000, read_write, :file(3, 0))
  map.place(0x7f_f000, 0x1000, read_write, :file(3, 0x3000))
  expect map.resize_anywhere(0x20_1000, 0x1000, 0x2000, from_top) == 0x7f_d000
  expect map.regions().list() == [
    region(0x20_0000, 0x1000, read_write, :file(3, 0)),
    region(0x20_2000, 0x1000, read_write, :file(3, 0x2000)),
    region(0x7f_d000, 0x3000, read_write, :file(3, 0x1000)),
  ]
}

test "an aligned run overlaps its old page only if the window has no other aligned start" {
  var map = empty_map()
  map.place(0x7f_f000, 0x1000, read_write, :zeros)
  var forked = copy map
  aligned = Search { ..from_top, alignment: 0x20_0000 }
  narrow = Search { ..aligned, lowest: 0x50_0000 }
  expect map.resize_anywhere(0x7f_f000, 0x1000, 0x20_0000, aligned) == 0x40_0000
  expect forked.resize_anywhere(0x7f_f000, 0x1000, 0x20_0000, narrow) == 0x60_0000
}

test "a page that's moved just beneath a stack takes its room, until the page is removed" {
  var map = map_with_stack()
  map.place(0x10_0000, 0x1000, read_write, :file(3, 0))
  map.move(0x10_0000, 0x1000, to: 0x7f_e000)
  expect map.fault(0x7f_eff8, :store)
    == :supply(Page { start: 0x7f_e000, permissions: read_write, source: :file(3, 0) })
  expect map.fault(0x7f_d000, :store) == :refuse(:unmapped)
  expect map.find(0x1000, from_top) == 0x7f_d000

  map.remove(0x7f_e000, 0x1000)
  expect map.find(0x1000, from_top) == 0x6e_f000
}

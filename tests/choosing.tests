// Examples of the calls that choose their own address.

import regionmap { Direction, Region, Search, no_access, read_only, read_write }
import ./fixtures { empty_map, everywhere, from_bottom, from_top, map_with_stack, top_page, wide }

test "a search gives the highest or the lowest aligned start" {
  map = empty_map()
  expect map.find(0x2000, from_top) == 0x7f_e000
  expect map.find(0x2000, from_bottom) == 0x10_0000
  expect map.find(0x2000, Search { ..from_top, alignment: 0x20_0000 }) == 0x60_0000
  expect map.find(0x2000, Search { ..from_top, alignment: 1 }) == 0x7f_e000
}

test "a bad alignment is reported after a bad size, and before a lack of space" {
  (map, alignment) = (empty_map(), u64(each(0, 0x3000)))
  search = Search { ..from_top, alignment }
  expect map.find(each(0x2000, top_page), search) fails :bad_alignment(alignment)
  expect map.find(0, search) fails :empty
  expect map.find(0x800, search) fails :unaligned(0x800)
}

test "only the pages that are wholly inside a window count" {
  (map, direction) = (empty_map(), each(Direction.all))
  search = Search { lowest: 0x1001, highest: 0x3ffe, direction }
  expect map.find(0x1000, search) == 0x2000
  expect map.find(0x2000, search) fails :no_space
  expect map.find(0x1000, Search { lowest: 0x8000, highest: 0x1fff, direction }) fails :no_space
}

test "a search reaches both ends of the address space" {
  expect empty_map().find(0x1000, everywhere) == top_page
  expect empty_map().find(0x1000, Search { ..everywhere, direction: :from_bottom }) == 0
}

test "a stack with no limit keeps the whole hole beneath it, and no other" {
  var map = map_with_stack(room: 0x7f_f000)
  expect map.find(0x1000, from_top) fails :no_space
  map.place(0x40_0000, 0x1000, no_access, :zeros)
  expect map.find(0x1000, from_top) == 0x3f_f000
  map.remove(0x7f_f000, 0x1000)
  expect map.find(0x1000, from_top) == 0x7f_f000
}

test "a page isn't spare if a stack keeps even one of its bytes" {
  expect map_with_stack(room: 0xf_f000).find(0x1000, from_top) == 0x6e_f000
  expect map_with_stack(room: 0xf_f001).find(0x1000, from_top) == 0x6e_e000
}

test "pages are placed beneath a stack's room and gap, and join there" {
  var map = map_with_stack()
  expect map.place_anywhere(0x2000, read_write, :zeros, from_top) == 0x6e_e000
  expect map.place_anywhere(0x2000, read_write, :zeros, from_top) == 0x6e_c000
  expect map.region_count() == 2
  expect map.fault(0x70_0000, :store) is :extend_stack(added) and added.first == 0x70_0000
  expect map.find(0x1000, from_top) == 0x6e_b000
}

test "each stack that's placed anywhere can grow to its limit" {
  var map = map_with_stack()
  expect map.place_anywhere(0x1000, read_write, :stack(0x2_0000), from_top) == 0x6e_f000
  expect map.place_anywhere(0x1000, read_write, :stack(0x2_0000), from_top) == 0x6b_e000
  expect map.place_anywhere(0x1000, read_write, :stack(0x2_0000), from_bottom) == 0x13_0000
  for limit in [0x70_0000, 0x6c_f000, 0x69_e000, 0x11_0000] {
    expect map.fault(u64(limit), :store) is :extend_stack(_)
  }
}

test "a stack's room and gap need whole pages of the window" {
  var map = empty_map()
  search = Search { ..from_bottom, lowest: 0x10_0001 }
  expect map.place_anywhere(0x1000, read_write, :stack(1), search) == 0x11_2000
}

test "a stack may need the whole address space, but no more" {
  var map = empty_map()
  (room, search) = (top_page - 0x1_0000, Search { ..everywhere, direction: each(Direction.all) })
  expect map.place_anywhere(0x1000, read_write, :stack(room + 1), search) fails :no_space
  expect map.place_anywhere(0x1000, read_write, :stack(room), search) == top_page
}

test "placing anywhere reports a bad alignment, then its offsets, and then a lack of space" {
  var map = empty_map()
  nowhere = Search { lowest: 1, highest: 0 }
  misaligned = Search { ..nowhere, alignment: 3 }
  expect map.place_anywhere(
    0x2000,
    read_write,
    :file(3, top_page),
    misaligned,
  ) fails :bad_alignment(3)
  expect map.place_anywhere(0x2000, read_write, :file(3, top_page), nowhere) fails :offset_overflow
  expect map.place_anywhere(0x1000, read_write, :file(3, top_page), nowhere) fails :no_space
  expect map.region_count() == 0
}

test "a run grows in place while it can, and then moves with its bytes" {
  var map = empty_map()
  map.place(0x20_0000, 0x2000, read_only, :file(3, 0))
  map.place(0x20_3000, 0x1000, read_write, :zeros)
  expect map.resize_anywhere(0x20_0000, 0x2000, 0x3000, from_top) == 0x20_0000
  expect map.resize_anywhere(0x20_0000, 0x3000, 0x4000, from_top) == 0x7f_c000
  expect map.fault(0x7f_f000, :load) is :supply(page) and page.source == :file(3, 0x3000)
  expect map.fault(0x20_0000, :load) == :refuse(:unmapped)
}

test "a run moves clear of its old pages, and then grows back over them" {
  var map = empty_map()
  expect map.place_anywhere(0x1000, read_only, :file(3, 0), from_top) == 0x7f_f000
  expect map.resize_anywhere(0x7f_f000, 0x1000, 0x2000, from_top) == 0x7f_d000
  expect map.resize_anywhere(0x7f_d000, 0x2000, 0x3000, from_top) == 0x7f_d000
  expect map.resize_anywhere(0x7f_d000, 0x3000, 0x4000, from_top) == 0x7f_9000
  expect map.fault(0x7f_c000, :load) is :supply(page) and page.source == :file(3, 0x3000)
  expect map.fault(0x7f_d000, :load) == :refuse(:unmapped)
}

test "a buffer that grows to 256 MiB, a page at a time, moves 16 times" {
  var map = empty_map(), moves = 0
  var start = map.place_anywhere(0x1000, read_write, :zeros, wide)
  for size in 0x1000..256 << 20 by 0x1000 {
    next = map.resize_anywhere(start, u64(size), u64(size + 0x1000), wide)
    if next != start { moves += 1 }
    start = next
  }

  expect moves == 16 and start == 0x7fff_e000_1000
}

test "a buffer that keeps growing is relocated by less than twice its final size" (
  first_pages: u8,
  step_pages: u8,
  alignment_bits: u8,
) {
  direction = each(Direction.all)
  search = Search { ..wide, alignment: u64(1) << (alignment_bits % 32), direction }
  step = (u64(step_pages) + 1) * 0x1000
  var map = empty_map(), size = (u64(first_pages) + 1) * 0x1000, relocated: u64 = 0
  var start = map.place_anywhere(size, read_write, :zeros, search)
  for _ in 0..200 {
    next = map.resize_anywhere(start, size, size + step, search)
    if next != start { relocated += size }
    start = next
    size += step
    expect relocated < 2 * size
  }
}

test "from the bottom too, a run overlaps its old pages only if it has to" {
  var map = empty_map()
  map.place(0x10_1000, 0x2000, read_write, :zeros)
  var forked = copy map
  expect map.resize_anywhere(0x10_1000, 0x1000, 0x2000, from_bottom) == 0x10_3000
  narrow = Search { ..from_bottom, highest: 0x10_3fff }
  expect forked.resize_anywhere(0x10_1000, 0x1000, 0x2000, narrow) == 0x10_0000
}

test "a run of two regions may move onto its own pages, or else stays as it was" {
  var map = empty_map()
  search = Search { lowest: 0x10_0000, highest: 0x10_3fff }
  map.place(0x10_2000, 0x1000, read_write, :zeros)
  map.place(0x10_3000, 0x1000, read_only, :file(3, 0))
  before = map.regions().list()
  expect map.resize_anywhere(0x10_2000, 0x2000, 0x5000, search) fails :no_space
  expect map.regions().list() == before
  expect map.resize_anywhere(0x10_2000, 0x2000, 0x4000, search) == 0x10_0000
  expect map.regions().list() == [
    Region { first: 0x10_0000, last: 0x10_0fff, permissions: read_write, source: :zeros },
    Region { first: 0x10_1000, last: 0x10_3fff, permissions: read_only, source: :file(3, 0) },
  ]
}

test "a run moves rather than take a stack's room, and a stack never moves" {
  var map = map_with_stack()
  map.place(0x7f_e000, 0x1000, read_write, :zeros)
  expect map.resize_anywhere(0x7f_e000, 0x2000, 0x3000, from_top) fails :no_space
  expect map.resize_anywhere(0x7f_e000, 0x1000, 0x2000, from_top) == 0x6e_e000
  expect map.resize_anywhere(0x6e_e000, 0x2000, 0x3000, from_top) == 0x6e_b000
  expect map.resize_anywhere(0x7f_f000, 0x1000, 0x2000, from_top) fails :no_space
}

test "with a window of just the added pages, a heap grows only in place and keeps a stack's room" {
  var map = map_with_stack(), alone = empty_map()
  added = Search { lowest: 0x6f_0000, highest: 0x7e_efff, direction: each(Direction.all) }
  map.place(0x6e_f000, 0x1000, read_write, :zeros)
  before = map.regions().list()
  expect map.resize_anywhere(0x6e_f000, 0x1000, 0x10_0000, added) fails :no_space
  expect map.regions().list() == before
  expect map.decide(0x70_0000, :store) is :extend_stack(_)

  // A plain resize takes the room.
  map.resize(0x6e_f000, 0x1000, 0x10_0000)
  expect map.decide(0x70_0000, :store) is :supply(_)

  alone.place(0x6e_f000, 0x1000, read_write, :zeros)
  expect alone.resize_anywhere(0x6e_f000, 0x1000, 0x10_0000, added) == 0x6e_f000
  expect alone.region_at(0x6e_f000)?.last == 0x7e_efff
}

test "a run moves from the top of the address space, but not if its offsets run out" {
  var map = empty_map()
  map.place(top_page, 0x1000, read_write, :zeros)
  map.place(0x7f_f000, 0x1000, read_write, :file(3, top_page))
  before = map.regions().list()
  expect map.resize_anywhere(0x7f_f000, 0x1000, 0x2000, from_top) fails :offset_overflow
  expect map.resize_anywhere(0x7f_f000, 0x1000, 0x80_0000, from_top) fails :no_space
  expect map.regions().list() == before
  expect map.resize_anywhere(top_page, 0x1000, 0x2000, from_top) == 0x7f_d000
}

test "only added pages have to be in the window, and only a moved start has to be aligned" {
  var map = empty_map()
  map.place(0xf_f000, 0x1000, read_write, :zeros)
  aligned = Search { ..from_top, alignment: 0x20_0000 }
  nowhere = Search { lowest: 1, highest: 0 }
  expect map.resize_anywhere(0xf_f000, 0x1000, 0x3000, aligned) == 0xf_f000
  expect map.resize_anywhere(0xf_f000, 0x3000, 0x3000, nowhere) == 0xf_f000
  expect map.resize_anywhere(0xf_f000, 0x3000, 0x2000, nowhere) == 0xf_f000
  expect map.region_at(0xf_f000)?.last == 0x10_0fff
}

test "resizing anywhere reports a bad range, a bad alignment, a hole, and then a lack of space" {
  var map = empty_map()
  (nowhere, new_size) = (Search { lowest: 1, highest: 0 }, u64(each(0x1000, 0x2000, 0x3000)))
  misaligned = Search { ..nowhere, alignment: 3 }
  expect map.resize_anywhere(top_page, 0x2000, new_size, misaligned) fails :address_overflow
  expect map.resize_anywhere(0x1000, 0x2000, 0, misaligned) fails :empty
  expect map.resize_anywhere(0x1000, 0x2000, new_size, misaligned) fails :bad_alignment(3)
  expect map.resize_anywhere(0x1000, 0x2000, new_size, nowhere) fails :unmapped(0x1000)
}

test "a stack grows in place, unless that's in the guard gap above another region" {
  var map = map_with_stack()
  expect map.resize_anywhere(0x7f_f000, 0x1000, 0x2000, everywhere) == 0x7f_f000
  map.place(0x7f_e000, 0x1000, read_write, :zeros)
  expect map.resize_anywhere(0x7f_f000, 0x2000, 0x3000, everywhere) fails :guard_gap
}

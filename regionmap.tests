import ./tests/fixtures { region, top_page }

fn map_of(regions: [Region], guard_gap: u64 = 0x10_0000) -> RegionMap {
  var map = RegionMap.new(guard_gap: guard_gap)
  for each in regions {
    map.place(each.first, each.last - each.first + 1, each.permissions, each.source)
  }

  map
}

test "a map has pages of 4096 bytes and a guard gap of 1 MiB, unless it's told otherwise" {
  map = RegionMap.new()
  expect map.page_size == 4096 and map.guard_gap == 0x10_0000
}

test "a hole splits a region, and filling it joins the region again" {
  whole = region(0x1000, 0x5000, read_only, :file(3, 0x200))
  var map = map_of([whole])
  map.remove(0x2000, 0x2000)
  expect map.regions().list() == [
    region(0x1000, 0x1000, read_only, :file(3, 0x200)),
    region(0x4000, 0x2000, read_only, :file(3, 0x3200)),
  ]

  map.place(0x2000, 0x2000, read_only, :file(3, 0x1200))
  expect map.regions().list() == [whole]
}

test "mapped pages are replaced only on request" {
  var map = map_of([region(0x2000, 0x2000, read_only, :zeros)])
  expect map.place(0x1000, 0x2000, read_write, :zeros) fails :occupied(0x2000)
  map.place(0x1000, 0x2000, read_write, :zeros, if_occupied: :replace)
  expect map.regions().list()
    == [region(0x1000, 0x2000, read_write, :zeros), region(0x3000, 0x1000, read_only, :zeros)]
}

test "a bad range is rejected, and says why" {
  var map = RegionMap.new()
  expect map.place(0x1001, 0x1000, read_only, :zeros) fails :unaligned(0x1001)
  expect map.place(0x1000, 0x800, read_only, :zeros) fails :unaligned(0x800)
  expect map.remove(0x1000, 0) fails :empty
  expect map.remove(top_page, 0x2000) fails :address_overflow
  expect map.place(0, 0x1000, read_only, :file(1, top_page + 1)) fails :offset_overflow
  expect map.region_count() == 0
}

test "one region can cover the whole address space" {
  var map = RegionMap.new()
  map.place(0, top_page, read_only, :file(1, 0))
  map.place(top_page, 0x1000, read_only, :file(1, top_page))
  expect map.region_count() == 1
  expect map.region_at(last_address)?.source_at(last_address) == :file(1, last_address)
}

fn message(error: Error) -> Text { "{error}" }

test message {
  :unaligned(0x801) => "0x801 isn't a multiple of the page size"
  :empty            => "the size is zero"
  :address_overflow => "the pages run past the top of the address space"
  :offset_overflow  => "the source's offsets don't fit in 64 bits"
  :occupied(0x2000) => "0x2000 is already mapped"
  :unmapped(0x2000) => "0x2000 isn't mapped"
  :guard_gap        => "growing would leave a stack closer than the guard gap to the region below it"
  :bad_alignment(3) => "the alignment 0x3 isn't a power of two"
  :no_space         => "there's no space for the pages in the window"
}

test "protecting the middle of a region splits it, and undoing that joins it" {
  whole = region(0x1000, 0x3000, read_write, :file(3, 0))
  var map = map_of([whole])
  map.protect(0x2000, 0x1000, no_access)
  expect map.regions().list() == [
    region(0x1000, 0x1000, read_write, :file(3, 0)),
    region(0x2000, 0x1000, no_access, :file(3, 0x1000)),
    region(0x3000, 0x1000, read_write, :file(3, 0x2000)),
  ]

  map.protect(0x1000, 0x3000, read_write)
  expect map.regions().list() == [whole]
}

test "protecting across a hole changes nothing" {
  regions = [region(0x1000, 0x1000, read_only, :zeros), region(0x3000, 0x1000, read_only, :zeros)]
  var map = map_of(regions)
  expect map.protect(0x1000, 0x3000, read_write) fails :unmapped(0x2000)
  expect map.regions().list() == regions
}

test "moved pages show the same bytes, and join what they continue" {
  var map = map_of([
    region(0x1000, 0x3000, read_only, :file(3, 0)),
    region(0x8000, 0x1000, read_only, :file(3, 0x2000)),
  ])

  map.move(0x2000, 0x1000, to: 0x7000)
  expect map.regions().list() == [
    region(0x1000, 0x1000, read_only, :file(3, 0)),
    region(0x3000, 0x1000, read_only, :file(3, 0x2000)),
    region(0x7000, 0x2000, read_only, :file(3, 0x1000)),
  ]
}

test "pages may move onto themselves, but onto others only on request" {
  code = region(0x1000, 0x1000, read_execute, :file(3, 0))
  heap = region(0x2000, 0x1000, read_write, :zeros)
  var map = map_of([code, heap, region(0x4000, 0x1000, no_access, :zeros)])
  map.move(0x1000, 0x2000, to: 0x2000)
  expect map.move(0x2000, 0x2000, to: 0x3000) fails :occupied(0x4000)
  expect map.move(0x2000, 0x2000, to: top_page) fails :address_overflow
  map.move(0x2000, 0x2000, to: 0x3000, if_occupied: :replace)
  expect map.regions().list() == [code.moved_to(0x3000), heap.moved_to(0x4000)]
}

test "a region grows into more of its file, up to a neighbor, and shrinks again" {
  start = region(0x1000, 0x1000, read_only, :file(3, 0))
  neighbor = region(0x4000, 0x1000, read_only, :file(3, 0x3000))
  var map = map_of([start, neighbor])
  expect map.resize(0x1000, 0x1000, 0x4000) fails :occupied(0x4000)
  map.resize(0x1000, 0x1000, 0x3000)
  expect map.regions().list() == [region(0x1000, 0x4000, read_only, :file(3, 0))]
  map.resize(0x1000, 0x3000, 0x1000)
  expect map.regions().list() == [start, neighbor]
}

test "a region can't grow past the last address or the last offset, or shrink to nothing" {
  var map = map_of([
    region(0, 0x1000, read_only, :file(3, top_page)),
    region(top_page, 0x1000, read_only, :zeros),
  ])

  expect map.resize(0, 0x1000, 0x2000) fails :offset_overflow
  expect map.resize(top_page, 0x1000, 0x2000) fails :address_overflow
  expect map.resize(top_page, 0x1000, 0) fails :empty
}

test "a fault yields its page's offset in the file, or says why not" {
  map = map_of([region(0x1000, 0x3000, read_execute, :file(3, 0x200))])
  page = Page { start: 0x3000, permissions: read_execute, source: :file(3, 0x2200) }
  expect map.decide(each(0x3000, 0x3fff), each(:load, :fetch)) == :supply(page)
  expect map.decide(0x3000, :store) == :refuse(:denied(read_execute))
  expect map.decide(each(0, 0xfff, 0x4000, last_address), :load) == :refuse(:unmapped)
}

fn supplied_accesses(permissions: Permissions) -> List<Access> {
  map = map_of([region(0x1000, 0x1000, permissions, :zeros)])
  Access.all.filter(access => map.decide(0x1000, access) is :supply(_))
}

test supplied_accesses {
  no_access    => []
  read_only    => [:load]
  read_write   => [:load, :store]
  read_execute => [:load, :fetch]
}

test "a stack grows down to the guard gap and no further" {
  neighbor = region(0x1000, 0x1000, each(read_write, no_access), each(:zeros, :stack(0)))
  var map = map_of([neighbor, region(0x20_0000, 0x1000, read_write, :stack(0x80_0000))])
  expect map.fault(0x10_1fff, :store) == :refuse(:guard_gap)
  expect map.fault(0x10_2000, :fetch) == :refuse(:denied(read_write))
  expect map.fault(0x10_2008, :store)
    == :extend_stack(region(0x10_2000, 0xf_e000, read_write, :stack(0x70_2000)))

  expect map.fault(0x10_1fff, :store) == :refuse(:guard_gap)
  expect map.regions().list()
    == [neighbor, region(0x10_2000, 0xf_f000, read_write, :stack(0x70_2000))]
}

test "a stack keeps its limit when it's split and moved" {
  var map = map_of([region(0x40_0000, 0x3000, read_write, :stack(0x2000))])
  map.protect(0x40_1000, 0x1000, read_only)
  map.move(0x40_0000, 0x3000, to: 0x80_0000)
  expect map.fault(0x7f_e000, :store) is :extend_stack(_)
  expect map.fault(each(0x7f_dfff, 0x6f_e000), :store) == :refuse(:stack_overflow)
  expect map.fault(each(0x6f_dfff, 0), :store) == :refuse(:unmapped)
}

test "a stack can't be resized into the guard gap either" {
  var map = map_of([region(0, 0x1000, read_only, :zeros)])
  map.place(0xf_f000, 0x1000, read_write, :stack(0))
  expect map.resize(0xf_f000, 0x1000, 0x2000) fails :guard_gap
  map.move(0xf_f000, 0x1000, to: 0x10_0000)
  map.resize(0x10_0000, 0x1000, 0x2000)
  expect map.region_at(0x10_1000) == region(0x10_0000, 0x2000, read_write, :stack(0))
}

test "the widest guard gap doesn't wrap around" {
  var map = RegionMap.new(guard_gap: last_address)
  map.place(top_page, 0x1000, read_write, :stack(top_page))
  expect map.decide(0, :load) == :extend_stack(region(0, top_page, read_write, :stack(0)))
  map.place(0x1000, 0x1000, read_write, :zeros)
  expect map.fault(top_page - 1, :load) == :refuse(:guard_gap)
}

test "only the region just above a hole decides what a fault there means" {
  var map = map_of([region(0x100_0000, 0x1000, read_write, :stack(0x10_0000))])
  expect map.decide(0xf0_0000, :store) is :extend_stack(_)
  expect map.decide(0xef_ffff, :store) == :refuse(:stack_overflow)
  map.place(0xf8_0000, 0x1000, read_write, :zeros)
  expect map.decide(each(0xf0_0000, 0xef_ffff), :store) == :refuse(:unmapped)
}

test "a stack grows only by the whole pages that fit in its room" {
  map = map_of([region(0x10_0000, 0x1000, read_write, :stack(0x1800))])
  expect map.decide(0xf_f000, :store)
    == :extend_stack(region(0xf_f000, 0x1000, read_write, :stack(0x800)))
  expect map.decide(0xf_efff, :store) == :refuse(:stack_overflow)
}

test "a stack with no limit grows to address 0, unless a region is in the way" {
  var map = RegionMap.new()
  expect map.place(0x40_0000, 0x1000, read_write, :stack(last_address)) fails :offset_overflow
  map.place(0x40_0000, 0x1000, read_write, :stack(0x40_0000))
  expect map.decide(0, :store) == :extend_stack(region(0, 0x40_0000, read_write, :stack(0)))
  map.place(0, 0x1000, no_access, :zeros)
  expect map.decide(0, :store) == :refuse(:denied(no_access))
  expect map.decide(0x1000, :store) == :refuse(:guard_gap)
}

test "one piece of a stack keeps out of the guard gap above another" {
  stack = region(0x40_0000, 0x4000, read_write, :stack(0x10_0000))
  var punched = map_of([stack]), protected = map_of([stack])
  punched.remove(0x40_1000, 0x1000)
  expect punched.fault(0x40_1000, :store) == :refuse(:guard_gap)
  protected.protect(0x40_0000, 0x1000, no_access)
  expect protected.resize(0x40_0000, 0x4000, 0x5000) fails :guard_gap
}

const heap_page: Region = region(0x10_0000, 0x1000, read_write, :zeros)
const stack_page: Region = region(0x30_0000, 0x1000, read_write, :stack(0x10_0000))

test "a heap can't be resized right up to a stack, which can then still grow" {
  var map = map_of([heap_page, stack_page])
  expect map.resize(0x10_0000, 0x1000, 0x20_0000) fails :guard_gap
  expect map.regions().list() == [heap_page, stack_page]
  expect map.fault(0x2f_fff8, :store)
    == :extend_stack(region(0x2f_f000, 0x1000, read_write, :stack(0xf_f000)))
}

test "a heap grows until exactly the guard gap is left, whatever its or the stack's permissions" {
  heap = Region { ..heap_page, permissions: each(read_write, no_access) }
  stack = Region { ..stack_page, permissions: each(read_write, no_access) }
  var map = map_of([heap, stack])
  expect map.resize(0x10_0000, 0x1000, 0x10_1000) fails :guard_gap
  expect map.resize(0x10_0000, 0x1000, 0x20_1000) fails :occupied(0x30_0000)
  map.resize(0x10_0000, 0x1000, 0x10_0000)
  expect map.regions().list() == [Region { ..heap, last: 0x1f_ffff }, stack]
}

test "the gap is measured to where a stack begins now" {
  var map = map_of([heap_page, region(0x30_0000, 0x1000, read_write, :stack(0x20_0000))])
  expect map.fault(0x28_0000, :store) is :extend_stack(_)
  expect map.resize(0x10_0000, 0x1000, 0x8_1000) fails :guard_gap
  map.resize(0x10_0000, 0x1000, 0x8_0000)
}

test "a heap may grow right up to a region that lies between it and a stack" {
  var map = map_of([heap_page, stack_page, region(0x2f_f000, 0x1000, no_access, :zeros)])
  map.resize(0x10_0000, 0x1000, 0x1f_f000)
  expect map.region_at(0x10_0000)?.last == 0x2f_efff
}

test "pages that were placed in the gap can't grow, but may keep their size or shrink" {
  var map = map_of([stack_page, region(0x2f_0000, 0x2000, read_only, :file(3, 0))])
  expect map.resize(0x2f_0000, 0x2000, 0x3000) fails :guard_gap
  map.resize(0x2f_0000, 0x2000, 0x2000)
  map.resize(0x2f_0000, 0x2000, 0x1000)
  expect map.regions().list() == [region(0x2f_0000, 0x1000, read_only, :file(3, 0)), stack_page]
}

test "resizing refills a hole in a stack, even one whose limit is below address 0" {
  stack = region(0x40_0000, 0x4000, read_write, :stack(each(0x1_0000, 0x80_0000)))
  var map = map_of([stack])
  map.remove(0x40_1000, 0x1000)
  map.resize(0x40_0000, 0x1000, 0x2000)
  expect map.regions().list() == [stack]
}

test "a stack can't be resized toward one with another limit" {
  var map = map_of([
    region(0x40_0000, 0x1000, read_write, :stack(0x1_0000)),
    region(0x40_2000, 0x2000, read_write, :stack(0x1_0000)),
  ])

  expect map.resize(0x40_0000, 0x1000, 0x2000) fails :guard_gap
}

test "stacks with no limit are one stack, whatever their permissions" {
  var map = map_of([
    region(0x40_0000, 0x1000, each(read_write, no_access), :stack(0x40_0000)),
    region(0x80_0000, 0x1000, read_write, :stack(0x80_0000)),
  ])

  map.resize(0x40_0000, 0x1000, 0x40_0000)
  expect map.region_at(0x7f_ffff)?.first == 0x40_0000
}

test "stacks with no limit are told apart by giving one more room" {
  var map = map_of([
    region(0x40_0000, 0x1000, read_write, :stack(0x40_0001)),
    region(0x80_0000, 0x1000, read_write, :stack(0x80_0000)),
  ])

  expect map.resize(0x40_0000, 0x1000, 0x40_0000) fails :guard_gap
  expect map.decide(0, :store) is :extend_stack(_)
}

test "a hole in a stack isn't refilled in the guard gap above another region" {
  var map = map_of([
    region(0x3f_0000, 0x1000, read_write, :zeros),
    region(0x40_0000, 0x4000, read_write, :stack(0x1_0000)),
  ])

  map.remove(0x40_1000, 0x1000)
  expect map.resize(0x40_0000, 0x1000, 0x2000) fails :guard_gap
}

test "a guard gap of 0 keeps nothing free beneath a stack, and one of 1 keeps a page" {
  var no_gap = map_of([heap_page, stack_page], guard_gap: 0)
  no_gap.resize(0x10_0000, 0x1000, 0x20_0000)

  var one_byte = map_of([heap_page, stack_page], guard_gap: 1)
  expect one_byte.resize(0x10_0000, 0x1000, 0x20_0000) fails :guard_gap
  one_byte.resize(0x10_0000, 0x1000, 0x1f_f000)
}

test "the gap is reported after a bad range or a hole, and before running out of offsets" {
  var map = map_of([region(0x2f_0000, 0x1000, read_only, :file(3, top_page)), stack_page])
  expect map.resize(0x2f_0000, 0x1000, 0x2001) fails :unaligned(0x2001)
  expect map.resize(0x2e_f000, 0x2000, 0x3000) fails :unmapped(0x2e_f000)
  expect map.resize(0x2f_0000, 0x1000, 0x2000) fails :guard_gap
}

// Runs each call across a million regions at once, in a built program. The regions come in rising
// and in falling order, so a tree that lost its balance would take hours.

import regionmap { RegionMap, Search, read_only, read_write }
import ./support/checks { check }

const count = 1_000_000
const page: u64 = 4096
const size: u64 = u64(count) * page

fn check_faults(edit map: RegionMap, base: u64) {
  for i in 0..count {
    offset = u64(i) * page
    fault = map.fault(base + offset + 8, :load)
    check(fault is :supply(found) and found.source == :file(1, offset), "a page keeps its offset")
  }
}

fn main() {
  for is_rising in [true, false] {
    var map = RegionMap.new()
    for i in 0..count {
      offset = u64(if is_rising { i } else { count - 1 - i }) * page
      map.place(offset, page, if i % 2 == 0 { read_only } else { read_write }, :file(1, offset))
    }

    check(map.region_count() == count, "pages with different permissions stay apart")
    check_faults(edit map, 0)

    map.move(0, size, to: page)
    check(map.region_count() == count and map.region_at(0) is none, "every region moved")
    check_faults(edit map, page)

    var forked = copy map
    forked.resize(page, size, page)
    check(forked.region_count() == 1 and map.region_count() == count, "only the copy shrank")

    forked = copy map
    search = Search { lowest: 0, highest: size + page - 1 }
    check(forked.resize_anywhere(page, size, size + page, search) == 0, "the run moved to grow")
    check_faults(edit forked, 0)

    map.protect(page, size, read_only)
    check(map.region_count() == 1, "the regions joined")
    check_faults(edit map, page)
  }
}

// The lemmas behind the claims about faults and edits. A user needn't read them.

part of regionmap

proof fn multiples_add(a: Int, b: Int, page_size: PageSize) {
  require a >= 0 and b >= 0

  claim if is_multiple(a, page_size) { is_multiple(a + b, page_size) == is_multiple(b, page_size) }
}

// No region begins or ends partway through a page.
proof fn no_boundary_in_page(map: RegionMap, page: u64, address: u64) {
  require page % map.page_size == 0 and page <= address < page + map.page_size

  claim is_multiple(page, map.page_size)
  claim every region: Region {
    if map.has(region) {
      not page < region.first <= address and not page <= region.last < address
    }
  }
}

// Free pages that would join the region above them show lower bytes of its source.
proof fn joins_what_is_next(map: RegionMap, added: Region) {
  require map.tree.is_clear(added.first, added.last)
  require any upper: Region { map.has(upper) and should_join(added, upper) }

  claim every ours: u64 {
    every next: Region {
      if added.byte_at(ours) is some(byte)
          and map.has(next)
          and ours < next.first
          and map.is_free(ours, next.first) {
        is_further(byte.source, next.first - ours, next.source)
      }
    }
  }

  prove map.byte_at(added.last + 1) is not none
}

proof fn multiple_moves(address: Int, from: u64, to: u64, page_size: PageSize) {
  require is_multiple(address, page_size)
    and is_multiple(from, page_size)
    and is_multiple(to, page_size)
    and from <= address

  claim is_multiple(address - from + to, page_size)
}

proof fn free_is_clear(map: RegionMap, first: u64, last: u64) {
  require first <= last and map.is_free(first, last + 1)

  claim map.tree.is_clear(first, last)

  prove every region: Region {
    if map.has(region) and first <= region.last {
      map.byte_at(max(first, region.first)) is not none
    }
  }
}

// What a fault means, given the regions around it.

import ./regions { Access, Permissions, Region, Source, is_further }

pub type PageSize = u64 where it.is_power_of_two()

// What belongs at the page that begins at `start`.
pub data Page { start: u64, permissions: Permissions, source: Source }

pub type Refusal =
  | unmapped
  // The page has these permissions, which don't allow the access.
  | denied(Permissions)

pub type Fault =
  // Fill this page from its source, and try the access again.
  | supply(Page)
  | refuse(Refusal)

pub fn page_start(address: u64, page_size: PageSize) -> u64 {
  claim result % page_size == 0 and result <= address < result + page_size

  address & ~(page_size - 1)
}

pub fn in_region(region: Region, page: u64, access: Access) -> Fault {
  require region.has(page)

  claim if region.permissions.allow(access) {
    result is :supply(found)
      and found.start == page
      and found.permissions == region.permissions
      and is_further(region.source, page - region.first, found.source)
  } else {
    result == :refuse(:denied(region.permissions))
  }

  if not region.permissions.allow(access) { return :refuse(:denied(region.permissions)) }
  :supply(Page { start: page, permissions: region.permissions, source: region.source_at(page) })
}

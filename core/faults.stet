// What a fault means, given the regions around it.

import ./regions { Access, Permissions, Region, Source, is_further, should_join }

pub type PageSize = u64 where it.is_power_of_two()

// What belongs at the page that begins at `start`.
pub data Page { start: u64, permissions: Permissions, source: Source }

pub type Refusal =
  | unmapped
  // The page has these permissions, which don't allow the access.
  | denied(Permissions)
  // A stack would have had to grow into the guard gap above another region.
  | guard_gap
  // The page is just below where a stack runs out of room: within a guard gap of it, or one page.
  | stack_overflow

pub type Fault =
  // Fill this page from its source, and try the access again.
  | supply(Page)
  // A stack grows down by these pages of zeros. The first of them is the one that faulted.
  | extend_stack(Region)
  | refuse(Refusal)

pub fn in_region(region: Region, page: u64, access: Access) -> Fault {
  require region.has(page)

  claim if region.permissions.allow(access) {
    result is :supply(found)
      and found.start == page
      and found.permissions == region.permissions
      and is_further(region.source, page - region.first, found.source)
  } else {
    result == :refuse(:denied(region.permissions))
  }

  if not region.permissions.allow(access) { return :refuse(:denied(region.permissions)) }
  :supply(Page { start: page, permissions: region.permissions, source: region.source_at(page) })
}

// Whether an address is in the guard gap above the nearest region below it.
pub fn is_guarded(address: u64, below: Region?, guard_gap: u64) -> Bool {
  require not (below is some(region) and address <= region.last)

  claim result == (below is some(region) and address < region.last + 1 + guard_gap)

  below is some(region) and address - region.last <= guard_gap
}

// For a page that isn't mapped, between the nearest regions below and above it.
pub fn in_hole(
  below: Region?,
  above: Region,
  page: u64,
  access: Access,
  page_size: PageSize,
  guard_gap: u64,
) -> Fault {
  require page < above.first, not (below is some(region) and page <= region.last)

  spec is_stack = above.source is :stack(_)
  spec floor = if above.source is :stack(room) { above.first - room } else { above.first }
  spec too_close = below is some(region) and page < region.last + 1 + guard_gap
  spec allowed = above.permissions.allow(access)

  claim (result is :extend_stack(_)) == (page >= floor and not too_close and allowed)
  claim (result == :refuse(:denied(above.permissions)))
    == (page >= floor and not too_close and not allowed)
  claim (result == :refuse(:guard_gap)) == (page >= floor and too_close)
  claim (result == :refuse(:stack_overflow))
    == (is_stack and floor - max(guard_gap, page_size) <= page < floor)
  claim (result == :refuse(:unmapped)) == (not is_stack or page < floor - max(guard_gap, page_size))

  // Only a stack grows, by just enough, and it stays the same stack with the same limit.
  claim if result is :extend_stack(added) {
    is_stack and added.first == page and should_join(added, above)
  }

  // Whatever a stack gains is more than a guard gap away from every byte of its neighbor.
  claim if result is :extend_stack(added) and below is some(neighbor) {
    every ours: u64 {
      every theirs: u64 {
        if added.has(ours) and neighbor.has(theirs) { ours - theirs > guard_gap }
      }
    }
  }

  :stack(room) = above.source else return :refuse(:unmapped)
  growth = above.first - page
  if growth > room {
    return :refuse(
      if growth - room <= max(guard_gap, page_size) { :stack_overflow } else { :unmapped }
    )
  }

  if is_guarded(page, below, guard_gap) { return :refuse(:guard_gap) }
  if not above.permissions.allow(access) { return :refuse(:denied(above.permissions)) }
  :extend_stack(Region {
    ..above,
    first: page,
    last: above.first - 1,
    source: :stack(room - growth),
  })
}

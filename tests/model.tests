// A slow, plain version of the map, which has no regions and no tree: just a list that says what
// each page shows. It calls none of the package's code, and its arithmetic is too wide to overflow.

import regionmap { Access, Error, Fault, IfOccupied, Page, Permissions, Region, Search, Source }

pub data Entry { permissions: Permissions, source: Source }

// Covers the pages from the address `base` up. Its methods count in those pages.
pub data Model { base: u64, page_size: u64, guard_gap: u64, pages: List<Entry?> }

pub fn Model.address(self, page: Int) -> u64 { @base + u64(page) * @page_size }

// The byte that lies some way after (or before) another in its source, if there is one.
pub fn shifted(source: Source, bytes: i128) -> Source? {
  match source {
    :zeros => :zeros
    :file(file, offset) => :file(file, try u64.of(i128(offset) + bytes))
    :stack(room) => :stack(try u64.of(i128(room) + bytes))
  }
}

// Whether a page is in the same region as the one below it.
fn Model.continues(self, page: Int) -> Bool {
  if page == 0 { return false }
  lower = @pages[page - 1] else return false
  upper = @pages[page] else return false
  lower.permissions == upper.permissions and shifted(lower.source, @page_size) == upper.source
}

pub fn Model.regions(self) -> List<Region> {
  var regions = List<Region>()
  for page, entry in @pages {
    Entry { permissions, source } = entry else continue
    last = @address(page) + (@page_size - 1)
    if @continues(page) {
      regions[regions.size - 1].last = last
    } else {
      regions.push(Region { first: @address(page), last, permissions, source })
    }
  }

  regions
}

fn Model.check_free(self, start: Int, end: Int) fails Error {
  for page in start..end {
    if @pages[page] is not none { fail :occupied(@address(page)) }
  }
}

fn Model.check_mapped(self, start: Int, end: Int) fails Error {
  for page in start..end {
    if @pages[page] is none { fail :unmapped(@address(page)) }
  }
}

fn Model.is_guarded(self, page: Int, by_pages_below: Int) -> Bool {
  for other in reverse 0..by_pages_below {
    between = i128(page - other - 1) * @page_size
    if between >= @guard_gap { break }
    if @pages[other] is not none { return true }
  }

  false
}

// The address at which the stack that has a page stops growing, which may be below 0.
fn Model.stack_limit(self, page: Int) -> i128? {
  entry = try @pages[page]
  :stack(room) = entry.source else return none
  i128(@address(page)) - room
}

// Whether growing the page `top` up to `end` would leave too little free beneath another stack.
fn Model.crowds_stack(self, top: Int, end: Int) -> Bool {
  free_pages = @pages[end..].find_where(entry => entry is not none) else return false
  limit = @stack_limit(end + free_pages) else return false
  i128(free_pages) * @page_size < @guard_gap and @stack_limit(top) != limit
}

pub fn Model.place(edit self, start: Int, count: Int, first: Entry, if_occupied: IfOccupied)
    fails Error {
  if shifted(first.source, i128(count) * @page_size - 1) is none { fail :offset_overflow }
  if if_occupied is :reject { @check_free(start, start + count) }
  for i in 0..count {
    source = shifted(first.source, i128(i) * @page_size) else panic("the last byte exists")
    @pages[start + i] = Entry { ..first, source }
  }
}

pub fn Model.remove(edit self, start: Int, count: Int) {
  for page in start..start + count { @pages[page] = none }
}

pub fn Model.protect(edit self, start: Int, count: Int, permissions: Permissions) fails Error {
  @check_mapped(start, start + count)
  for page in start..start + count {
    if edit @pages[page] is some(entry) { entry.permissions = permissions }
  }
}

pub fn Model.move(edit self, start: Int, count: Int, to: Int, if_occupied: IfOccupied) fails Error {
  @check_mapped(start, start + count)
  var next = copy self
  next.remove(start, count)
  if if_occupied is :reject { next.check_free(to, to + count) }
  for i in 0..count { next.pages[to + i] = @pages[start + i] }
  self = next
}

pub fn Model.resize(edit self, start: Int, count: Int, new_count: Int) fails Error {
  @check_mapped(start, start + count)
  if new_count <= count { return @remove(start + new_count, count - new_count) }
  end = start + count
  @check_free(end, start + new_count)
  top = @pages[end - 1] else panic("it was checked")
  var bottom = end - 1
  while @continues(bottom) { bottom -= 1 }
  if top.source is :stack(_) and @is_guarded(end, by_pages_below: bottom) { fail :guard_gap }
  if @crowds_stack(end - 1, start + new_count) { fail :guard_gap }
  source = shifted(top.source, @page_size) else fail :offset_overflow
  @place(end, new_count - count, Entry { ..top, source }, :reject)
}

pub fn is_allowed(permissions: Permissions, access: Access) -> Bool {
  (access is :load and permissions.can_load)
    or (access is :store and permissions.can_store)
    or (access is :fetch and permissions.can_fetch)
}

pub fn Model.fault(edit self, page: Int, access: Access) -> Fault {
  Entry { permissions, source } = @pages[page] else return @grow_stack_to(page, access)
  if not is_allowed(permissions, access) { return :refuse(:denied(permissions)) }
  :supply(Page { start: @address(page), permissions, source })
}

fn Model.grow_stack_to(edit self, page: Int, access: Access) -> Fault {
  count = @pages[page..].find_where(entry => entry is not none) else return :refuse(:unmapped)
  Entry { permissions, source } = @pages[page + count] else panic("it was just found")
  :stack(room) = source else return :refuse(:unmapped)
  left = i128(room) - i128(count) * @page_size
  if left < -i128(@guard_gap) and left < -i128(@page_size) { return :refuse(:unmapped) }
  if left < 0 { return :refuse(:stack_overflow) }
  if @is_guarded(page, by_pages_below: page) { return :refuse(:guard_gap) }
  if not is_allowed(permissions, access) { return :refuse(:denied(permissions)) }

  bottom = Source.stack(u64(left))
  @place(page, count, Entry { permissions, source: bottom }, :reject) catch _ { panic("it's free") }
  last = @address(page + count) - 1
  :extend_stack(Region { first: @address(page), last, permissions, source: bottom })
}

// For each page, whether it's spare and wholly inside the window.
fn Model.usable_pages(self, search: Search) -> List<Bool> {
  var usable = List.filled(@pages.size, false), limit_above: i128? = none
  for page, entry in reverse @pages {
    if entry is not none {
      limit_above = @stack_limit(page)
      continue
    }

    last = @address(page) + (@page_size - 1)
    is_kept = limit_above is some(limit) and last >= limit - @guard_gap
    usable[page] = not is_kept and search.lowest <= @address(page) and last <= search.highest
  }

  usable
}

// The hint's page if that's one of the starts that fit, and otherwise the best of them.
fn Model.choose(self, starts: [Int], search: Search, hint: u64?) -> Int fails Error {
  if hint is some(address) {
    for page in starts {
      if @address(page) <= address <= @address(page) + (@page_size - 1) { return page }
    }
  }

  best_of(starts, search)
}

pub fn Model.find(self, count: Int, search: Search, hint: u64?) -> Int fails Error {
  @choose(@fitting_pages(count, search), search, hint)
}

// The window has to be within the model's pages, and the alignment a power of two.
fn Model.fitting_pages(self, count: Int, search: Search, bytes_beneath: i128 = 0) -> List<Int> {
  usable = @usable_pages(search)
  var starts = List<Int>()
  for page in 0..=@pages.size - count {
    lowest_byte = i128(page) * @page_size - bytes_beneath
    if lowest_byte < 0 or @address(page) % search.alignment != 0 { continue }
    if not usable[Int(lowest_byte / @page_size)..page + count].has(false) { starts.push(page) }
  }

  starts
}

fn best_of(starts: [Int], search: Search) -> Int fails Error {
  (if search.direction is :from_top { starts.max() } else { starts.min() }) else fail :no_space
}

pub fn Model.place_anywhere(edit self, count: Int, first: Entry, search: Search, hint: u64?) -> Int
    fails Error {
  if shifted(first.source, i128(count) * @page_size - 1) is none { fail :offset_overflow }
  bytes_beneath = if first.source is :stack(room) { i128(room) + @guard_gap } else { 0 }
  start = @choose(@fitting_pages(count, search, bytes_beneath), search, hint)
  @place(start, count, first, :reject)
  start
}

pub fn Model.resize_anywhere(
  edit self,
  start: Int,
  count: Int,
  new_count: Int,
  search: Search,
) -> Int fails Error {
  (end, new_end) = (start + count, start + new_count)
  if new_end <= end
      or (new_end <= @pages.size and not @usable_pages(search)[end..new_end].has(false)) {
    @resize(start, count, new_count)
    return start
  }

  @check_mapped(start, end)
  for page in start..end {
    if @stack_limit(page) is not none { fail :no_space }
  }

  var emptied = copy self, next = copy self
  emptied.remove(start, count)
  starts = emptied.fitting_pages(new_count, search)
  clear = starts.filter(page => page + new_count <= start or end <= page)
  to = best_of(if clear.is_empty() { starts } else { clear }, search)
  next.move(start, count, to, :reject)
  next.resize(to, count, new_count)
  self = next
  to
}

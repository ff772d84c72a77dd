// A second plain version of the map, for runs that are too long to list page by page. It keeps
// pieces in no order, cuts them wherever a call begins or ends, and joins them only when it's read.
// It takes any numbers at all, and calls none of the package's code.

import regionmap { Access, Error, Fault, IfOccupied, Page, Permissions, Region, Search, Source }
import ./model { is_allowed, shifted }

const address_count: i128 = i128(u64.max_value()) + 1

// The addresses from `start` up to, but not including, `end`.
data Run { start: i128, end: i128 }

fn Run.has(self, address: i128) -> Bool { @start <= address < @end }

data Piece { run: Run, permissions: Permissions, source: Source }

pub type SparseModel { page_size: i128, guard_gap: i128, pieces: List<Piece> = [] }

pub fn SparseModel.new(page_size: u64, guard_gap: u64) -> SparseModel {
  SparseModel { page_size, guard_gap }
}

pub fn SparseModel.regions(self) -> List<Region> {
  var regions = List<Region>()
  for piece in @pieces.sorted_by(piece => u64(piece.run.start)) {
    Piece { run, permissions, source } = piece
    if regions.last() is some(lower)
        and i128(lower.last) + 1 == run.start
        and lower.permissions == permissions
        and shifted(lower.source, run.start - lower.first) == source {
      regions[regions.size - 1].last = u64(run.end - 1)
    } else {
      regions.push(Region { first: u64(run.start), last: u64(run.end - 1), permissions, source })
    }
  }

  regions
}

fn SparseModel.run(self, start: u64, size: u64) -> Run fails Error {
  for number in [start, size] {
    if i128(number) % @page_size != 0 { fail :unaligned(number) }
  }

  if size == 0 { fail :empty }
  if i128(start) + size > address_count { fail :address_overflow }
  Run { start, end: i128(start) + size }
}

fn SparseModel.cut_at(edit self, address: i128) {
  at = @pieces.find_where(piece => piece.run.start < address < piece.run.end) else return
  whole = @pieces[at]
  source = shifted(whole.source, address - whole.run.start) else panic("the byte is in the piece")
  @pieces[at].run.end = address
  @pieces.push(Piece { ..whole, run: Run { ..whole.run, start: address }, source })
}

fn SparseModel.take_out(edit self, run: Run) -> List<Piece> {
  @cut_at(run.start)
  @cut_at(run.end)
  taken = @pieces.filter(piece => run.has(piece.run.start))
  @pieces.retain(piece => not run.has(piece.run.start))
  taken
}

// The lowest address of a run that's mapped, or that isn't. That only changes at a piece's edge.
fn SparseModel.lowest(self, run: Run, is_mapped: Bool) -> u64? {
  var edges: List<i128> = [run.start]
  for piece in @pieces { edges.extend([piece.run.start, piece.run.end]) }
  edges.retain(edge => run.has(edge) and @pieces.any(piece => piece.run.has(edge)) == is_mapped)
  edges.map(edge => u64(edge)).min()
}

fn SparseModel.check_free(self, run: Run) fails Error {
  if @lowest(run, is_mapped: true) is some(address) { fail :occupied(address) }
}

fn SparseModel.check_mapped(self, run: Run) fails Error {
  if @lowest(run, is_mapped: false) is some(address) { fail :unmapped(address) }
}

fn SparseModel.is_guarded(self, address: i128, stack: Region) -> Bool {
  @regions().any(other => other != stack and 0 < address - other.last <= @guard_gap)
}

// The address at which a stack stops growing, which may be below 0.
fn stack_limit(region: Region) -> i128? {
  :stack(room) = region.source else return none
  i128(region.first) - room
}

// Whether growing a region up to `end` would leave too little free beneath another stack.
fn SparseModel.crowds_stack(self, growing: Region, end: i128) -> Bool {
  regions = @regions()
  next = regions.first_where(region => region.first >= end) else return false
  limit = stack_limit(next) else return false
  next.first - end < @guard_gap and stack_limit(growing) != limit
}

pub fn SparseModel.place(
  edit self,
  start: u64,
  size: u64,
  permissions: Permissions,
  source: Source,
  if_occupied: IfOccupied,
) fails Error {
  run = @run(start, size)
  if shifted(source, size - 1) is none { fail :offset_overflow }
  if if_occupied is :reject { @check_free(run) }
  _ = @take_out(run)
  @pieces.push(Piece { run, permissions, source })
}

pub fn SparseModel.remove(edit self, start: u64, size: u64) fails Error {
  _ = @take_out(@run(start, size))
}

pub fn SparseModel.protect(edit self, start: u64, size: u64, permissions: Permissions) fails Error {
  run = @run(start, size)
  @check_mapped(run)
  for piece in @take_out(run) { @pieces.push(Piece { ..piece, permissions }) }
}

pub fn SparseModel.move(edit self, start: u64, size: u64, to: u64, if_occupied: IfOccupied)
    fails Error {
  (origin, target) = (@run(start, size), @run(to, size))
  @check_mapped(origin)
  var next = copy self
  moved = next.take_out(origin)
  if if_occupied is :reject { next.check_free(target) }
  _ = next.take_out(target)
  distance = target.start - origin.start
  for piece in moved {
    run = Run { start: piece.run.start + distance, end: piece.run.end + distance }
    next.pieces.push(Piece { ..piece, run })
  }

  self = next
}

pub fn SparseModel.resize(edit self, start: u64, size: u64, new_size: u64) fails Error {
  (was, now) = (@run(start, size), @run(start, new_size))
  @check_mapped(was)
  if new_size <= size {
    _ = @take_out(Run { start: now.end, end: was.end })
    return
  }

  run = Run { start: was.end, end: now.end }
  @check_free(run)
  regions = @regions()
  top = regions.last_where(region => region.first < was.end) else panic("it was checked")
  if top.source is :stack(_) and @is_guarded(run.start, top) { fail :guard_gap }
  if @crowds_stack(top, run.end) { fail :guard_gap }
  if shifted(top.source, run.end - 1 - top.first) is none { fail :offset_overflow }
  source = shifted(top.source, run.start - top.first) else panic("a later byte exists")
  @pieces.push(Piece { run, permissions: top.permissions, source })
}

pub fn SparseModel.fault(edit self, address: u64, access: Access) -> Fault {
  page = i128(address) / @page_size * @page_size
  regions = @regions()
  region = regions.first_where(region => region.last >= address) else return :refuse(:unmapped)
  permissions = region.permissions
  is_mapped = region.first <= address
  if not is_mapped {
    :stack(room) = region.source else return :refuse(:unmapped)
    shortfall = i128(region.first) - room - page
    if shortfall > @guard_gap and shortfall > @page_size { return :refuse(:unmapped) }
    if shortfall > 0 { return :refuse(:stack_overflow) }
    if @is_guarded(page, region) { return :refuse(:guard_gap) }
  }

  if not is_allowed(permissions, access) { return :refuse(:denied(permissions)) }
  source = shifted(region.source, page - region.first) else panic("the byte exists")
  if is_mapped {
    return :supply(Page { start: u64(page), permissions, source })
  }

  @pieces.push(Piece { run: Run { start: page, end: region.first }, permissions, source })
  :extend_stack(Region { first: u64(page), last: region.first - 1, permissions, source })
}

// The longest runs of pages that are spare and wholly inside the window.
fn SparseModel.usable_runs(self, search: Search) -> List<Run> {
  var runs = List<Run>(), start: i128 = 0
  for region in @regions() {
    end = if stack_limit(region) is some(limit) {
      max(limit - @guard_gap, 0)
    } else {
      i128(region.first)
    }

    runs.push(Run { start, end })
    start = i128(region.last) + 1
  }

  runs.push(Run { start, end: address_count })
  runs.map(run => Run {
    start: rounded_up(max(run.start, search.lowest), @page_size),
    end: min(run.end, i128(search.highest) + 1) / @page_size * @page_size,
  })
}

fn rounded_up(number: i128, step: i128) -> i128 { (number + step - 1) / step * step }

fn SparseModel.check_search(self, size: u64, search: Search) fails Error {
  _ = @run(0, size)
  if search.alignment.count_ones() != 1 { fail :bad_alignment(search.alignment) }
}

// The start of a hint's page if that fits, and otherwise the best start.
fn SparseModel.choose(self, size: u64, search: Search, hint: u64?, bytes_beneath: i128) -> u64
    fails Error {
  runs = @usable_runs(search)
  if hint is some(address) {
    start = i128(address) / @page_size * @page_size
    is_usable = runs.any(run => run.start <= start - bytes_beneath and start + size <= run.end)
    if is_usable and start % search.alignment == 0 { return u64(start) }
  }

  @best_start(runs, size, search, bytes_beneath) else fail :no_space
}

pub fn SparseModel.find(self, size: u64, search: Search, hint: u64?) -> u64 fails Error {
  @check_search(size, search)
  @choose(size, search, hint, bytes_beneath: 0)
}

fn SparseModel.best_start(
  self,
  runs: [Run],
  size: u64,
  search: Search,
  bytes_beneath: i128 = 0,
) -> u64? {
  step = max(@page_size, search.alignment)
  var starts = List<u64>()
  for run in runs {
    (low, high) = (run.start + bytes_beneath, run.end - size)
    for start in [rounded_up(low, step), high / step * step] {
      if low <= start <= high { starts.push(u64(start)) }
    }
  }

  if search.direction is :from_top { starts.max() } else { starts.min() }
}

pub fn SparseModel.place_anywhere(
  edit self,
  size: u64,
  permissions: Permissions,
  source: Source,
  search: Search,
  hint: u64?,
) -> u64 fails Error {
  @check_search(size, search)
  if shifted(source, size - 1) is none { fail :offset_overflow }
  bytes_beneath = if source is :stack(room) { room + @guard_gap } else { 0 }
  start = @choose(size, search, hint, bytes_beneath)
  @place(start, size, permissions, source, :reject)
  start
}

pub fn SparseModel.resize_anywhere(
  edit self,
  start: u64,
  size: u64,
  new_size: u64,
  search: Search,
) -> u64 fails Error {
  was = @run(start, size)
  @check_search(new_size, search)
  if new_size <= size
      or @usable_runs(search).any(run => run.start <= was.end and was.start + new_size <= run.end) {
    @resize(start, size, new_size)
    return start
  }

  @check_mapped(was)
  var emptied = copy self, next = copy self
  if emptied.take_out(was).any(piece => piece.source is :stack(_)) { fail :no_space }
  runs = emptied.usable_runs(search)
  below = runs.map(run => Run { ..run, end: min(run.end, was.start) })
  above = runs.map(run => Run { ..run, start: max(run.start, was.end) })
  to = @best_start(below + above, new_size, search)
    else @best_start(runs, new_size, search)
    else fail :no_space
  next.move(start, size, to, :reject)
  next.resize(to, size, new_size)
  self = next
  to
}

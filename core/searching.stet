// How the map chooses an address.

part of regionmap

fn RegionMap.need(self, size: u64, search: Search) -> Need fails Error {
  _ = @pages(0, size)
  alignment = PageSize.of(search.alignment) else fail :bad_alignment(search.alignment)
  Need { size, beneath: 0, alignment: max(alignment, @page_size), direction: search.direction }
}

// The whole pages that a new stack needs beneath it, for its room and then a guard gap. If this
// weren't rounded up, a search would stop at each hole that's too small by less than a page.
fn RegionMap.needed_beneath(self, source: Source) -> i128 {
  :stack(room) = source else return 0
  bytes = i128(room) + @guard_gap
  (bytes + @page_size - 1) / @page_size * @page_size
}

// The addresses from `lowest` to `highest`, if there are any.
fn window_of(lowest: i128, highest: i128) -> Span? {
  require 0 <= lowest and highest <= last_address

  if lowest <= highest { Span { first: u64(lowest), last: u64(highest) } } else { none }
}

fn RegionMap.best_fit(self, need: Need, window: Span?) -> u64? {
  match need.direction {
    :from_top => @highest_fit(need, try window)
    :from_bottom => @lowest_fit(need, try window)
  }
}

// Tries the hole at the top of the window, and then each lower one that's large enough.
fn RegionMap.highest_fit(self, need: Need, window: Span) -> u64? {
  var rest = window, at = @tree.seek(window.last)
  loop {
    decreases rest.last - rest.first

    hole = @tree.hole_before(at)
    if need.fit_in(hole, rest.first, rest.last) is some(start) { return start }
    rest = try rest.below(u64(hole.start))
    at = try @tree.find_spare(rest.last, need.total(), :from_top)
  }
}

// Tries each hole that's large enough, and then the one above all the regions.
fn RegionMap.lowest_fit(self, need: Need, window: Span) -> u64? {
  var rest = window
  loop {
    decreases rest.last - rest.first

    at = @tree.find_spare(rest.first, need.total(), :from_bottom) else @tree.end()
    if need.fit_in(@tree.hole_before(at), rest.first, rest.last) is some(start) { return start }
    rest = try rest.above((try @tree.get(at)).last)
  }
}

// The hole that removing a span of mapped pages would leave.
fn RegionMap.hole_without(self, gone: Span) -> Hole {
  proved require @is_mapped(gone.first, gone.last + 1)

  (bottom, top) = (@tree.seek(gone.first), @tree.seek(gone.last))
  var hole = Hole { start: gone.first, end: i128(gone.last) + 1 }
  if @tree.get(bottom)?.first == gone.first { hole.start = @tree.hole_before(bottom).start }
  if @tree.get(top)?.last == gone.last { hole.end = @tree.hole_before(@tree.after(top)).end }
  hole
}

// The best start if a span had been removed, leaving this hole. No other hole would change.
fn RegionMap.best_fit_without(self, gone: Span, hole: Hole, need: Need, window: Span) -> u64? {
  below = window_of(window.first, min(hole.start - 1, window.last))
  above = window_of(max(i128(gone.last) + 1, window.first), window.last)
  (nearer, further) = if need.direction is :from_top { (above, below) } else { (below, above) }
  @best_fit(need, nearer)
    else need.fit_in(hole, window.first, window.last)
    else @best_fit(need, further)
}

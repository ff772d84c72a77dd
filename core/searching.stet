// How the map chooses an address.

part of regionmap

fn RegionMap.need(self, size: u64, search: Search) -> Need fails Error {
  _ = @pages(0, size)
  alignment = PageSize.of(search.alignment) else fail :bad_alignment(search.alignment)
  Need { size, beneath: 0, alignment: max(alignment, @page_size), direction: search.direction }
}

// The whole pages that a new stack needs beneath it, for its room and then a guard gap. If this
// weren't rounded up, a search would stop at each hole that's too small by less than a page.
fn RegionMap.needed_beneath(self, source: Source) -> i128 {
  :stack(room) = source else return 0
  bytes = i128(room) + @guard_gap
  (bytes + @page_size - 1) / @page_size * @page_size
}

// The best start that uses only the addresses from `lowest` to `highest`.
fn RegionMap.best_fit(self, need: Need, lowest: u64, highest: u64) -> u64? {
  if lowest > highest { return none }
  window = Span { first: lowest, last: highest }
  match need.direction {
    :from_top => @highest_fit(need, window)
    :from_bottom => @lowest_fit(need, window)
  }
}

// Tries the hole at the top of the window, and then each lower one that's large enough.
fn RegionMap.highest_fit(self, need: Need, window: Span) -> u64? {
  var rest = window, at = @tree.seek(window.last)
  loop {
    decreases rest.last - rest.first

    hole = @tree.hole_before(at)
    if need.fit_in(hole, rest.first, rest.last) is some(start) { return start }
    rest = try rest.below(u64(hole.start))
    at = try @tree.find_spare(rest.last, need.total(), :from_top)
  }
}

// Tries each hole that's large enough, and then the one above all the regions.
fn RegionMap.lowest_fit(self, need: Need, window: Span) -> u64? {
  var rest = window
  loop {
    decreases rest.last - rest.first

    at = @tree.find_spare(rest.first, need.total(), :from_bottom) else @tree.end()
    if need.fit_in(@tree.hole_before(at), rest.first, rest.last) is some(start) { return start }
    rest = try rest.above((try @tree.get(at)).last)
  }
}

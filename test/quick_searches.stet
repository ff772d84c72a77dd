// Checks that a search stays quick among a million holes that it can't use. No claim would notice
// one that visited them all, since its answer would be the same.

import regionmap { Direction, RegionMap, Search, Source, read_write }
import ./support/checks { check, check_quick }

const region_count = 1_000_000
const page: u64 = 4096

// This many rounds take under a second, and would take hours with a scan in each.
const rounds = 50_000
const time_limit = 10s

// Each region is a page. Those with an even index are zeros, and have three free pages below them.
// The others are stacks, and have eleven.
fn start_of(index: Int) -> u64 {
  (u64(index / 2) * 16 + if index % 2 == 0 { 3 } else { 15 }) * page
}

// `room_at` is given the start of each stack. The guard gap is a page.
fn map_of_stacks(room_at: fn(u64) -> u64) -> RegionMap {
  var map = RegionMap.new(page, guard_gap: page)
  for i in 0..region_count {
    source: Source = if i % 2 == 0 { :zeros } else { :stack(room_at(start_of(i))) }
    map.place(start_of(i), page, read_write, source)
  }

  map
}

// Each round is given the index of a different region of zeros, and a window of the whole map.
fn time_searches<E>(calls: Str, round: fn(Int, Search) fails E) fails E {
  for direction in Direction.all {
    search = Search { lowest: 0, highest: start_of(region_count - 1), direction }
    check_quick("{calls}, {direction}", rounds, time_limit, i => {
      round(i * (region_count / rounds), search)
    })
  }
}

fn check_no_space(call: fn() -> u64 fails regionmap.Error) {
  start = call() catch :no_space { return }
  panic("expected no space, and was given {start.hex(1)}")
}

// Removes a stack to open the only large hole, finds that with each call, and closes it again.
fn use_one_hole(edit map: RegionMap, stack: u64, search: Search) {
  expected = if search.direction is :from_top { stack } else { stack - 11 * page }
  check_no_space(() => map.find(4 * page, search))
  map.remove(stack, page)
  check(map.find(4 * page, search) == expected, "the new hole is found")

  placed = map.place_anywhere(page, read_write, :stack(2 * page), search)
  check(placed == expected + 3 * page, "a stack is placed in the new hole")
  map.remove(placed, page)

  moved = map.resize_anywhere(start_of(0), page, 4 * page, search)
  check(moved == expected, "the lowest region moves to the new hole")
  map.remove(moved, 4 * page)
  map.place(start_of(0), page, read_write, :zeros)
  map.place(stack, page, read_write, :stack(stack))
}

// Tries hints at the three spare pages beneath a region of zeros.
fn use_hints(edit map: RegionMap, zeros: u64, search: Search) {
  hint = zeros - 3 * page
  check(map.find(3 * page, search, hint) == hint, "a free hint is found")
  check(map.place_anywhere(page, read_write, :zeros, search, hint) == hint, "a free hint is used")
  map.remove(hint, page)

  // These pages, and this stack's room, would cover a great many regions.
  check_no_space(() => map.find(search.highest - hint, search, hint))
  check_no_space(() => map.place_anywhere(page, read_write, :stack(zeros), search, hint))
}

// These stacks have no limit, so each keeps its whole hole. Every round leaves the map as it was.
fn search_among_kept_holes() {
  var map = map_of_stacks(start => start)

  // The first stack stays, or the lowest region could grow in place.
  time_searches("one large hole", (i, search) => use_one_hole(edit map, start_of(i + 3), search))
  time_searches("hints", (i, search) => use_hints(edit map, start_of(i), search))
}

// Each stack leaves four pages less a byte, and a new one needs three pages and a byte.
fn search_among_short_holes() {
  var map = map_of_stacks(_ => 6 * page + 1)
  time_searches("holes that are short by part of a page", (_, search) => {
    check_no_space(() => map.place_anywhere(page, read_write, :stack(page + 1), search))
  })

  time_searches("holes that are large enough, and have no aligned address", (_, search) => {
    check_no_space(() => map.find(page, Search { ..search, lowest: page, alignment: 1 << 40 }))
  })
}

// Each stack leaves five pages, the fifth to the ninth of every sixteen.
fn search_among_misleading_holes() {
  map = map_of_stacks(_ => 5 * page)

  // Every subtree has a hole that's large enough and another that's aligned, so none is passed
  // over.
  time_searches("a narrow window", (i, search) => {
    narrow = Search {
      ..search,
      lowest: start_of(i),
      highest: start_of(i + 8),
      alignment: 16 * page,
    }

    check_no_space(() => map.find(4 * page, narrow))
  })

  // The slowest search there is: a stack's hole has an aligned address, but is too small from
  // there.
  for direction in Direction.all {
    search = Search { lowest: 0, highest: start_of(region_count), alignment: 8 * page, direction }
    check_no_space(() => map.find(4 * page, search))
  }
}

fn main() {
  search_among_kept_holes()
  search_among_short_holes()
  search_among_misleading_holes()
}

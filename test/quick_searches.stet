// Checks that a search stays quick among a million holes that it can't use. No claim would notice
// one that visited them all, since its answer would be the same.

import regionmap { Direction, RegionMap, Search, Source, read_write }

const region_count = 1_000_000
const page: u64 = 4096

// This many rounds take under a second, and would take hours with a scan in each.
const rounds = 50_000
const time_limit = 10s

// Each region is a page. Those with an even index are zeros, and have three spare pages below them.
// The others are stacks with no limit, which keep the eleven pages below them.
fn start_of(index: Int) -> u64 {
  (u64(index / 2) * 16 + if index % 2 == 0 { 3 } else { 15 }) * page
}

fn check(is_true: Bool, what: Str) {
  if not is_true { panic("expected that {what}") }
}

fn check_no_space(call: fn() -> u64 fails regionmap.Error) {
  start = call() catch :no_space { return }
  panic("expected no space, and was given {start.hex(1)}")
}

// Removes a stack to open the only large hole, finds that with each call, and closes it again.
fn use_one_hole(edit map: RegionMap, stack: u64, search: Search) {
  expected = if search.direction is :from_top { stack } else { stack - 11 * page }
  check_no_space(() => map.find(4 * page, search))
  map.remove(stack, page)
  check(map.find(4 * page, search) == expected, "the new hole is found")

  placed = map.place_anywhere(page, read_write, :stack(2 * page), search)
  check(placed == expected + 3 * page, "a stack is placed in the new hole")
  map.remove(placed, page)

  moved = map.resize_anywhere(start_of(0), page, 4 * page, search)
  check(moved == expected, "the lowest region moves to the new hole")
  map.remove(moved, 4 * page)
  map.place(start_of(0), page, read_write, :zeros)
  map.place(stack, page, read_write, :stack(stack))
}

// Tries hints at the three spare pages beneath a region of zeros.
fn use_hints(edit map: RegionMap, zeros: u64, search: Search) {
  hint = zeros - 3 * page
  check(map.find(3 * page, search, hint) == hint, "a free hint is found")
  check(map.place_anywhere(page, read_write, :zeros, search, hint) == hint, "a free hint is used")
  map.remove(hint, page)

  // These pages, and this stack's room, would cover a great many regions.
  check_no_space(() => map.find(search.highest - hint, search, hint))
  check_no_space(() => map.place_anywhere(page, read_write, :stack(zeros), search, hint))
}

fn check_quick<E>(calls: Str, round: fn(Int, Search) fails E) fails E {
  for direction in Direction.all {
    began = Clock.monotonic()
    for i in 0..rounds {
      round(i * (region_count / rounds), Search {
        lowest: 0,
        highest: start_of(region_count - 1),
        direction,
      })

      if Clock.monotonic() - began > time_limit {
        panic("{calls}, {direction}: only {i} of {rounds} rounds were done in {time_limit}")
      }
    }
  }
}

fn main() {
  var map = RegionMap.new(page, guard_gap: page)
  for i in 0..region_count {
    source: Source = if i % 2 == 0 { :zeros } else { :stack(start_of(i)) }
    map.place(start_of(i), page, read_write, source)
  }

  // The first stack stays, or the lowest region could grow in place.
  check_quick("one large hole", (i, search) => use_one_hole(edit map, start_of(i + 3), search))
  check_quick("hints", (i, search) => use_hints(edit map, start_of(i), search))

  // Now each stack leaves four pages less a byte, and a new one needs three pages and a byte.
  for i in 1..region_count by 2 {
    map.place(start_of(i), page, read_write, :stack(6 * page + 1), if_occupied: :replace)
  }

  check_quick("holes that are short by part of a page", (_, search) => {
    check_no_space(() => map.place_anywhere(page, read_write, :stack(page + 1), search))
  })

  check_quick("holes that are large enough, and have no aligned address", (_, search) => {
    check_no_space(() => map.find(page, Search { ..search, lowest: page, alignment: 1 << 40 }))
  })

  // Now each stack leaves five pages, from the fourth to the eighth of every sixteen.
  for i in 1..region_count by 2 {
    map.place(start_of(i), page, read_write, :stack(5 * page), if_occupied: :replace)
  }

  // Every subtree has a hole that's large enough and another that's aligned, so none is passed
  // over.
  check_quick("a narrow window", (i, search) => {
    narrow = Search {
      ..search,
      lowest: start_of(i),
      highest: start_of(i + 8),
      alignment: 16 * page,
    }

    check_no_space(() => map.find(4 * page, narrow))
  })

  // The slowest search there is: a stack's hole has an aligned address, but is too small from
  // there.
  for direction in Direction.all {
    search = Search { lowest: 0, highest: start_of(region_count), alignment: 8 * page, direction }
    check_no_space(() => map.find(4 * page, search))
  }
}

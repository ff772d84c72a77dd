// Times each kind of call, at random addresses, on maps of the sizes given as arguments.

import random
import regionmap { RegionMap, Search, read_only, read_write }

const page: u64 = 4096
const calls = 1_000_000

// Each region is four pages of a file, and has four free pages above it.
fn start_of(index: Int) -> u64 { 0x1000_0000 + u64(index) * 8 * page }

fn time<E>(name: Str, count: Int, work: fn() fails E) fails E {
  start = Clock.monotonic()
  work()
  nanoseconds = (Clock.monotonic() - start).float_seconds() * 1e9 / F64(count)
  Console.print("  {name.pad_end(8)}{nanoseconds.to_fixed(0).pad_start(6)} ns")
}

fn measure(count: Size) {
  Console.print("{count.with_commas()} regions")
  var rng = random.new(1), map = RegionMap.new(), starts = List.filled_by(count, i => start_of(i))
  rng.shuffle(edit starts)
  picks = List.filled_by(calls, _ => start_of(rng.below(count)))

  time("place", count, () => {
    for start in starts { map.place(start, 4 * page, read_write, :file(1, start)) }
  })

  time("fault", calls, () => {
    for start in picks {
      address = start + page
      :supply(found) = map.fault(address, :store) else panic("the page is mapped")
      if found.source != :file(1, address) { panic("the page has the wrong offset") }
    }
  })

  time("protect", 2 * calls, () => {
    for start in picks {
      map.protect(start + page, page, read_only)
      map.protect(start + page, page, read_write)
    }
  })

  time("resize", 2 * calls, () => {
    for start in picks {
      map.resize(start, 4 * page, 6 * page)
      map.resize(start, 6 * page, 4 * page)
    }
  })

  time("move", 2 * calls, () => {
    for start in picks {
      map.move(start, 2 * page, to: start + 5 * page)
      map.move(start + 5 * page, 2 * page, to: start)
    }
  })

  // Each search begins at a region, and has to get past all the holes on one side of it.
  time("find", 2 * calls, () => {
    for start in picks {
      downward = Search { lowest: 0, highest: start }
      upward = Search { lowest: start, highest: u64.max_value(), direction: :from_bottom }
      if map.find(5 * page, downward) >= start_of(0) { panic("the hole is too small") }
      if map.find(5 * page, upward) <= start_of(count - 1) { panic("the hole is too small") }
    }
  })

  time("hint", calls, () => {
    for start in picks {
      hint = start + 4 * page
      search = Search { lowest: 0, highest: u64.max_value() }
      if map.find(4 * page, search, hint) != hint { panic("the hint was passed over") }
    }
  })

  if map.region_count() != count { panic("the regions weren't joined again") }
  time("remove", count, () => {
    for start in starts { map.remove(start, 4 * page) }
  })

  // Each page leaves a hole that's large enough for the next, and has no aligned address.
  time("aligned", count, () => {
    search = Search { lowest: 0, highest: u64.max_value(), alignment: 16 * page }
    for _ in 0..count { _ = map.place_anywhere(page, read_write, :zeros, search) }
  })
}

fn main() -> u8 {
  for arg in Env.args() {
    if arg.to_int() is some(number) and Size.of(number) is some(count) and count > 0 {
      measure(count)
    } else {
      Log.line("each argument has to be a number of regions, from 1 up")
      return 2
    }
  }

  0
}

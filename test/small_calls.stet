// Checks that a call on a few pages stays quick among a million regions. No claim would notice one
// that copied or scanned the whole map, since its answer would be the same.

import regionmap { RegionMap, read_only, read_write }
import ./support/checks { check, check_quick }

const region_count = 1_000_000
const page: u64 = 4096

// This many rounds take under a tenth of a second, and would take minutes with a scan in each.
const rounds = 100_000
const time_limit = 10s

// Each region is four pages of a stack, with twelve free pages below it and room for two of them.
fn start_of(index: Int) -> u64 { u64(index + 1) * 16 * page }

// Each round is given the start of a different region, and leaves the map as it found it.
fn time_rounds<E>(calls: Str, round: fn(u64) fails E) fails E {
  check_quick(calls, rounds, time_limit, i => round(start_of(i * (region_count / rounds))))
}

fn check_reads(map: RegionMap) {
  time_rounds("reads", start => {
    check(map.region_count() == region_count, "every region is counted")
    check(map.region_at(start + page)?.first == start, "an address is in its region")
    check(map.regions(from: start - page).first()?.first == start, "a listing starts above a hole")
  })
}

fn check_faults(edit map: RegionMap) {
  time_rounds("faults", start => {
    check(map.fault(start, :load) is :supply(_), "a mapped page is supplied")
    check(map.fault(start, :fetch) is :refuse(:denied(_)), "a stack can't be run")
    check(map.fault(start - 3 * page, :load) == :refuse(:stack_overflow), "a stack has a limit")
    check(map.fault(start - 8 * page, :load) == :refuse(:unmapped), "a hole is unmapped")
    check(map.fault(u64.max_value() - start, :load) == :refuse(:unmapped), "the top is unmapped")
    check(map.fault(start - page, :store) is :extend_stack(_), "a stack grows")
    map.remove(start - page, page)
  })
}

fn check_changes(edit map: RegionMap) {
  time_rounds("remove and place", start => {
    map.remove(start, 4 * page)
    map.place(start, 4 * page, read_only, :zeros)
    map.place(start, 4 * page, read_write, :stack(2 * page), if_occupied: :replace)
  })

  time_rounds("protect", start => {
    map.protect(start + page, page, read_only)
    map.protect(start + page, page, read_write)
  })

  time_rounds("resize", start => {
    map.resize(start, 4 * page, 6 * page)
    map.resize(start, 6 * page, 4 * page)
  })

  time_rounds("resize up to the next stack", start => {
    map.resize(start, 4 * page, 16 * page) catch :guard_gap { return }
    panic("expected that the guard gap is kept")
  })

  time_rounds("move", start => {
    map.move(start, 2 * page, to: start + 5 * page)
    map.move(start + 5 * page, 2 * page, to: start)
  })
}

fn main() {
  var map = RegionMap.new(page, guard_gap: page)
  for i in 0..region_count {
    map.place(start_of(i), 4 * page, read_write, :stack(2 * page))
  }

  check_faults(edit map)
  check_changes(edit map)
  check_reads(map)
}

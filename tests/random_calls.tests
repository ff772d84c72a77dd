// Makes the same random calls on the map and on the model, and compares all that can be seen.

import random { Rng }
import regionmap { Access, Direction, Error, IfOccupied, Permissions, RegionMap, Search, Source }
import ./comparing { choice_of, error_of, expect_regions }
import ./model { Entry, Model }

type Trial { map: RegionMap, model: Model, rng: Rng, longest_run: Int }

// The pages are at the bottom or the very top of the address space, where a sum might overflow.
fn Trial.new(seed: u32, page_count: Size, longest_run: Int) -> Trial {
  var rng = random.new(seed)
  page_size = u64(1) << [0, 12, 16][rng.below(3)]
  base = if rng.chance(0.5) { 0 } else { u64.max_value() - (u64(page_count) * page_size - 1) }
  guard_gap = [0, 1, page_size, page_size + 1, 3 * page_size][rng.below(5)]
  model = Model { base, page_size, guard_gap, pages: List.filled(page_count, none) }
  Trial { map: RegionMap.new(page_size, guard_gap), model, rng, longest_run }
}

fn Trial.bytes(self, pages: Int) -> u64 { u64(pages) * @model.page_size }

// How many pages to take from `start`.
fn Trial.any_count(edit self, start: Int) -> Int {
  1 + @rng.below(min(@longest_run, @model.pages.size - start))
}

fn Trial.any_permissions(edit self) -> Permissions {
  if @rng.chance(0.7) { return regionmap.read_write }
  Permissions {
    can_load: @rng.chance(0.5),
    can_store: @rng.chance(0.5),
    can_fetch: @rng.chance(0.5),
  }
}

// Offsets mostly follow the address, so that neighbors often continue each other.
fn Trial.any_source(edit self, page: Int) -> Source {
  offset = match @rng.below(8) {
    0 => u64.max_value() - @bytes(@rng.below(6)) - (@model.page_size - 1)
    1 => u64(@rng.below(Int(@bytes(4))))
    else => @bytes(page)
  }

  match @rng.below(3) {
    0 => :zeros
    1 => :file(u32(@rng.below(2)), offset)
    else => :stack(offset)
  }
}

fn Trial.any_policy(edit self) -> IfOccupied {
  if @rng.chance(0.5) { :reject } else { :replace }
}

fn Trial.any_address(edit self) -> u64 {
  @model.base + u64(@rng.below(Int(@bytes(@model.pages.size))))
}

fn Trial.any_search(edit self) -> Search {
  last = @model.base + (@bytes(@model.pages.size) - 1)
  Search {
    lowest: if @rng.chance(0.5) { @model.base } else { @any_address() },
    highest: if @rng.chance(0.5) { last } else { @any_address() },
    alignment: if @rng.chance(0.5) { 1 } else { @model.page_size << @rng.below(6) },
    direction: Direction.all[@rng.below(2)],
  }
}

// Each search is tried both without a hint and with one.
fn Trial.find(edit self) {
  (count, search) = (@any_count(0) + @rng.below(4), @any_search())
  hints: List<u64?> = [none, @any_address()]
  for hint in hints {
    expected = choice_of(() => @model.address(@model.find(count, search, hint)))
    expect choice_of(() => @map.find(@bytes(count), search, hint)) == expected
  }
}

fn Trial.place(edit self, page: Int, count: Int) {
  (start, size) = (@model.address(page), @bytes(count))
  (permissions, source, policy) = (@any_permissions(), @any_source(page), @any_policy())
  expected = error_of(() => @model.place(page, count, Entry { permissions, source }, policy))
  expect error_of(() => @map.place(start, size, permissions, source, policy)) == expected
}

// A stack is given little room, or it would seldom fit.
fn Trial.place_anywhere(edit self, count: Int) {
  (permissions, source, search) = (@any_permissions(), @any_source(@rng.below(3)), @any_search())
  first = Entry { permissions, source }
  hint: u64? = if @rng.chance(0.5) { @any_address() } else { none }
  expected = choice_of(() => @model.address(@model.place_anywhere(count, first, search, hint)))
  expect choice_of(() => @map.place_anywhere(@bytes(count), permissions, source, search, hint))
    == expected
}

fn Trial.remove(edit self, page: Int, count: Int) {
  @model.remove(page, count)
  @map.remove(@model.address(page), @bytes(count))
}

fn Trial.protect(edit self, page: Int, count: Int) {
  permissions = @any_permissions()
  expected = error_of(() => @model.protect(page, count, permissions))
  expect error_of(() => @map.protect(@model.address(page), @bytes(count), permissions)) == expected
}

// Half of the moves are short, so that the pages land partly where they were.
fn Trial.move(edit self, page: Int, count: Int) {
  highest = @model.pages.size - count
  nearby = (page - count + @rng.below(2 * count + 1)).clamp(0, highest)
  to = if @rng.chance(0.5) { nearby } else { @rng.below(highest + 1) }
  (start, size, target) = (@model.address(page), @bytes(count), @model.address(to))
  policy = @any_policy()
  expected = error_of(() => @model.move(page, count, to, policy))
  expect error_of(() => @map.move(start, size, target, policy)) == expected
}

fn Trial.resize(edit self, page: Int, count: Int) {
  new_count = @any_count(page)
  (start, size, new_size) = (@model.address(page), @bytes(count), @bytes(new_count))
  expected = error_of(() => @model.resize(page, count, new_count))
  expect error_of(() => @map.resize(start, size, new_size)) == expected
}

fn Trial.resize_anywhere(edit self, page: Int, count: Int) {
  (new_count, search) = (@any_count(0) + @rng.below(3), @any_search())
  (start, size, new_size) = (@model.address(page), @bytes(count), @bytes(new_count))
  expected = choice_of(() => @model.address(@model.resize_anywhere(page, count, new_count, search)))
  expect choice_of(() => @map.resize_anywhere(start, size, new_size, search)) == expected
}

fn Trial.fault(edit self, page: Int) {
  address = @model.address(page) + u64(@rng.below(Int(@model.page_size)))
  access = Access.all[@rng.below(3)]
  expect @map.fault(address, access) == @model.fault(page, access)
}

fn Trial.make_any_call(edit self) {
  page = @rng.below(@model.pages.size)
  count = @any_count(page)
  match @rng.below(12) {
    0 => @remove(page, count)
    1 => @protect(page, count)
    2 => @move(page, count)
    3 => @resize(page, count)
    4 | 5 => @fault(page)
    6 => @place_anywhere(count)
    7 => @resize_anywhere(page, count)
    else => @place(page, count)
  }

  @find()
}

fn Trial.compare(edit self) {
  address = @any_address()
  expect_regions(@map, @model.regions(), address)
}

test "a small map agrees with the model after every call" (seed: u32) {
  var trial = Trial.new(seed, 24, 6)
  for _ in 0..200 {
    trial.make_any_call()
    trial.compare()
  }
}

// The other tests' maps are too full for a run that moves to have much choice.
test "runs that grow in a map with few regions agree with the model" (seed: u32) {
  var trial = Trial.new(seed, 24, 4)
  for _ in 0..100 {
    page = trial.rng.below(24)
    count = trial.any_count(page)
    if trial.map.region_count() > 4 { trial.remove(0, 24) }
    trial.place(page, count)
    trial.resize_anywhere(page, 1 + trial.rng.below(count))
    trial.compare()
  }
}

test "a map with a deep tree agrees with the model" {
  var trial = Trial.new(u32(each(0..6)), 3000, 3)
  for round in 0..40 {
    // Now and then, calls sweep across whole leaves.
    trial.longest_run = if round % 10 == 9 { 200 } else { 3 }
    if round % 10 == 9 { expect trial.map.region_count() > 256 }
    for _ in 0..250 { trial.make_any_call() }
    trial.compare()
  }
}

test "a deep tree and its copy go their own ways" {
  var parent = Trial.new(u32(each(0..3)), 3000, 3)
  for _ in 0..2500 { parent.make_any_call() }

  // This leaves vacant nodes and regions, which both maps will reuse.
  parent.remove(1000, 500)
  expect parent.map.region_count() > 256
  var child = Trial { ..parent, rng: random.new(99) }
  for _ in 0..10 {
    for _ in 0..200 {
      parent.make_any_call()
      child.make_any_call()
    }

    parent.compare()
    child.compare()
  }

  expect parent.map.regions().list() != child.map.regions().list()
}

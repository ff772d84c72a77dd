// A B+ tree of regions that don't overlap, keyed by their last addresses.
//
// With that key, one descent finds the region that has an address, or else the one above the hole,
// which is the only one that could grow down to it. Changes are made at a Cursor, so a caller that
// works on a region and its neighbors descends only once.
//
// It also records how many bytes are spare beneath each region and how well aligned they are, and
// the most of each under each node, so that a search for space can pass over whole subtrees.
//
// Its names are `internal`, here and in the modules under it. If a function with a `proved require`
// were `pub`, every program that imports the package would have to prove the whole tree again.

part tree/index, tree/splitting, tree/merging, tree/regrouping, tree/shape, tree/balance
part tree/spares, tree/summaries, tree/finding

import ./arena { Arena, Id }
import ./entries {
  Entries, have_the_same, keep_their_bounds, read_ends, read_summary, read_slot, read_spare,
  record_the_same, width,
}
import ./core/alignment { is_multiple }
import ./core/holes {
  Direction, Hole, Need, Spare, Wide, spare_end_beneath_spec, may_hold_what_fits, measure_spare,
  spare_end_beneath, measure_spare_spec,
}
import ./core/regions { Region }

internal type Tree {
  index: Index,
  regions: Arena<Region>,
  internal readonly guard_gap: u64,
  members: ProofOnly<SpecSet<Region>>,
}
  claim is_well_shaped(@index) and leads_to(@index, @regions, @members)
  claim @regions.is_sound() and @regions.in_use() == @members.size()
  claim are_apart(@members)
  claim is_measured(@index, @members, @guard_gap)

// The position of a region, or the end, which is just past the last slot of the last leaf.
// Inserting or removing a region spoils every cursor but the one that the call returns.
internal type Cursor { node: Id, slot: Int }

internal fn Tree.new(guard_gap: u64) -> Tree {
  claim every region: Region { not result.has(region) }
  claim result.guard_gap == guard_gap

  Tree {
    index: Index.new(),
    regions: Arena.new(),
    guard_gap,
    members: proof_only(SpecSet<Region>()),
  }
}

internal fn Tree.size(self) -> Int {
  claim result == @all().size()

  @regions.in_use()
}

// Finds the first region that ends at or above an address.
internal fn Tree.seek(self, address: u64) -> Cursor {
  claim @is_first_from(result, address)

  @index.seek(address)
}

// Returns none at the end.
internal fn Tree.get(self, at: Cursor) -> Region? {
  proved require @owns(at)

  claim if result is some(region) {
    @has(region) and region.last == @key_at(at)
  } else {
    @key_at(at) == 1 << 64
  }

  @regions.items[try @index.get(at)]
}

internal fn Tree.after(self, at: Cursor) -> Cursor {
  proved require @is_at_region(at)

  claim @is_first_from(result, @key_at(at) + 1)

  @index.after(at)
}

internal fn Tree.before(self, at: Cursor) -> Cursor? {
  proved require @owns(at)

  claim if result is some(below) {
    @owns(below) and @key_at(below) < @key_at(at) and @none_end_in(@key_at(below) + 1, @key_at(at))
  } else {
    @none_end_in(0, @key_at(at))
  }

  @index.before(at)
}

// The first address above the region before a cursor, or 0 if there's none.
fn Tree.hole_start(self, at: Cursor) -> Wide {
  proved require @owns(at)

  claim result == hole_start_spec(@members, @key_at(at))

  below = @before(at) else return 0
  proof finds_a_region(self, below)
  i128(@index.key_of(below)) + 1
}

// The spare bytes between a cursor and the region before it.
internal fn Tree.hole_before(self, at: Cursor) -> Hole {
  proved require @owns(at)

  claim 0 <= result.start and @is_first_from(at, result.start)
  claim result.start == 0 or any below: Region { @has(below) and below.last + 1 == result.start }
  claim result.end == @spare_end_from_spec(result.start)
  claim every address: u64 {
    if result.start <= address <= @key_at(at) { @spare_end_from_spec(address) == result.end }
  }

  Hole { start: @hole_start(at), end: @spare_end_before(at) }
}

// Where the spare bytes of the hole before a cursor end.
fn Tree.spare_end_before(self, at: Cursor) -> Wide {
  proved require @owns(at)

  claim every address: Int {
    if @is_first_from(at, address) { @spare_end_from_spec(address) == result }
  }

  if @get(at) is some(above) { spare_end_beneath(above, @guard_gap) } else { i128(1) << 64 }
}

// Where the spare bytes that begin at an address end. If that byte isn't spare, this is no higher.
internal fn Tree.spare_end_from(self, address: u64) -> Wide {
  claim result == @spare_end_from_spec(address)

  @spare_end_before(@seek(address))
}

// Finds the nearest region whose hole may hold what's needed, among those that end on the way
// from `from` to `to`.
internal fn Tree.find_spare(self, from: u64, to: u64, need: Need) -> Cursor? {
  spec direction = need.direction

  proved require need.size > 0 and need.beneath >= 0

  claim if result is some(at) {
    @is_at_region(at) and direction.passes(u64(@key_at(at)), from, to)
  }

  claim every start: u64 {
    if is_multiple(start, need.alignment)
        and start >= need.beneath
        and start + need.size <= @spare_end_from_spec(start - need.beneath)
        and @first_from(start - need.beneath) is some(above)
        and direction.passes(above.last, from, to) {
      result is some(at) and @is_at_region(at) and direction.leads(u64(@key_at(at)), above.last)
    }
  }

  prove every start: u64 {
    if is_multiple(start, need.alignment)
        and start >= need.beneath
        and start + need.size <= @spare_end_from_spec(start - need.beneath)
        and @first_from(start - need.beneath) is some(above) {
      any spare: Spare { @index.records(above.last, spare) and spare.may_hold(need) }
    }
  } by {
    if @first_from(start - need.beneath) is some(above) {
      prove measures(@index, @members, @guard_gap, above)
      may_hold_what_fits(hole_start_spec(@members, above.last), above, @guard_gap, start, need)
    }
  }

  @index.find_spare(from, to, need)
}

// Records that the hole before a cursor now begins at `start`. The one at the end has no record.
fn Index.measure_hole(edit self, at: Cursor, start: i128, regions: [Region], guard_gap: u64) {
  spec was = old self
  spec key = was.key_at(at)

  proved require @is_valid() and @knows_spares() and @owns(at) and start >= 0
  proved require every id: Id {
    if key < 1 << 64 and @has(u64(key), id) { id < regions.size }
  }

  claim @is_valid() and @knows_spares() and @has_the_same_as(was) and @has_the_cursors_of(was)
  claim every other: u64 {
    every spare: Spare {
      other == key or @records(other, spare) == was.records(other, spare)
    }
  }

  claim every id: Id {
    if key < 1 << 64 and was.has(u64(key), id) {
      @records(u64(key), measure_spare_spec(start, regions[id], guard_gap))
    }
  }

  id = @get(at) else return
  @set_spare(at, measure_spare(start, regions[id], guard_gap))
}

// Replaces a region by one that lies between the same neighbors.
internal fn Tree.set(edit self, at: Cursor, region: Region) {
  spec key = (old self).key_at(at)

  proved require @is_at_region(at)
  proved require every other: Region {
    if @has(other) and other.last != key {
      if other.last < key { other.last < region.first } else { region.last < other.first }
    }
  }

  claim @owns(at) and @key_at(at) == region.last
  claim every other: Region {
    @has(other) == (other == region or ((old self).has(other) and other.last != key))
  }

  start = @hole_start(at)
  id = @index.item_at(at)
  @members = proof_only(@members.without(@regions.items[id]).with_key(region))
  prove every other: Region {
    is_member(@members, other) == (other == region or ((old self).has(other) and other.last != key))
  }

  prove @members.size() == (old self).members.size()
  @regions.items[id] = region
  prove @regions.in_use() == @members.size()
  @index.set_key(at, region.last)
  @index.set_spare(at, measure_spare(start, region, @guard_gap))
  prove leads_to(@index, @regions, @members)
  next = @index.after(at)
  spec next_key = @index.key_at(next)
  proof finds_a_member(@index, @regions, @members, next)
  @index.measure_hole(next, i128(region.last) + 1, @regions.items, @guard_gap)
  proof edit_keeps_measures(old self, @index, @members, start, region, next_key)
}

// Adds a region that lies in the hole just before the cursor, and returns its position.
internal fn Tree.insert(edit self, at: Cursor, region: Region) -> Cursor {
  proved require @is_first_from(at, region.first) and @is_clear(region.first, region.last)

  claim @owns(result) and @key_at(result) == region.last
  claim every other: Region { @has(other) == (other == region or (old self).has(other)) }

  start = @hole_start(at)
  @members = proof_only(@members.with_key(region))
  prove every other: Region {
    is_member(@members, other) == (other == region or (old self).has(other))
  }

  id = @regions.add(region)
  added = @index.insert(at, region.last, id, measure_spare(start, region, @guard_gap))
  next = @index.after(added)
  spec next_key = @index.key_at(next)
  proof finds_a_member(@index, @regions, @members, next)
  @index.measure_hole(next, i128(region.last) + 1, @regions.items, @guard_gap)
  proof edit_keeps_measures(old self, @index, @members, start, region, next_key)
  added
}

// Removes a region, and returns the position of the one after it.
internal fn Tree.remove(edit self, at: Cursor) -> Cursor {
  spec key = (old self).key_at(at)

  proved require @is_at_region(at)

  claim @is_first_from(result, key) and @key_at(result) > key
  claim every other: Region { @has(other) == ((old self).has(other) and other.last != key) }

  start = @hole_start(at)
  id = @index.item_at(at)
  @members = proof_only(@members.without(@regions.items[id]))
  prove every other: Region {
    is_member(@members, other) == ((old self).has(other) and other.last != key)
  }

  @regions.release(id)
  prove @regions.in_use() == @members.size()
  next = @index.remove(at)
  spec next_key = @index.key_at(next)
  proof finds_a_member(@index, @regions, @members, next)
  @index.measure_hole(next, start, @regions.items, @guard_gap)
  proof edit_keeps_measures(old self, @index, @members, start, none, next_key)
  next
}

// To its callers' proofs, a tree is a set of regions, and a cursor stands for a last address.

internal spec fn Tree.all(self) -> SpecSet<Region> { @members }

internal spec fn Tree.has(self, region: Region) -> Bool { is_member(@members, region) }

internal spec fn Tree.owns(self, at: Cursor) -> Bool {
  opaque
  @index.owns(at)
}

// At the end, this is 2^64.
internal spec fn Tree.key_at(self, at: Cursor) -> Int {
  opaque

  claim 0 <= result <= 1 << 64

  @index.key_at(at)
}

internal spec fn Tree.is_at_region(self, at: Cursor) -> Bool { @owns(at) and @key_at(at) < 1 << 64 }

internal spec fn Tree.none_end_in(self, start: Int, end: Int) -> Bool {
  every region: Region {
    if @has(region) { region.last < start or region.last >= end }
  }
}

// Whether this is the cursor that `seek` returns for an address.
internal spec fn Tree.is_first_from(self, at: Cursor, address: Int) -> Bool {
  @owns(at) and address <= @key_at(at) and @none_end_in(address, @key_at(at))
}

internal spec fn Tree.is_clear(self, first: Int, last: Int) -> Bool {
  every region: Region {
    if @has(region) { region.last < first or last < region.first }
  }
}

// The first region that ends at or above an address.
internal spec fn Tree.first_from(self, address: Int) -> Region? {
  opaque

  claim if result is some(region) {
    @has(region) and address <= region.last and @none_end_in(address, region.last)
  } else {
    @none_end_in(address, 1 << 64)
  }

  @members.keys().filter(region => region.last >= address).min_by(region => region.last)
}

internal spec fn Tree.spare_end_from_spec(self, address: Int) -> Int {
  if @first_from(address) is some(above) {
    spare_end_beneath_spec(above, @guard_gap)
  } else {
    1 << 64
  }
}

// The first address above all the regions that end below `key`.
spec fn hole_start_spec(members: SpecSet<Region>, key: Int) -> Int {
  opaque

  claim 0 <= result <= max(key, 0)
  claim result == 0 or any below: Region { is_member(members, below) and below.last + 1 == result }
  claim every below: Region {
    if is_member(members, below) and below.last < key { below.last < result }
  }

  regions = members.keys()
  var start = 0
  for at, region in regions {
    invariant 0 <= start <= max(key, 0)
    invariant start == 0
      or any below: Region { is_member(members, below) and below.last + 1 == start }
    invariant every i in 0..at { regions[i].last >= key or regions[i].last < start }

    prove is_member(members, region)
    if start <= region.last < key { start = Int(region.last) + 1 }
  }

  start
}

// The index has the true spare of each member.
spec fn is_measured(index: Index, members: SpecSet<Region>, guard_gap: u64) -> Bool {
  opaque
  index.knows_spares() and every region: Region {
    if is_member(members, region) { measures(index, members, guard_gap, region) }
  }
}

spec fn measures(index: Index, members: SpecSet<Region>, guard_gap: u64, region: Region) -> Bool {
  opaque
  index.records(
    region.last,
    measure_spare_spec(hole_start_spec(members, region.last), region, guard_gap),
  )
}

spec fn is_member(members: SpecSet<Region>, region: Region) -> Bool {
  opaque
  members.has(region)
}

spec fn are_apart(members: SpecSet<Region>) -> Bool {
  every a: Region {
    every b: Region {
      if is_member(members, a) and is_member(members, b) {
        a == b or a.last < b.first or b.last < a.first
      }
    }
  }
}

spec fn is_well_shaped(index: Index) -> Bool {
  opaque
  index.is_valid()
}

// The leaves lead from the last address of each member to that region, and nowhere else.
spec fn leads_to(index: Index, regions: Arena<Region>, members: SpecSet<Region>) -> Bool {
  opaque
  (every key: u64 {
    every id: Id {
      if index.has(key, id) {
        regions.has(id) and regions.items[id].last == key and is_member(members, regions.items[id])
      }
    }
  })
    and every region: Region {
      if is_member(members, region) {
        any id: Id {
          index.has(region.last, id) and regions.has(id) and regions.items[id] == region
        }
      }
    }
}

internal proof fn finds_a_region(tree: Tree, at: Cursor) {
  claim if tree.is_at_region(at) {
    any region: Region { tree.has(region) and region.last == tree.key_at(at) }
  }

  read_leaves(tree.index)
}

// The same, for the parts of a tree that's being changed.
proof fn finds_a_member(
  index: Index,
  regions: Arena<Region>,
  members: SpecSet<Region>,
  at: Cursor,
) {
  require leads_to(index, regions, members) and index.owns(at)

  claim index.key_at(at) == 1 << 64 or any region: Region {
    is_member(members, region) and region.last == index.key_at(at)
  }

  read_leaves(index)
}

// Adding, replacing or removing a region changes only the holes on each side of it. `next` is the
// key of the region above, and `start` is where the hole below begins.
proof fn edit_keeps_measures(
  was: Tree,
  index: Index,
  members: SpecSet<Region>,
  start: Int,
  added: Region?,
  next: Int,
) {
  spec gap = was.guard_gap
  spec next_start = if added is some(region) { Int(region.last) + 1 } else { start }

  require 0 <= start <= next and index.knows_spares()
  require start == 0 or any below: Region { was.has(below) and below.last + 1 == start }
  require next == 1 << 64 or any above: Region { was.has(above) and above.last == next }
  require every region: Region {
    is_member(members, region)
      == (added == region or (was.has(region) and not start <= region.last < next))
  }

  require if added is some(region) {
    start <= region.last < next
      and index.records(region.last, measure_spare_spec(start, region, gap))
  }

  require every above: Region {
    if was.has(above) and above.last == next {
      index.records(above.last, measure_spare_spec(next_start, above, gap))
    }
  }

  require every key: u64 {
    every spare: Spare {
      if was.index.records(key, spare) and not start <= key <= next { index.records(key, spare) }
    }
  }

  claim is_measured(index, members, gap)

  prove every region: Region {
    if is_member(members, region) { measures(index, members, gap, region) }
  } by {
    hole = hole_start_spec(members, region.last)
    if added == region {
      // The new region has the hole below the edit.
      prove hole == start
    } else if region.last == next {
      // The next one has the hole above it.
      prove hole == next_start
    } else {
      // Every other region has the hole that it had.
      prove hole == hole_start_spec(was.members, region.last)
    }
  }
}

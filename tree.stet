// A B+ tree of regions that don't overlap, keyed by their last addresses.
//
// With that key, one descent finds the region that has an address, or else the one above the hole,
// which is the only one that could grow down to it. Changes are made at a Cursor, so a caller that
// works on a region and its neighbors descends only once.
//
// It also records how many bytes are spare beneath each region, and the most under each node, so
// that a search for space can pass over whole subtrees.
//
// Its names are `internal`, here and in the modules under it. If a function with a `proved require`
// were `pub`, every program that imports the package would have to prove the whole tree again.

part tree/index, tree/splitting, tree/merging, tree/regrouping, tree/shape, tree/balance
part tree/spares, tree/finding

import ./arena { Arena, Id }
import ./entries { Entries, have_the_same, keep_their_bounds, read_ends, read_slot, width }
import ./core/holes { Direction, Hole, spare_end, spare_size }
import ./core/regions { Region }

internal type Tree {
  index: Index,
  regions: Arena<Region>,
  internal readonly guard_gap: u64,
  members: ProofOnly<SpecSet<Region>>,
}
  claim is_well_shaped(@index) and leads_to(@index, @regions, @members)
  claim @regions.is_sound() and @regions.in_use() == @members.size()
  claim are_apart(@members)

// The position of a region, or the end, which is just past the last slot of the last leaf.
// Inserting or removing a region spoils every cursor but the one that the call returns.
internal type Cursor { node: Id, slot: Int }

internal fn Tree.new(guard_gap: u64) -> Tree {
  claim every region: Region { not result.has(region) }

  Tree {
    index: Index.new(),
    regions: Arena.new(),
    guard_gap,
    members: proof_only(SpecSet<Region>()),
  }
}

internal fn Tree.size(self) -> Int {
  claim result == @all().size()

  @regions.in_use()
}

// Finds the first region that ends at or above an address.
internal fn Tree.seek(self, address: u64) -> Cursor {
  claim @is_first_from(result, address)

  @index.seek(address)
}

// Returns none at the end.
internal fn Tree.get(self, at: Cursor) -> Region? {
  proved require @owns(at)

  claim if result is some(region) {
    @has(region) and region.last == @key_at(at)
  } else {
    @key_at(at) == 1 << 64
  }

  @regions.items[try @index.get(at)]
}

internal fn Tree.after(self, at: Cursor) -> Cursor {
  proved require @is_at_region(at)

  claim @is_first_from(result, @key_at(at) + 1)

  @index.after(at)
}

internal fn Tree.before(self, at: Cursor) -> Cursor? {
  proved require @owns(at)

  claim if result is some(below) {
    @owns(below) and @key_at(below) < @key_at(at) and @none_end_in(@key_at(below) + 1, @key_at(at))
  } else {
    @none_end_in(0, @key_at(at))
  }

  @index.before(at)
}

// The first address above the region before a cursor, or 0 if there's none.
fn Tree.hole_start(self, at: Cursor) -> i128 {
  proved require @owns(at)

  below = @index.before(at) else return 0
  i128(@index.key_of(below)) + 1
}

// The spare bytes between a cursor and the region before it.
internal fn Tree.hole_before(self, at: Cursor) -> Hole {
  proved require @owns(at)

  end = if @get(at) is some(above) { spare_end(above, @guard_gap) } else { i128(1) << 64 }
  Hole { start: @hole_start(at), end }
}

// Finds the nearest region with at least `size` bytes spare beneath it, among those that end at
// `from` or further in that direction.
internal fn Tree.find_spare(self, from: u64, size: i128, direction: Direction) -> Cursor? {
  @index.find_spare(from, size, direction)
}

internal fn Tree.end(self) -> Cursor { @index.end() }

// Records that the hole before a cursor now begins at `start`. The one at the end has no record.
fn Index.measure_hole(edit self, at: Cursor, start: i128, regions: [Region], guard_gap: u64) {
  id = @get(at) else return
  @set_spare(at, spare_size(start, regions[id], guard_gap))
}

// Replaces a region by one that lies between the same neighbors.
internal fn Tree.set(edit self, at: Cursor, region: Region) {
  spec key = (old self).key_at(at)

  proved require @is_at_region(at)
  proved require every other: Region {
    if @has(other) and other.last != key {
      if other.last < key { other.last < region.first } else { region.last < other.first }
    }
  }

  claim @owns(at) and @key_at(at) == region.last
  claim every other: Region {
    @has(other) == (other == region or ((old self).has(other) and other.last != key))
  }

  spare = spare_size(@hole_start(at), region, @guard_gap)
  id = @index.item_at(at)
  @members = proof_only(@members.without(@regions.items[id]).with_key(region))
  prove every other: Region {
    is_member(@members, other) == (other == region or ((old self).has(other) and other.last != key))
  }

  @regions.items[id] = region
  @index.set_key(at, region.last)
  @index.set_spare(at, spare)
  @index.measure_hole(@index.after(at), i128(region.last) + 1, @regions.items, @guard_gap)
}

// Adds a region that lies in the hole just before the cursor, and returns its position.
internal fn Tree.insert(edit self, at: Cursor, region: Region) -> Cursor {
  proved require @is_first_from(at, region.first) and @is_clear(region.first, region.last)

  claim @owns(result) and @key_at(result) == region.last
  claim every other: Region { @has(other) == (other == region or (old self).has(other)) }

  proof finds_a_region(self, at)
  spare = spare_size(@hole_start(at), region, @guard_gap)
  @members = proof_only(@members.with_key(region))
  prove every other: Region {
    is_member(@members, other) == (other == region or (old self).has(other))
  }

  id = @regions.add(region)
  added = @index.insert(at, region.last, id, spare)
  @index.measure_hole(@index.after(added), i128(region.last) + 1, @regions.items, @guard_gap)
  added
}

// Removes a region, and returns the position of the one after it.
internal fn Tree.remove(edit self, at: Cursor) -> Cursor {
  spec key = (old self).key_at(at)

  proved require @is_at_region(at)

  claim @is_first_from(result, key) and @key_at(result) > key
  claim every other: Region { @has(other) == ((old self).has(other) and other.last != key) }

  // The joined hole is recorded first, so that losing its lower part seldom has to be passed up.
  @index.measure_hole(@index.after(at), @hole_start(at), @regions.items, @guard_gap)
  id = @index.item_at(at)
  @members = proof_only(@members.without(@regions.items[id]))
  prove every other: Region {
    is_member(@members, other) == ((old self).has(other) and other.last != key)
  }

  @regions.release(id)
  next = @index.remove(at)
  prove leads_to(@index, @regions, @members)
  proof finds_a_region(self, next)
  next
}

// To its callers' proofs, a tree is a set of regions, and a cursor stands for a last address.

internal spec fn Tree.all(self) -> SpecSet<Region> { @members }

internal spec fn Tree.has(self, region: Region) -> Bool { is_member(@members, region) }

internal spec fn Tree.owns(self, at: Cursor) -> Bool {
  opaque
  @index.owns(at)
}

// At the end, this is 2^64.
internal spec fn Tree.key_at(self, at: Cursor) -> Int {
  opaque

  claim 0 <= result <= 1 << 64

  @index.key_at(at)
}

internal spec fn Tree.is_at_region(self, at: Cursor) -> Bool { @owns(at) and @key_at(at) < 1 << 64 }

internal spec fn Tree.none_end_in(self, start: Int, end: Int) -> Bool {
  every region: Region {
    if @has(region) { region.last < start or region.last >= end }
  }
}

// Whether this is the cursor that `seek` returns for an address.
internal spec fn Tree.is_first_from(self, at: Cursor, address: Int) -> Bool {
  @owns(at) and address <= @key_at(at) and @none_end_in(address, @key_at(at))
}

internal spec fn Tree.is_clear(self, first: Int, last: Int) -> Bool {
  every region: Region {
    if @has(region) { region.last < first or last < region.first }
  }
}

spec fn is_member(members: SpecSet<Region>, region: Region) -> Bool {
  opaque
  members.has(region)
}

spec fn are_apart(members: SpecSet<Region>) -> Bool {
  every a: Region {
    every b: Region {
      if is_member(members, a) and is_member(members, b) {
        a == b or a.last < b.first or b.last < a.first
      }
    }
  }
}

spec fn is_well_shaped(index: Index) -> Bool {
  opaque
  index.is_valid()
}

// The leaves lead from the last address of each member to that region, and nowhere else.
spec fn leads_to(index: Index, regions: Arena<Region>, members: SpecSet<Region>) -> Bool {
  opaque
  (every key: u64 {
    every id: Id {
      if index.has(key, id) {
        regions.has(id) and regions.items[id].last == key and is_member(members, regions.items[id])
      }
    }
  })
    and every region: Region {
      if is_member(members, region) {
        any id: Id {
          index.has(region.last, id) and regions.has(id) and regions.items[id] == region
        }
      }
    }
}

internal proof fn finds_a_region(tree: Tree, at: Cursor) {
  claim if tree.is_at_region(at) {
    any region: Region { tree.has(region) and region.last == tree.key_at(at) }
  }

  read_leaves(tree.index)
}

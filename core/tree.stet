// A B+ tree of regions that don't overlap, keyed by their last addresses.
//
// With that key, one descent finds the region that has an address, or else the one above the hole,
// which is the only one that could grow down to it. Changes are made at a Cursor, so a caller that
// works on a region and its neighbors descends only once.

part index, shape, splitting, merging, regrouping

import ./arena { Arena, Id }
import ./entries { Entries, have_the_same, keep_their_bounds, read_ends, read_slot, width }
import ./regions { Region }

pub type Tree { index: Index, regions: Arena<Region> }

// The position of a region, or the end, which is just past the last slot of the last leaf.
// Inserting or removing a region spoils every cursor but the one that the call returns.
pub type Cursor { node: Id, slot: Int }

pub fn Tree.new() -> Tree { Tree { index: Index.new(), regions: Arena.new() } }

pub fn Tree.size(self) -> Int { @regions.in_use() }

// Finds the first region that ends at or above an address.
pub fn Tree.seek(self, address: u64) -> Cursor { @index.seek(address) }

// Returns none at the end.
pub fn Tree.get(self, at: Cursor) -> Region? { @regions.items[try @index.get(at)] }

// The cursor mustn't be at the end.
pub fn Tree.after(self, at: Cursor) -> Cursor { @index.after(at) }

pub fn Tree.before(self, at: Cursor) -> Cursor? { @index.before(at) }

// Replaces a region by one that lies between the same neighbors.
pub fn Tree.set(edit self, at: Cursor, region: Region) {
  @regions.items[@index.item_at(at)] = region
  @index.set_key(at, region.last)
}

// Adds a region that lies in the hole just before the cursor, and returns its position.
pub fn Tree.insert(edit self, at: Cursor, region: Region) -> Cursor {
  id = @regions.add(region)
  @index.insert(at, region.last, id)
}

// Removes a region, and returns the position of the one after it.
pub fn Tree.remove(edit self, at: Cursor) -> Cursor {
  @regions.release(@index.item_at(at))
  @index.remove(at)
}

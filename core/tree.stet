// A B+ tree of regions that don't overlap, keyed by their last addresses.
//
// With that key, one descent finds the region that has an address, or else the one above the hole,
// which is the only one that could grow down to it. Changes are made at a Cursor, so a caller that
// works on a region and its neighbors descends only once.

import ./arena { Arena, Id }
import ./entries { Entries, width }
import ./regions { Region }

// The fewest items in a node other than the root. It's well under half, so that adding and removing
// one region over and over doesn't split and merge a node each time.
const min_size = width / 4

// In a leaf, an item is the id of a region and its key is that region's last address. In a branch,
// an item is the id of a node and its key is the highest key in that node.
type Node {
  entries: Entries = Entries.new(),
  is_leaf: Bool,
  parent: Id? = none,
  // The neighbors at the same depth, whatever their parents are.
  previous: Id? = none,
  next: Id? = none,
}

// The position of a region, or the end, which is just past the last slot of the last leaf.
// Inserting or removing a region spoils every cursor but the one that the call returns.
pub type Cursor { node: Id, slot: Int }

pub type Tree {
  nodes: Arena<Node>,
  regions: Arena<Region>,
  root: Id,
  // How many levels of branches there are above the leaves.
  height: Size = 0,
  // No key is above this, and unless the tree is empty, it's the highest key.
  highest: u64 = 0,
}

pub fn Tree.new() -> Tree {
  var nodes = Arena<Node>.new()
  root = nodes.add(Node { is_leaf: true })
  Tree { nodes, regions: Arena.new(), root }
}

pub fn Tree.size(self) -> Int { @regions.in_use() }

fn Tree.node(self, id: Id) -> edit Node { @nodes.items[id] }

// Finds the first region that ends at or above an address.
pub fn Tree.seek(self, address: u64) -> Cursor {
  if address > @highest { return @end() }
  var id = @root
  for _ in 0..@height {
    branch = @node(id)
    id = branch.entries.items[branch.entries.slot_for(address)]
  }

  Cursor { node: id, slot: @node(id).entries.slot_for(address) }
}

fn Tree.end(self) -> Cursor {
  var id = @root
  for _ in 0..@height {
    branch = @node(id)
    id = branch.entries.items[branch.entries.size - 1]
  }

  Cursor { node: id, slot: @node(id).entries.size }
}

// Returns none at the end.
pub fn Tree.get(self, at: Cursor) -> Region? {
  leaf = @node(at.node)
  if at.slot < leaf.entries.size { @regions.items[leaf.entries.items[at.slot]] } else { none }
}

// The cursor mustn't be at the end.
pub fn Tree.after(self, at: Cursor) -> Cursor { @settled(Cursor { ..at, slot: at.slot + 1 }) }

pub fn Tree.before(self, at: Cursor) -> Cursor? {
  if at.slot > 0 { return Cursor { ..at, slot: at.slot - 1 } }
  previous = try @node(at.node).previous
  Cursor { node: previous, slot: @node(previous).entries.size - 1 }
}

// Takes a cursor that has run off its leaf to the start of the next one.
fn Tree.settled(self, at: Cursor) -> Cursor {
  leaf = @node(at.node)
  if at.slot == leaf.entries.size and leaf.next is some(next) {
    Cursor { node: next, slot: 0 }
  } else {
    at
  }
}

// Replaces a region by one that lies between the same neighbors.
pub fn Tree.set(edit self, at: Cursor, region: Region) {
  edit leaf = @node(at.node)
  id = leaf.entries.items[at.slot]
  leaf.entries.set_key(at.slot, region.last)
  if at.slot == leaf.entries.size - 1 { @report_highest(at.node) }
  @regions.items[id] = region
}

// Adds a region that lies in the hole just before the cursor, and returns its position.
pub fn Tree.insert(edit self, at: Cursor, region: Region) -> Cursor {
  id = @regions.add(region)
  @insert_item(at, region.last, id)
}

fn Tree.insert_item(edit self, wanted: Cursor, key: u64, item: Id) -> Cursor {
  var at = wanted
  if @node(at.node).entries.size == width {
    // allow(may-not-terminate): each call is a level nearer the root.
    right = @split(at.node)
    if at.slot >= width / 2 { at = Cursor { node: right, slot: at.slot - width / 2 } }
  }

  @put(at, key, item)
  if at.slot == @node(at.node).entries.size - 1 { @report_highest(at.node) }
  at
}

// Adds an item to a node that has room for it.
fn Tree.put(edit self, at: Cursor, key: u64, item: Id) {
  @node(at.node).entries.insert(at.slot, key, item)
  if not @node(at.node).is_leaf { @node(item).parent = at.node }
}

// Moves the upper half of a full node to a new one, which it returns.
fn Tree.split(edit self, left: Id) -> Id {
  parent = @node(left).parent else @add_root()
  next = @node(left).next
  right = @nodes.add(Node { is_leaf: @node(left).is_leaf, previous: left, next })
  @node(left).next = right
  if next is some(id) { @node(id).previous = right }

  @share(left, right, width / 2)
  slot = @node(parent).entries.slot_of(left)
  @node(parent).entries.set_key(slot, @node(left).entries.highest())
  _ = @insert_item(Cursor { node: parent, slot: slot + 1 }, @node(right).entries.highest(), right)
  right
}

fn Tree.add_root(edit self) -> Id {
  child = @root
  @root = @nodes.add(Node { is_leaf: false })
  @put(Cursor { node: @root, slot: 0 }, @node(child).entries.highest(), child)
  @height += 1
  @root
}

// Removes a region, and returns the position of the one after it.
pub fn Tree.remove(edit self, at: Cursor) -> Cursor {
  leaf = @node(at.node)
  stays_in_place = leaf.entries.size > min_size or leaf.parent is none
  (key, id) = (leaf.entries.keys[at.slot], leaf.entries.items[at.slot])
  @regions.release(id)
  @remove_item(at)
  if stays_in_place { @settled(at) } else { @seek(key) }
}

fn Tree.remove_item(edit self, at: Cursor) {
  @node(at.node).entries.remove(at.slot)
  size = @node(at.node).entries.size
  if size > 0 and at.slot == size { @report_highest(at.node) }

  if @node(at.node).parent is some(parent) {
    // allow(may-not-terminate): each call is a level nearer the root.
    if size < min_size { @refill(at.node, parent) }
  } else if size == 1 and @height > 0 {
    @remove_root()
  }
}

// Merges a node that's too small with a sibling, or evens them out if they'd fill a node.
fn Tree.refill(edit self, small: Id, parent: Id) {
  slot = max(@node(parent).entries.slot_of(small) - 1, 0)
  (left, right) = (@node(parent).entries.items[slot], @node(parent).entries.items[slot + 1])
  total = @node(left).entries.size + @node(right).entries.size
  merges = total < width
  @share(left, right, if merges { total } else { total / 2 })
  @node(parent).entries.set_key(slot, @node(left).entries.highest())
  if not merges { return }

  next = @node(right).next
  @node(left).next = next
  if next is some(id) { @node(id).previous = left }
  @nodes.release(right)
  @remove_item(Cursor { node: parent, slot: slot + 1 })
}

// Replaces the root by its only child.
fn Tree.remove_root(edit self) {
  @nodes.release(@root)
  @root = @node(@root).entries.items[0]
  @node(@root).parent = none
  @height -= 1
}

// Moves items between two neighbors until the left one has `left_size`.
fn Tree.share(edit self, left: Id, right: Id, left_size: Int) {
  receiver = if left_size > @node(left).entries.size { left } else { right }
  @nodes.items.edit_two(
    left,
    right,
    (a, b) => entries.share(edit a.entries, edit b.entries, left_size),
  )
  if @node(receiver).is_leaf { return }
  for slot in 0..Int(@node(receiver).entries.size) {
    @node(@node(receiver).entries.items[slot]).parent = receiver
  }
}

// Passes a node's highest key up to each ancestor that records it.
fn Tree.report_highest(edit self, changed: Id) {
  key = @node(changed).entries.highest()
  var child = changed
  while @node(child).parent is some(id) {
    edit parent = @node(id)
    slot = parent.entries.slot_of(child)
    parent.entries.set_key(slot, key)
    if slot < parent.entries.size - 1 { return }
    child = id
  }

  @highest = key
}

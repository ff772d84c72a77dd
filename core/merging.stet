// How the tree shrinks.

part of tree

// Refills a leaf that's too small, and then each ancestor that this leaves too small.
fn Index.rebalance(edit self, leaf: Id) {
  var small = leaf
  while @entries(small).size < min_size and @node(small).parent is some(parent) {
    @refill(small, parent)
    small = parent
  }

  if @entries(@root).size == 1 { @remove_root() }
}

// Merges a node that's too small with a sibling, or evens them out if they'd fill a node.
fn Index.refill(edit self, small: Id, parent: Id) {
  slot = max(@entries(parent).slot_of(small) - 1, 0)
  (left, right) = (@entries(parent).items[slot], @entries(parent).items[slot + 1])
  if @entries(left).size + @entries(right).size < width {
    @merge(left, right, parent, slot)
  } else {
    @even_out(left, right, parent, slot)
  }
}

fn Index.even_out(edit self, left: Id, right: Id, parent: Id, slot: Int) {
  @share(left, right, (@entries(left).size + @entries(right).size) / 2)
  @entries(parent).set_key(slot, @entries(left).highest())
}

fn Index.merge(edit self, left: Id, right: Id, parent: Id, slot: Int) {
  @share(left, right, @entries(left).size + @entries(right).size)
  @entries(parent).remove(slot + 1)
  @entries(parent).set_key(slot, @entries(left).highest())

  next = @node(right).next
  @node(left).next = next
  if next is some(id) { @node(id).previous = left }
  @nodes.release(right)
}

// Replaces the root by its only child.
fn Index.remove_root(edit self) {
  @nodes.release(@root)
  @root = @entries(@root).items[0]
  @node(@root).parent = none
  @height -= 1
}

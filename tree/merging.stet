// How the tree shrinks.

part of tree

// Refills a leaf that's too small, and then each ancestor that this leaves too small.
fn Index.rebalance(edit self, leaf: Id) {
  proved require @is_searchable() and @is_filled_except(leaf) and @root_forks()
  proved require @is_leaf(leaf) and @height > 0
  proved require @is_reported()

  claim @is_valid() and @has_the_same_as(old self)
  claim @is_reported() and @records_the_same_as(old self)

  var small = leaf
  for level in 0..@height {
    // Only one node is ever too small, and it's a level higher each time.
    invariant @is_searchable() and @is_filled_except(small) and @has_the_same_as(old self)
    invariant @height == old @height and @is_node(small) and @node(small).level == level
    invariant @root_forks() or small == @root

    if @nodes.items[small].entries.size >= min_size { break }
    small = @refill(small)
  }

  if @nodes.items[@root].entries.size == 1 { @remove_root() }
}

// Merges a node that's too small with a sibling, or evens them out if they'd fill a node. Returns
// their parent.
fn Index.refill(edit self, small: Id) -> Id {
  proved require @is_searchable() and @is_filled_except(small) and @root_forks()
  proved require @is_node(small) and small != @root
  proved require @is_reported()

  claim @is_searchable() and @is_filled_except(result) and @has_the_same_as(old self)
  claim @height == old @height and (@root_forks() or result == @root)
  claim @is_node(result) and @node(result).level == (old self).node(small).level + 1
  claim @is_reported() and @records_the_same_as(old self)

  parent = @nodes.items[small].parent else never
  siblings = @nodes.items[parent].entries
  slot = max(siblings.slot_of(small) - 1, 0)
  proof {
    read_child(self, parent, slot)
    read_child(self, parent, slot + 1)
  }

  (left, right) = (siblings.items[slot], siblings.items[slot + 1])
  if @nodes.items[left].entries.size + @nodes.items[right].entries.size < width {
    @merge(left, right, parent, slot)
  } else {
    @even_out(left, right, parent, slot)
  }

  parent
}

fn Index.even_out(edit self, left: Id, right: Id, parent: Id, slot: Int) {
  spec was = old self
  spec pair = Pair { left, right, parent }

  proved require @is_searchable() and pair.is_at(slot, self)
  proved require @entries(left).size + @entries(right).size >= width
  proved require @is_reported()

  claim @is_searchable() and @has_the_same_as(was) and pair.is_refilled(was, self)
  claim @is_reported() and @records_the_same_as(was)

  proof {
    read_pair(self, pair, slot)
    read_spare(@entries(parent), slot)
    read_spare(@entries(parent), slot + 1)
    read_slot(@entries(parent), slot)
  }

  @share(left, right, (@nodes.items[left].entries.size + @nodes.items[right].entries.size) / 2)
  spec shared = self
  proof keep_their_bounds(@entries(left), @entries(right), was.entries(left), was.entries(right))
  prove identical(@entries(parent), was.entries(parent))

  @nodes.items[parent].entries.set_key(slot, @nodes.items[left].entries.highest())
  @nodes.items[parent].entries.set_spare(slot, @nodes.items[left].entries.summary())
  @nodes.items[parent].entries.set_spare(slot + 1, @nodes.items[right].entries.summary())
  @nodes.items[left].key = proof_only(@nodes.items[left].entries.highest())

  prove identical(@entries(left), shared.entries(left))
    and identical(@entries(right), shared.entries(right))
  prove pair.is_in(self)
  prove every id: Id { id == right or pair.keeps_node(id, was, self) }
  proof regrouping_is_safe(pair, was, self)
  proof regrouping_keeps_spares(pair, was, self)
}

fn Index.merge(edit self, left: Id, right: Id, parent: Id, slot: Int) {
  spec was = old self
  spec pair = Pair { left, right, parent }

  proved require @is_searchable() and pair.is_at(slot, self)
  proved require min_size <= @entries(left).size + @entries(right).size <= width
  proved require @is_reported()

  claim @is_searchable() and @has_the_same_as(was) and pair.is_refilled(was, self)
  claim @is_reported() and @records_the_same_as(was)

  proof {
    read_pair(self, pair, slot)
    read_slot(@entries(parent), slot)
    read_slot(@entries(parent), slot + 1)
  }

  prove every key: u64 {
    every id: Id {
      if @entries(parent).has(key, id) {
        (id == left) == (key == @node(left).key) and (id == right) == (key == @node(right).key)
      }
    }
  }

  @share(left, right, @nodes.items[left].entries.size + @nodes.items[right].entries.size)
  spec shared = self
  proof keep_their_bounds(@entries(left), @entries(right), was.entries(left), was.entries(right))
  prove identical(@entries(parent), was.entries(parent))

  @nodes.items[parent].entries.remove(slot + 1)
  @nodes.items[parent].entries.set_key(slot, @nodes.items[left].entries.highest())
  @nodes.items[parent].entries.set_spare(slot, @nodes.items[left].entries.summary())
  spec listed = @entries(parent)
  prove every key: u64 {
    every id: Id {
      listed.has(key, id)
        == if id == left or id == right {
          id == left and key == shared.entries(left).highest()
        } else {
          was.entries(parent).has(key, id)
        }
    }
  }

  prove every k: u64 {
    every s: Spare {
      listed.records(k, s)
        == ((k == shared.entries(left).highest() and s == shared.entries(left).summary_spec())
          or (was.entries(parent).records(k, s)
            and k != was.node(left).key
            and k != was.node(right).key))
    }
  }

  prove every k: u64 {
    every s: Spare {
      shared.entries(left).records(k, s)
        == (was.entries(left).records(k, s) or was.entries(right).records(k, s))
    }
  }

  @nodes.items[left].key = proof_only(@nodes.items[left].entries.highest())
  next = @nodes.items[right].next
  @nodes.items[left].next = next
  if next is some(id) { @nodes.items[id].previous = left }
  @nodes.release(right)

  prove identical(@entries(left), shared.entries(left))
  prove identical(@entries(parent), listed)
  prove pair.is_in(self)
  prove every id: Id { id == right or pair.keeps_node(id, was, self) }
  proof regrouping_is_safe(pair, was, self)
  proof regrouping_keeps_spares(pair, was, self)
}

// Replaces the root by its only child.
fn Index.remove_root(edit self) {
  proved require @is_searchable() and @is_filled_except(@root)
  proved require @height > 0 and @entries(@root).size == 1
  proved require @is_reported()

  claim @is_valid() and @has_the_same_as(old self)
  claim @is_reported() and @records_the_same_as(old self)

  proof {
    read_child(self, @root, 0)
    read_slot(@entries(@root), 0)
  }

  @nodes.release(@root)
  @root = @nodes.items[@root].entries.items[0]
  @nodes.items[@root].parent = none
  @height -= 1
}

spec fn Pair.is_at(self, slot: Int, index: Index) -> Bool {
  index.is_node(@parent)
    and not index.node(@parent).is_leaf
    and 0 <= slot < index.entries(@parent).size - 1
    and index.entries(@parent).items[slot] == @left
    and index.entries(@parent).items[slot + 1] == @right
}

// What's left of the pair is big enough, and no other node but their parent has changed in size.
spec fn Pair.is_refilled(self, was: Index, now: Index) -> Bool {
  now.root == was.root and now.height == was.height and now.is_node(@parent) and every id: Id {
    if now.is_node(id) {
      was.is_node(id)
        and now.node(id).level == was.node(id).level
        and if id == @left or id == @right {
          now.entries(id).size >= min_size
        } else {
          id == @parent or now.entries(id).size == was.entries(id).size
        }
    }
  }
}

// Children that are side by side are each other's neighbors.
proof fn read_pair(index: Index, pair: Pair, slot: Int) {
  require index.is_searchable() and pair.is_at(slot, index)

  spec keys = index.entries(pair.parent).keys

  claim index.is_node(pair.right) and pair.is_in(index)
  claim pair.left != pair.right and pair.parent != pair.left and pair.parent != pair.right
  claim keys[slot] == index.node(pair.left).key and keys[slot + 1] == index.node(pair.right).key
  claim slot == 0 or keys[slot - 1] < index.entries(pair.left).lowest()

  read_child(index, pair.parent, slot)
  read_child(index, pair.parent, slot + 1)
  read_slot(index.entries(pair.parent), slot)
}

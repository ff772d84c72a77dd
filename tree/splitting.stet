// How the tree grows. Nodes are split from the top down, so it's a whole tree after each split.

part of tree

// Sees that a full node has a parent with room for one more item.
fn Index.make_room_above(edit self, child: Id, levels_above: Height) {
  spec was = old self

  proved require @is_valid() and @is_node(child) and @entries(child).size == width
  proved require levels_above == @height - @node(child).level
  proved require @is_reported()
  decreases levels_above

  claim @is_searchable() and @is_filled_except(@root) and @has_the_same_as(was)
  claim @keeps_levels_below(was.node(child).level + 1, was) and @has_room_above(child)
  claim @root_forks() or @node(child).parent == @root
  claim @is_reported() and @records_the_same_as(was)

  if levels_above == 0 { return @add_root() }
  parent = @nodes.items[child].parent else never
  if @nodes.items[parent].entries.size < width { return }
  @make_room_above(parent, levels_above - 1)
  @split(parent)
}

// Moves the upper half of a full node to a new one.
fn Index.split(edit self, left: Id) {
  spec was = old self

  proved require @is_searchable() and @is_filled_except(@root)
  proved require @has_room_above(left) and @entries(left).size == width
  proved require @root_forks() or @node(left).parent == @root
  proved require @is_reported()

  claim @is_valid() and @has_the_same_as(was) and @keeps_levels_below(was.node(left).level, was)
  claim @is_reported() and @records_the_same_as(was)
  claim every child: Id {
    if was.lists(left, child) { @has_room_above(child) }
  }

  claim every id: Id {
    if @are_peers(id, left) and overlap(@entries(id), was.entries(left)) {
      @entries(id).size < width
    }
  }

  parent = @nodes.items[left].parent else never
  slot = @nodes.items[parent].entries.slot_of(left)
  proof {
    read_slot(@entries(parent), slot)
    read_spare(@entries(parent), slot)
    read_child(self, parent, slot)
  }

  right = @nodes.add(Node { ..@nodes.items[left], entries: Entries.new(), previous: left })
  @share(left, right, width / 2)
  spec shared = self
  proof {
    read_ends(was.entries(left))
    read_ends(@entries(left))
    read_ends(@entries(right))
  }

  prove @entries(left).lowest() == was.entries(left).lowest()
  prove @entries(right).highest() == was.entries(left).highest()
  prove identical(@entries(parent), was.entries(parent))

  prove every k: u64 {
    every s: Spare {
      (@entries(left).records(k, s) or @entries(right).records(k, s))
        == was.entries(left).records(k, s)
    }
  }

  @nodes.items[parent].entries.set_key(slot, @nodes.items[left].entries.highest())
  @nodes.items[parent].entries.set_spare(slot, @nodes.items[left].entries.summary())
  (key, spare) = (@nodes.items[right].entries.highest(), @nodes.items[right].entries.summary())
  @nodes.items[parent].entries.insert(slot + 1, key, right, spare)
  spec listed = @entries(parent)
  prove every k: u64 {
    every s: Spare {
      listed.records(k, s)
        == ((k == shared.entries(left).highest() and s == shared.entries(left).summary_spec())
          or (k == shared.entries(right).highest() and s == shared.entries(right).summary_spec())
          or (was.entries(parent).records(k, s) and k != was.node(left).key))
    }
  }

  @nodes.items[left].key = proof_only(@nodes.items[left].entries.highest())
  if @nodes.items[left].next is some(next) { @nodes.items[next].previous = right }
  @nodes.items[left].next = right

  spec pair = Pair { left, right, parent }
  prove identical(@entries(left), shared.entries(left))
    and identical(@entries(right), shared.entries(right))
  prove identical(@entries(parent), listed)
  prove pair.is_in(was) and pair.is_in(self)
  prove every id: Id { id == right or pair.keeps_node(id, was, self) }
  proof regrouping_is_safe(pair, was, self)
  proof regrouping_keeps_spares(pair, was, self)
  proof peers_are_apart(was, left)
}

fn Index.add_root(edit self) {
  proved require @is_valid() and @entries(@root).size == width
  proved require @is_reported()

  claim @is_searchable() and @is_filled_except(@root) and @has_the_same_as(old self)
  claim @keeps_levels_below(@height, old self) and @height == old @height + 1
  claim @has_room_above(old @root) and @node(old @root).parent == @root
  claim @is_reported() and @records_the_same_as(old self)

  proof has_room_to_grow(self)
  child = @root
  @root =
    @nodes.add(Node { is_leaf: false, level: proof_only(@height + 1), key: proof_only(@highest) })
  @nodes.items[@root].entries.insert(0, @highest, child, @nodes.items[child].entries.summary())
  @nodes.items[child].parent = @root
  @height += 1
}

spec fn Index.has_room_above(self, child: Id) -> Bool {
  @is_node(child)
    and @node(child).parent is some(parent)
    and @is_node(parent)
    and @entries(parent).size < width
}

spec fn Index.keeps_levels_below(self, level: Int, was: Index) -> Bool {
  every id: Id {
    if was.is_node(id) and was.node(id).level < level {
      @is_node(id)
        and @node(id).level == was.node(id).level
        and identical(@entries(id), was.entries(id))
    }
  }
}

spec fn overlap(a: Entries, b: Entries) -> Bool {
  a.lowest() <= b.highest() and b.lowest() <= a.highest()
}

proof fn peers_are_apart(index: Index, id: Id) {
  require index.levels_are_ordered()

  claim every peer: Id {
    if index.are_peers(peer, id) and peer != id {
      not overlap(index.entries(peer), index.entries(id))
    }
  }
}

// After a leaf is split, a search that led to it leads to one of its halves.
proof fn same_leaf_overlaps(was: Index, before: Cursor, now: Index, after: Cursor, key: u64) {
  require was.is_searchable() and now.is_searchable() and now.has_the_same_as(was)
  require was.is_first_from(before, key) and now.is_first_from(after, key)
  require was.entries(before.node).size > 0

  claim now.key_at(after) == was.key_at(before)
  claim overlap(now.entries(after.node), was.entries(before.node))

  (a, b) = (was.entries(before.node), now.entries(after.node))
  read_leaves(was)
  read_leaves(now)
  if before.slot == a.size {
    read_leaf(was, before.node)
    read_leaf(now, after.node)
    prove now.has(a.highest(), a.items[a.size - 1])
    prove was.has(b.highest(), b.items[b.size - 1])
  }
}

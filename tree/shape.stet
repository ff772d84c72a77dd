// What is true of the tree's nodes between calls. It's in parts, since a change breaks some of them
// for a while.

part of tree

spec fn Index.is_valid(self) -> Bool {
  @is_searchable() and @is_filled_except(@root) and @root_forks()
}

spec fn Index.is_searchable(self) -> Bool { @is_linked() and @is_up_to_date_except(none) }

spec fn Index.is_linked(self) -> Bool {
  @nodes.is_sound()
    and @is_layered()
    and @parents_have_children()
    and @children_know_parents()
    and @levels_are_ordered()
    and @neighbors_agree()
    and @neighbors_are_nearest()
}

// Code indexes the nodes itself. If it went through a function that returns `edit Node`, a program
// that imports this package couldn't prove that function's guard.
spec fn Index.node(self, id: Id) -> Node {
  require id < @nodes.items.size

  @nodes.items[id]
}

spec fn Index.entries(self, id: Id) -> Entries {
  require id < @nodes.items.size

  @nodes.items[id].entries
}

spec fn Index.is_node(self, id: Id) -> Bool { @nodes.has(id) }

spec fn Index.is_leaf(self, id: Id) -> Bool { @is_node(id) and @node(id).level == 0 }

// Whether a and b are nodes at the same level.
spec fn Index.are_peers(self, a: Id, b: Id) -> Bool {
  @is_node(a) and @is_node(b) and @node(a).level == @node(b).level
}

// All the leaves are at the bottom level, and the root is alone at the top.
spec fn Index.is_layered(self) -> Bool {
  @is_node(@root) and @node(@root).key == @highest and every id: Id {
    if @is_node(id) {
      node = @node(id)
      node.is_leaf == (node.level == 0)
        and node.level <= @height
        and (node.level == @height) == (id == @root)
        and (node.parent is none) == (id == @root)
        and (node.entries.size > 0 or @height == 0)
    }
  }
}

spec fn Index.parents_have_children(self) -> Bool {
  every child: Id {
    if @is_node(child) and @node(child).parent is some(parent) {
      @is_node(parent)
        and @node(parent).level == @node(child).level + 1
        and @entries(parent).has(@node(child).key, child)
    }
  }
}

spec fn Index.children_know_parents(self) -> Bool {
  every parent: Id {
    if @is_node(parent) { @is_known_to_children(parent) }
  }
}

spec fn Index.is_known_to_children(self, parent: Id) -> Bool {
  every key: u64 {
    every child: Id {
      if @is_node(parent) and not @node(parent).is_leaf and @entries(parent).has(key, child) {
        @is_node(child) and @node(child).parent == parent and @node(child).key == key
      }
    }
  }
}

spec fn Index.lists(self, parent: Id, child: Id) -> Bool {
  @is_node(parent)
    and @is_node(child)
    and not @node(parent).is_leaf
    and @entries(parent).has(@node(child).key, child)
}

spec fn Index.levels_are_ordered(self) -> Bool {
  every a: Id {
    every b: Id { @are_ordered(a, b) }
  }
}

// The nodes of a level don't overlap, even counting a key that a parent has yet to update.
spec fn Index.are_ordered(self, a: Id, b: Id) -> Bool {
  if @are_peers(a, b) and a != b and @node(a).key <= @node(b).key {
    max(@node(a).key, @entries(a).highest()) < min(@node(b).key, @entries(b).lowest())
  }
}

spec fn Index.neighbors_agree(self) -> Bool {
  (every id: Id {
    if @is_node(id) and @node(id).next is some(next) {
      @are_peers(id, next) and @node(next).previous == id and @node(id).key < @node(next).key
    }
  })
    and every id: Id {
      if @is_node(id) and @node(id).previous is some(previous) {
        @is_node(previous) and @node(previous).next == id
      }
    }
}

// Following the links skips no node.
spec fn Index.neighbors_are_nearest(self) -> Bool {
  every a: Id {
    every b: Id {
      if @are_peers(a, b) and @node(a).key < @node(b).key {
        @node(b).previous is not none
          and @node(a).next is some(next)
          and @is_node(next)
          and @node(next).key <= @node(b).key
      }
    }
  }
}

// Each node's parent knows its highest key.
spec fn Index.is_up_to_date_except(self, stale: Id?) -> Bool {
  every id: Id {
    if @is_node(id) and stale != id and @entries(id).size > 0 {
      @node(id).key == @entries(id).highest()
    }
  }
}

spec fn Index.is_filled_except(self, small: Id) -> Bool {
  every id: Id {
    if @is_node(id) and id != @root and id != small { @entries(id).size >= min_size }
  }
}

spec fn Index.root_forks(self) -> Bool {
  @height == 0 or (@is_node(@root) and @entries(@root).size >= 2)
}

// Whether some leaf has this entry.
spec fn Index.has(self, key: u64, item: Id) -> Bool {
  opaque
  any leaf: Id { @is_leaf(leaf) and @entries(leaf).has(key, item) }
}

spec fn Index.has_the_same_as(self, other: Index) -> Bool {
  every key: u64 {
    every item: Id { @has(key, item) == other.has(key, item) }
  }
}

// Whether this has the entries of `other`, but with a new one and without the one for `removed`.
spec fn Index.is_edit_of(self, other: Index, added: (u64, Id)?, removed: Int?) -> Bool {
  every key: u64 {
    every item: Id {
      @has(key, item) == (added == (key, item) or (other.has(key, item) and removed != key))
    }
  }
}

// Whether the two differ in nothing that matters but the keys and spares in their branches.
spec fn Index.has_the_nodes_of(self, other: Index) -> Bool {
  @root == other.root and @height == other.height and every id: Id {
    @is_node(id) == other.is_node(id)
      and if @is_node(id) {
        @node(id).level == other.node(id).level
          and @node(id).previous == other.node(id).previous
          and @node(id).next == other.node(id).next
          and @entries(id).size == other.entries(id).size
          and (@node(id).level > 0 or identical(@entries(id), other.entries(id)))
      }
  }
}

// Whether a cursor is at an entry, or at the end.
spec fn Index.owns(self, at: Cursor) -> Bool {
  @is_leaf(at.node)
    and 0 <= at.slot <= @entries(at.node).size
    and (at.slot < @entries(at.node).size or @node(at.node).next is none)
}

// The end counts as a key above all the others.
spec fn Index.key_at(self, at: Cursor) -> Int {
  if @is_node(at.node) and 0 <= at.slot < @entries(at.node).size {
    @entries(at.node).keys[at.slot]
  } else {
    1 << 64
  }
}

spec fn Index.has_none_in(self, start: Int, end: Int) -> Bool {
  every key: u64 {
    every item: Id {
      if @has(key, item) { key < start or key >= end }
    }
  }
}

// Whether a key lies between a leaf's neighbors.
spec fn Index.would_go_in(self, leaf: Id, key: Int) -> Bool {
  @is_leaf(leaf)
    and (if @node(leaf).previous is some(id) { @is_leaf(id) and @entries(id).highest() < key })
    and (if @node(leaf).next is some(id) { @is_leaf(id) and key < @entries(id).lowest() })
}

spec fn Index.is_first_from(self, at: Cursor, key: Int) -> Bool {
  @owns(at) and key <= @key_at(at) and @has_none_in(key, @key_at(at))
}

// A leaf's neighbors in the order of keys are the ones that it links to.
proof fn read_leaf(index: Index, leaf: Id) {
  require index.is_searchable() and index.is_leaf(leaf)

  spec node = index.node(leaf)

  claim every key: u64 {
    every item: Id {
      if index.has(key, item) and not node.entries.has(key, item) {
        (node.previous is some(previous)
            and key <= index.entries(previous).highest() < node.entries.lowest())
          or (node.next is some(next)
            and key >= index.entries(next).lowest() > node.entries.highest())
      }
    }
  }
}

proof fn read_leaves(index: Index) {
  claim every id: Id {
    if index.is_leaf(id) {
      entries = index.entries(id)
      every slot in 0..Int(entries.size) { index.has(entries.keys[slot], entries.items[slot]) }
    }
  }
}

// A node's keys lie between those of its parent's neighbors.
proof fn stays_in_parent(index: Index, child: Id, parent: Id) {
  require index.is_linked() and index.is_up_to_date_except(child)
  require index.is_node(child) and index.node(child).parent == parent

  claim every peer: Id {
    if index.are_peers(peer, parent) and peer != parent {
      if index.node(peer).key < index.node(parent).key {
        index.entries(peer).highest() < index.entries(child).lowest()
      } else {
        index.node(peer).key >= index.entries(peer).lowest() > index.entries(child).highest()
      }
    }
  } by {
    entries = index.entries(peer)
    read_ends(entries)
    (first, last) = (entries.items[0], entries.items[entries.size - 1])
    prove index.are_peers(first, child)
      and first != child
      and index.node(first).key == entries.lowest()
    prove index.are_peers(last, child)
      and last != child
      and index.node(last).key == entries.highest()
  }
}

spec fn Index.has_the_order_of(self, was: Index) -> Bool {
  every a: Id {
    every b: Id {
      if was.are_peers(a, b) {
        @are_peers(a, b) and (was.node(a).key < was.node(b).key) == (@node(a).key < @node(b).key)
      }
    }
  }
}

// So a parent may take on its child's highest key.
proof fn reporting_keeps_order(was: Index, now: Index, child: Id, parent: Id) {
  require was.is_linked() and was.is_up_to_date_except(child)
  require was.is_node(child) and was.is_node(parent) and was.node(child).parent == parent
  require every id: Id {
    now.is_node(id) == was.is_node(id)
      and if now.is_node(id) {
        now.node(id).level == was.node(id).level
          and (id == child or now.node(id).key == was.node(id).key)
          and (id == parent or identical(now.entries(id), was.entries(id)))
      }
  }

  require now.node(child).key == was.entries(child).highest()
  require now.entries(parent).lowest() >= min(was.entries(parent).lowest(), now.node(child).key)
  require now.entries(parent).highest() <= max(was.entries(parent).highest(), now.node(child).key)

  claim now.levels_are_ordered()
  claim now.has_the_order_of(was)

  stays_in_parent(was, child, parent)
  read_ends(was.entries(child))
  prove was.node(parent).level == was.node(child).level + 1 and was.entries(child).size > 0
  prove every a: Id {
    every b: Id { now.are_ordered(a, b) }
  } by {
    prove was.are_ordered(a, b) and was.are_ordered(b, a)
  }
}

// Changing keys leaves the links right, unless it puts nodes in another order.
proof fn keeps_neighbors(was: Index, now: Index) {
  require was.neighbors_agree() and was.neighbors_are_nearest()
  require every id: Id {
    now.is_node(id) == was.is_node(id)
      and if now.is_node(id) {
        (a, b) = (was.node(id), now.node(id))
        a.level == b.level and a.previous == b.previous and a.next == b.next
      }
  }

  require now.has_the_order_of(was)

  claim now.neighbors_agree() and now.neighbors_are_nearest()
}

// What a branch's slot says about the child in it.
proof fn read_child(index: Index, parent: Id, slot: Int) {
  require index.is_searchable() and index.is_node(parent) and not index.node(parent).is_leaf
  require 0 <= slot < index.entries(parent).size

  spec entries = index.entries(parent)
  spec child = entries.items[slot]

  claim index.is_node(child) and index.node(child).parent == parent
  claim index.node(child).level == index.node(parent).level - 1 and index.entries(child).size > 0
  claim entries.keys[slot] == index.node(child).key == index.entries(child).highest()
  claim slot == 0 or entries.keys[slot - 1] < index.entries(child).lowest()

  read_slot(entries, slot)
}

proof fn leaf_has(index: Index, leaf: Id, key: u64, item: Id) {
  claim if index.is_leaf(leaf) and index.entries(leaf).has(key, item) { index.has(key, item) }
}

// Whether the two differ only in the entries of one leaf.
spec fn Index.differs_only_in(self, leaf: Id, was: Index) -> Bool {
  was.is_leaf(leaf) and @has_the_levels_of(was) and every id: Id {
    if @is_node(id) and was.is_node(id) {
      @node(id).parent == was.node(id).parent
        and (id == leaf or identical(@entries(id), was.entries(id)))
    }
  }
}

// A leaf may hold any keys that lie between its neighbors'.
proof fn leaf_change_keeps_links(was: Index, now: Index, leaf: Id) {
  require was.is_searchable() and now.differs_only_in(leaf, was)
  require was.height == 0
    or (now.entries(leaf).size > 0
      and was.would_go_in(leaf, now.entries(leaf).lowest())
      and was.would_go_in(leaf, now.entries(leaf).highest()))

  claim now.is_linked()

  if was.height > 0 {
    clears_peers(was, leaf, now.entries(leaf).lowest())
    clears_peers(was, leaf, now.entries(leaf).highest())
  }

  prove now.levels_are_ordered()
}

proof fn clears_peers(index: Index, leaf: Id, key: u64) {
  require index.is_layered() and index.levels_are_ordered() and index.is_up_to_date_except(none)
  require index.neighbors_agree() and index.neighbors_are_nearest() and index.would_go_in(leaf, key)

  claim every peer: Id {
    if index.is_leaf(peer) and index.node(peer).key < index.node(leaf).key {
      index.node(peer).key < key
    }
  }

  claim every peer: Id {
    if index.is_leaf(peer) and index.node(peer).key > index.node(leaf).key {
      key < index.entries(peer).lowest()
    }
  }
}

proof fn leaf_change_keeps_others(was: Index, now: Index, leaf: Id) {
  require was.levels_are_ordered() and now.differs_only_in(leaf, was)

  spec before = was.entries(leaf)

  claim every key: u64 {
    every item: Id {
      if now.has(key, item) and not now.entries(leaf).has(key, item) {
        was.has(key, item) and not before.lowest() <= key <= before.highest()
      }
    }
  }

  claim every key: u64 {
    every item: Id {
      if was.has(key, item) and not before.has(key, item) { now.has(key, item) }
    }
  }

  claim every key: u64 {
    every item: Id {
      if now.entries(leaf).has(key, item) { now.has(key, item) }
    }
  }

  claim every key: u64 {
    every item: Id {
      if before.has(key, item) { was.has(key, item) }
    }
  }
}

proof fn keeps_entries(was: Index, now: Index) {
  require now.has_the_nodes_of(was)

  claim now.has_the_same_as(was)
}

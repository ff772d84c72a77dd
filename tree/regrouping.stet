// What splitting a node, merging two and evening two out have in common. Each regroups the entries
// of a pair of siblings, so one argument shows that they all keep the tree's shape.

part of tree

// Moves items between two neighbors until the left one has `left_size`.
fn Index.share(edit self, left: Id, right: Id, left_size: Int) {
  spec was = old self
  spec right_size = was.entries(left).size + was.entries(right).size - left_size

  proved require @nodes.is_sound() and @is_node(left) and @is_node(right) and left != right
  proved require @node(left).is_leaf == @node(right).is_leaf
  proved require @is_known_to_children(left) and @is_known_to_children(right)
  proved require @entries(left).is_before(@entries(right))
  proved require 0 <= left_size <= width and 0 <= right_size <= width

  claim @has_the_levels_of(was) and @entries(left).is_before(@entries(right))
  claim @entries(left).size == left_size and @entries(right).size == right_size
  claim have_the_same(@entries(left), @entries(right), was.entries(left), was.entries(right))
  claim record_the_same(@entries(left), @entries(right), was.entries(left), was.entries(right))
  claim every id: Id {
    if @is_node(id) {
      (id == left or id == right or identical(@entries(id), was.entries(id)))
        and if @lists(left, id) {
          @node(id).parent == left
        } else if @lists(right, id) {
          @node(id).parent == right
        } else {
          @node(id).parent == was.node(id).parent
        }
    }
  }

  var lower = @nodes.items[left].entries, upper = @nodes.items[right].entries
  entries.share(edit lower, edit upper, left_size)
  @nodes.items[left].entries = lower
  @nodes.items[right].entries = upper
  if @nodes.items[left].is_leaf { return }
  @adopt(left)
  @adopt(right)
}

// Tells each of a branch's items who its parent is.
fn Index.adopt(edit self, parent: Id) {
  spec was = old self

  proved require @nodes.is_sound() and @is_node(parent) and not @node(parent).is_leaf
  proved require every key: u64 {
    every id: Id {
      if @entries(parent).has(key, id) { @is_node(id) and @node(id).key == key }
    }
  }

  claim @has_the_levels_of(was)
  claim every id: Id {
    if @is_node(id) {
      identical(@entries(id), was.entries(id))
        and if was.lists(parent, id) {
          @node(id).parent == parent
        } else {
          @node(id).parent == was.node(id).parent
        }
    }
  }

  children = @nodes.items[parent].entries
  for slot in 0..Int(children.size) {
    invariant every i in 0..slot {
      @is_node(children.items[i]) and @node(children.items[i]).parent == parent
    }

    invariant every id: Id {
      if @is_node(id) {
        identical(@entries(id), was.entries(id))
          and (was.lists(parent, id) or @node(id).parent == was.node(id).parent)
      }
    }

    proof read_slot(children, slot)
    @nodes.items[children.items[slot]].parent = parent
  }
}

// Whether the two differ only in their nodes' entries and parents.
spec fn Index.has_the_levels_of(self, other: Index) -> Bool {
  @nodes.is_sound()
    and @root == other.root
    and @height == other.height
    and @highest == other.highest
    and every id: Id {
      @is_node(id) == other.is_node(id)
        and if @is_node(id) {
          (a, b) = (@node(id), other.node(id))
          a.is_leaf == b.is_leaf
            and a.level == b.level
            and a.key == b.key
            and a.previous == b.previous
            and a.next == b.next
        }
    }
}

// The right one isn't in the tree before a split, or after a merge.
spec data Pair { left: Id, right: Id, parent: Id }

spec fn Pair.is_in(self, index: Index) -> Bool {
  index.is_node(@parent)
    and index.node(@parent).level > 0
    and @has_member(@left, index)
    and if index.is_node(@right) {
      @has_member(@right, index)
        and index.are_peers(@left, @right)
        and index.node(@right).is_leaf == index.node(@left).is_leaf
        and index.node(@left).next == @right
        and index.node(@right).previous == @left
        and index.entries(@left).highest() < index.entries(@right).lowest()
    }
}

spec fn Pair.has_member(self, id: Id, index: Index) -> Bool {
  index.is_node(id)
    and index.node(id).parent == @parent
    and index.entries(id).size > 0
    and index.node(id).key == index.entries(id).highest()
}

spec fn Pair.last(self, index: Index) -> Id {
  if index.is_node(@right) { @right } else { @left }
}

spec fn Pair.has(self, key: u64, item: Id, index: Index) -> Bool {
  (index.is_node(@left) and index.entries(@left).has(key, item))
    or (index.is_node(@right) and index.entries(@right).has(key, item))
}

// Exactly what such a change does.
spec fn Pair.is_regrouped(self, was: Index, now: Index) -> Bool {
  now.root == was.root
    and now.height == was.height
    and now.highest == was.highest
    and @left != @right
    and @parent != @right
    and @is_in(was)
    and @is_in(now)
    and now.node(@last(now)).next == was.node(@last(was)).next
    and (every id: Id { id == @right or @keeps_node(id, was, now) })
    and (every key: u64 {
      every item: Id { @has(key, item, now) == @has(key, item, was) }
    })
    and every key: u64 {
      every id: Id {
        now.entries(@parent).has(key, id)
          == if id == @left or id == @right {
            now.is_node(id) and key == now.node(id).key
          } else {
            was.entries(@parent).has(key, id)
          }
      }
    }
}

spec fn Pair.keeps_node(self, id: Id, was: Index, now: Index) -> Bool {
  was.is_node(@left)
    and now.is_node(id) == was.is_node(id)
    and if now.is_node(id) {
      (a, b) = (was.node(id), now.node(id))
      b.is_leaf == a.is_leaf
        and b.level == a.level
        and (id == @left or (b.key == a.key and b.next == a.next))
        and (id == @left or id == @parent or identical(b.entries, a.entries))
        and (if was.node(@last(was)).next == id {
          b.previous == @last(now)
        } else {
          b.previous == a.previous
        })
        and if now.lists(@left, id) {
          b.parent == @left
        } else if now.lists(@right, id) {
          b.parent == @right
        } else {
          b.parent == a.parent
        }
    }
}

proof fn regrouping_is_safe(pair: Pair, was: Index, now: Index) {
  require was.is_searchable() and now.nodes.is_sound() and pair.is_regrouped(was, now)

  claim now.is_searchable() and now.has_the_same_as(was)

  regrouping_keeps_layers(pair, was, now)
  regrouping_keeps_parents(pair, was, now)
  regrouping_keeps_order(pair, was, now)
  regrouping_keeps_neighbors(pair, was, now)
  regrouping_keeps_entries(pair, was, now)
}

proof fn regrouping_keeps_bounds(pair: Pair, was: Index, now: Index) {
  require pair.is_regrouped(was, now)

  claim now.entries(pair.left).lowest() == was.entries(pair.left).lowest()
  claim now.node(pair.last(now)).key == was.node(pair.last(was)).key
  claim now.entries(pair.left).lowest() <= now.node(pair.left).key
  claim was.entries(pair.left).lowest() <= was.node(pair.left).key
  claim if now.is_node(pair.right) { now.entries(pair.right).lowest() <= now.node(pair.right).key }
  claim if was.is_node(pair.right) { was.entries(pair.right).lowest() <= was.node(pair.right).key }

  read_ends(was.entries(pair.left))
  read_ends(now.entries(pair.left))
  read_ends(was.entries(pair.last(was)))
  read_ends(now.entries(pair.last(now)))
}

proof fn regrouping_keeps_layers(pair: Pair, was: Index, now: Index) {
  require was.is_layered() and was.children_know_parents() and pair.is_regrouped(was, now)

  claim now.is_layered()

  prove now.entries(pair.parent).has(now.node(pair.left).key, pair.left)
}

proof fn regrouping_keeps_parents(pair: Pair, was: Index, now: Index) {
  require was.is_layered() and was.parents_have_children() and was.children_know_parents()
  require pair.is_regrouped(was, now)

  claim now.parents_have_children()
  claim now.children_know_parents()
}

proof fn regrouping_keeps_order(pair: Pair, was: Index, now: Index) {
  require was.is_searchable() and pair.is_regrouped(was, now)

  claim now.is_up_to_date_except(none)
  claim now.levels_are_ordered()

  regrouping_keeps_bounds(pair, was, now)
  (before, after) = (was.entries(pair.parent), now.entries(pair.parent))
  prove after.has(now.node(pair.last(now)).key, pair.last(now))
  prove before.has(was.node(pair.last(was)).key, pair.last(was))
  prove after.highest() == before.highest() by {
    read_ends(before)
    read_ends(after)
  }

  prove after.lowest() >= min(before.lowest(), was.entries(pair.left).lowest())
  stays_in_parent(was, pair.left, pair.parent)
}

proof fn regrouping_keeps_neighbors(pair: Pair, was: Index, now: Index) {
  require was.levels_are_ordered() and was.neighbors_agree() and was.neighbors_are_nearest()
  require pair.is_regrouped(was, now)

  claim now.neighbors_agree()
  claim now.neighbors_are_nearest()

  regrouping_keeps_bounds(pair, was, now)
}

proof fn regrouping_keeps_entries(pair: Pair, was: Index, now: Index) {
  require pair.is_regrouped(was, now)

  claim now.has_the_same_as(was)

  prove every leaf: Id {
    every key: u64 {
      every item: Id {
        if (was.is_leaf(leaf) and was.entries(leaf).has(key, item))
            or (now.is_leaf(leaf) and now.entries(leaf).has(key, item)) {
          was.has(key, item) and now.has(key, item)
        }
      }
    }
  } by {
    if leaf == pair.left or leaf == pair.right {
      leaf_has(now, pair.left, key, item)
      leaf_has(now, pair.right, key, item)
    }
  }
}

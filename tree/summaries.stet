// What is true of the spares in the tree's nodes, and why each kind of change keeps it true.

part of tree

spec fn Index.knows_spares(self) -> Bool {
  is_reported_except(@nodes, @unreported) and if @unreported is some(leaf) { @is_leaf(leaf) }
}

spec fn Index.is_reported(self) -> Bool { @unreported is none and is_reported_except(@nodes, none) }

// Each node's parent knows its summary.
spec fn is_reported_except(nodes: Arena<Node>, stale: Id?) -> Bool {
  opaque
  every id: Id {
    if nodes.has(id) and stale != id and nodes.items[id].parent is some(parent) {
      child = nodes.items[id]
      nodes.has(parent)
        and nodes.items[parent].entries.records(child.key, child.entries.summary_spec())
    }
  }
}

// Whether some leaf has this spare for this key.
spec fn Index.records(self, key: u64, spare: Spare) -> Bool {
  opaque
  any leaf: Id { @is_leaf(leaf) and @entries(leaf).records(key, spare) }
}

spec fn Index.records_the_same_as(self, other: Index) -> Bool {
  every key: u64 {
    every spare: Spare { @records(key, spare) == other.records(key, spare) }
  }
}

// Whether this has the spares of `other`, but with a new one and without the one for `removed`.
spec fn Index.records_edit_of(self, other: Index, added: (u64, Spare)?, removed: Int?) -> Bool {
  every key: u64 {
    every spare: Spare {
      @records(key, spare)
        == (added == (key, spare) or (other.records(key, spare) and removed != key))
    }
  }
}

spec fn Index.has_the_cursors_of(self, other: Index) -> Bool {
  every at: Cursor {
    if other.owns(at) { @owns(at) and @key_at(at) == other.key_at(at) }
  }
}

// Whether the two differ only in the spares of one node.
spec fn Index.differs_in_spares_of(self, changed: Id, was: Index) -> Bool {
  @has_the_levels_of(was) and every id: Id {
    if @is_node(id) and was.is_node(id) {
      @node(id).parent == was.node(id).parent
        and if id == changed {
          @entries(id).has_the_items_of(was.entries(id))
        } else {
          identical(@entries(id), was.entries(id))
        }
    }
  }
}

proof fn spare_change_keeps_links(was: Index, now: Index, changed: Id) {
  require was.is_searchable() and now.differs_in_spares_of(changed, was)

  claim now.is_searchable()
  claim now.has_the_same_as(was)

  prove every id: Id {
    if now.is_node(id) {
      now.entries(id).lowest() == was.entries(id).lowest()
        and now.entries(id).highest() == was.entries(id).highest()
    }
  }

  keeps_neighbors(was, now)
}

proof fn keeps_records(was: Index, now: Index) {
  require now.has_the_nodes_of(was)

  claim now.records_the_same_as(was)
}

// A key has only the spare that's in its slot.
proof fn read_leaf_spare(index: Index, at: Cursor) {
  require index.levels_are_ordered()
    and index.is_leaf(at.node)
    and 0 <= at.slot < index.entries(at.node).size

  spec entries = index.entries(at.node)

  claim every spare: Spare {
    index.records(entries.keys[at.slot], spare) == (spare == entries.spare(at.slot))
  }
}

// The unreported leaf may have any spares.
proof fn leaf_change_keeps_spares(was: Index, now: Index, leaf: Id) {
  require was.levels_are_ordered()
    and was.parents_have_children()
    and now.differs_only_in(leaf, was)

  spec before = was.entries(leaf)

  claim if was.knows_spares()
      and (was.unreported == leaf or now.entries(leaf).summary_spec() == before.summary_spec()) {
    is_reported_except(now.nodes, was.unreported)
  }

  claim every key: u64 {
    every spare: Spare {
      now.records(key, spare)
        == (now.entries(leaf).records(key, spare)
          or (was.records(key, spare) and not before.records(key, spare)))
    }
  }

  claim every key: u64 {
    every spare: Spare {
      before.records(key, spare)
        == (was.records(key, spare) and before.lowest() <= key <= before.highest())
    }
  }
}

// A child's spare stays in its slot when its key changes.
proof fn key_change_keeps_spares(was: Index, now: Index, child: Id, parent: Id, slot: Int) {
  require was.levels_are_ordered() and was.parents_have_children() and was.knows_spares()
  require was.is_node(child) and was.is_node(parent) and was.node(child).parent == parent
  require 0 <= slot < was.entries(parent).size
    and was.entries(parent).keys[slot] == was.node(child).key
  require now.unreported == was.unreported and every id: Id {
    now.is_node(id) == was.is_node(id)
      and if now.is_node(id) {
        now.node(id).level == was.node(id).level
          and now.node(id).parent == was.node(id).parent
          and (id == child or now.node(id).key == was.node(id).key)
          and now.entries(id).has_the_spares_of(was.entries(id))
          and (id == parent or identical(now.entries(id), was.entries(id)))
      }
  }

  require now.entries(parent).records(now.node(child).key, was.entries(parent).spare(slot))
  require every key: u64 {
    every spare: Spare {
      if was.entries(parent).records(key, spare) and key != was.node(child).key {
        now.entries(parent).records(key, spare)
      }
    }
  }

  claim now.knows_spares()

  read_spare(was.entries(parent), slot)
  prove every id: Id {
    if now.is_node(id) and now.unreported != id and now.node(id).parent is some(above) {
      now.is_node(above)
        and now.entries(above).records(now.node(id).key, now.entries(id).summary_spec())
    }
  }
}

spec fn Pair.records(self, key: u64, spare: Spare, index: Index) -> Bool {
  (index.is_node(@left) and index.entries(@left).records(key, spare))
    or (index.is_node(@right) and index.entries(@right).records(key, spare))
}

spec fn Pair.summary(self, index: Index) -> Spare {
  require index.is_node(@left)

  (a, b) = (index.entries(@left).summary_spec(), index.entries(@last(index)).summary_spec())
  Spare { size: max(a.size, b.size), alignments: max(a.alignments, b.alignments) }
}

// Exactly what splitting, merging or evening out does to the spares.
spec fn Pair.has_regrouped_spares(self, was: Index, now: Index) -> Bool {
  was.is_node(@left)
    and was.is_node(@parent)
    and now.is_node(@left)
    and now.is_node(@parent)
    and (every key: u64 {
      every spare: Spare { @records(key, spare, now) == @records(key, spare, was) }
    })
    and every key: u64 {
      every spare: Spare {
        now.entries(@parent).records(key, spare)
          == (now.is_summary_of(@left, key, spare)
            or now.is_summary_of(@right, key, spare)
            or (was.entries(@parent).records(key, spare)
              and key != was.node(@left).key
              and key != was.node(@last(was)).key))
      }
    }
}

spec fn Index.is_summary_of(self, id: Id, key: u64, spare: Spare) -> Bool {
  @is_node(id) and key == @node(id).key and spare == @entries(id).summary_spec()
}

proof fn regrouping_keeps_spares(pair: Pair, was: Index, now: Index) {
  require was.is_searchable() and now.is_searchable() and is_reported_except(was.nodes, none)
  require pair.is_regrouped(was, now) and pair.has_regrouped_spares(was, now)

  claim is_reported_except(now.nodes, none) and now.records_the_same_as(was)

  regrouping_keeps_records(pair, was, now)
  regrouping_keeps_summary(pair, was, now)
  prove every id: Id {
    if now.is_node(id) and now.node(id).parent is some(parent) {
      now.is_node(parent)
        and now.entries(parent).records(now.node(id).key, now.entries(id).summary_spec())
    }
  }
}

proof fn read_report(index: Index, child: Id) {
  claim every stale: Id? {
    if is_reported_except(index.nodes, stale)
        and stale != child
        and index.is_node(child)
        and index.node(child).parent is some(parent) {
      index.is_node(parent)
        and index.entries(parent)
          .records(index.node(child).key, index.entries(child).summary_spec())
    }
  }
}

// So nothing has to be passed further up.
proof fn regrouping_keeps_summary(pair: Pair, was: Index, now: Index) {
  require is_reported_except(was.nodes, none)
  require pair.is_regrouped(was, now) and pair.has_regrouped_spares(was, now)

  claim now.entries(pair.parent).summary_spec() == was.entries(pair.parent).summary_spec()

  regrouping_keeps_bounds(pair, was, now)
  prove pair.summary(now) == pair.summary(was) by {
    read_summary(was.entries(pair.left))
    read_summary(now.entries(pair.left))
    read_summary(was.entries(pair.last(was)))
    read_summary(now.entries(pair.last(now)))
  }

  (before, after) = (was.entries(pair.parent), now.entries(pair.parent))
  read_report(was, pair.left)
  read_report(was, pair.last(was))
  prove after.records(now.node(pair.left).key, now.entries(pair.left).summary_spec())
  prove after.records(now.node(pair.last(now)).key, now.entries(pair.last(now)).summary_spec())
  read_summary(before)
  read_summary(after)
}

proof fn leaf_records(index: Index, leaf: Id, key: u64, spare: Spare) {
  claim if index.is_leaf(leaf) and index.entries(leaf).records(key, spare) {
    index.records(key, spare)
  }
}

proof fn regrouping_keeps_records(pair: Pair, was: Index, now: Index) {
  require pair.is_regrouped(was, now) and pair.has_regrouped_spares(was, now)

  claim now.records_the_same_as(was)

  prove every leaf: Id {
    every key: u64 {
      every spare: Spare {
        if (was.is_leaf(leaf) and was.entries(leaf).records(key, spare))
            or (now.is_leaf(leaf) and now.entries(leaf).records(key, spare)) {
          was.records(key, spare) and now.records(key, spare)
        }
      }
    }
  } by {
    if leaf == pair.left or leaf == pair.right {
      leaf_records(now, pair.left, key, spare)
      leaf_records(now, pair.right, key, spare)
    }
  }
}

// How each branch keeps a summary of the holes under each of its children: the largest spare size
// and the most alignments, which may be from different holes.
//
// A change to a leaf isn't passed up until another leaf changes, or nodes are split or merged. Most
// calls open a hole and fill it again, and passing up each step made them three times as slow.

part of tree

fn Index.set_spare(edit self, at: Cursor, spare: Spare) {
  spec was = old self

  proved require @is_valid() and @knows_spares() and @owns(at) and @key_at(at) < 1 << 64

  claim @is_valid() and @knows_spares() and @has_the_same_as(was) and @has_the_cursors_of(was)
  claim @records_edit_of(was, added: (u64(was.key_at(at)), spare), removed: was.key_at(at))

  proof read_leaf_spare(self, at)
  if @nodes.items[at.node].entries.spare(at.slot) == spare { return }
  @turn_to(at.node)
  spec turned = self
  @write_spare(at.node, at.slot, spare)
  proof leaf_change_keeps_spares(turned, self, at.node)
}

// Makes this the leaf whose spares may change.
fn Index.turn_to(edit self, leaf: Id) {
  proved require @is_searchable() and @knows_spares() and @is_leaf(leaf)

  claim @is_searchable() and @has_the_nodes_of(old self) and @has_the_same_as(old self)
  claim @knows_spares() and @unreported == leaf and @records_the_same_as(old self)

  if @unreported == leaf { return }
  @report_spares()
  @unreported = leaf
  proof {
    keeps_entries(old self, self)
    keeps_records(old self, self)
  }
}

// Passes the unreported leaf's summary up to each ancestor that it makes a difference to.
fn Index.report_spares(edit self) {
  proved require @is_searchable() and @knows_spares()

  claim @is_searchable() and @has_the_nodes_of(old self) and @has_the_same_as(old self)
  claim @is_reported() and @records_the_same_as(old self)

  var stale = @unreported
  for level in 0..@height {
    invariant @is_searchable() and @has_the_nodes_of(old self) and is_reported_except(@nodes, stale)
    invariant if stale is some(id) { @is_node(id) and @node(id).level == level }

    stale = @report_spare(stale else break)
  }

  @unreported = none
  proof {
    keeps_entries(old self, self)
    keeps_records(old self, self)
  }
}

// Returns the parent if that changes what it has for this child.
fn Index.report_spare(edit self, child: Id) -> Id? {
  spec was = old self

  proved require @is_searchable() and is_reported_except(@nodes, child)
  proved require @is_node(child) and child != @root

  claim @is_searchable() and is_reported_except(@nodes, result) and @has_the_nodes_of(was)
  claim result is none or result == was.node(child).parent

  parent = @nodes.items[child].parent else never
  slot = @nodes.items[parent].entries.slot_for(@nodes.items[child].entries.highest())
  proof read_slot(@entries(parent), slot)
  prove @entries(parent).keys[slot] == @node(child).key
  spare = @nodes.items[child].entries.summary()
  if @nodes.items[parent].entries.spare(slot) == spare { return none }
  @write_spare(parent, slot, spare)
  parent
}

fn Index.write_spare(edit self, changed: Id, slot: Int, spare: Spare) {
  spec was = old self

  proved require @is_searchable() and @is_node(changed) and 0 <= slot < @entries(changed).size

  claim @is_searchable() and @has_the_same_as(was) and @differs_in_spares_of(changed, was)
  claim every k: u64 {
    every s: Spare {
      @entries(changed).records(k, s)
        == if k == was.entries(changed).keys[slot] {
          s == spare
        } else {
          was.entries(changed).records(k, s)
        }
    }
  }

  @nodes.items[changed].entries.set_spare(slot, spare)
  proof spare_change_keeps_links(was, self, changed)
}

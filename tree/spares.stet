// How the tree keeps track of its largest holes.
//
// A change to a leaf isn't passed up until another leaf changes, or nodes are split or merged. Most
// calls open a hole and fill it again, and passing up each step made them three times as slow.

part of tree

fn Index.set_spare(edit self, at: Cursor, spare: u64) {
  proved require @is_valid() and @owns(at) and @key_at(at) < 1 << 64

  if @nodes.items[at.node].entries.spares[at.slot] == spare { return }
  @turn_to(at.node)
  @nodes.items[at.node].entries.set_spare(at.slot, spare)
}

// Makes this the leaf whose spares may change.
fn Index.turn_to(edit self, leaf: Id) {
  proved require @is_searchable() and @is_leaf(leaf)

  if @unreported == leaf { return }
  @report_spares()
  @unreported = leaf
}

// Passes the unreported leaf's largest spare up to each ancestor that it makes a difference to.
fn Index.report_spares(edit self) {
  proved require @is_searchable()

  var child = @unreported else return
  @unreported = none
  for _ in 0..@height {
    parent = @nodes.items[child].parent else never
    slot = @nodes.items[parent].entries.slot_for(@nodes.items[child].entries.highest())
    spare = @nodes.items[child].entries.most_spare()
    if @nodes.items[parent].entries.spares[slot] == spare { return }
    @nodes.items[parent].entries.set_spare(slot, spare)
    child = parent
  }
}

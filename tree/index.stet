// The tree's nodes, which lead from a key to the id of a region.

part of tree

// The fewest items in a node other than the root. It's well under half, so that adding and removing
// one region over and over doesn't split and merge a node each time.
const min_size = width / 4

// In a leaf, an item is the id of a region, its key is that region's last address, and its spare
// measures the hole beneath it. In a branch, an item is the id of a node, its key is the highest in
// that node, and its spare is that node's summary, which needn't describe any one hole.
type Node {
  entries: Entries = Entries.new(),
  is_leaf: Bool,
  parent: Id? = none,
  // The neighbors at the same depth, whatever their parents are.
  previous: Id? = none,
  next: Id? = none,
  // How far it is above the leaves.
  level: ProofOnly<Size>,
  // The key that its parent has for it.
  key: ProofOnly<u64>,
}

// A taller tree would need more keys than there are addresses.
type Height = Int where 0 <= it <= 32

type Index {
  nodes: Arena<Node>,
  root: Id,
  // How many levels of branches there are above the leaves.
  height: Height = 0,
  // No key is above this, and unless the tree is empty, it's the highest key.
  highest: u64 = 0,
  // The one leaf whose parent may not know its summary. tree/spares.stet says why.
  unreported: Id? = none,
}

fn Index.new() -> Index {
  claim result.is_valid() and result.has_none_in(0, 1 << 64)
  claim result.knows_spares()

  var nodes = Arena<Node>.new()
  root = nodes.add(Node { is_leaf: true, level: proof_only(0), key: proof_only(0) })
  Index { nodes, root }
}

// Finds the first key that's at least `key`.
fn Index.seek(self, key: u64) -> Cursor {
  proved require @is_searchable()

  claim @is_first_from(result, key)

  if key > @highest { return @end() }
  var id = @root
  for depth in 0..@height {
    invariant @is_node(id) and @node(id).level == @height - depth and key <= @node(id).key
    invariant every peer: Id {
      if @are_peers(peer, id) and @node(peer).key < @node(id).key { @node(peer).key < key }
    }

    branch = @nodes.items[id].entries
    slot = branch.slot_for(key)
    proof read_slot(branch, slot)
    id = branch.items[slot]
    @nodes.items[id].entries.prefetch()
  }

  slot = @nodes.items[id].entries.slot_for(key)
  proof if @entries(id).size > 0 { read_slot(@entries(id), slot) }
  Cursor { node: id, slot }
}

fn Index.end(self) -> Cursor {
  proved require @is_searchable()

  claim @is_first_from(result, @highest + 1) and @key_at(result) == 1 << 64

  var id = @root
  for depth in 0..@height {
    invariant @is_node(id) and @node(id).level == @height - depth and @node(id).key == @highest
    invariant every peer: Id {
      if @are_peers(peer, id) { @node(peer).key <= @highest }
    }

    branch = @nodes.items[id].entries
    proof read_ends(branch)
    id = branch.items[branch.size - 1]
  }

  Cursor { node: id, slot: @nodes.items[id].entries.size }
}

fn Index.get(self, at: Cursor) -> Id? {
  proved require @is_searchable() and @owns(at)

  claim (result is none) == (@key_at(at) == 1 << 64)
  claim if result is some(item) { @has(u64(@key_at(at)), item) }

  if at.slot < @nodes.items[at.node].entries.size { @item_at(at) } else { none }
}

fn Index.item_at(self, at: Cursor) -> Id {
  proved require @is_searchable() and @owns(at) and @key_at(at) < 1 << 64

  claim @has(u64(@key_at(at)), result)
  claim every item: Id {
    if @has(u64(@key_at(at)), item) { item == result }
  }

  proof {
    read_slot(@entries(at.node), at.slot)
    read_leaf(self, at.node)
  }

  @nodes.items[at.node].entries.items[at.slot]
}

fn Index.key_of(self, at: Cursor) -> u64 {
  proved require @owns(at) and @key_at(at) < 1 << 64

  claim result == @key_at(at)

  @nodes.items[at.node].entries.keys[at.slot]
}

fn Index.after(self, at: Cursor) -> Cursor {
  proved require @is_searchable() and @owns(at) and @key_at(at) < 1 << 64

  claim @is_first_from(result, @key_at(at) + 1)

  proof {
    read_slot(@entries(at.node), at.slot)
    read_leaf(self, at.node)
  }

  @settled(Cursor { ..at, slot: at.slot + 1 })
}

fn Index.before(self, at: Cursor) -> Cursor? {
  proved require @is_searchable() and @owns(at)

  claim if result is some(below) {
    @owns(below) and @key_at(below) < @key_at(at) and @has_none_in(@key_at(below) + 1, @key_at(at))
  } else {
    @has_none_in(0, @key_at(at))
  }

  proof read_leaf(self, at.node)
  proof if at.slot > 0 { read_slot(@entries(at.node), at.slot - 1) }
  if at.slot > 0 { return Cursor { ..at, slot: at.slot - 1 } }
  previous = try @nodes.items[at.node].previous
  Cursor { node: previous, slot: @nodes.items[previous].entries.size - 1 }
}

// Takes a cursor that has run off its leaf to the start of the next one.
fn Index.settled(self, at: Cursor) -> Cursor {
  proved require @is_searchable() and @is_leaf(at.node) and 0 <= at.slot <= @entries(at.node).size

  claim @owns(result)

  if at.slot < @nodes.items[at.node].entries.size { return at }
  Cursor { node: @nodes.items[at.node].next else return at, slot: 0 }
}

fn Index.set_key(edit self, at: Cursor, key: u64) {
  spec was = old self
  spec old_key = was.key_at(at)

  proved require @is_valid() and @owns(at) and old_key < 1 << 64
  proved require @has_none_in(key, old_key) and @has_none_in(old_key + 1, key + 1)
  proved require @knows_spares()

  claim @is_valid() and @owns(at) and @key_at(at) == key
  claim @is_edit_of(was, added: (key, was.entries(at.node).items[at.slot]), removed: old_key)
  claim @knows_spares()
  claim @records_edit_of(was, added: (key, was.entries(at.node).spare(at.slot)), removed: old_key)

  proof {
    read_slot(@entries(at.node), at.slot)
    read_leaf(self, at.node)
    read_leaves(self)
  }

  @nodes.items[at.node].entries.set_key(at.slot, key)
  proof {
    leaf_change_keeps_links(old self, self, at.node)
    leaf_change_keeps_others(old self, self, at.node)
    leaf_change_keeps_spares(old self, self, at.node)
  }

  prove @is_edit_of(was, added: (key, was.entries(at.node).items[at.slot]), removed: old_key)
  if at.slot == @nodes.items[at.node].entries.size - 1 { @report_highest(at.node) }
}

fn Index.insert(edit self, wanted: Cursor, key: u64, item: Id, spare: Spare) -> Cursor {
  proved require @is_valid() and @is_first_from(wanted, key) and key < @key_at(wanted)
  proved require @knows_spares()

  claim @is_valid() and @owns(result) and @key_at(result) == key
  claim @is_edit_of(old self, added: (key, item), removed: none)
  claim @knows_spares() and @records_edit_of(old self, added: (key, spare), removed: none)

  var at = wanted
  if @nodes.items[at.node].entries.size == width {
    @report_spares()
    prove @is_valid() and identical(@entries(at.node), (old self).entries(at.node))
    @make_room_above(at.node, @height)
    prove @is_leaf(at.node) and identical(@entries(at.node), (old self).entries(at.node))
    @split(at.node)
    at = @seek(key)
    proof same_leaf_overlaps(old self, wanted, self, at, key)
    prove @are_peers(at.node, wanted.node)
  }

  @turn_to(at.node)
  prove @records_the_same_as(old self) and @has_the_same_as(old self)
  @put(at, key, item, spare)
  at
}

// Adds an item to a leaf that has room for it.
fn Index.put(edit self, at: Cursor, key: u64, item: Id, spare: Spare) {
  proved require @is_valid() and @is_first_from(at, key) and key < @key_at(at)
  proved require @entries(at.node).size < width
  proved require @knows_spares() and @unreported == at.node

  claim @is_valid() and @owns(at) and @key_at(at) == key
  claim @is_edit_of(old self, added: (key, item), removed: none)
  claim @knows_spares() and @records_edit_of(old self, added: (key, spare), removed: none)

  proof read_leaves(self)
  @nodes.items[at.node].entries.insert(at.slot, key, item, spare)
  proof {
    leaf_change_keeps_links(old self, self, at.node)
    leaf_change_keeps_others(old self, self, at.node)
    leaf_change_keeps_spares(old self, self, at.node)
  }

  if at.slot == @nodes.items[at.node].entries.size - 1 { @report_highest(at.node) }
}

fn Index.remove(edit self, at: Cursor) -> Cursor {
  proved require @is_valid() and @owns(at) and @key_at(at) < 1 << 64
  proved require @knows_spares()

  claim @is_valid() and @is_first_from(result, (old self).key_at(at))
  claim @is_edit_of(old self, added: none, removed: (old self).key_at(at))
  claim @knows_spares() and @records_edit_of(old self, added: none, removed: (old self).key_at(at))

  key = @nodes.items[at.node].entries.keys[at.slot]
  @turn_to(at.node)
  @take_out(at)
  proof read_leaf(self, at.node)
  if @nodes.items[at.node].entries.size >= min_size or @height == 0 { return @settled(at) }
  @report_spares()
  @rebalance(at.node)
  @seek(key)
}

// Removes an item from its leaf, which may leave that too small.
fn Index.take_out(edit self, at: Cursor) {
  spec key = (old self).key_at(at)

  proved require @is_valid() and @owns(at) and key < 1 << 64
  proved require @knows_spares() and @unreported == at.node

  claim @is_searchable() and @is_filled_except(at.node) and @root_forks()
  claim @would_go_in(at.node, key) and @entries(at.node).divides_at(at.slot, key)
  claim @is_edit_of(old self, added: none, removed: key)
  claim @knows_spares() and @records_edit_of(old self, added: none, removed: key)

  proof {
    read_slot(@entries(at.node), at.slot)
    read_leaf(self, at.node)
  }

  prove @would_go_in(at.node, key)
  @nodes.items[at.node].entries.remove(at.slot)
  proof {
    leaf_change_keeps_links(old self, self, at.node)
    leaf_change_keeps_others(old self, self, at.node)
    leaf_change_keeps_spares(old self, self, at.node)
  }

  prove @would_go_in(at.node, key)
  if at.slot > 0 and at.slot == @nodes.items[at.node].entries.size { @report_highest(at.node) }
}

// Passes a leaf's highest key up to each ancestor that records it.
fn Index.report_highest(edit self, leaf: Id) {
  proved require @is_linked() and @is_up_to_date_except(leaf)
  proved require @is_leaf(leaf) and @entries(leaf).size > 0
  proved require @knows_spares()

  claim @is_searchable() and @has_the_nodes_of(old self) and @has_the_same_as(old self)
  claim @knows_spares() and @records_the_same_as(old self)

  var child = leaf
  for level in 0..@height {
    invariant @is_linked() and @is_up_to_date_except(child) and @has_the_nodes_of(old self)
    invariant @is_node(child) and @node(child).level == level and @entries(child).size > 0

    child = @report_to_parent(child) else return
  }

  @report_root()
  proof keeps_entries(old self, self)
  proof keeps_records(old self, self)
}

fn Index.report_root(edit self) {
  proved require @is_linked() and @is_up_to_date_except(@root)
  proved require @knows_spares()

  claim @is_searchable() and @has_the_nodes_of(old self)
  claim @knows_spares()

  @highest = @nodes.items[@root].entries.highest()
  @nodes.items[@root].key = proof_only(@highest)
  proof keeps_neighbors(old self, self)
}

// Returns the parent if that changes its own highest key.
fn Index.report_to_parent(edit self, child: Id) -> Id? {
  spec was = old self

  proved require @is_linked() and @is_up_to_date_except(child)
  proved require @is_node(child) and child != @root
  proved require @knows_spares()

  claim @is_linked() and @is_up_to_date_except(result) and @has_the_nodes_of(was)
  claim result is none or result == was.node(child).parent
  claim @knows_spares()

  parent = @nodes.items[child].parent else never
  slot = @nodes.items[parent].entries.slot_of(child)
  key = @nodes.items[child].entries.highest()
  proof {
    read_slot(@entries(parent), slot)
    stays_in_parent(self, child, parent)
  }

  @nodes.items[parent].entries.set_key(slot, key)
  @nodes.items[child].key = proof_only(key)

  prove @has_the_nodes_of(was)
  prove @is_up_to_date_except(parent)
  prove @parents_have_children()
  proof reporting_keeps_order(was, self, child, parent)
  proof keeps_neighbors(was, self)
  proof key_change_keeps_spares(was, self, child, parent, slot)
  if slot == @nodes.items[parent].entries.size - 1 { parent } else { none }
}

// Why the tree is shallow: each level has at least four times as many entries as the one above.

part of tree

// How many branches a search passes through on its way to any leaf.
pub spec fn Tree.height(self) -> Int { @index.height }

pub proof fn is_balanced(tree: Tree) {
  claim tree.height() == 0 or 2 * 4.power(tree.height()) <= tree.all().size()

  (index, regions) = (tree.index, tree.members.keys())
  prove index.is_valid() and index.has_only_keys_of(regions)
  if index.height > 0 { counts_entries(index, regions, index.root, none) }
}

spec fn Index.has_only_keys_of(self, regions: [Region]) -> Bool {
  opaque
  every key: u64 {
    every id: Id {
      if @has(key, id) {
        any region in regions { region.last == key }
      }
    }
  }
}

spec fn count_up_to(regions: [Region], key: Int) -> Int {
  opaque

  claim 0 <= result <= regions.size

  regions.count(region => region.last <= key)
}

// Whether there are this many addresses above `low` and up to `high`, and as many regions.
spec fn Index.spans(self, regions: [Region], low: Int, high: Int, count: Int) -> Bool {
  high - low >= count
    and if @has_only_keys_of(regions) {
      count_up_to(regions, high) - count_up_to(regions, low) >= count
    }
}

// Counts what lies under a node, from the end of any earlier node on its level.
proof fn counts_entries(index: Index, regions: [Region], id: Id, earlier: Id?) {
  require index.is_valid() and index.is_node(id) and index.entries(id).size >= 2
  require if earlier is some(peer) {
    index.are_peers(peer, id) and index.node(peer).key < index.node(id).key
  }

  spec node = index.node(id)
  spec level = Int(node.level)
  spec low = if earlier is some(peer) { i128(index.node(peer).key) } else { -1 }

  decreases (level, 1)

  claim index.spans(regions, low, node.key, 2 * 4.power(level))
  claim if node.entries.size >= 4 { index.spans(regions, low, node.key, 4 * 4.power(level)) }

  entries = node.entries
  if earlier is some(peer) {
    counts_slot(index, regions, id, 0, (peer, index.entries(peer).size - 1))
  } else {
    counts_slot(index, regions, id, 0, none)
  }

  counts_slot(index, regions, id, 1, (id, 0))
  if entries.size >= 4 {
    counts_slot(index, regions, id, 2, (id, 1))
    counts_slot(index, regions, id, 3, (id, 2))
  }
}

// Counts what lies under one slot, from any earlier slot on its level.
proof fn counts_slot(index: Index, regions: [Region], id: Id, slot: Int, earlier: (Id, Int)?) {
  require index.is_valid() and index.is_node(id) and 0 <= slot < index.entries(id).size
  require if earlier is some((peer, at)) {
    index.are_peers(peer, id)
      and 0 <= at < index.entries(peer).size
      and index.entries(peer).keys[at] < index.entries(id).keys[slot]
  }

  spec entries = index.entries(id)
  spec level = Int(index.node(id).level)
  spec low = if earlier is some((peer, at)) { i128(index.entries(peer).keys[at]) } else { -1 }

  decreases (level, 0)

  claim index.spans(regions, low, entries.keys[slot], 4.power(level))

  if level == 0 {
    read_leaves(index)
  } else {
    read_child(index, id, slot)
    if earlier is some((peer, at)) {
      read_child(index, peer, at)
      counts_entries(index, regions, entries.items[slot], index.entries(peer).items[at])
    } else {
      counts_entries(index, regions, entries.items[slot], none)
    }
  }
}

proof fn has_room_to_grow(index: Index) {
  require index.is_valid() and index.entries(index.root).size == width

  claim index.height < 32

  counts_entries(index, [], index.root, none)
  prove 4.power(32) == 1 << 64  // So a full root at that height would need too many addresses.
}

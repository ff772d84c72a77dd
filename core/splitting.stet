// How the tree grows. Nodes are split from the top down, so it's a whole tree after each split.

part of tree

// Sees that a full node has a parent with room for one more item.
fn Index.make_room_above(edit self, child: Id, levels_above: Height) {
  decreases levels_above

  if levels_above == 0 { return @add_root() }
  parent = @node(child).parent else never
  if @entries(parent).size < width { return }
  @make_room_above(parent, levels_above - 1)
  @split(parent)
}

// Moves the upper half of a full node to a new one.
fn Index.split(edit self, left: Id) {
  parent = @node(left).parent else never
  slot = @entries(parent).slot_of(left)
  next = @node(left).next
  right = @nodes.add(Node {
    is_leaf: @node(left).is_leaf,
    parent,
    previous: left,
    next,
    level: @node(left).level,
    key: @node(left).key,
  })

  @node(left).next = right
  if next is some(id) { @node(id).previous = right }

  @share(left, right, width / 2)
  @entries(parent).set_key(slot, @entries(left).highest())
  @entries(parent).insert(slot + 1, @entries(right).highest(), right)
}

fn Index.add_root(edit self) {
  child = @root
  @root =
    @nodes.add(Node { is_leaf: false, level: proof_only(@height + 1), key: proof_only(@highest) })
  @entries(@root).insert(0, @highest, child)
  @node(child).parent = @root
  @height += 1
}

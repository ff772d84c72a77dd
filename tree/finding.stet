// How the tree finds the next hole that's large enough, without visiting those that aren't.

part of tree

// The nearest entry that has at least `size` spare, starting at the key `from`.
fn Index.find_spare(self, from: u64, size: i128, direction: Direction) -> Cursor? {
  proved require @is_searchable()

  found = @find_under(@root, @height, from, size, direction)

  // The branches may not lead to the unreported leaf, so it's searched by itself.
  leaf = @unreported else return found
  missed = @find_under(leaf, 0, from, size, direction) else return found
  if found is some(at) and direction.leads(@key_of(at), to: @key_of(missed)) { at } else { missed }
}

fn Index.find_under(
  self,
  id: Id,
  level: Height,
  from: u64,
  size: i128,
  direction: Direction,
) -> Cursor? {
  proved require @is_searchable() and @is_node(id) and @node(id).level == level
  decreases level

  entries = @nodes.items[id].entries
  nearest = entries.slot_for(from)
  for step in 0..width {
    slot = if direction is :from_top { nearest - step } else { nearest + step }
    if not 0 <= slot < width { break }
    if entries.spares[slot] < size { continue }
    if level == 0 {
      if direction.leads(from, to: entries.keys[slot]) { return Cursor { node: id, slot } }
    } else if @find_under(entries.items[slot], level - 1, from, size, direction) is some(at) {
      return at
    }
  }

  none
}

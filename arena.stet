// Values that are named by a small number, which is reused once its value has been released.

// It's as wide as a list's size, so memory runs out before the ids do.
internal type Id = Size

internal type Arena<T: Plain> { internal items: List<T> = [], vacant: List<Id> = [] }

internal fn Arena.new() -> Arena<T> {
  claim result.is_sound() and result.in_use() == 0 and result.items.size == 0

  Arena {}
}

internal fn Arena.add(edit self, take item: T) -> Id {
  proved require @is_sound()

  claim @is_sound() and @in_use() == (old self).in_use() + 1
  claim @has(result) and not (old self).has(result) and identical(@items[result], item)
  claim every id: Id { id == result or @has(id) == (old self).has(id) }
  claim every id: Id {
    if (old self).has(id) { identical(@items[id], (old @items)[id]) }
  }

  if @vacant.pop() is some(id) {
    @items[id] = item
    return id
  }

  @items.push(item)
  @items.size - 1
}

internal fn Arena.release(edit self, released: Id) {
  proved require @is_sound() and @has(released)

  claim @is_sound() and @in_use() == (old self).in_use() - 1 and identical(@items, old @items)
  claim every id: Id { @has(id) == ((old self).has(id) and id != released) }

  @vacant.push(released)
}

internal fn Arena.in_use(self) -> Int { @items.size - @vacant.size }

// Whether an id is in use.
internal spec fn Arena.has(self, id: Id) -> Bool { id < @items.size and not is_among(@vacant, id) }

internal spec fn Arena.is_sound(self) -> Bool { are_distinct_ids(@vacant, @items.size) }

spec fn is_among(ids: [Id], id: Id) -> Bool {
  opaque
  ids.has(id)
}

spec fn are_distinct_ids(ids: [Id], limit: Int) -> Bool {
  opaque
  every j in 0..ids.size {
    ids[j] < limit and every i in 0..j { ids[i] != ids[j] }
  }
}

// Values that are named by a small number, which is reused once its value has been released.

pub type Arena<T: Plain> { pub items: List<T> = [], vacant: List<u32> = [] }

pub fn Arena.new() -> Arena<T> { Arena {} }

pub fn Arena.add(edit self, take item: T) -> u32 {
  if @vacant.pop() is some(id) {
    @items[id] = item
    return id
  }

  @items.push(item)
  u32(@items.size - 1)
}

pub fn Arena.release(edit self, id: u32) { @vacant.push(id) }

pub fn Arena.in_use(self) -> Int { @items.size - @vacant.size }

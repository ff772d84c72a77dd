import random
import ./core/regions { Permissions, Source, last_address }

const gap: u64 = 2

// Region n has ten addresses to itself, of which it uses the first `size`. Every third is a stack.
fn numbered(n: Int, size: Int = 5) -> Region {
  first = u64(10 * n)
  source: Source = if n % 3 == 0 { :stack(u64(n % 40)) } else { :zeros }
  Region { first, last: first + u64(size - 1), permissions: Permissions {}, source }
}

fn Tree.add(edit self, region: Region) {
  at = @insert(@seek(region.first), region)
  expect @get(at) == region
}

// What's spare beneath the region at a position in a list.
fn spare_beneath(regions: [Region], at: Int) -> Spare {
  start = if at == 0 { 0 } else { regions[at - 1].last + 1 }
  free = regions[at].first - start
  size = if regions[at].source is :stack(room) { free.saturating_sub(room + gap) } else { free }
  var alignments: u8 = 0
  while alignments < 64 and start.round_up(u64(1) << Int(alignments)) < start + size {
    alignments += 1
  }

  Spare { size, alignments }
}

// Checks the tree's shape, that it has just these regions, and that each way of finding them works.
fn Tree.expect_holds(self, regions: [Region]) {
  var level: List<Id> = [@index.root], node_count = 0
  expect @index.nodes.items[@index.root].parent is none
  for depth in 0..=@index.height {
    var below = List<Id>()
    for i, id in level {
      node = @index.nodes.items[id]
      expect node.is_leaf == (depth == @index.height)
      expect node.entries.size >= if depth > 0 { width / 4 } else if node.is_leaf { 0 } else { 2 }
      expect node.previous == level.get(i - 1) and node.next == level.get(i + 1)
      expect node.entries.keys[node.entries.size..].all(key => key == last_address)
      for slot in Int(node.entries.size)..width { expect node.entries.spare(slot) == Spare {} }
      for slot, item in node.entries.items[..node.entries.size] {
        if node.is_leaf {
          expect node.entries.keys[slot] == @regions.items[item].last
          expect node.entries.spare(slot) == spare_beneath(regions, below.size)
        } else {
          expect node.entries.keys[slot] == @index.nodes.items[item].entries.highest()
            and @index.nodes.items[item].parent == id
          (child, spare) = (@index.nodes.items[item].entries, node.entries.spare(slot))
          expect @index.unreported == item
            or (child.spare_sizes.max() == spare.size
              and child.alignments.max() == spare.alignments)
        }

        below.push(item)
      }
    }

    node_count += level.size
    level = below
  }

  expect level.map(id => @regions.items[id]) == regions
  expect @size() == regions.size and @index.nodes.in_use() == node_count
  if regions.last() is some(top) { expect @index.highest == top.last }

  var at = @seek(0)
  expect @before(at) is none
  for region in regions {
    expect @get(at) == region and @seek(region.first) == at and @seek(region.last) == at
    next = @after(at)
    expect @before(next) == at and @seek(region.last + 1) == next
    at = next
  }

  expect @get(at) is none and @seek(last_address) == at
}

type Order = rising | falling | shuffled

fn numbers(count: Size, order: Order) -> List<Int> {
  var all = List.filled_by(count, n => n), rng = random.new(count)
  match order {
    :rising => {}
    :falling => all.reverse()
    :shuffled => rng.shuffle(edit all)
  }

  all
}

fn tree_of(count: Size, order: Order) -> Tree {
  var tree = Tree.new(gap)
  for n in numbers(count, order) { tree.add(numbered(n)) }
  tree
}

test "the tree is balanced and in order, whatever order the regions came in" {
  count = each(0, 1, 16, 17, 300, 5000)
  tree = tree_of(count, each(Order.all))
  tree.expect_holds(List.filled_by(count, n => numbered(n)))
  expect tree.index.height <= 3
}

test "a region is found by its new bounds once it has been replaced" {
  var tree = tree_of(600, each(Order.all))
  size = each(1, 10)
  for n in numbers(600, :shuffled) { tree.set(tree.seek(numbered(n).first), numbered(n, size)) }
  tree.expect_holds(List.filled_by(600, n => numbered(n, size)))
}

test "the tree stays balanced as it's emptied in any order" {
  var tree = tree_of(1500, each(Order.all)), left = List.filled_by(1500, n => numbered(n))
  for n in numbers(1500, each(Order.all)) {
    index = left.partition_point(region => region.first < numbered(n).first)
    left.remove(index)
    at = tree.remove(tree.seek(numbered(n).first))
    expect tree.get(at) == left.get(index) and at == tree.seek(numbered(n).first)
    if left.size % 100 == 0 or left.size < 20 { tree.expect_holds(left) }
  }

  expect tree.index.height == 0
}

// Runs of neighbors fill some nodes while they drain others, which is what makes siblings share.
test "the tree stays sound as runs of regions come and go" (seed: u32) {
  var rng = random.new(seed), tree = Tree.new(gap), present = List.filled(1000, false)
  for _ in 0..30 {
    start = rng.below(1000)
    adds = rng.chance(0.6)
    for n in start..min(start + rng.below(200), 1000) {
      if present[n] == adds or rng.chance(0.2) { continue }
      if adds { tree.add(numbered(n)) } else { _ = tree.remove(tree.seek(numbered(n).first)) }
      present[n] = adds
    }
  }

  tree.expect_holds(numbers(1000, :rising).filter(n => present[n]).map(n => numbered(n)))
}

test "a search passes over just the holes that are too small or have no aligned address" {
  regions = List.filled_by(2000, n => numbered(n, size: 1 + n % 7))
  var tree = Tree.new(gap)
  for n in numbers(2000, :shuffled) { tree.add(regions[n]) }
  (size, bits, direction) = (u64(each(1, 5, 9, 10)), each(0, 2, 6, 11, 63), each(Direction.all))
  need = Need { size, beneath: 0, alignment: u64(1) << bits, direction }
  holes = List.filled_by(2000, n => spare_beneath(regions, n))
  for from in 0..2000 {
    step = if direction is :from_top { -1 } else { 1 }
    to = (from + step * (from % 300)).clamp(0, 1999)
    var expected: Region? = none
    for distance in reverse 0..=(to - from).abs() {
      n = from + step * distance
      if holes[n].size >= size and holes[n].alignments > bits { expected = regions[n] }
    }

    found = tree.find_spare(regions[from].last, regions[to].last, need)
    expect (if found is some(at) { tree.get(at) } else { none }) == expected
  }
}

test "a steady turnover of regions needs no more memory" {
  var tree = tree_of(100, :rising)
  for n in 100..5000 {
    _ = tree.remove(tree.seek(0))
    tree.add(numbered(n))
  }

  expect tree.regions.items.size == 100 and tree.index.nodes.items.size < 20
}

# regionmap
A map of a process's memory regions, for an emulator. You place, resize, move and protect pages at addresses that you choose, and the map splits and joins its regions to match. On a fault, it says what belongs at that page, extends a stack, or says why the access is refused.

Add it with `stet add DIR mem/regionmap`, where DIR is this folder. That takes about a minute, since it proves that no call panics or runs forever.

```stet
import mem/regionmap { RegionMap, read_execute, read_write }

fn main() {
  var map = RegionMap.new(page_size: 4096, guard_gap: 1 << 20)
  map.place(0x40_0000, 0x4000, read_execute, :file(3, 0))        // File 3, from offset 0.
  map.place(0x60_0000, 0x1000, read_write, :zeros)
  map.place(0x7fff_f000, 0x1000, read_write, :stack(8 << 20))    // It may grow by 8 MiB.
  map.move(0x40_2000, 0x2000, to: 0x50_0000)

  match map.fault(0x50_1234, :fetch) {
    :supply(page) => Console.print("fill {page.start.hex(1)} from {page.source}")
    :extend_stack(added) => Console.print("zeros from {added.first.hex(1)} up")
    :refuse(reason) => Console.print("segmentation fault: {reason}")
  }
}
```

That prints `fill 501000 from file(3, 12288)`. demo/main.stet is a small fault handler to start from, and demo/expected.txt is what it prints. Build it with `stet build demo/main.stet -o tmp/demo`.

## Calls
Addresses and sizes are in bytes, and have to be multiples of the page size, apart from an address that's looked up or faults. All 2^64 addresses can be used, so a `Region` has a `first` and a `last` address, as well as its `permissions` and `source`.

| Call | What it does |
|-|-|
| `place(start, size, permissions, source)` | Maps free pages. With `if_occupied: :replace`, it replaces what's there. |
| `remove(start, size)` | Unmaps pages, whether or not they were mapped. |
| `protect(start, size, permissions)` | Changes the permissions of mapped pages. |
| `resize(start, size, new_size)` | Shrinks a run of mapped pages, or grows it in place, into more of its last page's source. |
| `move(start, size, to)` | Moves mapped pages, even partly onto themselves. It takes `if_occupied` too. |
| `fault(address, access)` | Says what a `:load`, `:store` or `:fetch` means, and extends a stack if that's the answer. |
| `decide(address, access)` | Gives the same answer, and changes nothing. |
| `region_at(address)`, `regions(from)`, `region_count()` | Read the map. `region.source_at(address)` gives one byte's source. |

The first five fail with an `Error` that says why, and then nothing has changed. A map is an ordinary value, so to fork a process, copy it.

| Source | What its first byte shows |
|-|-|
| `:zeros` | Zero. |
| `:file(number, offset)` | That byte of a file. The number is your own, so use different ones for mappings that mustn't join, such as a shared and a private one. |
| `:stack(room)` | Zero, in a stack that may grow down by as many whole pages as fit in `room` bytes. For no limit, give its start address as its room, since the largest u64 is rejected. |

| Refusal | What it means |
|-|-|
| `:denied(permissions)` | The page, or the stack that would grow to it, doesn't allow the access. |
| `:guard_gap` | A stack would come closer than the guard gap to the region below it. |
| `:stack_overflow` | The page is below a stack's limit, by no more than the guard gap or one page. |
| `:unmapped` | The page is in any other hole. |

A fault in a hole is only put down to a stack that's the next region above it. If that stack's room reaches address 0, a null pointer extends it too, so place a `no_access` page there.

## The guard gap beneath a stack
A `resize` that grows fails with `:guard_gap` if the next region above its new pages is a stack, and fewer free bytes than the guard gap would be left beneath that stack's first address. That holds for any source and any permissions, except that a piece of a stack may grow toward another piece of the same stack, to refill a hole. It also fails that way if a stack's new pages would be in the guard gap above the region below them, even when they refill a hole.

Two pieces are the same stack if they have the same limit, which is their start address less their room. So all stacks whose room is their start address count as one. To tell them apart and still set no limit, add a different number to each one's room.

Shrinking, or keeping the size, is never rejected for the gap. `place` and `move` don't look at it, so if you put pages just beneath a stack, an overrun lands in them.

## Speed and memory
The regions are in a B+ tree. A fault takes time in the logarithm of their number, and any other change also takes time for each region in the pages that it names, even if it's rejected. So to grow a run of many regions, give `resize` just its last page. These are nanoseconds a call at random addresses, on one core of a Xeon server.

| Regions | fault | protect | resize | move |
|-:|-:|-:|-:|-:|
| 1,000 | 28 | 90 | 65 | 120 |
| 65,536 | 80 | 150 | 170 | 250 |
| 1,000,000 | 250 | 350 | 400 | 440 |

To time it yourself, run `stet build bench/main.stet -o tmp/bench && tmp/bench 1000 65536 1000000`.

A region usually takes 80 to 100 bytes, and about 150 if removals have thinned the tree. While it runs, `move` takes about 50 more for each region that it moves. The map reuses memory after a removal but doesn't give it back, and a copy takes as much as the original. So a map that once had a million regions costs 100 MB for each fork, even when it has only one left.

## What's proved, and what's only tested
Proved, for every map that you can make, and any addresses and sizes:
- **Joining.** No two regions overlap. Two neighboring addresses are in one region exactly when their permissions match and their sources continue without a break.
- **What a call leaves.** After `place`, `remove`, `protect`, `resize` or `move`, each address that it named has the permissions and shows the source byte that it should, and every other address is as it was. So splitting, joining or moving a region never changes which byte it shows.
- **When a call succeeds.** Each of those five succeeds exactly when its request is valid. Otherwise it gives a true reason, and changes nothing.
- **Faults.** `decide` gives the page's source and offset, the stack extension or the refusal that the map's regions call for, and never allocates. `fault` gives the same answer, adds just the extension that it reports, and otherwise changes nothing.
- **The guard gap.** No page that a fault or a `resize` adds to a stack is in the guard gap above another region. No page that either adds is in the guard gap beneath a stack that's the next region above it, unless it's a page of that same stack. `resize` gives `:guard_gap` only for the two causes above. You can still place or move pages into either gap.
- **Reading.** `region_at` finds the region that has an address, `regions` yields each one once and in order, and `region_count` counts them. None of them allocates, so none copies the map.
- **The tree.** It stays in order, with every leaf at the same depth, and a search finds the right region. With h levels above its leaves, it has at least 2 × 4^h regions, unless h is 0.
- **Nothing stops the program.** No call on a map panics or runs forever. That doesn't cover running out of memory, and the map sets no limit on its regions, so if a guest mustn't use it all, limit each map's `region_count()` and the number of maps. A limit on the sum of their counts isn't enough, since a map keeps the memory of regions that are gone.

The claims are at the top of each function in regionmap.stet. The terms that they use, such as what an address shows, are in core/terms.stet and at the end of core/regions.stet. That a call doesn't allocate is checked in this package's own build, and not again in your program or for JavaScript.

Only tested:
- Which reason a call gives when several are true, and the words of each error.
- What the named permissions, such as `read_only`, allow, and the default page size and guard gap.
- How long a call takes, and that the tree reuses its nodes. The tree's height is proved, but not the work that a call does in it. Two scripts use a million regions: one makes calls that span them all, and one checks that each kind of call on a few pages stays quick.
- That whoever adds the package gets no warning about it, and that the example above runs. slow/importer.sh tries those, and has to be run by hand.

The tests also compare random calls with two plain models, which call none of the package's code. One is a list of pages, and follows deep trees. The other takes any address and size, valid or not, with regions that are huge or far apart. Both go on using a map and its copy.

Checked at run time: that a page size is a power of two, that a `Region` you build is well formed, and what the methods of `Region` and `Source` require, such as that `source_at` is given one of its region's addresses. Breaking one of those panics, so pass a page size from outside through `PageSize.of` first.

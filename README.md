# regionmap
A map of a process's memory regions, for an emulator. You place, resize, move and protect pages at addresses that you choose or that it finds for you, and the map splits and joins its regions to match. On a fault, it says what belongs at that page, extends a stack, or says why the access is refused.

Add it with `stet add DIR mem/regionmap`, where DIR is this folder. That takes two or three minutes, since it proves that no call panics or runs forever.

```stet
import mem/regionmap { RegionMap, read_execute, read_write }

fn main() {
  var map = RegionMap.new(page_size: 4096, guard_gap: 1 << 20)
  map.place(0x40_0000, 0x4000, read_execute, :file(3, 0))        // File 3, from offset 0.
  map.place(0x60_0000, 0x1000, read_write, :zeros)
  map.place(0x7fff_f000, 0x1000, read_write, :stack(8 << 20))    // It may grow by 8 MiB.
  map.move(0x40_2000, 0x2000, to: 0x50_0000)

  match map.fault(0x50_1234, :fetch) {
    :supply(page) => Console.print("fill {page.start.hex(1)} from {page.source}")
    :extend_stack(added) => Console.print("zeros from {added.first.hex(1)} up")
    :refuse(reason) => Console.print("segmentation fault: {reason}")
  }
}
```

That prints `fill 501000 from file(3, 12288)`. demo/main.stet is a small fault handler to start from, and demo/expected.txt is what it prints. Build it with `stet build demo/main.stet -o tmp/demo`.

## Calls
Addresses and sizes are in bytes, and have to be multiples of the page size, apart from an address that's looked up or faults, a hint, and the ends of a search's window. All 2^64 addresses can be used, so a `Region` has a `first` and a `last` address, as well as its `permissions` and `source`.

| Call | What it does |
|-|-|
| `place(start, size, permissions, source)` | Maps free pages. With `if_occupied: :replace`, it replaces what's there. |
| `remove(start, size)` | Unmaps pages, whether or not they were mapped. |
| `protect(start, size, permissions)` | Changes the permissions of mapped pages. |
| `resize(start, size, new_size)` | Shrinks a run of mapped pages, or grows it in place, into more of its last page's source. |
| `move(start, size, to)` | Moves mapped pages, even partly onto themselves. It takes `if_occupied` too. |
| `place_anywhere(size, permissions, source, search)` | Maps pages where `find` would say, and returns their start. It takes a `hint` too. |
| `resize_anywhere(start, size, new_size, search)` | Resizes a run of mapped pages, moves it if it has to, and returns its start. |
| `find(size, search)` | Gives the highest or lowest start for that many spare bytes, and changes nothing. With `hint: address`, it tries there first. |
| `fault(address, access)` | Says what a `:load`, `:store` or `:fetch` means, and extends a stack if that's the answer. |
| `decide(address, access)` | Gives the same answer, and changes nothing. |
| `region_at(address)`, `regions(from)`, `region_count()` | Read the map. `region.source_at(address)` gives one byte's source. |

The first eight fail with an `Error` that says why, and then nothing has changed. A map is an ordinary value, so to fork a process, copy it.

| Source | What its first byte shows |
|-|-|
| `:zeros` | Zero. |
| `:file(number, offset)` | That byte of a file. The number is your own, so use different ones for mappings that mustn't join, such as a shared and a private one. |
| `:stack(room)` | Zero, in a stack that may grow down by as many whole pages as fit in `room` bytes. For no limit, give its start address as its room, since the largest u64 is rejected. |

| Refusal | What it means |
|-|-|
| `:denied(permissions)` | The page, or the stack that would grow to it, doesn't allow the access. |
| `:guard_gap` | A stack would come closer than the guard gap to the region below it. |
| `:stack_overflow` | The page is below a stack's limit, by no more than the guard gap or one page. |
| `:unmapped` | The page is in any other hole. |

A fault in a hole is only put down to a stack that's the next region above it. If that stack's room reaches address 0, a null pointer extends it too, so place a `no_access` page there.

## Letting the map choose the address
A search is written as `Search { lowest: 0x10_0000, highest: 0x7f_ffff }`.

| Field | What it says |
|-|-|
| `lowest`, `highest` | The window. Both ends are included, and may be at any byte. |
| `alignment` | A power of two. By default, pages are only aligned to the page size. |
| `direction` | `:from_top`, the default, gives the highest start that fits, and `:from_bottom` the lowest. |

A start fits if it's a multiple of the page size and the alignment, and every page asked for is spare and wholly inside the window. A page is spare if it's free, unless the next region above it is a stack and any of the page's bytes is at or above that stack's limit less the guard gap. So a stack with no limit keeps the whole hole beneath it.

A stack that's given to `place_anywhere` needs more: its room and then a guard gap, beneath its start, also have to lie in spare pages inside the window. So give it a real limit.

`resize_anywhere` is an ordinary `resize` if it shrinks or keeps the size, whatever the window. So is growing, if all the added pages are spare and inside the window, whatever the alignment, and a stack that grows that way can still fail with `:guard_gap`. Otherwise, even where growing in place would pass the top of the address space, it searches for the whole new size as though the old pages had been removed, and moves and grows them in one step. Of the starts that fit, it takes the highest or lowest whose pages don't overlap the old ones, and only overlaps them if every start would. That leaves a buffer space to grow in place, so one that grows to 256 MiB from the top of an empty window, a page at a time, moves 16 times. A run with any page of a stack never moves, and gets `:no_space` instead.

A plain `resize` may take all of a stack's room. To grow a heap without that, as for `brk`, give `resize_anywhere` a window of just the added pages: `Search { lowest: start + size, highest: start + new_size - 1 }`. It then grows only in place and keeps the room, or else gives `:no_space`.

`:no_space` means that no start fits, as when `lowest` is above `highest`. `:bad_alignment` means that the alignment isn't a power of two, and is given even when nothing needs searching. A call that's wrong in several ways reports a bad address or size first, and then `:bad_alignment`. After those, `place_anywhere` reports `:offset_overflow` and then `:no_space`, and `resize_anywhere` reports `:unmapped`, `:no_space`, `:guard_gap` and `:offset_overflow`, in that order.

## Taking a hint
`find` and `place_anywhere` take the address that a guest would like, as in `map.find(0x2000, search, hint: 0x30_0000)`. It may be at any byte, and is rounded down to the start of its page. A hint of 0 is an address like any other, so pass `none` if your guest means no hint by it. `resize_anywhere` takes no hint.

If that start fits, just as the call's search would judge it, it's the answer, whatever the direction. Otherwise the hint is passed over, and the call answers just as it would with none, without looking near the hint. A hint is never an error, even where its pages would run past the top of the address space, and the errors keep their order.

So a hint is passed over if its pages are kept for a stack's room or guard gap. Beneath a stack with no limit, that can mean `:no_space`. A new stack's own room and gap have to lie in spare pages inside the window, without being cut off at address 0. For any other source, `find` and `place_anywhere` give the same start.

## The guard gap beneath a stack
A `resize` that grows fails with `:guard_gap` if the next region above its new pages is a stack, and fewer free bytes than the guard gap would be left beneath that stack's first address. That holds for any source and any permissions, except that a piece of a stack may grow toward another piece of the same stack, to refill a hole. It also fails that way if a stack's new pages would be in the guard gap above the region below them, even when they refill a hole.

Two pieces are the same stack if they have the same limit, which is their start address less their room. So all stacks whose room is their start address count as one. To tell them apart and still set no limit, add a different number to each one's room.

Shrinking, or keeping the size, is never rejected for the gap. `place` and `move` don't look at it, so if you put pages just beneath a stack, an overrun lands in them.

## Speed and memory
The regions are in a B+ tree. A fault takes time in the logarithm of their number, and any other change also takes time for each region in the pages that it names, even if it's rejected. So to grow a run of many regions, give `resize` just its last page. These are nanoseconds a call at random addresses, on one core of a Xeon server.

| Regions | fault | protect | resize | move | find |
|-:|-:|-:|-:|-:|-:|
| 1,000 | 20 | 120 | 80 | 140 | 90 |
| 65,536 | 70 | 200 | 170 | 270 | 200 |
| 1,000,000 | 300 | 550 | 640 | 780 | 450 |

To time it yourself, run `stet build bench/main.stet -o tmp/bench && tmp/bench 1000 65536 1000000`.

A search also takes time in the logarithm of the number of regions, in either direction, however many holes are too small or kept for stacks, and also straight after a change. So does filling an empty map with zeros of any sizes at any one alignment, which takes under a microsecond a call, even after ten million. `place_anywhere` is a search and a `place`, and a `resize_anywhere` that moves is up to two searches, a `move` and a `place`. Trying a hint takes one lookup, however many pages it names. Among a million regions, a `find` that takes its hint needs about 300 ns.

A search with an alignment above the page size can still be slow. The tree passes over a group of holes only if none is large enough or none has an aligned address, so two kinds of hole in the window add time:
- One that's large enough and has an aligned address, but is too small from there. Removals can leave those, and so can mixing alignments or placing aligned stacks. Each adds up to 250 ns, so a million of them take a quarter of a second.
- Large holes with no aligned address, where they're mixed with small ones that have one. A million of those take about 20 ms.

`resize_anywhere` pays for such holes even where it ends up overlapping its old pages, since it first has to rule out every other start.

A region usually takes 90 to 120 bytes, and about 190 if removals have thinned the tree. While it runs, `move` or `resize_anywhere` takes about 50 more for each region that it moves. The map reuses memory after a removal but doesn't give it back, and a copy takes as much as the original. So a map that once had a million regions costs 120 MB for each fork, even when it has only one left.

## What's proved, and what's only tested
Proved, for every map that you can make, and any addresses, sizes, windows, alignments and hints:
- **Joining.** No two regions overlap. Two neighboring addresses are in one region exactly when their permissions match and their sources continue without a break.
- **What a call leaves.** After `place`, `remove`, `protect`, `resize`, `move`, `place_anywhere` or `resize_anywhere`, each address that it named or chose has the permissions and shows the source byte that it should, and every other address is as it was. So splitting, joining or moving a region never changes which byte it shows.
- **When a call succeeds.** Each of those seven, and `find`, succeeds exactly when the rules above allow it. Otherwise it gives a true reason, and changes nothing.
- **Searching.** Unless they take a hint, `find`, `place_anywhere` and a `resize_anywhere` that moves give the highest or lowest start that fits, whatever calls came before, except that `resize_anywhere` passes over those that overlap its old pages, unless they all do. They give `:no_space` only if none does, or if a stack would have to move. `resize_anywhere` stays in place exactly when the rules above say so, and never moves if its window is just the added pages. `find` never allocates.
- **Hints.** `find` and `place_anywhere` take a hint exactly when its start fits, and otherwise give the start that they would with none. So they only give a start that fits, and the same one unless the source is a stack. A hint never replaces a mapped page, or changes whether its call succeeds.
- **A stack's room.** After `place_anywhere`, with or without a hint, or `resize_anywhere`, every fault that would have extended a stack still extends it by the same pages. A stack that `place_anywhere` has just placed has its whole room free beneath it, and a guard gap beneath that, all inside the window. The pages that `find` gives are clear of all that a stack can grow into, and of the guard gap beneath that.
- **Faults.** `decide` gives the page's source and offset, the stack extension or the refusal that the map's regions call for, and never allocates. `fault` gives the same answer, adds just the extension that it reports, and otherwise changes nothing.
- **The gap above a region.** A fault, `resize` or `resize_anywhere` never grows a stack into the guard gap above another region.
- **The gap beneath a stack.** A fault, `resize`, `place_anywhere` or `resize_anywhere` never adds a page in the guard gap beneath a stack that's the next region above it, unless it's a page of that same stack. A call fails with `:guard_gap` only to keep one of these two gaps.
- **Reading.** `region_at` finds the region that has an address, `regions` yields each one once and in order, and `region_count` counts them. None of them allocates, so none copies the map.
- **The tree.** It stays in order and balanced, whatever order the regions came in. Each new level needs four times as many regions, so a million of them have at most ten levels.
- **Nothing stops the program.** No call on a map panics or runs forever. That doesn't cover running out of memory, and the map sets no limit on its regions, so if a guest mustn't use it all, limit each map's `region_count()` and the number of maps. A limit on the sum of their counts isn't enough, since a map keeps the memory of regions that are gone.

`place` and `move` keep neither a stack's room nor the guard gaps. `resize` keeps the gaps, but may take a stack's room.

The claims are at the top of each function in regionmap.stet. The terms that they use, such as what an address shows, are in core/terms.stet, at the top of core/search_terms.stet and at the end of core/regions.stet. That a call doesn't allocate is checked in this package's own build, and not again in your program or for JavaScript.

Only tested:
- Which reason a call gives when several are true, and the words of each error.
- What the named permissions, such as `read_only`, allow.
- The defaults: the page size, the guard gap, a search's alignment and direction, and that `place` and `move` replace nothing unless you ask.
- How long a call takes, and that the tree reuses its nodes. The tree's height is proved, but not the work that a call does in it. Three scripts use a million regions: one makes calls that span them all, one checks that each kind of call on a few pages stays quick, and one that a search stays quick among holes that are too small, kept for stacks, unaligned or outside its window, with or without a hint. A fourth times aligned fills.
- How seldom a growing buffer moves.
- That whoever adds the package gets no warning about it, and that the example above runs. slow/importer.sh tries those, and has to be run by hand.

The tests also compare random calls with two plain models, which call none of the package's code. One is a list of pages, and follows deep trees. The other takes any address and size, valid or not, with regions that are huge or far apart. Both go on using a map and its copy.

Checked at run time: that a page size is a power of two, that a `Region` you build is well formed, and what the methods of `Region` and `Source` require, such as that `source_at` is given one of its region's addresses. Breaking one of those panics, so pass a page size from outside through `PageSize.of` first.

# regionmap
This package keeps the map of a process's memory for an emulator. You tell it which pages the emulated program, or *guest*, has mapped and where their bytes come from. When the guest touches a page that you haven't filled yet, which is called a *fault*, the map tells you what belongs there, or why the access has to be refused. It holds no page's contents itself.

Add it with `stet add DIR mem/regionmap`, where DIR is this folder. That takes two or three minutes, since it proves that no call panics or runs forever.

## An example
This program lays out a process, and then handles four faults.

```stet
import mem/regionmap { RegionMap, Search, read_execute, read_write }

fn main() {
  var map = RegionMap.new()

  // The code goes at a fixed address, and shows file 3 from offset 0.
  map.place(0x40_0000, 0x4000, read_execute, :file(3, 0))

  // The map chooses the addresses of a stack, which may grow down by 8 MiB, and of a buffer.
  search = Search { lowest: 0x1_0000, highest: 0x7fff_ffff }
  stack = map.place_anywhere(0x1000, read_write, :stack(8 << 20), search)
  buffer = map.place_anywhere(0x2000, read_write, :zeros, search)

  for address in [0x40_2345, buffer, stack - 8, 0] {
    match map.fault(address, :load) {
      :supply(page) => Console.print("fill {page.start.hex(1)} from {page.source}")
      :extend_stack(added) => Console.print("the stack now starts at {added.first.hex(1)}")
      :refuse(reason) => Console.print("segmentation fault: {reason}")
    }
  }
}
```

It prints this:

```text
fill 402000 from file(3, 8192)
fill 7f6fd000 from zeros
the stack now starts at 7fffe000
segmentation fault: unmapped
```

demo/main.stet is a fuller fault handler to start from, and demo/expected.txt is what it prints. Build it with `stet build demo/main.stet -o tmp/demo`.

## Maps and regions
`RegionMap.new(page_size, guard_gap)` makes an empty map. The page size is 4096 bytes by default. It has to be a power of two, or the call panics, so pass one from outside through `PageSize.of` first. The *guard gap* is the number of free bytes that are kept between a stack and whatever lies beneath it, and is 1 MiB by default. A map is an ordinary value, so to fork a process, copy it.

A *region* is a run of pages that have the same permissions and take their bytes from one unbroken source. The map splits and joins regions as you change it, so a call may name part of a region, or several. All 2^64 addresses can be used, so a `Region` has a `first` and a `last` address, as well as its `permissions` and `source`. The free pages between regions are a *hole*.

The permissions `no_access`, `read_only`, `read_write` and `read_execute` have names, and you can build any other `Permissions`. There are three kinds of source.

| Source | What its pages show |
|-|-|
| `:zeros` | They show zeros. |
| `:file(number, offset)` | They show a file, from that offset on. The number is your own, so use different ones for mappings that mustn't join, such as a shared and a private one. |
| `:stack(room)` | They show zeros, in a stack that faults may extend downward by up to `room` bytes. [Stacks](#stacks) has the rules. |

## Calls
Addresses and sizes are in bytes. Those that name pages have to be multiples of the page size, and are never rounded.

| Call | What it does |
|-|-|
| `place(start, size, permissions, source)` | Maps free pages. With `if_occupied: :replace`, it replaces what's there. |
| `remove(start, size)` | Unmaps pages, whether or not they were mapped. |
| `protect(start, size, permissions)` | Changes the permissions of mapped pages. |
| `resize(start, size, new_size)` | Shrinks a run of mapped pages, or grows it in place, into more of its last page's source. |
| `move(start, size, to)` | Moves mapped pages, even partly onto themselves. It takes `if_occupied` too. |
| `find(size, search)` | Chooses a start for that many bytes, and changes nothing. |
| `place_anywhere(size, permissions, source, search)` | Maps pages at a start that it chooses, and returns that start. |
| `resize_anywhere(start, size, new_size, search)` | Resizes a run of mapped pages, moves it if it has to, and returns its start. |
| `fault(address, access)` | Says what a `:load`, `:store` or `:fetch` at any byte means, and extends a stack if that's the answer. |
| `decide(address, access)` | Gives the same answer as `fault`, and changes nothing. |
| `region_at(address)`, `regions(from)`, `region_count()` | Find, list and count the regions. `region.source_at(address)` gives one byte's source. |

### Errors
The first eight calls can fail with an `Error`, and then nothing has changed.

| Error | What it means |
|-|-|
| `:unaligned(number)` | This address or size isn't a multiple of the page size. |
| `:empty` | A size is zero, even if it's the new size of a run. |
| `:address_overflow` | The pages would run past the top of the address space. |
| `:bad_alignment(number)` | A search's alignment isn't a power of two. It's checked even when nothing needs searching. |
| `:unmapped(address)` | This is the lowest address that had to be mapped, and isn't. |
| `:occupied(address)` | This is the lowest address that had to be free, and isn't. |
| `:no_space` | A search found nowhere to put the pages. |
| `:guard_gap` | Growing would put pages in a [guard gap](#guard-gaps). |
| `:offset_overflow` | Some byte's file offset or stack room wouldn't fit in 64 bits. |

A call that's wrong in several ways reports one of the first three if it can, and otherwise the first in the table. The exception is that `place` and `place_anywhere` report `:offset_overflow` before `:occupied` or `:no_space`.

### Faults
| Answer | What it means |
|-|-|
| `:supply(page)` | Fill this page from its source, and try the access again. The map doesn't know how long a file is, so an offset past its end is yours to judge. |
| `:extend_stack(added)` | A stack grows down by this region of zeros, whose first page is the one that faulted. |
| `:refuse(:denied(permissions))` | The page, or the stack that would grow to it, doesn't allow the access. |
| `:refuse(:stack_overflow)` | The page is just beneath where a stack's room ends, by no more than the guard gap or one page, whichever is larger. |
| `:refuse(:guard_gap)` | A stack would have to grow into the guard gap above another region. |
| `:refuse(:unmapped)` | The page is free, and no stack accounts for it. |

## Letting the map choose the address
`find`, `place_anywhere` and `resize_anywhere` take a `Search`.

| Field | What it says |
|-|-|
| `lowest`, `highest` | These are the ends of the *window* that the pages have to lie in. Both are included, and may be at any byte. If `lowest` is above `highest`, the window is empty. |
| `alignment` | The start has to be a multiple of this power of two, as well as of the page size. It's 1 by default. |
| `direction` | `:from_top`, the default, gives the highest start that fits, and `:from_bottom` gives the lowest. |

A start *fits* if it's aligned, and every page asked for is spare and wholly inside the window. A page is *spare* if it's free and isn't [kept for a stack](#keeping-a-stacks-room). `find` and `place_anywhere` choose the same start, unless the source is a stack.

### Hints
`find` and `place_anywhere` also take the address that the guest would like, as in `map.find(0x2000, search, hint: 0x30_0000)`. A hint may be at any byte, and is rounded down to the start of its page. If that start fits, it's the answer, whatever the direction. Otherwise the call answers just as it would with no hint, and doesn't look near it. So a hint never causes an error, even if its pages would run past the top of the address space. A hint of 0 is an address like any other, so pass `none` if your guest means no hint by it.

### Growing a run that may move
`resize_anywhere` does one of three things.
1. If the run shrinks or keeps its size, it's an ordinary `resize`, whatever the window.
2. If all the added pages are spare and inside the window, it's an ordinary `resize` too, whatever the alignment.
3. Otherwise it searches for the whole new size as though the old pages had been removed, and moves and grows them in one step. That includes a run that couldn't grow in place without passing the top of the address space.

A run that moves takes the highest or lowest start that fits and is clear of its old pages, and only overlaps them if every start that fits would. That leaves a buffer space to grow in place. One that grows to 256 MiB from the top of an empty window, a page at a time, moves 16 times.

## Stacks
A stack's *room* is how many bytes it may still grow down by, and its *limit* is its start less its room. A fault in a hole extends a stack that's the next region above it, down to the page that faulted, as long as that page is wholly at or above the limit.

For a stack with no limit, give its start as its room, since the largest u64 is rejected. If a stack's room reaches address 0, as that one's does, a null pointer can extend it too, so place a `no_access` page there.

Pieces of stack that have the same limit are the same stack. So all stacks whose room is their start count as one. To tell them apart and still set no limit, add a different number to each one's room.

### Guard gaps
There are two guard gaps, each as wide as the map's `guard_gap`.
- **The gap above a region.** No stack grows into the gap above another region, whether by a fault or by resizing. Every region has this gap, even one with no permissions or a lower piece of the same stack.
- **The gap beneath a stack.** No run is resized into the gap beneath the first address of a stack that's the next region above it, whatever its source or permissions. The exception is a piece of that same stack, which may grow to refill a hole.

Shrinking, or keeping the size, is never rejected for a gap. `place` and `move` look at neither gap, so if you put pages just beneath a stack, an overrun lands in them.

### Keeping a stack's room
The calls that search leave every stack the space to grow to its limit.
- A free page is kept for a stack that's the next region above it, if any of its bytes is at or above that stack's limit less the guard gap. So a stack with no limit keeps the whole hole beneath it, even from a hint, and that can mean `:no_space`.
- A start only fits a new stack if its room, and then a guard gap, also lie in spare pages inside the window, beneath that start. So give `place_anywhere` a stack with a real limit.
- `resize_anywhere` never moves a run that has a page of a stack, and fails with `:no_space` instead.

`place`, `move` and a plain `resize` may take all of a stack's room. To grow a heap without that, as for `brk`, give `resize_anywhere` a window of just the added pages: `Search { lowest: start + size, highest: start + new_size - 1 }`. The heap then grows in place, or else the call fails with `:no_space`.

## Speed and memory
The regions are in a B+ tree. A fault takes time in the logarithm of their number, and any other change also takes time for each region in the pages that it names, even if it's rejected. So to grow a run of many regions, give `resize` just its last page. These are nanoseconds a call at random addresses, on one core of a Xeon server.

| Regions | fault | protect | resize | move | find |
|-:|-:|-:|-:|-:|-:|
| 1,000 | 20 | 120 | 80 | 140 | 90 |
| 65,536 | 70 | 200 | 170 | 270 | 200 |
| 1,000,000 | 300 | 550 | 640 | 780 | 450 |

To time it yourself, run `stet build bench/main.stet -o tmp/bench && tmp/bench 1000 65536 1000000`.

A search also takes time in the logarithm of the number of regions, in either direction, however many holes are too small or kept for stacks, and also straight after a change. So does filling an empty map with zeros of any sizes at any one alignment, which takes under a microsecond a call, even after ten million. `place_anywhere` is a search and a `place`, and a `resize_anywhere` that moves is up to two searches, a `move` and a `place`. Trying a hint takes one lookup, however many pages it names. Among a million regions, a `find` that takes its hint needs about 300 ns.

A search with an alignment above the page size can still be slow. The tree passes over a group of holes only if none is large enough or none has an aligned address, so two kinds of hole in the window add time:
- One that's large enough and has an aligned address, but is too small from there. Removals can leave those, and so can mixing alignments or placing aligned stacks. Each adds up to 250 ns, so a million of them take a quarter of a second.
- Large holes with no aligned address, where they're mixed with small ones that have one. A million of those take about 20 ms.

`resize_anywhere` pays for such holes even where it ends up overlapping its old pages, since it first has to rule out every other start.

A region usually takes 90 to 120 bytes, and about 190 if removals have thinned the tree. While it runs, `move` or `resize_anywhere` takes about 50 more for each region that it moves. The map reuses memory after a removal but doesn't give it back, and a copy takes as much as the original. So a map that once had a million regions costs 120 MB for each fork, even when it has only one left.

The map sets no limit on its regions. If a guest mustn't use up your memory, limit each map's `region_count()` and the number of maps. A limit on the sum of their counts isn't enough, since a map keeps the memory of regions that are gone.

## What's proved, and what's only tested
These are proved for every map that you can make, and for any addresses, sizes, windows, alignments and hints.
- **Joining.** No two regions overlap. Two neighboring addresses are in one region exactly when their permissions match and their sources continue without a break.
- **What a call leaves.** After a call that changes the map, each address that it named or chose has the permissions and shows the source byte that it should, and every other address is as it was. So splitting, joining or moving a region never changes which byte it shows.
- **When a call succeeds.** Each of the eight calls that can fail succeeds exactly when the rules above allow it. Otherwise it gives a true reason, and changes nothing.
- **Choosing an address.** The three calls that search give just the start that the rules above call for, with or without a hint, and whatever calls came before. That includes whether `resize_anywhere` stays in place, and whether it overlaps its old pages.
- **Faults.** `decide` and `fault` give the answer that the map's regions call for. `fault` adds just the extension that it reports, and otherwise changes nothing.
- **Guard gaps.** No fault, `resize` or `resize_anywhere` grows a stack into the gap above a region. None of those, and no `place_anywhere`, adds a page in the gap beneath a stack that it's no part of. A call fails with `:guard_gap` only to keep one of the two gaps.
- **A stack's room.** After `place_anywhere` or `resize_anywhere`, every fault that would have extended a stack still extends it by the same pages. The pages that `find` gives are clear of all that a stack can grow into, and of the guard gap beneath that. A stack that `place_anywhere` has just placed has its room and a guard gap free beneath it.
- **Reading.** `region_at` finds the region that has an address, `regions` yields each one once and in order, and `region_count` counts them.
- **No copying.** Those three, `find` and `decide` never allocate, so none copies the map. That's checked in this package's own build, and not again in your program or for JavaScript.
- **The tree.** It stays in order and balanced, whatever order the regions came in. Each new level needs four times as many regions, so a million of them have at most ten levels.
- **Nothing stops the program.** No call on a map panics or runs forever, unless memory runs out.

The claims are at the top of each function in regionmap.stet. The terms that they use, such as what an address shows, are in core/terms.stet and core/search_terms.stet, and those build on a few in core/regions.stet, core/alignment.stet and spans.stet.

These are only tested.
- Tests check which error a call gives when several are true, and the words of each error.
- They check what the named permissions allow, and the defaults for the page size, the guard gap, a search's alignment and direction, and `if_occupied`.
- They check how seldom a growing buffer moves, and that the tree reuses its nodes.
- The scripts in test/ check how long calls take, since the tree's height is proved but the work that a call does in it isn't. Three of them use a million regions, for calls that span them all, calls on a few pages, and searches among holes that can't be used. The fourth times aligned fills.
- slow/importer.sh checks that whoever adds the package gets no warning about it, and that the example above prints what's shown. It has to be run by hand.

The tests also compare random calls with two plain models, which call none of the package's code. One is a list of pages, and follows deep trees. The other takes any address and size, valid or not, with regions that are huge or far apart. Both go on using a map and its copy.

Besides the page size, a few things are checked at run time, and panic if they're wrong. A `Region` or a `Span` that you build has to be well formed, and the methods of `Region` and `Source` have to be given what they require, such as one of the region's own addresses for `source_at`.

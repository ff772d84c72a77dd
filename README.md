# regionmap
A map of a process's memory regions, for an emulator. You place, resize, move and protect pages at addresses that you choose, and the map splits and joins its regions to match. On a fault, it says what belongs at that page, extends a stack, or says why the access is refused.

Add it with `stet add DIR mem/regionmap`, where DIR is this folder.

```stet
import mem/regionmap { RegionMap, read_execute, read_write }

fn main() {
  var map = RegionMap.new(page_size: 4096, guard_gap: 1 << 20)
  map.place(0x40_0000, 0x4000, read_execute, :file(3, 0))        // File 3, from offset 0.
  map.place(0x60_0000, 0x1000, read_write, :zeros)
  map.place(0x7fff_f000, 0x1000, read_write, :stack(8 << 20))    // It may grow by 8 MiB.
  map.move(0x40_2000, 0x2000, to: 0x50_0000)

  match map.fault(0x50_1234, :fetch) {
    :supply(page) => Console.print("fill {page.start.hex(1)} from {page.source}")
    :extend_stack(added) => Console.print("zeros from {added.first.hex(1)} up")
    :refuse(reason) => Console.print("segmentation fault: {reason}")
  }
}
```

That prints `fill 501000 from file(3, 12288)`. demo/main.stet is a small fault handler to start from, and demo/expected.txt is what it prints. Build it with `stet build demo/main.stet -o tmp/demo`.

## Calls
Addresses and sizes are in bytes, and have to be multiples of the page size, apart from an address that's looked up or faults. All 2^64 addresses can be used, so a `Region` has a `first` and a `last` address, as well as its `permissions` and `source`.

| Call | What it does |
|-|-|
| `place(start, size, permissions, source)` | Maps free pages. With `if_occupied: :replace`, it replaces what's there. |
| `remove(start, size)` | Unmaps pages, whether or not they were mapped. |
| `protect(start, size, permissions)` | Changes the permissions of mapped pages. |
| `resize(start, size, new_size)` | Shrinks a run of mapped pages, or grows it in place, into more of its last page's source. |
| `move(start, size, to)` | Moves mapped pages, even partly onto themselves. It takes `if_occupied` too. |
| `fault(address, access)` | Says what a `:load`, `:store` or `:fetch` means, and extends a stack if that's the answer. |
| `decide(address, access)` | Gives the same answer, and changes nothing. |
| `region_at(address)`, `regions(from)`, `region_count()` | Read the map. `region.source_at(address)` gives one byte's source. |

The first five fail with an `Error` that says why, and then nothing has changed. A map is an ordinary value, so to fork a process, copy it.

| Source | What its first byte shows |
|-|-|
| `:zeros` | Zero. |
| `:file(number, offset)` | That byte of a file. The number is your own, so use different ones for mappings that mustn't join, such as a shared and a private one. |
| `:stack(room)` | Zero, in a stack that may grow down by `room` more bytes. |

| Refusal | What it means |
|-|-|
| `:denied(permissions)` | The page, or the stack that would grow to it, doesn't allow the access. |
| `:guard_gap` | A stack would come closer than the guard gap to the region below it. |
| `:stack_overflow` | The page is below a stack's limit, by no more than the guard gap or one page. |
| `:unmapped` | The page is in any other hole. |

## Speed
The regions are in a B+ tree. A fault takes time in the logarithm of their number, and a change also takes time for each region that it touches. A region takes 60 to 70 bytes, which the map reuses after a removal but doesn't give back. These are nanoseconds a call at random addresses, on one core of a Xeon server.

| Regions | fault | protect | resize | move |
|-:|-:|-:|-:|-:|
| 1,000 | 17 | 80 | 60 | 120 |
| 65,536 | 70 | 150 | 140 | 230 |
| 1,000,000 | 220 | 330 | 400 | 450 |

To time it yourself, run `stet build bench/main.stet -o tmp/bench && tmp/bench 1000 65536 1000000`.

## What's proved, and what's only tested
Proved, for calls that return:
- A rejected call, and any fault that doesn't extend a stack, leave the map as it was.
- Given two regions, the rule for joining joins them exactly when they touch, their permissions match and their sources continue.
- Cutting a part from one region, moving one or joining two keeps each byte's permissions and source byte.
- Given the regions around a faulting page, the answer has the right source and offset, or the right refusal. A stack extension ends at the stack, stays within its limit, and stays out of the guard gap above the region below.
- `decide` never allocates.

Only tested: that the tree stays ordered and balanced and finds the right regions, and that each call applies those rules to the right ones. So for the map as a whole, the rules on joining, source bytes and the guard gap rest on tests, as do when a call is rejected and the guard gap in `resize`. The tests compare random calls with a plain list of pages, at both ends of the address space, check the tree's shape, and run a million regions through a built program.

Checked at run time: the tree's indexes and sums, and that a page size is a power of two, that a `Region` you build is well formed, and that `source_at` is given one of its region's addresses. Breaking one of those panics, so pass a page size from outside through `PageSize.of` first.

# Reviews

## 2027-01-07, after hints were added
**No bug was found.**

What was tried, all in optimized builds:
- 3.3 million random calls, valid or not, against a new page-by-page model that was written from README.md and NOTES.md and tries every start. They used all nine calls, forks, both ends of the address space, hints at any byte, and guard gaps and rooms that aren't whole pages. Every answer, error and listing agreed.
- From a program that added the package: a million calls each of `place_anywhere`, the same occupied hint, a hint for a terabyte, and `resize_anywhere`, in both directions. Each million took at most 1.2 s. Changing the map in the middle of a listing is refused by the compiler.
- README.md's example, the demo, and the time and memory that it gives for a million regions. They hold.

### For the owner to decide
These are all as README.md or NOTES.md says, but could hurt a user. Unless it says otherwise, a map has 4096-byte pages and a guard gap of 0x1_0000, pages are readable and writable, and a search is from the top, in the window from 0x10_0000 to 0x7f_ffff.

1. **A hinted `find` can give the page just beneath a stack, and an overrun then goes unnoticed.** With a page of `:stack(0xf_f000)` at 0x7f_f000, `find(0x1000, search, hint: 0x7f_e000)` gives 0x7f_e000. After a page of file 3 is placed there, a store at 0x7f_eff8 is supplied with the file's page, where it would have extended the stack. `place_anywhere` with the same hint gives 0x6e_f000. This is the second open question in NOTES.md.
2. **A hinted stack can grow out of the window, down to a null pointer.** In an empty map, placing a page of `:stack(0x10_0000)` anywhere with a hint of 0x10_0000 gives 0x10_0000, and a store at address 0 then extends the stack. With no hint it goes at 0x7f_f000, and that store is refused. So a window doesn't keep a guest that gives hints out of low memory. This is the third open question.
3. **Beneath a stack with no limit, `place_anywhere` can fail where the ticket says to take the hint.** In a default map, place four pages at 0x40_0000, and a page of stack at 0x7fff_ffff_f000 with that address as its room. Placing 6 GB anywhere, with a hint of 0x8000_0000 and a window from 0x1_0000 to 0x7fff_ffff_ffff, gives `:no_space`, though nearly 128 TB is free. The ticket's rule gives 0x8000_0000, and rule 10 in NOTES.md forbids that. This is the first open question.
4. **Many aligned placements take minutes.** In a default map, with that same wide window, placing 65,536 single pages anywhere with an alignment of 0x1_0000 took 164 s, 20,000 took 13 s, and 10,000 took 3 s. With no alignment, 65,536 regions took 25 ms. A guest that aligns every mapping to 64 KiB, as Windows programs do, could ask for this. The owner's ticket lets each hole that fails on alignment add time, but here every call leaves one more of them.

Two gaps that the owner has already settled also behave as described: ten forks of a map that once had a million regions, and now has one, took 1.2 GB, and `resize` can grow one stack with no limit into another, which then join.

## 2027-01-07, a second look, where the first didn't
**No bug was found.**

What was tried:
- 1.2 million random calls of `place`, `remove`, `protect`, `resize` and `move` on pages of two files, with Linux itself as the known answer, and up to 42,658 regions. The kernel was asked first whether the pages were mapped, and moved them one at a time. Each call succeeded or failed as it did there. All 60 listings matched the kernel's, in their joins, permissions and offsets, and so did a fault in each region.
- The package's 84 tests, built as JavaScript and as Wasm. They pass.
- README.md's gap, that a call might allocate in an importer's program or in JavaScript. Each call was timed from such a program, at 1,000 regions and at 100,000 or more, in optimized, development, JavaScript and Wasm builds, and some with the map in a record, a List or a Map. None took long enough to have copied the map. JavaScript is roughly ten to twenty times slower.
- Long runs at a million regions. Replacing the oldest region 20 million times left memory at 110 MiB, and replacing a random one 10 million times took it to 136 MiB. That's within what README.md says, as is the memory for moving two million regions at once.
- Filling the whole address space with pages of 1 byte and of 2^63 bytes, stacks that were trimmed, holed, protected or moved, and the words of each error.

### For the owner to decide
Both are as the tickets ask, but could hurt a user. The four above are still open.

5. **From the top, a buffer that keeps growing is moved every time.** In a default map, with a window from 0x1_0000 to 0x7fff_ffff_ffff, place a page anywhere, and grow it to 256 MiB by `resize_anywhere`, a page at a time, as a guest's `realloc` might. All 65,535 calls move it, each down by one page, since the highest start never leaves space above it. The map takes only 18 ms, but the runs that the emulator has to relocate add up to 8.8 TB. For the same calls, Linux's `mremap` moved it 18 times, or 371 MB in all, and a search from the bottom never moves it. If every other page is made read-only as it's added, the map is slow too: 30,000 pages took 87 s, against 1.8 s from the bottom. README.md gives the rule, but not this cost.
6. **`resize` can take all the room that `place_anywhere` kept for a stack.** With the first review's map and search, placing a page of `:stack(0xf_f000)` anywhere gives 0x7f_f000, and then a page of zeros gives 0x6e_f000. `resize(0x6e_f000, 0x1000, 0x10_0000)` succeeds. The stack now can't grow at all, since a store at 0x7f_eff8 is refused with `:guard_gap`. A store at 0x70_0000, as from a frame larger than the gap, is supplied with the heap's page, where it would have extended the stack. README.md says that `resize` may take the room. It doesn't say how to grow only in place and keep the room, which `resize_anywhere` does if its window is just the added pages.

# Reviews

## 2027-01-07, after hints were added
**No bug was found.**

What was tried, all in optimized builds:
- 3.3 million random calls, valid or not, against a new page-by-page model that was written from README.md and NOTES.md and tries every start. They used all nine calls, forks, both ends of the address space, hints at any byte, and guard gaps and rooms that aren't whole pages. Every answer, error and listing agreed.
- From a program that added the package: a million calls each of `place_anywhere`, the same occupied hint, a hint for a terabyte, and `resize_anywhere`, in both directions. Each million took at most 1.2 s. Changing the map in the middle of a listing is refused by the compiler.
- README.md's example, the demo, and the time and memory that it gives for a million regions. They hold.

### For the owner to decide
These are all as README.md or NOTES.md says, but could hurt a user. Unless it says otherwise, a map has 4096-byte pages and a guard gap of 0x1_0000, pages are readable and writable, and a search is from the top, in the window from 0x10_0000 to 0x7f_ffff.

1. **A hinted `find` can give the page just beneath a stack, and an overrun then goes unnoticed.** With a page of `:stack(0xf_f000)` at 0x7f_f000, `find(0x1000, search, hint: 0x7f_e000)` gives 0x7f_e000. After a page of file 3 is placed there, a store at 0x7f_eff8 is supplied with the file's page, where it would have extended the stack. `place_anywhere` with the same hint gives 0x6e_f000. This is the second open question in NOTES.md.
2. **A hinted stack can grow out of the window, down to a null pointer.** In an empty map, placing a page of `:stack(0x10_0000)` anywhere with a hint of 0x10_0000 gives 0x10_0000, and a store at address 0 then extends the stack. With no hint it goes at 0x7f_f000, and that store is refused. So a window doesn't keep a guest that gives hints out of low memory. This is the third open question.
3. **Beneath a stack with no limit, `place_anywhere` can fail where the ticket says to take the hint.** In a default map, place four pages at 0x40_0000, and a page of stack at 0x7fff_ffff_f000 with that address as its room. Placing 6 GB anywhere, with a hint of 0x8000_0000 and a window from 0x1_0000 to 0x7fff_ffff_ffff, gives `:no_space`, though nearly 128 TB is free. The ticket's rule gives 0x8000_0000, and rule 10 in NOTES.md forbids that. This is the first open question.
4. **Many aligned placements take minutes.** In a default map, with that same wide window, placing 65,536 single pages anywhere with an alignment of 0x1_0000 took 164 s, 20,000 took 13 s, and 10,000 took 3 s. With no alignment, 65,536 regions took 25 ms. A guest that aligns every mapping to 64 KiB, as Windows programs do, could ask for this. The owner's ticket lets each hole that fails on alignment add time, but here every call leaves one more of them.

Two gaps that the owner has already settled also behave as described: ten forks of a map that once had a million regions, and now has one, took 1.2 GB, and `resize` can grow one stack with no limit into another, which then join.

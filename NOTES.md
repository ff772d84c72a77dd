# Notes

## Open questions
- **May `resize_anywhere` search for longer, to avoid its old pages?** Taken as yes. It used to stop at an overlapping start, and rule 11 now has it look further. So with an alignment, it can reach holes that README.md lists as slow, where it didn't before. The alternative is to give up early and overlap, which breaks that rule.

## Rules that must always hold
1. An address belongs to at most one region, and a call changes only the addresses that it names or chooses.
2. Neighboring regions are joined exactly when their permissions match and their sources continue without a break.
3. Splitting, joining, protecting, resizing or moving a region never changes which source byte each of its bytes shows.
4. A stack never grows into the guard gap above another region.
5. A fault is given the page that belongs at its address if the permissions allow the access, and otherwise the true reason why not.
6. A call that is rejected, or a fault that is refused, changes nothing.
7. The tree stays balanced, so a fault is quick however many regions there are, and whatever order they came in.
8. No address, size, window, alignment or hint makes a call on a map panic or run forever, since an emulator passes them on from its guest.
9. No page that a `resize` adds lies within the guard gap beneath a stack that's the next region above it, unless it's a page of that same stack.
10. `place_anywhere` and `resize_anywhere` never take a stack's room, even for a hint. After one, every fault that would have extended a stack still extends it by the same pages, and a stack just placed has the space to grow to its limit.
11. Unless it takes a hint, a search gives the highest or lowest start that fits, and fails for space only if none does, whatever calls came before. But a run that `resize_anywhere` moves takes the highest or lowest that doesn't overlap its old pages, and overlaps them only if every start that fits would.
12. A hint is taken exactly when its start fits, just as that call's search would judge it. A call that passes over its hint answers just as it would with none. So whatever the hint, `find` and `place_anywhere` only give a start that fits, and never give different starts, except for a stack.
13. Filling an empty map by `place_anywhere`, with zeros of any sizes, at any one alignment and in either direction, takes a few microseconds a call at most, however many came before.

## Other rules
- A size of zero is rejected, even as `resize`'s new size, and a size is never rounded up to a page.
- A call that is wrong in several ways reports a bad address or size first, and an unmapped page before an occupied one. `resize` reports `:guard_gap` after all of those, and before `:offset_overflow`.
- A file offset or a stack's room needn't be a multiple of the page size. A call is rejected if some byte's offset or room wouldn't fit in 64 bits.
- `protect`, `resize`, `resize_anywhere` and `move` may span several regions, but are rejected if any page that they name is unmapped.
- A stack's limit moves with it, and any piece of a stack with a hole beneath it can grow, down to that limit or to the guard gap above the next region.
- In a hole, the limit is looked at first, then the guard gap, and then the permissions.

The owner has settled these:
- A stack is a source of its own. It shows zeros, but never joins a region of zeros.
- Every region has a guard gap above it that a stack won't grow into, by a fault or a `resize`, even one with no permissions or a lower piece of the same stack. So a fault doesn't refill a small hole in a stack.
- Stacks with the same limit are one stack, even those with no limit.
- Stacks have no lowest address besides their own limit.
- A hint may not take a stack's room, even beneath a stack with no limit, where that can mean `:no_space`.
- A plain `resize` may take all of a stack's room, and README.md has to say how to grow a heap without that.
- A fault past the end of a file is the caller's to judge. The map doesn't know how long a file is, and yields the offset.
- A map doesn't limit its regions or give memory back, and README.md has to say what that costs.

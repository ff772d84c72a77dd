# Notes

## Open questions
- **Is a stack the same source as zeros?** Taken as no. A stack shows zeros, but it is a source of its own, since a heap that joined one would either start to grow down or stop the stack from growing. Two pieces of stack continue each other when they would stop growing at the same address.
- **Does the guard gap bind anything but a stack's growth?** Taken as no. Callers choose their addresses, so they may place or move a region anywhere that is free, and grow one that isn't a stack right up to a stack. An overrun of that stack then lands in its neighbor, and isn't refused. The alternative is for `resize` to keep the gap from below too, as Linux's `brk` does.
- **Does every region have a guard gap above it?** Taken as yes, since SPEC.md says "never". That includes a lower piece of the same stack, so a fault doesn't refill a small hole in a stack. Linux leaves out regions with no permissions, and other stacks.
- **May a stack grow down to address 0?** Taken as yes, if it has the room and nothing is mapped below it, so a null pointer can extend a stack. The alternative is a lowest address for stacks, like Linux's `mmap_min_addr`.
- **What does a fault past the end of a file mean?** The map doesn't know how long a file is, so it yields the offset, and the caller decides.
- **Should a map limit its regions, or give memory back?** Taken as no, since SPEC.md gives no limit. A map, and each copy of it, keeps the memory of the most regions that it ever had. The alternatives are a limit that the caller sets, like Linux's `max_map_count`, which needs a new error, and rebuilding a tree that's mostly vacant, which makes an occasional removal slow.

## Rules that must always hold
1. An address belongs to at most one region, and a call changes only the addresses that it names.
2. Neighboring regions are joined exactly when their permissions match and their sources continue without a break.
3. Splitting, joining, protecting, resizing or moving a region never changes which source byte each of its bytes shows.
4. A stack never grows into the guard gap above another region.
5. A fault is given the page that belongs at its address if the permissions allow the access, and otherwise the true reason why not.
6. A call that is rejected, or a fault that is refused, changes nothing.
7. The tree stays balanced, so a fault is quick however many regions there are, and whatever order they came in.
8. No address or size makes a call on a map panic or run forever, since an emulator passes them on from its guest.

## Other rules
- A size of zero is rejected, even as `resize`'s new size, and a size is never rounded up to a page.
- A call that is wrong in several ways reports a bad address or size first, and an unmapped page before an occupied one.
- A file offset or a stack's room needn't be a multiple of the page size. A call is rejected if some byte's offset or room wouldn't fit in 64 bits.
- `protect`, `resize` and `move` may span several regions, but are rejected if any page that they name is unmapped.
- `resize` rejects growing a stack upward if a new page would be in the guard gap above the region below it. Another piece of the same stack counts as such a region.
- A stack's limit moves with it, and any piece of a stack with a hole beneath it can grow, down to that limit or to the guard gap above the next region.
- In a hole, the limit is looked at first, then the guard gap, and then the permissions.

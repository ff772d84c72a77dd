# Notes

## Open questions
None.

## Rules that must always hold
1. An address belongs to at most one region. A call changes only the addresses that it names or chooses, and one that is rejected, or a fault that is refused, changes nothing.
2. Neighboring regions are joined exactly when their permissions match and their sources continue without a break.
3. Splitting, joining, protecting, resizing or moving a region never changes which source byte each of its bytes shows.
4. A fault is given the page that belongs at its address if the permissions allow the access, and otherwise the true reason why not.
5. Growing keeps the guard gaps. A stack never grows into the gap above another region. No page that a `resize` adds lies within the gap beneath a stack that's the next region above it, unless it's a page of that same stack.
6. `place_anywhere` and `resize_anywhere` never take a stack's room, even for a hint. After one, every fault that would have extended a stack still extends it by the same pages, and a stack just placed has the space to grow to its limit.
7. A search only gives a start that fits, and fails for space only if none does, whatever calls came before. It takes a hint exactly when the hint's start fits, and otherwise gives the highest or lowest start, as it would with none. So `find` and `place_anywhere` agree, except for a stack. A run that `resize_anywhere` moves takes the highest or lowest start that doesn't overlap its old pages, even if that means a longer search, and overlaps them only if every start that fits would.
8. The tree stays balanced, so a fault is quick however many regions there are, and whatever order they came in. Filling an empty map by `place_anywhere`, with zeros of any sizes, at any one alignment and in either direction, takes a few microseconds a call at most, however many came before.
9. No address, size, window, alignment or hint makes a call on a map panic or run forever, since an emulator passes them on from its guest.

## Other rules
- A file offset or a stack's room needn't be a multiple of the page size.
- A stack shows zeros, but never joins a region of zeros.
- A stack's limit moves with it, and any piece of a stack can grow down into a hole beneath it.
- For a fault in a hole, the stack's limit is looked at first, then the guard gap, and then the permissions.

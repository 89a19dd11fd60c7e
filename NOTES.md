# Notes

## Rules that must always hold
1. Every pass sees exactly my original attribute bytes at every triangle corner, and two vertices merge for it if, and only if, all the attributes that it reads are equal. That holds in a plan and in a compact plan. It also holds when I draw with an index buffer, which is the pass's triangle list, with exactly one index of the size that I'm told for each corner.
2. No layout that I'm given breaks my device's limits, and nor do the sets of a compact plan together.
3. If I'm told that a layout is the best, no other fetches fewer bytes, or as few with fewer bindings. If I'm told that none fits, none does.
4. A malformed mesh, pass or limit is refused with a reason, and doesn't crash my program.
5. If my device would let each attribute have its own buffer, or would take them all in one, I get a plan however few steps I allow, unless it's too large to count, to fit in memory or to fit a budget that I gave.
6. No compact plan is larger than my budget, and a larger budget never gives more total traffic. A budget that holds the plan for all my passes gets a result with no more traffic than that plan's, unless the numbers are too large to count.
7. The size and traffic that I'm told are those of the buffers and triangle lists that I'm given.
8. Asking for an index buffer never fails, and no two-byte index is 65,535, which some devices reserve.
9. The order of my passes never decides which of them may have a set of their own.
10. The same input always gives the same result. No search goes by the clock.

## Other rules
- Values are equal only if their bytes are, so 0.0 and -0.0 stay apart, and identical NaNs merge.
- Triangles keep their order and winding, and one that merging collapses is kept.
- Within a buffer, attributes go in order of alignment, strictest first, and then in the mesh's order. An alignment below the device's `offset_alignment` counts as that.
- A pass may read nothing, name an attribute twice, or share another pass's name. One with 0 `draws` still gets bindings within the limits.
- Alignments have to be powers of two, and an attribute's size a positive multiple of its alignment. Attributes need distinct names, and a mesh with vertices needs at least one.
- A mesh is refused with `:too_many_bytes` if an Int couldn't count the bytes in one of its buffers, or the bytes or bindings of the worst layout.

## Other rules of `plan_compact`
- A family's size, which breaks ties, counts each attribute that it reads once, without padding.
- A set doesn't have `is_optimal`, since it may have been planned with fewer buffers than the device allows.
- The mesh, the passes and the limits are checked before the line size. A negative budget isn't malformed, but every result is over it.
- It fails with `:too_many_bytes`, whatever the budget, if `plan` would for some set, or if an Int couldn't count the size or traffic of some set or result that it compares, even one that wouldn't have been chosen.

# Notes

## Rules that must always hold
1. Every pass sees exactly my original attribute bytes at every triangle corner.
2. Two vertices merge for a pass only when all the attributes that it reads are equal.
3. Vertices that a pass can't tell apart always merge for it.
4. No layout that I'm given breaks my device's limits.
5. If I'm told that a layout is the best, no other fetches fewer bytes, or as few with fewer bindings. If I'm told that none fits, none does.
6. A malformed mesh, pass or limit is refused with a reason, and doesn't crash my program.
7. If my device would let each attribute have its own buffer, or would take them all in one, I get a plan however few steps I allow, unless it's too large to count, to fit in memory or to fit a budget that I gave.
8. No compact plan is larger than my budget, and a larger budget never gives more total traffic.
9. Rules 1 to 3 hold for every pass of a compact plan, and its sets together keep my device's limits.
10. The size and traffic that I'm told are those of the buffers and triangle lists that I'm given.
11. An index buffer has exactly one index for each triangle corner, and each is of the size that I'm told. It's the pass's triangle list, so rules 1 to 3 hold when I draw with it.
12. No two-byte index is 65,535, which some devices reserve.
13. Asking for an index buffer never fails.
14. The order of my passes never decides which of them may have a set of their own.
15. The same input always gives the same result. No search goes by the clock.
16. A budget that holds the plan for all my passes gets a result with no more traffic, unless the numbers are too large to count.

## Other rules
- `max_bindings` limits the buffers that one pass binds, and `max_buffers` those of the whole mesh, in all of its sets together.
- `plan` stores each attribute once, counts fetched bytes without cache lines, and has no limit on its size. If its search stops, its layout is used as it is.
- Values are equal only if their bytes are, so 0.0 and -0.0 stay apart, and identical NaNs merge.
- Attributes that no pass reads, and vertices that no triangle uses, aren't stored.
- All buffers of a plan, or of one set of a compact plan, hold the same vertices, in the order that the triangles first use them. A pass refers to the first of those that look the same to it.
- Triangles keep their order and winding, and one that merging collapses is kept.
- A pass gets two-byte indexes if all of its indexes are below 65,535, as they are if it has no triangles, and otherwise four-byte indexes.
- Index buffers don't count toward a budget, a size or any traffic, and don't affect the choice of a layout or of sets.
- Padding bytes are zero. Within a buffer, attributes go in order of alignment, strictest first, and then in the mesh's order. An alignment below the device's `offset_alignment` counts as that.
- The layout depends on a mesh's vertex counts, so two meshes with the same attributes and passes may get different ones.
- A pass may read nothing, name an attribute twice, or share another pass's name. One with 0 `draws` gets bindings within the limits, but its bytes don't count.
- Alignments have to be powers of two, and an attribute's size a positive multiple of its alignment. Attributes need distinct names, and a mesh with vertices needs at least one.
- A mesh is refused with `:too_many_bytes` if an Int couldn't count the bytes in one of its buffers, or the bytes or bindings of the worst layout.

## Other rules of `plan_compact`
- With no `max_steps`, a set's search that finds nothing within its ration doesn't go on. Only the one for all the passes, with the device's limits, does.
- A group's size, which breaks ties, counts each attribute that it reads once, without padding.
- A set doesn't have `is_optimal`, since it may have been planned with fewer buffers than the device allows.
- The mesh, the passes and the limits are checked before the line size. A negative budget isn't malformed, but every result is over it.
- It fails with `:too_many_bytes`, whatever the budget, if `plan` would for some set, or if an Int couldn't count the size or traffic of some set or result that it compares, even one that wouldn't have been chosen.

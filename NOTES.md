# Notes

## Open questions
- **Does the device's limit on buffers count one pass's, or the whole mesh's?** Graphics APIs limit what one draw binds, and engines often limit a mesh's streams. `Limits` has both: `max_bindings`, and an optional `max_buffers`.
- **May an attribute be stored twice?** The spec says that attributes are divided among buffers, so each is in one buffer. A second copy of the positions could save fetches on a device that binds very few buffers, but would cost memory.
- **How are fetched bytes counted?** Each time a pass is drawn, it fetches the whole stride of each buffer that it binds, once for each distinct vertex in its triangle list. Cache lines and vertex cache misses aren't modeled.
- **Should a plan's size have a limit?** There's none, so a device whose `stride_alignment` is 2^31 can make a 12 MB mesh ask for petabytes, and the caller's program then stops for lack of memory. No real device is like that, but limits that come from an untrusted file could be. A `max_bytes` option would refuse such a plan.
- **Is a stopped search's layout good enough?** The spec asks for few bytes, and not the fewest. With some 30 attributes, or very many passes, the search may stop with a layout that isn't the best, and only `is_optimal` tells the caller. Moving one attribute at a time afterward would repair the worst cases, where the plain layout is returned, but gains under 1% at 32 attributes and 8 passes.

## Rules that must always hold
1. Every pass sees exactly my original attribute bytes at every triangle corner.
2. Two vertices merge for a pass only when all the attributes that it reads are equal.
3. Vertices that a pass can't tell apart always merge for it.
4. No layout that I'm given breaks my device's limits.
5. If I'm told that a layout is the best, no other fetches fewer bytes, or as few with fewer bindings. If I'm told that none fits, none does.
6. A malformed mesh, pass or limit is refused with a reason, and doesn't crash my program.
7. If my device would let each attribute have its own buffer, or would take them all in one, I get a plan however few steps I allow, unless it's too large to count or to fit in memory.

## Other rules
- Values are equal only if their bytes are, so 0.0 and -0.0 stay apart, and identical NaNs merge.
- Attributes that no pass reads, and vertices that no triangle uses, aren't stored.
- All buffers hold the same vertices, in the order that the triangles first use them. A pass refers to the first of those that look the same to it.
- Triangles keep their order and winding, and one that merging collapses is kept.
- Padding bytes are zero. Within a buffer, attributes go in order of alignment, strictest first, and then in the mesh's order. An alignment below the device's `offset_alignment` counts as that.
- The layout depends on a mesh's vertex counts, so two meshes with the same attributes and passes may get different ones.
- A pass may read nothing, name an attribute twice, or share another pass's name. One with 0 `draws` gets bindings within the limits, but its bytes don't count.
- Alignments have to be powers of two, and an attribute's size a positive multiple of its alignment. Attributes need distinct names, and a mesh with vertices needs at least one.
- A mesh is refused with `:too_many_bytes` if an Int couldn't count the bytes in one of its buffers, or the bytes or bindings of the worst layout.

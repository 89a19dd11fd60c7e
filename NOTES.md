# Notes

## Open questions
- **Does the device's limit on buffers count one pass's, or the whole mesh's?** Graphics APIs limit what one draw binds, and engines often limit a mesh's streams. `Limits` has both: `max_bindings`, and an optional `max_buffers`.
- **May an attribute be stored twice?** The spec says that attributes are divided among buffers, so each is in one buffer. A second copy of the positions could save fetches on a device that binds very few buffers, but would cost memory.
- **How are fetched bytes counted?** Each time a pass is drawn, it fetches the whole stride of each buffer that it binds, once for each distinct vertex in its triangle list. Cache lines and vertex cache misses aren't modeled.

## Rules that must always hold
1. Every pass sees exactly my original attribute bytes at every triangle corner.
2. Two vertices merge for a pass only when all the attributes that it reads are equal.
3. Vertices that a pass can't tell apart always merge for it.
4. No layout that I'm given breaks my device's limits.
5. If I'm told that a layout is the best, no other fetches fewer bytes. If I'm told that none fits, none does.
6. A malformed mesh, pass or limit is refused with a reason, and doesn't crash my program.

## Other rules

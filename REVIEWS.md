# Reviews

## 2027-01-08: the whole package, at a98cc11
**No bug found.** Three gaps that README.md or NOTES.md already name could hurt a user, and are listed below.

### What I tried
I called the built package from a program that isn't committed, and compared it with models written separately in Python.
- 20,000 drawn calls of `plan`, against trying every division of up to seven attributes. They had ties, empty meshes, odd names, alignments up to 16, and draws and limits from 0 to 2^32 - 1. I checked every byte, binding, index and verdict.
- 1,000 drawn inputs to `plan_compact`, with up to nine passes, stopped searches, and budgets at and just below a result's size. The choice, the figures and the refusals all matched.
- Index buffers at 65,534 to 65,537 vertices, and on flat-shaded meshes.
- Nearly 5,000 inputs built from a layout that's known to fit. Some got `:out_of_steps` (see 3), and none was said to be impossible.
- Times: 1.5 million patterned values, 3,000 attributes, 32 morph targets, and 1,000 passes. Fighters of 100,000 triangles, nine attributes and six passes took under 1.5 s.
- Huge strides, and line sizes that are huge or malformed. Nothing panicked.

### For the owner to decide
Unless it says otherwise, the device has 8 bindings, strides up to 2,048, both alignments 4, and no limit on a mesh's buffers.

1. **A flat-shaded fighter's shadow pass doesn't get two-byte indexes.** This is the open question in NOTES.md. Its example there looks rare, but it happens on ordinary flat-shaded meshes from about 22,000 triangles.
   - Input: a grid of 224 by 224 squares (100,352 triangles), with a vertex for each corner and a different normal for each triangle. Shadow reads position, and color reads position and normal.
   - The ticket asks for two-byte indexes for shadow, which uses 50,625 vertices. That would be 602,112 bytes.
   - `plan` gives it four-byte indexes, 1,204,224 bytes, since its largest index is 301,052. They draw the right triangles. With 105 by 105 squares, it gets four bytes for just 11,236 vertices. `plan_compact` gives it two, if it gets a set of its own.
2. **`plan_compact` can take minutes on fewer attributes than README.md warns of.** That gives 1.3 s for 16 attributes, and warns of 32. But many passes slow it down too.
   - Input: one triangle of three different vertices, and a budget of 1,000,000. Attribute i has size 4 * (1 + i % 4) and alignment 4. Pass j has 1 draw, and reads attribute i if bit 8 + i of (j + 1) * 2654435761 is set. Both count from 0.
   - With 16 attributes and 100 passes, it took 210 s, where `plan` took 0.4 s. With `max_steps` at 100,000, it took 4 s, for 6% more traffic.
   - With 20 attributes and 30 passes, it took 149 s, where `plan` took 0.3 s. With `max_steps` at 100,000, it took 2 s, for 2% less traffic.
   - I didn't count this as a bug, since the ticket gives each search the whole step limit, and these passes read at random. Six passes that read as a game's would took at most 3 s, even with 73 attributes.
3. **With its default steps, `plan` can refuse a mesh that fits,** if the device has few bindings and short strides. It says so truthfully, with `:out_of_steps`. Among the inputs that were built to fit, I saw that for about 1 in 100 of those with 32 to 48 attributes, some with strides 25% longer than that layout needs, and for none with 24 or fewer.
   - Input: one triangle of three different vertices, 31 attributes sized as in 2, and a device with 2 bindings and strides up to 128. Five passes, with 1 draw each, read these attributes:
     - 7 8 9 10 11 12 15 19 20 21 22 23 25 26 28
     - 1 2 5 7 11 12 15 17 22 24 25 26 27 29
     - 1 7 9 11 13 15 19 20 21 23 24 26
     - 1 3 4 5 6 7 11 13 15 17 24 25 26 29
     - 0 1 4 6 7 11 13 15 16 17 24 25 26 27 29
   - `plan` fails with `:out_of_steps(10000000)`. With ten times the steps, it gives the best layout in 0.3 s.

## 2027-01-08: a second look, at bbe7b94
**Two bugs found.** I found no wrong plan, byte or figure.

### Bugs
1. **A program that uses the package can't be released.**
   - Input: `stet new game tool`, with its src/ and test/ emptied. Add the package as README.md says, by `stet add PATH/TO/THIS/FOLDER game/vertexstreams`. Put README.md's first example in src/main.stet, and run `stet check --fix` and then `stet release`. This was stet 20270105-b000e3838.
   - It should write out/main. SPEC.md asks for a package that other programs import, a release is how they ship, and the example has no claim of its own.
   - It fails after about a minute, and builds nothing: `release: FAILED: the claim at deps/game.vertexstreams/src/proofs/totals.stet:204 isn't proved`. It says that the search reached its limit, and that 84 more claims are held up. `stet prove` fails on that claim too, even with `--fresh --thorough`.
   - It failed every time: on a second try, under the name acme/vertexstreams, from the tar that `stet publish` writes, with this project's proofs/found/ copied in, and for a program that also calls `plan_compact`.
   - The gate doesn't see it. The package's own `stet release` passes, and so does `stet prove deps` in a caller. `stet build` works, and the example then prints what README.md shows. The starter releases if it's left as it came.
2. **`plan_compact` takes minutes on a fighter with small, tightly packed attributes and morph targets.** The last review let its slowness pass since a game's passes took at most 3 s, but these are a game's passes.
   - Input: a device with 16 bindings, strides up to 2,048, a stride alignment of 4, an offset alignment of 1, and no limit on a mesh's buffers. The budget is 1,000,000,000. There's one triangle, and every byte of vertex v is v.
   - The attributes, as size/alignment, are position 6/2, joints 4/1, weights 4/1, normal 3/1, tangent 4/1, uv 4/2, uv2 4/2, color 3/1 and damage 1/1. Then each of 16 morph targets has a move 6/2 and a turn 3/1, which makes 41.
   - All six passes read position, joints, weights and every move. The first has 4 draws, and the others 1. A pass that reads normal also reads every turn. Besides those, they read:
     - nothing
     - uv
     - normal
     - normal, uv, color
     - normal, uv2, damage
     - normal, tangent, uv, uv2, color, damage
   - It should take seconds. `plan` takes 0.3 s, and so does `plan_compact` with `max_steps` at 10,000, which gives the very same sets and bytes (size 1,392, traffic 4,032). With an offset alignment of 4, the whole search takes under 0.1 s.
   - It took 411 s, and `is_complete` was still false. With 8 morph targets, so 25 attributes, it took 79 s. On a mesh of 9,800 triangles, those were 395 s and 94 s, again for the result that 10,000 steps give. I ran three at a time on four cores.
   - Other devices do it too. With 8 bindings, a stride alignment of 16 and an offset alignment of 4, it took 36 s for 8 morph targets and 174 s for 52.
   - README.md does say that it can take minutes, and the ticket gives each search the whole step limit. I count it all the same, since the input is ordinary, the minutes gained nothing, and README.md's examples of slow input don't suggest it.

### For the owner to decide
The last review's gaps still stand. This one is as README.md and the ticket for `plan_compact` say, but it could surprise a user.

1. **With seven passes or more, their order decides whether there's a plan, and how good it is.** `draws` is 1 unless it's given, so ties are common, and the last passes have to share a set.
   - Input: one triangle of three different vertices, attributes a, b and c of size 4, a budget of 1,000, and a device with 1 binding, strides up to 8 and both alignments 4. Five passes read b, the sixth a and b, and the seventh b and c. It fails with `:no_layout_found`, whatever the steps. With the last two passes put first, it gives a plan of 48 bytes.
   - On a flat-shaded mesh of 20,000 triangles, with six color passes and an ample budget, a shadow pass's traffic is 122,432 if it's listed first, and 720,000 if it's last.

### What I tried
I added the package to programs that aren't committed, as a user would, and looked where the last review didn't.
- Building, proving and releasing those programs. Both of README.md's examples print what it shows.
- 1,500 drawn inputs to `plan_compact`, each in ten forms: as drawn, with attributes or passes reordered, with an unread attribute, unused vertices, every triangle twice, three times the draws, or one of three limits loosened. I checked each result's corners through its index buffers, and recounted its size, traffic and `fetched_bytes`. No change that shouldn't matter altered the traffic or the refusal. A longer `max_stride` once gave 11% more traffic, which the rules allow, since a set's layout is chosen by fetched bytes.
- Fighters of 9 to 113 attributes, in floats and in small formats, on seven devices. That found bug 2.
- A search for the slowest nine attributes and six passes on one triangle. The worst took 0.24 s.
- 100,000 triangles whose values collide in the hash table, in all nine attributes: 1.0 s for `plan` and 1.4 s for `plan_compact`.
- 6 million vertices of nine attributes: 4 s and 15 s, and 4.3 GB for both together. 1,000 triangles in a pool of 3 million vertices: 1.4 s and 2.4 s.
- Sixteen calls from concurrent tasks, the least and greatest budgets, and limits of 0.

# Reviews

## 2027-01-08: the whole package, at a98cc11
**No bug found.** Three gaps that README.md or NOTES.md already name could hurt a user, and are listed below.

### What I tried
I called the built package from a program that isn't committed, and compared it with models written separately in Python.
- 20,000 drawn calls of `plan`, against trying every division of up to seven attributes. They had ties, empty meshes, odd names, alignments up to 16, and draws and limits from 0 to 2^32 - 1. I checked every byte, binding, index and verdict.
- 1,000 drawn inputs to `plan_compact`, with up to nine passes, stopped searches, and budgets at and just below a result's size. The choice, the figures and the refusals all matched.
- Index buffers at 65,534 to 65,537 vertices, and on flat-shaded meshes.
- Nearly 5,000 inputs built from a layout that's known to fit. Some got `:out_of_steps` (see 3), and none was said to be impossible.
- Times: 1.5 million patterned values, 3,000 attributes, 32 morph targets, and 1,000 passes. Fighters of 100,000 triangles, nine attributes and six passes took under 1.5 s.
- Huge strides, and line sizes that are huge or malformed. Nothing panicked.

### For the owner to decide
Unless it says otherwise, the device has 8 bindings, strides up to 2,048, both alignments 4, and no limit on a mesh's buffers.

1. **A flat-shaded fighter's shadow pass doesn't get two-byte indexes.** This is the open question in NOTES.md. Its example there looks rare, but it happens on ordinary flat-shaded meshes from about 22,000 triangles.
   - Input: a grid of 224 by 224 squares (100,352 triangles), with a vertex for each corner and a different normal for each triangle. Shadow reads position, and color reads position and normal.
   - The ticket asks for two-byte indexes for shadow, which uses 50,625 vertices. That would be 602,112 bytes.
   - `plan` gives it four-byte indexes, 1,204,224 bytes, since its largest index is 301,052. They draw the right triangles. With 105 by 105 squares, it gets four bytes for just 11,236 vertices. `plan_compact` gives it two, if it gets a set of its own.
2. **`plan_compact` can take minutes on fewer attributes than README.md warns of.** That gives 1.3 s for 16 attributes, and warns of 32. But many passes slow it down too.
   - Input: one triangle of three different vertices, and a budget of 1,000,000. Attribute i has size 4 * (1 + i % 4) and alignment 4. Pass j has 1 draw, and reads attribute i if bit 8 + i of (j + 1) * 2654435761 is set. Both count from 0.
   - With 16 attributes and 100 passes, it took 210 s, where `plan` took 0.4 s. With `max_steps` at 100,000, it took 4 s, for 6% more traffic.
   - With 20 attributes and 30 passes, it took 149 s, where `plan` took 0.3 s. With `max_steps` at 100,000, it took 2 s, for 2% less traffic.
   - I didn't count this as a bug, since the ticket gives each search the whole step limit, and these passes read at random. Six passes that read as a game's would took at most 3 s, even with 73 attributes.
3. **With its default steps, `plan` can refuse a mesh that fits,** if the device has few bindings and short strides. It says so truthfully, with `:out_of_steps`. Among the inputs that were built to fit, I saw that for about 1 in 100 of those with 32 to 48 attributes, some with strides 25% longer than that layout needs, and for none with 24 or fewer.
   - Input: one triangle of three different vertices, 31 attributes sized as in 2, and a device with 2 bindings and strides up to 128. Five passes, with 1 draw each, read these attributes:
     - 7 8 9 10 11 12 15 19 20 21 22 23 25 26 28
     - 1 2 5 7 11 12 15 17 22 24 25 26 27 29
     - 1 7 9 11 13 15 19 20 21 23 24 26
     - 1 3 4 5 6 7 11 13 15 17 24 25 26 29
     - 0 1 4 6 7 11 13 15 16 17 24 25 26 27 29
   - `plan` fails with `:out_of_steps(10000000)`. With ten times the steps, it gives the best layout in 0.3 s.

# vertexstreams
This Stet package packs a mesh's vertices into GPU buffers so that each pass that draws the mesh fetches few bytes.

A game draws the same mesh in several passes, and they need different things from each vertex. A color pass may read its position, normal and texture coordinates, while a shadow pass reads only its position. If all of those attributes are interleaved in one buffer, the shadow pass fetches bytes that it never uses. A buffer for each attribute would cure that, but a device can bind only so many buffers, and may pad each of them. The shadow pass can also draw fewer vertices, since two that differ only in their normals look the same to it.

You give the package a mesh, its passes and your device's limits. It chooses which attributes share a buffer, and returns the packed buffers. Each pass gets its own bindings, and its own triangle list, which merges the vertices that the pass can't tell apart.

There are two ways to call it.
- **Start with `plan`.** It stores each attribute once, in buffers that all the passes share, and usually takes milliseconds.
- **Choose `plan_compact` to spend memory on quicker draws.** It counts cache lines, and can give a pass its own compact copy of the vertices, within a budget that you set. That helps most when a pass merges many vertices, as the shadow pass of a flat-shaded mesh does. It can also fit some devices that `plan` can't, but it may take seconds.

## Planning a mesh
In your program's folder, add the package with `stet add PATH/TO/THIS/FOLDER game/vertexstreams`. Put this example in src/main.stet, and run it with `stet run`.

```stet
import game/vertexstreams { Attribute, Limits, Mesh, Pass }

fn main() {
  // A square made of two triangles in different shades.
  positions: List<u8> = [0, 0, 1, 0, 0, 1, 0, 1, 1, 0, 1, 1]
  mesh = Mesh {
    vertex_count: 6,
    attributes: [
      Attribute { name: "position", size: 2, alignment: 1, bytes: positions },
      Attribute { name: "shade", size: 1, alignment: 1, bytes: [7, 7, 7, 9, 9, 9] },
    ],
    triangles: [0, 1, 2, 3, 4, 5],
  }

  passes = [
    Pass { name: "shadow", reads: ["position"], draws: 4 },
    Pass { name: "color", reads: ["position", "shade"] },
  ]

  limits = Limits { max_bindings: 8, max_stride: 2048, stride_alignment: 4, offset_alignment: 4 }
  plan = vertexstreams.plan(mesh, passes, limits)
  for pass in plan.passes {
    Console.print("{pass.name} draws {pass.triangles} and fetches {pass.fetched_bytes()} bytes")

    indexes = pass.index_buffer()
    Console.print("  with {indexes.index_size}-byte indexes: {indexes.bytes.map(byte => Int(byte))}")
  }
}
```
```text
shadow draws [0, 1, 2, 2, 1, 5] and fetches 16 bytes
  with 2-byte indexes: [0, 0, 1, 0, 2, 0, 2, 0, 1, 0, 5, 0]
color draws [0, 1, 2, 3, 4, 5] and fetches 48 bytes
  with 2-byte indexes: [0, 0, 1, 0, 2, 0, 3, 0, 4, 0, 5, 0]
```

An attribute's `size` is the bytes in one value, and its `alignment` is the bytes in one component, so three floats are 12 and 4. A pass's `draws` says how often it's drawn, and is 1 if you leave it out. A device's `max_bindings` limits the buffers that one pass binds, and its optional `max_buffers` limits those of the whole mesh. A buffer's stride is the bytes from one vertex to the next.

To draw, upload the `bytes` of each of `plan.buffers` once. Then do this for each pass:
1. Bind the `buffer` of each of its `bindings`, with that binding's `stride`.
2. Declare each of the binding's `fields` at its `offset`.
3. Upload the `bytes` of the pass's `index_buffer()`, tell the device its `index_size`, and draw.

`plan` fails with a [Problem](src/problem.stet) if its input is malformed or it finds no layout that fits. The types are described in [src/inputs.stet](src/inputs.stet) and [src/outputs.stet](src/outputs.stet), and [NOTES.md](NOTES.md) has the finer rules. For a larger example, run `stet run demo/main.stet` in this folder, which plans a fighter for three devices.

### How the layout is chosen
A layout says which attributes share a buffer. A pass costs its `draws`, times its distinct vertices, times the strides of the buffers that it binds. The planner searches for the layout with the lowest total, and among those for the fewest bindings. So two meshes with the same attributes and passes may get different layouts, but the same input always gives the same plan.

The search starts from a plain layout, which puts each attribute, from the largest down, in the first buffer that can take it. On a hard input, it [may stop early](#limits-on-steps-and-time).

## Spending a memory budget
In a plan, all passes share the buffers, so a pass's merged vertices lie scattered through them, and it touches more cache lines than its `fetched_bytes` suggests. `plan_compact` divides the passes into sets, and gives each set its own vertices, if a budget in bytes allows. This program plans the same square within 64 bytes.

```stet
import game/vertexstreams { Attribute, Limits, Mesh, Pass }

fn main() {
  // A square made of two triangles in different shades.
  positions: List<u8> = [0, 0, 1, 0, 0, 1, 0, 1, 1, 0, 1, 1]
  mesh = Mesh {
    vertex_count: 6,
    attributes: [
      Attribute { name: "position", size: 2, alignment: 1, bytes: positions },
      Attribute { name: "shade", size: 1, alignment: 1, bytes: [7, 7, 7, 9, 9, 9] },
    ],
    triangles: [0, 1, 2, 3, 4, 5],
  }

  passes = [
    Pass { name: "shadow", reads: ["position"], draws: 4 },
    Pass { name: "color", reads: ["position", "shade"] },
  ]

  limits = Limits { max_bindings: 8, max_stride: 2048, stride_alignment: 4, offset_alignment: 4 }
  plan = vertexstreams.plan_compact(mesh, passes, limits, budget: 64, line_size: 8)
  for place in plan.passes {
    pass = plan.sets[place.set].passes[place.index]
    Console.print("{pass.name}: set {place.set}, {pass.triangles}, {place.traffic} bytes a draw")
  }

  Console.print("{plan.size} bytes stored, {plan.total_traffic} bytes of traffic")
}
```
```text
shadow: set 0, [0, 1, 2, 2, 1, 3], 16 bytes a draw
color: set 1, [0, 1, 2, 3, 4, 5], 48 bytes a draw
64 bytes stored, 112 bytes of traffic
```

With a budget of 48 to 63, the passes share one set, and the traffic is 144. With less, it fails with `:over_budget(48)`, which gives the smallest budget that would do. `line_size` is the bytes in a cache line, and is 64 if you leave it out.

To draw, upload every set's `buffers` and each pass's `index_buffer()`. A pass's bindings and indexes refer to the buffers of its own set.

- **A set** is exactly what `plan` gives for its passes alone, with the device's limits or a lower `max_buffers`. Its search may have [fewer steps](#limits-on-steps-and-time) than `plan`'s default. Sets come in the order of their first pass.
- **The size** is the bytes in all the vertex buffers. Triangle lists and index buffers don't count, here or in the traffic.
- **A draw's traffic** is the line size times the different lines that it touches. Every buffer starts on a new line. In each buffer that it binds, a draw touches every line that overlaps the stride of a vertex that it uses. The total weighs each pass by its `draws`.
- **The choice** is the lowest total traffic among the results that are within the budget, and whose sets together keep to `max_buffers`. Ties go to the smaller size, then fewer sets, then fewer buffers. The same input always gives the same result.
- **With up to six passes,** every division is considered. `is_complete` is true if there are at most six passes and no search ran out of steps.
- **With more,** those that read the same attributes move together, as a family with the sum of their `draws`. With up to six families, every division of them is considered. Otherwise the five with the most draws move freely, and the others stay together. A tie goes to the family whose attributes' sizes add up to less, and then to the one that reads the first attribute, in the mesh's order, that only one of them reads. So the order of your passes doesn't decide which may have a set of their own.
- **If nothing fits the device,** it fails with `:no_layout_fits` if the search was complete, and otherwise with `:no_layout_found`. It also refuses malformed input, a line size that isn't a power of two, and numbers too large to count. No buffer is filled until a result has been chosen.

## Index buffers
`index_buffer()` gives a pass's `triangles` in their order, each index an unsigned number with its lowest byte first, with no header or padding. It works on the passes of `plan` and of `plan_compact`, and never fails. It makes the bytes each time that you ask, which takes about 0.5 ms for 100,000 triangles.

The `index_size` is 2 if all of the pass's indexes are below 65,535, a value that some devices reserve, and otherwise 4. Each pass is judged by itself, so one plan may have both sizes.
- If its plan or set stores at most 65,535 vertices, a pass gets two-byte indexes.
- If a pass uses more than 65,535 vertices, it gets four-byte indexes.
- Otherwise it may get either, so **go by `index_size`, and not by `vertex_count`.** Its indexes number the vertices that are stored for all the passes, so a pass that uses only four may still have the index 89,999.

That's usual for the shadow pass of a large flat-shaded mesh, which stores a vertex for each corner: from about 22,000 triangles, shadow gets four-byte indexes however few vertices it uses. A set of its own from `plan_compact` can cure it, since its indexes then number only its own vertices.

## Limits on steps and time
A search for a layout is limited by a count of steps, and never by the clock. A step tries one attribute in one buffer. `plan` makes one search. `plan_compact` searches up to 63 sets, each with every limit on buffers that could matter.

Both take `max_steps` as an optional last argument. **If you give it, every search gets that many steps,** so a large one can make `plan_compact` take minutes. If you leave it out, these limits apply.
- **`plan` gets 10,000,000 steps,** which is `default_max_steps`. If those find no layout at all, you get the answer for a limit of 100,000,000, which can take eleven times as long.
- **`plan_compact` makes that same search** for all the passes with the device's limits. So a budget that holds `plan`'s buffers gets a result with no more traffic, unless the numbers are too large to count.
- **Each of its other searches gets a ration,** and doesn't go on if that finds nothing. The ration is 4,000,000 steps, divided by the number of attributes that any pass reads and by the number of passes, and rounded down. That's enough to finish every search for up to nine attributes and six passes.

A search whose steps run out uses the best layout so far. `plan` then sets `is_optimal` to false, and `plan_compact` sets `is_complete` to false. If the plain layout didn't fit and no other was found, `plan` fails with `:out_of_steps`. If that leaves `plan_compact` with no result, it fails with `:no_layout_found`. **So a mesh that fits a tight device may still be refused,** and a larger `max_steps` may then find its layout.

These times are for one core and no `max_steps`. They're from [test/large.stet](test/large.stet) and [test/compact_time.stet](test/compact_time.stet).

| Input to `plan` | Time | Search |
|-|-|-|
| 100,000 triangles, 6 attributes, 4 passes | 7 ms | finished |
| The same with 2 million triangles | 0.2 s | finished |
| The same with no shared vertices, so 6 million of them | 0.4 s | finished |
| 16 attributes, read at random by 6 passes | 2 ms | finished |
| 32 attributes, read at random by 8 passes | 0.15 s | stopped |

| Input to `plan_compact` | Time |
|-|-|
| A flat-shaded fighter: 100,000 triangles, 9 attributes, 6 passes | 0.5 s |
| The same with random values and triangles, picked to be slow | 1.5 to 2.5 s |
| One triangle, 41 attributes with morph targets, 6 passes | 1.5 s |
| One triangle, 16 attributes, read at random by 100 passes | 1.6 s |

A step takes longer the more passes there are. With 16 to 32 attributes, `plan`'s default steps can take 2 s for 100 passes, and 30 s for 1,000. `plan_compact` never takes less time than `plan` does. If several passes read the same attributes, it's quicker to plan them as one, with the sum of their `draws`.

## What's proved
These rules hold for every input, and none of them depends on the package testing its own answer. Most are claims in [vertexstreams.stet](vertexstreams.stet).

**Every result of `plan`** keeps these rules, which [src/rules.stet](src/rules.stet) states exactly.
- Following a pass's bindings from any triangle corner gives exactly that corner's original bytes. A pass has a field for each attribute that it reads, and for no other.
- Two corners share an index in a pass if, and only if, all the attributes that it reads are equal. Its `vertex_count` is the number of different indexes, and each index names a stored vertex, even if the pass reads nothing.
- Each buffer is one whole stride for each of the `sources`, and its fields hold that source's bytes. The sources are vertices that the triangles use, in the order of their first use, and any two look different to some pass.
- The plan keeps to `max_stride`, `max_bindings` and `max_buffers`. Every field lies within its stride, and every offset and stride has the alignment that the device and the attribute ask for.

**What `plan` says of other layouts is true.** It's about every layout that stores each attribute once, at any offsets and strides that the device allows. [src/alternatives.stet](src/alternatives.stet) defines those.
- If `is_optimal` is true, no such layout fetches fewer bytes, or as few with fewer bindings over all the passes.
- If `plan` fails with `:no_layout_fits`, there's no such layout.

**`plan` never panics and always ends.** [src/inputs.stet](src/inputs.stet) and [src/refusals.stet](src/refusals.stet) have the exact conditions for these refusals.
- It refuses input as malformed if, and only if, it is.
- It fails with `:too_many_bytes` only if the mesh has over 2^31 vertices, or if a rough count of the bytes that its passes could fetch reaches 2^63.
- Apart from those two cases, it returns a plan whenever the device would let each attribute have a buffer to itself, or would take all those that are read in one buffer. That holds even if `max_steps` is 0. On a tighter device, it may fail with `:out_of_steps` although a layout fits.

**Every result of `plan_compact`** keeps these rules, which [src/compact_rules.stet](src/compact_rules.stet) states exactly.
- Each pass is in exactly one set, at the place that's reported. Each set keeps the four rules above for a result of `plan`, and all the sets' buffers together keep to `max_buffers`.
- Its size, each pass's traffic and the total are those of the buffers, bindings and triangle lists that it has.
- Its size is at most the budget.
- With the same `max_steps`, or with none, any larger budget also gets a result, with no more total traffic. After `:over_budget`, a budget gets a result if, and only if, it's at least the size that was given. Those two are in [proved.stet](proved.stet).

`plan_compact` never panics and always ends. It refuses input as malformed if, and only if, it is. That it finds a result, that it chooses the best, and that it's right when it says `:no_layout_fits` are only tested.

**Every index buffer** keeps these rules, which are the claims on [`index_buffer`](src/outputs.stet).
- It has exactly one index for each triangle corner and no other bytes. Read at its `index_size`, lowest byte first, each is the index that the pass's `triangles` have there.
- Its `index_size` is 2 if all of those are below 65,535, and otherwise 4. No two-byte index is 65,535.
- So `index_size` is 2 if the pass's plan or set stores at most 65,535 vertices, and 4 if the pass uses more than that. This one is in [proved.stet](proved.stet).
- Asking for it never fails or panics, and always ends.

### Where the proofs stop
- They assume that memory doesn't run out. A device with a huge `stride_alignment` can make a small mesh need huge buffers, and the program then stops. `plan_compact` only fills buffers that are within its budget.
- They don't say how long planning takes.
- "Fewer bytes" is by the count in [How the layout is chosen](#how-the-layout-is-chosen), which doesn't model a GPU's caches.

## What's only tested
Tests check each of these, but nothing proves them.
- A layout is found when the attributes need several buffers but can't have one each. That's tested on random cases of up to seven attributes, and of up to 40 where all of them fit loosely in as many buffers as one pass may bind.
- With no limit given, `plan` answers as it would for 10,000,000 steps, or for 100,000,000 if those find nothing. [test/tight.stet](test/tight.stet) tries random meshes that only just fit.
- The search finishes, so that `is_optimal` is true, on random cases of up to seven attributes.
- A layout is usually still good when the steps run out. [test/quality.stet](test/quality.stet) plans 30 random cases of 32 attributes, 8 passes and 4 bindings, and compares each with a layout from simulated annealing. The planner's layouts fetch 4.2% more bytes on average, and 9.2% more at worst. The test fails above 4.5% or 10%. Those aren't bounds: another batch of such cases had one at 16%. With 128 attributes, and 64 passes that each read about ten, one search in ten found nothing better than the plain layout, which fetched 45% to 65% more than annealing's.
- Merging stays quick on a mesh whose values were picked to collide in its hash table. It sorts them instead.
- Malformed input is refused with the right reason.
- Padding is zeros, an attribute is stored only once and only if it's read, and a buffer's fields are in the order that NOTES.md gives. A pass refers to the first of the stored vertices that look the same to it.
- `PassPlan.fetched_bytes` gives the right count.
- `plan_compact` finds a result when there is one, and chooses the best. Each set is just what `plan` gives, the sets are in order, and `is_complete` and the refusals of valid input are right. Those are compared with [a slow model](tests/compact_model.tests) on random cases of up to six attributes and 12 passes. Such cases also test that the order of the passes changes neither the traffic, the size nor a refusal. `:too_many_bytes`, and that a refusal fills no buffer, are tested on examples.
- With no limit given, `plan_compact` is quick and does as well as `plan`. [test/compact_time.stet](test/compact_time.stet) allows five seconds each for random meshes of up to 59 attributes and 60 passes, and [test/compact_quality.stet](test/compact_quality.stet) checks their traffic. That nine attributes and six passes have enough steps is [counted](src/steps.tests), and tried on random cases.
- A program that uses the package can be released. Its release proves many of these claims again, which takes a minute or two.

## Checking a change
Run `stet prove --thorough`, and then `stet test --thorough --scripts`. If you changed the code, the proofs or an example above, also run [slow/release.sh](slow/release.sh), which `stet test` doesn't. It releases both examples and a larger program, and checks that the examples print what's shown here. [AGENTS.md](AGENTS.md) says where tests go.

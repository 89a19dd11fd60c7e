# vertexstreams
A Stet package that divides a mesh's attributes among interleaved vertex buffers, so that each drawing pass fetches few bytes. It returns the packed buffers, each pass's bindings, and for each pass a triangle list that merges the vertices which that pass can't tell apart.

## Using it
Add it with `stet add PATH/TO/THIS/FOLDER game/vertexstreams`.

```stet
import game/vertexstreams { Attribute, Limits, Mesh, Pass }

fn main() {
  // A square made of two triangles in different shades.
  positions: List<u8> = [0, 0, 1, 0, 0, 1, 0, 1, 1, 0, 1, 1]
  mesh = Mesh {
    vertex_count: 6,
    attributes: [
      Attribute { name: "position", size: 2, alignment: 1, bytes: positions },
      Attribute { name: "shade", size: 1, alignment: 1, bytes: [7, 7, 7, 9, 9, 9] },
    ],
    triangles: [0, 1, 2, 3, 4, 5],
  }

  passes = [
    Pass { name: "shadow", reads: ["position"], draws: 4 },
    Pass { name: "color", reads: ["position", "shade"] },
  ]

  limits = Limits { max_bindings: 8, max_stride: 2048, stride_alignment: 4, offset_alignment: 4 }
  plan = vertexstreams.plan(mesh, passes, limits)
  for pass in plan.passes {
    Console.print("{pass.name} draws {pass.triangles} and fetches {pass.fetched_bytes()} bytes")
  }
}
```
```text
shadow draws [0, 1, 2, 2, 1, 5] and fetches 16 bytes
color draws [0, 1, 2, 3, 4, 5] and fetches 48 bytes
```

An attribute's `size` is the bytes in one value, and its `alignment` is the bytes in one component, so three floats are 12 and 4.

To draw, upload the `bytes` of each of `plan.buffers` once. For each pass, bind the `buffer` of each of its `bindings` with that binding's `stride`, declare each of the binding's `fields` at its `offset`, and use the pass's `triangles` as the index buffer.

[demo/main.stet](demo/main.stet) plans a fighter for three devices. Build it with `stet build demo/main.stet -o tmp/demo`. The types are described in [inputs](src/inputs.stet) and [outputs](src/outputs.stet), and `plan` fails with a [Problem](src/problem.stet) if its input is malformed or it finds no layout that fits.

## How the layout is chosen
A pass costs its `draws`, times its distinct vertices, times the strides of the buffers that it binds. The planner searches for the layout with the lowest total, and among those for the fewest bindings.

The search stops after `max_steps`, which is `plan`'s optional last argument. If it hasn't finished by then, it uses the best layout so far and sets `is_optimal` to false, or fails with `:out_of_steps` if it has none. The same input always gives the same plan.

These times are from [test/large.stet](test/large.stet), on one core.

| Input | Time | Search |
|-|-|-|
| 100,000 triangles, 6 attributes, 4 passes | 7 ms | finished |
| The same with 2 million triangles | 0.2 s | finished |
| The same with no shared vertices, so 6 million of them | 0.4 s | finished |
| 16 attributes, read at random by 6 passes | 2 ms | finished |
| 32 attributes, read at random by 8 passes | 0.15 s | stopped |

## What's proved
These hold for every plan that's returned. [src/rules.stet](src/rules.stet) states them exactly.
- Following a pass's bindings from any triangle corner gives exactly that corner's original bytes, and a pass is given no field that it doesn't read.
- Two corners share an index in a pass only if all the attributes that it reads are equal.
- Every field lies within its stride, and every offset and stride has the alignment that the device and the attribute ask for.

## What's checked on every call
It's proved that no plan that breaks these is returned, but only because `plan` tests its own answer and would panic.
- The plan keeps to `max_stride`, `max_bindings` and `max_buffers`.
- Every attribute that a pass reads is in its bindings, and every corner has a stored vertex.

## What's only tested
- `plan` returns a plan when it should, and doesn't panic.
- A layout that's called optimal is the best, and `:no_layout_fits` means that none does. The search is compared with trying every division of up to seven attributes.
- All the vertices that a pass can't tell apart are merged, and its `vertex_count` is right.

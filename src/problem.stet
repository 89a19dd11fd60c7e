// The reasons why the planner returns no plan.

pub type Problem =
  | no_attributes
  | duplicate_attribute(Text)
  | bad_format(Text)
  | wrong_byte_count(Text)
  | incomplete_triangle
  | missing_vertex(Int)            // The position of the bad index in the triangle list.
  | unknown_attribute(Text, Text)  // The pass's name, and then the name that it reads.
  | bad_alignment(u32)
  | too_many_bytes
  | no_layout_fits
  | out_of_steps(Size)  // A layout may exist, but none was found in this many steps.

  // Only `plan_compact` fails with these.
  | bad_line_size(Int)
  | over_budget(Int)  // The smallest budget that would do.
  | no_layout_found   // A layout may exist, since the search wasn't complete.

Problem is Shown {
  fn text(self) -> Text {
    match self {
      :no_attributes => "the mesh has vertices but no attributes"
      :duplicate_attribute(name) => "two attributes are named {name}"
      :bad_format(name) =>
        "attribute {name} needs a size above 0, and an alignment that's a power of two dividing it"
      :wrong_byte_count(name) => "attribute {name} doesn't have exactly one value for each vertex"
      :incomplete_triangle => "the triangle list's length isn't a multiple of three"
      :missing_vertex(corner) => "corner {corner} refers to a vertex that the mesh doesn't have"
      :unknown_attribute(pass, name) => "pass {pass} reads {name}, which the mesh doesn't have"
      :bad_alignment(alignment) => "the device's alignment of {alignment} isn't a power of two"
      :too_many_bytes => "the plan could store or fetch more bytes than an Int can count"
      :no_layout_fits =>
        "the attributes can't fit within the device's limits on buffers and strides"
      :out_of_steps(steps) => "no layout was found in {steps} steps, so try a larger max_steps"
      :bad_line_size(size) => "the cache line size of {size} isn't a power of two"
      :over_budget(size) => "the buffers need a budget of at least {size} bytes"
      :no_layout_found => "no layout was found, but the search had too many passes or too few steps"
    }
  }
}

// Calls `run` with `size`. The sizes of the common vertex formats are passed as constants, so that
// each gets its own copy of the loop in `run`, which compares or moves a value in a few
// instructions.
pub inline fn specialize(size: u32, run: fn(u32)) {
  match size {
    4 => run(4)
    8 => run(8)
    12 => run(12)
    16 => run(16)
    else => run(size)
  }
}

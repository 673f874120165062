// Loops that are shaped so that the compiler makes vector code of them.
import masks

pub const lanes = 8

pub type Lane = Int where 0 <= it < lanes

// Returns a bit for each lane.
pub inline fn mask_of(is_set: fn(Lane) -> Bool) -> u32 {
  var mask: u32 = 0
  for k in 0..lanes {
    mask |= if is_set(k) { u32(1) << k } else { 0 }
  }

  mask
}

// Visits the numbers in `0..count`, in a way that lets eight visits become vector code.
pub inline fn each_in_lanes(count: Size, visit: fn(Int)) {
  var at: Size = 0
  while at + lanes <= count {
    for k in 0..lanes { visit(at + k) }
    at += lanes
  }

  for i in at..count { visit(i) }
}

// Visits the numbers in `0..count` that pass a test, and tests 32 of them at a time.
pub inline fn each_where(count: Size, passes: fn(Int) -> Bool, visit: fn(Int)) {
  var at: Size = 0
  while at + 32 <= count {
    var bits = masks.bitmask_x32(k => passes(at + k))
    while bits != 0 {
      visit(at + bits.trailing_zeros())
      bits &= bits - 1
    }

    at += 32
  }

  for i in at..count {
    if passes(i) { visit(i) }
  }
}

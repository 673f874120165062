// Loops that are shaped so that the compiler makes vector code of them.
import masks

pub const lanes = 8

pub type Lane = Int where 0 <= it < lanes

// Returns a bit for each lane.
pub inline fn mask_of(is_set: pure fn(Lane) -> Bool) -> u32 {
  claim every k in 0..32 { has_bit(result, k) == (k < lanes and is_set(k)) }

  var mask: u32 = 0
  for k in 0..lanes {
    mask |= if is_set(k) { u32(1) << k } else { 0 }
  }

  mask
}

// Visits the numbers in `0..count`, in a way that lets eight visits become vector code.
pub inline fn each_in_lanes(count: Size, visit: fn(Int)) {
  var at: Size = 0
  while at + lanes <= count {
    for k in 0..lanes { visit(at + k) }
    at += lanes
  }

  for i in at..count { visit(i) }
}

pub const block_size = 32

// Sets bit k if `at + k` is less than `count` and passes the test.
pub inline fn block_where(at: Size, count: Size, passes: pure fn(Int) -> Bool) -> u32 {
  claim every k in 0..block_size { has_bit(result, k) == (at + k < count and passes(at + k)) }

  if at + block_size <= count { return masks.bitmask_x32(k => passes(at + k)) }
  var mask: u32 = 0
  for k in 0..count - at {
    // The last block is short, so its bits are set one at a time.
    invariant every j in 0..block_size { has_bit(mask, j) == (j < k and passes(at + j)) }

    mask |= u32(passes(at + k)) << k
  }

  mask
}

// Visits the numbers in `0..count` that pass a test, and tests a block of them at a time.
pub inline fn each_where(count: Size, passes: pure fn(Int) -> Bool, visit: fn(Int)) {
  for at in 0..count by block_size {
    for k in lanes_in(block_where(at, count, passes)) { visit(at + k) }
  }
}

// Goes through a mask's set bits, from the lowest. Those below `passed` are done.
pub type SetLanes {
  bits: u32,
  pub readonly mask: ProofOnly<u32>,
  pub readonly passed: ProofOnly<Int>,
}
  claim 0 <= @passed <= 32
  claim every k in 0..32 { has_bit(@bits, k) == (k >= @passed and has_bit(@mask, k)) }

pub inline fn lanes_in(mask: u32) -> SetLanes {
  claim result.mask == mask and result.passed == 0

  SetLanes { bits: mask, mask: proof_only(mask), passed: proof_only(0) }
}

pub SetLanes is Iterator {
  inline fn next(edit self) -> Int? {
    claim @mask == old @mask and @passed == if result is some(lane) { lane + 1 } else { 32 }
    claim if result is some(lane) { old @passed <= lane < 32 and has_bit(@mask, lane) }
    claim every k in old @passed..(result else 32) { not has_bit(@mask, k) }

    if @bits == 0 {
      @passed = proof_only(32)
      return none
    }

    lane = @bits.trailing_zeros()
    @bits &= @bits - 1
    @passed = proof_only(lane + 1)
    lane
  }
}

// The random numbers of a walk. They're those of `random.new(seed)`, which is xoshiro256**, but
// the state is open here, so that eight stretches of the one sequence can be rolled side by side.

pub type Dice { state: [u64; 4] }

// Seeds the state by SplitMix64.
pub fn Dice.new(seed: u64) -> Dice {
  var state = [u64(0); 4], counter = seed
  for edit word in state {
    counter +%= 0x9e37_79b9_7f4a_7c15
    once = (counter ^ (counter >> 30)) *% 0xbf58_476d_1ce4_e5b9
    twice = (once ^ (once >> 27)) *% 0x94d0_49bb_1331_11eb
    word = twice ^ (twice >> 31)
  }

  Dice { state }
}

pub inline fn Dice.roll(edit self) -> u64 {
  [a, b, c, d] = @state
  (@state[0], @state[1], @state[2], @state[3]) = stepped(a, b, c, d)
  scrambled(b)
}

inline fn stepped(a: u64, b: u64, c: u64, d: u64) -> (u64, u64, u64, u64) {
  (a ^ b ^ d, a ^ b ^ c, a ^ c ^ (b <<% 17), (b ^ d).rotate_left(45))
}

inline fn scrambled(word: u64) -> u64 { (word *% 5).rotate_left(7) *% 9 }

pub const lanes = 8
pub const stretch = 1024

// A block of the sequence is `lanes` stretches in a row. This has the state at the start of each.
pub type Block { states: [[u64; lanes]; 4] }

pub fn Block.starting_at(start: Dice) -> Block {
  var states = [[u64(0); lanes]; 4], dice = start
  for lane in 0..lanes {
    for word in 0..4 { states[word][lane] = dice.state[word] }
    for _ in 0..stretch { _ = dice.roll() }
  }

  Block { states }
}

// Returns the dice as they are after this many rolls of one stretch.
pub fn Block.dice_at(self, lane: Size, rolls: Size) -> Dice {
  var dice = Dice {
    state: [@states[0][lane], @states[1][lane], @states[2][lane], @states[3][lane]],
  }

  for _ in 0..rolls { _ = dice.roll() }
  dice
}

// Passes on every roll of the block, one from each stretch at a time, and returns the next block.
pub inline fn Block.roll(self, visit: fn(Int, [u64; lanes])) -> Block {
  var states = @states
  for at in 0..stretch {
    var rolls = [u64(0); lanes]
    for lane in 0..lanes { rolls[lane] = scrambled(states[1][lane]) }
    visit(at, rolls)
    step_all(edit states)
  }

  var later = [[u64(0); lanes]; 4]
  for terms in leap {
    for bit in 0..64 {
      if (terms >> bit) & 1 == 1 {
        for word in 0..4 {
          for lane in 0..lanes { later[word][lane] ^= states[word][lane] }
        }
      }

      step_all(edit states)
    }
  }

  Block { states: later }
}

inline fn step_all(edit states: [[u64; lanes]; 4]) {
  var a = states[0], b = states[1], c = states[2], d = states[3]
  for lane in 0..lanes {
    (a[lane], b[lane], c[lane], d[lane]) = stepped(a[lane], b[lane], c[lane], d[lane])
  }

  states = [a, b, c, d]
}

// A step is linear over bits, so any later state is the xor of some of the next 256. These bits say
// which of them take a lane from the end of its stretch to the start of its next one.
const leap = power_of_step((lanes - 1) * stretch)

// The step's characteristic polynomial, without its term of degree 256.
const characteristic: [u64; 4] = [
  0x9d11_6f2b_b0f0_f001, 0x0280_002b_cefd_1a5e, 0x04b4_edcf_2625_9f85, 0x0003_c03c_3f3e_cb19,
]

// Returns x to this power, modulo the characteristic polynomial.
fn power_of_step(exponent: Size) -> [u64; 4] {
  var terms: [u64; 4] = [1, 0, 0, 0]
  for _ in 0..exponent {
    overflows = terms[3] >> 63 == 1
    for word in reverse 0..4 {
      carry = if word == 0 { 0 } else { terms[word - 1] >> 63 }
      terms[word] = (terms[word] <<% 1) | carry
      if overflows { terms[word] ^= characteristic[word] }
    }
  }

  terms
}

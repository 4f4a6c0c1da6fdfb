// Sets of small numbers, as lists of words that are worked on a chunk of 512 bits at a time.
import masks

pub const chunk_words = 8
pub const chunk_bits = 64 * chunk_words
pub type Chunk = [u64; chunk_words]
pub const no_bits: Chunk = [0; chunk_words]

// Returns how many words a set of numbers below `size` takes, which is a whole number of chunks.
pub fn words_for(size: Size) -> Size { size.ceil_div(chunk_bits) * chunk_words }

pub inline fn bit(set: [u64], number: Size) -> u64 { (set[number / 64] >> (number % 64)) & 1 }

pub inline fn add(edit set: [u64], number: Size) { set[number / 64] |= u64(1) << (number % 64) }

pub inline fn remove(edit set: [u64], number: Size) {
  set[number / 64] &= ~(u64(1) << (number % 64))
}

// Does the same with a whole chunk. Loading a chunk soon after a store to one of its words would
// stall.
pub inline fn remove_by_chunk(edit set: [u64], number: Size) {
  start = number / chunk_bits * chunk_words
  word = number / 64 % chunk_words
  mask = u64(1) << (number % 64)
  var chunk = load(set, start)
  for k in 0..chunk_words {
    chunk[k] &= ~(if k == word { mask } else { 0 })
  }

  store(edit set, start, chunk)
}

pub inline fn load(set: [u64], word: Size) -> Chunk {
  words = set[word..word + chunk_words]
  var chunk = [u64(0); chunk_words]
  for k in 0..chunk_words { chunk[k] = words[k] }
  chunk
}

pub inline fn store(edit set: [u64], word: Size, chunk: Chunk) {
  edit words = set[word..word + chunk_words]
  for k in 0..chunk_words { words[k] = chunk[k] }
}

pub inline fn both(one: Chunk, other: Chunk) -> Chunk { combine(one, other, (a, b) => a & b) }

pub inline fn either(one: Chunk, other: Chunk) -> Chunk { combine(one, other, (a, b) => a | b) }

pub inline fn without(one: Chunk, other: Chunk) -> Chunk { combine(one, other, (a, b) => a & ~b) }

pub inline fn combine(one: Chunk, other: Chunk, join: fn(u64, u64) -> u64) -> Chunk {
  var joined = [u64(0); chunk_words]
  for k in 0..chunk_words { joined[k] = join(one[k], other[k]) }
  joined
}

pub inline fn is_empty(chunk: Chunk) -> Bool { occupied_words(chunk) == 0 }

// Visits each bit that's set, in order, by its word and its place there. With a loop for each word,
// there would be eight times as many branches to mispredict.
pub inline fn each_bit(chunk: Chunk, visit: fn(Int, Int)) {
  var left = copy chunk, words = occupied_words(chunk)
  while words != 0 {
    word = words.trailing_zeros()
    bits = left[word]
    visit(word, bits.trailing_zeros())
    rest = masks.clear_first_set_bit(bits)
    left[word] = rest
    words ^= u64(rest == 0) << word
  }
}

inline fn occupied_words(chunk: Chunk) -> u64 {
  var words: u64 = 0
  for k in 0..chunk_words {
    words |= if chunk[k] != 0 { u64(1) << k } else { 0 }
  }

  words
}

// Treats each word of the rows as its own square of 64 by 64 bits, and flips it over the diagonal.
pub simd fn transpose(edit rows: [Chunk; 64]) {
  swap_blocks<32>(edit rows, 0x0000_0000_ffff_ffff)
  swap_blocks<16>(edit rows, 0x0000_ffff_0000_ffff)
  swap_blocks<8>(edit rows, 0x00ff_00ff_00ff_00ff)
  swap_blocks<4>(edit rows, 0x0f0f_0f0f_0f0f_0f0f)
  swap_blocks<2>(edit rows, 0x3333_3333_3333_3333)
  swap_blocks<1>(edit rows, 0x5555_5555_5555_5555)
}

inline fn swap_blocks<size>(edit rows: [Chunk; 64], mask: u64) {
  for at in 0..32 {
    upper = at / size * 2 * size + at % size
    var a = rows[upper], b = rows[upper + size]
    for k in 0..chunk_words {
      changes = ((a[k] >> size) ^ b[k]) & mask
      (a[k], b[k]) = (a[k] ^ (changes << size), b[k] ^ changes)
    }

    rows[upper] = a
    rows[upper + size] = b
  }
}

test "transposing swaps a bit's row and its place in the word" {
  (row, word, place) = each((0, 0, 63), (5, 7, 40), (63, 3, 63))
  var rows = [no_bits; 64], flipped = [no_bits; 64]
  rows[row][word] = u64(1) << place
  flipped[place][word] = u64(1) << row
  transpose(edit rows)
  expect rows == flipped
}

test "each bit is visited once, in order" (chunk: Chunk) {
  var visited = List<Int>()
  each_bit(chunk, (word, place) => visited.push(64 * word + place))
  expect visited == List.filled_by(chunk_bits, at => at).filter(at => bit(chunk, at) == 1)
}

// Sets of small numbers, as lists of words that are worked on a chunk of 512 bits at a time.
import masks

part transpose

pub const chunk_words = 8
pub const chunk_bits = 64 * chunk_words
pub type Chunk = [u64; chunk_words]
pub const no_bits: Chunk = [0; chunk_words]

// Returns how many words a set of numbers below `size` takes, which is a whole number of chunks.
pub fn words_for(size: Size) -> Size { size.ceil_div(chunk_bits) * chunk_words }

pub spec fn has(set: [u64], number: Int) -> Bool {
  0 <= number < 64 * set.size and has_bit(set[number / 64], number % 64)
}

pub inline fn bit(set: [u64], number: Size) -> u64 {
  claim result == Int(has(set, number))

  (set[number / 64] >> (number % 64)) & 1
}

pub inline fn add(edit set: [u64], number: Size) {
  claim every other: Int { has(set, other) == (has(old set, other) or other == number) }

  set[number / 64] |= u64(1) << (number % 64)
}

pub inline fn remove(edit set: [u64], number: Size) {
  claim every other: Int { has(set, other) == (has(old set, other) and other != number) }

  set[number / 64] &= ~(u64(1) << (number % 64))
}

pub inline fn toggle_if(edit set: [u64], number: Size, is_due: Bool) {
  claim every other: Int {
    has(set, other) == (has(old set, other) != (is_due and other == number))
  }

  set[number / 64] ^= u64(is_due) << (number % 64)
}

// Removes a number with a whole chunk. Loading a chunk soon after a store to one of its words would
// stall.
pub inline fn remove_by_chunk(edit set: [u64], number: Size) {
  claim every other: Int { has(set, other) == (has(old set, other) and other != number) }

  start = number / chunk_bits * chunk_words
  word = number / 64 % chunk_words
  mask = u64(1) << (number % 64)
  var chunk = load(set, start)
  for k in 0..chunk_words {
    chunk[k] &= ~(if k == word { mask } else { 0 })
  }

  store(edit set, start, chunk)
}

pub inline fn load(set: [u64], word: Size) -> Chunk {
  claim word + chunk_words <= set.size and every k in 0..chunk_words { result[k] == set[word + k] }
  claim every at in 0..chunk_bits { has(result, at) == has(set, 64 * word + at) }

  words = set[word..word + chunk_words]
  var chunk = [u64(0); chunk_words]
  for k in 0..chunk_words { chunk[k] = words[k] }
  chunk
}

pub inline fn store(edit set: [u64], word: Size, chunk: Chunk) {
  claim word + chunk_words <= set.size and every at in 0..set.size {
    set[at] == if word <= at < word + chunk_words { chunk[at - word] } else { (old set)[at] }
  }

  claim every number: Int {
    at = number - 64 * word
    has(set, number) == if 0 <= at < chunk_bits { has(chunk, at) } else { has(old set, number) }
  }

  edit words = set[word..word + chunk_words]
  for k in 0..chunk_words { words[k] = chunk[k] }
}

pub inline fn both(one: Chunk, other: Chunk) -> Chunk {
  claim every at: Int { has(result, at) == (has(one, at) and has(other, at)) }

  combine(one, other, (a, b) => a & b)
}

pub inline fn either(one: Chunk, other: Chunk) -> Chunk {
  claim every at: Int { has(result, at) == (has(one, at) or has(other, at)) }

  combine(one, other, (a, b) => a | b)
}

pub inline fn without(one: Chunk, other: Chunk) -> Chunk {
  claim every at: Int { has(result, at) == (has(one, at) and not has(other, at)) }

  combine(one, other, (a, b) => a & ~b)
}

// Returns `one` whole if the bit is 1. It has no branch, since either is as likely.
pub inline fn without_unless(one: Chunk, other: Chunk, bit: u64) -> Chunk {
  proved require bit <= 1
  claim every at: Int {
    has(result, at) == (has(one, at) and (bit == 1 or not has(other, at)))
  }

  mask = u64.max_value() * (1 - bit)
  combine(one, other, (a, b) => a & ~(b & mask))
}

pub inline fn just_one(one: Chunk, other: Chunk) -> Chunk {
  claim every at: Int { has(result, at) == (has(one, at) != has(other, at)) }

  combine(one, other, (a, b) => a ^ b)
}

inline fn combine(one: Chunk, other: Chunk, join: fn(u64, u64) -> u64) -> Chunk {
  var joined = [u64(0); chunk_words]
  for k in 0..chunk_words { joined[k] = join(one[k], other[k]) }
  joined
}

pub inline fn is_empty(chunk: Chunk) -> Bool {
  claim if result {
    every at: Int { not has(chunk, at) }
  }

  occupied_words(chunk) == 0
}

// Removes the lowest bit, and returns its place.
pub inline fn take_first(edit bits: u64) -> Int {
  proved require bits != 0
  claim 0 <= result < 64 and has_bit(old bits, result)
  claim every k in 0..64 { has_bit(bits, k) == (has_bit(old bits, k) and k != result) }
  claim every k in 0..result { not has_bit(old bits, k) }

  place = bits.trailing_zeros()
  bits = masks.clear_first_set_bit(bits)
  place
}

// What's left of a chunk whose bits are taken in order. With a loop for each word, there would be
// eight times as many branches to mispredict.
pub type Bits { pub readonly left: Chunk, occupied: u64 }
  claim @occupied < 1 << chunk_words
  claim every k in 0..chunk_words { has_bit(@occupied, k) == (@left[k] != 0) }

pub inline fn Bits.of(chunk: Chunk) -> Bits {
  claim result.left == chunk

  Bits { left: chunk, occupied: occupied_words(chunk) }
}

pub inline fn Bits.is_empty(self) -> Bool {
  claim result == every k in 0..chunk_words { @left[k] == 0 }

  @occupied == 0
}

// Returns the first bit's word, and its place there.
pub inline fn Bits.take_first(edit self) -> (Int, Int) {
  proved require not @is_empty()
  claim 0 <= result.0 < chunk_words
    and 0 <= result.1 < 64
    and has(old @left, 64 * result.0 + result.1)
  claim every at: Int {
    has(@left, at) == (has(old @left, at) and at != 64 * result.0 + result.1)
  }

  word = @occupied.trailing_zeros()
  var rest = @left[word]
  place = take_first(edit rest)
  @left[word] = rest
  @occupied ^= u64(rest == 0) << word
  (word, place)
}

inline fn occupied_words(chunk: Chunk) -> u64 {
  claim result < 1 << chunk_words
  claim every k in 0..chunk_words { has_bit(result, k) == (chunk[k] != 0) }

  var words: u64 = 0
  for k in 0..chunk_words {
    words |= if chunk[k] != 0 { u64(1) << k } else { 0 }
  }

  words
}

test "each bit is visited once, in order" (chunk: Chunk) {
  var visited = List<Int>(), bits = Bits.of(chunk)
  while not bits.is_empty() {
    (word, place) = bits.take_first()
    visited.push(64 * word + place)
  }

  expect visited == List.filled_by(chunk_bits, at => at).filter(at => bit(chunk, at) == 1)
}

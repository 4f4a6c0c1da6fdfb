// Turns sets of calls for each node into sets of nodes for each call, 64 calls at a time.
part of sets

// Treats each word of the rows as its own square of 64 by 64 bits, and flips it over the diagonal.
pub simd fn transpose(edit rows: [Chunk; 64]) {
  claim every row in 0..64 {
    every word in 0..chunk_words {
      every place in 0..64 {
        has_bit(rows[row][word], place) == has_bit((old rows)[place][word], row)
      }
    }
  }

  // Each pass flips squares of half the size, down to single bits.
  swap_blocks<32>(edit rows, 0x0000_0000_ffff_ffff)
  proof flips_more(old rows, old rows, rows, 32)
  spec var before = rows
  swap_blocks<16>(edit rows, 0x0000_ffff_0000_ffff)
  proof flips_more(old rows, before, rows, 16)
  spec before = rows
  swap_blocks<8>(edit rows, 0x00ff_00ff_00ff_00ff)
  proof flips_more(old rows, before, rows, 8)
  spec before = rows
  swap_blocks<4>(edit rows, 0x0f0f_0f0f_0f0f_0f0f)
  proof flips_more(old rows, before, rows, 4)
  spec before = rows
  swap_blocks<2>(edit rows, 0x3333_3333_3333_3333)
  proof flips_more(old rows, before, rows, 2)
  spec before = rows
  swap_blocks<1>(edit rows, 0x5555_5555_5555_5555)
  proof flips_more(old rows, before, rows, 1)
}

// The bits have been flipped over the diagonal in whole squares of this size.
spec fn is_flipped(now: [Chunk; 64], start: [Chunk; 64], size: Int) -> Bool {
  require size > 0

  every row in 0..64 {
    every word in 0..chunk_words {
      every place in 0..64 {
        bit_at(now, row, word, place)
          == bit_at(start, flipped(row, place, size), word, flipped(place, row, size))
      }
    }
  }
}

// The binary digit that's worth `size` has been traded between each bit's row and its place.
spec fn is_swapped(now: [Chunk; 64], before: [Chunk; 64], size: Int) -> Bool {
  require size > 0

  every row in 0..64 {
    every word in 0..chunk_words {
      every place in 0..64 {
        bit_at(now, row, word, place)
          == bit_at(before, swapped(row, place, size), word, swapped(place, row, size))
      }
    }
  }
}

spec fn bit_at(rows: [Chunk; 64], row: Int, word: Int, place: Int) -> Bool {
  0 <= row < 64 and 0 <= word < chunk_words and has_bit(rows[row][word], place)
}

spec fn flipped(own: Int, other: Int, size: Int) -> Int {
  opaque

  require size > 0

  other - other % size + own % size
}

spec fn swapped(own: Int, other: Int, size: Int) -> Int {
  opaque

  require size > 0

  own
    + (if other / size % 2 == 1 { size } else { 0 })
    - (if own / size % 2 == 1 { size } else { 0 })
}

proof fn flips_more(start: [Chunk; 64], before: [Chunk; 64], now: [Chunk; 64], size: Int) {
  require [1, 2, 4, 8, 16, 32].has(size)
  require is_flipped(before, start, 2 * size), is_swapped(now, before, size)
  claim is_flipped(now, start, size)

  prove every row in 0..64 {
    every word in 0..chunk_words {
      every place in 0..64 {
        bit_at(now, row, word, place)
          == bit_at(start, flipped(row, place, size), word, flipped(place, row, size))
      }
    }
  } by {
    one_more_digit(row, place, size)
    one_more_digit(place, row, size)
  }
}

proof fn one_more_digit(own: Int, other: Int, size: Int) {
  require [1, 2, 4, 8, 16, 32].has(size), 0 <= own < 64, 0 <= other < 64
  claim 0 <= swapped(own, other, size) < 64
  claim flipped(swapped(own, other, size), swapped(other, own, size), 2 * size)
    == flipped(own, other, size)
}

inline fn swap_blocks<size>(edit rows: [Chunk; 64], mask: u64) {
  proved require mask == u64.max_value() / ((1 << size) + 1)
  claim is_swapped(rows, old rows, size)

  for at in 0..32 {
    invariant every row in 0..64 - size {
      every k in 0..chunk_words {
        was = ((old rows)[row][k], (old rows)[row + size][k])
        if row / size % 2 == 0 {
          (rows[row][k], rows[row + size][k])
            == if row < at / size * 2 * size + at % size {
              swap_in_words<size>(was.0, was.1, mask)
            } else {
              was
            }
        }
      }
    }

    upper = at / size * 2 * size + at % size
    var a = rows[upper], b = rows[upper + size]
    for k in 0..chunk_words {
      invariant every j in 0..chunk_words {
        was = (rows[upper][j], rows[upper + size][j])
        (a[j], b[j]) == if j < k { swap_in_words<size>(was.0, was.1, mask) } else { was }
      }

      (a[k], b[k]) = swap_in_words<size>(a[k], b[k], mask)
    }

    rows[upper] = a
    rows[upper + size] = b
  }
}

inline fn swap_in_words<size>(a: u64, b: u64, mask: u64) -> (u64, u64) {
  proved require mask == u64.max_value() / ((1 << size) + 1)
  claim every place in 0..64 {
    if place / size % 2 == 0 {
      has_bit(result.0, place) == has_bit(a, place)
        and has_bit(result.1, place) == has_bit(a, place + size)
    } else {
      has_bit(result.0, place) == has_bit(b, place - size)
        and has_bit(result.1, place) == has_bit(b, place)
    }
  }

  changes = ((a >> size) ^ b) & mask
  (a ^ (changes << size), b ^ changes)
}

test "transposing swaps a bit's row and its place in the word" {
  (row, word, place) = each((0, 0, 63), (5, 7, 40), (63, 3, 63))
  var rows = [no_bits; 64], flipped = [no_bits; 64]
  rows[row][word] = u64(1) << place
  flipped[place][word] = u64(1) << row
  transpose(edit rows)
  expect rows == flipped
}

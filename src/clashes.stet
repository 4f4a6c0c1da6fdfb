// A product's calls in the order that branch and bound takes them, and which of them clash.
//
// Here a call is known by its position in that order. Two calls clash if both their syllables do,
// so there's a set of calls for each syllable, and a call's clashes are what two of those share.
import ./call { Pair }
import ./product { Product }
import ./sets { Bits, Chunk, chunk_bits, chunk_words }

// Where the sets for a call's two syllables start in `by_syllable`.
data Sides { first: u32, second: u32 }

pub type Clashes {
  pub readonly order: List<u32>,
  pub readonly words: Size,  // The length of a set of calls.
  sides: List<Sides>,
  // A set for each first syllable and then each second one: the calls that can be taken for it
  // there.
  by_syllable: List<u64>,
  // If clashes are few, each call's later ones are also listed here, one list after another.
  lists: List<u32>,
  list_starts: List<u32>,
  pub readonly product: ProofOnly<Product>,
} where order.size < i32.max_value(), order.size <= 64 * words, words % chunk_words == 0
  claim is_order(@product, @order)
  claim @sides.size == @order.size
  // The sets and the lists only say that two calls clash if they do.
  claim every a in 0..@order.size {
    every b in 0..@order.size {
      if sets.has(@by_syllable, 64 * @sides[a].first + b)
          and sets.has(@by_syllable, 64 * @sides[a].second + b) {
        @product.can_mix_up(@order[a], @order[b])
      }
    }
  }
  claim are_later_lists(@product, @order, @lists, @list_starts)

spec fn is_order(product: Product, order: [u32]) -> Bool {
  order.size == product.firsts.size * product.seconds.size and every call in 0..order.size {
    any listed in order { listed == call }
  }
}

spec fn are_later_lists(product: Product, order: [u32], lists: [u32], starts: [u32]) -> Bool {
  starts.size <= order.size + 1
    and (every start in starts { start <= lists.size })
    and every a in 0..starts.size - 1 {
      every at in starts[a]..starts[a + 1] { is_later_clash(product, order, a, lists[at]) }
    }
}

spec fn is_later_clash(product: Product, order: [u32], a: Int, b: Int) -> Bool {
  0 <= a < b < order.size and product.can_mix_up(order[a], order[b])
}

// No vocabulary has both of these. That's also so if one of them is no call at all.
pub spec fn Clashes.clash(self, a: Int, b: Int) -> Bool {
  opaque
  not (0 <= a < @order.size and 0 <= b < @order.size) or @product.can_mix_up(@order[a], @order[b])
}

pub spec fn Clashes.pair(self, at: Size) -> Pair {
  require at < @order.size

  @product.pair(@order[at])
}

// Every pair of the product has a position.
pub spec fn Clashes.position(self, pair: Pair) -> Size {
  opaque

  require pair.first < @product.first_graph.size(), pair.second < @product.second_graph.size()
  claim result < @order.size and @pair(result) == pair by {
    product.numbers_each_pair(@product, pair.first, pair.second)
  }

  @order.find_where(call => call == pair.first * @product.seconds.size + pair.second) else 0
}

pub proof fn clashing_is_mutual(clashes: Clashes, a: Int, b: Int) {
  about clashes.clash(a, b)
  claim clashes.clash(a, b) == clashes.clash(b, a) and (a != b or clashes.clash(a, b))
}

pub fn Clashes.of(product: Product) -> Clashes {
  claim identical(result.product, product)

  order = search_order(product)
  words = sets.words_for(order.size)
  firsts = product.firsts.size
  var by_syllable = List.filled((firsts + product.seconds.size) * words, u64(0))
  for position, call in order {
    invariant are_syllable_sets(product, order, words, by_syllable)

    (first, second) = product.syllables(call)
    for other in product.firsts[first] { mark(edit by_syllable, words, other, position) }

    for other in product.seconds[second] { mark(edit by_syllable, words, firsts + other, position) }
  }

  var sides = List<Sides>()
  sides.reserve(order.size)
  for position, call in order {
    invariant sides.size == position and every a in 0..position {
      every b in 0..order.size {
        if sets.has(by_syllable, 64 * sides[a].first + b)
            and sets.has(by_syllable, 64 * sides[a].second + b) {
          product.can_mix_up(order[a], order[b])
        }
      }
    }

    (first, second) = product.syllables(call)
    sides.push(Sides { first: u32(first * words), second: u32((firsts + second) * words) })
    prove every b in 0..order.size {
      is_marked(by_syllable, words, first, b)
          == sets.has(by_syllable, 64 * sides[position].first + b)
        and is_marked(by_syllable, words, firsts + second, b)
          == sets.has(by_syllable, 64 * sides[position].second + b)
    }
  }

  (lists, list_starts) = later_lists(product, order)
  Clashes { order, words, sides, by_syllable, lists, list_starts, product: proof_only(product) }
}

// A syllable's set only has calls that can be taken for it, in its place in the pair.
spec fn are_syllable_sets(product: Product, order: [u32], words: Int, by_syllable: [u64]) -> Bool {
  every set: Size {
    every at in 0..order.size {
      if is_marked(by_syllable, words, set, at) {
        if set < product.firsts.size {
          product.first_graph.is_confusable(set, product.pair(order[at]).first)
        } else {
          product.second_graph.is_confusable(
            set - product.firsts.size,
            product.pair(order[at]).second,
          )
        }
      }
    }
  }
}

spec fn is_marked(by_syllable: [u64], words: Int, set: Int, at: Int) -> Bool {
  opaque
  sets.has(by_syllable, 64 * set * words + at)
}

inline fn mark(edit by_syllable: [u64], words: Size, set: Size, position: Size) {
  proved require position < 64 * words
  claim every other: Size {
    every at in 0..64 * words {
      is_marked(by_syllable, words, other, at)
        == (is_marked(old by_syllable, words, other, at) or (other == set and at == position))
    }
  }

  sets.add(edit by_syllable, 64 * set * words + position)
}

// Puts last the call that's confusable with the most others, and orders the rest in the same way.
// Cliques are started from the front, so the calls that are hardest to cover get the first pick. On
// products of 100 to 200 calls, this takes several times fewer steps than a plain sort by degree.
fn search_order(product: Product) -> List<u32> {
  claim is_order(product, result)

  var degrees = List.filled_by(product.size(), call => u32(product.confusable_count(call)))
  var order = List.filled_by(product.size(), call => u32(call))

  // A tie goes to the latest. Degrees only fall, so one sweep finds all that have the top one.
  var unplaced = order.size, top: u32 = degrees.max() else 0
  spec numbered = order
  while unplaced > 0 {
    invariant is_permutation(order, numbered)

    var next_top: u32 = 0
    for at in reverse 0..unplaced {
      invariant is_permutation(order, numbered)

      call = order[at]
      if degrees[call] < top {
        next_top = max(next_top, degrees[call])
        continue
      }

      unplaced -= 1
      order.swap(at, unplaced)
      product.each_confusable(call, other => degrees[other] -= 1)
    }

    top = next_top
  }

  order
}

// Returns no lists if the average call clashes with more others than a set has words, since going
// through a set is then as quick.
fn later_lists(product: Product, order: [u32]) -> (List<u32>, List<u32>) {
  proved require is_order(product, order)
  claim are_later_lists(product, order, result.0, result.1)

  var lists = List<u32>(), starts = List<u32>()
  total = order.sum(call => product.confusable_count(call))
  if total > sets.words_for(order.size) * order.size { return (lists, starts) }

  var position_of = List.filled(order.size, u32(0))
  for position, call in order {
    invariant every other, at in position_of { at == 0 or (at < order.size and order[at] == other) }

    position_of[call] = u32(position)
  }

  lists.reserve((total - order.size) / 2)
  starts.push(0)
  for position, call in order {
    invariant starts.size == position + 1 and starts[position] == lists.size

    start = lists.size
    product.each_confusable(call, other => {
      invariant every at in start..lists.size {
        is_later_clash(product, order, position, lists[at])
      }

      prove product.can_mix_up(call, other)
      if position_of[other] > position { lists.push(position_of[other]) }
    })

    lists[start..].sort()
    starts.push(u32(lists.size))
  }

  (lists, starts)
}

// Returns the set of every call.
pub fn Clashes.all(self) -> List<u64> {
  claim result.size == @words and every call in 0..@order.size { sets.has(result, call) }

  var set = List.filled(@words, u64(0))
  set[..@order.size / 64].fill(u64.max_value())
  for call in @order.size.round_down(64)..@order.size { sets.add(edit set, call) }

  set
}

pub inline fn Clashes.has_lists(self) -> Bool { not @list_starts.is_empty() }

// Returns the later calls that clash with this one, in order. There have to be lists.
pub inline fn Clashes.later(self, call: Size) -> [u32] {
  claim result == @listed_after(call)

  @lists[@list_starts[call]..@list_starts[call + 1]]
}

pub spec fn Clashes.listed_after(self, call: Int) -> [u32] {
  opaque

  claim every other in result { call < other < @order.size and @clash(call, other) }

  if 0 <= call < @list_starts.size - 1 and @list_starts[call] <= @list_starts[call + 1] {
    @lists[@list_starts[call]..@list_starts[call + 1]]
  } else {
    []
  }
}

// The calls that clash with one call, including itself, are those in both of these sets.
pub data Row { first: [u64], second: [u64] } where first.size == second.size

pub spec fn Row.has(self, call: Int) -> Bool { sets.has(@first, call) and sets.has(@second, call) }

pub inline fn Clashes.row(self, call: Size) -> Row {
  claim call < @order.size and every other: Int {
    if result.has(other) { @clash(call, other) }
  }

  sides = @sides[call]
  Row {
    first: @by_syllable[sides.first..sides.first + @words],
    second: @by_syllable[sides.second..sides.second + @words],
  }
}

pub inline fn Row.word(self, at: Size) -> u64 {
  claim every place in 0..64 { has_bit(result, place) == @has(64 * at + place) }

  @first[at] & @second[at]
}

pub inline fn Row.bit(self, call: Size) -> u64 {
  claim result == Int(@has(call))

  (@word(call / 64) >> (call % 64)) & 1
}

pub inline fn Row.chunk(self, word: Size) -> Chunk {
  claim every at in 0..chunk_bits { sets.has(result, at) == @has(64 * word + at) }

  sets.both(sets.load(@first, word), sets.load(@second, word))
}

// Writes out the calls of a set that clash with this one, in order, and returns how many there are.
// The set can only have later calls, and `found` needs room for them all and one more.
pub inline fn Clashes.among(self, call: Size, set: [u64], edit found: [u32]) -> Size {
  claim result <= found.size and every at in 0..result { @clash(call, found[at]) }

  var count: Size = 0
  if @has_lists() {
    for other in @later(call) {
      found[count] = other
      count += Int(sets.bit(set, other))
    }
  } else {
    row = @row(call)
    for start in call / chunk_bits * chunk_words..@words by chunk_words {
      invariant count <= found.size and every at in 0..count { @clash(call, found[at]) }

      var bits = Bits.of(sets.both(row.chunk(start), sets.load(set, start)))
      while not bits.is_empty() {
        invariant every at in 0..chunk_bits {
          if sets.has(bits.left, at) { row.has(64 * start + at) }
        }

        (word, place) = bits.take_first()
        found[count] = u32(64 * (start + word) + place)
        count += 1
      }
    }
  }

  count
}

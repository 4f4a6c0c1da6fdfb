// A product's calls in the order that branch and bound takes them, and which of them clash.
//
// Here a call is known by its position in that order. Two calls clash if both their syllables do,
// so there's a set of calls for each syllable, and a call's clashes are what two of those share.
import ./product { Product }
import ./sets { Bits, Chunk, chunk_bits, chunk_words }

// Where the sets for a call's two syllables start in `by_syllable`.
data Sides { first: u32, second: u32 }

pub type Clashes {
  pub readonly order: List<u32>,
  pub readonly words: Size,  // The length of a set of calls.
  sides: List<Sides>,
  // A set for each first syllable and then each second one: the calls that can be taken for it
  // there.
  by_syllable: List<u64>,
  // If clashes are few, each call's later ones are also listed here, one list after another.
  lists: List<u32>,
  list_starts: List<u32>,
}

pub fn Clashes.of(product: Product) -> Clashes {
  order = search_order(product)
  words = sets.words_for(order.size)
  firsts = product.firsts.size
  var by_syllable = List.filled((firsts + product.seconds.size) * words, u64(0))
  for position, call in order {
    (first, second) = product.syllables(call)
    for other in product.firsts[first] { sets.add(edit by_syllable[other * words..], position) }
    for other in product.seconds[second] {
      sets.add(edit by_syllable[(firsts + other) * words..], position)
    }
  }

  sides = order.map(call => {
    (first, second) = product.syllables(call)
    Sides { first: u32(first * words), second: u32((firsts + second) * words) }
  })

  (lists, list_starts) = later_lists(product, order)
  Clashes { order, words, sides, by_syllable, lists, list_starts }
}

// Puts last the call that's confusable with the most others, and orders the rest in the same way.
// Cliques are started from the front, so the calls that are hardest to cover get the first pick. On
// products of 100 to 200 calls, this takes several times fewer steps than a plain sort by degree.
fn search_order(product: Product) -> List<u32> {
  var degrees = List.filled_by(product.size(), call => u32(product.confusable_count(call)))
  var order = List.filled_by(product.size(), call => u32(call))

  // A tie goes to the latest. Degrees only fall, so one sweep finds all that have the top one.
  var unplaced = order.size, top: u32 = degrees.max() else 0
  while unplaced > 0 {
    var next_top: u32 = 0
    for at in reverse 0..unplaced {
      call = order[at]
      if degrees[call] < top {
        next_top = max(next_top, degrees[call])
        continue
      }

      unplaced -= 1
      order.swap(at, unplaced)
      product.each_confusable(call, other => degrees[other] -= 1)
    }

    top = next_top
  }

  order
}

// Returns no lists if the average call clashes with more others than a set has words, since going
// through a set is then as quick.
fn later_lists(product: Product, order: [u32]) -> (List<u32>, List<u32>) {
  var lists = List<u32>(), starts = List<u32>()
  total = order.sum(call => product.confusable_count(call))
  if total > sets.words_for(order.size) * order.size { return (lists, starts) }

  var position_of = List.filled(order.size, u32(0))
  for position, call in order { position_of[call] = u32(position) }

  lists.reserve((total - order.size) / 2)
  starts.push(0)
  for position, call in order {
    start = lists.size
    product.each_confusable(call, other => {
      if position_of[other] > position { lists.push(position_of[other]) }
    })

    lists[start..].sort()
    starts.push(u32(lists.size))
  }

  (lists, starts)
}

// Returns the set of every call.
pub fn Clashes.all(self) -> List<u64> {
  var set = List.filled(@words, u64(0))
  set[..@order.size / 64].fill(u64.max_value())
  for call in @order.size.round_down(64)..@order.size { sets.add(edit set, call) }
  set
}

pub inline fn Clashes.has_lists(self) -> Bool { not @list_starts.is_empty() }

// Returns the later calls that clash with this one, in order. There have to be lists.
pub inline fn Clashes.later(self, call: Size) -> [u32] {
  @lists[@list_starts[call]..@list_starts[call + 1]]
}

// The calls that clash with one call, including itself, are those in both of these sets.
pub data Row { first: [u64], second: [u64] } where first.size == second.size

pub inline fn Clashes.row(self, call: Size) -> Row {
  sides = @sides[call]
  Row {
    first: @by_syllable[sides.first..sides.first + @words],
    second: @by_syllable[sides.second..sides.second + @words],
  }
}

pub inline fn Row.word(self, at: Size) -> u64 { @first[at] & @second[at] }

pub inline fn Row.bit(self, call: Size) -> u64 { (@word(call / 64) >> (call % 64)) & 1 }

pub inline fn Row.chunk(self, word: Size) -> Chunk {
  sets.both(sets.load(@first, word), sets.load(@second, word))
}

// Writes out the calls of a set that clash with this one, in order, and returns how many there are.
// The set can only have later calls, and `found` needs room for them all and one more.
pub inline fn Clashes.among(self, call: Size, set: [u64], edit found: [u32]) -> Size {
  var count: Size = 0
  if @has_lists() {
    for other in @later(call) {
      found[count] = other
      count += Int(sets.bit(set, other))
    }
  } else {
    row = @row(call)
    for start in call / chunk_bits * chunk_words..@words by chunk_words {
      var bits = Bits.of(sets.both(row.chunk(start), sets.load(set, start)))
      while not bits.is_empty() {
        (word, place) = bits.take_first()
        found[count] = u32(64 * (start + word) + place)
        count += 1
      }
    }
  }

  count
}

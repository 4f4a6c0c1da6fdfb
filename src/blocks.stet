// Finds the room beside kept pairs.
//
// A block has the pairs whose first syllables are in one cluster, and whose second ones are in
// another or the same. As with any pairs, each can be searched alone. But kept calls can make the
// two orders differ, so here those are separate blocks.
part of coin

// The price of every two free calls, when they're made into a graph and that's simplified.
const steps_per_two_free_calls = 100

// Its calls are numbered as in the clusters `a` and `b`. `best` doesn't count the kept ones.
type Block { a: Size, b: Size, kept: List<Pair>, free_count: Size, product: Product, best: Best }

// The kept calls have to be safe.
pub fn room_for_pairs(graph: Graph, kept: [Pair], edit budget: Budget) -> Room {
  // A stand-in can take the place of a syllable in any call but a kept one.
  var pinned = BitSet.new()
  for call in kept {
    pinned.add(call.first)
    pinned.add(call.second)
  }

  groundwork = Groundwork.for_pairs(graph, edit budget, pinned)
  parts = groundwork.parts
  by_block = kept_by_block(kept, groundwork.split.places)

  // There can be millions of blocks, so those that need no search aren't stored.
  var room = Room { calls: [], ceiling: 0 }, open = List<Block>()
  for a in 0..parts.size {
    for b in 0..parts.size {
      block = Block.start(parts, a, b, by_block.get((a, b)) else [])
      if block.best.is_largest() { block.add_to(edit room, parts) } else { open.push(block) }
    }
  }

  search_blocks(edit open, parts, edit budget)
  for block in open { block.add_to(edit room, parts) }
  room
}

fn kept_by_block(kept: [Pair], places: [Home]) -> Map<(Size, Size), List<Pair>> {
  var by_block = Map<(Size, Size), List<Pair>>()
  for call in kept {
    (first, second) = (places[call.first], places[call.second])
    by_block.get_or_insert((first.cluster, second.cluster), [])
      .push(Pair { first: first.place, second: second.place })
  }

  by_block
}

// Starts from the combined singles that are safe beside the kept calls, and fills the gaps.
fn Block.start(parts: [Part], a: Size, b: Size, kept: [Pair]) -> Block {
  Job { product, best } = take pairs_job(parts[a], parts[b])
  if kept.is_empty() {
    return Block { a, b, kept: [], free_count: product.size(), product, best }
  }

  var roster = roster_of(parts[a], parts[b], kept)
  free_count = roster.free().size
  _ = roster.offer(best.calls.map(call => pair_in(product, call)))
  roster.fill()
  start = Best {
    calls: calls_in(product, roster.calls[kept.size..]),
    ceiling: min(free_count, best.ceiling - kept.size),
  }

  Block { a, b, kept, free_count, product, best: start }
}

// The smallest go first, so that the larger ones inherit the steps that they don't need.
fn search_blocks(edit blocks: [Block], parts: [Part], edit budget: Budget) {
  order = List.filled_by(blocks.size, at => at).sorted_by(at => blocks[at].free_count)
  for done, at in order {
    budget.share(order.size - done, (edit share) => blocks[at].search(parts, edit share))
  }
}

// Only a graph of the free calls can lower the ceiling. If half of the budget can't make and settle
// one, walking is the better use of the rest.
fn Block.search(edit self, parts: [Part], edit budget: Budget) {
  if @kept.is_empty() {
    var job = pairs_job(parts[@a], parts[@b])
    job.run(edit budget)
    @best = job.best
    return
  }

  budget.share(2, (edit half) => @search_free_calls(parts, edit half))
  anneal.improve(@product, edit @best, edit budget, calls_in(@product, @kept))
}

fn Block.search_free_calls(edit self, parts: [Part], edit budget: Budget) {
  setup_steps = (steps_per_two_free_calls * @free_count).checked_mul(@free_count) else return
  if not budget.spend(setup_steps) { return }

  room = Room.beside(roster_of(parts[@a], parts[@b], @kept), edit budget)
  if room.calls.size > @best.calls.size { @best.calls = calls_in(@product, room.calls) }
  @best.ceiling = min(@best.ceiling, room.ceiling)
}

fn Block.add_to(self, edit room: Room, parts: [Part]) {
  for call in @best.calls {
    (in_a, in_b) = @product.syllables(call)
    first = parts[@a].cluster.syllables[in_a]
    second = parts[@b].cluster.syllables[in_b]
    room.calls.push(Pair { first, second })
  }

  room.ceiling += @best.ceiling
}

fn roster_of(first: Part, second: Part, kept: [Pair]) -> Roster {
  from first, second

  Roster.of(first.cluster.graph, second.cluster.graph, kept) else panic("the kept calls clash")
}

fn pair_in(product: Product, call: Size) -> Pair {
  (first, second) = product.syllables(call)
  Pair { first, second }
}

fn calls_in(product: Product, pairs: [Pair]) -> List<Size> {
  pairs.map(pair => product.call(pair.first, pair.second))
}

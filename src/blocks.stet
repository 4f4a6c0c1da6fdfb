// Searches for room around kept pairs, a block at a time.
//
// A block has the pairs whose first syllables are in one cluster, and whose second ones are in
// another or the same. As with any pairs, each can be searched alone. But kept calls can make the
// two orders differ, so here those are separate blocks.
part of coin

// The price of every two free calls, when they're made into a graph and that's simplified.
const steps_per_two_free_calls = 100

// Its calls are numbered as in the clusters `a` and `b`. `best` doesn't count the kept ones.
type Block { a: Size, b: Size, kept: List<Pair>, free_count: Size, product: Product, best: Best }

// No more calls than its ceiling can join its kept ones.
spec fn Block.is_sound(self, parts: [Part]) -> Bool {
  @a < parts.size
    and @b < parts.size
    and limits_room(parts[@a].cluster.graph, parts[@b].cluster.graph, @kept, @best.ceiling)
}

spec fn Block.is_for(self, a: Size, b: Size, kept: [Pair]) -> Bool {
  @a == a and @b == b and @kept == kept
}

pub fn room_in_blocks(graph: Graph, kept: [Pair], edit budget: Budget) -> Room {
  proved require are_safe_pairs(graph, graph, kept)
  claim limits_room(graph, graph, kept, result.ceiling)

  // A stand-in can take the place of a syllable in any call but a kept one.
  var pinned = BitSet.new()
  for call in kept {
    pinned.add(call.first)
    pinned.add(call.second)
  }

  groundwork = Groundwork.for_pairs(graph, edit budget, pinned)
  parts = groundwork.parts
  split = groundwork.split
  by_block = kept_by_block(kept, split)

  // There can be millions of blocks, so those that need no search aren't stored.
  var room = Room { calls: [], ceiling: 0 }, open = List<Block>()
  spec var added = List<(Size, Size)>()
  for a in 0..parts.size {
    invariant limits_blocks(graph, split.homes, kept, added, room.ceiling)
    invariant every block in open { block.is_sound(parts) and block.is_from(split, kept) }

    for b in 0..parts.size {
      invariant limits_blocks(graph, split.homes, kept, added, room.ceiling)
      invariant has_blocks_before(added, open, parts.size, a, b)

      block = Block.start(parts, a, b, by_block.get((a, b)) else [])
      if block.best.is_largest() {
        proof clusters.one_more_block(
          graph, split, kept, added, room.ceiling, a, b, block.kept, block.best.ceiling,
        )
        block.add_to(edit room, parts)
        spec added = added + [(Size(a), Size(b))]
      } else {
        open.push(block)
      }
    }
  }

  search_blocks(edit open, parts, edit budget)
  for done, block in open {
    // The room's ceiling holds for the blocks that have been added, and in the end that's all.
    invariant limits_blocks(graph, split.homes, kept, added, room.ceiling)
    invariant has_blocks_before(added, open[done..], parts.size, parts.size, 0)

    proof clusters.one_more_block(
      graph, split, kept, added, room.ceiling, block.a, block.b, block.kept, block.best.ceiling,
    )
    block.add_to(edit room, parts)
    spec added = added + [(block.a, block.b)]
  }

  proof clusters.blocks_add_up(graph, split, kept, added, room.ceiling)
  room
}

spec fn Block.is_from(self, split: Split, kept: [Pair]) -> Bool {
  are_kept_in(split.homes, kept, @a, @b, @kept)
}

// Each earlier block has been added to the room, or is still open.
spec fn has_blocks_before(
  added: [(Size, Size)],
  open: [Block],
  count: Size,
  a: Int,
  b: Int,
) -> Bool {
  every x in 0..count {
    every y in 0..count {
      if x < a or (x == a and y < b) {
        clusters.has_block(added, x, y) or any block in open { block.a == x and block.b == y }
      }
    }
  }
}

fn kept_by_block(kept: [Pair], split: Split) -> Map<(Size, Size), List<Pair>> {
  proved require every call in kept {
    split.has_placed(call.first) and split.has_placed(call.second)
  }

  claim every block, moved in result { are_kept_in(split.homes, kept, block.0, block.1, moved) }

  var by_block = Map<(Size, Size), List<Pair>>()
  for call in kept {
    invariant every block, moved in by_block {
      are_kept_in(split.homes, kept, block.0, block.1, moved)
    }

    (first, second) = (split.places[call.first], split.places[call.second])
    by_block.get_or_insert((first.cluster, second.cluster), [])
      .push(Pair { first: first.place, second: second.place })
  }

  by_block
}

// Starts from the combined singles that are safe beside the kept calls, and fills the gaps.
fn Block.start(parts: [Part], a: Size, b: Size, kept: [Pair]) -> Block {
  claim result.is_for(a, b, kept) and result.is_sound(parts)

  Job { product, best } = take pairs_job(parts[a], parts[b])
  if kept.is_empty() {
    return Block { a, b, kept: [], free_count: product.size(), product, best }
  }

  roster = roster_of(parts[a], parts[b], kept)
  free_count = free_calls.count(roster)
  most = min(free_count, best.ceiling - kept.size)
  proof ceiling.room_is_the_rest(roster.firsts, roster.seconds, roster.calls, best.ceiling)
  proof ceiling.room_in_any_order(roster.firsts, roster.seconds, roster.calls, kept, most)

  filled = roster.filled(best.calls.map(call => pair_in(product, call)))
  start = Best { calls: calls_in(product, filled.new_calls()), ceiling: most }

  Block { a, b, kept, free_count, product, best: start }
}

fn search_blocks(edit blocks: [Block], parts: [Part], edit budget: Budget) {
  claim every at in 0..blocks.size { blocks[at].follows((old blocks)[at], parts) }

  smallest_first(
    edit blocks,
    edit budget,
    block => block.free_count,
    (edit block, edit share) => block.search(parts, edit share),
  )
}

spec fn Block.follows(self, before: Block, parts: [Part]) -> Bool {
  @is_for(before.a, before.b, before.kept) and if before.is_sound(parts) { @is_sound(parts) }
}

// Only a graph of the free calls can lower the ceiling. If half of the budget can't make and settle
// one, walking is the better use of the rest.
fn Block.search(edit self, parts: [Part], edit budget: Budget) {
  claim @follows(old self, parts)

  if @kept.is_empty() {
    var job = pairs_job(parts[@a], parts[@b])
    job.run(edit budget)
    @best = job.best
    return
  }

  budget.share(2, (edit half) => @search_free_calls(parts, edit half))
  anneal.improve(@product, edit @best, edit budget, calls_in(@product, @kept))
}

fn Block.search_free_calls(edit self, parts: [Part], edit budget: Budget) {
  claim @follows(old self, parts)

  setup_steps = (steps_per_two_free_calls * @free_count).checked_mul(@free_count) else return
  if not budget.spend(setup_steps) { return }

  roster = roster_of(parts[@a], parts[@b], @kept)
  room = free_calls.search(roster, edit budget)
  proof ceiling.room_in_any_order(roster.firsts, roster.seconds, roster.calls, @kept, room.ceiling)
  if room.calls.size > @best.calls.size { @best.calls = calls_in(@product, room.calls) }
  @best.ceiling = min(@best.ceiling, room.ceiling)
}

fn Block.add_to(self, edit room: Room, parts: [Part]) {
  for call in @best.calls {
    room.calls.push(in_whole_graph(pair_in(@product, call), parts[@a], parts[@b]))
  }

  room.ceiling += @best.ceiling
}

fn roster_of(first: Part, second: Part, kept: [Pair]) -> Roster {
  from first, second

  claim result.is_of(first.cluster.graph, second.cluster.graph, kept)

  Roster.of(first.cluster.graph, second.cluster.graph, kept) else panic("the kept calls clash")
}

fn calls_in(product: Product, pairs: [Pair]) -> List<Size> {
  pairs.map(pair => product.call(pair.first, pair.second))
}

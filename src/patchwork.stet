// One node's cliques, kept so that they can be patched into the next node's.
//
// When clashes are few, a branch takes out a handful of thousands of candidates, and nearly all the
// cliques stay as they were. The result is the same as dividing the candidates afresh.
import masks
import ./clashes { Clashes }
import ./sets { chunk_words }

const not_candidate: i32 = -1
const unclaimed = i32.max_value()

pub type Patchwork {
  candidates: List<u64> = [],
  leader_of: List<i32> = [],  // For each call, the leader of its clique, which may be itself.
  leaders: List<u64> = [],
  stale: List<u64> = [],  // The calls whose cliques have to be grown again, or broken up.
  members: List<u32> = [],
}

pub fn Patchwork.new() -> Patchwork { Patchwork {} }

// Makes these the cliques of a new set of candidates.
pub simd fn Patchwork.update(edit self, clashes: Clashes, candidates: [u64]) {
  require clashes.has_lists(), candidates.size == clashes.words

  @leader_of.grow_to(clashes.order.size, not_candidate)
  @candidates.grow_to(clashes.words, 0)
  @leaders.grow_to(clashes.words, 0)
  @stale.grow_to(clashes.words, 0)
  @stale.fill(0)
  for word, now in candidates {
    before = replace(edit @candidates[word], now)
    each_number(word, before & ~now, call => {
      sets.add(edit @stale, replace(edit @leader_of[call], not_candidate))
    })

    each_number(word, now & ~before, call => @release(clashes, call))
  }

  // A clique only affects later ones, so those that are marked behind this point are left alone.
  for word in 0..clashes.words {
    var ahead = u64.max_value()
    while (@stale[word] & ahead) != 0 {
      place = (@stale[word] & ahead).trailing_zeros()
      ahead = ~u64(1) <<% place
      @regrow(clashes, 64 * word + place)
    }
  }
}

// Any leader that clashes with the call might now take it, and otherwise it leads a clique.
inline fn Patchwork.release(edit self, clashes: Clashes, call: Size) {
  @leader_of[call] = unclaimed
  row = clashes.row(call)
  for word in 0..call / 64 + 1 by chunk_words {
    near = sets.both(row.chunk(word), sets.load(@leaders, word))
    sets.store(edit @stale, word, sets.either(sets.load(@stale, word), near))
  }

  sets.add(edit @stale, call)
}

inline fn Patchwork.regrow(edit self, clashes: Clashes, call: Size) {
  leads = @leader_of[call] >= call
  if leads {
    @leader_of[call] = i32(call)
    sets.add(edit @leaders, call)
  } else {
    sets.remove(edit @leaders, call)
  }

  @members.clear()
  for other in clashes.later(call) {
    holder = @leader_of[other]
    if holder < call { continue }

    row = clashes.row(other)
    if leads and @members.all(member => row.bit(member) == 1) {
      @members.push(other)
      @leader_of[other] = i32(call)
      if holder != unclaimed { sets.add(edit @stale, holder) }
    } else if holder == call {
      @release(clashes, other)
    }
  }
}

// Visits the calls of all but the first `skipped` cliques, in order, and says which are leaders.
pub inline fn Patchwork.each_call(self, clashes: Clashes, skipped: Size, visit: fn(u32, Bool)) {
  var cliques = 0
  for word, leaders in @leaders {
    if cliques + leaders.count_ones() <= skipped {
      cliques += leaders.count_ones()
      continue
    }

    each_number(word, leaders, leader => {
      cliques += 1
      if cliques <= skipped { return }
      visit(u32(leader), true)
      for other in clashes.later(leader) {
        if @leader_of[other] == leader { visit(other, false) }
      }
    })
  }
}

inline fn each_number(word: Size, bits: u64, visit: fn(Size)) {
  var left = bits
  while left != 0 {
    visit(64 * word + left.trailing_zeros())
    left = masks.clear_first_set_bit(left)
  }
}

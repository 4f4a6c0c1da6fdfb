// One node's cliques, kept so that they can be patched into the next node's.
//
// When clashes are few, a branch takes out a handful of thousands of candidates, and nearly all the
// cliques stay as they were. The result is the same as dividing the candidates afresh.
import ./batch { Branch, codes }
import ./clashes { Clashes }
import ./division { Cliques, are_cliques, branch_codes, codes_of, covers, is_clique }
import ./sets { chunk_words }

const not_candidate: i32 = -1
const unclaimed = i32.max_value()

pub type Patchwork {
  pub readonly candidates: List<u64> = [],
  leader_of: List<i32> = [],  // For each call, the leader of its clique, which may be itself.
  leaders: List<u64> = [],
  stale: List<u64> = [],  // The calls whose cliques have to be grown again, or broken up.
  members: List<u32> = [],
}

// Every candidate is in a clique.
pub spec fn Patchwork.is_whole(self, clashes: Clashes) -> Bool {
  opaque
  @holds_candidates(clashes) and @has_cliques(clashes, none) and not @leader_of.has(unclaimed)
}

spec fn Patchwork.holds_candidates(self, clashes: Clashes) -> Bool {
  @leader_of.size <= clashes.order.size
    and @leaders.size <= clashes.words
    and @candidates.size <= clashes.words
    and every call in 0..clashes.order.size {
      if sets.has(@candidates, call) { call < @leader_of.size and @leader_of[call] >= 0 }
    }
}

// The calls that have the same leader are a clique, unless it's the one that's being grown.
spec fn Patchwork.has_cliques(self, clashes: Clashes, growing: Int?) -> Bool {
  every call, leader in @leader_of {
    if 0 <= leader < unclaimed and growing != Int(leader) {
      sets.has(@leaders, leader)
        and (leader == call or any listed in clashes.listed_after(leader) { listed == call })
        and every other, its_leader in @leader_of {
          its_leader != leader or clashes.clash(call, other)
        }
    }
  }
}

// Every call that no leader has claimed is marked, at or after `from`.
spec fn Patchwork.will_claim(self, from: Int) -> Bool {
  every call, leader in @leader_of {
    leader != unclaimed or (call >= from and sets.has(@stale, call))
  }
}

spec fn keeps_holding(before: [i32], now: [i32]) -> Bool {
  now.size == before.size and every call in 0..now.size { before[call] < 0 or now[call] >= 0 }
}

pub fn Patchwork.new() -> Patchwork {
  claim every clashes: Clashes { result.is_whole(clashes) }

  Patchwork {}
}

// Makes these the cliques of a new set of candidates.
pub simd fn Patchwork.update(edit self, clashes: Clashes, candidates: [u64]) {
  require clashes.has_lists(), candidates.size == clashes.words
  proved require @is_whole(clashes)
  claim @is_whole(clashes) and @candidates == candidates

  @leader_of.grow_to(clashes.order.size, not_candidate)
  @candidates.grow_to(clashes.words, 0)
  @leaders.grow_to(clashes.words, 0)
  @stale.grow_to(clashes.words, 0)
  @stale.fill(0)
  for word, now in candidates {
    invariant @holds_candidates(clashes) and @has_cliques(clashes, none) and @will_claim(0)
    invariant @candidates.size == clashes.words
      and every done in 0..word { @candidates[done] == candidates[done] }

    @change_word(clashes, word, now)
  }

  // A clique only affects later ones, so those that are marked behind this point are left alone.
  for word in 0..clashes.words {
    var ahead = u64.max_value()
    spec var from = 0
    while (@stale[word] & ahead) != 0 {
      invariant @holds_candidates(clashes) and @has_cliques(clashes, none)
      invariant 0 <= from <= 64 and @will_claim(64 * word + from)
      invariant every k in 0..64 { has_bit(ahead, k) == (k >= from) }

      place = (@stale[word] & ahead).trailing_zeros()
      prove every k in from..place { not has_bit(@stale[word], k) }
      ahead = ~u64(1) <<% place
      @regrow(clashes, 64 * word + place)
      spec from = place + 1
    }
  }
}

inline fn Patchwork.change_word(edit self, clashes: Clashes, word: Size, now: u64) {
  proved require @holds_candidates(clashes), @has_cliques(clashes, none), @will_claim(0)
  claim @holds_candidates(clashes) and @has_cliques(clashes, none) and @will_claim(0)
  claim word < @candidates.size and @candidates == (old @candidates).with_item_at(word, now)

  before = replace(edit @candidates[word], now)
  var gone = before & ~now, new = now & ~before
  while gone != 0 {
    invariant @has_cliques(clashes, none)
      and @will_claim(0)
      and @leader_of.size == old @leader_of.size
    invariant every k in 0..64 { not (has_bit(gone, k) and has_bit(now, k)) }
    invariant @awaits_only(clashes, word, new)

    call = 64 * word + sets.take_first(edit gone)
    sets.add(edit @stale, replace(edit @leader_of[call], not_candidate))
  }

  while new != 0 {
    invariant @has_cliques(clashes, none)
      and @will_claim(0)
      and @leader_of.size == old @leader_of.size
    invariant @awaits_only(clashes, word, new)

    @release(clashes, 64 * word + sets.take_first(edit new))
  }
}

// Every candidate has a leader or is unclaimed, apart from these new ones of one word.
spec fn Patchwork.awaits_only(self, clashes: Clashes, word: Int, new: u64) -> Bool {
  every call in 0..clashes.order.size {
    if sets.has(@candidates, call) and not has_bit(new, call - 64 * word) {
      call < @leader_of.size and @leader_of[call] >= 0
    }
  }
}

// Any leader that clashes with the call might now take it, and otherwise it leads a clique.
inline fn Patchwork.release(edit self, clashes: Clashes, call: Size) {
  claim call < @leader_of.size and @leader_of == (old @leader_of).with_item_at(call, unclaimed)
  claim every other: Int {
    if other == call or sets.has(old @stale, other) { sets.has(@stale, other) }
  }

  @leader_of[call] = unclaimed
  row = clashes.row(call)
  for word in 0..call / 64 + 1 by chunk_words {
    invariant every other: Int {
      if sets.has(old @stale, other) { sets.has(@stale, other) }
    }

    near = sets.both(row.chunk(word), sets.load(@leaders, word))
    sets.store(edit @stale, word, sets.either(sets.load(@stale, word), near))
  }

  sets.add(edit @stale, call)
}

inline fn Patchwork.regrow(edit self, clashes: Clashes, call: Size) {
  proved require @has_cliques(clashes, none), @will_claim(call), @leader_of.size < unclaimed
  claim @has_cliques(clashes, none) and @will_claim(call + 1)
  claim keeps_holding(old @leader_of, @leader_of) and @leaders.size == old @leaders.size

  leads = @leader_of[call] >= call
  if leads {
    @leader_of[call] = i32(call)
    sets.add(edit @leaders, call)
  } else {
    sets.remove(edit @leaders, call)
  }

  @members.clear()
  later = clashes.later(call)
  for at, other in later {
    invariant @has_cliques(clashes, call)
      and @will_claim(call + 1)
      and keeps_holding(old @leader_of, @leader_of)
    invariant every a in @members {
      later.has(a) and every b in @members { clashes.clash(a, b) }
    }

    invariant every each, leader in @leader_of {
      if leader == call {
        (leads and (each == call or any member in @members { member == each }))
          or any next in at..later.size { later[next] == each }
      }
    }

    holder = @leader_of[other]
    if holder < call { continue }

    row = clashes.row(other)
    if leads and @members.all(member => row.bit(member) == 1) {
      @members.push(other)
      @leader_of[other] = i32(call)
      if holder != unclaimed { sets.add(edit @stale, holder) }
    } else if holder == call {
      @release(clashes, other)
    }
  }
}

// Adds the calls of all but the first `spared` cliques, in order, as the branches of node 0.
pub inline fn Patchwork.add_branches(
  self,
  clashes: Clashes,
  spared: Size,
  edit branches: List<Branch>,
) -> ProofOnly<Cliques> {
  proved require @is_whole(clashes), branches.is_empty()
  claim are_cliques(clashes, result) and codes(branches, 0) == branch_codes(result, spared)
  claim every call in 0..clashes.order.size {
    if sets.has(@candidates, call) { covers(result, call) }
  }

  var count = 0
  spec var cliques = List<List<Size>>()
  for word, leaders in @leaders {
    invariant count == cliques.size and are_cliques(clashes, cliques)
    invariant codes(branches, 0) == branch_codes(cliques, spared)
    invariant every leader in 0..64 * word {
      if sets.has(@leaders, leader) { cliques.has(@clique_of(clashes, leader)) }
    }

    if count + leaders.count_ones() <= spared {
      count += leaders.count_ones()
      spec skipped = places(leaders).map(place => @clique_of(clashes, 64 * word + place))
      prove every k in 0..64 {
        if has_bit(leaders, k) { skipped.has(@clique_of(clashes, 64 * word + k)) }
      }

      spec cliques = cliques + skipped
      continue
    }

    var left = leaders
    while left != 0 {
      // The branches so far are those of the cliques so far, which have every leader that's done.
      invariant count == cliques.size and are_cliques(clashes, cliques)
      invariant codes(branches, 0) == branch_codes(cliques, spared)
      invariant every leader in 0..64 * word + 64 {
        if sets.has(@leaders, leader) and not has_bit(left, leader - 64 * word) {
          cliques.has(@clique_of(clashes, leader))
        }
      }

      leader = 64 * word + sets.take_first(edit left)
      count += 1
      spec cliques = cliques + [@clique_of(clashes, leader)]
      if count > spared { @add_clique(clashes, leader, edit branches) }
    }
  }

  prove every call in 0..clashes.order.size {
    if sets.has(@candidates, call) { covers(cliques, call) }
  } by {
    prove @clique_of(clashes, @leader_of[call]).has(call)
  }

  proof_only(cliques)
}

inline fn Patchwork.add_clique(self, clashes: Clashes, leader: Size, edit branches: List<Branch>) {
  claim codes(branches, 0) == codes(old branches, 0) + codes_of(@clique_of(clashes, leader))

  branches.push(Branch { call: u32(leader), node: 0, leads_clique: true })
  later = clashes.later(leader)
  for at, other in later {
    invariant codes(branches, 0) == codes(old branches, 0) + codes_of(@led_by(leader, later[..at]))

    if @leader_of[other] == leader {
      branches.push(Branch { call: other, node: 0, leads_clique: false })
    }
  }
}

spec fn Patchwork.clique_of(self, clashes: Clashes, leader: Size) -> List<Size> {
  opaque

  claim result.size > 0
  claim if @is_whole(clashes) { is_clique(clashes, result) }

  @led_by(leader, clashes.listed_after(leader))
}

// The leader, and those of the calls that it leads.
spec fn Patchwork.led_by(self, leader: Size, calls: [u32]) -> List<Size> {
  claim result.size > 0
  claim every call: Size {
    result.has(call)
      == (call == leader or any listed in calls {
        listed == call and listed < @leader_of.size and @leader_of[listed] == leader
      })
  }

  last = calls.last() else return [leader]
  earlier = @led_by(leader, calls[..calls.size - 1])
  if last < @leader_of.size and @leader_of[last] == leader {
    earlier + [Size(last)]
  } else {
    earlier
  }
}

// The places of the bits that are set.
spec fn places(bits: u64) -> [Int] {
  decreases bits
  claim result.size == bits.count_ones()
  claim every k: Int { result.has(k) == has_bit(bits, k) }

  if bits == 0 { [] } else { [bits.trailing_zeros()] + places(bits & (bits - 1)) }
}

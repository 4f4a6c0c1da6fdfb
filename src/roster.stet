// A vocabulary that can only grow safely. It takes a call just if that can't be mixed up with one
// that it has, so a mistake in a search can't put two confusable calls on a sheet.
import bitset { BitSet }
import ./call { Pair }
import ./ceiling { are_safe_pairs, can_join, is_free }
import ./graph { Graph }

pub type Roster {
  pub readonly firsts: read Graph,
  pub readonly seconds: read Graph,
  pub readonly calls: List<Pair>,  // In the order that they were taken.
  kept_count: Size,                // How many of them it was made with.
  // For each first syllable, the second ones that would make a call too like one of those.
  blocked: List<BitSet>,
}
  claim are_safe_pairs(@firsts, @seconds, @calls)
  claim @kept_count <= @calls.size
  claim @blocked.size == @firsts.size() and every call: Pair {
    if @can_say(call) {
      @blocked[call.first].has(call.second) != is_free(@firsts, @seconds, @calls, call)
    }
  }

spec fn Roster.can_say(self, call: Pair) -> Bool {
  call.first < @firsts.size() and call.second < @seconds.size()
}

pub spec fn Roster.can_take(self, call: Pair) -> Bool {
  @can_say(call) and is_free(@firsts, @seconds, @calls, call)
}

// No call could be added beside the roster's and these.
pub spec fn Roster.is_filled_by(self, calls: [Pair]) -> Bool {
  every call: Pair {
    not (@can_take(call) and is_free(@firsts, @seconds, calls, call))
  }
}

pub spec fn Roster.grew_from(self, before: Roster) -> Bool {
  identical(@firsts, before.firsts)
    and identical(@seconds, before.seconds)
    and before.calls.is_prefix_of(@calls)
    and @kept_count == before.kept_count
}

pub spec fn Roster.is_of(self, firsts: Graph, seconds: Graph, calls: [Pair]) -> Bool {
  identical(@firsts, firsts)
    and identical(@seconds, seconds)
    and is_permutation(@calls, calls)
    and @new_calls().is_empty()
}

// Makes a roster of kept calls. Returns none if any two of them could be mixed up.
pub fn Roster.of(firsts: Graph, seconds: Graph, calls: [Pair]) -> Roster? {
  claim if result is some(made) { made.is_of(firsts, seconds, calls) }

  var roster = Roster {
    firsts,
    seconds,
    calls: [],
    kept_count: 0,
    blocked: List.filled(firsts.size(), BitSet.new()),
  }

  if not roster.offer(calls) { return none }
  roster.kept_count = roster.calls.size
  roster
}

// Returns the calls that it has taken beside the kept ones.
pub fn Roster.new_calls(self) -> [Pair] { @calls[@kept_count..] }

// Takes each of the calls that's safe, in order of first syllable. Returns whether they all were.
pub fn Roster.offer(edit self, calls: [Pair]) -> Bool {
  claim @grew_from(old self)
  claim if result { is_permutation(@calls, old @calls + calls) }

  // It takes nothing else, and turns down none that's safe.
  claim every at in old @calls.size..@calls.size { calls.has(@calls[at]) }
  claim every call in calls { not @can_take(call) }

  var rows = List.filled(@firsts.size(), List<Size>())
  for done, call in calls {
    invariant rows.size == @firsts.size() and every each: Pair {
      calls[..done].count_of(each)
        == if each.first < rows.size { rows[each.first].count_of(each.second) } else { 0 }
    }

    rows[call.first].push(call.second)
  }

  var has_all = true
  for first, seconds in rows {
    invariant @grew_from(old self)
    invariant every call in calls { call.first >= first or not @can_take(call) }
    invariant if has_all {
      every each: Pair {
        @calls.count_of(each)
          == (old @calls).count_of(each) + if each.first < first { calls.count_of(each) } else { 0 }
      }
    }

    if not @offer_row(first, seconds) { has_all = false }
  }

  has_all
}

// Takes calls until no other could be added.
pub fn Roster.fill(edit self) {
  claim @grew_from(old self) and every call: Pair { not @can_take(call) }
  claim @calls.size == old @calls.size or (old self).can_take(@calls[old @calls.size])

  all = List.filled_by(@seconds.size(), second => Size(second))
  prove every second in 0..@seconds.size() { all.has(second) } by { prove all[second] == second }
  for first in 0..@firsts.size() {
    invariant @grew_from(old self)
      and every call: Pair { call.first >= first or not @can_take(call) }

    _ = @offer_row(first, all)
  }
}

// Returns the roster with what fits of the preferred calls, and then any others that do.
pub fn Roster.filled(take self, preferred: [Pair]) -> Roster {
  claim result.grew_from(old self) and every call: Pair { not result.can_take(call) }
  claim if can_join(old @firsts, old @seconds, old @calls, preferred) {
    every call in preferred { result.new_calls().has(call) }
  }

  _ = @offer(preferred)
  @fill()
  self
}

// Returns whether the call is one of the roster's, or can be mixed up with one.
pub fn Roster.blocks(self, call: Pair) -> Bool { @blocked[call.first].has(call.second) }

// Returns the calls that could be added, each by itself.
pub fn Roster.free(self) -> List<Pair> {
  claim every call: Pair { result.has(call) == @can_take(call) }

  var free = List<Pair>()
  for first, blocked in @blocked {
    for second in 0..@seconds.size() {
      invariant every call: Pair {
        free.has(call)
          == (@can_take(call)
            and (call.first < first or (call.first == first and call.second < second)))
      }

      if not blocked.has(second) { free.push(Pair { first, second }) }
    }
  }

  free
}

// The neighboring rows are only told once for the whole row, since there can be millions of calls.
fn Roster.offer_row(edit self, first: Size, seconds: [Size]) -> Bool {
  claim @grew_from(old self)
  claim every call: Pair {
    if call.first == first and seconds.has(call.second) { not @can_take(call) }
  }

  claim every at in old @calls.size..@calls.size {
    @calls[at].first == first and seconds.has(@calls[at].second)
  }

  claim if result { has_gained(@calls, old @calls, first, seconds) }

  var heard = BitSet.new(), has_all = true
  count_before = @calls.size
  for done, second in seconds {
    invariant (old @calls).is_prefix_of(@calls) and are_safe_pairs(@firsts, @seconds, @calls)
    invariant every at in count_before..@calls.size {
      @calls[at].first == first and seconds.has(@calls[at].second)
    }

    invariant every other: Size {
      heard.has(other)
        == any at in count_before..@calls.size { @seconds.is_confusable(@calls[at].second, other) }
    }

    invariant every each in seconds[..done] { @blocked[first].has(each) or heard.has(each) }
    invariant if has_all { has_gained(@calls, old @calls, first, seconds[..done]) }

    if @blocked[first].has(second) or heard.has(second) {
      has_all = false
      continue
    }

    heard.add_all(@seconds.neighborhood(second))
    @calls.push(Pair { first, second })
  }

  if @calls.size > count_before {
    others = @firsts.neighborhood(first).list()
    for done, other in others {
      invariant @blocked.size == @firsts.size() and every row in 0..@blocked.size {
        every each: Size {
          @blocked[row].has(each)
            == ((old @blocked)[row].has(each) or (others[..done].has(row) and heard.has(each)))
        }
      }

      @blocked[other].add_all(heard)
    }
  }

  has_all
}

spec fn has_gained(calls: [Pair], before: [Pair], first: Size, seconds: [Size]) -> Bool {
  every each: Pair {
    calls.count_of(each)
      == before.count_of(each) + if each.first == first { seconds.count_of(each.second) } else { 0 }
  }
}

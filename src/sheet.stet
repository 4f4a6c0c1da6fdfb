// Hands out the calls that were found, and says what makes a sheet right.
import ./call { Length, Pair, are_second_syllables }
import ./ceiling { are_safe_pairs, is_free, limits_room }
import ./goods { Good, Goods }
import ./graph { Graph }
import ./room { Room }
import ./roster { Roster }

pub data Sheet {
  length: Length,
  calls: List<Pair?>,  // One for each good.
  kept: Size,
  new: Size,
  room: Size,                    // How many calls of the vocabulary are left over.
  most_room: Size,               // No vocabulary with the kept calls would leave more.
  seconds: ProofOnly<Graph>,     // The graph of the calls' second syllables.
  spare: ProofOnly<List<Pair>>,  // The calls that are left over.
}

// The goods keep their calls. The printed and the spare calls are one safe vocabulary with no gaps,
// and none is spare while a good goes without. The counts are theirs, and the bound is true.
// A new single that a good is named for goes to such a good.
pub spec fn Sheet.is_right(self, graph: Graph, goods: Goods) -> Bool {
  printed = given(@calls)
  are_second_syllables(@seconds, graph, @length)
    and @length == (goods.length else @length)
    and keeps_calls(@calls, goods.list)
    and (@length is :pairs or respects_names(@calls, goods.list, printed + @spare))
    and are_safe_pairs(graph, @seconds, printed + @spare)
    and is_full(graph, @seconds, printed + @spare)
    and (@spare.is_empty() or printed.size == goods.list.size)
    and @kept == kept_by(goods.list).size
    and @kept + @new == printed.size
    and @room == @spare.size
    and limits_room(graph, @seconds, kept_by(goods.list), @new + @most_room)
}

spec fn given(calls: [Pair?]) -> List<Pair> { calls.filter_map(call => call) }

pub spec fn kept_by(goods: [Good]) -> List<Pair> { goods.filter_map(good => good.call) }

spec fn keeps_calls(calls: [Pair?], goods: [Good]) -> Bool {
  calls.size == goods.size
    and every at, good in goods { good.call is none or calls[at] == good.call }
}

// A good has the call because it kept it, or because it's named for it.
spec fn is_spoken_for(calls: [Pair?], goods: [Good], call: Pair) -> Bool {
  any at, good in goods {
    at < calls.size and calls[at] == call and (good.call == call or good.own_name == call)
  }
}

spec fn respects_names(calls: [Pair?], goods: [Good], vocabulary: [Pair]) -> Bool {
  every good in goods {
    if good.own_name is some(name) and vocabulary.has(name) { is_spoken_for(calls, goods, name) }
  }
}

// No call could simply be added.
spec fn is_full(firsts: Graph, seconds: Graph, calls: [Pair]) -> Bool {
  every call: Pair {
    if call.first < firsts.size() and call.second < seconds.size() {
      not is_free(firsts, seconds, calls, call)
    }
  }
}

pub fn Sheet.without(self) -> Size { @calls.size - @kept - @new }

// Adds the calls that were found, and any that still fit, and gives them out. A single goes to
// the good that's named for it, and the other calls go in order.
pub fn hand_out(goods: Goods, length: Length, take roster: Roster, room: Room) -> Sheet {
  proved require is_permutation(roster.calls, kept_by(goods.list)), roster.new_calls().is_empty()
  proved require length == (goods.length else length)
  proved require are_second_syllables(roster.seconds, roster.firsts, length)
  proved require limits_room(roster.firsts, roster.seconds, kept_by(goods.list), room.ceiling)
  claim result.is_right(old roster.firsts, goods)
  claim length is :pairs or respects_names(result.calls, goods.list, room.calls)
  claim result.new + result.room >= room.calls.size
    and result.new + result.most_room == room.ceiling
  claim if (old roster).is_filled_by(room.calls) { result.new + result.room == room.calls.size }

  kept = roster.calls.size
  if not roster.offer(room.calls) { panic("the search chose calls that can be mixed up") }
  prove if (old roster).is_filled_by(room.calls) {
    every call: Pair { not roster.can_take(call) }
  }

  roster.fill()
  var others = roster.new_calls().sorted_by(call => (call.first, call.second))
  prove roster.calls[..kept] == old roster.calls
  spec offered = others

  settled = give_own_names(goods.list, length, edit others)
  (calls, taken) = give_in_order(settled, others)
  spec spare = others[taken..]
  left = others.size - taken
  new = roster.new_calls().size - left

  // Giving the calls out only reorders the roster's, so they're still safe and leave no gaps.
  prove is_permutation(roster.calls, given(calls) + spare)
  prove length is :pairs or respects_names(calls, goods.list, offered)
  prove length is :pairs or respects_names(calls, goods.list, kept_by(goods.list))
  prove length is :pairs or respects_names(calls, goods.list, roster.calls)
  proof ceiling.safe_in_any_order(roster.firsts, roster.seconds, roster.calls, given(calls) + spare)
  prove is_full(roster.firsts, roster.seconds, given(calls) + spare)
  Sheet {
    length,
    calls,
    kept,
    new,
    room: left,
    most_room: room.ceiling - new,
    seconds: proof_only(roster.seconds),
    spare: proof_only(spare),
  }
}

// Returns each good's kept call, or else its own name if that can be taken from the others.
fn give_own_names(goods: [Good], length: Length, edit others: List<Pair>) -> List<Pair?> {
  claim keeps_calls(result, goods)
  claim length is :pairs or respects_names(result, goods, old others)
  claim is_permutation(given(result) + others, kept_by(goods) + old others)

  var calls = List<Pair?>()
  for done, good in goods {
    invariant keeps_calls(calls, goods[..done])
    invariant every call: Pair {
      given(calls).count_of(call) + others.count_of(call)
        == kept_by(goods[..done]).count_of(call) + (old others).count_of(call)
    }

    invariant every call in old others { others.has(call) or is_spoken_for(calls, goods, call) }
    invariant length is :pairs or every earlier in goods[..done] {
      if earlier.own_name is some(name) and (old others).has(name) {
        is_spoken_for(calls, goods, name)
      }
    }

    if length is :singles and good.own_name is some(name) and others.find(name) is some(at) {
      calls.push(others.remove(at))
    } else {
      calls.push(good.call)
    }
  }

  calls
}

// Fills the gaps among the settled calls. Returns them all, and how many of the others that took.
fn give_in_order(settled: [Pair?], others: [Pair]) -> (List<Pair?>, Size) {
  claim only_fills_gaps(result.0, settled) and result.1 <= others.size
  claim is_permutation(given(result.0), given(settled) + others[..result.1])
  claim result.1 == others.size or given(result.0).size == settled.size

  var calls = List<Pair?>(), taken = 0
  for done, call in settled {
    invariant only_fills_gaps(calls, settled[..done]) and 0 <= taken <= others.size
    invariant every each: Pair {
      given(calls).count_of(each)
        == given(settled[..done]).count_of(each) + others[..taken].count_of(each)
    }

    invariant taken == others.size or given(calls).size == done

    if call is none and taken < others.size {
      calls.push(others[taken])
      taken += 1
    } else {
      calls.push(call)
    }
  }

  (calls, taken)
}

spec fn only_fills_gaps(calls: [Pair?], before: [Pair?]) -> Bool {
  calls.size == before.size and every at, call in before { call is none or calls[at] == call }
}

// Finds the room beside kept calls, which is the calls that can join them. This chooses the
// searches and their budgets. The searches are in free_calls.stet, blocks.stet and own_names.stet.
import ./budget { Budget, Steps }
import ./call { Pair }
import ./ceiling { can_join, limits_room }
import ./coin { Coinage }
import ./free_calls
import ./own_names
import ./roster { Roster }

// `calls` are safe beside the kept ones, and no more than `ceiling` can be. Neither counts those.
pub data Room { calls: List<Pair>, ceiling: Size }

// To know what the names would cost, the search that ignores them needs all the steps that it would
// have without them. So the searches around the names get as many again, and what it leaves.
pub fn Room.for_singles(kept: Roster, names: [Pair], steps: Steps) -> Room {
  proved require kept.new_calls().is_empty()
  claim limits_room(kept.firsts, kept.seconds, kept.calls, result.ceiling)
  claim result.calls.size >= ignoring_names(kept, steps).0.calls.size
  claim if names.is_empty() {
    result == ignoring_names(kept, steps).0 and kept.is_filled_by(result.calls)
  }

  (plain, left) = ignoring_names(kept, steps)
  var budget = Budget.new(steps.saturating_add(left))
  own_names.work_in(kept, names, plain, edit budget)
}

// Returns the room for singles if no good is named for one, and the steps that are left.
pub fn ignoring_names(kept: Roster, steps: Steps) -> (Room, Steps) {
  claim limits_room(kept.firsts, kept.seconds, kept.calls, result.0.ceiling)
  claim kept.is_filled_by(result.0.calls)

  var budget = Budget.new(steps)
  room = free_calls.search(kept, edit budget).without_gaps(kept)
  (room, budget.left)
}

// A search around the kept pairs can miss the vocabulary that they came from. So that's found again
// first, on a budget of its own, and it's only given up for a larger one.
pub fn Room.for_pairs(kept: Roster, steps: Steps) -> Room {
  proved require identical(kept.seconds, kept.firsts)
  claim limits_room(kept.firsts, kept.seconds, kept.calls, result.ceiling)
  claim loses_no_room(coin.coin(kept.firsts, steps), kept.calls, result.calls.size, result.ceiling)

  rest = rest_of(coin.coin(kept.firsts, steps), kept)
  if rest is some(room) and room.calls.size == room.ceiling { return room }

  var budget = Budget.new(steps)
  searched = coin.room_in_blocks(kept.firsts, kept.calls, edit budget)
  if rest is some(room) {
    room.without_gaps(kept).or_larger(searched.without_gaps(kept))
  } else {
    searched
  }
}

// Returns the coinage's other pairs, unless a kept call is in the way of one.
fn rest_of(coinage: Coinage, kept: Roster) -> Room? {
  proved require identical(kept.firsts, coinage.vocabulary.graph),
    identical(kept.seconds, kept.firsts)
  claim if result is some(room) {
    limits_room(kept.firsts, kept.seconds, kept.calls, room.ceiling)
      and can_join(kept.firsts, kept.seconds, kept.calls, room.calls)
      and loses_no_room(coinage, kept.calls, room.calls.size, room.ceiling)
  } else {
    any call in kept.calls { not coinage.vocabulary.listed_pairs().has(call) }
  }

  in_use = Set.of(kept.calls)
  var calls = coinage.vocabulary.all_pairs()
  if calls.any(call => kept.blocks(call) and not in_use.has(call)) { return none }
  proof ceiling.without_kept(kept.firsts, kept.seconds, kept.calls, calls)
  prove every call in calls { kept.blocks(call) == kept.calls.has(call) }
  spec others = calls.filter(call => not kept.calls.has(call))
  calls.retain(call => not kept.blocks(call))
  prove calls == others

  proof ceiling.room_is_the_rest(kept.firsts, kept.seconds, kept.calls, coinage.pairs_ceiling)
  Room { calls, ceiling: coinage.pairs_ceiling - kept.calls.size }
}

// If the kept pairs are all the coinage's, the room found beside them is at least the rest of its
// pairs, and the bound is at most the rest of its ceiling. So if it's proved, the room is too.
pub spec fn loses_no_room(coinage: Coinage, kept: [Pair], found: Int, most: Int) -> Bool {
  pairs = coinage.vocabulary.listed_pairs()
  not kept.all(call => pairs.has(call))
    or (kept.size + found >= pairs.size and kept.size + most <= coinage.pairs_ceiling)
}

// Returns the room as a sheet would count it, with any calls that could simply be added.
pub fn Room.without_gaps(self, kept: Roster) -> Room {
  claim result.ceiling == @ceiling and kept.is_filled_by(result.calls)
  claim if can_join(kept.firsts, kept.seconds, kept.calls, @calls) {
    result.calls.size >= @calls.size
  }

  calls = copy kept.filled(@calls).new_calls()
  prove if can_join(kept.firsts, kept.seconds, kept.calls, @calls) {
    calls.size >= @calls.size
  } by {
    pigeonhole(@calls, call => call, calls)
  }

  Room { calls, ceiling: @ceiling }
}

// Returns these calls unless the other room has more, with the lower of the two ceilings.
pub fn Room.or_larger(take self, take other: Room) -> Room {
  ceiling = min(@ceiling, other.ceiling)
  Room { calls: if other.calls.size > @calls.size { other.calls } else { @calls }, ceiling }
}

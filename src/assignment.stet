// Runs the searches that a sheet needs, which depend on the calls that the goods keep.
import ./budget { Budget, Steps }
import ./call { second_syllables, single }
import ./ceiling
import ./coin { Halfway }
import ./goods { Goods }
import ./graph { Graph }
import ./own_names
import ./room { Room, ignoring_names, loses_no_room }
import ./roster { Roster }
import ./sheet { Sheet, hand_out, kept_by }

pub fn assign(graph: Graph, goods: Goods, steps: Steps) -> Sheet {
  claim result.is_right(graph, goods)

  // Beside kept singles, names never leave fewer calls than the same sheet has without them.
  claim if goods.length == :singles {
    result.new + result.room >= singles_without_names(graph, goods, steps)
  }

  claim if goods.length == :singles and goods.own_names().is_empty() {
    result.new + result.room == singles_without_names(graph, goods, steps)
  }

  claim if goods.length == :pairs {
    loses_no_room(
      coin.coin(graph, steps),
      kept_by(goods.list),
      result.new + result.room,
      result.new + result.most_room,
    )
  }

  length = goods.length else return assign_afresh(graph, goods, steps)
  seconds = second_syllables(graph, length)
  kept = roster_of_kept(graph, seconds, goods)
  room = match length {
    :singles => Room.for_singles(kept, goods.own_names(), steps)
    :pairs => Room.for_pairs(kept, steps)
  }

  proof ceiling.room_in_any_order(graph, seconds, kept.calls, kept_by(goods.list), room.ceiling)
  hand_out(goods, length, kept, room)
}

// Only a claim calls this. It's how many singles join the kept ones if no good is named for any.
fn singles_without_names(graph: Graph, goods: Goods, steps: Steps) -> Size {
  seconds = second_syllables(graph, :singles)
  ignoring_names(roster_of_kept(graph, seconds, goods), steps).0.calls.size
}

// These are the searches that `read` makes, so they find as many calls.
fn assign_afresh(graph: Graph, goods: Goods, steps: Steps) -> Sheet {
  proved require goods.length is none
  claim result.is_right(graph, goods)

  halfway = Halfway.reach(graph, steps)
  groundwork = halfway.groundwork
  singles = Room { calls: groundwork.singles.map(single), ceiling: groundwork.ceiling }
  one = second_syllables(graph, :singles)
  proof ceiling.limits_as_pairs(graph, one, singles.ceiling)
  empty = roster_of_kept(graph, one, goods)
  sheet = hand_out(goods, :singles, empty, singles)
  if sheet.without() == 0 {
    names = goods.own_names()
    if names.is_empty() { return sheet }

    var budget = Budget.new(halfway.left)
    named = own_names.work_in(empty, names, singles.without_gaps(empty), edit budget)
    return hand_out(goods, :singles, empty, named)
  }

  coinage = halfway.finish()
  pairs = Room { calls: coinage.vocabulary.all_pairs(), ceiling: coinage.pairs_ceiling }
  hand_out(goods, :pairs, roster_of_kept(graph, graph, goods), pairs)
}

fn roster_of_kept(firsts: Graph, seconds: Graph, goods: Goods) -> Roster {
  from firsts, seconds

  claim result.is_of(firsts, seconds, kept_by(goods.list))

  Roster.of(firsts, seconds, goods.list.filter_map(good => good.call))
    else panic("kept calls that clash weren't refused")
}

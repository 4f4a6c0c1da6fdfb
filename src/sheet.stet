// Which call each good gets, and the text that says so.
import ./budget { Budget, Steps }
import ./ceiling { Pair }
import ./coin { Groundwork }
import ./goods { Goods, Length, spelled }
import ./graph { Graph }
import ./room { Room }
import ./roster { Roster }
import ./vocabulary { Vocabulary }

pub data Sheet {
  length: Length,
  calls: List<Pair?>,  // One for each good.
  kept: Size,
  new: Size,
  room: Size,       // How many calls of the vocabulary are left over.
  most_room: Size,  // No vocabulary with the kept calls would leave more.
}

pub fn Sheet.without(self) -> Size { @calls.size - @kept - @new }

pub fn assign(graph: Graph, goods: Goods, steps: Steps) -> Sheet {
  var budget = Budget.new(steps)
  length = goods.length else return assign_afresh(graph, goods, edit budget)
  seconds = second_syllables(graph, length)
  kept = keep(graph, seconds, goods)
  room = match length {
    :singles => Room.beside(kept, edit budget)
    :pairs => coin.room_for_pairs(graph, kept.calls, edit budget)
  }

  hand_out(goods, length, kept, room)
}

// These are the searches that `read` makes, so they find as many calls.
fn assign_afresh(graph: Graph, goods: Goods, edit budget: Budget) -> Sheet {
  groundwork = Groundwork.for_pairs(graph, edit budget)
  singles = Room {
    calls: groundwork.singles.map(first => Pair { first, second: 0 }),
    ceiling: groundwork.ceiling,
  }

  one = second_syllables(graph, :singles)
  sheet = hand_out(goods, :singles, keep(graph, one, goods), singles)
  if sheet.without() == 0 { return sheet }

  coinage = groundwork.coinage(edit budget)
  pairs = Room { calls: all_pairs(coinage.vocabulary), ceiling: coinage.pairs_ceiling }
  hand_out(goods, :pairs, keep(graph, graph, goods), pairs)
}

fn all_pairs(vocabulary: Vocabulary) -> List<Pair> {
  var pairs = List<Pair>()
  for first, seconds in vocabulary.pairs {
    for second in seconds { pairs.push(Pair { first, second }) }
  }

  pairs
}

fn second_syllables(graph: Graph, length: Length) -> Graph {
  match length {
    :singles => Graph.new(1)
    :pairs => graph
  }
}

fn keep(firsts: Graph, seconds: Graph, goods: Goods) -> Roster {
  from firsts, seconds

  Roster.of(firsts, seconds, goods.list.filter_map(good => good.call))
    else panic("kept calls that clash weren't refused")
}

// Adds the calls that were found, and any that still fit, and gives them out in order.
fn hand_out(goods: Goods, length: Length, take roster: Roster, room: Room) -> Sheet {
  kept = roster.calls.size
  if not roster.offer(room.calls) { panic("the search chose calls that can be mixed up") }
  roster.fill()
  others = roster.calls[kept..].sorted_by(call => (call.first, call.second))

  var calls = List<Pair?>(), new = 0
  for good in goods.list {
    if good.call is none and new < others.size {
      calls.push(others[new])
      new += 1
    } else {
      calls.push(good.call)
    }
  }

  Sheet { length, calls, kept, new, room: others.size - new, most_room: room.ceiling - new }
}

// The text can be read back as goods.
pub fn Sheet.text(self, goods: Goods, names: [Text]) -> Text {
  // At the very start, this character would be read back as a byte-order mark.
  var out = ""
  if goods.list.first() is some(first) and first.name.starts_with("\u{feff}") { out.add(" ") }
  for at, good in goods.list {
    out.add(good.name)
    if @calls[at] is some(call) { out.add(" = {spelled(call, @length, names)}") }
    out.add("\n")
  }

  out + @summary()
}

fn Sheet.summary(self) -> Text {
  standing = if @room == @most_room {
    "proved the most"
  } else {
    "the best found within the budget (no more than {@most_room} can fit)"
  }

  "# {@length.title}: {@kept} kept, {@new} new, {@without()} without a call.\n"
    + "# Room for {@room} more, {standing}.\n"
}

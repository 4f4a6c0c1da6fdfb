// A vocabulary that can only grow safely. It takes a call just if that can't be mixed up with one
// that it has, so a mistake in a search can't put two confusable calls on a sheet.
import bitset { BitSet }
import ./ceiling { Pair }
import ./graph { Graph }

pub type Roster {
  pub readonly firsts: read Graph,
  pub readonly seconds: read Graph,
  pub readonly calls: List<Pair>,  // In the order that they were taken.
  // For each first syllable, the second ones that would make a call too like one of those.
  blocked: List<BitSet>,
}

// Returns none if any two of the calls could be mixed up.
pub fn Roster.of(firsts: Graph, seconds: Graph, calls: [Pair]) -> Roster? {
  var roster = Roster {
    firsts,
    seconds,
    calls: [],
    blocked: List.filled(firsts.size(), BitSet.new()),
  }

  if roster.offer(calls) { roster } else { none }
}

// Takes each of the calls that's safe. Returns whether they all were.
pub fn Roster.offer(edit self, calls: [Pair]) -> Bool {
  var rows = List.filled(@firsts.size(), List<Size>())
  for call in calls { rows[call.first].push(call.second) }

  var has_all = true
  for first, seconds in rows {
    if not @offer_row(first, seconds) { has_all = false }
  }

  has_all
}

// Takes calls until no other could be added.
pub fn Roster.fill(edit self) {
  all = List.filled_by(@seconds.size(), second => Size(second))
  for first in 0..@firsts.size() { _ = @offer_row(first, all) }
}

// Returns the calls that could be added, each by itself.
pub fn Roster.free(self) -> List<Pair> {
  var free = List<Pair>()
  for first, blocked in @blocked {
    for second in 0..@seconds.size() {
      if not blocked.has(second) { free.push(Pair { first, second }) }
    }
  }

  free
}

// The neighboring rows are only told once for the whole row, since there can be millions of calls.
fn Roster.offer_row(edit self, first: Size, seconds: [Size]) -> Bool {
  var heard = BitSet.new(), has_all = true
  count_before = @calls.size
  for second in seconds {
    if @blocked[first].has(second) or heard.has(second) {
      has_all = false
      continue
    }

    heard.add_all(@seconds.neighborhood(second))
    @calls.push(Pair { first, second })
  }

  if @calls.size > count_before {
    for other in @firsts.neighborhood(first).list() { @blocked[other].add_all(heard) }
  }

  has_all
}

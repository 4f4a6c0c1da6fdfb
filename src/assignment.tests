import ./call { Length, Pair }
import ./coin { Groundwork }
import ./free_calls
import ./goods { Good }
import ./model { Call, Sketch, as_calls, as_pairs, plenty }

// The kept calls alternate with the goods that need one, for as long as there are both.
fn goods_of(kept: [Call], needy: Size) -> Goods {
  var list = List<Good>()
  for at in 0..max(kept.size, needy) {
    if at < needy { list.push(Good { name: "new {at}", call: none }) }
    if at < kept.size {
      list.push(Good { name: "kept {at}", call: as_pairs(kept)[at] })
    }
  }

  length: Length? = kept.first().map(call => if call.size == 1 { Length.singles } else { :pairs })
  Goods { list, length }
}

fn all_calls(sketch: Sketch, length: Length) -> List<Call> {
  if length is :singles { sketch.all_singles() } else { sketch.all_pairs() }
}

// Expects all that has to hold whatever the budget is, apart from the bound.
fn assign_safely(sketch: Sketch, kept: [Call], needy: Size, steps: Steps) -> Sheet {
  goods = goods_of(kept, needy)
  sheet = assign(sketch.graph(), goods, steps)
  all = all_calls(sketch, sheet.length)
  expect sheet.calls.size == goods.list.size and (goods.length else sheet.length) == sheet.length

  var given = List<Pair?>()
  for at, good in goods.list {
    if good.call is none {
      given.push(sheet.calls[at])
    } else {
      expect sheet.calls[at] == good.call
    }
  }

  new = as_calls(given.filter_map(call => call), all[0].size)
  expect sketch.is_safe(kept + new) and new.all(call => all.has(call))
  expect new.is_sorted() and given[new.size..].all(call => call is none)
  expect (sheet.kept, sheet.new, sheet.without()) == (kept.size, new.size, needy - new.size)
  expect sheet.room <= sheet.most_room
  if new.size < needy {
    expect sheet.room == 0
    expect all.all(call => (kept + new).any(other => sketch.can_mix_up(call, other)))
  }

  sheet
}

test "small sheets agree with brute force, and are within their bounds on any budget" (
  seed: u64,
  length: Length,
  picks: List<u8>,
  needy: u8,
  steps: u16,
) {
  set_time_limit(120s)
  sketch = Sketch.of_seed(1 + Int(seed % 7), seed)
  kept = sketch.safe_picks(all_calls(sketch, length), picks.first_items(4))
  for allowed in [0, Int(steps), plenty] {
    sheet = assign_safely(sketch, kept, 1 + needy % 12, allowed)
    most = sketch.most_beside(kept, all_calls(sketch, sheet.length))
    expect sheet.new + sheet.room <= most <= sheet.new + sheet.most_room
    expect allowed != plenty or sheet.room == sheet.most_room
  }
}

test "with none kept, singles are used if they're enough, and there are as many as read finds" (
  seed: u64,
  needy: u8,
  steps: u16,
) {
  set_time_limit(120s)
  sketch = Sketch.of_seed(14, seed)
  sheet = assign_safely(sketch, [], 1 + needy % 10, 10 * Int(steps))
  coinage = coin.coin(sketch.graph(), 10 * Int(steps))
  singles = coinage.single_bounds().found
  expect (sheet.length is :singles) == (singles >= sheet.calls.size)
  expect sheet.new + sheet.room
    >= if sheet.length is :singles { singles } else { coinage.pair_bounds().found }
}

test "a full sheet has no room, even with no budget" {
  sheet = assign_safely(Sketch.ring(5), [[0, 0], [0, 2], [2, 0], [2, 2]], 1, 0)
  expect (sheet.new, sheet.room, sheet.most_room) == (0, 0, 0)
}

// These are too large for brute force. A search of all the free calls at once knows nothing of
// pinned syllables, blocks or their ceilings.
test "the blocks agree with a search of all the free pairs" (
  seed: u64,
  picks: List<u8>,
  steps: u16,
) {
  set_time_limit(120s)
  var sketch = Sketch.sparse(11, 2, seed)
  if seed % 2 == 0 { sketch.plant_ring() }

  kept = sketch.safe_picks(sketch.all_pairs(), [u8.wrap(seed / 2)] + picks.first_items(8))

  graph = sketch.graph()
  var budget = Budget.new(plenty)
  whole = free_calls.search(try Roster.of(graph, graph, as_pairs(kept)), edit budget)
  expect whole.calls.size == whole.ceiling

  sheet = assign_safely(sketch, kept, 0, plenty)
  expect sheet.room == whole.ceiling and sheet.most_room == whole.ceiling
  expect assign_safely(sketch, kept, 200, 10 * Int(steps)).without() >= 200 - whole.ceiling
  expect assign_safely(sketch, kept, 0, 10 * Int(steps)).most_room >= whole.ceiling
}

// One ring's four calls leave no room for a fifth, and the same calls backward aren't kept.
test "separate clusters are solved exactly, though there are too many free pairs for that" {
  edges = List.filled_by(30, a => (Size(a), Size((a + 6) % 30)))
  kept: List<Call> = [[0, 1], [0, 13], [12, 1], [12, 13]]
  sheet = assign_safely(Sketch { size: 30, edges }, kept, 0, 20_000_000)
  expect (sheet.room, sheet.most_room) == (35 * 5, 35 * 5)
}

test "a block that's too large for a graph of its free pairs is still walked" {
  ring = Sketch.ring(13)
  expect assign_safely(ring, [[0, 0]], 0, 0).room == 35
  expect assign_safely(ring, [[0, 0]], 0, 4_000_000).room > 35
}

// After those of goods_of, there's a good that's named for each syllable that's picked.
fn named_goods(sketch: Sketch, kept: [Call], needy: Size, picks: [u8]) -> Goods {
  var goods = goods_of(kept, needy)
  for pick in picks {
    own_name = Pair { first: pick % sketch.size, second: 0 }
    goods.list.push_unique(Good { name: "s{own_name.first}", call: none, own_name })
  }

  goods
}

fn nameless(take goods: Goods) -> Goods {
  for edit good in goods.list { good.own_name = none }
  goods
}

// Goes down the list of syllables, and takes each name that's safe, if `least` singles still fit.
fn names_due(sketch: Sketch, kept: [Call], goods: Goods, least: Int) -> List<Call> {
  names = as_calls(goods.list.filter_map(good => good.own_name), 1)
  var taken = copy kept
  for name in names.sorted() {
    trial = taken + [name]
    if sketch.is_safe(trial)
        and trial.size + sketch.most_beside(trial, sketch.all_singles()) >= least {
      taken = trial
    }
  }

  taken[kept.size..]
}

// Expects what has to hold of singles at any budget, and returns the names that were given.
fn names_given(sketch: Sketch, goods: Goods, sheet: Sheet) -> List<Call> {
  var names = List<Pair>(), others = List<Pair?>()
  for at, good in goods.list {
    if good.call is not none {
      expect sheet.calls[at] == good.call
    } else if good.own_name is some(name) and sheet.calls[at] == name {
      names.push(name)
    } else {
      others.push(sheet.calls[at])
    }
  }

  printed = as_calls(sheet.calls.filter_map(call => call), 1)
  rest = others.filter_map(call => call)
  expect sheet.length is :singles and sketch.is_safe(printed)
  expect sheet.new == names.size + rest.size
  expect as_calls(rest, 1).is_sorted() and others[rest.size..].all(call => call is none)
  expect not goods.list.any(good => good.own_name is some(name) and rest.has(name))
  expect rest.size == others.size or sketch.most_beside(printed, sketch.all_singles()) == 0
  as_calls(names, 1).sorted()
}

test "beside kept singles, names are given unless they'd cost room, and the bound ignores them" (
  seed: u64,
  picks: List<u8>,
  needy: u8,
  steps: u16,
) {
  set_time_limit(120s)
  sketch = if seed % 2 == 0 { Sketch.sparse(14, 3, seed) } else { Sketch.of_seed(14, seed) }
  all = sketch.all_singles()
  kept = sketch.safe_picks(all, [u8.wrap(seed / 2), u8.wrap(seed / 512)])
  goods = named_goods(sketch, kept, needy % 4, picks)
  most = sketch.most_beside(kept, all)
  for allowed in [0, Int(steps), plenty] {
    sheet = assign(sketch.graph(), goods, allowed)
    names = names_given(sketch, goods, sheet)
    expect sheet.new + sheet.room <= most <= sheet.new + sheet.most_room
    if allowed == plenty {
      expect names == names_due(sketch, kept, goods, kept.size + most)
      expect sheet.room == sheet.most_room
    }
  }
}

test "with none kept, names are given unless they'd leave fewer singles than read finds" (
  seed: u64,
  picks: List<u8>,
  steps: u16,
) {
  set_time_limit(120s)
  sketch = if seed % 4 == 0 { Sketch.of_seed(14, seed) } else { Sketch.sparse(14, 3, seed) }
  goods = named_goods(sketch, [], 0, [u8.wrap(seed / 4)] + picks.first_items(5))
  most = sketch.most_safe(sketch.all_singles())
  for allowed in [0, Int(steps), plenty] {
    var budget = Budget.new(allowed)
    graph = sketch.graph()
    found = Groundwork.for_pairs(graph, edit budget).singles.size
    if found < goods.list.size { continue }

    sheet = assign(graph, goods, allowed)
    names = names_given(sketch, goods, sheet)
    expect sheet.without() == 0
    expect found <= sheet.new + sheet.room <= most <= sheet.new + sheet.most_room
    expect allowed != plenty or names == names_due(sketch, [], goods, most)
  }
}

// Either name moves every single of the ring, and together they'd leave only five.
test "a name is given even if every other single has to move for it" {
  ring = Sketch.ring(12)
  first: u8 = each(0, 1)
  goods = named_goods(ring, [], 0, [first + 3, first])
  sheet = assign(ring.graph(), goods, plenty)
  expect names_given(ring, goods, sheet) == [[Size(first)]] and sheet.room == 4
}

test "names don't change the choice of singles or pairs, or a sheet of pairs" (
  seed: u64,
  keeps_pair: Bool,
  picks: List<u8>,
  steps: u16,
) {
  set_time_limit(120s)
  sketch = Sketch.of_seed(9, seed)
  goods = named_goods(sketch, if keeps_pair { [[1, 2]] } else { [] }, 1, picks)
  sheet = assign(sketch.graph(), goods, steps)
  plain = assign(sketch.graph(), nameless(goods), steps)
  expect sheet.length == plain.length
  if plain.length is :pairs {
    expect (sheet.calls, sheet.room, sheet.most_room) == (plain.calls, plain.room, plain.most_room)
  }
}

// These lists are large enough that what's found depends on the budget.
test "beside kept singles, names never cost room or a good's call, at any budget" (
  seed: u64,
  picks: List<u8>,
  needy: u8,
  steps: u16,
) {
  set_time_limit(120s)
  sketch = if seed % 2 == 0 { Sketch.sparse(60, 6, seed) } else { Sketch.of_seed(40, seed) }
  kept = sketch.safe_picks(sketch.all_singles(), [u8.wrap(seed / 2), u8.wrap(seed / 512)])
  goods = named_goods(sketch, kept, needy % 20, picks)
  for allowed in [0, Int(steps), 10 * Int(steps)] {
    sheet = assign(sketch.graph(), goods, allowed)
    plain = assign(sketch.graph(), nameless(goods), allowed)
    expect sheet.room >= plain.room and sheet.without() <= plain.without()
    expect sheet.new + sheet.most_room == plain.new + plain.most_room
  }
}

// Rings of different sizes, whose pairs are settled on some budgets and not on others.
fn two_rings(seed: u64) -> Sketch {
  (first, second) = (Sketch.ring(5 + Int(seed % 9)), Sketch.ring(5 + Int(seed / 9 % 9)))
  Sketch {
    size: first.size + second.size,
    edges: first.edges + second.edges.map(((a, b)) => (Size(a + first.size), Size(b + first.size))),
  }
}

test "kept pairs from a new sheet's vocabulary get the rest of it, or more, however often" (
  seed: u64,
  picks: List<u8>,
  added: List<u8>,
  steps: u16,
) {
  set_time_limit(120s)
  sketch = if seed % 3 == 0 { Sketch.sparse(16, 4, seed) } else { two_rings(seed / 3) }
  for allowed in [0, 10 * Int(steps), 100 * Int(steps)] {
    first = assign(sketch.graph(), goods_of([], sketch.size * sketch.size), allowed)
    all = as_calls(first.calls.filter_map(call => call))
    var kept = sketch.safe_picks(all, [u8.wrap(seed / 243)] + picks)
    for more in [u8(0)] + added.first_items(2) {
      sheet = assign_safely(sketch, kept, more % 16, allowed)
      size = sheet.kept + sheet.new + sheet.room
      expect size >= all.size
      expect first.most_room > 0 or (size == all.size and sheet.room == sheet.most_room)
      if size > all.size { break }

      kept = as_calls(sheet.calls.filter_map(call => call))
      expect kept.all(call => all.has(call))
    }
  }
}

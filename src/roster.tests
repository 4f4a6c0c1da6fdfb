import ./model { Sketch, as_calls, as_pairs }

test "a roster is made just from safe calls, and frees just those that are safe beside them" (
  seed: u64,
  picks: List<u8>,
) {
  sketch = Sketch.of_seed(8, seed)
  graph = sketch.graph()
  all = sketch.all_pairs()
  calls = picks.first_items(4).map(pick => copy all[pick % all.size])
  made = Roster.of(graph, graph, as_pairs(calls))
  expect (made is not none) == sketch.is_safe(calls)
  roster = made else return
  expect as_calls(roster.calls).sorted() == calls.sorted()
  expect as_calls(roster.free()) == all.filter(call => sketch.is_safe(calls + [call]))
}

test "whatever it's offered, a roster stays safe, and a filled one has no room" (
  seed: u64,
  picks: List<u8>,
) {
  sketch = Sketch.of_seed(8, seed)
  graph = sketch.graph()
  first = Pair { first: 3, second: 5 }
  var roster = try Roster.of(graph, graph, [first])
  _ = roster.offer(picks.map(pick => Pair { first: pick / 32, second: pick % 8 }))
  roster.fill()
  calls = as_calls(roster.calls)
  expect sketch.is_safe(calls) and roster.calls[0] == first and roster.free().is_empty()
  expect roster.calls == [first] + roster.new_calls()
  expect sketch.all_pairs().all(call => calls.any(other => sketch.can_mix_up(call, other)))
}

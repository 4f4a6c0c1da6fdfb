import ./model { Sketch, as_calls, as_pairs, plenty }

test "the room beside kept calls is within its bounds, and exact if the budget allows" (
  seed: u64,
  is_pairs: Bool,
  picks: List<u8>,
  steps: u16,
) {
  set_time_limit(120s)
  sketch = Sketch.of_seed(if is_pairs { 6 } else { 16 }, seed)
  all = if is_pairs { sketch.all_pairs() } else { sketch.all_singles() }
  kept = sketch.safe_picks(all, picks.first_items(3))
  most = sketch.most_beside(kept, all)

  graph = sketch.graph()
  seconds = if is_pairs { sketch.graph() } else { Graph.new(1) }
  roster = try Roster.of(graph, seconds, as_pairs(kept))
  for allowed in [Int(steps), plenty] {
    var budget = Budget.new(allowed)
    room = search(roster, edit budget)
    expect sketch.is_safe(kept + as_calls(room.calls, all[0].size)) and most <= room.ceiling
    expect allowed == steps or room.calls.size == room.ceiling
  }
}

// Random walks through safe vocabularies. They prove nothing, but in a large product they find
// better ones than branch and bound ever reaches.
//
// A move forces a call in, evicts those that it's confusable with, and takes any call that this
// sets free. An even swap is always made. A move that evicts two calls is made only now and then,
// and less often as the walk cools.
import parallel
import ./budget { Budget, Steps }
import ./dice { Dice }
import ./grid { Format }
import ./product { Best, Product }
import ./sprint

// At a chill of n, one in 2^n of the moves that evict two calls is made.
pub type Chill = Int where 0 <= it < 32
data Schedule { from: Chill, to: Chill } where from <= to

// Sparse, regular graphs such as rings do best when it's very cold, and dense ones when it's warm.
// There's one walk for each schedule, however many cores there are, so the calls don't depend on
// that.
const schedules: List<Schedule> = [
  Schedule { from: 1, to: 5 },
  Schedule { from: 4, to: 11 },
  Schedule { from: 10, to: 18 },
  Schedule { from: 18, to: 24 },
]

pub const steps_per_try = 2
pub const steps_per_move = 40
pub const steps_per_neighbor = 2

// A call's own eviction is paid for when it's chosen.
pub inline fn move_price(confusable_count: Size) -> Steps {
  steps_per_move + steps_per_neighbor * confusable_count
}

// The chosen calls that are confusable with some call, which blocks itself if it's chosen. `mix` is
// their numbers joined by xor, so when there's only one, it says which.
data Blockers { count: u32, mix: u32 }

// This is added to a chosen call's own count, so that one comparison is enough to refuse a try.
const chosen_mark: u32 = 1 << 31

// A kept call counts as more blockers than a move can evict.
const kept_weight: u32 = 3

const bits_per_blockers = 64

type Walk {
  blockers: List<Blockers>,
  size: Int,
  freed: List<Size>,  // The calls that have lost their last blocker during this move.
  dice: Dice,
}

// Looks for a larger vocabulary, starting from the best one. It never changes the ceiling. The
// walks stay clear of any kept calls, which `best` doesn't count.
pub fn improve(product: Product, edit best: Best, edit budget: Budget, kept: [Size] = []) {
  claim best.calls.size >= old best.calls.size and best.ceiling == old best.ceiling
  claim budget.left <= old budget.left

  if best.is_largest() { return }

  steps = budget.left / schedules.size

  // A grid has no way to show a kept call.
  format = if kept.is_empty() { Format.of(product, best.ceiling) } else { none }
  outcomes =
    parallel.map(schedules, schedule => walk_from(best, product, kept, format, schedule, steps))
  for done, (found, spent) in outcomes {
    invariant old budget.left - done * steps <= budget.left <= old budget.left

    budget.settle(spent)
    if found.calls.size > best.calls.size { best.calls = found.calls }
  }
}

// Returns the best vocabulary that one walk passed through, and the steps that it took.
fn walk_from(
  start: Best,
  product: Product,
  kept: [Size],
  format: Format?,
  schedule: Schedule,
  steps: Steps,
) -> (Best, Steps) {
  // Every pass of a walk's loops is paid for, so it stops.
  claim result.1 <= steps
  claim terminates

  var best = copy start, budget = Budget.new(steps)
  if Walk.new(product, start.calls, schedule.from, edit budget, kept) is some(fresh) {
    var walk = fresh
    for chill in schedule.from..=schedule.to {
      stages_left = schedule.to - chill + 1
      budget.share(
        stages_left,
        (edit share) => walk.wander(product, format, chill, edit best, edit share),
      )
    }
  }

  (best, steps - budget.left)
}

// Memory costs a step for each bit. Returns none if the budget is too small.
fn Walk.new(
  product: Product,
  calls: [Size],
  seed: Int,
  edit budget: Budget,
  kept: [Size] = [],
) -> Walk? {
  if not budget.spend(bits_per_blockers * product.size()) { return none }

  blockers = List.filled(product.size(), Blockers { count: 0, mix: 0 })
  var walk = Walk { blockers, size: 0, freed: [], dice: Dice.new(u64(seed)) }
  for call in kept {
    if not budget.spend(move_price(product.confusable_count(call))) { return none }
    product.each_confusable(call, other => walk.blockers[other].count += kept_weight)
  }

  for call in calls {
    if not walk.force(product, call, edit budget) { return none }
  }

  walk
}

fn Walk.wander(
  edit self,
  product: Product,
  format: Format?,
  chill: Chill,
  edit best: Best,
  edit budget: Budget,
) {
  claim budget.left <= old budget.left
  claim never uses Budget.new

  // A sprint can't take over the freed calls of a move that the last stage cut short.
  while not @freed.is_empty() {
    decreases budget.left

    if not @move(product, chill, edit best, edit budget) { return }
  }

  // A short one isn't worth laying out a grid for.
  if format is some(suited)
      and not best.is_largest()
      and budget.left > 4 * sprint.margin(product, best.ceiling) {
    var calls = @chosen()
    sprint.run(suited, product, chill, edit calls, edit @dice, edit best, edit budget)
    @blockers.fill(Blockers { count: 0, mix: 0 })
    @size = 0
    for call in calls { @choose(product, call) }
  }

  loop {
    decreases budget.left

    if not @move(product, chill, edit best, edit budget) { return }
  }
}

// Makes the next move. Returns false if the stage is over.
inline fn Walk.move(
  edit self,
  product: Product,
  chill: Chill,
  edit best: Best,
  edit budget: Budget,
) -> Bool {
  claim budget.left <= old budget.left - Int(result)

  if best.is_largest() { return false }

  call = @next_call(chill, edit budget) else return false
  if not @force(product, call, edit budget) { return false }
  while @freed.pop() is some(free) {
    decreases (budget.left, @freed.size)

    if @blockers[free].count == 0 and not @force(product, free, edit budget) { return false }
  }

  if @size > best.calls.size and budget.spend(@blockers.size) { best.calls = @chosen() }
  true
}

// Tries calls until one may be forced in. Returns none if the budget runs out first.
inline fn Walk.next_call(edit self, chill: Chill, edit budget: Budget) -> Size? {
  claim budget.left <= old budget.left - if result is none { 0 } else { steps_per_try }

  luck_mask = (u64(1) << chill) - 1
  var dice = @dice, left = budget, found: Size? = none
  while left.spend(steps_per_try) {
    // The high bits pick the call, and the low ones say whether a bad move is lucky.
    bits = dice.roll()
    call = Int(bits.mul_high(u64(@blockers.size)))
    if @blockers[call].count <= 1 + Int((bits & luck_mask) == 0) {
      found = call
      break
    }
  }

  (@dice, budget) = (dice, left)
  found
}

inline fn Walk.has(self, call: Size) -> Bool { @blockers[call].count >= chosen_mark }

fn Walk.chosen(self) -> List<Size> {
  var calls = List<Size>()
  for call in 0..@blockers.size {
    if @has(call) { calls.push(call) }
  }

  calls
}

// Chooses a call that has at most two blockers, and evicts them. Returns false, with nothing
// changed, if the budget is too small.
fn Walk.force(edit self, product: Product, call: Size, edit budget: Budget) -> Bool {
  require @blockers[call].count <= 2
  claim budget.left <= old budget.left - if result { steps_per_move } else { 0 }

  if not budget.spend(move_price(product.confusable_count(call))) { return false }

  // With two blockers, one has to be looked for. The mix then gives the other.
  if @blockers[call].count == 2 {
    var blocker = call
    product.each_confusable(call, other => if @has(other) { blocker = other })
    @evict(product, blocker)
  }

  // Choosing before evicting keeps the neighbors that the two calls share out of `freed`.
  remaining = @blockers[call]
  @choose(product, call)
  if remaining.count == 1 { @evict(product, remaining.mix) }
  true
}

inline fn Walk.choose(edit self, product: Product, call: Size) {
  id = u32(call)
  product.each_confusable(call, other => {
    edit blockers = @blockers[other]
    blockers.count += 1
    blockers.mix ^= id
  })

  @blockers[call].count += chosen_mark
  @size += 1
}

inline fn Walk.evict(edit self, product: Product, call: Size) {
  @blockers[call].count -= chosen_mark
  id = u32(call)
  product.each_confusable(call, other => {
    edit blockers = @blockers[other]
    blockers.count -= 1
    blockers.mix ^= id
    if blockers.count == 0 { @freed.push(other) }
  })

  @size -= 1
}

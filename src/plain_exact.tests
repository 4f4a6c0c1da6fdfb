// Branch and bound as it was first written, a node at a time over a full matrix of bits. The tuned
// search has to find the same calls and ceiling, and spend the same steps.
import ./budget { Budget }
import ./product { Best, Product }

// What a node costs for each call that's still allowed, beyond a pass over that call's row.
const steps_per_candidate = 4

// A choice that's still to be tried: keep the first `depth` chosen calls, and add this one. No
// vocabulary down that way has more than `bound` calls.
data Branch { position: u32, depth: u32, bound: u32 }

// A bit set takes `words` words, and holds calls by their positions in `order`.
type Search {
  order: List<Size>,
  words: Size,
  rows: List<u64>,        // A set for each position: the calls that can be taken for it.
  candidates: List<u64>,  // A set for each depth: the calls that may still be chosen there.
  chosen: List<u32>,
  branches: List<Branch>,
  uncovered: List<u64>,  // This and the next are scratch space for push_branches.
  joinable: List<u64>,
  dead_ends: Size = 0,
}

// Looks for a larger vocabulary. If the search ends within the budget, it lowers the ceiling to
// the size of the best one.
pub fn improve(product: Product, edit best: Best, edit budget: Budget) {
  if best.is_largest() { return }

  // The rows cost a step for each bit, so the budget limits their memory too.
  row_bits = product.size().checked_mul(product.size()) else return
  if not budget.spend(row_bits) { return }

  var search = Search.new(product)
  if search.run(edit best, edit budget) { best.ceiling = best.calls.size }
}

// Returns how many nodes with no branches these steps pay for, starting from no calls.
pub fn count_dead_ends(product: Product, steps: Size) -> Size {
  var best = Best { calls: [], ceiling: product.size() }, budget = Budget.new(steps)
  var search = Search.new(product)
  _ = search.run(edit best, edit budget)
  search.dead_ends
}

fn Search.new(product: Product) -> Search {
  size = product.size()
  words = size.ceil_div(64)
  order = search_order(product)
  var position_of = List.filled(size, 0)
  for position, call in order { position_of[call] = position }

  var rows = List.filled(size * words, u64(0)), candidates = List.filled(words, u64(0))
  for position, call in order {
    product.each_confusable(call, other => add(edit rows[position * words..], position_of[other]))
    add(edit candidates, position)
  }

  Search {
    order,
    words,
    rows,
    candidates,
    chosen: [],
    branches: [],
    uncovered: List.filled(words, u64(0)),
    joinable: List.filled(words, u64(0)),
  }
}

// Puts last the call that's confusable with the most others, and orders the rest in the same way.
// Cliques are started from the front, so the calls that are hardest to cover get the first pick. On
// products of 100 to 200 calls, this takes several times fewer steps than a plain sort by degree.
fn search_order(product: Product) -> List<Size> {
  var degrees = List.filled_by(product.size(), call => Int(product.confusable_count(call)))
  var order = List.filled_by(product.size(), call => Size(call))
  for last in reverse 0..order.size {
    var busiest = last
    for at in reverse 0..last {
      if degrees[order[at]] > degrees[order[busiest]] { busiest = at }
    }

    order.swap(busiest, last)
    product.each_confusable(order[last], other => degrees[other] -= 1)
  }

  order
}

// Returns true if no larger vocabulary exists, and false if the budget ran out first.
fn Search.run(edit self, edit best: Best, edit budget: Budget) -> Bool {
  var candidate_count: Int = @order.size
  while not best.is_largest() {
    if not budget.spend((candidate_count + 1) * (@words + steps_per_candidate)) { return false }
    waiting = @branches.size
    @push_branches(best.calls.size)
    @dead_ends += Int(@branches.size == waiting)
    branch = @next_branch(best.calls.size) else return true
    candidate_count = @choose(branch)
    if candidate_count == 0 and @chosen.size > best.calls.size {
      best.calls = @chosen.map(position => @order[position])
    }
  }

  true
}

// Divides the candidates into cliques, greedily. The first few cliques can't beat the record by
// themselves, so a better vocabulary needs a call from a later one, and only those are branches.
inline fn Search.push_branches(edit self, record: Size) {
  words = @words
  depth = @chosen.size
  edit uncovered = @uncovered[..words]
  edit joinable = @joinable[..words]
  uncovered.copy_from(@candidates[depth * words..(depth + 1) * words])
  var bound: Int = depth
  for start in 0..words {
    while uncovered[start] != 0 {
      bound += 1
      for at in start..words { joinable[at] = uncovered[at] }
      for word in start..words {
        while joinable[word] != 0 {
          bit = joinable[word].trailing_zeros()
          position = 64 * word + bit
          uncovered[word] ^= u64(1) << bit
          joinable[word] ^= u64(1) << bit
          row = @rows[position * words..(position + 1) * words]
          for at in word..words { joinable[at] &= row[at] }
          if bound > record {
            @branches.push(Branch { position: u32(position), depth: u32(depth), bound: u32(bound) })
          }
        }
      }
    }
  }
}

// The record may have risen since a branch was pushed, so its bound is tested again.
inline fn Search.next_branch(edit self, record: Size) -> Branch? {
  loop {
    branch = try @branches.pop()
    if branch.bound > record { return branch }
  }
}

// Takes the branch, and returns how many candidates are left below it.
inline fn Search.choose(edit self, branch: Branch) -> Int {
  words = @words
  above = Int(branch.depth) * words
  position = Int(branch.position)
  @chosen.truncate(branch.depth)
  @chosen.push(branch.position)
  @candidates.grow_to(above + 2 * words, 0)

  // This branch covers every vocabulary that has the call, so its siblings leave the call out.
  @candidates[above + position / 64] &= ~(u64(1) << (position % 64))

  var count = 0
  for at in 0..words {
    allowed = @candidates[above + at] & ~@rows[position * words + at]
    @candidates[above + words + at] = allowed
    count += allowed.count_ones()
  }

  count
}

fn add(edit set: [u64], position: Size) { set[position / 64] |= u64(1) << (position % 64) }

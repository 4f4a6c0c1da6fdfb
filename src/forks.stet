// The stack of nodes that have branches left to take.
//
// The lowest forks may be shelved, which means that their candidates and branches aren't stored,
// and have to be worked out again if the search comes back to them.
import ./batch { Branch }
import ./sets { chunk_words }

// `depth` is that of the branches, `bound` is that of the last one, which is taken next, and `gap`
// is their place in the ledger.
pub data Fork { depth: u32, bound: u32, gap: u32 }

data Stacked { fork: Fork, first_branch: u32 }

pub type Forks {
  words: Size,
  stack: List<Stacked> = [],
  shelved: Size = 0,
  // A set for each other fork: the calls that may still be chosen there.
  candidates: List<u64> = [],
  branches: List<u32> = [],  // Each is twice a call, plus 1 if it leads its clique.
}

pub fn Forks.new(words: Size) -> Forks { Forks { words } }

pub fn Forks.reserve(edit self, forks: Size) {
  @stack.reserve(forks)
  @candidates.reserve(forks * @words)
  @branches.reserve(16 * forks)
}

pub inline fn Forks.is_empty(self) -> Bool { @stack.is_empty() }

pub inline fn Forks.top(self) -> edit Fork { @stack[@stack.size - 1].fork }

pub inline fn Forks.is_top_shelved(self) -> Bool { @stack.size == @shelved }

pub inline fn Forks.top_candidates(self) -> edit [u64] {
  start = (@stack.size - 1 - @shelved) * @words
  @candidates[start..start + @words]
}

// The fork's branches are in the slots from `first_branch` up to those of the next fork.
pub inline fn Forks.push(edit self, fork: Fork, candidates: [u64], first_branch: u32) {
  @stack.push(Stacked { fork, first_branch })
  @candidates.grow_to((@stack.size - @shelved) * @words, 0)
  edit stored = @top_candidates()
  for word in 0..@words by chunk_words {
    sets.store(edit stored, word, sets.load(candidates, word))
  }
}

// Adds slots for branches, and returns the first of them.
pub inline fn Forks.add_slots(edit self, count: Size) -> u32 {
  @branches.grow_by(count, 0)
  u32(@branches.size - count)
}

pub inline fn Forks.set_branch(edit self, slot: u32, branch: Branch) {
  @branches[slot] = 2 * branch.call + u32(branch.leads_clique)
}

pub inline fn Forks.pop(edit self) {
  top = @stack.pop() else panic("there's no fork to pop")
  @branches.truncate(top.first_branch)
  @shelved = min(@shelved, @stack.size)
}

// Takes the top fork's last branch, and returns its call.
pub inline fn Forks.take_branch(edit self) -> u32 {
  branch = @branches.pop() else panic("every fork has a branch")
  @top().bound -= branch % 2
  branch / 2
}

pub inline fn Forks.is_top_spent(self) -> Bool {
  @branches.size == @stack[@stack.size - 1].first_branch
}

// All the forks below it have to be shelved already.
pub fn Forks.shelve_top(edit self) {
  require @stack.size <= @shelved + 1

  @shelved = @stack.size
  @branches.clear()
}

pub fn Forks.unshelve_top(edit self, candidates: [u64], branches: [Branch]) {
  require @is_top_shelved()

  fork = copy @top()
  @pop()
  first = @add_slots(branches.size)
  @push(fork, candidates, first)
  for at, branch in branches { @set_branch(first + u32(at), branch) }
}

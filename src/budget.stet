// How much searching is left. Work is counted in steps and not in time, so a run gives the same
// calls on any machine. A step is about one operation on a word of memory in the plain searches
// that the tests keep. The tuned ones pay the same prices.

pub type Steps = Int where it >= 0

pub type Budget { pub readonly left: Steps }

pub fn Budget.new(steps: Steps) -> Budget { Budget { left: steps } }

// Work is paid for before it's used. Returns false if there's too little left for it.
pub inline fn Budget.spend(edit self, steps: Steps) -> Bool {
  claim result == (steps <= old @left)
  claim @left == if result { old @left - steps } else { old @left }

  if steps > @left { return false }
  @left -= steps
  true
}

// Pays for work that was proved to fit in what's left.
pub fn Budget.settle(edit self, steps: Steps) {
  proved require steps <= @left
  claim @left == old @left - steps

  @left -= steps
}

// Gives the work a budget of its own out of this one, and takes back what it doesn't spend.
pub fn Budget.lend(edit self, steps: Steps, work: fn(edit Budget)) {
  require steps <= @left
  claim old @left - steps <= @left <= old @left

  var loan = Budget.new(steps)
  work(edit loan)
  @settle(steps - loan.left)
}

// Lends one of `ways` equal shares of what's left.
pub fn Budget.share(edit self, ways: Int, work: fn(edit Budget)) {
  require ways >= 1

  @lend(@left / ways, work)
}

test "a share can't be overspent, and what's left of it comes back" {
  var budget = Budget.new(100)
  budget.share(4, (edit share) => { expect share.spend(10) and not share.spend(16) })

  expect budget.left == 90
}
